// Works out who an offer is for, which depends on the court that you're in when it's made.
import ./grid { Tile }
import ./journey { Journey, Move }
import ./titles

// An offer to a letter or to Her Majesty needs no working out, and is simply a Move.
pub type Offer =
  | to_nearby              // `offer` names nobody.
  | to_name(Text)          // `offer Barley`
  | to_seat_only(Tile)     // `offer to c4` is refused if no camel sits there.
  | to_seat_or_walk(Tile)  // `offer c4`, if none sits there, is `offer` and then a walk.

pub type NoTaker = no_such_camel | none_in_reach | several_in_reach(List<Int>)

// The moves that an offer stands for, or else it fails with NoTaker.
pub fn Offer.moves(self, journey: Journey) -> List<Move> {
  named = match self {
    :to_nearby => return [offer_nearby(journey)]
    :to_name(name) => titles.camel_called(journey.stage, name)
    :to_seat_only(tile) | :to_seat_or_walk(tile) => journey.court.camels.find(tile)
  }

  if named is some(camel) { return [:offer(camel)] }
  :to_seat_or_walk(tile) = self else fail NoTaker.no_such_camel
  [offer_nearby(journey), :walk(tile)]
}

fn offer_nearby(journey: Journey) -> Move {
  if journey.is_beside_majesty() { return :offer_to_majesty }

  in_reach = List
    .filled_by(journey.court.camels.size, camel => camel)
    .filter(camel => journey.court.landing(camel) is not none)
  match in_reach {
    [] => fail NoTaker.none_in_reach
    [camel] => :offer(camel)
    else => fail NoTaker.several_in_reach(in_reach)
  }
}

// What the courts, the camels and their queues are called.
import ./builder { max_queues }
import ./court { Vehicle }

// Each camel's name begins with its letter on the map, and the ranks rise toward the pump.
data Household { court: Str, ranks: [Str; 4], names: [Str; max_queues] }

const households = [
  Household {
    court: "The Outer Court of a Thousand Horns",
    ranks: ["Baron", "Dame", "Vizier", "Lady"],
    names: [
      "Apricot", "Barley", "Cardamom", "Damask", "Ember", "Fennel", "Ginger", "Halva", "Indigo",
      "Jasmine", "Kumquat", "Lentil",
    ],
  },
  Household {
    court: "The Middle Court of Boiling Radiators",
    ranks: ["Duchess", "Pasha", "Begum", "Archduke"],
    names: [
      "Almond", "Brocade", "Cinnamon", "Dune", "Ebony", "Fig", "Garnet", "Henna", "Ivory",
      "Juniper", "Kohl", "Lemon",
    ],
  },
  Household {
    court: "The Inner Court of the Pump",
    ranks: ["Sultan", "Princess", "Tsar", "Sultana"],
    names: [
      "Amber", "Baklava", "Cumin", "Dulcimer", "Emerald", "Filigree", "Gossamer", "Hibiscus",
      "Incense", "Jasper", "Kismet", "Lapis",
    ],
  },
]

pub fn court_name(stage: Int) -> Str { households[stage].court }

pub fn camel_letter(camel: Int) -> Char { Char(u8(Int('A') + camel)) }

// As in "Baron Apricot".
pub fn camel_name(stage: Int, camel: Int) -> Text {
  household = households[stage]
  "{household.ranks[camel % household.ranks.size]} {household.names[camel]}"
}

// The camel that has this lower-case name in one court.
pub fn camel_called(stage: Int, word: Str) -> Int? {
  households[stage].names.find_where(name => name.lower_ascii() == word)
}

pub fn is_camel_name(word: Str) -> Bool {
  households.any(household => household.names.any(name => name.lower_ascii() == word))
}

pub table plural(vehicle: Vehicle) -> Str {
  :lorry => "lorries"
  :taxi  => "taxis"
  :coach => "coaches"
}

test "a camel's name begins with its letter" {
  camel = each(0..max_queues)
  expect camel_name(each(0..3), camel).contains(" {camel_letter(camel)}")
}

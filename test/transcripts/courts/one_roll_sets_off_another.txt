HER MAJESTY BLOCKS THE PUMP (jam 21)

You enter the greatest traffic jam in the desert on foot, with an empty fuel
can and a pocket of dates. Three courts lie between you and the pump, where the
eldest of all camels reclines and expects your last one.

Every queue is held up by a seated camel. Stand two tiles from it, in a
straight line, and offer a date. It will step toward you, and its queue will
roll until something else stops it. That may well be another camel.

Type a tile such as c4 to walk there, then offer. Other words are gate, undo,
hint, save, help and quit.

~ Court 1 of 3: The Outer Court of a Thousand Horns ~
      a  b  c  d  e  f  g  h  i  j  k  l  m      ∩A∩ Baron Apricot, taxis
  ▚▚▚▞▞▞▚▚▚▞▞▞▚▚▚▞▞▞▚▚▚▞▞▞▚▚▚▞▞▞▚▚▚▞▞▞▚▚▚▞▞▞▚▚▚  ∩B∩ Dame Barley, lorries
1 ▞▞▞(g)(→)(►)∩G∩ ·  ·  · ∩B∩[◄][←][←][←][b] »   ∩C∩ Vizier Cardamom, lorries
2 ▚▚▚ · ∩A∩(◄)(←)(←)(←)(←)(←)(a) ·  ·  ·  · ▚▚▚  ∩D∩ Lady Damask, taxis
3 ▞▞▞ ·  ·  ·  ·  ·  ·  ·  ·  ·  ·  ·  ·  · ▞▞▞  ∩E∩ Baron Ember, lorries
4 ▚▚▚♥f♥♥→♥♥→♥♥►♥∩F∩ · [c][→][→][→][►]∩C∩ · ▚▚▚  ∩F∩ Dame Fennel, coaches
5 ▞▞▞ @  ·  ·  ·  ·  ·  ·  ·  ·  ·  ·  ·  · ▞▞▞  ∩G∩ Vizier Ginger, taxis
6 ▚▚▚ ·  ·  ·  ·  ·  ·  ·  · ∩I∩♥◄♥♥←♥♥←♥♥i♥▚▚▚  ∩H∩ Lady Halva, coaches
7 ▞▞▞♥j♥♥→♥♥►♥∩J∩∩D∩(◄)(←)(←)(←)(←)(d) ·  · ▞▞▞  ∩I∩ Baron Indigo, coaches
8 ▚▚▚ ·  ·  ·  ·  ·  ·  ·  ·  ·  ·  ·  ·  · ▚▚▚  ∩J∩ Dame Jasmine, coaches
9 ▞▞▞[k][→][►]∩K∩♥h♥♥→♥♥►♥∩H∩∩E∩[◄][←][←][e]▞▞▞  ∩K∩ Vizier Kumquat, lorries
  ▚▚▚▞▞▞▚▚▚▞▞▞▚▚▚▞▞▞▚▚▚▞▞▞▚▚▚▞▞▞▚▚▚▞▞▞▚▚▚▞▞▞▚▚▚

You are at a5 with 13 dates: 3 for this court, 9 for later, 1 for Her Majesty.

Dame Fennel, Light of the Lay-by, considers the date, and then you, and
advances one step for the sake of the date.

THUS ENDS AN AGE! The Wedding Coach Dynasty of Dame Fennel, whose borders no
living driver had seen change, goes roaring 2 lengths east, and is checked at
the frontier of the Lorry Empire of Vizier Cardamom. The band plays on, in a
minor key. Ta-ran-ta-RAA!

~ Court 1 of 3: The Outer Court of a Thousand Horns ~
      a  b  c  d  e  f  g  h  i  j  k  l  m      ∩A∩ Baron Apricot, taxis
  ▚▚▚▞▞▞▚▚▚▞▞▞▚▚▚▞▞▞▚▚▚▞▞▞▚▚▚▞▞▞▚▚▚▞▞▞▚▚▚▞▞▞▚▚▚  ∩B∩ Dame Barley, lorries
1 ▞▞▞(g)(→)(►)∩G∩ ·  ·  · ∩B∩[◄][←][←][←][b] »   ∩C∩ Vizier Cardamom, lorries
2 ▚▚▚ · ∩A∩(◄)(←)(←)(←)(←)(←)(a) ·  ·  ·  · ▚▚▚  ∩D∩ Lady Damask, taxis
3 ▞▞▞ ·  ·  ·  ·  ·  ·  ·  ·  ·  ·  ·  ·  · ▞▞▞  ∩E∩ Baron Ember, lorries
4 ▚▚▚ ≈  ≈ ♥f♥♥→♥♥→♥♥►♥[c][→][→][→][►]∩C∩ · ▚▚▚  ∩F∩ Dame Fennel, coaches
5 ▞▞▞ ·  ·  ·  · ∩F∩ ·  ·  ·  ·  ·  ·  ·  · ▞▞▞  ∩G∩ Vizier Ginger, taxis
6 ▚▚▚ ·  ·  ·  ·  @  ·  ·  · ∩I∩♥◄♥♥←♥♥←♥♥i♥▚▚▚  ∩H∩ Lady Halva, coaches
7 ▞▞▞♥j♥♥→♥♥►♥∩J∩∩D∩(◄)(←)(←)(←)(←)(d) ·  · ▞▞▞  ∩I∩ Baron Indigo, coaches
8 ▚▚▚ ·  ·  ·  ·  ·  ·  ·  ·  ·  ·  ·  ·  · ▚▚▚  ∩J∩ Dame Jasmine, coaches
9 ▞▞▞[k][→][►]∩K∩♥h♥♥→♥♥►♥∩H∩∩E∩[◄][←][←][e]▞▞▞  ∩K∩ Vizier Kumquat, lorries
  ▚▚▚▞▞▞▚▚▚▞▞▞▚▚▚▞▞▞▚▚▚▞▞▞▚▚▚▞▞▞▚▚▚▞▞▞▚▚▚▞▞▞▚▚▚

You are at e6 with 12 dates: 2 for this court, 9 for later, 1 for Her Majesty.

Vizier Cardamom, Shadow of the Roundabout, makes a royal progress of one step,
and takes the date and part of your sleeve.

TREMBLE, YE MAPMAKERS! The Lorry Empire of Vizier Cardamom, on which the sun
had never stopped beating, is hurled by destiny 2 lengths east, and meets the
wall at the end of the world. Scholars will blame the gearbox. PSSSHHH-BWOMP!

NOR FALLS IT ALONE! The Wedding Coach Dynasty of Dame Fennel, cradle of
philosophy and of warm sandwiches, is swept 2 lengths east, and is checked at
the frontier of the Lorry Empire of Vizier Cardamom. Forty aunts tear their
hats. Dum-dum-da-DUM!

~ Court 1 of 3: The Outer Court of a Thousand Horns ~
      a  b  c  d  e  f  g  h  i  j  k  l  m      ∩A∩ Baron Apricot, taxis
  ▚▚▚▞▞▞▚▚▚▞▞▞▚▚▚▞▞▞▚▚▚▞▞▞▚▚▚▞▞▞▚▚▚▞▞▞▚▚▚▞▞▞▚▚▚  ∩B∩ Dame Barley, lorries
1 ▞▞▞(g)(→)(►)∩G∩ ·  ·  · ∩B∩[◄][←][←][←][b] »   ∩C∩ Vizier Cardamom, lorries
2 ▚▚▚ · ∩A∩(◄)(←)(←)(←)(←)(←)(a) ·  ·  @  · ▚▚▚  ∩D∩ Lady Damask, taxis
3 ▞▞▞ ·  ·  ·  ·  ·  ·  ·  ·  ·  ·  · ∩C∩ · ▞▞▞  ∩E∩ Baron Ember, lorries
4 ▚▚▚ ·  ·  ≈  ≈ ♥f♥♥→♥♥→♥♥►♥[c][→][→][→][►]▚▚▚  ∩F∩ Dame Fennel, coaches
5 ▞▞▞ ·  ·  ·  · ∩F∩ ·  ·  ·  ·  ·  ·  ·  · ▞▞▞  ∩G∩ Vizier Ginger, taxis
6 ▚▚▚ ·  ·  ·  ·  ·  ·  ·  · ∩I∩♥◄♥♥←♥♥←♥♥i♥▚▚▚  ∩H∩ Lady Halva, coaches
7 ▞▞▞♥j♥♥→♥♥►♥∩J∩∩D∩(◄)(←)(←)(←)(←)(d) ·  · ▞▞▞  ∩I∩ Baron Indigo, coaches
8 ▚▚▚ ·  ·  ·  ·  ·  ·  ·  ·  ·  ·  ·  ·  · ▚▚▚  ∩J∩ Dame Jasmine, coaches
9 ▞▞▞[k][→][►]∩K∩♥h♥♥→♥♥►♥∩H∩∩E∩[◄][←][←][e]▞▞▞  ∩K∩ Vizier Kumquat, lorries
  ▚▚▚▞▞▞▚▚▚▞▞▞▚▚▚▞▞▞▚▚▚▞▞▞▚▚▚▞▞▞▚▚▚▞▞▞▚▚▚▞▞▞▚▚▚

You are at l2 with 11 dates: 1 for this court, 9 for later, 1 for Her Majesty.

A tea seller counts your dates and sighs: "undo 1".

HER MAJESTY BLOCKS THE PUMP (jam 4)

You enter the greatest traffic jam in the desert on foot, with an empty fuel
can and a pocket of dates. Three courts lie between you and the pump, where the
eldest of all camels reclines and expects your last one.

Every queue is held up by a seated camel. Stand two tiles from it, in a
straight line, and offer a date. It will step toward you, and its queue will
roll until something else stops it. That may well be another camel.

Type a tile such as c4 to walk there, then offer. Other words are gate, undo,
hint, save, help and quit.

~ Court 1 of 3: The Outer Court of a Thousand Horns ~
      a  b  c  d  e  f  g  h  i  j  k  l  m      ∩A∩ Baron Apricot, coaches
  ▚▚▚▞▞▞▚▚▚▞▞▞▚▚▚▞▞▞▚▚▚▞▞▞▚▚▚▞▞▞▚▚▚▞▞▞▚▚▚▞▞▞▚▚▚  ∩B∩ Dame Barley, coaches
1 ▞▞▞(i)(→)(►)∩I∩ ·  ·  · [k][→][►]∩K∩ · (c)▞▞▞  ∩C∩ Vizier Cardamom, taxis
2 ▚▚▚ ·  · ∩B∩♥◄♥♥←♥♥←♥♥b♥ ·  ·  ·  ·  · (↓)▚▚▚  ∩D∩ Lady Damask, coaches
3 ▞▞▞(h)(→)(→)(►)∩H∩ ·  ·  ·  ·  ·  ·  · (▼) »   ∩E∩ Baron Ember, coaches
4 ▚▚▚ ·  ·  ·  ·  ·  ·  · ∩E∩♥◄♥♥←♥♥←♥♥e♥∩C∩▚▚▚  ∩F∩ Dame Fennel, coaches
5 ▞▞▞ @ ∩A∩♥◄♥♥←♥♥←♥♥←♥♥a♥ · ∩D∩ ·  ·  ·  · ▞▞▞  ∩G∩ Vizier Ginger, coaches
6 ▚▚▚ · ∩J∩ ·  · ∩L∩[◄][←][l]♥▲♥∩F∩♥◄♥♥←♥♥f♥▚▚▚  ∩H∩ Lady Halva, taxis
7 ▞▞▞ · [▲] ·  ·  ·  ·  ·  · ♥↑♥ ·  ·  ·  · ▞▞▞  ∩I∩ Baron Indigo, taxis
8 ▚▚▚ · [↑] · ∩G∩♥◄♥♥←♥♥g♥ · ♥↑♥ ·  ·  ·  · ▚▚▚  ∩J∩ Dame Jasmine, lorries
9 ▞▞▞ · [j] ·  ·  ·  ·  ·  · ♥d♥ ·  ·  ·  · ▞▞▞  ∩K∩ Vizier Kumquat, lorries
  ▚▚▚▞▞▞▚▚▚▞▞▞▚▚▚▞▞▞▚▚▚▞▞▞▚▚▚▞▞▞▚▚▚▞▞▞▚▚▚▞▞▞▚▚▚  ∩L∩ Lady Lentil, lorries

You are at a5 with 13 dates: 3 for this court, 9 for later, 1 for Her Majesty.

Saved. To come back, run with --resume jam-4.

Baron Ember, Defender of the Handbrake, unfolds in four instalments, takes one
step toward you, and sits down to the date.

LOOK ON THIS LANE, YE MIGHTY! The Wedding Coach Dynasty of Baron Ember, on
which the sun had never stopped beating, goes roaring 8 lengths west, and meets
the wall at the end of the world. Forty aunts tear their hats. Dum-dum-da-DUM!
Tootle-oo-LOO! Ta-ran-ta-RAA! Dum-dum-da-DUM!

~ Court 1 of 3: The Outer Court of a Thousand Horns ~
      a  b  c  d  e  f  g  h  i  j  k  l  m      ∩A∩ Baron Apricot, coaches
  ▚▚▚▞▞▞▚▚▚▞▞▞▚▚▚▞▞▞▚▚▚▞▞▞▚▚▚▞▞▞▚▚▚▞▞▞▚▚▚▞▞▞▚▚▚  ∩B∩ Dame Barley, coaches
1 ▞▞▞(i)(→)(►)∩I∩ ·  ·  · [k][→][►]∩K∩ · (c)▞▞▞  ∩C∩ Vizier Cardamom, taxis
2 ▚▚▚ ·  · ∩B∩♥◄♥♥←♥♥←♥♥b♥ @  ·  ·  ·  · (↓)▚▚▚  ∩D∩ Lady Damask, coaches
3 ▞▞▞(h)(→)(→)(►)∩H∩ ·  · ∩E∩ ·  ·  ·  · (▼) »   ∩E∩ Baron Ember, coaches
4 ▚▚▚♥◄♥♥←♥♥←♥♥e♥ ≈  ≈  ≈  ≈  ≈  ≈  ≈  ≈ ∩C∩▚▚▚  ∩F∩ Dame Fennel, coaches
5 ▞▞▞ · ∩A∩♥◄♥♥←♥♥←♥♥←♥♥a♥ · ∩D∩ ·  ·  ·  · ▞▞▞  ∩G∩ Vizier Ginger, coaches
6 ▚▚▚ · ∩J∩ ·  · ∩L∩[◄][←][l]♥▲♥∩F∩♥◄♥♥←♥♥f♥▚▚▚  ∩H∩ Lady Halva, taxis
7 ▞▞▞ · [▲] ·  ·  ·  ·  ·  · ♥↑♥ ·  ·  ·  · ▞▞▞  ∩I∩ Baron Indigo, taxis
8 ▚▚▚ · [↑] · ∩G∩♥◄♥♥←♥♥g♥ · ♥↑♥ ·  ·  ·  · ▚▚▚  ∩J∩ Dame Jasmine, lorries
9 ▞▞▞ · [j] ·  ·  ·  ·  ·  · ♥d♥ ·  ·  ·  · ▞▞▞  ∩K∩ Vizier Kumquat, lorries
  ▚▚▚▞▞▞▚▚▚▞▞▞▚▚▚▞▞▞▚▚▚▞▞▞▚▚▚▞▞▞▚▚▚▞▞▞▚▚▚▞▞▞▚▚▚  ∩L∩ Lady Lentil, lorries

You are at h2 with 12 dates: 2 for this court, 9 for later, 1 for Her Majesty.

Renamed. To come back, run with --resume tea.

~ Court 1 of 3: The Outer Court of a Thousand Horns ~
      a  b  c  d  e  f  g  h  i  j  k  l  m      ∩A∩ Baron Apricot, coaches
  ▚▚▚▞▞▞▚▚▚▞▞▞▚▚▚▞▞▞▚▚▚▞▞▞▚▚▚▞▞▞▚▚▚▞▞▞▚▚▚▞▞▞▚▚▚  ∩B∩ Dame Barley, coaches
1 ▞▞▞(i)(→)(►)∩I∩ ·  ·  · [k][→][►]∩K∩ · (c)▞▞▞  ∩C∩ Vizier Cardamom, taxis
2 ▚▚▚ ·  · ∩B∩♥◄♥♥←♥♥←♥♥b♥ ·  ·  ·  ·  · (↓)▚▚▚  ∩D∩ Lady Damask, coaches
3 ▞▞▞(h)(→)(→)(►)∩H∩ ·  · ∩E∩ ·  ·  ·  · (▼) »   ∩E∩ Baron Ember, coaches
4 ▚▚▚♥◄♥♥←♥♥←♥♥e♥ ·  ·  ·  ·  ·  ·  @  · ∩C∩▚▚▚  ∩F∩ Dame Fennel, coaches
5 ▞▞▞ · ∩A∩♥◄♥♥←♥♥←♥♥←♥♥a♥ · ∩D∩ ·  ·  ·  · ▞▞▞  ∩G∩ Vizier Ginger, coaches
6 ▚▚▚ · ∩J∩ ·  · ∩L∩[◄][←][l]♥▲♥∩F∩♥◄♥♥←♥♥f♥▚▚▚  ∩H∩ Lady Halva, taxis
7 ▞▞▞ · [▲] ·  ·  ·  ·  ·  · ♥↑♥ ·  ·  ·  · ▞▞▞  ∩I∩ Baron Indigo, taxis
8 ▚▚▚ · [↑] · ∩G∩♥◄♥♥←♥♥g♥ · ♥↑♥ ·  ·  ·  · ▚▚▚  ∩J∩ Dame Jasmine, lorries
9 ▞▞▞ · [j] ·  ·  ·  ·  ·  · ♥d♥ ·  ·  ·  · ▞▞▞  ∩K∩ Vizier Kumquat, lorries
  ▚▚▚▞▞▞▚▚▚▞▞▞▚▚▚▞▞▞▚▚▚▞▞▞▚▚▚▞▞▞▚▚▚▞▞▞▚▚▚▞▞▞▚▚▚  ∩L∩ Lady Lentil, lorries

You are at k4 with 12 dates: 2 for this court, 9 for later, 1 for Her Majesty.

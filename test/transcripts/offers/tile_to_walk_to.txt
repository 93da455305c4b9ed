HER MAJESTY BLOCKS THE PUMP (jam 4)

You enter the greatest traffic jam in the desert on foot, with an empty fuel
can and a pocket of dates. Three courts lie between you and the pump, where the
eldest of all camels reclines and expects your last one.

Every queue is held up by a seated camel. Stand two tiles from it, in a
straight line, and offer a date. It will step toward you, and its queue will
roll until something else stops it. That may well be another camel.

Type a tile such as c4 to walk there, then offer. Other words are gate, undo,
hint, save, help and quit.

~ Court 1 of 3: The Outer Court of a Thousand Horns ~
      a  b  c  d  e  f  g  h  i  j  k  l  m      ∩A∩ Baron Apricot, coaches
  ▚▚▚▞▞▞▚▚▚▞▞▞▚▚▚▞▞▞▚▚▚▞▞▞▚▚▚▞▞▞▚▚▚▞▞▞▚▚▚▞▞▞▚▚▚  ∩B∩ Dame Barley, coaches
1 ▞▞▞(i)(→)(►)∩I∩ ·  ·  · [k][→][►]∩K∩ · (c)▞▞▞  ∩C∩ Vizier Cardamom, taxis
2 ▚▚▚ ·  · ∩B∩♥◄♥♥←♥♥←♥♥b♥ ·  ·  ·  ·  · (↓)▚▚▚  ∩D∩ Lady Damask, coaches
3 ▞▞▞(h)(→)(→)(►)∩H∩ ·  ·  ·  ·  ·  ·  · (▼) »   ∩E∩ Baron Ember, coaches
4 ▚▚▚ ·  ·  ·  ·  ·  ·  · ∩E∩♥◄♥♥←♥♥←♥♥e♥∩C∩▚▚▚  ∩F∩ Dame Fennel, coaches
5 ▞▞▞ @ ∩A∩♥◄♥♥←♥♥←♥♥←♥♥a♥ · ∩D∩ ·  ·  ·  · ▞▞▞  ∩G∩ Vizier Ginger, coaches
6 ▚▚▚ · ∩J∩ ·  · ∩L∩[◄][←][l]♥▲♥∩F∩♥◄♥♥←♥♥f♥▚▚▚  ∩H∩ Lady Halva, taxis
7 ▞▞▞ · [▲] ·  ·  ·  ·  ·  · ♥↑♥ ·  ·  ·  · ▞▞▞  ∩I∩ Baron Indigo, taxis
8 ▚▚▚ · [↑] · ∩G∩♥◄♥♥←♥♥g♥ · ♥↑♥ ·  ·  ·  · ▚▚▚  ∩J∩ Dame Jasmine, lorries
9 ▞▞▞ · [j] ·  ·  ·  ·  ·  · ♥d♥ ·  ·  ·  · ▞▞▞  ∩K∩ Vizier Kumquat, lorries
  ▚▚▚▞▞▞▚▚▚▞▞▞▚▚▚▞▞▞▚▚▚▞▞▞▚▚▚▞▞▞▚▚▚▞▞▞▚▚▚▞▞▞▚▚▚  ∩L∩ Lady Lentil, lorries

You are at a5 with 13 dates: 3 for this court, 9 for later, 1 for Her Majesty.

Baron Ember, Defender of the Handbrake, unfolds in four instalments, takes one
step toward you, and sits down to the date.

LOOK ON THIS LANE, YE MIGHTY! The Wedding Coach Dynasty of Baron Ember, on
which the sun had never stopped beating, goes roaring 8 lengths west, and meets
the wall at the end of the world. Forty aunts tear their hats. Dum-dum-da-DUM!
Tootle-oo-LOO! Ta-ran-ta-RAA! Dum-dum-da-DUM!

Vizier Cardamom, Shadow of the Roundabout, considers the date, and then you,
and advances one step for the sake of the date.

HEAR, O NATIONS! The Taxi Dominion of Vizier Cardamom, which had lately begun
to mint its own coins, thunders 2 lengths south, and is checked at the frontier
of the Wedding Coach Dynasty of Dame Fennel. Its meters are running still.
Pip-pip!

~ Court 1 of 3: The Outer Court of a Thousand Horns ~
      a  b  c  d  e  f  g  h  i  j  k  l  m      ∩A∩ Baron Apricot, coaches
  ▚▚▚▞▞▞▚▚▚▞▞▞▚▚▚▞▞▞▚▚▚▞▞▞▚▚▚▞▞▞▚▚▚▞▞▞▚▚▚▞▞▞▚▚▚  ∩B∩ Dame Barley, coaches
1 ▞▞▞(i)(→)(►)∩I∩ ·  ·  · [k][→][►]∩K∩ ·  ≈ ▞▞▞  ∩C∩ Vizier Cardamom, taxis
2 ▚▚▚ ·  · ∩B∩♥◄♥♥←♥♥←♥♥b♥ ·  ·  ·  ·  ·  ≈ ▚▚▚  ∩D∩ Lady Damask, coaches
3 ▞▞▞(h)(→)(→)(►)∩H∩ ·  · ∩E∩ ·  ·  ·  · (c) »   ∩E∩ Baron Ember, coaches
4 ▚▚▚♥◄♥♥←♥♥←♥♥e♥ ≈  ≈  ≈  ≈  ≈  ≈  @ ∩C∩(↓)▚▚▚  ∩F∩ Dame Fennel, coaches
5 ▞▞▞ · ∩A∩♥◄♥♥←♥♥←♥♥←♥♥a♥ · ∩D∩ ·  ·  · (▼)▞▞▞  ∩G∩ Vizier Ginger, coaches
6 ▚▚▚ · ∩J∩ ·  · ∩L∩[◄][←][l]♥▲♥∩F∩♥◄♥♥←♥♥f♥▚▚▚  ∩H∩ Lady Halva, taxis
7 ▞▞▞ · [▲] ·  ·  ·  ·  ·  · ♥↑♥ ·  ·  ·  · ▞▞▞  ∩I∩ Baron Indigo, taxis
8 ▚▚▚ · [↑] · ∩G∩♥◄♥♥←♥♥g♥ · ♥↑♥ ·  ·  ·  · ▚▚▚  ∩J∩ Dame Jasmine, lorries
9 ▞▞▞ · [j] ·  ·  ·  ·  ·  · ♥d♥ ·  ·  ·  · ▞▞▞  ∩K∩ Vizier Kumquat, lorries
  ▚▚▚▞▞▞▚▚▚▞▞▞▚▚▚▞▞▞▚▚▚▞▞▞▚▚▚▞▞▞▚▚▚▞▞▞▚▚▚▞▞▞▚▚▚  ∩L∩ Lady Lentil, lorries

You are at k4 with 11 dates: 1 for this court, 9 for later, 1 for Her Majesty.

By decree, 3 moves are struck from the chronicles.

~ Court 1 of 3: The Outer Court of a Thousand Horns ~
      a  b  c  d  e  f  g  h  i  j  k  l  m      ∩A∩ Baron Apricot, coaches
  ▚▚▚▞▞▞▚▚▚▞▞▞▚▚▚▞▞▞▚▚▚▞▞▞▚▚▚▞▞▞▚▚▚▞▞▞▚▚▚▞▞▞▚▚▚  ∩B∩ Dame Barley, coaches
1 ▞▞▞(i)(→)(►)∩I∩ ·  ·  · [k][→][►]∩K∩ · (c)▞▞▞  ∩C∩ Vizier Cardamom, taxis
2 ▚▚▚ ·  · ∩B∩♥◄♥♥←♥♥←♥♥b♥ @  ·  ·  ·  · (↓)▚▚▚  ∩D∩ Lady Damask, coaches
3 ▞▞▞(h)(→)(→)(►)∩H∩ ·  ·  ·  ·  ·  ·  · (▼) »   ∩E∩ Baron Ember, coaches
4 ▚▚▚ ·  ·  ·  ·  ·  ·  · ∩E∩♥◄♥♥←♥♥←♥♥e♥∩C∩▚▚▚  ∩F∩ Dame Fennel, coaches
5 ▞▞▞ · ∩A∩♥◄♥♥←♥♥←♥♥←♥♥a♥ · ∩D∩ ·  ·  ·  · ▞▞▞  ∩G∩ Vizier Ginger, coaches
6 ▚▚▚ · ∩J∩ ·  · ∩L∩[◄][←][l]♥▲♥∩F∩♥◄♥♥←♥♥f♥▚▚▚  ∩H∩ Lady Halva, taxis
7 ▞▞▞ · [▲] ·  ·  ·  ·  ·  · ♥↑♥ ·  ·  ·  · ▞▞▞  ∩I∩ Baron Indigo, taxis
8 ▚▚▚ · [↑] · ∩G∩♥◄♥♥←♥♥g♥ · ♥↑♥ ·  ·  ·  · ▚▚▚  ∩J∩ Dame Jasmine, lorries
9 ▞▞▞ · [j] ·  ·  ·  ·  ·  · ♥d♥ ·  ·  ·  · ▞▞▞  ∩K∩ Vizier Kumquat, lorries
  ▚▚▚▞▞▞▚▚▚▞▞▞▚▚▚▞▞▞▚▚▚▞▞▞▚▚▚▞▞▞▚▚▚▞▞▞▚▚▚▞▞▞▚▚▚  ∩L∩ Lady Lentil, lorries

You are at h2 with 13 dates: 3 for this court, 9 for later, 1 for Her Majesty.

Baron Ember, Defender of the Handbrake, rises with a groan heard in three
provinces, steps toward you, and subsides, chewing.

WEEP, YE CHRONICLERS! The Wedding Coach Dynasty of Baron Ember, where three
generations were born in neutral, is swept 8 lengths west, and meets the wall
at the end of the world. The band plays on, in a minor key. Ta-ran-ta-RAA!
Tootle-oo-LOO! Tootle-oo-LOO! Ta-ran-ta-RAA!

Baron Apricot is sitting there. You can't yet get to a place to tempt it from.

~ Court 1 of 3: The Outer Court of a Thousand Horns ~
      a  b  c  d  e  f  g  h  i  j  k  l  m      ∩A∩ Baron Apricot, coaches
  ▚▚▚▞▞▞▚▚▚▞▞▞▚▚▚▞▞▞▚▚▚▞▞▞▚▚▚▞▞▞▚▚▚▞▞▞▚▚▚▞▞▞▚▚▚  ∩B∩ Dame Barley, coaches
1 ▞▞▞(i)(→)(►)∩I∩ ·  ·  · [k][→][►]∩K∩ · (c)▞▞▞  ∩C∩ Vizier Cardamom, taxis
2 ▚▚▚ ·  · ∩B∩♥◄♥♥←♥♥←♥♥b♥ @  ·  ·  ·  · (↓)▚▚▚  ∩D∩ Lady Damask, coaches
3 ▞▞▞(h)(→)(→)(►)∩H∩ ·  · ∩E∩ ·  ·  ·  · (▼) »   ∩E∩ Baron Ember, coaches
4 ▚▚▚♥◄♥♥←♥♥←♥♥e♥ ≈  ≈  ≈  ≈  ≈  ≈  ≈  ≈ ∩C∩▚▚▚  ∩F∩ Dame Fennel, coaches
5 ▞▞▞ · ∩A∩♥◄♥♥←♥♥←♥♥←♥♥a♥ · ∩D∩ ·  ·  ·  · ▞▞▞  ∩G∩ Vizier Ginger, coaches
6 ▚▚▚ · ∩J∩ ·  · ∩L∩[◄][←][l]♥▲♥∩F∩♥◄♥♥←♥♥f♥▚▚▚  ∩H∩ Lady Halva, taxis
7 ▞▞▞ · [▲] ·  ·  ·  ·  ·  · ♥↑♥ ·  ·  ·  · ▞▞▞  ∩I∩ Baron Indigo, taxis
8 ▚▚▚ · [↑] · ∩G∩♥◄♥♥←♥♥g♥ · ♥↑♥ ·  ·  ·  · ▚▚▚  ∩J∩ Dame Jasmine, lorries
9 ▞▞▞ · [j] ·  ·  ·  ·  ·  · ♥d♥ ·  ·  ·  · ▞▞▞  ∩K∩ Vizier Kumquat, lorries
  ▚▚▚▞▞▞▚▚▚▞▞▞▚▚▚▞▞▞▚▚▚▞▞▞▚▚▚▞▞▞▚▚▚▞▞▞▚▚▚▞▞▞▚▚▚  ∩L∩ Lady Lentil, lorries

You are at h2 with 12 dates: 2 for this court, 9 for later, 1 for Her Majesty.

By decree, 1 move is struck from the chronicles.

~ Court 1 of 3: The Outer Court of a Thousand Horns ~
      a  b  c  d  e  f  g  h  i  j  k  l  m      ∩A∩ Baron Apricot, coaches
  ▚▚▚▞▞▞▚▚▚▞▞▞▚▚▚▞▞▞▚▚▚▞▞▞▚▚▚▞▞▞▚▚▚▞▞▞▚▚▚▞▞▞▚▚▚  ∩B∩ Dame Barley, coaches
1 ▞▞▞(i)(→)(►)∩I∩ ·  ·  · [k][→][►]∩K∩ · (c)▞▞▞  ∩C∩ Vizier Cardamom, taxis
2 ▚▚▚ ·  · ∩B∩♥◄♥♥←♥♥←♥♥b♥ @  ·  ·  ·  · (↓)▚▚▚  ∩D∩ Lady Damask, coaches
3 ▞▞▞(h)(→)(→)(►)∩H∩ ·  ·  ·  ·  ·  ·  · (▼) »   ∩E∩ Baron Ember, coaches
4 ▚▚▚ ·  ·  ·  ·  ·  ·  · ∩E∩♥◄♥♥←♥♥←♥♥e♥∩C∩▚▚▚  ∩F∩ Dame Fennel, coaches
5 ▞▞▞ · ∩A∩♥◄♥♥←♥♥←♥♥←♥♥a♥ · ∩D∩ ·  ·  ·  · ▞▞▞  ∩G∩ Vizier Ginger, coaches
6 ▚▚▚ · ∩J∩ ·  · ∩L∩[◄][←][l]♥▲♥∩F∩♥◄♥♥←♥♥f♥▚▚▚  ∩H∩ Lady Halva, taxis
7 ▞▞▞ · [▲] ·  ·  ·  ·  ·  · ♥↑♥ ·  ·  ·  · ▞▞▞  ∩I∩ Baron Indigo, taxis
8 ▚▚▚ · [↑] · ∩G∩♥◄♥♥←♥♥g♥ · ♥↑♥ ·  ·  ·  · ▚▚▚  ∩J∩ Dame Jasmine, lorries
9 ▞▞▞ · [j] ·  ·  ·  ·  ·  · ♥d♥ ·  ·  ·  · ▞▞▞  ∩K∩ Vizier Kumquat, lorries
  ▚▚▚▞▞▞▚▚▚▞▞▞▚▚▚▞▞▞▚▚▚▞▞▞▚▚▚▞▞▞▚▚▚▞▞▞▚▚▚▞▞▞▚▚▚  ∩L∩ Lady Lentil, lorries

You are at h2 with 13 dates: 3 for this court, 9 for later, 1 for Her Majesty.

Baron Ember, Defender of the Handbrake, makes a royal progress of one step, and
takes the date and part of your sleeve.

O FORTUNE! O FIRST GEAR! The Wedding Coach Dynasty of Baron Ember, cradle of
philosophy and of warm sandwiches, is hurled by destiny 8 lengths west, and
meets the wall at the end of the world. The top tier of the cake is lost to
history. Dum-dum-da-DUM! Tootle-oo-LOO! Ta-ran-ta-RAA! Dum-dum-da-DUM!

Baron Apricot is sitting there. You can't yet get to a place to tempt it from.

~ Court 1 of 3: The Outer Court of a Thousand Horns ~
      a  b  c  d  e  f  g  h  i  j  k  l  m      ∩A∩ Baron Apricot, coaches
  ▚▚▚▞▞▞▚▚▚▞▞▞▚▚▚▞▞▞▚▚▚▞▞▞▚▚▚▞▞▞▚▚▚▞▞▞▚▚▚▞▞▞▚▚▚  ∩B∩ Dame Barley, coaches
1 ▞▞▞(i)(→)(►)∩I∩ ·  ·  · [k][→][►]∩K∩ · (c)▞▞▞  ∩C∩ Vizier Cardamom, taxis
2 ▚▚▚ ·  · ∩B∩♥◄♥♥←♥♥←♥♥b♥ @  ·  ·  ·  · (↓)▚▚▚  ∩D∩ Lady Damask, coaches
3 ▞▞▞(h)(→)(→)(►)∩H∩ ·  · ∩E∩ ·  ·  ·  · (▼) »   ∩E∩ Baron Ember, coaches
4 ▚▚▚♥◄♥♥←♥♥←♥♥e♥ ≈  ≈  ≈  ≈  ≈  ≈  ≈  ≈ ∩C∩▚▚▚  ∩F∩ Dame Fennel, coaches
5 ▞▞▞ · ∩A∩♥◄♥♥←♥♥←♥♥←♥♥a♥ · ∩D∩ ·  ·  ·  · ▞▞▞  ∩G∩ Vizier Ginger, coaches
6 ▚▚▚ · ∩J∩ ·  · ∩L∩[◄][←][l]♥▲♥∩F∩♥◄♥♥←♥♥f♥▚▚▚  ∩H∩ Lady Halva, taxis
7 ▞▞▞ · [▲] ·  ·  ·  ·  ·  · ♥↑♥ ·  ·  ·  · ▞▞▞  ∩I∩ Baron Indigo, taxis
8 ▚▚▚ · [↑] · ∩G∩♥◄♥♥←♥♥g♥ · ♥↑♥ ·  ·  ·  · ▚▚▚  ∩J∩ Dame Jasmine, lorries
9 ▞▞▞ · [j] ·  ·  ·  ·  ·  · ♥d♥ ·  ·  ·  · ▞▞▞  ∩K∩ Vizier Kumquat, lorries
  ▚▚▚▞▞▞▚▚▚▞▞▞▚▚▚▞▞▞▚▚▚▞▞▞▚▚▚▞▞▞▚▚▚▞▞▞▚▚▚▞▞▞▚▚▚  ∩L∩ Lady Lentil, lorries

You are at h2 with 12 dates: 2 for this court, 9 for later, 1 for Her Majesty.

You have made only 2 moves.

HER MAJESTY BLOCKS THE PUMP (jam 4)

You enter the greatest traffic jam in the desert on foot, with an empty fuel
can and a pocket of dates. Three courts lie between you and the pump, where the
eldest of all camels reclines and expects your last one.

Every queue is held up by a seated camel. Stand two tiles from it, in a
straight line, and offer a date. It will step toward you, and its queue will
roll until something else stops it. That may well be another camel.

Type a tile such as c4 to walk there, then offer. Other words are gate, undo,
hint, save, help and quit.

~ Court 1 of 3: The Outer Court of a Thousand Horns ~
      a  b  c  d  e  f  g  h  i  j  k  l  m      ∩A∩ Baron Apricot, coaches
  ▚▚▚▞▞▞▚▚▚▞▞▞▚▚▚▞▞▞▚▚▚▞▞▞▚▚▚▞▞▞▚▚▚▞▞▞▚▚▚▞▞▞▚▚▚  ∩B∩ Dame Barley, coaches
1 ▞▞▞(i)(→)(►)∩I∩ ·  ·  · [k][→][►]∩K∩ · (c)▞▞▞  ∩C∩ Vizier Cardamom, taxis
2 ▚▚▚ ·  · ∩B∩♥◄♥♥←♥♥←♥♥b♥ ·  ·  ·  ·  · (↓)▚▚▚  ∩D∩ Lady Damask, coaches
3 ▞▞▞(h)(→)(→)(►)∩H∩ ·  ·  ·  ·  ·  ·  · (▼) »   ∩E∩ Baron Ember, coaches
4 ▚▚▚ ·  ·  ·  ·  ·  ·  · ∩E∩♥◄♥♥←♥♥←♥♥e♥∩C∩▚▚▚  ∩F∩ Dame Fennel, coaches
5 ▞▞▞ @ ∩A∩♥◄♥♥←♥♥←♥♥←♥♥a♥ · ∩D∩ ·  ·  ·  · ▞▞▞  ∩G∩ Vizier Ginger, coaches
6 ▚▚▚ · ∩J∩ ·  · ∩L∩[◄][←][l]♥▲♥∩F∩♥◄♥♥←♥♥f♥▚▚▚  ∩H∩ Lady Halva, taxis
7 ▞▞▞ · [▲] ·  ·  ·  ·  ·  · ♥↑♥ ·  ·  ·  · ▞▞▞  ∩I∩ Baron Indigo, taxis
8 ▚▚▚ · [↑] · ∩G∩♥◄♥♥←♥♥g♥ · ♥↑♥ ·  ·  ·  · ▚▚▚  ∩J∩ Dame Jasmine, lorries
9 ▞▞▞ · [j] ·  ·  ·  ·  ·  · ♥d♥ ·  ·  ·  · ▞▞▞  ∩K∩ Vizier Kumquat, lorries
  ▚▚▚▞▞▞▚▚▚▞▞▞▚▚▚▞▞▞▚▚▚▞▞▞▚▚▚▞▞▞▚▚▚▞▞▞▚▚▚▞▞▞▚▚▚  ∩L∩ Lady Lentil, lorries

You are at a5 with 13 dates: 3 for this court, 9 for later, 1 for Her Majesty.

No camel is two tiles from you, with a free tile between. Name one, as in offer
A, to hear where to stand.

Baron Ember needs you two tiles away, with room to step. You could tempt it
from h2 or f4.

No such camel holds court here.

No such camel holds court here.

No such camel holds court here.

Her Majesty does not come to you. Stand beside her, at the end of the last
court.

You are there already.

Baron Apricot is sitting there. You can't yet get to a place to tempt it from.

That's beyond the court. The wall is ancient, beautiful and solid.

There's no way through to m3.

There's nothing to take back.

~ Court 1 of 3: The Outer Court of a Thousand Horns ~
      a  b  c  d  e  f  g  h  i  j  k  l  m      ∩A∩ Baron Apricot, coaches
  ▚▚▚▞▞▞▚▚▚▞▞▞▚▚▚▞▞▞▚▚▚▞▞▞▚▚▚▞▞▞▚▚▚▞▞▞▚▚▚▞▞▞▚▚▚  ∩B∩ Dame Barley, coaches
1 ▞▞▞(i)(→)(►)∩I∩ ·  ·  · [k][→][►]∩K∩ · (c)▞▞▞  ∩C∩ Vizier Cardamom, taxis
2 ▚▚▚ ·  · ∩B∩♥◄♥♥←♥♥←♥♥b♥ ·  ·  ·  ·  · (↓)▚▚▚  ∩D∩ Lady Damask, coaches
3 ▞▞▞(h)(→)(→)(►)∩H∩ ·  ·  ·  ·  ·  ·  · (▼) »   ∩E∩ Baron Ember, coaches
4 ▚▚▚ @  ·  ·  ·  ·  ·  · ∩E∩♥◄♥♥←♥♥←♥♥e♥∩C∩▚▚▚  ∩F∩ Dame Fennel, coaches
5 ▞▞▞ · ∩A∩♥◄♥♥←♥♥←♥♥←♥♥a♥ · ∩D∩ ·  ·  ·  · ▞▞▞  ∩G∩ Vizier Ginger, coaches
6 ▚▚▚ · ∩J∩ ·  · ∩L∩[◄][←][l]♥▲♥∩F∩♥◄♥♥←♥♥f♥▚▚▚  ∩H∩ Lady Halva, taxis
7 ▞▞▞ · [▲] ·  ·  ·  ·  ·  · ♥↑♥ ·  ·  ·  · ▞▞▞  ∩I∩ Baron Indigo, taxis
8 ▚▚▚ · [↑] · ∩G∩♥◄♥♥←♥♥g♥ · ♥↑♥ ·  ·  ·  · ▚▚▚  ∩J∩ Dame Jasmine, lorries
9 ▞▞▞ · [j] ·  ·  ·  ·  ·  · ♥d♥ ·  ·  ·  · ▞▞▞  ∩K∩ Vizier Kumquat, lorries
  ▚▚▚▞▞▞▚▚▚▞▞▞▚▚▚▞▞▞▚▚▚▞▞▞▚▚▚▞▞▞▚▚▚▞▞▞▚▚▚▞▞▞▚▚▚  ∩L∩ Lady Lentil, lorries

You are at a4 with 13 dates: 3 for this court, 9 for later, 1 for Her Majesty.

Time goes back by one move or more.

~ Court 1 of 3: The Outer Court of a Thousand Horns ~
      a  b  c  d  e  f  g  h  i  j  k  l  m      ∩A∩ Baron Apricot, coaches
  ▚▚▚▞▞▞▚▚▚▞▞▞▚▚▚▞▞▞▚▚▚▞▞▞▚▚▚▞▞▞▚▚▚▞▞▞▚▚▚▞▞▞▚▚▚  ∩B∩ Dame Barley, coaches
1 ▞▞▞(i)(→)(►)∩I∩ ·  ·  · [k][→][►]∩K∩ · (c)▞▞▞  ∩C∩ Vizier Cardamom, taxis
2 ▚▚▚ ·  · ∩B∩♥◄♥♥←♥♥←♥♥b♥ ·  ·  ·  ·  · (↓)▚▚▚  ∩D∩ Lady Damask, coaches
3 ▞▞▞(h)(→)(→)(►)∩H∩ ·  ·  ·  ·  ·  ·  · (▼) »   ∩E∩ Baron Ember, coaches
4 ▚▚▚ @  ·  ·  ·  ·  ·  · ∩E∩♥◄♥♥←♥♥←♥♥e♥∩C∩▚▚▚  ∩F∩ Dame Fennel, coaches
5 ▞▞▞ · ∩A∩♥◄♥♥←♥♥←♥♥←♥♥a♥ · ∩D∩ ·  ·  ·  · ▞▞▞  ∩G∩ Vizier Ginger, coaches
6 ▚▚▚ · ∩J∩ ·  · ∩L∩[◄][←][l]♥▲♥∩F∩♥◄♥♥←♥♥f♥▚▚▚  ∩H∩ Lady Halva, taxis
7 ▞▞▞ · [▲] ·  ·  ·  ·  ·  · ♥↑♥ ·  ·  ·  · ▞▞▞  ∩I∩ Baron Indigo, taxis
8 ▚▚▚ · [↑] · ∩G∩♥◄♥♥←♥♥g♥ · ♥↑♥ ·  ·  ·  · ▚▚▚  ∩J∩ Dame Jasmine, lorries
9 ▞▞▞ · [j] ·  ·  ·  ·  ·  · ♥d♥ ·  ·  ·  · ▞▞▞  ∩K∩ Vizier Kumquat, lorries
  ▚▚▚▞▞▞▚▚▚▞▞▞▚▚▚▞▞▞▚▚▚▞▞▞▚▚▚▞▞▞▚▚▚▞▞▞▚▚▚▞▞▞▚▚▚  ∩L∩ Lady Lentil, lorries

You are at a4 with 13 dates: 3 for this court, 9 for later, 1 for Her Majesty.

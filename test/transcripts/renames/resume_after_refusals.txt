HER MAJESTY BLOCKS THE PUMP (jam 4)

The chronicle tea is taken up after 1 move.

~ Court 1 of 3: The Outer Court of a Thousand Horns ~
      a  b  c  d  e  f  g  h  i  j  k  l  m      ∩A∩ Baron Apricot, coaches
  ▚▚▚▞▞▞▚▚▚▞▞▞▚▚▚▞▞▞▚▚▚▞▞▞▚▚▚▞▞▞▚▚▚▞▞▞▚▚▚▞▞▞▚▚▚  ∩B∩ Dame Barley, coaches
1 ▞▞▞(i)(→)(►)∩I∩ ·  ·  · [k][→][►]∩K∩ · (c)▞▞▞  ∩C∩ Vizier Cardamom, taxis
2 ▚▚▚ ·  · ∩B∩♥◄♥♥←♥♥←♥♥b♥ @  ·  ·  ·  · (↓)▚▚▚  ∩D∩ Lady Damask, coaches
3 ▞▞▞(h)(→)(→)(►)∩H∩ ·  ·  ·  ·  ·  ·  · (▼) »   ∩E∩ Baron Ember, coaches
4 ▚▚▚ ·  ·  ·  ·  ·  ·  · ∩E∩♥◄♥♥←♥♥←♥♥e♥∩C∩▚▚▚  ∩F∩ Dame Fennel, coaches
5 ▞▞▞ · ∩A∩♥◄♥♥←♥♥←♥♥←♥♥a♥ · ∩D∩ ·  ·  ·  · ▞▞▞  ∩G∩ Vizier Ginger, coaches
6 ▚▚▚ · ∩J∩ ·  · ∩L∩[◄][←][l]♥▲♥∩F∩♥◄♥♥←♥♥f♥▚▚▚  ∩H∩ Lady Halva, taxis
7 ▞▞▞ · [▲] ·  ·  ·  ·  ·  · ♥↑♥ ·  ·  ·  · ▞▞▞  ∩I∩ Baron Indigo, taxis
8 ▚▚▚ · [↑] · ∩G∩♥◄♥♥←♥♥g♥ · ♥↑♥ ·  ·  ·  · ▚▚▚  ∩J∩ Dame Jasmine, lorries
9 ▞▞▞ · [j] ·  ·  ·  ·  ·  · ♥d♥ ·  ·  ·  · ▞▞▞  ∩K∩ Vizier Kumquat, lorries
  ▚▚▚▞▞▞▚▚▚▞▞▞▚▚▚▞▞▞▚▚▚▞▞▞▚▚▚▞▞▞▚▚▚▞▞▞▚▚▚▞▞▞▚▚▚  ∩L∩ Lady Lentil, lorries

You are at h2 with 13 dates: 3 for this court, 9 for later, 1 for Her Majesty.

You have made only 1 move.

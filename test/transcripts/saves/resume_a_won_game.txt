HER MAJESTY BLOCKS THE PUMP (jam 4)

The chronicle won is taken up after 31 moves.

~ Court 3 of 3: The Inner Court of the Pump ~
      a  b  c  d  e  f  g  h  i            ∩A∩ Sultan Amber, taxis
  ▒◆▒▒◇▒▒◆▒▒◇▒▒◆▒▒◇▒▒◆▒▒◇▒▒◆▒▒◇▒▒◆▒        ∩B∩ Princess Baklava, coaches
1 ▒◇▒ ·  · [e][→][→][►]∩E∩ ·  · ▒◇▒        ∩C∩ Tsar Cumin, coaches
2 ▒◆▒ ·  · ∩F∩♥◄♥♥←♥♥←♥♥←♥♥f♥ @ ∩♛∩ PUMP   ∩D∩ Sultana Dulcimer, taxis
3 ▒◇▒ · [g](d)(→)(→)(►)∩D∩♥b♥ · ▒◇▒        ∩E∩ Sultan Emerald, lorries
4 ▒◆▒ · [↓]∩G∩ ·  ·  ·  · ♥↓♥ · ▒◆▒        ∩F∩ Princess Filigree, coaches
5 ▒◇▒ · [▼] · ♥c♥♥→♥♥→♥♥►♥♥▼♥ · ▒◇▒        ∩G∩ Tsar Gossamer, lorries
6 ▒◆▒ · ∩A∩(◄)(←)(a)∩C∩ · ∩B∩ · ▒◆▒
7 ▒◇▒ ·  ·  ·  ·  ·  ·  ·  ·  · ▒◇▒
  ▒◆▒▒◇▒▒◆▒▒◇▒▒◆▒▒◇▒▒◆▒▒◇▒▒◆▒▒◇▒▒◆▒

You are at the pump, with a full can.

By decree, 1 move is struck from the chronicles.

~ Court 3 of 3: The Inner Court of the Pump ~
      a  b  c  d  e  f  g  h  i            ∩A∩ Sultan Amber, taxis
  ▒◆▒▒◇▒▒◆▒▒◇▒▒◆▒▒◇▒▒◆▒▒◇▒▒◆▒▒◇▒▒◆▒        ∩B∩ Princess Baklava, coaches
1 ▒◇▒ ·  · [e][→][→][►]∩E∩ ·  · ▒◇▒        ∩C∩ Tsar Cumin, coaches
2 ▒◆▒ ·  · ∩F∩♥◄♥♥←♥♥←♥♥←♥♥f♥ @ ∩♛∩ PUMP   ∩D∩ Sultana Dulcimer, taxis
3 ▒◇▒ · [g](d)(→)(→)(►)∩D∩♥b♥ · ▒◇▒        ∩E∩ Sultan Emerald, lorries
4 ▒◆▒ · [↓]∩G∩ ·  ·  ·  · ♥↓♥ · ▒◆▒        ∩F∩ Princess Filigree, coaches
5 ▒◇▒ · [▼] · ♥c♥♥→♥♥→♥♥►♥♥▼♥ · ▒◇▒        ∩G∩ Tsar Gossamer, lorries
6 ▒◆▒ · ∩A∩(◄)(←)(a)∩C∩ · ∩B∩ · ▒◆▒
7 ▒◇▒ ·  ·  ·  ·  ·  ·  ·  ·  · ▒◇▒
  ▒◆▒▒◇▒▒◆▒▒◇▒▒◆▒▒◇▒▒◆▒▒◇▒▒◆▒▒◇▒▒◆▒

You are at i2 with 1 date. Her Majesty is waiting for your offer.

Her Majesty, Eldest of Camels, Mother of Standstills, First and Last
Obstruction, opens one eye. She inspects your last date for some time. She has
had better. She eats it, and moves her tail four inches, and there behind it is
the nozzle.

ALL THE HORNS OF THE DESERT SOUND AS ONE! HOOOONK! Pip-pip! Ta-ran-ta-RAAA!

Your can is full. You turn to face the way you came, and feel in your empty
pocket.

THE END. You may quit, or undo, for even this can be taken back.

By decree, 22 moves are struck from the chronicles.

~ Court 2 of 3: The Middle Court of Boiling Radiators ~
      a  b  c  d  e  f  g  h  i  j  k      ∩A∩ Duchess Almond, coaches
  ▛▀▜▙▄▟▛▀▜▙▄▟▛▀▜▙▄▟▛▀▜▙▄▟▛▀▜▙▄▟▛▀▜▙▄▟▛▀▜  ∩B∩ Pasha Brocade, lorries
1 ▙▄▟ ·  @  ·  ·  ·  ·  ·  ·  ·  ·  · ▙▄▟  ∩C∩ Begum Cinnamon, coaches
2 ▛▀▜ · ∩B∩ · ∩D∩[◄][←][←][←][←][d] · ▛▀▜  ∩D∩ Archduke Dune, lorries
3 ▙▄▟ · [▲][g] · ♥c♥ ·  ·  ·  ·  ·  · ▙▄▟  ∩E∩ Duchess Ebony, lorries
4 ▛▀▜ · [↑][↓] · ♥↓♥[e][→][→][►]∩E∩ · ▛▀▜  ∩F∩ Pasha Fig, coaches
5 ▙▄▟ · [↑][▼] · ♥▼♥ ·  ·  ·  ·  ·  · ▙▄▟  ∩G∩ Begum Garnet, lorries
6 ▛▀▜ · [↑]∩G∩ · ∩C∩ · ∩A∩♥◄♥♥←♥♥←♥♥a♥ »
7 ▙▄▟ · [b] ·  ·  ·  ·  ·  ·  ·  ·  · ▙▄▟
8 ▛▀▜ ·  ·  · ♥f♥♥→♥♥→♥♥→♥♥►♥∩F∩ ·  · ▛▀▜
  ▙▄▟▛▀▜▙▄▟▛▀▜▙▄▟▛▀▜▙▄▟▛▀▜▙▄▟▛▀▜▙▄▟▛▀▜▙▄▟

You are at b1 with 9 dates: 3 for this court, 5 for later, 1 for Her Majesty.

By decree, 3 moves are struck from the chronicles.

~ Court 1 of 3: The Outer Court of a Thousand Horns ~
      a  b  c  d  e  f  g  h  i  j  k  l  m      ∩A∩ Baron Apricot, coaches
  ▚▚▚▞▞▞▚▚▚▞▞▞▚▚▚▞▞▞▚▚▚▞▞▞▚▚▚▞▞▞▚▚▚▞▞▞▚▚▚▞▞▞▚▚▚  ∩B∩ Dame Barley, coaches
1 ▞▞▞(i)(→)(►)∩I∩ ·  ·  · [k][→][►]∩K∩ ·  · ▞▞▞  ∩C∩ Vizier Cardamom, taxis
2 ▚▚▚ ·  · ∩B∩♥◄♥♥←♥♥←♥♥b♥ ·  ·  ·  ·  ·  · ▚▚▚  ∩D∩ Lady Damask, coaches
3 ▞▞▞(h)(→)(→)(►)∩H∩ ·  · ∩E∩ ·  ·  ·  ·  ·  »   ∩E∩ Baron Ember, coaches
4 ▚▚▚♥◄♥♥←♥♥←♥♥e♥ ·  ·  ·  ·  ·  @  · ∩C∩ · ▚▚▚  ∩F∩ Dame Fennel, coaches
5 ▞▞▞ · ∩A∩♥◄♥♥←♥♥←♥♥←♥♥a♥ · ∩D∩∩F∩ ·  ·  · ▞▞▞  ∩G∩ Vizier Ginger, coaches
6 ▚▚▚ · ∩J∩ ·  · ∩L∩[◄][←][l]♥▲♥♥◄♥♥←♥♥f♥ · ▚▚▚  ∩H∩ Lady Halva, taxis
7 ▞▞▞ · [▲] ·  ·  ·  ·  ·  · ♥↑♥ ·  ·  · (c)▞▞▞  ∩I∩ Baron Indigo, taxis
8 ▚▚▚ · [↑] · ∩G∩♥◄♥♥←♥♥g♥ · ♥↑♥ ·  ·  · (↓)▚▚▚  ∩J∩ Dame Jasmine, lorries
9 ▞▞▞ · [j] ·  ·  ·  ·  ·  · ♥d♥ ·  ·  · (▼)▞▞▞  ∩K∩ Vizier Kumquat, lorries
  ▚▚▚▞▞▞▚▚▚▞▞▞▚▚▚▞▞▞▚▚▚▞▞▞▚▚▚▞▞▞▚▚▚▞▞▞▚▚▚▞▞▞▚▚▚  ∩L∩ Lady Lentil, lorries

You are at j4 with 10 dates: 0 for this court, 9 for later, 1 for Her Majesty.

A tea seller murmurs: "gate".

HER MAJESTY BLOCKS THE PUMP (jam 4)

The chronicle pump is taken up after 27 moves.

~ Court 3 of 3: The Inner Court of the Pump ~
      a  b  c  d  e  f  g  h  i            ∩A∩ Sultan Amber, taxis
  ▒◆▒▒◇▒▒◆▒▒◇▒▒◆▒▒◇▒▒◆▒▒◇▒▒◆▒▒◇▒▒◆▒        ∩B∩ Princess Baklava, coaches
1 ▒◇▒ ·  · [e][→][→][►]∩E∩ ·  · ▒◇▒        ∩C∩ Tsar Cumin, coaches
2 ▒◆▒ ·  · ∩F∩♥◄♥♥←♥♥←♥♥←♥♥f♥ @ ∩♛∩ PUMP   ∩D∩ Sultana Dulcimer, taxis
3 ▒◇▒ · [g](d)(→)(→)(►)∩D∩♥b♥ · ▒◇▒        ∩E∩ Sultan Emerald, lorries
4 ▒◆▒ · [↓]∩G∩ ·  ·  ·  · ♥↓♥ · ▒◆▒        ∩F∩ Princess Filigree, coaches
5 ▒◇▒ · [▼] · ♥c♥♥→♥♥→♥♥►♥♥▼♥ · ▒◇▒        ∩G∩ Tsar Gossamer, lorries
6 ▒◆▒ · ∩A∩(◄)(←)(a)∩C∩ · ∩B∩ · ▒◆▒
7 ▒◇▒ ·  ·  ·  ·  ·  ·  ·  ·  · ▒◇▒
  ▒◆▒▒◇▒▒◆▒▒◇▒▒◆▒▒◇▒▒◆▒▒◇▒▒◆▒▒◇▒▒◆▒

You are at i2 with 1 date. Her Majesty is waiting for your offer.

Her Majesty blocks the pump. She is expecting something.

Her Majesty blocks the pump. She is expecting something.

Sultan Amber needs you two tiles away, with room to step. You can't yet get to
a place to tempt it from.

A tea seller murmurs: "offer majesty".

Her Majesty, Eldest of Camels, Mother of Standstills, First and Last
Obstruction, opens one eye. She inspects your last date for some time. She has
had better. She eats it, and moves her tail four inches, and there behind it is
the nozzle.

ALL THE HORNS OF THE DESERT SOUND AS ONE! HOOOONK! Pip-pip! Ta-ran-ta-RAAA!

Your can is full. You turn to face the way you came, and feel in your empty
pocket.

THE END. You may quit, or undo, for even this can be taken back.

Your can is already full. You may quit, or undo.

Your can is already full. You may quit, or undo.

The tea seller has nothing more to teach you.

~ Court 3 of 3: The Inner Court of the Pump ~
      a  b  c  d  e  f  g  h  i            ∩A∩ Sultan Amber, taxis
  ▒◆▒▒◇▒▒◆▒▒◇▒▒◆▒▒◇▒▒◆▒▒◇▒▒◆▒▒◇▒▒◆▒        ∩B∩ Princess Baklava, coaches
1 ▒◇▒ ·  · [e][→][→][►]∩E∩ ·  · ▒◇▒        ∩C∩ Tsar Cumin, coaches
2 ▒◆▒ ·  · ∩F∩♥◄♥♥←♥♥←♥♥←♥♥f♥ @ ∩♛∩ PUMP   ∩D∩ Sultana Dulcimer, taxis
3 ▒◇▒ · [g](d)(→)(→)(►)∩D∩♥b♥ · ▒◇▒        ∩E∩ Sultan Emerald, lorries
4 ▒◆▒ · [↓]∩G∩ ·  ·  ·  · ♥↓♥ · ▒◆▒        ∩F∩ Princess Filigree, coaches
5 ▒◇▒ · [▼] · ♥c♥♥→♥♥→♥♥►♥♥▼♥ · ▒◇▒        ∩G∩ Tsar Gossamer, lorries
6 ▒◆▒ · ∩A∩(◄)(←)(a)∩C∩ · ∩B∩ · ▒◆▒
7 ▒◇▒ ·  ·  ·  ·  ·  ·  ·  ·  · ▒◇▒
  ▒◆▒▒◇▒▒◆▒▒◇▒▒◆▒▒◇▒▒◆▒▒◇▒▒◆▒▒◇▒▒◆▒

You are at the pump, with a full can.

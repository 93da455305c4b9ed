HER MAJESTY BLOCKS THE PUMP (jam 4)

The chronicle poor is taken up after 29 moves.

~ Court 3 of 3: The Inner Court of the Pump ~
      a  b  c  d  e  f  g  h  i            ∩A∩ Sultan Amber, taxis
  ▒◆▒▒◇▒▒◆▒▒◇▒▒◆▒▒◇▒▒◆▒▒◇▒▒◆▒▒◇▒▒◆▒        ∩B∩ Princess Baklava, coaches
1 ▒◇▒ ·  ·  · [e][→][→][►]∩E∩ · ▒◇▒        ∩C∩ Tsar Cumin, coaches
2 ▒◆▒ ·  · ∩F∩♥◄♥♥←♥♥←♥♥←♥♥f♥ @ ∩♛∩ PUMP   ∩D∩ Sultana Dulcimer, taxis
3 ▒◇▒ · [g](d)(→)(→)(►)∩D∩♥b♥ · ▒◇▒        ∩E∩ Sultan Emerald, lorries
4 ▒◆▒ · [↓]∩G∩ ·  ·  ·  · ♥↓♥ · ▒◆▒        ∩F∩ Princess Filigree, coaches
5 ▒◇▒ · [▼] · ♥c♥♥→♥♥→♥♥►♥♥▼♥ · ▒◇▒        ∩G∩ Tsar Gossamer, lorries
6 ▒◆▒ · ∩A∩(◄)(←)(a)∩C∩ · ∩B∩ · ▒◆▒
7 ▒◇▒ ·  ·  ·  ·  ·  ·  ·  ·  · ▒◇▒
  ▒◆▒▒◇▒▒◆▒▒◇▒▒◆▒▒◇▒▒◆▒▒◇▒▒◆▒▒◇▒▒◆▒

You are at i2 with 0 dates, too few to satisfy Her Majesty. Try undo.

You hold out an empty hand. Her Majesty closes her eyes, and a dynasty seems to
pass. Try undo.

A tea seller counts your dates and sighs: "undo 2".

The court is as you found it, and so is your pocket.

~ Court 3 of 3: The Inner Court of the Pump ~
      a  b  c  d  e  f  g  h  i            ∩A∩ Sultan Amber, taxis
  ▒◆▒▒◇▒▒◆▒▒◇▒▒◆▒▒◇▒▒◆▒▒◇▒▒◆▒▒◇▒▒◆▒        ∩B∩ Princess Baklava, coaches
1 ▒◇▒ · [g][e][→][→][►]∩E∩ ·  · ▒◇▒        ∩C∩ Tsar Cumin, coaches
2 ▒◆▒ · [↓] · ∩F∩♥◄♥♥←♥♥←♥♥←♥♥f♥∩♛∩ PUMP   ∩D∩ Sultana Dulcimer, taxis
3 ▒◇▒ · [▼](d)(→)(→)(►)∩D∩♥b♥ · ▒◇▒        ∩E∩ Sultan Emerald, lorries
4 ▒◆▒ @ ∩G∩ ·  ·  ·  ·  · ♥↓♥ · ▒◆▒        ∩F∩ Princess Filigree, coaches
5 ▒◇▒ · ♥c♥♥→♥♥→♥♥►♥∩C∩ · ♥▼♥ · ▒◇▒        ∩G∩ Tsar Gossamer, lorries
6 ▒◆▒ ·  ·  · ∩A∩(◄)(←)(a)∩B∩ · ▒◆▒
7 ▒◇▒ ·  ·  ·  ·  ·  ·  ·  ·  · ▒◇▒
  ▒◆▒▒◇▒▒◆▒▒◇▒▒◆▒▒◇▒▒◆▒▒◇▒▒◆▒▒◇▒▒◆▒

You are at a4 with 6 dates: 5 for this court, 1 for Her Majesty.

A tea seller murmurs: "b6 offer A".

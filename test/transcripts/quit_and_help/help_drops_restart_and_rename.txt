HER MAJESTY BLOCKS THE PUMP (jam 4)

The chronicle jam-4 is taken up after 3 moves.

~ Court 1 of 3: The Outer Court of a Thousand Horns ~
      a  b  c  d  e  f  g  h  i  j  k  l  m      ∩A∩ Baron Apricot, coaches
  ▚▚▚▞▞▞▚▚▚▞▞▞▚▚▚▞▞▞▚▚▚▞▞▞▚▚▚▞▞▞▚▚▚▞▞▞▚▚▚▞▞▞▚▚▚  ∩B∩ Dame Barley, coaches
1 ▞▞▞(i)(→)(►)∩I∩ ·  ·  · [k][→][►]∩K∩ · (c)▞▞▞  ∩C∩ Vizier Cardamom, taxis
2 ▚▚▚ ·  · ∩B∩♥◄♥♥←♥♥←♥♥b♥ ·  ·  ·  ·  · (↓)▚▚▚  ∩D∩ Lady Damask, coaches
3 ▞▞▞(h)(→)(→)(►)∩H∩ ·  · ∩E∩ ·  ·  ·  · (▼) »   ∩E∩ Baron Ember, coaches
4 ▚▚▚♥◄♥♥←♥♥←♥♥e♥ ·  ·  ·  ·  ·  ·  @  · ∩C∩▚▚▚  ∩F∩ Dame Fennel, coaches
5 ▞▞▞ · ∩A∩♥◄♥♥←♥♥←♥♥←♥♥a♥ · ∩D∩ ·  ·  ·  · ▞▞▞  ∩G∩ Vizier Ginger, coaches
6 ▚▚▚ · ∩J∩ ·  · ∩L∩[◄][←][l]♥▲♥∩F∩♥◄♥♥←♥♥f♥▚▚▚  ∩H∩ Lady Halva, taxis
7 ▞▞▞ · [▲] ·  ·  ·  ·  ·  · ♥↑♥ ·  ·  ·  · ▞▞▞  ∩I∩ Baron Indigo, taxis
8 ▚▚▚ · [↑] · ∩G∩♥◄♥♥←♥♥g♥ · ♥↑♥ ·  ·  ·  · ▚▚▚  ∩J∩ Dame Jasmine, lorries
9 ▞▞▞ · [j] ·  ·  ·  ·  ·  · ♥d♥ ·  ·  ·  · ▞▞▞  ∩K∩ Vizier Kumquat, lorries
  ▚▚▚▞▞▞▚▚▚▞▞▞▚▚▚▞▞▞▚▚▚▞▞▞▚▚▚▞▞▞▚▚▚▞▞▞▚▚▚▞▞▞▚▚▚  ∩L∩ Lady Lentil, lorries

You are at k4 with 12 dates: 2 for this court, 9 for later, 1 for Her Majesty.

c4           walk to that tile           n s e w   take a step, or several: nne
offer        hold out a date (o)         offer B   the same, to camel B
gate         walk on to the next court   look      show the map again (l)
undo         take back a move (u)        undo 5    take back five
restart      start this court again      hint      ask the way (h)
save as tea  name the game and save it   save      use its name, or jam-SEED
rename mint  change the save's name      quit      leave (q)
One line can hold several commands, as in: c4 offer gate
After a save, each move is saved too. To come back, run with --resume tea.

 @  you        ∩B∩ camel B     [b][→][►] its queue, from tail to head
 »  the gate   ∩♛∩ Her Majesty  ≈  dust, where traffic has just rolled
[→] a lorry    (→) a taxi      ♥→♥ a wedding coach

A camel takes a date from two tiles away, in a row or a column, if the tile
between is free. Her Majesty takes hers from the tile beside her. Traffic
rolls whenever it can, and stops short of camels, traffic, walls and you.

c4           walk to that tile           n s e w   take a step, or several: nne
offer        hold out a date (o)         offer B   the same, to camel B
gate         walk on to the next court   look      show the map again (l)
undo         take back a move (u)        undo 5    take back five
restart      start this court again      hint      ask the way (h)
save as tea  name the game and save it   save      use its name, or jam-SEED
rename mint  change the save's name      quit      leave (q)
One line can hold several commands, as in: c4 offer gate
After a save, each move is saved too. To come back, run with --resume tea.

 @  you        ∩B∩ camel B     [b][→][►] its queue, from tail to head
 »  the gate   ∩♛∩ Her Majesty  ≈  dust, where traffic has just rolled
[→] a lorry    (→) a taxi      ♥→♥ a wedding coach

A camel takes a date from two tiles away, in a row or a column, if the tile
between is free. Her Majesty takes hers from the tile beside her. Traffic
rolls whenever it can, and stops short of camels, traffic, walls and you.

You have made only 3 moves.

Saved. To come back, run with --resume jam-4.

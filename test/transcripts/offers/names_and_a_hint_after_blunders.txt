HER MAJESTY BLOCKS THE PUMP (jam 41)

You enter the greatest traffic jam in the desert on foot, with an empty fuel
can and a pocket of dates. Three courts lie between you and the pump, where the
eldest of all camels reclines and expects your last one.

Every queue is held up by a seated camel. Stand two tiles from it, in a
straight line, and offer a date. It will step toward you, and its queue will
roll until something else stops it. That may well be another camel.

Type a tile such as c4 to walk there, then offer. Other words are gate, undo,
hint, save, help and quit.

~ Court 1 of 3: The Outer Court of a Thousand Horns ~
      a  b  c  d  e  f  g  h  i  j  k  l  m      ∩A∩ Baron Apricot, coaches
  ▚▚▚▞▞▞▚▚▚▞▞▞▚▚▚▞▞▞▚▚▚▞▞▞▚▚▚▞▞▞▚▚▚▞▞▞▚▚▚▞▞▞▚▚▚  ∩B∩ Dame Barley, coaches
1 ▞▞▞ ·  · ∩G∩♥◄♥♥←♥♥←♥♥←♥♥←♥♥g♥ ·  ·  ·  · ▞▞▞  ∩C∩ Vizier Cardamom, lorries
2 ▚▚▚ ·  ·  ·  ·  ·  ·  ·  ·  · ∩J∩♥◄♥♥←♥♥j♥▚▚▚  ∩D∩ Lady Damask, lorries
3 ▞▞▞ ·  ·  ·  ·  ·  ·  ·  ·  ·  ·  ·  ·  · ▞▞▞  ∩E∩ Baron Ember, taxis
4 ▚▚▚ · ♥a♥♥→♥♥→♥♥→♥♥→♥♥►♥∩A∩ ·  ·  ·  ·  · ▚▚▚  ∩F∩ Dame Fennel, coaches
5 ▞▞▞ @ ∩I∩ ·  ·  ·  ·  · ∩D∩[◄][←][←][←][d]▞▞▞  ∩G∩ Vizier Ginger, coaches
6 ▚▚▚ · (▲) · ∩E∩(◄)(←)(←)(e) ·  ·  ·  ·  · ▚▚▚  ∩H∩ Lady Halva, coaches
7 ▞▞▞ · (↑) ·  ·  ·  · ∩C∩[◄][←][←][←][←][c] »   ∩I∩ Baron Indigo, taxis
8 ▚▚▚ · (i)♥b♥♥→♥♥→♥♥→♥♥►♥∩B∩ ·  ·  ·  ·  · ▚▚▚  ∩J∩ Dame Jasmine, coaches
9 ▞▞▞ · ♥h♥♥→♥♥►♥∩H∩∩F∩♥◄♥♥←♥♥f♥ ·  ·  ·  · ▞▞▞
  ▚▚▚▞▞▞▚▚▚▞▞▞▚▚▚▞▞▞▚▚▚▞▞▞▚▚▚▞▞▞▚▚▚▞▞▞▚▚▚▞▞▞▚▚▚

You are at a5 with 13 dates: 3 for this court, 9 for later, 1 for Her Majesty.

More than one neck is stretched toward you. Type offer A or offer J.

~ Court 1 of 3: The Outer Court of a Thousand Horns ~
      a  b  c  d  e  f  g  h  i  j  k  l  m      ∩A∩ Baron Apricot, coaches
  ▚▚▚▞▞▞▚▚▚▞▞▞▚▚▚▞▞▞▚▚▚▞▞▞▚▚▚▞▞▞▚▚▚▞▞▞▚▚▚▞▞▞▚▚▚  ∩B∩ Dame Barley, coaches
1 ▞▞▞ ·  · ∩G∩♥◄♥♥←♥♥←♥♥←♥♥←♥♥g♥ ·  ·  ·  · ▞▞▞  ∩C∩ Vizier Cardamom, lorries
2 ▚▚▚ ·  ·  ·  ·  ·  ·  ·  @  · ∩J∩♥◄♥♥←♥♥j♥▚▚▚  ∩D∩ Lady Damask, lorries
3 ▞▞▞ ·  ·  ·  ·  ·  ·  ·  ·  ·  ·  ·  ·  · ▞▞▞  ∩E∩ Baron Ember, taxis
4 ▚▚▚ · ♥a♥♥→♥♥→♥♥→♥♥→♥♥►♥∩A∩ ·  ·  ·  ·  · ▚▚▚  ∩F∩ Dame Fennel, coaches
5 ▞▞▞ · ∩I∩ ·  ·  ·  ·  · ∩D∩[◄][←][←][←][d]▞▞▞  ∩G∩ Vizier Ginger, coaches
6 ▚▚▚ · (▲) · ∩E∩(◄)(←)(←)(e) ·  ·  ·  ·  · ▚▚▚  ∩H∩ Lady Halva, coaches
7 ▞▞▞ · (↑) ·  ·  ·  · ∩C∩[◄][←][←][←][←][c] »   ∩I∩ Baron Indigo, taxis
8 ▚▚▚ · (i)♥b♥♥→♥♥→♥♥→♥♥►♥∩B∩ ·  ·  ·  ·  · ▚▚▚  ∩J∩ Dame Jasmine, coaches
9 ▞▞▞ · ♥h♥♥→♥♥►♥∩H∩∩F∩♥◄♥♥←♥♥f♥ ·  ·  ·  · ▞▞▞
  ▚▚▚▞▞▞▚▚▚▞▞▞▚▚▚▞▞▞▚▚▚▞▞▞▚▚▚▞▞▞▚▚▚▞▞▞▚▚▚▞▞▞▚▚▚

You are at h2 with 13 dates: 3 for this court, 9 for later, 1 for Her Majesty.

Baron Apricot, Keeper of the Left Lane, makes a royal progress of one step, and
takes the date and part of your sleeve.

HEAR, O NATIONS! The Wedding Coach Dynasty of Baron Apricot, thought eternal by
its own poets, is hurled by destiny 6 lengths east, and meets the wall at the
end of the world. The top tier of the cake is lost to history. Tootle-oo-LOO!
Ta-ran-ta-RAA! Dum-dum-da-DUM!

~ Court 1 of 3: The Outer Court of a Thousand Horns ~
      a  b  c  d  e  f  g  h  i  j  k  l  m      ∩A∩ Baron Apricot, coaches
  ▚▚▚▞▞▞▚▚▚▞▞▞▚▚▚▞▞▞▚▚▚▞▞▞▚▚▚▞▞▞▚▚▚▞▞▞▚▚▚▞▞▞▚▚▚  ∩B∩ Dame Barley, coaches
1 ▞▞▞ ·  · ∩G∩♥◄♥♥←♥♥←♥♥←♥♥←♥♥g♥ ·  ·  ·  · ▞▞▞  ∩C∩ Vizier Cardamom, lorries
2 ▚▚▚ ·  ·  ·  ·  ·  ·  ·  @  · ∩J∩♥◄♥♥←♥♥j♥▚▚▚  ∩D∩ Lady Damask, lorries
3 ▞▞▞ ·  ·  ·  ·  ·  ·  · ∩A∩ ·  ·  ·  ·  · ▞▞▞  ∩E∩ Baron Ember, taxis
4 ▚▚▚ ·  ≈  ≈  ≈  ≈  ≈  ≈ ♥a♥♥→♥♥→♥♥→♥♥→♥♥►♥▚▚▚  ∩F∩ Dame Fennel, coaches
5 ▞▞▞ · ∩I∩ ·  ·  ·  ·  · ∩D∩[◄][←][←][←][d]▞▞▞  ∩G∩ Vizier Ginger, coaches
6 ▚▚▚ · (▲) · ∩E∩(◄)(←)(←)(e) ·  ·  ·  ·  · ▚▚▚  ∩H∩ Lady Halva, coaches
7 ▞▞▞ · (↑) ·  ·  ·  · ∩C∩[◄][←][←][←][←][c] »   ∩I∩ Baron Indigo, taxis
8 ▚▚▚ · (i)♥b♥♥→♥♥→♥♥→♥♥►♥∩B∩ ·  ·  ·  ·  · ▚▚▚  ∩J∩ Dame Jasmine, coaches
9 ▞▞▞ · ♥h♥♥→♥♥►♥∩H∩∩F∩♥◄♥♥←♥♥f♥ ·  ·  ·  · ▞▞▞
  ▚▚▚▞▞▞▚▚▚▞▞▞▚▚▚▞▞▞▚▚▚▞▞▞▚▚▚▞▞▞▚▚▚▞▞▞▚▚▚▞▞▞▚▚▚

You are at h2 with 12 dates: 2 for this court, 9 for later, 1 for Her Majesty.

Baron Ember, Defender of the Handbrake, unfolds in four instalments, takes one
step toward you, and sits down to the date.

LOOK ON THIS LANE, YE MIGHTY! The Taxi Dominion of Baron Ember, which had stood
since breakfast, is swept 2 lengths west, and is checked at the frontier of the
Taxi Dominion of Baron Indigo. Its beaded seat covers pass to lesser heirs.
Parp-parp-PAAARP!

~ Court 1 of 3: The Outer Court of a Thousand Horns ~
      a  b  c  d  e  f  g  h  i  j  k  l  m      ∩A∩ Baron Apricot, coaches
  ▚▚▚▞▞▞▚▚▚▞▞▞▚▚▚▞▞▞▚▚▚▞▞▞▚▚▚▞▞▞▚▚▚▞▞▞▚▚▚▞▞▞▚▚▚  ∩B∩ Dame Barley, coaches
1 ▞▞▞ ·  · ∩G∩♥◄♥♥←♥♥←♥♥←♥♥←♥♥g♥ ·  ·  ·  · ▞▞▞  ∩C∩ Vizier Cardamom, lorries
2 ▚▚▚ ·  ·  ·  ·  ·  ·  ·  ·  · ∩J∩♥◄♥♥←♥♥j♥▚▚▚  ∩D∩ Lady Damask, lorries
3 ▞▞▞ ·  ·  ·  ·  ·  ·  · ∩A∩ ·  ·  ·  ·  · ▞▞▞  ∩E∩ Baron Ember, taxis
4 ▚▚▚ ·  ·  ·  @  ·  ·  · ♥a♥♥→♥♥→♥♥→♥♥→♥♥►♥▚▚▚  ∩F∩ Dame Fennel, coaches
5 ▞▞▞ · ∩I∩ · ∩E∩ ·  ·  · ∩D∩[◄][←][←][←][d]▞▞▞  ∩G∩ Vizier Ginger, coaches
6 ▚▚▚ · (▲)(◄)(←)(←)(e) ≈  ≈  ·  ·  ·  ·  · ▚▚▚  ∩H∩ Lady Halva, coaches
7 ▞▞▞ · (↑) ·  ·  ·  · ∩C∩[◄][←][←][←][←][c] »   ∩I∩ Baron Indigo, taxis
8 ▚▚▚ · (i)♥b♥♥→♥♥→♥♥→♥♥►♥∩B∩ ·  ·  ·  ·  · ▚▚▚  ∩J∩ Dame Jasmine, coaches
9 ▞▞▞ · ♥h♥♥→♥♥►♥∩H∩∩F∩♥◄♥♥←♥♥f♥ ·  ·  ·  · ▞▞▞
  ▚▚▚▞▞▞▚▚▚▞▞▞▚▚▚▞▞▞▚▚▚▞▞▞▚▚▚▞▞▞▚▚▚▞▞▞▚▚▚▞▞▞▚▚▚

You are at d4 with 11 dates: 1 for this court, 9 for later, 1 for Her Majesty.

Baron Ember, Defender of the Handbrake, accepts your tribute, one step nearer,
and is seated again before it is swallowed.

No wheel turns. The chroniclers lay down their pens.

~ Court 1 of 3: The Outer Court of a Thousand Horns ~
      a  b  c  d  e  f  g  h  i  j  k  l  m      ∩A∩ Baron Apricot, coaches
  ▚▚▚▞▞▞▚▚▚▞▞▞▚▚▚▞▞▞▚▚▚▞▞▞▚▚▚▞▞▞▚▚▚▞▞▞▚▚▚▞▞▞▚▚▚  ∩B∩ Dame Barley, coaches
1 ▞▞▞ ·  · ∩G∩♥◄♥♥←♥♥←♥♥←♥♥←♥♥g♥ ·  ·  ·  · ▞▞▞  ∩C∩ Vizier Cardamom, lorries
2 ▚▚▚ ·  ·  ·  ·  ·  ·  ·  ·  · ∩J∩♥◄♥♥←♥♥j♥▚▚▚  ∩D∩ Lady Damask, lorries
3 ▞▞▞ ·  ·  ·  @  ·  ·  · ∩A∩ ·  ·  ·  ·  · ▞▞▞  ∩E∩ Baron Ember, taxis
4 ▚▚▚ ·  ·  · ∩E∩ ·  ·  · ♥a♥♥→♥♥→♥♥→♥♥→♥♥►♥▚▚▚  ∩F∩ Dame Fennel, coaches
5 ▞▞▞ · ∩I∩ ·  ·  ·  ·  · ∩D∩[◄][←][←][←][d]▞▞▞  ∩G∩ Vizier Ginger, coaches
6 ▚▚▚ · (▲)(◄)(←)(←)(e) ·  ·  ·  ·  ·  ·  · ▚▚▚  ∩H∩ Lady Halva, coaches
7 ▞▞▞ · (↑) ·  ·  ·  · ∩C∩[◄][←][←][←][←][c] »   ∩I∩ Baron Indigo, taxis
8 ▚▚▚ · (i)♥b♥♥→♥♥→♥♥→♥♥►♥∩B∩ ·  ·  ·  ·  · ▚▚▚  ∩J∩ Dame Jasmine, coaches
9 ▞▞▞ · ♥h♥♥→♥♥►♥∩H∩∩F∩♥◄♥♥←♥♥f♥ ·  ·  ·  · ▞▞▞
  ▚▚▚▞▞▞▚▚▚▞▞▞▚▚▚▞▞▞▚▚▚▞▞▞▚▚▚▞▞▞▚▚▚▞▞▞▚▚▚▞▞▞▚▚▚

You are at d3 with 10 dates: 0 for this court, 9 for later, 1 for Her Majesty.

Baron Indigo, Chewer of Road Maps, rises with a groan heard in three provinces,
steps toward you, and subsides, chewing.

LET THE TABLETS RECORD IT! The Taxi Dominion of Baron Indigo, where three
generations were born in neutral, goes roaring 5 lengths north, and meets the
wall at the end of the world. Every driver says that he foresaw it. MEEP!
Pip-pip! MEEP!

AND THE RUIN SPREADS! The Taxi Dominion of Baron Ember, which had lately begun
to mint its own coins, thunders 2 lengths west, and meets the wall at the end
of the world. The fare will be disputed for centuries. Parp-parp-PAAARP!

~ Court 1 of 3: The Outer Court of a Thousand Horns ~
      a  b  c  d  e  f  g  h  i  j  k  l  m      ∩A∩ Baron Apricot, coaches
  ▚▚▚▞▞▞▚▚▚▞▞▞▚▚▚▞▞▞▚▚▚▞▞▞▚▚▚▞▞▞▚▚▚▞▞▞▚▚▚▞▞▞▚▚▚  ∩B∩ Dame Barley, coaches
1 ▞▞▞ · (▲)∩G∩♥◄♥♥←♥♥←♥♥←♥♥←♥♥g♥ ·  ·  ·  · ▞▞▞  ∩C∩ Vizier Cardamom, lorries
2 ▚▚▚ · (↑) ·  ·  ·  ·  ·  ·  · ∩J∩♥◄♥♥←♥♥j♥▚▚▚  ∩D∩ Lady Damask, lorries
3 ▞▞▞ · (i) ·  ·  ·  ·  · ∩A∩ ·  ·  ·  ·  · ▞▞▞  ∩E∩ Baron Ember, taxis
4 ▚▚▚ ·  ≈  · ∩E∩ ·  ·  · ♥a♥♥→♥♥→♥♥→♥♥→♥♥►♥▚▚▚  ∩F∩ Dame Fennel, coaches
5 ▞▞▞ ·  ≈ ∩I∩ @  ·  ·  · ∩D∩[◄][←][←][←][d]▞▞▞  ∩G∩ Vizier Ginger, coaches
6 ▚▚▚(◄)(←)(←)(e) ≈  ≈  ·  ·  ·  ·  ·  ·  · ▚▚▚  ∩H∩ Lady Halva, coaches
7 ▞▞▞ ·  ≈  ·  ·  ·  · ∩C∩[◄][←][←][←][←][c] »   ∩I∩ Baron Indigo, taxis
8 ▚▚▚ ·  ≈ ♥b♥♥→♥♥→♥♥→♥♥►♥∩B∩ ·  ·  ·  ·  · ▚▚▚  ∩J∩ Dame Jasmine, coaches
9 ▞▞▞ · ♥h♥♥→♥♥►♥∩H∩∩F∩♥◄♥♥←♥♥f♥ ·  ·  ·  · ▞▞▞
  ▚▚▚▞▞▞▚▚▚▞▞▞▚▚▚▞▞▞▚▚▚▞▞▞▚▚▚▞▞▞▚▚▚▞▞▞▚▚▚▞▞▞▚▚▚

You are at d5 with 9 dates, too few to satisfy Her Majesty. Try undo.

A tea seller counts your dates and sighs: "undo 5".

The court is as you found it, and so is your pocket.

~ Court 1 of 3: The Outer Court of a Thousand Horns ~
      a  b  c  d  e  f  g  h  i  j  k  l  m      ∩A∩ Baron Apricot, coaches
  ▚▚▚▞▞▞▚▚▚▞▞▞▚▚▚▞▞▞▚▚▚▞▞▞▚▚▚▞▞▞▚▚▚▞▞▞▚▚▚▞▞▞▚▚▚  ∩B∩ Dame Barley, coaches
1 ▞▞▞ ·  · ∩G∩♥◄♥♥←♥♥←♥♥←♥♥←♥♥g♥ ·  ·  ·  · ▞▞▞  ∩C∩ Vizier Cardamom, lorries
2 ▚▚▚ ·  ·  ·  ·  ·  ·  ·  ·  · ∩J∩♥◄♥♥←♥♥j♥▚▚▚  ∩D∩ Lady Damask, lorries
3 ▞▞▞ ·  ·  ·  ·  ·  ·  ·  ·  ·  ·  ·  ·  · ▞▞▞  ∩E∩ Baron Ember, taxis
4 ▚▚▚ · ♥a♥♥→♥♥→♥♥→♥♥→♥♥►♥∩A∩ ·  ·  ·  ·  · ▚▚▚  ∩F∩ Dame Fennel, coaches
5 ▞▞▞ @ ∩I∩ ·  ·  ·  ·  · ∩D∩[◄][←][←][←][d]▞▞▞  ∩G∩ Vizier Ginger, coaches
6 ▚▚▚ · (▲) · ∩E∩(◄)(←)(←)(e) ·  ·  ·  ·  · ▚▚▚  ∩H∩ Lady Halva, coaches
7 ▞▞▞ · (↑) ·  ·  ·  · ∩C∩[◄][←][←][←][←][c] »   ∩I∩ Baron Indigo, taxis
8 ▚▚▚ · (i)♥b♥♥→♥♥→♥♥→♥♥►♥∩B∩ ·  ·  ·  ·  · ▚▚▚  ∩J∩ Dame Jasmine, coaches
9 ▞▞▞ · ♥h♥♥→♥♥►♥∩H∩∩F∩♥◄♥♥←♥♥f♥ ·  ·  ·  · ▞▞▞
  ▚▚▚▞▞▞▚▚▚▞▞▞▚▚▚▞▞▞▚▚▚▞▞▞▚▚▚▞▞▞▚▚▚▞▞▞▚▚▚▞▞▞▚▚▚

You are at a5 with 13 dates: 3 for this court, 9 for later, 1 for Her Majesty.

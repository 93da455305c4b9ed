HER MAJESTY BLOCKS THE PUMP (jam 10)

You enter the greatest traffic jam in the desert on foot, with an empty fuel
can and a pocket of dates. Three courts lie between you and the pump, where the
eldest of all camels reclines and expects your last one.

Every queue is held up by a seated camel. Stand two tiles from it, in a
straight line, and offer a date. It will step toward you, and its queue will
roll until something else stops it. That may well be another camel.

Type a tile such as c4 to walk there, then offer. Other words are gate, undo,
hint, save, help and quit.

~ Court 1 of 3: The Outer Court of a Thousand Horns ~
      a  b  c  d  e  f  g  h  i  j  k  l  m      [1;38;5;124;48;5;220m∩A∩[0m Baron Apricot, taxis
  [1;38;5;45;48;5;17m▚▚▚[0m[1;38;5;195;48;5;17m▞▞▞[0m[1;38;5;45;48;5;17m▚▚▚[0m[1;38;5;195;48;5;17m▞▞▞[0m[1;38;5;45;48;5;17m▚▚▚[0m[1;38;5;195;48;5;17m▞▞▞[0m[1;38;5;45;48;5;17m▚▚▚[0m[1;38;5;195;48;5;17m▞▞▞[0m[1;38;5;45;48;5;17m▚▚▚[0m[1;38;5;195;48;5;17m▞▞▞[0m[1;38;5;45;48;5;17m▚▚▚[0m[1;38;5;195;48;5;17m▞▞▞[0m[1;38;5;45;48;5;17m▚▚▚[0m[1;38;5;195;48;5;17m▞▞▞[0m[1;38;5;45;48;5;17m▚▚▚[0m  [1;38;5;26;48;5;220m∩B∩[0m Dame Barley, lorries
1 [1;38;5;195;48;5;17m▞▞▞[0m[1;38;5;231;48;5;240m♥k♥[0m[1;38;5;137;48;5;223m · [0m[1;38;5;231;48;5;28m(c)[0m[1;38;5;137;48;5;223m · [0m[1;38;5;137;48;5;230m · [0m[1;38;5;137;48;5;223m · [0m[1;38;5;137;48;5;230m · [0m[1;38;5;137;48;5;223m · [0m[1;38;5;137;48;5;230m · [0m[1;38;5;137;48;5;223m · [0m[1;38;5;137;48;5;230m · [0m[1;38;5;137;48;5;223m · [0m[1;38;5;137;48;5;230m · [0m[1;38;5;195;48;5;17m▞▞▞[0m  [1;38;5;28;48;5;220m∩C∩[0m Vizier Cardamom, taxis
2 [1;38;5;45;48;5;17m▚▚▚[0m[1;38;5;231;48;5;240m♥↓♥[0m[1;38;5;137;48;5;230m · [0m[1;38;5;231;48;5;28m(↓)[0m[1;38;5;137;48;5;230m · [0m[1;38;5;124;48;5;220m∩A∩[0m[1;38;5;231;48;5;124m(◄)[0m[1;38;5;231;48;5;124m(←)[0m[1;38;5;231;48;5;124m(←)[0m[1;38;5;231;48;5;124m(←)[0m[1;38;5;231;48;5;124m(←)[0m[1;38;5;231;48;5;124m(←)[0m[1;38;5;231;48;5;124m(←)[0m[1;38;5;231;48;5;124m(a)[0m[1;38;5;45;48;5;17m▚▚▚[0m  [1;38;5;91;48;5;220m∩D∩[0m Lady Damask, coaches
3 [1;38;5;195;48;5;17m▞▞▞[0m[1;38;5;231;48;5;240m♥▼♥[0m[1;38;5;137;48;5;223m · [0m[1;38;5;231;48;5;28m(↓)[0m[1;38;5;137;48;5;223m · [0m[1;38;5;137;48;5;230m · [0m[1;38;5;137;48;5;223m · [0m[1;38;5;137;48;5;230m · [0m[1;38;5;137;48;5;223m · [0m[1;38;5;137;48;5;230m · [0m[1;38;5;137;48;5;223m · [0m[1;38;5;137;48;5;230m · [0m[1;38;5;137;48;5;223m · [0m[1;38;5;137;48;5;230m · [0m[1;38;5;195;48;5;17m▞▞▞[0m  [1;38;5;130;48;5;220m∩E∩[0m Baron Ember, lorries
4 [1;38;5;45;48;5;17m▚▚▚[0m[1;38;5;240;48;5;220m∩K∩[0m[1;38;5;137;48;5;230m · [0m[1;38;5;231;48;5;28m(↓)[0m[1;38;5;19;48;5;220m∩I∩[0m[1;38;5;137;48;5;223m · [0m[1;38;5;231;48;5;58m(h)[0m[1;38;5;26;48;5;220m∩B∩[0m[1;38;5;231;48;5;26m[◄][0m[1;38;5;231;48;5;26m[←][0m[1;38;5;231;48;5;26m[←][0m[1;38;5;231;48;5;26m[←][0m[1;38;5;231;48;5;26m[b][0m[1;38;5;137;48;5;223m · [0m[1;38;5;45;48;5;17m▚▚▚[0m  [1;38;5;30;48;5;220m∩F∩[0m Dame Fennel, coaches
5 [1;38;5;195;48;5;17m▞▞▞[0m[1;38;5;231;48;5;16m @ [0m[1;38;5;137;48;5;223m · [0m[1;38;5;231;48;5;28m(▼)[0m[1;38;5;231;48;5;19m[▲][0m[1;38;5;137;48;5;230m · [0m[1;38;5;231;48;5;58m(↓)[0m[1;38;5;52;48;5;220m∩J∩[0m[1;38;5;137;48;5;223m · [0m[1;38;5;137;48;5;230m · [0m[1;38;5;137;48;5;223m · [0m[1;38;5;137;48;5;230m · [0m[1;38;5;137;48;5;223m · [0m[1;38;5;137;48;5;230m · [0m[1;38;5;195;48;5;17m▞▞▞[0m  [1;38;5;162;48;5;220m∩G∩[0m Vizier Ginger, coaches
6 [1;38;5;45;48;5;17m▚▚▚[0m[1;38;5;137;48;5;223m · [0m[1;38;5;137;48;5;230m · [0m[1;38;5;28;48;5;220m∩C∩[0m[1;38;5;231;48;5;19m[↑][0m[1;38;5;137;48;5;223m · [0m[1;38;5;231;48;5;58m(▼)[0m[1;38;5;231;48;5;52m[▲][0m[1;38;5;137;48;5;230m · [0m[1;38;5;137;48;5;223m · [0m[1;38;5;137;48;5;230m · [0m[1;38;5;137;48;5;223m · [0m[1;38;5;137;48;5;230m · [0m[1;38;5;91;48;5;220m∩D∩[0m[1;38;5;45;48;5;17m▚▚▚[0m  [1;38;5;58;48;5;220m∩H∩[0m Lady Halva, taxis
7 [1;38;5;195;48;5;17m▞▞▞[0m[1;38;5;137;48;5;230m · [0m[1;38;5;137;48;5;223m · [0m[1;38;5;137;48;5;230m · [0m[1;38;5;231;48;5;19m[↑][0m[1;38;5;137;48;5;230m · [0m[1;38;5;58;48;5;220m∩H∩[0m[1;38;5;231;48;5;52m[↑][0m[1;38;5;130;48;5;220m∩E∩[0m[1;38;5;231;48;5;130m[◄][0m[1;38;5;231;48;5;130m[←][0m[1;38;5;231;48;5;130m[←][0m[1;38;5;231;48;5;130m[e][0m[1;38;5;231;48;5;91m♥▲♥[0m[1;38;5;195;48;5;17m▞▞▞[0m  [1;38;5;19;48;5;220m∩I∩[0m Baron Indigo, lorries
8 [1;38;5;45;48;5;17m▚▚▚[0m[1;38;5;137;48;5;223m · [0m[1;38;5;137;48;5;230m · [0m[1;38;5;137;48;5;223m · [0m[1;38;5;231;48;5;19m[i][0m[1;38;5;137;48;5;223m · [0m[1;38;5;137;48;5;230m · [0m[1;38;5;231;48;5;52m[j][0m[1;38;5;137;48;5;230m · [0m[1;38;5;137;48;5;223m · [0m[1;38;5;137;48;5;230m · [0m[1;38;5;137;48;5;223m · [0m[1;38;5;137;48;5;230m · [0m[1;38;5;231;48;5;91m♥↑♥[0m[1;38;5;45;48;5;17m▚▚▚[0m  [1;38;5;52;48;5;220m∩J∩[0m Dame Jasmine, lorries
9 [1;38;5;195;48;5;17m▞▞▞[0m[1;38;5;137;48;5;230m · [0m[1;38;5;162;48;5;220m∩G∩[0m[1;38;5;231;48;5;162m♥◄♥[0m[1;38;5;231;48;5;162m♥←♥[0m[1;38;5;231;48;5;162m♥g♥[0m[1;38;5;137;48;5;223m · [0m[1;38;5;137;48;5;230m · [0m[1;38;5;137;48;5;223m · [0m[1;38;5;30;48;5;220m∩F∩[0m[1;38;5;231;48;5;30m♥◄♥[0m[1;38;5;231;48;5;30m♥←♥[0m[1;38;5;231;48;5;30m♥f♥[0m[1;38;5;231;48;5;91m♥d♥[0m[1;38;5;160;48;5;230m » [0m  [1;38;5;240;48;5;220m∩K∩[0m Vizier Kumquat, coaches
  [1;38;5;45;48;5;17m▚▚▚[0m[1;38;5;195;48;5;17m▞▞▞[0m[1;38;5;45;48;5;17m▚▚▚[0m[1;38;5;195;48;5;17m▞▞▞[0m[1;38;5;45;48;5;17m▚▚▚[0m[1;38;5;195;48;5;17m▞▞▞[0m[1;38;5;45;48;5;17m▚▚▚[0m[1;38;5;195;48;5;17m▞▞▞[0m[1;38;5;45;48;5;17m▚▚▚[0m[1;38;5;195;48;5;17m▞▞▞[0m[1;38;5;45;48;5;17m▚▚▚[0m[1;38;5;195;48;5;17m▞▞▞[0m[1;38;5;45;48;5;17m▚▚▚[0m[1;38;5;195;48;5;17m▞▞▞[0m[1;38;5;45;48;5;17m▚▚▚[0m

You are at a5 with 13 dates: 3 for this court, 9 for later, 1 for Her Majesty.

You take your leave. Behind you, someone tries the horn again.

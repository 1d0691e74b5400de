 X/X X/ o/o o|-2 -3 -3 3 3 3|-2 -2 -2 2 2 2
   o/  o o/ o X o/X o X X/ o   o|-4 -3 -3 -3 3 3 3 3|-6 -3 -2 -2 2 2 3 6
  X o/ o o o/X o X o|-4 -3 -3 -4 2 3 3 3|-4 -4 -4 -4 4 4 4 4
  X o/ o o X/o o X o/ o   o|-2 -3 -2 -1 3 2 2 2|-5 -2 -2 -1 1 2 2 5
o o o/ X o/X o X|-3 -2 -2 -3 3 2 3 4|-3 -3 -3 -3 3 3 3 3
  o X/ o X X/X     o|-3 -2 -3 -3 3 3 3 3|-7 -6 -3 -3 3 3 6 7
 o o X/X o X o|-3 -2 -3 -3 2 2 2 2|-2 -2 -2 -2 2 2 2 2
   X/  X o/ o   o/o     o|-3 -3 -3 -3 3 3 3 3|-7 -5 -3 -2 2 3 5 7
 o/o o/ X/o X|-2 -2 -2 2 2 2|-4 -4 -4 4 4 4
   o/  o X/ o o o/o o o X/ o   o|-3 -3 -3 -3 3 4 2 3|-7 -3 -1 -1 1 1 3 7
  o o/ X o X/X o X o|-4 -4 -3 -3 3 3 3 2|-3 -3 -3 -3 3 3 3 3
  X o/ X o o/X o o X/ o   o|-3 -3 -3 -3 3 3 4 3|-4 -3 -3 -2 2 3 3 4
 o X/o X o/ o o/o o o|-4 -3 -3 -3 3 3 3 4|-4 -4 -4 -4 4 4 4 4
  X/ o o/X   X|-3 -3 -3 3 3 4|-6 -2 -1 1 2 6
 o o/o o X/ o X|-1 -1 -2 2 2 2|-4 -4 -4 4 4 4
  X X/ o X X/o     X|-3 -3 -2 -3 4 3 3 4|-6 -5 -2 -1 1 2 5 6
  o/ X o/o o X|-2 -1 -2 2 3 2|-4 -4 -4 4 4 4
   o/  o o/ o   o/X     X|-4 -5 -3 -4 3 3 4 4|-5 -5 -4 -3 3 4 5 5
 o X/o X o|-2 -2 -2 3 1 3|-2 -2 -2 2 2 2
   o/  o X/ o o o/o o X o/ X   X|-3 -3 -4 -3 3 3 3 3|-5 -3 -1 -1 1 1 3 5
 o/o X/ X/o o|-4 -3 -3 4 4 4|-3 -3 -3 3 3 3
  o o/ X o o/o X X X/ X   o|-3 -3 -3 -2 3 3 4 4|-5 -3 -3 -2 2 3 3 5
o X X/ X o/X o o|-4 -3 -2 -3 3 2 3 3|-2 -2 -2 -2 2 2 2 2
 X o o/X o o X|-3 -2 -2 -3 2 3 3 3|-6 -3 -1 -1 1 1 3 6
 o o o/o o o X/ o o X|-2 -1 -2 -3 2 2 2 3|-2 -2 -2 -2 2 2 2 2
   o/  o X/ o X o/o     o|-3 -3 -2 -4 3 2 4 3|-5 -4 -2 -2 2 2 4 5
  X X/ o o o/o o o o|-4 -4 -3 -4 3 3 4 3|-4 -4 -4 -4 4 4 4 4
  o X/ X o X/o     o|-4 -3 -3 -3 3 3 3 3|-5 -5 -4 -1 1 4 5 5
 X o/X o o/ o o|-2 -2 -2 1 1 3|-5 -5 -5 5 5 5
  o X/ o o o/X o X o/ o   o|-4 -3 -3 -3 3 3 3 2|-6 -3 -2 -2 2 2 3 6
 o X o/o X o o|-4 -2 -3 -3 2 3 3 3|-4 -4 -4 -4 4 4 4 4
   o/  o o/ o   X/o     X|-4 -3 -4 -3 3 3 4 3|-4 -4 -2 -2 2 2 4 4
 X/X o/ o/o X|-3 -3 -2 2 3 4|-2 -2 -2 2 2 2
  o/ X o/X   X|-2 -1 -2 2 3 2|-5 -2 -1 1 2 5
  o/ o o/X X o|-2 -2 -2 3 2 2|-3 -3 -3 3 3 3
   X/  o o/ o o o/X     o|-3 -3 -2 -3 3 3 3 3|-6 -5 -3 -1 1 3 5 6
 X o/o o X/ o o/X X X|-1 -3 -3 -2 3 2 2 2|-2 -2 -2 -2 2 2 2 2
   o/  o o/ o X X/o X o o/ o   X|-5 -4 -5 -4 3 4 4 4|-6 -3 -2 -2 2 2 3 6
 o X/X o o|-4 -3 -3 4 3 2|-4 -4 -4 4 4 4
   X/  o o/ o   o/X     o|-3 -3 -3 -3 3 3 3 3|-5 -3 -2 -1 1 2 3 5
o X o/ X o/o o o|-4 -3 -2 -2 3 3 3 4|-4 -4 -4 -4 4 4 4 4
  o o/ o o o/X o o X/ o   X|-3 -2 -3 -3 3 3 3 4|-5 -3 -1 -1 1 1 3 5
 X X/o o X/ o X|-3 -2 -2 2 2 1|-4 -4 -4 4 4 4
  o X/ X o o/o     o|-3 -2 -2 -3 3 3 3 3|-6 -3 -2 -1 1 2 3 6
 o/X X/ X/o o|-1 -2 -1 3 2 2|-4 -4 -4 4 4 4
  o/ X X/o   X|-3 -3 -2 2 2 3|-4 -2 -1 1 2 4
 o X/X o o/ o o/X X o|-3 -2 -2 -3 2 3 3 4|-3 -3 -3 -3 3 3 3 3
   X/  X o/ o o o/o     o|-3 -3 -3 -4 2 3 2 3|-7 -5 -3 -1 1 3 5 7
  o/ X o/o X o|-3 -3 -3 3 2 3|-2 -2 -2 2 2 2
   o/  o o/ X X o/o o o X/ X   o|-3 -3 -3 -3 3 3 4 4|-6 -4 -1 -1 1 1 4 6
 o X o/o X o o/ o o o|-4 -3 -3 -2 3 3 3 3|-4 -4 -4 -4 4 4 4 4
  o o/ o o o/o o X X/ o   o|-2 -3 -2 -3 3 3 3 3|-6 -2 -1 -1 1 1 2 6
 o o X/o o X o|-2 -2 -2 -3 3 1 2 3|-2 -2 -2 -2 2 2 2 2
  X/ X X/o   o|-3 -2 -1 2 2 2|-6 -2 -1 1 2 6
 X o/X o o/ o o|-3 -3 -3 3 3 3|-2 -2 -2 2 2 2
   X/  X o/ X   o/o     o|-3 -2 -2 -2 3 2 2 1|-3 -2 -2 -1 1 2 2 3
  o/ o X/o X o|-2 -2 -2 1 2 2|-3 -3 -3 3 3 3
  o X/ X o X/o     X|-3 -3 -3 -4 2 3 3 4|-7 -6 -2 -1 1 2 6 7
 o o/X o X|-3 -3 -4 3 2 3|-5 -5 -5 5 5 5
  o o/ o o o/X X o X/ X   o|-4 -3 -2 -2 3 2 3 3|-4 -4 -2 -1 1 2 4 4
  X o/ o X o/X X X o|-3 -3 -4 -3 3 3 4 3|-3 -3 -3 -3 3 3 3 3
  o/ o X/X   X|-3 -3 -2 3 4 3|-5 -2 -1 1 2 5
 X/X o/ o/o o|-2 -2 -2 3 2 1|-3 -3 -3 3 3 3
   o/  o o/ o o o/o X o o/ X   o|-4 -3 -3 -3 3 3 3 3|-7 -3 -2 -2 2 2 3 7
 X o X/o o o X|-4 -4 -3 -3 3 4 4 3|-4 -4 -4 -4 4 4 4 4
   o/  o o/ X o X/X     X|-3 -3 -3 -3 3 3 3 3|-6 -6 -2 -1 1 2 6 6
 o X/X X o/ o X|-3 -2 -2 3 3 2|-3 -3 -3 3 3 3
  o o/ o X X/o     o|-1 -2 -2 -2 2 2 1 2|-7 -3 -2 -2 2 2 3 7
  X/ o X/o o o|-3 -3 -4 3 3 3|-4 -4 -4 4 4 4
   X/  o o/ o   X/X     X|-4 -4 -3 -4 3 3 4 4|-6 -5 -3 -2 2 3 5 6
  X o/ o X o/o o X o|-3 -4 -3 -3 3 3 2 2|-4 -4 -4 -4 4 4 4 4
   o/  o X/ o o X/o o o o/ X   o|-2 -2 -3 -2 3 2 1 2|-6 -3 -3 -1 1 3 3 6
 o/X X/ o/X o|-3 -3 -3 3 3 3|-2 -2 -2 2 2 2
   X/  o o/ o o X/o     o|-3 -3 -3 -3 3 3 3 3|-7 -5 -3 -1 1 3 5 7
 o X o/X o o X/ o o X|-4 -4 -4 -4 3 3 3 4|-4 -4 -4 -4 4 4 4 4
  o X/ o X o/o     o|-3 -3 -3 -3 2 3 3 3|-5 -5 -3 -2 2 3 5 5
  X/ X o/o o o|-3 -3 -2 3 2 3|-2 -2 -2 2 2 2
   X/  o o/ o   o/X     X|-4 -3 -3 -3 3 3 3 2|-7 -5 -3 -1 1 3 5 7
 o o/o o o/ X o/X o o|-3 -3 -3 -4 3 3 3 3|-4 -4 -4 -4 4 4 4 4
   X/  o o/ o o X/o o X o/ o   X|-3 -4 -4 -4 3 5 4 3|-5 -4 -1 -1 1 1 4 5
 o/o o/ X/o X|-4 -2 -3 4 3 3|-4 -4 -4 4 4 4
  o X/ X o X/X o o X/ o   o|-4 -3 -3 -3 2 3 4 3|-5 -4 -1 -1 1 1 4 5
 X o/X o o|-3 -3 -3 3 3 3|-4 -4 -4 4 4 4
   X/  X o/ o o o/o o o o|-3 -3 -2 -3 3 3 3 2|-6 -3 -1 -1 1 1 3 6
 o o/X o X/ X o|-3 -2 -3 4 3 3|-4 -4 -4 4 4 4
  o o/ X X o/X     o|-3 -3 -3 -4 2 3 4 3|-6 -5 -3 -3 3 3 5 6
o o o/ o X/o X o|-3 -2 -3 -3 3 3 4 3|-4 -4 -4 -4 4 4 4 4
   o/  o X/ o X o/X     o|-4 -2 -3 -2 2 3 3 3|-7 -6 -3 -2 2 3 6 7
  o X/ o X o/o o o o|-3 -2 -3 -2 2 3 3 2|-3 -3 -3 -3 3 3 3 3
   X/  o o/ X   X/o     X|-3 -2 -4 -3 3 2 4 3|-4 -3 -3 -2 2 3 3 4
 o o/X X X|-3 -3 -2 3 3 2|-2 -2 -2 2 2 2
 o o o/o o X X|-4 -3 -3 -3 3 3 3 3|-6 -3 -1 -1 1 1 3 6
 X o/o o X/ X X|-2 -2 -3 3 3 2|-2 -2 -2 2 2 2
  X o/ X o X/X     o|-3 -2 -2 -2 3 2 3 1|-5 -5 -3 -1 1 3 5 5
o o o o/ o o X/o X o o|-3 -2 -3 -2 -2 2 2 3 2 1|-2 -2 -2 -2 -2 2 2 2 2 2
   X/  o o/ o o X/o X X X/ o   o|-2 -3 -3 -3 3 3 2 4|-5 -3 -2 -2 2 2 3 5
 o o X/o o o o/ o X o|-4 -3 -3 -2 3 3 3 4|-4 -4 -4 -4 4 4 4 4
  o/ X X/X   o|-2 -2 -2 2 2 2|-4 -3 -2 2 3 4
 X o/X o o/ o X/X X o|-3 -3 -3 -2 2 2 2 2|-2 -2 -2 -2 2 2 2 2
   X/  o o/ o X o/X     X|-3 -3 -3 -2 3 3 4 2|-5 -5 -2 -1 1 2 5 5
  X/ o X/o X o|-3 -2 -3 2 3 3|-4 -4 -4 4 4 4
  o o/ X X X/X     o|-2 -3 -2 -2 3 2 3 3|-7 -3 -2 -2 2 2 3 7
  o o/ o X o/o o o X|-4 -4 -3 -3 4 3 4 4|-4 -4 -4 -4 4 4 4 4
  X X/ o o o/o o X X/ X   o|-3 -2 -3 -3 3 3 3 4|-5 -3 -2 -2 2 2 3 5
 o X o/o X o o/ X o o|-2 -3 -2 -2 2 3 2 2|-3 -3 -3 -3 3 3 3 3
  o/ o o/X   X|-2 -3 -3 2 2 2|-6 -3 -1 1 3 6
 X o/o o X|-2 -2 -2 1 2 3|-4 -4 -4 4 4 4
   X/  X o/ o o o/o o o o/ o   o|-3 -3 -3 -3 3 3 3 3|-5 -2 -2 -1 1 2 2 5
X o X/ o o/o o o|-4 -4 -3 -3 3 4 4 5|-4 -4 -4 -4 4 4 4 4
   o/  X o/ X o o/o     o|-3 -4 -3 -2 4 3 3 2|-5 -4 -3 -2 2 3 4 5
  o/ o X/o X o|-4 -5 -3 3 4 4|-5 -5 -5 5 5 5
   o/  o X/ o   o/X     o|-3 -4 -3 -3 3 3 2 3|-6 -4 -3 -1 1 3 4 6
 o o/o o X/ X X/o X o|-4 -3 -4 -3 3 3 3 3|-4 -4 -4 -4 4 4 4 4
  o X/ o X o/o     o|-3 -4 -3 -3 3 3 4 3|-6 -4 -1 -1 1 1 4 6
 o o/o X X/ X X|-3 -2 -1 2 2 2|-4 -4 -4 4 4 4
  X/ o X/o   X|-3 -3 -3 3 2 3|-5 -3 -1 1 3 5
 X/o o/ X/X X|-3 -2 -3 3 2 2|-2 -2 -2 2 2 2
  X o/ X o o/X o o X/ o   o|-3 -3 -3 -3 3 3 4 3|-5 -2 -1 -1 1 1 2 5
X o o/ X o/o o X|-2 -4 -3 -4 3 3 3 2|-3 -3 -3 -3 3 3 3 3
   o/  o o/ o   X/o     X|-2 -3 -2 -2 1 1 2 1|-5 -4 -2 -1 1 2 4 5
 o X/o X o|-4 -2 -3 3 3 4|-5 -5 -5 5 5 5
   o/  o o/ o o o/o o X o/ o   X|-3 -3 -3 -2 2 2 2 2|-5 -2 -1 -1 1 1 2 5
 X o X/o o X o|-1 -2 -2 -2 3 2 3 2|-2 -2 -2 -2 2 2 2 2
  o/ X o/X   o|-3 -3 -3 3 3 3|-5 -3 -2 2 3 5
 X o/o o X/ o X|-1 -2 -3 2 3 2|-3 -3 -3 3 3 3
  o X/ X X X/o     X|-3 -3 -3 -3 3 3 3 3|-7 -4 -3 -2 2 3 4 7
X X o/ X o/o o o|-2 -2 -3 -2 3 3 3 3|-2 -2 -2 -2 2 2 2 2
   o/  o X/ X X X/X     o|-3 -2 -4 -3 3 4 3 4|-7 -5 -4 -1 1 4 5 7
 X o/o o X/ o X/X X o|-3 -2 -2 -4 2 3 3 3|-3 -3 -3 -3 3 3 3 3
   X/  o X/ o   X/X     X|-4 -4 -4 -3 4 3 5 4|-6 -6 -4 -2 2 4 6 6
  X/ X o/o o o|-3 -4 -3 4 3 2|-3 -3 -3 3 3 3
  o o/ o o X/o X X o/ o   o|-3 -3 -3 -3 3 3 2 3|-5 -4 -2 -1 1 2 4 5
o o o o/ X X X/X o X o|-3 -2 -3 -2 -2 2 2 2 1 3|-2 -2 -2 -2 -2 2 2 2 2 2
  X X/ o o X/o     X|-3 -3 -3 -3 3 3 3 3|-5 -4 -3 -2 2 3 4 5
  o o/ o X o/o o o X|-2 -3 -4 -2 3 4 3 3|-4 -4 -4 -4 4 4 4 4
   o/  X o/ o o X/o     o|-3 -3 -3 -2 3 4 2 4|-5 -4 -2 -1 1 2 4 5
 o/o X/ o/X o|-3 -2 -2 2 3 2|-3 -3 -3 3 3 3
   X/  X o/ X   o/o     X|-3 -3 -3 -3 3 3 4 3|-6 -4 -3 -3 3 3 4 6
 o X/X o X/ o o/o o o|-5 -4 -3 -3 4 4 4 3|-4 -4 -4 -4 4 4 4 4
   o/  o o/ o o o/X o o o/ o   X|-3 -2 -2 -2 3 2 2 2|-6 -2 -1 -1 1 1 2 6
o o o/ o X/X o o|-1 -2 -3 -2 2 3 2 2|-3 -3 -3 -3 3 3 3 3
  X o/ o X o/o o o o/ X   o|-3 -2 -2 -2 3 2 2 2|-6 -4 -2 -2 2 2 4 6
o o o o/ o o X/o o X o|-3 -3 -2 -1 -2 1 2 2 3 2|-3 -3 -3 -3 -3 3 3 3 3 3
   X/  o o/ o o o/X     o|-2 -2 -3 -2 3 2 3 1|-4 -3 -2 -2 2 2 3 4
  o/ o o/X o X|-2 -3 -2 3 2 3|-2 -2 -2 2 2 2
   X/  X o/ o   X/X     X|-3 -3 -3 -3 3 2 4 3|-5 -5 -2 -1 1 2 5 5
 X/X o/ X/o o|-4 -3 -3 2 4 3|-4 -4 -4 4 4 4
  o/ X o/X   X|-4 -2 -3 3 3 3|-6 -4 -3 3 4 6
 o X/o X X|-3 -4 -3 3 2 2|-2 -2 -2 2 2 2
  X o/ X X o/X o o X/ o   o|-3 -3 -3 -3 3 3 3 3|-4 -4 -2 -1 1 2 4 4
  X o/ o o o/o o X o|-3 -3 -4 -3 3 3 4 2|-3 -3 -3 -3 3 3 3 3
   o/  X o/ X o o/X     X|-3 -3 -3 -3 3 3 3 3|-5 -5 -2 -1 1 2 5 5
  X/ X X/o o X|-2 -3 -2 3 3 2|-3 -3 -3 3 3 3
  o o/ o o X/o     X|-2 -2 -2 -2 2 2 2 2|-6 -5 -2 -2 2 2 5 6
 o X/o X o/ X o|-2 -2 -2 2 3 3|-5 -5 -5 5 5 5
   o/  o X/ o   X/o     X|-3 -2 -3 -4 3 2 3 3|-5 -4 -2 -1 1 2 4 5
o o o/ o X/o X o|-3 -3 -2 -3 3 4 3 3|-2 -2 -2 -2 2 2 2 2
  X/ o X/o   o|-2 -3 -2 3 3 3|-6 -4 -1 1 4 6
o o o o/ X o o/o X o o|-2 -3 -3 -3 -2 2 2 2 2 2|-2 -2 -2 -2 -2 2 2 2 2 2
   o/  o X/ o X o/o     X|-3 -2 -3 -3 2 3 3 4|-6 -3 -1 -1 1 1 3 6
 o/o X/ o/o X|-4 -3 -3 3 3 2|-2 -2 -2 2 2 2
  X X/ o o X/X o o o/ X   o|-3 -2 -3 -3 3 3 2 4|-5 -3 -2 -2 2 2 3 5
 o X/o X o|-2 -2 -2 2 2 2|-3 -3 -3 3 3 3
   X/  o o/ o o X/o o o o/ o   o|-3 -3 -3 -3 3 3 3 3|-4 -4 -2 -1 1 2 4 4
 o o o/X X o X|-3 -2 -3 -1 2 2 2 2|-2 -2 -2 -2 2 2 2 2
  X/ o o/o   X|-2 -3 -4 3 4 3|-5 -2 -2 2 2 5
o o X/ o X/o X o|-2 -2 -1 -1 2 2 3 3|-3 -3 -3 -3 3 3 3 3
   o/  o o/ o o o/X     X|-3 -3 -3 -2 3 3 3 4|-6 -3 -2 -2 2 2 3 6
 o o/o X X/ o X/o o o|-5 -3 -4 -3 3 4 4 4|-3 -3 -3 -3 3 3 3 3
   o/  o o/ o   X/o     X|-3 -3 -3 -3 3 3 3 3|-6 -5 -4 -1 1 4 5 6
 X/o o/ X/X X|-3 -4 -3 4 3 3|-4 -4 -4 4 4 4
   o/  o o/ o X o/o o o X/ o   o|-3 -3 -3 -3 3 3 3 3|-5 -3 -1 -1 1 1 3 5
 o o/X o X/ o o|-1 -2 -3 3 2 2|-3 -3 -3 3 3 3
  o o/ o o o/o o o X/ X   o|-3 -3 -3 -3 3 3 3 3|-7 -3 -1 -1 1 1 3 7
 X o/X o o|-3 -3 -3 3 3 3|-5 -5 -5 5 5 5
  X/ o X/o   o|-1 -2 -2 3 2 2|-5 -4 -2 2 4 5
 X o o/X o o o|-4 -4 -3 -3 3 3 2 2|-4 -4 -4 -4 4 4 4 4
   X/  o X/ o   o/X     X|-4 -3 -2 -3 3 3 3 3|-7 -3 -3 -2 2 3 3 7
X o o/ o o/o o X|-2 -1 -2 -3 2 3 2 3|-2 -2 -2 -2 2 2 2 2
  o X/ o o o/X     o|-3 -3 -3 -3 3 3 3 3|-7 -4 -3 -3 3 3 4 7
  o o/ o X o/o X o X|-2 -2 -4 -3 3 3 4 3|-3 -3 -3 -3 3 3 3 3
  X o/ o o o/o o o o/ X   o|-2 -2 -3 -2 2 1 2 2|-4 -3 -3 -2 2 3 3 4
 o o o/o o o o/ X X o|-3 -2 -3 -2 1 2 2 2|-3 -3 -3 -3 3 3 3 3
  o/ o X/X   X|-2 -2 -2 2 2 2|-7 -2 -1 1 2 7
 o o/X X X|-3 -3 -3 3 3 2|-4 -4 -4 4 4 4
   o/  o o/ o   X/o     X|-3 -3 -3 -3 3 3 3 3|-6 -4 -3 -2 2 3 4 6
  X/ X o/o o o|-2 -3 -2 2 3 3|-3 -3 -3 3 3 3
  o X/ X o o/o     o|-2 -3 -3 -3 2 2 3 3|-7 -6 -3 -2 2 3 6 7
 X/o o/ o/X X|-3 -3 -3 2 3 2|-2 -2 -2 2 2 2
   X/  o o/ X o o/o o o X/ o   o|-4 -4 -4 -4 3 4 4 4|-7 -2 -1 -1 1 1 2 7
 o o/o o X/ o o/o o X|-1 -1 -3 -2 2 2 2 3|-3 -3 -3 -3 3 3 3 3
  o o/ X o o/o o X X/ o   o|-1 -2 -2 -2 3 3 2 3|-5 -4 -2 -2 2 2 4 5
 o o o/o X X o|-2 -1 -1 -3 3 2 2 2|-2 -2 -2 -2 2 2 2 2
  o/ o o/X   X|-2 -2 -2 2 3 2|-4 -2 -1 1 2 4
  o/ X o/o o X|-3 -4 -4 3 3 3|-4 -4 -4 4 4 4
   o/  o o/ o X o/o     X|-2 -3 -3 -3 3 3 3 3|-7 -4 -3 -2 2 3 4 7
 o/o o/ X/X o|-2 -2 -2 2 2 2|-3 -3 -3 3 3 3
   X/  o o/ o o X/o o X o/ o   o|-3 -3 -3 -3 3 3 2 4|-5 -3 -1 -1 1 1 3 5
o X o o/ o X o/o X o o|-3 -1 -3 -2 -3 2 2 2 2 2|-3 -3 -3 -3 -3 3 3 3 3 3
  o o/ X X o/X     o|-3 -4 -2 -3 2 3 3 3|-4 -4 -2 -2 2 2 4 4
 o X/X o o|-2 -3 -3 3 4 4|-3 -3 -3 3 3 3
   o/  X o/ o   X/X     X|-3 -3 -3 -3 3 3 3 3|-5 -4 -3 -2 2 3 4 5
 o o/o o o/ X o/X o X|-3 -2 -2 -2 2 3 2 1|-2 -2 -2 -2 2 2 2 2
  o/ X X/X   o|-4 -3 -3 4 2 3|-5 -3 -1 1 3 5
 o/o o/ X/X o|-2 -2 -2 2 3 3|-4 -4 -4 4 4 4
   o/  X X/ X o X/X o o o/ o   o|-4 -4 -3 -4 3 4 4 4|-6 -3 -1 -1 1 1 3 6
 X o/X o o/ o X|-4 -3 -3 4 4 3|-4 -4 -4 4 4 4
  o X/ X o o/o     o|-3 -3 -4 -3 2 2 3 3|-5 -3 -2 -2 2 2 3 5
  o/ o o/X o X|-4 -3 -3 4 5 4|-3 -3 -3 3 3 3
   o/  o o/ X o X/o     X|-4 -4 -4 -4 3 4 4 4|-7 -4 -2 -1 1 2 4 7
 o o/o o X/ o o/o o X|-4 -3 -3 -3 3 2 4 2|-4 -4 -4 -4 4 4 4 4
  o/ X X/X   o|-3 -4 -3 2 3 3|-6 -3 -1 1 3 6
o o o/ X o/X o o|-2 -3 -1 -1 2 2 2 2|-3 -3 -3 -3 3 3 3 3
   o/  o o/ o X o/X o o o/ X   X|-3 -3 -3 -3 3 4 3 3|-5 -3 -2 -1 1 2 3 5
 o o o/o X X o/ X o o|-2 -1 -3 -3 2 2 2 2|-2 -2 -2 -2 2 2 2 2
  o o/ o X X/o o o o/ o   o|-3 -3 -3 -3 3 3 3 2|-5 -3 -2 -1 1 2 3 5
  X/ X o/o o X|-4 -2 -3 3 3 3|-4 -4 -4 4 4 4
   X/  o o/ o   X/o     X|-4 -3 -3 -3 4 4 3 4|-5 -5 -4 -3 3 4 5 5
  o o/ o o o/X X X o|-4 -3 -3 -4 3 3 3 4|-4 -4 -4 -4 4 4 4 4
  o/ X X/X   o|-3 -3 -3 3 3 3|-7 -2 -1 1 2 7
 X X/X o o|-2 -3 -2 3 3 2|-2 -2 -2 2 2 2
  o X/ o X o/X     X|-3 -3 -3 -3 3 3 4 3|-4 -4 -2 -2 2 2 4 4
 o o o/o o o o/ X o X|-4 -3 -4 -3 2 3 3 4|-4 -4 -4 -4 4 4 4 4
   o/  o o/ o X o/o o o X/ o   o|-2 -2 -2 -2 2 2 2 2|-4 -3 -2 -1 1 2 3 4
 o o/X o X/ X X|-3 -3 -3 3 3 2|-2 -2 -2 2 2 2
   o/  X X/ X   o/o     o|-5 -4 -5 -3 4 4 4 4|-7 -6 -3 -2 2 3 6 7
  X o/ o o o/X o o o|-3 -2 -3 -3 3 3 3 3|-5 -5 -5 -5 5 5 5 5
   o/  X o/ X X o/o     o|-3 -3 -3 -3 3 3 3 3|-6 -5 -3 -1 1 3 5 6
o o o X/ X o o/o X o o|-2 -2 -2 -2 -2 2 2 3 3 3|-2 -2 -2 -2 -2 2 2 2 2 2
  o o/ X o X/o     o|-3 -3 -3 -3 2 3 4 3|-5 -4 -2 -1 1 2 4 5
  X/ o X/o X o|-3 -2 -2 3 3 2|-2 -2 -2 2 2 2
   o/  X o/ o o o/o o o X/ X   X|-3 -3 -3 -3 3 3 3 3|-5 -4 -2 -1 1 2 4 5
 o o/o o X/ X o|-2 -2 -3 3 3 3|-5 -5 -5 5 5 5
  o/ X o/X   o|-3 -3 -4 2 3 3|-5 -1 -1 1 1 5
 o X/X o o|-3 -2 -2 3 1 2|-3 -3 -3 3 3 3
   o/  X X/ X   o/o     o|-3 -2 -4 -2 3 2 3 3|-7 -3 -2 -2 2 2 3 7
  X o/ o X X/X o o o|-3 -2 -3 -3 2 2 3 2|-3 -3 -3 -3 3 3 3 3
  o X/ o o o/X o o o/ o   o|-2 -3 -4 -3 2 2 3 3|-6 -3 -3 -1 1 3 3 6
X X o/ o o/o o X|-3 -3 -3 -3 2 2 2 3|-2 -2 -2 -2 2 2 2 2
   o/  o o/ X o X/o     o|-3 -3 -2 -3 2 3 3 3|-6 -5 -2 -2 2 2 5 6
  o/ o o/X o X|-3 -3 -4 3 2 3|-5 -5 -5 5 5 5
  o X/ o X o/X     o|-2 -3 -3 -2 3 3 3 3|-6 -4 -3 -2 2 3 4 6
 o X o/o X o o|-1 -2 -2 -2 3 3 1 2|-2 -2 -2 -2 2 2 2 2
  X/ o o/X   X|-3 -4 -3 3 2 3|-5 -3 -3 3 3 5
 o X X/o o X X/ o o o|-3 -2 -3 -2 2 2 3 3|-3 -3 -3 -3 3 3 3 3
   o/  o o/ o o o/X X o o/ o   o|-4 -3 -3 -2 3 2 4 3|-5 -3 -2 -1 1 2 3 5
o X o/ X o/o o X|-2 -2 -1 -2 3 3 2 3|-3 -3 -3 -3 3 3 3 3
  o o/ X o X/o X o o/ o   o|-3 -3 -2 -3 3 3 2 3|-4 -3 -1 -1 1 1 3 4
 o X/X X o|-2 -1 -3 2 2 3|-2 -2 -2 2 2 2
   o/  X o/ X   o/o     X|-3 -3 -3 -3 3 3 3 3|-7 -5 -3 -1 1 3 5 7
 o/X o/ X/o o|-2 -3 -3 2 4 3|-2 -2 -2 2 2 2
  o X/ o o X/o     X|-4 -3 -3 -3 3 3 4 4|-6 -5 -3 -2 2 3 5 6
 X o/o X o/ X X|-3 -2 -2 2 2 2|-3 -3 -3 3 3 3
   o/  o o/ X o o/o X o o|-3 -3 -3 -3 3 3 3 3|-6 -3 -1 -1 1 1 3 6
  o X/ o o o/o o o X|-3 -2 -3 -3 2 3 2 2|-4 -4 -4 -4 4 4 4 4
  o/ X X/o   X|-2 -2 -2 2 2 2|-4 -4 -2 2 4 4
 o o/X o o/ X o/X X o|-2 -3 -2 -2 2 2 3 2|-2 -2 -2 -2 2 2 2 2
   o/  X o/ o X X/X     o|-2 -3 -2 -3 2 3 3 4|-6 -5 -3 -1 1 3 5 6
  o/ o o/o X X|-3 -2 -2 2 2 2|-3 -3 -3 3 3 3
   o/  o X/ o   o/o     X|-2 -2 -3 -2 2 2 2 2|-4 -4 -3 -2 2 3 4 4
o o X/ X X/X o X|-2 -2 -3 -3 2 1 2 2|-2 -2 -2 -2 2 2 2 2
  o o/ X X o/X o o o/ o   o|-3 -3 -3 -3 3 3 3 2|-5 -1 -1 -1 1 1 1 5
o o o X/ X o o/o o X o|-2 -3 -2 -2 -2 1 1 3 3 2|-2 -2 -2 -2 -2 2 2 2 2 2
  o o/ o o X/o     X|-3 -3 -3 -3 3 3 3 3|-6 -5 -3 -1 1 3 5 6
 o o/o X o/ o o/o X o|-4 -3 -4 -3 3 4 3 3|-4 -4 -4 -4 4 4 4 4
  o/ X X/o   X|-2 -2 -2 2 2 2|-5 -4 -2 2 4 5
 o/o X/ o/o X|-2 -2 -3 2 1 2|-3 -3 -3 3 3 3
   o/  X o/ o X X/X o o X/ o   o|-3 -3 -3 -3 3 4 3 3|-5 -4 -1 -1 1 1 4 5
 X o o/X o o o|-3 -3 -3 -3 3 2 3 3|-5 -5 -5 -5 5 5 5 5
   o/  o X/ X o X/X     o|-3 -3 -3 -3 3 3 3 3|-5 -4 -3 -2 2 3 4 5
X o o/ o o/X X X|-2 -4 -3 -3 3 4 4 3|-3 -3 -3 -3 3 3 3 3
  o o/ o o X/X o o X/ o   X|-2 -2 -2 -2 3 2 2 2|-4 -3 -1 -1 1 1 3 4
o o X o/ o o X/o o o o|-3 -2 -2 -2 -3 2 3 3 3 3|-3 -3 -3 -3 -3 3 3 3 3 3
  X X/ o o o/o     X|-2 -3 -2 -3 4 3 3 4|-6 -5 -2 -1 1 2 5 6
 X o/o X o/ o X|-3 -2 -3 1 2 2|-5 -5 -5 5 5 5
   o/  X o/ o o o/o o o o/ o   X|-3 -3 -3 -3 3 3 3 3|-7 -2 -1 -1 1 1 2 7
 o X/o o o/ o X/o o o|-3 -2 -2 -2 2 3 3 3|-3 -3 -3 -3 3 3 3 3
  X/ X o/o   X|-2 -2 -3 2 2 2|-4 -3 -1 1 3 4
 o X/X o o|-2 -2 -2 2 2 3|-3 -3 -3 3 3 3
   X/  o o/ X   X/X     X|-4 -3 -4 -3 3 3 2 3|-5 -3 -2 -2 2 2 3 5
 X/o o/ o/X o|-4 -4 -3 3 4 4|-2 -2 -2 2 2 2
  X o/ o o o/o o o o/ o   X|-3 -4 -3 -3 3 2 3 2|-7 -3 -3 -1 1 3 3 7
  X/ X o/o X o|-2 -2 -2 2 2 2|-5 -5 -5 5 5 5
   o/  X o/ o o o/X X X o/ o   o|-3 -3 -2 -3 3 2 3 4|-6 -3 -2 -2 2 2 3 6
  o X/ X X o/o o X o|-3 -2 -3 -3 3 3 4 4|-3 -3 -3 -3 3 3 3 3
   X/  o o/ o o X/X     X|-3 -3 -3 -3 3 3 3 3|-5 -4 -3 -1 1 3 4 5
 o o/o o o/ o X/o X o|-1 -2 -2 -3 2 2 3 3|-2 -2 -2 -2 2 2 2 2
   X/  o X/ X   X/o     o|-3 -3 -3 -3 3 3 3 3|-6 -5 -2 -1 1 2 5 6
 o o/X X o/ o o|-3 -3 -3 3 2 3|-4 -4 -4 4 4 4
  o X/ o X X/X     o|-3 -3 -2 -3 3 3 4 3|-6 -3 -2 -1 1 2 3 6
o X o o/ o o o/o o o X|-2 -3 -3 -3 -3 2 2 1 2 2|-2 -2 -2 -2 -2 2 2 2 2 2
   o/  o o/ X o o/X o o o/ o   o|-2 -2 -2 -2 3 2 2 2|-4 -3 -2 -2 2 2 3 4
o o o/ o o/o X X|-3 -3 -2 -3 4 2 2 3|-3 -3 -3 -3 3 3 3 3
  X/ o o/X   o|-3 -3 -3 3 3 4|-5 -4 -2 2 4 5
 X o/o o X/ o X/o o o|-2 -4 -3 -2 3 3 2 3|-4 -4 -4 -4 4 4 4 4
  o o/ X o o/o X X X/ o   o|-3 -2 -3 -3 3 3 3 3|-6 -4 -2 -2 2 2 4 6
 o o o/o X o o/ o o X|-2 -2 -1 -2 2 3 2 2|-3 -3 -3 -3 3 3 3 3
   X/  o o/ o   X/X     X|-3 -3 -3 -3 3 3 3 3|-5 -3 -3 -1 1 3 3 5
 o/o X/ o/X X|-2 -2 -3 3 3 2|-3 -3 -3 3 3 3
   o/  o o/ o o o/X o X o/ X   o|-3 -3 -2 -4 2 4 3 3|-6 -3 -1 -1 1 1 3 6
 o X/o o X|-3 -1 -2 2 2 2|-3 -3 -3 3 3 3
   X/  o X/ X o X/o     X|-3 -4 -4 -3 3 3 2 4|-6 -6 -4 -1 1 4 6 6
  X/ o X/o o o|-3 -3 -3 3 3 3|-4 -4 -4 4 4 4
  X X/ o o o/o     o|-3 -3 -3 -3 2 3 3 3|-7 -5 -2 -2 2 2 5 7
 o o o/o X X X|-3 -1 -3 -2 2 2 2 2|-2 -2 -2 -2 2 2 2 2
   X/  o X/ X   o/X     o|-3 -3 -3 -3 3 2 3 3|-5 -5 -4 -1 1 4 5 5
X o o/ o o/o o X|-3 -3 -2 -2 2 2 3 1|-2 -2 -2 -2 2 2 2 2
  o o/ o X o/o o X o/ X   X|-2 -2 -2 -2 2 2 2 2|-5 -2 -2 -1 1 2 2 5
 X o/X o o|-2 -2 -2 2 2 3|-5 -5 -5 5 5 5
  X/ X o/X   o|-3 -3 -3 3 3 3|-6 -4 -1 1 4 6
 o o/X o o/ o o/o o X|-3 -3 -4 -4 2 3 3 3|-2 -2 -2 -2 2 2 2 2
   o/  X o/ X o o/o     o|-3 -2 -3 -2 3 3 3 3|-7 -4 -3 -1 1 3 4 7
 o X/o o o/ X o|-4 -4 -3 3 4 3|-3 -3 -3 3 3 3
   X/  o o/ X   o/X     o|-2 -3 -4 -3 3 3 2 3|-4 -4 -3 -3 3 3 4 4
o o X/ X X/X X o|-3 -2 -3 -2 3 3 2 3|-3 -3 -3 -3 3 3 3 3
  X o/ o X o/o     X|-3 -3 -3 -2 2 2 2 2|-6 -5 -3 -2 2 3 5 6
 X/X o/ o/o o|-3 -3 -3 4 3 3|-2 -2 -2 2 2 2
  o/ X X/o   o|-2 -2 -2 2 2 2|-5 -3 -3 3 3 5
  X/ o o/o o X|-3 -3 -2 3 4 2|-2 -2 -2 2 2 2
   o/  o o/ o o o/o o X X/ X   o|-2 -2 -2 -3 1 2 2 3|-5 -4 -2 -1 1 2 4 5
X o o o/ X X o/o o o o|-3 -3 -2 -2 -3 2 2 2 1 1|-2 -2 -2 -2 -2 2 2 2 2 2
   X/  X X/ o   o/X     X|-3 -3 -3 -3 3 3 3 3|-5 -3 -1 -1 1 1 3 5
 o X/X o o/ X o|-2 -2 -2 2 2 2|-4 -4 -4 4 4 4
  o o/ o o o/o o o X/ X   X|-2 -2 -2 -2 2 1 2 2|-5 -2 -1 -1 1 1 2 5
o o o/ X X/X o X|-3 -4 -3 -2 3 4 3 3|-4 -4 -4 -4 4 4 4 4
  X/ o X/X   o|-2 -2 -3 1 2 2|-5 -2 -2 2 2 5
  X o/ o X X/o X o X|-4 -4 -3 -3 3 2 2 3|-3 -3 -3 -3 3 3 3 3
   o/  o o/ o o o/o o X X/ o   o|-2 -2 -1 -2 2 2 2 2|-5 -2 -2 -1 1 2 2 5
  o/ X o/o o X|-3 -4 -3 3 3 3|-4 -4 -4 4 4 4
   o/  o o/ o   X/X     o|-3 -3 -3 -3 3 2 3 3|-5 -5 -2 -2 2 2 5 5
 X X o/o o o o/ o X o|-1 -3 -3 -2 2 2 2 3|-2 -2 -2 -2 2 2 2 2
   X/  o o/ o o X/o     X|-3 -2 -3 -3 3 3 3 3|-6 -4 -2 -1 1 2 4 6
 o/o o/ X/X o|-3 -3 -4 2 3 4|-4 -4 -4 4 4 4
  X/ o X/X   o|-3 -4 -3 3 3 3|-5 -4 -1 1 4 5
o X o/ o o/o o X|-3 -2 -3 -2 3 2 3 2|-2 -2 -2 -2 2 2 2 2
   X/  X o/ o o o/X X o o/ o   o|-3 -3 -3 -3 3 3 3 3|-5 -3 -2 -1 1 2 3 5
  X o/ X o o/o o o o|-2 -3 -2 -2 3 3 4 3|-2 -2 -2 -2 2 2 2 2
   o/  X o/ X   X/o     X|-3 -3 -4 -3 3 3 3 3|-5 -4 -4 -1 1 4 4 5
 o X/o X X/ o X|-3 -3 -2 2 3 3|-5 -5 -5 5 5 5
  o o/ o X X/o     X|-3 -4 -2 -3 3 3 3 3|-5 -5 -2 -1 1 2 5 5
 X/o X/ o/o o|-3 -4 -4 3 4 5|-3 -3 -3 3 3 3
  o/ o o/X   X|-3 -3 -3 3 3 3|-4 -4 -1 1 4 4
 o X X/o X o o|-2 -3 -2 -2 2 3 3 2|-2 -2 -2 -2 2 2 2 2
   o/  X o/ o o X/o     o|-3 -3 -3 -3 3 3 3 3|-7 -5 -2 -1 1 2 5 7
  o o/ o o o/X o o X|-4 -3 -2 -3 3 2 3 4|-4 -4 -4 -4 4 4 4 4
  o o/ X o o/o X X X/ o   X|-3 -3 -3 -2 2 2 2 2|-5 -4 -2 -1 1 2 4 5
  X/ o X/o X X|-3 -3 -2 2 2 3|-2 -2 -2 2 2 2
   X/  X o/ X   o/o     o|-3 -3 -3 -2 3 4 4 3|-4 -3 -3 -3 3 3 3 4
 o o/o o X/ o X/o X o|-4 -2 -3 -2 4 3 3 3|-4 -4 -4 -4 4 4 4 4
  o o/ o X X/o     o|-2 -2 -2 -2 2 2 1 2|-7 -3 -2 -1 1 2 3 7
 o/X o/ o/X o|-3 -3 -3 3 2 3|-2 -2 -2 2 2 2
  o/ X X/o   o|-3 -2 -3 3 3 3|-7 -3 -1 1 3 7
 X X/o o X/ X o|-3 -3 -3 4 2 3|-4 -4 -4 4 4 4
   X/  o o/ X o X/o     o|-2 -2 -2 -2 3 2 1 2|-4 -4 -2 -1 1 2 4 4
  X/ o o/X o o|-4 -3 -4 3 4 3|-4 -4 -4 4 4 4
   X/  o X/ X   o/X     o|-3 -3 -3 -3 3 3 3 3|-5 -5 -4 -1 1 4 5 5
 o X/o o X|-3 -4 -3 3 3 4|-4 -4 -4 4 4 4
   o/  o X/ o o X/o o o X/ o   o|-2 -3 -2 -3 3 2 4 3|-4 -3 -2 -1 1 2 3 4
 o o o/o X o X/ o o o|-3 -4 -3 -3 3 3 3 4|-4 -4 -4 -4 4 4 4 4
  X o/ X o o/o X o o/ X   o|-3 -3 -3 -3 3 3 3 4|-6 -3 -2 -2 2 2 3 6
X o o/ X o/X X X|-3 -4 -3 -3 2 4 2 3|-3 -3 -3 -3 3 3 3 3
   o/  X X/ X o o/o     X|-3 -3 -3 -2 2 3 4 3|-5 -4 -3 -2 2 3 4 5
 X o X/X X X o|-3 -3 -2 -2 3 2 3 2|-3 -3 -3 -3 3 3 3 3
  X/ X o/o   X|-3 -4 -2 2 3 3|-5 -4 -1 1 4 5
  X/ X X/o X o|-4 -4 -3 3 5 4|-3 -3 -3 3 3 3
  X X/ o o o/o     o|-3 -2 -3 -3 2 3 3 4|-7 -5 -4 -1 1 4 5 7
 o X/o o X/ o o/o X o|-2 -2 -2 -2 3 2 2 2|-3 -3 -3 -3 3 3 3 3
   o/  o o/ o o X/o o o X/ o   X|-3 -3 -2 -3 3 2 3 2|-4 -3 -2 -2 2 2 3 4
X o X o/ X o X/o X o o|-3 -3 -2 -3 -2 2 2 3 3 4|-3 -3 -3 -3 -3 3 3 3 3 3
  o o/ o X X/o o o X/ X   o|-2 -2 -2 -2 2 2 2 2|-4 -3 -2 -1 1 2 3 4
 X o/o X o|-3 -3 -3 3 3 2|-2 -2 -2 2 2 2
   X/  o o/ o X X/o     o|-3 -4 -4 -3 2 3 3 3|-5 -5 -2 -1 1 2 5 5
  o/ o o/X X o|-3 -3 -3 3 3 3|-5 -5 -5 5 5 5
   o/  o o/ o   o/X     X|-3 -3 -3 -3 3 3 3 3|-7 -4 -4 -2 2 4 4 7
o o o/ X o/X o o|-2 -3 -3 -3 3 2 2 2|-2 -2 -2 -2 2 2 2 2
  o/ o X/o   X|-2 -3 -2 2 3 3|-6 -4 -1 1 4 6
o o o o/ o o X/o o X o|-2 -3 -1 -3 -1 2 2 2 2 2|-2 -2 -2 -2 -2 2 2 2 2 2
   X/  X o/ o o o/X o o o|-4 -3 -4 -3 3 3 3 4|-6 -3 -1 -1 1 1 3 6

# Reviews

## 2027-01-08, after the robot's magnet
There are two small bugs, both in the hints. I found none in the money, the magnet, the switches, the walls or the shop.

### What I tried
- In the built game at 80 by 24: all four weeks, with the robot from week 2, losing no cent and buying all eight items. The last screen added up, the robot couldn't be bought twice, and a new game had no toys.
- Also there: feeding a gate with the magnet and without, answering a question twice, resizing, Ctrl-Z, stops sent from outside, a paste and a flood of keys.
- In throwaway tests: 2,000 random trips (1.9 million ticks, with no panic), listing the coins that the magnet left within three cells. Then one tap at gates, and two taps with each gap up to 15 ticks.

### Bugs
In a route, each character is a key and then five ticks: `F` is Space, `a` is ← and `.` is no key. To replay one exactly, send P and the key, wait 270 ms, and send P again.

1. **A gate's hints ask for coins when there are none.**
   - Input: 2 on the title, then `................F............................F...................FFFFFFFFaa..`. The child is at the first gate, and the pockets hold only the $5 bill.
   - Right answer: no advice to spill coins, since NOTES.md says "A hint never asks for what can't work". A flip now would throw out the $5, which weighs 1 g.
   - The game said: "Spill coins onto the >>> belt. Tap Space twice to spill where you stand."
   - Likewise, 3 on the title, then `.............F........................F................FFFFFFFF.....................`. All $10 are lost, and it said "This gate's belt is on the other side. Flip, and let the coins fall on it."
2. **A hint sends the child back toward the shutter for money that can't be saved.**
   - Input: 1 on the title, then `F.................`. That's one flip on setting off, and a wait of 4.5 seconds. The $1 bill lies 5 columns from the shutter, and 31 behind the child.
   - Right answer: no advice to go back, by the same rule.
   - The game said: "There's money behind you. Double back with ← before the shutter takes it." Holding ← from then on lost the bill anyway, and nearly half of the lead. This hint shows in ticks 19 to 104, and holding ← is too late from tick 73.

### For the owner to decide
- **Should the magnet be off near a shut gate?** It catches coins on their way down to the belt, as the ticket's case 7 asks, so a gate can be harder to feed with the robot than without. With the usual pockets and the child against the gate:
  - One flip up to a ceiling belt, which is what the hint says, puts 17 g on the plate without the robot, and nothing with it.
  - Two taps half a second apart put 11 g on week 2's first plate without the robot, and nothing with it. Quicker taps work equally well for both.
- **Should the magnet work through walls?** This is NOTES.md's open question. It shows most in week 3, where the child walks under the lowest shelf, and a coin on it stays there, three rows overhead.
- **Should N both say no and pay?** In the shop, put the kite in the basket, and press R, N, N. The second N pays and ends the week, which can't be undone. R and a single Alt-N do the same.
- **Should Q ask when the terminal is too small?** At 79 columns it quits at once in the middle of a trip, and nothing is saved. NOTES.md allows that.
- **Should a stop from outside pause the game?** After SIGTSTP or SIGSTOP and `fg`, play goes straight on. Only the Ctrl-Z key pauses.

## 2027-01-08, a second look
There are two more bugs in the hints, and a player who obeys either can lose the $5 bill. I found none elsewhere. The code hasn't changed since the review above, so its bugs and questions still stand.

### What I tried
- In throwaway tests: obeying the hints about gates and money along a beginner's route through each week, and the shutter's hints too in 600 trips that stray from it. Then 50,000 frames of wild play with every toy, in which no toy or green sum hid a piece or the child.
- In the built game: buying the yo-yo and the squirt gun, and using them twice at once, across a question and until they ran out. Then getting them back by R and Y, and after the shutter. Also week 4's shop.
- The clock: it keeps time with 100 keys a second at 80 by 24, and with 30 at 480 by 135. At 1,000 by 300, the game runs at 70% of its speed.
- The terminal: 16 colors and none, 1 by 1, a pipe, closing it during play, function and control keys, Esc next to an arrow, and bytes that aren't UTF-8.

### Bugs
Routes are written as in the review above. I saw both bugs in the built game.

1. **"Tap Space twice to spill where you stand" comes while the belt is too far away.**
   - Input: 4 on the title, then `............F...............F.................F....`. The child is on the ceiling over a cabinet, and the belt starts 27 columns ahead. Obey the hint with `FF`, and wait five seconds.
   - Right answer: no advice to spill here, since NOTES.md says "A hint never asks for what can't work". The same two taps 4.5 seconds later open the gate, and lose nothing.
   - The game said: "Spill coins onto the >>> belt. Tap Space twice to spill where you stand." No coin reached the belt, and the plate stayed at 0/20g. The taps also threw out the $5 bill, and the shutter took it. All the while the hint asked for more taps, and never said that there was money behind, though `FF...aaa` saves the bill.
   - On a beginner's route, two taps put nothing on the belt for about the first second of this hint, at all five gates of weeks 3 and 4.
2. **"Double back with ←" comes for money that ← can't reach.** Unlike in the earlier review's bug 2, there's time to spare.
   - Input: 1 on the title, then `...............F.........F...........`. The child is on the floor, and the $5 bill lies on top of the cabinet behind. Hold ←.
   - Right answer: advice that can work, or none, by the same rule. It takes a flip, and `aaFaaaaaddddddddd` saves the bill.
   - The game said: "There's money behind you. Double back with ← before the shutter takes it." The child stopped against the cabinet's side, and stood there until the shutter took the bill.
   - Likewise, 4 on the title, then `............F........F.........F...........`. The child and the $5 bill are both on the ceiling, with a sign between them.

### For the owner to decide
- **Should P set off?** Before a week starts, the screen says "Press Enter to set off" and "P pause". P starts the trip, so a player who presses it and looks away is caught by the shutter 12 seconds later. That costs only a restart.
- **Should the last shop say that its toys won't be used?** In week 4 the yo-yo still promises "Key 1, three times a trip", but paying ends the game, and the next game has no toys.
- **Should the green sum count a coin each time that it's caught?** In week 3, wait five ticks, and then tap Space twice every 15 ticks, 13 times. The sum reaches $14.35 in a $10 week, with $2.95 in the pockets. The line that adds up the money stays right.
- **Should the two bills differ without color?** With NO_COLOR set, the $1 and the $5 are the same `$`, so a player can't see which is worth going back for.

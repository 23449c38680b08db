# Reviews

## 2027-01-08, after the robot's magnet
There are two small bugs, both in the hints. I found none in the money, the magnet, the switches, the walls or the shop.

### What I tried
- In the built game at 80 by 24: all four weeks, with the robot from week 2, losing no cent and buying all eight items. The last screen added up, the robot couldn't be bought twice, and a new game had no toys.
- Also there: feeding a gate with the magnet and without, answering a question twice, resizing, Ctrl-Z, stops sent from outside, a paste and a flood of keys.
- In throwaway tests: 2,000 random trips (1.9 million ticks, with no panic), listing the coins that the magnet left within three cells. Then one tap at gates, and two taps with each gap up to 15 ticks.

### Bugs
In a route, each character is a key and then five ticks: `F` is Space, `a` is ← and `.` is no key. To replay one exactly, send P and the key, wait 270 ms, and send P again.

1. **A gate's hints ask for coins when there are none.**
   - Input: 2 on the title, then `................F............................F...................FFFFFFFFaa..`. The child is at the first gate, and the pockets hold only the $5 bill.
   - Right answer: no advice to spill coins, since NOTES.md says "A hint never asks for what can't work". A flip now would throw out the $5, which weighs 1 g.
   - The game said: "Spill coins onto the >>> belt. Tap Space twice to spill where you stand."
   - Likewise, 3 on the title, then `.............F........................F................FFFFFFFF.....................`. All $10 are lost, and it said "This gate's belt is on the other side. Flip, and let the coins fall on it."
2. **A hint sends the child back toward the shutter for money that can't be saved.**
   - Input: 1 on the title, then `F.................`. That's one flip on setting off, and a wait of 4.5 seconds. The $1 bill lies 5 columns from the shutter, and 31 behind the child.
   - Right answer: no advice to go back, by the same rule.
   - The game said: "There's money behind you. Double back with ← before the shutter takes it." Holding ← from then on lost the bill anyway, and nearly half of the lead. This hint shows in ticks 19 to 104, and holding ← is too late from tick 73.

### For the owner to decide
- **Should the magnet be off near a shut gate?** It catches coins on their way down to the belt, as the ticket's case 7 asks, so a gate can be harder to feed with the robot than without. With the usual pockets and the child against the gate:
  - One flip up to a ceiling belt, which is what the hint says, puts 17 g on the plate without the robot, and nothing with it.
  - Two taps half a second apart put 11 g on week 2's first plate without the robot, and nothing with it. Quicker taps work equally well for both.
- **Should the magnet work through walls?** This is NOTES.md's open question. It shows most in week 3, where the child walks under the lowest shelf, and a coin on it stays there, three rows overhead.
- **Should N both say no and pay?** In the shop, put the kite in the basket, and press R, N, N. The second N pays and ends the week, which can't be undone. R and a single Alt-N do the same.
- **Should Q ask when the terminal is too small?** At 79 columns it quits at once in the middle of a trip, and nothing is saved. NOTES.md allows that.
- **Should a stop from outside pause the game?** After SIGTSTP or SIGSTOP and `fg`, play goes straight on. Only the Ctrl-Z key pauses.

# Pockets Full of Gravity

A full-screen terminal game. You can fall upward, and you're carrying $10 through a closing arcade to the shop. Every flip of gravity spills three pieces of your money. Coins shoot ahead, bills flutter behind, and all of it turns around when you flip again. Catch what you can before the shutter takes it.

Gates open when enough weight lies on their plates, so spill heavy coins onto the `>>>` belts. Until a gate opens, a backstop keeps them from flying past its plate. What you bring to the counter is what you can spend. There are four weeks of about a minute each. Every week brings another $10, and your change and your toys come with you. Try to own all eight items.

The tin robot has a magnet, which needs no key and never runs out. While the robot is with you and you're upright, you catch coins from three cells away instead of one. It doesn't draw bills, coins in the columns of a shut gate's belt or plate, or coins with a wall in their way.

A line of hints says what to do next, and keeps quiet about what wouldn't work. There's one limit: a gate's hints count a coin in your pockets even if bills would spill before it. So look at "Next out" before you tap, or you may throw out only bills. "Flip" stays quiet when that flip would bring no coin to the belt, but if you're on the wrong side of a shut gate, you still have to flip.

    stet build && tmp/main

It needs a terminal of at least 80 by 24.

| Key | What it does |
|-|-|
| Space | Flip gravity. Tap it twice to spill where you stand |
| ↑ ↓, or W S | Fall up or down. In the shop, choose an item |
| ← or A | Double back |
| → or D | Swoop forward, and dive faster |
| 1 | The yo-yo, three times a trip: pull in the money behind you for two seconds |
| 2 | The squirt gun, twice a trip: stop the shutter for four seconds |
| 3 | The tin robot, while you stand on a shut gate's belt: put its 20 g on the plate. Its magnet is off until it comes back |
| Enter | Start. In the shop, take an item or put it back |
| N | Pay, and go on to the next week |
| P or Esc | Pause. P, Esc or Enter carries on |
| R, Q | Restart the week, quit. Each asks before it throws away your play |
| Y, N or Esc | Answer yes, or no |
| Ctrl-C | Quit at once |
| Ctrl-Z | Go to the shell. After `fg`, play is paused |

## What's proved
- **Money.** The money in pockets, in the air, on the ground and lost always adds up to the week's starting sum.
- **From week to week.** Starting or restarting a week puts the last shop's change in the pockets, and the usual $10 on top. The change is exact, in the fewest pieces, with the largest at the bottom. A game started from the title has no change and no items. Over the weeks that are done, $10 a week equals what was spent, plus what never reached a counter, plus the change. The totals that the last screen works out are only tested.
- **Spilling.** The piece that spills is always the last that was pocketed. While there's money, a flip spills a piece at once, and two more if its somersault runs to the end. Nothing leaves the pockets of an upright child.
- **Catching and losing.** An upside-down child catches nothing. An upright one catches the pieces within one cell, the coins that the magnet draws, and nothing else. Pieces that are caught together are pocketed in the order that they spilled. A loose piece is lost when the shutter reaches it, and not before.
- **Switches.** A shut switch opens when there's enough weight on its plate, and never otherwise. That weight is the pieces at rest there, and the robot if it has arrived, while gravity presses them onto the plate. A piece is at rest when it's neither rising nor falling, and gravity holds it against something solid.
- **Walls.** Neither the child nor a loose piece is ever in a wall, a shut gate or its backstop, jumps a cell, or slips between two corners. A spilled piece starts inside the child. Money can pass a shut gate by the slot along its belt, but never gets beyond its plate, and the child never gets past the gate. A game in which nothing moved would meet all of these, and movement itself is only tested.
- **Toys.** A trip has only the toys that were paid for in earlier weeks, and all of those. Their keys work only while the child is upright. The other rules here hold with toys too.
  - A week starts with three uses of the yo-yo, of 40 ticks each, and two of the squirt gun, of 80 ticks each. A key spends one use, unless none is left or that toy is already at work.
  - While the yo-yo works, a piece to the child's left goes forward a column a tick, unless there's a wall there.
  - While the squirt gun works, the shutter moves only to stay within 36 columns of the child. At any other time, it keeps coming.
  - The robot starts each week with the child. Its key sends it out if the child stands on a shut gate's belt, and nowhere else. It comes back when that gate opens, and not before.
- **The magnet.** It works only while the child is upright and has the robot. It's off while the robot is out at a gate, and on again in the tick after it comes back.
  - It takes only coins, from three cells at most, and only if they could get to the child in three steps without entering a wall or slipping between two corners.
  - It leaves any coin in the columns of a shut gate's belt or plate, at any height, in the air or at rest. It takes every other coin within three cells that has only open space between it and the child.
- **A gate's hints.** They show only while the child's middle column is one of a shut gate's belt's columns. "Spill coins" needs gravity to pull toward that belt, and a coin in the pockets. "Flip" needs it to pull away, and a coin in the pockets, or loose in the columns of that belt or its plate. That they show at all, and that obeying them works, is only tested.
- **The end of a trip.** The shop opens when the child touches the counter upright, and never otherwise. Until then, the child is shut in if the shutter reaches them, and in no other way. The shutter is never more than 36 columns behind.
- **The shop.** Its budget is exactly what's in the pockets. An item can be added if and only if it wasn't bought in an earlier week and the money covers it, and can always be put back for its whole price. Neither changes which other items are in the basket. The basket never holds two of an item or costs more than the budget, and it's what goes home. No item is bought twice in a game.
- **Questions.** Asking whether to quit or restart pauses any play. Unless the answer is yes, the week, the trip, the basket, the selected item and what's been bought stay as they were while the question is open, and as it closes. It's only tested that Y alone means yes, that N and Esc say no and do nothing more, and that the game doesn't quit without a yes.

The proofs cover what each action does, such as a flip, a tick or starting a week. That the game takes the right action at the right time is only tested: for example, that a key makes one flip, that the next week is untouched when you leave the shop, and that a trip carries on from where it was paused. Nothing that's drawn is proved. The proofs take the prices, the weights and the sizes of things as given, and don't rule out every crash.

## What's only tested
- How things move: how fast the child and the shutter go, where money lands, that belts carry it to the plates, and that what hits a backstop ends up on its plate.
- How the robot walks, and that no week has a wall in its way. That the yo-yo changes nothing about a piece's fall, or about one that isn't behind the child.
- That two taps at a gate, or a flip onto its belt, still feed it when the child has the magnet.
- That a piece isn't lost in the very tick when it spills.
- That every week can be finished with every cent and no toy's key, at four keys a second, both with the robot's magnet and without. A search finds the keys, and they're played with every sum of change that the week could start with.
- The hints, by obeying them at every moment of random play. That just the two warnings about the shutter are red.
  - Holding ← when told to catches money that was behind. With a coin next out, flipping or tapping twice when a gate says to brings a coin to its belt or plate. The game plays each of these ahead before it gives the hint.
  - Those hints do show where they'd work, unless there's a more pressing one.
  - A swoop or a flip that's suggested near the shutter gains ground.
- What each key does, including when Q and R ask and which week R restarts, how long a tick is, and that a pause stops a toy's clock.
- That the game waits after Ctrl-Z, and while the terminal is too small.
- The screens. Along a beginner's route through each week, the money, the child and the walls are checked to be drawn where the rules have them. So are the toys at work, in a scene for each. Decoration isn't checked.

A check at run time also makes sure that nothing moves more than one cell in a tick. It's proved never to fail.

## The code
| Files in src/ | What they have |
|-|-|
| money, purse, flight | The coins and bills, where each one is, and how it flies |
| space, child, arcade, switches | Movement, the child, and what's in the way |
| walls | What the proofs mean by solid, and by at rest |
| toys, robot, magnet | The toys' uses and clocks, the robot's walk, and what its magnet draws |
| trip, weeks, shop, game | One trip's rules, the four layouts, the basket, and the order they come in |
| accounts | What the finished weeks spent, lost, left and bought |
| hints, foresight | Which hint to give, and playing a trip ahead to see whether it would work |
| screens, title, home, scene, scenery, status, counter, paint | Drawing |
| view, main | The keys, the clock and the terminal |

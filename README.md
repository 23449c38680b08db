# Pockets Full of Gravity

A full-screen terminal game. You can fall upward, and you're carrying $10 through a closing arcade to the shop. Every flip of gravity spills three pieces of your money. Coins shoot ahead, bills flutter behind, and all of it turns around when you flip again. Catch what you can before the shutter takes it.

Gates open when enough weight lies on their plates, so spill heavy coins onto the `>>>` belts. Until a gate opens, a backstop keeps them from flying past its plate. What you bring to the counter is what you can spend. There are four weeks of about a minute each. Every week brings another $10, and your change and your toys come with you. Try to own all eight items.

The tin robot has a magnet, which needs no key and never runs out. While the robot is with you and you're upright, you catch coins from three cells away instead of one. It doesn't draw bills, coins that are at rest on a shut gate's belt or plate, or coins with a wall in their way.

    stet build && tmp/main

It needs a terminal of at least 80 by 24.

| Key | What it does |
|-|-|
| Space | Flip gravity. Tap it twice to spill where you stand |
| ↑ ↓, or W S | Fall up or down. In the shop, choose an item |
| ← or A | Double back |
| → or D | Swoop forward, and dive faster |
| 1 | The yo-yo, three times a trip: pull in the money behind you for two seconds |
| 2 | The squirt gun, twice a trip: stop the shutter for four seconds |
| 3 | The tin robot, while you stand on a shut gate's belt: put its 20 g on the plate. Its magnet is off until it comes back |
| Enter | Start. In the shop, take an item or put it back |
| N | Pay, and go on to the next week |
| P or Esc | Pause. P, Esc or Enter carries on |
| R, Q | Restart the week, quit. Each asks before it throws away your play |
| Y, N or Esc | Answer yes, or no |
| Ctrl-C | Quit at once |
| Ctrl-Z | Go to the shell. After `fg`, play is paused |

## What's proved
- **Money.** The money in pockets, in the air, on the ground and lost always adds up to the week's starting sum.
- **From week to week.** Every week, and every restart of it, begins with the last shop's change in the pockets and the usual $10 on top. The change is exact, in the fewest pieces, with the largest at the bottom. A game started from the title has no change and no items. Over the weeks that are done, $10 a week equals what was spent, plus what never reached a counter, plus the change. The totals that the last screen works out are only tested.
- **Toys.** A trip has just the toys that were paid for in earlier weeks, and starts with three uses of the yo-yo, two of the squirt gun and the robot at hand. Using one of the first two spends a use just when there's one left, that toy is idle and the child is upright. It then works for 40 or 80 ticks, whatever else is done. While the yo-yo works, a piece to the child's left goes forward a column a tick unless there's a wall there. While the squirt gun works, the shutter moves only when it's dragged, and at any other time it comes on. The robot sets off just when it's at hand and an upright child stands on a shut gate's belt, and comes back just when that gate opens. The rules below hold with toys too.
- **Spilling.** The piece that spills is always the last that was pocketed. While there's money, a flip spills a piece at once, and two more if its somersault runs to the end. Nothing leaves the pockets of an upright child, whatever is done during the trip.
- **Catching and losing.** An upside-down child catches nothing. An upright one catches just the pieces within one cell and the coins that the magnet draws, and pockets them in the order that they spilled. Every other piece that's loose stays loose until the shutter reaches it, and no longer.
- **The magnet.** It works in just those ticks that begin with the robot owned and not out at a gate. It takes only coins, from three cells at most, and only if they could get to the child in three steps without entering a wall or slipping between two corners. It leaves any that's at rest on a shut gate's belt or plate, and takes every other coin within three cells that has only open space between it and the child.
- **Switches.** At each tick, a shut switch opens if and only if the pieces at rest on its plate, and the robot if it's there, weigh enough, with gravity pressing them onto it. A piece counts as at rest just when it's neither rising nor falling, and the next cell toward gravity is solid. Nothing but a tick changes a switch.
- **Walls.** Neither the child nor a piece is ever in a wall, a shut gate or its backstop, jumps a cell, or slips between two corners. A spilled piece starts inside the child. Money can pass a shut gate by the slot along its belt, but never gets beyond its plate, and the child never gets past the gate. A game in which nothing moved would meet all of these, and movement itself is only tested.
- **The end of a trip.** The shop opens just when the child touches the counter upright. Otherwise the child is shut in just when the shutter reaches them. The shutter is never more than 36 columns behind.
- **The shop.** Its budget is exactly what's in the pockets. An item can be added if and only if it wasn't bought in an earlier week and the money covers it, and can always be put back for its whole price. Neither changes which other items are in the basket. The basket never holds two of an item or costs more than the budget, and it's what goes home. No item is bought twice in a game.
- **Questions.** Asking whether to quit or restart pauses any play. From then on, no key but Y and no tick of the clock changes the week, the trip, the basket, the selected item or what's been bought, up to and including the moment that the question closes. That N and Esc close it, and then do nothing more, is only tested.

Apart from those about questions, the proofs start where a key has become a call such as `Trip.flip`. They all end before anything is drawn. They take the prices, the weights and the sizes of things as given. They're about calls that return, and don't rule out every panic.

## What's only tested
- How things move: how fast the child and the shutter go, where money lands, that belts carry it to the plates, and that what hits a backstop ends up on its plate.
- How the robot walks, and that no week has a wall in its way. That the yo-yo changes nothing about a piece's fall, or about one that isn't behind the child.
- That two taps at a gate still feed it when the child has the magnet.
- That a piece isn't lost in the very tick when it spills.
- That every week can be finished with every cent and no toy's key, at four keys a second, both with the robot's magnet and without. A search finds the keys, and they're played with every sum of change that the week could start with.
- That what a hint says can be done, at every moment of random play, and that a swoop or a flip which it suggests near the shutter gains ground. That just those two warnings are red.
- What each key does, including when Q and R ask and which week R restarts, how long a tick is, and that a pause stops a toy's clock.
- That the game waits after Ctrl-Z, and while the terminal is too small.
- The screens. Along a beginner's route through each week, the money, the child and the walls are checked to be drawn where the rules have them. So are the toys at work, in a scene for each. Decoration isn't checked.

A check at run time also makes sure that nothing moves more than one cell in a tick. It's proved never to fail.

## The code
| Files in src/ | What they have |
|-|-|
| money, purse, flight | The coins and bills, where each one is, and how it flies |
| space, child, arcade, switches | Movement, the child, and what's in the way |
| walls | What the proofs mean by solid, and by at rest |
| toys, robot, magnet | The toys' uses and clocks, the robot's walk, and what its magnet draws |
| trip, weeks, shop, game | One trip's rules, the four layouts, the basket, and the order they come in |
| accounts | What the finished weeks spent, lost, left and bought |
| screens, title, scene, scenery, status, hints, counter, paint | Drawing |
| view, main | The keys, the clock and the terminal |

# Pockets Full of Gravity

This is a full-screen terminal game. You can fall upward, and you're carrying $10 through a closing arcade to the shop. You flip gravity to get past whatever is in your way, but every flip spills your pockets. The money that you bring to the counter is what you can spend.

The game has four weeks of about a minute each. Every week brings another $10, and your change and your toys come with you. Try to own all eight of the shop's items.

## Building and starting
You need the Stet toolchain, and a terminal of at least 80 columns by 24 rows. Run this in the project's folder:

    stet build && tmp/main

Press Enter at the title screen. The game says "Week 1: Loose Change" and "Press Enter to set off.", and these lines are under the arcade:

      Next out © 25¢ 6g   @ 50¢ 11g  $ $1 1g    o $ © • $ o © • o @ © o • @
      Pockets $10.00  +  air $0.00  +  ground $0.00  +  lost $0.00  =  $10.00

                 Press Space to fall up, over whatever is in your way.

Press Enter again to start walking, and then press Space. You fall toward the ceiling, and the first three pieces of "Next out" spill, so "Pockets" drops to $9.75, $9.25 and $8.25. To leave, press Q and then Y.

## How to play
You walk forward by yourself, and a shutter follows a little more slowly. It takes any money that it reaches. If it catches you, you start the week again.

**Money.** A flip spills three pieces, starting with the last that you pocketed. Coins shoot ahead, bills flutter behind, and all of it turns around when you flip again. Once you're upright, you catch whatever comes within one cell of you.

**Gates.** A gate opens when enough weight lies on its plate, so spill heavy coins onto the `>>>` belt that leads there. Until the gate opens, a backstop keeps them from flying past the plate.

**Toys.** Three of the shop's items are toys, which work from the week after you pay for them. The tin robot also has a magnet, which needs no key and never runs out. While the robot is with you, you catch coins from three cells away instead of one. The magnet doesn't draw bills, coins in the columns of a shut gate's belt or plate, or coins with a wall in their way.

**Hints.** A line of hints says what to do next, and keeps quiet about what wouldn't work. "Flip" stays quiet when that flip would bring no coin to the belt, but if you're on the wrong side of a shut gate, you still have to flip.

| Key | What it does |
|-|-|
| Space | Flip gravity. Tap it twice to spill where you stand. |
| ↑ ↓, or W S | Fall up or down. In the shop, choose an item. |
| ← or A | Double back. |
| → or D | Swoop forward, and dive faster. |
| 1 | Throw the yo-yo, which pulls in the money behind you for two seconds. It works three times a trip. |
| 2 | Fire the squirt gun, which stops the shutter for four seconds. It works twice a trip. |
| 3 | Send the tin robot to put its 20 g on the plate, while you stand on a shut gate's belt. Its magnet is off until it comes back. |
| Enter | Start. In the shop, take an item or put it back. |
| N | Pay, and go on to the next week. |
| P or Esc | Pause. P, Esc or Enter carries on. |
| R, Q | Restart the week, or quit. Each asks before it throws away your play. |
| Y, N or Esc | Answer yes, or no. |
| Ctrl-C | Quit at once. |
| Ctrl-Z | Go to the shell. After `fg`, play is paused. |

## Limits
- A gate's hints count a coin in your pockets even if bills would spill before it. Look at "Next out" before you tap, or you may throw out only bills.
- After you say no in the shop, a second N pays.
- Q doesn't ask while the terminal is too small.
- Ctrl-Z pauses the game, but a stop that's sent from outside doesn't.
- P sets off, as Enter does.
- Nothing is saved, so a toy that you buy in week 4 is never used.
- The green sum counts a coin each time that it's caught.
- Without color, the two bills look alike.

## What's proved
`stet prove --thorough` proves the rules below. The proofs cover what each action does, such as a flip, a tick of the clock or starting a week. That the game takes the right action at the right time is only tested, and nothing that's drawn is proved. The proofs take the prices, the weights and the sizes of things as given, and don't rule out every crash.

**Money always adds up.**
- The money in pockets, in the air, on the ground and lost adds up to the week's starting sum.
- Over the weeks that are done, $10 a week equals what was spent, plus what never reached a counter, plus the change.
- Starting or restarting a week puts the last shop's change in the pockets, and the usual $10 on top. The change is exact, in the fewest pieces, with the largest at the bottom.
- A game that's started from the title has no change and no items.

**The last piece in is the first out.**
- The piece that spills is always the last that was pocketed.
- While there's money, a flip spills a piece at once, and two more if its somersault runs to the end. Nothing leaves the pockets of an upright child.
- An upside-down child catches nothing. An upright one catches the pieces within one cell, the coins that the magnet draws, and nothing else.
- Pieces that are caught together are pocketed in the order that they spilled.

**Only weight opens a gate.**
- A shut gate opens when there's enough weight on its plate, and never otherwise.
- That weight is the pieces at rest there, and the robot if it has arrived, while gravity presses them onto the plate.
- A piece is at rest when it's neither rising nor falling, and gravity holds it against something solid.

**Nothing goes through a wall.**
- Neither the child nor a loose piece is ever in a wall, a shut gate or its backstop, jumps a cell, or slips between two corners. A spilled piece starts inside the child.
- The child never gets past a shut gate. Money may pass it by the slot along its belt, but never gets beyond its plate.
- A game in which nothing moved would meet these rules too, so movement itself is only tested.

**A trip ends at the counter or the shutter.**
- The shop opens when the child touches the counter upright, and never otherwise. Until then, the child is shut in if the shutter reaches them, and in no other way.
- A piece that's already loose is lost when the shutter reaches it, and not before.
- The shutter is never more than 36 columns behind.

**The shop sells what the money covers.**
- Its budget is exactly what's in the pockets, and the basket never costs more.
- An item can be added if and only if it wasn't bought in an earlier week and the money covers it. It can always be put back for its whole price. Neither changes which other items are in the basket.
- The basket never holds two of an item, and it's what goes home. No item is bought twice in a game.

**A toy has to be paid for, and keeps to its limits.** The other rules here hold with toys too.
- A trip has just the toys that were paid for in earlier weeks. Their keys work only while the child is upright.
- A week starts with three uses of the yo-yo, of 40 ticks each, and two of the squirt gun, of 80 ticks each. A key spends one use, unless none is left or that toy is already at work.
- While the yo-yo works, a piece to the child's left goes forward a column a tick, unless there's a wall there.
- While the squirt gun works, the shutter moves only to stay within 36 columns of the child. At any other time, it keeps coming.
- The robot starts each week with the child. Its key sends it out if the child stands on a shut gate's belt, and nowhere else. It comes back when that gate opens, and not before.

**The magnet takes only nearby coins.**
- It works only while the child is upright and has the robot. It's off while the robot is out at a gate, and on again in the tick after it comes back.
- It takes a coin from three cells at most, and only if the coin could get to the child in three steps without entering a wall or slipping between two corners.
- It leaves any coin in the columns of a shut gate's belt or plate, at any height, in the air or at rest.
- It takes every other coin within three cells that has only open space between it and the child.

**A gate asks for coins only if there is one.**
- Its hints show only while the child's middle column is one of a shut gate's belt's columns.
- "Spill coins" needs gravity to pull toward that belt, and a coin in the pockets.
- "Flip" needs gravity to pull away from it, and a coin in the pockets, or loose in the columns of that belt or its plate.

**A question loses nothing without a yes.**
- Asking whether to quit or restart pauses any play.
- Unless the answer is yes, the week, the trip, the basket, the selected item and what's been bought stay as they were while the question is open, and as it closes.

A check at run time also makes sure that nothing moves more than one cell in a tick. It's proved never to fail.

## What's only tested
`stet test --thorough --scripts` runs the tests, which cover these things as well.

- **Movement.** Tests check how fast the child and the shutter go, where money lands, that belts carry it to the plates, and that what hits a backstop ends up on its plate. They also check that a piece isn't lost in the very tick when it spills.
- **Toys.** Tests check how the robot walks, and that no week has a wall in its way. The yo-yo changes nothing about a piece's fall, or about one that isn't behind the child. Two taps at a gate, or a flip onto its belt, still feed it when the child has the magnet.
- **A perfect game.** Every week can be finished with every cent and no toy's key, at four keys a second, both with the robot's magnet and without. A search finds the keys, and they're played with every sum of change that the week could start with.
- **Hints.** Tests obey them at every moment of random play, and check that just the two warnings about the shutter are red.
  - Holding ← when told to catches money that was behind. With a coin next out, flipping or tapping twice when a gate says to brings a coin to its belt or plate. The game plays each of these ahead before it gives the hint.
  - Those hints do show where they'd work, unless there's a more pressing one.
  - A swoop or a flip that's suggested near the shutter gains ground.
- **Keys.** Tests check what each key does, such as that Space makes one flip, when Q and R ask, and which week R restarts. Y alone means yes, N and Esc say no and do nothing more, and a question doesn't quit the game without a yes.
- **Time.** A tick is a twentieth of a second. A pause stops a toy's clock, and a trip carries on from where it was paused. The next week is untouched when you leave the shop. The game waits after Ctrl-Z, and while the terminal is too small.
- **Screens.** Along a beginner's route through each week, the money, the child and the walls are drawn where the rules have them. So are the toys at work, in a scene for each. The last screen's totals are tested too, but decoration isn't.

## The code
SPEC.md is the brief, and NOTES.md has the rules that must always hold and the details that this page leaves out.

| Files in src/ | What they have |
|-|-|
| money, purse, flight | The coins and bills, where each one is, and how it flies |
| space, child, arcade, switches | Movement, the child, and what's in the way |
| walls | What the proofs mean by solid, and by at rest |
| toys, robot, magnet | The toys' uses and clocks, the robot's walk, and what its magnet draws |
| trip, weeks, shop, game | One trip's rules, the four layouts, the basket, and the order they come in |
| accounts | What the finished weeks spent, lost, left and bought |
| hints, foresight | Which hint to give, and playing a trip ahead to see whether it would work |
| screens, title, home, counter | Drawing each screen, including the first, the last and the shop |
| scene, scenery, status, paint | Drawing a trip and the lines under it, and the colors |
| view, main | The keys, the clock and the terminal |
| staging.tests, bot.tests, player.tests | The tests' helpers, which set up a trip, play it, and type keys and read the screen |
| questions.tests | The tests of quitting and restarting |

Any other .tests file is named after the module whose rules it checks. test/run.stet types into the built game.

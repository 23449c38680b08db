# Pockets Full of Gravity

A full-screen terminal game. You can fall upward, and you're carrying $10 through a closing arcade to the shop. Every flip of gravity spills three pieces of your money. Coins shoot ahead, bills flutter behind, and all of it turns around when you flip again. Catch what you can before the shutter takes it.

Gates open when enough weight lies on their plates, so spill heavy coins onto the `>>>` belts. Until a gate opens, a backstop keeps them from flying past its plate. What you bring to the counter is what you can spend. There are four weeks of about a minute each, and the dragon kite costs every cent.

    stet build && tmp/main

It needs a terminal of at least 80 by 24.

| Key | What it does |
|-|-|
| Space | Flip gravity. Tap it twice to spill where you stand |
| ↑ ↓, or W S | Fall up or down. In the shop, choose an item |
| ← or A | Double back |
| → or D | Swoop forward, and dive faster |
| Enter | Start. In the shop, take an item or put it back |
| N | Pay, and go on to the next week |
| P or Esc | Pause. P, Esc or Enter carries on |
| R, Q | Restart the week, quit. Each asks before it throws away your play |
| Y, N or Esc | Answer yes, or no |
| Ctrl-C | Quit at once |
| Ctrl-Z | Go to the shell. After `fg`, play is paused |

## What's proved
- **Money.** Every week starts with $10 in the pockets. The money in pockets, in the air, on the ground and lost always adds up to the starting sum.
- **Spilling.** The piece that spills is always the last that was pocketed. While there's money, a flip spills a piece at once, and two more if its somersault runs to the end. Nothing leaves the pockets of an upright child, whatever is done during the trip.
- **Catching and losing.** An upside-down child catches nothing. An upright one catches just the pieces within one cell, and pockets them in the order that they spilled. Every other piece that's loose stays loose until the shutter reaches it, and no longer.
- **Switches.** At each tick, a shut switch opens if and only if the pieces at rest on its plate weigh enough, with gravity pressing them onto it. A piece counts as at rest just when it's neither rising nor falling, and the next cell toward gravity is solid. Flipping and steering never change a switch.
- **Walls.** Neither the child nor a piece is ever in a wall, a shut gate or its backstop, jumps a cell, or slips between two corners. A spilled piece starts inside the child. Money can pass a shut gate by the slot along its belt, but never gets beyond its plate, and the child never gets past the gate. A game in which nothing moved would meet all of these, and movement itself is only tested.
- **The end of a trip.** The shop opens just when the child touches the counter upright. Otherwise the child is shut in just when the shutter reaches them. The shutter is never more than 36 columns behind.
- **The shop.** Its budget is exactly what's in the pockets. An item can be added if and only if the money covers it, and can always be put back for its whole price. Neither changes which other items are in the basket. The basket never holds two of an item or costs more than the budget, and it's what goes home.
- **Questions.** Asking whether to quit or restart pauses any play. From then on, no key but Y and no tick of the clock changes the week, the trip, the basket, the selected item or what's been bought, up to and including the moment that the question closes. That N and Esc close it, and then do nothing more, is only tested.

Apart from those about questions, the proofs start where a key has become a call such as `Trip.flip`. They all end before anything is drawn. They take the prices, the weights and the sizes of things as given. They're about calls that return, and don't rule out every panic.

## What's only tested
- How things move: how fast the child and the shutter go, where money lands, that belts carry it to the plates, and that what hits a backstop ends up on its plate.
- That a piece isn't lost in the very tick when it spills.
- That every week can be finished with all $10, at four keys a second. A search finds the keys.
- That what a hint says can be done, at every moment of random play, and that a swoop or a flip which it suggests near the shutter gains ground. That just those two warnings are red.
- What each key does, including when Q and R ask and which week R restarts, and how long a tick is.
- That the game waits after Ctrl-Z, and while the terminal is too small.
- The screens. Along a beginner's route through each week, the money, the child and the walls are checked to be drawn where the rules have them. Decoration isn't checked.

A check at run time also makes sure that nothing moves more than one cell in a tick. It's proved never to fail.

## The code
| Files in src/ | What they have |
|-|-|
| money, purse, flight | The coins and bills, where each one is, and how it flies |
| space, child, arcade, switches | Movement, the child, and what's in the way |
| walls | What the proofs mean by solid, and by at rest |
| trip, weeks, shop, game | One trip's rules, the four layouts, the basket, and the order they come in |
| screens, title, scene, scenery, status, hints, counter, paint | Drawing |
| view, main | The keys, the clock and the terminal |

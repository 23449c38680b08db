# Pockets Full of Gravity

A full-screen terminal game. You can fall upward, and you're carrying $10 through a closing arcade to the shop. Every flip of gravity spills three pieces of your money. Coins shoot ahead, bills flutter behind, and all of it turns around when you flip again. Catch what you can before the shutter takes it.

Gates open when enough weight lies on their plates, so spill heavy coins onto the `>>>` belts. What you bring to the counter is what you can spend. There are four weeks of about a minute each, and the dragon kite costs every cent.

    stet build && tmp/main

It needs a terminal of at least 80 by 24.

| Key | What it does |
|-|-|
| Space | Flip gravity. Tap it twice to spill where you stand |
| ↑ ↓, or W S | Fall up or down. In the shop, choose an item |
| ← or A | Double back |
| → or D | Swoop forward, and dive faster |
| Enter | Start. In the shop, take an item or put it back |
| N | Pay, and go on to the next week |
| P, R, Q | Pause, restart the week, quit |

## What's proved
- The money in pockets, in the air, on the ground and lost always adds up to the starting sum.
- The piece that spills is always the last that was pocketed, and what's caught goes on top.
- Every flip spills a piece if there is one, and nothing leaves the pockets of an upright child.
- At each tick, a shut switch opens if and only if the pieces at rest on its plate weigh enough, with gravity pressing them onto it.
- The shop's budget is exactly what's in the pockets. An item can be added if and only if the money covers it, and the basket never costs more than the budget.

## What's only tested
- How things move: where money lands and comes to rest, what's caught or lost, how many pieces a flip spills, and that nothing enters a wall or a shut gate.
- That every week can be finished with all $10, at four keys a second. A search finds the keys.
- The keys and the screens.

A check at run time makes sure that nothing moves more than one cell in a tick, since it could then jump a wall.

## The code
| Files in src/ | What they have |
|-|-|
| money, purse, flight | The coins and bills, where each one is, and how it flies |
| space, child, arcade, switches | Movement, the child, and what's in the way |
| trip, weeks, shop, game | One trip's rules, the four layouts, the basket, and the order they come in |
| screens, title, scene, scenery, status, hints, counter, paint | Drawing |
| view, main | The keys, the clock and the terminal |

# Notes

## Open questions about the spec
- **Should a bill drop straight down a backstop?** A coin that hits one falls in the plate's last column. Here a bill flutters a few columns back as it falls, as it does from any wall, and lands on the plate or on the belt that carries it there.

## Rules that must always hold
1. My money never appears or vanishes: pockets, air, ground and lost behind add up to what I started with.
2. The last piece that I pocketed is the first to spill.
3. Every flip spills money if I have any, and nothing spills while I'm upright.
4. A switch opens when enough weight really lies on it, and never otherwise. What the money is worth doesn't count.
5. I can buy whatever the money that I brought to the counter covers, and no more.
6. Neither I nor my money ever goes through a wall or a shut gate.
7. Every week can be finished without losing a cent.
8. While a gate is shut, none of my money gets beyond its plate.
9. From when a question is asked until I say yes, my trip, my basket and what I've bought don't change, and saying no leaves them as they were.

## Other rules that a player would notice
- Every flip, in either direction, starts a somersault of 0.75 seconds. The child is upright when it ends, even if that's on the ceiling.
- A flip during a somersault starts it again, and spills another piece at once.
- An upside-down child catches nothing. An upright one catches whatever is within one cell.
- Pieces that are caught at the same moment are pocketed in the order that they spilled.
- A shut gate ends one cell short of its belt. Money passes through that slot, and the child can't. The belt moves what's in the slot, whichever way gravity pulls.
- A shut switch has a backstop, a thin gray line from floor to ceiling in the column just after its plate. It stops money as any wall does, and goes when the gate opens. Touching it puts no weight on the plate.
- An open switch stays open when the weight comes off, so the player can take the money back, and a gate never shuts on the child.
- A child whom the shutter catches starts that week again.
- Money is lost when the shutter reaches it. The shutter is slower than a walk, but never more than 36 columns behind.
- A hint never asks for what can't work. With the shutter near, it says to swoop if the way is clear, and to flip if that would clear it. Those two hints are red, and no other is.
- The trip ends when the child touches the counter upright. Money that's still loose then can't be spent.
- Every week starts with the same $10. Change isn't carried over, and nothing is saved between runs.
- Restarting a week, even from its shop, keeps what was bought in earlier weeks.
- The shop has one of each item each week.
- Q asks first, except on the title, the last screen and the notice that the terminal is too small. R asks during play, in a pause and in the shop, but not before setting off or after the shutter has caught the child.
- A question says what would be lost, and names its keys. The answering key does nothing else, and the game's other keys are ignored, including Q and R. Saying no goes back to the screen that was left, or to a pause from play.
- After Ctrl-Z, a game that was playing comes back paused, and any other screen as it was, even with a question open.
- A terminal smaller than 80 by 24 pauses the game. An open question waits behind that notice, and can't be answered until it shows again.

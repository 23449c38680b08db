# Notes

## Rules that must always hold
1. My money never appears or vanishes. In a week, pockets, air, ground and lost behind add up to what I started it with. Over a game, my $10 a week equals what I've spent, plus what never reached a counter, plus what I still have.
2. Every flip spills money if I have any, and the last piece that I pocketed is the first to spill. Nothing spills while I'm upright.
3. A switch opens when enough weight really lies on it, of money or the robot, and never otherwise. What the money is worth doesn't count.
4. Neither I nor my money ever goes through a wall or a shut gate, even with a toy or the magnet. While a gate is shut, none of my money gets beyond its plate.
5. I can buy whatever the money that I brought to the counter covers, and no more, but each item only once a game.
6. I can use only toys that I've paid for, and only as often as they allow.
7. The magnet takes only coins, from three cells at most, and only while I have the robot with me. It never takes one from the columns of a shut gate's belt or plate.
8. Every week can be finished without losing a cent, using no toy's key, with change or without, and with the robot or without.
9. From when a question is asked until I say yes, my trip, my basket and what I've bought don't change, and saying no leaves them as they were.
10. A hint never asks for what can't work. Doubling back when I'm told to catches money, and spilling for a gate when I'm told to, with coins next out, brings a coin to its belt or plate.

## Other rules that a player would notice
- Every flip, in either direction, starts a somersault of 0.75 seconds. The child is upright when it ends, even if that's on the ceiling.
- A flip during a somersault starts it again, and spills another piece at once.
- An upside-down child catches nothing. An upright one catches whatever is within one cell.
- While the robot is with an upright child, its magnet also catches coins from three cells on every side, corners included. A coin has to get to the child in three steps of one cell, straight or diagonal, each toward the child, so it can round a corner. One that the magnet leaves is still caught from one cell. The magnet needs no key and never runs out. It's off while the robot is out at a gate, and works again in the tick after it comes back.
- Pieces that are caught at the same moment, by magnet or by hand, are pocketed in the order that they spilled.
- A shut gate ends one cell short of its belt. Money passes through that slot, and the child can't. The belt moves what's in the slot, whichever way gravity pulls.
- A shut switch has a backstop, a thin gray line from floor to ceiling in the column just after its plate. It stops money as any wall does, and goes when the gate opens. Touching it puts no weight on the plate. A bill may flutter back from it.
- An open switch stays open when the weight comes off, so the player can take the money back, and a gate never shuts on the child.
- A child whom the shutter catches starts that week again.
- Money is lost when the shutter reaches it. The shutter is slower than a walk, but never more than 36 columns behind.
- With the shutter near, a hint says to swoop if the way is clear, and to flip if that would clear it. Those two hints are red, and no other is.
- A shut gate's two hints show only while the child's middle column is one of its belt's columns, at any height. "Spill coins" needs a coin in the pockets. "Flip" needs one there, or loose in the columns of that belt or its plate. Bills don't count.
- When the next piece out is a coin, a gate's hint also needs obeying it to bring a coin to the belt or plate, before the shutter takes the child. That means one flip, or two taps with any gap up to a quarter of a second, and no other key.
- A hint that doesn't apply gives way to the next that does, or to a blank line. Their order is the shutter, a gate, money behind, the shop's door and the first flip.
- "Double back" shows when a piece is more than three columns behind, and holding ← with no other key would catch some piece to the child's left before the shutter takes that piece or the child.
- The trip ends when the child touches the counter upright. Money that's still loose then can't be spent, and counts as lost.
- Paying gives change in the fewest pieces, even for an empty basket. Next week it's pocketed first, largest piece first, with the usual $10 on top. That total is the week's starting sum on every screen.
- When "Next out" doesn't fit, it ends by saying how many more pieces there are.
- Restarting a week, even from its shop, brings back the pockets, toys and uses that it began with, and keeps what was bought in earlier weeks.
- A game started from the title, at any week, has $10 and no items. Nothing is saved between runs.
- Later shops show a bought item as owned, and Enter does nothing to it. A toy's description gives its key and what it does, and the robot's mentions its magnet. The other five items are keepsakes.
- A toy works from the week after it's paid for. Its key works only during play, while the child is upright and that toy isn't at work. Otherwise it does nothing, and uses nothing up. A flip doesn't stop a toy, and a pause stops its clock.
- Each toy can be seen working. The line under the money shows the toys, their keys and the uses left, and is blank until there's a toy.
- The yo-yo works three times a trip, for two seconds. Every loose piece to the left of the child's leftmost column, once the child has moved in that tick, goes forward one column, even from a belt or a plate. It falls, meets walls and is caught as usual. Once it's level with the child, or the time is up, it goes on from that speed by the usual rules. With nothing behind, it still costs a use.
- The squirt gun works twice a trip, and stops the shutter for four seconds. The shutter still takes whatever touches it, and is still dragged along to stay within 36 columns.
- The robot works any number of times, but only while the child stands on a shut gate's belt with their middle column. The opposite surface, or a shelf over the belt, doesn't count. It follows the belt from that column at the belt's speed, stays on that surface through any flip, and stops in the plate's first column.
- The robot's 20 g count only while it's on the plate and gravity presses it there. It comes back when that gate opens, even if it hadn't arrived. It isn't money, and blocks nothing.
- The last screen gives each week's starting sum, what reached the counter, what was bought and the change. Then it gives the pocket money of the weeks played as spent plus lost plus left, and how many items are owned, with a celebration for all eight. The title screen gives that aim.
- Q asks first, except on the title, the last screen and the notice that the terminal is too small. R asks during play, in a pause and in the shop, but not before setting off or after the shutter has caught the child.
- A question says what would be lost, and names its keys. The answering key does nothing else, and the game's other keys are ignored, including Q and R. Saying no goes back to the screen that was left, or to a pause from play.
- After Ctrl-Z, a game that was playing comes back paused, and any other screen as it was, even with a question open.
- A terminal smaller than 80 by 24 pauses the game. An open question waits behind that notice, and can't be answered until it shows again.

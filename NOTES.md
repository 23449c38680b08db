# Notes

## Rules that must always hold
1. My money never appears or vanishes. In a week, pockets, air, ground and lost behind add up to what I started it with. Over a game, my $10 a week equals what I've spent, plus what never reached a counter, plus what I still have.
2. Every flip spills money if I have any, and the last piece that I pocketed is the first to spill. Nothing spills while I'm upright.
3. A switch opens when enough weight really lies on it, of money or the robot, and never otherwise. What the money is worth doesn't count.
4. Neither I nor my money ever goes through a wall or a shut gate, even with a toy or the magnet. While a gate is shut, none of my money gets beyond its plate.
5. I can buy whatever the money that I brought to the counter covers, and no more, but each item only once a game.
6. I can use only toys that I've paid for, and only as often as they allow.
7. The magnet takes only coins, from three cells at most, and only while I have the robot with me. It never takes one from the columns of a shut gate's belt or plate.
8. Every week can be finished without losing a cent, using no toy's key, with change or without, and with the robot or without.
9. From when a question is asked until I say yes, my trip, my basket and what I've bought don't change, and saying no leaves them as they were.
10. A hint never asks for what can't work. Doubling back when I'm told to catches money, and spilling for a gate when I'm told to, with coins next out, brings a coin to its belt or plate.

## Other rules that a player would notice
SPEC.md and README.md give the rest.

### Moving and gates
- Every flip, in either direction, starts a somersault of 0.75 seconds, or starts it again. The child is upright when it ends, even if that's on the ceiling.
- A shut gate's slot is one cell high. The belt moves what's in it, whichever way gravity pulls.
- The backstop is a thin gray line from floor to ceiling in the column just after the plate. Touching it puts no weight on the plate, and a bill may flutter back from it.
- A gate stays open when the weight comes off, so the player can take the money back.

### Toys
- A toy's key works only during play. A key that does nothing uses nothing up, and a flip doesn't stop a toy.
- The line under the money shows the toys, their keys and the uses left, and is blank until there's a toy.
- The yo-yo pulls what's to the left of the child's leftmost column, once the child has moved in that tick, even from a belt or a plate. When a piece is level with the child, or the time is up, it goes on from that speed by the usual rules. With nothing behind, a throw still costs a use.
- A shutter that the squirt gun has stopped still takes whatever touches it.
- The robot can be sent any number of times. The child's middle column has to be on the belt, and the opposite surface, or a shelf over the belt, doesn't count.
- The robot follows the belt from that column at the belt's speed, stays on that surface through any flip, and stops in the plate's first column. It comes back when the gate opens even if it hadn't arrived. It isn't money, and blocks nothing.
- The magnet reaches three cells on every side, corners included. Each of a coin's three steps is straight or diagonal, and toward the child, so it can round a corner.

### Hints
- A hint that doesn't apply gives way to the next that does, or to a blank line. Their order is the shutter, a gate, money behind, the shop's door and the first flip.
- With the shutter less than 10 columns behind, a hint says to swoop if the way is clear, and to flip if that would clear it.
- A gate's hints show at any height. With a coin next out, obeying has to bring a coin before the shutter takes the child. That means one flip, or two taps with any gap up to a quarter of a second, and no other key.
- "Double back" shows when a piece is more than three columns behind, and holding ← with no other key would catch some piece to the child's left before the shutter takes that piece or the child.
- The shop's door is pointed out from less than 25 columns away. "Press Space to fall up" shows before column 70, while gravity pulls to the floor.

### The shop and the weeks
- Money that's still loose when the trip ends counts as lost.
- The shopkeeper has one greeting for every cent, one for at least half, one for less and one for nothing.
- Paying gives change even for an empty basket. That change and the usual $10 are the next week's starting sum on every screen.
- Later shops show a bought item as owned. A toy's description gives its key and what it does, and the robot's mentions its magnet. The other five items are keepsakes.
- Restarting a week, even from its shop, keeps what was bought in earlier weeks.
- The title screen gives the aim of owning all eight items, and can start a game at any week.
- The last screen gives each week's starting sum, what reached the counter, what was bought and the change. Then it gives the pocket money of the weeks played as spent plus lost plus left, and how many items are owned, with a celebration for all eight.

### The screen and questions
- The game is drawn in the middle of a larger terminal. The bar beside "SHOP" shows how far the child has come.
- When "Next out" doesn't fit, it ends by saying how many more pieces there are.
- Q doesn't ask on the title or the last screen. R asks during play, in a pause and in the shop, but not before setting off or after the shutter has caught the child.
- A question says what would be lost, and names its keys. The game's other keys are ignored, including Q and R. Saying no goes back to the screen that was left, or to a pause from play.
- Ctrl-Z leaves any screen but play as it was, even with a question open.
- An open question waits behind the notice that the terminal is too small, and can't be answered until it shows again.

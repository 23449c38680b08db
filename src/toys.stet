// The toys that the child has on a trip, and how much use is left in them.
import ./robot { Robot }
import ./shop { Item }
import ./switches { Switch }

pub table Toy | item: Item  | key: Char {
  yo_yo       | :yo_yo      | '1'
  squirt_gun  | :squirt_gun | '2'
  robot       | :robot      | '3'
}

const yo_yo_uses = 3
const yo_yo_ticks = 40
const squirt_gun_uses = 2
const squirt_gun_ticks = 80

// The state of a toy that works for a while, a few times a trip.
pub data Timer { uses_left: Size, ticks_left: Size = 0 }

pub fn Timer.is_running(self) -> Bool { @ticks_left > 0 }

fn Timer.start(edit self, ticks: Size) {
  if @uses_left > 0 and not @is_running() { (@uses_left, @ticks_left) = (@uses_left - 1, ticks) }
}

fn Timer.tick(edit self) {
  if @is_running() { @ticks_left -= 1 }
}

// Whether `after` is `before`, with one use spent on this many ticks if it had one and was idle.
pub spec fn is_started(before: Timer, after: Timer, ticks: Int) -> Bool {
  if before.uses_left == 0 or before.ticks_left > 0 { return after == before }
  after.uses_left == before.uses_left - 1 and after.ticks_left == ticks
}

pub spec fn is_tick_later(before: Timer, after: Timer) -> Bool {
  after.uses_left == before.uses_left and after.ticks_left == max(before.ticks_left - 1, 0)
}

pub type Toybox {
  // All that the child has paid for, including the keepsakes.
  pub readonly owned: List<Item>,
  pub readonly yo_yo: Timer,
  pub readonly squirt_gun: Timer,
  // This is none unless the robot is out.
  pub readonly robot: Robot? = none,
}
  // A toy that isn't owned is never at work, and has no uses.
  claim @owned.has(:yo_yo) or @yo_yo == Timer { uses_left: 0 }
  claim @owned.has(:squirt_gun) or @squirt_gun == Timer { uses_left: 0 }
  claim @owned.has(:robot) or @robot is none

pub fn Toybox.new(take owned: List<Item>) -> Toybox {
  Toybox {
    yo_yo: Timer { uses_left: if owned.has(:yo_yo) { yo_yo_uses } else { 0 } },
    squirt_gun: Timer { uses_left: if owned.has(:squirt_gun) { squirt_gun_uses } else { 0 } },
    owned,
  }
}

// Returns none for the robot, which has no limit.
pub fn Toybox.timer(self, toy: Toy) -> Timer? {
  match toy {
    :yo_yo => @yo_yo
    :squirt_gun => @squirt_gun
    :robot => none
  }
}

pub fn Toybox.is_at_work(self, toy: Toy) -> Bool {
  if @timer(toy) is some(timer) { timer.is_running() } else { @robot is not none }
}

// The robot is at hand while it's owned, and isn't out at a gate.
pub fn Toybox.has_robot_at_hand(self) -> Bool { @owned.has(:robot) and @robot is none }

pub fn Toybox.throw_yo_yo(edit self) { @yo_yo.start(yo_yo_ticks) }

pub fn Toybox.squirt(edit self) { @squirt_gun.start(squirt_gun_ticks) }

pub fn Toybox.send_robot(edit self, start: Robot) {
  if @has_robot_at_hand() { @robot = start }
}

// Whether `after` is `before`, taken back if and only if its gate is open.
pub spec fn is_recalled(before: Robot?, after: Robot?, all_switches: [Switch]) -> Bool {
  walker = before else return after is none
  is_open = all_switches.any(switch => switch.is_open and switch.plate() == walker.plate)
  if is_open { after is none } else { after == before }
}

pub fn Toybox.recall_robot(edit self, all_switches: [Switch]) {
  claim is_recalled(old @robot, @robot, all_switches)

  walker = @robot else return
  if all_switches.any(switch => switch.is_open and switch.plate() == walker.plate) { @robot = none }
}

pub fn Toybox.tick(edit self) {
  @yo_yo.tick()
  @squirt_gun.tick()
  @robot = @robot?.walked()
}

// One trip through the arcade. It knows nothing about the screen or the clock.
import ./arcade { Arcade }
import ./child { Child, Stride }
import ./flight
import ./magnet
import ./money { Kind, Loose }
import ./purse { Purse }
import ./robot
import ./shop { Item }
import ./space { Side }
import ./switches
import ./toys { Toy, Toybox }
import ./walls

const start_column = 30

// The shutter is a little slower than a walk, so time that's spent going back can be made up.
const shutter_speed = 28

// A child who gets further ahead than this pulls the shutter along, and so stays on the screen.
const longest_lead = 36 * space.cell

// A flip spills one piece at once, and then another after each of these, until the child is
// upright.
const ticks_between_spills = 5
pub const pieces_per_flip = child.somersault_ticks / ticks_between_spills

pub type Ending = at_counter | shut_in

pub type Trip {
  pub readonly arcade: Arcade,
  pub readonly child: Child,
  pub readonly purse: Purse,
  pub readonly toys: Toybox,
  pub readonly gravity: Side = :floor,
  shutter_x: Int = 0,
  pub readonly ticks: Size = 0,
}
  // Neither the child nor any money is ever in a wall or a shut gate.
  claim walls.has_room(@arcade, @child.body)
  claim every piece in @purse.loose {
    piece.body.width == 1 and piece.body.height == 1 and walls.has_room(@arcade, piece.body)
  }

  // No piece is fast enough to fail the check in `Body.move`.
  claim every piece in @purse.loose { piece.body.is_within_speed_limit() }

  // The child never gets past a shut gate, by its slot or any other way.
  claim every switch in @arcade.switches {
    switch.is_open or @child.body.x.floor_div(space.cell) + @child.body.width <= switch.gate_column
  }

  // While a gate is shut, no money gets beyond its plate.
  claim every switch in @arcade.switches {
    switch.is_open or every piece in @purse.loose { not switches.is_beyond_plate(switch, piece) }
  }

  // The shutter is never more than 36 columns behind.
  claim @child.body.x.floor_div(space.cell) - @shutter_x.floor_div(space.cell) <= 36

  // Whatever is done to a trip, nothing leaves the pockets of a child who's upright.
  claim every pub method {
    if @child.is_upright() { (old @purse.pockets).is_prefix_of(@purse.pockets) }
  }

  claim every pub method { @purse.starting_cents == old @purse.starting_cents }

  // The walls stay where they are.
  claim every pub method {
    @arcade.obstacles == old @arcade.obstacles and @arcade.shop_column == old @arcade.shop_column
  }

  // Nothing but its key and the clock changes a toy, and none is gained along the way.
  claim every pub method except [use_toy, tick] { @toys == old @toys }
  claim every pub method { @toys.owned == old @toys.owned }

  // Only a flip reverses gravity, or turns the child upside down.
  claim every pub method except [flip] {
    @gravity == old @gravity and @child.somersault_left <= old @child.somersault_left
  }

  // Only a tick changes a switch, or moves, catches or loses anything.
  claim every pub method except [tick] {
    @arcade == old @arcade
      and @child.body == old @child.body
      and @shutter_x == old @shutter_x
      and (old @purse.loose).is_prefix_of(@purse.loose)
      and @purse.pockets.is_prefix_of(old @purse.pockets)
      and @purse.lost == old @purse.lost
  }

// The last of `pockets` is the first to spill.
pub fn Trip.new(
  take arcade: Arcade,
  take pockets: List<Kind>,
  take owned: List<Item> = [],
) -> Trip {
  proved require walls.is_clear(
    arcade,
    start_column,
    space.rows - child.size,
    child.size,
    child.size,
  )
  proved require every switch in arcade.switches { start_column + child.size <= switch.gate_column }

  Trip {
    arcade,
    child: Child.new(start_column),
    purse: Purse.new(pockets),
    toys: Toybox.new(owned),
  }
}

// The shutter has closed this column and everything to its left.
pub fn Trip.shutter_column(self) -> Int { @shutter_x.floor_div(space.cell) }

// Returns none while the trip goes on.
pub fn Trip.ending(self) -> Ending? {
  // Money is still spilling from an upside-down child, so the counter waits for the somersault.
  spec touches_counter = @child.body.column() + @child.body.width >= @arcade.counter_column()
  claim (result == :at_counter) == (touches_counter and @child.somersault_left == 0)
  claim (result == :shut_in)
    == (result != :at_counter and @child.body.column() <= @shutter_x.floor_div(space.cell))

  area = @child.body.area()
  if area.right() >= @arcade.counter_column() and @child.is_upright() { return :at_counter }
  if area.column <= @shutter_column() { :shut_in } else { none }
}

pub fn Trip.flip(edit self) {
  claim @gravity != old @gravity and not @child.is_upright()
  claim @child.somersault_left == 15

  // Every flip spills the last piece that was pocketed, if there is one.
  claim @purse.pockets == (old @purse.pockets)[..max((old @purse.pockets).size - 1, 0)]

  // It comes out of the child, and so on the child's side of any wall.
  claim every piece in @purse.loose[(old @purse.loose).size..] {
    piece.body.meets(@child.body.area())
  }

  @gravity = @gravity.opposite()
  @child.start_somersault()
  @spill()
}

pub fn Trip.steer(edit self, stride: Stride) {
  claim @child.stride == stride and @child.somersault_left == old @child.somersault_left
  claim @purse == old @purse

  @child.steer(stride)
}

pub fn Trip.use_toy(edit self, toy: Toy) {
  claim @child == old @child and @purse == old @purse

  // A use of the yo-yo lasts two seconds.
  claim if toy is :yo_yo and @child.somersault_left == 0 {
    toys.is_started(old @toys.yo_yo, @toys.yo_yo, 40)
  } else {
    @toys.yo_yo == old @toys.yo_yo
  }

  // A squirt lasts four.
  claim if toy is :squirt_gun and @child.somersault_left == 0 {
    toys.is_started(old @toys.squirt_gun, @toys.squirt_gun, 80)
  } else {
    @toys.squirt_gun == old @toys.squirt_gun
  }

  // The robot sets off just when it's at hand, and the child stands on a shut gate's belt.
  spec is_on_belt = (old @arcade).switches.any(
    switch => switches.stands_on_belt(switch, (old @child).body, (old @gravity))
  )
  spec is_at_hand = (old @toys).owned.has(:robot) and (old @toys).robot is none
  claim if toy is :robot and @child.somersault_left == 0 and is_at_hand and is_on_belt {
    @toys.robot is some(walker)
      and walker.x.floor_div(space.cell) == @child.body.column() + 1
      and @arcade.switches.any(
        switch => switches.stands_on_belt(switch, @child.body, @gravity)
          and walker.plate == switch.plate()
      )
  } else {
    @toys.robot == old @toys.robot
  }

  if not @child.is_upright() { return }
  match toy {
    :yo_yo => @toys.throw_yo_yo()
    :squirt_gun => @toys.squirt()
    :robot => if robot.set_off(@child.body, @gravity, @arcade.switches) is some(start) {
      @toys.send_robot(start)
    }
  }
}

// The loose pieces as the next tick moves them, before any is caught or lost. `moved` is the child
// after that tick.
spec fn flown(trip: Trip, moved: Child) -> List<Loose> {
  reeled_to: Int? = if trip.toys.yo_yo.ticks_left > 0 { moved.body.column() } else { none }
  trip.purse.loose.map(piece => {
    Loose {
      ..piece,
      body: flight.step(piece, trip.gravity, trip.arcade, trip.ticks + 1, reeled_to),
    }
  })
}

// Whether the next tick catches a piece that has flown to here, by hand or by magnet. `moved` is
// the child after that tick.
spec fn is_caught(trip: Trip, moved: Child, piece: Loose) -> Bool {
  has_robot = trip.toys.owned.has(:robot) and trip.toys.robot is none
  moved.somersault_left == 0
    and (piece.body.meets(moved.reach())
      or (has_robot and magnet.is_attracted(piece, moved.body.area(), trip.arcade)))
}

// Whatever is caught from beyond one cell is a coin within three, with no wall in its way, and the
// robot is with the child. It's never taken from the columns of a shut gate's belt or plate.
pub proof fn magnet_keeps_its_limits(trip: Trip, moved: Child, piece: Loose) {
  require is_caught(trip, moved, piece), not piece.body.meets(moved.reach())
  claim piece.kind.cents < 100
  claim -3 <= piece.body.column() - moved.body.column() < child.size + 3
  claim -3 <= piece.body.row() - moved.body.row() < child.size + 3
  claim walls.can_get_to(trip.arcade, piece.body.column(), piece.body.row(), moved.body.area(), 3)
  claim trip.toys.owned.has(:robot) and trip.toys.robot is none
  claim every switch in trip.arcade.switches {
    not switches.shut_with_piece_in_columns(switch, piece)
  }
}

pub fn Trip.tick(edit self) {
  // A somersault always comes to an end, and then the child stays upright.
  claim @child.somersault_left == max(old @child.somersault_left - 1, 0)

  // Upside down, the child catches nothing, and can only spill the last piece that was pocketed.
  claim if not @child.is_upright() {
    @purse.pockets.is_prefix_of(old @purse.pockets)
      and @purse.pockets.size >= (old @purse.pockets).size - 1
  }

  // A whole somersault spills two more pieces after the flip's own.
  claim if not (old @purse.pockets).is_empty() {
    (@purse.pockets.size < (old @purse.pockets).size) == (@child.somersault_left is 5 | 10)
  }

  // Nothing stays loose within reach of an upright child or the magnet, or where the shutter has
  // been.
  claim every piece in @purse.loose {
    not is_caught(old self, @child, piece) and piece.body.column() > @shutter_column()
  }

  // An upright child catches just what has flown within that reach, in the order that it spilled.
  claim if @child.is_upright() {
    @purse.pockets
      == old @purse.pockets
        + flown(old self, @child)
          .filter(piece => is_caught(old self, @child, piece))
          .map(piece => piece.kind)
  }

  // Every other piece stays loose, where its own flight took it, until the shutter reaches it.
  claim flown(old self, @child)
    .filter(piece => not is_caught(old self, @child, piece))
    .filter(piece => piece.body.column() > @shutter_column())
    .is_prefix_of(@purse.loose)

  // Nothing gets to the other side of a wall. A piece either took a step, or has just spilled.
  claim walls.is_clear_step(old @arcade, old @child.body, @child.body)
  claim every piece in @purse.loose {
    piece.body.meets(@child.body.area())
      or walls.has_stepped_from(old @arcade, old @purse.loose, piece)
  }

  // The switches weigh grounded pieces, and those are just the ones that really rest on something.
  claim every piece in @purse.loose {
    piece.body.is_grounded == walls.is_resting(old @arcade, piece.body, @gravity)
  }

  // A switch opens exactly when enough weight lies on its plate.
  claim @arcade.switches.size == (old @arcade.switches).size
  claim every at in 0..@arcade.switches.size {
    switches.obeys_weight(
      (old @arcade.switches)[at],
      @arcade.switches[at],
      @purse.loose,
      (old @toys.robot)?.walked(),
      @gravity,
    )
  }

  // A toy's clock runs with the trip's.
  claim toys.is_tick_later(old @toys.yo_yo, @toys.yo_yo)
  claim toys.is_tick_later(old @toys.squirt_gun, @toys.squirt_gun)

  // A robot that's out walks on, and comes back just when its gate is open.
  claim toys.is_recalled((old @toys.robot)?.walked(), @toys.robot, @arcade.switches)

  // A shutter that's shorted out moves only when it's dragged, and any other always comes on.
  claim if (old @toys.squirt_gun.ticks_left) > 0 {
    @shutter_x == max(old @shutter_x, @child.body.x - 36 * space.cell)
  } else {
    @shutter_x > old @shutter_x
  }

  @move_child_and_shutter()
  @move_money()

  // Those two read the toys' clocks. If the clocks ran first, each use would lose its last tick.
  @toys.tick()
  @ticks += 1

  // Catching comes first, so that the child wins a tie with the shutter.
  @catch_or_spill()
  @purse.lose_behind(@shutter_column())

  // Weighing waits for those two, so that a piece that was just caught or lost presses no plate.
  @arcade.weigh_switches(@purse.loose, @toys.robot, @gravity)
  @toys.recall_robot(@arcade.switches)
}

// These are one step, since the shutter has to be within 36 columns whenever a step ends.
fn Trip.move_child_and_shutter(edit self) {
  @child.tick(@gravity, @arcade)
  shutter_step = if @toys.squirt_gun.is_running() { 0 } else { shutter_speed }
  @shutter_x = max(@shutter_x + shutter_step, @child.body.x - longest_lead)
}

fn Trip.move_money(edit self) {
  // `tick` needs this for its claims on what's caught and what stays loose.
  claim @purse.loose == flown(old self, @child)

  // It needs this for those on walls and on grounded pieces.
  claim every piece in @purse.loose {
    walls.has_stepped_from(@arcade, old @purse.loose, piece)
      and piece.body.is_grounded == walls.is_resting(@arcade, piece.body, @gravity)
  }

  reeled_to: Int? = if @toys.yo_yo.is_running() { @child.body.column() } else { none }
  @purse.move_loose(piece => flight.step(piece, @gravity, @arcade, @ticks + 1, reeled_to))
}

fn Trip.catch_or_spill(edit self) {
  // `tick` needs this for its claim that every other piece stays loose until the shutter reaches
  // it.
  spec uncaught = (old @purse.loose).filter(piece => not is_caught(old self, old @child, piece))
  claim uncaught
      .filter(piece => piece.body.column() > @shutter_column())
      .is_prefix_of(@purse.loose.filter(piece => piece.body.column() > @shutter_column())) by {
    prove if not @child.is_upright() { uncaught == old @purse.loose }
    prove uncaught.is_prefix_of(@purse.loose)
  }

  // It needs this for its claim that the grounded pieces are those at rest.
  claim every piece in @purse.loose {
    (old @purse.loose).has(piece)
      or piece.body.is_grounded == walls.is_resting(@arcade, piece.body, @gravity)
  }

  if @child.is_upright() {
    @catch_nearby()
  } else if @child.somersault_left % ticks_between_spills == 0 {
    @spill()
  }
}

fn Trip.catch_nearby(edit self) {
  proved require @child.is_upright()
  claim @purse.pockets
    == old @purse.pockets
      + (old @purse.loose)
        .filter(piece => is_caught(old self, @child, piece))
        .map(piece => piece.kind)
  claim @purse.loose == (old @purse.loose).filter(piece => not is_caught(old self, @child, piece))

  has_magnet = @toys.has_robot_at_hand()
  @purse.catch_where(piece => {
    @child.reach().overlaps(piece.body.area())
      or (has_magnet and magnet.attracts(piece, @child.body.area(), @arcade))
  })
}

fn Trip.spill(edit self) {
  // A new piece is in the middle of the child, where there's nothing to rest on.
  claim every piece in @purse.loose {
    if not (old @purse.loose).has(piece) {
      piece.body.meets(@child.body.area())
        and not piece.body.is_grounded
        and not walls.is_resting(@arcade, piece.body, @gravity)
    }
  }

  @purse.spill(kind => flight.launch(kind, @child.body))
}

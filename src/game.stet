// The whole game: which week it is, and which part of it the player is in.
import ./accounts { Haul }
import ./child { Stride }
import ./money
import ./shop { Basket, Item }
import ./toys { Timer, Toy }
import ./trip { Trip }
import ./weeks { Week }

pub type Phase = title | ready | playing | paused | shut_in | shopping(Basket) | home

// What the player is asked before any play is thrown away.
pub type Question = quit | restart

// Money that was just caught, and the tick of the trip when the last of it was.
pub data Catch { cents: Int, tick: Size }

const catch_shown_ticks = 15

pub type Game {
  pub readonly week: Week,
  pub readonly trip: Trip,
  pub readonly phase: Phase = :title,
  // While a question is open, `phase` is where the player goes back to by saying no.
  pub readonly question: Question? = none,
  pub readonly selected: Item = :gumball,
  pub readonly hauls: List<Haul> = [],
  pub readonly recent_catch: Catch? = none,
}
  // Play never goes on behind a question.
  claim @question is none or @phase is not :playing

  // The $10 of each week that's over has been spent, lost on the way or kept as change.
  claim 1000 * @hauls.size
    == @hauls.sum(haul => haul.basket.items.sum(item => item.cents))
      + @hauls.sum(haul => haul.starting_cents - haul.basket.budget)
      + accounts.left(@hauls)

  // The week that's under way has that change, and $10 more.
  claim @phase is :home or @trip.purse.starting_cents == accounts.left(@hauls) + 1000

  // So what doesn't reach the counter is just what the shutter took, and what was left loose.
  claim if @phase is :shopping(basket) {
    basket.budget == @trip.purse.pockets.sum(kind => kind.cents)
  }

  // Each item can be bought once a game.
  claim every item: Item { @hauls.count(haul => haul.basket.items.has(item)) <= 1 }
  claim if @phase is :shopping(basket) { accounts.are_bought(basket.owned, @hauls) }

  // A trip has just the toys that were paid for in earlier weeks.
  claim @phase is :home or accounts.are_bought(@trip.toys.owned, @hauls)

  // A game that's started from the title has nothing to build on.
  claim if @phase is :title { @hauls.is_empty() }

  // Only a tick leads into the shop, and nothing changes the budget there.
  claim every pub method except [tick] {
    if @phase is :shopping(basket) {
      (old @phase) is :shopping(earlier) and basket.budget == earlier.budget
    }
  }

  // Only choosing an item changes the basket, and only paying changes what goes home.
  claim every pub method except [tick, toggle_selected] {
    if @phase is :shopping(_) { @phase == old @phase }
  }

  claim every pub method except [leave_shop] { @hauls == old @hauls }

pub fn Game.new() -> Game { Game { week: :first, trip: new_trip(:first, []) } }

// A week's start depends only on the weeks before it, so a restart brings back the same one.
fn new_trip(week: Week, hauls: [Haul]) -> Trip {
  pockets = money.make_change(accounts.left(hauls)) + weeks.pocket_money
  Trip.new(week.arcade(), pockets, accounts.owned(hauls))
}

pub fn Game.start_week(edit self, week: Week) {
  claim @week == week and @phase is :ready

  // Every week starts with the change and ten dollars, all of it in the pockets.
  claim @trip.purse.pockets.sum(kind => kind.cents) == accounts.left(@hauls) + 1000
  claim @trip.purse.pockets == money.make_change(accounts.left(@hauls)) + weeks.pocket_money

  // The toys have all their uses.
  claim @trip.toys.yo_yo == Timer { uses_left: if @trip.toys.owned.has(:yo_yo) { 3 } else { 0 } }
  claim @trip.toys.squirt_gun
    == Timer { uses_left: if @trip.toys.owned.has(:squirt_gun) { 2 } else { 0 } }
  claim @trip.toys.robot is none

  (@week, @trip, @phase, @selected) = (week, new_trip(week, @hauls), :ready, :gumball)
  (@question, @recent_catch) = (none, none)
}

pub fn Game.resume(edit self) {
  proved require @question is none

  if @phase is :ready | :paused { @phase = :playing }
}

pub fn Game.pause(edit self) {
  if @phase is :playing { @phase = :paused }
}

pub fn Game.flip(edit self) {
  proved require @phase is :playing

  @trip.flip()
}

pub fn Game.steer(edit self, stride: Stride) {
  proved require @phase is :playing

  @trip.steer(stride)
}

pub fn Game.use_toy(edit self, toy: Toy) {
  proved require @phase is :playing

  @trip.use_toy(toy)
}

pub fn Game.ask(edit self, question: Question) {
  @pause()
  @question = question
}

pub fn Game.dismiss_question(edit self) { @question = none }

// Whether all of the player's progress is as it was in `earlier`, with any play paused.
pub spec fn Game.is_held_at(self, earlier: Game) -> Bool {
  @week == earlier.week
    and @trip == earlier.trip
    and @selected == earlier.selected
    and @hauls == earlier.hauls
    and @phase == if earlier.phase is :playing { :paused } else { earlier.phase }
}

pub fn Game.tick(edit self) {
  require @phase is :playing

  // The shop opens with an empty basket.
  claim if @phase is :shopping(basket) { basket.items.is_empty() }

  // Play stops in the very tick that ends the trip.
  claim (@phase is :shopping(_)) == (@trip.ending() == :at_counter)
  claim (@phase is :shut_in) == (@trip.ending() == :shut_in)

  had = @trip.purse.tally().in_pockets
  @trip.tick()
  @note_catch(@trip.purse.tally().in_pockets - had)
  ending = @trip.ending() else return
  @phase = match ending {
    :at_counter => :shopping(Basket.new(@trip.purse.tally().in_pockets, accounts.owned(@hauls)))
    :shut_in => :shut_in
  }
}

// Catches that follow each other quickly are shown as one sum.
fn Game.note_catch(edit self, gained: Int) {
  if gained > 0 {
    @recent_catch = Catch { cents: gained + (@recent_catch?.cents else 0), tick: @trip.ticks }
  } else if @recent_catch is some(last) and @trip.ticks - last.tick > catch_shown_ticks {
    @recent_catch = none
  }
}

// Moves along the shop's list, and around its ends.
pub fn Game.browse(edit self, steps: Int) {
  @selected = Item.all[(Int(@selected) + steps).floor_mod(Item.all.size)]
}

pub fn Game.toggle_selected(edit self) {
  // The item that's selected is put back, or taken if it isn't owned and the money covers it, and
  // no other moves.
  claim if (old @phase) is :shopping(before) {
    @phase is :shopping(after) and every item: Item {
      is_held = before.items.has(item)
      is_owned = @hauls.any(haul => haul.basket.items.has(item))
      is_covered = before.items.sum(held => held.cents) + item.cents <= before.budget
      after.items.has(item)
        == if item == old @selected { not is_held and not is_owned and is_covered } else { is_held }
    }
  }

  if edit @phase is :shopping(basket) { basket.toggle(@selected) }
}

// Pays for the basket, and goes on to the next week, or home after the last.
pub fn Game.leave_shop(edit self) {
  // What goes home is just what was in the basket.
  claim if (old @phase) is :shopping(paid) {
    haul = Haul { week: old @week, starting_cents: old @trip.purse.starting_cents, basket: paid }
    @hauls == old @hauls + [haul] and @phase is not :shopping(_)
  } else {
    @hauls == old @hauls
  }

  :shopping(basket) = @phase else return
  @hauls.push(Haul { week: @week, starting_cents: @trip.purse.starting_cents, basket })

  // The week is over, and the game stays at home unless there's another.
  @phase = :home
  if @week.next() is some(week) { @start_week(week) }
}

// Keeps track of where every piece of the child's money is. Only this module can move a piece
// from one place to another.
import ./money { Kind, Loose }
import ./space { Body }

pub type Purse {
  pub readonly starting_cents: Int,
  // In the order that they were pocketed.
  pub readonly pockets: List<Kind>,
  // What's in the air or on the ground, in the order that it spilled.
  pub readonly loose: List<Loose> = [],
  // What the shutter took. These keep their serials, so that `has_caught` can tell a piece that was
  // lost from one that was caught.
  pub readonly lost: List<Loose> = [],
  // The serial of the next piece to spill, which is how many spills there have been.
  pub readonly next_serial: Int = 0,
}
  // Money never appears or vanishes.
  claim @pockets.sum(kind => kind.cents)
      + @loose.sum(piece => piece.kind.cents)
      + @lost.sum(piece => piece.kind.cents)
    == @starting_cents

// The cents in each of the four places where money can be.
pub data Tally { in_pockets: Int, in_air: Int, on_ground: Int, lost: Int }

pub fn Purse.new(take pockets: List<Kind>) -> Purse {
  claim result.pockets == old pockets and result.loose.is_empty() and result.lost.is_empty()

  Purse { starting_cents: pockets.sum(kind => kind.cents), pockets }
}

pub fn Purse.tally(self) -> Tally {
  claim result.in_pockets + result.in_air + result.on_ground + result.lost == @starting_cents
  claim result.in_pockets == @pockets.sum(kind => kind.cents)
  claim result.on_ground
    == @loose.sum(piece => if piece.body.is_grounded { piece.kind.cents } else { 0 })
  claim result.lost == @lost.sum(piece => piece.kind.cents)

  var in_air = 0, on_ground = 0
  for at, piece in @loose {
    invariant in_air + on_ground == @loose[..at].sum(counted => counted.kind.cents)

    if piece.body.is_grounded { on_ground += piece.kind.cents } else { in_air += piece.kind.cents }
  }

  Tally {
    in_pockets: @pockets.sum(kind => kind.cents),
    in_air,
    on_ground,
    lost: @lost.sum(piece => piece.kind.cents),
  }
}

// Lets one piece out of the pockets, unless they're empty. It starts as `launch` says.
pub fn Purse.spill(edit self, launch: fn(Kind) -> Body) {
  // The piece that spills is the last that was pocketed, and the others keep their order.
  claim if (old @pockets).is_empty() {
    @pockets.is_empty() and @loose == old @loose
  } else {
    @loose.size == (old @loose).size + 1
      and old @pockets == @pockets + [@loose[@loose.size - 1].kind]
  }

  claim (old @loose).is_prefix_of(@loose) and @lost == old @lost
  claim @starting_cents == old @starting_cents

  kind = @pockets.pop() else return
  @loose.push(Loose { kind, body: launch(kind), serial: @next_serial })
  @next_serial += 1
}

// Whether a piece that once spilled from this purse has been caught since.
pub fn Purse.has_caught(self, spilled: Loose) -> Bool {
  not @loose.any(piece => piece.serial == spilled.serial)
    and not @lost.any(piece => piece.serial == spilled.serial)
}

// Pockets every loose piece that `is_caught` picks.
pub fn Purse.catch_where(edit self, is_caught: fn(Loose) -> Bool) {
  claim @starting_cents == old @starting_cents

  // Just those pieces are caught, and they go on top in the order that they spilled.
  claim @pockets
    == old @pockets + (old @loose).filter(piece => is_caught(piece)).map(piece => piece.kind)
  claim @loose == (old @loose).filter(piece => not is_caught(piece))
  claim @lost == old @lost

  var kept = List<Loose>()
  for at, piece in @loose {
    invariant @pockets.sum(kind => kind.cents) + kept.sum(seen => seen.kind.cents)
      == (old @pockets).sum(kind => kind.cents) + @loose[..at].sum(seen => seen.kind.cents)

    if is_caught(piece) { @pockets.push(piece.kind) } else { kept.push(piece) }
  }

  @loose = kept
}

// Gives up every loose piece that's in this column or to its left.
pub fn Purse.lose_behind(edit self, column: Int) {
  claim @pockets == old @pockets and @starting_cents == old @starting_cents
  claim @lost == old @lost + (old @loose).filter(piece => piece.body.column() <= column)
  claim @loose == (old @loose).filter(piece => piece.body.column() > column)
  claim every piece in @loose { (old @loose).has(piece) }

  @lost.append(@loose.filter(piece => piece.body.column() <= column))
  @loose.retain(piece => piece.body.column() > column)
}

pub fn Purse.move_loose(edit self, moved: fn(Loose) -> Body) {
  proved require every piece in @loose { piece.body.is_within_speed_limit() }
  claim @pockets == old @pockets and @starting_cents == old @starting_cents
  claim @loose.map(piece => piece.kind) == (old @loose).map(piece => piece.kind)

  for edit piece in @loose { piece.body = moved(piece) }
}

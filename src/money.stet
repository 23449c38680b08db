// The coins and bills, and how each moves once it's loose.
import ./space { Body }

// `pull` is the acceleration, and `toss` is how much faster than the child it flies out.
pub table Kind | label: Str | cents: Int | grams: Int | pull: Int | top_speed: Int | toss: Int {
  dime         | "10¢"      | 10         | 2          | 7         | 64             | 42
  nickel       | "5¢"       | 5          | 5          | 9         | 78             | 46
  quarter      | "25¢"      | 25         | 6          | 11        | 86             | 52
  half_dollar  | "50¢"      | 50         | 11         | 15        | 100            | 60
  one_dollar   | "$1"       | 100        | 1          | 3         | 30             | -55
  five_dollars | "$5"       | 500        | 1          | 3         | 30             | -55
}

pub fn Kind.is_paper(self) -> Bool { self is :one_dollar | :five_dollars }

// A piece of money that has spilled and hasn't been caught. It's in the air, on the ground or lost.
// `serial` is how many spills came before its own, which tells it from others of its kind.
pub data Loose { kind: Kind, body: Body, serial: Int = 0 }

const largest_first: [Kind; 6] = [
  :five_dollars,
  :one_dollar,
  :half_dollar,
  :quarter,
  :dime,
  :nickel,
]

// Returns the fewest pieces that make this sum, largest first.
pub fn make_change(cents: Int) -> List<Kind> {
  // Every piece and every price is a whole number of nickels.
  require cents >= 0, cents % 5 == 0
  claim result.sum(kind => kind.cents) == cents
  claim every at in 1..result.size { result[at - 1].cents >= result[at].cents }

  // `none_is_fewer` shows that no other pieces make the same sum with fewer.
  claim result.size == fewest_pieces(cents)

  var pieces = List<Kind>(), owed = cents
  for at, kind in largest_first {
    invariant owed >= 0 and owed % 5 == 0 and pieces.sum(given => given.cents) + owed == cents
    invariant if at > 0 { owed < largest_first[at - 1].cents }
    invariant pieces.size + fewest_pieces(owed) == fewest_pieces(cents)
    invariant every given in pieces { at > 0 and given.cents >= largest_first[at - 1].cents }

    while owed >= kind.cents {
      invariant owed >= 0 and owed % 5 == 0 and pieces.sum(given => given.cents) + owed == cents
      invariant if at > 0 { owed < largest_first[at - 1].cents }
      invariant pieces.size + fewest_pieces(owed) == fewest_pieces(cents)

      pieces.push(kind)
      owed -= kind.cents
    }
  }

  pieces
}

// How many pieces it takes, using as many as possible of each kind, from the largest down.
spec fn fewest_pieces(cents: Int) -> Int {
  cents / 500
    + cents % 500 / 100
    + cents % 100 / 50
    + cents % 50 / 25
    + cents % 25 / 10
    + cents % 25 % 10 / 5
}

// No handful of pieces makes its sum with fewer than that.
pub proof fn none_is_fewer(pieces: [Kind]) {
  claim pieces.sum(kind => kind.cents) % 5 == 0
  claim pieces.size >= fewest_pieces(pieces.sum(kind => kind.cents))

  if pieces.size > 0 {
    rest = pieces[..pieces.size - 1]
    none_is_fewer(rest)
    one_more(rest.sum(kind => kind.cents), pieces[pieces.size - 1])
  }
}

proof fn one_more(cents: Int, kind: Kind) {
  require cents >= 0, cents % 5 == 0
  claim fewest_pieces(cents + kind.cents) <= fewest_pieces(cents) + 1
}

pub fn dollars(cents: Int) -> Text {
  require cents >= 0

  "${cents / 100}.{(cents % 100).zero_pad(2)}"
}

expect dollars(0) == "$0.00" and dollars(5) == "$0.05" and dollars(1000) == "$10.00"

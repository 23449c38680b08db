// The coins and bills, and how each moves once it's loose.
import ./space { Body }

// `pull` is the acceleration, and `toss` is how much faster than the child it flies out.
pub table Kind | label: Str | cents: Int | grams: Int | pull: Int | top_speed: Int | toss: Int {
  dime         | "10¢"      | 10         | 2          | 7         | 64             | 42
  nickel       | "5¢"       | 5          | 5          | 9         | 78             | 46
  quarter      | "25¢"      | 25         | 6          | 11        | 86             | 52
  half_dollar  | "50¢"      | 50         | 11         | 15        | 100            | 60
  one_dollar   | "$1"       | 100        | 1          | 3         | 30             | -55
  five_dollars | "$5"       | 500        | 1          | 3         | 30             | -55
}

pub fn Kind.is_paper(self) -> Bool { self is :one_dollar | :five_dollars }

// A piece of money that's in the air or on the ground.
pub data Loose { kind: Kind, body: Body }

const largest_first: [Kind; 6] = [
  :five_dollars,
  :one_dollar,
  :half_dollar,
  :quarter,
  :dime,
  :nickel,
]

// Returns the fewest pieces that make this sum, largest first.
pub fn make_change(cents: Int) -> List<Kind> {
  // Every piece and every price is a whole number of nickels.
  require cents >= 0, cents % 5 == 0
  claim result.sum(kind => kind.cents) == cents

  var pieces = List<Kind>(), owed = cents
  for kind in largest_first {
    while owed >= kind.cents {
      pieces.push(kind)
      owed -= kind.cents
    }
  }

  pieces
}

pub fn dollars(cents: Int) -> Text {
  require cents >= 0

  "${cents / 100}.{(cents % 100).zero_pad(2)}"
}

expect dollars(0) == "$0.00" and dollars(5) == "$0.05" and dollars(1000) == "$10.00"

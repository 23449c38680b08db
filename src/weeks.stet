// The arcade as it's laid out in each week of the game.
import ./arcade { Arcade, cabinet, sign }
import ./money { Kind }
import ./switches { Switch }

// Ten dollars, in the order that it's pocketed.
pub const pocket_money: List<Kind> = [
  :half_dollar,
  :dime,
  :nickel,
  :quarter,
  :five_dollars,
  :half_dollar,
  :nickel,
  :dime,
  :quarter,
  :one_dollar,
  :nickel,
  :quarter,
  :one_dollar,
  :dime,
  :nickel,
  :half_dollar,
  :quarter,
]

pub table Week | title: Str {
  first        | "Loose Change"
}

pub fn Week.number(self) -> Int { Int(self) + 1 }

pub fn Week.arcade(self) -> Arcade {
  match self {
    :first => Arcade {
      obstacles: [cabinet(70, 5), sign(120, 5), cabinet(170, 7), sign(290, 7)],
      switches: [Switch(265, :floor, 10)],
      shop_column: 310,
    }
  }
}

// The arcade as it's laid out in each week of the game.
import ./arcade { Arcade, cabinet, sign }

pub table Week | title: Str {
  first        | "Loose Change"
}

pub fn Week.number(self) -> Int { Int(self) + 1 }

pub fn Week.arcade(self) -> Arcade {
  match self {
    :first => Arcade {
      obstacles: [cabinet(70, 5), sign(120, 5), cabinet(170, 7), sign(215, 7)],
      shop_column: 260,
    }
  }
}

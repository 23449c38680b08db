// The arcade as it's laid out in each week of the game.
import ./arcade { Arcade, cabinet, shelf, sign }
import ./money { Kind }
import ./switches { Switch }

// Ten dollars, in the order that it's pocketed.
pub const pocket_money: List<Kind> = [
  :half_dollar,
  :dime,
  :nickel,
  :quarter,
  :half_dollar,
  :nickel,
  :dime,
  :quarter,
  :nickel,
  :one_dollar,
  :dime,
  :quarter,
  :five_dollars,
  :nickel,
  :one_dollar,
  :half_dollar,
  :quarter,
]

pub table Week | title: Str {
  first        | "Loose Change"
  second       | "Heavy Metal"
  third        | "Pinball Alley"
  fourth       | "Closing Time"
}

pub fn Week.heading(self) -> Text { "Week {Int(self) + 1}: {@title}" }

pub fn Week.next(self) -> Week? { Week.all.get(Int(self) + 1) }

pub fn Week.arcade(self) -> Arcade {
  match self {
    :first => loose_change()
    :second => heavy_metal()
    :third => pinball_alley()
    :fourth => closing_time()
  }
}

// There's room after each flip to go back for a bill, and any three coins open the gate.
fn loose_change() -> Arcade {
  Arcade {
    obstacles: [cabinet(70, 5), sign(125, 5), cabinet(180, 7), sign(248, 5)],
    switches: [Switch(275, :floor, 6, belt_lead: 32)],
    shop_column: 325,
  }
}

// The gates need more than one flip usually spills.
fn heavy_metal() -> Arcade {
  Arcade {
    obstacles: [
      cabinet(65, 6),
      sign(110, 6),
      cabinet(180, 5),
      cabinet(188, 8),
      sign(275, 8),
      cabinet(320, 7),
      sign(365, 6),
    ],
    switches: [Switch(145, :floor, 15), Switch(235, :ceiling, 20), Switch(400, :floor, 25)],
    shop_column: 450,
  }
}

// Shelves split the arcade into lanes, and money can land in the wrong one.
fn pinball_alley() -> Arcade {
  Arcade {
    obstacles: [
      cabinet(60, 5),
      shelf(85, 7, 35),
      sign(105, 4),
      cabinet(140, 6),
      shelf(215, 5, 24),
      shelf(232, 10, 24),
      sign(270, 9),
      cabinet(305, 5),
      shelf(320, 7, 30),
      sign(365, 5),
      cabinet(440, 9),
    ],
    switches: [Switch(185, :ceiling, 18, belt_lead: 16), Switch(405, :floor, 24, belt_lead: 16)],
    shop_column: 485,
  }
}

// The obstacles come quickly, the belts are short, and the last gate needs 40 of the 86 grams.
fn closing_time() -> Arcade {
  Arcade {
    obstacles: [
      cabinet(58, 7),
      sign(86, 8),
      cabinet(116, 8),
      sign(190, 5),
      cabinet(191, 5),
      cabinet(225, 9),
      sign(253, 9),
      shelf(325, 7, 30),
      cabinet(345, 4),
      sign(375, 7),
      cabinet(403, 8),
      sign(431, 8),
    ],
    switches: [
      Switch(155, :ceiling, 20, belt_lead: 10),
      Switch(295, :floor, 28, belt_lead: 10),
      Switch(480, :floor, 40, belt_lead: 14),
    ],
    shop_column: 530,
  }
}

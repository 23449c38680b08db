// What the weeks that are over add up to.
import ./shop { Basket, Item }
import ./weeks { Week }

// What the child took home from one week. The basket's budget is what reached the counter.
pub data Haul { week: Week, starting_cents: Int, basket: Basket }

pub fn spent(hauls: [Haul]) -> Int { hauls.sum(haul => haul.basket.items.sum(item => item.cents)) }

// The money that never reached a counter.
pub fn lost(hauls: [Haul]) -> Int { hauls.sum(haul => haul.starting_cents - haul.basket.budget) }

// The change from the latest shop.
pub fn left(hauls: [Haul]) -> Int {
  if hauls.last() is some(haul) { haul.basket.change() } else { 0 }
}

// Whether `items` has all that was paid for, and nothing else.
pub spec fn are_bought(items: [Item], hauls: [Haul]) -> Bool {
  every item: Item {
    items.has(item) == hauls.any(haul => haul.basket.items.has(item))
  }
}

pub fn owned(hauls: [Haul]) -> List<Item> {
  claim are_bought(result, hauls)

  hauls.flat_map(haul => haul.basket.items)
}

// What the shop sells, and what the child has chosen.

pub table Item | title: Str      | cents: Int | blurb: Str {
  gumball      | "Gumball"       | 5          | "Tastes blue for about a minute."
  jawbreaker   | "Jawbreaker"    | 40         | "Should last until next week."
  stickers     | "Star stickers" | 95         | "For the ceiling, which you can reach."
  comic        | "Comic"         | 200        | "Just as good upside down."
  yo_yo        | "Yo-yo"         | 350        | "Key 1, three times a trip: pulls in the money behind you for two seconds."
  squirt_gun   | "Squirt gun"    | 525        | "Key 2, twice a trip: shorts out the shutter, which stops for four seconds."
  robot        | "Tin robot"     | 750        | "Its magnet picks up coins. Key 3, on a shut gate's belt: 20g on the plate."
  kite         | "Dragon kite"   | 1000       | "Costs a whole week's pocket money."
}

pub type Basket {
  pub readonly budget: Size,
  // What was bought in earlier weeks.
  pub readonly owned: List<Item>,
  pub readonly items: List<Item> = [],
}
  // Nobody buys more than they can pay for.
  claim @items.sum(item => item.cents) <= @budget

  // The shop has one of each item.
  claim every item: Item { @items.count(held => held == item) <= 1 }
  claim every item in @items { not @owned.has(item) }

pub fn Basket.new(budget: Size, take owned: List<Item> = []) -> Basket {
  claim result.budget == budget and result.owned == old owned and result.items.is_empty()

  Basket { budget, owned }
}

pub fn Basket.change(self) -> Int {
  claim result >= 0
  claim result + @items.sum(item => item.cents) == @budget

  @budget - @items.sum(item => item.cents)
}

pub fn Basket.can_afford(self, item: Item) -> Bool { item.cents <= @change() }

// Puts the item back if it's in the basket, and otherwise adds it if it isn't owned and the money
// covers it.
pub fn Basket.toggle(edit self, item: Item) {
  claim @budget == old @budget and @owned == old @owned
  claim if not (old @items).has(item) {
    @items.has(item)
      == (not @owned.has(item) and (old @items).sum(held => held.cents) + item.cents <= @budget)
  }

  // An item can always be put back, and that frees its whole price.
  claim if (old @items).has(item) {
    not @items.has(item)
      and @items.sum(held => held.cents) == (old @items).sum(held => held.cents) - item.cents
  }

  // No other item comes or goes.
  claim every other: Item {
    if other != item { @items.has(other) == (old @items).has(other) }
  }

  if @items.find(item) is some(at) {
    _ = @items.remove(at)
  } else if not @owned.has(item) and @can_afford(item) {
    @items.push(item)
  }
}

test "the exact price is enough, and a cent less isn't" {
  var exact = Basket.new(350), short = Basket.new(349)
  exact.toggle(:yo_yo)
  short.toggle(:yo_yo)
  expect exact.items == [:yo_yo] and exact.change() == 0
  expect short.items.is_empty() and short.change() == 349
}

test "putting something back frees its price" {
  var basket = Basket.new(400)
  for item in [Item.gumball, :yo_yo, :comic, :yo_yo, :comic] { basket.toggle(item) }
  expect basket.items == [:gumball, :comic] and basket.change() == 195
}

test "putting something back leaves the rest in order" {
  chosen = [Item.comic, :gumball, :yo_yo, :stickers]
  returned = each(chosen)
  var basket = Basket.new(650)
  for item in chosen { basket.toggle(item) }
  basket.toggle(returned)
  expect basket.items == chosen.filter(item => item != returned)
  expect basket.change() == returned.cents
}

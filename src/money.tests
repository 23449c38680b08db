test make_change {
  0   => []
  30  => [:quarter, :nickel]
  545 => [:five_dollars, :quarter, :dime, :dime]
}

test "change for any sum up to $40 is exact, largest first, and in the fewest pieces" {
  // For each number of nickels so far, the fewest pieces that make it, found by trying them all.
  var fewest: List<Int> = [0]
  for cents in 5..=4000 by 5 {
    counts = Kind.all.filter_map(last => fewest.get((cents - last.cents) / 5))
    fewest.push(1 + (counts.min() else panic("a nickel always fits")))

    values = make_change(cents).map(kind => kind.cents)
    expect values.sum() == cents and values.reversed().is_sorted()
    expect values.size == fewest[cents / 5]
  }
}

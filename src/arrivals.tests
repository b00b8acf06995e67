test "an arrival knows the oldest request that hasn't finished" with Arrivals = Counter() {
  var held = List.filled_by(3, _ => Arrivals.begin())
  _ = held.remove(1)
  expect Arrivals.begin().arrival == Arrival { number: 4, oldest: 1 }
  _ = held.remove(0)
  expect Arrivals.begin().arrival == Arrival { number: 5, oldest: 3 }
  held.clear()
  expect Arrivals.begin().arrival == Arrival { number: 6, oldest: 6 }
}

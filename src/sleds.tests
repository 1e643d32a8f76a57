const mixed = [
  Sled { cargo: :fuel, amount: 80, place: :hitched(:ox, :first) },
  Sled { cargo: :fuel, amount: 5, place: :parked(2) },
  Sled { cargo: :fuel, amount: 20, place: :hitched(:ox, :second) },
  Sled { cargo: :fuel, amount: 0, place: :hitched(:ox, :first) },
  Sled { cargo: :food, amount: 7, place: :hitched(:fox, :first) },
]

test "a load is the cargo and the sleds under it" {
  expect load(mixed, :ox, :first) == 100 and load(mixed, :ox, :second) == 30
  expect load(mixed, :fox, :first) == 17 and load(mixed, :elk, :first) == 0
}

test "a parked sled isn't aboard" {
  expect aboard(mixed, :fuel) == 100 and aboard(mixed, :food) == 7
  expect parked_at(mixed, 2, :fuel) == 5 and parked_at(mixed, 1, :fuel) == 0
  expect mixed[1].is_at(2) and not mixed[1].is_at(3)
}

test "the emptiest hitched sled is drawn from first" {
  var sleds = mixed
  draw(edit sleds, :fuel, 15)
  expect sleds.map(sled => Int(sled.amount)) == [80, 5, 5, 0, 7]
  draw(edit sleds, :fuel, 15)
  expect sleds.map(sled => Int(sled.amount)) == [70, 5, 0, 0, 7]
}

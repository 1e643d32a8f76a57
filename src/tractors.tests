const ice = Leg { km: 70, snow: :hard, slope: :flat }
const deep = Leg { km: 70, snow: :deep, slope: :flat }

fn limits(leg: Leg, order: Order, trip: Trip = :first, sky: Sky = :calm) -> List<Int> {
  order.map(tractor => limit(leg, sky, order, tractor, trip))
}

test "on hard, flat ice each tractor pulls its full rating in any order" {
  order = each(all_orders)
  expect limits(ice, order) == order.map(tractor => tractor.pull)
}

test "the leader struggles in deep snow, and packs it for the rest" {
  // The Ox meets a drag of 130%, and leaves 20% for the Elk, which leaves 8% for the Fox.
  expect limits(deep, [:ox, :elk, :fox]) == [260, 375, 285]
  expect limits(deep, [:fox, :elk, :ox]) == [176, 281, 458]
  expect limits(deep, [:fox, :elk, :ox], :second) == [294, 432, 571]
}

test "a storm adds 60 to the snow's drag, which is met and packed as usual" {
  (order, trip) = (each(all_orders), each(Trip.all))
  expect limits(ice, order, trip, :storm) == limits(Leg { ..ice, snow: :soft }, order, trip)
}

test "the hardest going is a steep climb through deep snow in a storm" {
  expect limits(Leg { ..deep, slope: :steep }, heaviest_first, sky: :storm) == [158, 222, 168]
}

test "a slope lowers every limit on the way up, and raises it on the way down" {
  climb = Leg { ..ice, slope: :steep }
  expect limits(climb, heaviest_first) == [352, 264, 176]
  expect limits(climb.reversed(), heaviest_first) == [705, 529, 352]
}

test "fuel goes by distance, weight and effort, and is rounded up" {
  expect burn(ice, :calm, heaviest_first, :ox, :first, 330) == 20
  expect burn(ice, :calm, heaviest_first, :ox, :first, 331) == 21
  expect burn(Leg { ..ice, km: 35 }, :calm, heaviest_first, :ox, :first, 330) == 10
  expect burn(deep, :calm, heaviest_first, :ox, :first, 330) == 46
}

test "a second trip also pays for the empty drive back down" {
  climb = Leg { ..ice, slope: :steep }
  expect burn(climb, :calm, heaviest_first, :ox, :second, 330) == 34 + 6
  expect burn(climb, :calm, heaviest_first, :ox, :second, 0) == 0
}

test "following never burns more than leading" (leg: Leg, sky: Sky, load: u8) {
  for order in all_orders {
    for leading in all_orders {
      tractor = leading[0]
      expect burn(leg, sky, order, tractor, :first, load)
        <= burn(leg, sky, leading, tractor, :first, load)
    }
  }
}

expect swapped([:ox, :elk, :fox], :fox, 0) == [:fox, :elk, :ox]
expect swapped([:ox, :elk, :fox], :elk, 1) == [:ox, :elk, :fox]

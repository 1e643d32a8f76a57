import ./setup { drifted_flat, heavy_train, storm_in }

const ice = Leg { km: 70, snow: :hard, slope: :flat }

// The Ox has the hut, the Elk the food, and the Fox the fuel.
fn light_plan(fuel: sleds.Amount = 80, food: sleds.Amount = 30) -> Plan {
  Plan {
    leg: ice,
    order: tractors.heaviest_first,
    sleds: [
      Sled.full(:hut, :hitched(:ox, :first)),
      Sled { cargo: :food, amount: food, place: :hitched(:elk, :first) },
      Sled { cargo: :fuel, amount: fuel, place: :hitched(:fox, :first) },
    ],
  }
}

test "a leg costs what the three tractors burn, and two days of food" {
  expect light_plan().cost() == Cost { fuel: 11 + 6 + 6, food: 4, days: 2 }
  expect light_plan().refusal() is none
}

test "a load may reach its limit, but not pass it" {
  var plan = light_plan()
  for _ in 0..2 { plan.sleds.push(Sled.full(:fuel, :hitched(:fox, :first))) }
  plan.sleds.push(Sled { cargo: :fuel, amount: 20, place: :hitched(:fox, :first) })
  expect plan.load(:fox, :first) == 300 and plan.refusal() is none
  plan.sleds[5].amount = 21
  expect plan.refusal() == :overloaded(:fox, :first)
}

test "a second trip gets a heavy train up a steep leg, for more fuel and twice the days" {
  var plan = Plan { ..light_plan(), leg: Leg { ..ice, slope: :steep } }
  plan.sleds.push(Sled.full(:fuel, :hitched(:fox, :first)))
  expect plan.refusal() == :overloaded(:fox, :first)

  plan.sleds[3].place = :hitched(:fox, :second)
  expect plan.refusal() is none
  expect plan.cost() == Cost { fuel: 19 + 11 + 11 + (3 + 11), food: 8, days: 4 }

  plan.sleds.push(Sled.full(:fuel, :hitched(:fox, :second)))
  expect plan.refusal() == :overloaded(:fox, :second)
}

test "the hut goes south with the crew, and doesn't come back" {
  var plan = light_plan()
  expect Plan { ..plan, leg: ice.reversed() }.refusal() == :hut_taken_home
  plan.sleds[0].place = :parked(0)
  expect plan.refusal() == :hut_left_behind
  expect Plan { ..plan, leg: ice.reversed() }.refusal() is none
}

test "the leg's fuel and food have to be hitched" {
  expect light_plan(fuel: 21).refusal() is none
  expect light_plan(fuel: 20).refusal() == :short_of_fuel(1)
  expect light_plan(food: 4).refusal() is none
  expect light_plan(food: 3).refusal() == :short_of_food(1)
  expect Plan { ..light_plan(), handover: 28 }.refusal() == :short_of_food(2)

  var plan = light_plan()
  plan.sleds[2].place = :parked(0)
  expect plan.refusal() == :short_of_fuel(20)
}

fn heavy_plan(forecast: Forecast) -> Plan {
  Plan { leg: drifted_flat, order: tractors.heaviest_first, sleds: heavy_train(), forecast }
}

fn limits(plan: Plan) -> List<Int> { plan.order.map(tractor => plan.limit(tractor, :first)) }

test "a leg is calm if today and tomorrow are" {
  plan = heavy_plan(storm_in(each(2..6)))
  expect plan.order.map(tractor => Int(plan.load(tractor, :first))) == [190, 350, 220]
  expect limits(plan) == [431, 424, 297] and plan.cost() == Cost { fuel: 45, food: 4, days: 2 }
}

test "a storm today or tomorrow lowers the limits and raises the burns" {
  plan = heavy_plan(storm_in(each(0, 1)))
  expect limits(plan) == [276, 381, 288] and plan.refusal() is none
  expect plan.order.map(tractor => Int(plan.burn(tractor, :first))) == [27, 19, 10]
  expect plan.cost() == Cost { fuel: 56, food: 4, days: 2, is_stormy: true }
}

test "a load that's fine in calm weather can be too much in a storm" {
  var plan = heavy_plan(storm_in(1))
  plan.sleds.push(Sled.full(:fuel, :hitched(:ox, :first)))
  expect plan.load(:ox, :first) == 280 and plan.refusal() == :overloaded(:ox, :first)
  plan.forecast = weather.all_calm
  expect plan.refusal() is none and plan.cost().fuel == 49
}

test "a second trip can run a calm leg into a storm" {
  var plan = heavy_plan(storm_in(each(2, 3)))
  plan.sleds[1].place = :hitched(:fox, :second)
  expect plan.limit(:ox, :first) == 276
  expect plan.cost() == Cost { fuel: 62, food: 8, days: 4, is_stormy: true }
}

test "a second trip is calm if the storm comes on the fifth day" {
  var plan = heavy_plan(storm_in(4))
  plan.sleds[1].place = :hitched(:fox, :second)
  expect plan.cost() == Cost { fuel: 51, food: 8, days: 4 }
}

// When a crew can wait, what that costs, and crews that can do nothing else.
import ../app { App }
import ../player { press_on, type_keys }
import ../route { Leg }
import ../setup { Crew, every_leg, food_sled, fuel_sled, heavy_train, hut }

test "on day 1 there's no storm to wait out, and neither w nor y changes anything" {
  var state = App.new(42)
  screen = type_keys(edit state, "w").text()
  expect screen.contains("To Camp 1: 72 fuel, 4 food, 2 days")
  expect screen.contains("There's no storm to wait out")
  _ = type_keys(edit state, "y")
  expect state == App.new(42)
}

test "w is for a storm that begins in three days, but not in four" {
  (pattern, answer) =
    each(("...S", "Wait a day in camp?"), ("....S", "There's no storm to wait out"))
  var state = Crew { route: :with_weather(pattern), stage: 2, day: 9, train: heavy_train() }.app()
  expect type_keys(edit state, "w").text().contains(answer)
}

test "w shows the cost, and only y pays it" {
  train = [
    fuel_sled(2),
    fuel_sled(80, :hitched(:fox, :second)),
    food_sled(1),
    food_sled(30),
    fuel_sled(40, :parked(2)),
    hut,
  ]
  var state = Crew { route: :with_weather("SS....S"), stage: 2, day: 9, train }.app()
  before = copy state
  expect type_keys(edit state, "").text().contains("Day 9: STORM, then STORM calm calm calm calm")
  _ = type_keys(edit state, "www\r123dt{each("\x1b", "n")}")
  expect state == before

  screen = player.wait(edit state)
  expect screen.contains("[ 0] ( 0) (29) ┊ [79]") and screen.contains("d Depot      [40]")
  expect screen.contains("Day 10: STORM, then calm calm calm calm STORM")
  expect screen.contains("{before.journey.ledger().burned + 3} burned")
}

test "a window that shrinks over a wait's cost can't accept it" {
  var state = Crew { route: :with_weather("S"), stage: 2, day: 9, train: heavy_train() }.app()
  _ = type_keys(edit state, "w")
  _ = type_keys(edit state, "y", each((79, 24), (80, 23)))
  expect state.journey.days_waited == 0
}

test "a wait says how much food the hitched sleds lack" {
  var state = Crew { route: :with_weather("S"), stage: 2, day: 9, train: heavy_train() }.app()
  for id in 7..10 { _ = press_on(edit state, :sled(id), "d") }
  expect type_keys(edit state, "w").text().contains("2 crates of food short of a day's wait.")
}

const stormbound_at_station = Crew {
  route: :with_weather("S...."),
  stage: route.leg_count,
  day: 15,
  in_tank: 100,
}

test "fuel in the station's tank has to be loaded before a wait can burn it" {
  var state = stormbound_at_station.with_sleds([fuel_sled(2), food_sled(20)]).app()
  expect type_keys(edit state, "w").text().contains("1 drum of fuel short of a day's wait.")
  _ = press_on(edit state, :sled(0), "l")
  expect player.wait(edit state).contains("[Fuel] 0 aboard, 0 in depots, 99 delivered")
}

test "a crew with fuel in the tank isn't stranded by a wait, until its food runs out" {
  var state = stormbound_at_station.with_sleds([fuel_sled(3), food_sled(6)]).app()
  _ = player.wait(edit state)
  expect state.prospect is :free

  state = stormbound_at_station.with_sleds([fuel_sled(3), food_sled(3)]).app()
  expect state.prospect is :must_wait
  screen = player.wait(edit state)
  expect screen.contains("Stranded at Station.") and screen.contains("With 100 drums of fuel")
}

// At Camp 1 on the way home, with 60 km of flat, soft snow to go, on the last day of a storm.
const last_leg_in_a_storm = Crew {
  route: :with_weather("S."),
  ground: every_leg(Leg { km: 60, snow: :soft, slope: :flat }),
  stage: 11,
  day: 27,
  train: [food_sled(8)],
}

test "a crew that can only wait is told so, and gets home on what the wait leaves" {
  expect last_leg_in_a_storm.with_sleds([fuel_sled(22)]).app().prospect is :free
  expect last_leg_in_a_storm.with_sleds([fuel_sled(21)]).app().prospect is :must_wait

  var state = last_leg_in_a_storm.with_sleds([fuel_sled(20)]).app()
  expect type_keys(edit state, "").text().contains("The crew can only wait")
  var screen = player.wait(edit state)
  expect screen.contains("[Fuel] 17 aboard") and not screen.contains("can only wait")
  _ = press_on(edit state, :tractor(:ox), "3")
  _ = press_on(edit state, :sled(0), "3")
  _ = press_on(edit state, :sled(1), "2")
  screen = player.drive(edit state)
  expect screen.contains("The crew is home.") and screen.contains("[Fuel] 0 aboard")
}

test "with a drum less, it isn't stranded before its wait, and is after it" {
  var state = last_leg_in_a_storm.with_sleds([fuel_sled(19)]).app()
  expect state.prospect is :must_wait
  expect player.wait(edit state).contains("Stranded at Camp 1.")
}

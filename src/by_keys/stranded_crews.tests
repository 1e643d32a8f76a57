// When a crew is stranded, and what it's told.
import ../app { App }
import ../player { at_station, drive_leg, full_fuel_sled, press_on, right, type_keys }
import ../setup { Crew, food_sled, fuel_sled, hut, route_1_ground }
import ../sleds
import ../tractors

test "a crew that delivers too much is stranded, and has no score" {
  var state = at_station(), screen = ""
  while state.journey.ledger().aboard > 100 {
    _ = press_on(edit state, full_fuel_sled(state), "U".repeat(8))
  }

  while not state.is_stranded() { screen = player.push_on(edit state) }
  expect screen.contains("Stranded at Camp") and not screen.contains("Score")

  before = copy state
  _ = type_keys(edit state, "3{right}d\ry")
  expect state == before
}

test "a crew that can't feed the station is told so" {
  var state = App.new(1), screen = ""
  _ = drive_leg(edit state, leaving: [6, 7, 8, 9, 11, 12])
  while not state.is_stranded() { screen = player.push_on(edit state) }
  expect screen.contains("Stranded at Camp 5.") and screen.contains("end with 24 crates left")
}

test "a crew that's stranded at a depot is told of what's in it" {
  var state = App.new(1)
  for _ in 0..5 { _ = drive_leg(edit state, leaving: [7, 8, 9]) }
  _ = drive_leg(edit state, leaving: [10])
  for id, sled in copy state.journey.sleds {
    if sled.is_hitched() and sled.cargo is :fuel {
      _ = press_on(edit state, :sled(id), "U".repeat(8))
    }
  }

  _ = type_keys(edit state, "LLL")
  var screen = drive_leg(edit state)
  while state.prospect is :must_wait { screen = player.wait(edit state) }
  expect sleds.parked_at(state.journey.sleds, 5, :food) == 10 and state.journey.days_waited == 3
  expect screen.contains("Stranded at Camp 5.") and screen.contains("of fuel and 32 crates")
}

// At Camp 5, with no storm in sight.
const nearly_at_station = Crew {
  route: :with_weather("......"),
  ground: route_1_ground,
  stage: 5,
  day: 11,
  train: [hut, food_sled(10), food_sled(30)],
}

test "a crew that can only leave the station by sharing its fuel between sleds isn't stranded" {
  (empty, fuel, no_food, food) = (0, 1, 3, 4)
  var state = nearly_at_station.with_sleds([fuel_sled(0), fuel_sled(63)]).app()
  _ = drive_leg(edit state, taking: [empty])
  expect [empty, fuel, no_food, food].map(id => Int(state.journey.sleds[id].amount))
    == [0, 16, 0, 12]
  expect state.journey.ledger().aboard == 16 and not state.is_stranded()

  for at, tractor in tractors.heaviest_first {
    _ = press_on(edit state, :tractor(tractor), "{at + 1}")
  }

  _ = press_on(edit state, :sled(no_food), "d")
  _ = press_on(edit state, :sled(fuel), "uuuu2")
  _ = press_on(edit state, :sled(empty), "L3")
  expect press_on(edit state, :sled(food), "2\r").contains("Cost: 16 fuel")
  _ = type_keys(edit state, "y")
  expect state.journey.camp() == 5
}

test "the same crew with no sled to share its fuel with is stranded at the station" {
  var state = nearly_at_station.with_sleds([fuel_sled(61)]).app()
  screen = drive_leg(edit state)
  expect screen.contains("Stranded at Station.") and screen.contains("With 16 drums of fuel and 12")
}

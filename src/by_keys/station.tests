// Delivering fuel at the station, and taking it back.
import ../player { at_station, full_fuel_sled, press_on, type_keys }
import ../route
import ../setup { Crew, food_sled, fuel_sled }

test "u and l move fuel at the station" {
  var state = at_station()
  sled = full_fuel_sled(state)
  expect press_on(edit state, sled, "l").contains("That sled is full.")
  expect press_on(edit state, sled, "UUuul").contains(" 21 delivered")
  expect press_on(edit state, sled, "LLL").contains(" 0 delivered") and state.notice is none
  expect press_on(edit state, sled, "d").contains(" 80 delivered")
}

test "fuel that's taken back onto a sled that's left at the station is delivered until it's hitched" {
  train = [fuel_sled(79), fuel_sled(0), food_sled(30)]
  var state = Crew { stage: route.leg_count, day: 15, train, in_tank: 187 }.app()
  _ = press_on(edit state, :sled(1), "d")
  screen = type_keys(edit state, "L").text()
  expect screen.contains("d Station    [10]")
  expect screen.contains("79 aboard, 0 in depots, 187 delivered")
  expect type_keys(edit state, "1").text().contains("89 aboard, 0 in depots, 177 delivered")
}

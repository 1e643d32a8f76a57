// The page that ends a journey that got home.
import ../app { App }
import ../player {
  at_station, drive_leg, full_fuel_sled, lighten_the_ox, press_on, screen_after, type_keys,
}
import ../route

test "a whole game ends with the log and the score" {
  var state = at_station(), screen = ""
  _ = press_on(edit state, full_fuel_sled(state), "UUUUUUUU")
  for _ in 0..route.leg_count { screen = drive_leg(edit state) }
  expect screen.contains("Score: 80 drums delivered")
  expect screen.contains("Camp 1 to Coast  {"{state.journey.log[11].fuel}".pad_start(5)}")
  expect type_keys(edit state, "r").text() == screen_after("")
}

test "the score counts the tank and the sleds left at the station, and no other fuel" {
  var state = at_station(), screen = ""
  _ = press_on(edit state, full_fuel_sled(state), "d")
  expect press_on(edit state, full_fuel_sled(state), "Uuu\r")
    .contains("You deliver 92 drums, for good.")
  _ = type_keys(edit state, "n")
  delivered = state.sleds_in(:parked(route.station))
  for _ in 0..route.leg_count { screen = drive_leg(edit state, leaving: delivered) }
  expect screen.contains("Score: 92 drums delivered") and state.journey.ledger().aboard > 0
}

test "the closing log has each leg's fuel, food and days" {
  var state = App.new(1), screen = ""
  _ = type_keys(edit state, "{lighten_the_ox}\ry")
  while not state.is_over() { screen = drive_leg(edit state) }
  expect screen.contains("Leg               Fuel  Food  Days")
  expect screen.contains("Coast to Camp 1     51     8     4\n")
  expect screen.lines().any(row => row.contains("Camp 1 to Camp 2") and row.contains(" stormy"))
}

test "the ending totals the waiting, so that the page adds up" {
  var state = App.new(2), screen = ""
  _ = player.drive_leg(edit state, leaving: [7, 8, 9])
  while not state.is_over() {
    if state.journey.days_waited < 3 and state.journey.wait_refusal() is none {
      _ = player.wait(edit state)
    } else {
      screen = player.play_leg(edit state)
    }
  }

  journey = state.journey
  expect journey.is_home() and journey.log.all(cost => cost.days == 2)
  expect screen.contains("Day 28\n") and screen.contains("Waiting              9     6     3")
  expect screen.contains("{journey.log.sum(cost => cost.fuel) + 9} burned")
}

test "the ending comes back after the help, and x goes on from route 999 to route 1" {
  var state = App.new(999)
  ending = type_keys(edit state, player.home_on_route_999())
  expect ending.text().contains("The crew is home.")
  expect type_keys(edit state, "?").text().contains("Press Enter to play.")
  expect type_keys(edit state, "\r").runs() == ending.runs()
  expect type_keys(edit state, "x").text().contains("Route 1  Day 1:") and state == App.new(1)
}

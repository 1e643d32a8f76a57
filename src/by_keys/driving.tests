// A leg's dialog, and what stops a leg.
import ../app { App }
import ../player { at_station, lighten_the_ox, press_on, screen_after, type_keys }

test "Enter shows the cost, and y pays just that" {
  asked = screen_after("{lighten_the_ox}\r")
  expect asked.contains("Drive to Camp 1?") and asked.contains("Cost: 51 fuel, 8 food, 4 days")
  expect asked.contains("Ox, 2nd trip    pulls 180 of 588")

  driven = screen_after("{lighten_the_ox}\ry")
  expect driven.contains("669 aboard, 0 in depots, 0 delivered, 51 burned  (Food) 82 aboard")
  expect driven.contains("Day 5") and driven.contains("To Camp 2")
}

test "nothing drives but y in the dialog, and no move is taken while it's open" {
  hitched = screen_after(lighten_the_ox)
  expect screen_after("{lighten_the_ox}y") == hitched
  expect screen_after("{lighten_the_ox}\r\r\r123dt{each("\x1b", "n")}") == hitched
}

test "a window that shrinks over the cost can't accept it" {
  var state = App.new(1)
  _ = type_keys(edit state, "{lighten_the_ox}\r")
  _ = type_keys(edit state, "y", each((79, 24), (80, 23)))
  expect state.journey.stage() == 0
  expect type_keys(edit state, "", (120, 50)).text().contains("Cost: 51 fuel, 8 food, 4 days")
}

test "a leg that's refused can't be driven" { expect screen_after("\ry") == screen_after("") }

test "a leg that's refused says why" {
  var state = App.new(1)
  for id in 1..=9 { _ = press_on(edit state, :sled(id), "d") }
  expect type_keys(edit state, "").text().contains("The hitched sleds are 19 drums of fuel short.")
  expect press_on(edit state, :sled(0), "d").contains("so it has to come along.")
  for id in 0..=3 { _ = press_on(edit state, :sled(id), "3t") }
  expect type_keys(edit state, "").text().contains("The Fox is overloaded on its second trip.")

  state = at_station()
  expect press_on(edit state, :sled(0), "1").contains("The hut stays at the station.")
  _ = press_on(edit state, :sled(0), "d")
  for id in 10..=12 {
    if state.journey.sleds[id].is_hitched() { _ = press_on(edit state, :sled(id), "d") }
  }

  expect type_keys(edit state, "").text().contains("The hitched sleds are 4 crates of food short.")
}

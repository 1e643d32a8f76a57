// What the screen says of the way home, today and in a wait's dialog.
import random
import ../app { App }
import ../audit
import ../player { at_station, drive_leg, full_fuel_sled, press_on, screen_after, type_keys }
import ../route
import ../setup { Crew, behind, food_sled, fuel_sled, homeward_crew, hut, random_camp }
import ../sleds

test "the player is warned before delivering the fuel for the way home" {
  var state = at_station()
  expect type_keys(edit state, "").text().contains("fuel to spare")
  while state.journey.ledger().aboard > 100 { _ = press_on(edit state, full_fuel_sled(state), "d") }
  asked = type_keys(edit state, "\r").text()
  expect asked.contains("for good.") and asked.count("fuel short") == 3
}

test "from the station on, a gambler's margin is shown beside the cautious one" {
  var state = Crew { ..homeward_crew, route: :with_weather("......") }.app()
  screen = type_keys(edit state, "").text()
  expect screen.contains("about 19 fuel to spare (34 spare if calm), and 6 food to spare.")
  expect press_on(edit state, :sled(0), "UUU").contains("about 10 fuel short (5 spare if calm)")
  expect press_on(edit state, :sled(0), "U\r")
    .contains("If it's calm beyond the forecast: about 5 fuel short.")
  expect not screen_after("").contains("if calm")
}

test "fuel that's spread over many sleds gets the crew home once the screen says it will" {
  var state = App.new(179), screen = ""
  fuel_sleds: List<sleds.SledId> = [1, 2, 3, 4, 5, 6, 7, 8, 9]
  for _ in 0..route.leg_count {
    _ = drive_leg(edit state, taking: fuel_sleds.filter(id => state.journey.sleds[id].amount == 0))
  }

  // Leave 12 drums on each sled, and then take more back, one at a time, until it's enough.
  _ = press_on(edit state, :tractor(:ox), "3")
  for id in fuel_sleds { _ = press_on(edit state, :sled(id), "3UUUUUUUU") }
  for id in fuel_sleds { screen = press_on(edit state, :sled(id), "Lll") }
  var turn = 0
  while not screen.contains("fuel to spare (") {
    screen = press_on(edit state, :sled(fuel_sleds[turn % fuel_sleds.size]), "l")
    turn += 1
  }

  _ = player.drive(edit state)
  while not state.is_over() { screen = drive_leg(edit state) }
  expect screen.contains("The crew is home.")
}

fn way_home_line(edit state: App) -> Text { type_keys(edit state, "").text().lines()[22].trim() }

// Opens the wait's dialog, checks what it says of the way home, and closes it again.
fn expect_after_wait(edit state: App, wanted: [Text], is_short: Bool) {
  before = copy state
  frame = type_keys(edit state, "w")
  rows = audit.dialog_rows(frame.text().lines().map(row => "{row}"))
  expect rows[1] == "After the wait, by today's forecast:" and rows[2..rows.size - 1] == wanted
  expect audit.shortages_in_dialog(frame) == if is_short { wanted[0] } else { "" }
  _ = type_keys(edit state, each("n", "\x1b"))
  expect state == before
}

test "a wait's dialog warns of a wait that would lose a safe game" {
  var state = Crew {
    route: :number(12),
    stage: 8,
    day: 19,
    order: [:elk, :ox, :fox],
    train: [
      food_sled(10, behind(:ox)),
      fuel_sled(50, behind(:fox)),
      food_sled(20, behind(:fox)),
      fuel_sled(9, :parked(1)),
      fuel_sled(40, :parked(2)),
    ],
  }.app()

  today = way_home_line(edit state)
  expect today.contains("about 2 fuel to spare") and today.contains("and 14 food to spare")
  expect_after_wait(
    edit state,
    [
      "Way home: about 6 fuel short, and 12 food to spare.",
      "If it's calm beyond the forecast: about 6 fuel short.",
    ],
    is_short: true,
  )
  expect player.wait(edit state).contains("Day 20")
  expect way_home_line(edit state)
    == "← Way home: about 6 fuel short (6 short if calm), and 12 food to spare."
}

test "y still waits, however short it leaves the crew" {
  var state = Crew {
    route: :number(5),
    stage: 7,
    day: 21,
    order: [:fox, :elk, :ox],
    train: [
      food_sled(16, behind(:fox)),
      fuel_sled(19, behind(:ox)),
      fuel_sled(27, :parked(2)),
      food_sled(10, :parked(3)),
      fuel_sled(75, :parked(4)),
    ],
  }.app()

  today = way_home_line(edit state)
  expect today.contains("about 1 fuel to spare") and today.contains("and 6 food to spare")
  expect_after_wait(
    edit state,
    [
      "Way home: about 2 fuel short, and 4 food to spare.",
      "If it's calm beyond the forecast: about 2 fuel short.",
    ],
    is_short: true,
  )
  expect player.wait(edit state).contains("The crew can only wait")
}

test "a wait's dialog shows when a wait helps" {
  var state = Crew {
    route: :number(55),
    stage: 10,
    day: 29,
    order: [:elk, :fox, :ox],
    train: [
      food_sled(2, behind(:elk)),
      fuel_sled(16, behind(:fox)),
      fuel_sled(19, behind(:fox)),
      fuel_sled(32, behind(:fox)),
      food_sled(8, behind(:fox)),
    ],
  }.app()

  today = way_home_line(edit state)
  expect today.contains("about 12 fuel to spare") and today.contains("and 2 food to spare")
  expect_after_wait(
    edit state,
    [
      "Way home: about 16 fuel to spare, and 0 food to spare.",
      "If it's calm beyond the forecast: about 16 fuel to spare.",
    ],
    is_short: false,
  )
}

test "the day that tomorrow's forecast adds counts as a storm, though it turns out calm" {
  var state = Crew {
    route: :number(28),
    stage: 7,
    day: 19,
    order: [:elk, :ox, :fox],
    train: [
      fuel_sled(26, behind(:ox)),
      fuel_sled(40, behind(:fox)),
      food_sled(20, behind(:fox)),
      fuel_sled(25, :parked(1)),
      food_sled(10, :parked(3)),
      fuel_sled(41, :parked(4)),
    ],
  }.app()

  expect way_home_line(edit state).contains("about 8 fuel to spare")
  expect_after_wait(
    edit state,
    [
      "Way home: about 3 fuel short, and 8 food to spare.",
      "If it's calm beyond the forecast: about 10 fuel to spare.",
    ],
    is_short: true,
  )
  expect player.wait(edit state).lines()[0].ends_with(" calm") and state.journey.day() == 20
  expect way_home_line(edit state)
    == "← Way home: about 5 fuel to spare (10 spare if calm), and 8 food to spare."
}

test "that day counts as calm for a gambler, though it turns out stormy" {
  var state = Crew {
    route: :number(12),
    stage: 6,
    day: 15,
    order: [:elk, :ox, :fox],
    train: [
      food_sled(28, behind(:ox)),
      fuel_sled(79, behind(:fox)),
      fuel_sled(9, :parked(1)),
      fuel_sled(40, :parked(2)),
      food_sled(10, :parked(4)),
      fuel_sled(17, :parked(5)),
    ],
  }.app()

  expect_after_wait(
    edit state,
    [
      "Way home: about 4 fuel short, and 12 food to spare.",
      "If it's calm beyond the forecast: about 8 fuel to spare.",
    ],
    is_short: true,
  )
  expect player.wait(edit state).lines()[0].ends_with(" STORM") and state.journey.day() == 16
  expect way_home_line(edit state)
    == "← Way home: about 4 fuel short (1 spare if calm), and 12 food to spare."
}

test "on the way south, a wait's dialog gives the fuel from the station and the food margin" {
  var state = Crew {
    route: :number(55),
    stage: 4,
    day: 17,
    order: [:ox, :elk, :fox],
    train: [
      hut,
      fuel_sled(80, behind(:ox)),
      fuel_sled(80, behind(:ox)),
      food_sled(30, behind(:ox)),
      fuel_sled(74, behind(:elk)),
      fuel_sled(80, behind(:elk)),
      fuel_sled(80, behind(:fox)),
      food_sled(22, behind(:fox)),
      fuel_sled(16, :parked(2)),
      fuel_sled(32, :parked(3)),
      food_sled(6, :parked(3)),
    ],
  }.app()

  expect_after_wait(
    edit state,
    ["Way home: about 102 fuel from the station. 0 food to spare."],
    is_short: false,
  )
  _ = player.wait(edit state)
  expect_after_wait(
    edit state,
    ["Way home: about 102 fuel from the station. 2 food short."],
    is_short: true,
  )
}

test "a wait's dialog is true, and fits, in any camp with any train" {
  set_time_limit(120s)
  var rng = random.new(each(0..4)), dialogs = 0
  for _ in 0..100 {
    var state = app.showing(random_camp(edit rng))
    _ = type_keys(edit state, "w")
    if state.dialog == :wait { dialogs += 1 }
  }

  expect dialogs >= 25
}

// Waiting out storms, by the keys.
import random
import extra/tui
import ./app { App }
import ./audit
import ./expedition { Expedition }
import ./outlook
import ./player { press_on, type_keys }
import ./route { Leg }
import ./setup { Crew, behind, every_leg, food_sled, fuel_sled, heavy_train, hut, route_1_ground }
import ./sleds { Sled }
import ./tractors { Tractor }

test "on day 1 there's no storm to wait out, and the first leg costs what it always did" {
  var state = App.new(42)
  screen = type_keys(edit state, "w").text()
  expect screen.contains("To Camp 1: 72 fuel, 4 food, 2 days")
  expect screen.contains("There's no storm to wait out")
  _ = type_keys(edit state, "y")
  expect state == App.new(42)
}

test "w is for a storm that begins in three days, but not in four" {
  (pattern, answer) =
    each(("...S", "Wait a day in camp?"), ("....S", "There's no storm to wait out"))
  var state = Crew { route: :with_weather(pattern), stage: 2, day: 9, train: heavy_train() }.app()
  expect type_keys(edit state, "w").text().contains(answer)
}

test "w shows the cost, and only y pays it" {
  train = [
    fuel_sled(2),
    fuel_sled(80, :hitched(:fox, :second)),
    food_sled(1),
    food_sled(30),
    fuel_sled(40, :parked(2)),
    hut,
  ]
  var state = Crew { route: :with_weather("SS....S"), stage: 2, day: 9, train }.app()
  before = copy state
  expect type_keys(edit state, "").text().contains("Day 9: STORM, then STORM calm calm calm calm")
  _ = type_keys(edit state, "www\r123dt{each("\x1b", "n")}")
  expect state == before

  screen = player.wait(edit state)
  expect screen.contains("[ 0] ( 0) (29) ┊ [79]") and screen.contains("d Depot      [40]")
  expect screen.contains("Day 10: STORM, then calm calm calm calm STORM")
  expect screen.contains("{before.journey.ledger().burned + 3} burned")
}

test "a window that shrinks over a wait's cost can't accept it" {
  var state = Crew { route: :with_weather("S"), stage: 2, day: 9, train: heavy_train() }.app()
  _ = type_keys(edit state, "w")
  _ = type_keys(edit state, "y", each((79, 24), (80, 23)))
  expect state.journey.days_waited == 0
}

test "a wait says how much food the hitched sleds lack" {
  var state = Crew { route: :with_weather("S"), stage: 2, day: 9, train: heavy_train() }.app()
  for id in 7..10 { _ = press_on(edit state, :sled(id), "d") }
  expect type_keys(edit state, "w").text().contains("2 crates of food short of a day's wait.")
}

const stormbound_at_station = Crew {
  route: :with_weather("S...."),
  stage: route.leg_count,
  day: 15,
  in_tank: 100,
}

test "fuel in the station's tank has to be loaded before a wait can burn it" {
  var state = stormbound_at_station.with_sleds([fuel_sled(2), food_sled(20)]).app()
  expect type_keys(edit state, "w").text().contains("1 drum of fuel short of a day's wait.")
  _ = press_on(edit state, :sled(0), "l")
  expect player.wait(edit state).contains("[Fuel] 0 aboard, 0 in depots, 99 delivered")
}

test "a crew with fuel in the tank isn't stranded by a wait, until its food runs out" {
  var state = stormbound_at_station.with_sleds([fuel_sled(3), food_sled(6)]).app()
  _ = player.wait(edit state)
  expect state.prospect is :free

  state = stormbound_at_station.with_sleds([fuel_sled(3), food_sled(3)]).app()
  expect state.prospect is :must_wait
  screen = player.wait(edit state)
  expect screen.contains("Stranded at Station.") and screen.contains("With 100 drums of fuel")
}

// At Camp 1 on the way home, with 60 km of flat, soft snow to go, on the last day of a storm.
const last_leg_in_a_storm = Crew {
  route: :with_weather("S."),
  ground: every_leg(Leg { km: 60, snow: :soft, slope: :flat }),
  stage: 11,
  day: 27,
  train: [food_sled(8)],
}

test "a crew that can only wait is told so, and gets home on what the wait leaves" {
  expect last_leg_in_a_storm.with_sleds([fuel_sled(22)]).app().prospect is :free
  expect last_leg_in_a_storm.with_sleds([fuel_sled(21)]).app().prospect is :must_wait

  var state = last_leg_in_a_storm.with_sleds([fuel_sled(20)]).app()
  expect type_keys(edit state, "").text().contains("The crew can only wait")
  var screen = player.wait(edit state)
  expect screen.contains("[Fuel] 17 aboard") and not screen.contains("can only wait")
  _ = press_on(edit state, :tractor(:ox), "3")
  _ = press_on(edit state, :sled(0), "3")
  _ = press_on(edit state, :sled(1), "2")
  screen = player.drive(edit state)
  expect screen.contains("The crew is home.") and screen.contains("[Fuel] 0 aboard")
}

test "with a drum less, it isn't stranded before its wait, and is after it" {
  var state = last_leg_in_a_storm.with_sleds([fuel_sled(19)]).app()
  expect state.prospect is :must_wait
  expect player.wait(edit state).contains("Stranded at Camp 1.")
}

test "the ending totals the waiting, so that the page adds up" {
  var state = App.new(2), screen = ""
  _ = player.drive_leg(edit state, leaving: [7, 8, 9])
  while not state.is_over() {
    if state.journey.days_waited < 3 and state.journey.wait_refusal() is none {
      _ = player.wait(edit state)
    } else {
      screen = player.play_leg(edit state)
    }
  }

  journey = state.journey
  expect journey.is_home() and journey.log.all(cost => cost.days == 2)
  expect screen.contains("Day 28\n") and screen.contains("Waiting              9     6     3")
  expect screen.contains("{journey.log.sum(cost => cost.fuel) + 9} burned")
}

fn way_home_line(edit state: App) -> Text { type_keys(edit state, "").text().lines()[22].trim() }

// Opens the wait's dialog, checks what it says of the way home, and closes it again.
fn expect_after_wait(edit state: App, wanted: [Text], is_short: Bool) {
  before = copy state
  frame = type_keys(edit state, "w")
  rows = audit.dialog_rows(frame.text().lines().map(row => "{row}"))
  expect rows[1] == "After the wait, by today's forecast:" and rows[2..rows.size - 1] == wanted
  expect audit.shortages_in_dialog(frame) == if is_short { wanted[0] } else { "" }
  _ = type_keys(edit state, each("n", "\x1b"))
  expect state == before
}

test "the dialog warns of a wait that would lose a safe game" {
  var state = Crew {
    route: :number(12),
    stage: 8,
    day: 19,
    order: [:elk, :ox, :fox],
    train: [
      food_sled(10, behind(:ox)),
      fuel_sled(50, behind(:fox)),
      food_sled(20, behind(:fox)),
      fuel_sled(9, :parked(1)),
      fuel_sled(40, :parked(2)),
    ],
  }.app()

  today = way_home_line(edit state)
  expect today.contains("about 2 fuel to spare") and today.contains("and 14 food to spare")
  expect_after_wait(
    edit state,
    [
      "Way home: about 6 fuel short, and 12 food to spare.",
      "If it's calm beyond the forecast: about 6 fuel short.",
    ],
    is_short: true,
  )
  expect player.wait(edit state).contains("Day 20")
  expect way_home_line(edit state)
    == "← Way home: about 6 fuel short (6 short if calm), and 12 food to spare."
}

test "y still waits, however short it leaves the crew" {
  var state = Crew {
    route: :number(5),
    stage: 7,
    day: 21,
    order: [:fox, :elk, :ox],
    train: [
      food_sled(16, behind(:fox)),
      fuel_sled(19, behind(:ox)),
      fuel_sled(27, :parked(2)),
      food_sled(10, :parked(3)),
      fuel_sled(75, :parked(4)),
    ],
  }.app()

  today = way_home_line(edit state)
  expect today.contains("about 1 fuel to spare") and today.contains("and 6 food to spare")
  expect_after_wait(
    edit state,
    [
      "Way home: about 2 fuel short, and 4 food to spare.",
      "If it's calm beyond the forecast: about 2 fuel short.",
    ],
    is_short: true,
  )
  expect player.wait(edit state).contains("The crew can only wait")
}

test "the dialog shows when a wait helps" {
  var state = Crew {
    route: :number(55),
    stage: 10,
    day: 29,
    order: [:elk, :fox, :ox],
    train: [
      food_sled(2, behind(:elk)),
      fuel_sled(16, behind(:fox)),
      fuel_sled(19, behind(:fox)),
      fuel_sled(32, behind(:fox)),
      food_sled(8, behind(:fox)),
    ],
  }.app()

  today = way_home_line(edit state)
  expect today.contains("about 12 fuel to spare") and today.contains("and 2 food to spare")
  expect_after_wait(
    edit state,
    [
      "Way home: about 16 fuel to spare, and 0 food to spare.",
      "If it's calm beyond the forecast: about 16 fuel to spare.",
    ],
    is_short: false,
  )
}

test "the day that tomorrow's forecast adds counts as a storm, though it turns out calm" {
  var state = Crew {
    route: :number(28),
    stage: 7,
    day: 19,
    order: [:elk, :ox, :fox],
    train: [
      fuel_sled(26, behind(:ox)),
      fuel_sled(40, behind(:fox)),
      food_sled(20, behind(:fox)),
      fuel_sled(25, :parked(1)),
      food_sled(10, :parked(3)),
      fuel_sled(41, :parked(4)),
    ],
  }.app()

  expect way_home_line(edit state).contains("about 8 fuel to spare")
  expect_after_wait(
    edit state,
    [
      "Way home: about 3 fuel short, and 8 food to spare.",
      "If it's calm beyond the forecast: about 10 fuel to spare.",
    ],
    is_short: true,
  )
  expect player.wait(edit state).lines()[0].ends_with(" calm") and state.journey.day() == 20
  expect way_home_line(edit state)
    == "← Way home: about 5 fuel to spare (10 spare if calm), and 8 food to spare."
}

test "that day counts as calm for a gambler, though it turns out stormy" {
  var state = Crew {
    route: :number(12),
    stage: 6,
    day: 15,
    order: [:elk, :ox, :fox],
    train: [
      food_sled(28, behind(:ox)),
      fuel_sled(79, behind(:fox)),
      fuel_sled(9, :parked(1)),
      fuel_sled(40, :parked(2)),
      food_sled(10, :parked(4)),
      fuel_sled(17, :parked(5)),
    ],
  }.app()

  expect_after_wait(
    edit state,
    [
      "Way home: about 4 fuel short, and 12 food to spare.",
      "If it's calm beyond the forecast: about 8 fuel to spare.",
    ],
    is_short: true,
  )
  expect player.wait(edit state).lines()[0].ends_with(" STORM") and state.journey.day() == 16
  expect way_home_line(edit state)
    == "← Way home: about 4 fuel short (1 spare if calm), and 12 food to spare."
}

test "on the way south, the dialog gives the fuel from the station and the food margin" {
  var state = Crew {
    route: :number(55),
    stage: 4,
    day: 17,
    order: [:ox, :elk, :fox],
    train: [
      hut,
      fuel_sled(80, behind(:ox)),
      fuel_sled(80, behind(:ox)),
      food_sled(30, behind(:ox)),
      fuel_sled(74, behind(:elk)),
      fuel_sled(80, behind(:elk)),
      fuel_sled(80, behind(:fox)),
      food_sled(22, behind(:fox)),
      fuel_sled(16, :parked(2)),
      fuel_sled(32, :parked(3)),
      food_sled(6, :parked(3)),
    ],
  }.app()

  expect_after_wait(
    edit state,
    ["Way home: about 102 fuel from the station. 0 food to spare."],
    is_short: false,
  )
  _ = player.wait(edit state)
  expect_after_wait(
    edit state,
    ["Way home: about 102 fuel from the station. 2 food short."],
    is_short: true,
  )
}

test "the dialog is the same whatever the day that tomorrow's forecast adds will bring" {
  (stage, pattern) = (each(4..route.last_stage), each("SS....", "S....S"))
  train = [fuel_sled(80), fuel_sled(80), food_sled(30), food_sled(30)]
  var screens = Set<List<List<tui.Run>>>()
  for added in [".", "S"] {
    number = setup.routes_with(25, pattern + added).last() else panic("no route has that weather")
    var state = Crew { route: :number(number), ground: route_1_ground, stage, day: 25, train }.app()
    var rows = type_keys(edit state, "w").runs()
    for edit run in rows[0] { run.text = run.text.replace("Route {number}", "Route") }
    expect state.dialog == :wait
    screens.add(rows)
  }

  expect screens.size == 1
}

// Any camp on any route, with the sleds loaded, hitched and left in depots at random. Many are
// nearly empty, so that a wait runs them dry.
fn random_camp(edit rng: random.Rng) -> Expedition {
  stage = rng.between(1, route.last_stage - 1)
  var train = List<Sled>()
  for sled in Expedition.new(1).sleds[1..] {
    amount = rng.between(0, if rng.below(3) == 0 { 3 } else { sled.amount })
    place = if rng.below(2) == 0 {
      sleds.Place.parked(rng.between(route.coast, route.station))
    } else {
      :hitched(Tractor.all[rng.below(3)], if rng.below(12) == 0 { :second } else { :first })
    }

    train.push(Sled { ..sled, amount, place })
  }

  Crew {
    route: :number(rng.between(1, route.route_count)),
    stage,
    day: rng.between(3, 40),
    order: tractors.all_orders[rng.below(6)],
    train,
  }.journey()
}

test "a wait never leaves less fuel than its dialog showed, and leaves just the food that it showed" {
  set_time_limit(120s)
  var rng = random.new(each(0..4)), as_feared = 0, better = 0
  for _ in 0..2500 {
    var journey = random_camp(edit rng)
    if journey.wait_refusal() is not none { continue }
    shown = outlook.estimate(journey, :after_wait)
    journey.wait()
    real = outlook.estimate(journey)

    expect real.spare_food == shown.spare_food and real.way.fuel <= shown.way.fuel
    if journey.stage() >= route.leg_count {
      (some(before), some(after)) =
        (shown.spare_fuel, real.spare_fuel) else panic("it's homeward bound")
      expect before.cautious <= after.cautious <= after.if_calm <= before.if_calm
    }

    // The forecast's new day is all that the dialog couldn't know.
    if journey.forecast()[5] is :storm {
      expect real.way == shown.way and real.spare_fuel?.cautious == shown.spare_fuel?.cautious
      as_feared += 1
    } else {
      expect real.spare_fuel?.if_calm == shown.spare_fuel?.if_calm
      if real.way.fuel < shown.way.fuel { better += 1 }
    }
  }

  expect as_feared >= 50 and better >= 50
}

test "the dialog is true, and fits, in any camp with any train" {
  set_time_limit(120s)
  var rng = random.new(each(0..4)), dialogs = 0
  for _ in 0..100 {
    var state = app.showing(random_camp(edit rng))
    _ = type_keys(edit state, "w")
    if state.dialog == :wait { dialogs += 1 }
  }

  expect dialogs >= 25
}

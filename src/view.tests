import ./player {
  at_station, down, drive_leg, full_fuel_sled, left, lighten_the_ox, play_leg, press_on, right,
  screen_after, type_keys, up,
}
import ./route
import ./setup {
  Crew, drifted_flat, every_leg, food_sled, fuel_sled, heavy_train, homeward_crew, hut,
  route_1_ground,
}
import ./weather

test "the screen shows the route, the trains and the fuel" {
  screen = screen_after("")
  expect screen.contains("Coast      Camp 1      Camp 2") and screen.contains("km steep")
  expect screen.contains("/⌂⌂\\ [80] [80] [80] [80]")
  expect screen.contains("720 aboard, 0 in depots, 0 delivered, 0 burned")
}

test "the forecast is in words, and moves on with the days" {
  expect screen_after("").contains("Route 1  Day 1: calm, then calm calm calm calm STORM\n")
  expect screen_after("{lighten_the_ox}\ry")
    .contains("Day 5: calm, then STORM STORM STORM calm calm\n")
}

test "all the sleds fit behind one tractor" {
  var state = App.new(1)
  for (row, count) in [(down, 5), (up, 3)] {
    for _ in 0..count {
      _ = type_keys(edit state, "{row}{right}1")
      while state.pick is :sled(_) { _ = type_keys(edit state, left) }
    }
  }

  screen = type_keys(edit state, "{left}t").text()
  expect screen.contains("/⌂⌂\\" + " [80]".repeat(9) + " (30) (30) ┊ (30)")
}

test "a small window takes no moves" {
  var state = App.new(1)
  screen = type_keys(edit state, "3", each((79, 24), (80, 23)))
  expect screen.text().contains("Make the window at least 80 by 24") and state == App.new(1)
}

test "a larger window has the same screen in its middle" {
  var state = App.new(1)
  usual =
    screen_after("").lines().map(row => if row.is_empty() { "" } else { " ".repeat(10) + row })
  larger = type_keys(edit state, "", (100, 30)).text()
  expect larger.trim_end() == "\n\n\n" + usual.join("\n")
}

test "u and l move fuel at the station" {
  var state = at_station()
  sled = full_fuel_sled(state)
  expect press_on(edit state, sled, "l").contains("That sled is full.")
  expect press_on(edit state, sled, "UUuul").contains(" 21 delivered")
  expect press_on(edit state, sled, "LLL").contains(" 0 delivered") and state.notice is none
  expect press_on(edit state, sled, "d").contains(" 80 delivered")
}

test "fuel that's taken back onto a sled that's left at the station is delivered until it's hitched" {
  train = [fuel_sled(79), fuel_sled(0), food_sled(30)]
  var state = Crew { stage: route.leg_count, day: 15, train, in_tank: 187 }.app()
  _ = press_on(edit state, :sled(1), "d")
  screen = type_keys(edit state, "L").text()
  expect screen.contains("d Station    [10]")
  expect screen.contains("79 aboard, 0 in depots, 187 delivered")
  expect type_keys(edit state, "1").text().contains("89 aboard, 0 in depots, 177 delivered")
}

test "the ending comes back after the help, and x goes on from route 999 to route 1" {
  var state = App.new(999)
  ending = type_keys(edit state, player.home_on_route_999())
  expect ending.text().contains("The crew is home.")
  expect type_keys(edit state, "?").text().contains("Press Enter to play.")
  expect type_keys(edit state, "\r").runs() == ending.runs()
  expect type_keys(edit state, "x").text().contains("Route 1  Day 1:") and state == App.new(1)
}

test "a whole game ends with the log and the score" {
  var state = at_station(), screen = ""
  _ = press_on(edit state, full_fuel_sled(state), "UUUUUUUU")
  for _ in 0..route.leg_count { screen = drive_leg(edit state) }
  expect screen.contains("Score: 80 drums delivered")
  expect screen.contains("Camp 1 to Coast  {"{state.journey.log[11].fuel}".pad_start(5)}")
  expect type_keys(edit state, "r").text() == screen_after("")
}

test "the score counts the tank and the sleds left at the station, and no other fuel" {
  var state = at_station(), screen = ""
  _ = press_on(edit state, full_fuel_sled(state), "d")
  expect press_on(edit state, full_fuel_sled(state), "Uuu\r")
    .contains("You deliver 92 drums, for good.")
  _ = type_keys(edit state, "n")
  delivered = state.sleds_in(:parked(route.station))
  for _ in 0..route.leg_count { screen = drive_leg(edit state, leaving: delivered) }
  expect screen.contains("Score: 92 drums delivered") and state.journey.ledger().aboard > 0
}

test "the closing log has each leg's fuel, food and days" {
  var state = App.new(1), screen = ""
  _ = type_keys(edit state, "{lighten_the_ox}\ry")
  while not state.is_over() { screen = drive_leg(edit state) }
  expect screen.contains("Leg               Fuel  Food  Days")
  expect screen.contains("Coast to Camp 1     51     8     4\n")
  expect screen.lines().any(row => row.contains("Camp 1 to Camp 2") and row.contains(" stormy"))
}

test "the player is warned before delivering the fuel for the way home" {
  var state = at_station()
  expect type_keys(edit state, "").text().contains("fuel to spare")
  while state.journey.ledger().aboard > 100 { _ = press_on(edit state, full_fuel_sled(state), "d") }
  asked = type_keys(edit state, "\r").text()
  expect asked.contains("for good.") and asked.count("fuel short") == 3
}

test "from the station on, a gambler's margin is shown beside the cautious one" {
  var state = Crew { ..homeward_crew, route: :with_weather("......") }.app()
  screen = type_keys(edit state, "").text()
  expect screen.contains("about 19 fuel to spare (34 spare if calm), and 6 food to spare.")
  expect press_on(edit state, :sled(0), "UUU").contains("about 10 fuel short (5 spare if calm)")
  expect press_on(edit state, :sled(0), "U\r")
    .contains("If it's calm beyond the forecast: about 5 fuel short.")
  expect not screen_after("").contains("if calm")
}

test "the screen is the same whatever the weather is beyond the forecast" {
  (forecast, keys) = (each("......", "..SS..", "S....S"), each("", "\r", "{right}t", "{right}t\r"))
  var screens = Set<List<List<tui.Run>>>(), futures = Set<weather.Forecast>()
  for number in setup.routes_with(15, forecast).filter(number => number >= 100) {
    var state = Crew { ..homeward_crew, route: :number(number) }.app()
    var rows = type_keys(edit state, keys).runs()
    for edit run in rows[0] { run.text = run.text.replace("Route {number}", "Route") }
    screens.add(rows)
    futures.add(weather.forecast(number, 21))
  }

  expect screens.size == 1 and futures.size > 1
}

test "fuel that's spread over many sleds gets the crew home once the screen says it will" {
  var state = App.new(179), screen = ""
  fuel_sleds: List<sleds.SledId> = [1, 2, 3, 4, 5, 6, 7, 8, 9]
  for _ in 0..route.leg_count {
    _ = drive_leg(edit state, taking: fuel_sleds.filter(id => state.journey.sleds[id].amount == 0))
  }

  // Leave 12 drums on each sled, and then take more back, one at a time, until it's enough.
  _ = press_on(edit state, :tractor(:ox), "3")
  for id in fuel_sleds { _ = press_on(edit state, :sled(id), "3UUUUUUUU") }
  for id in fuel_sleds { screen = press_on(edit state, :sled(id), "Lll") }
  var turn = 0
  while not screen.contains("fuel to spare (") {
    screen = press_on(edit state, :sled(fuel_sleds[turn % fuel_sleds.size]), "l")
    turn += 1
  }

  _ = player.drive(edit state)
  while not state.is_over() { screen = drive_leg(edit state) }
  expect screen.contains("The crew is home.")
}

test "a crew that delivers too much is stranded, and has no score" {
  var state = at_station(), screen = ""
  while state.journey.ledger().aboard > 100 {
    _ = press_on(edit state, full_fuel_sled(state), "U".repeat(8))
  }

  while not state.is_stranded() { screen = player.push_on(edit state) }
  expect screen.contains("Stranded at Camp") and not screen.contains("Score")

  before = copy state
  _ = type_keys(edit state, "3{right}d\ry")
  expect state == before
}

test "a crew that can't feed the station is told so" {
  var state = App.new(1), screen = ""
  _ = drive_leg(edit state, leaving: [6, 7, 8, 9, 11, 12])
  while not state.is_stranded() { screen = player.push_on(edit state) }
  expect screen.contains("Stranded at Camp 5.") and screen.contains("end with 24 crates left")
}

// At Camp 5, with no storm in sight.
const nearly_at_station = Crew {
  route: :with_weather("......"),
  ground: route_1_ground,
  stage: 5,
  day: 11,
  train: [hut, food_sled(10), food_sled(30)],
}

test "a crew that can only leave the station by sharing its fuel between sleds isn't stranded" {
  (empty, fuel, no_food, food) = (0, 1, 3, 4)
  var state = nearly_at_station.with_sleds([fuel_sled(0), fuel_sled(63)]).app()
  _ = drive_leg(edit state, taking: [empty])
  expect [empty, fuel, no_food, food].map(id => Int(state.journey.sleds[id].amount))
    == [0, 16, 0, 12]
  expect state.journey.ledger().aboard == 16 and not state.is_stranded()

  for at, tractor in tractors.heaviest_first {
    _ = press_on(edit state, :tractor(tractor), "{at + 1}")
  }

  _ = press_on(edit state, :sled(no_food), "d")
  _ = press_on(edit state, :sled(fuel), "uuuu2")
  _ = press_on(edit state, :sled(empty), "L3")
  expect press_on(edit state, :sled(food), "2\r").contains("Cost: 16 fuel")
  _ = type_keys(edit state, "y")
  expect state.journey.camp() == 5
}

test "the screen is true all through a journey with depots and second trips" {
  var state = App.new(each(1, 2, 42, 999)), has_laid_depots = false
  while not state.is_over() {
    _ = play_leg(edit state)
    has_laid_depots = has_laid_depots or state.journey.ledger().in_depots > 0
  }

  expect state.journey.is_home() and has_laid_depots
  expect state.journey.log.any(cost => cost.days == 4)
}

const heavy_crew = Crew { ground: every_leg(drifted_flat), stage: 2, day: 9, train: heavy_train() }

test "a second trip runs a calm leg into a storm, and the cost line and the dialog say so" {
  var state = Crew { ..heavy_crew, route: :with_weather("...S") }.app()
  expect type_keys(edit state, "").text().contains("To Camp 3: 45 fuel, 4 food, 2 days")
  screen = press_on(edit state, :sled(1), "t")
  expect screen.contains("To Camp 3 (stormy): 62 fuel, 8 food, 4 days")
    and screen.contains("190/276")
  expect type_keys(edit state, "\r").text().contains("The leg is stormy")
  _ = type_keys(edit state, "n")
  _ = player.drive(edit state)
  expect state.journey.log.last() == plan.Cost { fuel: 62, food: 8, days: 4, is_stormy: true }
}

test "the same second trip is calm if the storm begins a day later" {
  var state = Crew { ..heavy_crew, route: :with_weather("....S") }.app()
  expect press_on(edit state, :sled(1), "t").contains("To Camp 3: 51 fuel, 8 food, 4 days")
}

test "a storm leaves nothing behind" {
  var state = Crew { ..heavy_crew, route: :with_weather("S...") }.app()
  expect type_keys(edit state, "").text().contains("(stormy): 56 fuel, 4 food, 2 days")
  state = Crew { ..heavy_crew, route: :number(state.journey.route.number), day: 10 }.app()
  expect type_keys(edit state, "").text().contains("To Camp 3: 45 fuel, 4 food, 2 days")
}

test "the chart shows the ground in order, and what's in each depot" {
  var state = App.new(1)
  _ = drive_leg(edit state, leaving: [9])
  _ = drive_leg(edit state, leaving: [7, 8, 12])
  _ = press_on(edit state, :sled(11), "d")
  expect type_keys(edit state, "").text().lines()[1..8] == [
    "                                                                            ⌂",
    "                           ▪▪►                           ▁▁▁▂▂▃▃▃▄▄▅▅▆▆▆▇▇██████",
    "~~~~▂▂▂▂▂▂▂▂▂▂▂▂▂▂▂▂▂▂▂▂▂▂▂▂▂▃▃▃▃▃▃▄▄▄▄▄▄▅▅▅▅▅▅▆▆▆▆▆▆▇▇█████████████████████████",
    "  Coast      Camp 1      Camp 2      Camp 3      Camp 4      Camp 5      Station",
    "     40 km flat  70 km flat  50 km hill  90 km hill  60 km steep 80 km steep",
    "      soft ←16    soft ←28   drifted ←18 drifted ←34  deep ←28    hard ←30",
    "  [80]      [160](30)     (30)",
  ]
}

test "the gauge of the heaviest train fits on the screen" {
  var state = App.new(1)
  for id in 0..sleds.sled_count { _ = press_on(edit state, :sled(id), "1t") }
  expect type_keys(edit state, "").text().contains("2nd trip !!!!!!!!!! 1030/588 burns 32")
}

test "the same crew with no sled to share its fuel with is stranded at the station" {
  var state = nearly_at_station.with_sleds([fuel_sled(61)]).app()
  screen = drive_leg(edit state)
  expect screen.contains("Stranded at Station.") and screen.contains("With 16 drums of fuel and 12")
}

test "a crew that's stranded at a depot is told of what's in it" {
  var state = App.new(1)
  for _ in 0..5 { _ = drive_leg(edit state, leaving: [7, 8, 9]) }
  _ = drive_leg(edit state, leaving: [10])
  for id, sled in copy state.journey.sleds {
    if sled.is_hitched() and sled.cargo is :fuel {
      _ = press_on(edit state, :sled(id), "U".repeat(8))
    }
  }

  _ = type_keys(edit state, "LLL")
  var screen = drive_leg(edit state)
  while state.prospect is :must_wait { screen = player.wait(edit state) }
  expect sleds.parked_at(state.journey.sleds, 5, :food) == 10 and state.journey.days_waited == 3
  expect screen.contains("Stranded at Camp 5.") and screen.contains("of fuel and 32 crates")
}

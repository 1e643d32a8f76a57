// Reads a screen of 80 by 24 as a player would, and compares each figure on it with the game.
//
// It has its own words and sums, and calls nothing that draws, so that a slip there can't hide
// here. Of the estimate, it takes only what the way home needs, and works out the margins itself.
import extra/term_ui as ui
import extra/tui { Frame }
import ./app { App }
import ./expedition { Expedition }
import ./outlook
import ./plan { Cost, Plan }
import ./sleds { Cargo, Place, Sled }
import ./tractors { Tractor, Trip }
import ./weather { Sky }
import ./words

const camp_names = ["Coast", "Camp 1", "Camp 2", "Camp 3", "Camp 4", "Camp 5", "Station"]

// The camp that's reached after each number of legs.
const camps_in_turn = [0, 1, 2, 3, 4, 5, 6, 5, 4, 3, 2, 1, 0]

pub fn expect_true_screen(state: App, frame: Frame) {
  journey = state.journey
  screen = rows_of(frame)
  if state.dialog == :departure { return expect_true_departure(journey, screen) }
  if state.dialog == :wait { return expect_true_wait(journey, frame) }
  if state.dialog is not none { return }
  expect screen[0] == title(journey)
  expect_true_chart(journey, frame)
  if state.is_over() { return expect_true_ending(journey, screen) }

  next = journey.plan() else panic("the game isn't over")
  station_food = if journey.stage() == 5 { "and 24 food for the station " } else { "" }
  stormy = if meets_storm(journey, next.cost().days) { " (stormy)" } else { "" }
  expect screen[8].replace("─", "")
    == " To {name_at(journey.stage() + 1)}{stormy}: {cost(next)} {station_food}"
  expect_true_yard(state, next, frame)
  if state.notice is none { expect screen[20].trim().starts_with(status(state, next)) }
  expect screen[21] == ledger(journey)
  expect screen[22] == " ← {way_home(journey, next, shows_gamble: true)}"
  expect screen[23].contains("Enter drive  w wait") and screen[23].ends_with("q quit")
  expect frame.runs()[22].any(run => run.style.color == :red) == screen[22].contains("short")
}

// Works out what a leg took from what's missing afterward, and not from the plan or the log's
// entry.
pub fn expect_charged_as_shown(before: Expedition, shown: Str, after: Expedition) {
  fuel = stock(before, :fuel) + before.in_tank - stock(after, :fuel) - after.in_tank
  handed_over = if after.stage() == 6 { 24 } else { 0 }
  eaten = stock(before, :food) - stock(after, :food) - handed_over
  days = day(after) - day(before)
  expect shown.contains("│ Cost: {fuel} fuel, {eaten} food, {days} days ")
  expect shown.contains("The station takes the hut and 24 crates.") == (handed_over > 0)
  is_stormy = meets_storm(before, days)
  expect shown.contains("The leg is stormy") == is_stormy
  expect after.days_waited == before.days_waited
  expect after.log == before.log + [Cost { fuel, food: eaten, days, is_stormy }]
  if before.stage() == 6 {
    expect shown.contains("You deliver {drums(delivered(after))},")
  }

  if before.stage() > 6 { expect delivered(after) == delivered(before) }
}

// The same for a wait, which is only for a storm that's near, and moves nothing.
pub fn expect_wait_charged_as_shown(before: Expedition, shown: Str, after: Expedition) {
  fuel = stock(before, :fuel) - stock(after, :fuel)
  eaten = stock(before, :food) - stock(after, :food)
  expect shown.contains("│ Cost: {fuel} fuel, {eaten} food, {day(after) - day(before)} day ")
  expect meets_storm(before, 4)
  expect after.log == before.log and after.in_tank == before.in_tank and after.order == before.order
  for id, was in before.sleds {
    expect if was.is_hitched() {
      after.sleds[id].place == was.place
    } else {
      after.sleds[id] == was
    }
  }
}

// Until time passes, things only move about.
pub fn expect_nothing_charged(before: Expedition, after: Expedition) {
  expect after.log == before.log and after.route == before.route and day(after) == day(before)
  expect stock(after, :fuel) + after.in_tank == stock(before, :fuel) + before.in_tank
  expect stock(after, :food) == stock(before, :food)
}

fn expect_true_chart(journey: Expedition, frame: Frame) {
  screen = rows_of(frame)
  stage = journey.stage()
  burns_home = if journey.plan() is some(next) { needs(journey, next, :storm).burns } else { [] }
  for at, leg in journey.route.legs {
    expect columns(screen[5], 4 + 12 * at, 12) == "{leg.km} km {leg.slope.name}"
    is_ahead = stage < 12 - at
    way_back = if is_ahead { " ←{burns_home[at]}" } else { "" }
    expect columns(screen[6], 4 + 12 * at, 12) == "{leg.snow.name}{way_back}"
  }

  for camp, name in camp_names {
    expect columns(screen[4], 12 * camp - 2, 12) == name
    (fuel, food) = (parked(journey, camp, :fuel), parked(journey, camp, :food))
    depot = (if fuel > 0 { "[{fuel}]" } else { "" }) + if food > 0 { "({food})" } else { "" }
    expect columns(screen[7], 12 * camp - 2, 12) == if name == "Station" { "" } else { depot }
  }

  // The convoy is drawn over its camp, and the next leg stands out.
  convoy = if stage < 6 { "▪▪►" } else { "◄▪▪" }
  expect screen[1..4].any(row => columns(row, 12 * camps_in_turn[stage] + 3, 3) == convoy)
  bold = frame.runs()[5].filter(run => run.style.bold).map(run => run.text).join("")
  expect bold
    == if journey.plan() is some(next) { "{next.leg.km} km {next.leg.slope.name}" } else { "" }
}

fn expect_true_yard(state: App, next: Plan, frame: Frame) {
  // Sleds can look alike, so the cursor is checked both by where it is and by what's under it.
  screen = rows_of(frame, masks_cursor: true)
  expect ui.highlighted_text(frame).trim() == match state.pick {
    :tractor(tractor) =>
      "{(next.order.find(tractor) else panic("it's in the convoy")) + 1} {tractor.title}"
    :sled(id) => picture(next.sleds[id])
  }

  for position, tractor in next.order {
    (train, gauges) = (screen[9 + 3 * position], screen[11 + 3 * position])
    name = "{position + 1} {tractor.title}"
    expect columns(train, 0, 7)
      == if state.pick == :tractor(tractor) { "*".repeat(name.size) } else { name }

    (first, second) =
      (pictures(state, :hitched(tractor, :first)), pictures(state, :hitched(tractor, :second)))
    expect columns(train, 13, 67)
      == if second.is_empty() { first } else { "{first} ┊ {second}".trim() }
    expect columns(gauges, 0, 42) == gauge(next, tractor, :first)
    expect columns(gauges, 42, 38)
      == if second.is_empty() { "" } else { "2nd trip {gauge(next, tractor, :second)}" }
  }

  camp = state.journey.camp()
  depot = pictures(state, :parked(camp))
  expect columns(screen[18], 0, 13) == if camp == 6 { "d Station" } else { "d Depot" }
  expect columns(screen[18], 13, 67) == if depot.is_empty() { "nothing left here" } else { depot }
}

fn expect_true_departure(journey: Expedition, screen: [Text]) {
  next = journey.plan() else panic("there's a leg to drive")
  var wanted = List<Text>()
  for trip in Trip.all {
    for tractor in next.order {
      (load, limit) = (next.load(tractor, trip), next.limit(tractor, trip))
      if trip is :second and load == 0 { continue }
      who = tractor.title + if trip is :second { ", 2nd trip" } else { "" }
      wanted.push("{who} pulls {load} of {limit} burns {next.burn(tractor, trip)}")
    }
  }

  wanted.push("Cost: {cost(next)}")
  if meets_storm(journey, next.cost().days) {
    wanted.push("The leg is stormy, and these figures allow for that.")
  }

  if journey.stage() == 5 { wanted.push("The station takes the hut and 24 crates.") }
  if journey.stage() == 6 {
    wanted.push("You deliver {drums(delivered(journey))}, for good.")
  }

  wanted.push(way_home(journey, next, shows_gamble: false))
  if journey.stage() >= 6 { wanted.push(if_calm(journey, next)) }
  wanted.push("y drive escape not yet")

  expect dialog_rows(screen) == wanted
  expect screen.any(row => row.contains("╭ Drive to {name_at(journey.stage() + 1)}? "))
}

// Really waits, and then hides the day that the forecast has gained.
fn expect_true_wait(journey: Expedition, frame: Frame) {
  var waited = copy journey
  waited.wait()
  var at_worst = waited.plan() else panic("it's in a camp"), at_best = copy at_worst
  (at_worst.forecast[5], at_best.forecast[5]) = (:storm, :calm)

  cautious = way_home(waited, at_worst, shows_gamble: false)
  var wanted: List<Text> = [
    "Cost: 3 fuel, 2 food, 1 day",
    "After the wait, by today's forecast:",
    cautious,
  ]
  if journey.stage() >= 6 { wanted.push(if_calm(waited, at_best)) }
  wanted.push("y wait escape not now")

  screen = rows_of(frame)
  expect dialog_rows(screen) == wanted
  expect shortages_in_dialog(frame) == if cautious.contains("short") { cautious } else { "" }

  // Today's forecast and figures are still there to compare with.
  next = journey.plan() else panic("it's in a camp")
  expect screen[0] == title(journey)
  expect screen[22] == " ← {way_home(journey, next, shows_gamble: true)}"
}

// The text that's red and bold between a dialog's borders.
pub fn shortages_in_dialog(frame: Frame) -> Text {
  marked = frame.runs().map(runs => {
    runs
      .filter(run => run.text.contains("│") or (run.style.color == :red and run.style.bold))
      .map(run => run.text)
      .join("")
  })

  dialog_rows(marked).join("")
}

pub fn dialog_rows(screen: [Text]) -> List<Text> {
  shown = screen.filter_map(row => row.split_text("│").get(1).map(inside => squeezed(inside)))
  shown.filter(row => not row.starts_with("─"))
}

// The log is on the left, and the outcome is on the right.
fn expect_true_ending(journey: Expedition, screen: [Text]) {
  var log: List<Text> = ["Leg Fuel Food Days"]
  for stage, leg in journey.log {
    mark = if leg.is_stormy { " stormy" } else { "" }
    log.push("{name_at(stage)} to {name_at(stage + 1)} {leg.fuel} {leg.food} {leg.days}{mark}")
  }

  waits = journey.days_waited
  if waits > 0 { log.push("Waiting {3 * waits} {2 * waits} {waits}") }
  log.grow_to(14, "")
  expect screen[8..22].map(row => squeezed(columns(row.replace("─", " "), 0, 43))) == log
  expect screen[22] == ledger(journey)

  outcome = squeezed(screen[9..22].map(row => columns(row, 43, 37)).join(" "))
  if journey.stage() == 12 {
    score = delivered(journey)
    expect outcome == "The crew is home. Score: {drums(score)} delivered {words.verdict(score)}"
    return
  }

  camp = journey.camp()
  in_tank = if camp == 6 { journey.in_tank } else { 0 }
  fuel = drums(hitched(journey, :fuel) + parked(journey, camp, :fuel) + in_tank)
  food = crates(hitched(journey, :food) + parked(journey, camp, :food))
  expect outcome
    == "Stranded at {camp_names[camp]}. "
      + "With {fuel} of fuel and {food} of food, there's no way to make the next leg. "
      + (if journey.stage() == 5 {
        "It has to end with 24 crates left for the station. "
      } else {
        ""
      })
      + "A plane fetches the crew, and there's no score."
}

fn pictures(state: App, place: Place) -> Text {
  var found = List<Text>()
  for id, sled in state.journey.sleds {
    if sled.place != place { continue }
    found.push(if state.pick == :sled(id) { "****" } else { picture(sled) })
  }

  found.join(" ")
}

fn picture(sled: Sled) -> Text {
  amount = if sled.amount < 10 { " {sled.amount}" } else { "{sled.amount}" }
  match sled.cargo {
    :hut => `/⌂⌂\`
    :fuel => "[{amount}]"
    :food => "({amount})"
  }
}

fn gauge(next: Plan, tractor: Tractor, trip: Trip) -> Text {
  (load, limit) = (next.load(tractor, trip), next.limit(tractor, trip))
  tenths = 10 * load / limit
  bar = if load > limit { "!!!!!!!!!!" } else { "━".repeat(tenths) + "·".repeat(10 - tenths) }
  "{bar} {load}/{limit} burns {next.burn(tractor, trip)}"
}

// How the line under the depot begins.
fn status(state: App, next: Plan) -> Text {
  journey = state.journey
  if state.prospect is :must_wait {
    expect next.refusal() is not none and meets_storm(journey, 4)
    return "There's no way to hitch up for this leg today. The crew can only wait (w)."
  }

  reason = next.refusal() else {
    if journey.stage() == 6 { return "Deliver a sled with d" }
    return "Ready to drive. Pour a drum off a sled with u, or onto it with l (U, L for 10)."
  }

  match reason {
    :overloaded(tractor, :first) => "The {tractor.title} is overloaded."
    :overloaded(tractor, :second) => "The {tractor.title} is overloaded on its second trip."
    :hut_left_behind => "The crew lives in the hut"
    :hut_taken_home => "The hut stays at the station."
    :short_of_fuel(missing) => "The hitched sleds are {drums(missing)} of fuel short."
    :short_of_food(missing) => "The hitched sleds are {crates(missing)} of food short."
  }
}

// What a day really brings, which is what a crew sees out of the window on that day.
fn is_storm_on(journey: Expedition, date: Int) -> Bool {
  weather.forecast(journey.route.number, date)[0] is :storm
}

fn meets_storm(journey: Expedition, days: Int) -> Bool {
  List.filled_by(days, ahead => day(journey) + ahead).any(date => is_storm_on(journey, date))
}

fn title(journey: Expedition) -> Text {
  " SLED TRAINS SOUTH  Route {journey.route.number}  Day {day(journey)}"
    + if journey.stage() == 12 { "" } else { forecast(journey) }
}

fn forecast(journey: Expedition) -> Text {
  days = List.filled_by(6, ahead => {
    if is_storm_on(journey, day(journey) + ahead) { "STORM" } else { "calm" }
  })

  ": {days[0]}, then {days[1..].join(" ")}"
}

fn cost(next: Plan) -> Text {
  price = next.cost()
  "{price.fuel} fuel, {price.food} food, {price.days} days"
}

fn ledger(journey: Expedition) -> Text {
  in_depots = [0, 1, 2, 3, 4, 5].sum(camp => parked(journey, camp, :fuel))
  burned = journey.log.sum(leg => leg.fuel) + 3 * journey.days_waited
  " [Fuel] {hitched(journey, :fuel)} aboard, {in_depots} in depots, {delivered(journey)} delivered, "
    + "{burned} burned  (Food) {hitched(journey, :food)} aboard"
}

fn way_home(journey: Expedition, next: Plan, shows_gamble: Bool) -> Text {
  food = margin(spare_food(journey, next), "food")
  if journey.stage() < 6 {
    return "Way home: about {needs(journey, next, :storm).fuel} fuel from the station. {food}."
  }

  (fuel, at_best) = (spare_fuel(journey, next, :storm), spare_fuel(journey, next, :calm))
  expect at_best >= fuel
  aside = " ({at_best.abs()} {if at_best < 0 { "short" } else { "spare" }} if calm)"
  "Way home: about {margin(fuel, "fuel")}{if shows_gamble { aside } else { "" }}, and {food}."
}

fn if_calm(journey: Expedition, next: Plan) -> Text {
  "If it's calm beyond the forecast: about {margin(spare_fuel(journey, next, :calm), "fuel")}."
}

fn spare_fuel(journey: Expedition, next: Plan, unseen: Sky) -> Int {
  hitched(journey, :fuel) - needs(journey, next, unseen).fuel
}

fn spare_food(journey: Expedition, next: Plan) -> Int {
  going_south = if journey.stage() < 6 { 4 * (6 - journey.stage()) + 24 } else { 0 }
  second_trip = if journey.sleds.any(sled => sled.place is :hitched(_, :second)) { 4 } else { 0 }
  hitched(journey, :food) - going_south - second_trip - needs(journey, next, :storm).food
}

// `next` is the journey's own plan, except that after a wait its forecast's new day is hidden.
fn needs(journey: Expedition, next: Plan, unseen: Sky) -> outlook.WayHome {
  outlook.Scenario { ground: journey.route, stage: journey.stage(), next, unseen }.way_home()
}

fn margin(spare: Int, what: Str) -> Text {
  "{spare.abs()} {what} {if spare < 0 { "short" } else { "to spare" }}"
}

fn drums(count: Int) -> Text {
  if count == 1 { "1 drum" } else { "{count} drums" }
}

fn crates(count: Int) -> Text {
  if count == 1 { "1 crate" } else { "{count} crates" }
}

fn name_at(stage: Int) -> Str { camp_names[camps_in_turn[stage]] }

fn day(journey: Expedition) -> Int { 1 + journey.log.sum(leg => leg.days) + journey.days_waited }

fn stock(journey: Expedition, cargo: Cargo) -> Int {
  journey.sleds.filter(sled => sled.cargo == cargo).sum(sled => sled.amount)
}

fn hitched(journey: Expedition, cargo: Cargo) -> Int {
  journey.sleds
    .filter(sled => sled.cargo == cargo and sled.place is :hitched(_, _))
    .sum(sled => sled.amount)
}

fn parked(journey: Expedition, camp: Int, cargo: Cargo) -> Int {
  journey.sleds
    .filter(sled => sled.cargo == cargo and sled.place == :parked(camp))
    .sum(sled => sled.amount)
}

fn delivered(journey: Expedition) -> Int { journey.in_tank + parked(journey, 6, :fuel) }

// With `masks_cursor`, whatever is highlighted reads as stars.
fn rows_of(frame: Frame, masks_cursor: Bool = false) -> List<Text> {
  frame.runs().map(runs => {
    var row = ""
    for run in runs {
      row.add(
        if masks_cursor and run.style.reverse {
          "*".repeat(run.text.char_count())
        } else {
          run.text
        }
      )
    }

    "{row.trim_end()}"
  })
}

// The text in some columns of a row, without the spaces around it.
fn columns(row: Str, from: Int, count: Int) -> Text {
  var text = ""
  for at, char in row.char_list() {
    if from <= at < from + count { text.push_char(char) }
  }

  "{text.trim()}"
}

fn squeezed(text: Str) -> Text { text.words().list().join(" ") }

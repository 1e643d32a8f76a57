// Pouring fuel between sleds.
import random
import ../app { App, Pick }
import ../audit
import ../player { press_on, type_keys }
import ../route { Leg, Stage }
import ../setup { Crew, behind, drifted_flat, every_leg, food_sled, fuel_sled, hut }
import ../sleds { Place, Sled, SledId }

const no_room = "No other hitched sled has room for fuel."
const no_fuel = "No other hitched sled has fuel."

// With no storm in sight, and with food, and the hut if it's needed, after these sleds.
fn provisioned(stage: Stage, train: List<Sled>) -> App {
  var crew = Crew {
    route: :with_weather("...."),
    ground: every_leg(drifted_flat),
    stage,
    day: 9,
    train,
  }

  crew.train.extend([food_sled(30, behind(:elk)), food_sled(30)])
  if stage < route.leg_count { crew.train.push(hut) }
  crew.app()
}

fn drums(state: App, count: Size) -> List<Int> {
  state.journey.sleds[..count].map(sled => Int(sled.amount))
}

fn expect_refused(edit state: App, id: SledId, key: Str, reason: Str) {
  before = copy state.journey
  expect press_on(edit state, :sled(id), key).contains(reason) and state.journey == before
}

test "nothing can be poured at the coast, where every sled is full" {
  var state = App.new(42)
  for id in 1..=9 {
    expect_refused(edit state, id, "U", no_room)
    expect_refused(edit state, id, "L", "That sled is full.")
  }
}

test "a depot is poured down to size, and topped up again where it stands" {
  var state = App.new(42)
  var screen = player.drive(edit state)
  expect screen.contains("/⌂⌂\\ [ 8]") and screen.contains("113 fuel")

  foxs_first = Pick.sled(8)
  screen = press_on(edit state, foxs_first, "UU")
  expect screen.contains("/⌂⌂\\ [28]") and screen.contains("[60] [80] (30)")
  expect screen.contains(" 408/") and screen.contains(" 200/") and screen.contains("114 fuel")
  expect screen.contains("Day 3:")
  expect screen.contains("648 aboard, 0 in depots, 0 delivered, 72 burned")

  screen = type_keys(edit state, "d").text()
  expect screen.contains("588 aboard, 60 in depots") and screen.lines()[7].trim() == "[60]"

  screen = type_keys(edit state, "Ll").text()
  expect screen.contains("d Depot      [71]") and screen.contains("/⌂⌂\\ [17]")
  expect screen.contains("577 aboard, 71 in depots, 0 delivered")
  expect screen.lines()[7].trim() == "[71]"
}

test "the fullest sled with room is filled first, and the depot takes nothing" {
  hitched = [25, 76, 40, 0, 80].map(amount => fuel_sled(amount))
  var state = provisioned(2, hitched + [fuel_sled(10, :parked(2))])
  _ = press_on(edit state, :sled(0), "U")
  expect drums(state, 6) == [15, 80, 46, 0, 80, 10]
  _ = type_keys(edit state, "UU")
  expect drums(state, 6) == [0, 80, 61, 0, 80, 10] and state.notice is none
  expect_refused(edit state, 0, "U", "That sled is empty.")
}

test "the emptiest sled with fuel is drained first, on either trip" {
  (picked, left) = each((50, [60, 0, 0, 13]), (75, [80, 0, 0, 18]))
  relayed = Place.hitched(:fox, :second)
  var state =
    provisioned(2, [fuel_sled(picked), fuel_sled(0), fuel_sled(3), fuel_sled(20, relayed)])
  expect press_on(edit state, :sled(0), "L").contains("┊ [{left[3]}]")
  expect drums(state, 4) == left and state.notice is none
}

test "a sled in the depot only gives or takes fuel if it's the one that's picked" {
  var state = provisioned(11, [fuel_sled(50), fuel_sled(40, :parked(1))])
  expect_refused(edit state, 0, "u", no_room)
  expect_refused(edit state, 0, "l", no_fuel)
  expect press_on(edit state, :sled(1), "U").contains("d Depot      [30]")
  expect drums(state, 2) == [60, 30]
}

test "of equal sleds, it's the one that a leg draws from first, wherever they're hitched" {
  start = provisioned(8, [fuel_sled(40), fuel_sled(40, :hitched(:ox, :first)), fuel_sled(60)])
  var (poured_off, poured_on, driven) = (copy start, copy start, copy start)
  _ = press_on(edit poured_off, :sled(2), "u")
  _ = press_on(edit poured_on, :sled(2), "l")
  _ = player.drive(edit driven)
  expect drums(poured_off, 3) == [41, 40, 59] and drums(poured_on, 3) == [39, 40, 61]
  expect drums(driven, 3)[0] < 40 and drums(driven, 3)[1] == 40
}

test "pouring can overload a tractor, and mend that again" {
  var state = provisioned(2, [
    fuel_sled(80, :hitched(:ox, :first)),
    fuel_sled(40, :hitched(:elk, :first)),
    fuel_sled(80),
    fuel_sled(80),
    fuel_sled(60),
  ])
  expect type_keys(edit state, "").text().contains(" 290/297")
  screen = press_on(edit state, :sled(4), "L\r")
  expect drums(state, 5) == [80, 30, 80, 80, 70] and state.dialog is none
  expect screen.contains("The Fox is overloaded.") and screen.contains(" 300/297")
  _ = type_keys(edit state, "uuu")
  expect drums(state, 5) == [80, 33, 80, 80, 67]
  _ = player.drive(edit state)
  expect state.journey.camp() == 3
}

test "at the station the keys use the tank, and no other sled" {
  var state = provisioned(route.leg_count, [fuel_sled(80), fuel_sled(20)])
  expect press_on(edit state, :sled(0), "U").contains(" 10 delivered")
  expect drums(state, 2) == [70, 20]
  _ = press_on(edit state, :sled(1), "L")
  expect drums(state, 2) == [70, 30]
  expect_refused(edit state, 1, "L", "The station's tank is empty.")
}

test "only a fuel sled can be poured, in any camp" {
  var state = provisioned(each(1..route.last_stage), [fuel_sled(40), food_sled(10), hut])
  key = each("u", "U", "l", "L")
  expect type_keys(edit state, key).text().contains("Pick a sled first")
  for id in 1..=2 {
    expect_refused(edit state, id, key, "That isn't a fuel sled.")
  }
}

test "nothing is poured while a leg's cost or a wait's is being shown" {
  train = [fuel_sled(60), fuel_sled(60, :hitched(:elk, :first)), food_sled(30), hut]
  var state = Crew { route: :with_weather("S"), stage: 2, day: 9, train }.app()
  _ = press_on(edit state, :sled(0), each("\r", "w"))
  before = copy state
  _ = type_keys(edit state, each("u", "U", "l", "L"))
  expect state == before and state.dialog is not none
}

// The rule a sled at a time, where the game goes a drum at a time.
fn poured_slowly(before: [Sled], picked: SledId, key: Str) -> List<Sled> {
  var after = copy before, left = if key == "U" or key == "L" { 10 } else { 1 }
  is_off = key == "u" or key == "U"
  others = List
    .filled_by(before.size, id => id)
    .filter(id => id != picked and before[id].cargo is :fuel and before[id].is_hitched())
    .sorted_by(id => (if is_off { -before[id].amount } else { Int(before[id].amount) }, id))
  for other in others {
    (from, to) = if is_off { (Int(picked), other) } else { (other, Int(picked)) }
    moved = min(left, min(Int(after[from].amount), 80 - after[to].amount))
    after[from].amount -= moved
    after[to].amount += moved
    left -= moved
  }

  after
}

test "the keys pour as the rule says, with ties and with sleds in this depot and others" {
  var rng = random.new(each(0..40))
  stage = each(1, 5, 7, 11)
  here = Place.parked(route.camp_at(stage))
  places = [here, :parked(3), :hitched(:ox, :first), :hitched(:ox, :second), :hitched(:elk, :first)]
  amounts = [0, 1, 4, 40, 76, 79, 80]
  var train: List<Sled> = [fuel_sled(80, here), fuel_sled(40)]
  for _ in 0..rng.below(8) {
    train.push(fuel_sled(amounts[rng.below(amounts.size)], places[rng.below(places.size)]))
  }

  var state = provisioned(stage, train)
  for _ in 0..12 {
    (id, key) = (rng.below(train.size), ["u", "U", "l", "L"][rng.below(4)])
    before = copy state.journey
    if not before.sleds[id].is_at(before.camp()) { continue }
    _ = press_on(edit state, :sled(id), key)
    expect state.journey.sleds == poured_slowly(before.sleds, id, key)
    expect (state.notice is none) == (state.journey != before)
    audit.expect_nothing_charged(before, state.journey)
  }
}

// At Camp 1 on the way home, with 80 km of hard ice to go downhill, and no storm to wait out.
const last_leg_downhill = Crew {
  route: :with_weather("...."),
  ground: every_leg(Leg { km: 80, snow: :hard, slope: :steep }),
  stage: 11,
  day: 27,
  train: [food_sled(12, behind(:elk))],
}

test "a crew that can only go on by pouring its dregs together isn't stranded" {
  var state = last_leg_downhill.with_sleds(List.filled(9, fuel_sled(2))).app()
  expect state.prospect is :free
  _ = press_on(edit state, :sled(0), "LL")
  expect player.drive_leg(edit state).contains("The crew is home.")
}

test "nor is one that has to share its fuel with an empty sled in the depot" {
  expect last_leg_downhill.with_sleds([fuel_sled(16)]).app().is_stranded()
  expect last_leg_downhill.with_sleds([fuel_sled(16), fuel_sled(0, :parked(2))]).app().is_stranded()

  var state = last_leg_downhill.with_sleds([
    fuel_sled(16, :hitched(:elk, :first)),
    fuel_sled(0, :parked(1)),
  ]).app()
  expect state.prospect is :free
  _ = press_on(edit state, :sled(1), "llll3")
  expect player.drive(edit state).contains("The crew is home.")
}

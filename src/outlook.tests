import random
import ./setup { Crew, fuel_sled, homeward_crew, route_1_ground }
import ./pilot

fn drive_all(edit journey: Expedition) {
  expect pilot.hitch_up(edit journey, pilot.useful_sleds(journey))
  journey.drive()
}

test "with no depots, all of the way home has to be carried from the station" {
  way = estimate(Expedition.new(1)).way
  expect way.burns.size == 6 and way.fuel == way.burns.sum() and way.food == 24
}

test "a depot only helps with the legs that come after it" {
  var journey = Expedition.new(1)
  bare = estimate(journey).way
  journey.park(1)
  expect estimate(journey).way == bare

  journey.hitch(1, :ox)
  drive_all(edit journey)
  journey.park(9)
  journey.park(12)
  way = estimate(journey).way
  expect way.fuel == way.burns[1..].sum() and way.food == 20

  // What waits in the depot isn't hauled, so the legs before it burn less too.
  expect way.burns[1..].sum() < bare.burns[1..].sum()
}

test "the spare food allows for the station, the way home and this leg's second trip" {
  var journey = Expedition.new(1)
  expect estimate(journey).spare_fuel is none and estimate(journey).spare_food == 90 - 24 - 24 - 24
  journey.hitch(1, :ox, :second)
  expect estimate(journey).spare_food == 14 and not estimate(journey).is_short()
  journey.park(12)
  expect estimate(journey).spare_food == -16 and estimate(journey).is_short()
}

test "the spare fuel is what's left after this leg as it's hitched, and the later ones at best" {
  var journey = Expedition.new(1)
  for _ in 0..each(6, 8, 11) { drive_all(edit journey) }
  for tractor in Tractor.all {
    journey.move_tractor(tractor, 0)
    this_leg = (journey.plan() else panic("it isn't home")).cost().fuel
    later_legs = estimate(journey).way.burns[..journey.camp() - 1].sum()
    expect estimate(journey).spare_fuel?.cautious == journey.ledger().aboard - this_leg - later_legs
  }
}

// An S for each leg home that's counted as stormy, and a dot for each calm one, in driving order.
fn counted_skies(journey: Expedition, unseen: Sky) -> Text {
  next = journey.plan() else panic("it's home")
  burns = suppose(journey, :today, unseen).way_home().burns
  var skies = List<Text>()
  for camp, burn in burns {
    (leg, food) = (journey.route.legs[camp].reversed(), 4 * (camp + 1))
    fuel_sleds = fuel_sleds_passed(journey.sleds, burns.size, camp)
    (calm, stormy) = if leg == next.leg {
      (
        Plan { ..next, forecast: weather.all_calm }.cost().fuel,
        Plan { ..next, forecast: [:storm; 6] }.cost().fuel,
      )
    } else {
      (
        later_burn(leg, :calm, burns[..camp].sum(), fuel_sleds, food),
        later_burn(leg, :storm, burns[..camp].sum(), fuel_sleds, food),
      )
    }

    expect calm < stormy and (burn == calm or burn == stormy)
    skies.push(if burn == stormy { "S" } else { "." })
  }

  skies.reversed().join("")
}

test "a leg counts as stormy unless the forecast shows all of its days calm" {
  var journey =
    Crew { ..homeward_crew, route: :with_weather(each("......S", "........")) }.journey()
  expect counted_skies(journey, :storm) == "...SSS" and counted_skies(journey, :calm) == "......"
  journey.hitch(0, :fox, :second)
  expect counted_skies(journey, :storm) == "..SSSS" and counted_skies(journey, :calm) == "......"
}

test "a storm in the forecast counts against the leg on its day, even for a gambler" {
  var journey = Crew { ..homeward_crew, route: :with_weather("....S.") }.journey()
  expect counted_skies(journey, :storm) == "..SSSS" and counted_skies(journey, :calm) == "..S..."
  journey.hitch(0, :fox, :second)
  expect counted_skies(journey, :storm) == ".SSSSS" and counted_skies(journey, :calm) == ".S...."
}

test "on the way south, the legs still to drive push the way home out of the forecast" {
  (stage, trip, skies) = each(
    (5, tractors.Trip.first, "..SSSS"),
    (5, :second, ".SSSSS"),
    (4, :first, ".SSSSS"),
    (4, :second, "SSSSSS"),
    (3, :first, "SSSSSS"),
  )
  crew = Crew { route: :with_weather("........"), ground: route_1_ground, stage, day: 11 }
  journey = crew.with_sleds([fuel_sled(80, :hitched(:ox, trip))]).journey()
  expect counted_skies(journey, :storm) == skies
}

test "with no storm in sight, a gambler's margin is what six calm legs would leave" {
  journey = Crew { ..homeward_crew, route: :with_weather("......") }.journey()
  expect estimate(journey).spare_fuel?.if_calm == 34
}

// Returns the score.
fn play(number: route.RouteNumber, lays_depots: Bool) -> Int {
  var journey = Expedition.new(number)
  while not journey.is_home() {
    if not pilot.play_leg(edit journey, lays_depots) {
      panic("the pilot is stuck on route {number}, at stage {journey.stage()}")
    }
  }

  journey.ledger().delivered
}

test "every route can be won by trusting the outlook, and depots pay" {
  set_time_limit(120s)
  var gain_from_depots = 0, in_sound_range = 0
  for number in 1..=route.route_count {
    (plain, with_depots) = (play(number, false), play(number, true))
    expect plain >= 90 and with_depots >= plain
    gain_from_depots += with_depots - plain
    if 140 <= with_depots <= 200 { in_sound_range += 1 }
  }

  expect gain_from_depots >= 20 * route.route_count
  expect in_sound_range >= 900  // README.md gives this range.
}

// Pours a few drums or many off one of the hitched sleds, or onto it.
fn pour_at_random(edit journey: Expedition, edit rng: random.Rng) {
  (id, is_off) = (rng.below(sleds.sled_count), rng.below(3) > 0)
  if not journey.sleds[id].is_hitched() { return }
  for _ in 0..rng.below(Cargo.fuel.capacity) {
    {
      if is_off { journey.pour_off(id) } else { journey.pour_onto(id) }
    } catch _ {
      return
    }
  }
}

// Drives south, pouring and leaving depots at random. Returns false if that loses the game on the
// way.
fn wander_south(edit journey: Expedition, edit rng: random.Rng, pours_per_camp: Size) -> Bool {
  keeps_empties = rng.below(4) > 0
  one_in = 1 + rng.below(20)
  while journey.stage() < route.leg_count {
    for _ in 0..pours_per_camp { pour_at_random(edit journey, edit rng) }
    var wanted = List<sleds.SledId>()
    for id, sled in copy journey.sleds {
      if not sled.is_hitched() { continue }
      if sled.amount == 0 and not (keeps_empties and sled.cargo is :fuel) { continue }
      is_opened = 0 < sled.amount < sled.cargo.capacity
      is_left = sled.cargo is not :hut and rng.below(if is_opened { one_in } else { 30 }) == 0
      if not is_left { wanted.push(id) }
    }

    if not pilot.hitch_up(edit journey, wanted) { return false }
    journey.drive()
  }

  true
}

// Delivers all of the fuel, and then takes drums back, onto any of the sleds, until the outlook is
// content. Returns false if it never is.
fn take_just_enough(edit journey: Expedition, edit rng: random.Rng) -> Bool {
  var fuel_sleds = List<sleds.SledId>()
  journey.move_tractor(:ox, 2)
  for id, sled in copy journey.sleds {
    if not sled.is_hitched() { continue }
    journey.hitch(id, :ox)
    if sled.cargo is :fuel { fuel_sleds.push(id) }
    while journey.sleds[id].holds(:fuel) > 0 { journey.deliver_drum(id) }
  }

  if rng.below(2) == 0 { fuel_sleds.truncate(1 + rng.below(9)) }
  loop {
    next = journey.plan() else panic("it's at the station")
    if next.refusal() is none and not estimate(journey).is_short() { return true }
    fuel_sleds.retain(id => journey.sleds[id].amount < Cargo.fuel.capacity)
    if journey.in_tank == 0 { return false }
    journey.take_back_drum(rng.choice(fuel_sleds) else return false)
  }
}

// Leaves the station and drives home. If there's a `stormy_route`, whose day 30 has a storm, each
// leg that runs past the station's forecast borrows that day's weather.
fn expect_to_get_home(take journey: Expedition, stormy_route: route.RouteNumber?) {
  (number, last_seen) = (journey.route.number, journey.day() + 5)
  var is_past_forecast = false
  journey.drive()
  while not journey.is_home() {
    is_past_forecast = is_past_forecast or journey.day() + 1 > last_seen
    if is_past_forecast and stormy_route is some(other) {
      journey = Crew {
        route: :number(other),
        ground: journey.route.legs,
        stage: journey.stage(),
        day: 30,
        train: journey.sleds,
        in_tank: journey.in_tank,
      }.journey()
    }

    if not pilot.play_leg(edit journey, lays_depots: false) {
      panic("the crew is stuck on route {number}, at stage {journey.stage()}")
    }
  }
}

test "a crew that's told that it has enough gets home, wherever its fuel is and whatever the weather" {
  set_time_limit(120s)
  var rng = random.new(each(0, 1, 2, 16)), journeys = 0
  pours_per_camp = each(0, 4)
  stormy_route = setup.routes_with(30, "S")[0]
  for number in 1..=route.route_count {
    var journey = Expedition.new(number)
    if not wander_south(edit journey, edit rng, pours_per_camp) { continue }
    if not take_just_enough(edit journey, edit rng) { continue }

    expect_to_get_home(journey, none)
    expect_to_get_home(journey, stormy_route)
    journeys += 1
  }

  expect journeys >= 400
}

test "a wait never leaves less fuel than its dialog showed, and leaves just the food that it showed" {
  set_time_limit(120s)
  var rng = random.new(each(0..4)), as_feared = 0, better = 0
  for _ in 0..2500 {
    var journey = setup.random_camp(edit rng)
    if journey.wait_refusal() is not none { continue }
    shown = estimate(journey, :after_wait)
    journey.wait()
    real = estimate(journey)

    expect real.spare_food == shown.spare_food and real.way.fuel <= shown.way.fuel
    if journey.stage() >= route.leg_count {
      (some(before), some(after)) =
        (shown.spare_fuel, real.spare_fuel) else panic("it's homeward bound")
      expect before.cautious <= after.cautious <= after.if_calm <= before.if_calm
    }

    // The forecast's new day is all that the dialog couldn't know.
    if journey.forecast()[5] is :storm {
      expect real.way == shown.way and real.spare_fuel?.cautious == shown.spare_fuel?.cautious
      as_feared += 1
    } else {
      expect real.spare_fuel?.if_calm == shown.spare_fuel?.if_calm
      if real.way.fuel < shown.way.fuel { better += 1 }
    }
  }

  expect as_feared >= 50 and better >= 50
}

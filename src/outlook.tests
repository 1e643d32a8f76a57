import ./pilot

fn spare_now(journey: Expedition) -> Spare {
  spare(journey, journey.plan() else panic("it's home"))
}

fn drive_all(edit journey: Expedition) {
  expect pilot.hitch_up(edit journey, pilot.useful_sleds(journey))
  journey.drive()
}

test "with no depots, all of the way home has to be carried from the station" {
  way = way_home(Expedition.new(1))
  expect way.burns.size == 6 and way.fuel == way.burns.sum() and way.food == 24
}

test "a depot only helps with the legs that come after it" {
  var journey = Expedition.new(1)
  bare = way_home(journey)
  journey.park(1)
  expect way_home(journey) == bare

  journey.hitch(1, :ox)
  drive_all(edit journey)
  journey.park(9)
  journey.park(12)
  way = way_home(journey)
  expect way.fuel == way.burns[1..].sum() and way.food == 20

  // What waits in the depot isn't hauled, so the legs before it burn less too.
  expect way.burns[1..].sum() < bare.burns[1..].sum()
}

test "the spare food allows for the station, the way home and this leg's second trip" {
  var journey = Expedition.new(1)
  expect spare_now(journey) == Spare { fuel: none, food: 90 - 24 - 24 - 24 }
  journey.hitch(1, :ox, :second)
  expect spare_now(journey).food == 14 and not spare_now(journey).is_short()
  journey.park(12)
  expect spare_now(journey).food == -16 and spare_now(journey).is_short()
}

test "the spare fuel is what's left after this leg as it's hitched, and the later ones at best" {
  var journey = Expedition.new(1)
  for _ in 0..each(6, 8, 11) { drive_all(edit journey) }
  for tractor in Tractor.all {
    journey.move_tractor(tractor, 0)
    this_leg = (journey.plan() else panic("it isn't home")).cost().fuel
    later_legs = way_home(journey).burns[..journey.camp() - 1].sum()
    expect spare_now(journey).fuel == journey.ledger().aboard - this_leg - later_legs
  }
}

// Returns the score.
fn play(number: route.RouteNumber, lays_depots: Bool) -> Int {
  var journey = Expedition.new(number)
  while not journey.is_home() {
    if not pilot.play_leg(edit journey, lays_depots) {
      panic("the pilot is stuck on route {number}, at stage {journey.stage()}")
    }
  }

  journey.ledger().delivered
}

test "every route can be won by trusting the outlook, and depots pay" {
  set_time_limit(120s)
  var gain_from_depots = 0
  for number in 1..=route.route_count {
    (plain, with_depots) = (play(number, false), play(number, true))
    expect plain >= 140 and with_depots >= plain
    gain_from_depots += with_depots - plain
  }

  expect gain_from_depots >= 20 * route.route_count
}

import ./setup { Crew, food_sled, fuel_sled, storm_in }
import ./route { Leg }
import ./weather { Forecast }
import ./sleds { Place, Sled }

type Drums = Int where 0 <= it <= 80
type Crates = Int where 0 <= it <= 30

const here: Camp = 3

fn plan_with(leg: Leg, fuel: [Drums], food: Crates, handover: Size = 0) -> Plan {
  var train: List<Sled> = [Sled.full(:hut, :parked(here)), food_sled(food, :parked(here))]
  for amount in fuel { train.push(fuel_sled(amount, :parked(here))) }

  Plan { leg, order: tractors.heaviest_first, sleds: train, handover }
}

// Tries every place for every sled, with no shortcuts.
fn can_hitch_slowly(next: Plan) -> Bool {
  var places: List<Place> = [:parked(here)]
  for tractor in Tractor.all {
    for trip in Trip.all { places.push(:hitched(tractor, trip)) }
  }

  var trial = copy next
  for order in tractors.all_orders {
    trial.order = order
    for choice in 0..places.size.pow(next.sleds.size) {
      for id in 0..next.sleds.size {
        trial.sleds[id].place = places[choice / places.size.pow(id) % places.size]
      }

      if trial.refusal() is none { return true }
    }
  }

  false
}

// The same for every way of pouring between the fuel sleds of `plan_with`, if it has two.
fn can_leave_slowly(next: Plan) -> Bool {
  [_, _, one, other] = next.sleds else return can_hitch_slowly(next)
  drums = one.amount + other.amount
  var poured = copy next
  for lighter in max(drums - 80, 0)..=drums / 2 {
    (poured.sleds[2].amount, poured.sleds[3].amount) = (lighter, drums - lighter)
    if can_hitch_slowly(poured) { return true }
  }

  false
}

test "the search and a full enumeration agree on the last drum that's needed" {
  set_time_limit(120s)
  other_sled: Drums = each(0, 1, 9)
  for ground in route.Route.new(each(1, 2)).legs {
    for leg in [ground, ground.reversed()] {
      var fuel = 0
      while not can_leave(plan_with(leg, [other_sled, fuel], 8), here) { fuel += 1 }
      expect can_leave_slowly(plan_with(leg, [other_sled, fuel], 8))
      expect fuel == 0 or not can_leave_slowly(plan_with(leg, [other_sled, fuel - 1], 8))
    }
  }
}

test "the search and a full enumeration agree on any leg" (
  leg: Leg,
  fuel: Drums,
  food: Crates,
  is_last_leg: Bool,
  forecast: Forecast,
) {
  next = Plan { ..plan_with(leg, [fuel], food, if is_last_leg { 24 } else { 0 }), forecast }
  expect can_leave(next, here) == can_leave_slowly(next)
}

test "the search and a full enumeration agree on the last drum in a storm, or with one coming" {
  set_time_limit(120s)
  forecast = storm_in(each(0, 2))
  for ground in route.Route.new(1).legs {
    for leg in [ground, ground.reversed()] {
      var next = Plan { ..plan_with(leg, [9, 0], 8), forecast }
      while not can_leave(next, here) { next.sleds[3].amount += 1 }
      expect can_leave_slowly(next)
      next.sleds[3].amount -= 1
      expect not can_leave_slowly(next)
    }
  }
}

// Makes the moves that a crew would, to wait on all that it can reach.
fn can_wait_by_moves(take journey: Expedition) -> Bool {
  for id, sled in copy journey.sleds {
    if not sled.is_at(journey.camp()) { continue }
    journey.hitch(id, :ox)
    for _ in 0..3 {
      {
        if journey.is_at_station() { journey.take_back_drum(id) } else { journey.pour_onto(id) }
      } catch _ {}
    }
  }

  journey.wait() catch _ { return false }
  true
}

test "a crew that can't drive is stranded just if no moves let it wait" {
  (stage, pattern) = (each(3, 6, 9), each("S", "...S", "....S"))
  depot = Place.parked(each(route.camp_at(stage), 2))
  for (hitched, left, in_tank) in [
    (3, 0, 0),
    (2, 0, 0),
    (1, 2, 0),
    (0, 0, 3),
    (0, 1, 1),
    (1, 1, 1),
  ] {
    for (crates, crates_left) in [(2, 0), (1, 0), (1, 1)] {
      train = [
        fuel_sled(hitched),
        fuel_sled(left, depot),
        food_sled(crates),
        food_sled(crates_left, depot),
      ]
      journey = Crew { route: :with_weather(pattern), stage, day: 15, train, in_tank }.journey()
      expect prospect(journey) == if can_wait_by_moves(journey) { :must_wait } else { :stranded }
    }
  }
}

test "a depot in another camp is no help" {
  var next = plan_with(Leg { km: 50, snow: :hard, slope: :flat }, [80], 30)
  expect can_leave(next, here)
  next.sleds[2].place = :parked(2)
  expect not can_leave(next, here)
}

test "a few drums on each of many sleds are searched in good time" {
  leg = Leg { km: 90, snow: :deep, slope: :flat, heading: :home }
  var answers = List<Bool>()
  for drums in 3..=6 {
    var next = plan_with(leg, List.filled(7, drums), 4)
    for _ in 0..2 {
      next.sleds.push(Sled { cargo: :food, amount: 2, place: :parked(here) })
    }

    answers.push(can_leave(next, here))
  }

  // With 5 on each there are 35 drums. Hauling all the sleds burns 36, so they have to be poured.
  expect answers == [false, false, true, true]
}

// This is the search's worst case: a long climb with the hut and every food sled, and a drum too
// few.
test "the ways of pouring are searched in good time" {
  set_time_limit(120s)
  var next = plan_with(Leg { km: 90, snow: :hard, slope: :steep }, List.filled(9, 0), 12, 24)
  for _ in 0..2 {
    next.sleds.push(Sled { cargo: :food, amount: 10, place: :parked(here) })
  }

  next.sleds[2].amount = 49
  expect not can_leave(next, here)
  next.sleds[3].amount = 1
  expect can_leave(next, here)
}

test "fuel that's too heavy to haul can only be left in a tank or on another sled" {
  // Each tractor has room for a sled with at most 70 drums, and there's no food for a second trip.
  var next = plan_with(Leg { km: 40, snow: :hard, slope: :flat }, [], 4)
  for edit sled in next.sleds { sled.place = :hitched(:ox, :first) }
  for tractor in Tractor.all {
    while next.limit(tractor, :first) - next.load(tractor, :first) > 80 {
      next.sleds.push(food_sled(0, :hitched(tractor, :first)))
    }
  }

  (pool, can_go) = each(
    (Pool { drums: 80, empty_sleds: 1, has_tank: false }, false),
    (Pool { drums: 70, empty_sleds: 1, has_tank: false }, true),
    (Pool { drums: 80, empty_sleds: 1, has_tank: true }, true),
    (Pool { drums: 150, empty_sleds: 2, has_tank: false }, true),
    (Pool { drums: 160, empty_sleds: 2, has_tank: false }, false),
  )
  expect can_complete(edit next, [], pool) == can_go
}

// The way home from the station, with the hut delivered.
fn at_station(leg: Leg, fuel: [Drums], food: Crates) -> Plan {
  var next = plan_with(Leg { ..leg, heading: :home }, fuel, food)
  for edit sled in next.sleds { sled.place = :parked(route.station) }
  next
}

// Tries every way of sharing up to `drums` between two sleds, and every way of hitching each.
fn can_leave_station_slowly(leg: Leg, drums: Drums, food: Crates) -> Bool {
  for lighter in 0..=drums / 2 {
    for heavier in lighter..=drums - lighter {
      var next = plan_with(Leg { ..leg, heading: :home }, [lighter, heavier], food)
      next.sleds.retain(sled => sled.cargo is not :hut)
      if can_hitch_slowly(next) { return true }
    }
  }

  false
}

test "at the station, the search and a full enumeration agree on the last drum that's needed" {
  set_time_limit(120s)
  leg = each(route.Route.new(1).legs)
  food: Crates = each(4, 12)
  var drums = 0
  while not can_leave(at_station(leg, [drums, 0], food), route.station) { drums += 1 }
  expect can_leave_station_slowly(leg, drums, food)
  expect not can_leave_station_slowly(leg, drums - 1, food)
}

const last_climb = Leg { km: 80, snow: :hard, slope: :steep }

test "sharing fuel between sleds can save a drum, in any camp, but only the station has a tank" {
  expect can_leave(at_station(last_climb, [16, 0], 12), route.station)
  expect not can_leave(at_station(last_climb, [15, 0], 12), route.station)
  expect not can_leave(at_station(last_climb, [16], 12), route.station)
  expect can_leave(plan_with(last_climb.reversed(), [16, 0], 12), here)
  expect not can_leave(plan_with(last_climb.reversed(), [15, 0], 12), here, in_tank: 80)
  expect not can_leave(plan_with(last_climb.reversed(), [16], 12), here, in_tank: 80)
}

test "dregs on many sleds can be poured together in any camp" {
  dregs: List<Drums> = List.filled(9, 2)
  expect can_leave(at_station(last_climb, dregs, 12), route.station)
  expect can_leave(plan_with(last_climb.reversed(), dregs, 12), here)
}

test "sleds in other camps are no help at the station" {
  var next = at_station(last_climb, [16, 80], 12)
  next.sleds[3].place = :parked(5)
  expect not can_leave(next, route.station)
}

test "fuel in the tank counts, if there's a sled to put it on" {
  expect can_leave(at_station(last_climb, [0], 12), route.station, in_tank: 300)
  expect not can_leave(at_station(last_climb, [], 12), route.station, in_tank: 300)
  expect not can_leave(at_station(last_climb, [80], 3), route.station, in_tank: 300)
}

// This is the worst case at the station, where nine sleds share a drum too few.
test "the ways of sharing the tank are searched in good time" {
  set_time_limit(120s)
  var next = at_station(Leg { km: 90, snow: :deep, slope: :flat }, List.filled(9, 0), 4)
  for _ in 0..2 {
    next.sleds.push(Sled { cargo: :food, amount: 4, place: :parked(route.station) })
  }

  expect not can_leave(next, route.station, in_tank: 31)
  expect can_leave(next, route.station, in_tank: 32)
}

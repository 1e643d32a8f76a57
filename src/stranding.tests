import ./route { Leg }
import ./sleds { Place, Sled }

type Drums = Int where 0 <= it <= 80
type Crates = Int where 0 <= it <= 30

const here: Camp = 3

fn plan_with(leg: Leg, fuel: [Drums], food: Crates, handover: Size = 0) -> Plan {
  var train = [
    Sled.full(:hut, :parked(here)),
    Sled { cargo: :food, amount: food, place: :parked(here) },
  ].map(sled => sled)
  for amount in fuel {
    train.push(Sled { cargo: :fuel, amount, place: :parked(here) })
  }

  Plan { leg, order: tractors.heaviest_first, sleds: train, handover }
}

// Tries every place for every sled, with no shortcuts.
fn can_leave_slowly(next: Plan) -> Bool {
  var places: List<Place> = [:parked(here)]
  for tractor in Tractor.all {
    for trip in Trip.all { places.push(:hitched(tractor, trip)) }
  }

  var trial = copy next
  for order in tractors.all_orders {
    trial.order = order
    for choice in 0..places.size.pow(next.sleds.size) {
      for id in 0..next.sleds.size {
        trial.sleds[id].place = places[choice / places.size.pow(id) % places.size]
      }

      if trial.refusal() is none { return true }
    }
  }

  false
}

test "the search and a full enumeration agree on the last drum that's needed" {
  set_time_limit(120s)
  other_sled: Drums = each(0, 1, 9)
  for ground in route.Route.new(each(1, 2)).legs {
    for leg in [ground, ground.reversed()] {
      var fuel = 0
      while not can_leave(plan_with(leg, [other_sled, fuel], 8), here) { fuel += 1 }
      expect can_leave_slowly(plan_with(leg, [other_sled, fuel], 8))
      expect fuel == 0 or not can_leave_slowly(plan_with(leg, [other_sled, fuel - 1], 8))
    }
  }
}

test "the search and a full enumeration agree on any leg" (
  leg: Leg,
  fuel: Drums,
  food: Crates,
  is_last_leg: Bool,
) {
  next = plan_with(leg, [fuel], food, if is_last_leg { 24 } else { 0 })
  expect can_leave(next, here) == can_leave_slowly(next)
}

test "a depot in another camp is no help" {
  var next = plan_with(Leg { km: 50, snow: :hard, slope: :flat }, [80], 30)
  expect can_leave(next, here)
  next.sleds[2].place = :parked(2)
  expect not can_leave(next, here)
}

// This is the search's worst case, since nearly every sled is needed and any tractor can take it.
test "a few drums on each of many sleds are searched in good time" {
  leg = Leg { km: 90, snow: :deep, slope: :flat, heading: :home }
  var answers = List<Bool>()
  for drums in 3..=6 {
    var next = plan_with(leg, List.filled(7, drums), 4)
    for _ in 0..2 {
      next.sleds.push(Sled { cargo: :food, amount: 2, place: :parked(here) })
    }

    answers.push(can_leave(next, here))
  }

  // With 5 on each there are 35 drums, and hauling them all burns 36 at best.
  expect answers == [false, false, false, true]
}

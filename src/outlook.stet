// Looks ahead to the way home, so that the player can tell how much to leave in depots and how much
// to deliver. The next leg is taken as it's hitched, and the later ones are cautious estimates for
// a well-ordered convoy that doesn't wait.
import ./expedition { Expedition }
import ./plan { Plan }
import ./route { Camp, Leg }
import ./sleds { Amount, Cargo, Sled }
import ./tractors { Tractor }
import ./waiting
import ./weather { Sky }

const food_per_leg = plan.days_per_trip * plan.crates_per_day

// `fuel` and `food` are what has to be aboard on setting out for home, from the station or from a
// later camp, given the depots. `burns[camp]` is the fuel for the leg that comes back to that camp.
pub data WayHome { fuel: Int = 0, food: Int = 0, burns: List<Int> = [] }

// Days beyond the forecast are taken to be `unseen`, so the figures are only a promise if that's a
// storm.
pub fn way_home(journey: Expedition, unseen: Sky = :storm) -> WayHome {
  next = journey.plan() else return WayHome {}
  way_home_by(journey, next, unseen)
}

// Works back from the coast, since fuel for a later leg is weight on an earlier one. The sleds and
// the forecast are those of `next`, and the journey only gives the ground and the stage.
fn way_home_by(journey: Expedition, next: Plan, unseen: Sky) -> WayHome {
  next_cost = next.cost()
  start = route.camp_at(max(journey.stage(), route.leg_count))
  var way = WayHome {}
  for camp in route.coast..start {
    fuel_on_arrival = max(way.fuel - sleds.parked_at(next.sleds, camp, :fuel), 0)
    way.food = max(way.food - sleds.parked_at(next.sleds, camp, :food), 0) + food_per_leg
    legs_before = route.last_stage - 1 - camp - journey.stage()
    burn = if legs_before == 0 {
      next_cost.fuel
    } else {
      days_before = next_cost.days + (legs_before - 1) * plan.days_per_trip
      sky = weather.sky_over(next.forecast, days_before, plan.days_per_trip, unseen)
      leg = journey.route.legs[camp].reversed()
      later_burn(leg, sky, fuel_on_arrival, fuel_sleds_passed(next.sleds, start, camp), way.food)
    }

    way.fuel = fuel_on_arrival + burn
    way.burns.push(burn)
  }

  way
}

// The leg's own fuel is part of its load.
fn later_burn(leg: Leg, sky: Sky, fuel_on_arrival: Int, fuel_sleds: [Amount], food: Int) -> Int {
  var burn = 0
  loop {
    needed = least_burn(leg, sky, weight_of(fuel_on_arrival + burn, fuel_sleds, food))
    if needed <= burn { return burn }
    burn = needed
  }
}

// The drums on each sled that's hitched now, or is picked up between these camps, fullest first.
fn fuel_sleds_passed(train: [Sled], from: Camp, to: Camp) -> List<Amount> {
  train
    .filter(sled => sled.is_hitched() or (sled.place is :parked(camp) and to < camp < from))
    .map(sled => sled.holds(:fuel))
    .filter(drums => drums > 0)
    .sorted_by(drums => -drums)
}

// This allows for a full sled of food too many, since a crew seldom carries just what it needs.
fn weight_of(fuel: Int, fuel_sleds: [Amount], food: Int) -> Size {
  sleds_needed = sleds_under(fuel, fuel_sleds) + food.ceil_div(Cargo.food.capacity) + 1
  fuel + food + Cargo.food.capacity + sleds_needed * sleds.empty_weight
}

// This supposes no pouring on the way. The emptiest sled is drawn from first, so the last drums are
// on the fullest sleds. Any that the crew lacks are taken to come on full ones.
fn sleds_under(fuel: Int, fullest_first: [Amount]) -> Int {
  var left = fuel
  for count, drums in fullest_first {
    if left <= 0 { return count }
    left -= drums
  }

  fullest_first.size + max(left, 0).ceil_div(Cargo.fuel.capacity)
}

// The burn of the best order, with the whole load behind the last tractor.
fn least_burn(leg: Leg, sky: Sky, load: Size) -> Int {
  burns = tractors.all_orders.map(order => Tractor.all.sum(tractor => {
    tractors.burn(leg, sky, order, tractor, :first, if tractor == order[2] { load } else { 0 })
  }))

  burns.min() else panic("there are six orders")
}

// What's aboard beyond what's needed, which is negative if there's too little. On the way south the
// fuel is none, since what the legs ahead will burn depends on how they're hitched.
pub data Spare { fuel: Int?, food: Int }

pub fn Spare.is_short(self) -> Bool { @food < 0 or (@fuel is some(drums) and drums < 0) }

// Takes the next leg as it's hitched, and supposes that no later one needs a second trip.
pub fn spare(journey: Expedition, next: Plan, unseen: Sky = :storm) -> Spare {
  way = way_home_by(journey, next, unseen)
  second_trip_food = next.cost().food - food_per_leg
  food = sleds.aboard(next.sleds, :food) - way.food - second_trip_food
  match next.leg.heading {
    :south => {
      legs_left = route.leg_count - journey.stage()
      Spare { fuel: none, food: food - legs_left * food_per_leg - expedition.station_food }
    }
    :home => Spare { fuel: sleds.aboard(next.sleds, :fuel) - way.fuel, food }
  }
}

// The spare fuel if every day beyond the forecast is calm, which is no promise.
fn gamble(journey: Expedition, next: Plan) -> Int? { spare(journey, next, unseen: :calm).fuel }

// All that the player is told of the way home. `way` and `spare` are the cautious figures.
pub data Estimate { way: WayHome, spare: Spare, gamble: Int? }

pub fn today(journey: Expedition, next: Plan) -> Estimate {
  Estimate {
    way: way_home_by(journey, next, :storm),
    spare: spare(journey, next),
    gamble: gamble(journey, next),
  }
}

// The same a day later, with the wait paid for. It goes by today's forecast alone, since really
// waiting, even on a copy of the journey, would give away the day that tomorrow's adds.
pub fn after_wait(journey: Expedition, next: Plan) -> Estimate {
  cautious = today(journey, waiting.plan_after(next, unseen: :storm))
  Estimate { ..cautious, gamble: gamble(journey, waiting.plan_after(next, unseen: :calm)) }
}

// Looks ahead to the way home, so that the player can tell how much to leave in depots and how much
// to deliver. The next leg is taken as it's hitched, and the later ones are cautious estimates for
// a well-ordered convoy that doesn't wait.
import ./expedition { Expedition }
import ./plan { Plan }
import ./route { Camp, Leg, Route, Stage }
import ./sleds { Amount, Cargo, Sled }
import ./tractors { Tractor }
import ./waiting
import ./weather { Sky }

const food_per_leg = plan.days_per_trip * plan.crates_per_day

// All that the player is told of the way home. `way` and `spare_food` are cautious figures. What's
// spare is aboard beyond what's needed, and is negative if there's too little. `spare_fuel` is none
// on the way south, since what the legs ahead will burn depends on how they're hitched.
pub data Estimate { way: WayHome, spare_food: Int, spare_fuel: SpareFuel? }

// `cautious` supposes a storm on every day beyond the forecast, and is a promise. `if_calm`
// supposes none, and is a gamble.
pub data SpareFuel { cautious: Int, if_calm: Int }

// `fuel` and `food` are what has to be aboard on setting out for home, from the station or from a
// later camp, given the depots. `burns[camp]` is the fuel for the leg that comes back to that camp.
pub data WayHome { fuel: Int = 0, food: Int = 0, burns: List<Int> = [] }

pub type When = today | after_wait

pub fn estimate(journey: Expedition, when: When = :today) -> Estimate {
  require not journey.is_home()

  cautious = suppose(journey, when, unseen: :storm)
  way = cautious.way_home()
  food = sleds.aboard(cautious.next.sleds, :food) - way.food - cautious.food_besides_way_home()
  if cautious.next.leg.heading is :south {
    return Estimate { way, spare_food: food, spare_fuel: none }
  }

  fuel = sleds.aboard(cautious.next.sleds, :fuel)
  if_calm = suppose(journey, when, unseen: :calm).way_home()
  spare_fuel = SpareFuel { cautious: fuel - way.fuel, if_calm: fuel - if_calm.fuel }
  Estimate { way, spare_food: food, spare_fuel }
}

pub fn Estimate.is_short(self) -> Bool {
  @spare_food < 0 or (@spare_fuel is some(fuel) and fuel.cautious < 0)
}

// All that the way home is worked out from. The sleds and the forecast are in `next`, and days
// beyond that forecast are taken to be `unseen`. It's public so that a test can check an estimate's
// sums.
pub data Scenario { ground: Route, stage: Stage, next: Plan, unseen: Sky }

// A wait is only supposed, since really waiting, even on a copy of the journey, would give away the
// day that tomorrow's forecast adds.
fn suppose(journey: Expedition, when: When, unseen: Sky) -> Scenario {
  plan_today = journey.plan() else panic("the convoy isn't home yet")
  next = match when {
    :today => plan_today
    :after_wait => waiting.plan_after(plan_today, unseen)
  }

  Scenario { ground: journey.route, stage: journey.stage(), next, unseen }
}

// Works back from the coast, since fuel for a later leg is weight on an earlier one.
pub fn Scenario.way_home(self) -> WayHome {
  next_cost = @next.cost()
  start = route.camp_at(max(@stage, route.leg_count))
  var way = WayHome {}
  for camp in route.coast..start {
    fuel_on_arrival = max(way.fuel - sleds.parked_at(@next.sleds, camp, :fuel), 0)
    way.food = max(way.food - sleds.parked_at(@next.sleds, camp, :food), 0) + food_per_leg
    legs_before = route.last_stage - 1 - camp - @stage
    burn = if legs_before == 0 {
      next_cost.fuel
    } else {
      days_before = next_cost.days + (legs_before - 1) * plan.days_per_trip
      sky = weather.sky_over(@next.forecast, days_before, plan.days_per_trip, @unseen)
      leg = @ground.legs[camp].reversed()
      later_burn(leg, sky, fuel_on_arrival, fuel_sleds_passed(@next.sleds, start, camp), way.food)
    }

    way.fuel = fuel_on_arrival + burn
    way.burns.push(burn)
  }

  way
}

// That's the food for the next leg's second trip, and for any legs south and the station. It
// supposes that no later leg needs a second trip.
fn Scenario.food_besides_way_home(self) -> Int {
  second_trip = @next.cost().food - food_per_leg
  match @next.leg.heading {
    :south => second_trip + (route.leg_count - @stage) * food_per_leg + expedition.station_food
    :home => second_trip
  }
}

// The leg's own fuel is part of its load.
fn later_burn(leg: Leg, sky: Sky, fuel_on_arrival: Int, fuel_sleds: [Amount], food: Int) -> Int {
  var burn = 0
  loop {
    needed = least_burn(leg, sky, weight_of(fuel_on_arrival + burn, fuel_sleds, food))
    if needed <= burn { return burn }
    burn = needed
  }
}

// The drums on each sled that's hitched now, or is picked up between these camps, fullest first.
fn fuel_sleds_passed(train: [Sled], from: Camp, to: Camp) -> List<Amount> {
  train
    .filter(sled => sled.is_hitched() or (sled.place is :parked(camp) and to < camp < from))
    .map(sled => sled.holds(:fuel))
    .filter(drums => drums > 0)
    .sorted_by(drums => -drums)
}

// This allows for a full sled of food too many, since a crew seldom carries just what it needs.
fn weight_of(fuel: Int, fuel_sleds: [Amount], food: Int) -> Size {
  sleds_needed = sleds_under(fuel, fuel_sleds) + food.ceil_div(Cargo.food.capacity) + 1
  fuel + food + Cargo.food.capacity + sleds_needed * sleds.empty_weight
}

// This supposes no pouring on the way. The emptiest sled is drawn from first, so the last drums are
// on the fullest sleds. Any that the crew lacks are taken to come on full ones.
fn sleds_under(fuel: Int, fullest_first: [Amount]) -> Int {
  var left = fuel
  for count, drums in fullest_first {
    if left <= 0 { return count }
    left -= drums
  }

  fullest_first.size + max(left, 0).ceil_div(Cargo.fuel.capacity)
}

// The burn of the best order, with the whole load behind the last tractor.
fn least_burn(leg: Leg, sky: Sky, load: Size) -> Int {
  burns = tractors.all_orders.map(order => Tractor.all.sum(tractor => {
    tractors.burn(leg, sky, order, tractor, :first, if tractor == order[2] { load } else { 0 })
  }))

  burns.min() else panic("there are six orders")
}

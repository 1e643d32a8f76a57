// Decides whether the game is lost, by searching every way of hitching up.
part proofs/stranding

import ./expedition { Expedition }
import ./plan { Plan }
import ./route { Camp }
import ./sleds { Cargo, Place, Sled, SledId }
import ./tractors { Tractor, Trip }
import ./waiting

// Fuel can go from sled to sled in any camp. So the search starts with the fuel sleds empty, and
// all the fuel that's in reach in one pool. `has_tank` is whether the camp is the station.
data Pool { drums: Size, empty_sleds: Size, has_tank: Bool }

// Where there's no tank, the fuel that isn't hitched has to fit on the sleds that aren't.
fn Pool.can_be_left(self) -> Bool { @has_tank or @drums <= Cargo.fuel.capacity * @empty_sleds }

const hauls: [Place; 6] = [
  :hitched(:ox, :first),
  :hitched(:elk, :first),
  :hitched(:fox, :first),
  :hitched(:ox, :second),
  :hitched(:elk, :second),
  :hitched(:fox, :second),
]

// What's left to a crew today, whatever moves it makes in its camp.
pub type Prospect = free | must_wait | stranded

pub fn prospect(journey: Expedition) -> Prospect {
  claim if result is not :free { has_no_way_on(journey) }
  claim if result is :stranded { has_no_way_to_wait(journey) }

  if not is_held_up(journey) { :free } else if could_wait(journey) { :must_wait } else { :stranded }
}

// No load is too heavy for a wait, so the crew can hitch all that's in reach.
fn could_wait(journey: Expedition) -> Bool {
  claim result or has_no_way_to_wait(journey)

  food = sleds.in_reach(journey.sleds, journey.camp(), :food)
  prove every later: Expedition {
    if later.is_rearranged_from(journey) {
      sleds.aboard(later.sleds, :fuel) <= journey.fuel_in_reach()
        and sleds.aboard(later.sleds, :food) <= food
    }
  }

  waiting.refusal(journey.forecast(), journey.fuel_in_reach(), food) is none
}

// However things are moved about in this camp, a wait is refused.
pub spec fn has_no_way_to_wait(journey: Expedition) -> Bool {
  every later: Expedition {
    if later.is_rearranged_from(journey) { not waiting.is_allowed(later.forecast(), later.sleds) }
  }
}

// Whether no moves in this camp can make the convoy fit to drive the next leg today.
fn is_held_up(journey: Expedition) -> Bool {
  claim if result { has_no_way_on(journey) }

  next = journey.plan() else return false
  can_go = can_leave(next, journey.camp(), journey.in_tank)
  prove every later: Expedition {
    if later.is_rearranged_from(journey) and later.plan() is some(way) and way.is_allowed() {
      is_way_out(way, next, journey.camp(), journey.in_tank)
    }
  } by {
    moves_give_a_way_out(journey, later)
  }

  not can_go
}

// However things are moved about in this camp, the next leg is refused.
pub spec fn has_no_way_on(journey: Expedition) -> Bool {
  every later: Expedition {
    if later.is_rearranged_from(journey) and later.plan() is some(way) { not way.is_allowed() }
  }
}

fn can_leave(next: Plan, camp: Camp, in_tank: Size = 0) -> Bool {
  claim every way: Plan {
    if is_way_out(way, next, camp, in_tank) { result }
  }

  var bare = copy next
  for edit sled in bare.sleds {
    if sled.is_hitched() { sled.place = :parked(camp) }
  }

  useful = useful_sleds(next, camp)
  pool = pool_at(next.sleds, camp, in_tank)
  for order in tractors.all_orders {
    var trial = Plan { ..bare, order }
    prove every way: Plan {
      if is_way_out(way, next, camp, in_tank) and way.order == order {
        leads_to(trial, useful, 6, pool, goal_for(way, camp))
      }
    } by {
      search_starts_right(next, camp, in_tank, trial, useful, pool, way)
    }

    if can_complete(edit trial, useful, pool) { return true }
  }

  false
}

// The hut and the food sleds in this camp that could help, the heaviest first.
fn useful_sleds(next: Plan, camp: Camp) -> List<SledId> {
  claim if next.sleds.size <= sleds.sled_count {
    is_permutation(result, useful_among(next, camp, next.sleds.size))
  }

  var useful = List<SledId>()
  for id, sled in next.sleds {
    if is_useful(sled, next.leg.heading, camp) { useful.push(id) }
  }

  useful.sort_by(id => -next.sleds[id].amount)
  useful
}

fn is_useful(sled: Sled, heading: route.Heading, camp: Camp) -> Bool {
  is_wanted = sled.cargo is not :hut or heading is :south
  sled.is_at(camp) and is_wanted and sled.amount > 0 and not can_be_refilled(sled, camp)
}

fn can_be_refilled(sled: Sled, camp: Camp) -> Bool { sled.cargo is :fuel and sled.is_at(camp) }

fn pool_at(train: [Sled], camp: Camp, in_tank: Size) -> Pool {
  has_tank = camp == route.station
  Pool {
    drums: sleds.in_reach(train, camp, :fuel) + if has_tank { in_tank } else { 0 },
    empty_sleds: train.count(sled => can_be_refilled(sled, camp)),
    has_tank,
  }
}

// Whether hitching some of the `undecided` sleds, which are parked, and then some from the pool
// gives a plan that's allowed.
fn can_complete(edit trial: Plan, undecided: [SledId], pool: Pool) -> Bool {
  claim every goal: Goal {
    if leads_to(old trial, undecided, 6, pool, goal) { result }
  }

  claim result or trial == old trial

  if trial.refusal() is none { return true }
  if is_hopeless(trial, undecided, pool) { return false }
  id = undecided.first() else return can_fuel(edit trial, hauls.size, pool)

  parked = trial.sleds[id].place
  for at, haul in hauls {
    invariant trial == old trial
    invariant every goal: Goal {
      if leads_to(old trial, undecided, 6, pool, goal) {
        every tried in 0..at { goal.way.sleds[id].place != hauls[tried] }
      }
    }

    trial.sleds[id].place = haul
    prove every goal: Goal {
      if leads_to(old trial, undecided, 6, pool, goal) and goal.way.sleds[id].place == haul {
        leads_to(trial, undecided[1..], 6, pool, goal)
      }
    } by {
      hitching_keeps_the_goal(old trial, trial, undecided, pool, goal)
    }

    if can_complete(edit trial, undecided[1..], pool) { return true }
    trial.sleds[id].place = parked
  }

  prove every goal: Goal {
    if leads_to(trial, undecided, 6, pool, goal) { leads_to(trial, undecided[1..], 6, pool, goal) }
  } by {
    leaving_keeps_the_goal(trial, undecided, pool, goal)
  }

  can_complete(edit trial, undecided[1..], pool)
}

// Whether adding sleds that are filled from the pool, to `hauls[..open]`, gives a plan that's
// allowed. It starts from the second trips, which a crew that's short of fuel rules out at once.
fn can_fuel(edit trial: Plan, open: Size, pool: Pool) -> Bool {
  claim every goal: Goal {
    if leads_to(old trial, [], open, pool, goal) { result }
  }

  claim result or trial == old trial

  if trial.refusal() is none { return true }
  prove every goal: Goal {
    if leads_to(trial, [], open, pool, goal) { open > 0 and pool.empty_sleds > 0 }
  } by {
    nothing_to_add_is_allowed(trial, open, pool, goal)
  }

  if open == 0 or pool.empty_sleds == 0 or is_hopeless(trial, [], pool) { return false }

  // On the last haul, there's no use in a sled that leaves the convoy short, unless it's full.
  missing = trial.cost().fuel - sleds.aboard(trial.sleds, :fuel)
  least = if open == 1 { missing.clamp(1, Cargo.fuel.capacity) } else { 1 }
  prove every goal: Goal {
    if open == 1 and leads_to(trial, [], open, pool, goal) { goal.shares[0].drums >= missing }
  } by {
    the_last_share_is_enough(trial, pool, goal)
  }

  most = min(pool.drums, Cargo.fuel.capacity)
  for drums in reverse least..most + 1 {
    invariant every goal: Goal {
      if leads_to(old trial, [], open, pool, goal) { min(goal.shares[open - 1].drums, 80) < drums }
    }

    rest = Pool { ..pool, drums: pool.drums - drums, empty_sleds: pool.empty_sleds - 1 }
    if not rest.can_be_left() { continue }
    trial.sleds.push(Sled { cargo: :fuel, amount: drums, place: hauls[open - 1] })

    // Another sled on the same haul is dead weight unless this one is full.
    still_open = if drums == Cargo.fuel.capacity { open } else { open - 1 }
    prove every goal: Goal {
      if leads_to(old trial, [], open, pool, goal)
          and min(goal.shares[open - 1].drums, 80) == drums {
        leads_to(trial, [], still_open, rest, after_filling(goal, open - 1))
      }
    } by {
      filling_keeps_the_goal(old trial, trial, open, pool, rest, drums, goal)
    }

    if can_fuel(edit trial, still_open, rest) { return true }
    _ = trial.sleds.pop()
  }

  can_fuel(edit trial, open - 1, pool)
}

// Another sled never lightens a load or lowers a cost, so these can't be mended by hitching more.
fn is_hopeless(trial: Plan, undecided: [SledId], pool: Pool) -> Bool {
  claim every goal: Goal {
    every open: Size {
      if leads_to(trial, undecided, open, pool, goal) { not result }
    }
  } by {
    a_goal_gives_hope(trial, undecided, open, pool, goal)
  }

  cost = trial.cost()
  trial.overload() is not none
    or most_aboard(trial, undecided, :fuel) + pool.drums < cost.fuel
    or most_aboard(trial, undecided, :food) < cost.food + trial.handover
    or (trial.leg.heading is :south and most_aboard(trial, undecided, :hut) == 0)
}

fn most_aboard(trial: Plan, undecided: [SledId], cargo: Cargo) -> Int {
  claim result == within_reach(trial.sleds, undecided, cargo)

  sleds.aboard(trial.sleds, cargo) + undecided.sum(id => trial.sleds[id].holds(cargo))
}

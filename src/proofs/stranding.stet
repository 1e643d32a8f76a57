// Why the search misses no way out of a camp.
//
// Take any way out as a goal. The search starts from a trial that leads to it, one of the choices
// at each step still does, and a trial that leads to it is never given up as hopeless.
part of stranding

// Whether `way` is allowed, and could be made from `next` by moves in this camp.
spec fn is_way_out(way: Plan, next: Plan, camp: Camp, in_tank: Int) -> Bool {
  next.sleds.size <= sleds.sled_count
    and way.leg == next.leg
    and way.handover == next.handover
    and way.forecast == next.forecast
    and sleds.are_rearranged(way.sleds, next.sleds, camp)
    and way.sleds.all(sled => sled.amount <= sled.cargo.capacity)
    and if camp == route.station {
      refillable_in(way.sleds, camp) <= in_tank + refillable_in(next.sleds, camp)
    } else {
      refillable_in(way.sleds, camp) == refillable_in(next.sleds, camp)
    }
    and way.is_allowed()
}

// The fuel that a haul has still to get from the pool, and how many sleds the goal has it on.
spec data Share { drums: Int, sleds: Int }

// `shares` has one for each of the hauls.
spec data Goal { way: Plan, shares: List<Share> }

spec fn weight_on(sled: Sled, haul: Place) -> Int {
  if sled.place == haul { 10 + sled.amount } else { 0 }
}

spec fn load_on(train: [Sled], haul: Place) -> Int { train.sum(sled => weight_on(sled, haul)) }

spec fn carries(sled: Sled, cargo: Cargo) -> Int {
  if sled.is_hitched() { sled.holds(cargo) } else { 0 }
}

spec fn carried(train: [Sled], cargo: Cargo) -> Int { train.sum(sled => carries(sled, cargo)) }

spec fn refillable(sled: Sled, camp: Camp) -> Int {
  if can_be_refilled(sled, camp) { sled.amount } else { 0 }
}

spec fn refillable_in(train: [Sled], camp: Camp) -> Int {
  train.sum(sled => refillable(sled, camp))
}

const no_sled = Sled { cargo: :fuel, amount: 0, place: :parked(0) }

spec fn sled_at(train: [Sled], id: Int) -> Sled { train.get(id) else no_sled }

// What the sleds with these ids add to a haul, placed as they are in `train`.
spec fn load_to_come(train: [Sled], ids: [SledId], haul: Place) -> Int {
  ids.sum(id => weight_on(sled_at(train, id), haul))
}

spec fn cargo_to_come(train: [Sled], ids: [SledId], cargo: Cargo) -> Int {
  ids.sum(id => carries(sled_at(train, id), cargo))
}

spec fn drums_in(shares: [Share]) -> Int {
  if shares.size != 6 { return 0 }
  shares[0].drums
    + shares[1].drums
    + shares[2].drums
    + shares[3].drums
    + shares[4].drums
    + shares[5].drums
}

spec fn sleds_in(shares: [Share]) -> Int {
  if shares.size != 6 { return 0 }
  shares[0].sleds
    + shares[1].sleds
    + shares[2].sleds
    + shares[3].sleds
    + shares[4].sleds
    + shares[5].sleds
}

// Whether the trial would carry what the goal does, with no load any heavier, once the undecided
// sleds were put where the goal has them and the open hauls had their shares.
spec fn leads_to(trial: Plan, undecided: [SledId], open: Int, pool: Pool, goal: Goal) -> Bool {
  way = goal.way
  is_same_leg(trial, way)
    and trial.sleds.size + pool.empty_sleds <= 2 * sleds.sled_count
    and can_supply(pool, open, goal.shares)
    and are_waiting(trial.sleds, undecided, way.sleds)
    and loads_fit(trial.sleds, undecided, goal)
    and cargo_adds_up(trial.sleds, undecided, goal)
}

spec fn is_same_leg(trial: Plan, way: Plan) -> Bool {
  way.sleds.size <= sleds.sled_count
    and trial.leg == way.leg
    and trial.order == way.order
    and trial.handover == way.handover
    and trial.forecast == way.forecast
    and way.is_allowed()
}

spec fn can_supply(pool: Pool, open: Int, shares: [Share]) -> Bool {
  shares.size == 6
    and 0 <= open <= 6
    and drums_in(shares) <= pool.drums
    and sleds_in(shares) <= pool.empty_sleds
    and (pool.has_tank
      or pool.drums - drums_in(shares) <= 80 * (pool.empty_sleds - sleds_in(shares)))
    and every at in 0..6 {
      0 <= shares[at].drums <= 80 * shares[at].sleds and (at < open or shares[at].drums == 0)
    }
}

spec fn are_waiting(train: [Sled], undecided: [SledId], way: [Sled]) -> Bool {
  every id in undecided {
    id < train.size
      and id < way.size
      and undecided.count_of(id) == 1
      and not train[id].is_hitched()
      and train[id].cargo == way[id].cargo
      and train[id].amount == way[id].amount
  }
}

spec fn loads_fit(train: [Sled], undecided: [SledId], goal: Goal) -> Bool {
  goal.shares.size == 6 and every at in 0..6 {
    load_on(train, hauls[at])
        + load_to_come(goal.way.sleds, undecided, hauls[at])
        + goal.shares[at].drums
        + 10 * goal.shares[at].sleds
      <= load_on(goal.way.sleds, hauls[at])
  }
}

spec fn cargo_adds_up(train: [Sled], undecided: [SledId], goal: Goal) -> Bool {
  every cargo: Cargo {
    carried(train, cargo)
        + cargo_to_come(goal.way.sleds, undecided, cargo)
        + (if cargo is :fuel { drums_in(goal.shares) } else { 0 })
      == carried(goal.way.sleds, cargo)
  }
}

// The game's own moves can't make fuel, so they can't hitch more than was in reach.
proof fn moves_give_a_way_out(journey: Expedition, later: Expedition) {
  require later.is_rearranged_from(journey)
  claim if journey.plan() is some(next) and later.plan() is some(way) and way.is_allowed() {
    is_way_out(way, next, journey.camp(), journey.in_tank)
  }

  depots_stay_out_of_reach(later.sleds, journey.sleds, journey.camp(), journey.sleds.size)
}

// As much fuel is out of reach as before.
proof fn depots_stay_out_of_reach(way: [Sled], before: [Sled], camp: Camp, count: Int) {
  require sleds.are_rearranged(way, before, camp), 0 <= count <= before.size
  claim sleds.total(way[..count], :fuel) - refillable_in(way[..count], camp)
    == sleds.total(before[..count], :fuel) - refillable_in(before[..count], camp)

  if count > 0 { depots_stay_out_of_reach(way, before, camp, count - 1) }
}

// The useful sleds among the first `count`, before they're sorted.
spec fn useful_among(next: Plan, camp: Camp, count: Int) -> List<SledId> {
  if count <= 0 or count > min(next.sleds.size, sleds.sled_count) { return [] }
  earlier = useful_among(next, camp, count - 1)
  if is_useful(next.sleds[count - 1], next.leg.heading, camp) {
    earlier + [count - 1]
  } else {
    earlier
  }
}

spec fn share_of(train: [Sled], camp: Camp, haul: Place) -> Share {
  Share {
    drums: train.sum(sled => if sled.place == haul { refillable(sled, camp) } else { 0 }),
    sleds: train.count(sled => sled.place == haul and can_be_refilled(sled, camp)),
  }
}

spec fn shares_of(train: [Sled], camp: Camp) -> List<Share> {
  [
    share_of(train, camp, hauls[0]),
    share_of(train, camp, hauls[1]),
    share_of(train, camp, hauls[2]),
    share_of(train, camp, hauls[3]),
    share_of(train, camp, hauls[4]),
    share_of(train, camp, hauls[5]),
  ]
}

spec fn goal_for(way: Plan, camp: Camp) -> Goal { Goal { way, shares: shares_of(way.sleds, camp) } }

// With everything parked, the trial leads to any way out that has its order.
proof fn search_starts_right(
  next: Plan,
  camp: Camp,
  in_tank: Size,
  trial: Plan,
  useful: [SledId],
  pool: Pool,
  way: Plan,
) {
  require is_way_out(way, next, camp, in_tank)
  require trial.leg == next.leg, trial.handover == next.handover, trial.order == way.order
  require trial.forecast == next.forecast, trial.sleds.size == next.sleds.size
  require every id, sled in trial.sleds {
    not sled.is_hitched()
      and sled.cargo == next.sleds[id].cargo
      and sled.amount == next.sleds[id].amount
  }

  require is_permutation(useful, useful_among(next, camp, next.sleds.size))
  require pool == pool_at(next.sleds, camp, in_tank)
  claim leads_to(trial, useful, 6, pool, goal_for(way, camp))

  size = next.sleds.size
  goal = goal_for(way, camp)
  listed = useful_among(next, camp, size)
  prove way.sleds[..size] == way.sleds
  prove next.sleds[..size] == next.sleds
  prove is_same_leg(trial, way)
  shares_are_sound(next, camp, in_tank, way, size)
  the_rest_is_on_parked_sleds(next, camp, in_tank, way, size)
  prove refillable_in(next.sleds, camp) == sleds.in_reach(next.sleds, camp, :fuel)
  prove pool.empty_sleds == next.sleds.count(sled => can_be_refilled(sled, camp))
  prove every at in 0..6 { goal.shares[at] == share_of(way.sleds, camp, hauls[at]) } by { cases at }
  prove every at in 0..6 { 0 <= goal.shares[at].drums <= 80 * goal.shares[at].sleds } by {
    share_fits_its_sleds(way.sleds, camp, hauls[at])
  }

  prove can_supply(pool, 6, goal.shares)
  useful_are_listed_once(next, camp, size)
  prove every id in useful {
    listed.has(id) and useful.count_of(id) == listed.count_of(id)
  }

  prove are_waiting(trial.sleds, useful, way.sleds)
  prove every at in 0..6 {
    load_on(trial.sleds, hauls[at]) == 0
      and load_to_come(way.sleds, useful, hauls[at])
          + goal.shares[at].drums
          + 10 * goal.shares[at].sleds
        <= load_on(way.sleds, hauls[at])
  } by {
    loads_fit_at_first(next, camp, in_tank, way, hauls[at], size)
    permutation_sum(useful, listed, id => weight_on(sled_at(way.sleds, id), hauls[at]))
  }

  prove loads_fit(trial.sleds, useful, goal)
  prove every cargo: Cargo {
    carried(trial.sleds, cargo) == 0
      and cargo_to_come(way.sleds, useful, cargo)
          + (if cargo is :fuel { drums_in(goal.shares) } else { 0 })
        == carried(way.sleds, cargo)
  } by {
    cargo_adds_up_at_first(next, camp, in_tank, way, cargo, size)
    permutation_sum(useful, listed, id => carries(sled_at(way.sleds, id), cargo))
  }
}

proof fn useful_are_listed_once(next: Plan, camp: Camp, count: Int) {
  require 0 <= count <= next.sleds.size <= sleds.sled_count
  claim every id in useful_among(next, camp, count) {
    id < count
      and useful_among(next, camp, count).count_of(id) == 1
      and is_useful(next.sleds[id], next.leg.heading, camp)
  }

  if count > 0 { useful_are_listed_once(next, camp, count - 1) }
}

proof fn share_fits_its_sleds(train: [Sled], camp: Camp, haul: Place) {
  require every sled in train { sled.amount <= sled.cargo.capacity }
  claim 0 <= share_of(train, camp, haul).drums <= 80 * share_of(train, camp, haul).sleds
}

proof fn shares_are_sound(next: Plan, camp: Camp, in_tank: Int, way: Plan, count: Int) {
  require is_way_out(way, next, camp, in_tank), 0 <= count <= next.sleds.size
  claim drums_in(shares_of(way.sleds[..count], camp)) == carried(way.sleds[..count], :fuel)
  claim sleds_in(shares_of(way.sleds[..count], camp)) == hitched_fuel_sleds(way.sleds[..count])

  if count > 0 { shares_are_sound(next, camp, in_tank, way, count - 1) }
}

spec fn hitched_fuel_sleds(train: [Sled]) -> Int {
  train.count(sled => sled.is_hitched() and sled.cargo is :fuel)
}

proof fn the_rest_is_on_parked_sleds(next: Plan, camp: Camp, in_tank: Int, way: Plan, count: Int) {
  require is_way_out(way, next, camp, in_tank), 0 <= count <= next.sleds.size

  spec in_camp = next.sleds[..count].count(sled => can_be_refilled(sled, camp))
  claim 0
    <= refillable_in(way.sleds[..count], camp) - carried(way.sleds[..count], :fuel)
    <= 80 * (in_camp - hitched_fuel_sleds(way.sleds[..count]))

  if count > 0 {
    the_rest_is_on_parked_sleds(next, camp, in_tank, way, count - 1)
  }
}

proof fn loads_fit_at_first(
  next: Plan,
  camp: Camp,
  in_tank: Int,
  way: Plan,
  haul: Place,
  count: Int,
) {
  require is_way_out(way, next, camp, in_tank), 0 <= count <= next.sleds.size

  spec share = share_of(way.sleds[..count], camp, haul)
  claim load_to_come(way.sleds, useful_among(next, camp, count), haul)
      + share.drums
      + 10 * share.sleds
    <= load_on(way.sleds[..count], haul)

  if count > 0 {
    loads_fit_at_first(next, camp, in_tank, way, haul, count - 1)
  }
}

proof fn cargo_adds_up_at_first(
  next: Plan,
  camp: Camp,
  in_tank: Int,
  way: Plan,
  cargo: Cargo,
  count: Int,
) {
  require is_way_out(way, next, camp, in_tank), 0 <= count <= next.sleds.size
  claim cargo_to_come(way.sleds, useful_among(next, camp, count), cargo)
    == if cargo is :fuel { 0 } else { carried(way.sleds[..count], cargo) }

  prove sleds.aboard(way.sleds, :hut) == carried(way.sleds, :hut)

  if count > 0 {
    prove carries(way.sleds[count - 1], :hut) <= carried(way.sleds, :hut)
    cargo_adds_up_at_first(next, camp, in_tank, way, cargo, count - 1)
  }
}

proof fn hitching_keeps_the_goal(
  before: Plan,
  after: Plan,
  undecided: [SledId],
  pool: Pool,
  goal: Goal,
) {
  require undecided.size > 0, leads_to(before, undecided, 6, pool, goal)
  require after == Plan {
    ..before,
    sleds: before.sleds.with_item_at(undecided[0], goal.way.sleds[undecided[0]]),
  }

  claim leads_to(after, undecided[1..], 6, pool, goal)
}

proof fn leaving_keeps_the_goal(trial: Plan, undecided: [SledId], pool: Pool, goal: Goal) {
  require undecided.size > 0, leads_to(trial, undecided, 6, pool, goal)
  require not goal.way.sleds[undecided[0]].is_hitched()
  claim leads_to(trial, undecided[1..], 6, pool, goal)
}

// The goal once one sled has taken as much of this haul's share as it can.
spec fn after_filling(goal: Goal, at: Int) -> Goal {
  share = goal.shares.get(at) else return goal
  left = Share { drums: max(share.drums - 80, 0), sleds: share.sleds - 1 }
  Goal { ..goal, shares: goal.shares.with_item_at(at, left) }
}

proof fn filling_keeps_the_goal(
  before: Plan,
  after: Plan,
  open: Int,
  pool: Pool,
  rest: Pool,
  drums: Int,
  goal: Goal,
) {
  require open > 0, leads_to(before, [], open, pool, goal)
  require drums > 0, drums == min(goal.shares[open - 1].drums, 80)
  require after.leg == before.leg, after.order == before.order, after.handover == before.handover
  require after.forecast == before.forecast
  require after.sleds
    == before.sleds + [Sled { cargo: :fuel, amount: drums, place: hauls[open - 1] }]
  require rest.drums == pool.drums - drums, rest.empty_sleds == pool.empty_sleds - 1
  require rest.has_tank == pool.has_tank
  claim leads_to(
    after,
    [],
    if drums == 80 { open } else { open - 1 },
    rest,
    after_filling(goal, open - 1),
  )
}

proof fn nothing_to_add_is_allowed(trial: Plan, open: Int, pool: Pool, goal: Goal) {
  require leads_to(trial, [], open, pool, goal)
  claim if open == 0 or pool.empty_sleds == 0 { trial.is_allowed() }

  prove if open == 0 or pool.empty_sleds == 0 { drums_in(goal.shares) == 0 }

  aboard_is_carried(trial.sleds)
  aboard_is_carried(goal.way.sleds)
  lighter_is_no_worse(trial, goal.way)
}

// The last haul's share makes up all that the trial is short of.
proof fn the_last_share_is_enough(trial: Plan, pool: Pool, goal: Goal) {
  require leads_to(trial, [], 1, pool, goal)
  claim sleds.aboard(trial.sleds, :fuel) + goal.shares[0].drums >= trial.fuel_needed()

  aboard_is_carried(trial.sleds)
  aboard_is_carried(goal.way.sleds)
  lighter_is_no_worse(trial, goal.way)
}

spec fn within_reach(train: [Sled], undecided: [SledId], cargo: Cargo) -> Int {
  carried(train, cargo) + undecided.sum(id => sled_at(train, id).holds(cargo))
}

// None of the tests in `is_hopeless` rules out a trial that leads to a goal.
proof fn a_goal_gives_hope(trial: Plan, undecided: [SledId], open: Int, pool: Pool, goal: Goal) {
  require leads_to(trial, undecided, open, pool, goal)
  claim trial.is_within_limits()
  claim within_reach(trial.sleds, undecided, :fuel) + pool.drums >= trial.fuel_needed()
  claim within_reach(trial.sleds, undecided, :food) >= trial.food_needed() + trial.handover
  claim trial.leg.heading is :home or within_reach(trial.sleds, undecided, :hut) > 0

  aboard_is_carried(goal.way.sleds)
  prove every cargo: Cargo {
    within_reach(trial.sleds, undecided, cargo)
      >= carried(trial.sleds, cargo) + cargo_to_come(goal.way.sleds, undecided, cargo)
  } by {
    sum_le(
      undecided,
      id => carries(sled_at(goal.way.sleds, id), cargo),
      id => sled_at(trial.sleds, id).holds(cargo),
    )
  }

  lighter_is_no_worse(trial, goal.way)
}

// A plan with no load heavier than an allowed plan's is within its limits, and costs no more.
proof fn lighter_is_no_worse(trial: Plan, way: Plan) {
  require is_same_leg(trial, way), trial.sleds.size <= 2 * sleds.sled_count
  require every at in 0..6 {
    load_on(trial.sleds, hauls[at]) <= load_on(way.sleds, hauls[at])
  }

  claim trial.is_within_limits()
  claim trial.fuel_needed() <= way.fuel_needed()
  claim trial.food_needed() <= way.food_needed()

  weather_is_no_worse(trial, way)
  haul_is_no_worse(trial, way, :ox, :first)
  haul_is_no_worse(trial, way, :elk, :first)
  haul_is_no_worse(trial, way, :fox, :first)
  haul_is_no_worse(trial, way, :ox, :second)
  haul_is_no_worse(trial, way, :elk, :second)
  haul_is_no_worse(trial, way, :fox, :second)
}

// It only makes a second trip if the other does, so it has no days that the other hasn't.
proof fn weather_is_no_worse(trial: Plan, way: Plan) {
  require is_same_leg(trial, way), trial.sleds.size <= 2 * sleds.sled_count
  require every at in 0..6 {
    load_on(trial.sleds, hauls[at]) <= load_on(way.sleds, hauls[at])
  }

  claim trial.sky() is :calm or way.sky() is :storm

  load_is_load_on(trial, :ox, :second)
  load_is_load_on(trial, :elk, :second)
  load_is_load_on(trial, :fox, :second)
  load_is_load_on(way, :ox, :second)
  load_is_load_on(way, :elk, :second)
  load_is_load_on(way, :fox, :second)
}

proof fn haul_is_no_worse(trial: Plan, way: Plan, tractor: Tractor, trip: Trip) {
  require is_same_leg(trial, way), trial.sleds.size <= 2 * sleds.sled_count
  require load_on(trial.sleds, :hitched(tractor, trip))
    <= load_on(way.sleds, :hitched(tractor, trip))
  require trial.sky() is :calm or way.sky() is :storm
  claim trial.load(tractor, trip) <= way.load(tractor, trip)
  claim trial.limit(tractor, trip) >= way.limit(tractor, trip)
  claim trial.fuel_for(tractor, trip) <= way.fuel_for(tractor, trip)

  load_is_load_on(trial, tractor, trip)
  tractors.a_storm_never_helps(way.leg, way.order, tractor, trip, trial.load(tractor, trip))
  tractors.weight_never_saves_fuel(
    way.leg,
    way.sky(),
    way.order,
    tractor,
    trip,
    trial.load(tractor, trip),
    way.load(tractor, trip),
  )
}

proof fn load_is_load_on(next: Plan, tractor: Tractor, trip: Trip) {
  require next.sleds.size <= 2 * sleds.sled_count
  claim next.load(tractor, trip) == load_on(next.sleds, :hitched(tractor, trip))
}

proof fn aboard_is_carried(train: [Sled]) {
  require train.size <= 2 * sleds.sled_count
  claim every cargo: Cargo { sleds.aboard(train, cargo) == carried(train, cargo) }
}

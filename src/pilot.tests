// A fair player for the tests, who only uses the game's own moves, and only knows the forecast.
import ./expedition { Expedition }
import ./outlook
import ./plan { Plan }
import ./route
import ./sleds { Sled, SledId }
import ./tractors { Order, Tractor, Trip }

// The sets of tractors that the pilot considers sending on a second trip.
const relay_teams: List<List<Tractor>> = [[], [:fox], [:elk], [:ox], [:elk, :ox], [:fox, :elk, :ox]]

// The sleds in this camp that have something on them, apart from a hut that has been delivered.
pub fn useful_sleds(journey: Expedition) -> List<SledId> {
  var useful = List<SledId>()
  for id, sled in journey.sleds {
    is_delivered = sled.cargo is :hut and journey.stage() >= route.leg_count
    if sled.is_at(journey.camp()) and sled.amount > 0 and not is_delivered { useful.push(id) }
  }

  useful
}

// Hitches these sleds in the cheapest way that it finds, and parks the rest. Returns false, and
// changes nothing, if it finds none.
pub fn hitch_up(edit journey: Expedition, wanted: [SledId]) -> Bool {
  var bare = journey.plan() else panic("the convoy is home")
  for edit sled in bare.sleds {
    if sled.is_hitched() { sled.place = :parked(journey.camp()) }
  }

  heaviest_first = wanted.sorted_by(id => -journey.sleds[id].amount)
  var plans = List<Plan>()
  for order in tractors.all_orders {
    for team in relay_teams {
      plans.push(packed(Plan { ..bare, order }, team, heaviest_first))
    }
  }

  // Burns are rounded up, so the outlook's way, with all behind the last tractor, can save a drum.
  for order in tractors.all_orders {
    var all_behind = Plan { ..bare, order }
    for id in wanted { all_behind.sleds[id].place = :hitched(order[2], :first) }
    plans.push(all_behind)
  }

  allowed = plans.filter(each_plan => {
    wanted.all(id => each_plan.sleds[id].is_hitched()) and each_plan.refusal() is none
  })

  best = allowed.min_by(each_plan => each_plan.cost().fuel) else return false
  for position, tractor in best.order { journey.move_tractor(tractor, position) }
  for id, sled in best.sleds {
    if sled.place is :hitched(tractor, trip) {
      journey.hitch(id, tractor, trip)
    } else if sled.is_at(journey.camp()) {
      journey.park(id)
    }
  }

  true
}

// Puts each sled where the going is easiest and there's room.
fn packed(take next: Plan, team: [Tractor], ids: [SledId]) -> Plan {
  var hauls = next.order.map(tractor => (tractor, Trip.first))
  for tractor in team { hauls.push((tractor, :second)) }
  hauls.sort_by(((tractor, trip)) => -next.limit(tractor, trip) * 100 / tractor.pull)
  for id in ids {
    weight = sleds.empty_weight + next.sleds[id].amount
    (tractor, trip) = hauls.first_where(((puller, run)) => {
      next.load(puller, run) + weight <= next.limit(puller, run)
    }) else continue

    next.sleds[id].place = :hitched(tractor, trip)
  }

  next
}

// Drives one leg. Returns false if the pilot can't find a way to.
pub fn play_leg(edit journey: Expedition, lays_depots: Bool) -> Bool {
  if not prepare_leg(edit journey, lays_depots) { return false }
  journey.drive()
  true
}

// On the way south it leaves a sled as a depot if all of its load will be used on the way home. At
// the station it delivers all that the outlook calls spare.
pub fn prepare_leg(edit journey: Expedition, lays_depots: Bool) -> Bool {
  var wanted = useful_sleds(journey)
  if lays_depots and journey.stage() < route.leg_count {
    for id in copy wanted {
      if is_worth_leaving(journey, id) {
        journey.park(id)
        wanted.retain(other => other != id)
      }
    }
  }

  if journey.stage() == route.leg_count { return deliver(edit journey) }
  if journey.stage() > route.leg_count { return hitch_up(edit journey, wanted) }

  // A storm can leave more to haul than there's food to make second trips for.
  while not hitch_up(edit journey, wanted) or outlook.estimate(journey).is_short() {
    fuel_sleds = wanted.filter(id => journey.sleds[id].cargo is :fuel)
    lightest = fuel_sleds.min_by(id => journey.sleds[id].amount) else return false
    wanted.retain(id => id != lightest)
  }

  true
}

fn is_worth_leaving(journey: Expedition, id: SledId) -> Bool {
  var left = copy journey
  left.park(id)
  sled = journey.sleds[id]
  (before, after) = (outlook.estimate(journey).way, outlook.estimate(left).way)
  match sled.cargo {
    :hut => false
    :fuel => before.fuel - after.fuel >= sled.amount
    :food => before.food - after.food >= sled.amount
  }
}

// A lighter train burns less, which leaves more to deliver. Returns false if something is short.
fn deliver(edit journey: Expedition) -> Bool {
  var trial = copy journey, is_ready = false
  loop {
    fill_tank(edit trial, spare_fuel(trial))
    if not hitch_up(edit trial, useful_sleds(trial)) { return is_ready }
    if outlook.estimate(trial).is_short() { return is_ready }
    (journey, is_ready) = (copy trial, true)
    if spare_fuel(journey) == 0 { return true }
  }
}

fn fill_tank(edit journey: Expedition, drums: Int) {
  kept = journey.ledger().aboard - drums
  for id in useful_sleds(journey).sorted_by(each_id => journey.sleds[each_id].amount) {
    while journey.sleds[id].holds(:fuel) > 0 and journey.ledger().aboard > kept {
      journey.deliver_drum(id)
    }
  }
}

fn spare_fuel(journey: Expedition) -> Int {
  outlook.estimate(journey).spare_fuel?.cautious else panic("it's homeward bound")
}

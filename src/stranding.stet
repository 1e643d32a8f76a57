// Decides whether the game is lost, by searching every way of hitching up.
import ./expedition { Expedition }
import ./plan { Plan }
import ./route { Camp }
import ./sleds { Cargo, SledId }
import ./tractors { Tractor, Trip }

// Whether no order and no way of hitching the sleds in this camp can drive the next leg. Ask on
// arrival, since this doesn't take fuel back from the station's tank.
pub fn is_stranded(journey: Expedition) -> Bool {
  journey.plan() is some(next) and not can_leave(next, journey.camp())
}

fn can_leave(next: Plan, camp: Camp) -> Bool {
  var bare = copy next
  var useful = List<SledId>()
  for id, sled in next.sleds {
    if not sled.is_at(camp) { continue }
    bare.sleds[id].place = :parked(camp)
    is_wanted = sled.cargo is not :hut or bare.leg.heading is :south
    if is_wanted and sled.amount > 0 { useful.push(id) }
  }

  // Fuel goes last, so that the search can stop as soon as there's enough of it.
  useful.sort_by(id => (next.sleds[id].cargo is :fuel, -next.sleds[id].amount))
  tractors.all_orders.any(order => {
    var trial = Plan { ..bare, order }
    can_complete(edit trial, useful)
  })
}

// Whether hitching some of the `undecided` sleds, which are parked, gives a plan that's allowed.
fn can_complete(edit trial: Plan, undecided: [SledId]) -> Bool {
  if trial.refusal() is none { return true }
  if is_hopeless(trial, undecided) { return false }
  id = undecided.first() else return false

  parked = trial.sleds[id].place
  for trip in Trip.all {
    for tractor in Tractor.all {
      trial.sleds[id].place = :hitched(tractor, trip)
      if can_complete(edit trial, undecided[1..]) { return true }
    }
  }

  trial.sleds[id].place = parked
  can_complete(edit trial, undecided[1..])
}

// Another sled never lightens a load or lowers a cost, so these can't be mended by hitching more.
fn is_hopeless(trial: Plan, undecided: [SledId]) -> Bool {
  cost = trial.cost()
  trial.overload() is not none
    or most_aboard(trial, undecided, :fuel) < cost.fuel
    or most_aboard(trial, undecided, :food) < cost.food + trial.handover
    or (trial.leg.heading is :south and most_aboard(trial, undecided, :hut) == 0)
}

fn most_aboard(trial: Plan, undecided: [SledId], cargo: Cargo) -> Int {
  sleds.aboard(trial.sleds, cargo) + undecided.sum(id => trial.sleds[id].holds(cargo))
}

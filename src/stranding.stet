// Decides whether the game is lost, by searching every way of hitching up.
import ./expedition { Expedition }
import ./plan { Plan }
import ./route { Camp }
import ./sleds { Cargo, Place, Sled, SledId }
import ./tractors { Tractor, Trip }

// At the station, fuel can go from sled to sled through the tank. So the search starts with all of
// it in there, and the fuel sleds empty. In any other camp there's neither.
data Tank { drums: Size = 0, empty_sleds: Size = 0 }

// Second trips come first, since a crew that's short of fuel can rule them out at once.
const hauls: [Place; 6] = [
  :hitched(:ox, :second),
  :hitched(:elk, :second),
  :hitched(:fox, :second),
  :hitched(:ox, :first),
  :hitched(:elk, :first),
  :hitched(:fox, :first),
]

// Whether no moves in this camp can make the convoy fit to drive the next leg.
pub fn is_stranded(journey: Expedition) -> Bool {
  journey.plan() is some(next) and not can_leave(next, journey.camp(), journey.unloaded)
}

fn can_leave(next: Plan, camp: Camp, unloaded: Size = 0) -> Bool {
  var bare = copy next
  var useful = List<SledId>()
  var tank = Tank { drums: if camp == route.station { unloaded } else { 0 } }
  for id, sled in next.sleds {
    if not sled.is_at(camp) { continue }
    bare.sleds[id].place = :parked(camp)
    is_wanted = sled.cargo is not :hut or bare.leg.heading is :south
    if camp == route.station and sled.cargo is :fuel {
      tank.drums += sled.amount
      tank.empty_sleds += 1
    } else if is_wanted and sled.amount > 0 {
      useful.push(id)
    }
  }

  // Fuel goes last, so that the search can stop as soon as there's enough of it.
  useful.sort_by(id => (next.sleds[id].cargo is :fuel, -next.sleds[id].amount))
  tractors.all_orders.any(order => {
    var trial = Plan { ..bare, order }
    can_complete(edit trial, useful, tank)
  })
}

// Whether hitching some of the `undecided` sleds, which are parked, and then some from the tank
// gives a plan that's allowed.
fn can_complete(edit trial: Plan, undecided: [SledId], tank: Tank) -> Bool {
  if trial.refusal() is none { return true }
  if is_hopeless(trial, undecided, tank) { return false }
  id = undecided.first() else return can_fuel(edit trial, 0, tank)

  parked = trial.sleds[id].place
  for trip in Trip.all {
    for tractor in Tractor.all {
      trial.sleds[id].place = :hitched(tractor, trip)
      if can_complete(edit trial, undecided[1..], tank) { return true }
    }
  }

  trial.sleds[id].place = parked
  can_complete(edit trial, undecided[1..], tank)
}

// Whether adding sleds that are filled from the tank, to `hauls[from..]`, gives a plan that's
// allowed.
fn can_fuel(edit trial: Plan, from: Size, tank: Tank) -> Bool {
  if trial.refusal() is none { return true }
  if from >= hauls.size or tank.empty_sleds == 0 or is_hopeless(trial, [], tank) { return false }

  for drums in reverse 1..=min(tank.drums, Cargo.fuel.capacity) {
    trial.sleds.push(Sled { cargo: :fuel, amount: drums, place: hauls[from] })
    rest = Tank { drums: tank.drums - drums, empty_sleds: tank.empty_sleds - 1 }

    // Another sled on the same haul is dead weight unless this one is full.
    next = if drums == Cargo.fuel.capacity { from } else { from + 1 }
    if can_fuel(edit trial, next, rest) { return true }
    _ = trial.sleds.pop()
  }

  can_fuel(edit trial, from + 1, tank)
}

// Another sled never lightens a load or lowers a cost, so these can't be mended by hitching more.
fn is_hopeless(trial: Plan, undecided: [SledId], tank: Tank) -> Bool {
  cost = trial.cost()
  trial.overload() is not none
    or most_aboard(trial, undecided, :fuel) + tank.drums < cost.fuel
    or most_aboard(trial, undecided, :food) < cost.food + trial.handover
    or (trial.leg.heading is :south and most_aboard(trial, undecided, :hut) == 0)
}

fn most_aboard(trial: Plan, undecided: [SledId], cargo: Cargo) -> Int {
  sleds.aboard(trial.sleds, cargo) + undecided.sum(id => trial.sleds[id].holds(cargo))
}

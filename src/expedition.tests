import ./plan { Refusal }

// The convoy at some stage, with the hut where it belongs, two fuel sleds and one of food. The rest
// never left the coast.
fn light_convoy(stage: Stage) -> Expedition {
  var journey = Expedition.new(1)
  for id in [2, 3, 4, 6, 7, 8, 9, 10, 11] { journey.park(id) }
  if stage >= route.leg_count { journey.sleds[0].place = :parked(route.station) }
  journey.log = List.filled(stage, Cost { fuel: 0, food: 0, days: 0 })
  journey
}

// A convoy that has come to this stage by this day, with just these sleds. The first leg is charged
// with all the days, and with the fuel that's missing.
pub fn staged(
  ground: Route,
  stage: Stage,
  day: Day,
  train: [Sled],
  unloaded: Size = 0,
) -> Expedition {
  var all_sleds = copy train
  all_sleds.grow_to(sleds.sled_count, Sled { cargo: :food, amount: 0, place: :parked(route.coast) })
  var log = List.filled(stage, Cost { fuel: 0, food: 0, days: 0 })
  log[0].days = day - 1
  log[0].fuel = starting_fuel - unloaded - train.sum(sled => sled.holds(:fuel))
  Expedition { route: ground, order: tractors.heaviest_first, sleds: all_sleds, log, unloaded }
}

pub fn fuel_sled(amount: sleds.Amount, place: Place = :hitched(:fox, :first)) -> Sled {
  Sled { cargo: :fuel, amount, place }
}

pub fn food_sled(amount: sleds.Amount, place: Place = :hitched(:fox, :first)) -> Sled {
  Sled { cargo: :food, amount, place }
}

test "all the fuel starts aboard" {
  expect Expedition.new(1).ledger() == Ledger { aboard: 720, in_depots: 0, delivered: 0, burned: 0 }
}

test "a leg takes what was shown, and leaves the depot behind" {
  var journey = light_convoy(0)
  shown = (journey.plan() else panic("it's at the coast")).cost()
  journey.drive()
  expect journey.camp() == 1 and journey.log == [shown]
  expect journey.ledger()
    == Ledger { aboard: 160 - shown.fuel, in_depots: 560, delivered: 0, burned: shown.fuel }
  expect sleds.aboard(journey.sleds, :food) == 26 and not journey.sleds[2].is_at(1)
}

test "a refused leg changes nothing" {
  var journey = Expedition.new(1)
  for id in 0..sleds.sled_count { journey.hitch(id, :fox) }
  before = copy journey
  expect journey.drive() fails Refusal.overloaded(:fox, :first)
  expect journey == before
}

test "a second trip's sleds rejoin their train at the next camp" {
  var journey = light_convoy(0)
  journey.hitch(5, :fox, :second)
  journey.drive()
  expect journey.log[0].days == 4 and journey.sleds[5].place == :hitched(:fox, :first)
}

test "the station takes the hut and its food" {
  var journey = light_convoy(5)
  journey.drive()
  expect journey.sleds[0].place == :parked(route.station)
  expect sleds.aboard(journey.sleds, :food) == 30 - 4 - 24
}

test "fuel is delivered by the sled or by the drum, and can be taken back" {
  var journey = light_convoy(6)
  journey.park(1)
  for _ in 0..3 { journey.unload_drum(5) }
  journey.reload_drum(5)
  expect journey.ledger() == Ledger { aboard: 78, in_depots: 560, delivered: 82, burned: 0 }
  journey.hitch(1, :ox)
  expect journey.ledger().delivered == 2
}

test "only fuel that's there can be moved, and only at the station" {
  var journey = light_convoy(6)
  expect journey.unload_drum(12) fails :not_fuel
  expect journey.reload_drum(12) fails :not_fuel
  expect journey.reload_drum(1) fails :sled_full
  for _ in 0..80 { journey.unload_drum(1) }
  expect journey.unload_drum(1) fails :sled_empty

  var elsewhere = light_convoy(each(5, 7))
  expect elsewhere.unload_drum(1) fails :not_at_station
  expect elsewhere.reload_drum(1) fails :not_at_station
}

test "nothing can be taken from an empty tank" {
  var journey = light_convoy(5)
  journey.drive()
  expect journey.reload_drum(1) fails :tank_empty
}

test "the last leg ends at the coast" {
  var journey = light_convoy(11)
  journey.drive()
  expect journey.is_home() and journey.camp() == route.coast and journey.plan() is none
}

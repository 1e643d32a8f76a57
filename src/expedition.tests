import ./plan { Refusal }
import ./setup { Crew, food_sled, fuel_sled }

// Tests use `setup.Crew`, which calls this, since only this module may build an Expedition. The
// first leg is charged with all the days, and with the fuel that's missing.
pub fn staged(
  ground: Route,
  stage: Stage,
  day: Day,
  order: Order,
  train: [Sled],
  in_tank: Size,
) -> Expedition {
  var all_sleds = copy train
  all_sleds.grow_to(sleds.sled_count, Sled { cargo: :food, amount: 0, place: :parked(route.coast) })
  var log = List.filled(stage, Cost { fuel: 0, food: 0, days: 0 })
  log[0].days = day - 1
  log[0].fuel = starting_fuel - in_tank - train.sum(sled => sled.holds(:fuel))
  Expedition { route: ground, order, sleds: all_sleds, log, in_tank }
}

// The convoy at some stage, with the hut where it belongs, two fuel sleds and one of food. The rest
// never left the coast.
fn light_convoy(stage: Stage) -> Expedition {
  var journey = Expedition.new(1)
  for id in [2, 3, 4, 6, 7, 8, 9, 10, 11] { journey.park(id) }
  if stage >= route.leg_count { journey.sleds[0].place = :parked(route.station) }
  journey.log = List.filled(stage, Cost { fuel: 0, food: 0, days: 0 })
  journey
}

test "all the fuel starts aboard" {
  expect Expedition.new(1).ledger() == Ledger { aboard: 720, in_depots: 0, delivered: 0, burned: 0 }
}

test "a leg takes what was shown, and leaves the depot behind" {
  var journey = light_convoy(0)
  shown = (journey.plan() else panic("it's at the coast")).cost()
  journey.drive()
  expect journey.camp() == 1 and journey.log == [shown]
  expect journey.ledger()
    == Ledger { aboard: 160 - shown.fuel, in_depots: 560, delivered: 0, burned: shown.fuel }
  expect sleds.aboard(journey.sleds, :food) == 26 and not journey.sleds[2].is_at(1)
}

test "a refused leg changes nothing" {
  var journey = Expedition.new(1)
  for id in 0..sleds.sled_count { journey.hitch(id, :fox) }
  before = copy journey
  expect journey.drive() fails Refusal.overloaded(:fox, :first)
  expect journey == before
}

test "a second trip's sleds rejoin their train at the next camp" {
  var journey = light_convoy(0)
  journey.hitch(5, :fox, :second)
  journey.drive()
  expect journey.log[0].days == 4 and journey.sleds[5].place == :hitched(:fox, :first)
}

test "the station takes the hut and its food" {
  var journey = light_convoy(5)
  journey.drive()
  expect journey.sleds[0].place == :parked(route.station)
  expect sleds.aboard(journey.sleds, :food) == 30 - 4 - 24
}

test "fuel is delivered by the sled or by the drum, and can be taken back" {
  var journey = light_convoy(6)
  journey.park(1)
  for _ in 0..3 { journey.deliver_drum(5) }
  journey.take_back_drum(5)
  expect journey.ledger() == Ledger { aboard: 78, in_depots: 560, delivered: 82, burned: 0 }
  journey.hitch(1, :ox)
  expect journey.ledger().delivered == 2
}

test "only fuel that's there can be moved, and only the station has a tank" {
  var journey = light_convoy(6)
  expect journey.deliver_drum(12) fails :not_fuel
  expect journey.take_back_drum(12) fails :not_fuel
  expect journey.take_back_drum(1) fails :sled_full
  for _ in 0..80 { journey.deliver_drum(1) }
  expect journey.deliver_drum(1) fails :sled_empty

  var elsewhere = light_convoy(each(5, 7))
  expect elsewhere.pour_off(1) fails :others_full
  expect elsewhere.pour_onto(1) fails :sled_full
}

test "nothing can be taken from an empty tank" {
  var journey = light_convoy(5)
  journey.drive()
  expect journey.take_back_drum(1) fails :tank_empty
}

test "the last leg ends at the coast" {
  var journey = light_convoy(11)
  journey.drive()
  expect journey.is_home() and journey.camp() == route.coast and journey.plan() is none
}

test "a wait comes from the emptiest hitched sleds, and leaves the hitching and the depot alone" {
  (relayed, depot) = (Place.hitched(:ox, :second), Place.parked(2))
  train = [fuel_sled(2), fuel_sled(80, relayed), food_sled(1), food_sled(30), fuel_sled(40, depot)]
  var journey = Crew { route: :with_weather("S"), stage: 2, day: 9, train }.journey()
  before = copy journey
  journey.wait()
  expect journey.sleds[..5]
    == [fuel_sled(0), fuel_sled(79, relayed), food_sled(0), food_sled(29), fuel_sled(40, depot)]
  expect journey.ledger().burned == before.ledger().burned + 3 and journey.log == before.log
  expect journey.day() == 10 and journey.forecast()[..5] == before.forecast()[1..]
}

test "overloads and an unhitched hut don't stop a wait" {
  var train = List.filled(8, fuel_sled(80))
  train.extend([food_sled(30), Sled.full(:hut, :parked(2))])
  var journey = Crew { route: :with_weather("...S"), stage: 2, day: 9, train }.journey()
  expect journey.wait() succeeds
}

test "a refused wait changes nothing, and what's in the depot doesn't count" {
  (pattern, fuel, food, reason) = each(
    ("....S", fuel_sled(80), food_sled(30), waiting.Refusal.no_storm),
    ("S", fuel_sled(80, :parked(2)), food_sled(30), waiting.Refusal.short_of_fuel(3)),
    ("S", fuel_sled(80), food_sled(30, :parked(2)), waiting.Refusal.short_of_food(2)),
  )
  var journey =
    Crew { route: :with_weather(pattern), stage: 2, day: 9, train: [fuel, food] }.journey()
  before = copy journey
  expect journey.wait_refusal() == reason
  expect journey.wait() fails
  expect journey == before
}

// So a journey that's still at the coast has nothing to lose by quitting.
test "no route has a storm to wait out on day 1" {
  for number in 1..=route.route_count { expect Expedition.new(number).wait_refusal() == :no_storm }
}

// Sleds, weather and crews for the tests to start from.
import random
import ./app { App }
import ./expedition { Expedition }
import ./route { Leg, Route, RouteNumber, Stage }
import ./sleds { Amount, Place, Sled }
import ./tractors { Order, Tractor }
import ./weather { Day, Forecast }

// A crew that has come to this stage by this day, with just these sleds.
//
// A route's number decides its weather. So a test that needs both some weather and some ground
// gives `ground`, which replaces the route's legs. The route then only lends its number and its
// weather.
pub data Crew {
  route: RouteChoice = :number(1),
  ground: Ground? = none,
  stage: Stage,
  day: Day,
  order: Order = tractors.heaviest_first,
  train: List<Sled> = [],
  in_tank: Size = 0,
}

// `with_weather` is the first of the `routes_with` that pattern from the crew's day on.
pub type RouteChoice = number(RouteNumber) | with_weather(Text)

pub type Ground = [Leg; route.leg_count]

pub const route_1_ground: Ground = Route.new(1).legs

pub fn every_leg(leg: Leg) -> Ground { [leg; route.leg_count] }

// These go before the crew's other sleds, so their ids begin at 0.
pub fn Crew.with_sleds(self, take first: List<Sled>) -> Crew {
  Crew { ..self, train: first + @train }
}

pub fn Crew.journey(self) -> Expedition {
  number = match @route {
    :number(given) => given
    :with_weather(pattern) => routes_with(@day, pattern)[0]
  }

  legs = @ground else Route.new(number).legs
  expedition.staged(Route { number, legs }, @stage, @day, @order, @train, @in_tank)
}

pub fn Crew.app(self) -> App { app.showing(@journey()) }

// Ready to leave the station, with more than enough for the way home.
pub const homeward_crew = Crew {
  ground: route_1_ground,
  stage: route.leg_count,
  day: 15,
  train: [fuel_sled(80), fuel_sled(80), food_sled(30)],
}

// Any camp on any route, with the sleds loaded, hitched and left in depots at random. Many are
// nearly empty, so that a wait runs them dry.
pub fn random_camp(edit rng: random.Rng) -> Expedition {
  stage = rng.between(1, route.last_stage - 1)
  var train = List<Sled>()
  for sled in Expedition.new(1).sleds[1..] {
    amount = rng.between(0, if rng.below(3) == 0 { 3 } else { sled.amount })
    place = if rng.below(2) == 0 {
      Place.parked(rng.between(route.coast, route.station))
    } else {
      :hitched(Tractor.all[rng.below(3)], if rng.below(12) == 0 { :second } else { :first })
    }

    train.push(Sled { ..sled, amount, place })
  }

  Crew {
    route: :number(rng.between(1, route.route_count)),
    stage,
    day: rng.between(3, 40),
    order: tractors.all_orders[rng.below(6)],
    train,
  }.journey()
}

pub fn behind(tractor: Tractor) -> Place { :hitched(tractor, :first) }

pub const hut = Sled.full(:hut, behind(:ox))

pub fn fuel_sled(amount: Amount, place: Place = :hitched(:fox, :first)) -> Sled {
  Sled { cargo: :fuel, amount, place }
}

pub fn food_sled(amount: Amount, place: Place = :hitched(:fox, :first)) -> Sled {
  Sled { cargo: :food, amount, place }
}

pub const drifted_flat = Leg { km: 60, snow: :drifted, slope: :flat }

// The Ox pulls 190, the Elk 350 and the Fox 220. Sled 1 is a full one behind the Fox.
pub fn heavy_train() -> List<Sled> {
  var train: List<Sled> = [hut]
  for tractor in [Tractor.fox, :fox, :elk, :elk, :elk, :ox] {
    train.push(Sled.full(:fuel, behind(tractor)))
  }

  for tractor in [Tractor.elk, :elk, :fox] { train.push(Sled.full(:food, behind(tractor))) }

  train
}

// A forecast that's calm but for one day. Today is 0.
pub fn storm_in(days: Int) -> Forecast {
  var forecast = weather.all_calm
  forecast[days] = :storm
  forecast
}

// The routes whose weather from `day` on is this, with a dot for a calm day and an S for a storm.
pub fn routes_with(day: Day, pattern: Str) -> List<RouteNumber> {
  var found = List<RouteNumber>()
  for number in 1..=route.route_count {
    if has_weather(number, day, pattern) { found.push(number) }
  }

  found
}

fn has_weather(number: RouteNumber, day: Day, pattern: Str) -> Bool {
  for ahead, mark in pattern.bytes {
    if (weather.forecast(number, day + ahead)[0] is :storm) != (mark == 'S') { return false }
  }

  true
}

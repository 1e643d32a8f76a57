// Sleds, weather and crews for the tests to start from.
import ./route { RouteNumber }
import ./sleds { Amount, Place, Sled }
import ./tractors { Tractor }
import ./weather { Day, Forecast }

pub fn behind(tractor: Tractor) -> Place { :hitched(tractor, :first) }

pub const hut = Sled.full(:hut, behind(:ox))

pub fn fuel_sled(amount: Amount, place: Place = :hitched(:fox, :first)) -> Sled {
  Sled { cargo: :fuel, amount, place }
}

pub fn food_sled(amount: Amount, place: Place = :hitched(:fox, :first)) -> Sled {
  Sled { cargo: :food, amount, place }
}

// The Ox pulls 190, the Elk 350 and the Fox 220.
pub fn heavy_train() -> List<Sled> {
  var train: List<Sled> = [hut]
  for tractor in [Tractor.fox, :fox, :elk, :elk, :elk, :ox] {
    train.push(Sled.full(:fuel, behind(tractor)))
  }

  for tractor in [Tractor.elk, :elk, :fox] { train.push(Sled.full(:food, behind(tractor))) }

  train
}

// A forecast that's calm but for one day. Today is 0.
pub fn storm_in(days: Int) -> Forecast {
  var forecast = weather.all_calm
  forecast[days] = :storm
  forecast
}

// The routes whose weather from `day` on is this, with a dot for a calm day and an S for a storm.
pub fn routes_with(day: Day, pattern: Str) -> List<RouteNumber> {
  var found = List<RouteNumber>()
  for number in 1..=route.route_count {
    if has_weather(number, day, pattern) { found.push(number) }
  }

  found
}

fn has_weather(number: RouteNumber, day: Day, pattern: Str) -> Bool {
  for ahead, mark in pattern.bytes {
    if (weather.forecast(number, day + ahead)[0] is :storm) != (mark == 'S') { return false }
  }

  true
}

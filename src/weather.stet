// Each route's weather. The rest of the game only ever sees it as a forecast.
import random
import ./route { RouteNumber }

// A storm's drag is added to the snow's.
pub table Sky | drag: Int {
  calm        | 0
  storm       | 60
}

// The convoy leaves the coast on day 1.
pub type Day = Int where it >= 1

// Today comes first.
pub type Forecast = [Sky; forecast_days]
pub const forecast_days = 6
pub const all_calm: Forecast = [:calm; forecast_days]

// The ground is drawn from stream 0 of the same seed.
const weather_stream = 1

// Calm spells and storms take turns without end.
fn sky_on(number: RouteNumber, day: Day) -> Sky {
  var rng = random.stream(number, weather_stream), days_left = Int(day)
  loop {
    days_left -= rng.between(4, 8)
    if days_left <= 0 { return :calm }
    days_left -= rng.between(1, 3)
    if days_left <= 0 { return :storm }
  }
}

pub fn forecast(number: RouteNumber, today: Day) -> Forecast {
  // It's never wrong.
  claim every ahead in 0..6 { result[ahead] == sky_on(number, today + ahead) }

  var days = all_calm
  for ahead in 0..forecast_days { days[ahead] = sky_on(number, today + ahead) }
  days
}

// So when a day comes, it's as any earlier forecast had it.
pub proof fn a_forecast_comes_true(number: RouteNumber, today: Day, ahead: Size) {
  require ahead < 6, today <= Int.max_value() - 10
  claim forecast(number, today + ahead)[0] == forecast(number, today)[ahead]
}

// Tomorrow's forecast, if the day that it adds is `added`.
pub fn a_day_on(days: Forecast, added: Sky) -> Forecast {
  [days[1], days[2], days[3], days[4], days[5], added]
}

// The sky over `count` days that begin `ahead` days from today, which is a storm if any of them has
// one. Days beyond the forecast are taken to be `unseen`.
pub fn sky_over(days: Forecast, ahead: Size, count: Size, unseen: Sky) -> Sky {
  claim (result is :storm) == any day in ahead..ahead + count {
    (if day < 6 { days[day] } else { unseen }) is :storm
  }

  for day in ahead..ahead + count {
    if (days.get(day) else unseen) is :storm { return :storm }
  }

  :calm
}

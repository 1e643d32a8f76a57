// Sitting tight for a day: what it costs, and when it's allowed.
import ./plan { Cost }
import ./sleds { Sled }
import ./weather { Forecast }

pub const cost = Cost { fuel: 3, food: plan.crates_per_day, days: 1 }

// How many days ahead a storm can be, and still be one to wait out.
pub const days_ahead = 3

pub type Refusal = no_storm | short_of_fuel(Int) | short_of_food(Int)

pub fn cost_of(days: Size) -> Cost {
  Cost { fuel: days * cost.fuel, food: days * cost.food, days }
}

// Returns why a crew with these drums and crates hitched can't wait, or none if it can.
pub fn refusal(forecast: Forecast, fuel: Size, food: Size) -> Refusal? {
  claim (result is none) == (has_storm_to_wait_out(forecast) and fuel >= 3 and food >= 2)

  // The reason that's given is a true one, and the weather comes first.
  claim if result is some(reason) {
    match reason {
      :no_storm => not has_storm_to_wait_out(forecast)
      :short_of_fuel(drums) => has_storm_to_wait_out(forecast) and drums > 0 and fuel + drums == 3
      :short_of_food(crates) =>
        has_storm_to_wait_out(forecast) and crates > 0 and food + crates == 2
    }
  }

  if not forecast[..1 + days_ahead].has(:storm) { return :no_storm }
  if fuel < cost.fuel { return :short_of_fuel(cost.fuel - fuel) }
  if food < cost.food { return :short_of_food(cost.food - food) }
  none
}

pub spec fn is_allowed(forecast: Forecast, train: [Sled]) -> Bool {
  has_storm_to_wait_out(forecast)
    and sleds.aboard(train, :fuel) >= 3
    and sleds.aboard(train, :food) >= 2
}

spec fn has_storm_to_wait_out(forecast: Forecast) -> Bool {
  forecast[0] is :storm or forecast[1] is :storm or forecast[2] is :storm or forecast[3] is :storm
}

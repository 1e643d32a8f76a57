// Sitting tight for a day: what it costs, and when it's allowed.
import ./plan { Cost, Plan }
import ./sleds { Sled }
import ./weather { Forecast, Sky }

pub const cost = Cost { fuel: 3, food: plan.crates_per_day, days: 1 }

// How many days ahead a storm can be, and still be one to wait out.
pub const days_ahead = 3

pub type Refusal = no_storm | short_of_fuel(Int) | short_of_food(Int)

pub fn cost_of(days: Size) -> Cost {
  Cost { fuel: days * cost.fuel, food: days * cost.food, days }
}

// Returns why a crew with these drums and crates hitched can't wait, or none if it can.
pub fn refusal(forecast: Forecast, fuel: Size, food: Size) -> Refusal? {
  claim (result is none) == (has_storm_to_wait_out(forecast) and fuel >= 3 and food >= 2)

  // The reason that's given is a true one, and the weather comes first.
  claim if result is some(reason) {
    match reason {
      :no_storm => not has_storm_to_wait_out(forecast)
      :short_of_fuel(drums) => has_storm_to_wait_out(forecast) and drums > 0 and fuel + drums == 3
      :short_of_food(crates) =>
        has_storm_to_wait_out(forecast) and crates > 0 and food + crates == 2
    }
  }

  if not forecast[..1 + days_ahead].has(:storm) { return :no_storm }
  if fuel < cost.fuel { return :short_of_fuel(cost.fuel - fuel) }
  if food < cost.food { return :short_of_food(cost.food - food) }
  none
}

// The same leg after a wait, as far as today's forecast shows. The day that tomorrow's will add is
// taken to be `unseen`.
pub fn plan_after(next: Plan, unseen: Sky) -> Plan {
  require sleds.aboard(next.sleds, :fuel) >= cost.fuel, sleds.aboard(next.sleds, :food) >= cost.food
  claim result.forecast[5] == unseen
    and every day in 0..5 { result.forecast[day] == next.forecast[day + 1] }

  var later = Plan { ..next, forecast: weather.a_day_on(next.forecast, unseen) }
  pay(edit later.sleds)
  later
}

pub fn pay(edit train: [Sled]) {
  proved require sleds.aboard(train, :fuel) >= cost.fuel, sleds.aboard(train, :food) >= cost.food

  sleds.draw(edit train, :fuel, cost.fuel)
  sleds.draw(edit train, :food, cost.food)
}

pub spec fn is_allowed(forecast: Forecast, train: [Sled]) -> Bool {
  has_storm_to_wait_out(forecast)
    and sleds.aboard(train, :fuel) >= 3
    and sleds.aboard(train, :food) >= 2
}

spec fn has_storm_to_wait_out(forecast: Forecast) -> Bool {
  forecast[0] is :storm or forecast[1] is :storm or forecast[2] is :storm or forecast[3] is :storm
}

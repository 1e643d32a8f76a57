// A way of hitching up for one leg: what it would cost, and whether it's allowed.
import ./route { Leg }
import ./sleds { Sled }
import ./tractors { Order, Tractor, Trip }
import ./weather { Forecast, Sky }

pub const days_per_trip = 2
pub const crates_per_day = 2

// `handover` is the food that has to be left over for the station at the end of this leg.
pub data Plan {
  leg: Leg,
  order: Order,
  sleds: List<Sled>,
  handover: Size = 0,
  forecast: Forecast = weather.all_calm,
}

pub data Cost { fuel: Size, food: Size, days: Size, is_stormy: Bool = false }

pub type Refusal =
  | overloaded(Tractor, Trip)
  | hut_left_behind
  | hut_taken_home
  | short_of_fuel(Int)
  | short_of_food(Int)

pub fn Plan.load(self, tractor: Tractor, trip: Trip) -> Size { sleds.load(@sleds, tractor, trip) }

// The tractors make their second trips together, so three take no longer than one.
fn Plan.days(self) -> Size {
  has_second_trip = @sleds.any(sled => sled.place is :hitched(_, :second))
  if has_second_trip { 2 * days_per_trip } else { days_per_trip }
}

// A storm on any of its days makes the whole leg stormy, so a second trip can run it into one.
pub fn Plan.sky(self) -> Sky {
  if @forecast[..@days()].has(:storm) { :storm } else { :calm }
}

pub fn Plan.limit(self, tractor: Tractor, trip: Trip) -> Int {
  tractors.limit(@leg, @sky(), @order, tractor, trip)
}

pub fn Plan.burn(self, tractor: Tractor, trip: Trip) -> Size {
  tractors.burn(@leg, @sky(), @order, tractor, trip, @load(tractor, trip))
}

pub fn Plan.cost(self) -> Cost {
  // Every tractor's burn is paid for, on both trips, and so is every day.
  claim result.fuel == @fuel_needed() and result.food == @food_needed()
  claim result.days == if @sleds.any(sled => sled.place is :hitched(_, :second)) { 4 } else { 2 }
  claim result.food == 2 * result.days
  claim result.is_stormy == (@sky() is :storm)
  claim result.is_stormy == any day in 0..result.days { @forecast[day] is :storm }

  fuel = Tractor.all.sum(tractor => @burn(tractor, :first) + @burn(tractor, :second))
  days = @days()
  Cost { fuel, food: days * crates_per_day, days, is_stormy: @sky() is :storm }
}

// Returns the foremost tractor whose load is over its limit, and on which trip.
pub fn Plan.overload(self) -> (Tractor, Trip)? {
  claim (result is none) == @is_within_limits()
  claim if result is some((tractor, trip)) { @load(tractor, trip) > @limit(tractor, trip) }

  for tractor in @order {
    if @load(tractor, :first) > @limit(tractor, :first) { return (tractor, :first) }
    if @load(tractor, :second) > @limit(tractor, :second) { return (tractor, :second) }
  }

  none
}

pub spec fn Plan.is_within_limits(self) -> Bool {
  every tractor in Tractor.all {
    @load(tractor, :first) <= @limit(tractor, :first)
      and @load(tractor, :second) <= @limit(tractor, :second)
  }
}

// Returns why the convoy can't set out like this, or none if it can.
pub fn Plan.refusal(self) -> Refusal? {
  claim (result is none) == @is_allowed()

  // The reason that's given is a true one.
  claim if result is some(reason) {
    match reason {
      :overloaded(tractor, trip) => @load(tractor, trip) > @limit(tractor, trip)
      :hut_left_behind => @leg.heading is :south and sleds.aboard(@sleds, :hut) == 0
      :hut_taken_home => @leg.heading is :home and sleds.aboard(@sleds, :hut) > 0
      :short_of_fuel(drums) => drums > 0 and sleds.aboard(@sleds, :fuel) + drums == @cost().fuel
      :short_of_food(crates) =>
        crates > 0 and sleds.aboard(@sleds, :food) + crates == @cost().food + @handover
    }
  }

  if @overload() is some((tractor, trip)) { return :overloaded(tractor, trip) }

  has_hut = sleds.aboard(@sleds, :hut) > 0
  if @leg.heading is :south and not has_hut { return :hut_left_behind }
  if @leg.heading is :home and has_hut { return :hut_taken_home }

  cost = @cost()
  fuel_missing = cost.fuel - sleds.aboard(@sleds, :fuel)
  food_missing = cost.food + @handover - sleds.aboard(@sleds, :food)
  if fuel_missing > 0 { return :short_of_fuel(fuel_missing) }
  if food_missing > 0 { return :short_of_food(food_missing) }
  none
}

pub spec fn Plan.is_allowed(self) -> Bool {
  @is_within_limits()
    and (sleds.aboard(@sleds, :hut) > 0) == (@leg.heading is :south)
    and sleds.aboard(@sleds, :fuel) >= @fuel_needed()
    and sleds.aboard(@sleds, :food) >= @food_needed() + @handover
}

pub spec fn Plan.fuel_needed(self) -> Int {
  firsts = @fuel_for(:ox, :first) + @fuel_for(:elk, :first) + @fuel_for(:fox, :first)
  firsts + @fuel_for(:ox, :second) + @fuel_for(:elk, :second) + @fuel_for(:fox, :second)
}

pub spec fn Plan.fuel_for(self, tractor: Tractor, trip: Trip) -> Int {
  tractors.exact_burn(@leg, @sky(), @order, tractor, trip, @load(tractor, trip))
}

pub spec fn Plan.food_needed(self) -> Int {
  if @load(:ox, :second) + @load(:elk, :second) + @load(:fox, :second) > 0 { 8 } else { 4 }
}

// The sentences that the game says.
import ./app { Notice }
import ./expedition { Expedition }
import ./outlook { Estimate, SpareFuel }
import ./plan { Cost, Refusal }
import ./route

pub fn drums(count: Int) -> Text { count.with_noun("drum", "drums") }

pub fn crates(count: Int) -> Text { count.with_noun("crate", "crates") }

pub fn cost(price: Cost) -> Text {
  "{price.fuel} fuel, {price.food} food, {price.days.with_noun("day", "days")}"
}

// The whole estimate, in one sentence.
pub fn way_home(estimate: Estimate) -> Text {
  fuel = estimate.spare_fuel else return cautious_way_home(estimate)
  gamble = if fuel.if_calm < 0 { "{-fuel.if_calm} short" } else { "{fuel.if_calm} spare" }
  food = margin(estimate.spare_food, "food")
  "Way home: about {margin(fuel.cautious, "fuel")} ({gamble} if calm), and {food}."
}

pub fn cautious_way_home(estimate: Estimate) -> Text {
  food = margin(estimate.spare_food, "food")
  match estimate.spare_fuel {
    some(fuel) => "Way home: about {margin(fuel.cautious, "fuel")}, and {food}."
    none => "Way home: about {estimate.way.fuel} fuel from the station. {food}."
  }
}

pub fn if_calm(fuel: SpareFuel) -> Text {
  "If it's calm beyond the forecast: about {margin(fuel.if_calm, "fuel")}."
}

fn margin(spare: Int, what: Str) -> Text {
  if spare < 0 { "{-spare} {what} short" } else { "{spare} {what} to spare" }
}

pub fn refusal(reason: Refusal) -> Text {
  match reason {
    :overloaded(tractor, :first) =>
      "The {tractor.title} is overloaded. Move a sled, reorder, or make a second trip (t)."
    :overloaded(tractor, :second) => "The {tractor.title} is overloaded on its second trip."
    :hut_left_behind => "The crew lives in the hut, so it has to come along."
    :hut_taken_home => "The hut stays at the station."
    :short_of_fuel(missing) => "The hitched sleds are {drums(missing)} of fuel short."
    :short_of_food(missing) => "The hitched sleds are {crates(missing)} of food short."
  }
}

pub fn notice(reason: Notice) -> Text {
  match reason {
    :pick_a_sled => "Pick a sled first, with the arrow keys."
    :hitch_it_first => "Hitch that sled first, with 1, 2 or 3."
    :cant_move_fuel(:not_fuel) => "That isn't a fuel sled."
    :cant_move_fuel(:sled_empty) => "That sled is empty."
    :cant_move_fuel(:sled_full) => "That sled is full."
    :cant_move_fuel(:tank_empty) => "The station's tank is empty."
    :cant_move_fuel(:others_full) => "No other hitched sled has room for fuel."
    :cant_move_fuel(:others_empty) => "No other hitched sled has fuel."
    :cant_wait(:no_storm) => "There's no storm to wait out, today or in the next three days."
    :cant_wait(:short_of_fuel(missing)) =>
      "The hitched sleds are {drums(missing)} of fuel short of a day's wait."
    :cant_wait(:short_of_food(missing)) =>
      "The hitched sleds are {crates(missing)} of food short of a day's wait."
  }
}

pub fn destination(journey: Expedition) -> Text {
  route.camp_name(route.camp_at(journey.stage() + 1))
}

// A test player that lays depots, but neither pours nor waits, delivers 140 to 200 on most routes.
pub table verdict(score: Int) -> Str {
  0         => "A long drive to deliver a hut."
  1..=99    => "The station will winter in the dark."
  100..=129 => "The station will get by, in its coats."
  130..=169 => "The station will be warm until spring."
  170..=199 => "Heat, light and hot showers. A fine traverse."
  else      => "They'll name a glacier after you."
}

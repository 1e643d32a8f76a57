// The sentences that the game says.
import ./app { Notice }
import ./plan { Cost, Refusal }

pub fn cost(price: Cost) -> Text { "{price.fuel} fuel, {price.food} food, {price.days} days" }

pub fn refusal(reason: Refusal) -> Text {
  match reason {
    :overloaded(tractor, :first) =>
      "The {tractor.title} is overloaded. Move a sled, reorder, or make a second trip (t)."
    :overloaded(tractor, :second) => "The {tractor.title} is overloaded on its second trip."
    :hut_left_behind => "The crew lives in the hut, so it has to come along."
    :hut_taken_home => "The hut stays at the station."
    :short_of_fuel(drums) =>
      "The hitched sleds are {drums.with_noun("drum", "drums")} of fuel short."
    :short_of_food(crates) =>
      "The hitched sleds are {crates.with_noun("crate", "crates")} of food short."
  }
}

pub table notice(reason: Notice) -> Str {
  :pick_a_sled    => "Pick a sled first, with the arrow keys."
  :hitch_it_first => "Hitch that sled first, with 1, 2 or 3."
}

import ./setup { storm_in }

test "a wait needs a storm today or in the next three days" {
  expect refusal(storm_in(each(0..4)), 3, 2) is none
  expect refusal(each(storm_in(4), storm_in(5), weather.all_calm), each(0, 80), each(0, 30))
    == :no_storm
}

test "a wait needs 3 drums and 2 crates" {
  expect refusal(storm_in(0), 2, 2) == :short_of_fuel(1)
  expect refusal(storm_in(0), 0, 0) == :short_of_fuel(3)
  expect refusal(storm_in(0), 3, 1) == :short_of_food(1)
}

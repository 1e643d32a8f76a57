// What a storm does to a leg.
import ../plan
import ../player { press_on, type_keys }
import ../setup { Crew, drifted_flat, every_leg, heavy_train }

const heavy_crew = Crew { ground: every_leg(drifted_flat), stage: 2, day: 9, train: heavy_train() }

test "a second trip runs a calm leg into a storm, and the cost line and the dialog say so" {
  var state = Crew { ..heavy_crew, route: :with_weather("...S") }.app()
  expect type_keys(edit state, "").text().contains("To Camp 3: 45 fuel, 4 food, 2 days")
  screen = press_on(edit state, :sled(1), "t")
  expect screen.contains("To Camp 3 (stormy): 62 fuel, 8 food, 4 days")
    and screen.contains("190/276")
  expect type_keys(edit state, "\r").text().contains("The leg is stormy")
  _ = type_keys(edit state, "n")
  _ = player.drive(edit state)
  expect state.journey.log.last() == plan.Cost { fuel: 62, food: 8, days: 4, is_stormy: true }
}

test "the same second trip is calm if the storm begins a day later" {
  var state = Crew { ..heavy_crew, route: :with_weather("....S") }.app()
  expect press_on(edit state, :sled(1), "t").contains("To Camp 3: 51 fuel, 8 food, 4 days")
}

test "a storm leaves nothing behind" {
  var state = Crew { ..heavy_crew, route: :with_weather("S...") }.app()
  expect type_keys(edit state, "").text().contains("(stormy): 56 fuel, 4 food, 2 days")
  state = Crew { ..heavy_crew, route: :number(state.journey.route.number), day: 10 }.app()
  expect type_keys(edit state, "").text().contains("To Camp 3: 45 fuel, 4 food, 2 days")
}

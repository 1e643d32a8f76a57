// The forecast, and that the screen gives away no weather beyond it.
import extra/tui
import ../app { App }
import ../player { lighten_the_ox, right, screen_after, type_keys }
import ../route
import ../setup { Crew, food_sled, fuel_sled, homeward_crew, route_1_ground }
import ../weather

test "the forecast is in words, and moves on with the days" {
  expect screen_after("").contains("Route 1  Day 1: calm, then calm calm calm calm STORM\n")
  expect screen_after("{lighten_the_ox}\ry")
    .contains("Day 5: calm, then STORM STORM STORM calm calm\n")
}

// The screen after these keys, colors included, without the route's number. Routes that are to be
// compared need numbers of the same length, since the forecast comes after the number.
fn screen_without_number(edit state: App, keys: Str) -> List<List<tui.Run>> {
  number = state.journey.route.number
  var rows = type_keys(edit state, keys).runs()
  for edit run in rows[0] { run.text = run.text.replace("Route {number}", "Route") }
  rows
}

test "the screen is the same whatever the weather is beyond the forecast" {
  (forecast, keys) = (each("......", "..SS..", "S....S"), each("", "\r", "{right}t", "{right}t\r"))
  var screens = Set<List<List<tui.Run>>>(), futures = Set<weather.Forecast>()
  for number in setup.routes_with(15, forecast).filter(number => number >= 100) {
    var state = Crew { ..homeward_crew, route: :number(number) }.app()
    screens.add(screen_without_number(edit state, keys))
    futures.add(weather.forecast(number, 21))
  }

  expect screens.size == 1 and futures.size > 1
}

test "a wait's dialog is the same whatever the day that tomorrow's forecast adds will bring" {
  (stage, pattern) = (each(4..route.last_stage), each("SS....", "S....S"))
  train = [fuel_sled(80), fuel_sled(80), food_sled(30), food_sled(30)]
  var screens = Set<List<List<tui.Run>>>()
  for added in [".", "S"] {
    number = setup.routes_with(25, pattern + added).last() else panic("no route has that weather")
    var state = Crew { route: :number(number), ground: route_1_ground, stage, day: 25, train }.app()
    screens.add(screen_without_number(edit state, "w"))
    expect state.dialog == :wait
  }

  expect screens.size == 1
}

// Giving up a journey, by starting again or by quitting.
import extra/term_ui as ui
import ../app { App }
import ../expedition { Expedition }
import ../pilot
import ../player { lighten_the_ox, render, screen_after, type_keys }
import ../route

test "n starts this route again, or the next one" {
  driven = "{lighten_the_ox}\ry"
  expect screen_after("{driven}nr") == screen_after("")
  expect screen_after("{driven}nx").contains("Route 2  Day 1")
  expect screen_after("{driven}n\x1b") == screen_after(driven)

  var last = App.new(999)
  expect type_keys(edit last, "nr").text().contains("Route 999  Day 1")
  expect type_keys(edit last, "nx").text().contains("Route 1  Day 1")
}

test "a second n leaves the question open, and Escape closes it" {
  var state = App.new(1)
  in_camp = type_keys(edit state, "{lighten_the_ox}\ry")
  for _ in 0..2 {
    expect type_keys(edit state, "n").text().contains("Start again from the coast?")
  }

  expect type_keys(edit state, "\x1b").runs() == in_camp.runs()
}

fn quits_after(keys: Str) -> Bool {
  var state = App.new(1)
  quits_from(edit state, keys, (80, 24))
}

fn quits_from(edit state: App, keys: Str, size: (Int, Int)) -> Bool {
  var session = ui.Session.new(size)
  session.send_keys(keys)
  _ = render(edit session, edit state)
  session.has_quit()
}

test "q asks first once the journey is under way" {
  driven = "{lighten_the_ox}\ry"
  expect quits_after("q") and quits_after("{driven}qy")
  expect not quits_after("{driven}q") and not quits_after("{driven}qny")
}

test "q closes the help to ask, and n goes back to the camp" {
  var state = App.new(1)
  in_camp = type_keys(edit state, "{lighten_the_ox}\ry")
  asked = type_keys(edit state, "?q").text()
  expect asked.contains("Give up this journey?") and not asked.contains("Press Enter to play.")
  expect type_keys(edit state, "n").runs() == in_camp.runs()
}

test "q asks first in a small window too" {
  var state = App.new(1)
  _ = type_keys(edit state, "{lighten_the_ox}\ry")
  before = copy state
  small = each((79, 24), (80, 23), (30, 6))
  expect not quits_from(edit state, "q", small)
  expect type_keys(edit state, "", small).text().contains("Give up this journey?")
  expect not quits_from(edit state, "n", small) and state == before
  expect quits_from(edit state, "qy", small)
}

// A journey at this stage that could either drive or wait, so that any dialog can be open.
fn free_to_choose(stage: route.Stage) -> App {
  for number in 1..=route.route_count {
    var journey = Expedition.new(number)
    for _ in 0..stage { expect pilot.play_leg(edit journey, lays_depots: true) }
    expect pilot.prepare_leg(edit journey, lays_depots: true)
    if journey.wait_refusal() is none { return app.showing(journey) }
  }

  panic("no route has a storm then")
}

test "no key gives up a journey unless the screen is asking whether to, on any page at any size" {
  var start = free_to_choose(each(1, 6, 11))
  start.dialog = if each(false, true) { each(app.Dialog.all) } else { none }
  size = each((80, 24), (131, 41), (79, 24), (80, 23), (30, 6))

  var survey = ui.Session.new(size)
  shown = render(edit survey, edit start).text()
  is_asking = shown.contains("Give up this journey?") or shown.contains("Start again from")
  for event in survey.active_events() {
    var state = copy start, session = ui.Session.new(size)
    _ = render(edit session, edit state)
    session.send_event(event)
    _ = render(edit session, edit state)
    is_given_up = session.has_quit() or state.journey.stage() < start.journey.stage()
    expect is_asking or not is_given_up
  }
}

// Whatever keys are pressed, the player is only charged what the screen showed.
import random
import extra/term_ui as ui
import extra/tui
import ../app { App }
import ../audit
import ../player { play_leg, prepare_leg, render }
import ../route

// Random keys seldom make Enter and y in a row, or w and y, so those are steps of their own.
type Step = press(u8) | drive | wait

// Presses one key, and checks what it cost against the screen that it was pressed on.
fn press_fairly(edit session: ui.Session, edit state: App, event: tui.Event) {
  before = copy state
  shown = render(edit session, edit state).text()
  session.send_event(event)
  _ = render(edit session, edit state)

  may_restart = before.dialog == :new_game or before.is_over()
  if state.journey.stage() > before.journey.stage() {
    expect event == :key(:char('y'), :plain)
    audit.expect_charged_as_shown(before.journey, shown, state.journey)
  } else if state.journey.days_waited > before.journey.days_waited {
    expect event == :key(:char('y'), :plain)
    audit.expect_wait_charged_as_shown(before.journey, shown, state.journey)
  } else if not (may_restart and state == App.new(state.journey.route.number)) {
    audit.expect_nothing_charged(before.journey, state.journey)
  }
}

fn take_step(edit session: ui.Session, edit state: App, step: Step) {
  match step {
    :press(choice) => {
      events = session.active_events()
      press_fairly(edit session, edit state, events[choice % events.size])
    }
    :drive => for key in [tui.Key.enter, :char('y')] {
      press_fairly(edit session, edit state, :key(key, :plain))
    }
    :wait => for key in [tui.Key.char('w'), :char('y')] {
      press_fairly(edit session, edit state, :key(key, :plain))
    }
  }
}

test "whatever is pressed, only y in a dialog costs anything, and it costs what was shown" (
  number: route.RouteNumber,
  stage: route.Stage,
  steps: List<Step>,
) {
  set_time_limit(120s)
  var state = App.new(number), session = ui.Session.new((80, 24))
  for _ in 0..stage { _ = play_leg(edit state) }
  _ = render(edit session, edit state)
  for step in steps.first_items(40) { take_step(edit session, edit state, step) }
}

// Most random trains are refused, so this starts from ones that can be driven, in every camp.
test "a player who changes a good train at random is charged what was shown" {
  set_time_limit(120s)
  var rng = random.new(each(0..4)), legs_driven = 0
  var state = App.new(1 + rng.below(route.route_count))
  while not state.is_over() {
    prepare_leg(edit state)
    for _ in 0..4 {
      var changed = copy state, session = ui.Session.new((80, 24))
      _ = render(edit session, edit changed)
      for _ in 0..8 {
        take_step(edit session, edit changed, :press(u8(rng.below(256))))
      }

      take_step(edit session, edit changed, :drive)
      if changed.journey.stage() > state.journey.stage() { legs_driven += 1 }
    }

    _ = player.drive(edit state)
  }

  expect legs_driven >= 10
}

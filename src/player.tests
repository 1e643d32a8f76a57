// Plays the game by its keys, for the tests. A Session runs the view with no terminal.
import extra/term_ui as ui
import extra/tui { Frame }
import ./app { App, Pick }
import ./audit
import ./expedition { Expedition }
import ./pilot
import ./route
import ./sleds
import ./tractors
import ./view

pub const up = "\x1b[A"
pub const down = "\x1b[B"
pub const right = "\x1b[C"
pub const left = "\x1b[D"

// Route 1 starts with the Ox overloaded, and these keys mend that.
pub const lighten_the_ox = "{left}t{left}t"

// The keys for a whole game on route 999, which gets home and delivers nothing.
pub fn home_on_route_999() -> Text {
  south = ["", "{left}d", "{left}d{up}t{up}t{left}t", "{up}{right}d", "", ""]
  home = ["", "", "", "{up}1", "", "{up}1"]
  [south, home].flat_map(way => way.map(hitching => "{hitching}\ry")).join("")
}

// Every screen that a test draws at the usual size is compared with the game.
pub fn render(edit session: ui.Session, edit state: App) -> Frame {
  frame = session.render((edit provider) => with ui.View = edit provider { view.show(edit state) })
  if (frame.columns, frame.rows) == (80, 24) { audit.expect_true_screen(state, frame) }
  frame
}

// Types these keys, and returns the screen.
pub fn type_keys(edit state: App, keys: Str, size: (Int, Int) = (80, 24)) -> Frame {
  var session = ui.Session.new(size)
  session.send_keys(keys, uses_alt: false)
  render(edit session, edit state)
}

// The screen after these keys, in a new game on route 1.
pub fn screen_after(keys: Str) -> Text {
  var state = App.new(1)
  type_keys(edit state, keys).text()
}

// Moves the cursor as the arrow keys do.
fn go_to(edit state: App, wanted: Pick) {
  for _ in 0..4 {
    for _ in 0..=sleds.sled_count {
      if state.pick == wanted { return }
      state.move_cursor(1, 0)
    }

    state.move_cursor(0, 1)
  }

  panic("the cursor can't reach {wanted}")
}

pub fn press_on(edit state: App, pick: Pick, keys: Str) -> Text {
  go_to(edit state, pick)
  type_keys(edit state, keys).text()
}

// Has the pilot hitch up all else that's useful, makes its moves with the keys, and drives.
pub fn drive_leg(
  edit state: App,
  leaving: [sleds.SledId] = [],
  taking: [sleds.SledId] = [],
) -> Text {
  var wanted = copy state.journey
  var train = pilot.useful_sleds(wanted).filter(id => not leaving.has(id))
  train.extend(taking)
  expect pilot.hitch_up(edit wanted, train)
  arrange_as(edit state, wanted)
  drive(edit state)
}

// Drives with all that's useful, unless the crew can only wait.
pub fn push_on(edit state: App) -> Text {
  if state.prospect is :must_wait { wait(edit state) } else { drive_leg(edit state) }
}

// Drives a leg for which the pilot also lays depots and delivers what it can spare.
pub fn play_leg(edit state: App) -> Text {
  prepare_leg(edit state)
  drive(edit state)
}

pub fn prepare_leg(edit state: App) {
  var wanted = copy state.journey
  expect pilot.prepare_leg(edit wanted, lays_depots: true)
  arrange_as(edit state, wanted)
}

fn arrange_as(edit state: App, wanted: Expedition) {
  for at, tractor in wanted.order { _ = press_on(edit state, :tractor(tractor), "{at + 1}") }
  for id, sled in wanted.sleds {
    delivered = state.journey.sleds[id].amount - sled.amount
    if delivered > 0 {
      _ = press_on(edit state, :sled(id), "U".repeat(delivered / 10) + "u".repeat(delivered % 10))
    }

    if sled.place == state.journey.sleds[id].place { continue }
    _ = press_on(edit state, :sled(id), match sled.place {
      :hitched(tractor, :first) => "{tractors.position_of(wanted.order, tractor) + 1}"
      :hitched(tractor, :second) => "{tractors.position_of(wanted.order, tractor) + 1}t"
      :parked(_) => "d"
    })
  }

  expect state.journey == wanted
}

pub fn drive(edit state: App) -> Text {
  before = copy state.journey
  shown = type_keys(edit state, "\r").text()
  screen = type_keys(edit state, "y").text()
  audit.expect_charged_as_shown(before, shown, state.journey)
  screen
}

pub fn wait(edit state: App) -> Text {
  before = copy state.journey
  shown = type_keys(edit state, "w").text()
  screen = type_keys(edit state, "y").text()
  audit.expect_wait_charged_as_shown(before, shown, state.journey)
  screen
}

pub fn at_station() -> App {
  var state = App.new(1)
  for _ in 0..route.leg_count { _ = drive_leg(edit state) }
  state
}

pub fn full_fuel_sled(state: App) -> Pick {
  :sled(
    state.journey.sleds.find_where(sled => sled.is_hitched() and sled.holds(:fuel) == 80)
      else panic("none is full")
  )
}

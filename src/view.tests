// A Session runs the view with no terminal.

const up = "\x1b[A"
const down = "\x1b[B"
const right = "\x1b[C"
const left = "\x1b[D"

fn render(edit session: ui.Session, edit state: App) -> Frame {
  session.render((edit provider) => with ui.View = edit provider { show(edit state) })
}

// Types these keys, and returns the screen.
fn type_keys(edit state: App, keys: Str, size: (Int, Int) = (80, 24)) -> Frame {
  var session = ui.Session.new(size)
  session.send_keys(keys, uses_alt: false)
  render(edit session, edit state)
}

fn screen_after(keys: Str) -> Text {
  var state = App.new(1)
  type_keys(edit state, keys).text()
}

fn picked_after(keys: Str) -> Text {
  var state = App.new(1)
  ui.highlighted_text(type_keys(edit state, keys)).trim()
}

test "the screen shows the route, the trains and the fuel" {
  screen = screen_after("")
  expect screen.contains("Coast      Camp 1      Camp 2") and screen.contains("km steep")
  expect screen.contains("/⌂⌂\\ [80] [80] [80] [80]")
  expect screen.contains("720 aboard, 0 in depots, 0 delivered, 0 burned")
}

test "the arrows move the cursor, which wraps around" {
  expect picked_after("") == "1 Ox"
    and picked_after(down) == "2 Elk"
    and picked_after(up) == "3 Fox"
  expect picked_after(right) == "/⌂⌂\\" and picked_after(left) == "[80]"
  expect picked_after(left + down) == "(30)" and picked_after(left + up) == "(30)"
}

test "the cursor follows a sled into the depot, and can come back for it" {
  expect picked_after("{right}d") == "/⌂⌂\\"
  expect picked_after("{right}d{down}") == "[80]"
  expect picked_after("{right}d{down}{left}{up}") == "/⌂⌂\\"
}

test "a number moves a tractor to that place, with its train" {
  var state = App.new(1)
  _ = type_keys(edit state, "3")
  expect state.journey.order == [:fox, :elk, :ox]
  expect state.journey.sleds == App.new(1).journey.sleds
}

test "a number hitches a sled to the tractor in that place" {
  var state = App.new(1)
  screen = type_keys(edit state, "3{right}1").text()
  expect state.journey.sleds[0].place == :hitched(:fox, :first)
  expect screen.contains("The Fox is overloaded.") and screen.contains("!!!!!!!!!! 320/")
}

test "a sled that's left shows in the ledger" {
  expect screen_after("{left}d").contains("640 aboard, 80 in depots")
}

test "t puts a sled on the second trip, and takes it off again" {
  screen = screen_after("{left}t")
  expect screen.contains("[80] ┊ [80]") and screen.contains("8 food, 4 days")
  expect screen_after("{left}tt") == screen_after("")
}

test "a key that doesn't apply says why, until the next key" {
  expect screen_after(each("d", "t")).contains("Pick a sled first")
  expect screen_after("{left}dt").contains("Hitch that sled first")
  expect screen_after("d{left}") == screen_after("")
}

test "all the sleds fit behind one tractor" {
  var state = App.new(1)
  for (row, count) in [(down, 5), (up, 3)] {
    for _ in 0..count {
      _ = type_keys(edit state, "{row}{right}1")
      while state.pick is :sled(_) { _ = type_keys(edit state, left) }
    }
  }

  screen = type_keys(edit state, "{left}t").text()
  expect screen.contains("/⌂⌂\\" + " [80]".repeat(9) + " (30) (30) ┊ (30)")
}

test "a small window takes no moves" {
  var state = App.new(1)
  screen = type_keys(edit state, "3", each((79, 24), (80, 23)))
  expect screen.text().contains("Make the window at least 80 by 24") and state == App.new(1)
}

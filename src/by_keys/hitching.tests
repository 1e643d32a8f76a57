// Picking sleds and tractors, and moving them about in a camp.
import extra/term_ui as ui
import ../app { App }
import ../player { down, left, lighten_the_ox, right, screen_after, type_keys, up }

fn picked_after(keys: Str) -> Text {
  var state = App.new(1)
  ui.highlighted_text(type_keys(edit state, keys)).trim()
}

test "the arrows move the cursor, which wraps around" {
  expect picked_after("") == "1 Ox"
    and picked_after(down) == "2 Elk"
    and picked_after(up) == "3 Fox"
  expect picked_after(right) == "/⌂⌂\\" and picked_after(left) == "[80]"
  expect picked_after(left + down) == "(30)" and picked_after(left + up) == "(30)"
}

test "the cursor follows a sled into the depot, and can come back for it" {
  expect picked_after("{right}d") == "/⌂⌂\\"
  expect picked_after("{right}d{down}") == "[80]"
  expect picked_after("{right}d{down}{left}{up}") == "/⌂⌂\\"
}

test "a number moves a tractor to that place, with its train" {
  var state = App.new(1)
  _ = type_keys(edit state, "3")
  expect state.journey.order == [:fox, :elk, :ox]
  expect state.journey.sleds == App.new(1).journey.sleds
}

test "a number hitches a sled to the tractor in that place" {
  var state = App.new(1)
  screen = type_keys(edit state, "3{right}1").text()
  expect state.journey.sleds[0].place == :hitched(:fox, :first)
  expect screen.contains("The Fox is overloaded.") and screen.contains("!!!!!!!!!! 320/")
}

test "a sled that's left shows in the ledger" {
  expect screen_after("{left}d").contains("640 aboard, 80 in depots")
}

test "t puts a sled on the second trip, and takes it off again" {
  screen = screen_after("{left}t")
  expect screen.contains("[80] ┊ [80]") and screen.contains("8 food, 4 days")
  expect screen_after("{left}tt") == screen_after("")
}

test "a number puts a sled that was on the second trip back on the first" {
  screen = screen_after("{lighten_the_ox}1")
  expect screen.contains("To Camp 1: 52 fuel, 8 food, 4 days")
  expect screen.contains("370/337 burns 22") and screen.contains(" 90/588 burns 11")
  expect screen.contains("The Ox is overloaded.")
}

test "a key that doesn't apply says why, until the next key" {
  expect screen_after(each("d", "t")).contains("Pick a sled first")
  expect screen_after("{left}dt").contains("Hitch that sled first")
  expect screen_after("d{left}") == screen_after("")
}

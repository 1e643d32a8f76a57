// How the screen is laid out. What the keys do is tested in by_keys/.
import ./player { down, drive_leg, left, play_leg, press_on, right, screen_after, type_keys, up }

test "the screen shows the route, the trains and the fuel" {
  screen = screen_after("")
  expect screen.contains("Coast      Camp 1      Camp 2") and screen.contains("km steep")
  expect screen.contains("/⌂⌂\\ [80] [80] [80] [80]")
  expect screen.contains("720 aboard, 0 in depots, 0 delivered, 0 burned")
}

test "all the sleds fit behind one tractor" {
  var state = App.new(1)
  for (row, count) in [(down, 5), (up, 3)] {
    for _ in 0..count {
      _ = type_keys(edit state, "{row}{right}1")
      while state.pick is :sled(_) { _ = type_keys(edit state, left) }
    }
  }

  screen = type_keys(edit state, "{left}t").text()
  expect screen.contains("/⌂⌂\\" + " [80]".repeat(9) + " (30) (30) ┊ (30)")
}

test "a small window takes no moves" {
  var state = App.new(1)
  screen = type_keys(edit state, "3", each((79, 24), (80, 23)))
  expect screen.text().contains("Make the window at least 80 by 24") and state == App.new(1)
}

test "a larger window has the same screen in its middle" {
  var state = App.new(1)
  usual =
    screen_after("").lines().map(row => if row.is_empty() { "" } else { " ".repeat(10) + row })
  larger = type_keys(edit state, "", (100, 30)).text()
  expect larger.trim_end() == "\n\n\n" + usual.join("\n")
}

test "the screen is true all through a journey with depots and second trips" {
  var state = App.new(each(1, 2, 42, 999)), has_laid_depots = false
  while not state.is_over() {
    _ = play_leg(edit state)
    has_laid_depots = has_laid_depots or state.journey.ledger().in_depots > 0
  }

  expect state.journey.is_home() and has_laid_depots
  expect state.journey.log.any(cost => cost.days == 4)
}

test "the chart shows the ground in order, and what's in each depot" {
  var state = App.new(1)
  _ = drive_leg(edit state, leaving: [9])
  _ = drive_leg(edit state, leaving: [7, 8, 12])
  _ = press_on(edit state, :sled(11), "d")
  expect type_keys(edit state, "").text().lines()[1..8] == [
    "                                                                            ⌂",
    "                           ▪▪►                           ▁▁▁▂▂▃▃▃▄▄▅▅▆▆▆▇▇██████",
    "~~~~▂▂▂▂▂▂▂▂▂▂▂▂▂▂▂▂▂▂▂▂▂▂▂▂▂▃▃▃▃▃▃▄▄▄▄▄▄▅▅▅▅▅▅▆▆▆▆▆▆▇▇█████████████████████████",
    "  Coast      Camp 1      Camp 2      Camp 3      Camp 4      Camp 5      Station",
    "     40 km flat  70 km flat  50 km hill  90 km hill  60 km steep 80 km steep",
    "      soft ←16    soft ←28   drifted ←18 drifted ←34  deep ←28    hard ←30",
    "  [80]      [160](30)     (30)",
  ]
}

test "the gauge of the heaviest train fits on the screen" {
  var state = App.new(1)
  for id in 0..sleds.sled_count { _ = press_on(edit state, :sled(id), "1t") }
  expect type_keys(edit state, "").text().contains("2nd trip !!!!!!!!!! 1030/588 burns 32")
}

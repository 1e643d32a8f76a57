// These tests run the real main on a fake terminal. Time is simulated, so waiting takes no time.
import sockets { FakeSignals }
import system { FakeEnv, FakeLog, FakeStdin, FakeStdout }
import unix { FakeTerminal }
import extra/tui
import ./player

with Env = FakeEnv.new(),
  Log = FakeLog.new(),
  Signals = FakeSignals.new(),
  Stdin = FakeStdin { input: [], stays_open: true },
  Stdout, Console = FakeStdout.new(),
  Terminal = FakeTerminal.new()

// What the terminal showed just before the program left its screen.
fn last_screen() -> Text {
  var terminal_screen = tui.Pane.new(80, 24, 0)
  _ = terminal_screen.push(Stdout.out.cut_bytes("\x1b[?1049l").0)
  terminal_screen.frame(0).text()
}

test "q quits, and the terminal is put back" {
  // If the q were lost, the program would rightly keep running.
  run_as_written()
  Stdin.after(1s, "\r")
  Stdin.after(2s, "q")
  expect main() == 0 and Terminal.mode is :normal
  expect last_screen().contains("Route 1")
}

test "Ctrl-C isn't a success" {
  run_as_written()
  Stdin.after(1s, "\x03")
  expect main() == 130
}

test "the terminal is put back after SIGTERM" {
  run_as_written()  // If the signal were lost, the program would rightly keep running.
  Signals.after(1s, :term)
  _ = main()
  expect Terminal.mode is :normal and Signals.exit_signal == :term
}

test "it says so if there's no terminal" {
  Terminal.attached = false
  expect main() == 1 and Log.lines.any(line => line.contains("can't use the terminal"))
}

test "--route chooses the route" {
  run_as_written()
  Env.arguments = ["--route", "999"]
  Stdin.after(1s, "\r")
  Stdin.after(2s, "q")
  expect main() == 0 and last_screen().contains("Route 999")
}

test "-r is short for --route" {
  run_as_written()
  Env.arguments = [each("-r", "--route"), "42"]
  Stdin.after(1s, "\r")
  Stdin.after(2s, "q")
  expect main() == 0 and last_screen().contains("To Camp 1: 72 fuel, 4 food, 2 days")

  var state = App.new(42)
  expect last_screen() == player.type_keys(edit state, "").text()
}

test "q on the ending is a success, and so is q in the game that x starts from there" {
  run_as_written()
  (keys, page) = each(("?\r", "The crew is home."), ("?\rx", "Route 1  Day 1:"))
  Env.arguments = ["--route", "999"]
  Stdin.after(1s, "\r{player.home_on_route_999()}{keys}")
  Stdin.after(2s, "q")
  expect main() == 0 and last_screen().contains(page)
}

test "a route that doesn't exist is refused" {
  run_as_written()
  Env.arguments = ["--route", each("0", "1000", "south")]
  expect main() == 2
}

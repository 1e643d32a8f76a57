// What the screen shows, and what each key does. A view runs again after every key, so it only
// changes the state inside a handler.
import extra/term_ui as ui
import extra/tui { Frame, Style }
import ./app { App }
import ./chart
import ./expedition { Expedition }
import ./help
import ./outlook { Estimate }
import ./paint
import ./plan { Plan }
import ./report
import ./sleds
import ./tractors { Trip }
import ./waiting
import ./words
import ./yard

const columns_needed = 80
const rows_needed = 24

pub fn show(edit state: App) {
  ui.with_size((columns, rows) => {
    // A screen that's cut off could hide a leg's cost, so the game waits for a larger one.
    if columns < columns_needed or rows < rows_needed {
      ui.text("Make the window at least {columns_needed} by {rows_needed}, or press q to quit.")
      if ui.is_pressed(:char('q')) { ask_to_quit(edit state) }
      if state.dialog == :quit { quit_dialog(edit state) }
    } else {
      margin = ((columns - columns_needed) / 2, (rows - rows_needed) / 2)
      ui.column(height: :fill, padding: margin, () => game(edit state))
    }
  })
}

fn game(edit state: App) {
  if state.dialog == :help {
    help.show()
    if ui.is_pressed(:enter) or ui.is_pressed(:escape) or ui.is_pressed(:char('?')) {
      state.dialog = none
    }

    if ui.is_pressed(:char('q')) { ask_to_quit(edit state) }
    return
  }

  // A notice lasts until the next key.
  ui.intercept_keys(_ => {
    state.notice = none
    false
  })

  if state.journey.plan() is some(next) {
    estimate = outlook.estimate(state.journey)
    title_and_chart(state.journey, estimate.way.burns)
    if state.is_stranded() { ending(edit state) } else { camp(edit state, next, estimate) }
  } else {
    title_and_chart(state.journey, burns_home: [])
    ending(edit state)
  }

  if ui.is_pressed(:char('?')) { state.dialog = :help }
  if ui.is_pressed(:char('q')) { ask_to_quit(edit state) }
  if state.dialog == :new_game { new_game_dialog(edit state) }
  if state.dialog == :quit { quit_dialog(edit state) }
}

fn title_and_chart(journey: Expedition, burns_home: [Int]) {
  ui.canvas(height: :fixed(1), (edit frame) => draw_title(edit frame, journey))
  ui.canvas(
    height: :fixed(chart.height),
    (edit frame) => chart.draw(edit frame, journey, burns_home),
  )
}

// Nothing is saved, so a journey that's under way isn't given up on one key.
fn ask_to_quit(edit state: App) {
  if state.journey.stage() == 0 or state.is_over() { ui.quit() } else { state.dialog = :quit }
}

fn quit_dialog(edit state: App) {
  ui.dialog("quit", "Give up this journey?", () => {
    if ui.is_pressed(:char('y'), help: "quit") { ui.quit() }
    if ui.is_pressed(:escape, help: "keep playing") or ui.is_pressed(:char('n')) {
      state.dialog = none
    }

    ui.key_help()
  })
}

fn new_game_dialog(edit state: App) {
  ui.dialog("new game", "Start again from the coast?", width: :fixed(56), () => {
    if ui.is_pressed(:char('r'), help: "this route") { state.restart() }
    if ui.is_pressed(:char('x'), help: "the next route") { state.start_next_route() }
    if ui.is_pressed(:escape, help: "keep playing") { state.dialog = none }
    ui.key_help()
  })
}

fn camp(edit state: App, next: Plan, estimate: Estimate) {
  ui.canvas(height: :fixed(1), (edit frame) => draw_quote(edit frame, state.journey, next))
  ui.canvas(height: :fixed(yard.height), (edit frame) => yard.draw(edit frame, state, next))
  status(state, next)
  ui.canvas(height: :fixed(1), (edit frame) => draw_ledger(edit frame, state.journey))
  ui.label(" ← {words.way_home(estimate)}", style: margin_style(estimate))
  ui.label(
    " ←↑↓→ pick  1-3 move  d leave  t 2nd  Enter drive  w wait  n new  ? help  q quit",
    style: paint.faint,
  )

  if ui.is_pressed(:left) { state.move_cursor(-1, 0) }
  if ui.is_pressed(:right) { state.move_cursor(1, 0) }
  if ui.is_pressed(:up) { state.move_cursor(0, -1) }
  if ui.is_pressed(:down) { state.move_cursor(0, 1) }
  if ui.is_pressed(:char('1')) { state.send_to(0) }
  if ui.is_pressed(:char('2')) { state.send_to(1) }
  if ui.is_pressed(:char('3')) { state.send_to(2) }
  if ui.is_pressed(:char('d')) { state.park() }
  if ui.is_pressed(:char('t')) { state.switch_trip() }
  if ui.is_pressed(:char('u')) { state.move_fuel(:off, 1) }
  if ui.is_pressed(:char('U')) { state.move_fuel(:off, 10) }
  if ui.is_pressed(:char('l')) { state.move_fuel(:onto, 1) }
  if ui.is_pressed(:char('L')) { state.move_fuel(:onto, 10) }
  if ui.is_pressed(:enter) { state.ask_to_drive() }
  if ui.is_pressed(:char('w')) { state.ask_to_wait() }
  if ui.is_pressed(:char('n')) { state.dialog = :new_game }
  if state.dialog == :departure { departure(edit state, next, estimate) }
  if state.dialog == :wait { wait_dialog(edit state) }
}

// Accepting takes another key than asking, so that a held key can't drive a leg unseen.
fn departure(edit state: App, next: Plan, estimate: Estimate) {
  ui.dialog("departure", "Drive to {words.destination(state.journey)}?", width: :fixed(68), () => {
    for trip in Trip.all {
      for tractor in next.order {
        burn = next.burn(tractor, trip)
        if burn == 0 { continue }
        who = if trip is :first { "{tractor.title}" } else { "{tractor.title}, 2nd trip" }
        load = "pulls {next.load(tractor, trip)} of {next.limit(tractor, trip)}"
        ui.label("{who.pad_end(16)}{load.pad_end(20)}burns {burn}")
      }
    }

    ui.separator()
    ui.label("Cost: {words.cost(next.cost())}", style: paint.strong)
    if next.cost().is_stormy {
      ui.label("The leg is stormy, and these figures allow for that.", style: paint.storm)
    }

    if next.handover > 0 {
      ui.label("The station takes the hut and {words.crates(next.handover)}.")
    }

    if state.journey.is_at_station() {
      ui.label("You deliver {words.drums(state.journey.ledger().delivered)}, for good.")
    }

    way_home_in_dialog(estimate)
    ui.separator()
    if ui.is_pressed(:char('y'), help: "drive") { state.drive() }
    if ui.is_pressed(:escape, help: "not yet") or ui.is_pressed(:char('n')) { state.dialog = none }
    ui.key_help()
  })
}

fn wait_dialog(edit state: App) {
  ui.dialog("wait", "Wait a day in camp?", width: :fixed(68), () => {
    ui.label("Cost: {words.cost(waiting.cost)}", style: paint.strong)
    ui.label("After the wait, by today's forecast:")
    way_home_in_dialog(outlook.estimate(state.journey, :after_wait))
    ui.separator()
    if ui.is_pressed(:char('y'), help: "wait") { state.wait() }
    if ui.is_pressed(:escape, help: "not now") or ui.is_pressed(:char('n')) { state.dialog = none }
    ui.key_help()
  })
}

fn ending(edit state: App) {
  report.show(state.journey)
  ui.canvas(height: :fixed(1), (edit frame) => draw_ledger(edit frame, state.journey))
  ui.label(" r this route again  x the next route  ? help  q quit", style: paint.faint)
  if ui.is_pressed(:char('r')) { state.restart() }
  if ui.is_pressed(:char('x')) { state.start_next_route() }
}

fn status(state: App, next: Plan) {
  if state.notice is some(notice) { return ui.label(" {words.notice(notice)}", style: paint.bad) }
  if state.prospect is :must_wait {
    return ui.label(
      " There's no way to hitch up for this leg today. The crew can only wait (w).",
      style: paint.bad,
    )
  }

  if next.refusal() is some(reason) {
    return ui.label(" {words.refusal(reason)}", style: paint.bad)
  }

  hint = if state.journey.is_at_station() {
    "Deliver a sled with d, or a drum with u (U for 10). l and L take fuel back."
  } else {
    "Ready to drive. Pour a drum off a sled with u, or onto it with l (U, L for 10)."
  }

  ui.label(" {hint}", style: paint.good)
}

// A dialog is narrower, so the gamble has a line of its own.
fn way_home_in_dialog(estimate: Estimate) {
  ui.label(words.cautious_way_home(estimate), style: margin_style(estimate))
  if estimate.spare_fuel is some(fuel) { ui.label(words.if_calm(fuel)) }
}

fn margin_style(estimate: Estimate) -> Style {
  if estimate.is_short() { paint.bad } else { paint.plain }
}

// In a camp, the forecast follows the day, as in "Day 9: calm, then calm calm STORM calm calm".
fn draw_title(edit frame: Frame, journey: Expedition) {
  var pieces: List<(Text, Style)> = [
    ("SLED TRAINS SOUTH", paint.strong),
    ("  Route {journey.route.number}", paint.plain),
    ("  Day {journey.day()}", paint.plain),
  ]

  if not journey.is_home() {
    for ahead, sky in journey.forecast() {
      pieces.push(
        (
          match ahead {
            0 => ": "
            1 => ", then "
            else => " "
          },
          paint.plain,
        )
      )
      pieces.push(if sky is :storm { ("STORM", paint.storm) } else { ("calm", paint.plain) })
    }
  }

  paint.line(edit frame, 1, 0, pieces)
}

fn draw_quote(edit frame: Frame, journey: Expedition, next: Plan) {
  frame.put(0, 0, "─".repeat(frame.columns), paint.faint)
  paint.line(edit frame, 1, 0, [
    (" To {words.destination(journey)}", paint.plain),
    (if next.cost().is_stormy { " (stormy)" } else { "" }, paint.storm),
    (": ", paint.plain),
    ("{words.cost(next.cost())} ", paint.strong),
    (if next.handover > 0 { "and {next.handover} food for the station " } else { "" }, paint.food),
  ])
}

fn draw_ledger(edit frame: Frame, journey: Expedition) {
  fuel = journey.ledger()
  paint.line(edit frame, 1, 0, [
    ("[Fuel]", paint.fuel),
    (" {fuel.aboard} aboard, {fuel.in_depots} in depots, ", paint.plain),
    ("{fuel.delivered} delivered", paint.strong),
    (", {fuel.burned} burned  ", paint.plain),
    ("(Food)", paint.food),
    (" {sleds.aboard(journey.sleds, :food)} aboard", paint.plain),
  ])
}

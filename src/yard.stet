// Draws the camp: the three trains in convoy order, and the depot below them.
import extra/tui { Frame, Style }
import ./app { App }
import ./paint
import ./plan { Plan }
import ./route
import ./sleds { Sled, SledId }
import ./tractors { Position, Tractor, Trip }

const rows_per_train = 3
const parked_sleds_row = 3 * rows_per_train
pub const height = parked_sleds_row + 2

// These leave room for all the sleds behind one tractor.
const tractor_column = 7
const train_column = 13
const columns_per_sled = 5

const second_gauge_column = 42
const gauge_size = 10

table picture(tractor: Tractor) -> [Str; 2] {
  :ox  => ["▄▟█▀█▌", "(oooo)"]
  :elk => [" ▄▟▀█ ", "(ooo)─"]
  :fox => [" ▗▟▀▌ ", " (oo)─"]
}

const tractor_style = Style { color: :red }

pub fn draw(edit frame: Frame, state: App, next: Plan) {
  for position in 0..=2 { draw_train(edit frame, state, next, position) }

  camp = state.journey.camp()
  frame.put(
    1,
    parked_sleds_row,
    if camp == route.station { "d Station" } else { "d Depot" },
    paint.strong,
  )
  parked = state.sleds_in(:parked(camp))
  draw_sleds(edit frame, state, parked, train_column, parked_sleds_row, " ╚══╝")
  if parked.is_empty() {
    frame.put(train_column + 1, parked_sleds_row, "nothing left here", paint.faint)
  }
}

fn draw_train(edit frame: Frame, state: App, next: Plan, position: Position) {
  tractor = next.order[position]
  row = position * rows_per_train
  is_picked = state.pick == :tractor(tractor)
  frame.put(1, row, "{position + 1} {tractor.title}", Style { bold: true, reverse: is_picked })
  if position == 0 { frame.put(1, row + 1, "leads", paint.faint) }
  frame.put(tractor_column, row, picture(tractor)[0], tractor_style)
  frame.put(tractor_column, row + 1, picture(tractor)[1], paint.plain)

  first = state.sleds_in(:hitched(tractor, :first))
  draw_sleds(edit frame, state, first, train_column, row, "─╚══╝")
  draw_gauge(edit frame, next, tractor, :first, tractor_column, row + 2)

  second = state.sleds_in(:hitched(tractor, :second))
  if second.is_empty() { return }
  divider = train_column + first.size * columns_per_sled + 1
  for below in 0..2 { frame.put(divider, row + below, "┊", paint.strong) }
  draw_sleds(edit frame, state, second, divider + 1, row, " ╚══╝")
  frame.put(second_gauge_column, row + 2, "2nd trip", paint.plain)
  draw_gauge(edit frame, next, tractor, :second, second_gauge_column + 9, row + 2)
}

fn draw_sleds(edit frame: Frame, state: App, ids: [SledId], left: Int, row: Int, runners: Str) {
  for at, id in ids {
    column = left + at * columns_per_sled
    (text, style) = cargo_picture(state.journey.sleds[id])
    frame.put(column + 1, row, text, Style { ..style, reverse: state.pick == :sled(id) })
    frame.put(column, row + 1, runners, paint.faint)
  }
}

// The brackets tell fuel from food where there's no color.
fn cargo_picture(sled: Sled) -> (Text, Style) {
  amount = "{sled.amount}".pad_start(2)
  match sled.cargo {
    :hut => ("/⌂⌂\\", Style { color: :magenta, bold: true })
    :fuel => ("[{amount}]", Style { ..paint.fuel, dim: sled.amount == 0 })
    :food => ("({amount})", Style { ..paint.food, dim: sled.amount == 0 })
  }
}

fn draw_gauge(edit frame: Frame, next: Plan, tractor: Tractor, trip: Trip, column: Int, row: Int) {
  load = next.load(tractor, trip)
  limit = next.limit(tractor, trip)
  is_over = load > limit
  filled = if is_over { gauge_size } else { load * gauge_size / limit }
  paint.line(edit frame, column, row, [
    ((if is_over { "!" } else { "━" }).repeat(filled), if is_over { paint.bad } else { paint.ice }),
    ("·".repeat(gauge_size - filled), paint.faint),
    (" {load}/{limit}", if is_over { paint.bad } else { paint.plain }),
    (" burns {next.burn(tractor, trip)}", paint.faint),
  ])
}

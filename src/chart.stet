// Draws the route from the side, with the coast on the left and the station on the right.
import extra/tui { Frame, Style }
import ./expedition { Expedition }
import ./paint
import ./route { Camp, Route, Slope, Snow, Stage }
import ./sleds

pub const height = 7

const columns_per_leg = 12
const coast_column = 4
const sea_level_row = 2
const camp_row = 3
const ground_row = 4
const snow_row = 5
const depot_totals_row = 6

// Heights are in eighths of a row.
const blocks = [" ", "▁", "▂", "▃", "▄", "▅", "▆", "▇", "█"]
const shelf_height = 2

table rise(slope: Slope) -> Int {
  :flat  => 0
  :hill  => 2
  :steep => 5
}

table snow_style(snow: Snow) -> Style {
  :hard    => Style { color: :blue }
  :drifted => Style { color: :cyan }
  :soft    => Style {}
  :deep    => Style { color: :magenta }
}

fn column_of(camp: Camp) -> Int { coast_column + camp * columns_per_leg }

fn height_of(ground: Route, camp: Camp) -> Int {
  shelf_height + ground.legs[..camp].sum(leg => rise(leg.slope))
}

// `burns_home[camp]` is the estimate for the leg that comes back to that camp, if it's still ahead.
pub fn draw(edit frame: Frame, journey: Expedition, burns_home: [Int]) {
  (ground, stage) = (journey.route, journey.stage())
  frame.put(0, sea_level_row, "~~~~", Style { color: :blue })
  for from in route.coast..route.station {
    draw_leg(edit frame, ground, from, stage, burns_home.get(from))
  }

  for column in column_of(route.station)..frame.columns {
    draw_ice(edit frame, column, height_of(ground, route.station), paint.ice)
  }

  here = route.camp_at(stage)
  for camp in route.coast..=route.station {
    style = if camp == here { Style { bold: true, underline: true } } else { paint.plain }
    paint.centered(edit frame, column_of(camp), camp_row, route.camp_name(camp), style)
    draw_depot(edit frame, journey, camp)
  }

  draw_on_ice(edit frame, ground, route.station, "⌂", paint.strong)
  convoy = if stage < route.leg_count { "▪▪►" } else { "◄▪▪" }
  draw_on_ice(edit frame, ground, here, convoy, Style { color: :red, bold: true })
}

fn draw_leg(edit frame: Frame, ground: Route, from: Camp, stage: Stage, burn_home: Int?) {
  leg = ground.legs[from]
  for step in 0..columns_per_leg {
    eighths = height_of(ground, from) + (rise(leg.slope) * step).ceil_div(columns_per_leg)
    draw_ice(edit frame, column_of(from) + step, eighths, snow_style(leg.snow))
  }

  is_next = stage == from or stage == route.last_stage - 1 - from
  style = if is_next { paint.strong } else { paint.faint }
  middle = column_of(from) + columns_per_leg / 2
  paint.centered(edit frame, middle, ground_row, "{leg.km} km {leg.slope.name}", style)
  snow = leg.snow.name
  way_back = if burn_home is some(drums) { " ←{drums}" } else { "" }
  paint.line(edit frame, middle - (snow.size + way_back.char_count()) / 2, snow_row, [
    (snow, Style { ..style, color: snow_style(leg.snow).color }),
    (way_back, paint.faint),
  ])
}

// The station has no depot, since what's left there is delivered.
fn draw_depot(edit frame: Frame, journey: Expedition, camp: Camp) {
  if camp == route.station { return }
  fuel = sleds.parked_at(journey.sleds, camp, :fuel)
  food = sleds.parked_at(journey.sleds, camp, :food)
  drums = if fuel > 0 { "[{fuel}]" } else { "" }
  crates = if food > 0 { "({food})" } else { "" }
  column = column_of(camp) - (drums.size + crates.size) / 2
  paint.line(edit frame, column, depot_totals_row, [(drums, paint.fuel), (crates, paint.food)])
}

fn draw_ice(edit frame: Frame, column: Int, eighths: Int, style: Style) {
  for level in 0..eighths.ceil_div(8) {
    frame.put(column, sea_level_row - level, blocks[min(eighths - 8 * level, 8)], style)
  }
}

fn draw_on_ice(edit frame: Frame, ground: Route, camp: Camp, picture: Str, style: Style) {
  row = sea_level_row - height_of(ground, camp).ceil_div(8)
  paint.centered(edit frame, column_of(camp), row, picture, style)
}

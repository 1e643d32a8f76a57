// The page that ends a game: what each leg and any waiting cost, and the score or where the crew
// was stranded.
import extra/term_ui as ui
import extra/tui { Frame }
import ./expedition { Expedition }
import ./paint
import ./plan { Cost }
import ./route
import ./sleds
import ./waiting
import ./words

pub fn show(journey: Expedition) {
  ui.canvas(height: :fixed(1), (edit frame) => draw_headings(edit frame))
  ui.row(height: :fill, padding: (1, 0), () => {
    ui.column(width: :fixed(43), () => costs(journey))
    ui.column(width: :fill, gap: 1, padding: (0, 1), () => outcome(journey))
  })
}

fn outcome(journey: Expedition) {
  if journey.is_home() {
    score = journey.ledger().delivered
    ui.label("The crew is home.", style: paint.good)
    ui.label("Score: {words.drums(score)} delivered", style: paint.strong)
    ui.text(words.verdict(score))
  } else {
    ui.label("Stranded at {route.camp_name(journey.camp())}.", style: paint.bad)
    fuel = words.drums(journey.fuel_in_reach())
    food = words.crates(sleds.in_reach(journey.sleds, journey.camp(), :food))
    ui.text("With {fuel} of fuel and {food} of food, there's no way to make the next leg.")
    if journey.plan() is some(next) and next.handover > 0 {
      ui.text("It has to end with {words.crates(next.handover)} left for the station.")
    }

    ui.text("A plane fetches the crew, and there's no score.")
  }
}

// They share a row with the rule, which leaves room for twelve legs and the waiting.
fn draw_headings(edit frame: Frame) {
  frame.put(0, 0, "─".repeat(frame.columns), paint.faint)
  frame.put(0, 0, " {log_row("Leg", "Fuel", "Food", "Days")} ", paint.faint)
}

fn costs(journey: Expedition) {
  for stage, cost in journey.log {
    from = route.camp_name(route.camp_at(stage))
    to = route.camp_name(route.camp_at(stage + 1))
    cost_row("{from} to {to}", cost)
  }

  if journey.days_waited > 0 { cost_row("Waiting", waiting.cost_of(journey.days_waited)) }
}

fn cost_row(name: Str, cost: Cost) {
  ui.row(gap: 1, () => {
    ui.label(log_row(name, "{cost.fuel}", "{cost.food}", "{cost.days}"))
    if cost.is_stormy { ui.label("stormy", style: paint.storm) }
  })
}

fn log_row(leg: Str, fuel: Str, food: Str, days: Str) -> Text {
  "{leg.pad_end(17)}{fuel.pad_start(5)}{food.pad_start(6)}{days.pad_start(6)}"
}

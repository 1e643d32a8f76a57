// The page that ends a game: what each leg cost, and the score.
import extra/term_ui as ui
import ./expedition { Expedition }
import ./paint
import ./route
import ./words

pub fn show(journey: Expedition) {
  ui.separator()
  ui.row(height: :fill, padding: (1, 0), () => {
    ui.column(width: :fixed(38), () => leg_costs(journey))
    ui.column(width: :fill, gap: 1, padding: (0, 1), () => {
      ui.label("The crew is home.", style: paint.good)
      ui.label("Score: {words.drums(journey.ledger().delivered)} delivered", style: paint.strong)
    })
  })
}

fn leg_costs(journey: Expedition) {
  ui.label(log_row("Leg", "Fuel", "Food", "Days"), style: paint.faint)
  for stage, cost in journey.log {
    from = route.camp_name(route.camp_at(stage))
    to = route.camp_name(route.camp_at(stage + 1))
    ui.label(log_row("{from} to {to}", "{cost.fuel}", "{cost.food}", "{cost.days}"))
  }
}

fn log_row(leg: Str, fuel: Str, food: Str, days: Str) -> Text {
  "{leg.pad_end(17)}{fuel.pad_start(5)}{food.pad_start(6)}{days.pad_start(6)}"
}

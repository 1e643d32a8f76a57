// What the screen shows, and what each key does.
import extra/term_ui as ui
import ./app { App }
import ./chart
import ./paint

// This runs again after every key, so it only changes the state inside a handler.
pub fn show(edit app: App) {
  ui.label(" SLED TRAINS SOUTH · Route {app.route.number}", style: paint.strong)
  ui.canvas(height: :fixed(chart.height), (edit frame) => chart.draw(edit frame, app.route, 0))
  if ui.is_pressed(:char('q'), help: "quit") { ui.quit() }
  ui.key_help()
}

// What the screen shows, and what each key does.
import extra/term_ui as ui
import ./app { App }
import ./units { volume_text }

// This runs again after every key, so the state is only changed inside a handler.
pub fn show(edit app: App) {
  ui.panel("Measurements", height: :fill, () => {
    ui.label("Capacity {volume_text(app.bottle.capacity())} ml")
    ui.label("Glass {app.bottle.glass_weight().to_fixed(1)} g")
  })

  if ui.is_pressed(:char('q'), help: "quit") { ui.quit() }
  ui.key_help()
}

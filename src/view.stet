// What the screen shows, and what each key does.
import extra/term_ui as ui
import ./app { App }

pub fn show(edit app: App) {
  ui.panel(
    "Chillers",
    height: :fill,
    () => for chiller in app.chillers {
      ui.label("{chiller.name}: {chiller.lowest} to {chiller.highest} kW")
    },
  )
  if ui.is_pressed(:char('q'), help: "quit") { ui.quit() }
  ui.key_help()
}

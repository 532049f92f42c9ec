// What the screen shows, and what each key does.
part machine_list

import extra/term_ui as ui
import extra/tui { Run, Style }
import ./app { App }
import ./replay { Totals }

const strong = Style { bold: true }
const muted = Style { dim: true }

pub fn show(edit app: App) {
  week_totals(app)
  machine_list(edit app)
  if ui.is_pressed(:char('u'), help: "undo") { app.undo() }
  if ui.is_pressed(:char('q'), help: "quit") { ui.quit() }
  ui.key_help()
}

fn week_totals(app: App) {
  ui.row(padding: (1, 0), () => {
    total(app, "Starts", 11, totals => totals.starts)
    total(app, "Energy, kWh", 20, totals => totals.kwh)
    total(app, "No spare, h", 13, totals => totals.hours_without_spare)
    total(app, "Cycling, h", 13, totals => totals.hours_cycling)
    total(app, "Wasteful, h", 13, totals => totals.hours_wasteful)
    total(app, "Short, h", 9, totals => totals.hours_short)
  })
}

// Shows one of the week's totals, and how the last change moved it. Less is better for them all.
fn total(app: App, title: Str, weight: u16, pick: fn(Totals) -> Int) {
  now = pick(app.study.totals)
  var runs: List<Run> = [Run { text: now.with_commas(), style: strong }]
  if app.earlier_totals is some(earlier) and pick(earlier) != now {
    change = now - pick(earlier)
    runs.push(
      if change > 0 {
        Run { text: " +{change.with_commas()}", style: Style { color: :red } }
      } else {
        Run { text: " {change.with_commas()}", style: Style { color: :green } }
      }
    )
  }

  ui.column(width: :weighted(weight), () => {
    ui.label(title, style: muted)
    ui.styled_text(runs, wraps: false)
  })
}

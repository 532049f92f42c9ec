// The table of step-up and step-down points, and the two settings that place them.
part of view

const step_columns = [
  ui.TableColumn { title: "Stages", width: :fixed(7) },
  ui.TableColumn { title: "Up above", width: :fixed(9), align: :right },
  ui.TableColumn { title: "Down below", width: :fixed(10), align: :right },
  ui.TableColumn { title: "Up starts" },
  ui.TableColumn { title: "Up stops" },
  ui.TableColumn { title: "Cycles at", width: :fixed(15), align: :right },
]

fn steps_page(edit app: App, rows: Size) {
  steps = step_table.rows(app.study.ladder)
  ui.panel("Step points, in kW", height: :fill, padding: (1, 0), () => {
    if steps.is_empty() {
      return ui.text("There are no steps until there are two stages.")
    }

    app.step_row = ui.table_list("steps", step_columns, steps.size, app.step_row, (row, column) => {
      style = if column == 5 { Mark.gap.style() } else { Style {} }
      ui.text(step_cell(steps[row], column), style: style, align: step_columns[column].align)
    })
  })

  ladder_chart(app, rows, app.step_row + 1)
}

fn step_cell(row: step_table.Row, column: Size) -> Text {
  match column {
    0 => "{row.from} ↔ {row.from + 1}"
    1 => row.up.with_commas()
    2 => row.down.with_commas()
    3 => names_of(row.started)
    4 => names_of(row.stopped)
    else => if row.cycles is some((first, last)) { kw_range(first, last) } else { "" }
  }
}

fn tuning_line(edit app: App) {
  tuning = app.plant.tuning
  ui.label(
    " Step up at {tuning.step_up_percent}% of capacity (- +), with a deadband of {tuning.deadband_percent}% ([ ])"
  )
  if ui.is_pressed(:char('-')) { app.adjust_step_up(-1) }
  if ui.is_pressed(:char('+')) or ui.is_pressed(:char('=')) { app.adjust_step_up(1) }
  if ui.is_pressed(:char('[')) { app.adjust_deadband(-1) }
  if ui.is_pressed(:char(']')) { app.adjust_deadband(1) }
}

// The table of step-up and step-down points, and the two settings that place them.
part of view

const step_columns = [
  ui.TableColumn { title: "Stages", width: :fixed(7) },
  ui.TableColumn { title: "Up above", width: :fixed(9), align: :right },
  ui.TableColumn { title: "Down below", width: :fixed(10), align: :right },
  ui.TableColumn { title: "Up starts" },
  ui.TableColumn { title: "Up stops" },
  ui.TableColumn { title: "Cycles at", width: :fixed(15), align: :right },
]

fn steps_page(edit app: App, rows: Size) {
  steps = step_table.rows(app.study.ladder)
  ui.panel(steps_title(app), height: :fill, padding: (1, 0), () => {
    if steps.is_empty() {
      return ui.text("There are no steps until there are two stages.")
    }

    app.step_row = paged_table.show(
      "steps",
      step_columns,
      steps.size,
      app.step_row,
      app.has_form(),
      (row, column) => Cell {
        text: step_cell(app.study.ladder, steps[row], column),
        style: if column == 5 { Mark.gap.style() } else { Style {} },
      },
    )

    if ui.is_pressed(:char('e'), help: "type its points") { app.begin_editing_step() }
  })

  ladder_chart(app, rows, app.step_row + 1)
}

fn steps_title(app: App) -> Text {
  var title = "Step points, in kW"
  if not app.plant.lineup.typed.is_empty() { title.add(" ─ * typed") }
  if not unused_points(app.study.ladder).is_empty() { title.add(" ─ ( ) typed but not in use") }
  title
}

fn step_cell(ladder: Ladder, row: step_table.Row, column: Size) -> Text {
  match column {
    0 => "{row.from} ↔ {row.from + 1}"
    1 => point_cell(row.up, ladder.typed_at(row.from).up)
    2 => point_cell(row.down, ladder.typed_at(row.from).down)
    3 => names_of(row.started)
    4 => names_of(row.stopped)
    else => if row.cycles is some((first, last)) { kw_range(first, last) } else { "" }
  }
}

fn point_cell(in_use: Int, typed: Int?) -> Text {
  point = typed else return in_use.with_commas()
  if point == in_use { return "* {point.with_commas()}" }
  "{in_use.with_commas()}\n({point.with_commas()})"
}

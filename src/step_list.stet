// The table of step-up and step-down points, and the two settings that place them.
part of view

table StepColumn | heading: ui.TableColumn {
  stages         | ui.TableColumn { title: "Stages", width: :fixed(7) }
  up             | ui.TableColumn { title: "Up above", width: :fixed(9), align: :right }
  down           | ui.TableColumn { title: "Down below", width: :fixed(10), align: :right }
  started        | ui.TableColumn { title: "Up starts" }
  stopped        | ui.TableColumn { title: "Up stops" }
  cycles         | ui.TableColumn { title: "Cycles at", width: :fixed(15), align: :right }
}

const step_headings = StepColumn.all.map(column => column.heading)

fn steps_page(edit app: App, rows: Size) {
  steps = step_table.rows(app.study.ladder)
  ui.panel(steps_title(app), height: :fill, padding: (1, 0), () => {
    if steps.is_empty() {
      return ui.text("There are no steps until there are two stages.")
    }

    app.step_row = paged_table.show(
      "steps",
      step_headings,
      steps.size,
      app.step_row,
      app.has_form(),
      (row, column) => step_cell(app.study.ladder, steps[row], StepColumn.all[column]),
    )

    if ui.is_pressed(:char('e'), help: "type its points") { app.begin_editing_step() }
  })

  ladder_chart(app, rows, app.step_row + 1)
}

fn steps_title(app: App) -> Text {
  var title = "Step points, in kW"
  if not app.plant.lineup.typed.is_empty() { title.add(" ─ * typed") }
  if not unused_points(app.study.ladder).is_empty() { title.add(" ─ ( ) typed but not in use") }
  title
}

fn step_cell(ladder: Ladder, row: step_table.Row, column: StepColumn) -> Cell {
  text = match column {
    :stages => "{row.from} ↔ {row.from + 1}"
    :up => point_text(row.up, ladder.typed_at(row.from).up)
    :down => point_text(row.down, ladder.typed_at(row.from).down)
    :started => names_of(row.started)
    :stopped => names_of(row.stopped)
    :cycles => if row.cycles is some((first, last)) { kw_range(first, last) } else { "" }
  }

  Cell { text, style: if column is :cycles { Mark.gap.style() } else { Style {} } }
}

fn point_text(in_use: Int, typed: Int?) -> Text {
  point = typed else return in_use.with_commas()
  if point == in_use { return "* {point.with_commas()}" }
  "{in_use.with_commas()}\n({point.with_commas()})"
}

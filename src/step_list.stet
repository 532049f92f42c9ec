// The table of step-up and step-down points, and the two settings that place them.
part of view

const step_columns = [
  ui.TableColumn { title: "Stages", width: :fixed(7) },
  ui.TableColumn { title: "Up above", width: :fixed(9), align: :right },
  ui.TableColumn { title: "Down below", width: :fixed(10), align: :right },
  ui.TableColumn { title: "Up starts" },
  ui.TableColumn { title: "Up stops" },
  ui.TableColumn { title: "Cycles at", width: :fixed(15), align: :right },
]

fn steps_page(edit app: App, rows: Size) {
  steps = step_table.rows(app.study.ladder)
  ui.panel(steps_title(app), height: :fill, padding: (1, 0), () => {
    if steps.is_empty() {
      return ui.text("There are no steps until there are two stages.")
    }

    app.step_row = paged_table.show(
      "steps",
      step_columns,
      steps.size,
      app.step_row,
      app.has_form(),
      (row, column) => Cell {
        text: step_cell(app.study.ladder, steps[row], column),
        style: if column == 5 { Mark.gap.style() } else { Style {} },
      },
    )

    if ui.is_pressed(:char('e'), help: "type its points") { app.begin_editing_step() }
  })

  ladder_chart(app, rows, app.step_row + 1)
}

fn steps_title(app: App) -> Text {
  var title = "Step points, in kW"
  if not app.plant.lineup.typed.is_empty() { title.add(" ─ * typed") }
  if not unused_points(app.study.ladder).is_empty() { title.add(" ─ ( ) typed but not in use") }
  title
}

fn step_cell(ladder: Ladder, row: step_table.Row, column: Size) -> Text {
  match column {
    0 => "{row.from} ↔ {row.from + 1}"
    1 => point_cell(row.up, ladder.typed_at(row.from).up)
    2 => point_cell(row.down, ladder.typed_at(row.from).down)
    3 => names_of(row.started)
    4 => names_of(row.stopped)
    else => if row.cycles is some((first, last)) { kw_range(first, last) } else { "" }
  }
}

fn point_cell(in_use: Int, typed: Int?) -> Text {
  point = typed else return in_use.with_commas()
  if point == in_use { return "* {point.with_commas()}" }
  "{in_use.with_commas()}\n({point.with_commas()})"
}

// Returns a sentence about each typed point that isn't in use.
fn unused_points(ladder: Ladder) -> List<Text> {
  var sentences = List<Text>()
  for from in 1..ladder.top() {
    unused = ladder.unused_at(from)
    if unused.up is some(point) {
      capacity = ladder.stages[from].highest.with_commas()
      sentences.push(not_using(from, point, "stage {from} gives only {capacity} kW"))
    }

    if unused.down is some(point) {
      sentences.push(not_using(from, point, "it isn't below the step-up point"))
    }
  }

  sentences
}

fn not_using(from: Size, point: Int, reason: Str) -> Text {
  "Step {from} ↔ {from + 1} isn't using your typed {point.with_commas()}: {reason}."
}

// This is on every page, for as long as it's true.
fn unused_points_line(app: App) {
  sentences = unused_points(app.study.ladder)
  first = sentences.first() else return
  more = if sentences.size > 1 { " Page 3 shows {sentences.size - 1} more." } else { "" }
  ui.text("{first}{more}", style: mistake_style)
}

fn tuning_line(edit app: App) {
  tuning = app.plant.tuning
  ui.label(
    " Step up at {tuning.step_up_percent}% of capacity (- +), with a deadband of {tuning.deadband_percent}% ([ ])"
  )
  if ui.is_pressed(:char('-')) { app.adjust_step_up(-1) }
  if ui.is_pressed(:char('+')) or ui.is_pressed(:char('=')) { app.adjust_step_up(1) }
  if ui.is_pressed(:char('[')) { app.adjust_deadband(-1) }
  if ui.is_pressed(:char(']')) { app.adjust_deadband(1) }
}

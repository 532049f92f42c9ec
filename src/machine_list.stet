// The list of machines, in which the technician moves them among the stages.
part of view

table MachineColumn | heading: ui.TableColumn {
  chiller_name      | ui.TableColumn { title: "Name" }
  output            | ui.TableColumn { title: "Output, kW", width: :fixed(15), align: :right }
  starts            | ui.TableColumn { title: "Starts", width: :fixed(6), align: :right }
  hours             | ui.TableColumn { title: "Hours", width: :fixed(5), align: :right }
  kwh               | ui.TableColumn { title: "kWh", width: :fixed(9), align: :right }
  stage             | ui.TableColumn { title: "Stage", width: :fixed(5), align: :right }
  runs_in           | ui.TableColumn { title: "Runs in" }
}

const machine_headings = MachineColumn.all.map(column => column.heading)

fn chillers_page(edit app: App, rows: Size) {
  machine_list(edit app)
  ladder_chart(app, rows, app.study.ladder.number_in_order(app.selected_machine()?.stage else 0))
}

fn machine_list(edit app: App) {
  ui.panel("Chillers", height: :fill, padding: (1, 0), () => {
    count = app.plant.lineup.machines.size
    if ui.is_pressed(:char('a'), help: "add") { app.begin_new_chiller() }
    if count == 0 {
      ui.text("There are no chillers yet. Press a to add one, or x to try an example plant.")
      if ui.is_pressed(:char('x'), help: "example") { app.load_example() }
      return
    }

    app.machine_row = paged_table.show(
      "machines",
      machine_headings,
      count,
      app.machine_row,
      app.has_form(),
      (row, column) => machine_cell(app, row, MachineColumn.all[column]),
    )

    if ui.is_pressed(:char('e'), help: "edit") or ui.is_pressed(:enter) {
      app.begin_editing_chiller()
    }

    if ui.is_pressed(:left, help: "earlier") { app.move_machine(:earlier) }
    if ui.is_pressed(:right, help: "later") { app.move_machine(:later) }
    if ui.is_pressed(:char('o'), help: "out/in") { app.toggle_service() }
    if ui.is_pressed(:char('d'), help: "delete") { app.remove_machine() }
  })
}

fn machine_cell(app: App, row: Size, column: MachineColumn) -> Cell {
  Cell {
    text: machine_text(app, row, column),
    style: Style { dim: app.plant.lineup.machines[row].stage is none },
    // A list of stages' numbers wraps, so that none is cut off.
    wraps: column is :runs_in and app.study.ladder.has_extra_stage(),
  }
}

fn machine_text(app: App, row: Size, column: MachineColumn) -> Text {
  machine = app.plant.lineup.machines[row]
  ladder = app.study.ladder
  match (column, machine.stage) {
    (:chiller_name, _) => machine.chiller.name
    (:output, _) => kw_range(machine.chiller.lowest, machine.chiller.highest)
    (:starts | :hours | :kwh | :stage, none) => ""
    (:runs_in, none) => "out of service"
    (:starts, some(_)) => replay.usage(app.study.hours, row).starts.with_commas()
    (:hours, some(_)) => "{replay.usage(app.study.hours, row).hours_run}"
    (:kwh, some(_)) => replay.usage(app.study.hours, row).kwh.with_commas()
    (:stage, some(own)) => "{ladder.number_in_order(own)}"
    (:runs_in, some(own)) => runs_in_text(ladder, row, ladder.number_in_order(own))
  }
}

// `marked` is the stage at which the starting order brings the machine in.
fn runs_in_text(ladder: Ladder, row: Size, marked: Size) -> Text {
  if ladder.has_extra_stage() { return stages_running(ladder, row, marked) }
  "· ".repeat(marked - 1) + "●" + "━━".repeat(ladder.top() - marked)
}

// Lists the stages that run the machine, as in "1, ●4–6". The mark always begins a range.
fn stages_running(ladder: Ladder, row: Size, marked: Size) -> Text {
  var ranges = List<(Size, Size)>()
  for number, stage in ladder.stages {
    if not stage.runs(row) { continue }
    if number != marked and edit ranges.last() is some(range) and range.1 == number - 1 {
      range.1 = number
    } else {
      ranges.push((number, number))
    }
  }

  parts = ranges.map(((first, last)) => {
    mark = if first == marked { "●" } else { "" }
    if first == last { "{mark}{first}" } else { "{mark}{first}–{last}" }
  })

  parts.join(", ")
}

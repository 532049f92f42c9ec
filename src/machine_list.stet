// The list of machines, in which the technician moves them among the stages.
part of view

const machine_columns = [
  ui.TableColumn { title: "Name" },
  ui.TableColumn { title: "Output, kW", width: :fixed(15), align: :right },
  ui.TableColumn { title: "Starts", width: :fixed(6), align: :right },
  ui.TableColumn { title: "Hours", width: :fixed(5), align: :right },
  ui.TableColumn { title: "kWh", width: :fixed(9), align: :right },
  ui.TableColumn { title: "Stage", width: :fixed(5), align: :right },
  ui.TableColumn { title: "Runs in" },
]

fn chillers_page(edit app: App, rows: Size) {
  machine_list(edit app)
  ladder_chart(app, rows, app.study.ladder.number_in_order(app.selected_machine()?.stage else 0))
}

fn machine_list(edit app: App) {
  ui.panel("Chillers", height: :fill, padding: (1, 0), () => {
    count = app.plant.lineup.machines.size
    if ui.is_pressed(:char('a'), help: "add") { app.begin_new_chiller() }
    if count == 0 {
      ui.text("There are no chillers yet. Press a to add one, or x to try an example plant.")
      if ui.is_pressed(:char('x'), help: "example") { app.load_example() }
      return
    }

    app.machine_row = paged_table.show(
      "machines",
      machine_columns,
      count,
      app.machine_row,
      app.has_form(),
      (row, column) => Cell {
        text: machine_cell(app, row, column),
        style: Style { dim: app.plant.lineup.machines[row].stage is none },
        // A list of stages' numbers wraps, so that none is cut off.
        wraps: column == 6 and app.study.ladder.has_extra_stage(),
      },
    )

    if ui.is_pressed(:char('e'), help: "edit") or ui.is_pressed(:enter) {
      app.begin_editing_chiller()
    }

    if ui.is_pressed(:left, help: "earlier") { app.move_machine(:earlier) }
    if ui.is_pressed(:right, help: "later") { app.move_machine(:later) }
    if ui.is_pressed(:char('o'), help: "out/in") { app.toggle_service() }
    if ui.is_pressed(:char('d'), help: "delete") { app.remove_machine() }
  })
}

fn machine_cell(app: App, row: Size, column: Size) -> Text {
  machine = app.plant.lineup.machines[row]
  if column == 0 { return machine.chiller.name }
  if column == 1 {
    return kw_range(machine.chiller.lowest, machine.chiller.highest)
  }

  own = machine.stage else return if column == 6 { "out of service" } else { "" }
  ladder = app.study.ladder
  stage = ladder.number_in_order(own)
  usage = replay.usage(app.study.hours, row)
  match column {
    2 => usage.starts.with_commas()
    3 => "{usage.hours_run}"
    4 => usage.kwh.with_commas()
    5 => "{stage}"
    _ if ladder.has_extra_stage() => stages_running(ladder, row, stage)
    else => "· ".repeat(stage - 1) + "●" + "━━".repeat(ladder.top() - stage)
  }
}

// Lists the stages that run the machine, as in "1, ●4–6". The mark always begins a range.
fn stages_running(ladder: Ladder, row: Size, marked: Size) -> Text {
  var ranges = List<(Size, Size)>()
  for number, stage in ladder.stages {
    if not stage.runs(row) { continue }
    if number != marked and edit ranges.last() is some(range) and range.1 == number - 1 {
      range.1 = number
    } else {
      ranges.push((number, number))
    }
  }

  parts = ranges.map(((first, last)) => {
    mark = if first == marked { "●" } else { "" }
    if first == last { "{mark}{first}" } else { "{mark}{first}–{last}" }
  })

  parts.join(", ")
}

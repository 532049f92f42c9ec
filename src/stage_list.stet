// The list of stages: those on the ladder, and then the extra ones that are waiting.
part of view

table StageColumn | heading: ui.TableColumn {
  number          | ui.TableColumn { title: "Stage", width: :fixed(5), align: :right }
  kind            | ui.TableColumn { title: "Kind", width: :fixed(5) }
  machines        | ui.TableColumn { title: "Machines" }
  range           | ui.TableColumn { title: "Range, kW", width: :fit, align: :right }
  hours           | ui.TableColumn { title: "Hours", width: :fixed(5), align: :right }
}

const stage_headings = StageColumn.all.map(column => column.heading)

fn stages_page(edit app: App) {
  ui.panel("Stages", height: :fill, padding: (1, 0), () => {
    if app.plant.lineup.machines.is_empty() {
      return ui.text("There are no chillers yet. Add them on page 1.")
    }

    if ui.is_pressed(:char('a'), help: "add an extra stage") { app.begin_new_extra() }

    listed = app.listed_stages()
    if listed.is_empty() { return ui.text("There are no chillers in service.") }

    app.stage_row = paged_table.show(
      "stages",
      stage_headings,
      listed.size,
      app.stage_row,
      app.has_form(),
      (row, column) => stage_cell(app, listed[row], StageColumn.all[column]),
    )

    if ui.is_pressed(:char('e'), help: "edit") or ui.is_pressed(:enter) {
      app.begin_editing_extra()
    }

    if ui.is_pressed(:char('d'), help: "delete") { app.remove_extra() }
  })
}

fn stage_cell(app: App, origin: Origin, column: StageColumn) -> Cell {
  if app.study.ladder.number_of(origin) is some(number) {
    return Cell { text: stage_text(app, app.study.ladder.stages[number], number, column) }
  }

  :extra(index) = origin else panic("only an extra stage waits")
  Cell { text: stage_text(app, app.plant.lineup.extra_stage(index), none, column), style: muted }
}

// A stage that's waiting has no number.
fn stage_text(app: App, stage: Stage, number: Size?, column: StageColumn) -> Text {
  match column {
    :number => if number is some(own) { "{own}" } else { "" }
    :kind => if stage.origin is :extra(_) { "extra" } else { "order" }
    :machines => {
      names = names_of(stage.members())
      if number is none { "{names}\n{why_waiting(app, stage)}" } else { names }
    }
    :range => kw_range(stage.lowest, stage.highest)
    :hours => if number is some(own) {
      "{app.study.hours.count(hour => hour.stage == own)}"
    } else {
      ""
    }
  }
}

fn why_waiting(app: App, stage: Stage) -> Text {
  lineup = app.plant.lineup
  match lineup.reason_to_wait(stage, app.study.ladder) else panic("a waiting stage has a reason") {
    :out_of_service(rows) => {
      names = rows.map(row => lineup.machines[row].chiller.name).join(", ")
      "Waits: {names} {if rows.size == 1 { "is" } else { "are" }} out of service"
    }
    :same_capacity(number) => "Waits: stage {number} has the same capacity"
  }
}

// The dialogs in which figures are typed, and machines are picked.
part of view

// Each dialog is handed its entry, and puts it back in the app to stay open.
fn open_dialog(edit app: App) {
  dialog = app.dialog.take() else return
  match dialog {
    :chiller(entry) => chiller_dialog(edit app, entry)
    :loads(entry) => loads_dialog(edit app, entry)
    :extra(entry) => extra_dialog(edit app, entry)
    :step(entry) => step_dialog(edit app, entry)
  }
}

fn chiller_dialog(edit app: App, take entry: ChillerEntry) {
  title = if entry.row is none { "Add a chiller" } else { "Edit a chiller" }
  ui.dialog("chiller", title, width: :fixed(76), () => {
    is_submitted = chiller_fields(edit entry.form)
    ui.label("")
    ui.text("Give power use as load=power pairs, from lowest output to highest.", style: muted)
    ui.text(entry.mistake, style: mistake_style)
    ui.label("enter next field, or accept at the last  esc cancel", style: muted)
    if ui.is_pressed(:escape) { return }
    if is_submitted {
      app.submit_chiller(entry) catch mistake {
        ui.focus(mistake.field.name)
        app.dialog = :chiller(ChillerEntry { ..entry, mistake: mistake.message })
      }

      return
    }

    app.dialog = :chiller(entry)
  })
}

// Returns true at Enter in the last field.
fn chiller_fields(edit form: ChillerForm) -> Bool {
  var is_submitted = false
  for i, field in Field.all {
    ui.row(() => {
      ui.label(field.title, width: :fixed(20))
      if ui.text_input(field.name, edit form.text(field), placeholder: field.example) {
        if Field.all.get(i + 1) is some(next) { ui.focus(next.name) } else { is_submitted = true }
      }
    })
  }

  is_submitted
}

fn step_dialog(edit app: App, take entry: StepEntry) {
  ui.dialog("step", "Step {entry.from} ↔ {entry.from + 1}, in kW", width: :fixed(76), () => {
    is_submitted = step_fields(edit entry.form)
    ui.label("")
    ui.text("Type whole kW, or leave a field blank for the program to choose.", style: muted)
    ui.text(entry.mistake, style: mistake_style)
    ui.label("enter next field, or accept at the last  esc cancel", style: muted)
    if ui.is_pressed(:escape) { return }
    if is_submitted {
      app.submit_step(entry) catch mistake {
        ui.focus(mistake.field.name)
        app.dialog = :step(StepEntry { ..entry, mistake: mistake.message })
      }

      return
    }

    app.dialog = :step(entry)
  })
}

// Returns true at Enter in the last field.
fn step_fields(edit form: StepForm) -> Bool {
  var is_submitted = false
  for field in step_form.Field.all {
    ui.row(() => {
      ui.label(field.title, width: :fixed(20))
      if ui.text_input(field.name, edit form.text(field)) {
        if field is :up { ui.focus(step_form.Field.down.name) } else { is_submitted = true }
      }
    })
  }

  is_submitted
}

fn loads_dialog(edit app: App, take entry: LoadsEntry) {
  ui.dialog("loads", "Load from {week.hour_name(app.hour)}, in kW", width: :fixed(76), () => {
    is_submitted = loads_field(edit entry.typed, "{app.plant.loads[app.hour]}")
    ui.label("")
    ui.text("Type or paste more numbers, one space apart, to fill the next hours.", style: muted)
    ui.text(entry.mistake, style: mistake_style)
    ui.label("enter accept  esc cancel", style: muted)
    if ui.is_pressed(:escape) { return }
    if is_submitted {
      app.submit_loads(entry.typed.text()) catch e {
        app.dialog = :loads(LoadsEntry { ..entry, mistake: "Not accepted: {e.message}." })
      }

      return
    }

    app.dialog = :loads(entry)
  })
}

// Returns true at Enter. Every separator is put in as a space, since the widget by itself would
// drop a typed tab, or a line break at the end of a paste, and run two loads together.
fn loads_field(edit typed: Editor, placeholder: Str) -> Bool {
  ui.intercept_keys(event => match event {
    :paste(text) => typed.handle_event(:paste(week.with_spaces(text)))
    :key(:tab, :plain) | :key(:char('j'), :ctrl) | :key(:enter, :alt) => {
      typed.handle_event(:key(:char(' '), :plain))
    }
    :key(:char('r' | 's'), :ctrl) => true  // There's no history to search.
    else => false
  })

  ui.command_input("typed", edit typed, placeholder: placeholder, max_rows: 4)
}

// A longer list of machines scrolls, so that the whole dialog fits in 24 rows.
const most_ticks_shown = 14

fn extra_dialog(edit app: App, take entry: ExtraEntry) {
  title = if entry.index is none { "Add an extra stage" } else { "Edit an extra stage" }
  ui.dialog("extra", title, width: :fixed(76), () => {
    count = app.plant.lineup.machines.size
    height: ui.Length = :fixed(min(count, most_ticks_shown))
    entry.row = ui.list("ticks", count, entry.row, height: height, row => {
      tick_line(app.plant.lineup.machines[row], entry.ticked.has(row))
    })

    ui.label("")
    ui.text(entry.mistake, style: mistake_style)
    ui.label("↑ ↓ choose  space tick or untick  enter accept  esc cancel", style: muted)
    if ui.is_pressed(:char(' ')) { entry.ticked.toggle(entry.row) }
    if ui.is_pressed(:escape) { return }
    if ui.is_pressed(:enter) {
      app.submit_extra(entry) catch refusal {
        app.dialog = :extra(ExtraEntry { ..entry, mistake: refusal.message })
      }

      return
    }

    app.dialog = :extra(entry)
  })
}

fn tick_line(machine: Machine, is_ticked: Bool) {
  ui.row(gap: 1, () => {
    ui.label("[{if is_ticked { "x" } else { " " }}] {machine.chiller.name}", width: :fill)
    if machine.stage is none { ui.label("out of service") }
    range = kw_range(machine.chiller.lowest, machine.chiller.highest)
    ui.label("{range} kW", align: :right, width: :fixed(20))
  })
}

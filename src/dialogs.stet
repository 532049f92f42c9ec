// The dialogs in which figures are typed, and machines are picked.
part of view

// The words around a form's fields. `advice` goes below them, and `keys` on the last line.
// `name` isn't shown, but keeps one form's focus and cursor from passing to another.
data Captions { name: Text, title: Text, advice: Text = "", keys: Text }

const next_field_keys = "enter next field, or accept at the last  esc cancel"

// Draws the open form, which stays open until it's canceled or its entry is accepted.
fn open_dialog(edit app: App) {
  var dialog = app.dialog.take() else return
  captions = captions_for(dialog.entry, app.hour)
  ui.dialog(captions.name, captions.title, width: :fixed(76), () => {
    is_submitted = fields(edit dialog.entry, app)
    ui.label("")
    if not captions.advice.is_empty() { ui.text(captions.advice, style: muted) }
    ui.text(dialog.mistake, style: mistake_style)
    ui.label(captions.keys, style: muted)
    if ui.is_pressed(:escape) { return }
    if is_submitted { dialog.mistake = submit(edit app, dialog.entry) else return }
    app.dialog = dialog
  })
}

fn captions_for(entry: Entry, hour: week.HourOfWeek) -> Captions {
  match entry {
    :chiller(typed) => Captions {
      name: "chiller",
      title: if typed.row is none { "Add a chiller" } else { "Edit a chiller" },
      advice: "Give power use as load=power pairs, from lowest output to highest.",
      keys: next_field_keys,
    }
    :step(typed) => Captions {
      name: "step",
      title: "Step {typed.from} ↔ {typed.from + 1}, in kW",
      advice: "Type whole kW, or leave a field blank for the program to choose.",
      keys: next_field_keys,
    }
    :loads(_) => Captions {
      name: "loads",
      title: "Load from {week.hour_name(hour)}, in kW",
      advice: "Type or paste more numbers, one space apart, to fill the next hours.",
      keys: "enter accept  esc cancel",
    }
    :extra(picked) => Captions {
      name: "extra",
      title: if picked.index is none { "Add an extra stage" } else { "Edit an extra stage" },
      keys: "↑ ↓ choose  space tick or untick  enter accept  esc cancel",
    }
  }
}

// Returns true when the technician submits the entry.
fn fields(edit entry: Entry, app: App) -> Bool {
  match edit entry {
    :chiller(typed) => fields_in_turn(
      chiller_form.Field.all,
      field => field.name,
      field => text_field(field.name, field.title, edit typed.form.text(field), field.example),
    )
    :step(typed) => fields_in_turn(
      step_form.Field.all,
      field => field.name,
      field => text_field(field.name, field.title, edit typed.form.text(field)),
    )
    :loads(typed) => loads_field(edit typed, "{app.plant.loads[app.hour]}")
    :extra(picked) => tick_list(edit picked, app.plant.lineup.machines)
  }
}

// Returns the mistake if the entry is refused, and moves to the field that has it.
fn submit(edit app: App, entry: Entry) -> Text? {
  match entry {
    :chiller(typed) => app.submit_chiller(typed) catch mistake {
      ui.focus(mistake.field.name)
      return mistake.message
    }
    :step(typed) => app.submit_step(typed) catch mistake {
      ui.focus(mistake.field.name)
      return mistake.message
    }
    :loads(typed) => app.submit_loads(typed.text()) catch e { return "Not accepted: {e.message}." }
    :extra(picked) => app.submit_extra(picked) catch refusal { return Text(refusal.message) }
  }

  none
}

// Enter moves on to the next field, and this returns true at Enter in the last.
fn fields_in_turn<F>(all: [F], name_of: fn(F) -> Str, draw: fn(F) -> Bool) -> Bool {
  var is_submitted = false
  for at, field in all {
    if not draw(field) { continue }
    if all.get(at + 1) is some(next) { ui.focus(name_of(next)) } else { is_submitted = true }
  }

  is_submitted
}

// Returns true at Enter.
fn text_field(name: Str, title: Str, edit text: Text, example: Str = "") -> Bool {
  var is_entered = false
  ui.row(() => {
    ui.label(title, width: :fixed(20))
    is_entered = ui.text_input(name, edit text, placeholder: example)
  })

  is_entered
}

// Returns true at Enter. Every separator is put in as a space, since the widget by itself would
// drop a typed tab, or a line break at the end of a paste, and run two loads together.
fn loads_field(edit typed: Editor, placeholder: Str) -> Bool {
  ui.intercept_keys(event => match event {
    :paste(text) => typed.handle_event(:paste(week.with_spaces(text)))
    :key(:tab, :plain) | :key(:char('j'), :ctrl) | :key(:enter, :alt) => {
      typed.handle_event(:key(:char(' '), :plain))
    }
    :key(:char('r' | 's'), :ctrl) => true  // There's no history to search.
    else => false
  })

  ui.command_input("typed", edit typed, placeholder: placeholder, max_rows: 4)
}

// A longer list of machines scrolls, so that the whole dialog fits in 24 rows.
const most_ticks_shown = 14

// Returns true at Enter.
fn tick_list(edit entry: ExtraEntry, machines: [Machine]) -> Bool {
  height: ui.Length = :fixed(min(machines.size, most_ticks_shown))
  entry.row = ui.list("ticks", machines.size, entry.row, height: height, row => {
    tick_line(machines[row], entry.ticked.has(row))
  })

  if ui.is_pressed(:char(' ')) { entry.ticked.toggle(entry.row) }
  ui.is_pressed(:enter)
}

fn tick_line(machine: Machine, is_ticked: Bool) {
  ui.row(gap: 1, () => {
    ui.label("[{if is_ticked { "x" } else { " " }}] {machine.chiller.name}", width: :fill)
    if machine.stage is none { ui.label("out of service") }
    range = kw_range(machine.chiller.lowest, machine.chiller.highest)
    ui.label("{range} kW", align: :right, width: :fixed(20))
  })
}

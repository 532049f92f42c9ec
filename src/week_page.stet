// The replay as a calendar of hours, and what each machine did in the chosen one.
part of view

const day_label_width = 4

table RunColumn | heading: ui.TableColumn {
  machine       | ui.TableColumn { title: "Running" }
  output        | ui.TableColumn { title: "Output, kW", width: :fixed(11), align: :right }
  range         | ui.TableColumn { title: "Range, kW", width: :fixed(15), align: :right }
  kwh           | ui.TableColumn { title: "kWh", width: :fixed(11), align: :right }
  started       | ui.TableColumn { title: "", width: :fixed(7) }
}

fn week_page(edit app: App) {
  ui.panel("Stage in each hour", padding: (1, 0), () => {
    ui.canvas(
      height: :fixed(week.day_names.size + 1),
      (edit frame) => draw_calendar(edit frame, app),
    )
    legend([
      ("█", chart.spare_style, "has a spare"),
      ("▒", chart.no_spare_style, "no spare"),
      (Mark.wasteful.symbol, Mark.wasteful.style(), "wasteful"),
      (Mark.gap.symbol, Mark.gap.style(), "cycling"),
      (Mark.overload.symbol, Mark.overload.style(), "short of cooling"),
    ])
  })

  hour_details(app)
  if ui.is_pressed(:left) { app.move_hour(-1) }
  if ui.is_pressed(:right) { app.move_hour(1) }
  if ui.is_pressed(:up) { app.move_hour(-week.hours_per_day) }
  if ui.is_pressed(:down) { app.move_hour(week.hours_per_day) }
  if ui.is_pressed(:char('e'), help: "edit loads") or ui.is_pressed(:enter) {
    app.begin_typing_loads()
  }

  if ui.is_pressed(:char('n'), help: "next marked hour") { app.go_to_marked_hour() }
}

table mark_for_hour(condition: Condition) -> Mark? {
  :steady      => none
  :wasteful(_) => :wasteful
  :cycling     => :gap
  :short       => :overload
}

// If a day doesn't fit across the screen, this shows the hours around the chosen one.
fn draw_calendar(edit frame: Frame, app: App) {
  digits = "{app.study.ladder.top()}".size
  cell_width = digits + 2
  shown = ((frame.columns - day_label_width) / cell_width).clamp(1, week.hours_per_day)
  first = (app.hour % week.hours_per_day - shown / 2).clamp(0, week.hours_per_day - shown)

  for day, name in week.day_names { frame.put(0, day + 1, name, muted) }
  for hour_of_day in first..first + shown {
    column = day_label_width + (hour_of_day - first) * cell_width
    frame.put(column, 0, hour_of_day.zero_pad(2), muted)
    for day in 0..week.day_names.size {
      index = day * week.hours_per_day + hour_of_day
      hour = app.study.hours[index]
      mark = mark_for_hour(hour.condition)
      style = Style { ..(mark?.style() else Style {}), reverse: index == app.hour }
      frame.put_row(column, day + 1, [
        if hour.has_spare {
          Run { text: "█", style: chart.spare_style }
        } else {
          Run { text: "▒", style: chart.no_spare_style }
        },
        Run { text: "{hour.stage}".pad_start(digits) + (mark?.symbol else " "), style },
      ])
    }
  }
}

fn hour_details(app: App) {
  hour = app.study.hours[app.hour]
  stage = app.study.ladder.stages[hour.stage]
  spare = if hour.has_spare { "has a spare" } else { "no spare" }
  title = "{week.hour_name(app.hour)}, {hour.load.with_commas()} kW, stage {hour.stage}, {spare}"
  ui.panel(title, height: :fill, padding: (1, 0), () => {
    ui.label(
      describe_hour(app.study.ladder, hour),
      style: mark_for_hour(hour.condition)?.style() else Style {},
    )
    run_line(muted, column => Text(column.heading.title))
    ui.scroll_list("runs", hour.runs.size, takes_focus: false, i => {
      run = hour.runs[i]
      machine = stage.chillers[i]
      run_line(Style {}, column => match column {
        :machine => machine.name
        :output => kw_text(run.output)
        :range => kw_range(machine.lowest, machine.highest)
        :kwh => kw_text(run.watt_hours)
        :started => if run.has_started { "started" } else { "" }
      })
    })
  })
}

// A `table_list` would take the arrows, which move around the calendar here.
fn run_line(style: Style, cell: fn(RunColumn) -> Text) {
  ui.row(
    gap: 1,
    () => for column in RunColumn.all {
      ui.label(cell(column), style: style, align: column.heading.align, width: column.heading.width)
    },
  )
}

fn describe_hour(ladder: Ladder, hour: Hour) -> Text {
  stage = ladder.stages[hour.stage]
  used = "{kw_text(hour.watt_hours())} kWh"
  match hour.condition {
    :steady => "Steady, using {used}."
    :wasteful(better) => {
      least = kw_text(ladder.stages[better].power_at(hour.load))
      "Wasteful: {used}, where stage {better} would use {least}."
    }
    :cycling => {
      percent = hour.load * 100 / stage.lowest
      "Cycling: on at {stage.lowest.with_commas()} kW, its lowest, for {percent}% of the hour, using {used}."
    }
    :short => "Short by {(hour.load - stage.highest).with_commas()} kW, using {used}."
  }
}

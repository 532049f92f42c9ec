// What the screen shows, and what each key does.
part machine_list, band_list, step_list, week_page, stage_list, dialogs, wording

import extra/term_ui as ui
import extra/tui { Editor, Frame, Run, Style }
import ./app { App, Entry, ExtraEntry, Page }
import ./chiller_form
import ./chiller { Tenths }
import ./ladder { Ladder }
import ./lineup { Machine }
import ./chart { Mark }
import ./paged_table { Cell }
import ./stage { Member, Origin, Stage }
import ./step_form
import ./step_table
import ./timed_message
import ./week
import ./survey { Band }
import ./replay { Condition, Hour, Totals }

const mistake_style = Style { color: :red, bold: true }
const strong = Style { bold: true }
const muted = Style { dim: true }

pub fn show(edit app: App) {
  top_line(edit app)
  week_totals(app)
  tuning_line(edit app)
  ui.with_size((_, rows) => match app.page {
    :chillers => chillers_page(edit app, rows)
    :loads => loads_page(edit app, rows)
    :steps => steps_page(edit app, rows)
    :week => week_page(edit app)
    :stages => stages_page(edit app)
  })

  status_lines(edit app)
  open_dialog(edit app)
}

fn status_lines(edit app: App) {
  if not app.warning.is_empty() { ui.text(app.warning, style: mistake_style) }
  unused_points_line(app)

  if app.forgotten_message() is some(forgotten) {
    if timed_message.show("loss", forgotten, mistake_style, app.has_form()) {
      app.dismiss_forgotten()
    }
  }

  (message, style) = match app.notice {
    none => return ui.key_help()
    some(:done(text)) => (text, Style { color: :green })
    some(:problem(text)) => (text, mistake_style)
  }

  if timed_message.show("notice", message, style, app.has_form()) { app.notice = none }
}

// Unlike a timed message, this stays for as long as it's true.
fn unused_points_line(app: App) {
  sentences = unused_points(app.study.ladder)
  first = sentences.first() else return
  more = if sentences.size > 1 { " Page 3 shows {sentences.size - 1} more." } else { "" }
  ui.text("{first}{more}", style: mistake_style)
}

// The keys that work on every page are named here, and each page's own are at the bottom.
fn top_line(edit app: App) {
  ui.row(() => {
    for page in Page.all {
      style = if page == app.page { Style { reverse: true, bold: true } } else { Style {} }
      ui.label(" {page.key} {page.title} ", style: style)
      if ui.is_pressed(:char(page.key)) { app.page = page }
    }

    ui.label("s save table  u undo  q quit ", style: muted, align: :right, width: :fill)
  })

  if ui.is_pressed(:char('s')) { app.wants_table = true }
  if ui.is_pressed(:char('u')) { app.undo() }
  if ui.is_pressed(:char('q')) { ui.quit() }
}

fn week_totals(app: App) {
  if week.peak(app.plant.loads) == 0 {
    ui.label(" There are no loads to replay yet.")
    return ui.label(" Press 4 and then e to type them, or start with --loads FILE.", style: muted)
  }

  ui.row(padding: (1, 0), () => {
    total(app, "Starts", 11, totals => totals.starts)
    total(app, "Energy, kWh", 20, totals => totals.kwh)
    total(app, "No spare, h", 13, totals => totals.hours_without_spare)
    total(app, "Cycling, h", 13, totals => totals.hours_cycling)
    total(app, "Wasteful, h", 13, totals => totals.hours_wasteful)
    total(app, "Short, h", 9, totals => totals.hours_short)
  })
}

// Shows one of the week's totals, and how the last change moved it. Less is better for them all.
fn total(app: App, title: Str, weight: u16, pick: fn(Totals) -> Int) {
  now = pick(app.study.totals)
  var runs: List<Run> = [Run { text: now.with_commas(), style: strong }]
  if app.earlier_totals is some(earlier) and pick(earlier) != now {
    change = now - pick(earlier)
    runs.push(
      if change > 0 {
        Run { text: " +{change.with_commas()}", style: Style { color: :red } }
      } else {
        Run { text: " {change.with_commas()}", style: Style { color: :green } }
      }
    )
  }

  ui.column(width: :weighted(weight), () => {
    ui.label(title, style: muted)
    ui.styled_text(runs, wraps: false)
  })
}

fn tuning_line(edit app: App) {
  tuning = app.plant.tuning
  ui.label(
    " Step up at {tuning.step_up_percent}% of capacity (- +), with a deadband of {tuning.deadband_percent}% ([ ])"
  )
  if ui.is_pressed(:char('-')) { app.adjust_step_up(-1) }
  if ui.is_pressed(:char('+')) or ui.is_pressed(:char('=')) { app.adjust_step_up(1) }
  if ui.is_pressed(:char('[')) { app.adjust_deadband(-1) }
  if ui.is_pressed(:char(']')) { app.adjust_deadband(1) }
}

// The chart leaves the rest of the page at least this many rows.
const list_rows = 8

fn ladder_chart(app: App, page_rows: Size, focus: Size, chosen: Band? = none) {
  // The border and the legend take two rows each.
  room = page_rows - list_rows - 4
  if app.study.bands.is_empty() or room <= chart.footer_rows { return }

  ui.panel("Ladder", padding: (1, 0), () => {
    ui.canvas(height: :fixed(min(chart.height(app.study), room)), (edit frame) => {
      chart.draw(edit frame, app.study, focus, chosen)
    })

    legend([
      ("█", chart.spare_style, "has a spare"),
      ("▒", chart.no_spare_style, "no spare"),
      ("─", muted, "in range, unused"),
      ("▲", Style {}, "step up"),
      ("▼", Style {}, "step down"),
    ])
    legend(Mark.all.map(mark => (mark.symbol, mark.style(), mark.title)))
  })
}

fn legend(entries: [(Str, Style, Str)]) {
  var runs = List<Run>()
  for (symbol, style, title) in entries {
    if not runs.is_empty() { runs.push(Run { text: "  " }) }
    runs.extend([Run { text: symbol, style }, Run { text: " {title}", style: muted }])
  }

  ui.styled_text(runs, wraps: false)
}

// Draws the ladder as a row for each stage, along an axis of load.
import extra/tui { Frame, Style }
import ./ladder { Ladder }
import ./plant { Study }
import ./survey { Band, Verdict }

// How a verdict is shown. Each has a symbol of its own, so none depends on color. Where one column
// covers several, the one that comes latest here is drawn.
pub table Mark | symbol: Str | color: tui.Color | title: Str {
  steady       | "="         | :green           | "steady"
  wasteful     | "$"         | :yellow          | "wasteful"
  trapped      | "~"         | :magenta         | "can be left cycling"
  overload     | "!"         | :red             | "overload"
  gap          | "x"         | :red             | "no stage holds"
}

pub table mark_for(verdict: Verdict) -> Mark {
  :steady         => :steady
  :wasteful(_, _) => :wasteful
  :trapped(_)     => :trapped
  :gap            => :gap
  :overload       => :overload
}

pub fn Mark.style(self) -> Style { Style { color: @color, bold: self is not :steady } }

pub const spare_style = Style { color: :cyan }
pub const no_spare_style = Style { color: :blue }
const muted = Style { dim: true }
const label_width = 9
const tick_spacing = 8
const bar_heights = ["▁", "▂", "▃", "▄", "▅", "▆", "▇", "█"]

// The rows below the stages, for the verdicts, the week's hours and the axis.
pub const footer_rows = 3

// Loads from 1 to `limit`, spread over `columns`.
data Axis { limit: Int, columns: Int } where limit >= 1, columns >= 1

fn Axis.column_of(self, load: Int) -> Int { max(load - 1, 0) * @columns / @limit }

// Returns the columns that the loads fall in. There's at least one, so no band is too thin to see.
fn Axis.span(self, first: Int, last: Int) -> (Int, Int) {
  (@column_of(first), max(@column_of(last), @column_of(last + 1) - 1))
}

pub fn height(study: Study) -> Size { study.ladder.top() + footer_rows }

// If the stages don't all fit, it shows those around `focus`. A `chosen` band is highlighted.
pub fn draw(edit frame: Frame, study: Study, focus: Size, chosen: Band? = none) {
  limit = study.bands.last()?.last else return
  if frame.columns <= label_width { return }
  axis = Axis { limit, columns: frame.columns - label_width }

  top = study.ladder.top()
  shown = (frame.rows - footer_rows).clamp(0, top)
  highest = (focus + shown / 2).clamp(shown, top)
  for row in 0..shown {
    number = highest - row
    frame.put(0, row, "Stage {number}", Style { bold: number == focus })
    draw_stage(edit frame, row, axis, study.ladder, number)
  }

  draw_verdicts(edit frame, shown, axis, study.bands, chosen)
  draw_hours(edit frame, shown + 1, axis, study)
  draw_ticks(edit frame, shown + 2, axis)
}

fn fill(edit frame: Frame, row: Int, axis: Axis, first: Int, last: Int, symbol: Str, style: Style) {
  if first > last { return }
  (start, end) = axis.span(first, last)
  frame.put(label_width + start, row, symbol.repeat(end - start + 1), style)
}

fn draw_stage(edit frame: Frame, row: Int, axis: Axis, ladder: Ladder, number: Size) {
  stage = ladder.stages[number]
  down = if number > 1 { some(ladder.step(number - 1).down) } else { none }
  up = if number < ladder.top() { some(ladder.step(number).up) } else { none }
  first = max(down else stage.lowest, stage.lowest)
  last = up else stage.highest

  fill(edit frame, row, axis, stage.lowest, stage.highest, "─", muted)
  if not ladder.skips(number) {
    fill(edit frame, row, axis, first, min(last, stage.spare_limit()), "█", spare_style)
    fill(edit frame, row, axis, max(first, stage.spare_limit() + 1), last, "▒", no_spare_style)
  }

  if down is some(load) {
    frame.put(label_width + axis.column_of(load), row, "▼", Style {})
  }

  if up is some(load) {
    frame.put(label_width + axis.span(load, load).1, row, "▲", Style {})
  }
}

fn draw_verdicts(edit frame: Frame, row: Int, axis: Axis, bands: [Band], chosen: Band?) {
  frame.put(0, row, "Loads", Style {})
  for band in bands.sorted_by(each => Int(mark_for(each.verdict))) {
    mark = mark_for(band.verdict)
    fill(edit frame, row, axis, band.first, band.last, mark.symbol, mark.style())
  }

  if chosen is some(band) {
    mark = mark_for(band.verdict)
    style = Style { ..mark.style(), reverse: true }
    fill(edit frame, row, axis, band.first, band.last, mark.symbol, style)
  }
}

// Shows where the week's hours fall, since a bad band matters only if the load goes there.
fn draw_hours(edit frame: Frame, row: Int, axis: Axis, study: Study) {
  frame.put(0, row, "Hours", Style {})
  var counts = List.filled(axis.columns, 0)
  for hour in study.hours {
    if hour.load > 0 { counts[axis.column_of(hour.load)] += 1 }
  }

  most = counts.max() else panic("an axis has a column")
  for column, count in counts {
    if count == 0 { continue }
    bar = bar_heights[(count * bar_heights.size).ceil_div(most) - 1]
    frame.put(label_width + column, row, bar, Style {})
  }
}

fn draw_ticks(edit frame: Frame, row: Int, axis: Axis) {
  frame.put(0, row, "kW", muted)
  interval = round_number_from((axis.limit * (tick_spacing + 1)).ceil_div(axis.columns))
  for tick in 0..=axis.limit / interval {
    column = axis.column_of(tick * interval)
    label = "╵{(tick * interval).with_commas()}"
    if column + label.char_count() <= axis.columns {
      frame.put(label_width + column, row, label, muted)
    }
  }
}

// Returns the first of 1, 2, 5, 10, 20, 50 and so on that's at least `least`.
fn round_number_from(least: Int) -> Int {
  var scale = 1
  loop {
    for digit in [1, 2, 5] {
      if digit * scale >= least { return digit * scale }
    }

    scale *= 10
  }
}

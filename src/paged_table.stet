// A table whose cells wrap, and whose chosen row can be read a page at a time if it's too tall.
import bytes { encode_to, try_decode }
import extra/term_ui as ui
import extra/tui { Run, Style }

pub data Cell { text: Text, style: Style = Style {}, wraps: Bool = true }

// The chosen row, and which of its pages is shown, from 0.
data Place { row: Size = 0, page: Size = 0 }

// A widget keeps its state as bytes between frames. `Place is Bytes` would do that, but would also
// enter it in saved/, as a format that every later version has to read. It never reaches a file, so
// its fields are written by hand.
fn write_place(place: Place, edit to: List<u8>) { encode_to((place.row, place.page), edit to) }

fn read_place(written: [u8]) -> Place? {
  (row, page) = try try_decode<(Size, Size)>(written)
  Place { row, page }
}

const hint_style = Style { color: :yellow, bold: true }

// Returns the chosen row, as `ui.table_list` does. While `has_form`, it leaves the keys alone.
pub fn show(
  name: Str,
  columns: [ui.TableColumn],
  count: Size,
  chosen: Size,
  has_form: Bool,
  cell: fn(Size, Size) -> Cell,
) -> Size {
  var now_chosen = chosen
  ui.with_state("paged", name, Place {}, read_place, write_place, (edit place) => {
    if place.row != chosen { place = Place { row: chosen } }
    ui.with_size((_, rows) => {
      var pages = Pages { room: max(rows - 1, 1), number: place.page }
      now_chosen = ui.table_list(name, columns, count, chosen, (row, column) => {
        content = cell(row, column)
        align = columns[column].align
        if not content.wraps {
          return ui.label(content.text, style: content.style, align: align)
        }

        // A column that fits its cells has to see their widths, and never wraps them.
        if row == chosen and columns[column].width is not :fit {
          ui.with_size(height: :fit, (width, _) => pages.draw(content, align, width))
        } else {
          ui.text(content.text, style: content.style, align: align)
        }
      })

      if pages.cuts(pages.tallest) {
        ui.label(pages.hint(), style: hint_style)
        if not has_form { ui.intercept_keys(event => pages.turn(event)) }
      }

      place.page = pages.number
    })
  })

  now_chosen
}

// `room` is the lines below the headings, and `tallest` is those of the tallest cell so far.
data Pages { room: Size, number: Size, tallest: Size = 0 }

// The hint takes a line.
fn Pages.size(self) -> Size { max(@room - 1, 1) }

// A row that just fits needs no hint, unless its page was turned while it didn't.
fn Pages.cuts(self, lines: Size) -> Bool {
  lines > if @number == 0 { @room } else { @size() }
}

// A cell stays on its last lines while a taller one goes on.
fn Pages.first_shown(self, lines: Size) -> Size { min(@number * @size(), lines - @size()) }

fn Pages.draw(edit self, cell: Cell, align: ui.Align, width: Size) {
  // The width is 0 until the cell has been laid out.
  lines = if width == 0 {
    []
  } else {
    tui.wrap([Run { text: cell.text, style: cell.style }], width)
  }

  @tallest = max(@tallest, lines.size)
  if not @cuts(lines.size) { return ui.text(cell.text, style: cell.style, align: align) }

  for line in lines[@first_shown(lines.size)..][..@size()] {
    var runs = copy line
    tui.trim_row_end(edit runs)
    ui.styled_text(runs, wraps: false, align: align)
  }
}

fn Pages.last(self) -> Size { (@tallest - 1) / @size() }

fn Pages.hint(self) -> Text {
  first = @first_shown(@tallest)
  var hint = "Lines {first + 1}–{first + @size()} of this row's {@tallest}."
  if @number < @last() { hint.add(" Page Down shows more.") }
  if @number > 0 { hint.add(" Page Up goes back.") }
  hint
}

// Returns false for any other key, and past either end, where the list goes on to another row.
fn Pages.turn(edit self, event: tui.Event) -> Bool {
  match event {
    :key(:page_down, :plain) if @number < @last() => @number += 1
    :key(:page_up, :plain) if @number > 0 => @number = min(@number, @last()) - 1
    else => return false
  }

  true
}

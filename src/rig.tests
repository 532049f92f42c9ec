// Runs the view with no terminal, for the tests of the screen.
import extra/term_ui as ui
import extra/tui
import ./app { App }
import ./example
import ./plant { Plant }
import ./step_table
import ./view

pub const up = "\x1b[A"
pub const down = "\x1b[B"
pub const right = "\x1b[C"
pub const left = "\x1b[D"
pub const home = "\x1b[H"
pub const end = "\x1b[F"
pub const page_up = "\x1b[5~"
pub const page_down = "\x1b[6~"
pub const escape = "\x1b"
pub const erase_line = "\x15"

pub fn pasted(text: Str) -> Text { "\x1b[200~{text}\x1b[201~" }

// The keys that add an extra stage of the machine in that row alone.
pub fn adding(row: Size) -> Text { "5a{down.repeat(row)} \r" }

// The keys that give the step from that stage these points, in place of any that it has.
pub fn typing(from: Size, up_point: Str, down_point: Str) -> Text {
  "3{home}{down.repeat(from - 1)}e{erase_line}{up_point}\r{erase_line}{down_point}\r"
}

pub data Rig { app: App, session: ui.Session }

pub fn Rig.new(plant: Plant = example.hall(), size: (Int, Int) = (80, 24)) -> Rig {
  Rig { app: App.new(plant), session: ui.Session.new(size) }
}

// Types the keys, and returns the screen's text.
pub fn Rig.press(edit self, keys: Str) -> Text {
  @session.send_keys(keys)
  @render().text()
}

fn Rig.render(edit self) -> tui.Frame {
  @session.render((edit provider) => with ui.View = edit provider { view.show(edit @app) })
}

pub fn Rig.stages(self) -> List<Int> {
  @app.plant.lineup.machines.map(machine => machine.stage else 0)
}

pub fn Rig.steps(self) -> Text {
  step_table.rows(@app.study.ladder).map(row => "{row.up}/{row.down}").join(" ")
}

pub fn Rig.table_rows(self) -> List<Text> {
  step_table.to_csv(@app.study.ladder).lines()[1..].map(line => Text(line))
}

pub fn Rig.chosen_row(edit self) -> Text {
  ui.highlighted_text(@render()).lines()[1..].join("\n")  // The first line is the page's tab.
}

// Returns each view of the chosen row, pressing Page Down for as long as the screen says to.
pub fn Rig.read_chosen_row(edit self) -> List<Text> {
  var views: List<Text> = [@chosen_row()]
  while shows(@press(""), "Page Down") {
    _ = @press(page_down)
    views.push(@chosen_row())
  }

  views
}

// Returns true if a line of the screen has these words, whatever the spaces between them.
pub fn shows(screen: Str, words: Str) -> Bool {
  screen.lines().any(line => line.words().list().join(" ").contains(words))
}

// Returns the lines of the page's first panel that lie below its headings and aren't blank.
pub fn listed_lines(screen: Str) -> List<Text> {
  inside = screen.lines()[6..].split_where(line => not line.starts_with("│"))[0]
  inside
    .map(line => line.replace("│", "").replace("┃", "").words().list().join(" "))
    .filter(line => not line.is_empty())
}

// chillers PLANT [--loads FILE] [--table FILE]
//
// Runs the interface on the terminal, and does all of its reading and saving.
import cli
import io
import screen_io { ScreenIo }
import system
import terminal
import extra/term_ui as ui
import ./app { App, Notice }
import ./plant
import ./plant_file { PlantFile }
import ./step_table
import ./view
import ./week { Week }

// Plans the order in which chillers start. The machines, stages and loads are kept in PLANT, which
// is created if it isn't there.
data Options {
  plant: cli.File,
  loads: cli.File?,  // replace the week with the 168 hourly loads in FILE
  table: cli.File?,  // where s saves the step points, in place of steps.csv
}

Options is cli.Cli {
  plant as "PLANT", loads as "--loads FILE", table as "--table FILE"
}

const save_interval = 250ms

// How long the program has to finish after a signal such as SIGTERM.
const time_to_stop = 5s

type Failure { message: LogLine }

// `last_table` is how the latest `s` went.
type State { app: App, file: PlantFile, last_table: Notice? = none }

fn open(options: Options) -> State {
  (file, found) = plant_file.open(options.plant.path()) catch e {
    fail match e {
      io.Error(problem) => Failure { message: "can't read the plant: {problem}" }
      plant.Unreadable(problem) => Failure {
        message: "{options.plant} doesn't hold a valid plant: {system.unquoted_line(problem.reason)}",
      }
    }
  }

  var app = App.new(found)
  if options.loads is some(source) { app.replace_loads(read_loads(source)) }
  State { app, file }
}

fn read_loads(source: cli.File) -> Week {
  text = io.read_text(source.path()) catch e {
    fail Failure { message: "can't read the loads: {e}" }
  }

  week.from_csv(text) catch e {
    fail Failure { message: "{source}: {system.unquoted_line(e.message)}" }
  }
}

// Returns what to tell the technician.
fn save_table(options: Options, edit state: State) -> Notice {
  // **The table.** It's written only once the plant's file is found to exist, and to be another
  // file.
  claim before io.save(written, _) {
    last io.stat(options.plant.path()) returned some(_)
      and last io.is_same_file(written, options.plant.path()) returned false
  }

  // Nor is it written over the file that the loads' name leads to.
  claim before io.save(written, _) {
    if options.loads is some(source) { last io.is_same_file(written, source.path()) returned false }
  }

  if state.app.study.ladder.top() < 2 {
    return :problem("There's no table until there are two stages.")
  }

  path: Path = if options.table is some(named) { named.path() } else { "steps.csv" }
  plant_path = options.plant.path()
  {
    // The plant goes first, since another name for its file can't be recognized unless it exists.
    if io.stat(plant_path) is none { state.file.mark_missing() }
    save_plant(options, edit state)

    is_input = io.is_same_file(path, plant_path)
      or (options.loads is some(source) and io.is_same_file(path, source.path()))
    if is_input {
      return :problem("The table isn't saved, since it would replace an input file.")
    }

    if io.stat(plant_path) is none {
      return :problem("The table isn't saved, since the plant has no file and can't be saved.")
    }

    io.save(path, step_table.to_csv(state.app.study.ladder))
  } catch e {
    return :problem("The table isn't saved: {e}")
  }

  :done("Saved the step points in {path.display()}.")
}

// After a failure the work goes on, with a warning, and the save is tried again.
fn save_plant(options: Options, edit state: State) {
  state.app.warning.clear()
  state.file.save(options.plant.path(), state.app.plant) catch e {
    state.app.warning = "The plant isn't saved: {e}"
  }
}

fn autosave(options: Options, edit state: State) {
  if not state.file.holds(state.app.plant) and ui.every("save", save_interval) {
    save_plant(options, edit state)
  }
}

fn run(options: Options) -> ui.Ending {
  var state = open(options)
  (ending, received) = terminal.full_screen(time_to_stop, screen => with ScreenIo = screen.io() {
    ui.run(edit state, (edit draft, edit provider) => with ui.View = edit provider {
      view.show(edit draft.app)
      if replace(edit draft.app.wants_table, false) {
        draft.last_table = save_table(options, edit draft)
        draft.app.notice = draft.last_table
      }

      autosave(options, edit draft)
    })
  }) catch e {
    fail Failure { message: "can't use the terminal: {e}" }
  }

  // If a signal stopped the program, it exits by that signal once main has returned.
  if received is some(signal) { Signals.exit_with_signal(signal) }

  // These messages may have gone before they could be read, or even drawn.
  if state.app.forgotten_message() is some(forgotten) {
    Log.line("chillers: {system.unquoted_line(forgotten)}")
  }

  if state.last_table is some(:problem(reason)) {
    Log.line("chillers: {system.unquoted_line(reason)}")
  }

  state.file.save(options.plant.path(), state.app.plant) catch e {
    Console.print(state.app.plant.to_json())
    fail Failure { message: "can't save the plant, so it's printed above: {e}" }
  }

  ending
}

fn main() -> u8 {
  options = cli.read<Options>("chillers") catch e { return cli.report(e) }
  ending = run(options) catch failure { return io.report(1, "chillers: {failure.message}") }
  match ending {
    :quit => 0
    :interrupted => 130  // as a shell reports Ctrl-C
  }
}

// These tests run the real main on a fake terminal. Time is simulated, so waiting takes no time.
import file_details
import sockets { FakeSignals }
import system { FakeDisk, FakeEnv, FakeLog, FakeStdin, FakeStdout }
import tasks
import unix { FakeTerminal }
import extra/tui
import ./example
import ./helpers
import ./ladder { Points }
import ./plant { Plant }
import ./replay

with Env = FakeEnv { vars: Map(), arguments: ["hall.json"] },
  Fs, Disk, FileInfo, FileControl = FakeDisk.new(),
  Log = FakeLog.new(),
  Signals = FakeSignals.new(),
  Stdin = FakeStdin { input: [], stays_open: true },
  Stdout, Console = FakeStdout.new(),
  Terminal = FakeTerminal.new()

fn with_arguments(arguments: Str) { Env.arguments = arguments.words().map(word => Text(word)) }

fn write_plant(plant: Plant = example.hall()) {
  Fs.files["hall.json"] = plant.to_json().into_bytes()
}

fn saved_plant() -> Plant { Plant.from_json(Fs.files["hall.json"]) }

fn has_logged(words: Str) -> Bool { Log.lines.any(line => line.contains(words)) }

fn screen_text() -> Text {
  var pane = tui.Pane.new(80, 24, 0)
  _ = pane.push(Stdout.out)
  pane.frame(0).text()
}

// Runs the program, and does something else once it has run for that long. Returns the exit code.
fn run_and_act<E>(delay: Duration, action: fn() fails E) -> u8 {
  codes = tasks.map([true, false], is_program => {
    if is_program { return main() }
    _ = tasks.sleep(delay)
    action()
    0
  })

  codes[0]
}

fn rising_lines(count: Size) -> List<Text> { List.filled_by(count, hour => "{400 + hour * 10}\n") }

fn rising_rows(count: Size) -> List<Text> {
  List.filled_by(count, hour => "{hour},{400 + hour * 10}\n")
}

// Starting

test "--help says how to run it" {
  run_as_written()
  with_arguments(each("--help", "-h"))

  // Printing the help ends the program, so it needs a task of its own.
  tasks.each_index(1, _ => { _ = main() })
  expect Exit.quit(code: 0) called
  expect Stdout.out.utf8_lossy().lines() == [
    "usage: chillers [options] PLANT",
    "Plans the order in which chillers start. The machines, stages and loads are kept in PLANT, which",
    "is created if it isn't there.",
    "  --loads FILE  replace the week with the 168 hourly loads in FILE",
    "  --table FILE  where s saves the step points, in place of steps.csv",
    "  -h, --help",
  ]
}

test "a wrong command line is refused before anything is opened" {
  with_arguments(each("", "hall.json extra.json", "hall.json --load week.csv", "hall.json --table"))
  expect main() == 2 and Log.lines.size > 0 and Stdout.out.is_empty() and Fs.files.is_empty()
}

test "it says so if there's no terminal" {
  Terminal.attached = false
  expect main() == 1 and has_logged("can't use the terminal")
}

test "a file that isn't a plant is left alone" {
  run_as_written()
  Fs.files["hall.json"] = copy each("shopping list", "", "\{}").bytes
  before = Fs.files["hall.json"]
  expect main() == 1 and has_logged("doesn't hold a valid plant")
  expect Fs.files["hall.json"] == before
}

test "a file with an extra stage that names no known machine is left alone" {
  run_as_written()
  extras = `"extra_stages": [[{"name": "West"}]], "tuning"`
  file = example.hall().to_json().replace(`"tuning"`, extras)
  Fs.files["hall.json"] = copy file.bytes
  expect main() == 1 and has_logged("isn't a known machine") and Fs.files["hall.json"] == file
}

test "a plant's file that can't be read isn't taken for an empty plant" {
  run_as_written()
  Fs.files["hall.json/inside"] = []
  expect main() == 1 and has_logged("can't read the plant")
}

// Saving the plant

test "a plant is saved, and the next run carries on from it" {
  // If the q were lost, the program would rightly keep running.
  run_as_written()
  Stdin.after(1s, "xq")
  expect main() == 0 and Terminal.mode is :normal and saved_plant() == example.hall()

  Stdin.after(1s, "-q")
  expect main() == 0 and saved_plant().tuning.step_up_percent == 89
  expect saved_plant().lineup == example.hall().lineup
}

test "an extra stage is there in the next run, and in its table" {
  run_as_written()
  Stdin.after(1s, "x5a\x1b[B\x1b[B \rq")
  expect main() == 0
  expect saved_plant().study().totals is replay.Totals { starts: 22, kwh: 51_281, .. }

  Stdin.after(1s, "sq")
  expect main() == 0
    and io.read_text("steps.csv").trim_prefix("\u{feff}").lines() == [
      "lower_stage,upper_stage,step_up_above_kw,step_down_below_kw,machines_started,machines_stopped,warning",
      "1,2,500,450,South,Pony,",
      "2,3,1350,1200,Pony & North,South,",
      "3,4,1800,1600,South,,",
      "4,5,3150,2800,Veteran,,",
    ]
}

test "typed points are there in the next run, and in its table" {
  run_as_written()
  Stdin.after(1s, "x3\x1b[B\x1b[Be2000\r1800\rq")
  expect main() == 0
  expect saved_plant().study().totals is replay.Totals { starts: 27, kwh: 57_844, .. }

  Stdin.after(1s, "sq")
  expect main() == 0
    and io.read_text("steps.csv").lines()[1..] == [
      "1,2,500,450,North,,cycles from 450 to 619 kW",
      "2,3,1800,1600,South,,",
      "3,4,2000,1800,Veteran,,",
    ]
}

test "a run that changes nothing makes no file" {
  run_as_written()
  Stdin.after(1s, "234q")
  expect main() == 0 and Fs.files.is_empty()
}

test "a plant that can't be saved is printed at the end" {
  run_as_written()
  Fs.free_bytes = 0
  Stdin.after(1s, "x")
  Stdin.after(2s, "q")
  expect main() == 1 and has_logged("printed above")
  expect Stdout.out.contains("isn't saved") and Stdout.out.contains(example.hall().to_json())
}

test "once a full disk has room, the plant is saved and the warning goes" {
  run_as_written()
  room = replace(edit Fs.free_bytes, 0)
  Stdin.after(1s, "x")
  Stdin.after(4s, "q")
  code = run_and_act(2s, () => {
    expect screen_text().contains("isn't saved")
    Fs.free_bytes = room
    _ = tasks.sleep(1s)
    expect saved_plant() == example.hall()
    expect screen_text().contains("Pony") and not screen_text().contains("isn't saved")
  })

  expect code == 0
}

test "a plant that someone else changes is left alone, and mine is printed" {
  run_as_written()
  write_plant()
  Stdin.after(2s, "-")
  Stdin.after(3s, "q")
  expect run_and_act(1s, () => Fs.files["hall.json"] = copy "half typed".bytes) == 1

  var mine = example.hall()
  mine.tuning.step_up_percent = 89
  expect Fs.files["hall.json"] == "half typed" and has_logged("something else has changed the file")
  expect Stdout.out.contains("isn't saved") and Stdout.out.contains(mine.to_json())
}

// Ending

test "Ctrl-C isn't a success, but the plant is saved" {
  run_as_written()
  Stdin.after(1s, "x\x03")
  expect main() == 130 and saved_plant() == example.hall()
}

test "after SIGTERM the plant is saved, and the terminal is put back" {
  run_as_written()
  Stdin.after(1s, "x")
  Signals.after(1100ms, :term)
  _ = main()
  expect Terminal.mode is :normal and Signals.exit_signal == :term
  expect saved_plant() == example.hall()
}

test "the plant is saved when the keyboard goes away" {
  run_as_written()
  Stdin.stays_open = false
  Stdin.after(1s, "x")
  expect main() == 130 and saved_plant() == example.hall()
}

test "forgotten points are told of on the screen, and again at the end if it came too soon" {
  run_as_written()
  write_plant(helpers.typed_hall(1, Points { down: 480 }))
  is_hasty = each(true, false)
  Stdin.after(1s, if is_hasty { "oq" } else { "o" })
  if not is_hasty { Stdin.after(6s, "q") }
  expect main() == 0 and saved_plant().lineup.typed.is_empty()
  expect has_logged("1 typed point was forgotten") == is_hasty
  expect is_hasty or Stdout.out.contains("1 typed point was forgotten")
}

// Reading loads

test "--loads replaces the week, and u brings the old one back" {
  run_as_written()
  with_arguments("hall.json --loads week.csv")
  write_plant()
  Fs.files["week.csv"] = "900\n".repeat(168).into_bytes()
  Stdin.after(1s, "uq")
  expect main() == 0 and saved_plant() == example.hall()

  Stdin.after(1s, "q")
  expect main() == 0 and saved_plant().loads.all(load => load == 900)
}

test "bad loads stop the program before it changes anything" {
  run_as_written()
  with_arguments("hall.json --loads week.csv")
  expect main() == 1 and has_logged("can't read the loads")
  Fs.files["week.csv"] = copy "900\n-4\n".bytes
  expect main() == 1 and has_logged("line 2") and not Fs.files.has("hall.json")
}

test "an empty line among the loads is refused, though the others would fill a week" {
  run_as_written()
  with_arguments("hall.json --loads week.csv")
  (heading, empty_line) = each(("", 3), ("load_kw\n", 4))
  var lines = rising_lines(169)
  lines[2] = "\n"
  Fs.files["week.csv"] = (heading + lines.join("")).into_bytes()
  write_plant()
  Stdin.after(1s, "q")
  expect main() == 1 and has_logged("line {empty_line}:")
  expect Fs.files["hall.json"] == example.hall().to_json()
}

test "empty lines after the last load are ignored" {
  run_as_written()
  with_arguments("hall.json --loads week.csv")
  Fs.files["week.csv"] = (rising_lines(168).join("") + "\n\n").into_bytes()
  write_plant()
  Stdin.after(1s, "q")
  expect main() == 0 and saved_plant().loads[2] == 420 and saved_plant().loads[167] == 2070
}

test "an empty row in a file of several columns is refused, though the others would fill a week" {
  run_as_written()
  with_arguments("hall.json --loads week.csv")
  var rows = rising_rows(each(168, 169))
  if rows.size == 169 { rows[2] = "\n" } else { rows.insert(2, "\n") }
  Fs.files["week.csv"] = "hour,load_kw\n{rows.join("")}".into_bytes()
  write_plant()
  Stdin.after(1s, "q")
  expect main() == 1 and has_logged("line 4:")
  expect Fs.files["hall.json"] == example.hall().to_json()
}

test "empty lines above the heading, after the last row or in a quoted cell are ignored" {
  run_as_written()
  with_arguments("hall.json --loads week.csv")
  rows = rising_rows(168).join("")
  noted = rows.replace("\n", ",\n").replace("1,410,", "1,410,\"wet\n\nday\"")
  file = each("hour,load_kw\n{rows}\n\n", "\nhour,load_kw\n{rows}", "hour,load_kw,note\n{noted}")
  Fs.files["week.csv"] = copy file.bytes
  write_plant()
  Stdin.after(1s, "q")
  expect main() == 0 and saved_plant().loads[2] == 420 and saved_plant().loads[167] == 2070
}

test "the first of two load_kw columns is used, and a point in a load begins a fraction" {
  run_as_written()
  with_arguments("hall.json --loads week.csv")
  Fs.files["week.csv"] = ("load_kw,load_kw\n1.200,900\n" + "700,900\n".repeat(167)).into_bytes()
  write_plant()
  Stdin.after(1s, "q")
  expect main() == 0 and saved_plant().loads[0] == 2
  expect saved_plant().loads[1..].all(load => load == 700)
}

test "an empty line is a missing reading above a row of totals, but not if nothing follows it" {
  run_as_written()
  with_arguments("hall.json --loads week.csv")
  hours = List.filled_by(168, hour => "{hour},700\n").join("")
  (rows, message) = each(
    (hours + "\ntotal,117600\n", "line 170: there's no load here"),
    ("\n", "a week has 168 hourly loads, and this has 0"),
  )
  Fs.files["week.csv"] = "hour,load_kw\n{rows}".into_bytes()
  write_plant()
  expect main() == 1 and has_logged(message) and saved_plant() == example.hall()
}

// Saving the table

test "s saves the table as it stands at that key" {
  run_as_written()
  Stdin.after(1s, "xs----q")
  expect main() == 0
  expect Fs.files["steps.csv"] == step_table.to_csv(example.hall().study().ladder)
}

test "README.md's example gives the table and the totals that it shows" {
  run_as_written()
  with_arguments("plant.json --loads week.txt")
  Fs.files["week.txt"] = rising_lines(168).join("").into_bytes()
  Stdin.after(1s, "aSmall\r100\r500\r100=30 500=100\r")
  Stdin.after(2s, "aLarge\r600\r1500\r600=110 1500=240\r")
  Stdin.after(3s, "aMedium\r300\r1000\r300=65 1000=175\r")
  Stdin.after(5s, "21\x1b[D\x1b[D3sq")
  code = run_and_act(4s, () => {
    expect Plant.from_json(Fs.files["plant.json"]).study().totals
      is replay.Totals { starts: 39, kwh: 37_685, hours_cycling: 19, .. }
  })

  expect code == 0
  expect Plant.from_json(Fs.files["plant.json"]).study().totals
    is replay.Totals { starts: 2, kwh: 39_248, hours_cycling: 0, .. }
  expect io.read_text("steps.csv").lines()[1..] == ["1,2,450,400,Medium,,", "2,3,1350,1200,Large,,"]
}

test "the table goes where --table says, and the screen says so" {
  run_as_written()
  with_arguments("hall.json --table points.csv")
  Stdin.after(1s, "xs")
  Stdin.after(2s, "q")
  expect main() == 0 and Fs.files.has("points.csv") and not Fs.files.has("steps.csv")
  expect Stdout.out.contains("Saved the step points in points.csv.")
}

test "an empty ladder doesn't replace an earlier table" {
  run_as_written()
  Fs.files["steps.csv"] = copy "earlier".bytes
  Stdin.after(1s, "sq")
  expect main() == 0 and Fs.files["steps.csv"] == "earlier"
}

test "a table that can't be saved is reported" {
  run_as_written()
  write_plant()
  Fs.free_bytes = 0
  Stdin.after(1s, "s")
  Stdin.after(2s, "q")
  expect main() == 0 and Stdout.out.contains("The table isn't saved")
}

test "a table that wasn't saved is reported, even if q comes before the screen is drawn" {
  run_as_written()
  with_arguments("hall.json --table missing/points.csv")
  Stdin.after(1s, "xsq")
  expect main() == 0
  expect Stdout.out.contains("The table isn't saved") or has_logged("The table isn't saved")
}

test "whenever the last s wrote no table, the reason is left on the terminal" {
  run_as_written()
  write_plant()
  Fs.files["folder/inside"] = []
  (table_name, keys, reason) = each(
    ("missing/points.csv", "s", "The table isn't saved"),
    ("folder", "s", "The table isn't saved"),
    ("hall.json", "s", "would replace an input"),
    ("points.csv", "sddds", "There's no table"),
  )
  with_arguments("hall.json --table {table_name}")
  Stdin.after(1s, keys + each("", "-", "2"))
  Stdin.after(each(1s, 10s), each("q", "\x03"))
  _ = main()
  expect Log.lines.size == 1 and has_logged(reason)
}

test "a table that's saved at a second try leaves no complaint" {
  run_as_written()
  Stdin.after(1s, "sxsq")
  expect main() == 0 and Fs.files.has("steps.csv") and Log.lines.is_empty()
}

// Keeping the table off the plant's file

// The example's table fits in a file of this size, and its plant doesn't.
const too_small_for_plant = 1000

// Returns four names for site/hall.json: its own, and ones that reach it through a linked folder, a
// link and two links. The file itself isn't made.
fn make_linked_names() -> List<Text> {
  io.make_folders("site")
  file_details.make_symlink("site", "alias")
  file_details.make_symlink("site/hall.json", "near")
  file_details.make_symlink("near", "far")
  ["site/hall.json", "alias/hall.json", "near", "far"]
}

test "the table never replaces an input" {
  run_as_written()
  with_arguments("hall.json --loads week.csv --table {each("hall.json", "week.csv")}")
  write_plant()
  Fs.files["week.csv"] = "900\n".repeat(168).into_bytes()
  Stdin.after(1s, "s")
  Stdin.after(2s, "q")
  expect main() == 0 and Stdout.out.contains("would replace an input")
  expect Fs.files["week.csv"] == "900\n".repeat(168) and saved_plant().loads[0] == 900
}

test "the table never replaces the plant under another name" {
  run_as_written()
  write_plant()
  if each(true, false) {
    file_details.make_hard_link("hall.json", "steps.csv")
  } else {
    file_details.make_symlink("hall.json", "steps.csv")
  }

  Stdin.after(1s, "s")
  Stdin.after(2s, "q")
  expect main() == 0 and Stdout.out.contains("would replace an input")
  expect Plant.from_json(io.read("hall.json")) == example.hall()
}

test "the table never takes the name of a new plant that hasn't been saved yet" {
  run_as_written()
  with_arguments("hall.json --table {each("hall.json", "./hall.json")}")
  Stdin.after(1s, "xs")
  Stdin.after(2s, "q")
  expect main() == 0 and Stdout.out.contains("would replace an input")
  expect saved_plant() == example.hall()
}

test "the table never takes a new plant's file through a link" {
  run_as_written()
  file_details.make_symlink("hall.json", "steps.csv")
  Stdin.after(1s, "xs")
  Stdin.after(2s, "q")
  expect main() == 0 and Stdout.out.contains("would replace an input")
  expect saved_plant() == example.hall()
}

test "the table never takes the file of a new plant that can't be saved" {
  run_as_written()
  file_details.make_symlink("hall.json", "steps.csv")
  Fs.max_file_size = too_small_for_plant
  Stdin.after(1s, "xs")
  Stdin.after(2s, "q")
  expect main() == 1 and not io.exists("hall.json")
  expect Stdout.out.contains("The table isn't saved") and has_logged("The table isn't saved")
  expect Stdout.out.contains(example.hall().to_json())
}

test "the table never takes the place of a plant's file that was deleted" {
  run_as_written()
  write_plant()
  file_details.make_symlink("hall.json", "steps.csv")
  Stdin.after(2s, "s")
  Stdin.after(3s, "q")
  expect run_and_act(1s, () => io.remove("hall.json")) == 0
  expect Stdout.out.contains("would replace an input") and saved_plant() == example.hall()
}

test "however the two names lead to one file, it ends up holding the plant" {
  run_as_written()
  names = make_linked_names()
  with_arguments("{each(names)} --table {each(names)}")

  if each(true, false) { io.save("site/hall.json", Plant {}.to_json()) }
  Stdin.after(1s, "xs")
  Stdin.after(2s, "q")
  expect main() == 0 and Stdout.out.contains("would replace an input")
  expect Plant.from_json(io.read("site/hall.json")) == example.hall()
}

test "whatever has become of the plant's file, and whatever it's called, it never gets the table" {
  run_as_written()
  set_time_limit(120s)
  Fs.ignores_case = true
  names = make_linked_names()
  with_arguments("{each(names)} --table {each(names + ["site/HALL.JSON"])}")

  // The plant is new, or its file is there at first. The file may be deleted, and saves may fail.
  (is_new, is_deleted) = each((true, false), (false, true), (false, false))
  if not is_new { io.save("site/hall.json", example.hall().to_json()) }
  can_save = each(true, false)
  if not can_save { Fs.max_file_size = too_small_for_plant }

  Stdin.after(2s, "xs")
  Stdin.after(3s, "q")
  _ = run_and_act(1s, () => if is_deleted { io.remove("site/hall.json") })
  if io.exists("site/hall.json") {
    expect io.read("site/hall.json") == example.hall().to_json()
  } else {
    expect is_deleted or (is_new and not can_save)
  }

  expect has_logged("The table isn't saved") and not Stdout.out.contains("Saved the step points")
}

test "a table of its own is refused only while the plant has no file and can't be saved" {
  run_as_written()
  write_plant()
  Fs.files["steps.csv"] = copy "earlier".bytes
  (is_deleted, can_save) = (each(true, false), each(true, false))
  if not can_save { Fs.max_file_size = too_small_for_plant }
  Stdin.after(2s, each("s", "-+s", "-s+"))
  Stdin.after(3s, "q")
  _ = run_and_act(1s, () => if is_deleted { io.remove("hall.json") })

  is_refused = is_deleted and not can_save
  expect has_logged("the plant has no file and can't be saved") == is_refused
  expect (Fs.files["steps.csv"] == "earlier") == is_refused
}

// Keeping the table off the loads' file

type Fate = kept | deleted | linked_to_steps | folder_renamed | folder_removed | folder_made_a_file

fn Fate.befall_loads(self) {
  match self {
    :kept => {}
    :deleted => io.remove("u/w")
    :folder_renamed => io.rename("u", "v")
    :folder_removed => io.remove_tree("u")
    :linked_to_steps => {
      io.rename("u/w", "steps.csv")
      file_details.make_symlink("../steps.csv", "u/w")
    }
    :folder_made_a_file => {
      io.remove_tree("u")
      io.save("u", "notes")
    }
  }
}

test "whatever has become of the loads, s writes any table that wouldn't replace them" {
  run_as_written()
  loads = rising_lines(168).join("")
  io.make_folders("u")
  io.save("u/w", loads)
  write_plant()
  io.save("earlier.csv", "earlier")
  file_details.make_symlink("u/w", "link")

  fate = each(Fate.all)
  table_name = each("steps.csv", "earlier.csv", "u/w", "link")
  with_arguments("hall.json --loads {each("u/w", "link")} --table {table_name}")
  Stdin.after(2s, "sq")
  expect run_and_act(1s, () => fate.befall_loads()) == 0

  has_loads = fate is :kept | :linked_to_steps
  is_refused = match table_name {
    "u/w" | "link" => fate is not :deleted  // It leads to the loads, or has no folder.
    "steps.csv" => fate is :linked_to_steps
    else => false
  }

  expect not has_loads or io.read("u/w") == loads
  expect Log.lines.is_empty() != is_refused
  expect is_refused
    or io.read(system.any_path(table_name)) == step_table.to_csv(example.hall().study().ladder)
}

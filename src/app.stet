// The state of the interface, and what the user can do to it. There are no ports here.
import extra/tui { Editor }
import ./chiller_form { ChillerForm }
import ./example
import ./ladder { DeadbandPercent, StepUpPercent }
import ./lineup { Direction, Machine }
import ./machine_set { MachineSet }
import ./plant { Plant, Study }
import ./replay { Totals }
import ./stage { Origin }
import ./step_form { StepForm }
import ./week { HourOfWeek, Week, hours_per_week }

pub table Page | key: Char | title: Str {
  chillers     | '1'       | "Chillers"
  loads        | '2'       | "Loads"
  steps        | '3'       | "Steps"
  week         | '4'       | "Week"
  stages       | '5'       | "Stages"
}

// An open form. `mistake` says why its entry was last refused.
pub data Dialog { entry: Entry, mistake: Text = "" }

pub type Entry = chiller(ChillerEntry) | loads(Editor) | extra(ExtraEntry) | step(StepEntry)

// `row` is the machine that's being edited, or none for a new one.
pub data ChillerEntry { form: ChillerForm, row: Size? = none }

// `index` is the extra stage that's being changed, or none for a new one. `row` is the chosen
// machine.
pub data ExtraEntry { ticked: MachineSet, index: Size? = none, row: Size = 0 }

// `from` is the number of the stage below the step.
pub data StepEntry { form: StepForm, from: Size }

pub type Notice = done(Text) | problem(Text)

// Typed points that an edit forgot. `depth` is the size of the history just after that edit.
data Loss { points: Int, depth: Size }

pub type App {
  pub readonly plant: Plant,
  pub readonly study: Frozen<Study>,
  // The week's totals before the last change, to show what that change did.
  pub readonly earlier_totals: Totals? = none,
  // The plants that undo goes back through, with the latest last.
  history: List<Frozen<Plant>> = [],
  // These are apart from the notice, so that a quick second key can't wipe them away unread.
  losses: List<Loss> = [],
  pub page: Page = :chillers,
  // Why the plant's file is out of date, for as long as it is.
  pub warning: Text = "",
  pub notice: Notice? = none,
  // Set when the technician asks to save the table, for main to act on.
  pub wants_table: Bool = false,
  pub dialog: Dialog? = none,
  pub machine_row: Size = 0,
  pub band_row: Size = 0,
  pub step_row: Size = 0,
  pub stage_row: Size = 0,
  pub readonly hour: HourOfWeek = 0,
}
  // **My plant.** What the screen shows is never out of date.
  claim @study.value == @plant.study()
  // **Undo.** No edit loses what was entered: the plant that it replaces is kept for undo.
  claim every pub method except [undo] {
    @history.map(kept => kept.value)
      == (old @history).map(kept => kept.value)
        + if @plant == old @plant { [] } else { [old @plant] }
  }
  // **Told.** Every typed point that an edit drops is counted in the message about them.
  claim every pub method except [undo, submit_step, dismiss_forgotten] {
    @plant.lineup.point_count() + points_in(@losses)
      == (old @plant).lineup.point_count() + points_in(old @losses)
  }

pub fn App.new(take plant: Plant) -> App { App { study: Frozen.of(plant.study()), plant } }

// Makes an edit, and forgets the typed points of any step that it takes off the ladder.
fn App.change(edit self, apply: fn(edit Plant)) {
  var changed = @plant
  apply(edit changed)
  changed.lineup.forget_missing_steps(changed.tuning)
  lost = @plant.lineup.point_count() - changed.lineup.point_count()
  @advance_to(changed)
  if lost != 0 { @losses.push(Loss { points: lost, depth: @history.size }) }
}

// Every edit comes through here, so that it can be undone and the study is never stale.
fn App.advance_to(edit self, take changed: Plant) {
  if changed == @plant { return }

  @history.push(Frozen.of(@plant))
  @switch_to(changed)
}

fn App.switch_to(edit self, take plant: Plant) {
  @earlier_totals = if @plant.lineup.machines.is_empty() { none } else { @study.totals }
  @notice = none
  @study = Frozen.of(plant.study())
  @machine_row = min(@machine_row, max(plant.lineup.machines.size - 1, 0))
  @plant = plant
}

pub fn App.undo(edit self) {
  claim if (old @history).last() is some(latest) {
    @plant == latest.value and @history == (old @history)[..(old @history).size - 1]
  } else {
    @plant == old @plant
  }

  if @history.pop() is some(earlier) { @switch_to(earlier.value) }
  depth = @history.size
  @losses.retain(loss => loss.depth <= depth)
}

fn points_in(losses: [Loss]) -> Int { losses.sum(loss => loss.points) }

pub fn App.forgotten_message(self) -> Text? {
  claim (result is none) == (points_in(@losses) == 0)

  count = points_in(@losses)
  match count {
    0 => none
    1 => "1 typed point was forgotten, since the ladder no longer has its step."
    else => "{count} typed points were forgotten, since the ladder no longer has their steps."
  }
}

pub fn App.dismiss_forgotten(edit self) { @losses.clear() }

// Loads that the technician has already entered are kept.
pub fn App.load_example(edit self) {
  hall = example.hall()
  @change((edit plant) => {
    plant.lineup = hall.lineup
    if week.peak(plant.loads) == 0 { plant.loads = hall.loads }
  })
}

pub fn App.selected_machine(self) -> read Machine? { @plant.lineup.machines.get(@machine_row) }

pub fn App.move_machine(edit self, direction: Direction) {
  // It moves the chosen machine, and changes nothing else in the plant.
  claim lineup.has_stepped(
    (old @plant).lineup.machines,
    @plant.lineup.machines,
    old @machine_row,
    direction,
  )
  claim lineup.keeps_others((old @plant).lineup.machines, @plant.lineup.machines, old @machine_row)
  claim @plant.tuning == (old @plant).tuning and @plant.loads == (old @plant).loads

  row = @machine_row
  @change((edit plant) => plant.lineup.move(row, direction))
}

pub fn App.toggle_service(edit self) {
  row = @machine_row
  @change((edit plant) => plant.lineup.toggle_service(row))
}

pub fn App.remove_machine(edit self) {
  row = @machine_row
  extras_before = @plant.lineup.extras.size
  @change((edit plant) => plant.lineup.remove(row))

  gone = extras_before - @plant.lineup.extras.size
  if gone > 0 {
    @notice = :done("{gone.with_noun("extra stage", "extra stages")} went with that machine.")
  }
}

pub fn App.has_form(self) -> Bool { @dialog is not none }

fn App.open_form(edit self, take entry: Entry) { @dialog = Dialog { entry } }

pub fn App.begin_new_chiller(edit self) {
  @open_form(:chiller(ChillerEntry { form: ChillerForm {} }))
}

pub fn App.begin_editing_chiller(edit self) {
  machine = @selected_machine() else return
  @open_form(:chiller(ChillerEntry { form: ChillerForm.of(machine.chiller), row: @machine_row }))
}

pub fn App.submit_chiller(edit self, entry: ChillerEntry) {
  var other_names = @plant.lineup.machines.map(machine => machine.chiller.name)
  if entry.row is some(row) { other_names.remove(row) }
  entered = entry.form.read(other_names)

  if entry.row is some(row) {
    return @change((edit plant) => plant.lineup.replace(row, entered))
  }

  @change((edit plant) => plant.lineup.add(entered))
  @machine_row = @plant.lineup.machines.size - 1
}

// The stages in use come first, in the ladder's order, and then those that wait, oldest first.
pub fn App.listed_stages(self) -> List<Origin> {
  var listed = @study.ladder.stages[1..].map(stage => stage.origin)
  for index in 0..@plant.lineup.extras.size { listed.push_unique(:extra(index)) }
  listed
}

pub fn App.begin_new_extra(edit self) {
  @open_form(:extra(ExtraEntry { ticked: MachineSet.empty() }))
}

// Returns the index of the chosen stage if it's an extra one, and otherwise says where to change
// it.
fn App.chosen_extra(edit self) -> Size? {
  if @listed_stages()[@stage_row] is :extra(index) { return index }
  @notice = :problem("This stage is part of the starting order, which is changed on page 1.")
  none
}

pub fn App.begin_editing_extra(edit self) {
  index = @chosen_extra() else return
  @open_form(:extra(ExtraEntry { ticked: @plant.lineup.extras[index], index }))
}

pub fn App.remove_extra(edit self) {
  index = @chosen_extra() else return
  @change((edit plant) => plant.lineup.remove_extra(index))
}

// Chooses the stage, wherever the list now has it.
pub fn App.submit_extra(edit self, entry: ExtraEntry) {
  var changed = @plant.lineup
  changed.set_extra(entry.index, entry.ticked)
  @change((edit plant) => plant.lineup = changed)

  index = entry.index else @plant.lineup.extras.size - 1
  @stage_row = @listed_stages().find(:extra(index)) else panic("every extra stage is listed")
}

pub fn App.begin_editing_step(edit self) {
  from = @step_row + 1
  @open_form(:step(StepEntry { form: StepForm.of(@study.ladder.typed_at(from)), from }))
}

pub fn App.submit_step(edit self, entry: StepEntry) {
  // The step gets what was typed, and no other step's points are lost. A refusal changes nothing.
  spec before = (old @study).ladder
  spec sides = before.sides_at(entry.from)
  claim if succeeds {
    @plant.lineup.points_for(sides) == entry.form.read(before, entry.from)
  } else {
    @plant == old @plant
  }

  claim every step in (old @plant).lineup.typed {
    step.sides == sides or @plant.lineup.typed.has(step)
  }

  points = entry.form.read(@study.ladder, entry.from)
  var changed = @plant
  changed.lineup.set_points(@study.ladder.sides_at(entry.from), points)
  @advance_to(changed)
}

pub fn App.adjust_step_up(edit self, change: Int) {
  percent = StepUpPercent.of(@plant.tuning.step_up_percent + change) else return
  @change((edit plant) => plant.tuning.step_up_percent = percent)
}

pub fn App.adjust_deadband(edit self, change: Int) {
  percent = DeadbandPercent.of(@plant.tuning.deadband_percent + change) else return
  @change((edit plant) => plant.tuning.deadband_percent = percent)
}

// The calendar wraps around, from Sunday to Monday.
pub fn App.move_hour(edit self, change: Int) { @hour = (@hour + change).floor_mod(hours_per_week) }

pub fn App.go_to_marked_hour(edit self) {
  for ahead in 1..hours_per_week {
    if @study.hours[(@hour + ahead) % hours_per_week].condition is not :steady {
      return @move_hour(ahead)
    }
  }
}

pub fn App.replace_loads(edit self, loads: Week) { @change((edit plant) => plant.loads = loads) }

pub fn App.begin_typing_loads(edit self) { @open_form(:loads(Editor.new([]))) }

// Moves on to the hour after the last one that was typed, ready for the next.
pub fn App.submit_loads(edit self, typed: Str) {
  claim if succeeds {
    @plant.loads == week.with_typed((old @plant).loads, old @hour, typed)
  } else {
    @plant == old @plant
  }

  @replace_loads(week.with_typed(@plant.loads, @hour, typed))
  @move_hour(week.typed_cells(typed).size)
}

# Chiller Starting Order

This program helps a technician decide in which order a data center should start its chillers, the
big water coolers that remove its heat. You enter the machines and a week of hourly heat loads. It
replays that week, counts the starts, the energy and the hours without a spare, and marks the loads
that your order handles badly. When you're satisfied, it saves a table of the loads at which to
start and stop each machine. It fills the terminal, and reads single keys.

The screen and this page use these words:
- A **stage** is a set of machines that run together. In the **starting order**, each stage keeps
  the machines of the one below it, and starts one or more others.
- The **ladder** is all the stages in use, numbered by rising capacity.
- A **step** leads from one stage to the next. The plant steps up when the load is above the step's
  **step-up point**, and back down when it's below its **step-down point**.
- The **deadband** is the distance between those two points. It keeps a load that wavers from
  switching machines back and forth.
- A stage has a **spare** if it could still carry the load after losing its largest machine. An idle
  machine doesn't count.
- A stage is **cycling** when the load is below the least that it can give, so that its machines
  have to switch on and off.
- A stage is **wasteful** at a load if it draws over 5% more power than another that could hold it.
- A **band** is a range of loads that all get the same verdict, such as steady or wasteful. It's a
  **gap** if no stage can hold those loads, or an **overload** if they're beyond the whole plant.

## Planning a starting order
This example takes three machines from their data sheets to a saved table.

**1. Give it the loads.** Build the program, and start it with a file of 168 hourly loads in kW.
These made-up ones rise from 400 to 2,070. You can also leave out `--loads`, and type or paste the
loads on page 4.

    stet build
    seq 400 10 2070 > week.txt
    tmp/main plant.json --loads week.txt

The program creates plant.json, and saves your work there as you go.

**2. Enter the machines.** For each of these, press `a`, and type its four fields with Enter after
each. Power use is a list of `load=power` pairs in kW, which has to reach from the machine's lowest
output to its highest.

| Name | Lowest output | Highest output | Power use |
|-|-|-|-|
| Small | 100 | 500 | `100=30 500=100` |
| Large | 600 | 1500 | `600=110 1500=240` |
| Medium | 300 | 1000 | `300=65 1000=175` |

They start in the order that you entered them. The top of the screen counts 39 starts in the week,
and 19 hours of cycling. The chart shows the loads at which each stage runs, with a mark for each
load and a bar for how many hours the week spends there:

```
│ Stage 3                        ─────────────▼▒▒▒▒▒▒▒▒▒▒▒▒▒▒▒▒▒▒▒▒▒▒▒▒▒▒▒▒▒▒▒ │
│ Stage 2            ▼    ▒▒▒▒▒▒▒▒▒▒▒▒▒▒▒▒▒▒▒▒▒▒▒▒▒▲────                       │
│ Stage 1    ▒▒▒▒▒▒▒▒▒▲                                                        │
│ Loads    xxx=======~xxxxx===================$$$$$$$$$$====================== │
│ Hours            ▂▇█▇█▇█▇█▇█▇█▇█▇█▇▇█▇█▇█▇█▇█▇█▇█▇█▇█▇█▂                     │
│ kW       ╵0         ╵500       ╵1,000     ╵1,500     ╵2,000     ╵2,500       │
│ █ has a spare  ▒ no spare  ─ in range, unused  ▲ step up  ▼ step down        │
│ = steady  $ wasteful  ~ can be left cycling  ! overload  x no stage holds    │
```

**3. See what's wrong.** Press `2` to list the bands. Small gives at most 500 kW, and Small and
Large together can't give less than 700, so no stage holds the loads between:

```
│    Load, kW Hours Verdict                                                    │
│        1–99     0 x Too little for stage 1, which cycles                   ┃ │
│     100–449     5 = Steady                                                 ┃ │
│     450–500     6 ~ Stage 2 cycles before it steps down                    ┃ │
│     501–699    19 x Too much for stage 1, too little for stage 2           ┃ │
```

**4. Change the order.** Press `1` to go back to the machines, where Medium is still chosen, and
press ← twice. The first press starts it together with Large, and the second gives it a stage of its
own before Large. Now no hour cycles, and the week has 2 starts. The price is energy, which rises
from 37,685 to 39,248 kWh. If you don't like a change, `u` undoes it.

**5. Check the steps.** Press `3` to see them. The program places them by two settings, which are
both shares of the lower stage's capacity. `-` and `+` move the step-up point, which is 90% at
first, and `[` and `]` change the deadband, which is 10%.

**6. Save the table.** Press `s`, and then `q` to quit. The table is in steps.csv:

    lower_stage,upper_stage,step_up_above_kw,step_down_below_kw,machines_started,machines_stopped,warning
    1,2,450,400,Medium,,
    2,3,1350,1200,Large,,

To carry on later, run `tmp/main plant.json`. To look around without typing anything, run
`tmp/main hall.json` and press `x`, which fills an empty plant with an example of four machines and
a week of loads. The sections on swapping machines and typing points start from that example.

## Keys
| Page | Keys |
|-|-|
| Any | `1` to `5` choose a page, `-` `+` change the step-up point, `[` `]` the deadband, `s` saves the table, `u` undoes, `q` quits |
| 1 Chillers | ↑ ↓ choose a machine, ← → start it earlier or later, `a` adds, `e` edits, `d` deletes, `o` takes it out of service or puts it back |
| 2 Loads | ↑ ↓ go through the bands of load, and what's wrong with each |
| 3 Steps | ↑ ↓ choose a step, `e` types its points |
| 4 Week | The arrows choose an hour, `n` finds the next marked one, `e` types or pastes loads from that hour on, Page Up and Page Down scroll its machines |
| 5 Stages | ↑ ↓ choose a stage, `a` adds an extra stage, `e` changes one, `d` deletes one |

If the chosen row on page 1, 3 or 5 is too tall for its list, a line below it says so, and Page Down
and Page Up go through the rest of it.

← and → alternately join a machine to the neighboring stage of the starting order and give it a
stage of its own.

## Entering loads
Loads are in kW, with one for each hour from midnight on Monday.

`--loads FILE` replaces the plant's whole week. The file has one load on each line, or is CSV with a
column headed `load_kw`. A file is refused if a line before its last load is empty, even if it has
168 loads, and the first such line is named. Empty lines are ignored only after the last load,
inside a quoted cell, and above a heading of several columns.

On page 4, `e` lets you type or paste loads from the chosen hour on. One space, tab or line break
parts each from the next, and CR LF is one line break. Each further one, and each one before the
first load, is an empty cell, while any after the last load are ignored. An entry with an empty cell
is refused whole, with the hour named, and stays there to be corrected. An empty cell can't be told
from an extra space, so a doubled space that you type by hand is refused too.

## Saving
The plant is saved as you work. If a save fails, or finds that something else has changed the
plant's file, the screen says so. If that's still so when you quit, the plant is printed and the
program exits with 1.

`s` writes the table as CSV to steps.csv, or to the file that you name with `--table FILE`, and
replaces what was there. It never writes to the plant's file, or to the one that the `--loads` name
leads to, under any name. It can't tell where a name leads until that file exists, so it refuses
every table while the plant has no file and can't be saved.

## Swapping machines
A stage of the starting order keeps all the machines below it. An **extra stage** runs just the ones
that you pick, so a step can stop one machine as it starts another. In the example plant, as `x`
gives it, press `5` and `a`, tick South with Space and press Enter:

```
│ Stage Kind  Machines                                        Range, kW Hours  │
│     1 order Pony                                              120–500     4  │
│     2 extra South                                           450–1,500    38  │
│     3 order Pony, North                                     620–2,000    40  │
│     4 order Pony, North, South                            1,070–3,500    71  │
│     5 order Pony, North, South, Veteran                   1,770–4,900    15  │
```

South now takes over from Pony. No hour cycles, and the week saves 2 starts and 1,167 kWh. The table
says what each step up starts and stops, and the step down does the reverse:

    lower_stage,upper_stage,step_up_above_kw,step_down_below_kw,machines_started,machines_stopped,warning
    1,2,500,450,South,Pony,
    2,3,1350,1200,Pony & North,South,
    3,4,1800,1600,South,,
    4,5,3150,2800,Veteran,,

All the stages in use are numbered by rising capacity. Page 1 shows South as running in `2, ●4–5`,
where ● is the stage at which the starting order brings it in.

An extra stage waits, unnumbered and unused, while one of its machines is out of service, or while
it has the same capacity as a stage of the starting order or an older extra stage that's in use.
Page 5 lists it last, with the reason. Deleting a machine deletes the extra stages that name it.

## Typing a step's points
The two settings move every step at once. To set one step by itself, choose it on page 3 and press
`e`. Each field takes whole kW, or is left blank for the program to choose. In the example plant,
as `x` gives it, type 2000 and 1800 for the last step:

```
│ Stages   Up above Down below Up starts      Up stops              Cycles at  │
│ 1 ↔ 2         500        450 North                                  450–619  │
│ 2 ↔ 3       1,800      1,600 South                                           │
│ 3 ↔ 4     * 2,000    * 1,800 Veteran                                         │
```

Veteran now starts earlier, which gives 48 more hours a spare, for 3 starts and 5,396 kWh a week.

A step-up point can't be above what the lower stage gives, and a step-down point has to be below its
step-up point. If a later edit or setting puts a typed point beyond those bounds, the program uses
its own until yours fits again. Every page says so meanwhile, and page 3 shows yours in parentheses.

Typed points stay with their two sets of machines through renaming, editing and renumbering. If an
edit takes that step off the ladder, the screen says that they're forgotten, and `u` brings them
back. If you quit before that message has been in view for 4 seconds, it's printed.

## Limits
- Loads are taken in the order given, whatever another column says. A file with its newest row
  first is read backward.
- A point in a load begins a fraction, so `1.200` is rounded up to 2 kW. If two columns are headed
  `load_kw`, the first is used. A file that's cut off inside its last number is accepted.
- Loads can't come from standard input, because the keys do.
- Pasting several lines needs a terminal that marks its pastes (bracketed paste), as most do. In any
  other, each line break arrives as the Enter key.
- Page 1 cuts long names short. The table puts ` & ` between names, so a name with ` & ` in it reads
  as two.
- A plant that can't be saved is only printed at the end, so closing the terminal loses it.
- Quitting doesn't check the plant's file again, so you aren't told if something else has
  overwritten or deleted it since the last save.

[NOTES.md](NOTES.md) has the finer rules, such as how the figures are worked out.

## What's proved, and what's only tested
The rules of the calculation are proved, for any plant and any loads. These are the main ones:
- No running chiller is credited with output outside its range.
- An hour has a spare only if its load survives losing the largest running machine.
- Each step-down point lies below its step-up point, and the replay follows the table's points.
- Every load that no stage can hold is marked as a gap or an overload, and no other load is.
- Each stage runs just the machines that you gave it, and the week's totals are what its hours add
  up to.

The way in and out is only tested. That means the keys, the forms, the screen, reading loads, the
plant's file and the text of the table. So are how a load is divided among the running machines, the
marks for waste at loads that the week doesn't have, and that the calculation finishes. The two
lists below give the details.

### Proved
These hold for any plant and any loads, whenever the calculation finishes. They start from the
machines, settings, typed points and loads as the program holds them, and stop at the figures that
it hands to the screen and to the table's file.

The rules about edits are proved of each change by itself, such as deleting a machine. That a key
makes just that change, to the row that you chose, is only tested.

**The plant**
- A stage of the starting order holds just the machines that were put in it or below it, and an
  extra stage just those that were ticked. Each is there once, and none is out of service.
- Every stage of the starting order is on the ladder. An extra stage is on it exactly when it has
  neither reason to wait.
- Each stage has more capacity than the one below it, and the top one runs every machine in service.
- A choice of machines for an extra stage is refused exactly when it's empty or is another extra
  stage's. Changing or deleting one leaves the other extra stages, and the order of ages, alone.
- Extra stages keep their machines when any is added, edited, moved or changes its service. Deleting
  a machine deletes just the extra stages that name it.
- The ladder, bands, hours and totals that the screen is given are always the current plant's.
- A move takes the chosen machine one step the way that was asked: away from those that it starts
  with, or if it's alone, into the neighboring stage. It stays put only if it's out of service or
  has no machine left to get past. No machine is lost or changed, and the others keep their order.
- Adding, editing or deleting a machine, or changing its service, leaves the other machines' figures
  and order alone.
- Every edit keeps the plant that it replaces, and undo brings back the latest.

**The table**
- In every row, the step-down point is below the step-up point, and the step-up point is within the
  lower stage's capacity. The replay and the marks use those same points.
- A step-up point that the program chooses is where the setting puts it, or just late enough for the
  next stage to hold the deadband, or at that capacity. A step-down point that it chooses is the
  whole deadband lower, or 0 if there's no room for that.
- A row names just the machines that its step starts and stops, in the Chillers page's order. Doing
  what it says turns either stage's machines into the other's.
- A row warns of just the loads at which the upper stage would stay on and cycle. It gives no
  warning if the program finds that the plant always passes through that stage, and no hour ever
  ends up in such a stage.

**Typed points**
- Each step gets the points that were typed for its two sets of machines.
- A typed point is used as it is if it fits. A step-up point fits if it's within the lower stage's
  capacity, and a step-down point if it's below the step-up point. Just those that don't fit are
  listed as unused, and the form accepts none of them.
- Accepting the form keeps what it read for that step, and loses no other step's points. A refusal
  leaves the plant as it was.
- Adding, editing, moving or deleting a machine, changing its service or changing an extra stage
  never alters a typed point, or gives it to other machines. Points are dropped only with a deleted
  machine that their step runs, or when the ladder no longer has their step.
- When such an edit leaves fewer typed points, the program has a message ready to say so. Counting
  the points, and showing that message for long enough to be read, are only tested.

**The replay**
- Each hour's stage follows from the hour before by the table's points. The plant takes every step
  that they call for and no other, and stops altogether when there's no load.
- Each running chiller's output is within its range. The outputs add up to the load, unless the hour
  is counted as cycling or short. It's short exactly when the load is more than all the machines in
  service can give.
- An hour with machines running has a spare exactly when the others could carry the load, whichever
  one is lost.
- A machine counts as started exactly when the hour is cycling, or it wasn't running in the hour
  before. The first hour has no starts unless it cycles.
- A machine's energy is what its data sheet gives for its output, to within a watt-hour. In a
  cycling hour it's the part of that for which the machine runs, rounded down.
- The week's totals, and each machine's own, are what the hours add up to, with energy rounded to
  the nearest kWh.

**The marks on loads**
- The bands cover every load once, from 1 kW to the plant's capacity or the week's peak, whichever
  is higher.
- A load lies in a band that's marked as a gap or an overload exactly when no stage's range includes
  it. Any other load at which the plant could be left cycling lies in a band that says so, and no
  load in a steady or wasteful band makes it cycle.
- An hour that's neither cycling nor short is wasteful exactly when its stage draws over 5% more
  than another that could hold the load. A wasteful hour never lies in a band that's marked steady.
- No hour in a wasteful band wastes over 0.1 kW more than the band's figure, before that's rounded.
  The figure is the named stage's excess at the week's worst load in the band, or at its middle if
  it has no hour.
- At each of the week's loads, a wasteful band names the lowest wasteful stage that the plant could
  be in and that's within 0.1 kW of drawing most.

**Entering loads and saving the table**

These two start from an entry's cells, and from what the file system says of the names.
- An entry of loads is accepted exactly when it has a cell, it fits in the week and every cell is a
  load. Each then lands in the hour that its place gives it, and no other hour changes. A refused
  entry leaves the plant as it was.
- `s` writes the table only after finding that the plant's file exists, and that the table's name
  leads neither there nor to the `--loads` file. That doesn't cover another program's changing those
  files in that instant. That `s` writes the table whenever it safely can is only tested.

### Only tested
- Which loads are marked wasteful, and with which stage, apart from the week's own. That's compared
  with trying every load on plants of up to 2,000 kW. On a larger one they're sampled, as NOTES.md
  says.
- That the program finds every stage which the plant always passes through. Missing one would give
  a needless mark or warning.
- That every edit looks for typed points whose step has gone, and that the line about unused points
  reaches the screen.
- How a load is divided among the running machines, within their ranges.
- The screen: which key does what, and that each figure and mark is drawn in its place. That
  includes the list of stages, their hours, the wording of each wait, the bands' explanations and
  that all of a tall row can be reached.
- The forms and `--help`. That includes reading a typed point, and accepting every one that fits.
- Splitting an entry into cells, reading the number in each, and reading a file of loads.
- The text of the table. A separate controller is given that text, and has to agree with the replay.
- Reading and saving files, which includes extra stages, typed points, crashes, a failing disk and
  two runs at once.

A chiller's figures are checked at run time, as they're typed or read. So are overflow and indexes
that the compiler can't show to be safe. That the calculation finishes is only tested, on plants of
up to 100 machines and 100 extra stages.

## The code
| In src/ | What it has |
|-|-|
| chiller, stage, ladder | A machine's power curve, sharing a load, spares and step points |
| machine_set | A choice of machines, as an extra stage or a side of a step has |
| lineup, week | What the technician enters |
| lineup_ladder | Which stages are in use, and why an extra stage waits |
| lineup_points | The typed points, and which step each belongs to |
| survey, replay, step_table | The marks on loads, the week's replay and the table |
| plant | All that was entered, and the study that follows from it |
| plant_json, week_csv | The text of a plant's file, and of a file of loads |
| app, chiller_form, step_form | The state of the interface, and what each action does |
| view, wording, chart | What the pages share |
| machine_list, band_list, step_list, week_page, stage_list | Pages 1 to 5, and their keys |
| dialogs | The four forms |
| timed_message, paged_table | Messages that wait to be read, and rows that are read a page at a time |
| main, plant_file | The terminal and the files |
| example | The plant that `x` gives |
| proofs/ | Lemmas about the lineup, the survey and the study |

Each file's tests are beside it, in a .tests file of the same name. helpers.tests builds machines
and plants for them, and rig.tests presses keys with no terminal. test/run.py drives the built
program on a real one. To check a change, run `stet prove --thorough`, and then
`stet test --thorough --scripts`.

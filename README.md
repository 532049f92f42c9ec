# Chiller Starting Order

A full-screen terminal program for planning the order in which a data center starts its chillers.
You enter each machine and move it among numbered stages. The program replays a week of hourly
loads, counts starts, energy and hours without a spare, marks the loads that waste power or make
machines cycle, and saves a table of step-up and step-down points.

    stet build
    tmp/main hall.json

Press `x` for an example plant, or `a` to add a chiller. The plant is saved in hall.json as you work.

```
│ Stage 4                          ──────────────▼███████▒▒▒▒▒▒▒▒▒▒▒▒▒▒▒▒▒▒▒▒▒ │
│ Stage 3                ───────▼█████▒▒▒▒▒▒▒▒▒▒▒▒▒▒▒▒▲────                    │
│ Stage 2        ▼ ▒▒▒▒▒▒▒▒▒▒▒▒▒▒▒▒▲───                                        │
│ Stage 1   ▒▒▒▒▒▲                                                             │
│ Loads    xx====xxx===============$=============$$$$$$$$$$=================== │
│ Hours         ▄▂▅▃▃▁▃▂▁▂▇▅█▅▄████▄▅▇▃▃▃▃▃▄▂▅▃▆ ▆▃▃▃▁▂▁▁▃▂▁▁▂                 │
│ kW       ╵0           ╵1,000        ╵2,000        ╵3,000       ╵4,000        │
│ █ has a spare  ▒ no spare  ─ in range, unused  ▲ step up  ▼ step down        │
│ = steady  $ wasteful  ~ can be left cycling  ! overload  x no stage holds    │
```

In that example, loads from 501 to 619 kW are too much for stage 1 and too little for stage 2.
Choose South and press ← twice, and the gap narrows, saving 6 starts and 601 kWh a week.

## Swapping machines
A stage of the starting order keeps all the machines below it. An extra stage runs just the ones
that you pick, so a step can stop one machine as it starts another. In the example as it first
comes, press `5` and `a`, tick South with Space and press Enter:

```
│ Stage Kind  Machines                                        Range, kW Hours  │
│     1 order Pony                                              120–500     4  │
│     2 extra South                                           450–1,500    38  │
│     3 order Pony, North                                     620–2,000    40  │
│     4 order Pony, North, South                            1,070–3,500    71  │
│     5 order Pony, North, South, Veteran                   1,770–4,900    15  │
```

South now takes over from Pony. No hour cycles, and the week saves 2 starts and 1,167 kWh. The table
says what each step up starts and stops, and the step down does the reverse:

    lower_stage,upper_stage,step_up_above_kw,step_down_below_kw,machines_started,machines_stopped,warning
    1,2,500,450,South,Pony,
    2,3,1350,1200,Pony & North,South,
    3,4,1800,1600,South,,
    4,5,3150,2800,Veteran,,

All the stages in use are numbered by rising capacity. Page 1 shows South as running in `2, ●4–5`,
where ● is the stage at which the starting order brings it in.

An extra stage waits, unnumbered and unused, while one of its machines is out of service, or while
it has the same capacity as a stage of the starting order or an older extra stage that's in use.
Page 5 lists it last, with the reason. Deleting a machine deletes the extra stages that name it.

## Typing a step's points
The two settings move every step at once. To set one step by itself, choose it on page 3 and press
`e`. Each field takes whole kW, or is left blank for the program to choose. In the example as it
first comes, type 2000 and 1800 for the last step:

```
│ Stages   Up above Down below Up starts      Up stops              Cycles at  │
│ 1 ↔ 2         500        450 North                                  450–619  │
│ 2 ↔ 3       1,800      1,600 South                                           │
│ 3 ↔ 4     * 2,000    * 1,800 Veteran                                         │
```

Veteran now starts earlier, which gives 48 more hours a spare, for 3 starts and 5,396 kWh a week.

A step-up point can't be above what the lower stage gives, and a step-down point has to be below its
step-up point. If a later edit or setting puts a typed point beyond those bounds, the program uses
its own until yours fits again. Every page says so meanwhile, and page 3 shows yours in parentheses.

Typed points stay with their two sets of machines through renaming, editing and renumbering. If an
edit takes that step off the ladder, the screen says that they're forgotten, and `u` brings them
back. If you quit before that message has been in view for 4 seconds, it's printed.

## Keys
| Page | Keys |
|-|-|
| Any | `1` to `5` choose a page, `-` `+` change the step-up point, `[` `]` the deadband, `s` saves the table, `u` undoes, `q` quits |
| 1 Chillers | ↑ ↓ choose a machine, ← → start it earlier or later, `a` adds, `e` edits, `d` deletes, `o` takes it out of service or puts it back |
| 2 Loads | ↑ ↓ go through the bands of load, and what's wrong with each |
| 3 Steps | ↑ ↓ choose a step, `e` types its points |
| 4 Week | The arrows choose an hour, `n` finds the next marked one, `e` types or pastes loads from that hour on, Page Up and Page Down scroll its machines |
| 5 Stages | ↑ ↓ choose a stage, `a` adds an extra stage, `e` changes one, `d` deletes one |

If the chosen row on page 1, 3 or 5 is too tall for its list, a line below it says so, and Page Down
and Page Up go through the rest of it.

← and → alternately join a machine to the neighboring stage of the starting order and give it a
stage of its own. Power use is typed as `load=power` pairs in kW, such as
`450=88 900=131.5 1500=238`.

When you type or paste loads, one space, tab or line break parts each from the next, and CR LF is
one line break. Each further one, and each one before the first load, is an empty cell, while any
after the last load are ignored. An entry with an empty cell is refused whole, with the hour named,
and stays there to be corrected. An empty cell can't be told from an extra space, so a doubled space
that you type by hand is refused too. Pasting several lines needs a terminal that marks its pastes
(bracketed paste), as most do. In any other, each line break arrives as the Enter key.

## Files
    seq 400 10 2070 > week.txt
    tmp/main hall.json --loads week.txt --table points.csv

`--loads` replaces the plant's week with 168 loads in kW, from midnight on Monday. The file has one
on each line, or is CSV with a column headed `load_kw`. A file is refused if a line before its last
load is empty, even if it has 168 loads, and the first such line is named. Empty lines are ignored
only after the last load, inside a quoted cell, and above a heading of several columns.

`s` writes the table as CSV to the `--table` file, or to steps.csv, and replaces what was there. It
never writes to the plant's file, or to the one that the `--loads` name leads to, under any name. It
can't tell where a name leads until that file exists, so it refuses every table while the plant has
no file and can't be saved.

[NOTES.md](NOTES.md) says how the figures are worked out.

## What's proved
These hold for any plant and any loads, whenever the calculation finishes. They start from the
machines, settings, typed points and loads as the program holds them, and stop at the figures that
it hands to the screen and to the table's file.

The rules about edits are proved of each change by itself, such as deleting a machine. That a key
makes just that change, to the row that you chose, is only tested.

**The plant**
- A stage of the starting order holds just the machines that were put in it or below it, and an
  extra stage just those that were ticked. Each is there once, and none is out of service.
- Every stage of the starting order is on the ladder. An extra stage is on it exactly when it has
  neither reason to wait.
- Each stage has more capacity than the one below it, and the top one runs every machine in service.
- A choice of machines for an extra stage is refused exactly when it's empty or is another extra
  stage's. Changing or deleting one leaves the other extra stages, and the order of ages, alone.
- Extra stages keep their machines when any is added, edited, moved or changes its service. Deleting
  a machine deletes just the extra stages that name it.
- The ladder, bands, hours and totals that the screen is given are always the current plant's.
- A move takes the chosen machine one step the way that was asked: away from those that it starts
  with, or if it's alone, into the neighboring stage. It stays put only if it's out of service or
  has no machine left to get past. No machine is lost or changed, and the others keep their order.
- Adding, editing or deleting a machine, or changing its service, leaves the other machines' figures
  and order alone.
- Every edit keeps the plant that it replaces, and undo brings back the latest.

**The table**
- In every row, the step-down point is below the step-up point, and the step-up point is within the
  lower stage's capacity. The replay and the marks use those same points.
- A step-up point that the program chooses is where the setting puts it, or just late enough for the
  next stage to hold the deadband, or at that capacity. A step-down point that it chooses is the
  whole deadband lower, or 0 if there's no room for that.
- A row names just the machines that its step starts and stops, in the Chillers page's order. Doing
  what it says turns either stage's machines into the other's.
- A row warns of just the loads at which the upper stage would stay on and cycle. It gives no
  warning if the program finds that the plant always passes through that stage, and no hour ever
  ends up in such a stage.

**Typed points**
- Each step gets the points that were typed for its two sets of machines.
- A typed point is used as it is if it fits. A step-up point fits if it's within the lower stage's
  capacity, and a step-down point if it's below the step-up point. Just those that don't fit are
  listed as unused, and the form accepts none of them.
- Accepting the form keeps what it read for that step, and loses no other step's points. A refusal
  leaves the plant as it was.
- Adding, editing, moving or deleting a machine, changing its service or changing an extra stage
  never alters a typed point, or gives it to other machines. Points are dropped only with a deleted
  machine that their step runs, or when the ladder no longer has their step.
- When such an edit leaves fewer typed points, the program has a message ready to say so. Counting
  the points, and showing that message for long enough to be read, are only tested.

**The replay**
- Each hour's stage follows from the hour before by the table's points. The plant takes every step
  that they call for and no other, and stops altogether when there's no load.
- Each running chiller's output is within its range. The outputs add up to the load, unless the hour
  is counted as cycling or short. It's short exactly when the load is more than all the machines in
  service can give.
- An hour with machines running has a spare exactly when the others could carry the load, whichever
  one is lost.
- A machine counts as started exactly when the hour is cycling, or it wasn't running in the hour
  before. The first hour has no starts unless it cycles.
- A machine's energy is what its data sheet gives for its output, to within a watt-hour. In a
  cycling hour it's the part of that for which the machine runs, rounded down.
- The week's totals, and each machine's own, are what the hours add up to, with energy rounded to
  the nearest kWh.

**The marks on loads**
- The bands cover every load once, from 1 kW to the plant's capacity or the week's peak, whichever
  is higher.
- A load lies in a band that's marked as a gap or an overload exactly when no stage's range includes
  it. Any other load at which the plant could be left cycling lies in a band that says so, and no
  load in a steady or wasteful band makes it cycle.
- An hour that's neither cycling nor short is wasteful exactly when its stage draws over 5% more
  than another that could hold the load. A wasteful hour never lies in a band that's marked steady.
- No hour in a wasteful band wastes over 0.1 kW more than the band's figure, before that's rounded.
  The figure is the named stage's excess at the week's worst load in the band, or at its middle if
  it has no hour.
- At each of the week's loads, a wasteful band names the lowest wasteful stage that the plant could
  be in and that's within 0.1 kW of drawing most.

**Entering loads and saving the table**

These two start from an entry's cells, and from what the file system says of the names.
- An entry of loads is accepted exactly when it has a cell, it fits in the week and every cell is a
  load. Each then lands in the hour that its place gives it, and no other hour changes. A refused
  entry leaves the plant as it was.
- `s` writes the table only after finding that the plant's file exists, and that the table's name
  leads neither there nor to the `--loads` file. That doesn't cover another program's changing those
  files in that instant. That `s` writes the table whenever it safely can is only tested.

## What's only tested
- Which loads are marked wasteful, and with which stage, apart from the week's own. That's compared
  with trying every load on plants of up to 2,000 kW. On a larger one they're sampled, as NOTES.md
  says.
- That the program finds every stage which the plant always passes through. Missing one would give
  a needless mark or warning.
- That every edit looks for typed points whose step has gone, and that the line about unused points
  reaches the screen.
- How a load is divided among the running machines, within their ranges.
- The screen: which key does what, and that each figure and mark is drawn in its place. That
  includes the list of stages, their hours, the wording of each wait, the bands' explanations and
  that all of a tall row can be reached.
- The forms and `--help`. That includes reading a typed point, and accepting every one that fits.
- Splitting an entry into cells, reading the number in each, and reading a file of loads.
- The text of the table. A separate controller is given that text, and has to agree with the replay.
- Reading and saving files, which includes extra stages, typed points, crashes, a failing disk and
  two runs at once.

A chiller's figures are checked at run time, as they're typed or read. So are overflow and indexes
that the compiler can't show to be safe. That the calculation finishes is only tested, on plants of
up to 100 machines and 100 extra stages.

## The code
| In src/ | What it has |
|-|-|
| chiller, stage, ladder | A machine's power curve, sharing a load, spares and step points |
| lineup, week, plant | What the technician enters, and its saved form |
| lineup_ladder | Which stages are in use, and why an extra stage waits |
| lineup_points | The typed points, and which step each belongs to |
| survey, replay, step_table | The marks on loads, the week's replay and the table |
| app, chiller_form, step_form | The state of the interface, and what each action does |
| view and its parts, chart | The pages and their keys |
| timed_message, paged_table | Messages that wait to be read, and rows that are read a page at a time |
| main, plant_file | The terminal and the files |
| proofs/ | Lemmas about the lineup and the survey |

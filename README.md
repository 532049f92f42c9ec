# Chiller Starting Order

A full-screen terminal program for planning the order in which a data center starts its chillers.
You enter each machine and move it among numbered stages. The program replays a week of hourly
loads, counts starts, energy and hours without a spare, marks the loads that waste power or make
machines cycle, and saves a table of step-up and step-down points.

    stet build
    tmp/main hall.json

Press `x` for an example plant, or `a` to add a chiller. The plant is saved in hall.json as you work.

```
│ Stage 4                          ──────────────▼███████▒▒▒▒▒▒▒▒▒▒▒▒▒▒▒▒▒▒▒▒▒ │
│ Stage 3                ───────▼█████▒▒▒▒▒▒▒▒▒▒▒▒▒▒▒▒▲────                    │
│ Stage 2        ▼ ▒▒▒▒▒▒▒▒▒▒▒▒▒▒▒▒▲───                                        │
│ Stage 1   ▒▒▒▒▒▲                                                             │
│ Loads    xx====xxx===============$=============$$$$$$$$$$=================== │
│ Hours         ▄▂▅▃▃▁▃▂▁▂▇▅█▅▄████▄▅▇▃▃▃▃▃▄▂▅▃▆ ▆▃▃▃▁▂▁▁▃▂▁▁▂                 │
│ kW       ╵0           ╵1,000        ╵2,000        ╵3,000       ╵4,000        │
│ █ has a spare  ▒ no spare  ─ in range, unused  ▲ step up  ▼ step down        │
│ = steady  $ wasteful  ~ cycles if falling  ! overload  x no stage holds      │
```

In that example, loads from 501 to 619 kW are too much for stage 1 and too little for stage 2.
Choose South and press ← twice, and the gap narrows, saving 6 starts and 601 kWh a week.

## Keys
| Page | Keys |
|-|-|
| Any | `1` to `4` choose a page, `-` `+` change the step-up point, `[` `]` the deadband, `s` saves the table, `u` undoes, `q` quits |
| 1 Chillers | ↑ ↓ choose a machine, ← → start it earlier or later, `a` adds, `e` edits, `d` deletes, `o` takes it out of service or puts it back |
| 2 Loads | ↑ ↓ go through the bands of load, and what's wrong with each |
| 3 Steps | ↑ ↓ go through the step points |
| 4 Week | The arrows choose an hour, `n` finds the next marked one, `e` types or pastes loads from that hour on, Page Up and Page Down scroll its machines |

A stage runs its own machines and those of every stage below it. ← and → alternately join a machine
to the neighboring stage and give it a stage of its own. Power use is typed as `load=power` pairs in
kW, such as `450=88 900=131.5 1500=238`.

## Files
    seq 400 10 2070 > week.txt
    tmp/main hall.json --loads week.txt --table points.csv

`--loads` replaces the plant's week with 168 loads in kW, from midnight on Monday. The file has one
on each line, or is CSV with a column headed `load_kw`. `s` writes the table as CSV to the `--table`
file, or to steps.csv, and replaces what was there. [NOTES.md](NOTES.md) says how the figures are
worked out.

## What's proved
These hold for any ladder and any loads, whenever the calculation finishes.
- In every hour of the replay, each running chiller's output is within its range.
- Those outputs add up to the load, unless the hour is counted as cycling or short. It's short only
  when the load is more than the whole ladder can give.
- An hour with machines running has a spare exactly when the others could carry the load, whichever
  one is lost.
- In every row of the table, the step-down point is below the step-up point.
- A load is judged a gap or an overload exactly when no stage's range includes it.
- Moving a machine loses none, changes no machine's figures, and keeps the others in their order.
  Where the moved one lands is only tested.

## What's only tested
- Building the ladder from the machines' stage numbers, and where the step points fall.
- Power, energy, waste and the week's totals. Stages and starts are compared with a separate
  controller that's given the saved table.
- Gathering judged loads into bands, which is compared with trying every load.
- The screen, the forms, undo, the text of the table, and reading and saving files, which includes
  crashes, a failing disk and two runs at once.

A chiller's figures are checked at run time, as they're typed or read.

## The code
| In src/ | What it has |
|-|-|
| chiller, stage, ladder | A machine's power curve, sharing a load, spares and step points |
| lineup, week, plant | What the technician enters, and its saved form |
| survey, replay, step_table | The marks on loads, the week's replay and the table |
| app, chiller_form | The state of the interface, and what each action does |
| view and its parts, chart | The pages and their keys |
| main, plant_file | The terminal and the files |

# Reviews
The five bugs below have since been fixed, and a wasteful band's kW is now for its worst hour.

## 2027-01-08, of 3fdab14
All of this was done with the built program, on a terminal.

- 100 random plants, with random keys for typed points, extra stages, moves, settings and undo. At
  476 points, the totals, the mark on every load, the line about unused points and the saved table
  all agreed with a separate model.
- Plant files that were cut short, empty, doubled, linked, deleted in use or open in two runs, and a
  terminal that was closed just after an edit.
- Files of loads with odd endings, encodings and numbers, and pipes and links as loads or as table.
- Pastes and stray keys in the forms, small screens, and up to 100 machines with 99 extra stages.

### Bugs, worst first
**1. On a large plant, typed points can be forgotten with no readable message.** Make this plant of
100 machines, with 1400 typed for step 1 ↔ 2:

```python
import json
readings = [{"output": 100, "power": 20}, {"output": 1600, "power": 320}]
machines = [
    {"chiller": {"name": f"CH-{i}", "lowest": 100, "highest": 1500 + i, "readings": readings},
     "stage": i + 1}
    for i in range(100)
]
picks = [{"name": "CH-0"}, {"name": "CH-1"}]
json.dump({
    "machines": machines, "tuning": {}, "hourly_loads": [50000 + 500 * h for h in range(168)],
    "typed_steps": [{"lower": picks[:1], "upper": picks, "up_above": 1400}],
}, open("big.json", "w"))
```

Open it, hold `-` for about half a second (12 presses), and press `o` at once. Wait until the screen
has settled, which took 9 s, and press `q`.
- Right: "1 typed point was forgotten" stays for its 4 s, or is printed at the end. Rule 16 says
  that a typed point is never dropped without my being told, and NOTES.md gives the message "its
  full time whatever is edited next".
- Seen: the message was drawn and wiped within 10 ms, and nothing was printed at the end. The point
  was gone from the file.

It happened whenever the keys took over 4 s to work through, so a faster machine needs more presses.
One `d` was enough with 100 machines, 99 extra stages and a deadband of 25%. With 40 machines and 39
extra stages, `o` and 30 presses of `-` in one burst did it. Shorter waits cut the message short: it
stayed for 1.4 s after an edit that took 2.6 s.

**2. Inside a deadband, page 2 can give the less wasteful stage, and so understate the waste.** Add
these three machines, and then an extra stage of C alone. Keep the settings as they come.

| Name | Lowest | Highest | Power use |
|-|-|-|-|
| A | 100 | 1000 | `100=22 1000=220` |
| B | 100 | 1000 | `100=200 1000=400` |
| C | 100 | 3000 | `100=20 3000=600` |

Give the week 1500 kW in its first hour and 850 in the other 167. Step 1 ↔ 2 is 900/800, so the plant
is in stage 2 all week.
- Right: loads from 800 to 900 kW are listed under stage 2, which at 850 draws 195.7 kW more than
  stage 3, where stage 1 draws 17 more. NOTES.md says that "inside a deadband, a load is marked by
  the worse of the stages that the plant could be in".
- Seen: `100–900  167 $ Stage 1 draws about 10.0 kW more than stage 3`. That puts 167 hours beside a
  stage that never runs, and a twentieth of their waste. Page 4 says of the same hours "Wasteful:
  365.7 kWh, where stage 3 would use 170.0". The `$` itself and the totals are right.

**3. `s` writes no table if the loads came from a shell's pipe, or their folder has since moved.** In
bash, run `tmp/main hall.json --loads <(seq 400 10 2070)` on the example plant, and press `s`.
- Right: steps.csv is written. The loads were accepted, and it's neither their file nor the plant's.
- Seen: `The table isn't saved: "/dev/fd/63": access is denied`, and no table, with or without
  `--table points.csv`. The way round is to quit and start again without `--loads`.

The same happens with `--loads u/w` if the folder u is renamed or removed before `s`. Then "Limits:
denied a read of "u", which package.stet doesn't list" is printed too. A named pipe works, and so
does a file that's deleted while its folder stays.

### For the owner to decide
README.md or NOTES.md names the first three, and the owner has seen the second and third before.
Each is here because it can cost a user something.
- **A paste on a terminal that doesn't mark pastes puts loads in the wrong hours, with no warning.**
  On page 4, `e` and the lines 700, 800, 900, 600, 650 saved 700, 900 and 650 as the first three
  hours. With loads such as 2100, the digits changed the page, and later lines went into a chiller's
  form. Rule 10 makes no exception for this.
- **Work that can't be saved is lost if the terminal is closed.** The second of two runs said that
  it wasn't saved, and closing its terminal left no copy of its typed point.
- **Quitting says nothing if the plant's file has gone.** After it was deleted, `q` exited with 0
  and left no plant.
- **Some doubtful files of loads replace the week without a word,** and undo ends with the run. One
  that was cut short inside its last number gave 20 for 2070, `1.200` gave 2 kW, and of two columns
  headed `load_kw` the first was taken.
- **`--table` replaces any other file,** including another plant's. With `--table /dev/stdout` the
  screen says "Saved", but no table is left on the terminal.
- **A name may contain ` & `,** which the table also puts between names. Starting B and C reads the
  same as starting a machine called `B & C`.

The gap in the search for waste is real but seems harmless. A spike 4 kW wide in a data sheet was
listed as steady on a plant of 200,000 kW, and no hour fell in it.

## 2027-01-08, a second review, of 1e3cb67
This looked where the review above didn't. The code is the same, so its bugs still stand. All but
the last of these were done with the built program, on a terminal.

- 220 runs of 250 random keys, clicks, turns of the wheel and resizes, down to 1 by 1. Of those,
  100 began with a plant of odd names or extreme figures. None panicked, and each plant opened
  again.
- Ctrl-Z just after an edit, and then `fg`, `kill` or closing the terminal. No edit was lost.
- Plants saved by three earlier versions, which opened with the same totals. Plant files with
  repeated, misspelled or out-of-range fields, which were refused, and odd paths for plant and table.
- Pastes that stall for 3 s, or have tabs or odd spaces, and names that look like formulas.
- Long names, rows taller than their list, and messages on short screens and behind forms.
- Deadbands up to 100%, and data sheets of 1,500 readings. The slowest, with 100 machines, opened in
  4 s.
- The rule for which stages are always passed through, copied into a script. It was exact on every
  table of two to four steps with points up to 5 kW.

### Bugs, worst first
Both are small, and neither changes a total or the saved table.

**1. A form can hide the message about forgotten points until it has expired.** Open this plant of
14 machines on a terminal of 80 by 20:

```python
import json
readings = [{"output": 100, "power": 20}, {"output": 1100, "power": 220}]
machines = [
    {"chiller": {"name": f"CH-{i}", "lowest": 100, "highest": 1000 + 7 * i, "readings": readings},
     "stage": i + 1}
    for i in range(14)
]
picks = [{"name": "CH-0"}, {"name": "CH-1"}]
json.dump({
    "machines": machines, "tuning": {}, "hourly_loads": [1000] * 168,
    "typed_steps": [{"lower": picks[:1], "upper": picks, "up_above": 800}],
}, open("hall.json", "w"))
```

Press `5`, `a`, ↓, Space and Enter to add an extra stage, and then `a` to begin another. Stay in that
form for 4 s, and press Esc and `q`.
- Right: "1 typed point was forgotten" can be read for its 4 s, or is printed at the end. Rule 16
  says that I'm told, and NOTES.md gives the message "its full time whatever is edited next".
- Seen: it showed only for the 0.3 s between Enter and `a`, and then the form covered all but its
  "1". It wasn't there after Esc, nothing was printed at the end, and the point was gone from the
  file.

It happens at 21 rows and not at 22. With four machines it happens at 11 rows and not at 12. Unlike
bug 1 above, it needs no slow edit.

**2. At 80 by 24, page 3 can leave out a machine that a step starts or stops.** Add six machines
named `North Hall 1` to `North Hall 6`, each from 100 to 500 kW with `100=20 500=100`. Add `Big`,
from 800 to 3500 with `800=160 3500=700`, and then an extra stage of Big alone. On page 3, choose
step 6 ↔ 7.
- Right: "Up stops" gives all six, or can be scrolled to the last. The saved table has six.
- Seen: the list ends at `North Hall 5,`, and only that comma hints at more. The arrows, Page Down,
  End, the wheel and the scroll bar never show the sixth. "Up starts" of step 7 ↔ 8 is cut in the
  same way. The terminal had to be 29 rows tall to show it.

Page 5 cuts a tall row too. With 40 machines named like `Trane CVHF Chiller 1`, a waiting stage of 39
never showed its last names or why it waits.

### For the owner to decide
- **The kW beside a wasteful band can be a twelfth of what its hours waste.** Add A, from 100 to 3000
  with `100=30 1500=330 2700=900 3000=1050`, and B, from 100 to 4000 with `100=20 4000=800`. Add an
  extra stage of B, and give every hour 2600 kW. Page 2 says `100–2,700  168 $ Stage 1 draws about
  28.6 kW more than stage 2`, and page 4 shows 332.5 in each hour. The stage is the right one, unlike
  in bug 2 of the first review. The figure is for the band's middle load, which no page says.
- **Loads in another order land in the wrong hours, with no warning.** A paste of 24 rows by 7
  columns, with the days across, put the week's seven midnights in Mon 00:00 to 06:00. A file headed
  `hour,load_kw` with its newest row first was read backward. Both follow README.md.
- **Page 1 cuts names to 14 characters at 80 columns.** `Trane CVHF Chiller 1` to `8` all read
  `Trane CVHF Ch…`, and `d` doesn't say which machine it deleted.
- **The chiller form takes `7000=1.200` as 1.2 kW,** where a point may have been meant to part the
  thousands. The first review found the same of loads.
- **`--loads /dev/stdin` stops with "can't use the terminal: the path or the operation is
  invalid".** Nothing is lost, but the message doesn't point to the loads.

# Notes

## Open questions about the spec
None.

## Rules that must always hold
1. No running chiller is credited with output below its lowest or above its highest.
2. A stage has a spare only if the load survives losing its largest machine.
3. Each step-down point lies below the matching step-up point.
4. Every load that no stage can hold is marked, and no other load is marked that way.
5. The replay and the marks follow the table that I save. From stage 1, starting and stopping what
   it says, at its step points, gives just the machines that the replay runs. The replay is never
   short of cooling that the ladder has.
6. A stage in use runs exactly the machines that I gave it, and none that's out of service. In the
   starting order, those are the ones that I put in it or below it. An extra stage runs all that I
   picked, or it isn't used at all.
7. Each stage has more capacity than the one below it, and the top one runs every machine in
   service.
8. Moving a machine never loses one, changes its figures or reorders the others, and it goes the
   way that I asked.
9. What I entered isn't lost. A file that the program can't read is left alone, and saving the table
   never writes to the plant's file.
10. What the screen shows is worked out from my plant as it is now, and the week's totals are what
    its hours add up to.
11. Each load that I type, paste or import lands in the hour that its place gives it, or the whole
    entry is refused and my week is as it was.
12. A point that I typed is never changed, dropped or left unused without a message that I can read.
13. A stage that the plant always passes straight through earns no mark or warning, in any plant.
14. No hour in a wasteful band wastes more than the kW that the band gives, apart from rounding and
    the 0.1 kW within which stages tie.

## Other rules that a user would notice

### Figures and loads
- Outputs and loads are whole kW, and power has one decimal place. None may be above 1,000,000, and
  a load's fraction is rounded up.
- Power between two readings lies on a straight line. It's never guessed beyond them.
- An entry of loads that runs past Sun 23:00, counting its empty cells, is refused as too long.
  Otherwise the message is about the first cell that's empty or isn't a load.
- The field for loads shows each tab or line break as a space, even at the end of a paste. Tab,
  Ctrl-J and Alt-Enter type one, and Enter accepts the entry.

### Machines and stages
- The starting order is renumbered so that no stage is empty. A new machine, or one that's put back
  in service, starts last. The form refuses a name that another machine has, whatever its case.
- An extra stage may be given a machine that's out of service, or the machines of a stage of the
  starting order. It then waits.
- Waiting stages are listed oldest first. If one has both reasons to wait, it gives the machines
  that are out of service.

### Step points
- A typed point has no commas, and a step-up point is at least 1.
- Two neighboring stages that change places make a new step, which has no typed points.

### The replay
- The week begins with the plant already running, in the stage that a rising load would reach.
- Stage 1 runs at any load above 0. The plant goes through as many stages in an hour as it needs.
- Steps are taken in order, even where a step's points lie below those of the one before it. The
  plant may then pass straight through a stage, which starts nothing.
- Running machines share a load by each going the same fraction of the way from its lowest output
  to its highest.
- In a cycling hour, all of the stage's machines run at their lowest output for just enough of the
  hour, and each counts one start. A real plant may start more often than that.
- A spare is judged on capacity alone, so a cycling hour can have one. An hour with no load isn't
  counted as being without one.
- A stage's hours include those in which it cycles or is short.

### The marks on loads
- Inside a deadband, a load is marked by the worst of the stages that the plant could be in.
- A wasteful band's line ends with the load that its kW is for. The week's loads are compared to the
  watt, a tie goes to the lowest, and a band's middle is rounded down.
- Bands of cycling are exact to 1 kW. Waste is searched for at every load of the week, at every
  limit and step point, and at 2,000 loads spread evenly over the plant's capacity. So a band of
  waste can be missed only if it's thinner than that spacing, and no hour of the week falls in it.

### The screen
- A message at the foot of the screen stays for 4 seconds in which it can be read. They start when
  it's drawn, and don't count while any form is open, or the screen is too small for all of it.
- The message about forgotten points stays for its full time whatever is edited next, unless undo
  brings them back.
- While an extra stage is in use, the Chillers page gives each machine's stages by number, in place
  of a bar.
- At 80 by 24 or larger, the keys reach all of any row on pages 3 and 5, and all of a machine's
  stages on page 1. Page Down and Page Up move to another row only from the end or the start of a
  tall one.
- Undo goes back as far as the start of the run, and includes `--loads`.

### Files
- The plant's file gives a stage's machines by their exact names, each once. If a file that was
  edited by hand gives several machines one name, `namesake` says which is meant.
- It gives a typed step by its two sets of machines. A file is refused if its ladder has no such
  step, or if it gives one twice.
- Before it writes a table, `s` saves the plant, and makes its file again if that has gone.
- `s` goes by where the `--loads` name leads at that moment, and refuses if the system won't say. A
  name that leads to no file stops nothing.
- If the last `s` wrote no table, the reason is printed again at the end. That alone isn't a
  failure, so the program still exits with 0.

# Notes

## Open questions about the spec
None.

## Rules that must always hold
1. No running chiller is credited with output below its lowest or above its highest.
2. A stage has a spare only if the load survives losing its largest machine.
3. Each step-down point lies below the matching step-up point.
4. Every load that no stage can hold is marked, and no other load is marked that way.
5. The replay follows the table that I save, and is never short of cooling that the ladder has.
6. Moving a machine never loses one, changes its figures or reorders the others, and it goes the
   way that I asked.
7. What I entered isn't lost, and a file that the program can't read is left alone.
8. A stage of the starting order holds just the machines that I put in it or below it, and none
   that's out of service.
9. What the screen shows is worked out from my plant as it is now, and the week's totals are what
   its hours add up to.
10. Each load that I type, paste or import lands in the hour that its place gives it, or the whole
    entry is refused and my week is as it was.
11. Saving the table never writes to the plant's file.
12. An extra stage runs exactly the machines that I picked, all of them in service, or it isn't used
    at all.
13. Each stage has more capacity than the one below it, and the top one runs every machine in
    service.
14. From stage 1, starting and stopping what the table says gives just the machines that the replay
    runs.
15. The replay, the marks and the saved table all use the same step points.
16. A point that I typed is never changed, dropped or left unused without a message that I can read.
17. A stage that the plant always passes straight through earns no mark or warning, in any plant.
18. No hour in a wasteful band wastes more than the kW that the band gives, apart from rounding and
    the 0.1 kW within which stages tie.

## Other rules that a user would notice
- Outputs and loads are whole kW, and power has one decimal place. None may be above 1,000,000, and
  a load's fraction is rounded up.
- An entry of loads that runs past Sun 23:00, counting its empty cells, is refused as too long.
  Otherwise the message is about the first cell that's empty or isn't a load.
- The field for loads shows each tab or line break as a space, even at the end of a paste. Tab,
  Ctrl-J and Alt-Enter type one, and Enter accepts the entry.
- Power between two readings lies on a straight line. It's never guessed beyond them, so they have
  to span the machine's range.
- Running machines share a load by each going the same fraction of the way from its lowest output
  to its highest.
- The program chooses the step points that aren't typed, from two settings that the technician can
  change.
- The step-up setting (90% at first) and the deadband (10%) are shares of the lower stage's
  capacity. A step is put off until the next stage can hold the whole deadband, but never beyond
  that capacity. The deadband is never narrowed, and the table warns where that means cycling.
- A typed point takes the place of the program's own. With only the step-up point typed, the
  step-down point is the usual deadband below it, or 0 if there's no room for that. With only the
  step-down point typed, the step-up point is the program's own.
- A typed point is a whole number with no commas, and a step-up point is at least 1. The form
  refuses a step-up point above the lower stage's capacity, and a step-down point that isn't below
  the step-up point, whoever chose that.
- If a later edit or setting puts a typed point outside those bounds, it's kept but not used, as if
  its field were blank, until it fits again. Every page says so for as long as that lasts.
- Typed points belong to the step from one set of machines up to another, whatever their names,
  figures or stage numbers. Once the ladder has no such step they're forgotten, and only undo brings
  them back. Two neighboring stages that change places make a new step.
- A message at the foot of the screen stays for 4 seconds in which it can be read. They start when
  it's drawn, and don't count while any form is open, or the screen is too small for all of it.
- The message about forgotten points stays for its full time whatever is edited next, unless undo
  brings them back. If the program ends before then, the message is printed.
- The plant's file gives a typed step by its two sets of machines. A file is refused if its ladder
  has no such step, or if it gives one twice.
- The plant steps up when the load is above a step-up point, and down when it's below a step-down
  point, through as many stages in an hour as it needs. Stage 1 runs at any load above 0.
- Steps are taken in order, even where a step's points lie below those of the one before it. The
  plant may then pass straight through a stage, which starts nothing.
- Inside a deadband, a load is marked by the worst of the stages that the plant could be in. Of the
  wasteful ones, a band names the one that draws most. Any within 0.1 kW of that ties with it, and a
  tie goes to the lowest stage.
- A wasteful band's kW is for the week's load in it at which the named stage's excess is greatest,
  to the watt, and the lowest load on a tie. If no hour falls in the band, it's for the middle load,
  rounded down. The line ends with that load.
- A stage that can't turn down to the load cycles: all its machines run at their lowest output for
  just enough of the hour, and each counts one start. A real plant may start more often than that.
- An idle machine isn't a spare. Only the stage's running machines count.
- A spare is judged on capacity alone, so a cycling hour can have one. An hour with no load isn't
  counted as being without one.
- The week begins with the plant already running, in the stage that a rising load would reach.
- A load is wasteful if its stage uses over 5% more power than another stage that could hold it.
- Bands of cycling are exact to 1 kW. Waste is searched for at every load of the week, at every
  limit and step point, and at 2,000 loads spread evenly over the plant's capacity. So a band of
  waste can be missed only if it's thinner than that spacing, and no hour of the week falls in it.
- The starting order is renumbered so that no stage is empty. A new machine, or one that's put back
  in service, starts last. The form refuses a name that another machine has, whatever its case.
- A new machine is in no extra stage. One that's out of service can be ticked, and the stage waits.
- Waiting stages are listed oldest first. If one has both reasons to wait, it gives the machines
  that are out of service.
- An extra stage may be given the machines of a stage of the starting order, and then waits.
- The plant's file gives an extra stage's machines by their exact names, each once. If a file that
  was edited by hand gives several machines one name, `namesake` says which is meant.
- While an extra stage is in use, the Chillers page gives each machine's stages by number, in place
  of a bar.
- At 80 by 24 or larger, the keys reach all of any row on pages 3 and 5, and all of a machine's
  stages on page 1. Page Down and Page Up move to another row only from the end or the start of a
  tall one.
- A stage's hours include those in which it cycles or is short.
- A row of the table warns of cycling only up to the load at which its upper stage steps up again.
- If a save finds that something else has changed the plant's file, or it fails, the screen says so.
  If that's still so at the end, the plant is printed and the program exits with 1. There's no
  rescue file.
- Quitting doesn't check the plant's file again, so it says nothing if something else has
  overwritten or deleted the file since the last save.
- `s` refuses to write the table over the file that the `--loads` name leads to at that moment, or
  if the system won't say where that is. A name that leads to no file stops nothing.
- Before it writes a table, `s` saves the plant, and makes its file again if that has gone.
- If the last `s` wrote no table, the reason is printed again at the end. The exit code doesn't
  change.
- Undo goes back as far as the start of the run, and includes `--loads`.

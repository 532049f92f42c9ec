# Notes

## Open questions about the spec
- **Does a stage keep the machines of the stages below it?** Taken as yes, since the plant "starts
  more chillers as the heat load rises". So a ladder can't stop a small machine when a large one
  starts.
- **Is an idle machine a spare?** Taken as no. Only the stage's running machines count, which is
  the cautious reading: a standby machine takes minutes to start.
- **Who chooses the step points?** The program does, from two settings that the technician can
  change: how full a stage gets before the next one starts, and the deadband.
- **What is wasteful?** Taken as using over 5% more power than another stage that could hold the
  same load.

## Rules that must always hold
1. No running chiller is credited with output below its lowest or above its highest.
2. A stage has a spare only if the load survives losing its largest machine.
3. Each step-down point lies below the matching step-up point.
4. Every load that no stage can hold is marked, and no other load is marked that way.
5. The replay follows the table that I save, and is never short of cooling that the ladder has.
6. Moving a machine never loses one, changes its figures or reorders the others.
7. What I entered isn't lost, and a file that the program can't read is left alone.

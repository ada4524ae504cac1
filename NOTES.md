# Notes

## Open questions
- **Should a door close over an overload, or with pieces missing or misplaced?** The spec says that
  the supervisor's message makes the figures final, and gives no exception. So it always closes, and
  the reply lists what's wrong. There's no way to reopen it.
- **Can the plan be revised during loading?** The spec has no message for it. So the plan is a file
  that's read at startup, and a flight keeps the plan that it began with.
- **When is a reload ordered?** The spec doesn't say. One is ordered for each piece that's aboard
  and can't stay where it is. A missing piece gets none, since it may just not be loaded yet.

## Rules that must always hold
1. Once a compartment's door is closed, it stays closed, and its pieces, their positions and its
   total weight never change, whatever arrives afterward.
2. A compartment's total is the exact sum of the weights of the pieces in it.
3. Every position that's over its limit is shown as an overload.
4. Reconciling a compartment lists each piece planned for it exactly once: as in place, misplaced
   or missing.
5. Reload order numbers only go up, and none is ever used twice.
6. Nothing that a handheld was told is done is lost in a crash or a power cut.
7. Only a supervisor can close a door.

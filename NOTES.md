# Notes

## Rules that must always hold
1. Once a compartment's door is closed, it stays closed. Its pieces, their positions, its total
   weight and every other line about it never change, whatever arrives afterward.
2. A compartment's total is the exact sum of the weights of the pieces in it.
3. Every position that's over its limit is shown as an overload.
4. Reconciling a compartment lists each piece planned for it exactly once: as in place, misplaced
   or missing. A closed compartment goes by the plan as it stood when its door closed.
5. Reload order numbers only go up, and none is ever used twice.
6. Nothing that a handheld was told is done is lost in a crash or a power cut, and no crash, even in
   a first start, leaves a folder that needs `--accept-loss`. If the log has lost some of it in
   another way, the server won't start. Only `--accept-loss` starts a flight whose file `confirmed`
   is missing, damaged or ahead of its log, and these rules then hold of what's left.
7. Only `--new` begins a flight, and never over another.
8. Only a supervisor can close a door, revise the plan or change a limit.
9. Once a numbered report, revision or `LIMIT` has been accepted, or refused in a way that uses its
   number, no repeat of it takes effect, whenever the server restarts. It and its number are saved
   together or not at all.
10. The plan in force has the first plan's pieces, with the listed revisions applied in order, each
    one whole, and no limit above the plan file's. No revision or `LIMIT` changes what's aboard.
11. The planned pieces that the orders leave at an open position fit its limit, and a piece that
    weighs no more than planned is never ordered off as `overweight`.
12. Whichever request ends another team's acknowledged order, its reply recalls that team.

## Other rules
- A report that overloads a position, or names a piece that isn't in the plan, is accepted, since it
  says what's really aboard.
- A position may hold several pieces, and its limit is on their sum. Exactly the limit is allowed.
- The reported weight counts, and not the planned one. A `MOVE` to the same place corrects it.
- A `PULL` has to name the piece's position. It takes off the weight on record, whatever it gives.
- Repeating a `CLOSE` or your own `ACK` succeeds and changes nothing. So does repeating a `LOAD` or
  a `MOVE` that has no number, if the piece is as it left it. Such a `PULL` gets `not-aboard`, and
  once the door has closed, such a report gets `closed`.
- A report that's wrong in two ways gets one reason. Only `bad-arguments`, `bad-name`, `bad-weight`
  and a failing disk come before `old-number`. `unknown-position` and `too-many-unplanned` come
  before `closed`.
- A line that closes its connection, such as one that's `too-long`, isn't read as a request, so it uses
  no number.
- In a `PLAN` of several pieces, a piece that's named twice comes before any bad name, and a bad name
  anywhere on the line before any bad weight. The first piece with an unknown place gives the reason,
  whether it's the compartment or the position that's unknown.
- A `PLAN` that would change nothing is refused like any other, as when its door has closed. If it's
  accepted it uses its number up, and its reply still reconciles its pieces' compartments.
- A `LIMIT` in a closed compartment gets `closed`, even if it's the limit that's in force.
- A `LIMIT` has to leave room for the planned weights of the pieces that can still come, whether
  they're missing or are aboard and lighter, since a later report may give them those weights.
- A report's number may begin with zeros, which count toward its 15 digits. Numbers belong to a name
  exactly as `TOKENS` spells it, whichever of its tokens signed in, and begin again with each flight.
- A reload is ordered for each piece that's aboard and can't stay where it is. A missing piece gets
  no order.
- A piece has at most one open order. It ends when it's no longer needed, acknowledged or not. If
  the job changes, as when the piece goes to another wrong place, the new job has a new number.
- A planned piece counts toward its position if it's aboard in any open compartment. Of those, every
  one that weighs no more than planned is kept. Then each heavier one is kept, in the plan's order,
  if it still fits with all those kept, and the rest are ordered off.
- Orders hold for when they're all done. Two pieces that have to swap places may overload a position
  in between, and the reply shows that.
- Orders that are issued together are numbered in the plan's order, and then unplanned pieces' in
  the order of loading.
- Orders follow the plan in force. A revised piece keeps its turn in the plan's order, and an added
  one goes last, even if it was in the plan before an `UNPLAN`.
- A door closes whatever is wrong behind it, and never reopens. Closing it ends the orders for the
  pieces there.
- A closed compartment's lines speak only of what's behind its door, so a piece that's aboard
  elsewhere is `MISSING` there.
- A team is recalled even if someone else's report has just done its job.
- Orders come in replies, and aren't pushed to idle handhelds.
- A plan is refused if it overloads a position, repeats a piece or a position, or puts a piece at a
  position that no earlier line gives.
- The plan file is fixed for the flight, so the server won't start if the data folder's flight began
  with another, even one that matches the revised plan. The same lines in another order count as the
  same plan, and the flight keeps its own order. The file needs no last line to say that it's whole.
- A revision or a limit stays in force if its author is later taken out of `SUPERVISORS`.
- A data folder from a build that had other rules for orders is refused, with exit code 2 and the
  reason, since an order's number could come to mean another job. That build can still finish it.
- A change still gets `OK` if it's in the log but the file `confirmed` can't be saved. The next change
  or start brings that count up to date, and until then the loss of that change wouldn't be noticed.
  Nor is it noticed if the whole folder, with its count, is replaced by an older copy.
- A folder holds no flight if it has only other files, or if `confirmed` is 0 and no record is in the
  log. Any other remains count as one, so `--new` exits with 2, even if they're damaged or in use, and
  even beside `--accept-loss`.
- A first start that crashes has either begun its flight, which then restarts like any other, or needs
  `--new` again. The other command exits with 2.
- `--accept-loss` only sets `confirmed` aside. A log that's damaged in another way, or another plan,
  still stops the start, and so does a new count that can't be saved. It warns even if nothing was lost.
  If the log is gone, or is cut off inside its first record, nothing is left to start on, so it exits
  with 4, and the flight has to be begun again in another folder.
- A plan may have 500 positions and 2,000 pieces, and 2,000 more pieces may be aboard unplanned,
  counting those behind closed doors. Both counts go by the plan in force, and not by what a closed
  compartment still lists. A flight may have 2,000 `REVISION` lines, and a request 512 bytes.
- A handheld is disconnected after an hour of silence, or after a minute if it hasn't signed in.

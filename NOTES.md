# Notes

## Rules that must always hold
1. Once a compartment's door is closed, it stays closed. Its pieces, their positions, its total
   weight and every other line about it never change, whatever arrives afterward.
2. A compartment's total is the exact sum of the weights of the pieces in it.
3. Every position that's over its limit is shown as an overload.
4. Reconciling a compartment lists each piece planned for it exactly once: as in place, misplaced
   or missing. A closed compartment goes by the plan as it stood when its door closed.
5. Reload order numbers only go up, and none is ever used twice.
6. Nothing that a handheld was told is done is lost in a crash or a power cut, and no crash, even in
   a first start, leaves a folder that needs `--accept-loss`. If the log has lost some of it in
   another way, the server won't start. Only `--accept-loss` starts a flight whose file `confirmed`
   is missing, damaged or ahead of its log, and these rules then hold of what's left.
7. Only `--new` begins a flight, and never over another.
8. Only a supervisor can close a door, revise the plan or change a limit.
9. Once a numbered report, revision or `LIMIT` has been accepted, or refused in a way that uses its
   number, no repeat of it takes effect, whenever the server restarts. It and its number are saved
   together or not at all.
10. The plan in force has the first plan's pieces, with the listed revisions applied in order, each
    one whole, and no limit above the plan file's. No revision or `LIMIT` changes what's aboard.
11. The planned pieces that the orders leave at an open position fit its limit, and a piece that
    weighs no more than planned is never ordered off as `overweight`.
12. Whichever request ends another team's acknowledged order, its reply recalls that team.

## Other rules

### Requests
- Any spaces and tabs may stand between or around a line's words, and it may end with a carriage
  return. An empty line or a second `HELLO` is an `unknown-command`. A line may have 512 bytes.
- A handheld is disconnected after an hour of silence, or after a minute if it hasn't signed in.
- A report that overloads a position, or names a piece that isn't in the plan, is accepted, since it
  says what's really aboard.
- A position may hold several pieces, and its limit is on their sum. Exactly the limit is allowed.
- The reported weight counts, and not the planned one. A `MOVE` to the same place corrects it.
- A `PULL` has to name the piece's position. It takes off the weight on record, whatever it gives.
- Repeating a `CLOSE` or your own `ACK` succeeds and changes nothing. So does repeating a `LOAD` or
  a `MOVE` that has no number, if the piece is as it left it and its door is open. Such a `PULL` gets
  `not-aboard`.
- A `PLAN` or a `LIMIT` that would change nothing is refused like any other, as when its door has
  closed.
- A `LIMIT` has to leave room for the planned weights even of pieces that are missing, or are aboard
  and lighter, since a later report may give them those weights.
- A request's number may begin with zeros, which count toward its 15 digits. Numbers belong to a name
  exactly as `TOKENS` spells it, whichever of its tokens signed in, and begin again with each flight.
- A door closes whatever is wrong behind it. Closing it ends the orders for the pieces there.

### Orders
- An order ends when it's no longer needed, acknowledged or not. If the job changes, as when the piece
  goes to another wrong place, the new job has a new number.
- Orders hold for when they're all done. Two pieces that have to swap places may overload a position
  in between, and the reply shows that.
- Orders that are issued together are numbered in the plan's order, and then unplanned pieces' in
  the order of loading.

### The plan
- A plan is refused if it overloads a position, repeats a piece or a position, or puts a piece at a
  position that no earlier line gives. It may have 500 positions and 2,000 pieces.
- The limits of 2,000 planned and 2,000 unplanned pieces count those behind closed doors. Both go by
  the plan in force, and not by what a closed compartment still lists.
- At a restart, the same lines in another order count as the same plan, and the flight keeps its own
  order. A byte order mark or CRLF line endings make no difference either.
- A revision or a limit stays in force if its author is later taken out of `SUPERVISORS`.

### The data folder
- A change still gets `OK` if it's in the log but the file `confirmed` can't be saved. The next change
  or start brings that count up to date, and until then the loss of that change wouldn't be noticed.
  Nor is it noticed if the whole folder, with its count, is replaced by an older copy.
- A folder holds no flight if it has only other files, or if `confirmed` is 0 and no record is in the
  log. Any other remains count as one, so `--new` exits with 2, even if they're damaged or in use, and
  even beside `--accept-loss`.
- A first start that crashes has either begun its flight, which then restarts like any other, or needs
  `--new` again.
- `--accept-loss` only sets `confirmed` aside. A log that's damaged in another way, or another plan,
  still stops the start, and so does a new count that can't be saved. It warns even if nothing was lost.
  If the log is gone, or is cut off inside its first record, nothing is left to start on, so it exits
  with 4, and the flight has to be begun again in another folder.

# Reviews

## 2027-01-07, an independent review

I ran the built server over real sockets, and tried:
- Odd, cut-off, overlong and pipelined lines, odd plans and settings, and 800 silent strangers.
- Twenty handhelds racing a door-close, with a SIGTERM or a kill in the middle, twenty times.
- The largest plan, in one compartment and in 500. The slowest request took 0.2 s.
- A log that's cut at every length, has a flipped bit or is removed, and a data folder that's in
  use, replaced during a run or reached through a link.
- Each gap that README.md and NOTES.md name.

### Bugs
1. **A log that has lost its end reopens closed doors, and order numbers are used again.** With the
   example plan, send `LOAD AKE1 FWD F1 1200`, `LOAD AKE2 AFT A1 900` and `CLOSE FWD`, which issue
   orders 1 and 2. Stop the server, cut data/flight.0 to 280 bytes, as an unfinished copy might, and
   start it. It should exit with 4, as README.md says of damaged data, since the door has to stay
   closed. It starts with no warning, FWD is open, and the next order is number 2. Of the 308 cuts
   that lose a confirmed change, it started after 293, and 4 of those logged nothing.
   *Fixed: all 308 are now refused.*

### For the owner to decide
*The owner has since decided these: 1, 4 and 8 are mended, and the rest stay as they are. NOTES.md
has the rules that hold today.*

The spec doesn't settle these, so they're as they were built. I saw each one.
1. **Should a late repeat be able to undo another team's work?** Red sends a `LOAD` and loses the
   reply, blue pulls the piece, and red sends the `LOAD` again, as README.md advises. The piece is
   counted aboard, and a door could close on that total. A repeated `MOVE` undoes a later one in the
   same way. To tell a repeat from a new report, handhelds would have to number their reports.
2. **Should a piece that's aboard be called `MISSING`?** Load AKE2 in AFT, and close AFT and then
   FWD. FWD's reply changes from `MISPLACED` to `MISSING AKE2`, with no order, just as if it had been
   left on the ramp. Only AFT's lines show it. The other way is to keep where it was at the close.
3. **Should a door close over an overload?** `CLOSE AFT` succeeds with 1,900 kg on a 1,000 kg
   position. Its orders end, and it can't be reopened. The close could need a second word to do that.
4. **Which piece should come off a position that's too heavy?** A and B are planned at 400 kg each
   for a 1,000 kg position, and B is there at 400. When A is loaded elsewhere at 700, B is ordered
   off as `overweight`, because it's later in the plan. The piece that's over its planned weight
   could go instead. Swapping their lines in the plan and restarting changes nothing, and gives no
   warning. That could be refused as another plan.
5. **Is a restart of half a minute too long?** That's what it took with 4,000 pieces aboard, long
   names and 10,000 more requests in the log. It grows with both, since each logged change works out
   every order again. Logging the orders themselves would cure it, with a new format for the log.
6. **Should unplanned pieces behind a closed door count toward the limit of 2,000?** They do, so
   with 2,000 there, no other can ever be reported. Loading one into that closed compartment gets
   `too-many-unplanned`, where `closed` would say more.
7. **Should a plan end with a line that says it's whole?** The example plan without its last two
   bytes is accepted, with PMC3 at 70 kg in place of 700, and the flight then keeps that plan.
8. **Should a token with a space in it stop the server from starting?** It starts, and that user
   always gets `hello-first`. If it's the only supervisor's, no door can close until it's changed.

## 2027-01-07, a second independent review, after revisions and limits

**I found no bug.** I ran the built server over real sockets, and tried:
- 550,000 random requests, with 800 restarts, against a separate model of README.md's and NOTES.md's
  rules. Every reply matched, line for line.
- Folders from the last build without `LIMIT` and the last without revisions, against that model.
- Odd and cut-off lines, odd plans and tokens, a stranger, and a supervisor who's since been removed.
- Limits and reports racing a door-close, with a SIGTERM or a kill in the middle, sixty times.
- Writes that fail, 630 cut, removed or altered files, and a data folder that's in use, or is moved,
  removed or relinked during a run.
- The largest plan with the longest names, in 2 compartments and in 500, with 4,000 pieces aboard,
  2,000 revision lines and every limit lowered. No change took over 0.02 s, and no restart over 7 s.

### For the owner to decide
*The owner has since decided these: 2 and 4 are mended, and the rest stay as they are.*

I saw each of these, with the ticket's plan. README.md or NOTES.md allows them, but they could hurt.
1. **Should a limit below the planned weight be refused?** This is the open question in NOTES.md.
   After `LOAD PMC3 AFT A1 700`, `LIMIT AFT A1 600` gets `no-room` and leaves no trace. `QUERY` still
   says `700 limit 1000`, with no overload and no order, and `CLOSE AFT` makes that final. Only the
   sender knows that the position is unsafe, which is the harm that the ticket set out to end.
2. **Should a folder with no `confirmed` file start?** Send `LOAD PMC3 AFT A1 850`, `LIMIT AFT A1 800`
   and `CLOSE FWD`, and stop the server. Copy flight.1 and the first 280 bytes of flight.0, as a copy
   might that stopped before it reached `confirmed`. The server starts on it with FWD open and the
   limit back at 1,000, and only logs that it dropped 17 bytes. Removing that file is README.md's way
   to force a start, so an accident looks like a decision. A flag could force it instead. As NOTES.md
   says, a limit is also lost unnoticed if an older copy of the whole folder is put back, or if the
   count couldn't be saved and the log then loses its end.
3. **Should raising a limit need a number?** With 850 kg at AFT A1, sue sends `LIMIT AFT A1 900` and
   loses the reply. Sam finds a second broken lock, and sends `LIMIT AFT A1 800`. Sue sends her line
   again, as README.md advises. The limit goes back to 900, the overload and its order end, and
   nothing tells sam. A `#number` would have stopped it, but it's optional.
4. **Should a `CLOSE` recall teams too?** Red loads AKE2 at AFT A2, and acknowledges the order to move
   it to FWD F2. `CLOSE FWD` ends that order with no `RECALL`, so the supervisor isn't told that red
   is on the way. Red finds out from `ERR closed FWD`, once it reports the move.

## 2027-01-07, a third independent review, of what the second didn't try

**I found no bug.** I ran the built server over real sockets, and tried:
- 6,400 runs with a kill, a SIGTERM or a disk error at a chosen system call, in a first start, a
  restart, a change or a checkpoint. Some failed a sync and then its cleanup. Each restart had every
  confirmed change, and no refused one.
- 60,000 numbered reports from four names at once, with repeats, dropped connections and 150 stops.
  Each took effect once.
- A sync that stalls for 40 s, a full listener, and handhelds that half-close, reset or never read.
- Tokens that look like HTTP, malformed `TOKENS`, plans in other encodings and line endings, odd
  `--data` paths, and one flight's folder inside another's.
- Going back to two earlier builds in mid-flight, and forward again. Nothing was lost.

### For the owner to decide
*The owner has since decided these: 1 to 4 are mended, and 5 stays as it is.*

I saw each of these, the first four with the ticket's plan. They follow from the rules as they were
asked for or written down, but they could hurt. The second review's four questions are still open.
1. **Should a refused request be refused again when it's repeated with its number?** Blue sends
   `LOAD AKE1 FWD F1 1200 #1`. Red sends `LOAD AKE1 FWD F1 1210 #1`, and loses the reply, which is
   `already-aboard`. Blue sends `PULL AKE1 FWD F1 1200 #2`. Red sends its line again, as README.md
   advises, and gets `OK`, so `CLOSE FWD` makes 1,210 kg final with nothing in it. In the same way,
   sue's `LIMIT AFT A1 600 #1` gets `no-room`, sam unplans PMC3 and sets 400, and sue's repeat raises
   it to 600. You asked that a refusal leave its number free, and the server follows that. But
   **README.md's "a late repeat can't undo another team's work" says too much.** It holds only if the
   first copy was accepted, so a team that numbers its reports should still `QUERY` before a repeat.
2. **Should beginning a flight need a flag?** Start with `--data data`, as README.md does, and send
   `LOAD AKE2 AFT A2 900`, `LIMIT AFT A1 800` and `CLOSE FWD`. Restart with the same command from
   another directory. The server begins a new flight, with nothing aboard, FWD open and the limit at
   1,000, and issues order 1 for another job. It logs the line that any first start logs, and nothing
   tells the handhelds. The first folder is unharmed, but the two then have parts of one flight.
3. **Should a report recall teams too?** Red mistypes `LOAD PMC3 AFT A1 1700`, and blue acknowledges
   the order to pull it. Red's `MOVE PMC3 AFT A1 700` ends that order with no `RECALL`. Blue pulls
   the piece and gets `OK`, and it's then `MISSING`, with no order to put it back. This is the second
   review's question 4, but here blue's report isn't refused.
4. **Should a short token stop the server from starting?** With `TOKENS=sue:4821` it only logs a
   warning. Wrong tokens over loopback were neither slowed nor logged, and the library doesn't slow
   them on the private network that README.md advises. A stranger who counted up from 0000 signed
   in after 0.4 s, and closed FWD for good. Tokens made as README.md says are safe from this.
5. **May queries hold up a door-close?** With the largest plan in 500 compartments and 4,000 pieces
   aboard, 200 handhelds each sent one plain `QUERY`, and a `CLOSE` waited 43 s behind them. It was
   nearly as long if they had hung up. With 10 compartments it was under 2 s, so a real freighter
   is unlikely to meet this.

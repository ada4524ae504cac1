# Reviews

## 2027-01-07, an independent review

I ran the built server over real sockets, and tried:
- Odd, cut-off, overlong and pipelined lines, odd plans and settings, and 800 silent strangers.
- Twenty handhelds racing a door-close, with a SIGTERM or a kill in the middle, twenty times.
- The largest plan, in one compartment and in 500. The slowest request took 0.2 s.
- A log that's cut at every length, has a flipped bit or is removed, and a data folder that's in
  use, replaced during a run or reached through a link.
- Each gap that README.md and NOTES.md name.

### Bugs
1. **A log that has lost its end reopens closed doors, and order numbers are used again.** With the
   example plan, send `LOAD AKE1 FWD F1 1200`, `LOAD AKE2 AFT A1 900` and `CLOSE FWD`, which issue
   orders 1 and 2. Stop the server, cut data/flight.0 to 280 bytes, as an unfinished copy might, and
   start it. It should exit with 4, as README.md says of damaged data, since the door has to stay
   closed. It starts with no warning, FWD is open, and the next order is number 2. Of the 308 cuts
   that lose a confirmed change, it started after 293, and 4 of those logged nothing.
   *Fixed: all 308 are now refused.*

### For the owner to decide
*The owner has since decided these: 1, 4 and 8 are mended, and the rest stay as they are. NOTES.md
has the rules that hold today.*

The spec doesn't settle these, so they're as they were built. I saw each one.
1. **Should a late repeat be able to undo another team's work?** Red sends a `LOAD` and loses the
   reply, blue pulls the piece, and red sends the `LOAD` again, as README.md advises. The piece is
   counted aboard, and a door could close on that total. A repeated `MOVE` undoes a later one in the
   same way. To tell a repeat from a new report, handhelds would have to number their reports.
2. **Should a piece that's aboard be called `MISSING`?** Load AKE2 in AFT, and close AFT and then
   FWD. FWD's reply changes from `MISPLACED` to `MISSING AKE2`, with no order, just as if it had been
   left on the ramp. Only AFT's lines show it. The other way is to keep where it was at the close.
3. **Should a door close over an overload?** `CLOSE AFT` succeeds with 1,900 kg on a 1,000 kg
   position. Its orders end, and it can't be reopened. The close could need a second word to do that.
4. **Which piece should come off a position that's too heavy?** A and B are planned at 400 kg each
   for a 1,000 kg position, and B is there at 400. When A is loaded elsewhere at 700, B is ordered
   off as `overweight`, because it's later in the plan. The piece that's over its planned weight
   could go instead. Swapping their lines in the plan and restarting changes nothing, and gives no
   warning. That could be refused as another plan.
5. **Is a restart of half a minute too long?** That's what it took with 4,000 pieces aboard, long
   names and 10,000 more requests in the log. It grows with both, since each logged change works out
   every order again. Logging the orders themselves would cure it, with a new format for the log.
6. **Should unplanned pieces behind a closed door count toward the limit of 2,000?** They do, so
   with 2,000 there, no other can ever be reported. Loading one into that closed compartment gets
   `too-many-unplanned`, where `closed` would say more.
7. **Should a plan end with a line that says it's whole?** The example plan without its last two
   bytes is accepted, with PMC3 at 70 kg in place of 700, and the flight then keeps that plan.
8. **Should a token with a space in it stop the server from starting?** It starts, and that user
   always gets `hello-first`. If it's the only supervisor's, no door can close until it's changed.

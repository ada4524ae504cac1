# Hold door close server

This is a TCP server for loading a freighter. Hold teams report each piece from their handhelds, and
the server reconciles its compartment against the load plan and issues numbered reload orders. A
supervisor may revise the plan during loading, and lower a position's limit if a lock is broken.
Once a supervisor closes a compartment's door, its figures are final, even through a restart.

## Trying it

Build the server, and begin a flight with the plan in [example-plan.txt](example-plan.txt):

    stet build
    TOKENS=red:red-example-token,sue:sue-example-token SUPERVISORS=sue \
      tmp/main --listen 127.0.0.1:9000 --plan example-plan.txt --data data --new

Then connect from another terminal. Any client that sends lines over TCP will do, such as
`nc 127.0.0.1 9000`. This one only needs bash, and ends when you press Ctrl-D:

    bash -c 'exec 3<>/dev/tcp/127.0.0.1/9000; cat <&3 & cat >&3; kill $!'

Type each line that's marked with `>`, without the mark, and send the first within a minute. Sue
loads a container at the wrong position, takes the order to move it, moves it and closes the door:

    > HELLO sue-example-token
    OK 1
    WELCOME sue supervisor
    > LOAD AKE2 FWD F1 900
    OK 6
    COMPARTMENT FWD open total 900 planned 2100
    POSITION FWD F1 900 limit 1500
    POSITION FWD F2 0 limit 1500
    MISSING AKE1 planned FWD F1 1200
    MISPLACED AKE2 FWD F1 900 planned FWD F2 900
    ORDER 1 MOVE AKE2 FWD F1 to FWD F2 waiting
    > ACK 1
    OK 1
    ORDER 1 MOVE AKE2 FWD F1 to FWD F2 acknowledged sue
    > MOVE AKE2 FWD F2 900
    OK 5
    COMPARTMENT FWD open total 900 planned 2100
    POSITION FWD F1 0 limit 1500
    POSITION FWD F2 900 limit 1500
    MISSING AKE1 planned FWD F1 1200
    IN-PLACE AKE2 FWD F2 900 planned FWD F2 900
    > CLOSE FWD
    OK 5
    COMPARTMENT FWD closed total 900 planned 2100
    POSITION FWD F1 0 limit 1500
    POSITION FWD F2 900 limit 1500
    MISSING AKE1 planned FWD F1 1200
    IN-PLACE AKE2 FWD F2 900 planned FWD F2 900
    > LOAD AKE1 FWD F1 1200
    ERR closed FWD

Stop the server with Ctrl-C. If you start it again without `--new`, FWD is still closed. To begin
afresh, remove the folder `data`.

## What's proved

The four main rules are proved for every plan and every request, down to the wording of the reply.

1. **Once a door is closed, its compartment never changes.** No request reopens it, or changes its
   pieces, positions, weights or limits, and a `QUERY` of it gets the same lines from then on.
2. **A compartment's total is the exact sum of its pieces' weights.** Each of its positions that's
   over its limit is listed as an overload, and no other is.
3. **Reconciling a compartment lists each of its planned pieces exactly once,** and truly, as in
   place, misplaced or missing.
4. **Each reload order's number is higher than any before it,** and never comes to mean another job.

These are proved too:

- Every valid request gets `OK`, unless the disk is failing, and no other does. A change that gets
  `OK` has been written to the log, and has done just what it says. Any other request changes at most
  its sender's highest number, though one that got `unconfirmed` may take effect at a restart.
- An `OK` reply covers each compartment that the request touched or asked about, and every line is
  true. Whichever request ends another team's acknowledged order, its reply recalls that team.
- Only a user whose name is in the list of supervisors can close a door, revise the plan or change
  a limit.
- Unless the disk is failing, a numbered request uses its number up, whether it's accepted or refused,
  and no repeat of it takes effect. The number is logged in the same record as the change or refusal.
- The plan in force has the plan file's pieces, with the listed revisions applied in order. No limit
  is above the plan file's, or below the planned weight of the pieces that can still come.
- The open orders are just those that the [rules for orders](#reload-orders) call for. None sends a
  team through a closed door, or to a place where its piece isn't, and the planned pieces that they
  leave at an open position fit its limit.
- The server only makes a flight from the plan file if it's given `--new`.

The proofs cover one run of the server. They assume that it starts with the right plan and orders,
and that Stet's libraries work. They follow a request from when it reaches the task that holds the
flight until that task replies. A connection is proved to pass requests on as it understood them, in
the signed-in name, and to send no `OK` for them but that task's own.

## What's only tested

- **A restart brings back the same flight,** with its closed doors, revisions, limits, orders and used
  numbers, after a crash, a power cut or a failing disk.
- The server won't start on a log that has lost confirmed changes, unless it's given `--accept-loss`,
  or on one that began with another plan or under other rules for orders. No crash leaves a folder
  that needs `--accept-loss`, and `--new` leaves a flight alone.
- The plan, the settings and the requests are read rightly, within the limits on their sizes.
- A token signs in its owner, a short or unusable one stops the start, and no reply or log line gives
  one away.
- An `ERR` gives the right reason, a failing disk is recognized, and a reply's compartments, lines
  and orders come in the right order.
- A connection passes each request on exactly once, and never sends an `ERR` in place of an `OK`.
  Every request gets its turn when handhelds act at the same time, and silent handhelds time out.

One test checks every reply in a freighter's loading, replanning and changes of limit against a plain
model, through power cuts. test/load.stet runs the built server at its largest size, with 200 handhelds.

## Running a flight

| Setting | What it is |
|-|-|
| `--listen` | The address that handhelds connect to. Connections aren't encrypted, so keep it on a private network |
| `--plan` | The load plan. [example-plan.txt](example-plan.txt) shows its two kinds of line |
| `--data` | The folder that holds the flight. Use a new one for each flight |
| `--new` | Begins a flight in that folder. Leave it out to restart |
| `--accept-loss` | Starts on what's left of a [damaged folder](#damaged-data) |
| `TOKENS` | Each team's or person's name and token |
| `SUPERVISORS` | The names that may close a door, revise the plan or change a limit, with commas between them |

`TOKENS` is either a list of `name:token` pairs, as in the example, or a JSON object that maps each
token to its name, as in `{"red-example-token":"red","sue-example-token":"sue"}`. Make each real token
from 16 random bytes, written in hex. The server won't start with one that's under 16 bytes, or that
a `HELLO` can't carry, such as one with a space or over 506 bytes.

The server exits with 2 for a bad setting or plan, 3 if the data is in use, and 4 if it's damaged.

### Restarts and upgrades

A restart needs the plan that the flight began with, however it or its limits have changed since.
Without `--new`, the server won't start if the folder is missing or holds no flight. With it, the
server won't start if the folder holds one. Either is a bad setting, and changes nothing.

Finish a flight before you upgrade. A folder from a build with other rules for orders is refused as a
bad setting, since an order's number could come to mean another job, but that build can still finish
it. A folder from any later build opens if it has the file `confirmed`, though that build may not be
able to take it back.

### Damaged data

A log that has lost its end, as after an unfinished copy, counts as damaged. The server can tell that
from the count of changes in the folder's file `confirmed`, so a flight without that file is damaged
too. Put a whole copy back if there is one. Otherwise `--accept-loss` starts on what's left of the log
and logs a warning, but **doors may then be open again and numbers reused.** Later starts don't need
it, so take it out of the command again.

## The protocol

A request is one line. Its reply is `OK n` followed by n lines, or one `ERR` line. A name is 1 to 32
letters, digits or hyphens, and a weight is 1 to 1,000,000 whole kilograms. Case only matters in a
token.

| Request | What it does |
|-|-|
| `HELLO token` | Signs in. It has to be the first line |
| `LOAD piece compartment position kg [#number]` | Reports a piece put aboard |
| `MOVE piece compartment position kg [#number]` | Reports where a piece now is, and what it weighs |
| `PULL piece compartment position kg [#number]` | Reports a piece taken off, from that position |
| `CLOSE compartment` | Closes the door, for a supervisor |
| `PLAN piece compartment position kg … [#number]` | Adds a piece to the plan or replans it, for a supervisor. The four words may be repeated |
| `UNPLAN piece [#number]` | Takes a piece out of the plan, for a supervisor |
| `LIMIT compartment position kg [#number]` | Sets a position's limit, for a supervisor |
| `REVISIONS` | Lists every revision's lines, oldest first |
| `QUERY [compartment]` | Reconciles one compartment, or all of them |
| `ORDERS` | Lists the open reload orders |
| `ACK number` | Acknowledges an order |

The reply to a report or a `CLOSE` begins with any [recalls](#recalls), and then reconciles each
compartment that it touched. The open orders for the pieces there follow, with any others that it
caused. To see the whole flight's overloads and orders, send a plain `QUERY`. Below, *place* stands
for `compartment position`.

| Line | What it means |
|-|-|
| `COMPARTMENT name open\|closed total kg planned kg` | Begins a compartment's reconciliation |
| `POSITION place kg limit kg` | What a position carries |
| `IN-PLACE piece place kg planned place kg` | A planned piece is where it belongs |
| `MISPLACED piece place kg planned place kg` | It's somewhere else aboard |
| `MISSING piece planned place kg` | It isn't aboard, or the door closed without it, even if it's aboard elsewhere |
| `STRAY piece place kg` | A piece is here, but is planned for another compartment or for none |
| `OVERLOAD place kg limit kg` | A position is over its limit |
| `ORDER number MOVE piece place to place state` | Move the piece. The state is `waiting` or `acknowledged name` |
| `ORDER number PULL piece place reason state` | Take it off, as it's `unplanned`, `overweight` or its planned compartment's `door-closed` |
| `REVISION n piece from place kg to place kg by name` | Revision n changed the piece's entry. A side is `none` if it isn't planned |
| `RECALL number name` | The request ended this order, which that team had acknowledged |

| `ERR` | Why |
|-|-|
| `old-number n` | The request's number isn't higher than n, the highest that this name has used |
| `old-number n refused` | The same, and request n was refused, so it wasn't counted |
| `closed compartment` | The report, revision or `LIMIT` names a closed compartment, or a piece that's in one |
| `already-aboard piece place kg`, `elsewhere piece place kg`, `not-aboard piece` | The report contradicts what's known of the piece |
| `unknown-compartment name`, `unknown-position place`, `not-planned piece` | It isn't in the plan |
| `no-room place kg limit kg` | The plan would put too much at that position, once it's revised or has the new limit |
| `too-high place limit kg` | The `LIMIT` is above this figure, which is the plan file's |
| `too-many-planned`, `too-many-unplanned`, `too-many-revisions` | The flight would have over 2,000 planned pieces, unplanned pieces aboard or `REVISION` lines |
| `unknown-order n`, `order-ended n`, `order-taken n name` | The order can't be acknowledged |
| `not-supervisor`, `bad-arguments`, `bad-name`, `bad-weight` | As each says |
| `unavailable` | The disk is full or failing. Try again |
| `unconfirmed` | The disk failed, and the change or the refusal may or may not have been saved |
| `hello-first`, `denied`, `unknown-command`, `too-long`, `busy` | These also close the connection |

After `unconfirmed` or no reply, send the same line again. Any other `ERR` means that nothing changed,
except that it may have used the request's number up.

### Reload orders

Each piece that's out of place in an open compartment has exactly one open order, and a missing piece
has none. The order moves the piece to its planned place, or takes it off if it isn't planned, if its
planned compartment has closed, or if it's `overweight`. A piece that's in place is only ordered off
as `overweight`. An order keeps its number and its team while it's needed. Orders come in replies,
and aren't pushed to idle handhelds.

A position keeps each of its planned pieces that weighs no more than planned. Then it keeps each
heavier one that still fits with all those kept, in the plan's order, and the rest are `overweight`.
A piece counts toward its planned position if it's aboard in any open compartment.

### Recalls

The reply to a report, a `CLOSE`, a revision or a `LIMIT` has a `RECALL` for each acknowledged order
that it ended, lowest first. The only one left out is an order for the reported piece that the
report's sender had acknowledged itself. **The sender has to stop those teams,** since nothing is
pushed to them.

Recalls aren't kept. **If you lose such a reply, have the teams repeat their `ACK`s.** A recalled order
gets `order-ended`, and one that's still open gets `OK`.

### Numbering reports

A report may end with `#` and 1 to 15 digits, worth 1 or more, as in `LOAD AKE1 FWD F1 1200 #7`. For
each signed-in name, the server remembers the highest number that's been used, on any connection and
through any restart. A report whose number isn't higher changes nothing and gets `old-number`, even
if the door has closed since. Numbers may skip.

A report uses its number up whether it's accepted or refused, so a corrected one needs a new number.
Only `bad-arguments`, `bad-name`, `bad-weight`, a failing disk and a line that closes the connection
leave a new number free. A refusal that can't be saved gets `unavailable` or `unconfirmed`, as a change
would.

So a repeat of a report that was accepted or refused can't undo another team's work. But **a line that
never reached the server is taken as new whenever it comes,** unless a higher number has been used.

A handheld that numbers its reports **needs a name of its own, and should wait for each reply** before
it sends the next. Then `old-number` with a repeat's own number means that it was counted the first
time, unless it ends with `refused`. Otherwise a higher number could be used first, and shut out a
report that never was counted.

**A report without a number isn't protected.** Sending it again never counts a piece twice, but it's
taken as a new report, so `QUERY` first if another team may have moved or pulled the piece since.

### Revising the plan

All the pieces of a `PLAN` take effect together or not at all, so two can swap places. Revisions are
numbered from 1, and have a line for each piece whose entry changed. A `PLAN` that changes nothing
gets `OK`, but is no revision. `PLAN` and `UNPLAN` may have a `#number` as a report may, and share
the name's highest number with its reports. Without one, a late repeat can undo a later revision.

The reply has the revision's lines, and then its recalls. Next is each open compartment where a named
piece was planned, is now planned or is aboard, in `QUERY`'s order, and last are the orders, as for a
report. Orders follow the revised plan at once. A revised piece keeps its turn in the plan's order, and
an added one goes last, even if it was in the plan before an `UNPLAN`.

A closed compartment is always reconciled against the plan as it stood when its door closed. A piece
that it closed without may be planned elsewhere or unplanned, but stays `MISSING` there, so a whole
flight's `QUERY` may list it under several compartments. A piece behind a closed door can't be revised.

### Changing a limit

A `LIMIT` sets a position's limit from then on, and `POSITION` and `OVERLOAD` lines, `no-room` and the
orders go by it at once. After a repair it may be raised again, as far as the plan file's figure.
Sending the limit that's in force gets `OK`. A `#number` works as it does for a `PLAN`. A `LIMIT` is
no revision, and `REVISIONS` doesn't list it.

The reply has its recalls, the compartment's reconciliation and the orders, as for a report.

A limit may be below what the position carries, but not below what's planned for it. That gets
`no-room`, with the planned weight and the limit that was asked for, and **the old limit stays in
force.** `PLAN` those pieces elsewhere or `UNPLAN` them, and then send it again.

### The order of refusals

A request that's wrong in several ways gets the first of these reasons that applies. In a `PLAN`, it's
given for the first piece on the line that it applies to.

1. `bad-arguments`, which includes naming a piece twice, then `bad-name`, and then `bad-weight`.
2. `unavailable`, while it isn't known whether an earlier change was saved.
3. `old-number`.
4. `not-supervisor`.
5. `unknown-compartment`, `unknown-position` or `not-planned`.
6. `too-many-unplanned`, for a `LOAD`.
7. `closed`, for the place that's named, or else for where the piece is.
8. For a report, `already-aboard`, `elsewhere` or `not-aboard`. For a revision or a `LIMIT`, `no-room`,
   once the whole request is done. Pieces behind a closed door take up no room.
9. For a `LIMIT`, `too-high`. For a revision, `too-many-planned`, then `too-many-unplanned`, and then
   `too-many-revisions`.

## How it's built

These modules are in src/.

| Modules | What they do |
|-|-|
| **main**, **staff** | Read the settings, and sign handhelds in |
| **talk**, **protocol** | Handle each connection, and parse its lines into requests |
| **owner** | Runs the one task that holds the flight, which takes requests in turn |
| **answers** | Decides who may do what, and carries a request out |
| **journal**, **count_file** | Put each change on disk before it takes effect, and bring the flight back at a restart |
| **flight** | Makes each change. It joins **plan**, **revisions**, **stowage** (pieces and doors), **orders** and **numbering** (requests' numbers) |
| **reloads**, **reconcile** | Decide what to order, and work out a compartment's figures |
| **replies** | Puts replies together, and writes their lines |
| **cargo**, **refusal** | Define the names, places, weights and reasons that the others share |
| **wording**, **reply_rules** | Say what a reply has to be. Only claims use them |

The tests in src/scenes/ run the whole server on a simulated network, disk and clock, with a file for
each subject. `stet prove --thorough` checks the proofs, and `stet test --thorough --scripts` runs all
the tests. [NOTES.md](NOTES.md) has the rules that must always hold, and the finer ones that this page
leaves out.

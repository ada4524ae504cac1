# Hold door close server

A TCP server for loading a freighter. Hold teams report each piece from their handhelds, and the
server reconciles its compartment against the load plan and issues numbered reload orders. A
supervisor may revise the plan during loading, and lower a position's limit if a lock is broken.
Once a supervisor closes a compartment's door, its figures are final, even through a restart.

## Running it

    stet build
    TOKENS=red:red-example-token,sue:sue-example-token SUPERVISORS=sue \
      tmp/main --listen 127.0.0.1:9000 --plan example-plan.txt --data data --new

- `--plan` is the load plan. [example-plan.txt](example-plan.txt) shows its two kinds of line.
  A restart needs the plan that the flight began with, however it or its limits have changed since.
- `--data` is the folder that holds the flight. Use a new one for each flight, and finish a flight
  before you upgrade: a folder from a build with other rules for orders is refused as a bad setting.
  One from any later build opens if it has the file `confirmed`, but that build may not be able to
  take it back.
- `--new` begins a flight in that folder. **Leave it out to restart.** The server won't start without
  it if the folder is missing or holds no flight, or with it if the folder holds one. Either is a bad
  setting, and changes nothing.
- `TOKENS` has a `name:token` pair for each team or person, and `SUPERVISORS` lists the names that
  may close a door, revise the plan or change a limit. Make each real token from 16 random bytes,
  written in hex. The server won't start with one that's under 16 bytes, or that a `HELLO` can't
  carry, such as one with a space or over 506 bytes.
  Connections aren't encrypted, so keep the server on a private network.

It exits with 2 for a bad setting or plan, 3 if the data is in use, and 4 if it's damaged. That
includes a log that has lost its end, as after an unfinished copy. The server can tell that from the
count of changes in the folder's file `confirmed`, so a flight without that file is damaged too. Put
a whole copy back if there is one. Otherwise `--accept-loss` starts on what's left of the log and logs
a warning, but **doors may then be open again and numbers reused.** Later starts don't need it, so take
it out of the command again.

Here `>` marks what a supervisor's handheld sends:

    > HELLO sue-example-token
    OK 1
    WELCOME sue supervisor
    > LOAD AKE2 FWD F1 900
    OK 6
    COMPARTMENT FWD open total 900 planned 2100
    POSITION FWD F1 900 limit 1500
    POSITION FWD F2 0 limit 1500
    MISSING AKE1 planned FWD F1 1200
    MISPLACED AKE2 FWD F1 900 planned FWD F2 900
    ORDER 1 MOVE AKE2 FWD F1 to FWD F2 waiting
    > ACK 1
    OK 1
    ORDER 1 MOVE AKE2 FWD F1 to FWD F2 acknowledged sue
    > MOVE AKE2 FWD F2 900
    OK 5
    COMPARTMENT FWD open total 900 planned 2100
    POSITION FWD F1 0 limit 1500
    POSITION FWD F2 900 limit 1500
    MISSING AKE1 planned FWD F1 1200
    IN-PLACE AKE2 FWD F2 900 planned FWD F2 900
    > CLOSE FWD
    OK 5
    COMPARTMENT FWD closed total 900 planned 2100
    POSITION FWD F1 0 limit 1500
    POSITION FWD F2 900 limit 1500
    MISSING AKE1 planned FWD F1 1200
    IN-PLACE AKE2 FWD F2 900 planned FWD F2 900
    > LOAD AKE1 FWD F1 1200
    ERR closed FWD

## The protocol

A request is one line. Its reply is `OK n` followed by n lines, or one `ERR` line. A name is 1 to 32
letters, digits or hyphens, and a weight is 1 to 1,000,000 whole kilograms. Case only matters in a
token.

| Request | What it does |
|-|-|
| `HELLO token` | Signs in. It has to be the first line |
| `LOAD piece compartment position kg [#number]` | Reports a piece put aboard |
| `MOVE piece compartment position kg [#number]` | Reports where a piece now is, and what it weighs |
| `PULL piece compartment position kg [#number]` | Reports a piece taken off, from that position |
| `CLOSE compartment` | Closes the door, for a supervisor |
| `PLAN piece compartment position kg … [#number]` | Adds a piece to the plan or replans it, for a supervisor. The four words may be repeated |
| `UNPLAN piece [#number]` | Takes a piece out of the plan, for a supervisor |
| `LIMIT compartment position kg [#number]` | Sets a position's limit, for a supervisor |
| `REVISIONS` | Lists every revision's lines, oldest first |
| `QUERY [compartment]` | Reconciles one compartment, or all of them |
| `ORDERS` | Lists the open reload orders |
| `ACK number` | Acknowledges an order |

The reply to a report or a `CLOSE` begins with any [recalls](#recalls), and then reconciles each
compartment that it touched. The open orders for the pieces there follow, with any others that it
caused. Below, *place* stands for `compartment position`.

| Line | What it means |
|-|-|
| `COMPARTMENT name open\|closed total kg planned kg` | Begins a compartment's reconciliation |
| `POSITION place kg limit kg` | What a position carries |
| `IN-PLACE piece place kg planned place kg` | A planned piece is where it belongs |
| `MISPLACED piece place kg planned place kg` | It's somewhere else aboard |
| `MISSING piece planned place kg` | It isn't aboard, or the door closed without it |
| `STRAY piece place kg` | A piece is here, but is planned for another compartment or for none |
| `OVERLOAD place kg limit kg` | A position is over its limit |
| `ORDER number MOVE piece place to place state` | Move the piece. The state is `waiting` or `acknowledged name` |
| `ORDER number PULL piece place reason state` | Take it off, as it's `unplanned`, `overweight` or its planned compartment's `door-closed` |
| `REVISION n piece from place kg to place kg by name` | Revision n changed the piece's entry. A side is `none` if it isn't planned |
| `RECALL number name` | The request ended this order, which that team had acknowledged |

| `ERR` | Why |
|-|-|
| `old-number n` | The request's number isn't higher than n, the highest that this name has used |
| `old-number n refused` | The same, and request n was refused, so it wasn't counted |
| `closed compartment` | The report, revision or `LIMIT` names a closed compartment, or a piece that's in one |
| `already-aboard piece place kg`, `elsewhere piece place kg`, `not-aboard piece` | The report contradicts what's known of the piece |
| `unknown-compartment name`, `unknown-position place`, `not-planned piece` | It isn't in the plan |
| `no-room place kg limit kg` | The plan would put too much at that position, once it's revised or has the new limit |
| `too-high place limit kg` | The `LIMIT` is above this figure, which is the plan file's |
| `too-many-planned`, `too-many-unplanned`, `too-many-revisions` | The flight would have over 2,000 planned pieces, unplanned pieces aboard or `REVISION` lines |
| `unknown-order n`, `order-ended n`, `order-taken n name` | The order can't be acknowledged |
| `not-supervisor`, `bad-arguments`, `bad-name`, `bad-weight` | As each says |
| `unavailable` | The disk is full or failing. Try again |
| `unconfirmed` | The disk failed, and the change or the refusal may or may not have been saved |
| `hello-first`, `denied`, `unknown-command`, `too-long`, `busy` | These also close the connection |

After `unconfirmed` or no reply, send the same line again. Any other `ERR` means that nothing changed,
except that it may have used the request's number up.

### Recalls

The reply to a report, a `CLOSE`, a revision or a `LIMIT` has a `RECALL` for each acknowledged order
that it ended, lowest first. The only one left out is an order for the reported piece that the
report's sender had acknowledged itself. **The sender has to stop those teams,** since nothing is
pushed to them.

Recalls aren't kept. **If you lose such a reply, have the teams repeat their `ACK`s.** A recalled order
gets `order-ended`, and one that's still open gets `OK`.

### Numbering reports

A report may end with `#` and 1 to 15 digits, worth 1 or more, as in `LOAD AKE1 FWD F1 1200 #7`. For
each signed-in name, the server remembers the highest number that's been used, on any connection and
through any restart. A report whose number isn't higher changes nothing and gets `old-number`, even
if the door has closed since. Numbers may skip.

A report uses its number up whether it's accepted or refused, so a corrected one needs a new number.
Only `bad-arguments`, `bad-name`, `bad-weight` and a failing disk leave a new number free. A refusal
that can't be saved gets `unavailable` or `unconfirmed`, as a change would.

So a repeat of a report that was accepted or refused can't undo another team's work. But **a line that
never reached the server is taken as new whenever it comes,** unless a higher number has been used.

A handheld that numbers its reports **needs a name of its own, and should wait for each reply** before
it sends the next. Then `old-number` with a repeat's own number means that it was counted the first
time, unless it ends with `refused`. Otherwise a higher number could be used first, and shut out a
report that never was counted.

**A report without a number isn't protected.** Sending it again never counts a piece twice, but it's
taken as a new report, so `QUERY` first if another team may have moved or pulled the piece since.

### Revising the plan

All the pieces of a `PLAN` take effect together or not at all, so two can swap places. Revisions are
numbered from 1, and have a line for each piece whose entry changed. A `PLAN` that changes nothing
gets `OK`, but is no revision. `PLAN` and `UNPLAN` may have a `#number` as a report may, and share
the name's highest number with its reports. Without one, a late repeat can undo a later revision.

The reply has the revision's lines, and then its recalls. Next is each open compartment where a named
piece was planned, is now planned or is aboard, in `QUERY`'s order, and last are the orders, as for a
report. Orders follow the revised plan at once.

A closed compartment is always reconciled against the plan as it stood when its door closed. A piece
that it closed without may be planned elsewhere or unplanned, but stays `MISSING` there, so a whole
flight's `QUERY` may list it under several compartments. A piece behind a closed door can't be revised.

A refusal gives the first of these that applies, for the first piece on the line that it applies to:
1. `bad-arguments`, which includes naming a piece twice, `bad-name`, `bad-weight`, a failing disk
   and `old-number`.
2. `not-supervisor`.
3. `unknown-compartment`, `unknown-position` or `not-planned`.
4. `closed`, for the new place, or else for where the piece is.
5. `no-room`, once the whole request is done. Pieces behind a closed door don't count.
6. `too-many-planned`, `too-many-unplanned` and `too-many-revisions`.

### Changing a limit

A `LIMIT` sets a position's limit from then on, and `POSITION` and `OVERLOAD` lines, `no-room` and the
orders go by it at once. After a repair it may be raised again, as far as the plan file's figure.
Sending the limit that's in force gets `OK`. A `#number` works as it does for a `PLAN`. A `LIMIT` is
no revision, and `REVISIONS` doesn't list it.

The reply has its recalls, the compartment's reconciliation and the orders, as for a report.

A limit may be below what the position carries, but not below what's planned for it. That gets
`no-room`, with the planned weight and the limit that was asked for, and **the old limit stays in
force.** `PLAN` those pieces elsewhere or `UNPLAN` them, and then send it again.

Refusals come in a revision's order, as far as `no-room`, and `too-high` is last.

## What's proved

These hold for every plan, and every request from a handheld that has signed in. For a request, they
begin once it has reached the task that holds the flight, and end with that task's reply.

**Requests**
- Every valid request is answered with `OK`, unless the disk is failing, and no other is. That
  includes loading a planned piece, however many unplanned ones are aboard.
- A report, revision, `LIMIT`, `CLOSE` or `ACK` that's answered with `OK` has done what it says, and
  has been written to the log. It changes no other piece, limit or door. No other request changes
  anything but its sender's highest number, though one that got `unconfirmed` may take effect at a
  restart.
- Unless the disk is failing, a numbered request uses its number up, whether it's accepted or refused,
  and only its own sender's. If its number isn't higher than all those that the name has used, it's
  refused as an old number. So in a run, no repeat of it takes effect.
- A report, a `LIMIT`, a whole revision or a refusal is written to the log with its number as one
  record. A restart that reads that record uses the number up again, and knows whether it was refused.
- No request reopens a door, or changes the pieces, positions, weights or limits behind a closed
  one. A `QUERY` of that compartment gets the same lines from then on, whatever is changed elsewhere.
- Only a supervisor's request closes a door, revises the plan or changes a limit, and a user is one
  exactly if their name is in the list of supervisors. Reading that list and finding a token's owner
  are only tested.

**Revisions and limits**
- The plan in force has the plan file's pieces, with the listed revisions applied in order. A revised
  piece keeps its turn, and an added one goes last. No `REVISION` line is ever changed or removed.
- A revision sets every piece that it names and no other, and changes nothing that's aboard. It adds
  a true `REVISION` line for each piece whose entry changed, in the request's order, with the next
  revision number and its sender's name.
- Only a `LIMIT` changes a limit, and no limit is ever above the plan file's. A `LIMIT` changes no
  planned piece and nothing that's aboard, and adds no `REVISION` line.
- A position's limit is never below the weight that's planned for it, not counting pieces behind a
  closed door. What's really there may weigh more.

**`OK` replies,** down to their wording, however long they are
- A report, revision, `LIMIT` or `CLOSE` is answered about each compartment that it touched, and a
  `QUERY` about those that it asked for. Every line is true, and `OK n` is followed by all n of them.
- Whichever request ends another team's acknowledged order, its reply recalls that team. It recalls
  just the acknowledged orders that it ended, apart from the sender's own for the piece that it
  reported. They come first, after a revision's own lines. `REVISIONS` lists every revision, in order.
- A compartment's total is the exact sum of its pieces' weights, and it says `closed` exactly if its
  door is. Each position is listed with its exact load, and each stray is listed.
- Each of the compartment's positions that's over its limit is listed as an overload, and no other
  is. To see the whole flight's overloads, send a plain `QUERY`.
- Each of the compartment's planned pieces is listed exactly once, with its true status. Once the
  door is closed, they're those that were planned as it closed, and one that's aboard in another
  compartment counts as missing.
- The reply lists each open order for a piece that's now in the compartment, and each that the request
  caused. An older order to bring a piece in from elsewhere may be left out. `ORDERS` lists them all.

**Orders,** by the plan and the limits in force
- Each piece that's out of place in an open compartment has exactly one open order. A piece that's
  in place can only be ordered off as `overweight`.
- An order only moves a piece to its planned compartment and position, and only takes it off for a
  reason that's true. `overweight` means that the piece is heavier than planned, and that the pieces
  planned for its position are too heavy together, wherever they are now.
- An open position keeps each of its planned pieces that weighs no more than planned, and then each
  heavier one that still fits, in the plan's order. Only pieces aboard behind open doors count.
- The planned pieces that the orders leave at an open position fit its limit.
- No open order sends a team through a closed door, or to a place where its piece isn't.
- A new order's number is higher than any issued before, and a number never comes to mean another
  job. An order keeps its number and its team while it's needed.
- As a restart reads the log, it rejects any change that would now issue more or fewer orders than
  it first did. That the server then won't start is only tested.

**Starting**
- The server only makes a flight from the plan file if it's given `--new`.

**Where the proofs stop**
- They cover one run of the server, and assume that it starts with the right plan and orders. That a
  restart brings back the same flight, with its doors still closed, its revisions and limits in force
  and its order and report numbers still used, is only tested.
- A connection is proved to pass requests on as they were understood, in the signed-in name, and any
  `OK` that it sends back is that task's own. That it passes each request on exactly once, and never
  sends an `ERR` in place of an `OK`, is only tested.
- They assume that Stet's libraries work, such as its log and its mailbox.

**Only tested**
- Reading the plan, the settings and the requests, and the limits on their sizes.
- That the server only starts if every token has 16 bytes or more, and can sign in.
- Signing in, what an `ERR` says, and telling whether the disk is failing.
- The order in which a reply gives compartments, their lines, orders and recalls.
- That confirmed changes, revisions, limits, closed doors, orders, and the numbers of orders and
  reports survive a crash, a power cut or a failing disk, and that the server won't start on a log
  that has lost some of them, or that began with another plan or under other rules for orders.
- That `--new` leaves a flight alone, that only `--accept-loss` starts one whose `confirmed` is
  missing, damaged or ahead of its log, and that no crash leaves a folder that needs it.
- That every request gets its turn when handhelds act at the same time, and the timeouts.
- That no reply or log line gives a token away.

One test checks every reply in a freighter's loading, replanning and changes of limit against a plain
model, through power cuts. test/load.stet runs the built server at its largest size, with 200 handhelds.

## How it's built

In src/, **talk** handles each connection, and passes its requests to **owner**, the one task that
holds the flight. **journal** puts each change on disk before it takes effect, and **tally**
keeps count of them. The rules never wait: **flight** joins **plan**, **revisions** (the record of
its changes), **stowage** (pieces and doors), **orders** and **numbering** (requests' numbers),
**reloads** decides what to order, and **reconcile** works out the figures. **replies** writes them as
lines. Only claims use **wording** and **reply_rules**, which say what those lines have to be.

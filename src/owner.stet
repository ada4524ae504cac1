// The one task that holds the flight. It takes every handheld's requests in order of arrival, and
// finishes each before it looks at the next.
import tasks
import server/mailbox
import server/wal
import ./cargo { Name }
import ./flight { Change, Flight }
import ./journal { Journal, SaveFailure }
import ./numbering { RequestId }
import ./orders { OrderBook }
import ./protocol { Command, Request }
import ./reconcile { reconcile }
import ./refusal { Refusal }
import ./replies
import ./reply_rules
import ./staff { User }
import ./stowage
import ./wording

const repair_interval = 1s

pub data Call { user: User, request: Request } where request.is_from(user.name)

pub shared port Requests = mailbox.Mailbox<Call, Text>

// Answers requests until it's canceled.
pub fn serve(edit saved: Journal) {
  // Each caller gets the reply to its own request.
  claim before Requests.reply(ticket, reply) {
    last mailbox.receive<Call, Text> returned some((asker, call))
      and asker == ticket
      and last reply_to(_, call) returned reply
  }

  while not tasks.is_canceled() {
    saved.repair()
    timeout = if saved.is_ok() { forever } else { repair_interval }
    (ticket, call) = tasks.limit_waits(timeout, () => mailbox.receive(Requests)) else continue
    Requests.reply(ticket, reply_to(edit saved, call))
  }

  Requests.close()
}

fn reply_to(edit saved: Journal, call: Call) -> Text {
  // The request is answered once. The reply has all of that answer's lines, or is an ERR if it
  // failed.
  claim answer.calls.size == 1
  claim before answer(_, user, request) { user == call.user and request == call.request }
  claim every answer returned lines { result == wording.ok(lines) }
  claim answer never failed or result.starts_with("ERR ")

  replies.ok(answer(edit saved, call.user, call.request)) catch e {
    match e {
      Refusal(refusal) => replies.refused(refusal)
      SaveFailure(failure) => replies.error(failure.name)
    }
  }
}

fn answer(edit saved: Journal, user: User, request: Request) -> List<Text> {
  proved require request.is_from(user.name)

  // **Supervisors.** Nobody else's request closes a door, revises the plan or changes a limit.
  claim user.is_supervisor
    or identical(saved.flight.stowage.closed, old saved.flight.stowage.closed)
  claim (user.is_supervisor and request.command is :change(:revise(_, _)))
    or flight.is_unrevised(old saved.flight, saved.flight)
  claim (user.is_supervisor and request.command is :change(:limit(_, _)))
    or identical(saved.flight.plan.limits, old saved.flight.plan.limits)

  // **Requests.** One that's answered with OK has done just what it says, and has been logged. So
  // has the refusal of one that has a new number. Any other leaves the flight as it was.
  spec given_id = id_in(request, user)
  claim if succeeds and request.command is :change(change) {
    flight.took_effect(change, old saved.flight, saved.flight)
      and numbering.uses_just(given_id, false, old saved.flight.numbers, saved.flight.numbers)
      and Journal.commit(_, change, given_id) returned _
  } else if fails Refusal and given_id is not none and (old saved).flight.numbers.is_new(given_id) {
    flight.took_effect(:refusal, old saved.flight, saved.flight)
      and numbering.uses_just(given_id, true, old saved.flight.numbers, saved.flight.numbers)
      and Journal.commit(_, :refusal, given_id) returned _
  } else {
    identical(saved.flight, old saved.flight)
  }

  // **Repeats.** Only a failing disk comes before an old number as the reason for a refusal.
  spec highest = (old saved).flight.numbers.highest_from(user.name)
  spec was_refused = (old saved).flight.numbers.was_refused(user.name)
  claim if request.number is some(number) and number <= highest {
    fails Refusal.old_number(highest, was_refused) or Journal.is_ok returned false
  }

  // Whatever a numbered request was told, a repeat of it isn't new, unless the disk is failing.
  claim if given_id is not none and saved.flight.numbers.is_new(given_id) {
    Journal.is_ok returned false or wal.BlockingLog.append failed _
  }

  // A request is answered with OK exactly if it's valid, unless the disk is failing.
  claim if succeeds { is_valid(request, user, old saved.flight) }
  claim if is_valid(request, user, old saved.flight) {
    succeeds or Journal.is_ok returned false or wal.BlockingLog.append failed _
  }

  // **Replies.** The lines are a full and true account of the flight as the request left it.
  claim if succeeds {
    is_reply_to(request, user, result, old saved.flight, saved.flight)
  }

  // **Recalls.** Whichever request ends another team's job, its reply names that team.
  claim every number, order in (old saved).flight.orders.open {
    if order.acknowledged_by is some(team)
        and team != user.name
        and not saved.flight.orders.open.has(number) {
      succeeds and wording.has_line(result, wording.recall(number, team))
    }
  }

  // **Final figures.** A query about a closed compartment gets its lines and nothing else, and
  // `closed_lines_are_final` says that those never change.
  claim if succeeds
      and request.command is :query(some(door))
      and saved.flight.stowage.closed.has(door) {
    result == lines_about(saved.flight, door)
  }

  if not saved.is_ok() { fail SaveFailure.unavailable }
  number = request.number else return carry_out(edit saved, user, request.command, none)
  id = RequestId { sender: user.name, number }
  saved.flight.numbers.check_new(id)
  carry_out(edit saved, user, request.command, id) catch Refusal(refusal) {
    // The reply may be lost, and by the time of a repeat its reason may no longer hold.
    saved.commit(:refusal, id)
    fail refusal
  }
}

fn carry_out(edit saved: Journal, user: User, command: Command, id: RequestId?) -> List<Text> {
  match command {
    :change(:close(_) | :revise(_, _) | :limit(_, _)) if not user.is_supervisor =>
      fail Refusal.not_supervisor
    :change(:acknowledge(number, team)) => {
      saved.commit(:acknowledge(number, team))
      [replies.order_line(number, saved.flight.orders.open[number])]
    }
    :change(change) => make_change(edit saved, user, change, id)
    :orders => saved.flight.orders.open.map(replies.order_line)
    :revisions => saved.flight.revisions.lines.map(replies.revision_line)
    :query(compartment) => query(saved.flight, compartment)
  }
}

// Only a revision adds lines to the record of revisions.
fn make_change(edit saved: Journal, user: User, change: Change, id: RequestId?) -> List<Text> {
  touched = saved.flight.touched_by(change)
  known_lines = saved.flight.revisions.lines.size
  orders_before = copy saved.flight.orders
  saved.commit(change, id)
  saved.flight.revisions.lines[known_lines..].map(replies.revision_line)
    + recall_lines(orders_before, saved.flight.orders, change, user.name)
    + show(saved.flight, touched, orders_before.last_number)
}

// A team that reports the piece it was sent for needn't be told to stop.
fn recall_lines(before: OrderBook, after: OrderBook, change: Change, sender: Text) -> List<Text> {
  claim reply_rules.lists_recalls(result, reply_rules.recalled(before, after, change, sender))
  claim every number, order in before.open {
    if order.acknowledged_by is some(team) and team != sender and not after.open.has(number) {
      wording.has_line(result, wording.recall(number, team))
    }
  }

  before.open.filter_map((number, order) => {
    team = try order.acknowledged_by
    is_own_job = team == sender and change.reports(order.reload.piece)
    if after.open.has(number) or is_own_job { none } else { replies.recall_line(number, team) }
  })
}

fn query(flight: Flight, only: Name?) -> List<Text> {
  compartment = only else return show(flight, flight.plan.compartments(), flight.orders.last_number)
  flight.check_compartment(compartment)
  show(flight, [compartment], flight.orders.last_number)
}

// Reconciles the compartments, and lists the open orders for the pieces in them. A change can cause
// an order elsewhere too, so it also lists any that's newer than `last_known_order`.
fn show(flight: Flight, compartments: [Name], last_known_order: Int) -> List<Text> {
  proved require cargo.has_no_repeats(compartments)
  claim reply_rules.reconciles(result, flight, compartments, last_known_order)
  claim if compartments is [door]
      and flight.stowage.closed.has(door)
      and last_known_order == flight.orders.last_number {
    result == lines_about(flight, door)
  }

  figures = lines_about_each(flight, compartments)
  orders = order_lines(flight, compartments, last_known_order)
  proof reply_rules.more_lines_hide_nothing(figures, orders, flight)
  figures + orders
}

fn order_lines(flight: Flight, compartments: [Name], last_known_order: Int) -> List<Text> {
  claim every number, order in flight.orders.open {
    if reply_rules.is_due(number, order, compartments, last_known_order) {
      wording.has_line(result, wording.order_line(number, order))
    }
  }

  claim every line in result {
    any number, order in flight.orders.open {
      reply_rules.is_due(number, order, compartments, last_known_order)
        and line == wording.order_line(number, order)
    }
  }

  claim every piece: Name { result.count(line => wording.gives_status(line, piece)) == 0 }

  var lines = List<Text>()
  for number, order in flight.orders.open {
    if number > last_known_order or compartments.has(order.reload.from.compartment) {
      lines.push(replies.order_line(number, order))
    }
  }

  lines
}

fn lines_about_each(flight: Flight, compartments: [Name]) -> List<Text> {
  proved require cargo.has_no_repeats(compartments)
  claim if compartments is [only] { result == lines_about(flight, only) }
  claim every compartment in compartments { reply_rules.shows_all_of(result, flight, compartment) }
  claim every line in result {
    any compartment in compartments { reply_rules.is_true_of(line, flight, compartment) }
  }

  claim every piece: Name {
    result.count(line => wording.gives_status(line, piece))
      == compartments.count(door => reply_rules.is_planned_for(flight, piece, door))
  }

  var lines = List<Text>()
  for compartment in compartments {
    more = lines_about(flight, compartment)
    proof reply_rules.more_lines_hide_nothing(lines, more, flight)
    lines.append(more)
  }

  lines
}

fn lines_about(flight: Flight, compartment: Name) -> List<Text> {
  claim reply_rules.shows_all_of(result, flight, compartment)
  claim every line in result { reply_rules.is_true_of(line, flight, compartment) }
  claim every piece: Name {
    result.count(line => wording.gives_status(line, piece))
      == Int(reply_rules.is_planned_for(flight, piece, compartment))
  }

  planned = flight.plan_for(compartment)
  replies.compartment_lines(reconcile(flight.plan.limits, planned, flight.stowage, compartment))
}

// No change that a flight allows, not even a revision or a limit, alters a closed compartment's
// lines.
pub proof fn closed_lines_are_final(before: Flight, after: Flight, door: Name) {
  require before.stowage.closed.has(door)
  require stowage.keeps_closed(before.stowage, after.stowage),
    flight.keeps_closed_plans(before, after)
  claim lines_about(after, door) == lines_about(before, door)

  reconcile.closed_figures_are_final(
    before.plan.limits,
    after.plan.limits,
    before.plan_for(door),
    before.stowage,
    after.stowage,
    door,
  )
}

// ## The terms of the claims

spec fn id_in(request: Request, user: User) -> RequestId? {
  RequestId { sender: user.name, number: try request.number }
}

spec fn is_valid(request: Request, user: User, flight: Flight) -> Bool {
  match request.command {
    :change(change) => flight.allows(change)
      and flight.numbers.is_new(id_in(request, user))
      and (user.is_supervisor or change is not :close(_) | :revise(_, _) | :limit(_, _))
    :query(some(compartment)) => any spot, _ in flight.plan.limits {
      spot.compartment == compartment
    }
    :query(none) | :orders | :revisions => true
  }
}

spec fn is_reply_to(
  request: Request,
  user: User,
  lines: [Text],
  before: Flight,
  after: Flight,
) -> Bool {
  last_known_order = before.orders.last_number
  match request.command {
    :change(:acknowledge(number, _)) => after.orders.open.get(number) is some(order)
      and lines.size == 1
      and lines[0] == wording.order_line(number, order)
    :change(change) => tells_of(change, user, lines, before, after)
    :query(some(compartment)) =>
      reply_rules.reconciles(lines, after, [compartment], last_known_order)
    :query(none) =>
      reply_rules.reconciles(lines, after, after.plan.compartments(), last_known_order)
    :orders => lines.size == after.orders.open.size
      and every i, entry in after.orders.open.entry_list() {
        lines[i] == wording.order_line(entry.key, entry.value)
      }
    :revisions => reply_rules.lists_revisions(lines, after.revisions.lines)
  }
}

// A revision's lines come first, if it's one, then the recalls, and then the figures and orders.
spec fn tells_of(change: Change, user: User, lines: [Text], before: Flight, after: Flight) -> Bool {
  if before.revisions.lines.size > after.revisions.lines.size { return false }
  made = after.revisions.lines[before.revisions.lines.size..]
  ended = reply_rules.recalled(before.orders, after.orders, change, user.name)
  figures_at = made.size + ended.size
  figures_at <= lines.size
    and reply_rules.lists_revisions(lines[..made.size], made)
    and reply_rules.lists_recalls(lines[made.size..figures_at], ended)
    and reply_rules.reconciles(
      lines[figures_at..],
      after,
      before.touched_by(change),
      before.orders.last_number,
    )
}

// Decides who may do what, and carries a request out on the flight.
import server/wal
import ./cargo { Name }
import ./flight { Change, Flight }
import ./journal { Journal, SaveFailure }
import ./numbering { RequestId }
import ./protocol { Command, Request }
import ./refusal { Refusal }
import ./replies
import ./reply_rules
import ./staff { User }
import ./wording

// Returns the lines of an OK reply, or fails with the reason for an ERR.
pub fn answer(edit saved: Journal, user: User, request: Request) -> List<Text> {
  proved require request.is_from(user.name)

  // **Supervisors.** Nobody else's request closes a door, revises the plan or changes a limit.
  claim user.is_supervisor
    or identical(saved.flight.stowage.closed, old saved.flight.stowage.closed)
  claim (user.is_supervisor and request.command is :change(:revise(_, _)))
    or flight.is_unrevised(old saved.flight, saved.flight)
  claim (user.is_supervisor and request.command is :change(:limit(_, _)))
    or identical(saved.flight.plan.limits, old saved.flight.plan.limits)

  // **Requests.** One that's answered with OK has done just what it says, and has been logged. So
  // has the refusal of one that has a new number. Any other leaves the flight as it was.
  spec given_id = id_in(request, user)
  claim if succeeds and request.command is :change(change) {
    flight.took_effect(change, old saved.flight, saved.flight)
      and numbering.uses_just(given_id, false, old saved.flight.numbers, saved.flight.numbers)
      and Journal.commit(_, change, given_id) returned _
  } else if fails Refusal and given_id is not none and (old saved).flight.numbers.is_new(given_id) {
    flight.took_effect(:refusal, old saved.flight, saved.flight)
      and numbering.uses_just(given_id, true, old saved.flight.numbers, saved.flight.numbers)
      and Journal.commit(_, :refusal, given_id) returned _
  } else {
    identical(saved.flight, old saved.flight)
  }

  // **Repeats.** Only a failing disk comes before an old number as the reason for a refusal.
  spec highest = (old saved).flight.numbers.highest_from(user.name)
  spec was_refused = (old saved).flight.numbers.was_refused(user.name)
  claim if request.number is some(number) and number <= highest {
    fails Refusal.old_number(highest, was_refused) or Journal.is_ok returned false
  }

  // Whatever a numbered request was told, a repeat of it isn't new, unless the disk is failing.
  claim if given_id is not none and saved.flight.numbers.is_new(given_id) {
    Journal.is_ok returned false or wal.BlockingLog.append failed _
  }

  // A request is answered with OK exactly if it's valid, unless the disk is failing.
  claim if succeeds { is_valid(request, user, old saved.flight) }
  claim if is_valid(request, user, old saved.flight) {
    succeeds or Journal.is_ok returned false or wal.BlockingLog.append failed _
  }

  // **Replies.** The lines are a full and true account of the flight as the request left it.
  claim if succeeds {
    reply_rules.is_reply_to(request, user, result, old saved.flight, saved.flight)
  }

  // **Recalls.** Whichever request ends another team's job, its reply names that team.
  claim every number, order in (old saved).flight.orders.open {
    if order.acknowledged_by is some(team)
        and team != user.name
        and not saved.flight.orders.open.has(number) {
      succeeds and wording.has_line(result, wording.recall(number, team))
    }
  }

  // **Final figures.** A query about a closed compartment gets its lines and nothing else, and
  // `replies.closed_lines_are_final` says that those never change.
  claim if succeeds
      and request.command is :query(some(door))
      and saved.flight.stowage.closed.has(door) {
    result == replies.lines_about(saved.flight, door)
  }

  if not saved.is_ok() { fail SaveFailure.unavailable }
  number = request.number else return carry_out(edit saved, user, request.command, none)
  id = RequestId { sender: user.name, number }
  saved.flight.numbers.check_new(id)
  carry_out(edit saved, user, request.command, id) catch Refusal(refusal) {
    // The reply may be lost, and by the time of a repeat its reason may no longer hold.
    saved.commit(:refusal, id)
    fail refusal
  }
}

fn carry_out(edit saved: Journal, user: User, command: Command, id: RequestId?) -> List<Text> {
  match command {
    :change(:close(_) | :revise(_, _) | :limit(_, _)) if not user.is_supervisor =>
      fail Refusal.not_supervisor
    :change(:acknowledge(number, team)) => {
      saved.commit(:acknowledge(number, team))
      [replies.order_line(number, saved.flight.orders.open[number])]
    }
    :change(change) => make_change(edit saved, user, change, id)
    :orders => saved.flight.orders.open.map(replies.order_line)
    :revisions => saved.flight.revisions.lines.map(replies.revision_line)
    :query(compartment) => query(saved.flight, compartment)
  }
}

// Saves a report, a door-close, a revision or a limit, and returns the reply that tells of it.
fn make_change(edit saved: Journal, user: User, change: Change, id: RequestId?) -> List<Text> {
  before = replies.BeforeChange(saved.flight, change)
  saved.commit(change, id)
  replies.change_lines(before, saved.flight, change, user.name)
}

fn query(flight: Flight, only: Name?) -> List<Text> {
  compartment =
    only else return replies.show(flight, flight.plan.compartments(), flight.orders.last_number)
  flight.check_compartment(compartment)
  replies.show(flight, [compartment], flight.orders.last_number)
}

// ## The terms of the claims

spec fn id_in(request: Request, user: User) -> RequestId? {
  RequestId { sender: user.name, number: try request.number }
}

spec fn is_valid(request: Request, user: User, flight: Flight) -> Bool {
  match request.command {
    :change(change) => flight.allows(change)
      and flight.numbers.is_new(id_in(request, user))
      and (user.is_supervisor or change is not :close(_) | :revise(_, _) | :limit(_, _))
    :query(some(compartment)) => any spot, _ in flight.plan.limits {
      spot.compartment == compartment
    }
    :query(none) | :orders | :revisions => true
  }
}

// The one task that holds the flight. It takes every handheld's requests in order of arrival, and
// finishes each before it looks at the next.
import tasks
import server/mailbox
import server/wal
import ./cargo { Name }
import ./flight { Change, Flight }
import ./journal { Journal, SaveFailure }
import ./protocol { Request }
import ./reconcile { reconcile }
import ./refusal { Refusal }
import ./replies
import ./reply_rules
import ./staff { User }
import ./wording

const repair_interval = 1s

pub data Call { user: User, request: Request }

pub shared port Requests = mailbox.Mailbox<Call, Text>

// Answers requests until it's canceled.
pub fn serve(edit saved: Journal) {
  while not tasks.is_canceled() {
    saved.repair()
    timeout = if saved.is_ok() { forever } else { repair_interval }
    (ticket, call) = tasks.limit_waits(timeout, () => mailbox.receive(Requests)) else continue
    reply = answer(edit saved, call.user, call.request) catch e {
      match e {
        Refusal(refusal) => replies.refused(refusal)
        SaveFailure(failure) => replies.error(failure.name)
      }
    }

    Requests.reply(ticket, reply)
  }

  Requests.close()
}

fn answer(edit saved: Journal, user: User, request: Request) -> Text {
  // **Supervisors.** Nobody else's request closes a door.
  claim user.is_supervisor
    or identical(saved.flight.stowage.closed, old saved.flight.stowage.closed)

  // **Requests.** One that's answered with OK has done just what it says, and has been logged. Any
  // other leaves the flight as it was.
  claim if succeeds and change_in(request, user) is some(change) {
    flight.took_effect(change, old saved.flight, saved.flight)
      and Journal.commit(_, change) returned _
  } else {
    identical(saved.flight, old saved.flight)
  }

  // A request is answered with OK exactly if it's valid, unless the disk is failing.
  claim if succeeds { is_valid(request, user, old saved.flight) }
  claim if is_valid(request, user, old saved.flight) {
    succeeds or Journal.is_ok returned false or wal.BlockingLog.append failed _
  }

  if not saved.is_ok() { fail SaveFailure.unavailable }
  match request {
    :change(:close(_)) if not user.is_supervisor => fail Refusal.not_supervisor
    :change(change) => make_change(edit saved, change)
    :acknowledge(number) => {
      saved.commit(:acknowledge(number, user.name))
      replies.ok([replies.order_line(number, saved.flight.orders.open[number])])
    }
    :orders => replies.ok(saved.flight.orders.open.map(replies.order_line))
    :query(compartment) => query(saved.flight, compartment)
  }
}

fn make_change(edit saved: Journal, change: Change) -> Text {
  touched = saved.flight.touched_by(change)
  last_known_order = saved.flight.orders.last_number
  saved.commit(change)
  show(saved.flight, touched, last_known_order)
}

fn query(flight: Flight, only: Name?) -> Text {
  compartment = only else return show(flight, flight.plan.compartments(), flight.orders.last_number)
  flight.check_compartment(compartment)
  show(flight, [compartment], flight.orders.last_number)
}

// Reconciles the compartments, and lists the open orders for the pieces in them. A change can cause
// an order elsewhere too, so it also lists any that's newer than `last_known_order`.
fn show(flight: Flight, compartments: [Name], last_known_order: Int) -> Text {
  var lines = compartments.flat_map(compartment => lines_about(flight, compartment))

  for number, order in flight.orders.open {
    if number > last_known_order or compartments.has(order.reload.from.compartment) {
      lines.push(replies.order_line(number, order))
    }
  }

  replies.ok(lines)
}

fn lines_about(flight: Flight, compartment: Name) -> List<Text> {
  claim reply_rules.shows_all_of(result, flight, compartment)
  claim every line in result { reply_rules.is_true_of(line, flight, compartment) }
  claim every piece, planned in flight.plan.pieces {
    result.count(line => wording.gives_status(line, piece))
      == Int(planned.spot.compartment == compartment)
  }

  replies.compartment_lines(reconcile(flight.plan, flight.stowage, compartment))
}

// ## The terms of the claims

spec fn change_in(request: Request, user: User) -> Change? {
  match request {
    :change(change) => change
    :acknowledge(number) => :acknowledge(number, user.name)
    :orders | :query(_) => none
  }
}

spec fn is_valid(request: Request, user: User, flight: Flight) -> Bool {
  match request {
    :change(change) => flight.allows(change) and (user.is_supervisor or change is not :close(_))
    :acknowledge(number) => flight.allows(:acknowledge(number, user.name))
    :query(some(compartment)) => any spot, _ in flight.plan.limits {
      spot.compartment == compartment
    }
    :query(none) | :orders => true
  }
}

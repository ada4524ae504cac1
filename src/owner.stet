// The one task that holds the flight. It takes every handheld's requests in order of arrival, and
// finishes each before it looks at the next.
import server/mailbox
import ./cargo { Name }
import ./flight { Change, Flight }
import ./protocol { Request }
import ./reconcile { reconcile }
import ./refusal { Refusal }
import ./replies
import ./staff { User }

pub data Call { user: User, request: Request }

pub shared port Requests = mailbox.Mailbox<Call, Text>

type Owner { flight: Flight }

// Answers requests until it's canceled.
pub fn serve(take first: Flight) {
  var owner = Owner { flight: first }
  mailbox.serve(Requests, call => owner.answer(call.user, call.request) catch e {
    replies.refused(e)
  })
}

fn Owner.answer(edit self, user: User, request: Request) -> Text {
  // **Supervisors.** Nobody else's request closes a door.
  claim user.is_supervisor or identical(@flight.stowage.closed, old @flight.stowage.closed)

  match request {
    :change(:close(_)) if not user.is_supervisor => fail Refusal.not_supervisor
    :change(change) => @make_change(change)
    :acknowledge(number) => {
      @flight.apply(:acknowledge(number, user.name))
      replies.ok([replies.order_line(number, @flight.orders.open[number])])
    }
    :orders => replies.ok(@flight.orders.open.map(replies.order_line))
    :query(none) => show(@flight, @flight.plan.compartments(), @flight.orders.last_number)
    :query(some(compartment)) => {
      @flight.check_compartment(compartment)
      show(@flight, [compartment], @flight.orders.last_number)
    }
  }
}

fn Owner.make_change(edit self, change: Change) -> Text {
  touched = @flight.touched_by(change)
  last_known_order = @flight.orders.last_number
  @flight.apply(change)
  show(@flight, touched, last_known_order)
}

// Reconciles the compartments, and lists the open orders for the pieces in them. A change can cause
// an order elsewhere too, so it also lists any that's newer than `last_known_order`.
fn show(flight: Flight, compartments: [Name], last_known_order: Int) -> Text {
  var lines = compartments.flat_map(compartment => {
    replies.compartment_lines(reconcile(flight.plan, flight.stowage, compartment))
  })

  for number, order in flight.orders.open {
    if number > last_known_order or compartments.has(order.reload.from.compartment) {
      lines.push(replies.order_line(number, order))
    }
  }

  replies.ok(lines)
}

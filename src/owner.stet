// The one task that holds the flight. It takes every handheld's requests in order of arrival, and
// finishes each before it looks at the next.
import server/mailbox
import ./cargo { Name }
import ./flight { Change, Flight }
import ./protocol { Request }
import ./reconcile { reconcile }
import ./replies

pub shared port Requests = mailbox.Mailbox<Request, Text>

type Owner { flight: Flight }

// Answers requests until it's canceled.
pub fn serve(take first: Flight) {
  var owner = Owner { flight: first }
  mailbox.serve(Requests, request => owner.answer(request) catch e { replies.refused(e) })
}

fn Owner.answer(edit self, request: Request) -> Text {
  match request {
    :change(change) => @make_change(change)
    :query(none) => @show(@flight.plan.compartments())
    :query(some(compartment)) => {
      @flight.check_compartment(compartment)
      @show([compartment])
    }
  }
}

fn Owner.make_change(edit self, change: Change) -> Text {
  touched = @flight.touched_by(change)
  @flight.apply(change)
  @show(touched)
}

fn Owner.show(self, compartments: [Name]) -> Text {
  replies.ok(compartments.flat_map(compartment => {
    replies.compartment_lines(reconcile(@flight.plan, @flight.stowage, compartment))
  }))
}

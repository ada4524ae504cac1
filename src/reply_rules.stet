// The spec's rules as a handheld sees them, in the lines of a reply. Only claims use this module.
import ./cargo { Name, Placement }
import ./flight { Change, Flight }
import ./orders { Order, OrderBook }
import ./protocol { Request }
import ./reconcile { Status, is_stray, kg_at, kg_in }
import ./revisions { RevisionLine }
import ./staff { User }
import ./wording { has_line }

// The lines are the right reply to a request that took the flight from `before` to `after`.
pub spec fn is_reply_to(
  request: Request,
  user: User,
  lines: [Text],
  before: Flight,
  after: Flight,
) -> Bool {
  last_known_order = before.orders.last_number
  match request.command {
    :change(:acknowledge(number, _)) => after.orders.open.get(number) is some(order)
      and lines.size == 1
      and lines[0] == wording.order_line(number, order)
    :change(change) => tells_of(change, user, lines, before, after)
    :query(some(compartment)) => reconciles(lines, after, [compartment], last_known_order)
    :query(none) => reconciles(lines, after, after.plan.compartments(), last_known_order)
    :orders => lines.size == after.orders.open.size
      and every i, entry in after.orders.open.entry_list() {
        lines[i] == wording.order_line(entry.key, entry.value)
      }
    :revisions => lists_revisions(lines, after.revisions.lines)
  }
}

// A revision's lines come first, if it's one, then the recalls, and then the figures and orders.
spec fn tells_of(change: Change, user: User, lines: [Text], before: Flight, after: Flight) -> Bool {
  if before.revisions.lines.size > after.revisions.lines.size { return false }
  made = after.revisions.lines[before.revisions.lines.size..]
  ended = recalled(before.orders, after.orders, change, user.name)
  figures_at = made.size + ended.size
  figures_at <= lines.size
    and lists_revisions(lines[..made.size], made)
    and lists_recalls(lines[made.size..figures_at], ended)
    and reconciles(lines[figures_at..], after, before.touched_by(change), before.orders.last_number)
}

// The lines are a full and true account of these compartments, with the orders for the pieces in
// them and any that's newer than `last_known_order`.
pub spec fn reconciles(
  lines: [Text],
  flight: Flight,
  compartments: [Name],
  last_known_order: Int,
) -> Bool {
  every compartment in compartments { shows_all_of(lines, flight, compartment) }
    and every piece: Name {
      lines.count(line => wording.gives_status(line, piece))
        == compartments.count(compartment => is_planned_for(flight, piece, compartment))
    }
    and every number, order in flight.orders.open {
      if is_due(number, order, compartments, last_known_order) {
        has_line(lines, wording.order_line(number, order))
      }
    }
    and every line in lines {
      any compartment in compartments { is_true_of(line, flight, compartment) }
        or any number, order in flight.orders.open {
          is_due(number, order, compartments, last_known_order)
            and line == wording.order_line(number, order)
        }
    }
}

// This may be so of several compartments, if all but one of them closed without the piece.
pub spec fn is_planned_for(flight: Flight, piece: Name, compartment: Name) -> Bool {
  flight.plan_for(compartment).get(piece)?.spot.compartment == compartment
}

pub spec fn is_due(number: Int, order: Order, compartments: [Name], last_known_order: Int) -> Bool {
  number > last_known_order or compartments.has(order.reload.from.compartment)
}

// The lines give the compartment's total, and leave out no position, overload or piece.
pub spec fn shows_all_of(lines: [Text], flight: Flight, compartment: Name) -> Bool {
  aboard = flight.stowage.pieces
  has_line(lines, heading(flight, compartment))
    and every spot, limit in flight.plan.limits {
      kg = kg_at(aboard, spot)
      if spot.compartment == compartment {
        has_line(lines, wording.position(spot, kg, limit))
          and (kg <= limit or has_line(lines, wording.overload(spot, kg, limit)))
      }
    }
    and every piece, planned in flight.plan_for(compartment) {
      if planned.spot.compartment == compartment {
        has_line(lines, status_line(flight, piece, planned))
      }
    }
    and every piece, actual in aboard {
      if is_stray(piece, actual, flight.plan_for(compartment), compartment) {
        has_line(lines, wording.stray(piece, actual))
      }
    }
}

// The line is about the compartment, and what it says is so.
pub spec fn is_true_of(line: [u8], flight: Flight, compartment: Name) -> Bool {
  aboard = flight.stowage.pieces
  line == heading(flight, compartment)
    or any spot, limit in flight.plan.limits {
      kg = kg_at(aboard, spot)
      spot.compartment == compartment
        and (line == wording.position(spot, kg, limit)
          or (line == wording.overload(spot, kg, limit) and kg > limit))
    }
    or any piece, planned in flight.plan_for(compartment) {
      planned.spot.compartment == compartment and line == status_line(flight, piece, planned)
    }
    or any piece, actual in aboard {
      is_stray(piece, actual, flight.plan_for(compartment), compartment)
        and line == wording.stray(piece, actual)
    }
}

pub spec fn heading(flight: Flight, compartment: Name) -> [u8] {
  wording.heading(
    compartment,
    flight.stowage.closed.has(compartment),
    kg_in(flight.stowage.pieces, compartment),
    kg_in(flight.plan_for(compartment), compartment),
  )
}

pub spec fn status_line(flight: Flight, piece: Name, planned: Placement) -> [u8] {
  wording.planned_piece(piece, planned, true_status(flight, piece, planned))
}

pub spec fn true_status(flight: Flight, piece: Name, planned: Placement) -> Status {
  actual = flight.stowage.pieces.get(piece) else return :missing
  door = planned.spot.compartment
  if flight.stowage.closed.has(door) and actual.spot.compartment != door { return :missing }
  if actual.spot == planned.spot { :in_place(actual) } else { :misplaced(actual) }
}

spec fn lists_revisions(lines: [Text], made: [RevisionLine]) -> Bool {
  lines.size == made.size and every i, line in made { lines[i] == wording.revision_line(line) }
}

// The orders that a team had acknowledged and that are no longer open, apart from the sender's own
// for the piece that it reported.
pub spec fn recalled(
  before: OrderBook,
  after: OrderBook,
  change: Change,
  sender: Text,
) -> [MapEntry<Int, Order>] {
  before.open.entry_list().filter(
    entry => entry.value.acknowledged_by is not none
      and not after.open.has(entry.key)
      and not (entry.value.acknowledged_by == sender
        and is_report_of(change, entry.value.reload.piece))
  )
}

spec fn is_report_of(change: Change, piece: Name) -> Bool {
  change is :load(named, _) | :move(named, _) | :pull(named, _) and named == piece
}

pub spec fn lists_recalls(lines: [Text], ended: [MapEntry<Int, Order>]) -> Bool {
  lines.size == ended.size and every i, entry in ended {
    entry.value.acknowledged_by is some(team) and lines[i] == wording.recall(entry.key, team)
  }
}

pub proof fn more_lines_hide_nothing(first: [Text], second: [Text], flight: Flight) {
  claim every compartment: Name {
    if shows_all_of(first, flight, compartment) or shows_all_of(second, flight, compartment) {
      shows_all_of(first + second, flight, compartment)
    }
  }
}

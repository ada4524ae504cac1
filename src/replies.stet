// Writes the replies, as README.md describes them.
import ./cargo { Name, Placement, Spot }
import ./flight { Change, Flight }
import ./orders { Order, OrderBook }
import ./reconcile { PlannedPiece, PositionLoad, Reconciliation, Stray, reconcile }
import ./refusal { Refusal }
import ./reply_rules
import ./revisions { RevisionLine }
import ./staff { User }
import ./stowage
import ./wording { has_line }

pub fn ok(lines: [Text]) -> Text {
  claim result == wording.ok(lines)

  var reply = "OK {lines.size}\n"
  for line in lines { reply.add("{line}\n") }
  reply
}

pub fn welcome(user: User) -> Text {
  ok(["WELCOME {user.name} {if user.is_supervisor { "supervisor" } else { "team" }}"])
}

pub fn refused(refusal: Refusal) -> Text {
  reason = match refusal {
    :bad_arguments => "bad-arguments"
    :bad_name => "bad-name"
    :bad_weight => "bad-weight"
    :old_number(highest, false) => "old-number {highest}"
    :old_number(highest, true) => "old-number {highest} refused"
    :unknown_compartment(compartment) => "unknown-compartment {compartment}"
    :unknown_position(spot) => "unknown-position {spot_words(spot)}"
    :closed(compartment) => "closed {compartment}"
    :not_supervisor => "not-supervisor"
    :already_aboard(piece, known) => "already-aboard {piece} {placement_words(known)}"
    :not_aboard(piece) => "not-aboard {piece}"
    :elsewhere(piece, known) => "elsewhere {piece} {placement_words(known)}"
    :not_planned(piece) => "not-planned {piece}"
    :no_room(spot, kg, limit) => "no-room {spot_words(spot)} {kg} limit {limit}"
    :too_high(spot, highest) => "too-high {spot_words(spot)} limit {highest}"
    :too_many_planned => "too-many-planned"
    :too_many_unplanned => "too-many-unplanned"
    :too_many_revisions => "too-many-revisions"
    :unknown_order(number) => "unknown-order {number}"
    :order_ended(number) => "order-ended {number}"
    :order_taken(number, team) => "order-taken {number} {team}"
  }

  error(reason)
}

pub fn error(reason: Str) -> Text { "ERR {reason}\n" }

// ## Putting a reply together

// What the reply to a change needs to know of the flight as it was.
pub type BeforeChange { touched: List<Name>, revision_lines: Size, orders: OrderBook }
  claim cargo.has_no_repeats(@touched)

pub fn BeforeChange.new(flight: Flight, change: Change) -> BeforeChange {
  BeforeChange {
    touched: flight.touched_by(change),
    revision_lines: flight.revisions.lines.size,
    orders: flight.orders,
  }
}

// The lines that a change added to the record of revisions, if any, then its recalls, and then the
// compartments that it touched.
pub fn change_lines(
  before: BeforeChange,
  after: Flight,
  change: Change,
  sender: Text,
) -> List<Text> {
  proved require before.revision_lines <= after.revisions.lines.size

  after.revisions.lines[before.revision_lines..].map(revision_line)
    + recall_lines(before.orders, after.orders, change, sender)
    + show(after, before.touched, before.orders.last_number)
}

// A team that reports the piece it was sent for needn't be told to stop.
fn recall_lines(before: OrderBook, after: OrderBook, change: Change, sender: Text) -> List<Text> {
  claim reply_rules.lists_recalls(result, reply_rules.recalled(before, after, change, sender))
  claim every number, order in before.open {
    if order.acknowledged_by is some(team) and team != sender and not after.open.has(number) {
      wording.has_line(result, wording.recall(number, team))
    }
  }

  before.open.filter_map((number, order) => {
    team = try order.acknowledged_by
    is_own_job = team == sender and change.reports(order.reload.piece)
    if after.open.has(number) or is_own_job { none } else { recall_line(number, team) }
  })
}

// Reconciles the compartments, and lists the open orders for the pieces in them. A change can cause
// an order elsewhere too, so it also lists any that's newer than `last_known_order`.
pub fn show(flight: Flight, compartments: [Name], last_known_order: Int) -> List<Text> {
  proved require cargo.has_no_repeats(compartments)
  claim reply_rules.reconciles(result, flight, compartments, last_known_order)
  claim if compartments is [door]
      and flight.stowage.closed.has(door)
      and last_known_order == flight.orders.last_number {
    result == lines_about(flight, door)
  }

  figures = lines_about_each(flight, compartments)
  orders = order_lines(flight, compartments, last_known_order)
  proof reply_rules.more_lines_hide_nothing(figures, orders, flight)
  figures + orders
}

fn order_lines(flight: Flight, compartments: [Name], last_known_order: Int) -> List<Text> {
  claim every number, order in flight.orders.open {
    if reply_rules.is_due(number, order, compartments, last_known_order) {
      wording.has_line(result, wording.order_line(number, order))
    }
  }

  claim every line in result {
    any number, order in flight.orders.open {
      reply_rules.is_due(number, order, compartments, last_known_order)
        and line == wording.order_line(number, order)
    }
  }

  claim every piece: Name { result.count(line => wording.gives_status(line, piece)) == 0 }

  var lines = List<Text>()
  for number, order in flight.orders.open {
    if number > last_known_order or compartments.has(order.reload.from.compartment) {
      lines.push(order_line(number, order))
    }
  }

  lines
}

fn lines_about_each(flight: Flight, compartments: [Name]) -> List<Text> {
  proved require cargo.has_no_repeats(compartments)
  claim if compartments is [only] { result == lines_about(flight, only) }
  claim every compartment in compartments { reply_rules.shows_all_of(result, flight, compartment) }
  claim every line in result {
    any compartment in compartments { reply_rules.is_true_of(line, flight, compartment) }
  }

  claim every piece: Name {
    result.count(line => wording.gives_status(line, piece))
      == compartments.count(door => reply_rules.is_planned_for(flight, piece, door))
  }

  var lines = List<Text>()
  for compartment in compartments {
    more = lines_about(flight, compartment)
    proof reply_rules.more_lines_hide_nothing(lines, more, flight)
    lines.append(more)
  }

  lines
}

pub fn lines_about(flight: Flight, compartment: Name) -> List<Text> {
  claim reply_rules.shows_all_of(result, flight, compartment)
  claim every line in result { reply_rules.is_true_of(line, flight, compartment) }
  claim every piece: Name {
    result.count(line => wording.gives_status(line, piece))
      == Int(reply_rules.is_planned_for(flight, piece, compartment))
  }

  planned = flight.plan_for(compartment)
  compartment_lines(reconcile(flight.plan.limits, planned, flight.stowage, compartment))
}

// No change that a flight allows, not even a revision or a limit, alters a closed compartment's
// lines.
pub proof fn closed_lines_are_final(before: Flight, after: Flight, door: Name) {
  require before.stowage.closed.has(door)
  require stowage.keeps_closed(before.stowage, after.stowage),
    flight.keeps_closed_plans(before, after)
  claim lines_about(after, door) == lines_about(before, door)

  reconcile.closed_figures_are_final(
    before.plan.limits,
    after.plan.limits,
    before.plan_for(door),
    before.stowage,
    after.stowage,
    door,
  )
}

// ## Writing its lines

pub fn compartment_lines(found: Reconciliation) -> List<Text> {
  spec heading =
    wording.heading(found.compartment, found.is_closed, found.total_kg, found.planned_kg)
  claim has_line(result, heading)
  claim every load in found.positions {
    has_line(result, wording.position(load.spot, load.kg, load.limit))
  }

  claim every piece in found.pieces {
    has_line(result, wording.planned_piece(piece.name, piece.planned, piece.status))
  }

  claim every stray in found.strays { has_line(result, wording.stray(stray.name, stray.actual)) }
  claim every load in found.overloads {
    has_line(result, wording.overload(load.spot, load.kg, load.limit))
  }

  claim every name: Name {
    result.count(line => wording.gives_status(line, name))
      == found.pieces.count(piece => piece.name == name)
  }

  claim every line in result {
    line == heading
      or any load in found.positions { line == wording.position(load.spot, load.kg, load.limit) }
      or any piece in found.pieces {
        line == wording.planned_piece(piece.name, piece.planned, piece.status)
      }
      or any stray in found.strays { line == wording.stray(stray.name, stray.actual) }
      or any load in found.overloads { line == wording.overload(load.spot, load.kg, load.limit) }
  }

  before = [heading_line(found)] + found.positions.map(position_line)
  after = found.strays.map(stray_line) + found.overloads.map(overload_line)
  prove every name: Name {
    before.count(line => wording.gives_status(line, name)) == 0
      and after.count(line => wording.gives_status(line, name)) == 0
  }

  before + piece_lines(found.pieces) + after
}

fn piece_lines(pieces: [PlannedPiece]) -> List<Text> {
  claim every name: Name {
    result.count(line => wording.gives_status(line, name))
      == pieces.count(piece => piece.name == name)
  }

  pieces.map(piece_line)
}

fn heading_line(found: Reconciliation) -> Text {
  claim result
    == wording.heading(found.compartment, found.is_closed, found.total_kg, found.planned_kg)

  door = if found.is_closed { "closed" } else { "open" }
  "COMPARTMENT {found.compartment} {door} total {found.total_kg} planned {found.planned_kg}"
}

fn position_line(load: PositionLoad) -> Text {
  claim result == wording.position(load.spot, load.kg, load.limit)

  "POSITION {load_words(load)}"
}

fn overload_line(load: PositionLoad) -> Text {
  claim result == wording.overload(load.spot, load.kg, load.limit)

  "OVERLOAD {load_words(load)}"
}

fn stray_line(stray: Stray) -> Text {
  claim result == wording.stray(stray.name, stray.actual)

  "STRAY {stray.name} {placement_words(stray.actual)}"
}

fn piece_line(piece: PlannedPiece) -> Text {
  claim result == wording.planned_piece(piece.name, piece.planned, piece.status)

  planned = "planned {placement_words(piece.planned)}"
  match piece.status {
    :in_place(actual) => "IN-PLACE {piece.name} {placement_words(actual)} {planned}"
    :misplaced(actual) => "MISPLACED {piece.name} {placement_words(actual)} {planned}"
    :missing => "MISSING {piece.name} {planned}"
  }
}

pub fn order_line(number: Int, order: Order) -> Text {
  claim result == wording.order_line(number, order)

  piece = "{order.reload.piece} {spot_words(order.reload.from)}"
  job = match order.reload.action {
    :move_to(spot) => "MOVE {piece} to {spot_words(spot)}"
    :pull(reason) => "PULL {piece} {reason.word}"
  }

  state = if order.acknowledged_by is some(team) { "acknowledged {team}" } else { "waiting" }
  "ORDER {number} {job} {state}"
}

pub fn revision_line(line: RevisionLine) -> Text {
  claim result == wording.revision_line(line)

  change = "from {entry_words(line.from)} to {entry_words(line.entry.to)}"
  "REVISION {line.number} {line.entry.piece} {change} by {line.supervisor}"
}

fn recall_line(number: Int, team: Str) -> Text {
  claim result == wording.recall(number, team)

  "RECALL {number} {team}"
}

fn entry_words(planned: Placement?) -> Text { placement_words(planned else return "none") }

fn load_words(position: PositionLoad) -> Text {
  "{spot_words(position.spot)} {position.kg} limit {position.limit}"
}

fn spot_words(spot: Spot) -> Text { "{spot.compartment} {spot.position}" }

fn placement_words(placement: Placement) -> Text { "{spot_words(placement.spot)} {placement.kg}" }

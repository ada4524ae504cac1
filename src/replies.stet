// Writes the replies, as README.md describes them.
import ./cargo { Name, Placement, Spot }
import ./orders { Order }
import ./reconcile { PlannedPiece, PositionLoad, Reconciliation, Stray }
import ./refusal { Refusal }
import ./revisions { RevisionLine }
import ./staff { User }
import ./wording { has_line }

pub fn ok(lines: [Text]) -> Text {
  claim result == wording.ok(lines)

  var reply = "OK {lines.size}\n"
  for line in lines { reply.add("{line}\n") }
  reply
}

pub fn welcome(user: User) -> Text {
  ok(["WELCOME {user.name} {if user.is_supervisor { "supervisor" } else { "team" }}"])
}

pub fn refused(refusal: Refusal) -> Text {
  reason = match refusal {
    :bad_arguments => "bad-arguments"
    :bad_name => "bad-name"
    :bad_weight => "bad-weight"
    :old_number(highest, false) => "old-number {highest}"
    :old_number(highest, true) => "old-number {highest} refused"
    :unknown_compartment(compartment) => "unknown-compartment {compartment}"
    :unknown_position(spot) => "unknown-position {spot_words(spot)}"
    :closed(compartment) => "closed {compartment}"
    :not_supervisor => "not-supervisor"
    :already_aboard(piece, known) => "already-aboard {piece} {placement_words(known)}"
    :not_aboard(piece) => "not-aboard {piece}"
    :elsewhere(piece, known) => "elsewhere {piece} {placement_words(known)}"
    :not_planned(piece) => "not-planned {piece}"
    :no_room(spot, kg, limit) => "no-room {spot_words(spot)} {kg} limit {limit}"
    :too_high(spot, highest) => "too-high {spot_words(spot)} limit {highest}"
    :too_many_planned => "too-many-planned"
    :too_many_unplanned => "too-many-unplanned"
    :too_many_revisions => "too-many-revisions"
    :unknown_order(number) => "unknown-order {number}"
    :order_ended(number) => "order-ended {number}"
    :order_taken(number, team) => "order-taken {number} {team}"
  }

  error(reason)
}

pub fn error(reason: Str) -> Text { "ERR {reason}\n" }

pub fn compartment_lines(found: Reconciliation) -> List<Text> {
  spec heading =
    wording.heading(found.compartment, found.is_closed, found.total_kg, found.planned_kg)
  claim has_line(result, heading)
  claim every load in found.positions {
    has_line(result, wording.position(load.spot, load.kg, load.limit))
  }

  claim every piece in found.pieces {
    has_line(result, wording.planned_piece(piece.name, piece.planned, piece.status))
  }

  claim every stray in found.strays { has_line(result, wording.stray(stray.name, stray.actual)) }
  claim every load in found.overloads {
    has_line(result, wording.overload(load.spot, load.kg, load.limit))
  }

  claim every name: Name {
    result.count(line => wording.gives_status(line, name))
      == found.pieces.count(piece => piece.name == name)
  }

  claim every line in result {
    line == heading
      or any load in found.positions { line == wording.position(load.spot, load.kg, load.limit) }
      or any piece in found.pieces {
        line == wording.planned_piece(piece.name, piece.planned, piece.status)
      }
      or any stray in found.strays { line == wording.stray(stray.name, stray.actual) }
      or any load in found.overloads { line == wording.overload(load.spot, load.kg, load.limit) }
  }

  before = [heading_line(found)] + found.positions.map(position_line)
  after = found.strays.map(stray_line) + found.overloads.map(overload_line)
  prove every name: Name {
    before.count(line => wording.gives_status(line, name)) == 0
      and after.count(line => wording.gives_status(line, name)) == 0
  }

  before + piece_lines(found.pieces) + after
}

fn piece_lines(pieces: [PlannedPiece]) -> List<Text> {
  claim every name: Name {
    result.count(line => wording.gives_status(line, name))
      == pieces.count(piece => piece.name == name)
  }

  pieces.map(piece_line)
}

fn heading_line(found: Reconciliation) -> Text {
  claim result
    == wording.heading(found.compartment, found.is_closed, found.total_kg, found.planned_kg)

  door = if found.is_closed { "closed" } else { "open" }
  "COMPARTMENT {found.compartment} {door} total {found.total_kg} planned {found.planned_kg}"
}

fn position_line(load: PositionLoad) -> Text {
  claim result == wording.position(load.spot, load.kg, load.limit)

  "POSITION {load_words(load)}"
}

fn overload_line(load: PositionLoad) -> Text {
  claim result == wording.overload(load.spot, load.kg, load.limit)

  "OVERLOAD {load_words(load)}"
}

fn stray_line(stray: Stray) -> Text {
  claim result == wording.stray(stray.name, stray.actual)

  "STRAY {stray.name} {placement_words(stray.actual)}"
}

fn piece_line(piece: PlannedPiece) -> Text {
  claim result == wording.planned_piece(piece.name, piece.planned, piece.status)

  planned = "planned {placement_words(piece.planned)}"
  match piece.status {
    :in_place(actual) => "IN-PLACE {piece.name} {placement_words(actual)} {planned}"
    :misplaced(actual) => "MISPLACED {piece.name} {placement_words(actual)} {planned}"
    :missing => "MISSING {piece.name} {planned}"
  }
}

pub fn order_line(number: Int, order: Order) -> Text {
  claim result == wording.order_line(number, order)

  piece = "{order.reload.piece} {spot_words(order.reload.from)}"
  job = match order.reload.action {
    :move_to(spot) => "MOVE {piece} to {spot_words(spot)}"
    :pull(reason) => "PULL {piece} {reason.word}"
  }

  state = if order.acknowledged_by is some(team) { "acknowledged {team}" } else { "waiting" }
  "ORDER {number} {job} {state}"
}

pub fn revision_line(line: RevisionLine) -> Text {
  claim result == wording.revision_line(line)

  change = "from {entry_words(line.from)} to {entry_words(line.entry.to)}"
  "REVISION {line.number} {line.entry.piece} {change} by {line.supervisor}"
}

pub fn recall_line(number: Int, team: Str) -> Text {
  claim result == wording.recall(number, team)

  "RECALL {number} {team}"
}

fn entry_words(planned: Placement?) -> Text { placement_words(planned else return "none") }

fn load_words(position: PositionLoad) -> Text {
  "{spot_words(position.spot)} {position.kg} limit {position.limit}"
}

fn spot_words(spot: Spot) -> Text { "{spot.compartment} {spot.position}" }

fn placement_words(placement: Placement) -> Text { "{spot_words(placement.spot)} {placement.kg}" }

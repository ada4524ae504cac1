// Writes the replies, as README.md describes them.
import ./cargo { Placement, Spot }
import ./orders { Order }
import ./reconcile { PlannedPiece, PositionLoad, Reconciliation }
import ./refusal { Refusal }
import ./staff { User }

pub fn ok(lines: [Text]) -> Text {
  var reply = "OK {lines.size}\n"
  for line in lines { reply.add("{line}\n") }
  reply
}

pub fn welcome(user: User) -> Text {
  ok(["WELCOME {user.name} {if user.is_supervisor { "supervisor" } else { "team" }}"])
}

pub fn refused(refusal: Refusal) -> Text {
  reason = match refusal {
    :bad_arguments => "bad-arguments"
    :bad_name => "bad-name"
    :bad_weight => "bad-weight"
    :unknown_compartment(compartment) => "unknown-compartment {compartment}"
    :unknown_position(spot) => "unknown-position {spot_words(spot)}"
    :closed(compartment) => "closed {compartment}"
    :not_supervisor => "not-supervisor"
    :already_aboard(piece, known) => "already-aboard {piece} {placement_words(known)}"
    :not_aboard(piece) => "not-aboard {piece}"
    :elsewhere(piece, known) => "elsewhere {piece} {placement_words(known)}"
    :too_many_unplanned => "too-many-unplanned"
    :unknown_order(number) => "unknown-order {number}"
    :order_ended(number) => "order-ended {number}"
    :order_taken(number, team) => "order-taken {number} {team}"
  }

  error(reason)
}

pub fn error(reason: Str) -> Text { "ERR {reason}\n" }

pub fn compartment_lines(found: Reconciliation) -> List<Text> {
  door = if found.is_closed { "closed" } else { "open" }
  ["COMPARTMENT {found.compartment} {door} total {found.total_kg} planned {found.planned_kg}"]
    + found.positions.map(position => "POSITION {load_words(position)}")
    + found.pieces.map(piece_line)
    + found.strays.map(stray => "STRAY {stray.name} {placement_words(stray.actual)}")
    + found.overloads.map(position => "OVERLOAD {load_words(position)}")
}

fn piece_line(piece: PlannedPiece) -> Text {
  planned = "planned {placement_words(piece.planned)}"
  match piece.status {
    :in_place(actual) => "IN-PLACE {piece.name} {placement_words(actual)} {planned}"
    :misplaced(actual) => "MISPLACED {piece.name} {placement_words(actual)} {planned}"
    :missing => "MISSING {piece.name} {planned}"
  }
}

pub fn order_line(number: Int, order: Order) -> Text {
  piece = "{order.reload.piece} {spot_words(order.reload.from)}"
  job = match order.reload.action {
    :move_to(spot) => "MOVE {piece} to {spot_words(spot)}"
    :pull(reason) => "PULL {piece} {reason.word}"
  }

  state = if order.acknowledged_by is some(team) { "acknowledged {team}" } else { "waiting" }
  "ORDER {number} {job} {state}"
}

fn load_words(position: PositionLoad) -> Text {
  "{spot_words(position.spot)} {position.kg} limit {position.limit}"
}

fn spot_words(spot: Spot) -> Text { "{spot.compartment} {spot.position}" }

fn placement_words(placement: Placement) -> Text { "{spot_words(placement.spot)} {placement.kg}" }

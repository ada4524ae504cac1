// The lines of a reply as README.md gives them, for claims. This is kept apart from `replies`, so
// that one slip can't change both.
import ./cargo { Name, Placement, Spot }
import ./orders { Order }
import ./reconcile { Status }
import ./revisions { RevisionLine }

pub spec fn ok(lines: [Text]) -> [u8] {
  "OK {lines.size}\n" + lines.flat_map(line => "{line}\n".bytes)
}

pub spec fn heading(compartment: Name, is_closed: Bool, total_kg: Int, planned_kg: Int) -> [u8] {
  opaque

  claim every other: Name { not gives_status(result, other) }

  door = if is_closed { "closed" } else { "open" }
  "COMPARTMENT {compartment} {door} total {total_kg} planned {planned_kg}"
}

pub spec fn position(spot: Spot, kg: Int, limit: Int) -> [u8] {
  opaque

  claim every other: Name { not gives_status(result, other) }

  "POSITION {spot.compartment} {spot.position} {kg} limit {limit}"
}

pub spec fn overload(spot: Spot, kg: Int, limit: Int) -> [u8] {
  opaque

  claim every other: Name { not gives_status(result, other) }

  "OVERLOAD {spot.compartment} {spot.position} {kg} limit {limit}"
}

pub spec fn planned_piece(piece: Name, planned: Placement, status: Status) -> [u8] {
  opaque

  claim every other: Name { gives_status(result, other) == (other == piece) } by {
    names_end_at_a_space(piece, other)
  }

  match status {
    :in_place(actual) => "IN-PLACE {piece} " + words(actual) + " planned " + words(planned)
    :misplaced(actual) => "MISPLACED {piece} " + words(actual) + " planned " + words(planned)
    :missing => "MISSING {piece} planned " + words(planned)
  }
}

pub spec fn stray(piece: Name, actual: Placement) -> [u8] {
  opaque

  claim every other: Name { not gives_status(result, other) }

  "STRAY {piece} " + words(actual)
}

pub spec fn order_line(number: Int, order: Order) -> [u8] {
  opaque

  claim every other: Name { not gives_status(result, other) }

  (piece, from) = (order.reload.piece, order.reload.from)
  job = match order.reload.action {
    :move_to(to) =>
      "MOVE {piece} {from.compartment} {from.position} to {to.compartment} {to.position}"
    :pull(:unplanned) => "PULL {piece} {from.compartment} {from.position} unplanned"
    :pull(:overweight) => "PULL {piece} {from.compartment} {from.position} overweight"
    :pull(:door_closed) => "PULL {piece} {from.compartment} {from.position} door-closed"
  }

  "ORDER {number} "
    + job
    + if order.acknowledged_by is some(team) { " acknowledged {team}" } else { " waiting" }
}

pub spec fn revision_line(line: RevisionLine) -> [u8] {
  opaque
  "REVISION {line.number} {line.entry.piece} from "
    + words_or_none(line.from)
    + " to "
    + words_or_none(line.entry.to)
    + " by {line.supervisor}"
}

pub spec fn recall(number: Int, team: Str) -> [u8] {
  opaque
  "RECALL {number} {team}"
}

spec fn words_or_none(planned: Placement?) -> [u8] {
  if planned is some(placement) { words(placement) } else { "none" }
}

spec fn words(placement: Placement) -> [u8] {
  "{placement.spot.compartment} {placement.spot.position} {placement.kg}"
}

pub spec fn has_line(lines: [Text], wanted: [u8]) -> Bool {
  any line in lines { line == wanted }
}

// Whether a line lists this piece as in place, misplaced or missing.
pub spec fn gives_status(line: [u8], piece: Name) -> Bool {
  opaque
  line.starts_with("IN-PLACE {piece} ")
    or line.starts_with("MISPLACED {piece} ")
    or line.starts_with("MISSING {piece} ")
}

// A name has no space in it, so a line about one piece can't be taken for a line about another.
proof fn names_end_at_a_space(piece: Name, other: Name) {
  claim piece == other
    or any i in 0..=min(piece.size, other.size) { "{piece} "[i] != "{other} "[i] }
}

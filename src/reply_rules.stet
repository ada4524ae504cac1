// The spec's rules as a handheld sees them, in the lines of a reply. Only claims use this module.
import ./cargo { Name, Placement }
import ./flight { Flight }
import ./reconcile { Status, is_stray, kg_at, kg_in }
import ./wording { has_line }

// The lines give the compartment's total, and leave out no position, overload or piece.
pub spec fn shows_all_of(lines: [Text], flight: Flight, compartment: Name) -> Bool {
  aboard = flight.stowage.pieces
  has_line(lines, heading(flight, compartment))
    and every spot, limit in flight.plan.limits {
      kg = kg_at(aboard, spot)
      if spot.compartment == compartment {
        has_line(lines, wording.position(spot, kg, limit))
          and (kg <= limit or has_line(lines, wording.overload(spot, kg, limit)))
      }
    }
    and every piece, planned in flight.plan.pieces {
      if planned.spot.compartment == compartment {
        has_line(lines, status_line(flight, piece, planned))
      }
    }
    and every piece, actual in aboard {
      if is_stray(piece, actual, flight.plan, compartment) {
        has_line(lines, wording.stray(piece, actual))
      }
    }
}

// The line is about the compartment, and what it says is so.
pub spec fn is_true_of(line: [u8], flight: Flight, compartment: Name) -> Bool {
  aboard = flight.stowage.pieces
  line == heading(flight, compartment)
    or any spot, limit in flight.plan.limits {
      kg = kg_at(aboard, spot)
      spot.compartment == compartment
        and (line == wording.position(spot, kg, limit)
          or (line == wording.overload(spot, kg, limit) and kg > limit))
    }
    or any piece, planned in flight.plan.pieces {
      planned.spot.compartment == compartment and line == status_line(flight, piece, planned)
    }
    or any piece, actual in aboard {
      is_stray(piece, actual, flight.plan, compartment) and line == wording.stray(piece, actual)
    }
}

pub spec fn heading(flight: Flight, compartment: Name) -> [u8] {
  wording.heading(
    compartment,
    flight.stowage.closed.has(compartment),
    kg_in(flight.stowage.pieces, compartment),
    kg_in(flight.plan.pieces, compartment),
  )
}

pub spec fn status_line(flight: Flight, piece: Name, planned: Placement) -> [u8] {
  wording.planned_piece(piece, planned, true_status(flight, piece, planned))
}

pub spec fn true_status(flight: Flight, piece: Name, planned: Placement) -> Status {
  actual = flight.stowage.pieces.get(piece) else return :missing
  door = planned.spot.compartment
  if flight.stowage.closed.has(door) and actual.spot.compartment != door { return :missing }
  if actual.spot == planned.spot { :in_place(actual) } else { :misplaced(actual) }
}

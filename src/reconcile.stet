// Sets what's in a compartment beside what the plan says should be there.
import ./cargo { Kg, Name, Pieces, Placement, Spot }
import ./plan { limits_in }
import ./stowage { Stowage }

type Limits = Map<Spot, Kg>

pub type Status = in_place(Placement) | misplaced(Placement) | missing

pub data PlannedPiece { name: Name, planned: Placement, status: Status }

// A piece that's in the compartment, but is planned for another one or for none.
pub data Stray { name: Name, actual: Placement }

pub data PositionLoad { spot: Spot, kg: Int, limit: Kg }

pub data Reconciliation {
  compartment: Name,
  is_closed: Bool,
  total_kg: Int,
  planned_kg: Int,
  positions: List<PositionLoad>,
  pieces: List<PlannedPiece>,
  strays: List<Stray>,
  overloads: List<PositionLoad>,
}

// `plan` has the planned pieces, and may include other compartments'.
pub fn reconcile(
  limits: Limits,
  plan: Pieces,
  stowage: Stowage,
  compartment: Name,
) -> Reconciliation {
  // **Doors.** It says that it's closed exactly if the compartment's door is.
  claim result.compartment == compartment and result.is_closed == stowage.closed.has(compartment)

  // **Totals.** The total is the exact sum of the weights of the pieces in the compartment.
  claim result.total_kg == kg_in(stowage.pieces, compartment)
  claim result.planned_kg == kg_in(plan, compartment)

  // **Positions.** Each is listed exactly once, with its limit and its exact load, and no other is.
  claim every spot, _ in limits {
    if spot.compartment == compartment {
      result.positions.count(position => position.spot == spot) == 1
    }
  }

  claim every position in result.positions {
    position.spot.compartment == compartment
      and limits.get(position.spot) == position.limit
      and position.kg == kg_at(stowage.pieces, position.spot)
  }

  // **Overloads.** Every position over its limit is listed, with its exact load, and no other is.
  claim every spot, limit in limits {
    if spot.compartment == compartment and kg_at(stowage.pieces, spot) > limit {
      any overload in result.overloads { overload.spot == spot }
    }
  }

  claim every overload in result.overloads {
    overload.spot.compartment == compartment
      and limits.get(overload.spot) == overload.limit
      and overload.kg == kg_at(stowage.pieces, overload.spot)
      and overload.kg > overload.limit
  }

  // **Planned pieces.** Each is listed exactly once, with its true status, and no other piece is.
  claim every name, planned in plan {
    if planned.spot.compartment == compartment {
      result.pieces.count(piece => piece.name == name) == 1
    }
  }

  claim every piece in result.pieces {
    plan.get(piece.name) == piece.planned
      and piece.planned.spot.compartment == compartment
      and has_true_status(piece, stowage)
  }

  // **Strays.** Each other piece in the compartment is listed exactly once, and nothing else is.
  claim every name, actual in stowage.pieces {
    if is_stray(name, actual, plan, compartment) {
      result.strays.count(stray => stray.name == name) == 1
    }
  }

  claim every stray in result.strays {
    stowage.pieces.get(stray.name) == stray.actual
      and is_stray(stray.name, stray.actual, plan, compartment)
  }

  // Once a door is closed, what happens outside it mustn't change the answer. So a piece that it
  // closed without is missing, even if it's aboard elsewhere.
  if stowage.closed.has(compartment) {
    prove every spot: Spot {
      if spot.compartment == compartment {
        kg_at(stowage.contents(compartment), spot) == kg_at(stowage.pieces, spot)
      }
    }

    compare(limits, plan, stowage.contents(compartment), compartment, is_closed: true)
  } else {
    compare(limits, plan, stowage.pieces, compartment, is_closed: false)
  }
}

// **Final figures.** No change that the doors allow alters a closed compartment's reconciliation,
// and nor does a change to another compartment's limits.
pub proof fn closed_figures_are_final(
  limits: Limits,
  later_limits: Limits,
  plan: Pieces,
  before: Stowage,
  after: Stowage,
  door: Name,
) {
  require before.closed.has(door), stowage.keeps_closed(before, after)
  require identical(limits_in(later_limits, door), limits_in(limits, door))
  claim identical(reconcile(later_limits, plan, after, door), reconcile(limits, plan, before, door))

  maps_go_by_entries()
}

fn compare(
  limits: Limits,
  plan: Pieces,
  aboard: Pieces,
  compartment: Name,
  is_closed: Bool,
) -> Reconciliation {
  claim result.total_kg == kg_in(aboard, compartment)
  claim result.planned_kg == kg_in(plan, compartment)
  claim every overload in result.overloads { overload.kg == kg_at(aboard, overload.spot) }
  claim every name, planned in plan {
    if planned.spot.compartment == compartment {
      result.pieces.count(piece => piece.name == name) == 1
    }
  }

  claim every spot, limit in limits {
    if spot.compartment == compartment and kg_at(aboard, spot) > limit {
      any overload in result.overloads { overload.spot == spot }
    }
  }

  claim every name, actual in aboard {
    if is_stray(name, actual, plan, compartment) {
      result.strays.count(stray => stray.name == name) == 1
    }
  }

  claim every stray in result.strays {
    aboard.get(stray.name) == stray.actual and is_stray(stray.name, stray.actual, plan, compartment)
  }

  contents = cargo.pieces_in(aboard, compartment)
  planned = cargo.pieces_in(plan, compartment)
  positions = position_loads(limits, aboard, compartment)
  Reconciliation {
    compartment,
    is_closed,
    total_kg: contents.values().sum(piece => piece.kg),
    planned_kg: planned.values().sum(piece => piece.kg),
    positions,
    pieces: with_statuses(planned, aboard),
    strays: strays_among(contents, planned),
    overloads: positions.filter(position => position.kg > position.limit),
  }
}

fn with_statuses(planned: Pieces, aboard: Pieces) -> List<PlannedPiece> {
  claim every name, _ in planned { result.count(piece => piece.name == name) == 1 }

  planned.map((name, placement) => {
    PlannedPiece { name, planned: placement, status: status_of(name, placement.spot, aboard) }
  })
}

fn status_of(piece: Name, planned: Spot, aboard: Pieces) -> Status {
  actual = aboard.get(piece) else return :missing
  if actual.spot == planned { :in_place(actual) } else { :misplaced(actual) }
}

fn strays_among(contents: Pieces, planned: Pieces) -> List<Stray> {
  claim every name, _ in contents {
    planned.has(name) or result.count(stray => stray.name == name) == 1
  }

  claim every stray in result {
    contents.get(stray.name) == stray.actual and not planned.has(stray.name)
  }

  strays = contents.filter((name, _) => not planned.has(name))
  strays.map((name, actual) => Stray { name, actual })
}

fn position_loads(limits: Limits, aboard: Pieces, compartment: Name) -> List<PositionLoad> {
  claim every spot, _ in limits {
    if spot.compartment == compartment { result.count(position => position.spot == spot) == 1 }
  }

  claim every position in result {
    position.spot.compartment == compartment
      and limits.get(position.spot) == position.limit
      and position.kg == kg_at(aboard, position.spot)
  }

  loads = loads_by_spot(aboard)
  here = limits.filter((spot, _) => spot.compartment == compartment)
  here.map((spot, limit) => PositionLoad { spot, kg: loads.get(spot) else 0, limit })
}

// An empty position has no entry.
fn loads_by_spot(pieces: Pieces) -> Map<Spot, Int> {
  claim every spot: Spot { (result.get(spot) else 0) == kg_at(pieces, spot) }

  placements = pieces.values()
  var loads = Map<Spot, Int>()
  for done, placement in placements {
    invariant every spot: Spot {
      (loads.get(spot) else 0)
        == placements[..done].sum(piece => if piece.spot == spot { piece.kg } else { 0 })
    }

    loads.get_or_insert(placement.spot, 0) += placement.kg
  }

  loads
}

// ## The terms of the claims

pub spec fn kg_in(pieces: Pieces, compartment: Name) -> Int {
  pieces.values().sum(piece => if piece.spot.compartment == compartment { piece.kg } else { 0 })
}

pub spec fn kg_at(pieces: Pieces, spot: Spot) -> Int {
  pieces.values().sum(piece => if piece.spot == spot { piece.kg } else { 0 })
}

pub spec fn is_stray(name: Name, actual: Placement, plan: Pieces, compartment: Name) -> Bool {
  actual.spot.compartment == compartment and plan.get(name)?.spot.compartment != compartment
}

spec fn has_true_status(piece: PlannedPiece, stowage: Stowage) -> Bool {
  door = piece.planned.spot.compartment
  is_shut_out =
    stowage.closed.has(door) and stowage.pieces.get(piece.name)?.spot.compartment != door
  match piece.status {
    :in_place(actual) =>
      stowage.pieces.get(piece.name) == actual and actual.spot == piece.planned.spot
    :misplaced(actual) => stowage.pieces.get(piece.name) == actual
      and actual.spot != piece.planned.spot
      and not is_shut_out
    :missing => not stowage.pieces.has(piece.name) or is_shut_out
  }
}

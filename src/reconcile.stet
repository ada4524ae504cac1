// Sets what's in a compartment beside what the plan says should be there.
import ./cargo { Kg, Name, Placement, Spot }
import ./plan { Plan }
import ./stowage { Stowage }

pub type Status = in_place(Placement) | misplaced(Placement) | missing

pub data PlannedPiece { name: Name, planned: Placement, status: Status }

// A piece that's in the compartment, but is planned for another one or for none.
pub data Stray { name: Name, actual: Placement }

pub data PositionLoad { spot: Spot, kg: Int, limit: Kg }

pub data Reconciliation {
  compartment: Name,
  total_kg: Int,
  planned_kg: Int,
  positions: List<PositionLoad>,
  pieces: List<PlannedPiece>,
  strays: List<Stray>,
  overloads: List<PositionLoad>,
}

pub fn reconcile(plan: Plan, stowage: Stowage, compartment: Name) -> Reconciliation {
  // **Totals.** The total is the exact sum of the weights of the pieces in the compartment.
  claim result.total_kg == kg_in(stowage.pieces, compartment)
  claim result.planned_kg == kg_in(plan.pieces, compartment)

  // **Overloads.** Every position over its limit is listed, with its exact load, and no other is.
  claim every spot, limit in plan.limits {
    if spot.compartment == compartment and kg_at(stowage.pieces, spot) > limit {
      any overload in result.overloads { overload.spot == spot }
    }
  }

  claim every overload in result.overloads {
    overload.spot.compartment == compartment
      and plan.limits.get(overload.spot) == overload.limit
      and overload.kg == kg_at(stowage.pieces, overload.spot)
      and overload.kg > overload.limit
  }

  // **Planned pieces.** Each is listed exactly once, with its true status, and no other piece is.
  claim every name, planned in plan.pieces {
    if planned.spot.compartment == compartment {
      result.pieces.count(piece => piece.name == name) == 1
    }
  }

  claim every piece in result.pieces {
    plan.pieces.get(piece.name) == piece.planned
      and piece.planned.spot.compartment == compartment
      and has_true_status(piece, stowage)
  }

  contents = stowage.contents(compartment)
  positions = position_loads(plan, stowage, compartment)
  Reconciliation {
    compartment,
    total_kg: contents.values().sum(actual => actual.kg),
    planned_kg: plan.pieces_for(compartment).values().sum(planned => planned.kg),
    positions,
    pieces: planned_pieces(plan, stowage, compartment),
    strays: strays(plan, contents, compartment),
    overloads: positions.filter(position => position.kg > position.limit),
  }
}

fn position_loads(plan: Plan, stowage: Stowage, compartment: Name) -> List<PositionLoad> {
  loads = loads_by_spot(stowage.pieces)
  limits = plan.limits.filter((spot, _) => spot.compartment == compartment)
  limits.map((spot, limit) => PositionLoad { spot, kg: loads.get(spot) else 0, limit })
}

// An empty position has no entry.
fn loads_by_spot(pieces: Map<Name, Placement>) -> Map<Spot, Int> {
  claim every spot: Spot { (result.get(spot) else 0) == kg_at(pieces, spot) }

  placements = pieces.values()
  var loads = Map<Spot, Int>()
  for done, placement in placements {
    invariant every spot: Spot {
      (loads.get(spot) else 0)
        == placements[..done].sum(piece => if piece.spot == spot { piece.kg } else { 0 })
    }

    loads.get_or_insert(placement.spot, 0) += placement.kg
  }

  loads
}

fn planned_pieces(plan: Plan, stowage: Stowage, compartment: Name) -> List<PlannedPiece> {
  plan.pieces_for(compartment).map((name, planned) => {
    PlannedPiece { name, planned, status: status_of(name, planned.spot, stowage) }
  })
}

fn status_of(piece: Name, planned: Spot, stowage: Stowage) -> Status {
  actual = stowage.pieces.get(piece) else return :missing
  if actual.spot == planned { :in_place(actual) } else { :misplaced(actual) }
}

fn strays(plan: Plan, contents: Map<Name, Placement>, compartment: Name) -> List<Stray> {
  contents
    .filter((name, _) => plan.pieces.get(name)?.spot.compartment != compartment)
    .map((name, actual) => Stray { name, actual })
}

// ## The terms of the claims

spec fn kg_in(pieces: Map<Name, Placement>, compartment: Name) -> Int {
  pieces.values().sum(piece => if piece.spot.compartment == compartment { piece.kg } else { 0 })
}

spec fn kg_at(pieces: Map<Name, Placement>, spot: Spot) -> Int {
  pieces.values().sum(piece => if piece.spot == spot { piece.kg } else { 0 })
}

spec fn has_true_status(piece: PlannedPiece, stowage: Stowage) -> Bool {
  match piece.status {
    :in_place(actual) =>
      stowage.pieces.get(piece.name) == actual and actual.spot == piece.planned.spot
    :misplaced(actual) =>
      stowage.pieces.get(piece.name) == actual and actual.spot != piece.planned.spot
    :missing => not stowage.pieces.has(piece.name)
  }
}

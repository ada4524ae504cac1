// Decides which pieces can't stay where they are, and what should be done with each.
import ./cargo { Name, Spot }
import ./plan { Plan }
import ./stowage { Stowage }

pub table PullReason | word: Str {
  unplanned          | "unplanned"    // It isn't in the plan.
  overweight         | "overweight"   // It would take its planned position over the limit.
  door_closed        | "door-closed"  // Its planned compartment has closed without it.
}

pub type Action = move_to(Spot) | pull(PullReason)

pub data Reload { piece: Name, from: Spot, action: Action }

// Once all of these are done, every piece in an open compartment is at its planned position, and
// none of those positions is over its limit.
pub fn needed(plan: Plan, stowage: Stowage) -> List<Reload> {
  claim every reload in result { can_be_done(reload, stowage) }

  var reloads = List<Reload>(), kept_kg = Map<Spot, Int>()

  // Going by the plan's order, and not by where pieces are now, means that doing one reload never
  // changes the others.
  for piece, planned in plan.pieces {
    actual = stowage.pieces.get(piece) else continue
    from = actual.spot
    if stowage.closed.has(from.compartment) { continue }

    kg_if_kept = (kept_kg.get(planned.spot) else 0) + actual.kg
    if stowage.closed.has(planned.spot.compartment) {
      reloads.push(Reload { piece, from, action: :pull(:door_closed) })
    } else if kg_if_kept > plan.limits[planned.spot] {
      reloads.push(Reload { piece, from, action: :pull(:overweight) })
    } else {
      kept_kg[planned.spot] = kg_if_kept
      if from != planned.spot {
        reloads.push(Reload { piece, from, action: :move_to(planned.spot) })
      }
    }
  }

  for piece, actual in stowage.pieces {
    if plan.pieces.has(piece) or stowage.closed.has(actual.spot.compartment) { continue }
    reloads.push(Reload { piece, from: actual.spot, action: :pull(:unplanned) })
  }

  reloads
}

// The piece is where the team is sent to find it, and no closed door is in the way.
pub spec fn can_be_done(reload: Reload, stowage: Stowage) -> Bool {
  stowage.pieces.get(reload.piece)?.spot == reload.from
    and not stowage.closed.has(reload.from.compartment)
    and not (reload.action is :move_to(to) and stowage.closed.has(to.compartment))
}

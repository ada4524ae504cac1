// Decides which pieces can't stay where they are, and what should be done with each.
part proofs/reloads

import ./cargo { Name, Placement, Spot }
import ./plan { Plan }
import ./stowage { Stowage }

pub table PullReason | word: Str {
  unplanned          | "unplanned"    // It isn't in the plan.
  overweight         | "overweight"   // It would take its planned position over the limit.
  door_closed        | "door-closed"  // Its planned compartment has closed without it.
}

pub type Action = move_to(Spot) | pull(PullReason)

pub data Reload { piece: Name, from: Spot, action: Action }

// Once all of these are done, every piece in an open compartment is at its planned position, and
// none of those positions is over its limit.
pub fn needed(plan: Plan, stowage: Stowage) -> List<Reload> {
  claim every reload in result { can_be_done(reload, stowage) }

  // **Reloads.** Each piece that can't stay has its reload, and there are no others.
  claim every piece, _ in stowage.pieces {
    if reload_for(plan, stowage, piece) is some(reload) { result.has(reload) }
  }

  claim every reload in result { reload_for(plan, stowage, reload.piece) == reload }
  claim has_one_per_piece(result)

  var reloads = List<Reload>(), kept_kg = Map<Spot, Int>()
  spec entries = plan.pieces.entry_list()
  spec var done = 0

  // Going by the plan's order, and not by where pieces are now, means that doing one reload never
  // changes the others.
  for piece, planned in plan.pieces {
    invariant covers(
      reloads,
      plan,
      stowage,
      other => plan.pieces.has(other) and not _rest.has(other),
    )
    invariant 0 <= done <= entries.size
    invariant every i in 0..entries.size { _rest.has(entries[i].key) == (i >= done) }
    invariant every spot, limit in plan.limits {
      stowage.closed.has(spot.compartment)
        or (kept_kg.get(spot) else 0) == kg_kept(entries[..done], stowage, spot, limit)
    }

    prove done < entries.size and entries[done].key == piece
    prove plan.pieces.position(piece) == done
    prove stowage.closed.has(planned.spot.compartment)
      or fits(plan, stowage, piece)
        == ((kept_kg.get(planned.spot) else 0) + reachable_kg(stowage, piece)
          <= plan.limits[planned.spot])
    spec done += 1

    actual = stowage.pieces.get(piece) else continue
    from = actual.spot
    if stowage.closed.has(from.compartment) { continue }

    kg_if_kept = (kept_kg.get(planned.spot) else 0) + actual.kg
    if stowage.closed.has(planned.spot.compartment) {
      reloads.push(Reload { piece, from, action: :pull(:door_closed) })
    } else if kg_if_kept > plan.limits[planned.spot] {
      reloads.push(Reload { piece, from, action: :pull(:overweight) })
    } else {
      kept_kg[planned.spot] = kg_if_kept
      if from != planned.spot {
        reloads.push(Reload { piece, from, action: :move_to(planned.spot) })
      }
    }
  }

  for piece, actual in stowage.pieces {
    invariant covers(
      reloads,
      plan,
      stowage,
      other => plan.pieces.has(other) or not _rest.has(other),
    )

    if plan.pieces.has(piece) or stowage.closed.has(actual.spot.compartment) { continue }
    reloads.push(Reload { piece, from: actual.spot, action: :pull(:unplanned) })
  }

  reloads
}

// ## The terms of the claims

// The piece is where the team is sent to find it, and no closed door is in the way.
pub spec fn can_be_done(reload: Reload, stowage: Stowage) -> Bool {
  stowage.pieces.get(reload.piece)?.spot == reload.from
    and not stowage.closed.has(reload.from.compartment)
    and not (reload.action is :move_to(to) and stowage.closed.has(to.compartment))
}

// What has to be done with a piece, or none if it can stay where it is.
pub spec fn reload_for(plan: Plan, stowage: Stowage, piece: Name) -> Reload? {
  from = (try stowage.pieces.get(piece)).spot
  if stowage.closed.has(from.compartment) { return none }

  planned = plan.pieces.get(piece) else return Reload { piece, from, action: :pull(:unplanned) }
  if stowage.closed.has(planned.spot.compartment) {
    Reload { piece, from, action: :pull(:door_closed) }
  } else if not fits(plan, stowage, piece) {
    Reload { piece, from, action: :pull(:overweight) }
  } else if from != planned.spot {
    Reload { piece, from, action: :move_to(planned.spot) }
  } else {
    none
  }
}

// Whether a piece fits its planned position, beside those that the plan puts there before it.
spec fn fits(plan: Plan, stowage: Stowage, piece: Name) -> Bool {
  at = plan.pieces.position(piece) else return false
  entries = plan.pieces.entry_list()
  spot = entries[at].value.spot
  limit = plan.limits.get(spot) else return false
  kg_kept(entries[..at], stowage, spot, limit) + reachable_kg(stowage, piece) <= limit
}

// What a position carries if each of these pieces that's planned for it is kept while it fits.
spec fn kg_kept(
  planned: [MapEntry<Name, Placement>],
  stowage: Stowage,
  spot: Spot,
  limit: Int,
) -> Int {
  last = planned.last() else return 0
  before = kg_kept(planned[..planned.size - 1], stowage, spot, limit)
  with_last = before + reachable_kg(stowage, last.key)
  if last.value.spot == spot and with_last <= limit { with_last } else { before }
}

// A piece that isn't aboard, or is behind a closed door, can't be brought to its position.
spec fn reachable_kg(stowage: Stowage, piece: Name) -> Int {
  actual = stowage.pieces.get(piece) else return 0
  if stowage.closed.has(actual.spot.compartment) { 0 } else { actual.kg }
}

pub spec fn has_one_per_piece(reloads: [Reload]) -> Bool {
  every j in 0..reloads.size {
    every i in 0..j { reloads[i].piece != reloads[j].piece }
  }
}

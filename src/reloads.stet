// Decides which pieces can't stay where they are, and what should be done with each.
part proofs/reloads

import ./cargo { Name, Placement, Spot }
import ./plan { Entry, Plan }
import ./stowage { Stowage }

pub table PullReason | word: Str {
  unplanned          | "unplanned"  // It isn't in the plan.
  overweight         | "overweight"  // It's heavier than planned, and its position has no room for it.
  door_closed        | "door-closed"  // Its planned compartment has closed without it.
}

pub type Action = move_to(Spot) | pull(PullReason)

pub data Reload { piece: Name, from: Spot, action: Action }

// Once all of these are done, every piece in an open compartment is at its planned position, and
// none of those positions is over its limit.
pub fn needed(plan: Plan, stowage: Stowage) -> List<Reload> {
  claim every reload in result { can_be_done(reload, stowage) }

  // **Reloads.** Each piece that can't stay has its reload, and there are no others.
  claim every piece, _ in stowage.pieces {
    if reload_for(plan, stowage, piece) is some(reload) { result.has(reload) }
  }

  claim every reload in result { reload_for(plan, stowage, reload.piece) == reload }
  claim has_one_per_piece(result)

  var reloads = List<Reload>(), kept_kg = light_loads(plan, stowage)
  spec entries = plan.pieces.entry_list()
  spec var done = 0

  // The light pieces all stay, and the heavy ones share the room that's left. Going by the plan's
  // order, and not by where pieces are now, means that doing one reload never changes the others.
  for piece, planned in plan.pieces {
    invariant covers(
      reloads,
      plan,
      stowage,
      other => plan.pieces.has(other) and not _rest.has(other),
    )
    invariant 0 <= done <= entries.size
    invariant every i in 0..entries.size { _rest.has(entries[i].key) == (i >= done) }
    invariant every spot, limit in plan.limits {
      stowage.closed.has(spot.compartment)
        or (kept_kg.get(spot) else 0)
          == light_kg(entries, stowage, spot) + heavy_kg_kept(
            entries[..done],
            stowage,
            spot,
            limit - light_kg(entries, stowage, spot),
          )
    }

    prove done < entries.size and entries[done].key == piece
    prove plan.pieces.position(piece) == done
    prove stowage.closed.has(planned.spot.compartment)
      or fits(plan, stowage, piece)
        == (reachable_kg(stowage, piece) <= planned.kg
          or (kept_kg.get(planned.spot) else 0) + reachable_kg(stowage, piece)
            <= plan.limits[planned.spot])
    spec done += 1

    actual = stowage.pieces.get(piece) else continue
    from = actual.spot
    if stowage.closed.has(from.compartment) { continue }

    if stowage.closed.has(planned.spot.compartment) {
      reloads.push(Reload { piece, from, action: :pull(:door_closed) })
      continue
    }

    if actual.kg > planned.kg {
      kg_if_kept = (kept_kg.get(planned.spot) else 0) + actual.kg
      if kg_if_kept > plan.limits[planned.spot] {
        reloads.push(Reload { piece, from, action: :pull(:overweight) })
        continue
      }

      kept_kg[planned.spot] = kg_if_kept
    }

    if from != planned.spot {
      reloads.push(Reload { piece, from, action: :move_to(planned.spot) })
    }
  }

  for piece, actual in stowage.pieces {
    invariant covers(
      reloads,
      plan,
      stowage,
      other => plan.pieces.has(other) or not _rest.has(other),
    )

    if plan.pieces.has(piece) or stowage.closed.has(actual.spot.compartment) { continue }
    reloads.push(Reload { piece, from: actual.spot, action: :pull(:unplanned) })
  }

  reloads
}

// What each position gets from its light pieces, which are those that weigh no more than planned.
fn light_loads(plan: Plan, stowage: Stowage) -> Map<Spot, Int> {
  claim every spot: Spot {
    (result.get(spot) else 0) == light_kg(plan.pieces.entry_list(), stowage, spot)
  }

  var loads = Map<Spot, Int>()
  spec entries = plan.pieces.entry_list()
  spec var done = 0
  for piece, planned in plan.pieces {
    invariant 0 <= done <= entries.size
    invariant every i in 0..entries.size { _rest.has(entries[i].key) == (i >= done) }
    invariant every spot: Spot {
      (loads.get(spot) else 0) == light_kg(entries[..done], stowage, spot)
    }

    prove done < entries.size and entries[done].key == piece
    spec done += 1

    actual = stowage.pieces.get(piece) else continue
    if actual.kg <= planned.kg and not stowage.closed.has(actual.spot.compartment) {
      loads.get_or_insert(planned.spot, 0) += actual.kg
    }
  }

  loads
}

// ## The terms of the claims

// The piece is where the team is sent to find it, and no closed door is in the way.
pub spec fn can_be_done(reload: Reload, stowage: Stowage) -> Bool {
  stowage.pieces.get(reload.piece)?.spot == reload.from
    and not stowage.closed.has(reload.from.compartment)
    and not (reload.action is :move_to(to) and stowage.closed.has(to.compartment))
}

// The planned weight of the pieces that are to go at a position, apart from any behind a closed
// door.
pub spec fn kg_due_at(spot: Spot, planned: [MapEntry<Name, Placement>], stowage: Stowage) -> Int {
  planned.sum(entry => {
    if entry.value.spot == spot and not is_shut_in(stowage, entry.key) { entry.value.kg } else { 0 }
  })
}

spec fn is_shut_in(stowage: Stowage, piece: Name) -> Bool {
  stowage.pieces.get(piece) is some(actual) and stowage.closed.has(actual.spot.compartment)
}

// Every position has room for the pieces that can still come, if they weigh what was planned.
pub spec fn has_room(plan: Plan, stowage: Stowage) -> Bool {
  every spot, limit in plan.limits { kg_due_at(spot, plan.pieces.entry_list(), stowage) <= limit }
}

// What has to be done with a piece, or none if it can stay where it is.
pub spec fn reload_for(plan: Plan, stowage: Stowage, piece: Name) -> Reload? {
  from = (try stowage.pieces.get(piece)).spot
  if stowage.closed.has(from.compartment) { return none }

  planned = plan.pieces.get(piece) else return Reload { piece, from, action: :pull(:unplanned) }
  if stowage.closed.has(planned.spot.compartment) {
    Reload { piece, from, action: :pull(:door_closed) }
  } else if not fits(plan, stowage, piece) {
    Reload { piece, from, action: :pull(:overweight) }
  } else if from != planned.spot {
    Reload { piece, from, action: :move_to(planned.spot) }
  } else {
    none
  }
}

// Whether a piece is light, or fits its planned position beside all the light ones and the heavy
// ones that the plan puts there before it.
spec fn fits(plan: Plan, stowage: Stowage, piece: Name) -> Bool {
  at = plan.pieces.position(piece) else return false
  entries = plan.pieces.entry_list()
  planned = entries[at].value
  limit = plan.limits.get(planned.spot) else return false
  room = limit - light_kg(entries, stowage, planned.spot)
  kg = reachable_kg(stowage, piece)
  kg <= planned.kg or heavy_kg_kept(entries[..at], stowage, planned.spot, room) + kg <= room
}

// What a position gets from those of these pieces that are planned for it, and are light.
spec fn light_kg(planned: [MapEntry<Name, Placement>], stowage: Stowage, spot: Spot) -> Int {
  planned.sum(entry => {
    kg = reachable_kg(stowage, entry.key)
    if entry.value.spot == spot and kg <= entry.value.kg { kg } else { 0 }
  })
}

// What it gets from the heavy ones, if each is kept while it fits in `room`.
spec fn heavy_kg_kept(
  planned: [MapEntry<Name, Placement>],
  stowage: Stowage,
  spot: Spot,
  room: Int,
) -> Int {
  last = planned.last() else return 0
  before = heavy_kg_kept(planned[..planned.size - 1], stowage, spot, room)
  kg = reachable_kg(stowage, last.key)
  if last.value.spot == spot and kg > last.value.kg and before + kg <= room {
    before + kg
  } else {
    before
  }
}

// A piece that isn't aboard, or is behind a closed door, can't be brought to its position.
spec fn reachable_kg(stowage: Stowage, piece: Name) -> Int {
  actual = stowage.pieces.get(piece) else return 0
  if stowage.closed.has(actual.spot.compartment) { 0 } else { actual.kg }
}

pub spec fn has_one_per_piece(reloads: [Reload]) -> Bool {
  every j in 0..reloads.size {
    every i in 0..j { reloads[i].piece != reloads[j].piece }
  }
}

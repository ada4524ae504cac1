// What the rule for reloads means for a crew, said without its steps.
part of reloads

// **No piece is forgotten.** One that's out of place can't stay, unless its door has closed.
pub proof fn no_piece_is_forgotten(plan: Plan, stowage: Stowage, piece: Name, actual: Placement) {
  require stowage.pieces.get(piece) == actual, not stowage.closed.has(actual.spot.compartment)
  require plan.pieces.get(piece)?.spot != actual.spot
  claim reload_for(plan, stowage, piece) is some(reload)
    and reload.piece == piece
    and reload.from == actual.spot
}

// **No work is wasted.** A piece is only sent to its planned place, and only comes off for a reason
// that's true.
pub proof fn reasons_are_true(plan: Plan, stowage: Stowage, reload: Reload) {
  require reload_for(plan, stowage, reload.piece) == reload
  claim match (reload.action, plan.pieces.get(reload.piece)?.spot) {
    (:move_to(to), some(planned)) => to == planned and to != reload.from
    (:pull(:door_closed), some(planned)) => stowage.closed.has(planned.compartment)
    (:pull(:overweight), some(planned)) =>
      kg_planned_for(planned, plan, stowage) > plan.limits[planned]
    (:pull(:unplanned), none) => true
    else => false
  }
}

// **No piece pays for another's weight.** One that's ordered off as overweight is heavier than
// planned.
pub proof fn only_heavy_pieces_are_overweight(plan: Plan, stowage: Stowage, piece: Name) {
  require reload_for(plan, stowage, piece)?.action == :pull(:overweight)
  claim stowage.pieces[piece].kg > plan.pieces[piece].kg
}

// **No overload is left.** The planned pieces that are to stay at an open position, or be moved
// there, are within its limit.
pub proof fn kept_pieces_fit(plan: Plan, stowage: Stowage, spot: Spot) {
  require has_room(plan, stowage), plan.limits.has(spot), not stowage.closed.has(spot.compartment)
  claim plan.pieces.entry_list().sum(entry => kg_left_at(spot, plan, stowage, entry.key))
    <= plan.limits[spot]

  kept_so_far(plan, stowage, spot, plan.pieces.size)
}

proof fn kept_so_far(plan: Plan, stowage: Stowage, spot: Spot, count: Int) {
  require has_room(plan, stowage), plan.limits.has(spot), not stowage.closed.has(spot.compartment)
  require 0 <= count <= plan.pieces.size

  spec entries = plan.pieces.entry_list()[..count]
  spec room = plan.limits[spot] - light_kg(plan.pieces.entry_list(), stowage, spot)
  spec heavy_kg = heavy_kg_kept(entries, stowage, spot, room)
  claim entries.sum(entry => kg_left_at(spot, plan, stowage, entry.key))
    == light_kg(entries, stowage, spot) + heavy_kg
  claim heavy_kg <= room

  if count > 0 { kept_so_far(plan, stowage, spot, count - 1) }
}

// A revision can only add to the positions that it names.
pub proof fn unnamed_positions_gain_nothing(
  pieces: [MapEntry<Name, Placement>],
  entries: [Entry],
  stowage: Stowage,
  spot: Spot,
) {
  require every entry in entries { entry.to?.spot != spot }
  claim kg_due_at(spot, plan.applied(pieces, entries), stowage) <= kg_due_at(spot, pieces, stowage)

  if entries.size > 0 {
    unnamed_positions_gain_nothing(pieces, entries[..entries.size - 1], stowage, spot)
  }
}

// What a piece adds to a position once its reload, if it has one, is done.
spec fn kg_left_at(spot: Spot, plan: Plan, stowage: Stowage, piece: Name) -> Int {
  actual = stowage.pieces.get(piece) else return 0
  ends_there = match reload_for(plan, stowage, piece)?.action {
    none => actual.spot == spot
    some(action) => action == :move_to(spot)
  }

  if ends_there { actual.kg } else { 0 }
}

// What a position would carry if all the pieces that are planned for it were brought there.
spec fn kg_planned_for(spot: Spot, plan: Plan, stowage: Stowage) -> Int {
  plan.pieces.entry_list()
    .sum(entry => if entry.value.spot == spot { reachable_kg(stowage, entry.key) } else { 0 })
}

// For the loops in `needed`: these are exactly the reloads of the pieces that are done.
spec fn covers(reloads: [Reload], plan: Plan, stowage: Stowage, is_done: fn(Name) -> Bool) -> Bool {
  has_one_per_piece(reloads)
    and every reload in reloads {
      is_done(reload.piece) and reload_for(plan, stowage, reload.piece) == reload
    }
    and every piece, _ in stowage.pieces {
      if is_done(piece) and reload_for(plan, stowage, piece) is some(reload) { reloads.has(reload) }
    }
}

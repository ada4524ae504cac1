// All that the server knows about one flight, and the changes that can be made to it. Nothing here
// waits or reaches outside.
import bytes { Bytes }
import ./cargo { Kg, Name, Pieces, Placement, Spot }
import ./numbering { RequestId, UsedNumbers }
import ./orders { OrderBook }
import ./plan { Entry, Plan }
import ./refusal { Refusal }
import ./reloads
import ./revisions { Entries, Revisions }
import ./stowage { Stowage }

// Only pieces that aren't in the plan count toward this, so they can't crowd out a planned one.
pub const max_unplanned_pieces = 2_000

pub type Change =
  | load(piece: Name, to: Placement)
  | move(piece: Name, to: Placement)
  | pull(piece: Name, from: Spot)
  | close(compartment: Name)
  | acknowledge(order: Int, team: Text)
  | revise(entries: Entries, supervisor: Text)
  | limit(spot: Spot, kg: Kg)
  | refusal  // A numbered request was refused, which uses its number up and does nothing else.

pub fn Change.reports(self, piece: Name) -> Bool {
  match self {
    :load(named, _) | :move(named, _) | :pull(named, _) => named == piece
    else => false
  }
}

pub type Flight {
  pub readonly plan: Plan,  // the plan in force, with the limits in force
  pub readonly stowage: Stowage = Stowage.new(),
  pub readonly orders: OrderBook = OrderBook.new(),
  pub readonly numbers: UsedNumbers = UsedNumbers.new(),
  pub readonly revisions: Revisions = Revisions.new(),
  replaced_plan: Plan? = none,              // Read this through `first_plan`.
  closed_plans: Map<Name, Pieces> = Map(),  // what was planned for each compartment as it closed
}
  claim every method { keeps_the_rules(old self, self) }

  // Every piece is at one of the plan's positions, so no weight escapes the limits.
  claim every _, placement in @stowage.pieces { @plan.limits.has(placement.spot) }

  // **Limits.** None is ever above the plan file's.
  claim every spot, limit in @plan.limits {
    (@replaced_plan else @plan).limits.get(spot) is some(highest) and limit <= highest
  }

  // There's always room for the pieces that weigh what was planned, which `kept_pieces_fit` needs.
  claim reloads.has_room(@plan, @stowage)

  // No open order sends a team to the wrong place, or through a closed door.
  claim every _, order in @orders.open { reloads.can_be_done(order.reload, @stowage) }

pub Flight is Bytes

pub fn Flight.new(take load_plan: Plan) -> Flight {
  proved require load_plan.overloads_nothing()
  claim result.has_right_orders() and result.follows_its_revisions()
  claim identical(result.first_plan(), load_plan) and result.revisions.lines.is_empty()

  Flight { plan: load_plan }
}

// The plan that the flight began with. Until `replace_plan` sets it aside, it's the plan in force.
// A second copy from the start would slow every change, since each one copies the flight, and the
// snapshots that are already saved don't have one.
pub fn Flight.first_plan(self) -> read Plan { @replaced_plan else @plan }

// The plan's pieces that a compartment is reconciled against. Other compartments' may be among
// them.
pub fn Flight.plan_for(self, compartment: Name) -> read Pieces {
  claim @stowage.closed.has(compartment) or identical(result, @plan.pieces)

  if not @stowage.closed.has(compartment) { return @plan.pieces }

  // A door has no entry if it was closed by a build that couldn't revise a plan.
  @closed_plans.get(compartment) else @first_plan().pieces
}

// `id` is given if the change is a report, a revision or a limit that has a number, or its refusal.
pub fn Flight.apply(edit self, change: Change, id: RequestId? = none) {
  // **Changes.** Every valid change that isn't a repeat is accepted, and does just what it says. No
  // other does anything.
  claim succeeds == ((old @numbers).is_new(id) and (old self).allows(change))
  claim if succeeds { took_effect(change, old self, self) }
  claim if succeeds {
    numbering.uses_just(id, change is :refusal, old @numbers, @numbers)
  }

  claim if change is not :close(_) { identical(@stowage.closed, old @stowage.closed) }
  claim if change is not :revise(_, _) { is_unrevised(old self, self) }
  claim if change is not :limit(_, _) { identical(@plan.limits, old @plan.limits) }
  claim if fails { identical(self, old self) }

  given = id else return @make(change)
  @numbers.check_new(given)
  @make(change)
  @numbers.add(given, is_refused: change is :refusal)
}

fn Flight.make(edit self, change: Change) {
  // These spare the proof of `apply` from going through each kind of change again.
  claim succeeds == (old self).allows(change)
  claim if succeeds { took_effect(change, old self, self) }
  claim identical(@numbers, old @numbers)
  claim if change is not :close(_) { identical(@stowage.closed, old @stowage.closed) }
  claim if change is not :revise(_, _) { is_unrevised(old self, self) }
  claim if change is not :limit(_, _) { identical(@plan.limits, old @plan.limits) }
  claim if fails { identical(self, old self) }

  may_alter_orders = @may_alter_orders(change)
  match change {
    :load(piece, to) => {
      @check_spot(to.spot)
      @check_room_for(piece)
      @stowage.load(piece, to)
    }
    :move(piece, to) => {
      @check_spot(to.spot)
      @stowage.move(piece, to)
    }
    :pull(piece, from) => {
      @check_spot(from)
      @stowage.pull(piece, from)
    }
    :close(compartment) => {
      @check_compartment(compartment)
      if not @stowage.closed.has(compartment) {
        @closed_plans[compartment] = cargo.pieces_in(@plan.pieces, compartment)
      }

      @stowage.close(compartment)
    }
    :revise(entries, supervisor) => revise(edit self, entries, supervisor)
    :limit(spot, kg) => replace_plan(edit self, @checked_limit(spot, kg))
    :acknowledge(order, team) => @orders.acknowledge(order, team)
    :refusal => {}
  }

  if may_alter_orders { @orders.update(reloads.needed(@plan, @stowage)) }
}

// Working the orders out is slow, so it's skipped if the cargo, the doors and the plan all stay.
fn Flight.may_alter_orders(self, change: Change) -> Bool {
  match change {
    :load(_, _) | :move(_, _) | :pull(_, _) | :close(_) | :limit(_, _) => true
    :revise(entries, _) => not @changes_among(entries).is_empty()
    :acknowledge(_, _) | :refusal => false
  }
}

fn Flight.changes_among(self, entries: [Entry]) -> List<Entry> {
  entries.filter(entry => @plan.pieces.get(entry.piece) != entry.to)
}

// This and `replace_plan` leave the orders to `make`. So they can't be methods, which all have to
// leave the orders right.
fn revise(edit flight: Flight, entries: Entries, supervisor: Text) {
  claim succeeds == (old flight).allows_revision(entries)
  claim if succeeds {
    plan.only_entries_changed(entries, old flight.plan, flight.plan)
      and revisions.records(
        entries,
        old flight.plan,
        supervisor,
        old flight.revisions,
        flight.revisions,
      )
  }

  claim if (old flight).follows_its_revisions() { flight.follows_its_revisions() }
  claim only_plan_changed(old flight, flight)
  claim identical(flight.plan.limits, old flight.plan.limits)
  claim if fails or revisions.changes_among(entries, old flight.plan).is_empty() {
    identical(flight, old flight)
  }

  changes = flight.changes_among(entries)
  revised = flight.checked_plan(entries, changes)
  if changes.is_empty() { return }

  spec first_pieces = flight.first_plan().pieces.entry_list()
  proof plan.applied_in_turn(first_pieces, flight.revisions.entries(), changes)
  flight.revisions.add(changes, flight.plan, supervisor)
  replace_plan(edit flight, revised)
}

// This is the only place where the plan in force changes, so the first plan is never lost.
fn replace_plan(edit flight: Flight, take changed: Plan) {
  proved require identical(changed.limits.keys(), flight.plan.limits.keys())
  proved require reloads.has_room(changed, flight.stowage)
  proved require every spot, limit in changed.limits {
    flight.first_plan().limits.get(spot) is some(highest) and limit <= highest
  }

  claim identical(flight.plan, changed) and identical(flight.revisions, old flight.revisions)
  claim only_plan_changed(old flight, flight)

  if flight.replaced_plan is none { flight.replaced_plan = flight.plan }
  flight.plan = changed
}

// The plan that a revision would leave, unless it's refused. Each kind of refusal is looked for in
// every entry before the next kind is.
fn Flight.checked_plan(self, entries: Entries, changes: [Entry]) -> Plan {
  proved require identical(changes, revisions.changes_among(entries, @plan))
  claim succeeds == @allows_revision(entries)
  claim if succeeds { reloads.has_room(result, @stowage) }
  claim if succeeds { plan.only_entries_changed(entries, @plan, result) }
  claim if succeeds {
    identical(result.limits, @plan.limits)
      and identical(result.pieces.entry_list(), plan.applied(@plan.pieces.entry_list(), changes))
  }

  for entry in entries { @check_known(entry) }
  for entry in entries { @stowage.check_open(entry.piece, entry.to?.spot) }

  revised = @plan.revised(changes)
  for entry in entries {
    if entry.to is some(to) { check_room_at(to.spot, revised, @stowage) }
  }

  prove every spot, limit in revised.limits {
    if every entry in changes { entry.to?.spot != spot } {
      reloads.kg_due_at(spot, revised.pieces.entry_list(), @stowage) <= limit
    }
  } by {
    reloads.unnamed_positions_gain_nothing(@plan.pieces.entry_list(), changes, @stowage, spot)
  }

  if revised.pieces.size > plan.max_pieces { fail Refusal.too_many_planned }
  if count_unplanned(revised, @stowage) > max_unplanned_pieces { fail Refusal.too_many_unplanned }
  if @revisions.lines.size + changes.size > revisions.max_lines { fail Refusal.too_many_revisions }
  revised
}

// The plan that a new limit would leave, unless it's refused. It has to leave room for what's
// planned. Otherwise the orders would have to take off a piece that isn't heavy, or leave the
// position overloaded.
fn Flight.checked_limit(self, spot: Spot, kg: Kg) -> Plan {
  claim succeeds == @allows(:limit(spot, kg))
  claim if succeeds { reloads.has_room(result, @stowage) }

  @check_spot(spot)
  if @stowage.closed.has(spot.compartment) { fail Refusal.closed(spot.compartment) }

  changed = @plan.with_limit(spot, kg)
  check_room_at(spot, changed, @stowage)
  highest = @first_plan().limits.get(spot) else panic("a flight's positions never change")
  if kg > highest { fail Refusal.too_high(spot, highest) }
  changed
}

// The compartments that a change would touch: the one that it takes a piece from, if that's another
// one, and the one that it names. A revision touches each open one where a piece that it names was
// planned, is to be planned or is aboard.
pub fn Flight.touched_by(self, change: Change) -> List<Name> {
  claim every door: Name {
    result.has(door) == match change {
      :load(_, to) => door == to.spot.compartment
      :move(piece, to) =>
        door == to.spot.compartment or door == @stowage.pieces.get(piece)?.spot.compartment
      :pull(_, from) => door == from.compartment
      :close(compartment) => door == compartment
      :limit(spot, _) => door == spot.compartment
      :acknowledge(_, _) | :refusal => false
      :revise(entries, _) => not @stowage.closed.has(door) and any entry in entries {
        door == @plan.pieces.get(entry.piece)?.spot.compartment
          or (door == entry.to?.spot.compartment and @plan.has_compartment(door))
          or door == @stowage.pieces.get(entry.piece)?.spot.compartment
      }
    }
  }

  claim cargo.has_no_repeats(result)

  match change {
    :load(_, to) => [to.spot.compartment]
    :move(piece, to) => {
      var touched = List<Name>()
      if @stowage.pieces.get(piece) is some(from) { touched.push(from.spot.compartment) }
      touched.push_unique(to.spot.compartment)
      touched
    }
    :pull(_, from) => [from.compartment]
    :close(compartment) => [compartment]
    :limit(spot, _) => [spot.compartment]
    :acknowledge(_, _) | :refusal => []
    :revise(entries, _) => @plan.compartments().filter(door => {
      not @stowage.closed.has(door) and entries.any(entry => @concerns(entry, door))
    })
  }
}

fn Flight.concerns(self, entry: Entry, door: Name) -> Bool {
  @plan.pieces.get(entry.piece)?.spot.compartment == door
    or entry.to?.spot.compartment == door
    or @stowage.pieces.get(entry.piece)?.spot.compartment == door
}

pub fn Flight.check_compartment(self, compartment: Name) {
  if not @plan.has_compartment(compartment) { fail Refusal.unknown_compartment(compartment) }
}

fn Flight.check_spot(self, spot: Spot) {
  @check_compartment(spot.compartment)
  if not @plan.limits.has(spot) { fail Refusal.unknown_position(spot) }
}

fn Flight.check_room_for(self, piece: Name) {
  if @plan.pieces.has(piece) or @stowage.pieces.has(piece) { return }
  if count_unplanned(@plan, @stowage) >= max_unplanned_pieces { fail Refusal.too_many_unplanned }
}

fn count_unplanned(load_plan: Plan, aboard: Stowage) -> Int {
  aboard.pieces.count((piece, _) => not load_plan.pieces.has(piece))
}

fn Flight.check_known(self, entry: Entry) {
  if entry.to is some(to) { return @check_spot(to.spot) }
  if not @plan.pieces.has(entry.piece) { fail Refusal.not_planned(entry.piece) }
}

// A piece that's behind a closed door can't come, so it takes up no room.
fn check_room_at(spot: Spot, revised: Plan, aboard: Stowage) {
  claim succeeds
    == (reloads.kg_due_at(spot, revised.pieces.entry_list(), aboard)
      <= (revised.limits.get(spot) else 0))

  limit = revised.limits.get(spot) else panic("the position has been checked")
  kg = revised.pieces
    .filter((piece, planned) => planned.spot == spot and aboard.closed_door_of(piece) is none)
    .values()
    .sum(planned => planned.kg)
  if kg > limit { fail Refusal.no_room(spot, kg, limit) }
}

// ## The terms of the claims

// What no change to a flight may break. `Flight` and `Journal` both claim this of every method.
pub spec fn keeps_the_rules(before: Flight, after: Flight) -> Bool {
  stowage.keeps_closed(before.stowage, after.stowage)
    and keeps_closed_plans(before, after)
    and orders.reuses_no_number(before.orders, after.orders)
    and numbering.frees_no_number(before.numbers, after.numbers)
    and identical(after.first_plan(), before.first_plan())
    and before.revisions.lines.is_prefix_of(after.revisions.lines)
    // **Revisions.** The plan in force stays the one that the record leads to.
    and (after.follows_its_revisions() or not before.follows_its_revisions())
    // The open orders stay the ones that are needed. It's not a claim on each value, since a
    // restart would have to test that against its snapshot.
    and (after.has_right_orders() or not before.has_right_orders())
}

pub spec fn Flight.allows(self, change: Change) -> Bool {
  match change {
    :load(piece, to) => @is_within_reach(piece, to.spot) and match @stowage.pieces.get(piece) {
      some(known) => known == to
      none => @plan.pieces.has(piece)
        or @stowage.pieces.keys().count(other => not @plan.pieces.has(other)) < 2_000
    }
    :move(piece, to) => @is_within_reach(piece, to.spot) and @stowage.pieces.has(piece)
    :pull(piece, from) => @is_within_reach(piece, from) and @stowage.pieces.get(piece)?.spot == from
    :close(door) => any spot, _ in @plan.limits { spot.compartment == door }
    :acknowledge(number, team) => @orders.is_free_for(number, team)
    :revise(entries, _) => @allows_revision(entries)
    :limit(spot, kg) => @plan.limits.has(spot)
      and not @stowage.closed.has(spot.compartment)
      and reloads.kg_due_at(spot, @plan.pieces.entry_list(), @stowage) <= kg
      and kg <= (@first_plan().limits.get(spot) else 0)
    :refusal => true
  }
}

spec fn Flight.allows_revision(self, entries: [Entry]) -> Bool {
  changes = revisions.changes_among(entries, @plan)
  revised = plan.applied(@plan.pieces.entry_list(), changes)
  every entry in entries {
    match entry.to {
      some(to) => @is_within_reach(entry.piece, to.spot)
        and reloads.kg_due_at(to.spot, revised, @stowage) <= (@plan.limits.get(to.spot) else 0)
      none => @plan.pieces.has(entry.piece)
        and every door in @stowage.closed { not @stowage.contents(door).has(entry.piece) }
    }
  }
    and revised.size <= 2_000
    and @stowage.pieces.keys().count(piece => map_get(revised, piece) is none) <= 2_000
    and @revisions.lines.size + changes.size <= 2_000
}

spec fn Flight.is_within_reach(self, piece: Name, spot: Spot) -> Bool {
  @plan.limits.has(spot) and @stowage.is_open_to(piece, spot)
}

pub spec fn took_effect(change: Change, before: Flight, after: Flight) -> Bool {
  has_orders = orders.keeps_jobs(before.orders, after.orders)
    and (after.has_right_orders() or not before.has_right_orders())
  match change {
    :load(piece, to) | :move(piece, to) => after.stowage.pieces.get(piece) == to
      and only_piece_changed(piece, before.stowage, after.stowage)
      and has_orders
    :pull(piece, _) => not after.stowage.pieces.has(piece)
      and only_piece_changed(piece, before.stowage, after.stowage)
      and has_orders
    :close(door) => after.stowage.closed.has(door)
      and only_door_changed(door, before.stowage, after.stowage)
      and (before.stowage.closed.has(door) or is_part_for(door, after.plan_for(door), before.plan))
      and has_orders
    :acknowledge(number, team) => orders.gives_job(before.orders, after.orders, number, team)
      and identical(after.stowage, before.stowage)
    :revise(entries, supervisor) => identical(after.stowage, before.stowage)
      and plan.only_entries_changed(entries, before.plan, after.plan)
      and revisions.records(entries, before.plan, supervisor, before.revisions, after.revisions)
      and has_orders
    :limit(spot, kg) => after.plan.limits.get(spot) == kg
      and only_limit_changed(spot, before.plan, after.plan)
      and identical(after.stowage, before.stowage)
      and has_orders
    :refusal => identical(after, Flight { ..before, numbers: after.numbers })
  }
}

pub spec fn is_unrevised(before: Flight, after: Flight) -> Bool {
  identical(after.plan.pieces, before.plan.pieces) and identical(after.revisions, before.revisions)
}

// The plan in force and the record of revisions may differ, but nothing else does.
spec fn only_plan_changed(before: Flight, after: Flight) -> Bool {
  identical(after.first_plan(), before.first_plan())
    and identical(after.stowage, before.stowage)
    and identical(after.orders, before.orders)
    and identical(after.numbers, before.numbers)
    and identical(after.closed_plans, before.closed_plans)
}

spec fn only_piece_changed(piece: Name, before: Stowage, after: Stowage) -> Bool {
  stowage.same_apart_from(piece, before, after) and identical(after.closed, before.closed)
}

spec fn only_door_changed(door: Name, before: Stowage, after: Stowage) -> Bool {
  identical(after.pieces, before.pieces) and every other: Name {
    other == door or after.closed.has(other) == before.closed.has(other)
  }
}

spec fn only_limit_changed(spot: Spot, before: Plan, after: Plan) -> Bool {
  every other: Spot {
    other == spot or after.limits.get(other) == before.limits.get(other)
  }
}

spec fn is_part_for(door: Name, part: Pieces, whole: Plan) -> Bool {
  every piece: Name {
    planned = whole.pieces.get(piece)
    part.get(piece) == if planned?.spot.compartment == door { planned } else { none }
  }
}

// Every compartment that was closed is still reconciled against the same positions, limits and
// pieces. No other compartment gains or loses a position either.
pub spec fn keeps_closed_plans(before: Flight, after: Flight) -> Bool {
  identical(after.plan.limits.keys(), before.plan.limits.keys())
    and every door in before.stowage.closed {
      identical(after.plan_for(door), before.plan_for(door))
        and identical(
          plan.limits_in(after.plan.limits, door),
          plan.limits_in(before.plan.limits, door),
        )
    }
}

// The plan in force is the first plan with the listed revisions applied in order.
pub spec fn Flight.follows_its_revisions(self) -> Bool {
  identical(
    @plan.pieces.entry_list(),
    plan.applied(@first_plan().pieces.entry_list(), @revisions.entries()),
  )
}

// Each piece that can't stay has one open order, for its reload, and there's no other.
pub spec fn Flight.has_right_orders(self) -> Bool {
  @orders.has_no_repeats()
    and every _, order in @orders.open {
      reloads.reload_for(@plan, @stowage, order.reload.piece) == order.reload
    }
    and every piece, _ in @stowage.pieces {
      if reloads.reload_for(@plan, @stowage, piece) is some(reload) {
        @orders.has_order_for(reload)
      }
    }
}

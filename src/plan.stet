// The planner's load plan: the aircraft's positions, and which piece belongs at each.
import bytes { Bytes }
import ./cargo { BadField, Kg, Name, Pieces, Placement, Spot }

// These are many times what the largest freighter needs.
pub const max_positions = 500
pub const max_pieces = 2_000

// Both maps are in the order of the plan's lines, and a piece that's added later goes last.
pub type Plan { pub readonly limits: Map<Spot, Kg> = Map(), pub readonly pieces: Pieces = Map() }
  claim every _, planned in @pieces { @limits.has(planned.spot) }

pub Plan is Bytes

pub fn Plan.has_compartment(self, compartment: Name) -> Bool {
  @limits.any((spot, _) => spot.compartment == compartment)
}

pub fn Plan.compartments(self) -> List<Name> {
  claim every name: Name {
    result.has(name) == any spot, _ in @limits { spot.compartment == name }
  }

  claim cargo.has_no_repeats(result)

  Set.of(@limits.map((spot, _) => spot.compartment)).keys()
}

pub fn Plan.with_limit(self, spot: Spot, limit: Kg) -> Plan {
  proved require @limits.has(spot)
  claim identical(result.pieces, @pieces) and identical(result.limits.keys(), @limits.keys())
  claim every other: Spot {
    result.limits.get(other) == if other == spot { limit } else { @limits.get(other) }
  }

  claim every door: Name {
    door == spot.compartment or identical(limits_in(result.limits, door), limits_in(@limits, door))
  }

  var changed = copy self
  changed.limits[spot] = limit
  changed
}

pub spec fn limits_in(limits: Map<Spot, Kg>, door: Name) -> [MapEntry<Spot, Kg>] {
  limits.entry_list().filter(entry => entry.key.compartment == door)
}

// ## Revising a plan

// What the plan is to say about a piece. `to` is none to take the piece out.
pub data Entry { piece: Name, to: Placement? }

pub fn names_no_piece_twice(entries: [Entry]) -> Bool {
  every j in 0..entries.size {
    every i in 0..j { entries[i].piece != entries[j].piece }
  }
}

pub fn Plan.revised(self, entries: [Entry]) -> Plan {
  proved require names_no_piece_twice(entries)
  proved require every entry in entries { entry.to is not some(to) or @limits.has(to.spot) }
  claim identical(result.limits, @limits)
  claim identical(result.pieces.entry_list(), applied(@pieces.entry_list(), entries))
  claim only_entries_changed(entries, self, result)

  var revised = copy self
  for done, entry in entries {
    invariant identical(revised.limits, @limits)
    invariant identical(revised.pieces.entry_list(), applied(@pieces.entry_list(), entries[..done]))
    invariant only_entries_changed(entries[..done], self, revised)

    revised.set(entry)
  }

  revised
}

fn Plan.set(edit self, entry: Entry) {
  proved require entry.to is not some(to) or @limits.has(to.spot)
  claim @pieces.get(entry.piece) == entry.to
  claim every other: Name {
    other == entry.piece or @pieces.get(other) == (old @pieces).get(other)
  }

  match entry.to {
    some(to) => @pieces[entry.piece] = to
    none => @pieces.retain((other, _) => other != entry.piece)
  }
}

pub spec fn only_entries_changed(entries: [Entry], before: Plan, after: Plan) -> Bool {
  every entry in entries { after.pieces.get(entry.piece) == entry.to } and every other: Name {
    any entry in entries { entry.piece == other }
      or after.pieces.get(other) == before.pieces.get(other)
  }
}

// The planned pieces, in their order, once these entries have been set one after another. A piece
// keeps its turn, and a new one goes last.
pub spec fn applied(
  pieces: [MapEntry<Name, Placement>],
  entries: [Entry],
) -> [MapEntry<Name, Placement>] {
  last = entries.last() else return pieces
  before = applied(pieces, entries[..entries.size - 1])
  match last.to {
    some(to) => map_with_entry(before, last.piece, to)
    none => before.filter(other => other.key != last.piece)
  }
}

pub proof fn applied_in_turn(pieces: [MapEntry<Name, Placement>], first: [Entry], second: [Entry]) {
  claim identical(applied(applied(pieces, first), second), applied(pieces, first + second))

  if second.size > 0 { applied_in_turn(pieces, first, second[..second.size - 1]) }
}

// ## Reading a plan

pub table Fault      | message: Literal {
  syntax             | "it isn't a POSITION or a PIECE line"
  name               | "a name has to be 1 to 32 letters, digits or hyphens"
  weight             | "a weight has to be a whole number from 1 to 1000000"
  repeated_position  | "an earlier line has that position"
  repeated_piece     | "an earlier line has that piece"
  unknown_position   | "no earlier line has that position"
  overload           | "that piece takes its position over the limit"
  too_many_positions | "there are too many positions"
  too_many_pieces    | "there are too many pieces"
}

pub type Invalid = line(number: Int, fault: Fault) | no_positions

// A revised plan needn't keep to this, since it may give away the room of a piece that can't come.
pub spec fn Plan.overloads_nothing(self) -> Bool {
  every spot, limit in @limits {
    @pieces.entry_list().sum(entry => if entry.value.spot == spot { entry.value.kg } else { 0 })
      <= limit
  }
}

pub fn parse(text: Str) -> Plan fails Invalid {
  claim if succeeds { result.overloads_nothing() }

  var plan = Plan {}
  for index, line in text.lines() {
    plan.add_line(line.cut('#').0) catch e {
      fault: Fault = match e {
        BadField(:name) => :name
        BadField(:weight) => :weight
        Fault(other) => other
      }

      fail Invalid.line(index + 1, fault)
    }
  }

  if plan.limits.is_empty() { fail Invalid.no_positions }
  plan
}

fn Plan.add_line(edit self, line: Str) {
  match line.upper_ascii().words().list() {
    [] => {}
    ["POSITION", compartment, position, limit] =>
      @add_position(cargo.parse_spot(compartment, position), cargo.parse_kg(limit))
    ["PIECE", piece, compartment, position, kg] =>
      @add_piece(cargo.parse_name(piece), cargo.parse_placement(compartment, position, kg))
    else => fail Fault.syntax
  }
}

fn Plan.add_position(edit self, spot: Spot, limit: Kg) {
  if @limits.has(spot) { fail Fault.repeated_position }
  if @limits.size >= max_positions { fail Fault.too_many_positions }
  @limits[spot] = limit
}

fn Plan.add_piece(edit self, piece: Name, planned: Placement) {
  if @pieces.has(piece) { fail Fault.repeated_piece }
  if @pieces.size >= max_pieces { fail Fault.too_many_pieces }
  limit = @limits.get(planned.spot) else fail Fault.unknown_position
  earlier_kg = @pieces.filter((_, other) => other.spot == planned.spot).values().sum(p => p.kg)
  if earlier_kg + planned.kg > limit { fail Fault.overload }
  @pieces[piece] = planned
}

// The planner's load plan: the aircraft's positions, and which piece belongs at each.
import bytes { Bytes }
import ./cargo { BadField, Kg, Name, Pieces, Placement, Spot }

// These are many times what the largest freighter needs.
pub const max_positions = 500
pub const max_pieces = 2_000

// Both maps are in the order of the plan's lines.
pub type Plan { pub readonly limits: Map<Spot, Kg> = Map(), pub readonly pieces: Pieces = Map() }
  claim every _, planned in @pieces { @limits.has(planned.spot) }

  // No position is overloaded, so there's always room for the pieces that weigh what was planned.
  claim every spot, limit in @limits {
    @pieces.entry_list().sum(entry => if entry.value.spot == spot { entry.value.kg } else { 0 })
      <= limit
  }

pub Plan is Bytes

pub fn Plan.has_compartment(self, compartment: Name) -> Bool {
  @limits.any((spot, _) => spot.compartment == compartment)
}

pub fn Plan.compartments(self) -> List<Name> {
  claim every name: Name {
    result.has(name) == any spot, _ in @limits { spot.compartment == name }
  }

  claim cargo.has_no_repeats(result)

  Set.of(@limits.map((spot, _) => spot.compartment)).keys()
}

// ## Reading a plan

pub table Fault      | message: Literal {
  syntax             | "it isn't a POSITION or a PIECE line"
  name               | "a name has to be 1 to 32 letters, digits or hyphens"
  weight             | "a weight has to be a whole number from 1 to 1000000"
  repeated_position  | "an earlier line has that position"
  repeated_piece     | "an earlier line has that piece"
  unknown_position   | "no earlier line has that position"
  overload           | "that piece takes its position over the limit"
  too_many_positions | "there are too many positions"
  too_many_pieces    | "there are too many pieces"
}

pub type Invalid = line(number: Int, fault: Fault) | no_positions

pub fn parse(text: Str) -> Plan fails Invalid {
  var plan = Plan {}
  for index, line in text.lines() {
    plan.add_line(line.cut('#').0) catch e {
      fault: Fault = match e {
        BadField(:name) => :name
        BadField(:weight) => :weight
        Fault(other) => other
      }

      fail Invalid.line(index + 1, fault)
    }
  }

  if plan.limits.is_empty() { fail Invalid.no_positions }
  plan
}

fn Plan.add_line(edit self, line: Str) {
  match line.upper_ascii().words().list() {
    [] => {}
    ["POSITION", compartment, position, limit] =>
      @add_position(cargo.parse_spot(compartment, position), cargo.parse_kg(limit))
    ["PIECE", piece, compartment, position, kg] =>
      @add_piece(cargo.parse_name(piece), cargo.parse_placement(compartment, position, kg))
    else => fail Fault.syntax
  }
}

fn Plan.add_position(edit self, spot: Spot, limit: Kg) {
  if @limits.has(spot) { fail Fault.repeated_position }
  if @limits.size >= max_positions { fail Fault.too_many_positions }
  @limits[spot] = limit
}

fn Plan.add_piece(edit self, piece: Name, planned: Placement) {
  if @pieces.has(piece) { fail Fault.repeated_piece }
  if @pieces.size >= max_pieces { fail Fault.too_many_pieces }
  limit = @limits.get(planned.spot) else fail Fault.unknown_position
  earlier_kg = @pieces.filter((_, other) => other.spot == planned.spot).values().sum(p => p.kg)
  if earlier_kg + planned.kg > limit { fail Fault.overload }
  @pieces[piece] = planned
}

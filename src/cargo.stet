// The names, places and weights that the plan and the reports share. Each one's range is part of
// its type, so it's checked once, where it's read.

pub const max_kg = 1_000_000

pub type Kg = Int where 1 <= it <= max_kg

// The name of a piece, a compartment or a position.
pub type Name = Text where is_name(it)

// A position's name only has to be unique within its compartment.
pub data Spot { compartment: Name, position: Name }

// Where a piece is, or is planned to be, and what it weighs.
pub data Placement { spot: Spot, kg: Kg }

// Pieces by their names.
pub type Pieces = Map<Name, Placement>

pub fn pieces_in(pieces: Pieces, compartment: Name) -> Pieces {
  claim every name: Name {
    result.get(name)
      == if pieces.get(name)?.spot.compartment == compartment { pieces.get(name) } else { none }
  }

  pieces.filter((_, placement) => placement.spot.compartment == compartment)
}

pub spec fn has_no_repeats(names: [Name]) -> Bool {
  every j in 0..names.size {
    every i in 0..j { names[i] != names[j] }
  }
}

pub type BadField = name | weight

fn is_name(text: Str) -> Bool {
  1 <= text.size <= 32 and text.bytes.all(c => c is 'A'..='Z' | '0'..='9' | '-')
}

// Case is ignored, or a piece that two teams spelled differently would be weighed twice.
pub fn parse_name(word: Str) -> Name { Name.of(word.upper_ascii()) else fail BadField.name }

pub fn parse_kg(word: Str) -> Kg {
  Kg.of(word.parse_digits(10) else fail BadField.weight) else fail BadField.weight
}

pub fn parse_spot(compartment: Str, position: Str) -> Spot {
  Spot { compartment: parse_name(compartment), position: parse_name(position) }
}

pub fn parse_placement(compartment: Str, position: Str, kg: Str) -> Placement {
  Placement { spot: parse_spot(compartment, position), kg: parse_kg(kg) }
}

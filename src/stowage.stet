// What's aboard, and where. Other modules can only change it through these methods.
import ./cargo { Name, Placement, Spot }
import ./refusal { Refusal }

// A piece is a key, so it can't be in two places. The map is in the order of loading.
pub type Stowage { pub readonly pieces: Map<Name, Placement> = Map() }

pub fn Stowage.new() -> Stowage { Stowage {} }

pub fn Stowage.contents(self, compartment: Name) -> Map<Name, Placement> {
  @pieces.filter((_, placement) => placement.spot.compartment == compartment)
}

// The same report may come twice, from a handheld that didn't get its reply.
pub fn Stowage.load(edit self, piece: Name, placement: Placement) {
  claim if succeeds { @pieces.get(piece) == placement }
  claim same_apart_from(piece, old self, self)
  claim if fails { identical(self, old self) }

  if @pieces.get(piece) is some(known) and known != placement {
    fail Refusal.already_aboard(piece, known)
  }

  @pieces[piece] = placement
}

// The new weight replaces the old one, so a move to the same spot corrects a weight.
pub fn Stowage.move(edit self, piece: Name, placement: Placement) {
  claim if succeeds { @pieces.get(piece) == placement }
  claim same_apart_from(piece, old self, self)
  claim if fails { identical(self, old self) }

  if not @pieces.has(piece) { fail Refusal.not_aboard(piece) }
  @pieces[piece] = placement
}

// The spot has to match, or a late report could pull a piece that has since been stowed elsewhere.
pub fn Stowage.pull(edit self, piece: Name, from: Spot) {
  claim if succeeds { not @pieces.has(piece) }
  claim same_apart_from(piece, old self, self)
  claim if fails { identical(self, old self) }

  known = @pieces.get(piece) else fail Refusal.not_aboard(piece)
  if known.spot != from { fail Refusal.elsewhere(piece, known) }
  @pieces.retain((other, _) => other != piece)
}

spec fn same_apart_from(piece: Name, before: Stowage, after: Stowage) -> Bool {
  every other: Name {
    other == piece or after.pieces.get(other) == before.pieces.get(other)
  }
}

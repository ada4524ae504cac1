// What's aboard and where, and which doors are closed. Other modules can only change it through
// these methods.
import bytes { Bytes }
import ./cargo { Name, Pieces, Placement, Spot }
import ./refusal { Refusal }

// A piece is a key, so it can't be in two places. The map is in the order of loading.
pub type Stowage { pub readonly pieces: Pieces = Map(), pub readonly closed: Set<Name> = Set() }
  // **Closed doors.** This covers any method that's added later, too.
  claim every method { keeps_closed(old self, self) }

pub Stowage is Bytes

// Every door that was closed still is, with the same pieces behind it, at the same positions and
// weights.
pub spec fn keeps_closed(before: Stowage, after: Stowage) -> Bool {
  every door in before.closed {
    after.closed.has(door) and identical(after.behind(door), before.behind(door))
  }
}

pub spec fn Stowage.behind(self, door: Name) -> [MapEntry<Name, Placement>] {
  @pieces.entry_list().filter(entry => entry.value.spot.compartment == door)
}

pub fn Stowage.new() -> Stowage { Stowage {} }

pub fn Stowage.contents(self, compartment: Name) -> Pieces { cargo.pieces_in(@pieces, compartment) }

// The compartment that a piece is in, if its door has closed.
pub fn Stowage.closed_door_of(self, piece: Name) -> read Name? {
  actual = try @pieces.get(piece)
  if @closed.has(actual.spot.compartment) { actual.spot.compartment } else { none }
}

// The same report may come twice, from a handheld that didn't get its reply.
pub fn Stowage.load(edit self, piece: Name, placement: Placement) {
  claim succeeds
    == ((old self).is_open_to(piece, placement.spot)
      and ((old @pieces).get(piece) else placement) == placement)
  claim if succeeds { @pieces.get(piece) == placement }
  claim same_apart_from(piece, old self, self)
  claim if fails { identical(self, old self) }

  @check_open(piece, placement.spot)
  if @pieces.get(piece) is some(known) and known != placement {
    fail Refusal.already_aboard(piece, known)
  }

  @pieces[piece] = placement
}

// The new weight replaces the old one, so a move to the same spot corrects a weight.
pub fn Stowage.move(edit self, piece: Name, placement: Placement) {
  claim succeeds == ((old self).is_open_to(piece, placement.spot) and (old @pieces).has(piece))
  claim if succeeds { @pieces.get(piece) == placement }
  claim same_apart_from(piece, old self, self)
  claim if fails { identical(self, old self) }

  @check_open(piece, placement.spot)
  if not @pieces.has(piece) { fail Refusal.not_aboard(piece) }
  @pieces[piece] = placement
}

// The spot has to match, or a late report could pull a piece that has since been stowed elsewhere.
pub fn Stowage.pull(edit self, piece: Name, from: Spot) {
  claim succeeds == ((old self).is_open_to(piece, from) and (old @pieces).get(piece)?.spot == from)
  claim if succeeds { not @pieces.has(piece) }
  claim same_apart_from(piece, old self, self)
  claim if fails { identical(self, old self) }

  @check_open(piece, from)
  known = @pieces.get(piece) else fail Refusal.not_aboard(piece)
  if known.spot != from { fail Refusal.elsewhere(piece, known) }
  prove every door in @closed {
    identical(
      @pieces.entry_list()
        .filter(entry => entry.key != piece)
        .filter(entry => entry.value.spot.compartment == door),
      @behind(door),
    )
  } by {
    removal_elsewhere(@pieces.entry_list(), piece, door)
  }

  @pieces.retain((other, _) => other != piece)
}

// Closing a door again does nothing, so a supervisor who got no reply can repeat the message.
pub fn Stowage.close(edit self, compartment: Name) {
  claim @closed.has(compartment) and identical(@pieces, old @pieces)
  claim every other: Name {
    other == compartment or @closed.has(other) == (old @closed).has(other)
  }

  @closed.add(compartment)
}

// A request touches the compartment that it names, if any, and the one that its piece is in.
pub fn Stowage.check_open(self, piece: Name, named: read Spot?) {
  if named is some(spot) and @closed.has(spot.compartment) { fail Refusal.closed(spot.compartment) }
  if @closed_door_of(piece) is some(door) { fail Refusal.closed(door) }
}

pub spec fn Stowage.is_open_to(self, piece: Name, named: Spot) -> Bool {
  every door in @closed { door != named.compartment and not @contents(door).has(piece) }
}

pub spec fn same_apart_from(piece: Name, before: Stowage, after: Stowage) -> Bool {
  every other: Name {
    other == piece or after.pieces.get(other) == before.pieces.get(other)
  }
}

// Removing a piece that isn't behind a door leaves the list of those that are as it was.
proof fn removal_elsewhere(entries: [MapEntry<Name, Placement>], piece: Name, door: Name) {
  require every entry in entries { entry.key != piece or entry.value.spot.compartment != door }
  claim identical(
    entries
      .filter(entry => entry.key != piece)
      .filter(entry => entry.value.spot.compartment == door),
    entries.filter(entry => entry.value.spot.compartment == door),
  )

  if entries.size > 0 { removal_elsewhere(entries[..entries.size - 1], piece, door) }
}

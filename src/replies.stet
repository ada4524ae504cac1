// Writes the replies, as README.md describes them.
import ./cargo { Name, Placement, Spot }
import ./flight { Flight }
import ./refusal { Refusal }

pub fn ok(lines: [Text]) -> Text {
  var reply = "OK {lines.size}\n"
  for line in lines { reply.add("{line}\n") }
  reply
}

pub fn refused(refusal: Refusal) -> Text {
  reason = match refusal {
    :bad_arguments => "bad-arguments"
    :bad_name => "bad-name"
    :bad_weight => "bad-weight"
    :unknown_compartment(compartment) => "unknown-compartment {compartment}"
    :unknown_position(spot) => "unknown-position {spot_words(spot)}"
    :already_aboard(piece, known) => "already-aboard {piece} {placement_words(known)}"
    :not_aboard(piece) => "not-aboard {piece}"
    :elsewhere(piece, known) => "elsewhere {piece} {placement_words(known)}"
    :too_many_unplanned => "too-many-unplanned"
  }

  "ERR {reason}\n"
}

pub fn compartment_line(flight: Flight, compartment: Name) -> Text {
  total = flight.stowage.contents(compartment).values().sum(piece => piece.kg)
  planned = flight.plan.pieces.values().filter(piece => piece.spot.compartment == compartment)
  "COMPARTMENT {compartment} total {total} planned {planned.sum(piece => piece.kg)}"
}

fn spot_words(spot: Spot) -> Text { "{spot.compartment} {spot.position}" }

fn placement_words(placement: Placement) -> Text { "{spot_words(placement.spot)} {placement.kg}" }

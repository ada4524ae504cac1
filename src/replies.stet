// Writes the replies, as README.md describes them.
import ./cargo { Name }
import ./plan { Plan }
import ./refusal { Refusal }

pub fn ok(lines: [Text]) -> Text {
  var reply = "OK {lines.size}\n"
  for line in lines { reply.add("{line}\n") }
  reply
}

pub fn refused(refusal: Refusal) -> Text {
  reason = match refusal {
    :bad_arguments => "bad-arguments"
    :bad_name => "bad-name"
    :bad_weight => "bad-weight"
    :unknown_compartment(compartment) => "unknown-compartment {compartment}"
  }

  "ERR {reason}\n"
}

pub fn compartment_line(plan: Plan, compartment: Name) -> Text {
  planned = plan.pieces.values().filter(piece => piece.spot.compartment == compartment)
  "COMPARTMENT {compartment} planned {planned.sum(piece => piece.kg)}"
}

// Parses a line into a request. README.md lists the commands.
import ./cargo { BadField, Name }
import ./refusal { Refusal }

pub type Request = query(compartment: Name?)

// Returns none if the line doesn't begin with one of the commands.
pub fn parse(line: Str) -> Request? fails Refusal {
  parse_words(line.upper_ascii().words().list()) catch BadField(field) {
    match field {
      :name => fail Refusal.bad_name
      :weight => fail Refusal.bad_weight
    }
  }
}

fn parse_words(words: [Str]) -> Request? {
  match words {
    ["QUERY"] => :query(none)
    ["QUERY", compartment] => :query(cargo.parse_name(compartment))
    ["QUERY", ..] => fail Refusal.bad_arguments
    else => none
  }
}

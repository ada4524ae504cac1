// Parses a line into a request. README.md lists the commands.
import ./cargo { BadField, Name }
import ./flight { Change }
import ./refusal { Refusal }

pub type Request = change(Change) | acknowledge(order: Int) | query(compartment: Name?) | orders

// Returns the token in a HELLO, which is the only word of the protocol whose case matters.
pub fn parse_hello(line: Str) -> Text? {
  [command, token] = line.words().list() else return none
  if command.equals_no_case_ascii("HELLO") { token } else { none }
}

// Returns none if the line doesn't begin with one of the commands.
pub fn parse(line: Str) -> Request? fails Refusal {
  parse_words(line.upper_ascii().words().list()) catch BadField(field) {
    match field {
      :name => fail Refusal.bad_name
      :weight => fail Refusal.bad_weight
    }
  }
}

fn parse_words(words: [Str]) -> Request? {
  match words {
    ["LOAD", piece, compartment, position, kg] =>
      :change(:load(cargo.parse_name(piece), cargo.parse_placement(compartment, position, kg)))
    ["MOVE", piece, compartment, position, kg] =>
      :change(:move(cargo.parse_name(piece), cargo.parse_placement(compartment, position, kg)))
    ["PULL", piece, compartment, position, kg] =>
      :change(:pull(cargo.parse_name(piece), cargo.parse_placement(compartment, position, kg).spot))
    ["CLOSE", compartment] => :change(:close(cargo.parse_name(compartment)))
    ["ACK", order] => :acknowledge(order.parse_digits(10) else fail Refusal.bad_arguments)
    ["ORDERS"] => :orders
    ["QUERY"] => :query(none)
    ["QUERY", compartment] => :query(cargo.parse_name(compartment))
    ["LOAD" | "MOVE" | "PULL" | "CLOSE" | "ACK" | "ORDERS" | "QUERY", ..] =>
      fail Refusal.bad_arguments
    else => none
  }
}

// Parses a line into a request. README.md lists the commands.
import ./cargo { BadField, Name }
import ./flight { Change }
import ./refusal { Refusal }

pub const max_line_size = 512
const max_number_digits = 15

pub type Request =
  | change(change: Change, number: Int?)  // Only a LOAD, a MOVE or a PULL may have a number.
  | acknowledge(order: Int)
  | query(compartment: Name?)
  | orders

// Returns the token in a HELLO, which is the only word of the protocol whose case matters.
pub fn parse_hello(line: Str) -> Text? {
  [command, token] = line.words().list() else return none
  if command.equals_no_case_ascii("HELLO") { token } else { none }
}

pub fn hello_can_carry(token: Str) -> Bool {
  line = "HELLO {token}"
  line.size <= max_line_size and parse_hello(line) == token
}

// Returns none if the line doesn't begin with one of the commands.
pub fn parse(line: Str) -> Request? fails Refusal {
  parse_words(line.upper_ascii().words().list()) catch BadField(field) {
    match field {
      :name => fail Refusal.bad_name
      :weight => fail Refusal.bad_weight
    }
  }
}

fn parse_words(words: [Str]) -> Request? {
  match words {
    ["LOAD" | "MOVE" | "PULL", _, _, _, _, last] => {
      number = parse_number(last) else fail Refusal.bad_arguments
      :change(parse_report(words[..5]), number)
    }
    ["LOAD" | "MOVE" | "PULL", ..] => :change(parse_report(words), none)
    ["CLOSE", compartment] => :change(:close(cargo.parse_name(compartment)), none)
    ["ACK", order] => :acknowledge(order.parse_digits(10) else fail Refusal.bad_arguments)
    ["ORDERS"] => :orders
    ["QUERY"] => :query(none)
    ["QUERY", compartment] => :query(cargo.parse_name(compartment))
    ["CLOSE" | "ACK" | "ORDERS" | "QUERY", ..] => fail Refusal.bad_arguments
    else => none
  }
}

fn parse_report(words: [Str]) -> Change {
  match words {
    ["LOAD", piece, compartment, position, kg] =>
      :load(cargo.parse_name(piece), cargo.parse_placement(compartment, position, kg))
    ["MOVE", piece, compartment, position, kg] =>
      :move(cargo.parse_name(piece), cargo.parse_placement(compartment, position, kg))
    ["PULL", piece, compartment, position, kg] =>
      :pull(cargo.parse_name(piece), cargo.parse_placement(compartment, position, kg).spot)
    else => fail Refusal.bad_arguments
  }
}

fn parse_number(word: Str) -> Int? {
  digits = try word.strip_prefix("#")
  number = try digits.parse_digits(10)
  if digits.size <= max_number_digits and number >= 1 { number } else { none }
}

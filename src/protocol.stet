// Parses a line into a request. README.md lists the commands.
import ./cargo { BadField, Kg, Name, Spot }
import ./flight { Change }
import ./plan { Entry }
import ./refusal { Refusal }
import ./revisions { Entries }

pub const max_line_size = 512
const max_number_digits = 15

// A revision has its supervisor's name, which comes from the sign-in and never from the line. It
// and a limit have requests of their own, which only a supervisor may make.
type HoldChange = Change where it is not :revise(_, _) | :limit(_, _) | :refusal

pub type Request =
  | change(change: HoldChange, number: Int?)  // Only a LOAD, a MOVE or a PULL may have a number.
  | revise(entries: Entries, number: Int?)
  | limit(spot: Spot, kg: Kg, number: Int?)
  | acknowledge(order: Int)
  | query(compartment: Name?)
  | orders
  | revisions

pub fn Request.number(self) -> Int? {
  match self {
    :change(_, number) | :revise(_, number) | :limit(_, _, number) => number
    :acknowledge(_) | :query(_) | :orders | :revisions => none
  }
}

// Returns the token in a HELLO, which is the only word of the protocol whose case matters.
pub fn parse_hello(line: Str) -> Text? {
  [command, token] = line.words().list() else return none
  if command.equals_no_case_ascii("HELLO") { token } else { none }
}

pub fn hello_can_carry(token: Str) -> Bool {
  line = "HELLO {token}"
  line.size <= max_line_size and parse_hello(line) == token
}

// Returns none if the line doesn't begin with one of the commands.
pub fn parse(line: Str) -> Request? fails Refusal {
  parse_words(line.upper_ascii().words().list()) catch BadField(field) {
    match field {
      :name => fail Refusal.bad_name
      :weight => fail Refusal.bad_weight
    }
  }
}

fn parse_words(words: [Str]) -> Request? {
  match words {
    ["LOAD" | "MOVE" | "PULL", _, _, _, _, last] => {
      number = parse_number(last) else fail Refusal.bad_arguments
      :change(parse_report(words[..5]), number)
    }
    ["LOAD" | "MOVE" | "PULL", ..] => :change(parse_report(words), none)
    ["PLAN", _, _, _, _, ..] if words.size % 4 == 2 => {
      number = parse_number(words[words.size - 1]) else fail Refusal.bad_arguments
      :revise(parse_entries(words[1..words.size - 1]), number)
    }
    ["PLAN", _, _, _, _, ..] if words.size % 4 == 1 => :revise(parse_entries(words[1..]), none)
    ["UNPLAN", piece, last] => {
      number = parse_number(last) else fail Refusal.bad_arguments
      :revise(parse_removal(piece), number)
    }
    ["UNPLAN", piece] => :revise(parse_removal(piece), none)
    ["LIMIT", compartment, position, kg, last] => {
      number = parse_number(last) else fail Refusal.bad_arguments
      :limit(cargo.parse_spot(compartment, position), cargo.parse_kg(kg), number)
    }
    ["LIMIT", compartment, position, kg] =>
      :limit(cargo.parse_spot(compartment, position), cargo.parse_kg(kg), none)
    ["CLOSE", compartment] => :change(:close(cargo.parse_name(compartment)), none)
    ["ACK", order] => :acknowledge(order.parse_digits(10) else fail Refusal.bad_arguments)
    ["ORDERS"] => :orders
    ["REVISIONS"] => :revisions
    ["QUERY"] => :query(none)
    ["QUERY", compartment] => :query(cargo.parse_name(compartment))
    ["PLAN" | "UNPLAN" | "LIMIT" | "CLOSE" | "ACK" | "ORDERS" | "REVISIONS" | "QUERY", ..] =>
      fail Refusal.bad_arguments
    else => none
  }
}

fn parse_report(words: [Str]) -> HoldChange {
  match words {
    ["LOAD", piece, compartment, position, kg] =>
      :load(cargo.parse_name(piece), cargo.parse_placement(compartment, position, kg))
    ["MOVE", piece, compartment, position, kg] =>
      :move(cargo.parse_name(piece), cargo.parse_placement(compartment, position, kg))
    ["PULL", piece, compartment, position, kg] =>
      :pull(cargo.parse_name(piece), cargo.parse_placement(compartment, position, kg).spot)
    else => fail Refusal.bad_arguments
  }
}

// Each piece has four words. As in a report, a bad name comes before a bad weight, wherever it is.
fn parse_entries(words: [Str]) -> Entries {
  pieces = List.filled_by(words.size / 4, i => words[4 * i])
  if pieces.any(piece => pieces.count(other => other == piece) > 1) { fail Refusal.bad_arguments }

  for i, word in words {
    if i % 4 != 3 { _ = cargo.parse_name(word) }
  }

  entries = words.chunks(4).map(part => {
    [piece, compartment, position, kg] = part else fail Refusal.bad_arguments
    Entry { piece: cargo.parse_name(piece), to: cargo.parse_placement(compartment, position, kg) }
  })

  Entries.of(entries) else panic("no piece is named twice")
}

fn parse_removal(piece: Str) -> Entries { [Entry { piece: cargo.parse_name(piece), to: none }] }

fn parse_number(word: Str) -> Int? {
  digits = try word.strip_prefix("#")
  number = try digits.parse_digits(10)
  if digits.size <= max_number_digits and number >= 1 { number } else { none }
}

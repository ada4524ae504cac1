// Parses a line into a request. README.md lists the commands.
import ./cargo { BadField, Name }
import ./flight { Change }
import ./plan { Entry }
import ./refusal { Refusal }
import ./revisions { Entries }

pub const max_line_size = 512
const max_number_digits = 15

// Only the server itself records a refusal.
type AskedChange = Change where it is not :refusal

pub type Command = change(AskedChange) | query(compartment: Name?) | orders | revisions

pub data Request { command: Command, number: Int? } where number is none or may_be_numbered(command)

fn may_be_numbered(command: Command) -> Bool {
  command is :change(:load(_, _) | :move(_, _) | :pull(_, _) | :revise(_, _) | :limit(_, _))
}

// A revision or an acknowledgment is recorded in a name, which has to be its sender's.
pub fn Request.is_from(self, sender: Str) -> Bool {
  match @command {
    :change(:revise(_, name) | :acknowledge(_, name)) => name == sender
    else => true
  }
}

// Returns the token in a HELLO, which is the only word of the protocol whose case matters.
pub fn parse_hello(line: Str) -> Text? {
  [command, token] = line.words().list() else return none
  if command.equals_no_case_ascii("HELLO") { token } else { none }
}

pub fn hello_can_carry(token: Str) -> Bool {
  line = "HELLO {token}"
  line.size <= max_line_size and parse_hello(line) == token
}

// Returns none if the line doesn't begin with one of the commands. `sender` is the name that the
// handheld signed in with.
pub fn parse(line: Str, sender: Str) -> Request? fails Refusal {
  claim if succeeds and result is some(request) { request.is_from(sender) }

  parse_words(line.upper_ascii().words().list(), sender) catch BadField(field) {
    match field {
      :name => fail Refusal.bad_name
      :weight => fail Refusal.bad_weight
    }
  }
}

fn parse_words(words: [Str], sender: Str) -> Request? {
  if not has_word_for_number(words) {
    return Request { command: try parse_command(words, sender), number: none }
  }

  last = words.size - 1
  number = parse_number(words[last]) else fail Refusal.bad_arguments
  Request { command: try parse_command(words[..last], sender), number }
}

// Whether this is a command that may be numbered, with one word more than it needs. A `#` can't
// tell that, since one that stands in a weight's place is a bad weight.
fn has_word_for_number(words: [Str]) -> Bool {
  match words {
    ["LOAD" | "MOVE" | "PULL", ..] => words.size == 6
    ["PLAN", ..] => words.size % 4 == 2
    ["UNPLAN", ..] => words.size == 3
    ["LIMIT", ..] => words.size == 5
    else => false
  }
}

fn parse_command(words: [Str], sender: Str) -> Command? {
  match words {
    ["LOAD", piece, compartment, position, kg] =>
      :change(:load(cargo.parse_name(piece), cargo.parse_placement(compartment, position, kg)))
    ["MOVE", piece, compartment, position, kg] =>
      :change(:move(cargo.parse_name(piece), cargo.parse_placement(compartment, position, kg)))
    ["PULL", piece, compartment, position, kg] =>
      :change(:pull(cargo.parse_name(piece), cargo.parse_placement(compartment, position, kg).spot))
    ["CLOSE", compartment] => :change(:close(cargo.parse_name(compartment)))
    ["PLAN", _, _, _, _, ..] if words.size % 4 == 1 =>
      :change(:revise(parse_entries(words[1..]), sender))
    ["UNPLAN", piece] => :change(:revise(parse_removal(piece), sender))
    ["LIMIT", compartment, position, kg] =>
      :change(:limit(cargo.parse_spot(compartment, position), cargo.parse_kg(kg)))
    ["ACK", order] =>
      :change(:acknowledge(order.parse_digits(10) else fail Refusal.bad_arguments, sender))
    ["ORDERS"] => :orders
    ["REVISIONS"] => :revisions
    ["QUERY"] => :query(none)
    ["QUERY", compartment] => :query(cargo.parse_name(compartment))
    ["LOAD" | "MOVE" | "PULL" | "CLOSE" | "PLAN" | "UNPLAN" | "LIMIT" | "ACK", ..]
      | ["ORDERS" | "REVISIONS" | "QUERY", ..] => fail Refusal.bad_arguments
    else => none
  }
}

// Each piece has four words. As in a report, a bad name comes before a bad weight, wherever it is.
fn parse_entries(words: [Str]) -> Entries {
  pieces = List.filled_by(words.size / 4, i => words[4 * i])
  if pieces.any(piece => pieces.count(other => other == piece) > 1) { fail Refusal.bad_arguments }

  for i, word in words {
    if i % 4 != 3 { _ = cargo.parse_name(word) }
  }

  entries = words.chunks(4).map(part => {
    [piece, compartment, position, kg] = part else fail Refusal.bad_arguments
    Entry { piece: cargo.parse_name(piece), to: cargo.parse_placement(compartment, position, kg) }
  })

  Entries.of(entries) else panic("no piece is named twice")
}

fn parse_removal(piece: Str) -> Entries { [Entry { piece: cargo.parse_name(piece), to: none }] }

fn parse_number(word: Str) -> Int? {
  digits = try word.strip_prefix("#")
  number = try digits.parse_digits(10)
  if digits.size <= max_number_digits and number >= 1 { number } else { none }
}

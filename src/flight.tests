// Sends generated lines through the parser to a flight, and checks the rules against a plain list
// that's written from the spec's words.
import ./protocol
import ./reconcile { reconcile }
import ./replies
import ./samples

// These match samples.plan_text. MAIL isn't in the plan.
table Piece | planned: Position? {
  ake1      | :f1
  ake2      | :f2
  pmc3      | :a1
  mail      | none
}

table Position | door: Door | limit: Int {
  f1           | :fwd       | 1500
  f2           | :fwd       | 1500
  a1           | :aft       | 1000
}

type Door = fwd | aft

table Weight | kg: Int {
  light      | 1
  half       | 750
  heavy      | 1000
}

data Row { piece: Piece, position: Position, weight: Weight }
type Step = load(Row) | move(Row) | pull(Row) | close(Door)
type Model { rows: List<Row> = [], closed: List<Door> = [] }

// Returns whether the step is accepted.
fn Model.take_step(edit self, step: Step) -> Bool {
  row = match step {
    :load(row) | :move(row) | :pull(row) => row
    :close(door) => {
      @closed.push(door)
      return true
    }
  }

  known: Row? = @rows.first_where(other => other.piece == row.piece)
  if @closed.any(door => door == row.position.door or door == known?.position.door) { return false }
  if step is :load(_) and (known else row) != row { return false }
  if step is :move(_) and known is none { return false }
  if step is :pull(_) and known?.position != row.position { return false }

  @rows.retain(other => other.piece != row.piece)
  if step is not :pull(_) { @rows.push(row) }
  true
}

fn words(row: Row) -> Text {
  "{row.piece.name} {row.position.door.name} {row.position.name} {row.weight.kg}"
}

fn line_for(step: Step) -> Text {
  match step {
    :load(row) => "load {words(row)}"
    :move(row) => "move {words(row)}"
    :pull(row) => "pull {words(row)}"
    :close(door) => "close {door.name}"
  }
}

fn Flight.accepts(edit self, line: Str) -> Bool {
  some(protocol.Request { command: :change(change), number: none }) =
    protocol.parse(line, "red") else panic("{line} isn't a change")
  @apply(change) catch _ { return false }
  true
}

// A compartment's lines, as a handheld gets them but in lower case.
fn Flight.lines(self, door: Door) -> List<Text> {
  compartment = cargo.parse_name(door.name)
  found = reconcile(@plan.limits, @plan_for(compartment), @stowage, compartment)
  replies.compartment_lines(found).map(line => line.lower_ascii())
}

fn Model.check_lines(self, door: Door, lines: [Text]) {
  inside = @rows.filter(row => row.position.door == door)
  expect lines[0].contains(" total {inside.sum(row => row.weight.kg)} ")

  for position in Position.all {
    kg = inside.filter(row => row.position == position).sum(row => row.weight.kg)
    overload = "overload {door.name} {position.name} {kg} limit {position.limit}"
    expect lines.has(overload) == (kg > position.limit)
  }

  in_sight = if @closed.has(door) { inside } else { @rows }
  for piece in Piece.all {
    row = in_sight.first_where(other => other.piece == piece)
    mentions = lines
      .filter(line => line.contains(" {piece.name} "))
      .map(line => copy line.cut_text(" planned").0)
    expected: List<Text> = match row {
      none if piece.planned?.door == door => ["missing {piece.name}"]
      some(found) if piece.planned?.door == door => [
        "{if found.position == piece.planned { "in-place" } else { "misplaced" }} {words(found)}",
      ]
      some(found) if found.position.door == door => ["stray {words(found)}"]
      else => []
    }

    expect mentions == expected
  }
}

// `first` is loaded before the steps, so that few of them name a piece that isn't aboard.
test "a flight agrees with a plain list" (first: List<Row>, steps: List<Step>) {
  var flight = Flight.new(plan.parse(samples.plan_text)), model = Model {}
  var final_lines = Map<Door, List<Text>>(), issued = List<Int>()
  for step in first.map(row => Step.load(row)) + steps {
    before = copy flight.orders.open
    expect flight.accepts(line_for(step)) == model.take_step(step)

    for door in Door.all {
      model.check_lines(door, flight.lines(door))
      if model.closed.has(door) {
        expect final_lines.get_or_insert(door, flight.lines(door)) == flight.lines(door)
      }
    }

    for number, order in flight.orders.open {
      if before.get(number) == order { continue }
      expect issued.all(earlier => earlier < number)
      issued.push(number)
    }

    // A piece in the wrong place has exactly one order, unless its door has closed.
    for row in model.rows {
      if row.position == row.piece.planned { continue }
      count =
        flight.orders.open.count((_, order) => order.reload.piece.lower_ascii() == row.piece.name)
      expect count == if model.closed.has(row.position.door) { 0 } else { 1 }
    }

    expect bytes.try_decode<Flight>(bytes.encode(flight)) == flight
  }
}

test "unplanned pieces have a limit, which keeps out nothing but another of them" {
  // These skip `apply`, which would work out every order again for each one.
  var aboard = Stowage.new()
  for i in 1..2_000 {
    aboard.load("BAG{i}", cargo.parse_placement("AFT", "A1", "1"))
  }

  var flight = Flight { plan: plan.parse(samples.plan_text), stowage: aboard }

  expect flight.accepts("LOAD AKE1 FWD F1 1200")
  expect flight.accepts("LOAD BAG2000 AFT A1 1")
  expect flight.apply(
    :load("EXTRA", cargo.parse_placement("AFT", "A1", "1"))
  ) fails :too_many_unplanned

  expect flight.accepts("LOAD AKE2 FWD F2 900")
  expect flight.accepts("LOAD BAG1 AFT A1 1")
  expect flight.accepts("PULL BAG1 AFT A1 1")
  expect flight.accepts("LOAD EXTRA AFT A1 1")
}

// ## Revisions

fn entry(piece: Str, compartment: Str, position: Str, kg: Str) -> Entry {
  Entry { piece: cargo.parse_name(piece), to: cargo.parse_placement(compartment, position, kg) }
}

fn removal(piece: Str) -> Entry { Entry { piece: cargo.parse_name(piece), to: none } }

fn Flight.sue_revises(edit self, entries: List<Entry>) { @apply(:revise(entries, "sue")) }

test "a revised piece keeps its turn, and an added one goes last, even if it was there before" {
  var flight = Flight.new(plan.parse(samples.plan_text))
  flight.sue_revises([entry("NEW", "AFT", "A1", "1"), entry("AKE2", "FWD", "F1", "300")])
  expect flight.plan.pieces.keys() == ["AKE1", "AKE2", "PMC3", "NEW"]

  flight.sue_revises([removal("AKE1")])
  flight.sue_revises([entry("AKE1", "FWD", "F1", "1200")])
  expect flight.plan.pieces.keys() == ["AKE2", "PMC3", "NEW", "AKE1"]
  expect flight.revisions.lines.map(line => line.number) == [1, 1, 2, 3]
  expect flight.first_plan() == plan.parse(samples.plan_text)
}

test "a closed compartment keeps the plan that it closed with, even if it's closed again" {
  var flight = Flight.new(plan.parse(samples.plan_text))
  flight.sue_revises([entry("NEW", "FWD", "F1", "300")])
  flight.apply(:close("FWD"))
  as_closed = flight.lines(:fwd)
  expect as_closed.has("missing new planned fwd f1 300")

  flight.sue_revises([removal("AKE1"), entry("NEW", "AFT", "A1", "200")])
  expect flight.lines(:fwd) == as_closed
  expect flight.lines(:aft).has("missing new planned aft a1 200")
  flight.apply(:close("FWD"))
  expect flight.lines(:fwd) == as_closed
}

test "a revision may take a flight to each of its limits, but not past one" {
  // These skip `apply`, which would work out every order again for each one.
  var aboard = Stowage.new(), pieces = "", record = Revisions.new()
  bag = cargo.parse_placement("AFT", "A1", "1")
  for i in 1..2_000 {
    aboard.load("BAG{i}", bag)
    pieces.add("PIECE P{i} AFT A1 1\n")
  }

  for piece in ["P1", "P2"] { aboard.load(piece, bag) }
  first = plan.parse("POSITION AFT A1 9000\n{pieces}")
  record.add(List.filled(1_996, entry("P3", "AFT", "A1", "1")), first, "sue")
  var flight = Flight { plan: first, stowage: aboard, revisions: record }

  (one, two) = (entry("ONE", "AFT", "A1", "1"), entry("TWO", "AFT", "A1", "1"))
  expect flight.sue_revises([one, two]) fails :too_many_planned
  flight.sue_revises([one])
  flight.sue_revises([removal("P1")])
  expect flight.sue_revises([removal("P2")]) fails :too_many_unplanned
  flight.sue_revises([two])

  // There's room for one more line, and a piece that doesn't change needs none.
  (heavy_3, heavy_4) = (entry("P3", "AFT", "A1", "2"), entry("P4", "AFT", "A1", "2"))
  expect flight.sue_revises([heavy_3, heavy_4]) fails :too_many_revisions
  flight.sue_revises([one, heavy_3])
  flight.sue_revises([one])
  expect flight.revisions.lines.size == 2_000

  expect flight.sue_revises([entry("SIX", "AFT", "A1", "7000")]) fails :no_room(_, 9001, 9000)
  expect flight.sue_revises([entry("SIX", "AFT", "A1", "1")]) fails :too_many_planned
  expect flight.sue_revises([removal("P2")]) fails :too_many_unplanned
  expect flight.sue_revises([removal("P4")]) fails :too_many_revisions
}

// ## Limits

fn Flight.limit_a1(edit self, kg: Kg) { @apply(:limit(cargo.parse_spot("AFT", "A1"), kg)) }

test "a limit may go down to what's planned, and back up to the plan file's" {
  var flight = Flight.new(plan.parse(samples.plan_text))
  expect flight.limit_a1(699) fails :no_room(_, 700, 699)
  flight.limit_a1(700)
  expect flight.lines(:aft).has("position aft a1 0 limit 700")
  expect flight.first_plan() == plan.parse(samples.plan_text) and flight.revisions.lines.is_empty()

  expect flight.limit_a1(1001) fails :too_high(_, 1000)
  flight.limit_a1(1000)
  expect flight.plan.limits.entry_list() == flight.first_plan().limits.entry_list()
}

test "a piece needs its planned room under a limit, unless it's behind a closed door" {
  var flight = Flight.new(plan.parse(samples.plan_text))
  expect flight.accepts("LOAD PMC3 FWD F1 5")
  expect flight.limit_a1(699) fails :no_room(_, 700, 699)
  flight.apply(:close("FWD"))
  flight.limit_a1(1)
}

test "a closed compartment keeps the limits that it closed with" {
  var flight = Flight.new(plan.parse(samples.plan_text))
  flight.limit_a1(800)
  flight.apply(:close("AFT"))
  as_closed = flight.lines(:aft)
  expect as_closed.has("position aft a1 0 limit 800")

  expect flight.limit_a1(each(1, 700, 800, 1000, 1001)) fails :closed("AFT")
  flight.apply(:limit(cargo.parse_spot("FWD", "F1"), 1200))
  expect flight.lines(:aft) == as_closed
}

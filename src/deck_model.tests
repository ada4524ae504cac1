// A freighter of a real size, and a plain model of the replies to each request about it. It's
// written from README.md and NOTES.md, and uses none of the program's code.
import random

pub data Place { door: Text, position: Text }
pub data Row { piece: Text, place: Place, kg: Int }

pub type Step =
  | load(Row)
  | move(Row)
  | pull(Row)
  | close(Text)
  | ack(Int)
  | query(Text?)
  | orders
  | plan(List<Row>)
  | unplan(Text)
  | revisions
  | limit(Place, Int)

pub data Job { from: Place, words: Text }
pub data OpenOrder { number: Int, job: Job, team: Text? = none }
pub data Answered { user: Text, number: Int, reply: Text }

const first_limit = 3000
const doors: List<Text> = ["FWD", "MAIN", "AFT"]

// Each compartment has a P1, a P2 and a P3.
const places: List<Place> = doors.flat_map(door => {
  List.filled_by(if door == "MAIN" { 22 } else { 3 }, i => Place { door, position: "P{i + 1}" })
})

// The first six positions have two pieces each.
const planned: List<Row> = List.filled_by(places.size + 6, i => Row {
  piece: "U{i}",
  place: places[i % places.size],
  kg: 1200,
})

fn Place.words(self) -> Text { "{@door} {@position}" }

fn Row.words(self) -> Text { "{@piece} {@place.words()} {@kg}" }

pub fn plan_text() -> Text {
  (
    places.map(place => "POSITION {place.words()} {first_limit}")
      + planned.map(row => "PIECE {row.words()}")
  ).join("\n")
}

pub fn Step.line(self) -> Text {
  match self {
    :load(row) => "LOAD {row.words()}"
    :move(row) => "MOVE {row.words()}"
    :pull(row) => "PULL {row.words()}"
    :close(door) => "CLOSE {door}"
    :ack(number) => "ACK {number}"
    :query(door) => "QUERY {door else ""}"
    :orders => "ORDERS"
    :plan(rows) => "PLAN {rows.map(row => row.words()).join(" ")}"
    :unplan(piece) => "UNPLAN {piece}"
    :revisions => "REVISIONS"
    :limit(place, kg) => "LIMIT {place.words()} {kg}"
  }
}

pub data Model {
  aboard: List<Row> = [],
  closed: List<Text> = [],
  open_orders: List<OpenOrder> = [],
  last_order: Int = 0,
  answered: List<Answered> = [],
  plan: List<Row> = planned,
  plans_at_close: Map<Text, List<Row>> = Map(),
  revisions: List<List<Text>> = [],
  limits: Map<Place, Int> = Map.of(places, place => (place, first_limit)),
}

// Mostly reports that can be accepted, of which about half put a piece in its planned place.
pub fn Model.draw_step(self, edit rng: random.Rng, may_close: Bool) -> Step {
  index = rng.below(planned.size + 4)  // The last four aren't in the plan.
  piece = "U{index}"
  place = places[if rng.below(2) == 0 { index % places.size } else { rng.below(places.size) }]
  row = Row { piece, place, kg: [1199, 1200, 1500, 1501, 1801, 3001][rng.below(6)] }
  door = doors[rng.below(doors.size)]
  known = @aboard.first_where(other => other.piece == piece)
  match rng.below(20) {
    0 if may_close => :close(door)
    1 | 2 => :ack(@last_order + 1 - rng.below(min(@last_order + 2, 6)))
    3 => :query(door)
    4 => :query(none)
    5 => :orders
    6 => :load(row)
    7 => :move(row)
    8 => :pull(row)
    9 | 10 => if known is some(same) { :pull(same) } else { :load(row) }
    else => if known is none { :load(row) } else { :move(row) }
  }
}

// A piece is often planned where it is or where it already was, or at one of the few positions that
// are short of room. A PLAN never names a piece twice.
pub fn Model.draw_revision(self, edit rng: random.Rng) -> Step {
  var rows = List<Row>()
  for _ in 0..=rng.below(3) {
    piece = "U{rng.below(planned.size + 4)}"
    if rows.any(row => row.piece == piece) { continue }
    place = places[rng.below(if rng.below(2) == 0 { 6 } else { places.size })]
    drawn = Row { piece, place, kg: [600, 601, 1200, 1500, 1800][rng.below(5)] }
    rows.push(match rng.below(4) {
      0 => @aboard.first_where(row => row.piece == piece) else drawn
      1 => @plan.first_where(row => row.piece == piece) else drawn
      else => drawn
    })
  }

  match rng.below(10) {
    0 => :revisions
    1 | 2 => :unplan(rows[0].piece)
    else => :plan(rows)
  }
}

// Often for the position of a piece that a team is working on, and near a weight that's drawn.
pub fn Model.draw_limit(self, edit rng: random.Rng) -> Step {
  ordered = @plan.filter(row => {
    @open_orders.any(order => order.team is not none and order.job.words.contains(" {row.piece} "))
  })

  anywhere = places[rng.below(places.size)]
  place = if rng.below(3) > 0 { rng.choice(ordered)?.place else anywhere } else { anywhere }
  :limit(place, [600, 1199, 1200, 1499, 1500, 1800, 2400, 2700, 3000, 3001][rng.below(10)])
}

// Takes the step, and returns the exact reply.
pub fn Model.reply(edit self, user: Str, step: Step) -> Text {
  match step {
    :load(row) | :move(row) | :pull(row) => @report(user, step, row)
    :close(_) | :plan(_) | :unplan(_) | :limit(_, _) if user != "sue" => "ERR not-supervisor\n"
    :close(door) => {
      if not @closed.has(door) { @plans_at_close[door] = @plan }
      @closed.push(door)
      ok(@recalls_and_figures([door]))
    }
    :ack(number) => @acknowledge(user, number)
    :query(some(door)) => @account([door], @last_order)
    :query(none) => @account(doors, @last_order)
    :orders => ok(@open_orders.map(order_line))
    :plan(rows) => @plan_rows(rows)
    :unplan(piece) => @unplan(piece)
    :revisions => ok(@revisions.join([]))
    :limit(place, kg) => @set_limit(place, kg)
  }
}

// The same, for a report, a revision or a limit that ends with a number.
pub fn Model.reply_to_numbered(edit self, user: Str, step: Step, number: Int) -> Text {
  earlier = @answered.filter(request => request.user == user)
  if earlier.max_by(request => request.number) is some(highest) and number <= highest.number {
    ending = if highest.reply.starts_with("OK") { "" } else { " refused" }
    return "ERR old-number {highest.number}{ending}\n"
  }

  reply = @reply(user, step)
  @answered.push(Answered { user, number, reply })
  reply
}

fn Model.report(edit self, user: Str, step: Step, row: Row) -> Text {
  if @closed.has(row.place.door) { return "ERR closed {row.place.door}\n" }
  at = @aboard.find_where(other => other.piece == row.piece) else {
    if step is not :load(_) { return "ERR not-aboard {row.piece}\n" }
    @aboard.push(row)
    return @after_report(user, row.piece, [row.place.door])
  }

  known = @aboard[at]
  if @closed.has(known.place.door) { return "ERR closed {known.place.door}\n" }
  if step is :load(_) and known != row { return "ERR already-aboard {known.words()}\n" }
  if step is :pull(_) and known.place != row.place { return "ERR elsewhere {known.words()}\n" }

  if step is :pull(_) { @aboard.remove(at) } else { @aboard[at] = row }
  @after_report(user, row.piece, Set.of([known.place.door, row.place.door]).keys())
}

// The sender's own job with that piece ends without a word, if it ends.
fn Model.after_report(edit self, user: Str, piece: Text, shown: [Text]) -> Text {
  own = @open_orders.first_where(
    order => order.team == user and order.job.words.contains(" {piece} ")
  )?.number
  ok(@recalls_and_figures(shown, unspoken: own))
}

fn Model.plan_rows(edit self, rows: [Row]) -> Text {
  var revised = copy @plan
  for row in rows {
    if @closed.has(row.place.door) { return "ERR closed {row.place.door}\n" }
    if @shut_in(row.piece) is some(door) { return "ERR closed {door}\n" }
    match revised.find_where(other => other.piece == row.piece) {
      some(at) => revised[at] = row
      none => revised.push(row)
    }
  }

  coming = revised.filter(row => @shut_in(row.piece) is none)
  if rows.first_where(row => kg_at(coming, row.place) > @limits[row.place]) is some(row) {
    return "ERR no-room {@load_words(coming, row.place)}\n"
  }

  @adopt(revised, rows.map(row => row.piece))
}

fn Model.unplan(edit self, piece: Text) -> Text {
  if @plan.all(row => row.piece != piece) { return "ERR not-planned {piece}\n" }
  if @shut_in(piece) is some(door) { return "ERR closed {door}\n" }
  @adopt(@plan.filter(row => row.piece != piece), [piece])
}

fn Model.set_limit(edit self, place: Place, kg: Int) -> Text {
  if @closed.has(place.door) { return "ERR closed {place.door}\n" }
  coming_kg = kg_at(@plan.filter(row => @shut_in(row.piece) is none), place)
  if coming_kg > kg {
    return "ERR no-room {place.words()} {coming_kg} limit {kg}\n"
  }

  if kg > first_limit { return "ERR too-high {place.words()} limit {first_limit}\n" }

  @limits[place] = kg
  ok(@recalls_and_figures([place.door]))
}

fn Model.shut_in(self, piece: Text) -> Text? {
  @aboard.first_where(row => row.piece == piece and @closed.has(row.place.door))?.place.door
}

fn Model.adopt(edit self, revised: List<Row>, named: [Text]) -> Text {
  var lines = List<Text>()
  for piece in named {
    (from, to) = (entry_words(@plan, piece), entry_words(revised, piece))
    if from != to {
      lines.push("REVISION {@revisions.size + 1} {piece} from {from} to {to} by sue")
    }
  }

  if not lines.is_empty() { @revisions.push(lines) }
  concerned = (@plan + revised + @aboard).filter(row => named.has(row.piece))
  shown = doors.filter(door => {
    not @closed.has(door) and concerned.any(row => row.place.door == door)
  })

  @plan = revised
  ok(lines + @recalls_and_figures(shown))
}

fn Model.recalls_and_figures(edit self, shown: [Text], unspoken: Int? = none) -> List<Text> {
  var lines = List<Text>()
  jobs = @jobs()
  for order in @open_orders {
    if order.team is some(team) and not jobs.has(order.job) and order.number != unspoken {
      lines.push("RECALL {order.number} {team}")
    }
  }

  lines + @after_change(shown).lines()[1..].map(line => copy line)
}

fn entry_words(rows: [Row], piece: Text) -> Text {
  row = rows.first_where(other => other.piece == piece) else return "none"
  "{row.place.words()} {row.kg}"
}

fn Model.acknowledge(edit self, user: Str, number: Int) -> Text {
  if number < 1 or number > @last_order { return "ERR unknown-order {number}\n" }
  edit order = @open_orders.first_where(other => other.number == number)
    else return "ERR order-ended {number}\n"
  if order.team is some(team) and team != user { return "ERR order-taken {number} {team}\n" }
  order.team = user
  ok([order_line(order)])
}

fn Model.after_change(edit self, touched: [Text]) -> Text {
  (jobs, last_known) = (@jobs(), @last_order)
  @open_orders.retain(order => jobs.has(order.job))
  for job in jobs {
    if @open_orders.any(order => order.job == job) { continue }
    @last_order += 1
    @open_orders.push(OpenOrder { number: @last_order, job })
  }

  @account(touched, last_known)
}

fn Model.jobs(self) -> List<Job> {
  reachable = @aboard.filter(row => not @closed.has(row.place.door))
  var jobs = List<Job>(), kept = List<Row>()
  for wanted in @plan {
    row = reachable.first_where(other => other.piece == wanted.piece) else continue
    if row.kg <= wanted.kg { kept.push(Row { ..row, place: wanted.place }) }
  }

  for wanted in @plan {
    row = reachable.first_where(other => other.piece == wanted.piece) else continue
    if @closed.has(wanted.place.door) {
      jobs.push(job_for(row, "PULL", "door-closed"))
    } else if row.kg > wanted.kg and kg_at(kept, wanted.place) + row.kg > @limits[wanted.place] {
      jobs.push(job_for(row, "PULL", "overweight"))
    } else {
      if row.kg > wanted.kg { kept.push(Row { ..row, place: wanted.place }) }
      if row.place != wanted.place { jobs.push(job_for(row, "MOVE", "to {wanted.place.words()}")) }
    }
  }

  unplanned = reachable.filter(row => @plan.all(wanted => wanted.piece != row.piece))
  jobs + unplanned.map(row => job_for(row, "PULL", "unplanned"))
}

fn job_for(row: Row, verb: Str, ending: Str) -> Job {
  Job { from: row.place, words: "{verb} {row.piece} {row.place.words()} {ending}" }
}

fn Model.account(self, shown: [Text], last_known: Int) -> Text {
  orders = @open_orders.filter(order => order.number > last_known or shown.has(order.job.from.door))
  ok(shown.flat_map(door => @lines(door)) + orders.map(order_line))
}

fn Model.lines(self, door: Text) -> List<Text> {
  inside = @aboard.filter(row => row.place.door == door)
  wanted = (@plans_at_close.get(door) else @plan).filter(row => row.place.door == door)
  here = places.filter(place => place.door == door)
  (state, in_sight) = if @closed.has(door) { ("closed", inside) } else { ("open", @aboard) }
  [
    "COMPARTMENT {door} {state} total {inside.sum(row => row.kg)} planned {wanted.sum(row => row.kg)}",
  ]
    + here.map(place => "POSITION {@load_words(inside, place)}")
    + wanted.map(row => status_line(row, in_sight))
    + inside
      .filter(row => wanted.all(other => other.piece != row.piece))
      .map(row => "STRAY {row.words()}")
    + here
      .filter(place => kg_at(inside, place) > @limits[place])
      .map(place => "OVERLOAD {@load_words(inside, place)}")
}

fn status_line(wanted: Row, in_sight: [Row]) -> Text {
  ending = "planned {wanted.place.words()} {wanted.kg}"
  row = in_sight.first_where(other => other.piece == wanted.piece)
    else return "MISSING {wanted.piece} {ending}"
  "{if row.place == wanted.place { "IN-PLACE" } else { "MISPLACED" }} {row.words()} {ending}"
}

fn kg_at(rows: [Row], place: Place) -> Int {
  rows.filter(row => row.place == place).sum(row => row.kg)
}

fn Model.load_words(self, rows: [Row], place: Place) -> Text {
  "{place.words()} {kg_at(rows, place)} limit {@limits[place]}"
}

fn order_line(order: OpenOrder) -> Text {
  state = if order.team is some(team) { "acknowledged {team}" } else { "waiting" }
  "ORDER {order.number} {order.job.words} {state}"
}

fn ok(lines: [Text]) -> Text { "OK {lines.size}\n" + lines.map(line => "{line}\n").join("") }

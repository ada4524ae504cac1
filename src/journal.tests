// Opens logs that another build might have left, and ones that have lost some of their bytes.
import codec
import error
import io
import system { FakeDisk }
import ./cargo
import ./samples

with Fs, Disk, FileInfo, FileControl = FakeDisk.new()

fn sample_plan() -> Plan { plan.parse(samples.plan_text) }

fn first_record() -> List<u8> { bytes.encode(Record.snapshot_2(Flight.new(sample_plan()))) }

fn record_of(change: Change, last_order: Int) -> List<u8> {
  bytes.encode(Record.change(change, last_order))
}

fn numbered_record_of(change: Change, last_order: Int, number: Int) -> List<u8> {
  bytes.encode(Record.numbered_change(change, last_order, RequestId { sender: "red", number }))
}

// Writes a log that has these records, and then opens it as a restart would.
fn reopen(records: [List<u8>]) -> Journal {
  var log = wal.open_blocking("data", "flight", _ => true)
  for record in records { log.append(record) }
  if not records.is_empty() { count_file.begin("data") }
  wal.ended(log)
  open("data", sample_plan(), checkpoint_bytes: 1 << 20)
}

fn is_refused_as_damaged(records: [List<u8>]) -> Bool {
  _ = reopen(records) catch error.Error(e) { return e.exit_code() == 4 }
  false
}

// MAIL isn't in the plan, so loading it issues an order, and pulling it ends that order.
fn load_mail() -> Change { :load("MAIL", cargo.parse_placement("AFT", "A1", "5")) }

fn pull_mail() -> Change { :pull("MAIL", cargo.parse_spot("AFT", "A1")) }

test "a log's order numbers carry on, even if its orders have all ended" {
  var saved = reopen([first_record(), record_of(load_mail(), 1), record_of(pull_mail(), 1)])
  expect saved.flight.orders.open.is_empty()

  saved.commit(load_mail())
  expect saved.flight.orders.open.keys() == [2]
}

// If the build that wrote it had issued order 2, this one would go on to issue that number again.
test "a log is refused if its order numbers aren't the ones that this build works out" {
  (after_load, after_pull) = each((1, 2), (2, 2), (1, 0), (0, 0), (2, 1), (0, 1))
  expect is_refused_as_damaged([
    first_record(),
    record_of(load_mail(), after_load),
    record_of(pull_mail(), after_pull),
  ])
}

test "a log is refused if a record can't be read, or doesn't follow from those before it" {
  expect is_refused_as_damaged(
    each<List<List<u8>>>(
      [first_record(), copy "not a record".bytes],
      [record_of(:close("FWD"), 0)],
      [first_record(), record_of(pull_mail(), 0)],
      [first_record(), numbered_record_of(load_mail(), 0, 1)],
      [
        first_record(),
        numbered_record_of(load_mail(), 1, 1),
        numbered_record_of(pull_mail(), 1, 1),
      ],
      [first_record(), record_of(:close("AFT"), 0), record_of(load_mail(), 0)],
    )
  )
}

// The first record of a flight whose plan was `POSITION FWD F1 1500`, as the builds wrote it that
// chose overweight pieces by the plan's order alone.
const outdated_record =
  "c12ea183d970c392b2a482df30415f60628273b345dd4346574442463119dc0582df302bbb6060827f1097170060"

test "a log from a build with other rules for orders is refused with the reason, and is kept" {
  records: List<List<u8>> = [
    codec.from_hex(outdated_record) else panic("it isn't hex"),
    record_of(:close("FWD"), 0),
  ]
  var log = wal.open_blocking("data", "flight", _ => true)
  for record in records { log.append(record) }
  wal.ended(log)
  before = copy Fs.files

  _ = open("data", plan.parse("POSITION FWD F1 1500"), 1 << 20) catch error.Error(e) {
    expect e.exit_code() == 2 and "{e}".contains("an earlier build began this flight")
    expect Fs.files == before
    return
  }

  panic("it opened")
}

// A snapshot of the sample plan, with AKE2 at AFT A1 and FWD closed, as the builds wrote it that
// couldn't revise a plan.
const unrevisable_snapshot = """
  c1763c84ba39d970c392b2a481a6856082df30415f6644414b453182ca4f78d519b0048273b345dd434657444246314441
  4b453282ca4f78d51984038273b345dd4346574442463244504d433382ca4f78d519bc028273b345dd4341465442413166
  8273b345dd4346574442463119dc058273b345dd4346574442463219dc058273b345dd4341465442413119e80382df302b
  bb6244414b453282ca4f78d51984038273b345dd434146544241316143465744827f10971702620282f030985e834006b8
  159bea44414b45328273b345dd43414654424131c15391c00404e0
  """

test "a door that an earlier build closed keeps the first plan, through revisions and restarts" {
  snapshot = codec.from_hex(unrevisable_snapshot.replace("\n", "")) else panic("it isn't hex")
  var saved = reopen([snapshot])
  to = cargo.parse_placement("AFT", "A1", "300")
  saved.commit(:revise([plan.Entry { piece: "AKE2", to }], "sue"))
  saved.commit(:close("FWD"))
  wal.ended(saved.log)

  checkpoint_bytes = each(Checkpoints.all).bytes()
  _ = confirm([load_mail(), pull_mail()], checkpoint_bytes)
  found = confirm([], checkpoint_bytes)
  expect found.plan.pieces["AKE2"] == to
  expect found.plan_for("FWD").entry_list() == sample_plan().pieces.entry_list()
}

// ## Files that have lost something

// Every kind of change. Some issue no order, and some move no cargo.
fn changes() -> List<Change> {
  [
    load_mail(),
    pull_mail(),
    :load("AKE1", cargo.parse_placement("FWD", "F2", "1200")),
    :move("AKE1", cargo.parse_placement("FWD", "F1", "1200")),
    load_mail(),
    :acknowledge(3, "red"),
    :close("FWD"),
  ]
}

fn begin_or_open(checkpoint_bytes: Int) -> Journal {
  if Fs.files.is_empty() { return begin("data", sample_plan(), checkpoint_bytes) }
  open("data", sample_plan(), checkpoint_bytes)
}

// Commits the changes in one run, and returns the flight as it was last confirmed.
fn confirm(to_make: [Change], checkpoint_bytes: Int) -> Flight {
  var saved = begin_or_open(checkpoint_bytes)
  for change in to_make { saved.commit(change) }
  wal.ended(saved.log)
  saved.flight
}

fn expect_whole_or_refused(confirmed: Flight) {
  saved = open("data", sample_plan(), checkpoint_bytes: 1 << 20) catch error.Error(e) {
    expect e.exit_code() == 4
    return
  }

  expect saved.flight == confirmed
}

fn put_log_back(older: Map<Text, List<u8>>) {
  for name in ["flight.0", "flight.1"] {
    file: Path = "data/{name}"
    if older.get("data/{name}") is some(contents) {
      io.save(file, contents)
    } else {
      io.remove(file)
    }
  }
}

type Checkpoints = often | none_due

fn Checkpoints.bytes(self) -> Int {
  if self is :often { 1 } else { 1 << 20 }
}

test "whichever file loses its end, a restart has every confirmed change or is refused" {
  set_time_limit(120s)
  confirmed = confirm(changes()[..each(1..=changes().size)], each(Checkpoints.all).bytes())
  name = each(Fs.files.keys())
  var contents = copy Fs.files[name]
  size = contents.size
  used = (contents.find_last_where(byte => byte != 0) else 0) + 1
  contents.truncate(each(0..used))
  if each(true, false) { contents.grow_to(size, 0) }
  Fs.files[name] = contents
  expect_whole_or_refused(confirmed)
}

// A copy may take the files in any order, and stop anywhere.
test "whichever files a copy lacks or cuts short, a restart has every change or is refused" {
  confirmed = confirm(changes()[..each(1, 4, changes().size)], each(Checkpoints.all).bytes())
  for name in Fs.files.keys() {
    used = (Fs.files[name].find_last_where(byte => byte != 0) else 0) + 1
    match each<Int?>(none, 0, used / 3, used * 2 / 3, used - 1, used) {
      some(size) => Fs.files[name].truncate(size)
      none => Fs.files.swap_remove(name)
    }
  }

  before = copy Fs.files
  if before.is_empty() {
    expect open("data", sample_plan(), 1 << 20) fails error.Error { cause: :setting, .. }
    return
  }

  // Nor is another flight begun over what's left.
  expect begin("data", sample_plan(), 1 << 20) fails error.Error { cause: :setting, .. }
  expect Fs.files == before
  expect_whole_or_refused(confirmed)
}

test "if the log is an older copy or is gone, a restart has every confirmed change or is refused" {
  checkpoint_bytes = each(Checkpoints.all).bytes()
  count = each(1..=changes().size)
  copied_at = each(0..count)
  if copied_at > 0 { _ = confirm(changes()[..copied_at], checkpoint_bytes) }
  older = copy Fs.files
  confirmed = confirm(changes()[copied_at..count], checkpoint_bytes)
  put_log_back(older)
  expect_whole_or_refused(confirmed)
}

test "a log that has lost a number is refused, even if its request changed no piece" {
  var first = begin("data", sample_plan(), checkpoint_bytes: 1 << 20)
  first.commit(load_mail(), RequestId { sender: "red", number: 1 })
  older = copy Fs.files
  first.commit(each(load_mail(), :refusal), RequestId { sender: "red", number: 2 })
  wal.ended(first.log)

  expect confirm([], checkpoint_bytes: 1 << 20).numbers.highest_from("red") == 2
  put_log_back(older)
  expect is_refused_as_damaged([])
}

test "a change stands if its count can't be saved, and the next start counts it" {
  var saved = begin("data", sample_plan(), checkpoint_bytes: 1 << 20)
  older = copy Fs.files
  Fs.denied.push("data/confirmed")
  saved.commit(:close("FWD"))
  wal.ended(saved.log)
  expect Fs.files["data/confirmed"] == "0\n"

  Fs.denied.clear()
  expect confirm([], checkpoint_bytes: 1 << 20).stowage.closed.has("FWD")
  put_log_back(older)
  expect is_refused_as_damaged([])
}

// Starts as --accept-loss does, and returns the flight that it found.
fn accept_loss(load_plan: Plan) -> Flight {
  saved = open_accepting_loss("data", load_plan, checkpoint_bytes: 1 << 20)
  wal.ended(saved.log)
  saved.flight
}

test "a count that's missing, damaged or ahead stops each start, until the loss is accepted" {
  kept = confirm([load_mail()], checkpoint_bytes: 1 << 20)
  older = copy Fs.files
  _ = confirm([pull_mail()], checkpoint_bytes: 1 << 20)
  put_log_back(older)
  match each<Text?>(none, "", "1", "one\n", "2\n") {
    some(contents) => io.save("data/confirmed", contents)
    none => io.remove("data/confirmed")
  }

  for _ in 0..2 { expect is_refused_as_damaged([]) }
  expect accept_loss(sample_plan()) == kept
  expect Fs.files["data/confirmed"] == "1\n"
  expect confirm([], checkpoint_bytes: 1 << 20) == kept
}

test "a loss isn't accepted with another plan, or if a new count can't be saved" {
  _ = confirm([load_mail()], checkpoint_bytes: 1 << 20)
  io.save("data/confirmed", "2\n")
  if each(true, false) {
    expect accept_loss(plan.parse("POSITION FWD F1 1500")) fails error.Error { cause: :setting, .. }
  } else {
    Fs.denied.push("data/confirmed")
    expect accept_loss(sample_plan()) fails io.Error { reason: :denied, .. }
  }

  expect Fs.files["data/confirmed"] == "2\n"
}

test "accepting a loss doesn't begin another flight where none of the log is left" {
  _ = confirm([load_mail()], checkpoint_bytes: 1 << 20)
  if each(true, false) {
    put_log_back(Map())
  } else {
    Fs.files["data/flight.0"].truncate(100)
    if each(true, false) { io.remove("data/confirmed") }
  }

  expect accept_loss(sample_plan()) fails error.Error { cause: :damaged, .. }
}

// ## First starts

// A first start makes fewer writes, syncs and other changes to the disk than this.
const first_start_steps = 32

fn try_to_begin() {
  saved = begin("data", sample_plan(), checkpoint_bytes: 1 << 20) catch _ { return }
  wal.ended(saved.log)
}

test "wherever a first start crashes, even twice, the folder either opens or takes a new flight" {
  set_time_limit(120s)
  Disk.snapshot_at = each(0..first_start_steps)
  try_to_begin()
  expect Disk.changes_tried < first_start_steps

  // It's killed at that step. A second try may then lose power at any of its own.
  with Fs, Disk, FileInfo, FileControl = Disk.at_snapshot() {
    if each(true, false) {
      Disk.power_loss_after = each(0..first_start_steps)
      try_to_begin()
      Disk.restart(each(0..4))
    }

    saved = open("data", sample_plan(), checkpoint_bytes: 1 << 20) catch error.Error(e) {
      expect e.exit_code() == 2
      begin("data", sample_plan(), checkpoint_bytes: 1 << 20)
    }

    expect saved.flight == Flight.new(sample_plan())
  }
}

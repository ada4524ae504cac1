// Opens logs that another build might have left, and ones that have lost some of their bytes.
import codec
import error
import io
import system { FakeDisk }
import ./cargo
import ./samples

with Fs, Disk, FileInfo, FileControl = FakeDisk.new()

fn sample_plan() -> Plan { plan.parse(samples.plan_text) }

fn other_plan() -> Plan { plan.parse("POSITION FWD F1 1500") }

fn first_record() -> List<u8> { bytes.encode(Record.snapshot_2(Flight.new(sample_plan()))) }

fn record_of(change: Change, last_order: Int) -> List<u8> {
  bytes.encode(Record.change(change, last_order))
}

fn numbered_record_of(change: Change, last_order: Int, number: Int) -> List<u8> {
  bytes.encode(Record.numbered_change(change, last_order, RequestId { sender: "red", number }))
}

table Checkpoints | bytes: Int {
  often           | 1
  none_due        | 1 << 20
}

fn begin_flight(checkpoints: Checkpoints = :none_due) -> Journal {
  begin("data", sample_plan(), checkpoints.bytes)
}

fn restart(checkpoints: Checkpoints = :none_due, load_plan: Plan = sample_plan()) -> Journal {
  open("data", load_plan, checkpoints.bytes)
}

fn restart_accepting_loss(load_plan: Plan = sample_plan()) -> Journal {
  open_accepting_loss("data", load_plan, Checkpoints.none_due.bytes)
}

// Ends the run, which frees the folder, and returns the flight as it was last confirmed.
fn stop(take saved: Journal) -> Flight {
  wal.ended(saved.log)
  saved.flight
}

fn commit_and_stop(take saved: Journal, to_make: [Change]) -> Flight {
  for change in to_make { saved.commit(change) }
  stop(saved)
}

fn is_refused_as_damaged() -> Bool {
  _ = restart() catch error.Error(e) { return e.exit_code() == 4 }
  false
}

fn write_log(records: [List<u8>]) {
  var log = wal.open_blocking("data", "flight", _ => true)
  for record in records { log.append(record) }
  wal.ended(log)
}

// A log that has these records, with a count that doesn't ask for more.
fn write_folder(records: [List<u8>]) {
  write_log(records)
  count_file.begin("data")
}

// MAIL isn't in the plan, so loading it issues an order, and pulling it ends that order.
fn load_mail() -> Change { :load("MAIL", cargo.parse_placement("AFT", "A1", "5")) }

fn pull_mail() -> Change { :pull("MAIL", cargo.parse_spot("AFT", "A1")) }

// ## Logs that another build might have left

test "a log's order numbers carry on, even if its orders have all ended" {
  write_folder([first_record(), record_of(load_mail(), 1), record_of(pull_mail(), 1)])
  var saved = restart()
  expect saved.flight.orders.open.is_empty()

  saved.commit(load_mail())
  expect saved.flight.orders.open.keys() == [2]
}

// If the build that wrote it had issued order 2, this one would go on to issue that number again.
test "a log is refused if its order numbers aren't the ones that this build works out" {
  (after_load, after_pull) = each((1, 2), (2, 2), (1, 0), (0, 0), (2, 1), (0, 1))
  write_folder([
    first_record(),
    record_of(load_mail(), after_load),
    record_of(pull_mail(), after_pull),
  ])
  expect is_refused_as_damaged()
}

test "a log is refused if a record can't be read, or doesn't follow from those before it" {
  write_folder(
    each<List<List<u8>>>(
      [first_record(), copy "not a record".bytes],
      [record_of(:close("FWD"), 0)],
      [first_record(), record_of(pull_mail(), 0)],
      [first_record(), numbered_record_of(load_mail(), 0, 1)],
      [
        first_record(),
        numbered_record_of(load_mail(), 1, 1),
        numbered_record_of(pull_mail(), 1, 1),
      ],
      [first_record(), record_of(:close("AFT"), 0), record_of(load_mail(), 0)],
    )
  )
  expect is_refused_as_damaged()
}

// The first record of a flight whose plan was `POSITION FWD F1 1500`, as the builds wrote it that
// chose overweight pieces by the plan's order alone.
const outdated_record =
  "c12ea183d970c392b2a482df30415f60628273b345dd4346574442463119dc0582df302bbb6060827f1097170060"

test "a log from a build with other rules for orders is refused with the reason, and is kept" {
  snapshot = codec.from_hex(outdated_record) else panic("it isn't hex")
  write_log([snapshot, record_of(:close("FWD"), 0)])
  before = copy Fs.files

  _ = restart(load_plan: other_plan()) catch error.Error(e) {
    expect e.exit_code() == 2 and "{e}".contains("an earlier build began this flight")
    expect Fs.files == before
    return
  }

  panic("it opened")
}

// A snapshot of the sample plan, with AKE2 at AFT A1 and FWD closed, as the builds wrote it that
// couldn't revise a plan.
const unrevisable_snapshot = """
  c1763c84ba39d970c392b2a481a6856082df30415f6644414b453182ca4f78d519b0048273b345dd434657444246314441
  4b453282ca4f78d51984038273b345dd4346574442463244504d433382ca4f78d519bc028273b345dd4341465442413166
  8273b345dd4346574442463119dc058273b345dd4346574442463219dc058273b345dd4341465442413119e80382df302b
  bb6244414b453282ca4f78d51984038273b345dd434146544241316143465744827f10971702620282f030985e834006b8
  159bea44414b45328273b345dd43414654424131c15391c00404e0
  """

test "a door that an earlier build closed keeps the first plan, through revisions and restarts" {
  snapshot = codec.from_hex(unrevisable_snapshot.replace("\n", "")) else panic("it isn't hex")
  write_folder([snapshot])
  to = cargo.parse_placement("AFT", "A1", "300")
  revision: Change = :revise([plan.Entry { piece: "AKE2", to }], "sue")
  _ = commit_and_stop(restart(), [revision, :close("FWD")])

  checkpoints = each(Checkpoints.all)
  _ = commit_and_stop(restart(checkpoints), [load_mail(), pull_mail()])
  found = stop(restart(checkpoints))
  expect found.plan.pieces["AKE2"] == to
  expect found.plan_for("FWD").entry_list() == sample_plan().pieces.entry_list()
}

// ## Files that have lost something

// Every kind of change. Some issue no order, and some move no cargo.
fn changes() -> List<Change> {
  [
    load_mail(),
    pull_mail(),
    :load("AKE1", cargo.parse_placement("FWD", "F2", "1200")),
    :move("AKE1", cargo.parse_placement("FWD", "F1", "1200")),
    load_mail(),
    :acknowledge(3, "red"),
    :close("FWD"),
  ]
}

fn expect_whole_or_refused(confirmed: Flight) {
  saved = restart() catch error.Error(e) {
    expect e.exit_code() == 4
    return
  }

  expect saved.flight == confirmed
}

fn put_log_back(older: Map<Text, List<u8>>) {
  for name in ["flight.0", "flight.1"] {
    file: Path = "data/{name}"
    if older.get("data/{name}") is some(contents) {
      io.save(file, contents)
    } else {
      io.remove(file)
    }
  }
}

test "whichever file loses its end, a restart has every confirmed change or is refused" {
  set_time_limit(120s)
  count = each(1..=changes().size)
  confirmed = commit_and_stop(begin_flight(each(Checkpoints.all)), changes()[..count])
  name = each(Fs.files.keys())
  var contents = copy Fs.files[name]
  size = contents.size
  used = (contents.find_last_where(byte => byte != 0) else 0) + 1
  contents.truncate(each(0..used))
  if each(true, false) { contents.grow_to(size, 0) }
  Fs.files[name] = contents
  expect_whole_or_refused(confirmed)
}

// A copy may take the files in any order, and stop anywhere.
test "whichever files a copy lacks or cuts short, a restart has every change or is refused" {
  count = each(1, 4, changes().size)
  confirmed = commit_and_stop(begin_flight(each(Checkpoints.all)), changes()[..count])
  for name in Fs.files.keys() {
    used = (Fs.files[name].find_last_where(byte => byte != 0) else 0) + 1
    match each<Int?>(none, 0, used / 3, used * 2 / 3, used - 1, used) {
      some(size) => Fs.files[name].truncate(size)
      none => Fs.files.swap_remove(name)
    }
  }

  before = copy Fs.files
  if before.is_empty() {
    expect restart() fails error.Error { cause: :setting, .. }
    return
  }

  // Nor is another flight begun over what's left.
  expect begin_flight() fails error.Error { cause: :setting, .. }
  expect Fs.files == before
  expect_whole_or_refused(confirmed)
}

test "if the log is an older copy or is gone, a restart has every confirmed change or is refused" {
  checkpoints = each(Checkpoints.all)
  count = each(1..=changes().size)
  copied_at = each(0..count)
  if copied_at > 0 {
    _ = commit_and_stop(begin_flight(checkpoints), changes()[..copied_at])
  }

  older = copy Fs.files
  saved = if copied_at > 0 { restart(checkpoints) } else { begin_flight(checkpoints) }
  confirmed = commit_and_stop(saved, changes()[copied_at..count])
  put_log_back(older)
  expect_whole_or_refused(confirmed)
}

test "a log that has lost a number is refused, even if its request changed no piece" {
  var first = begin_flight()
  first.commit(load_mail(), RequestId { sender: "red", number: 1 })
  older = copy Fs.files
  first.commit(each(load_mail(), :refusal), RequestId { sender: "red", number: 2 })
  _ = stop(first)

  expect stop(restart()).numbers.highest_from("red") == 2
  put_log_back(older)
  expect is_refused_as_damaged()
}

test "a change stands if its count can't be saved, and the next start counts it" {
  saved = begin_flight()
  older = copy Fs.files
  Fs.denied.push("data/confirmed")
  _ = commit_and_stop(saved, [:close("FWD")])
  expect Fs.files["data/confirmed"] == "0\n"

  Fs.denied.clear()
  expect stop(restart()).stowage.closed.has("FWD")
  put_log_back(older)
  expect is_refused_as_damaged()
}

test "a count that's missing, damaged or ahead stops each start, until the loss is accepted" {
  kept = commit_and_stop(begin_flight(), [load_mail()])
  older = copy Fs.files
  _ = commit_and_stop(restart(), [pull_mail()])
  put_log_back(older)
  match each<Text?>(none, "", "1", "one\n", "2\n") {
    some(contents) => io.save("data/confirmed", contents)
    none => io.remove("data/confirmed")
  }

  for _ in 0..2 { expect is_refused_as_damaged() }
  expect stop(restart_accepting_loss()) == kept
  expect Fs.files["data/confirmed"] == "1\n"
  expect stop(restart()) == kept
}

test "a loss isn't accepted with another plan, or if a new count can't be saved" {
  _ = commit_and_stop(begin_flight(), [load_mail()])
  io.save("data/confirmed", "2\n")
  if each(true, false) {
    expect restart_accepting_loss(other_plan()) fails error.Error { cause: :setting, .. }
  } else {
    Fs.denied.push("data/confirmed")
    expect restart_accepting_loss() fails io.Error { reason: :denied, .. }
  }

  expect Fs.files["data/confirmed"] == "2\n"
}

test "accepting a loss doesn't begin another flight where none of the log is left" {
  _ = commit_and_stop(begin_flight(), [load_mail()])
  if each(true, false) {
    put_log_back(Map())
  } else {
    Fs.files["data/flight.0"].truncate(100)
    if each(true, false) { io.remove("data/confirmed") }
  }

  expect restart_accepting_loss() fails error.Error { cause: :damaged, .. }
}

// ## First starts

// A first start makes fewer writes, syncs and other changes to the disk than this.
const first_start_steps = 32

fn try_to_begin() {
  saved = begin_flight() catch _ { return }
  _ = stop(saved)
}

test "wherever a first start crashes, even twice, the folder either opens or takes a new flight" {
  set_time_limit(120s)
  Disk.snapshot_at = each(0..first_start_steps)
  try_to_begin()
  expect Disk.changes_tried < first_start_steps

  // It's killed at that step. A second try may then lose power at any of its own.
  with Fs, Disk, FileInfo, FileControl = Disk.at_snapshot() {
    if each(true, false) {
      Disk.power_loss_after = each(0..first_start_steps)
      try_to_begin()
      Disk.restart(each(0..4))
    }

    saved = restart() catch error.Error(e) {
      expect e.exit_code() == 2
      begin_flight()
    }

    expect saved.flight == Flight.new(sample_plan())
  }
}

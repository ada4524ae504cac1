// Keeps the flight on disk, in a write-ahead log. Reports are logged as well as door-closes, since
// a door that's closed after a restart has to have the pieces that were loaded before it.
import bytes { Bytes }
import error
import io
import server/config
import server/wal
import ./count_file
import ./flight { Change, Flight }
import ./numbering { RequestId }
import ./plan { Plan }
import ./refusal { Refusal }

// A log begins with a snapshot. Replaying a change works its orders out again, so `last_order` is
// there to stop a build whose rules would give the same log other order numbers. A checkpoint
// follows its snapshot with the number of changes that it stands for. A request's number is in the
// same record as its change, so neither can be saved without the other.
type Record =
  | snapshot_2(Flight)
  | change_count(Int)
  | change(change: Change, last_order: Int)
  | numbered_change(change: Change, last_order: Int, id: RequestId)
  | outdated_snapshot(Flight)

// Other rules can also give the same numbers to other jobs, which `last_order` wouldn't show. So a
// snapshot needs a case with a new name whenever the rules for orders change, and no build reads a
// log that began under another's.
Record is Bytes {
  is_saved = true
  outdated_snapshot as "snapshot"
}

// `flight` has only the changes that are safely on disk, so any reply may show it.
pub unique type Journal {
  folder: Path,
  log: wal.BlockingLog,
  change_count: Int,
  pub readonly flight: Flight,
}
  // `commit` replaces the whole flight, so the rules on its methods are needed here too.
  claim every method { flight.keeps_the_rules(old @flight, @flight) }

pub type SaveFailure =
  | unavailable  // Nothing was changed.
  | unconfirmed  // The change wasn't made, but a restart may yet find it in the log.

// ## Starting

// Brings back the flight that `folder` holds, unless its log may have lost a confirmed change. The
// log is replaced by a snapshot after it has grown by `checkpoint_bytes`.
pub fn open(folder: Path, load_plan: Plan, checkpoint_bytes: Int) -> Journal {
  found = read_back(folder, checkpoint_bytes)
  count_file.check(folder, found.change_count)
  check_first_plan(found.flight, load_plan)

  // A crash may have left a change in the log that wasn't counted, and replies will show it.
  if found.is_ok() { count_file.save_or_warn(folder, found.change_count) }
  found
}

// The same, but the log is believed whatever the count file says.
pub fn open_accepting_loss(folder: Path, load_plan: Plan, checkpoint_bytes: Int) -> Journal {
  found = read_back(folder, checkpoint_bytes)
  check_first_plan(found.flight, load_plan)

  // Until the log is OK, a power cut could still take some of its changes.
  count_file.save(folder, if found.is_ok() { found.change_count } else { 0 })
  Log.line(
    "warning: --accept-loss starts on the {found.change_count} changes that are in the log. If it has lost any, doors may be open again and numbers may be reused"
  )
  found
}

// Begins a flight, which counts once its snapshot is in the log. The count file comes first, so
// that no crash can leave a log without one.
pub fn begin(folder: Path, load_plan: Plan, checkpoint_bytes: Int) -> Journal {
  proved require load_plan.overloads_nothing()

  if holds_flight(folder) {
    fail config.invalid(
      "--new",
      "the --data folder already holds a flight. Leave this out to carry on with it, or use another folder",
    )
  }

  io.make_folders(folder)
  count_file.begin(folder)

  // This refuses any record, since another server may have just begun a flight here.
  var log = wal.open_blocking(folder, "flight", _ => false)
  log.set_checkpoint_size(checkpoint_bytes)
  first = Flight.new(load_plan)
  log.append(bytes.encode(Record.snapshot_2(first)))
  Journal { folder, log, change_count: 0, flight: first }
}

// Whether the folder has a flight, or any remains of one. What an unfinished `begin` leaves doesn't
// count. This writes nothing.
fn holds_flight(folder: Path) -> Bool {
  if not count_file.exists(folder) {
    return io.exists("{folder}/flight.0") or io.exists("{folder}/flight.1")
  }

  if not count_file.is_zero(folder) { return true }

  var has_record = false
  wal.read(folder, "flight", _ => {
    has_record = true
    true
  }) catch e {
    return e.cause is not :missing
  }

  has_record
}

fn check_first_plan(found: Flight, load_plan: Plan) {
  if found.first_plan() != load_plan {
    fail config.invalid("--plan", "the flight in the --data folder began with another plan")
  }
}

// ## Replaying the log

// What the records so far have led to.
type Replay { found: Found = :nothing, change_count: Int = 0 }

type Found =
  | nothing
  | flight(Flight)
  | outdated_flight  // It began under other rules for orders, so it can't be replayed.

// Locks the log and replays it. This doesn't ask whether the log is whole.
fn read_back(folder: Path, checkpoint_bytes: Int) -> Journal {
  if not holds_flight(folder) {
    fail config.invalid(
      "--data",
      "the folder is missing or holds no flight. Check its path, or add --new to begin a flight",
    )
  }

  var replay = Replay {}
  var log = wal.open_blocking(folder, "flight", record => replay.add(record)) catch e {
    if replay.found is not :outdated_flight { fail e }
    fail config.invalid(
      "--data",
      "an earlier build began this flight, and chose overweight pieces by another rule, so its order numbers could mean other jobs here. Finish the flight with that build",
    )
  }

  log.set_checkpoint_size(checkpoint_bytes)
  :flight(found) = replay.found else fail error.failed(
    "nothing is left of the flight in the --data folder's log",
    :damaged,
    :app,
  )
  Journal { folder, log, change_count: replay.change_count, flight: found }
}

// Returns false if the record can't be read, is outdated, or doesn't follow from those before it.
fn Replay.add(edit self, record: [u8]) -> Bool {
  // **Restarts.** A logged change is only accepted if it leaves the last order number that was
  // logged with it. If it had a number, that's used up again.
  claim if result {
    match bytes.try_decode<Record>(record) {
      some(:change(_, last_order)) =>
        @found is :flight(found) and found.orders.last_number == last_order
      some(:numbered_change(change, last_order, id)) => @found is :flight(found)
        and found.orders.last_number == last_order
        and found.numbers.highest_from(id.sender) == id.number
        and found.numbers.was_refused(id.sender) == (change is :refusal)
      else => true
    }
  }

  match bytes.try_decode<Record>(record) else return false {
    :snapshot_2(snapshot) => {
      @found = :flight(snapshot)
      true
    }
    :change_count(count) => {
      @change_count = count
      true
    }
    :change(change, last_order) => @redo(change, last_order, none)
    :numbered_change(change, last_order, id) => @redo(change, last_order, id)
    :outdated_snapshot(_) => {
      @found = :outdated_flight
      false
    }
  }
}

fn Replay.redo(edit self, change: Change, last_order: Int, id: RequestId?) -> Bool {
  @change_count += 1
  :flight(so_far) = edit @found else return false
  so_far.apply(change, id) catch _ { return false }
  so_far.orders.last_number == last_order
}

// ## Saving changes

// Makes a change, and returns once it's on disk.
pub fn Journal.commit(edit self, change: Change, id: RequestId? = none) {
  // **Saving.** A change that succeeds has been made, and the log has accepted its record.
  claim if succeeds { flight.took_effect(change, old @flight, @flight) }
  claim if change is not :revise(_, _) { flight.is_unrevised(old @flight, @flight) }
  claim if change is not :limit(_, _) { identical(@flight.plan.limits, old @flight.plan.limits) }
  claim if succeeds {
    numbering.uses_just(id, change is :refusal, old @flight.numbers, @flight.numbers)
  }

  claim if succeeds {
    any wal.BlockingLog.append(_, record) returned _ {
      bytes.spells(record, change_record(change, @flight.orders.last_number, id))
    }
  }

  // Only a valid change that isn't a repeat is logged, and only the disk can stop one.
  spec is_valid = (old @flight).numbers.is_new(id) and (old @flight).allows(change)
  claim before wal.BlockingLog.append(_, _) { is_valid }
  claim wal.BlockingLog.append.calls.size <= 1
  claim if is_valid {
    succeeds or (fails SaveFailure and wal.BlockingLog.append failed _)
  } else {
    fails Refusal
  }

  claim if fails { identical(@flight, old @flight) }

  var next = copy @flight
  next.apply(change, id)
  @log.append(bytes.encode(change_record(change, next.orders.last_number, id))) catch e {
    Log.line("can't save a change: {e}")
    fail if e.had_no_effect() { SaveFailure.unavailable } else { SaveFailure.unconfirmed }
  }

  @flight = next
  @change_count += 1
  count_file.save_or_warn(@folder, @change_count)
  @log.checkpoint_if_due(put => {
    put(bytes.encode(Record.snapshot_2(@flight)))
    put(bytes.encode(Record.change_count(@change_count)))
  })
}

fn change_record(change: Change, last_order: Int, id: RequestId?) -> Record {
  // The record holds all three, as they were given.
  claim match result {
    :change(logged, order) => logged == change and order == last_order and id is none
    :numbered_change(logged, order, given) =>
      logged == change and order == last_order and id == given
    else => false
  }

  match id {
    none => :change(change, last_order)
    some(given) => :numbered_change(change, last_order, given)
  }
}

// Returns false while a restart might bring back something other than `flight`. Nothing should be
// said about the flight until it's true again.
pub fn Journal.is_ok(self) -> Bool { @log.is_ok() }

// Tries to make `is_ok` true, and costs nothing if it is.
pub fn Journal.repair(edit self) { _ = @log.repair() }

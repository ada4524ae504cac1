// The file `confirmed`, which sits beside the log and holds its change count: the number of changes
// that are safely in it. Without this, a log that has lost its end would look like one whose last
// write was cut off by a crash.
import error
import io

fn file_in(folder: Path) -> Path { "{folder}/confirmed" }

pub fn exists(folder: Path) -> Bool { io.exists(file_in(folder)) }

// A count that can't be read may be any number, and `check` will say what's wrong with it.
pub fn is_zero(folder: Path) -> Bool {
  (io.read(file_in(folder)) catch _ { return false }) == "0\n"
}

// Saves a count of 0, unless there's one already. The folder isn't locked yet, so that could be
// another server's.
pub fn begin(folder: Path) {
  io.save_new(file_in(folder), "0\n") catch e {
    if e.reason is not :exists { fail e }
    io.sync_parent(file_in(folder))  // Whatever saved it may have been killed before its sync.
  }
}

// Fails unless the log has all the changes that it once had. It may have more, since the count is
// saved after the log.
pub fn check(folder: Path, change_count: Int) {
  contents = io.read(file_in(folder)) catch e {
    if e.reason is not :missing { fail e.error() }
    fail error.failed(
      "the file `confirmed` is missing from the --data folder, so the log may have lost its end",
      :damaged,
      :app,
    )
  }

  // The newline shows that this file hasn't lost its own end.
  saved_count = contents.strip_suffix("\n")?.parse_digits(10)
    else fail error.failed("the file `confirmed` in the --data folder is damaged", :damaged, :app)
  if change_count < saved_count {
    fail error.failed(
      "the log in the --data folder has lost its end, and has {change_count} of {saved_count} confirmed changes",
      :damaged,
      :app,
    )
  }
}

pub fn save(folder: Path, change_count: Int) { io.save(file_in(folder), "{change_count}\n") }

// Only logs a failure, since the changes are still safe, and the next count includes them.
pub fn save_or_warn(folder: Path, change_count: Int) {
  save(folder, change_count) catch e { Log.line("can't save the number of confirmed changes: {e}") }
}

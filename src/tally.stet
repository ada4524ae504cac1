// The number of changes that are safely in the log, kept in a file beside it. A log that has lost
// its end looks like one whose last write was cut off by a crash, so it can't tell this by itself.
import error
import io

fn file_in(folder: Path) -> Path { "{folder}/confirmed" }

pub fn exists(folder: Path) -> Bool { io.exists(file_in(folder)) }

// A tally that can't be read may be any number, and `check` will say what's wrong with it.
pub fn is_zero(folder: Path) -> Bool {
  (io.read(file_in(folder)) catch _ { return false }) == "0\n"
}

// Saves a tally of 0, unless there's one already. The folder isn't locked yet, so that could be
// another server's.
pub fn begin(folder: Path) {
  io.save_new(file_in(folder), "0\n") catch e {
    if e.reason is not :exists { fail e }
    io.sync_parent(file_in(folder))  // Whatever saved it may have been killed before its sync.
  }
}

// Fails unless the log has all the changes that it once had. It may have more, since the tally is
// saved after the log.
pub fn check(folder: Path, logged_changes: Int) {
  contents = io.read(file_in(folder)) catch e {
    if e.reason is not :missing { fail e.error() }
    fail error.failed(
      "the file `confirmed` is missing from the --data folder, so the log may have lost its end",
      :damaged,
      :app,
    )
  }

  // The newline shows that this file hasn't lost its own end.
  confirmed = contents.strip_suffix("\n")?.parse_digits(10)
    else fail error.failed("the file `confirmed` in the --data folder is damaged", :damaged, :app)
  if logged_changes < confirmed {
    fail error.failed(
      "the log in the --data folder has lost its end, and has {logged_changes} of {confirmed} confirmed changes",
      :damaged,
      :app,
    )
  }
}

pub fn overwrite(folder: Path, logged_changes: Int) {
  io.save(file_in(folder), "{logged_changes}\n")
}

// If this can't be saved, the changes are still safe, and the next tally counts them.
pub fn save(folder: Path, logged_changes: Int) {
  overwrite(folder, logged_changes) catch e {
    Log.line("can't save the number of confirmed changes: {e}")
  }
}

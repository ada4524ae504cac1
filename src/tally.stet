// The number of changes that are safely in the log, kept in a file beside it. A log that has lost
// its end looks like one whose last write was cut off by a crash, so it can't tell this by itself.
import error
import io

// Fails if the log has fewer changes than it once had. It may have more, since the tally is saved
// after the log, and is missing until the first time.
pub fn check(folder: Path, logged_changes: Int) {
  contents = io.read("{folder}/confirmed") catch e {
    if e.reason is :missing { return }
    fail e.error()
  }

  // The newline shows that this file hasn't lost its own end.
  confirmed = contents.strip_suffix("\n")?.parse_digits(10)
    else fail error.failed("the file `confirmed` in the --data folder is damaged", :damaged, :app)
  if logged_changes < confirmed {
    fail error.failed(
      "the log in the --data folder has lost its end, and has {logged_changes} of {confirmed} confirmed changes",
      :damaged,
      :app,
    )
  }
}

// If this can't be saved, the changes are still safe, and the next tally counts them.
pub fn save(folder: Path, logged_changes: Int) {
  io.save("{folder}/confirmed", "{logged_changes}\n") catch e {
    Log.line("can't save the number of confirmed changes: {e}")
  }
}

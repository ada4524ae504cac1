// Which plans and data folders the server starts on, and which it refuses.
import server/scenarios { checkpoint, power_loss, send_sigterm, write_file }
import ../main {
  expect_fwd_total, expect_refused_start, files_on_disk, has_folder, kill_or_cut_power, restart,
  send, try_start, with_no_flight, with_server,
}
import ../samples { roomy_plan }

// ## The plan file

test "the server won't start with a bad plan, and says which line is wrong" with scenarios {
  with_server(() => {
    write_file("plan.txt", "POSITION FWD F1 1500\nPIECE AKE1 FWD F2 900\n")
    expect_refused_start(2, "line 2: no earlier line has that position")
  })
}

test "the server won't start if its plan is missing or empty" with scenarios {
  with_server(() => {
    if each(true, false) { scenarios.remove_file("plan.txt") } else { write_file("plan.txt", "") }
    expect try_start() == 2
  })
}

test "a flight can't be resumed with another plan" with scenarios {
  with_server(() => {
    write_file("plan.txt", samples.plan_text.replace("F1 1500", "F1 1600"))
    expect_refused_start(2, "began with another plan")
  })
}

test "the same plan may come in another order and encoding, and the flight keeps its own order"
    with scenarios {
  with_server(roomy_plan, () => {
    before = send("red", "QUERY")
    send_sigterm()

    lines = roomy_plan.lines()
    (positions, pieces) = (lines[..4].reversed(), lines[4..].reversed())
    write_file("plan.txt", "\u{feff}{(positions + pieces).join("\r\n")}\r\n")
    restart()
    expect send("red", "QUERY") == before
  })
}

// ## Beginning a flight

test "a folder with no flight is left as it is, unless the server is given --new" with scenarios {
  with_no_flight(() => {
    folder = each("missing", "empty", "in other use")
    if folder != "missing" { write_file("data/notes.txt", "") }
    if folder == "empty" { scenarios.remove_file("data/notes.txt") }

    before = files_on_disk()
    expect try_start(each<List<Text>>([], ["--accept-loss"])) == 2
    expect files_on_disk() == before

    restart(["--new"])
    expect_fwd_total(send("red", "LOAD AKE1 FWD F1 1200"), 1200)
  })
}

test "a restart that doesn't find its folder doesn't begin another flight" with scenarios {
  with_server(() => {
    expect send("sue", "CLOSE FWD").contains("FWD closed")
    expect_refused_start(2, "holds no flight", folder: "elsewhere/data")
    expect not has_folder("elsewhere")
  })
}

test "--new leaves a flight as it is, even one that has had no request" with scenarios {
  with_no_flight(() => {
    restart(["--new"])
    figures = send("sue", each("QUERY FWD", "CLOSE FWD"))
    kill_or_cut_power()

    before = files_on_disk()
    expect try_start(each<List<Text>>(["--new"], ["--new", "--accept-loss"])) == 2
    expect files_on_disk() == before
    restart()
    expect send("red", "QUERY FWD") == figures
  })
}

test "a second server can't start on a folder that's in use, and the first carries on"
    with scenarios {
  with_server(roomy_plan, () => {
    command = "--data data --listen 127.0.0.1:9000 --plan plan.txt"
    for (flag, exit_code) in [("", 3), ("--accept-loss", 3), ("--new", 2)] {
      expect scenarios.start_command("{command} {flag}").wait_for_exit(1m) == exit_code
    }

    expect send("red", "LOAD AKE1 FWD F1 1200").starts_with("OK 5\n")
  })
}

// ## Lost data

test "the server won't start on a log that has lost a door-close from its end" with scenarios {
  with_server(() => {
    _ = send("red", "LOAD AKE1 FWD F1 1200")
    _ = send("red", "LOAD AKE2 AFT A1 900")
    before_close = scenarios.read_file_bytes("data/flight.0") else panic("there's no log")
    expect send("sue", "CLOSE FWD").contains("FWD closed")
    if each(true, false) { send_sigterm() } else { power_loss() }

    write_file("data/flight.0", before_close)
    expect try_start() == 4
  })
}

test "the server won't start on a partial copy that has no count of its changes" with scenarios {
  with_server(roomy_plan, () => {
    _ = send("red", "LOAD PMC3 AFT A1 850")
    _ = send("sue", "LIMIT AFT A1 800")
    expect send("sue", "CLOSE FWD").contains("FWD closed")
    send_sigterm()

    log = scenarios.read_file_bytes("data/flight.0") else panic("there's no log")
    write_file("data/flight.0", log[..280])
    scenarios.remove_file("data/confirmed")
    expect_refused_start(4, "`confirmed` is missing")

    since = checkpoint()
    restart(["--accept-loss"])
    expect since.was_logged("warning: --accept-loss")
    expect send("red", "QUERY FWD").contains("FWD open")
  })
}

test "--accept-loss warns even if nothing was lost, and can't start once the log is gone"
    with scenarios {
  with_server(roomy_plan, () => {
    at_close = send("sue", "CLOSE FWD")
    since = checkpoint()
    restart(["--accept-loss"])
    expect since.was_logged("warning: --accept-loss")
    expect send("red", "QUERY FWD") == at_close

    send_sigterm()
    for log in ["data/flight.0", "data/flight.1"] { scenarios.remove_file(log) }
    expect try_start() == 4
    expect try_start(["--accept-loss"]) == 4
    expect try_start(["--new"]) == 2
  })
}

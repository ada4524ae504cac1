// These tests run the real main on a simulated network, disk and clock.
import random
import tasks
import server/scenarios {
  checkpoint, close, kill, power_loss, send_sigterm, set_disk_fault, start, wait, write_bytes,
  write_file,
}
import ./deck_model { Model }
import ./samples { ok, roomy_plan }

pub fn token_of(name: Str) -> Text { "{name}-Secret-0123456789" }

pub const names: List<Text> = ["red", "blue", "green", "sue"]

pub fn tokens() -> Text { names.map(name => "{name}:{token_of(name)}").join(",") }

pub fn arguments(folder: Str = "data") -> List<Text> {
  ["--data", folder, "--listen", "127.0.0.1:8090", "--plan", "plan.txt"]
}

// ## Setting a scene

// Begins a new flight, and signs each user in on a connection that has that user's name.
pub fn with_server(plan_text: Str = samples.plan_text, scenario: fn()) {
  with_program(main, plan_text, scenario)
}

// The same, with checkpoints as often as the log allows, so that faults reach those too.
pub fn with_many_checkpoints(plan_text: Str = samples.plan_text, scenario: fn()) {
  with_program(main_with_many_checkpoints, plan_text, scenario)
}

fn main_with_many_checkpoints() -> u8 {
  run(checkpoint_bytes: 1) catch _ { return 1 }
  0
}

fn with_program(program: concurrent fn() -> u8, plan_text: Str, scenario: fn()) {
  settings = arguments() + ["--new", "TOKENS={tokens()}", "SUPERVISORS=sue"]
  scenarios.run(
    program,
    settings: settings.map(word => word[..]),
    files: [("plan.txt", plan_text.bytes)],
    () => {
      restart()  // so that the restarts in a simulation aren't given --new
      scenario()
    },
  )
}

// The server hasn't been started, and there's no data folder.
pub fn with_no_flight(plan_text: Str = samples.plan_text, scenario: fn()) {
  scenarios.run(
    main,
    autostart: false,
    settings: ["TOKENS={tokens()}", "SUPERVISORS=sue"],
    files: [("plan.txt", plan_text.bytes)],
    () => {
      // A scene begins with an empty one.
      _ = scenarios.main_host().edit_disk(disk => disk.folders.swap_remove("data"))
      scenario()
    },
  )
}

// For a test that provides the fakes itself, without a scene.
pub fn run_main() -> u8 { main() }

// ## Talking to the server

// Sends a line on the named connection, which stays open, and returns the reply.
pub fn send(connection: Str, line: Str) -> Text {
  write_bytes(connection, "{line}\n", 1s).bytes().utf8_lossy()
}

// Sends a HELLO on a new connection, which replaces any that had this name.
pub fn hello(connection: Str, token: Str) -> Text {
  _ = write_bytes(connection, "", 0s)  // `close` refuses a connection that was never opened.
  close(connection)
  send(connection, "HELLO {token}")
}

pub fn sign_in(connection: Str, name: Str) {
  expect hello(connection, token_of(name)).starts_with("OK 1\nWELCOME {name} ")
}

pub fn reconnect() {
  for name in names { sign_in(name, name) }
}

// ## Stopping and starting it

// Stops the server if it's running, and starts it with these flags and variables. A variable lasts
// for later starts too. Returns the exit code, or none if the server listens.
pub fn try_start(settings: [Text] = [], folder: Str = "data") -> Int? {
  if scenarios.program_is_running() { send_sigterm() }
  since = checkpoint()
  start(arguments(folder)[..] + settings)
  expect since.exit_codes().size <= 1
  since.exit_codes().first()
}

// The same, for a start that has to work. Each user then signs in again.
pub fn restart(settings: [Text] = []) {
  expect try_start(settings) is none
  reconnect()
}

// The same, for a start that has to end with this code, and log this reason.
pub fn expect_refused_start(exit_code: Int, reason: Str, folder: Str = "data") {
  since = checkpoint()
  expect try_start(folder: folder) == exit_code and since.was_logged(reason)
}

// The test is run once for each way.
pub fn kill_or_cut_power() {
  if each(true, false) { kill() } else { power_loss() }
}

pub fn files_on_disk() -> Map<Text, List<u8>> {
  scenarios.main_host().edit_disk(disk => copy disk.files)
}

pub fn has_folder(folder: Str) -> Bool {
  scenarios.main_host().edit_disk(disk => disk.is_folder(folder))
}

// ## Reading its replies

pub fn expect_fwd_total(reply: Str, kg: Int) {
  expect reply.starts_with("OK") and reply.contains("COMPARTMENT FWD open total {kg} planned")
}

pub fn orders_in(reply: Str) -> List<Text> {
  reply.lines().filter(line => line.starts_with("ORDER ")).map(line => copy line)
}

pub fn order_number(line: Text) -> Int { line.words().list()[1].to_int() else panic("no number") }

// The number in an `old-number` refusal, which has to be that of an accepted request.
pub fn highest_number_in(reply: Str) -> Int {
  reply.strip_prefix("ERR old-number ")?.trim().to_int() else panic("it's not refused")
}

// ## Limits

test "a supervisor lowers and raises limits, and overloads, orders and revisions go by them"
    with scenarios {
  with_server(roomy_plan, () => {
    // A lower limit makes an overload and an order.
    _ = send("red", "LOAD PMC3 AFT A1 850")
    expect send("red", "LIMIT AFT A1 800") == "ERR not-supervisor\n"
    expect send("sue", "LIMIT AFT A1 800 #1") == ok("""
      COMPARTMENT AFT open total 850 planned 700
      POSITION AFT A1 850 limit 800
      POSITION AFT A2 0 limit 1000
      IN-PLACE PMC3 AFT A1 850 planned AFT A1 700
      OVERLOAD AFT A1 850 limit 800
      ORDER 1 PULL PMC3 AFT A1 overweight waiting
      """)

    // Raising it ends both.
    aft = """
      COMPARTMENT AFT open total 850 planned 700
      POSITION AFT A1 850 limit 850
      POSITION AFT A2 0 limit 1000
      IN-PLACE PMC3 AFT A1 850 planned AFT A1 700
      """
    _ = send("blue", "ACK 1")
    expect send("sue", "LIMIT AFT A1 850 #2") == ok("RECALL 1 blue\n{aft}")
    expect send("sue", "LIMIT AFT A1 850 #2") == "ERR old-number 2\n"
    expect send("sue", "LIMIT AFT A1 850 #3") == ok(aft)
    expect send("blue", "ACK 1") == "ERR order-ended 1\n"

    // Bad limits are refused.
    expect send("sue", "LIMIT AFT A1 1001") == "ERR too-high AFT A1 limit 1000\n"
    expect send("sue", "LIMIT AFT A9 500") == "ERR unknown-position AFT A9\n"
    expect send("sue", "LIMIT AFT A2 0") == "ERR bad-weight\n"
    expect send("sue", "LIMIT AFT A2") == "ERR bad-arguments\n"

    // A revision has to fit the limit in force.
    expect send("sue", "LIMIT AFT A2 400").starts_with("OK")
    expect send("sue", "PLAN NEW5 AFT A2 401") == "ERR no-room AFT A2 401 limit 400\n"
    expect send("sue", "PLAN NEW5 AFT A2 400").starts_with("OK 6\n")
    expect send("sue", "REVISIONS") == ok("REVISION 1 NEW5 from none to AFT A2 400 by sue")

    // Limits and their numbers outlast a crash, and a lock can then be repaired.
    kill()
    restart()
    expect send("red", "QUERY AFT")
      .contains("POSITION AFT A1 850 limit 850\nPOSITION AFT A2 0 limit 400\n")
    expect send("sue", "LIMIT AFT A2 1000 #3") == "ERR old-number 3\n"
    reply = send("sue", "LIMIT AFT A2 1000 #4")
    expect reply.starts_with("OK 5\n") and reply.contains("POSITION AFT A2 0 limit 1000\n")

    // A lower limit stops a move to its position.
    expect orders_in(send("red", "LOAD AKE2 AFT A2 1000"))
      == ["ORDER 2 MOVE AKE2 AFT A2 to FWD F2 waiting"]
    _ = send("red", "ACK 2")
    expect send("sue", "LIMIT FWD F2 950") == ok("""
      RECALL 2 red
      COMPARTMENT FWD open total 0 planned 2100
      POSITION FWD F1 0 limit 1500
      POSITION FWD F2 0 limit 950
      MISSING AKE1 planned FWD F1 1200
      MISPLACED AKE2 AFT A2 1000 planned FWD F2 900
      ORDER 3 PULL AKE2 AFT A2 overweight waiting
      """)
  })
}

test "a limit that's wrong in several ways gets the first reason, and changes nothing"
    with scenarios {
  with_server(roomy_plan, () => {
    _ = send("red", "LOAD AKE1 FWD F1 1200 #4")
    _ = send("sue", "LIMIT AFT A1 900 #7")
    _ = send("sue", "CLOSE FWD")
    before = send("red", "QUERY")
    for (user, line, reason) in [
      ("sue", "LIMIT", "bad-arguments"),
      ("sue", "LIMIT AFT #8", "bad-arguments"),
      ("sue", "LIMIT AFT A1 800 8", "bad-arguments"),
      ("sue", "LIMIT AFT A1 800 #8 #9", "bad-arguments"),
      ("sue", "LIMIT AFT É 0 #0", "bad-arguments"),
      ("red", "LIMIT AFT É 0 #1", "bad-name"),
      ("red", "LIMIT É A1 0", "bad-name"),
      ("red", "LIMIT AFT A1 1000001 #1", "bad-weight"),
      ("sue", "LIMIT AFT A1 #8", "bad-weight"),
      ("red", "LIMIT NOSE A1 1 #4", "old-number 4"),
      ("sue", "LIMIT FWD F1 1501 #7", "old-number 7"),
      ("red", "LIMIT NOSE A1 1 #5", "not-supervisor"),
      ("red", "LIMIT AFT A1 900", "not-supervisor"),
      ("sue", "LIMIT NOSE A1 1 #8", "unknown-compartment NOSE"),
      ("sue", "LIMIT FWD A1 1 #9", "unknown-position FWD A1"),
      ("sue", "LIMIT FWD F1 1 #10", "closed FWD"),
      ("sue", "LIMIT FWD F1 1300 #11", "closed FWD"),
      ("sue", "LIMIT FWD F1 1500 #12", "closed FWD"),
      ("sue", "LIMIT FWD F1 1501 #13", "closed FWD"),
      ("sue", "LIMIT AFT A1 699 #14", "no-room AFT A1 700 limit 699"),
      ("sue", "LIMIT AFT A1 1000000 #15", "too-high AFT A1 limit 1000"),
    ] {
      expect send(user, line) == "ERR {reason}\n"
    }

    expect send("red", "QUERY") == before

    // A limit's number counts against a report or a revision, whether or not it was refused.
    expect send("red", "LOAD BAG AFT A1 5 #5") == "ERR old-number 5 refused\n"
    expect send("red", "LOAD BAG AFT A1 5 #6").starts_with("OK")
    expect send("sue", "limit aft a1 700 #16").contains("POSITION AFT A1 5 limit 700\n")
    expect send("sue", "UNPLAN PMC3 #16") == "ERR old-number 16\n"
  })
}

test "a limit can only go below a position's planned weight once its pieces are replanned"
    with scenarios {
  with_server(roomy_plan, () => {
    _ = send("red", "LOAD PMC3 AFT A1 700")
    expect send("sue", "LIMIT AFT A1 600") == "ERR no-room AFT A1 700 limit 600\n"
    _ = send("sue", "PLAN PMC3 AFT A2 700")
    expect send("sue", "LIMIT AFT A1 600") == ok("""
      COMPARTMENT AFT open total 700 planned 700
      POSITION AFT A1 700 limit 600
      POSITION AFT A2 0 limit 1000
      MISPLACED PMC3 AFT A1 700 planned AFT A2 700
      OVERLOAD AFT A1 700 limit 600
      ORDER 1 MOVE PMC3 AFT A1 to AFT A2 waiting
      """)
  })
}

test "a limit survives a restart, which still needs the plan file's figure" with scenarios {
  with_server(roomy_plan, () => {
    figures = send("sue", "LIMIT AFT A2 400")
    kill_or_cut_power()

    write_file("plan.txt", roomy_plan.replace("A2 1000", "A2 400"))
    expect_refused_start(2, "began with another plan")

    write_file("plan.txt", roomy_plan)
    restart(["SUPERVISORS=green"])
    expect send("red", "QUERY AFT") == figures
    expect send("green", "LIMIT AFT A2 1001") == "ERR too-high AFT A2 limit 1000\n"
  })
}

test "of a limit and a revision that need the same room at once, only one is accepted"
    with scenarios {
  with_server(roomy_plan, () => {
    sign_in("sue2", "sue")
    (limited, revised) = simulate(only: [], () => {
      tasks.all(() => send("sue", "LIMIT AFT A2 400"), () => send("sue2", "PLAN NEW5 AFT A2 600"))
    })

    (accepted, refused) = if limited.starts_with("OK") {
      (limited, revised)
    } else {
      (revised, limited)
    }

    expect accepted.starts_with("OK") and refused == "ERR no-room AFT A2 600 limit 400\n"
  })
}

test "a limit that races a door-close is either in the closed figures or refused" with scenarios {
  with_server(roomy_plan, () => {
    sign_in("sue2", "sue")
    (limited, at_close) = simulate(only: [], () => {
      tasks.all(() => send("sue", "LIMIT FWD F1 1300"), () => send("sue2", "CLOSE FWD"))
    })

    if not limited.starts_with("OK") { expect limited == "ERR closed FWD\n" }
    expect at_close.contains("FWD F1 0 limit 1300\n") == limited.starts_with("OK")
    expect send("red", "QUERY FWD") == at_close
  })
}

test "whatever fails, a confirmed limit is kept, and is saved with its number" with scenarios {
  with_many_checkpoints(roomy_plan, () => {
    // Only the last limit that was saved can have left the position with its figure.
    _ = send("sue", "LIMIT AFT A2 1 #1")
    replies = simulate(() => [2, 3].map(n => send("sue", "LIMIT AFT A2 {n} #{n}")))

    reconnect()
    highest = highest_number_in(send("sue", "LIMIT AFT A2 1 #1"))
    expect send("red", "QUERY AFT").contains("POSITION AFT A2 0 limit {highest}\n")
    for i, reply in replies {
      if reply.starts_with("OK") { expect highest >= i + 2 }
    }
  })
}

test "a limit that can't be saved isn't set, and a failing disk comes before a team's name"
    with scenarios {
  with_server(roomy_plan, () => {
    before = send("red", "QUERY")
    set_disk_fault(:full)
    expect send("sue", "LIMIT AFT A2 400 #1") == "ERR unavailable\n"
    set_disk_fault(:error)
    expect send("sue", "LIMIT AFT A2 400 #1") == "ERR unconfirmed\n"
    expect send("red", "LIMIT AFT A2 400") == "ERR unavailable\n"

    set_disk_fault(:ok)
    wait(2s)
    expect send("red", "QUERY") == before
    expect send("sue", "LIMIT AFT A2 400 #1").contains("POSITION AFT A2 0 limit 400\n")
  })
}

// ## One flight, from its first start to a loss of data

test "one folder goes through a first start, refusals, recalls and two losses" with scenarios {
  with_no_flight(roomy_plan, () => {
    // The flight is begun just once.
    expect try_start() == 2
    expect not has_folder("data")
    restart(["--new"])
    kill()
    expect try_start(["--new"]) == 2
    restart()

    // A refused report stays refused after a crash.
    _ = send("blue", "LOAD AKE1 FWD F1 1200 #1")
    expect send("red", "LOAD AKE1 FWD F1 1210 #1") == "ERR already-aboard AKE1 FWD F1 1200\n"
    _ = send("blue", "PULL AKE1 FWD F1 1200 #2")
    kill()
    restart()
    expect send("red", "LOAD AKE1 FWD F1 1210 #1") == "ERR old-number 1 refused\n"
    expect send("blue", "PULL AKE1 FWD F1 1200 #2") == "ERR old-number 2\n"
    expect send("red", "QUERY FWD").contains("COMPARTMENT FWD open total 0 planned 2100\n")

    // Other refusals use their numbers up too, and AKE1 goes aboard.
    expect send("red", "LOAD AKE1 FWD F1 0 #2") == "ERR bad-weight\n"
    expect send("red", "LOAD AKE1 FWD F1 1210 #2").starts_with("OK 5\n")
    expect send("red", "LOAD AKE1 FWD F1 1210 #1") == "ERR old-number 2\n"
    expect send("red", "UNPLAN PMC3 #3") == "ERR not-supervisor\n"
    expect send("red", "LOAD PMC3 AFT A1 700 #3") == "ERR old-number 3 refused\n"
    expect send("sue", "LIMIT AFT A1 600 #5") == "ERR no-room AFT A1 700 limit 600\n"
    expect send("sue", "LIMIT AFT A1 800 #5") == "ERR old-number 5 refused\n"
    expect send("sue", "LIMIT AFT A1 800 #4") == "ERR old-number 5 refused\n"

    // A corrected weight recalls blue.
    expect orders_in(send("red", "LOAD PMC3 AFT A1 1700"))
      == ["ORDER 1 PULL PMC3 AFT A1 overweight waiting"]
    _ = send("blue", "ACK 1")
    expect send("red", "MOVE PMC3 AFT A1 700") == ok("""
      RECALL 1 blue
      COMPARTMENT AFT open total 700 planned 700
      POSITION AFT A1 700 limit 1000
      POSITION AFT A2 0 limit 1000
      IN-PLACE PMC3 AFT A1 700 planned AFT A1 700
      """)

    // Red finishes one job, and takes another.
    expect orders_in(send("red", "LOAD AKE2 AFT A2 900")).map(order_number) == [2]
    _ = send("red", "ACK 2")
    reply = send("red", "MOVE AKE2 FWD F2 900")
    expect reply.starts_with("OK 9\n") and not reply.contains("RECALL")
    expect orders_in(send("red", "MOVE AKE2 AFT A2 900")).map(order_number) == [3]
    _ = send("red", "ACK 3")

    // The door closes while red is on its way.
    files_before_close = files_on_disk()
    fwd_without_ake2 = """
      COMPARTMENT FWD closed total 1210 planned 2100
      POSITION FWD F1 1210 limit 1500
      POSITION FWD F2 0 limit 1500
      IN-PLACE AKE1 FWD F1 1210 planned FWD F1 1200
      MISSING AKE2 planned FWD F2 900
      """
    expect send("sue", "CLOSE FWD")
      == ok("RECALL 3 red\n{fwd_without_ake2}\nORDER 4 PULL AKE2 AFT A2 door-closed waiting")
    expect send("sue", "CLOSE FWD") == ok(fwd_without_ake2)

    // The count of changes is lost.
    send_sigterm()
    scenarios.remove_file("data/confirmed")
    for _ in 0..2 { expect try_start() == 4 }
    since = checkpoint()
    restart(["--accept-loss"])
    expect since.was_logged("warning")
    expect send("red", "QUERY FWD") == ok(fwd_without_ake2)
    restart()

    // It's lost again, and so is the door-close.
    send_sigterm()
    scenarios.remove_file("data/confirmed")
    for log in ["data/flight.0", "data/flight.1"] { write_file(log, files_before_close[log]) }
    expect try_start() == 4
    restart(["--accept-loss"])
    expect_fwd_total(send("red", "QUERY FWD"), 1210)
  })
}

// ## A whole freighter

data NumberedReport { user: Text, step: deck_model.Step, number: Int }

fn check_numbered(edit model: Model, report: NumberedReport) {
  expect send(report.user, "{report.step.line()} #{report.number}")
    == model.reply_to_numbered(report.user, report.step, report.number)
}

// A reply about the main deck has 48 lines or more. Doors only close late, so that it fills up.
// Half of the reports have numbers, and any of those may come again at any later time. So may
// the revisions and the limits, which fall between the other steps.
fn check_loading(seed: u64) {
  var rng = random.new(seed), model = Model {}, sent = List<NumberedReport>()
  for turn in 1..=150 {
    step = model.draw_step(edit rng, may_close: turn > 90)
    user = if step is :close(_) and rng.below(4) > 0 { "sue" } else { names[rng.below(3)] }
    if step is :load(_) | :move(_) | :pull(_) and rng.below(2) == 0 {
      report = NumberedReport { user, step, number: turn + rng.below(4) }
      check_numbered(edit model, report)
      sent.push(report)
    } else {
      expect send(user, step.line()) == model.reply(user, step)
    }

    kind = rng.below(4)
    if kind < 2 {
      asked = if kind == 0 { model.draw_revision(edit rng) } else { model.draw_limit(edit rng) }
      asker = if rng.below(8) > 0 { "sue" } else { "red" }
      if asked is not :revisions and rng.below(2) == 0 {
        numbered = NumberedReport { user: asker, step: asked, number: turn + rng.below(4) }
        check_numbered(edit model, numbered)
        sent.push(numbered)
      } else {
        expect send(asker, asked.line()) == model.reply(asker, asked)
      }
    }

    if rng.below(4) == 0 and rng.choice(sent) is some(repeat) { check_numbered(edit model, repeat) }

    if turn % 50 == 0 {
      power_loss()
      restart()
      expect send("red", "QUERY") == model.reply("red", :query(none))
      expect send("red", "REVISIONS") == model.reply("red", :revisions)
    }
  }
}

test "every reply about a freighter is the model's, as restarts replay its log" (seed: u64)
    with scenarios {
  set_time_limit(120s)
  with_server(deck_model.plan_text(), () => check_loading(seed))
}

test "every reply about a freighter is the model's, as restarts read its snapshots" (seed: u64)
    with scenarios {
  set_time_limit(120s)
  with_many_checkpoints(deck_model.plan_text(), () => check_loading(seed))
}

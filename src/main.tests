// These tests run the real main on a simulated network, disk and clock.
import random
import server/scenarios {
  checkpoint, close, kill, power_loss, send_sigterm, start, write_bytes, write_file,
}
import ./deck_model { Model }
import ./samples { ok, roomy_plan }

pub fn token_of(name: Str) -> Text { "{name}-Secret-0123456789" }

pub const names: List<Text> = ["red", "blue", "green", "sue"]

pub fn tokens() -> Text { names.map(name => "{name}:{token_of(name)}").join(",") }

pub fn arguments(folder: Str = "data") -> List<Text> {
  ["--data", folder, "--listen", "127.0.0.1:8090", "--plan", "plan.txt"]
}

// ## Setting a scene

// Begins a new flight, and signs each user in on a connection that has that user's name.
pub fn with_server(plan_text: Str = samples.plan_text, scenario: fn()) {
  with_program(main, plan_text, scenario)
}

// The same, with checkpoints as often as the log allows, so that faults reach those too.
pub fn with_many_checkpoints(plan_text: Str = samples.plan_text, scenario: fn()) {
  with_program(main_with_many_checkpoints, plan_text, scenario)
}

fn main_with_many_checkpoints() -> u8 {
  run(checkpoint_bytes: 1) catch _ { return 1 }
  0
}

fn with_program(program: concurrent fn() -> u8, plan_text: Str, scenario: fn()) {
  settings = arguments() + ["--new", "TOKENS={tokens()}", "SUPERVISORS=sue"]
  scenarios.run(
    program,
    settings: settings.map(word => word[..]),
    files: [("plan.txt", plan_text.bytes)],
    () => {
      restart()  // so that the restarts in a simulation aren't given --new
      scenario()
    },
  )
}

// The server hasn't been started, and there's no data folder.
pub fn with_no_flight(plan_text: Str = samples.plan_text, scenario: fn()) {
  scenarios.run(
    main,
    autostart: false,
    settings: ["TOKENS={tokens()}", "SUPERVISORS=sue"],
    files: [("plan.txt", plan_text.bytes)],
    () => {
      // A scene begins with an empty one.
      _ = scenarios.main_host().edit_disk(disk => disk.folders.swap_remove("data"))
      scenario()
    },
  )
}

// For a test that provides the fakes itself, without a scene.
pub fn run_main() -> u8 { main() }

// ## Talking to the server

// Sends a line on the named connection, which stays open, and returns the reply.
pub fn send(connection: Str, line: Str) -> Text {
  write_bytes(connection, "{line}\n", 1s).bytes().utf8_lossy()
}

// Sends a HELLO on a new connection, which replaces any that had this name.
pub fn hello(connection: Str, token: Str) -> Text {
  _ = write_bytes(connection, "", 0s)  // `close` refuses a connection that was never opened.
  close(connection)
  send(connection, "HELLO {token}")
}

pub fn sign_in(connection: Str, name: Str) {
  expect hello(connection, token_of(name)).starts_with("OK 1\nWELCOME {name} ")
}

pub fn reconnect() {
  for name in names { sign_in(name, name) }
}

// ## Stopping and starting it

// Stops the server if it's running, and starts it with these flags and variables. A variable lasts
// for later starts too. Returns the exit code, or none if the server listens.
pub fn try_start(settings: [Text] = [], folder: Str = "data") -> Int? {
  if scenarios.program_is_running() { send_sigterm() }
  since = checkpoint()
  start(arguments(folder)[..] + settings)
  expect since.exit_codes().size <= 1
  since.exit_codes().first()
}

// The same, for a start that has to work. Each user then signs in again.
pub fn restart(settings: [Text] = []) {
  expect try_start(settings) is none
  reconnect()
}

// The same, for a start that has to end with this code, and log this reason.
pub fn expect_refused_start(exit_code: Int, reason: Str, folder: Str = "data") {
  since = checkpoint()
  expect try_start(folder: folder) == exit_code and since.was_logged(reason)
}

// The test is run once for each way.
pub fn kill_or_cut_power() {
  if each(true, false) { kill() } else { power_loss() }
}

pub fn files_on_disk() -> Map<Text, List<u8>> {
  scenarios.main_host().edit_disk(disk => copy disk.files)
}

pub fn has_folder(folder: Str) -> Bool {
  scenarios.main_host().edit_disk(disk => disk.is_folder(folder))
}

// ## Reading its replies

pub fn expect_fwd_total(reply: Str, kg: Int) {
  expect reply.starts_with("OK") and reply.contains("COMPARTMENT FWD open total {kg} planned")
}

pub fn orders_in(reply: Str) -> List<Text> {
  reply.lines().filter(line => line.starts_with("ORDER ")).map(line => copy line)
}

pub fn order_number(line: Text) -> Int { line.words().list()[1].to_int() else panic("no number") }

// The number in an `old-number` refusal, which has to be that of an accepted request.
pub fn highest_number_in(reply: Str) -> Int {
  reply.strip_prefix("ERR old-number ")?.trim().to_int() else panic("it's not refused")
}

// ## One flight, from its first start to a loss of data

test "one folder goes through a first start, refusals, recalls and two losses" with scenarios {
  with_no_flight(roomy_plan, () => {
    // The flight is begun just once.
    expect try_start() == 2
    expect not has_folder("data")
    restart(["--new"])
    kill()
    expect try_start(["--new"]) == 2
    restart()

    // A refused report stays refused after a crash.
    _ = send("blue", "LOAD AKE1 FWD F1 1200 #1")
    expect send("red", "LOAD AKE1 FWD F1 1210 #1") == "ERR already-aboard AKE1 FWD F1 1200\n"
    _ = send("blue", "PULL AKE1 FWD F1 1200 #2")
    kill()
    restart()
    expect send("red", "LOAD AKE1 FWD F1 1210 #1") == "ERR old-number 1 refused\n"
    expect send("blue", "PULL AKE1 FWD F1 1200 #2") == "ERR old-number 2\n"
    expect send("red", "QUERY FWD").contains("COMPARTMENT FWD open total 0 planned 2100\n")

    // Other refusals use their numbers up too, and AKE1 goes aboard.
    expect send("red", "LOAD AKE1 FWD F1 0 #2") == "ERR bad-weight\n"
    expect send("red", "LOAD AKE1 FWD F1 1210 #2").starts_with("OK 5\n")
    expect send("red", "LOAD AKE1 FWD F1 1210 #1") == "ERR old-number 2\n"
    expect send("red", "UNPLAN PMC3 #3") == "ERR not-supervisor\n"
    expect send("red", "LOAD PMC3 AFT A1 700 #3") == "ERR old-number 3 refused\n"
    expect send("sue", "LIMIT AFT A1 600 #5") == "ERR no-room AFT A1 700 limit 600\n"
    expect send("sue", "LIMIT AFT A1 800 #5") == "ERR old-number 5 refused\n"
    expect send("sue", "LIMIT AFT A1 800 #4") == "ERR old-number 5 refused\n"

    // A corrected weight recalls blue.
    expect orders_in(send("red", "LOAD PMC3 AFT A1 1700"))
      == ["ORDER 1 PULL PMC3 AFT A1 overweight waiting"]
    _ = send("blue", "ACK 1")
    expect send("red", "MOVE PMC3 AFT A1 700") == ok("""
      RECALL 1 blue
      COMPARTMENT AFT open total 700 planned 700
      POSITION AFT A1 700 limit 1000
      POSITION AFT A2 0 limit 1000
      IN-PLACE PMC3 AFT A1 700 planned AFT A1 700
      """)

    // Red finishes one job, and takes another.
    expect orders_in(send("red", "LOAD AKE2 AFT A2 900")).map(order_number) == [2]
    _ = send("red", "ACK 2")
    reply = send("red", "MOVE AKE2 FWD F2 900")
    expect reply.starts_with("OK 9\n") and not reply.contains("RECALL")
    expect orders_in(send("red", "MOVE AKE2 AFT A2 900")).map(order_number) == [3]
    _ = send("red", "ACK 3")

    // The door closes while red is on its way.
    files_before_close = files_on_disk()
    fwd_without_ake2 = """
      COMPARTMENT FWD closed total 1210 planned 2100
      POSITION FWD F1 1210 limit 1500
      POSITION FWD F2 0 limit 1500
      IN-PLACE AKE1 FWD F1 1210 planned FWD F1 1200
      MISSING AKE2 planned FWD F2 900
      """
    expect send("sue", "CLOSE FWD")
      == ok("RECALL 3 red\n{fwd_without_ake2}\nORDER 4 PULL AKE2 AFT A2 door-closed waiting")
    expect send("sue", "CLOSE FWD") == ok(fwd_without_ake2)

    // The count of changes is lost.
    send_sigterm()
    scenarios.remove_file("data/confirmed")
    for _ in 0..2 { expect try_start() == 4 }
    since = checkpoint()
    restart(["--accept-loss"])
    expect since.was_logged("warning")
    expect send("red", "QUERY FWD") == ok(fwd_without_ake2)
    restart()

    // It's lost again, and so is the door-close.
    send_sigterm()
    scenarios.remove_file("data/confirmed")
    for log in ["data/flight.0", "data/flight.1"] { write_file(log, files_before_close[log]) }
    expect try_start() == 4
    restart(["--accept-loss"])
    expect_fwd_total(send("red", "QUERY FWD"), 1210)
  })
}

// ## A whole freighter

data NumberedReport { user: Text, step: deck_model.Step, number: Int }

fn check_numbered(edit model: Model, report: NumberedReport) {
  expect send(report.user, "{report.step.line()} #{report.number}")
    == model.reply_to_numbered(report.user, report.step, report.number)
}

// A reply about the main deck has 48 lines or more. Doors only close late, so that it fills up.
// Half of the reports have numbers, and any of those may come again at any later time. So may
// the revisions and the limits, which fall between the other steps.
fn check_loading(seed: u64) {
  var rng = random.new(seed), model = Model {}, sent = List<NumberedReport>()
  for turn in 1..=150 {
    step = model.draw_step(edit rng, may_close: turn > 90)
    user = if step is :close(_) and rng.below(4) > 0 { "sue" } else { names[rng.below(3)] }
    if step is :load(_) | :move(_) | :pull(_) and rng.below(2) == 0 {
      report = NumberedReport { user, step, number: turn + rng.below(4) }
      check_numbered(edit model, report)
      sent.push(report)
    } else {
      expect send(user, step.line()) == model.reply(user, step)
    }

    kind = rng.below(4)
    if kind < 2 {
      asked = if kind == 0 { model.draw_revision(edit rng) } else { model.draw_limit(edit rng) }
      asker = if rng.below(8) > 0 { "sue" } else { "red" }
      if asked is not :revisions and rng.below(2) == 0 {
        numbered = NumberedReport { user: asker, step: asked, number: turn + rng.below(4) }
        check_numbered(edit model, numbered)
        sent.push(numbered)
      } else {
        expect send(asker, asked.line()) == model.reply(asker, asked)
      }
    }

    if rng.below(4) == 0 and rng.choice(sent) is some(repeat) { check_numbered(edit model, repeat) }

    if turn % 50 == 0 {
      power_loss()
      restart()
      expect send("red", "QUERY") == model.reply("red", :query(none))
      expect send("red", "REVISIONS") == model.reply("red", :revisions)
    }
  }
}

test "every reply about a freighter is the model's, as restarts replay its log" (seed: u64)
    with scenarios {
  set_time_limit(120s)
  with_server(deck_model.plan_text(), () => check_loading(seed))
}

test "every reply about a freighter is the model's, as restarts read its snapshots" (seed: u64)
    with scenarios {
  set_time_limit(120s)
  with_many_checkpoints(deck_model.plan_text(), () => check_loading(seed))
}

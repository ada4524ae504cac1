// Helpers for the tests in scenes/, which run the real main on a simulated network, disk and clock.
// They're here because only this file can call main.
import server/scenarios { checkpoint, close, kill, power_loss, send_sigterm, start, write_bytes }
import ./samples

pub fn token_of(name: Str) -> Text { "{name}-Secret-0123456789" }

pub const names: List<Text> = ["red", "blue", "green", "sue"]

pub fn tokens() -> Text { names.map(name => "{name}:{token_of(name)}").join(",") }

pub fn arguments(folder: Str = "data") -> List<Text> {
  ["--data", folder, "--listen", "127.0.0.1:8090", "--plan", "plan.txt"]
}

// ## Setting a scene

// Begins a new flight, and signs each user in on a connection that has that user's name.
pub fn with_server(plan_text: Str = samples.plan_text, scenario: fn()) {
  with_program(main, plan_text, scenario)
}

// The same, with checkpoints as often as the log allows, so that faults reach those too.
pub fn with_many_checkpoints(plan_text: Str = samples.plan_text, scenario: fn()) {
  with_program(main_with_many_checkpoints, plan_text, scenario)
}

fn main_with_many_checkpoints() -> u8 {
  run(checkpoint_bytes: 1) catch _ { return 1 }
  0
}

fn with_program(program: concurrent fn() -> u8, plan_text: Str, scenario: fn()) {
  settings = arguments() + ["--new", "TOKENS={tokens()}", "SUPERVISORS=sue"]
  scenarios.run(
    program,
    settings: settings.map(word => word[..]),
    files: [("plan.txt", plan_text.bytes)],
    () => {
      restart()  // so that the restarts in a simulation aren't given --new
      scenario()
    },
  )
}

// The server hasn't been started, and there's no data folder.
pub fn with_no_flight(plan_text: Str = samples.plan_text, scenario: fn()) {
  scenarios.run(
    main,
    autostart: false,
    settings: ["TOKENS={tokens()}", "SUPERVISORS=sue"],
    files: [("plan.txt", plan_text.bytes)],
    () => {
      // A scene begins with an empty one.
      _ = scenarios.main_host().edit_disk(disk => disk.folders.swap_remove("data"))
      scenario()
    },
  )
}

// For a test that provides the fakes itself, without a scene.
pub fn run_main() -> u8 { main() }

// ## Talking to the server

// Sends a line on the named connection, which stays open, and returns the reply.
pub fn send(connection: Str, line: Str) -> Text {
  write_bytes(connection, "{line}\n", 1s).bytes().utf8_lossy()
}

// Sends a HELLO on a new connection, which replaces any that had this name.
pub fn hello(connection: Str, token: Str) -> Text {
  _ = write_bytes(connection, "", 0s)  // `close` refuses a connection that was never opened.
  close(connection)
  send(connection, "HELLO {token}")
}

pub fn sign_in(connection: Str, name: Str) {
  expect hello(connection, token_of(name)).starts_with("OK 1\nWELCOME {name} ")
}

pub fn reconnect() {
  for name in names { sign_in(name, name) }
}

// ## Stopping and starting it

// Stops the server if it's running, and starts it with these flags and variables. A variable lasts
// for later starts too. Returns the exit code, or none if the server listens.
pub fn try_start(settings: [Text] = [], folder: Str = "data") -> Int? {
  if scenarios.program_is_running() { send_sigterm() }
  since = checkpoint()
  start(arguments(folder)[..] + settings)
  expect since.exit_codes().size <= 1
  since.exit_codes().first()
}

// The same, for a start that has to work. Each user then signs in again.
pub fn restart(settings: [Text] = []) {
  expect try_start(settings) is none
  reconnect()
}

// The same, for a start that has to end with this code, and log this reason.
pub fn expect_refused_start(exit_code: Int, reason: Str, folder: Str = "data") {
  since = checkpoint()
  expect try_start(folder: folder) == exit_code and since.was_logged(reason)
}

// The test is run once for each way.
pub fn kill_or_cut_power() {
  if each(true, false) { kill() } else { power_loss() }
}

pub fn files_on_disk() -> Map<Text, List<u8>> {
  scenarios.main_host().edit_disk(disk => copy disk.files)
}

pub fn has_folder(folder: Str) -> Bool {
  scenarios.main_host().edit_disk(disk => disk.is_folder(folder))
}

// ## Reading its replies

pub fn expect_fwd_total(reply: Str, kg: Int) {
  expect reply.starts_with("OK") and reply.contains("COMPARTMENT FWD open total {kg} planned")
}

pub fn orders_in(reply: Str) -> List<Text> {
  reply.lines().filter(line => line.starts_with("ORDER ")).map(line => copy line)
}

pub fn order_number(line: Text) -> Int { line.words().list()[1].to_int() else panic("no number") }

// The number in an `old-number` refusal, which has to be that of an accepted request.
pub fn highest_number_in(reply: Str) -> Int {
  reply.strip_prefix("ERR old-number ")?.trim().to_int() else panic("it's not refused")
}

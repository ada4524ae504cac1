// Runs the built server at its largest size, over real sockets. Two hundred handhelds load every
// piece at once, the plan is revised up to its limit, every position's limit is lowered, a door
// closes on hundreds of acknowledged orders, and the server is killed and started again.
import conns { Conns }
import exec
import io
import net
import settings
import tasks

const positions = 500
const planned_pieces = 2_000
const all_pieces = 4_000
const revision_lines = 2_000
const handhelds = 200
const kg = 250_000
const token = "load-test-0123456789"

fn piece_words(piece: Int, position: Int) -> Text { "P{piece} MAIN M{position % positions} {kg}" }

fn write_plan() {
  var text = ""
  for position in 0..positions { text.add("POSITION MAIN M{position} 1000000\n") }
  for piece in 0..planned_pieces { text.add("PIECE {piece_words(piece, piece)}\n") }
  io.save("plan.txt", text)
}

fn start_server(port: net.Port, is_new: Bool) -> exec.Child {
  program = Env.get("PROGRAM") else panic("PROGRAM isn't set")
  var arguments: List<Text> = [
    "--listen",
    "127.0.0.1:{port}",
    "--plan",
    "plan.txt",
    "--data",
    "data",
  ]
  if is_new { arguments.push("--new") }
  command = exec.any_program(program, arguments)
  variables: List<exec.EnvVar> = [
    exec.any_env("TOKENS", "sue:{token}"),
    exec.EnvVar { name: "SUPERVISORS", value: "sue" },
  ]
  :started(server) = exec.start(command, exec.Start {
    output: :pipe,
    error: :inherit,
    settings: variables,
  }) else panic("the server didn't start")

  if Exec.stream(server, :output)?.next() is none { panic("the server didn't start") }
  server
}

// Sends one or more lines on a new connection, and returns the replies.
fn ask(port: net.Port, request: Str) -> Text {
  socket = net.connect("127.0.0.1", port)
  socket.add("HELLO {token}\n{request}\n")
  _ = Net.shutdown(socket)

  var received = List<u8>()
  while socket.next() is some(bytes) { received.extend(bytes) }
  received.utf8_lossy().strip_prefix("OK 1\nWELCOME sue supervisor\n") else panic("no welcome")
}

// Each planned piece goes to the wrong position, so that every piece has an order.
fn load_everything(port: net.Port) {
  var clients = Conns<Int>.new(conns.Limits {
    max_unsent_bytes: 1 << 20,
    max_connections: handhelds,
    idle_timeout: 2m,
    write_timeout: 2m,
  })

  for handheld in 0..handhelds {
    var requests = "HELLO {token}\n"
    for piece in handheld..all_pieces by handhelds {
      requests.add("LOAD {piece_words(piece, piece + 1)}\n")
    }

    if not clients.add(handheld, net.connect("127.0.0.1", port)) { panic("can't add a handheld") }
    if clients.send(handheld, requests) is not :queued { panic("can't send the reports") }
    clients.shutdown(handheld)
  }

  while not clients.is_empty() and not tasks.is_canceled() {
    clients.wait()
    while clients.next() is some(event) {
      if event is :closed(_, reason) and reason is not :closed { panic("a handheld was cut off") }
    }
  }
}

fn check_lines(reply: Str, prefix: Str, expected: Int) {
  count = reply.lines().count(line => line.starts_with(prefix))
  if count != expected {
    panic("{count} lines begin with `{prefix}`, and not {expected}")
  }
}

// Plans each piece a kilogram lighter. Each request takes the four pieces of five positions, and is
// close to the longest line.
fn revise_everything(port: net.Port) {
  check_lines(ask(port, "PLAN EXTRA MAIN M0 1"), "ERR no-room MAIN M0 1000001 ", 1)
  check_lines(ask(port, "UNPLAN P0"), "ERR too-many-unplanned", 1)

  for first in 0..positions by 5 {
    var request = "PLAN"
    for position in first..first + 5 {
      for piece in position..planned_pieces by positions {
        request.add(" P{piece} MAIN M{position} {kg - 1}")
      }
    }

    check_lines(ask(port, request), "REVISION {first / 5 + 1} ", 20)
  }

  check_lines(ask(port, "PLAN EXTRA MAIN M0 1"), "ERR too-many-planned", 1)
  check_lines(ask(port, "PLAN P0 MAIN M0 1"), "ERR too-many-revisions", 1)
}

// Each position is left room for just what's planned, so the last of its pieces has to come off.
fn lower_every_limit(port: net.Port) {
  planned_kg = planned_pieces / positions * (kg - 1)
  check_lines(ask(port, "LIMIT MAIN M0 {planned_kg - 1}"), "ERR no-room MAIN M0 {planned_kg} ", 1)

  for position in 0..positions {
    last_piece = planned_pieces - positions + position
    check_lines(
      ask(port, "LIMIT MAIN M{position} {planned_kg}"),
      "ORDER {all_pieces + 4 + position} PULL P{last_piece} ",
      1,
    )
  }
}

fn main() {
  port = settings.port("PORT") else panic("PORT isn't set")
  write_plan()
  server = start_server(port, is_new: true)
  load_everything(port)

  check_lines(ask(port, "ORDERS"), "ORDER ", all_pieces)
  check_lines(ask(port, "LOAD EXTRA MAIN M0 1"), "ERR too-many-unplanned", 1)

  // The unplanned pieces are at their limit, which doesn't keep a planned one out.
  check_lines(ask(port, "PULL {piece_words(0, 1)}"), "MISSING P0 ", 1)
  check_lines(ask(port, "LOAD EXTRA MAIN M0 1"), "ERR too-many-unplanned", 1)
  check_lines(ask(port, "LOAD {piece_words(0, 1)} #1"), "MISPLACED P0 ", 1)

  // P0 is first in the plan, and its three neighbors leave no room for another kilogram.
  check_lines(ask(port, "MOVE P0 MAIN M1 {kg + 1} #2"), "ORDER {all_pieces + 2} PULL P0 ", 1)
  check_lines(ask(port, "MOVE {piece_words(0, 1)} #3"), "ORDER {all_pieces + 3} MOVE P0 ", 1)

  revise_everything(port)
  lower_every_limit(port)
  check_lines(ask(port, "PLAN EXTRA MAIN M0 1 #4"), "ERR no-room MAIN M0 ", 1)

  // The limits' orders are acknowledged, and the close ends them all.
  acks = List.filled_by(positions, position => "ACK {all_pieces + 4 + position}")
  check_lines(ask(port, acks.join("\n")), "ORDER ", positions)
  check_lines(ask(port, "CLOSE MAIN"), "RECALL ", positions)

  figures = ask(port, "CLOSE MAIN")
  check_lines(
    figures,
    "COMPARTMENT MAIN closed total {all_pieces * kg} planned {planned_pieces * (kg - 1)}",
    1,
  )
  check_lines(figures, "MISPLACED ", planned_pieces)
  check_lines(figures, "STRAY ", all_pieces - planned_pieces)
  check_lines(figures, "OVERLOAD ", positions)

  _ = exec.stop(server, :kill, 10s)
  restarted = start_server(port, is_new: false)
  check_lines(ask(port, "PULL {piece_words(0, 1)}"), "ERR closed MAIN", 1)
  check_lines(ask(port, "PULL {piece_words(0, 1)} #3"), "ERR old-number 4 refused", 1)
  check_lines(ask(port, "REVISIONS"), "REVISION ", revision_lines)
  if ask(port, "QUERY MAIN") != figures { panic("the closed figures changed") }
  if exec.stop(restarted, :term, 10s) is not :exited(0) { panic("the server didn't stop cleanly") }
}

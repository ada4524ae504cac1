// Door-closes, which make a compartment's figures final.
import fake_net
import sim
import system { FakeDisk, FakeEnv }
import test_peers { Client, Step, with_peers }
import server/scenarios
import ../main { arguments, run_main, send, token_of, tokens, with_server }
import ../samples { ok, roomy_plan }

test "after a door closes, reports that touch it are refused and its figures stay" with scenarios {
  with_server(() => {
    _ = send("red", "LOAD AKE1 FWD F1 1600")
    _ = send("red", "LOAD AKE2 AFT A1 900")
    _ = send("sue", "CLOSE FWD")
    figures = send("red", "QUERY FWD")
    expect figures == ok("""
      COMPARTMENT FWD closed total 1600 planned 2100
      POSITION FWD F1 1600 limit 1500
      POSITION FWD F2 0 limit 1500
      IN-PLACE AKE1 FWD F1 1600 planned FWD F1 1200
      MISSING AKE2 planned FWD F2 900
      OVERLOAD FWD F1 1600 limit 1500
      """)
    for line in [
      "LOAD MAIL FWD F2 10",
      "LOAD AKE1 FWD F1 1600",
      "LOAD AKE1 AFT A1 1600",
      "MOVE AKE2 FWD F2 900",
      "MOVE AKE1 AFT A1 1600",
      "MOVE AKE1 FWD F1 1200",
      "PULL AKE1 FWD F1 1600",
      "PULL AKE1 AFT A1 1600",
    ] {
      expect send("red", line) == "ERR closed FWD\n"
      expect send("sue", line) == "ERR closed FWD\n"
    }

    // Work goes on in the other compartment, even on a piece that was planned for this one.
    expect send("red", "PULL AKE2 AFT A1 900").starts_with("OK")
    expect send("red", "QUERY FWD") == figures
    expect send("sue", "CLOSE FWD") == figures
  })
}

test "an unknown position comes before a closed door, whose refusal uses a number up"
    with scenarios {
  with_server(roomy_plan, () => {
    _ = send("sue", "CLOSE FWD")
    expect send("red", "LOAD AKE1 FWD F9 1200 #1") == "ERR unknown-position FWD F9\n"
    expect send("red", "LOAD AKE1 FWD F1 1200 #2") == "ERR closed FWD\n"
    expect send("red", "LOAD PMC3 AFT A1 700 #2") == "ERR old-number 2 refused\n"
  })
}

test "only a supervisor can close a door, and only one that's in the plan" with scenarios {
  with_server(() => {
    expect send("red", "CLOSE FWD") == "ERR not-supervisor\n"
    expect send("sue", "CLOSE NOSE") == "ERR unknown-compartment NOSE\n"
    expect not send("sue", "QUERY").contains("closed")
  })
}

// ## Reports that race a door-close

fn environment() -> FakeEnv {
  FakeEnv {
    vars: Map.of_pairs([("TOKENS", tokens()), ("SUPERVISORS", "sue")]),
    arguments: arguments() + ["--new"],
    trusts_arguments: true,
  }
}

fn disk_with_plan() -> FakeDisk {
  var disk = FakeDisk.new()
  disk.files["plan.txt"] = copy samples.plan_text.bytes
  disk
}

// A handheld that signs in, and then takes these steps without waiting for its replies.
fn handheld(name: Str, steps: [Step]) -> Client {
  dial = Step { after_ms: 5000, action: :dial(8090) }  // The server is listening by then.
  Client { name, steps: [dial, test_peers.send(0, "HELLO {token_of(name)}\n")][..] + steps }
}

// Splits all that a handheld received into its replies, leaving out the welcome.
fn split_replies(received: Str) -> List<Text> {
  var replies = List<Text>()
  for line in received.lines() {
    if line.starts_with("OK ") or line.starts_with("ERR ") { replies.push("") }
    replies[replies.size - 1].add("{line}\n")
  }

  replies.split_off(1)
}

test "a report that races a door-close is either in the closed figures or refused"
    with fake_net, Env = environment(), Fs, Disk, FileInfo, FileControl = disk_with_plan() {
  // A longer delay could hold up green's first report until after the close.
  sim.set_max_delay(2ms)
  close_ms = each(60, 99, 100, 101, 104, 110, 150)
  clients = [
    // This report is half sent when the earlier closes arrive.
    handheld("red", [test_peers.send(30, "LOAD MAIL FWD F2 1"), test_peers.send(72, "0\n")]),
    handheld("blue", [test_peers.send(100, "LOAD AKE2 FWD F2 900\n")]),
    handheld("green", [
      test_peers.send(10, "LOAD AKE1 FWD F1 1200\n"),
      test_peers.send(90, "MOVE AKE1 AFT A1 1200\n"),
    ]),
    handheld("sue", [
      test_peers.send(close_ms, "CLOSE FWD\n"),
      test_peers.send(500, "QUERY FWD\n"),
    ]),
  ]

  var received = Map<Text, Text>()
  outcome = simulate(
    only: [],
    () => with_peers(10s, [], clients, (event, bytes) => {
      received[event.peer] = bytes.utf8_lossy()
      []
    }, run_main),
  )
  expect outcome.unfinished_steps.is_empty()

  [at_close, later] = split_replies(received["sue"]) else panic("the supervisor needs two replies")
  var total_kg = 1200
  for (name, change_kg) in [("red", 10), ("blue", 900), ("green", -1200)] {
    reply = split_replies(received[name]).last() else panic("no reply")
    if reply.starts_with("OK") { total_kg += change_kg } else { expect reply == "ERR closed FWD\n" }
  }

  expect later.contains("COMPARTMENT FWD closed total {total_kg} planned 2100\n")
  expect later.lines()[1..] == at_close.lines()[1..].filter(line => not line.starts_with("ORDER"))

  // Messages that are only a few milliseconds apart may be taken in either order, but these aren't.
  if close_ms == 60 { expect total_kg == 1200 }
  if close_ms == 150 { expect total_kg == 910 }
}

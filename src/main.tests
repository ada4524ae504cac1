// These tests run the real main on a simulated network, disk and clock.
import server/scenarios { checkpoint, send_sigterm, start, write_bytes, write_file }
import ./samples

fn with_server(scenario: fn()) {
  scenarios.run(
    main,
    settings: ["--listen", "127.0.0.1:8090", "--plan", "plan.txt"],
    files: [("plan.txt", samples.plan_text.bytes)],
    scenario,
  )
}

// Sends a line on the named connection, which stays open, and returns the reply.
fn send(connection: Str, line: Str) -> Text {
  write_bytes(connection, "{line}\n", 1s).bytes().utf8_lossy()
}

test "a query gives the plan's totals" with scenarios {
  with_server(() => {
    expect send("a", "query fwd") == "OK 1\nCOMPARTMENT FWD planned 2100\n"
    expect send("a", "QUERY NOSE") == "ERR unknown-compartment NOSE\n"
    expect send("a", "QUERY") == "OK 2\nCOMPARTMENT FWD planned 2100\nCOMPARTMENT AFT planned 700\n"
  })
}

test "a line that isn't a command, or is too long, closes the connection" with scenarios {
  with_server(() => {
    reply = write_bytes("a", "EAT PEARS\nQUERY\n", 1s)
    expect reply.bytes() == "ERR unknown-command\n" and reply.is_closed()
    expect send("b", "QUERY {"A".repeat(600)}") == "ERR too-long\n"
  })
}

test "the server won't start with a bad plan, and says which line is wrong" with scenarios {
  with_server(() => {
    send_sigterm()
    since = checkpoint()
    write_file("plan.txt", "POSITION FWD F1 1500\nPIECE AKE1 FWD F2 900\n")
    start([])
    expect since.exit_codes() == [2]
    expect since.was_logged("line 2: no earlier line has that position")
  })
}

test "a shutdown doesn't wait for an idle client" with scenarios {
  with_server(() => {
    expect send("a", "QUERY").starts_with("OK")
    since = checkpoint()
    send_sigterm()
    expect since.exit_codes() == [0]
    elapsed_ms = checkpoint().at - since.at
    expect elapsed_ms < 1000
  })
}

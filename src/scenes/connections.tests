// A connection's lines, their limits, and the ways that it ends.
import server/scenarios { checkpoint, close, send_sigterm, wait, write_bytes }
import ../main { send, sign_in, token_of, with_server }
import ../samples { roomy_plan }

test "a request may have 512 bytes, a name 32 and a weight 1,000,000 kg, but no more"
    with scenarios {
  with_server(() => {
    name = "N".repeat(32)
    expect send("red", "LOAD {name} AFT A1 1000000").contains("STRAY {name} AFT A1 1000000\n")
    expect send("red", "LOAD {name}N AFT A1 1") == "ERR bad-name\n"
    expect send("red", "LOAD MAIL AFT A1 1000001") == "ERR bad-weight\n"
    expect send("red", "LOAD MAIL AFT A1 0") == "ERR bad-weight\n"
    expect send("red", "QUERY".pad_end(512)).starts_with("OK")
    expect send("red", "QUERY".pad_end(513)) == "ERR too-long\n"
  })
}

test "a line that isn't a command, or is too long, closes the connection" with scenarios {
  with_server(() => {
    reply = write_bytes("red", "EAT PEARS\nQUERY\n", 1s)
    expect reply.bytes() == "ERR unknown-command\n" and reply.is_closed()
    expect send("blue", "QUERY {"A".repeat(600)}") == "ERR too-long\n"
  })
}

test "spaces, tabs and a carriage return are ignored, but an empty line or another HELLO isn't"
    with scenarios {
  with_server(roomy_plan, () => {
    expect send("red", "  load\tAKE1   FWD F1 1200 \r")
      .starts_with("OK 5\nCOMPARTMENT FWD open total 1200 planned 2100\n")
    for line in ["", "HELLO {token_of("sue")}"] {
      reply = write_bytes("red", "{line}\n", 1s)
      expect reply.bytes() == "ERR unknown-command\n" and reply.is_closed()
      sign_in("red", "red")
    }
  })
}

test "a report that's cut off by a lost connection isn't applied" with scenarios {
  with_server(() => {
    _ = write_bytes("red", "LOAD AKE1 FWD F1 12", 1s)
    close("red")
    expect send("blue", "QUERY FWD").contains("total 0")
  })
}

test "a team stays signed in while it waits for a pallet" with scenarios {
  with_server(() => {
    wait(50m)
    expect send("red", "QUERY").starts_with("OK")
  })
}

test "a silent handheld is disconnected after an hour, or a minute if it hasn't signed in"
    with scenarios {
  with_server(() => {
    expect not write_bytes("stranger", "", 55s).is_closed()
    expect write_bytes("stranger", "", 10s).is_closed()

    wait(57m)
    expect not write_bytes("red", "", 1s).is_closed()
    wait(3m)
    expect write_bytes("red", "", 1s).is_closed()
  })
}

test "a shutdown doesn't wait for an idle client" with scenarios {
  with_server(() => {
    expect send("red", "QUERY").starts_with("OK")
    since = checkpoint()
    send_sigterm()
    expect since.exit_codes() == [0]
    elapsed_ms = checkpoint().at - since.at
    expect elapsed_ms < 1000
  })
}

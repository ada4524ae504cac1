// Reports of pieces loaded, moved and pulled, and the reconciliations that answer them.
import tasks
import server/scenarios
import ../main { names, send, with_server }
import ../samples { ok }

test "a reply says what's in place, misplaced, missing and overloaded" with scenarios {
  with_server(() => {
    expect send("red", "LOAD AKE1 FWD F1 1210") == ok("""
      COMPARTMENT FWD open total 1210 planned 2100
      POSITION FWD F1 1210 limit 1500
      POSITION FWD F2 0 limit 1500
      IN-PLACE AKE1 FWD F1 1210 planned FWD F1 1200
      MISSING AKE2 planned FWD F2 900
      """)
    expect send("blue", "load ake2 fwd f1 900") == ok("""
      COMPARTMENT FWD open total 2110 planned 2100
      POSITION FWD F1 2110 limit 1500
      POSITION FWD F2 0 limit 1500
      IN-PLACE AKE1 FWD F1 1210 planned FWD F1 1200
      MISPLACED AKE2 FWD F1 900 planned FWD F2 900
      OVERLOAD FWD F1 2110 limit 1500
      ORDER 1 MOVE AKE2 FWD F1 to FWD F2 waiting
      """)
  })
}

test "a move between compartments shows both, and a pull takes the weight off" with scenarios {
  with_server(() => {
    _ = send("red", "LOAD AKE2 FWD F2 900")
    expect send("blue", "MOVE AKE2 AFT A1 905") == ok("""
      COMPARTMENT FWD open total 0 planned 2100
      POSITION FWD F1 0 limit 1500
      POSITION FWD F2 0 limit 1500
      MISSING AKE1 planned FWD F1 1200
      MISPLACED AKE2 AFT A1 905 planned FWD F2 900
      COMPARTMENT AFT open total 905 planned 700
      POSITION AFT A1 905 limit 1000
      MISSING PMC3 planned AFT A1 700
      STRAY AKE2 AFT A1 905
      ORDER 1 MOVE AKE2 AFT A1 to FWD F2 waiting
      """)
    expect send("red", "PULL AKE2 AFT A1 905") == ok("""
      COMPARTMENT AFT open total 0 planned 700
      POSITION AFT A1 0 limit 1000
      MISSING PMC3 planned AFT A1 700
      """)
  })
}

test "a position may carry its limit, but not a kilogram more" with scenarios {
  with_server(() => {
    expect not send("red", "LOAD PMC3 AFT A1 1000").contains("OVERLOAD")
    expect send("red", "LOAD MAIL AFT A1 1").contains("OVERLOAD AFT A1 1001 limit 1000\n")
  })
}

test "a report that can't be right is refused with the reason, and changes nothing" with scenarios {
  with_server(() => {
    _ = send("red", "LOAD AKE1 FWD F1 1200")
    before = send("red", "QUERY")
    for (line, reason) in [
      ("LOAD AKE1 FWD F2 1200", "already-aboard AKE1 FWD F1 1200"),
      ("LOAD AKE1 FWD F1 1201", "already-aboard AKE1 FWD F1 1200"),
      ("MOVE AKE2 FWD F2 900", "not-aboard AKE2"),
      ("PULL AKE2 FWD F2 900", "not-aboard AKE2"),
      ("PULL AKE1 FWD F2 1200", "elsewhere AKE1 FWD F1 1200"),
      ("LOAD AKE2 NOSE F2 900", "unknown-compartment NOSE"),
      ("MOVE AKE1 FWD A1 900", "unknown-position FWD A1"),
      ("QUERY NOSE", "unknown-compartment NOSE"),
      ("LOAD AKE2 FWD F2", "bad-arguments"),
      ("LOAD AKÉ2 FWD F2 900", "bad-name"),
      ("LOAD AKE2 FWD F2 -900", "bad-weight"),
      ("LOAD AKE2 FWD F2 900.5", "bad-weight"),
      ("LOAD AKE2 FWD F2 99999999999999999999", "bad-weight"),
    ] {
      expect send("red", line) == "ERR {reason}\n"
    }

    expect send("red", "QUERY") == before
  })
}

test "a report that's sent twice is weighed once" with scenarios {
  with_server(() => {
    first = send("red", "LOAD AKE1 FWD F1 1200")
    expect first.contains("total 1200")
    expect send("red", "LOAD AKE1 FWD F1 1200") == first
  })
}

test "of the teams that load one piece at once, only one is believed" with scenarios {
  with_server(() => {
    replies = simulate(only: [], () => {
      tasks.map_index(3, i => send(names[i], "LOAD AKE1 FWD F1 120{i}"))
    })

    winner = replies.find_where(reply => reply.starts_with("OK")) else panic("nobody loaded it")
    expect replies.count(reply => reply == "ERR already-aboard AKE1 FWD F1 120{winner}\n") == 2
    expect send("red", "QUERY FWD").contains("total 120{winner}")
  })
}

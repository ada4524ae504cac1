// LIMIT, which changes what a position may carry.
import tasks
import server/scenarios { kill, set_disk_fault, wait, write_file }
import ../main {
  expect_refused_start, highest_number_in, kill_or_cut_power, orders_in, reconnect, restart, send,
  sign_in, with_many_checkpoints, with_server,
}
import ../samples { ok, roomy_plan }

test "a supervisor lowers and raises limits, and overloads, orders and revisions go by them"
    with scenarios {
  with_server(roomy_plan, () => {
    // A lower limit makes an overload and an order.
    _ = send("red", "LOAD PMC3 AFT A1 850")
    expect send("red", "LIMIT AFT A1 800") == "ERR not-supervisor\n"
    expect send("sue", "LIMIT AFT A1 800 #1") == ok("""
      COMPARTMENT AFT open total 850 planned 700
      POSITION AFT A1 850 limit 800
      POSITION AFT A2 0 limit 1000
      IN-PLACE PMC3 AFT A1 850 planned AFT A1 700
      OVERLOAD AFT A1 850 limit 800
      ORDER 1 PULL PMC3 AFT A1 overweight waiting
      """)

    // Raising it ends both.
    aft = """
      COMPARTMENT AFT open total 850 planned 700
      POSITION AFT A1 850 limit 850
      POSITION AFT A2 0 limit 1000
      IN-PLACE PMC3 AFT A1 850 planned AFT A1 700
      """
    _ = send("blue", "ACK 1")
    expect send("sue", "LIMIT AFT A1 850 #2") == ok("RECALL 1 blue\n{aft}")
    expect send("sue", "LIMIT AFT A1 850 #2") == "ERR old-number 2\n"
    expect send("sue", "LIMIT AFT A1 850 #3") == ok(aft)
    expect send("blue", "ACK 1") == "ERR order-ended 1\n"

    // Bad limits are refused.
    expect send("sue", "LIMIT AFT A1 1001") == "ERR too-high AFT A1 limit 1000\n"
    expect send("sue", "LIMIT AFT A9 500") == "ERR unknown-position AFT A9\n"
    expect send("sue", "LIMIT AFT A2 0") == "ERR bad-weight\n"
    expect send("sue", "LIMIT AFT A2") == "ERR bad-arguments\n"

    // A revision has to fit the limit in force.
    expect send("sue", "LIMIT AFT A2 400").starts_with("OK")
    expect send("sue", "PLAN NEW5 AFT A2 401") == "ERR no-room AFT A2 401 limit 400\n"
    expect send("sue", "PLAN NEW5 AFT A2 400").starts_with("OK 6\n")
    expect send("sue", "REVISIONS") == ok("REVISION 1 NEW5 from none to AFT A2 400 by sue")

    // Limits and their numbers outlast a crash, and a lock can then be repaired.
    kill()
    restart()
    expect send("red", "QUERY AFT")
      .contains("POSITION AFT A1 850 limit 850\nPOSITION AFT A2 0 limit 400\n")
    expect send("sue", "LIMIT AFT A2 1000 #3") == "ERR old-number 3\n"
    reply = send("sue", "LIMIT AFT A2 1000 #4")
    expect reply.starts_with("OK 5\n") and reply.contains("POSITION AFT A2 0 limit 1000\n")

    // A lower limit stops a move to its position.
    expect orders_in(send("red", "LOAD AKE2 AFT A2 1000"))
      == ["ORDER 2 MOVE AKE2 AFT A2 to FWD F2 waiting"]
    _ = send("red", "ACK 2")
    expect send("sue", "LIMIT FWD F2 950") == ok("""
      RECALL 2 red
      COMPARTMENT FWD open total 0 planned 2100
      POSITION FWD F1 0 limit 1500
      POSITION FWD F2 0 limit 950
      MISSING AKE1 planned FWD F1 1200
      MISPLACED AKE2 AFT A2 1000 planned FWD F2 900
      ORDER 3 PULL AKE2 AFT A2 overweight waiting
      """)
  })
}

test "a limit that's wrong in several ways gets the first reason, and changes nothing"
    with scenarios {
  with_server(roomy_plan, () => {
    _ = send("red", "LOAD AKE1 FWD F1 1200 #4")
    _ = send("sue", "LIMIT AFT A1 900 #7")
    _ = send("sue", "CLOSE FWD")
    before = send("red", "QUERY")
    for (user, line, reason) in [
      ("sue", "LIMIT", "bad-arguments"),
      ("sue", "LIMIT AFT #8", "bad-arguments"),
      ("sue", "LIMIT AFT A1 800 8", "bad-arguments"),
      ("sue", "LIMIT AFT A1 800 #8 #9", "bad-arguments"),
      ("sue", "LIMIT AFT É 0 #0", "bad-arguments"),
      ("red", "LIMIT AFT É 0 #1", "bad-name"),
      ("red", "LIMIT É A1 0", "bad-name"),
      ("red", "LIMIT AFT A1 1000001 #1", "bad-weight"),
      ("sue", "LIMIT AFT A1 #8", "bad-weight"),
      ("red", "LIMIT NOSE A1 1 #4", "old-number 4"),
      ("sue", "LIMIT FWD F1 1501 #7", "old-number 7"),
      ("red", "LIMIT NOSE A1 1 #5", "not-supervisor"),
      ("red", "LIMIT AFT A1 900", "not-supervisor"),
      ("sue", "LIMIT NOSE A1 1 #8", "unknown-compartment NOSE"),
      ("sue", "LIMIT FWD A1 1 #9", "unknown-position FWD A1"),
      ("sue", "LIMIT FWD F1 1 #10", "closed FWD"),
      ("sue", "LIMIT FWD F1 1300 #11", "closed FWD"),
      ("sue", "LIMIT FWD F1 1500 #12", "closed FWD"),
      ("sue", "LIMIT FWD F1 1501 #13", "closed FWD"),
      ("sue", "LIMIT AFT A1 699 #14", "no-room AFT A1 700 limit 699"),
      ("sue", "LIMIT AFT A1 1000000 #15", "too-high AFT A1 limit 1000"),
    ] {
      expect send(user, line) == "ERR {reason}\n"
    }

    expect send("red", "QUERY") == before

    // A limit's number counts against a report or a revision, whether or not it was refused.
    expect send("red", "LOAD BAG AFT A1 5 #5") == "ERR old-number 5 refused\n"
    expect send("red", "LOAD BAG AFT A1 5 #6").starts_with("OK")
    expect send("sue", "limit aft a1 700 #16").contains("POSITION AFT A1 5 limit 700\n")
    expect send("sue", "UNPLAN PMC3 #16") == "ERR old-number 16\n"
  })
}

test "a limit can only go below a position's planned weight once its pieces are replanned"
    with scenarios {
  with_server(roomy_plan, () => {
    _ = send("red", "LOAD PMC3 AFT A1 700")
    expect send("sue", "LIMIT AFT A1 600") == "ERR no-room AFT A1 700 limit 600\n"
    _ = send("sue", "PLAN PMC3 AFT A2 700")
    expect send("sue", "LIMIT AFT A1 600") == ok("""
      COMPARTMENT AFT open total 700 planned 700
      POSITION AFT A1 700 limit 600
      POSITION AFT A2 0 limit 1000
      MISPLACED PMC3 AFT A1 700 planned AFT A2 700
      OVERLOAD AFT A1 700 limit 600
      ORDER 1 MOVE PMC3 AFT A1 to AFT A2 waiting
      """)
  })
}

// ## Races

test "of a limit and a revision that need the same room at once, only one is accepted"
    with scenarios {
  with_server(roomy_plan, () => {
    sign_in("sue2", "sue")
    (limited, revised) = simulate(only: [], () => {
      tasks.all(() => send("sue", "LIMIT AFT A2 400"), () => send("sue2", "PLAN NEW5 AFT A2 600"))
    })

    (accepted, refused) = if limited.starts_with("OK") {
      (limited, revised)
    } else {
      (revised, limited)
    }

    expect accepted.starts_with("OK") and refused == "ERR no-room AFT A2 600 limit 400\n"
  })
}

test "a limit that races a door-close is either in the closed figures or refused" with scenarios {
  with_server(roomy_plan, () => {
    sign_in("sue2", "sue")
    (limited, at_close) = simulate(only: [], () => {
      tasks.all(() => send("sue", "LIMIT FWD F1 1300"), () => send("sue2", "CLOSE FWD"))
    })

    if not limited.starts_with("OK") { expect limited == "ERR closed FWD\n" }
    expect at_close.contains("FWD F1 0 limit 1300\n") == limited.starts_with("OK")
    expect send("red", "QUERY FWD") == at_close
  })
}

// ## Restarts and faults

test "a limit survives a restart, which still needs the plan file's figure" with scenarios {
  with_server(roomy_plan, () => {
    figures = send("sue", "LIMIT AFT A2 400")
    kill_or_cut_power()

    write_file("plan.txt", roomy_plan.replace("A2 1000", "A2 400"))
    expect_refused_start(2, "began with another plan")

    write_file("plan.txt", roomy_plan)
    restart(["SUPERVISORS=green"])
    expect send("red", "QUERY AFT") == figures
    expect send("green", "LIMIT AFT A2 1001") == "ERR too-high AFT A2 limit 1000\n"
  })
}

test "whatever fails, a confirmed limit is kept, and is saved with its number" with scenarios {
  with_many_checkpoints(roomy_plan, () => {
    // Only the last limit that was saved can have left the position with its figure.
    _ = send("sue", "LIMIT AFT A2 1 #1")
    replies = simulate(() => [2, 3].map(n => send("sue", "LIMIT AFT A2 {n} #{n}")))

    reconnect()
    highest = highest_number_in(send("sue", "LIMIT AFT A2 1 #1"))
    expect send("red", "QUERY AFT").contains("POSITION AFT A2 0 limit {highest}\n")
    for i, reply in replies {
      if reply.starts_with("OK") { expect highest >= i + 2 }
    }
  })
}

test "a limit that can't be saved isn't set, and a failing disk comes before a team's name"
    with scenarios {
  with_server(roomy_plan, () => {
    before = send("red", "QUERY")
    set_disk_fault(:full)
    expect send("sue", "LIMIT AFT A2 400 #1") == "ERR unavailable\n"
    set_disk_fault(:error)
    expect send("sue", "LIMIT AFT A2 400 #1") == "ERR unconfirmed\n"
    expect send("red", "LIMIT AFT A2 400") == "ERR unavailable\n"

    set_disk_fault(:ok)
    wait(2s)
    expect send("red", "QUERY") == before
    expect send("sue", "LIMIT AFT A2 400 #1").contains("POSITION AFT A2 0 limit 400\n")
  })
}

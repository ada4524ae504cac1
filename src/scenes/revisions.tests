// PLAN, UNPLAN and REVISIONS.
import tasks
import server/scenarios { set_disk_fault, wait, write_file }
import ../main {
  expect_refused_start, highest_number_in, kill_or_cut_power, names, order_number, orders_in,
  reconnect, restart, send, sign_in, with_many_checkpoints, with_server,
}
import ../samples { ok, roomy_plan }

// What `revise_four_times` leaves in each compartment, without FWD's heading.
const swapped_fwd = """
  POSITION FWD F1 0 limit 1500
  POSITION FWD F2 1200 limit 1500
  IN-PLACE AKE1 FWD F2 1200 planned FWD F2 1200
  MISSING AKE2 planned FWD F1 900
  """

const replanned_aft = """
  COMPARTMENT AFT open total 900 planned 1600
  POSITION AFT A1 0 limit 1000
  POSITION AFT A2 900 limit 1000
  IN-PLACE AKE2 AFT A2 900 planned AFT A2 900
  MISSING PMC3 planned AFT A1 700
  """

// Takes a new flight of `roomy_plan` through four revisions and a close of FWD. Sue has then used
// the numbers up to 3.
fn revise_four_times() {
  // A late pallet is accepted.
  _ = send("red", "LOAD LATE4 AFT A2 800")
  _ = send("red", "ACK 1")
  expect send("red", "PLAN LATE4 AFT A2 800") == "ERR not-supervisor\n"
  expect send("sue", "PLAN LATE4 AFT A2 800 #1") == ok("""
    REVISION 1 LATE4 from none to AFT A2 800 by sue
    RECALL 1 red
    COMPARTMENT AFT open total 800 planned 1500
    POSITION AFT A1 0 limit 1000
    POSITION AFT A2 800 limit 1000
    MISSING PMC3 planned AFT A1 700
    IN-PLACE LATE4 AFT A2 800 planned AFT A2 800
    """)

  // Two pieces swap places.
  expect orders_in(send("red", "LOAD AKE1 FWD F2 1200")).map(order_number) == [2]
  expect send("sue", "PLAN AKE1 FWD F2 1200") == "ERR no-room FWD F2 2100 limit 1500\n"
  line = "PLAN AKE1 FWD F2 1200 AKE2 FWD F1 900"
  expect send("sue", "{line} #2") == ok("""
    REVISION 2 AKE1 from FWD F1 1200 to FWD F2 1200 by sue
    REVISION 2 AKE2 from FWD F2 900 to FWD F1 900 by sue
    COMPARTMENT FWD open total 1200 planned 2100
    {swapped_fwd}
    """)
  expect send("sue", "{line} #2") == "ERR old-number 2\n"
  expect send("sue", "{line} #3")
    == ok("COMPARTMENT FWD open total 1200 planned 2100\n{swapped_fwd}")

  // The late pallet is offloaded.
  expect send("sue", "UNPLAN LATE4") == ok("""
    REVISION 3 LATE4 from AFT A2 800 to none by sue
    COMPARTMENT AFT open total 800 planned 700
    POSITION AFT A1 0 limit 1000
    POSITION AFT A2 800 limit 1000
    MISSING PMC3 planned AFT A1 700
    STRAY LATE4 AFT A2 800
    ORDER 3 PULL LATE4 AFT A2 unplanned waiting
    """)
  expect send("sue", "UNPLAN LATE4") == "ERR not-planned LATE4\n"
  expect send("red", "PULL LATE4 AFT A2 800").starts_with("OK")

  // A piece misses its door, and is planned elsewhere.
  as_closed = send("sue", "CLOSE FWD")
  expect as_closed == ok("COMPARTMENT FWD closed total 1200 planned 2100\n{swapped_fwd}")
  expect orders_in(send("red", "LOAD AKE2 AFT A2 900"))
    == ["ORDER 4 PULL AKE2 AFT A2 door-closed waiting"]
  expect send("sue", "PLAN AKE2 AFT A2 900")
    == ok("REVISION 4 AKE2 from FWD F1 900 to AFT A2 900 by sue\n{replanned_aft}")
  expect send("red", "ORDERS") == "OK 0\n"
  expect send("red", "QUERY FWD") == as_closed
}

test "a supervisor adds, swaps, offloads and replans pieces, and a refusal changes nothing"
    with scenarios {
  with_server(roomy_plan, () => {
    revise_four_times()
    for (line, reason) in [
      ("UNPLAN AKE1", "closed FWD"),
      ("PLAN PMC3 FWD F1 700", "closed FWD"),
      ("PLAN PMC3 AFT A1 600 NEW5 AFT A9 100", "unknown-position AFT A9"),
      ("PLAN PMC3 AFT A1 600 PMC3 AFT A2 50", "bad-arguments"),
      ("PLAN PMC3 AFT A1 600 NEW5 AFT A2 101", "no-room AFT A2 1001 limit 1000"),
    ] {
      expect send("sue", line) == "ERR {reason}\n"
    }

    expect send("red", "QUERY AFT") == ok(replanned_aft)
  })
}

test "a piece that's shut in the wrong hold frees its position" with scenarios {
  with_server(roomy_plan, () => {
    _ = send("red", "LOAD PMC3 FWD F2 700")
    expect send("sue", "PLAN NEW5 AFT A1 1000") == "ERR no-room AFT A1 1700 limit 1000\n"
    _ = send("sue", "CLOSE FWD")
    expect send("sue", "PLAN NEW5 AFT A1 1000") == ok("""
      REVISION 1 NEW5 from none to AFT A1 1000 by sue
      COMPARTMENT AFT open total 0 planned 1700
      POSITION AFT A1 0 limit 1000
      POSITION AFT A2 0 limit 1000
      MISPLACED PMC3 FWD F2 700 planned AFT A1 700
      MISSING NEW5 planned AFT A1 1000
      """)
  })
}

test "orders follow the revised plan, and one that's still needed isn't recalled" with scenarios {
  with_server(roomy_plan, () => {
    _ = send("red", "LOAD AKE2 AFT A2 900")
    _ = send("blue", "ACK 1")
    _ = send("red", "LOAD PMC3 AFT A1 950")
    _ = send("sue", "PLAN NEW5 AFT A1 300")
    expect orders_in(send("red", "LOAD NEW5 AFT A1 300"))
      .has("ORDER 2 PULL PMC3 AFT A1 overweight waiting")
    expect send("sue", "PLAN NEW5 AFT A2 300") == ok("""
      REVISION 2 NEW5 from AFT A1 300 to AFT A2 300 by sue
      COMPARTMENT AFT open total 2150 planned 1000
      POSITION AFT A1 1250 limit 1000
      POSITION AFT A2 900 limit 1000
      IN-PLACE PMC3 AFT A1 950 planned AFT A1 700
      MISPLACED NEW5 AFT A1 300 planned AFT A2 300
      STRAY AKE2 AFT A2 900
      OVERLOAD AFT A1 1250 limit 1000
      ORDER 1 MOVE AKE2 AFT A2 to FWD F2 acknowledged blue
      ORDER 3 MOVE NEW5 AFT A1 to AFT A2 waiting
      """)
  })
}

test "a revision that's wrong in several ways gets the first reason, for the first piece"
    with scenarios {
  with_server(roomy_plan, () => {
    _ = send("red", "LOAD MAIL FWD F1 5 #4")
    _ = send("red", "LOAD PMC3 FWD F1 700")
    _ = send("sue", "LOAD AKE1 FWD F1 1200 #7")
    _ = send("sue", "CLOSE FWD")
    before = send("red", "QUERY")
    for (user, line, reason) in [
      ("sue", "PLAN", "bad-arguments"),
      ("sue", "PLAN #8", "bad-arguments"),
      ("sue", "PLAN A AFT A1", "bad-arguments"),
      ("sue", "PLAN A AFT A1 1 8", "bad-arguments"),
      ("sue", "PLAN A AFT A1 1 #8 #9", "bad-arguments"),
      ("sue", "PLAN A AFT A1 1 B AFT #8", "bad-arguments"),
      ("sue", "PLAN É AFT A1 0 #0", "bad-arguments"),
      ("sue", "PLAN a AFT É 0 B AFT A1 1 A AFT A1 1", "bad-arguments"),
      ("sue", "UNPLAN", "bad-arguments"),
      ("sue", "UNPLAN AKE2 PMC3", "bad-arguments"),
      ("sue", "UNPLAN É #0000000000000008", "bad-arguments"),
      ("sue", "REVISIONS #8", "bad-arguments"),
      ("sue", "UNPLAN #8", "bad-name"),
      ("red", "PLAN A AFT A1 0 B AFT É 1 #1", "bad-name"),
      ("red", "PLAN A AFT A1 1 B AFT A1 1000001 #1", "bad-weight"),
      ("sue", "PLAN A AFT A1 #8", "bad-weight"),
      ("red", "PLAN A NOSE A1 1 #4", "old-number 4"),
      ("sue", "UNPLAN A #7", "old-number 7"),
      ("red", "PLAN A NOSE A1 1 #5", "not-supervisor"),
      ("red", "UNPLAN AKE2 #6", "not-supervisor"),
      ("red", "PLAN AKE2 FWD F2 900", "not-supervisor"),
      ("sue", "PLAN A FWD F1 1 B NOSE A1 1 C AFT A9 1 #8", "unknown-compartment NOSE"),
      ("sue", "PLAN A FWD F1 1 C AFT A9 1 B NOSE A1 1 #9", "unknown-position AFT A9"),
      ("sue", "UNPLAN MAIL #10", "not-planned MAIL"),
      ("sue", "PLAN A AFT A1 5000 MAIL AFT A2 5 #11", "closed FWD"),
      ("sue", "PLAN AKE1 FWD F1 1200 #12", "closed FWD"),
      ("sue", "UNPLAN PMC3 #13", "closed FWD"),
      ("sue", "PLAN A AFT A2 1 B AFT A1 1001 C AFT A2 1000 #14", "no-room AFT A2 1001 limit 1000"),
    ] {
      expect send(user, line) == "ERR {reason}\n"
    }

    expect send("red", "QUERY") == before and send("red", "REVISIONS") == "OK 0\n"

    // A revision's number counts against a report, whether or not it was refused.
    expect send("red", "LOAD BAG AFT A1 5 #6") == "ERR old-number 6 refused\n"
    expect send("red", "LOAD BAG AFT A1 5 #7").starts_with("OK")
    expect send("sue", "unplan ake2 #15") == ok("REVISION 1 AKE2 from FWD F2 900 to none by sue")
    expect send("sue", "PULL BAG AFT A1 5 #15") == "ERR old-number 15\n"

    _ = send("sue", "CLOSE AFT")
    expect send("sue", "PLAN AKE1 AFT A2 900") == "ERR closed AFT\n"
  })
}

// ## Races

test "of the supervisors who plan for the same room at once, only one gets it" with scenarios {
  with_server(roomy_plan, () => {
    restart(["SUPERVISORS={names.join(",")}"])
    replies = simulate(only: [], () => {
      tasks.map_index(3, i => send(names[i], "PLAN NEW{i} AFT A2 600"))
    })

    winner = replies.find_where(reply => reply.starts_with("OK")) else panic("nobody got it")
    expect replies.count(reply => reply == "ERR no-room AFT A2 1200 limit 1000\n") == 2
    expect send("sue", "REVISIONS")
      == ok("REVISION 1 NEW{winner} from none to AFT A2 600 by {names[winner]}")
  })
}

test "a revision that races a door-close is either in the closed figures or refused"
    with scenarios {
  with_server(roomy_plan, () => {
    sign_in("sue2", "sue")
    (revised, at_close) = simulate(only: [], () => {
      tasks.all(() => send("sue", "PLAN NEW5 FWD F1 300"), () => send("sue2", "CLOSE FWD"))
    })

    if not revised.starts_with("OK") { expect revised == "ERR closed FWD\n" }
    expect at_close.contains("MISSING NEW5") == revised.starts_with("OK")
    expect send("sue", "PLAN NEW5 AFT A2 300").starts_with("OK")
    expect send("red", "QUERY FWD") == at_close
  })
}

// ## Restarts and faults

test "revisions and their numbers survive a restart, which still needs the first plan"
    with scenarios {
  with_server(roomy_plan, () => {
    expect send("red", "REVISIONS") == "OK 0\n"
    revise_four_times()
    kill_or_cut_power()

    write_file(
      "plan.txt",
      roomy_plan.replace("1 FWD F1", "1 FWD F2").replace("2 FWD F2", "2 AFT A2"),
    )
    expect_refused_start(2, "began with another plan")

    write_file("plan.txt", roomy_plan)
    restart(["SUPERVISORS={each("sue", "green")}"])
    expect send("red", "REVISIONS") == ok("""
      REVISION 1 LATE4 from none to AFT A2 800 by sue
      REVISION 2 AKE1 from FWD F1 1200 to FWD F2 1200 by sue
      REVISION 2 AKE2 from FWD F2 900 to FWD F1 900 by sue
      REVISION 3 LATE4 from AFT A2 800 to none by sue
      REVISION 4 AKE2 from FWD F1 900 to AFT A2 900 by sue
      """)
    expect send("sue", "PLAN PMC3 AFT A1 600 #3") == "ERR old-number 3\n"
    expect send("red", "QUERY")
      == ok("COMPARTMENT FWD closed total 1200 planned 2100\n{swapped_fwd}\n{replanned_aft}")
  })
}

test "whatever fails, a revision is saved whole and with its number, or not at all" with scenarios {
  with_many_checkpoints(roomy_plan, () => {
    // Only the last revision that was saved can have left these pieces with their weights.
    _ = send("sue", "PLAN AKE1 FWD F1 1 AKE2 FWD F2 1 #1")
    replies =
      simulate(() => [2, 3].map(n => send("sue", "PLAN AKE1 FWD F1 {n} AKE2 FWD F2 {n} #{n}")))

    reconnect()
    highest = highest_number_in(send("sue", "UNPLAN AKE1 #1"))
    expect send("red", "QUERY FWD").contains("FWD open total 0 planned {2 * highest}\n")

    listed = send("red", "REVISIONS")
    for n in 1..=3 {
      is_confirmed = n == 1 or replies[n - 2].starts_with("OK")
      if is_confirmed { expect highest >= n }
      lines = listed.count(" {n} by sue\n")
      expect if is_confirmed or n == highest { lines == 2 } else { lines == 0 or lines == 2 }
      if n > highest { expect lines == 0 }
    }
  })
}

test "a failing disk comes before an old number or a team's name, and the plan stays as it was"
    with scenarios {
  with_server(roomy_plan, () => {
    _ = send("red", "LOAD MAIL AFT A1 5 #1")
    set_disk_fault(:full)
    expect send("sue", "UNPLAN AKE1 #1") == "ERR unavailable\n"
    set_disk_fault(:error)
    expect send("sue", "UNPLAN AKE1 #1") == "ERR unconfirmed\n"
    for line in ["UNPLAN AKE1 #1", "UNPLAN AKE1", "REVISIONS"] {
      expect send("red", line) == "ERR unavailable\n"
    }

    set_disk_fault(:ok)
    wait(2s)
    expect send("sue", "UNPLAN AKE1 #1").contains("REVISION 1 AKE1 from FWD F1 1200 to none")
  })
}

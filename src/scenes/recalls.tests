// The teams that a report, a door-close, a revision or a limit recalls.
import server/scenarios
import ../main { order_number, orders_in, send, with_server }
import ../samples { bulk_plan, ok, roomy_plan }

test "a report that corrects a weight recalls the team that was to pull the piece" with scenarios {
  with_server(roomy_plan, () => {
    expect orders_in(send("red", "LOAD PMC3 AFT A1 1700"))
      == ["ORDER 1 PULL PMC3 AFT A1 overweight waiting"]
    _ = send("blue", "ACK 1")
    expect send("red", "MOVE PMC3 AFT A1 700") == ok("""
      RECALL 1 blue
      COMPARTMENT AFT open total 700 planned 700
      POSITION AFT A1 700 limit 1000
      POSITION AFT A2 0 limit 1000
      IN-PLACE PMC3 AFT A1 700 planned AFT A1 700
      """)
  })
}

test "a team that finishes its own job isn't recalled" with scenarios {
  with_server(roomy_plan, () => {
    expect orders_in(send("red", "LOAD AKE2 AFT A2 900")).map(order_number) == [1]
    _ = send("red", "ACK 1")
    reply = send("red", "MOVE AKE2 FWD F2 900")
    expect reply.starts_with("OK 9\n") and not reply.contains("RECALL")
  })
}

test "a door-close recalls the team that was on its way there, and a repeat doesn't"
    with scenarios {
  with_server(roomy_plan, () => {
    _ = send("red", "LOAD AKE2 AFT A2 900")
    _ = send("red", "ACK 1")
    fwd = """
      COMPARTMENT FWD closed total 0 planned 2100
      POSITION FWD F1 0 limit 1500
      POSITION FWD F2 0 limit 1500
      MISSING AKE1 planned FWD F1 1200
      MISSING AKE2 planned FWD F2 900
      """
    expect send("sue", "CLOSE FWD")
      == ok("RECALL 1 red\n{fwd}\nORDER 2 PULL AKE2 AFT A2 door-closed waiting")
    expect send("sue", "CLOSE FWD") == ok(fwd)
  })
}

test "a revision recalls the teams whose jobs it ends, even for pieces that it doesn't name"
    with scenarios {
  with_server(roomy_plan, () => {
    _ = send("red", "LOAD PMC3 FWD F1 950")
    _ = send("red", "LOAD MAIL AFT A2 100")
    _ = send("blue", "ACK 2")
    _ = send("red", "ACK 1")
    expect send("sue", "PLAN MAIL AFT A1 100") == ok("""
      REVISION 1 MAIL from none to AFT A1 100 by sue
      RECALL 1 red
      RECALL 2 blue
      COMPARTMENT AFT open total 100 planned 800
      POSITION AFT A1 0 limit 1000
      POSITION AFT A2 100 limit 1000
      MISPLACED PMC3 FWD F1 950 planned AFT A1 700
      MISPLACED MAIL AFT A2 100 planned AFT A1 100
      ORDER 3 PULL PMC3 FWD F1 overweight waiting
      ORDER 4 MOVE MAIL AFT A2 to AFT A1 waiting
      """)
  })
}

test "a limit recalls just the teams whose jobs it ends, and a repeated ACK tells each team"
    with scenarios {
  with_server(bulk_plan, () => {
    for piece in ["A", "B", "C"] { _ = send("red", "LOAD {piece} BULK B2 333") }
    for (team, order) in [("green", 3), ("blue", 2), ("red", 1)] { _ = send(team, "ACK {order}") }
    _ = send("sue", "PLAN B BULK B1 1 C BULK B1 1")

    reply = send("sue", "LIMIT BULK B1 665")
    expect reply.lines()[1..3] == ["RECALL 2 blue", "RECALL 3 green"]
    expect reply.count("RECALL") == 2
    expect send("red", "ACK 1") == ok("ORDER 1 MOVE A BULK B2 to BULK B1 acknowledged red")
    expect send("blue", "ACK 2") == "ERR order-ended 2\n"
    expect send("green", "ACK 3") == "ERR order-ended 3\n"
  })
}

test "a sender is recalled from its own job too, unless it reported that piece" with scenarios {
  with_server(bulk_plan, () => {
    // Order 1 moves A, which leaves no room for the others, so orders 2 and 3 pull them.
    for piece in ["A", "B", "C"] { _ = send("red", "LOAD {piece} BULK B2 600") }
    for (team, order) in [("blue", 3), ("sue", 2), ("sue", 1)] { _ = send(team, "ACK {order}") }
    (user, line, recalls) = each<(Text, Text, Text)>(
      ("sue", "PULL A BULK B2 600", "2 sue"),
      ("red", "PULL A BULK B2 600 #1", "1 sue, 2 sue"),
      ("sue", "MOVE A BULK B1 1", "2 sue"),
      ("sue", "PULL C BULK B2 600", "3 blue"),
      ("blue", "PULL C BULK B2 600", ""),
      ("sue", "LOAD MAIL BULK B2 1", ""),
      ("sue", "UNPLAN A", "1 sue, 2 sue"),
      ("sue", "CLOSE BULK", "1 sue, 2 sue, 3 blue"),
    )
    reply = send(user, line)
    expect reply.starts_with("OK")
    expect reply.lines().filter_map(found => found.strip_prefix("RECALL ")).join(", ") == recalls
  })
}

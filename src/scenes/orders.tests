// Reload orders, their numbers and their acknowledgments.
import tasks
import server/scenarios
import ../main { names, orders_in, send, with_server }
import ../samples { bulk_plan, ok }

test "an order keeps its number while it's needed, and the next one gets a new number"
    with scenarios {
  with_server(() => {
    first = "ORDER 1 MOVE AKE1 AFT A1 to FWD F1 waiting"
    expect orders_in(send("red", "LOAD AKE1 AFT A1 900")) == [first]
    expect orders_in(send("red", "LOAD MAIL AFT A1 5"))
      == [first, "ORDER 2 PULL MAIL AFT A1 unplanned waiting"]
    expect orders_in(send("red", "PULL MAIL AFT A1 5")) == [first]
    expect orders_in(send("red", "QUERY FWD")) == []
    expect orders_in(send("red", "MOVE AKE1 FWD F1 900")) == []
    expect orders_in(send("red", "MOVE AKE1 AFT A1 900"))
      == ["ORDER 3 MOVE AKE1 AFT A1 to FWD F1 waiting"]

    // The piece is in another compartment, but the supervisor is told what the close has caused.
    expect orders_in(send("sue", "CLOSE FWD")) == ["ORDER 4 PULL AKE1 AFT A1 door-closed waiting"]
    expect orders_in(send("sue", "CLOSE AFT")) == []
  })
}

test "a heavy piece is ordered off, and not its neighbor that weighs what was planned"
    with scenarios {
  with_server(bulk_plan, () => {
    _ = send("red", "LOAD B BULK B1 300")
    expect orders_in(send("red", "LOAD A BULK B2 800"))
      == ["ORDER 1 PULL A BULK B2 overweight waiting"]
    expect orders_in(send("red", "MOVE A BULK B2 700"))
      == ["ORDER 2 MOVE A BULK B2 to BULK B1 waiting"]
  })
}

test "heavy pieces share the room that the others leave, in the plan's order" with scenarios {
  with_server(bulk_plan, () => {
    expect orders_in(send("red", "LOAD A BULK B1 500")) == []
    expect orders_in(send("red", "LOAD B BULK B1 400")) == []
    reply = send("red", "LOAD C BULK B1 300")
    expect reply.contains("OVERLOAD BULK B1 1200 limit 1000\n")
    expect orders_in(reply) == ["ORDER 1 PULL B BULK B1 overweight waiting"]
    expect orders_in(send("red", "MOVE A BULK B1 750"))
      == ["ORDER 2 PULL A BULK B1 overweight waiting"]
  })
}

test "an acknowledged order stays open, with its team's name, until it's done" with scenarios {
  with_server(() => {
    expect send("red", "ORDERS") == "OK 0\n"
    _ = send("red", "LOAD AKE1 FWD F2 1200")
    acknowledged = "ORDER 1 MOVE AKE1 FWD F2 to FWD F1 acknowledged blue"
    expect send("blue", "ACK 1") == ok(acknowledged)
    expect send("blue", "ACK 1") == ok(acknowledged)
    expect send("red", "ACK 1") == "ERR order-taken 1 blue\n"

    _ = send("red", "LOAD MAIL AFT A1 5")
    expect send("red", "ORDERS") == ok("{acknowledged}\nORDER 2 PULL MAIL AFT A1 unplanned waiting")

    _ = send("blue", "MOVE AKE1 FWD F1 1200")
    expect send("blue", "ACK 1") == "ERR order-ended 1\n"
    expect send("blue", "ACK 0") == "ERR unknown-order 0\n"
    expect send("blue", "ACK 3") == "ERR unknown-order 3\n"
    expect send("blue", "ACK two") == "ERR bad-arguments\n"
  })
}

test "of the teams that acknowledge an order at once, only one gets the job" with scenarios {
  with_server(() => {
    _ = send("red", "LOAD MAIL AFT A1 5")
    replies = simulate(only: [], () => tasks.map_index(3, i => send(names[i], "ACK 1")))
    winner = replies.find_where(reply => reply.starts_with("OK")) else panic("nobody got it")
    expect replies.count(reply => reply == "ERR order-taken 1 {names[winner]}\n") == 2
  })
}

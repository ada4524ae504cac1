// What's kept through a restart, a crash or a failing disk. The scenes of numbers, revisions and
// limits ask the same of those.
import server/scenarios { kill, power_loss, send_sigterm, set_disk_fault, wait }
import ../main {
  order_number, orders_in, reconnect, restart, send, with_many_checkpoints, with_server,
}

test "pieces, doors, orders and their numbers all survive a restart" with scenarios {
  with_server(() => {
    _ = send("red", "LOAD AKE1 FWD F1 1200")
    _ = send("red", "LOAD AKE2 AFT A1 900")
    _ = send("sue", "CLOSE FWD")
    _ = send("blue", "ACK 2")
    _ = send("red", "LOAD MAIL AFT A1 5")
    _ = send("red", "PULL MAIL AFT A1 5")
    before = send("red", "QUERY")
    expect orders_in(before) == ["ORDER 2 PULL AKE2 AFT A1 door-closed acknowledged blue"]

    match each("term", "kill", "power") {
      "term" => send_sigterm()
      "kill" => kill()
      else => power_loss()
    }

    restart()
    expect send("red", "QUERY") == before
    expect send("red", "PULL AKE1 FWD F1 1200") == "ERR closed FWD\n"
    expect send("red", "LOAD MAIL AFT A1 5").contains("ORDER 4 PULL MAIL")
  })
}

test "a door-close that can't be saved isn't made, and works once there's room" with scenarios {
  with_server(() => {
    set_disk_fault(:full)
    expect send("sue", "CLOSE FWD") == "ERR unavailable\n"
    expect send("red", "QUERY FWD").contains("FWD open")

    set_disk_fault(:ok)
    expect send("sue", "CLOSE FWD").contains("FWD closed")
  })
}

test "while it isn't known whether a door-close was saved, nothing is answered" with scenarios {
  with_server(() => {
    set_disk_fault(:error)
    expect send("sue", "CLOSE FWD") == "ERR unconfirmed\n"
    expect send("red", "QUERY FWD") == "ERR unavailable\n"

    set_disk_fault(:ok)
    wait(2s)
    figures = send("red", "QUERY FWD")
    expect figures.contains("FWD open")

    power_loss()
    restart()
    expect send("red", "QUERY FWD") == figures
  })
}

test "whatever fails, what was confirmed is kept, and no order number comes back" with scenarios {
  with_many_checkpoints(() => {
    _ = send("red", "LOAD AKE2 AFT A1 900")
    _ = send("red", "LOAD MAIL AFT A1 5")
    replies = simulate(() => {
      [
        send("red", "PULL MAIL AFT A1 5"),
        send("red", "LOAD AKE1 FWD F1 1200"),
        send("sue", "CLOSE FWD"),
        send("blue", "LOAD BAG AFT A1 5"),
      ]
    })

    reconnect()
    seen = send("red", "QUERY")
    expect seen.starts_with("OK")
    if replies[0].starts_with("OK") { expect not seen.contains("MAIL") }
    if replies[1].starts_with("OK") { expect seen.contains("IN-PLACE AKE1 FWD F1 1200") }
    if replies[2].starts_with("OK") {
      expect orders_in(seen).has("ORDER 3 PULL AKE2 AFT A1 door-closed waiting")
      expect send("red", "QUERY FWD").lines()[1..] == replies[2].lines()[1..6]
    }

    if replies[3].starts_with("OK") { expect seen.contains("STRAY BAG AFT A1 5") }
    if replies[2] == "ERR unavailable\n" { expect seen.contains("FWD open") }

    // The newest order is last in a reply.
    newest = orders_in(send("red", "LOAD CRATE AFT A1 5")).map(order_number).last()
    earlier = (replies[..] + [seen]).flat_map(reply => orders_in(reply)).map(order_number)
    expect newest is some(number) and number > 2 and earlier.all(other => other < number)

    // What a query has shown is as safe as what was confirmed.
    before = send("red", "QUERY")
    power_loss()
    restart()
    expect send("red", "QUERY") == before
  })
}

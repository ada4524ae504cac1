// Requests' numbers, which tell a late repeat from a new request.
import tasks
import server/scenarios { kill, power_loss, set_disk_fault, wait, write_bytes }
import ../main {
  expect_fwd_total, hello, highest_number_in, reconnect, restart, send, sign_in, token_of, tokens,
  try_start, with_many_checkpoints, with_server,
}
import ../samples { roomy_plan }

test "a late repeat of a numbered report undoes nothing, even after a crash or a door-close"
    with scenarios {
  with_server(() => {
    expect_fwd_total(send("red", "LOAD AKE1 FWD F1 1200 #1"), 1200)
    expect_fwd_total(send("blue", "PULL AKE1 FWD F1 1200 #1"), 0)
    reconnect()
    expect send("red", "LOAD AKE1 FWD F1 1200 #1") == "ERR old-number 1\n"
    expect_fwd_total(send("red", "QUERY FWD"), 0)

    // A refused report uses its number up, and so does one that changes no piece.
    expect send("red", "MOVE AKE1 FWD F1 1200 #5") == "ERR not-aboard AKE1\n"
    expect send("red", "LOAD AKE1 FWD F1 1200 #5") == "ERR old-number 5 refused\n"
    expect_fwd_total(send("red", "LOAD AKE1 FWD F1 1200 #6"), 1200)
    expect_fwd_total(send("red", "LOAD AKE1 FWD F1 1200 #9"), 1200)
    kill()
    restart()
    expect send("red", "PULL AKE1 FWD F1 1200 #7") == "ERR old-number 9\n"
    expect_fwd_total(send("red", "QUERY FWD"), 1200)

    expect send("sue", "CLOSE FWD").contains("FWD closed total 1200")
    expect send("red", "LOAD AKE1 FWD F1 1200 #9") == "ERR old-number 9\n"
    expect send("red", "LOAD AKE2 FWD F2 900 #10") == "ERR closed FWD\n"

    expect send("red", "LOAD PMC3 AFT A1 700 #0") == "ERR bad-arguments\n"
    expect send("red", "LOAD PMC3 AFT A1 700 10") == "ERR bad-arguments\n"
    expect send("red", "LOAD PMC3 AFT A1 0 #1") == "ERR bad-weight\n"
    expect send("red", "LOAD PMC3 AFT A1 700").starts_with("OK")
    expect send("red", "LOAD PMC3 AFT A1 700 #9") == "ERR old-number 10 refused\n"
  })
}

test "a report's number is # and 1 to 15 digits, and only the line's own faults come before it"
    with scenarios {
  with_server(() => {
    expect send("red", "LOAD AKE1 FWD F1 1200 #000000000000007").starts_with("OK")
    for (line, reason) in [
      ("MOVE AKE1 FWD F2 1200 #", "bad-arguments"),
      ("MOVE AKE1 FWD F2 1200 #00", "bad-arguments"),
      ("MOVE AKE1 FWD F2 1200 #+8", "bad-arguments"),
      ("MOVE AKE1 FWD F2 1200 #-8", "bad-arguments"),
      ("MOVE AKE1 FWD F2 1200 #8A", "bad-arguments"),
      ("MOVE AKE1 FWD F2 1200 ##8", "bad-arguments"),
      ("MOVE AKE1 FWD F2 1200 # 8", "bad-arguments"),
      ("MOVE AKE1 FWD F2 1200 #8 #9", "bad-arguments"),
      ("MOVE AKE1 FWD F2 1200 #0000000000000008", "bad-arguments"),
      ("MOVE AKE1 FWD F2 1200 #99999999999999999999", "bad-arguments"),
      ("MOVE AKÉ1 FWD F2 0 #0", "bad-arguments"),
      ("CLOSE FWD #8", "bad-arguments"),
      ("ACK 1 #8", "bad-arguments"),
      ("QUERY FWD #8", "bad-arguments"),
      ("ORDERS #8", "bad-arguments"),
      ("MOVE AKÉ1 FWD F2 1200 #7", "bad-name"),
      ("MOVE AKE1 FWD F2 #7", "bad-weight"),
      ("MOVE AKE1 NOSE F2 1200 #7", "old-number 7"),
      ("MOVE AKE1 FWD A1 1200 #7", "old-number 7"),
      ("MOVE AKE2 FWD F2 900 #7", "old-number 7"),
      ("LOAD AKE1 FWD F2 1200 #6", "old-number 7"),
      ("PULL AKE1 FWD F2 1200 #1", "old-number 7"),
    ] {
      expect send("red", line) == "ERR {reason}\n"
    }

    last = "pull ake1 fwd f1 1200 #999999999999999"
    expect_fwd_total(send("red", last), 0)
    expect send("red", last) == "ERR old-number 999999999999999\n"
  })
}

test "a refused report's repeat is refused too, even after a crash" with scenarios {
  with_server(() => {
    _ = send("blue", "LOAD AKE1 FWD F1 1200 #1")
    expect send("red", "LOAD AKE1 FWD F1 1210 #1") == "ERR already-aboard AKE1 FWD F1 1200\n"
    _ = send("blue", "PULL AKE1 FWD F1 1200 #2")
    kill()
    restart()
    expect send("red", "LOAD AKE1 FWD F1 1210 #1") == "ERR old-number 1 refused\n"
    expect send("blue", "PULL AKE1 FWD F1 1200 #2") == "ERR old-number 2\n"
    expect send("red", "QUERY FWD").contains("COMPARTMENT FWD open total 0 planned 2100\n")
  })
}

test "any refusal uses its request's number up, unless the line itself is at fault" with scenarios {
  with_server(() => {
    expect send("red", "LOAD AKE1 FWD F1 0 #2") == "ERR bad-weight\n"
    expect send("red", "LOAD AKE1 FWD F1 1210 #2").starts_with("OK 5\n")
    expect send("red", "LOAD AKE1 FWD F1 1210 #1") == "ERR old-number 2\n"
    expect send("red", "UNPLAN PMC3 #3") == "ERR not-supervisor\n"
    expect send("red", "LOAD PMC3 AFT A1 700 #3") == "ERR old-number 3 refused\n"
    expect send("sue", "LIMIT AFT A1 600 #5") == "ERR no-room AFT A1 700 limit 600\n"
    expect send("sue", "LIMIT AFT A1 800 #5") == "ERR old-number 5 refused\n"
    expect send("sue", "LIMIT AFT A1 800 #4") == "ERR old-number 5 refused\n"
  })
}

test "a line that's too long leaves its number free" with scenarios {
  with_server(roomy_plan, () => {
    line = "LOAD AKE1 FWD F1 1200 #1"
    reply = write_bytes("red", "{line.pad_end(513)}\n", 1s)
    expect reply.bytes() == "ERR too-long\n" and reply.is_closed()

    sign_in("red", "red")
    expect send("red", line.pad_end(512)).starts_with("OK 5\n")
    expect send("red", line) == "ERR old-number 1\n"
  })
}

test "numbers belong to a name as it's spelled, whichever of its tokens signed in" with scenarios {
  with_server(roomy_plan, () => {
    expect try_start(["TOKENS={tokens()},red:{token_of("spare")},Red:{token_of("Red")}"]) is none
    [first, second, third] = ["red", "spare", "Red"].map(handheld => {
      expect hello(handheld, token_of(handheld)).starts_with("OK 1\n")
      send(handheld, "LOAD AKE1 FWD F1 1200 #5")
    }) else panic("each handheld has a reply")

    expect first.starts_with("OK 5\n")
    expect second == "ERR old-number 5\n"
    expect third.starts_with("OK 5\n")
  })
}

// ## Races

test "of the copies of a numbered report that arrive at once, only one is accepted" with scenarios {
  with_server(() => {
    for i in 0..3 { sign_in("red{i}", "red") }

    replies = simulate(only: [], () => {
      tasks.map_index(3, i => send("red{i}", "LOAD AKE1 FWD F1 1200 #4"))
    })

    expect replies.count(reply => reply.starts_with("OK")) == 1
    expect replies.count(reply => reply == "ERR old-number 4\n") == 2
  })
}

test "of the copies of a report that race a pull, only the first can be accepted" with scenarios {
  with_server(() => {
    sign_in("red2", "red")
    _ = send("blue", "LOAD AKE1 FWD F1 1200")
    line = "LOAD AKE1 FWD F1 1210 #1"
    (one, _, other) = simulate(only: [], () => {
      tasks.all(
        () => send("red", line),
        () => send("blue", "PULL AKE1 FWD F1 1200"),
        () => send("red2", line),
      )
    })

    (first, repeat) = if one.starts_with("ERR old-number") { (other, one) } else { (one, other) }
    if first.starts_with("OK") {
      expect repeat == "ERR old-number 1\n"
    } else {
      expect first.starts_with("ERR already-aboard") and repeat == "ERR old-number 1 refused\n"
    }

    expect_fwd_total(send("red", "QUERY FWD"), if first.starts_with("OK") { 1210 } else { 0 })
  })
}

// ## Faults

test "a report that finds the disk full leaves its number free" with scenarios {
  with_server(() => {
    set_disk_fault(:full)
    expect send("red", "LOAD AKE1 FWD F1 1200 #1") == "ERR unavailable\n"
    set_disk_fault(:ok)
    expect_fwd_total(send("red", "LOAD AKE1 FWD F1 1200 #1"), 1200)
  })
}

test "a refusal that can't be saved isn't given, and leaves its number free" with scenarios {
  with_server(() => {
    (line, reason) = each(
      ("PULL AKE1 FWD F1 1200", "not-aboard AKE1"),
      ("UNPLAN AKE1", "not-supervisor"),
      ("LIMIT AFT A1 800", "not-supervisor"),
    )
    set_disk_fault(:full)
    expect send("red", "{line} #1") == "ERR unavailable\n"
    expect send("red", line) == "ERR {reason}\n"
    set_disk_fault(:error)
    expect send("red", "{line} #1") == "ERR unconfirmed\n"

    set_disk_fault(:ok)
    wait(2s)
    expect send("red", "{line} #1") == "ERR {reason}\n"
    expect send("red", "{line} #1") == "ERR old-number 1 refused\n"
  })
}

test "an unconfirmed report takes effect once, whether or not a restart finds it" with scenarios {
  with_server(() => {
    _ = send("red", "LOAD MAIL AFT A1 5 #1")
    line = "LOAD AKE1 FWD F1 1200 #2"
    set_disk_fault(:error)
    expect send("red", line) == "ERR unconfirmed\n"
    expect send("red", "LOAD MAIL AFT A1 5 #1") == "ERR unavailable\n"

    ending = each("repair", "kill", "power")
    if ending == "kill" { kill() }
    if ending == "power" { power_loss() }
    set_disk_fault(:ok)
    if ending == "repair" {
      wait(2s)
      reconnect()
    } else {
      restart()
    }

    was_saved = send("blue", "PULL AKE1 FWD F1 1200").starts_with("OK")
    expect (send("red", line) == "ERR old-number 2\n") == was_saved
    expect_fwd_total(send("red", "QUERY FWD"), if was_saved { 0 } else { 1200 })
  })
}

test "whatever fails, a report and its number are saved together or not at all" with scenarios {
  with_many_checkpoints(() => {
    // Only the last report that was saved can have left this piece with its weight.
    _ = send("red", "LOAD AKE1 FWD F1 1 #1")
    replies = simulate(() => [2, 3, 4].map(n => send("red", "MOVE AKE1 FWD F1 {n} #{n}")))

    reconnect()
    highest = highest_number_in(send("red", "LOAD AKE1 FWD F1 1 #1"))
    expect_fwd_total(send("red", "QUERY FWD"), highest)
    for i, reply in replies {
      if reply.starts_with("OK") { expect highest >= i + 2 }
    }
  })
}

test "whatever fails, a report that was refused doesn't take effect later" with scenarios {
  with_many_checkpoints(() => {
    lines = [1, 2, 3].map(n => "MOVE AKE1 FWD F1 {n} #{n}")
    replies = simulate(() => lines.map(line => send("red", line)))

    reconnect()
    expect_fwd_total(send("blue", "LOAD AKE1 FWD F1 1200"), 1200)
    for i, reply in replies {
      if reply != "ERR not-aboard AKE1\n" { continue }
      repeat = send("red", lines[i])
      expect repeat.starts_with("ERR old-number ") and repeat.ends_with(" refused\n")
    }

    expect_fwd_total(send("red", "QUERY FWD"), 1200)
  })
}

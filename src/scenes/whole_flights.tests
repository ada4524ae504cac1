// Long scenes, which mix the other files' subjects in one flight.
import random
import server/scenarios { checkpoint, close, kill, power_loss, send_sigterm, write_file }
import ../deck_model { Model }
import ../main {
  expect_fwd_total, files_on_disk, has_folder, names, order_number, orders_in, restart, send,
  try_start, with_many_checkpoints, with_no_flight, with_server,
}
import ../samples { ok, roomy_plan }

test "one folder goes through a first start, refusals, recalls and two losses" with scenarios {
  with_no_flight(roomy_plan, () => {
    // The flight is begun just once.
    expect try_start() == 2
    expect not has_folder("data")
    restart(["--new"])
    kill()
    expect try_start(["--new"]) == 2
    restart()

    // A refused report stays refused after a crash.
    _ = send("blue", "LOAD AKE1 FWD F1 1200 #1")
    expect send("red", "LOAD AKE1 FWD F1 1210 #1") == "ERR already-aboard AKE1 FWD F1 1200\n"
    _ = send("blue", "PULL AKE1 FWD F1 1200 #2")
    kill()
    restart()
    expect send("red", "LOAD AKE1 FWD F1 1210 #1") == "ERR old-number 1 refused\n"
    expect send("blue", "PULL AKE1 FWD F1 1200 #2") == "ERR old-number 2\n"
    expect send("red", "QUERY FWD").contains("COMPARTMENT FWD open total 0 planned 2100\n")

    // Other refusals use their numbers up too, and AKE1 goes aboard.
    expect send("red", "LOAD AKE1 FWD F1 0 #2") == "ERR bad-weight\n"
    expect send("red", "LOAD AKE1 FWD F1 1210 #2").starts_with("OK 5\n")
    expect send("red", "LOAD AKE1 FWD F1 1210 #1") == "ERR old-number 2\n"
    expect send("red", "UNPLAN PMC3 #3") == "ERR not-supervisor\n"
    expect send("red", "LOAD PMC3 AFT A1 700 #3") == "ERR old-number 3 refused\n"
    expect send("sue", "LIMIT AFT A1 600 #5") == "ERR no-room AFT A1 700 limit 600\n"
    expect send("sue", "LIMIT AFT A1 800 #5") == "ERR old-number 5 refused\n"
    expect send("sue", "LIMIT AFT A1 800 #4") == "ERR old-number 5 refused\n"

    // A corrected weight recalls blue.
    expect orders_in(send("red", "LOAD PMC3 AFT A1 1700"))
      == ["ORDER 1 PULL PMC3 AFT A1 overweight waiting"]
    _ = send("blue", "ACK 1")
    expect send("red", "MOVE PMC3 AFT A1 700") == ok("""
      RECALL 1 blue
      COMPARTMENT AFT open total 700 planned 700
      POSITION AFT A1 700 limit 1000
      POSITION AFT A2 0 limit 1000
      IN-PLACE PMC3 AFT A1 700 planned AFT A1 700
      """)

    // Red finishes one job, and takes another.
    expect orders_in(send("red", "LOAD AKE2 AFT A2 900")).map(order_number) == [2]
    _ = send("red", "ACK 2")
    reply = send("red", "MOVE AKE2 FWD F2 900")
    expect reply.starts_with("OK 9\n") and not reply.contains("RECALL")
    expect orders_in(send("red", "MOVE AKE2 AFT A2 900")).map(order_number) == [3]
    _ = send("red", "ACK 3")

    // The door closes while red is on its way.
    files_before_close = files_on_disk()
    fwd_without_ake2 = """
      COMPARTMENT FWD closed total 1210 planned 2100
      POSITION FWD F1 1210 limit 1500
      POSITION FWD F2 0 limit 1500
      IN-PLACE AKE1 FWD F1 1210 planned FWD F1 1200
      MISSING AKE2 planned FWD F2 900
      """
    expect send("sue", "CLOSE FWD")
      == ok("RECALL 3 red\n{fwd_without_ake2}\nORDER 4 PULL AKE2 AFT A2 door-closed waiting")
    expect send("sue", "CLOSE FWD") == ok(fwd_without_ake2)

    // The count of changes is lost.
    send_sigterm()
    scenarios.remove_file("data/confirmed")
    for _ in 0..2 { expect try_start() == 4 }
    since = checkpoint()
    restart(["--accept-loss"])
    expect since.was_logged("warning")
    expect send("red", "QUERY FWD") == ok(fwd_without_ake2)
    restart()

    // It's lost again, and so is the door-close.
    send_sigterm()
    scenarios.remove_file("data/confirmed")
    for log in ["data/flight.0", "data/flight.1"] { write_file(log, files_before_close[log]) }
    expect try_start() == 4
    restart(["--accept-loss"])
    expect_fwd_total(send("red", "QUERY FWD"), 1210)
  })
}

// ## A freighter against its model

data NumberedRequest { user: Text, step: deck_model.Step, number: Int }

fn check_numbered(edit model: Model, request: NumberedRequest) {
  expect send(request.user, "{request.step.line()} #{request.number}")
    == model.reply_to_numbered(request.user, request.step, request.number)
}

// A reply about the main deck has 48 lines or more. Doors only close late, so that it fills up.
// Half of the reports have numbers, and any of those may come again at any later time. So may
// the revisions and the limits, which fall between the other steps.
fn check_loading(seed: u64) {
  var rng = random.new(seed), model = Model {}, sent = List<NumberedRequest>()
  for turn in 1..=150 {
    step = model.draw_step(edit rng, may_close: turn > 90)
    user = if step is :close(_) and rng.below(4) > 0 { "sue" } else { names[rng.below(3)] }
    if step is :load(_) | :move(_) | :pull(_) and rng.below(2) == 0 {
      report = NumberedRequest { user, step, number: turn + rng.below(4) }
      check_numbered(edit model, report)
      sent.push(report)
    } else {
      expect send(user, step.line()) == model.reply(user, step)
    }

    kind = rng.below(4)
    if kind < 2 {
      asked = if kind == 0 { model.draw_revision(edit rng) } else { model.draw_limit(edit rng) }
      asker = if rng.below(8) > 0 { "sue" } else { "red" }
      if asked is not :revisions and rng.below(2) == 0 {
        numbered = NumberedRequest { user: asker, step: asked, number: turn + rng.below(4) }
        check_numbered(edit model, numbered)
        sent.push(numbered)
      } else {
        expect send(asker, asked.line()) == model.reply(asker, asked)
      }
    }

    if rng.below(4) == 0 and rng.choice(sent) is some(repeat) { check_numbered(edit model, repeat) }

    if turn % 50 == 0 {
      power_loss()
      restart()
      expect send("red", "QUERY") == model.reply("red", :query(none))
      expect send("red", "REVISIONS") == model.reply("red", :revisions)
    }
  }
}

test "every reply about a freighter is the model's, as restarts replay its log" (seed: u64)
    with scenarios {
  set_time_limit(120s)
  with_server(deck_model.plan_text(), () => check_loading(seed))
}

test "every reply about a freighter is the model's, as restarts read its snapshots" (seed: u64)
    with scenarios {
  set_time_limit(120s)
  with_many_checkpoints(deck_model.plan_text(), () => check_loading(seed))
}

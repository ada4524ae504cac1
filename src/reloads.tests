import ./cargo

// Two pieces share each of F1 and A1.
const plan_text = """
  POSITION FWD F1 1000
  POSITION AFT A1 1000
  PIECE A FWD F1 400
  PIECE B FWD F1 400
  PIECE C AFT A1 400
  PIECE D AFT A1 400
  """

const fwd = Spot { compartment: "FWD", position: "F1" }
const aft = Spot { compartment: "AFT", position: "A1" }

fn stowed(pieces: [(Str, Spot, Int)]) -> Stowage {
  var aboard = Stowage.new()
  for (piece, spot, kg) in pieces { aboard.load(piece, cargo.Placement { spot, kg }) }
  aboard
}

test "pieces that are in place or missing need nothing, even if they're a little heavy" {
  expect needed(plan.parse(plan_text), stowed([("A", fwd, 600), ("B", fwd, 400)])).is_empty()
}

test "an overload is mended by moving a misplaced piece, and not by pulling one that belongs" {
  aboard = stowed([("C", fwd, 400), ("A", fwd, 400), ("B", fwd, 400)])
  expect needed(plan.parse(plan_text), aboard)
    == [Reload { piece: "C", from: fwd, action: :move_to(aft) }]
}

test "positions of the same name in two compartments are different places" {
  load_plan = plan.parse("""
    POSITION FWD P1 1000
    POSITION AFT P1 1000
    PIECE A FWD P1 900
    PIECE B AFT P1 900
    """)
  (fwd_p1, aft_p1) = (cargo.parse_spot("FWD", "P1"), cargo.parse_spot("AFT", "P1"))
  expect needed(load_plan, stowed([("A", fwd_p1, 900), ("B", aft_p1, 900)])).is_empty()
  expect needed(load_plan, stowed([("A", aft_p1, 900), ("B", aft_p1, 900)]))
    == [Reload { piece: "A", from: aft_p1, action: :move_to(fwd_p1) }]
}

test "of the heavy pieces that don't fit their position together, the plan's later one comes off" {
  spot = each(fwd, aft)
  aboard = stowed([("B", spot, 401), ("A", fwd, 600)])
  expect needed(plan.parse(plan_text), aboard)
    == [Reload { piece: "B", from: spot, action: :pull(:overweight) }]
}

test "a piece whose door has closed comes off, and nothing behind that door is ordered" {
  var aboard = stowed([("A", aft, 400), ("C", fwd, 400), ("MAIL", fwd, 900), ("BAG", aft, 5)])
  aboard.close("FWD")
  expect needed(plan.parse(plan_text), aboard) == [
    Reload { piece: "A", from: aft, action: :pull(:door_closed) },
    Reload { piece: "BAG", from: aft, action: :pull(:unplanned) },
  ]
}

test "in any stowage, doing the reloads leaves nothing wrong behind an open door" {
  load_plan = plan.parse(plan_text)
  var aboard = Stowage.new()
  for piece in ["A", "B", "C", "MAIL"] {
    spot = each<Spot?>(none, fwd, aft) else continue
    aboard.load(piece, cargo.Placement { spot, kg: each(400, 601) })
  }

  if each(true, false) { aboard.close("FWD") }

  reloads = needed(load_plan, aboard)
  for done, reload in reloads {
    expect needed(load_plan, aboard) == reloads[done..]
    kg = aboard.pieces[reload.piece].kg
    match reload.action {
      :move_to(spot) => aboard.move(reload.piece, cargo.Placement { spot, kg })
      :pull(_) => aboard.pull(reload.piece, reload.from)
    }
  }

  for spot in [fwd, aft] {
    if aboard.closed.has(spot.compartment) { continue }
    here = aboard.pieces.filter((_, actual) => actual.spot == spot)
    expect here.all((piece, _) => load_plan.pieces.get(piece)?.spot == spot)
    expect here.values().sum(actual => actual.kg) <= 1000
  }
}

test "whatever three neighbors weigh, only a heavy one comes off, and only if it has to" {
  load_plan = plan.parse("""
    POSITION FWD F1 1000
    POSITION AFT A1 1000
    PIECE A FWD F1 300
    PIECE B FWD F1 300
    PIECE C FWD F1 300
    """)
  var aboard = Stowage.new()
  for piece in ["A", "B", "C"] {
    kg = each<Int?>(none, 1, 300, 301, 400, 700, 1001) else continue
    aboard.load(piece, cargo.Placement { spot: each(fwd, aft), kg })
  }

  if each(true, false) { aboard.close("AFT") }

  off = needed(load_plan, aboard)
    .filter(reload => reload.action is :pull(_))
    .map(reload => reload.piece)
  kept_kg = aboard.pieces
    .filter(
      (piece, actual) => not off.has(piece) and not aboard.closed.has(actual.spot.compartment)
    )
    .values()
    .sum(actual => actual.kg)
  expect kept_kg <= 1000
  for piece in off {
    kg = aboard.pieces[piece].kg
    expect kg > 300 and kept_kg + kg > 1000
  }
}

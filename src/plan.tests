test "a plan keeps its order, and ignores case, comments and blank lines" {
  plan = parse("""
    # Flight 12
    POSITION FWD P1 3000
    position aft p1 1000  # the same position's name, in another compartment\r
    POSITION FWD P2 3000

    PIECE b AFT P1 400
    PIECE A AFT P1 600
    """)
  expect plan.compartments() == ["FWD", "AFT"]
  expect plan.limits.values() == [3000, 1000, 3000]
  expect plan.pieces.keys() == ["B", "A"]
  expect plan.pieces["A"]
    == Placement { spot: Spot { compartment: "AFT", position: "P1" }, kg: 600 }
}

// Returns what's wrong with a line that follows one position and one piece.
fn fault_in(line: Str) -> Fault? {
  _ = parse("POSITION FWD F1 1000\nPIECE A FWD F1 600\n{line}") catch :line(3, fault) {
    return fault
  }

  none
}

test fault_in {
  "PIECE B FWD F1 400"      => none
  "PIECE B FWD F1 401"      => :overload
  "PIECE a FWD F1 1"        => :repeated_piece
  "PIECE B FWD F2 1"        => :unknown_position
  "PIECE B FWD F1"          => :syntax
  "PIECE B/1 FWD F1 1"      => :name
  "PIECE B FWD F1 0"        => :weight
  "PIECE B FWD F1 1.5"      => :weight
  "POSITION FWD F1 2000"    => :repeated_position
  "POSITION FWD F2 1000000" => none
  "POSITION FWD F2 1000001" => :weight
}

expect parse("# nothing yet\n") fails :no_positions

test "a plan can't go past its largest size" {
  positions = List.filled_by(max_positions, i => "POSITION FWD F{i} 9000\n").join("")
  expect parse("{positions}POSITION AFT A1 1") fails :line(501, :too_many_positions)

  pieces = List.filled_by(max_pieces, i => "PIECE P{i} FWD F{i % max_positions} 1\n").join("")
  expect parse("{positions}{pieces}PIECE Q FWD F1 1") fails :line(2501, :too_many_pieces)
}

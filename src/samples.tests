// The plans that the tests share.

pub const plan_text = """
  POSITION FWD F1 1500
  POSITION FWD F2 1500
  POSITION AFT A1 1000
  PIECE AKE1 FWD F1 1200
  PIECE AKE2 FWD F2 900
  PIECE PMC3 AFT A1 700
  """

// The same, with a position that nothing is planned for.
pub const roomy_plan = """
  POSITION FWD F1 1500
  POSITION FWD F2 1500
  POSITION AFT A1 1000
  POSITION AFT A2 1000
  PIECE AKE1 FWD F1 1200
  PIECE AKE2 FWD F2 900
  PIECE PMC3 AFT A1 700
  """

// Three pieces share one position.
pub const bulk_plan = """
  POSITION BULK B1 1000
  POSITION BULK B2 1000
  PIECE A BULK B1 300
  PIECE B BULK B1 300
  PIECE C BULK B1 300
  """

// Returns a reply that has these lines.
pub fn ok(lines: Str) -> Text { "OK {lines.lines().size}\n{lines}\n" }

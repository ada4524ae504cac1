// The plan that the tests share.
pub const plan_text = """
  POSITION FWD F1 1500
  POSITION FWD F2 1500
  POSITION AFT A1 1000
  PIECE AKE1 FWD F1 1200
  PIECE AKE2 FWD F2 900
  PIECE PMC3 AFT A1 700
  """

// Returns a reply that has these lines.
pub fn ok(lines: Str) -> Text { "OK {lines.lines().size}\n{lines}\n" }

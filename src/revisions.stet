// What a supervisor may ask to change in the plan, and the record of what has been changed.
import bytes { Bytes }
import ./cargo { Name, Placement }
import ./plan { Entry, Plan }

pub const max_lines = 2_000

// The pieces that one request names, in its order.
pub type Entries = List<Entry> where plan.names_no_piece_twice(it)

// One piece's part in a revision. `from` is none if it wasn't planned before.
pub data RevisionLine { number: Int, from: Placement?, entry: Entry, supervisor: Text }

// The lines are oldest first.
pub type Revisions { pub readonly lines: List<RevisionLine> = [] }
  claim every i, line in @lines { 1 <= line.number <= i + 1 }

pub Revisions is Bytes

pub fn Revisions.new() -> Revisions { Revisions {} }

// Records these changes to `before` as one revision. If there are none, it's no revision.
pub fn Revisions.add(edit self, changes: [Entry], before: Plan, supervisor: Str) {
  claim identical(@entries(), (old self).entries() + changes)

  number = (@lines.last()?.number else 0) + 1
  @lines.append(changes.map(entry => {
    RevisionLine { number, from: before.pieces.get(entry.piece), entry, supervisor }
  }))
}

// ## The terms of the claims

pub spec fn Revisions.entries(self) -> [Entry] { @lines.map(line => line.entry) }

pub spec fn changes_among(entries: [Entry], before: Plan) -> [Entry] {
  entries.filter(entry => before.pieces.get(entry.piece) != entry.to)
}

// The record has gained the next revision, which has a line for each entry that changes the plan.
pub spec fn records(
  entries: [Entry],
  old_plan: Plan,
  supervisor: Text,
  before: Revisions,
  after: Revisions,
) -> Bool {
  changes = changes_among(entries, old_plan)
  before.lines.is_prefix_of(after.lines)
    and after.lines.size == before.lines.size + changes.size
    and every i, entry in changes {
      line = after.lines[before.lines.size + i]
      line.number == (before.lines.last()?.number else 0) + 1
        and line.from == old_plan.pieces.get(entry.piece)
        and line.entry == entry
        and line.supervisor == supervisor
    }
}

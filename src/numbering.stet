// The numbers that handhelds put on their reports, revisions and limits, which tell a late repeat
// from a new request.
import bytes { Bytes }
import ./refusal { Refusal }

// `sender` is the name that the handheld signed in with.
pub data RequestId { sender: Text, number: Int }

// The highest number among the requests that have been accepted or refused from each sender.
pub type UsedNumbers { highest: Map<Text, Int> = Map(), refused_senders: Set<Text> = Set() }
  // **Request numbers.** This covers any method that's added later, too.
  claim every method { frees_no_number(old self, self) }

pub UsedNumbers is Bytes

pub spec fn frees_no_number(before: UsedNumbers, after: UsedNumbers) -> Bool {
  every sender: Text { after.highest_from(sender) >= before.highest_from(sender) }
}

pub fn UsedNumbers.new() -> UsedNumbers { UsedNumbers {} }

// Numbers begin at 1, so this is 0 until the sender has used one.
pub fn UsedNumbers.highest_from(self, sender: Str) -> Int { @highest.get(sender) else 0 }

// Whether the request that has the sender's highest number was refused.
pub fn UsedNumbers.was_refused(self, sender: Str) -> Bool { @refused_senders.has(sender) }

pub fn UsedNumbers.check_new(self, id: RequestId) {
  highest = @highest_from(id.sender)
  if id.number <= highest { fail Refusal.old_number(highest, @was_refused(id.sender)) }
}

pub fn UsedNumbers.add(edit self, id: RequestId, is_refused: Bool) {
  proved require @is_new(id)
  claim uses_just(id, is_refused, old self, self)

  @highest[id.sender] = id.number
  if is_refused { @refused_senders.add(id.sender) } else { @refused_senders.swap_remove(id.sender) }
}

// ## The terms of the claims

// A request that has no number is always taken as new.
pub spec fn UsedNumbers.is_new(self, id: RequestId?) -> Bool {
  if id is some(given) { given.number > @highest_from(given.sender) }
}

// The request's number, if it has one, is now its sender's highest, and nothing else has changed.
pub spec fn uses_just(
  id: RequestId?,
  is_refused: Bool,
  before: UsedNumbers,
  after: UsedNumbers,
) -> Bool {
  given = id else return identical(after, before)
  after.highest_from(given.sender) == given.number
    and after.was_refused(given.sender) == is_refused
    and every other: Text {
      other == given.sender
        or (after.highest_from(other) == before.highest_from(other)
          and after.was_refused(other) == before.was_refused(other))
    }
}

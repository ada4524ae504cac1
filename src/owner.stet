// The one task that holds the flight. It takes every handheld's requests in order of arrival, and
// finishes each before it looks at the next.
import tasks
import server/mailbox
import ./answers { answer }
import ./journal { Journal, SaveFailure }
import ./protocol { Request }
import ./refusal { Refusal }
import ./replies
import ./staff { User }
import ./wording

const repair_interval = 1s

pub data Call { user: User, request: Request } where request.is_from(user.name)

pub shared port Requests = mailbox.Mailbox<Call, Text>

// Answers requests until it's canceled.
pub fn serve(edit saved: Journal) {
  // Each caller gets the reply to its own request.
  claim before Requests.reply(ticket, reply) {
    last mailbox.receive<Call, Text> returned some((asker, call))
      and asker == ticket
      and last reply_to(_, call) returned reply
  }

  while not tasks.is_canceled() {
    saved.repair()
    timeout = if saved.is_ok() { forever } else { repair_interval }
    (ticket, call) = tasks.limit_waits(timeout, () => mailbox.receive(Requests)) else continue
    Requests.reply(ticket, reply_to(edit saved, call))
  }

  Requests.close()
}

fn reply_to(edit saved: Journal, call: Call) -> Text {
  // The request is answered once. The reply has all of that answer's lines, or is an ERR if it
  // failed.
  claim answer.calls.size == 1
  claim before answer(_, user, request) { user == call.user and request == call.request }
  claim every answer returned lines { result == wording.ok(lines) }
  claim answer never failed or result.starts_with("ERR ")

  replies.ok(answer(edit saved, call.user, call.request)) catch e {
    match e {
      Refusal(refusal) => replies.refused(refusal)
      SaveFailure(failure) => replies.error(failure.name)
    }
  }
}

// Handles one handheld's connection: it reads each line, parses it, and sends the reply.
import net
import server/listener
import server/mailbox
import ./owner { Call, Requests }
import ./protocol
import ./replies
import ./staff { Staff, User }

// A team may wait a long time for its next pallet. Before sign-in, the listener's default applies.
const signed_in_idle_timeout = 1h

pub const options: listener.Options = listener.Options {
  files_per_connection: 0,
  memory_per_connection: 2 << 20,  // room for the longest reply about the largest plan
  request_read_timeout: 30s,
  shutdown_timeout: 4s,
}

pub fn handle_connection(edit connection: listener.Connection, users: Staff) {
  token = protocol.parse_hello(next_line(edit connection))
    else return connection.send(replies.error("hello-first"))
  user = users.sign_in(connection.socket, token) catch failure {
    return connection.send(match failure {
      :denied => replies.error("denied")
      :try_later => replies.error("busy")
    })
  }

  connection.send(replies.welcome(user))
  connection.idle_timeout = signed_in_idle_timeout
  answer_requests(edit connection, user)
}

fn next_line(edit connection: listener.Connection) -> Text {
  connection.mark_idle()  // A shutdown doesn't wait for a connection that is between requests.
  connection.read_line(protocol.max_line_size).utf8_lossy()
}

fn answer_requests(edit connection: listener.Connection, user: User) {
  // The owner is asked what the line said, in this user's name.
  claim before mailbox.call<Call, Text>(_, call, _) {
    call.user == user and last protocol.parse returned some(call.request)
  }

  // Each line has had one reply by the time that the next is read.
  claim before next_line(_) { listener.Connection.send.calls.size == next_line.calls.size }

  // What's sent is an ERR, or the owner's reply as it came.
  claim before listener.Connection.send(_, sent) {
    sent.starts_with("ERR ")
      or (last mailbox.call<Call, Text> returned answered and sent == answered)
  }

  loop {
    line = next_line(edit connection)
    parsed = protocol.parse(line, user.name) catch refusal {
      connection.send(replies.refused(refusal))
      continue
    }

    // The client may be speaking another protocol, so its later lines mustn't run as commands.
    request = parsed else return connection.send(replies.error("unknown-command"))

    // This only fails as the server stops, and then the handheld is left with no reply.
    reply = mailbox.call(Requests, Call { user, request }) catch _ {
      fail listener.EndReason.aborted
    }

    connection.send(reply)
  }
}

// The listener calls this whenever a connection ends, unless handle_connection returned normally.
pub fn send_goodbye(socket: net.Conn, reason: listener.EndReason) {
  match reason {
    :full => _ = Net.write(socket, replies.error("busy"))
    :too_long => _ = Net.write(socket, replies.error("too-long"))
    :draining | :idle | :stopped(_) | :closed | :aborted => {}
  }
}

// Handles one handheld's connection: it reads each line, parses it, and sends the reply.
import net
import server/listener
import server/mailbox
import ./owner { Requests }
import ./protocol
import ./replies

const max_line_size = 512

pub const options: listener.Options = listener.Options {
  files_per_connection: 0,
  request_read_timeout: 30s,
  shutdown_timeout: 4s,
}

pub fn handle_connection(edit connection: listener.Connection) {
  loop {
    connection.mark_idle()  // A shutdown doesn't wait for a connection that is between requests.
    line = connection.read_line(max_line_size).utf8_lossy()

    parsed = protocol.parse(line) catch refusal {
      connection.send(replies.refused(refusal))
      continue
    }

    // The client may be speaking another protocol, so its later lines mustn't run as commands.
    request = parsed else return connection.send("ERR unknown-command\n")

    // This only fails as the server stops, and then the handheld is left with no reply.
    reply = mailbox.call(Requests, request) catch _ { fail listener.EndReason.aborted }
    connection.send(reply)
  }
}

// The listener calls this whenever a connection ends, unless handle_connection returned normally.
pub fn send_goodbye(socket: net.Conn, reason: listener.EndReason) {
  match reason {
    :full => _ = Net.write(socket, "ERR busy\n")
    :too_long => _ = Net.write(socket, "ERR too-long\n")
    :draining | :idle | :stopped(_) | :closed | :aborted => {}
  }
}

// Handles one handheld's connection: it reads each line, parses it, and sends the reply.
import net
import server/listener
import ./plan { Plan }
import ./protocol { Request }
import ./refusal { Refusal }
import ./replies

const max_line_size = 512

pub const options: listener.Options = listener.Options {
  files_per_connection: 0,
  request_read_timeout: 30s,
  shutdown_timeout: 4s,
}

pub fn handle_connection(edit connection: listener.Connection, plan: Plan) {
  loop {
    connection.mark_idle()  // A shutdown doesn't wait for a connection that is between requests.
    line = connection.read_line(max_line_size).utf8_lossy()

    // The client may be speaking another protocol, so its later lines mustn't run as commands.
    reply = respond(line, plan) else return connection.send("ERR unknown-command\n")
    connection.send(reply)
  }
}

// Returns none if the line isn't a command.
fn respond(line: Str, plan: Plan) -> Text? {
  answer(try protocol.parse(line), plan) catch refusal { replies.refused(refusal) }
}

fn answer(request: Request, plan: Plan) -> Text {
  match request {
    :query(none) =>
      replies.ok(plan.compartments().map(name => replies.compartment_line(plan, name)))
    :query(some(compartment)) => {
      if not plan.has_compartment(compartment) { fail Refusal.unknown_compartment(compartment) }
      replies.ok([replies.compartment_line(plan, compartment)])
    }
  }
}

// The listener calls this whenever a connection ends, unless handle_connection returned normally.
pub fn send_goodbye(socket: net.Conn, reason: listener.EndReason) {
  match reason {
    :full => _ = Net.write(socket, "ERR busy\n")
    :too_long => _ = Net.write(socket, "ERR too-long\n")
    :draining | :idle | :stopped(_) | :closed | :aborted => {}
  }
}

// A TCP server that reconciles hold teams' loading reports against a freighter's load plan.
import cli
import io
import net
import tasks
import server/config
import server/listener
import server/mailbox
import ./flight { Flight }
import ./owner { Requests }
import ./plan { Plan }
import ./staff { Staff }
import ./talk

const max_plan_bytes = 4 << 20

data Options is cli.Cli {
  listen: net.Address,  // where handhelds connect
  plan: cli.File,       // the load plan
}

fn read_plan(file: Path) -> Plan {
  text = io.read_text(file, max_plan_bytes) catch e { fail config.invalid("--plan", "{e}") }
  plan.parse(text) catch e {
    match e {
      :line(number, fault) => fail config.invalid("--plan", "line {number}: {fault.message}")
      :no_positions => fail config.invalid("--plan", "it has no POSITION line")
    }
  }
}

fn listen(address: net.Address, users: Staff) -> Bool {
  listener.serve(
    address.host,
    address.port,
    talk.options,
    port => Console.line("listening on {address.line_with_port(port)}"),
    connection => talk.handle_connection(edit connection, users),
    talk.send_goodbye,
  )
}

// The exit code is 2 for a bad setting or plan, and 1 for any other failure.
fn main() {
  options = cli.read<Options>("hold-server")
  users = staff.from_env()
  first = Flight.new(read_plan(options.plan.path()))
  with Requests = mailbox.new() {
    has_listened = tasks.cancel_when(() => listen(options.listen, users), () => owner.serve(first))
    if not has_listened { tasks.quit(1) }
  }
}

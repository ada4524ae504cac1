// A TCP server that reconciles hold teams' loading reports against a freighter's load plan.
must only panic explicitly

import cli
import io
import net
import system
import tasks
import server/config
import server/listener
import server/mailbox
import ./answers
import ./flight { Flight }
import ./journal
import ./owner { Requests }
import ./plan { Plan }
import ./staff { Staff }
import ./talk

// Every change goes through the function that decides who may make it.
claim never uses journal.Journal.commit except [answers.answer]

// No flight is made from a plan unless the command line asked for a new one.
claim before Flight.new(_) {
  any cli.read<Options>(_, _, _, _, _) returned options { options.new }
}

const max_plan_bytes = 4 << 20

// About a thousand changes. The log also waits until it has grown by the size of its last snapshot,
// so a very large flight has many more to replay at a restart.
const usual_checkpoint_bytes = 64 << 10

data Options is cli.Cli {
  listen: net.Address,  // where handhelds connect
  plan: cli.File,       // the load plan
  data: cli.File,       // the folder that holds this flight
  new: Bool,            // begin a flight in that folder
  accept_loss: Bool,    // start on what's left of the flight, even if that may open a closed door
}

fn read_plan(file: Path) -> Plan {
  text = io.read_text(file, max_plan_bytes) catch e { fail config.invalid("--plan", "{e}") }
  plan.parse(text) catch e {
    match e {
      :line(number, fault) => fail config.invalid("--plan", "line {number}: {fault.message}")
      :no_positions => fail config.invalid("--plan", "it has no POSITION line")
    }
  }
}

fn listen(address: net.Address, users: Staff) -> Bool {
  listener.serve(
    address.host,
    address.port,
    talk.options,
    port => Console.line("listening on {address.line_with_port(port)}"),
    connection => talk.handle_connection(edit connection, users),
    talk.send_goodbye,
  )
}

fn run(checkpoint_bytes: Int) {
  system.private_file_modes()  // so that this machine's other users can't read what it saves
  options = cli.read<Options>("hold-server")
  users = staff.from_env()
  load_plan = read_plan(options.plan.path())
  config.reserve_port(options.listen.host, options.listen.port)
  var saved = if options.new {
    journal.begin(options.data.path(), load_plan, checkpoint_bytes)
  } else if options.accept_loss {
    journal.open_accepting_loss(options.data.path(), load_plan, checkpoint_bytes)
  } else {
    journal.open(options.data.path(), load_plan, checkpoint_bytes)
  }

  with Requests = mailbox.new() {
    (_, has_listened) =
      tasks.race(() => owner.serve(edit saved), () => listen(options.listen, users))
    if not has_listened { tasks.quit(1) }
  }
}

// The exit code is 2 for a bad setting or plan, 3 if the data is in use, 4 if it's damaged, and 1
// for any other failure.
fn main() { run(usual_checkpoint_bytes) }

// Handles one connection: it reads each line, carries out the command, and sends the reply.
import cores
import net
import shared_state
import tasks
import server/listener
import ./lab { Shared }
import ./plan { Plan, Request }
import ./protocol { Command }
import ./refusal { Refusal }
import ./replies

const max_line_size = 64 << 10

pub const options: listener.Options = listener.Options {
  shutdown_timeout: 4s,
  files_per_connection: 0,
  memory_per_connection: 1 << 20,
  limits: tasks.Limits { cpu: :per_slice(10s), memory: 32 << 20 },
}

pub fn handle_connection(edit connection: listener.Connection) {
  loop {
    connection.mark_idle()  // A shutdown doesn't wait for a connection that is between requests.
    line = connection.read_line(max_line_size).utf8_lossy()
    if line.is_blank() { continue }

    reply = {
      // Anything else closes the connection, since the client may be speaking some other protocol.
      command = protocol.parse(line) else return connection.send("ERR bad_command\n")
      carry_out(command)
    } catch Refusal(refusal) {
      "ERR {refusal.explain()}"
    }

    connection.send("{reply}\n")
  }
}

fn carry_out(command: Command) -> Text {
  match command {
    :place(weight) => {
      shared_state.change(Shared, (lab, _) => lab.rack.place(weight))
      "OK"
    }
    :rack => shared_state.read(Shared, lab => replies.rack_listing(lab.rack))
    :check(requests) => {
      plan = make_plan(requests)
      "OK comparisons={plan.comparisons.size} unknowns={plan.unknowns.size}"
    }
  }
}

// A large plan takes a while to check, so that's done off this core, with a copy of the rack.
fn make_plan(requests: [Request]) -> Frozen<Plan> {
  rack = shared_state.read(Shared, lab => lab.rack)
  cores.compute(() => Frozen.of(Plan(rack, requests))) else fail listener.EndReason.full
}

// The listener calls this whenever a connection ends, unless handle_connection returned normally.
pub fn send_goodbye(socket: net.Conn, reason: listener.EndReason) {
  match reason {
    :full => _ = Net.write(socket, "ERR full\n")
    :too_long => _ = Net.write(socket, "ERR too_long\n")
    :draining | :idle | :stopped(_) | :closed | :aborted => {}
  }
}

// Handles one connection: it reads each line, carries out the command, and sends the reply.
import cores
import net
import shared_state
import tasks
import server/listener
import ./certificate { Entry }
import ./conventional { Ppm }
import ./lab { Lab, Shared }
import ./plan { Plan, Request }
import ./protocol { Command }
import ./refusal { Refusal }
import ./replies
import ./report { Report }
import ./runs { Run }

const max_line_size = 64 << 10
const shutdown_check_interval = 500ms

pub const options: listener.Options = listener.Options {
  shutdown_timeout: 4s,
  files_per_connection: 0,
  memory_per_connection: 1 << 20,
  limits: tasks.Limits { cpu: :per_slice(10s), memory: 32 << 20 },
}

// A WAIT has given up on a client that closed its sending side.
data StillRunning {}

// `start_word` tells this start of the server from any other.
pub fn handle_connection(edit connection: listener.Connection, start_word: Str) {
  loop {
    connection.mark_idle()  // A shutdown doesn't wait for a connection that is between requests.
    line = connection.read_line(max_line_size).utf8_lossy()
    if line.is_blank() { continue }

    reply = {
      // Anything else closes the connection, since the client may be speaking some other protocol.
      command = protocol.parse(line) else return connection.send("ERR bad_command\n")
      carry_out(edit connection, command, start_word)
    } catch e {
      match e {
        Refusal(refusal) => "ERR {refusal.explain()}"
        StillRunning(_) => return connection.send("ERR still_running\n")
        listener.EndReason(reason) => fail reason
      }
    }

    connection.send("{reply}\n")
  }
}

fn carry_out(edit connection: listener.Connection, command: Command, start_word: Str) -> Text {
  // **Rule 2.** A refused command commits no change, and only RUN and REPEAT can start a run.
  claim if fails { shared_state.change never returned _ }
  claim if Lab.start called { command is :run(_) | :repeat(_, _) }

  // **Rule 3.** CANCEL goes to the run that it names, and a client has no other way to stop a run
  // or to move a weight.
  claim if command is :cancel(id) {
    if succeeds { last Lab.cancel(_, id) returned _ } else { Lab.cancel(_, id) failed _ }
  }

  claim before Lab.cancel(_, id) { command == :cancel(id) }
  claim Lab.stop never called and Lab.step never called

  match command {
    :place(weight, actual, details) => {
      shared_state.change(Shared, (lab, _) => lab.place(weight, actual, details))
      "OK"
    }
    :remove(name) => {
      shared_state.change(Shared, (lab, _) => lab.remove(name))
      "OK"
    }
    :amend(name, amendment) =>
      replies.amended(shared_state.change(Shared, (lab, _) => lab.amend(name, amendment)))
    :amend_removed(id, name, amendment) => {
      shared_state.change(Shared, (lab, _) => lab.amend_removed(id, name, amendment))
      "OK"
    }
    :air(wanted) => shared_state.change(Shared, (lab, _) => {
      if wanted is some(air) { lab.set_air(air) }
      replies.conditions(lab.robot.air)
    })
    :rack => shared_state.read(Shared, lab => replies.rack_listing(lab.robot.rack))
    :check(request) => {
      plan = make_plan(request.comparisons)
      "OK comparisons={plan.comparisons.size} unknowns={plan.unknowns().size}"
    }
    :run(request) => start(Run(make_plan(request.comparisons), request.cycle_count, request.dust))
    :status => shared_state.read(Shared, lab => replies.status(lab))
    :started => "OK {start_word}"
    :cancel(id) => {
      shared_state.change(Shared, (lab, _) => lab.cancel(id))
      "OK"
    }
    :wait(id) => {
      wait_for_run(edit connection, id)
      "OK {replies.ending(find_run(id))}"
    }
    :result(id) => replies.report_listing(make_report(find_run(id)))
    :certificate(id, air_ppm) => replies.certificate_listing(give_certificate(id, air_ppm))
    :repeat(id, chosen) => {
      run = find_run(id)
      start(run.repeat(if chosen.is_empty() { make_report(run).to_repeat() } else { chosen }))
    }
  }
}

fn start(run: Run) -> Text {
  id = shared_state.change(Shared, (lab, tx) => lab.start(edit tx, run))
  "OK {id}"
}

fn find_run(id: Int) -> Run { shared_state.read(Shared, lab => copy lab.run(id)) }

// Returns when the run isn't running. A client that has closed its sending side may be gone, or may
// still be listening, so it gets only as long as an idle one would.
fn wait_for_run(edit connection: listener.Connection, id: Int) {
  connection.flush()
  var closed_at: MonotonicTime? = none
  loop {
    match connection.wait_for(lab.run_ended, shutdown_check_interval, () => not is_running(id)) {
      :condition_met => return
      :peer_closed => closed_at = Clock.monotonic()
      :timed_out => {
        if listener.is_draining() { fail listener.EndReason.draining }
        if closed_at is some(time) and Clock.monotonic() - time > options.idle_timeout {
          fail StillRunning {}
        }
      }
    }
  }
}

fn is_running(id: Int) -> Bool { shared_state.read(Shared, lab => lab.is_running(id)) }

// A large plan takes a while to check, so that's done off this core, with a copy of the rack.
fn make_plan(requests: [Request]) -> Frozen<Plan> {
  rack = shared_state.read(Shared, lab => lab.robot.rack)
  cores.compute(() => Frozen.of(Plan(rack, requests))) else fail listener.EndReason.full
}

fn make_report(run: Run) -> Report {
  noise = balance_noise()
  cores.compute(() => run.report(noise)) else fail listener.EndReason.full
}

// Other clients act while the draft is worked out, but nothing that they do can change it.
fn give_certificate(id: Int, air_ppm: Ppm) -> List<Entry> {
  // **Rule 11.** What's given is what made this run's details final.
  claim if succeeds {
    last Lab.certify(_, number, _, ppm) returned given
      and number == id
      and ppm == air_ppm
      and identical(given, result)
  }

  run = find_run(id)
  noise = balance_noise()
  draft = cores.compute(() => run.draft(noise)) else fail listener.EndReason.full
  shared_state.change(Shared, (lab, _) => lab.certify(id, draft, air_ppm))
}

fn balance_noise() -> Size {
  shared_state.read(Shared, lab => lab.robot.balance.flaws.noise)
}

// The listener calls this whenever a connection ends, unless handle_connection returned normally.
pub fn send_goodbye(socket: net.Conn, reason: listener.EndReason) {
  match reason {
    :full => _ = Net.write(socket, "ERR full\n")
    :too_long => _ = Net.write(socket, "ERR too_long\n")
    :draining => _ = Net.write(socket, "ERR shutting_down\n")
    :idle | :stopped(_) | :closed | :aborted => {}
  }
}

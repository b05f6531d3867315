// comparator --listen HOST:PORT [--speed N] [--drift UG] [--noise UG] [--seed N]
//
// A simulated robot that compares weights on a precision balance. README.md lists the commands.
import cli
import codec
import net
import tasks
import server/listener
import ./balance { Balance, Flaws }
import ./driver { Speed }
import ./lab { Shared }
import ./talk
import ./units { Micrograms }

// Beyond these, a long comparison could drift or scatter out of the balance's range.
type Drift = Micrograms where -100 <= it <= 100
type Noise = Micrograms where 0 <= it <= 10_000

data Options is cli.Cli {
  listen: net.Address,  // where clients connect
  speed: Speed = 1000,  // how many simulated seconds pass in a real one
  drift: Drift = 2,     // how many micrograms the balance drifts in a simulated minute
  noise: Noise = 0.2,   // the standard deviation of a reading, in micrograms
  seed: Int = 1,        // for the simulation's random numbers
}

// The exit code is 2 for a bad option, and 1 for any other failure.
fn main() {
  Options { listen: address, speed, drift, noise, seed } = cli.read<Options>("comparator")
  flaws = Flaws { drift_per_minute: drift.units, noise: noise.units }
  serve(address, speed, Balance(flaws, seed))
}

fn serve(address: net.Address, speed: Speed, balance: Balance) {
  start_word = codec.hex(Random.bytes(16))  // The seed can't be used, since it may be the same.
  with Shared = lab.new(balance) {
    has_listened = listener.serve(
      address.host,
      address.port,
      talk.options,
      port => Console.line("listening on {address.line_with_port(port)}"),
      connection => talk.handle_connection(edit connection, start_word),
      talk.send_goodbye,
      background: () => driver.drive(speed),
    )
    if not has_listened { tasks.quit(1) }
  }
}

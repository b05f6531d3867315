// Checks the built server with many clients on real sockets. They all want the same rack position.
import exec
import net
import settings
import unix

fn main() {
  program = Env.get("PROGRAM") else panic("PROGRAM isn't set")
  port = settings.port("PORT") else panic("PORT isn't set")
  command = exec.any_program(program, ["--listen", "127.0.0.1:{port}"])
  :started(server) = exec.start(command, exec.Start { output: :pipe, error: :inherit })
    else panic("the server didn't start")
  if Exec.stream(server, :output)?.next() is none { panic("the server didn't start") }

  var clients = List<net.Conn>()
  for _ in 0..100 { clients.push(net.connect("127.0.0.1", port)) }
  for i, client in clients { client.add("PLACE 1 W{i} 1g 0.125cm3\n".bytes) }

  var replies = List<Text>()
  for client in clients {
    replies.push((client.next() else panic("no reply")).utf8_lossy())
  }

  if replies.sorted() != List<Text>.filled(99, "ERR position_taken\n") + ["OK\n"] {
    panic("exactly one client should get the position")
  }

  // On Windows, :term is a kill.
  stopped = exec.stop(server, :term, 10s)
  if stopped is not :exited(0) and Process.system() is not :windows {
    panic("the server didn't stop cleanly")
  }
}

// Checks the built relay for what a simulation can't show: real sockets, time and load.
import exec
import net
import settings
import unix

fn main() {
  program = Env.get("PROGRAM") else panic("PROGRAM isn't set")
  port = settings.port("PORT") else panic("PORT isn't set")
  command = exec.any_program(program, ["--listen", "127.0.0.1:{port}"])
  :started(server) = exec.start(command, exec.Start { output: :pipe, error: :inherit })
    else panic("the relay didn't start")
  if Exec.stream(server, :output)?.next() is none { panic("the relay didn't start") }

  caller = net.connect("127.0.0.1", port)
  caller.add("plug lathe sender 9600 8N1\n".bytes)
  if not (caller.next() else []).starts_with("ok\n") { panic("couldn't plug in") }

  // On Windows, :term is a kill.
  stopped = exec.stop(server, :term, 10s)
  if stopped is not :exited(0) and Process.system() is not :windows {
    panic("the relay didn't stop cleanly")
  }
}

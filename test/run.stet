// Tries the built server over real sockets. It starts in an empty folder, with the program's path
// in PROGRAM and a free port in PORT.
import exec
import io
import net
import settings

const fleet_file: [u8] = embed "../fleet.json"

fn main() {
  program = Env.get("PROGRAM") else panic("PROGRAM isn't set")
  port = settings.port("PORT") else panic("PORT isn't set")
  io.save("fleet.json", fleet_file)
  command = exec.any_program(program, ["--listen", "127.0.0.1:{port}", "--fleet", "fleet.json"])
  :started(server) = exec.start(command, exec.Start { output: :pipe, error: :inherit })
    else panic("the server didn't start")
  if Exec.stream(server, :output)?.next() is none { panic("the server didn't start") }

  client = net.connect("127.0.0.1", port)
  client.add("status\n".bytes)
  if not (client.next() else []).starts_with("ok ") { panic("no status") }

  if exec.stop(server, :term, 10s) is not :exited(0) { panic("the server didn't stop cleanly") }
}

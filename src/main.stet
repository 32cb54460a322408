// Plays the passenger boarding bridge at one gate. README.md describes the protocol.
import cli
import net
import settings
import tasks
import server/listener
import ./fleet { Fleet }
import ./gate { Gate }
import ./talk

data Options is cli.Cli {
  listen: net.Address,    // where callers connect
  fleet: cli.File,        // a JSON file with the outline of each type of aircraft
  speed: gate.Speed = 1,  // how many times faster than a real bridge to run
}

// The exit code is 2 for a bad option or fleet file, and 1 for any other failure.
fn main() {
  Options { listen: address, speed, .. } = cli.read<Options>("bridge")
  outlines = settings.load(() => settings.read_json<Fleet>(cli.given<Options>().fleet.path()))
  with Gate = gate.new() {
    has_listened = listener.serve(
      address.host,
      address.port,
      talk.options,
      port => Console.line("listening on {address.line_with_port(port)}"),
      connection => talk.handle_connection(edit connection, outlines),
      talk.send_goodbye,
      background: () => gate.run_clock(speed),
    )
    if not has_listened { tasks.quit(1) }
  }
}

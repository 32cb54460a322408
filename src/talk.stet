// Handles one connection: it reads each line, and sends the reply.
import net
import shared_state
import tasks
import server/listener
import ./fleet { Outline }
import ./gate { Gate }
import ./protocol { Request }

const max_line_size = 256

pub const options: listener.Options = listener.Options {
  // A caller may have nothing to say for as long as the bridge takes to move.
  idle_timeout: 15m,
  read_timeout: 60s,
  shutdown_timeout: 4s,
  limits: tasks.Limits { cpu: :per_slice(10s), memory: 16 << 20 },
}

pub fn handle_connection(edit connection: listener.Connection, outlines: [Outline]) {
  loop {
    connection.mark_idle()
    line = connection.read_line(max_line_size).utf8_lossy()
    if line.is_blank() { continue }
    request = protocol.parse(line) catch bad {
      :usage(form) = bad else return connection.send("error unknown_command: goodbye\n")
      connection.send("error usage: {form}\n")
      continue
    }

    connection.send("{answer(request, outlines)}\n")
  }
}

fn answer(request: Request, outlines: [Outline]) -> Text {
  match request {
    :fleet => "ok {protocol.describe_fleet(outlines)}"
    :status => "ok {shared_state.read(Gate, state => protocol.describe_status(state.bridge))}"
    :command(command) => {
      gate.obey(command, outlines) catch refusal {
        return "error {refusal.name}: {refusal.message}"
      }

      "ok"
    }
  }
}

pub fn send_goodbye(socket: net.Conn, reason: listener.EndReason) {
  match reason {
    :full => _ = Net.write(socket, "error full: too many callers\n")
    :too_long => _ = Net.write(socket, "error too_long: goodbye\n")
    :draining | :idle | :stopped(_) | :closed | :aborted => {}
  }
}

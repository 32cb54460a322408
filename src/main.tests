// These tests run the real main on a simulated network and clock.
import server/scenarios { checkpoint, send_sigterm, write_bytes }
import ./samples

const arguments: [Str; 4] = ["--listen", "127.0.0.1:8090", "--fleet", "fleet.json"]

fn with_server(scenario: fn()) {
  scenarios.run(main, settings: arguments, files: [("fleet.json", samples.fleet_file)], scenario)
}

// Sends a line on the named connection, which stays open, and returns the lines that come back.
fn ask(connection: Str, line: Str) -> Text {
  write_bytes(connection, "{line}\n", 1s).bytes().utf8_lossy().trim_end()
}

test "the bridge starts parked" with scenarios {
  with_server(() => {
    expect ask("a", "status") == "ok swing=0.00 reach=12000 height=4000 slope=0.00"
  })
}

test "the fleet lists each aircraft with its doors" with scenarios {
  with_server(() => {
    expect ask("a", "fleet") == "ok A320=L1,L4 B789=L1,L2 E175=L1"
  })
}

test "a blank line is skipped, and bad arguments keep the connection open" with scenarios {
  with_server(() => {
    expect ask("a", "\r\nstatus now\r\nstatus now") == "error usage: status\nerror usage: status"
  })
}

test "an unknown command or a very long line closes the connection" with scenarios {
  with_server(() => {
    unknown = write_bytes("a", "fly\nstatus\n", 1s)
    expect unknown.bytes() == "error unknown_command: goodbye\n" and unknown.is_closed()

    long = write_bytes("b", "status {"x".repeat(300)}\n", 1s)
    expect long.bytes() == "error too_long: goodbye\n" and long.is_closed()
  })
}

test "a shutdown doesn't wait for an idle caller" with scenarios {
  with_server(() => {
    expect ask("a", "status").starts_with("ok")
    since = checkpoint()
    send_sigterm()
    expect since.exit_codes() == [0]
    expect checkpoint().at - since.at < 1000
  })
}

// What the scenes share. A scene runs the real main on a simulated network and clock. Each of its
// connections has a name, opens when it's first used, and stays open.
import server/scenarios { wait, write_bytes }
import ../main
import ../samples

pub const select_a320 = "select A320 15000 18000 0"
pub const at_a320_door = "swing=35.90 reach=24689 height=3380 slope=-2.51"

// ## Starting the server

pub fn arguments(speed: Int? = none) -> List<Text> {
  var words: List<Text> = ["--listen", "127.0.0.1:8090", "--fleet", "fleet.json"]
  if speed is some(times) { words.append(["--speed", "{times}"]) }
  words
}

pub fn with_server(
  fleet_file: [u8] = samples.fleet_file,
  speed: Int? = none,
  autostart: Bool = true,
  scene: fn(),
) {
  settings = arguments(speed)
  files = [("fleet.json", fleet_file)]
  scenarios.run(main.main, autostart, settings.map(word => word[..]), files, scene)
}

// ## On any connection

// Sends a line, and returns the lines that come back.
pub fn ask(connection: Str, line: Str) -> Text {
  write_bytes(connection, "{line}\n", 1s).bytes().utf8_lossy().trim_end()
}

// Like `ask`, but it leaves out an error's explanation.
pub fn verdict(connection: Str, line: Str) -> Text { ask(connection, line).cut(':').0 }

// The lines that have arrived on a connection since it was last read.
pub fn heard(connection: Str) -> List<Text> {
  write_bytes(connection, "", 1s).bytes().utf8_lossy().lines().map(line => copy line)
}

pub fn is_closed(connection: Str) -> Bool { write_bytes(connection, "", 1s).is_closed() }

// ## Looking at the gate, on the connection "status"

pub fn status(field: Str) -> Text {
  reply = ask("status", "status")
  reply.words().filter_map(word => word.strip_prefix("{field}=")).first() else panic("{reply}")
}

// Checks the notice, both by itself and at the end of the status.
pub fn expect_shown(shown: Str) {
  expect ask("status", "notice") == "ok show={shown}"
  reply = ask("status", "status")
  expect if shown == "none" { not reply.contains("show") } else { reply.ends_with(" show={shown}") }
}

// ## Commanding the bridge, on the connection "operator"

// Sends commands that should all be accepted, and doesn't wait for any move to end.
pub fn expect_ok(lines: [Str]) {
  for line in lines { expect ask("operator", line) == "ok" }
}

// Like `expect_ok`, but each move, and any leveling, is left to end. A move may take `move_time`.
pub fn carry_out(lines: [Str], move_time: Duration = 80s) {
  for line in lines {
    expect_ok([line])
    wait(if is_moving() { move_time } else { 6s })
    expect not is_moving()
  }
}

fn is_moving() -> Bool { status("bridge") is "approaching" | "nudging" | "parking" }

// Carries out a command, and checks the events that the connection "watcher" is sent.
pub fn expect_events(line: Str, events: [Str]) {
  carry_out([line])
  expect heard("watcher") == events.map(event => "event {event}")
}

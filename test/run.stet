// Tries the built server over real sockets, with the largest outline and many watchers. It starts
// in an empty folder, with the program's path in PROGRAM and a free port in PORT.
import exec
import io
import math { tau }
import net
import settings
import server/listener { Connection }

const longest_flight = "F".repeat(32)

// A small round shape with as many corners as a polygon may have.
fn ring(aft: Int) -> Text {
  corners = List.filled_by(32, i => {
    angle = tau * F64(i) / 32.0
    "[{(F64(aft) + 900.0 * angle.cos()).round()}, {(5000.0 + 900.0 * angle.sin()).round()}]"
  })

  "[{corners.join(", ")}]"
}

fn largest_fleet() -> Text {
  doors = List.filled_by(
    16,
    i => "\{\"name\": \"L{i}\", \"aft\": {90_000 - 100 * i}, \"sill_full\": 3500, \"sill_empty\": 4000}",
  )
  engines = List.filled_by(8, i => ring(20_000 + 2000 * i))
  """
    [\{"name": "BIG", "length": 100000, "width": 2000, "doors": [{doors.join(", ")}],
      "wing": {ring(10_000)}, "engines": [{engines.join(", ")}]}]
    """
}

fn every_door(state: Str) -> Text { List.filled_by(16, i => "door {state} L{i}").join("\n") }

fn read_line(edit connection: Connection) -> Text { connection.read_line(1000).utf8_lossy() }

// Returns the first word of each of the next `count` events.
fn read_events(edit connection: Connection, count: Int) -> List<Text> {
  var names = List<Text>()
  while names.size < count {
    line = read_line(edit connection)
    if line.starts_with("error") { panic("{line}") }
    if line.strip_prefix("event ") is some(event) { names.push(event.cut(' ').0) }
  }

  names
}

// Each step has some requests, and the first word of each event that they give.
fn steps() -> List<(Text, Text)> {
  sixteen_doors = "door ".repeat(16)
  [
    // An aircraft that blocks the gate departs, and the next one's stop is corrected.
    ("select BIG 0 0 0", "selected blocked"),
    ("depart", "departed"),
    ("select BIG 0 0 0", "selected blocked"),
    ("select BIG 200000 -200000 180", "selected"),

    // The bridge is sent as far from the door as it goes, so that it has the longest way to plan.
    ("nudge swing -90", "nudging stopped"),
    ("select BIG -60000 20000 10", "selected"),
    ("nudge reach 33000", "nudging stopped"),
    ("dock L0", "approaching slowing docked ready"),
    ("nudge reach -30000", "undocked nudging stopped"),

    // A flight boards with every door open. L0, the bridge's own, comes first and changes the
    // notice.
    ("board {longest_flight}", "notice"),
    ("dock L0", "approaching notice slowing docked ready notice"),
    ("{every_door("open")}\ndoor open", "door notice {sixteen_doors}"),
    ("load 0", "hold notice resume notice"),
    ("{every_door("closed")}\ndoor closed", "door notice {sixteen_doors}"),
    ("finish", "notice"),
    ("park", "undocked parking parked"),

    // An order to park waits for every door.
    ("dock L15", "approaching slowing docked ready"),
    ("{every_door("open")}\nautopark on", sixteen_doors),
    (every_door("closed"), "{sixteen_doors} undocked parking parked"),
    ("depart", "departed notice"),
  ]
}

// A screen has had the notices of one boarding, and no other event.
fn check_screen(edit screen: Connection) {
  waiting = "flight={longest_flight} for=boarding why="
  for shown in [
    "wait {waiting}bridge",
    "wait {waiting}approaching",
    "wait {waiting}door",
    "boarding flight={longest_flight}",
    "paused {waiting}step",
    "boarding flight={longest_flight}",
    "paused {waiting}door",
    "closed flight={longest_flight}",
    "none",
  ] {
    line = read_line(edit screen)
    if line.cut_text(" eta=").0 != "event notice show={shown}" { panic("wrong notice: {line}") }
  }
}

fn main() {
  program = Env.get("PROGRAM") else panic("PROGRAM isn't set")
  port = settings.port("PORT") else panic("PORT isn't set")
  io.save("fleet.json", largest_fleet())
  command = exec.any_program(program, [
    "--listen",
    "127.0.0.1:{port}",
    "--fleet",
    "fleet.json",
    "--speed",
    "100",
  ])
  :started(server) = exec.start(command, exec.Start { output: :pipe, error: :inherit })
    else panic("the server didn't start")
  if Exec.stream(server, :output)?.next() is none { panic("the server didn't start") }

  var sockets = List<net.Conn>(), watchers = List<Connection>()
  for _ in 0..200 { sockets.push(net.connect("127.0.0.1", port)) }
  for socket in sockets {
    var watcher = listener.wrap_outgoing(socket.id(), 30s)
    watcher.send("watch\n")
    if not read_line(edit watcher).starts_with("ok bridge=parked") { panic("it isn't parked") }
    watchers.push(watcher)
  }

  screen_socket = net.connect("127.0.0.1", port)
  var screen = listener.wrap_outgoing(screen_socket.id(), 30s)
  screen.send("watch notices\n")
  if read_line(edit screen) != "ok show=none" { panic("there's a notice already") }

  var operator = watchers.pop() else panic("there are watchers"), heard = List<Text>()
  for (requests, events) in steps() {
    operator.send("{requests}\n")
    expected = events.words().map(word => copy word)
    names = read_events(edit operator, expected.size)
    if names != expected { panic("`{requests}` gave {names}, and not {expected}") }
    heard.append(names)
  }

  for edit watcher in watchers {
    if read_events(edit watcher, heard.size) != heard { panic("a watcher heard something else") }
  }

  check_screen(edit screen)
  if exec.stop(server, :term, 10s) is not :exited(0) { panic("the server didn't stop cleanly") }
}

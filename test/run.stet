// Tries the built server over real sockets, with the largest outline and many watchers. It starts
// in an empty folder, with the program's path in PROGRAM and a free port in PORT.
import exec
import io
import math { tau }
import net
import settings
import server/listener { Connection }

const longest_flight = "F".repeat(32)

// A small round shape with as many corners as a polygon may have.
fn ring(aft: Int) -> Text {
  corners = List.filled_by(32, i => {
    angle = tau * F64(i) / 32.0
    "[{(F64(aft) + 900.0 * angle.cos()).round()}, {(5000.0 + 900.0 * angle.sin()).round()}]"
  })

  "[{corners.join(", ")}]"
}

fn largest_fleet() -> Text {
  doors = List.filled_by(
    16,
    i => "\{\"name\": \"L{i}\", \"aft\": {90_000 - 100 * i}, \"sill_full\": 3500, \"sill_empty\": 4000}",
  )
  engines = List.filled_by(8, i => ring(20_000 + 2000 * i))
  """
    [\{"name": "BIG", "length": 100000, "width": 2000, "doors": [{doors.join(", ")}],
      "wing": {ring(10_000)}, "engines": [{engines.join(", ")}]}]
    """
}

fn every_door(state: Str) -> Text { List.filled_by(16, i => "door {state} L{i}\n").join("") }

fn read_line(edit connection: Connection) -> Text { connection.read_line(1000).utf8_lossy() }

// Returns the first word of each event, up to and including `last`.
fn events_until(edit connection: Connection, last: Str) -> List<Text> {
  var names = List<Text>()
  while names.last() != last {
    line = read_line(edit connection)
    if line.starts_with("error") { panic("{line}") }
    if line.strip_prefix("event ") is some(event) { names.push(event.cut(' ').0) }
  }

  names
}

// A screen has had the notices of one boarding, and no other event.
fn check_screen(edit screen: Connection) {
  waiting = "flight={longest_flight} for=boarding why="
  for shown in [
    "wait {waiting}bridge",
    "wait {waiting}approaching",
    "wait {waiting}door",
    "boarding flight={longest_flight}",
    "paused {waiting}step",
    "boarding flight={longest_flight}",
    "paused {waiting}door",
    "closed flight={longest_flight}",
    "none",
  ] {
    line = read_line(edit screen)
    if line.cut_text(" eta=").0 != "event notice show={shown}" { panic("wrong notice: {line}") }
  }
}

fn main() {
  program = Env.get("PROGRAM") else panic("PROGRAM isn't set")
  port = settings.port("PORT") else panic("PORT isn't set")
  io.save("fleet.json", largest_fleet())
  command = exec.any_program(program, [
    "--listen",
    "127.0.0.1:{port}",
    "--fleet",
    "fleet.json",
    "--speed",
    "100",
  ])
  :started(server) = exec.start(command, exec.Start { output: :pipe, error: :inherit })
    else panic("the server didn't start")
  if Exec.stream(server, :output)?.next() is none { panic("the server didn't start") }

  var sockets = List<net.Conn>(), watchers = List<Connection>()
  for _ in 0..200 { sockets.push(net.connect("127.0.0.1", port)) }
  for socket in sockets {
    var watcher = listener.wrap_outgoing(socket.id(), 30s)
    watcher.send("watch\n")
    if not read_line(edit watcher).starts_with("ok bridge=parked") { panic("it isn't parked") }
    watchers.push(watcher)
  }

  screen_socket = net.connect("127.0.0.1", port)
  var screen = listener.wrap_outgoing(screen_socket.id(), 30s)
  screen.send("watch notices\n")
  if read_line(edit screen) != "ok show=none" { panic("there's a notice already") }

  // The bridge is sent as far from the door as it goes, so that it has the longest way to plan.
  var operator = watchers.pop() else panic("there are watchers"), heard = List<Text>()
  for (lines, last) in [
    ("select BIG 0 0 0\ndepart\n", "departed"),
    ("select BIG 0 0 0\nselect BIG 200000 -200000 180\nnudge swing -90\n", "stopped"),
    ("select BIG -60000 20000 10\n", "selected"),
    ("nudge reach 33000\n", "stopped"),
    ("dock L0\n", "ready"),
    ("nudge reach -30000\n", "stopped"),
    ("board {longest_flight}\ndock L0\n", "ready"),
    ("{every_door("open")}door open\nload 0\n", "resume"),
    ("{every_door("closed")}door closed\nfinish\npark\n", "parked"),
    ("dock L15\n", "ready"),
    ("{every_door("open")}autopark on\n{every_door("closed")}", "parked"),
    ("depart\n", "departed"),
  ] {
    operator.send(lines)
    heard.append(events_until(edit operator, last))
  }

  expected = "selected blocked departed selected blocked selected nudging stopped "
    + "selected nudging stopped "
    + "approaching slowing docked ready undocked nudging stopped "
    + "notice approaching notice slowing docked ready notice "
    + "door notice {"door ".repeat(16)}hold notice resume notice "
    + "door notice {"door ".repeat(16)}notice undocked parking parked "
    + "approaching slowing docked ready {"door ".repeat(32)}undocked parking parked departed"
  if heard.join(" ") != expected { panic("wrong events: {heard}") }
  for edit watcher in watchers {
    blocked_visit = events_until(edit watcher, "departed")
    turnaround = events_until(edit watcher, "departed")
    if blocked_visit + turnaround != heard { panic("a watcher heard something else") }
  }

  check_screen(edit screen)
  if exec.stop(server, :term, 10s) is not :exited(0) { panic("the server didn't stop cleanly") }
}

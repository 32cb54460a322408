// The words on the wire: how a line is read as a request, and how replies and events are written.
import ./aircraft { Coordinate, Skew, Stop }
import ./bridge { Activity, Bridge, Command, Crossing }
import ./clearance
import ./fleet { Door, Load, Name, Outline }
import ./flight { Flight }
import ./notice { Delay, Notice }
import ./pose { Degrees, Pose }
import ./refusal { Refusal }
import ./reports { Report }

// Which events a watcher is sent.
pub type Feed = everything | notices

pub type Request = fleet | status | notice | watch(Feed) | command(Command)

pub type BadLine = unknown_command | usage(Text)

// The answer to one line, after which the connection stays open.
pub type Reply = done | blocked | fields(Text) | refused(Refusal) | bad_line(BadLine)

pub table Reply.is_ok(self) -> Bool {
  :done or :blocked or :fields(_) => true
  :refused(_) or :bad_line(_)     => false
}

// Why the server ends a connection, and the last line that it sends.
pub table Goodbye | line: Str {
  unknown_command | "error unknown_command: goodbye\n"
  too_long        | "error too_long: goodbye\n"
  behind          | "error behind: goodbye\n"
  full            | "error full: too many callers\n"
}

// ## Reading

table Verb | form: Str {
  fleet    | "fleet"
  status   | "status"
  notice   | "notice"
  watch    | "watch [notices]"
  select   | "select AIRCRAFT X Y SKEW"
  depart   | "depart"
  dock     | "dock DOOR"
  park     | "park"
  autopark | "autopark on|off"
  nudge    | "nudge swing|reach|height AMOUNT"
  stop     | "stop"
  door     | "door open|closed [DOOR]"
  load     | "load PERCENT"
  deplane  | "deplane FLIGHT"
  board    | "board FLIGHT"
  finish   | "finish"
}

pub fn parse(line: Str) -> Request fails BadLine {
  words = line.words().list()
  verb = Verb.from_name(words.first() else "") else fail BadLine.unknown_command
  parse_words(words) else fail BadLine.usage(verb.form)
}

fn parse_words(words: [Str]) -> Request? {
  match words {
    ["fleet"] => :fleet
    ["status"] => :status
    ["notice"] => :notice
    ["watch"] => :watch(:everything)
    ["watch", "notices"] => :watch(:notices)
    else => :command(try parse_command(words))
  }
}

fn parse_command(words: [Str]) -> Command? {
  match words {
    ["select", name, x, y, skew] => :select(try Name.of(name), try parse_stop(x, y, skew))
    ["depart"] => :depart
    ["dock", door] => :dock(try Name.of(door))
    ["park"] => :park
    ["autopark", "on"] => :autopark_on
    ["autopark", "off"] => :autopark_off
    ["nudge", "swing", amount] => :nudge(:swing(try Degrees.read(amount)))
    ["nudge", "reach", amount] => :nudge(:reach(try amount.to_int()))
    ["nudge", "height", amount] => :nudge(:height(try amount.to_int()))
    ["stop"] => :stop
    ["door", "open"] => :open_door(:unnamed)
    ["door", "open", door] => :open_door(:named(try Name.of(door)))
    ["door", "closed"] => :close_door(:unnamed)
    ["door", "closed", door] => :close_door(:named(try Name.of(door)))
    ["load", percent] => :set_load(try Load.of(try percent.to_int()))
    ["deplane", name] => :open_flight(Flight { name: try Name.of(name), direction: :deplaning })
    ["board", name] => :open_flight(Flight { name: try Name.of(name), direction: :boarding })
    ["finish"] => :finish_flight
    else => none
  }
}

fn parse_stop(x: Str, y: Str, skew: Str) -> Stop? {
  Stop {
    x: try Coordinate.of(try x.to_int()),
    y: try Coordinate.of(try y.to_int()),
    skew: try Skew.of(try Degrees.read(skew)),
  }
}

// ## Writing

pub fn Reply.line(self) -> Text {
  match self {
    :done => "ok\n"
    :blocked => "ok blocked\n"
    :fields(fields) => "ok {fields}\n"
    :refused(refusal) => "error {refusal.name}: {refusal.message}\n"
    :bad_line(:usage(form)) => "error usage: {form}\n"
    :bad_line(:unknown_command) => "error unknown_command: there's no such command\n"
  }
}

pub fn event_line(report: Report) -> Text { "event {describe_report(report)}\n" }

pub fn describe_fleet(outlines: [Outline]) -> Text {
  outlines.map(outline => "{outline.name}={list_names(outline.doors)}").join(" ")
}

fn list_names(doors: [Door]) -> Text { doors.map(door => door.name).join(",") }

pub fn describe_status(bridge: Bridge) -> Text {
  var fields: List<Text> = [
    "bridge={describe_activity(bridge.activity())}",
    describe_crossing(bridge.crossing()),
    describe_pose(bridge.pose),
  ]
  if bridge.aircraft is some(aircraft) {
    fields.push("aircraft={aircraft.outline.name}")
    fields.push("gap={clearance.fuselage_gap(aircraft, bridge.pose).to_fixed(0)}")
    fields.push("door={describe_door(not bridge.open_doors.is_empty())}")
    open = aircraft.outline.doors.filter(door => bridge.open_doors.has(:named(door.name)))
    if not open.is_empty() { fields.push("open={list_names(open)}") }
    fields.push("load={bridge.load}")
  }

  if bridge.motion is :docked(berth) { fields.push("sill={berth.door.sill(bridge.load)}") }
  if bridge.is_blocked { fields.push("blocked=yes") }
  if bridge.has_park_order { fields.push("autopark=yes") }
  shown = notice.shown(bridge)
  if shown is not :blank { fields.push(describe_notice(shown)) }
  fields.join(" ")
}

pub fn describe_notice(shown: Notice) -> Text {
  match shown {
    :blank => "show=none"
    :wait(flight, why) => "show=wait {describe_delay(flight, why)}"
    :cross(flight) => "show={flight.direction.name} flight={flight.name}"
    :paused(flight, why) => "show=paused {describe_delay(flight, why)}"
    :closed(name) => "show=closed flight={name}"
  }
}

fn describe_delay(flight: Flight, delay: Delay) -> Text {
  why: Text = match delay {
    :blocked => "blocked"
    :approaching(eta) => "approaching eta={eta}"
    :bridge => "bridge"
    :floor(hazard) => hazard.name
    :door => "door"
  }

  "flight={flight.name} for={flight.direction.name} why={why}"
}

fn describe_report(report: Report) -> Text {
  match report {
    :selected(aircraft) => "selected aircraft={aircraft}"
    :blocked => "blocked"
    :departed => "departed"
    :door(:unnamed, is_open) => "door {describe_door(is_open)}"
    :door(:named(door), is_open) => "door {describe_door(is_open)} at={door}"
    :activity(activity) => describe_activity(activity)
    :slowing => "slowing"
    :ready(docking, floor) => "ready docking={docking} {describe_pose(floor)}"
    :hold(docking, hazard) => "hold docking={docking} reason={hazard.name}"
    :resume(docking) => "resume docking={docking}"
    :undocked(docking) => "undocked docking={docking}"
    :notice(shown) => "notice {describe_notice(shown)}"
  }
}

fn describe_door(is_open: Bool) -> Str {
  if is_open { "open" } else { "closed" }
}

fn describe_activity(activity: Activity) -> Text {
  match activity {
    :parked => "parked"
    :stopped => "stopped"
    :nudging => "nudging"
    :parking => "parking"
    :approaching(door) => "approaching at={door}"
    :docked(door, docking) => "docked at={door} docking={docking}"
  }
}

fn describe_crossing(crossing: Crossing) -> Text {
  match crossing {
    :yes => "cross=yes"
    :hold(hazard) => "cross=no reason={hazard.name}"
    :not_docked => "cross=no"
  }
}

fn describe_pose(pose: Pose) -> Text {
  "swing={pose.swing} reach={pose.reach} height={pose.height} slope={pose.slope_percent()}"
}

// What watchers are told. Reports come from comparing the bridge before and after each change, so
// they follow what it really did.
import ./bridge { Activity, Bridge, Command, DoorId, Hazard, is_safe_to_cross }
import ./clearance { is_near_fuselage }
import ./fleet { Name, Outline }
import ./notice { Notice }
import ./pose { Pose }
import ./refusal { Refusal }

part autopark

pub type Report =
  | selected(Name)
  | blocked
  | departed
  | door(door: DoorId, is_open: Bool)
  | activity(Activity)
  | slowing
  | ready(docking: Int, floor: Pose)
  | hold(docking: Int, hazard: Hazard)
  | resume(docking: Int)
  | undocked(docking: Int)
  | notice(Notice)

// A bridge that can't change without the reports of that change being returned.
pub type Reporter {
  pub readonly bridge: Bridge,
  // Every report that has been returned.
  pub readonly history: ProofOnly<List<Report>> = proof_only([]),
}
  // **One ready report.** No docking has two, and one that's safe to cross has had its own.
  claim every docking: Int { ready_count(@history, docking) <= 1 }
  claim if is_safe(@bridge) { ready_count(@history, @bridge.dockings) == 1 }
  claim if @bridge.last_ready > 0 { ready_count(@history, @bridge.last_ready) == 1 }
  claim every docking: Int {
    if docking > @bridge.last_ready { ready_count(@history, docking) == 0 }
  }

spec fn ready_count(reports: [Report], docking: Int) -> Int {
  reports.count(report => report is :ready(number, _) and number == docking)
}

spec fn is_safe(bridge: Bridge) -> Bool {
  is_safe_to_cross(bridge.motion, bridge.pose, bridge.load)
}

// **Crossing.** Watchers are told that it's safe to cross exactly when it has become so, and are
// warned whenever it has stopped being safe, and never while it is.
spec fn is_truthful(reports: [Report], before: Bridge, after: Bridge) -> Bool {
  invites = reports.any(report => report is :ready(_, _) | :resume(_))
  warns = reports.any(report => report is :hold(_, _) | :undocked(_))
  invites == (is_safe(after) and not is_safe(before))
    and if is_safe(after) { not warns } else { warns or not is_safe(before) }
}

// **Contents.** A change is reported by each report that's due, once, and by no other.
spec fn is_exact(reports: [Report], before: Bridge, after: Bridge) -> Bool {
  every report: Report {
    reports.count(each => each == report) == if is_due(report, before, after) { 1 } else { 0 }
  }
}

spec fn is_due(report: Report, before: Bridge, after: Bridge) -> Bool {
  has_become_safe = is_safe(after) and not is_safe(before)
  has_new_stop = after.aircraft?.stop != before.aircraft?.stop
  match report {
    :selected(name) =>
      has_new_stop and after.aircraft is some(arrival) and arrival.outline.name == name
    :blocked => after.is_blocked and (has_new_stop or not before.is_blocked)
    :departed => before.aircraft is not none and after.aircraft is none
    :door(door, is_open) =>
      before.open_doors.has(door) != is_open and after.open_doors.has(door) == is_open
    :activity(activity) => before.activity() != activity and after.activity() == activity
    :slowing => not is_near_fuselage(after.aircraft, before.pose)
      and is_near_fuselage(after.aircraft, after.pose)
    :ready(docking, floor) => has_become_safe
      and before.last_ready < docking
      and docking == after.dockings
      and floor == after.pose
    :resume(docking) =>
      has_become_safe and before.last_ready == docking and docking == after.dockings
    :hold(docking, hazard) =>
      not before.is_held_by(hazard) and after.is_held_by(hazard) and docking == after.dockings
    :undocked(docking) =>
      before.motion is :docked(_) and after.motion is not :docked(_) and docking == before.dockings
    :notice(shown) =>
      shown == notice.shown(after) and shown.without_eta() != notice.shown(before).without_eta()
  }
}

// These two are for claims, which can't call a method that edits.
fn obeyed(take bridge: Bridge, command: Command, outlines: [Outline]) -> Bridge? {
  bridge.obey(command, outlines) catch _ { return none }
  bridge
}

fn ticked(take bridge: Bridge) -> Bridge {
  bridge.tick()
  bridge
}

pub fn Reporter.new() -> Reporter { Reporter { bridge: Bridge.new() } }

// Obeys just this command. Other modules call `obey_and_autopark`, so that no order is passed over.
fn Reporter.obey(edit self, command: Command, outlines: [Outline]) -> List<Report> fails Refusal {
  claim if succeeds { @history == old @history + result }
  claim if succeeds { is_truthful(result, old @bridge, @bridge) }
  claim if succeeds { is_exact(result, old @bridge, @bridge) }

  // The bridge alone decides what becomes of a command.
  claim if obeyed(old @bridge, command, outlines) is some(after) {
    succeeds and identical(@bridge, after)
  } else {
    fails and identical(self, old self)
  }

  before = copy @bridge
  @bridge.obey(command, outlines)
  reports = reports_between(before, @bridge)
  @history = proof_only(@history + reports)
  reports
}

pub fn Reporter.tick(edit self) -> List<Report> {
  claim @history == old @history + result
  claim is_truthful(result, old @bridge, @bridge)
  claim is_exact(result, old @bridge, @bridge)
  claim identical(@bridge, ticked(old @bridge))

  before = copy @bridge
  @bridge.tick()
  reports = reports_between(before, @bridge)
  @history = proof_only(@history + reports)
  reports
}

// A change of the notice comes after that change's other reports.
fn reports_between(before: Bridge, after: Bridge) -> List<Report> {
  proved require can_follow(before, after)
  claim is_truthful(result, before, after)
  claim is_exact(result, before, after)
  claim every docking: Int {
    spec has_become_ready = before.last_ready < docking and docking == after.last_ready
    ready_count(result, docking) == if has_become_ready { 1 } else { 0 }
  }

  others = aircraft_and_motion_reports(before, after)
  with_crossing_report(others, before, after) + notice_reports(before, after)
}

// What the reports rely on, of any one command or tick.
spec fn can_follow(before: Bridge, after: Bridge) -> Bool {
  has_docked = after.motion is :docked(_) and before.motion is not :docked(_)
  after.dockings == before.dockings + (if has_docked { 1 } else { 0 })
    and after.last_ready == if is_safe(after) { after.dockings } else { before.last_ready }
    and if after.aircraft?.stop == before.aircraft?.stop { after.is_blocked == before.is_blocked }
}

fn aircraft_and_motion_reports(before: Bridge, after: Bridge) -> List<Report> {
  proved require can_follow(before, after)
  claim result.all(report => is_about_aircraft_or_motion(report))
  claim every report: Report {
    result.count(each => each == report)
      == if is_due(report, before, after) and is_about_aircraft_or_motion(report) { 1 } else { 0 }
  }

  var reports = List<Report>()
  has_new_stop = after.aircraft?.stop != before.aircraft?.stop
  if has_new_stop and after.aircraft is some(arrival) {
    reports.push(:selected(arrival.outline.name))
  }

  if before.aircraft is not none and after.aircraft is none { reports.push(:departed) }
  reports.append(door_reports(after.open_doors, before.open_doors, is_open: true))
  reports.append(door_reports(before.open_doors, after.open_doors, is_open: false))
  if is_near_fuselage(after.aircraft, after.pose)
      and not is_near_fuselage(after.aircraft, before.pose) {
    reports.push(:slowing)
  }

  if after.activity() != before.activity() { reports.push(:activity(after.activity())) }
  if has_new_stop and after.is_blocked { reports.push(:blocked) }
  reports
}

spec fn is_about_aircraft_or_motion(report: Report) -> Bool {
  report is :selected(_) | :blocked | :departed | :door(_, _) | :activity(_) | :slowing
}

// Reports each of `doors` that isn't among `others`.
fn door_reports(doors: Set<DoorId>, others: Set<DoorId>, is_open: Bool) -> List<Report> {
  claim result.all(report => report is :door(_, _))
  claim every report: Report {
    spec is_reported =
      report is :door(door, state) and state == is_open and doors.has(door) and not others.has(door)
    result.count(each => each == report) == if is_reported { 1 } else { 0 }
  }

  doors.difference(others).map(door => Report.door(door, is_open))
}

// Adds the report of any change in whether passengers may cross. A bridge is reported undocked
// before it's reported moving, and docked before it's reported ready.
fn with_crossing_report(take others: List<Report>, before: Bridge, after: Bridge) -> List<Report> {
  if after.crossing() == before.crossing() { return others }
  docking = after.dockings
  match after.crossing() {
    :not_docked => [Report.undocked(docking)] + others
    :hold(hazard) => others + [Report.hold(docking, hazard)]
    :yes if before.last_ready == docking => others + [Report.resume(docking)]
    :yes => others + [Report.ready(docking, after.pose)]
  }
}

fn notice_reports(before: Bridge, after: Bridge) -> List<Report> {
  claim result.all(report => report is :notice(_))
  claim every report: Report {
    result.count(each => each == report)
      == if report is :notice(_) and is_due(report, before, after) { 1 } else { 0 }
  }

  shown = notice.shown(after)
  if notice.is_change(notice.shown(before), shown) { [:notice(shown)] } else { [] }
}

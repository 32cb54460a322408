// A route is the bridge's pose at each tick of a move, beginning with where it is. All of it is
// worked out and checked before the bridge starts.
import ./aircraft { Aircraft }
import ./clearance { is_clear, is_near_fuselage }
import ./pose { Degrees, Height, Pose }
import ./refusal { Refusal }

pub const tick = 100ms

// The furthest that the cab goes in one tick. clearance.stet has a margin of half a full step.
const full_step = 50
const slow_step = 10
const lift_step = 10

// At this reach, a swing of 0.01 degrees moves the cab by just under a millimeter.
const unit_radius = 5729

// The cab goes no further than `limit` over the ground, counting a swing by its arc.
pub spec fn is_within(from: Pose, to: Pose, limit: Int) -> Bool {
  arc = (to.swing.units - from.swing.units).abs() * max(from.reach, to.reach)
  arc + (to.reach - from.reach).abs() * 5729 <= limit * 5729
}

// In one tick, the cab goes at most 50 mm, or 10 mm near the fuselage, and rises or falls 10 mm.
pub spec fn is_paced(aircraft: Aircraft?, from: Pose, to: Pose) -> Bool {
  is_near = is_near_fuselage(aircraft, from) or is_near_fuselage(aircraft, to)
  is_within(from, to, if is_near { 10 } else { 50 }) and (to.height - from.height).abs() <= 10
}

pub spec fn is_safe(aircraft: Aircraft?, poses: [Pose]) -> Bool {
  every i in 1..poses.size {
    is_clear(aircraft, poses[i]) and is_paced(aircraft, poses[i - 1], poses[i])
  }
}

// Every pose between the two is clear.
pub spec fn is_open(aircraft: Aircraft?, from: Pose, to: Pose) -> Bool {
  every at: Pose {
    if is_between(at, from, to) { is_clear(aircraft, at) }
  }
}

// This goes by the ground plan, as the clearance does.
spec fn is_between(at: Pose, from: Pose, to: Pose) -> Bool {
  min(from.swing.units, to.swing.units) <= at.swing.units <= max(from.swing.units, to.swing.units)
    and min(from.reach, to.reach) <= at.reach <= max(from.reach, to.reach)
}

// No axis ever leaves the range between where it starts and its goal.
pub spec fn is_direct(poses: [Pose], from: Pose, goal: Pose) -> Bool {
  every i in 0..poses.size {
    is_between(poses[i], from, goal)
      and min(from.height, goal.height) <= poses[i].height <= max(from.height, goal.height)
  }
}

// The bridge never swings or retracts, and it extends only while it's level with the goal.
pub spec fn goes_straight_in(poses: [Pose], goal: Pose) -> Bool {
  every i in 1..poses.size { is_straight_in(poses[i - 1], poses[i], goal) }
}

spec fn is_straight_in(from: Pose, to: Pose, goal: Pose) -> Bool {
  to.swing == from.swing
    and to.reach >= from.reach
    and if to.reach > from.reach { from.height == goal.height and to.height == goal.height }
}

// Each pose that the bridge would stand at on its way to the goal is clear.
pub spec fn can_drive(aircraft: Aircraft?, from: Pose, goal: Pose) -> Bool {
  decreases remaining(from, goal)

  if from == goal { return true }
  next = next_pose(aircraft, from, goal)
  is_clear(aircraft, next) and can_drive(aircraft, next, goal)
}

pub spec fn can_drive_through(aircraft: Aircraft?, start: Pose, waypoints: [Pose]) -> Bool {
  every i in 0..waypoints.size {
    can_drive(aircraft, if i == 0 { start } else { waypoints[i - 1] }, waypoints[i])
  }
}

pub proof fn open_way_can_be_driven(aircraft: Aircraft?, from: Pose, goal: Pose) {
  require is_open(aircraft, from, goal)
  claim can_drive(aircraft, from, goal)
  decreases remaining(from, goal)

  if from != goal {
    open_way_can_be_driven(aircraft, next_pose(aircraft, from, goal), goal)
  }
}

// A way that can be driven on the level can also be driven between any two heights.
pub proof fn heights_are_ignored(aircraft: Aircraft?, from: Pose, goal: Pose, level: Height) {
  require is_clear(aircraft, from)
  require can_drive(aircraft, Pose { ..from, height: level }, Pose { ..goal, height: level })
  claim can_drive(aircraft, from, goal)
  decreases remaining(from, goal)

  if from != goal {
    heights_are_ignored(aircraft, next_pose(aircraft, from, goal), goal, level)
  }
}

// The route that goes to each waypoint in turn.
pub fn through(aircraft: Aircraft?, start: Pose, waypoints: [Pose]) -> List<Pose> fails Refusal {
  claim if succeeds { result.first() == start and is_safe(aircraft, result) }
  claim if succeeds { result.last() == (waypoints.last() else start) }
  claim if succeeds and waypoints is [goal] { is_direct(result, start, goal) }

  // Each leg is finished before the next begins, so leveling and extending don't overlap.
  spec end = waypoints.last() else start
  spec levels_then_extends = waypoints is [leveled, _]
    and leveled == Pose { ..start, height: end.height }
    and start.swing == end.swing
    and start.reach <= end.reach
  claim if succeeds and levels_then_extends { goes_straight_in(result, end) }

  // A route is refused exactly when something is in its way.
  claim succeeds == can_drive_through(aircraft, start, waypoints)

  var poses: List<Pose> = [start], at = start
  for index, waypoint in waypoints {
    invariant at == if index == 0 { start } else { waypoints[index - 1] }
    invariant can_drive_through(aircraft, start, waypoints[..index])

    spec from = at
    while at != waypoint {
      invariant can_drive(aircraft, at, waypoint) == can_drive(aircraft, from, waypoint)
      invariant poses.first() == start and poses.last() == at and is_safe(aircraft, poses)
      invariant if waypoints is [goal] { is_direct(poses, start, goal) }
      invariant if levels_then_extends {
        goes_straight_in(poses, end)
          and is_between(at, from, waypoint)
          and if index == 1 { at.height == end.height }
      }

      decreases remaining(at, waypoint)

      at = next_pose(aircraft, at, waypoint)
      if clearance.obstruction(aircraft, at) is some(part) { fail refusal.too_close_to(part) }
      poses.push(at)
    }
  }

  poses
}

fn next_pose(aircraft: Aircraft?, from: Pose, goal: Pose) -> Pose {
  claim is_paced(aircraft, from, result) and is_between(result, from, goal)
  claim if from != goal { remaining(result, goal) < remaining(from, goal) }

  fast = step_toward(from, goal, full_step)
  is_near = is_near_fuselage(aircraft, from) or is_near_fuselage(aircraft, fast)
  if is_near { step_toward(from, goal, slow_step) } else { fast }
}

// The reach changes before the swing does, and the height changes along with either.
fn step_toward(from: Pose, goal: Pose, limit: Int) -> Pose {
  require slow_step <= limit <= full_step
  claim is_within(from, result, limit) and (result.height - from.height).abs() <= lift_step

  // Every step gets nearer, so a route always ends.
  claim if from != goal { remaining(result, goal) < remaining(from, goal) }

  height = approach(from.height, goal.height, lift_step)
  if from.reach != goal.reach {
    return Pose { ..from, reach: approach(from.reach, goal.reach, limit), height }
  }

  swing = approach(from.swing.units, goal.swing.units, limit * unit_radius / from.reach)
  Pose { ..from, swing: Degrees.units(swing), height }
}

// One tick of following a sill. Only the height changes, so the ground plan is as clear as before.
pub fn lift_toward(from: Pose, height: Height) -> Pose {
  Pose { ..from, height: approach(from.height, height, lift_step) }
}

spec fn remaining(from: Pose, goal: Pose) -> Int {
  (goal.swing.units - from.swing.units).abs()
    + (goal.reach - from.reach).abs()
    + (goal.height - from.height).abs()
}

fn approach(from: Int, goal: Int, limit: Int) -> Int { goal.clamp(from - limit, from + limit) }

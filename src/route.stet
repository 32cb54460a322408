// A route is the bridge's pose at each tick of a move, beginning with where it is. All of it is
// worked out and checked before the bridge starts.
import ./aircraft { Aircraft }
import ./clearance { is_clear, is_near_fuselage }
import ./pose { Degrees, Height, Pose }
import ./refusal { Refusal }

pub const tick = 100ms

// The furthest that the cab goes in one tick. clearance.stet has a margin of half a full step.
const full_step = 50
const slow_step = 10
const lift_step = 10

// At this reach, a swing of 0.01 degrees moves the cab by just under a millimeter.
const unit_radius = 5729

// The cab goes no further than `limit` over the ground, counting a swing by its arc.
pub spec fn is_within(from: Pose, to: Pose, limit: Int) -> Bool {
  arc = (to.swing.units - from.swing.units).abs() * max(from.reach, to.reach)
  arc + (to.reach - from.reach).abs() * 5729 <= limit * 5729
}

// In one tick, the cab goes at most 50 mm, or 10 mm near the fuselage, and rises or falls 10 mm.
pub spec fn is_paced(aircraft: Aircraft?, from: Pose, to: Pose) -> Bool {
  is_near = is_near_fuselage(aircraft, from) or is_near_fuselage(aircraft, to)
  is_within(from, to, if is_near { 10 } else { 50 }) and (to.height - from.height).abs() <= 10
}

pub spec fn is_safe(aircraft: Aircraft?, poses: [Pose]) -> Bool {
  every i in 1..poses.size {
    is_clear(aircraft, poses[i]) and is_paced(aircraft, poses[i - 1], poses[i])
  }
}

// The route that goes to each waypoint in turn.
pub fn through(aircraft: Aircraft?, start: Pose, waypoints: [Pose]) -> List<Pose> fails Refusal {
  claim if succeeds { result.first() == start and is_safe(aircraft, result) }
  claim if succeeds { result.last() == (waypoints.last() else start) }

  var poses: List<Pose> = [start], at = start
  for waypoint in waypoints {
    while at != waypoint {
      invariant poses.first() == start and poses.last() == at and is_safe(aircraft, poses)
      decreases remaining(at, waypoint)

      at = next_pose(aircraft, at, waypoint)
      if clearance.obstruction(aircraft, at) is some(part) { fail refusal.blocked_by(part) }
      poses.push(at)
    }
  }

  poses
}

fn next_pose(aircraft: Aircraft?, from: Pose, goal: Pose) -> Pose {
  claim is_paced(aircraft, from, result)
  claim if from != goal { remaining(result, goal) < remaining(from, goal) }

  fast = step_toward(from, goal, full_step)
  is_near = is_near_fuselage(aircraft, from) or is_near_fuselage(aircraft, fast)
  if is_near { step_toward(from, goal, slow_step) } else { fast }
}

// The reach changes before the swing does, and the height changes along with either.
fn step_toward(from: Pose, goal: Pose, limit: Int) -> Pose {
  require slow_step <= limit <= full_step
  claim is_within(from, result, limit) and (result.height - from.height).abs() <= lift_step

  // Every step gets nearer, so a route always ends.
  claim if from != goal { remaining(result, goal) < remaining(from, goal) }

  height = approach(from.height, goal.height, lift_step)
  if from.reach != goal.reach {
    return Pose { ..from, reach: approach(from.reach, goal.reach, limit), height }
  }

  swing = approach(from.swing.units, goal.swing.units, limit * unit_radius / from.reach)
  Pose { ..from, swing: Degrees.units(swing), height }
}

// One tick of following a sill. Only the height changes, so the ground plan is as clear as before.
pub fn lift_toward(from: Pose, height: Height) -> Pose {
  Pose { ..from, height: approach(from.height, height, lift_step) }
}

spec fn remaining(from: Pose, goal: Pose) -> Int {
  (goal.swing.units - from.swing.units).abs()
    + (goal.reach - from.reach).abs()
    + (goal.height - from.height).abs()
}

fn approach(from: Int, goal: Int, limit: Int) -> Int { goal.clamp(from - limit, from + limit) }

// How close the bridge may come to an aircraft. The bridge stands on legs, so these rules go by the
// ground plan alone, and it can't pass over a wing.
import ./aircraft { Aircraft }
import ./geometry { Point, Segment, origin }
import ./pose { Pose }

// The bridge is everything within this distance of the line from the pivot to the middle of the
// cab.
pub const bridge_radius = 1500.0

const clearance = 1500.0  // around a wing or an engine
const smallest_fuselage_gap = 20.0
const slow_zone = 2000.0  // around the fuselage

// Only the poses at each tick are checked. Half of the longest step covers the way between two.
const step_margin = 25.0

// Whole millimeters can put the tunnel's side exactly on a limit. Without this allowance, rounding
// would put it inside at some reaches and outside at others, and the bridge couldn't retract.
const rounding = 1e-6

pub type Part = engine | wing | fuselage

// The part of the aircraft that the bridge would be too close to.
pub fn obstruction(aircraft: Aircraft?, at: Pose) -> Part? {
  part_near(try aircraft, tunnel(at), bridge_radius)
}

pub fn is_clear(aircraft: Aircraft?, at: Pose) -> Bool {
  // **Limits.** Every wing and engine counts. The figures here are the rules', so that a slip in a
  // constant can't move them: 1500 of tunnel, and 1525 beyond it or 20 from the fuselage.
  claim if aircraft is some(present) {
    result
      == not (present.wings.any(wing => tunnel(at).distance_to_polygon(wing) < 3025.0 - 1e-6)
        or present.engines.any(engine => tunnel(at).distance_to_polygon(engine) < 3025.0 - 1e-6)
        or distance_to_skin(present, tunnel(at)) < 1520.0 - 1e-6)
  } else {
    result
  }

  obstruction(aircraft, at) is none
}

// Whether the bridge, fully retracted, can swing to any angle. If so, it can always get back to its
// parking place.
pub fn leaves_room_to_swing(aircraft: Aircraft) -> Bool {
  pivot = Segment { from: origin, to: origin }
  part_near(aircraft, pivot, F64(pose.shortest_reach) + bridge_radius) is none
}

pub fn is_near_fuselage(aircraft: Aircraft?, at: Pose) -> Bool {
  claim result == (aircraft is some(present) and fuselage_gap(present, at) <= 2000.0 + 1e-6)

  aircraft is some(present) and fuselage_gap(present, at) <= slow_zone + rounding
}

pub fn fuselage_gap(aircraft: Aircraft, at: Pose) -> F64 {
  distance_to_skin(aircraft, tunnel(at)) - bridge_radius
}

fn tunnel(at: Pose) -> Segment {
  Segment { from: origin, to: Point { x: F64(at.reach), y: 0.0 }.turned(pose.to_float(at.swing)) }
}

fn part_near(aircraft: Aircraft, line: Segment, radius: F64) -> Part? {
  keep_out = radius + clearance + step_margin - rounding
  if aircraft.engines.any(engine => line.distance_to_polygon(engine) < keep_out) { return :engine }
  if aircraft.wings.any(wing => line.distance_to_polygon(wing) < keep_out) { return :wing }
  if distance_to_skin(aircraft, line) < radius + smallest_fuselage_gap - rounding {
    return :fuselage
  }

  none
}

fn distance_to_skin(aircraft: Aircraft, line: Segment) -> F64 {
  line.distance_to_segment(aircraft.spine) - F64(aircraft.outline.width) / 2.0
}

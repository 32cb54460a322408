// Chooses the way to a door. It only proposes waypoints, and route.stet checks the route through
// them.
//
// A shorter tunnel covers only ground that a longer one does, so retracting is always safe. Any
// clear pose can therefore be reached by retracting far enough, swinging, and extending.
import ./aircraft { Aircraft }
import ./clearance { is_clear, is_near_fuselage }
import ./fleet { Door }
import ./pose { Degrees, Height, Pose, Reach, Swing, shortest_reach }
import ./route { can_drive }

const docked_gap = 50.0  // between the cab and the door
const retract_increment = 500

// The furthest that an approach may lift or lower the floor without backing away first.
const max_leveling = 100

// Where the bridge stands to serve a door.
pub data Berth { door: Door, swing: Swing, reach: Reach }

pub fn Berth.at_height(self, height: Height) -> Pose {
  Pose { swing: @swing, reach: @reach, height }
}

// Returns none if the door is beyond the bridge's travel.
pub fn berth(aircraft: Aircraft, door: Door) -> Berth? {
  out = F64(aircraft.outline.width) / 2.0 + docked_gap + clearance.bridge_radius
  cab = aircraft.stop.place(F64(door.aft), out)
  swing = Degrees.from_float(cab.bearing(), :half_even) else panic("a bearing is within 180")
  reach = cab.length().round().to_int() else panic("a stop's coordinates are bounded")
  Berth { door, swing: try Swing.of(swing), reach: try Reach.of(reach) }
}

// Nothing would be in the way of retracting fully, swinging and extending to the goal.
pub spec fn has_way(aircraft: Aircraft?, from: Pose, goal: Pose) -> Bool {
  every at: Pose {
    if at.reach == 12_000 or is_short_of(at, from) or is_short_of(at, goal) {
      is_clear(aircraft, at)
    }
  }
}

spec fn is_short_of(at: Pose, end: Pose) -> Bool { at.swing == end.swing and at.reach <= end.reach }

// A bridge that's lined up levels its floor where it stands, and then goes straight in.
pub fn waypoints_to_door(aircraft: Aircraft?, from: Pose, goal: Pose) -> List<Pose> {
  claim result.last() == goal
  claim if has_way(aircraft, from, goal) { route.can_drive_through(aircraft, from, result) }

  if not is_lined_up(from, goal) { return waypoints(aircraft, from, goal) }
  leveled = Pose { ..from, height: goal.height }
  prove if has_way(aircraft, from, goal) {
    can_drive(aircraft, from, leveled) and can_drive(aircraft, leveled, goal)
  } by {
    // Both legs stay short of the goal.
    route.open_way_can_be_driven(aircraft, from, leveled)
    route.open_way_can_be_driven(aircraft, leveled, goal)
  }

  [leveled, goal]
}

fn is_lined_up(from: Pose, goal: Pose) -> Bool {
  from.swing == goal.swing
    and from.reach <= goal.reach
    and (from.height - goal.height).abs() <= max_leveling
}

// The height is set during the swing, so the last leg comes straight in, level with the goal.
pub fn waypoints(aircraft: Aircraft?, from: Pose, goal: Pose) -> List<Pose> {
  claim result.last() == goal

  // **Planning.** If the long way round is clear, so is the way that's chosen.
  claim if has_way(aircraft, from, goal) { route.can_drive_through(aircraft, from, result) }

  reach = reach_for_swing(aircraft, from, goal)
  retracted = Pose { ..from, reach }
  swung = Pose { ..goal, reach }
  prove if has_way(aircraft, from, goal) {
    can_drive(aircraft, from, retracted)
      and can_drive(aircraft, retracted, swung)
      and can_drive(aircraft, swung, goal)
  } by {
    route.open_way_can_be_driven(aircraft, from, retracted)  // Retracting stays short of `from`.
    route.open_way_can_be_driven(aircraft, swung, goal)      // Extending stays short of the goal.
    if reach == shortest_reach {
      // A full retraction clears every swing, and any other reach has been tried on the level.
      route.open_way_can_be_driven(aircraft, retracted, swung)
    } else {
      route.heights_are_ignored(aircraft, retracted, swung, from.height)
    }
  }

  [retracted, swung, goal]
}

// Retracts no further than it has to for the swing to keep well away from the aircraft.
fn reach_for_swing(aircraft: Aircraft?, from: Pose, goal: Pose) -> Reach {
  claim result <= min(from.reach, goal.reach)
  claim if result > shortest_reach {
    spec retracted = Pose { ..from, reach: result }
    can_drive(aircraft, retracted, Pose { ..retracted, swing: goal.swing })
  }

  var reach: Int = min(from.reach, goal.reach)
  while reach > shortest_reach {
    if can_swing_freely(aircraft, Pose { ..from, reach }, goal.swing) { return reach }
    reach -= retract_increment
  }

  shortest_reach
}

fn can_swing_freely(aircraft: Aircraft?, from: Pose, swing: Swing) -> Bool {
  poses = route.through(aircraft, from, [Pose { ..from, swing }]) catch _ { return false }
  not poses.any(at => is_near_fuselage(aircraft, at))
}

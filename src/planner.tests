import ./clearance { fuselage_gap, is_clear }
import ./pose { parked }
import ./samples { Model }

test "a berth follows where the aircraft actually stopped" {
  // The cab's middle is 5000 aft of the nose, and 3525 out from the center line.
  on_the_mark = samples.aircraft("A320", 15_000, 18_525)
  door = on_the_mark.outline.doors[0]
  expect berth(on_the_mark, door) == Berth { door, swing: 36.87, reach: 25_000 }

  side_on = samples.aircraft("A320", 23_525, 5000, skew: -90)
  expect berth(side_on, door) == Berth { door, swing: 0, reach: 20_000 }

  expect berth(samples.aircraft("A320", 40_000, 18_000), door) is none
  expect berth(samples.aircraft("A320", -20_000, 18_000), door) is none
}

test "a door that's right on the pivot, or as far off as a stop can be, has no berth" {
  (x, y) = each((-5000, 3525), (200_000, 200_000), (-200_000, -200_000), (-200_000, 3525))
  aircraft = samples.aircraft("A320", x, y, skew: each(0, 180, -180))
  expect berth(aircraft, aircraft.outline.doors[0]) is none
}

test "with nothing in the way, the bridge retracts no further than its goal" {
  aircraft = samples.aircraft("A320", 15_000, 18_000)
  start = Pose { swing: 10, reach: 30_000, height: 4000 }
  goal = Pose { swing: 30, reach: 24_000, height: 3380 }
  expect waypoints(aircraft, start, goal).map(at => Int(at.reach)) == [24_000, 24_000, 24_000]
}

test "a bridge that's beyond an engine retracts to get around it" {
  // The second door of a long aircraft is further away than its engine's near corner.
  long = samples.aircraft("B789", 10_000, 22_000)
  outboard = Pose { swing: 5, reach: 34_000, height: 4000 }
  door = (berth(long, long.outline.doors[1]) else panic("it's in range")).at_height(4420)
  expect route.through(long, outboard, [door]) fails :engine_clearance
  plan = waypoints(long, outboard, door)
  expect 28_000 < plan[0].reach < 31_000
  expect route.through(long, outboard, plan).last() == door
}

const a320_door = Pose { swing: 35.9, reach: 24_689, height: 3380 }

test "a bridge that's lined up levels where it stands, however far short it is" {
  aircraft = samples.aircraft("A320", 15_000, 18_000)
  start = Pose { ..a320_door, reach: each(12_000, 24_589, 24_689), height: each(3280, 3380, 3480) }
  expect waypoints_to_door(aircraft, start, a320_door)
    == [Pose { ..start, height: 3380 }, a320_door]
}

test "a bridge that's only just out of line backs out of the slow zone" {
  aircraft = samples.aircraft("A320", 15_000, 18_000)
  for nudge in [pose.Nudge.swing(0.01), :swing(-0.01), :reach(1), :height(101), :height(-101)] {
    start = a320_door.nudged(nudge) else panic("it's in range")
    expect fuselage_gap(aircraft, waypoints_to_door(aircraft, start, a320_door)[0]) > 2000.0
  }
}

type X = Int where 0 <= it <= 30_000
type Y = Int where 10_000 <= it <= 35_000
type Turn = Degrees where -45 <= it <= 45

test "from any clear pose, the bridge can park, and can reach each door whose berth is clear" (
  model: Model,
  x: X,
  y: Y,
  skew: Turn,
  start: Pose,
) {
  aircraft = samples.aircraft(model.fleet_name, x, y, skew)
  if not clearance.leaves_room_to_swing(aircraft) or not is_clear(aircraft, start) { return }
  expect route.through(aircraft, start, waypoints(aircraft, start, parked)).last() == parked

  for door in aircraft.outline.doors {
    goal = (berth(aircraft, door) else continue).at_height(door.sill_full)
    if not is_clear(aircraft, goal) { continue }
    expect route.through(aircraft, start, waypoints_to_door(aircraft, start, goal)).last() == goal
    expect fuselage_gap(aircraft, goal) <= 55.0
  }
}

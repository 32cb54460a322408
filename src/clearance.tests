import ./aircraft { Stop }
import ./fleet
import ./pose { Reach, Swing }
import ./samples

fn pose_at(swing: Swing, reach: Reach) -> Pose { Pose { swing, reach, height: 4000 } }

test "the cab stops short of an engine, on either side of the aircraft" {
  // The engine's intake is straight ahead, 31,200 from the pivot.
  aircraft = samples.aircraft("A320", 20_000, each(6000, -6000))
  expect obstruction(aircraft, pose_at(0, 28_175)) is none
  expect obstruction(aircraft, pose_at(0, 28_176)) == :engine
}

test "the side of the tunnel counts, even if the cab is well past the wing" {
  // The wing's tip is at x = 30,700, and 17,900 nearer to the tunnel than the nose is.
  expect obstruction(samples.aircraft("A320", 10_000, 20_925), pose_at(0, 45_000)) is none
  expect obstruction(samples.aircraft("A320", 10_000, 20_924), pose_at(0, 45_000)) == :wing
}

test "the cab may almost touch the fuselage" {
  // Turned a quarter, the aircraft is side on, and its skin is 18,025 from the pivot.
  aircraft = samples.aircraft("A320", 20_000, 4000, skew: -90)
  expect fuselage_gap(aircraft, pose_at(0, 16_000)).round() == 525.0
  expect obstruction(aircraft, pose_at(0, 16_504)) is none
  expect obstruction(aircraft, pose_at(0, 16_506)) == :fuselage
}

test "an empty gate is clear everywhere" (at: Pose) { expect is_clear(none, at) }

test "a nose inside the circle of the retracted bridge leaves no room to swing" {
  expect leaves_room_to_swing(samples.aircraft("A320", 13_521, 0))
  expect not leaves_room_to_swing(samples.aircraft("A320", 13_519, 0))
}

test "a tunnel that runs along the fuselage exactly at a limit is judged alike at every reach" {
  far_wing: fleet.Polygon = [(60_000, 0), (62_000, 5000), (64_000, 0)]
  long = fleet.Outline { ..samples.outline("A320"), length: 80_000, wing: far_wing, engines: [] }

  // At 30 degrees, the center line is half of x from the tunnel's, so the gaps are 20 and 2000.
  touching = Aircraft(long, Stop { x: 6990, y: 0, skew: -30 })
  near = Aircraft(long, Stop { x: 10_950, y: 0, skew: -30 })
  poses = List.filled_by(300, i => pose_at(-30, 15_000 + 100 * i))
  expect poses.count(at => is_clear(touching, at)) == 300
  expect poses.count(at => is_near_fuselage(near, at)) == 300
}

import ./pose { Reach, Swing }
import ./samples

fn pose_at(swing: Swing, reach: Reach) -> Pose { Pose { swing, reach, height: 4000 } }

test "the cab stops short of an engine, on either side of the aircraft" {
  // The engine's intake is straight ahead, 31,200 from the pivot.
  aircraft = samples.aircraft("A320", 20_000, each(6000, -6000))
  expect obstruction(aircraft, pose_at(0, 28_175)) is none
  expect obstruction(aircraft, pose_at(0, 28_176)) == :engine
}

test "the side of the tunnel counts, even if the cab is well past the wing" {
  // The wing's tip is at x = 30,700, and 17,900 nearer to the tunnel than the nose is.
  expect obstruction(samples.aircraft("A320", 10_000, 20_925), pose_at(0, 45_000)) is none
  expect obstruction(samples.aircraft("A320", 10_000, 20_924), pose_at(0, 45_000)) == :wing
}

test "the cab may almost touch the fuselage" {
  // Turned a quarter, the aircraft is side on, and its skin is 18,025 from the pivot.
  aircraft = samples.aircraft("A320", 20_000, 4000, skew: -90)
  expect fuselage_gap(aircraft, pose_at(0, 16_000)).round() == 525.0
  expect obstruction(aircraft, pose_at(0, 16_504)) is none
  expect obstruction(aircraft, pose_at(0, 16_506)) == :fuselage
}

test "an empty gate is clear everywhere" (at: Pose) { expect is_clear(none, at) }

test "a nose inside the circle of the retracted bridge leaves no room to swing" {
  expect leaves_room_to_swing(samples.aircraft("A320", 13_521, 0))
  expect not leaves_room_to_swing(samples.aircraft("A320", 13_519, 0))
}

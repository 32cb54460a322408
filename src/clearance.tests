import random
import ./aircraft { Stop }
import ./fleet
import ./plain { Gaps, Plan, precision }
import ./pose { Swing }
import ./samples { pose_at }

test "the cab stops short of an engine, on either side of the aircraft" {
  // The engine's intake is straight ahead, 31,200 from the pivot.
  aircraft = samples.aircraft("A320", 20_000, each(6000, -6000))
  expect obstruction(aircraft, pose_at(0, 28_175)) is none
  expect obstruction(aircraft, pose_at(0, 28_176)) == :engine
}

test "the side of the tunnel counts, even if the cab is well past the wing" {
  // The wing's tip is at x = 30,700, and 17,900 nearer to the tunnel than the nose is.
  expect obstruction(samples.aircraft("A320", 10_000, 20_925), pose_at(0, 45_000)) is none
  expect obstruction(samples.aircraft("A320", 10_000, 20_924), pose_at(0, 45_000)) == :wing
}

test "the cab may almost touch the fuselage" {
  // Turned a quarter, the aircraft is side on, and its skin is 18,025 from the pivot.
  aircraft = samples.aircraft("A320", 20_000, 4000, skew: -90)
  expect fuselage_gap(aircraft, pose_at(0, 16_000)).round() == 525.0
  expect obstruction(aircraft, pose_at(0, 16_504)) is none
  expect obstruction(aircraft, pose_at(0, 16_506)) == :fuselage
}

test "an empty gate is clear everywhere" (at: Pose) { expect is_clear(none, at) }

test "a nose inside the circle of the retracted bridge leaves no room to swing" {
  expect leaves_room_to_swing(samples.aircraft("A320", 13_521, 0))
  expect not leaves_room_to_swing(samples.aircraft("A320", 13_519, 0))
}

test "a tunnel that runs along the fuselage exactly at a limit is judged alike at every reach" {
  far_wing: fleet.Polygon = [(60_000, 0), (62_000, 5000), (64_000, 0)]
  long = fleet.Outline { ..samples.outline("A320"), length: 80_000, wing: far_wing, engines: [] }

  // At 30 degrees, the center line is half of x from the tunnel's, so the gaps are 20 and 2000.
  touching = Aircraft(long, Stop { x: 6990, y: 0, skew: -30 })
  near = Aircraft(long, Stop { x: 10_950, y: 0, skew: -30 })
  poses = List.filled_by(300, i => pose_at(-30, 15_000 + 100 * i))
  expect poses.count(at => is_clear(touching, at)) == 300
  expect poses.count(at => is_near_fuselage(near, at)) == 300
}

// ## Against the plain model

// The rules as NOTES.md gives them, with each limit moved out by `slack`.
fn part_too_close(gaps: Gaps, slack: F64) -> Part? {
  if gaps.engine < 1525.0 + slack { return :engine }
  if gaps.wing < 1525.0 + slack { return :wing }
  if gaps.fuselage < 20.0 + slack { :fuselage } else { none }
}

fn check_pose(aircraft: Aircraft, at: Pose) {
  gaps = plain.plan(aircraft.outline, aircraft.stop, at).gaps()
  found = obstruction(aircraft, at)
  expect found == part_too_close(gaps, -precision) or found == part_too_close(gaps, precision)
  expect (fuselage_gap(aircraft, at) - gaps.fuselage).abs() <= precision
  if (gaps.fuselage - 2000.0).abs() > precision {
    expect is_near_fuselage(aircraft, at) == (gaps.fuselage < 2000.0)
  }
}

// Checks the two poses, a millimeter apart, where `test` first becomes true as the bridge extends.
fn check_limit(aircraft: Aircraft, swing: Swing, test: fn(Pose) -> Bool) {
  var short = 12_000, long = 45_000
  while long - short > 1 {
    middle = (short + long) / 2
    if test(pose_at(swing, middle)) { long = middle } else { short = middle }
  }

  check_pose(aircraft, pose_at(swing, short))
  check_pose(aircraft, pose_at(swing, long))
}

test "around any aircraft, the clearances and the slow zone end where the model says" (seed: u32) {
  set_time_limit(120s)
  var rng = random.new(seed), parts_met = Set<Part>()
  while parts_met.size < Part.all.size {
    aircraft = samples.random_aircraft(edit rng)
    at = samples.random_pose(edit rng)
    check_pose(aircraft, at)
    check_limit(aircraft, at.swing, each => not is_clear(aircraft, each))
    check_limit(aircraft, at.swing, each => is_near_fuselage(aircraft, each))
    if obstruction(aircraft, at) is some(part) { parts_met.add(part) }
  }
}

test "an aircraft leaves room to swing exactly when the model says" (seed: u32) {
  set_time_limit(120s)
  var rng = random.new(seed), answers = Set<Bool>()
  while answers.size < 2 {
    aircraft = samples.random_aircraft(edit rng)
    gaps = Plan { outline: aircraft.outline, stop: aircraft.stop, swing: 0.0, reach: 0.0 }.gaps()
    if leaves_room_to_swing(aircraft) {
      expect part_too_close(gaps, 12_000.0 - precision) is none
    } else {
      expect part_too_close(gaps, 12_000.0 + precision) is not none
    }

    answers.add(leaves_room_to_swing(aircraft))
  }
}

import ./pose { parked }
import ./samples { pose_at }

test "at an empty gate, the cab goes at full speed" {
  expect through(none, parked, [pose_at(0, 12_120)]).map(at => Int(at.reach))
    == [12_000, 12_050, 12_100, 12_120]

  // At 12 m, 0.23 degrees is 48 mm.
  expect through(none, parked, [pose_at(-0.5, 12_000)]).map(at => at.swing.units)
    == [0, -23, -46, -50]
}

test "the cab slows down for the last two meters" {
  // The skin is 18,025 from the pivot, so the gap is 2000 at a reach of 14,525.
  aircraft = samples.aircraft("A320", 20_000, 4000, skew: -90)
  expect through(aircraft, pose_at(0, 14_400), [pose_at(0, 14_550)]).map(at => Int(at.reach))
    == [14_400, 14_450, 14_500, 14_510, 14_520, 14_530, 14_540, 14_550]
}

test "a route that passes through an engine is refused, though both of its ends are clear" {
  // Nose on to the pivot, the fuselage is at 0 degrees, and an engine at about 12.
  aircraft = samples.aircraft("A320", 16_000, 0)
  start = pose_at(40, 26_000)
  expect is_clear(aircraft, start) and is_clear(aircraft, pose_at(-40, 26_000))
  expect through(aircraft, start, [pose_at(-40, 26_000)]) fails :engine_clearance
}

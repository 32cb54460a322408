// Where the bridge is. It turns about a fixed pivot at the terminal, and its tunnel ends in a round
// cab. Every length in this program is in millimeters.

pub type Degrees = Decimal(2)
pub type Percent = Decimal(2)

// The tunnel's angle. At 0 it points straight out from the terminal, and it grows to the left.
pub type Swing = Degrees where -90 <= it <= 90

// The distance from the pivot to the middle of the cab.
pub type Reach = Int where 12_000 <= it <= 45_000

// The height of the cab's floor above the ground.
pub type Height = Int where 2000 <= it <= 6000

pub data Pose { swing: Swing, reach: Reach, height: Height }

pub const shortest_reach = 12_000
pub const pivot_height = 4000
pub const parked = Pose { swing: 0, reach: shortest_reach, height: pivot_height }

pub type Nudge = swing(Degrees) | reach(Int) | height(Int)

// Returns none if that's beyond the bridge's travel.
pub fn Pose.nudged(self, nudge: Nudge) -> Pose? {
  // One axis changes by just that much, unless that would take it out of its range.
  spec swing = @swing.units + if nudge is :swing(amount) { amount.units } else { 0 }
  spec reach = @reach + if nudge is :reach(amount) { amount } else { 0 }
  spec height = @height + if nudge is :height(amount) { amount } else { 0 }
  claim if swing.abs() <= 9000 and 12_000 <= reach <= 45_000 and 2000 <= height <= 6000 {
    result is some(to) and to.swing.units == swing and to.reach == reach and to.height == height
  } else {
    result is none
  }

  match nudge {
    :swing(amount) => Pose { ..self, swing: try Swing.of(try amount.checked_add(@swing)) }
    :reach(amount) => Pose { ..self, reach: try Reach.of(try amount.checked_add(@reach)) }
    :height(amount) => Pose { ..self, height: try Height.of(try amount.checked_add(@height)) }
  }
}

pub fn to_float(angle: Degrees) -> F64 { F64(angle.units) / 100.0 }

// The floor's slope as a percentage, which is positive if it rises toward the cab.
pub fn Pose.slope_percent(self) -> Percent {
  Percent.from_ratio(100 * (@height - pivot_height), @reach, :half_even)
    else panic("the reach is positive")
}

// The floor may rise or fall by 1 in 12.
pub fn Pose.has_acceptable_slope(self) -> Bool { (@height - pivot_height).abs() * 12 <= @reach }

expect Pose { ..parked, height: each(3000, 5000) }.has_acceptable_slope()
expect not Pose { ..parked, height: each(2999, 5001) }.has_acceptable_slope()
expect parked.slope_percent() == 0.0
expect Pose { swing: 0, reach: 20_000, height: 3000 }.slope_percent() == -5.0
expect "{Pose { swing: 0, reach: 45_000, height: 3999 }.slope_percent()}" == "0.00"

// A slow, plain model of the ground plan, which uses none of the program's geometry or constants.
// It turns everything so that the tunnel lies along an axis, and searches each edge for its
// nearest point.
import math { pi, tau }
import ./aircraft { Stop }
import ./fleet { Outline, Polygon }
import ./pose { Pose }

// The model's distances are right to within this.
pub const precision = 0.01

// From the bridge's side to the nearest part of each kind.
pub data Gaps { engine: F64, wing: F64, fuselage: F64 }

// A point's distances along the tunnel from the pivot, and to the tunnel's left.
type Spot = (F64, F64)

// The tunnel is given in floats, so it can be between two poses.
pub data Plan { outline: Outline, stop: Stop, swing: F64, reach: F64 }

pub fn plan(outline: Outline, stop: Stop, at: Pose) -> Plan {
  Plan { outline, stop, swing: F64(at.swing.units) / 100.0, reach: F64(at.reach) }
}

pub fn Plan.gaps(self) -> Gaps {
  Gaps {
    engine: @distance_to_pairs(@outline.engines) - 1500.0,
    wing: @distance_to_pairs([@outline.wing]) - 1500.0,
    fuselage: @fuselage_gap(),
  }
}

pub fn Plan.fuselage_gap(self) -> F64 {
  radius = F64(@outline.width) / 2.0
  @distance_to_edge(@spot(radius, 0.0), @spot(F64(@outline.length) - radius, 0.0)) - radius - 1500.0
}

// Where a point of the aircraft is. The pilots face the nose, so their left is clockwise of aft.
pub fn Plan.spot(self, aft: F64, left: F64) -> (F64, F64) {
  swing = @swing.to_radians()
  to_nose = F64(@stop.x).hypot(F64(@stop.y))
  nose_bearing = F64(@stop.y).atan2(F64(@stop.x)) - swing
  from_nose = aft.hypot(left)
  bearing = (F64(@stop.skew.units) / 100.0).to_radians() - left.atan2(aft) - swing
  (
    to_nose * nose_bearing.cos() + from_nose * bearing.cos(),
    to_nose * nose_bearing.sin() + from_nose * bearing.sin(),
  )
}

fn Plan.distance_to_pairs(self, polygons: [Polygon]) -> F64 {
  var nearest = F64.infinity()
  for polygon in polygons {
    for side in [1.0, -1.0] {
      corners = polygon.map(((aft, out)) => @spot(F64(aft), side * F64(out)))
      if surrounds_pivot(corners) { return 0.0 }
      for index, corner in corners {
        nearest = min(nearest, @distance_to_edge(corner, corners[(index + 1) % corners.size]))
      }
    }
  }

  nearest
}

// Seen from inside, a polygon's edges add up to a whole turn.
fn surrounds_pivot(corners: [Spot]) -> Bool {
  var total = 0.0
  for index, from in corners {
    to = corners[(index + 1) % corners.size]
    turn = to.1.atan2(to.0) - from.1.atan2(from.0)
    total += turn - tau * (turn / tau).round()
  }

  total.abs() > pi
}

// Along an edge the distance falls and then rises, so each round can drop the worse third.
fn Plan.distance_to_edge(self, from: Spot, to: Spot) -> F64 {
  var low = from, high = to
  while (high.0 - low.0).abs() + (high.1 - low.1).abs() > precision / 2.0 {
    first = ((2.0 * low.0 + high.0) / 3.0, (2.0 * low.1 + high.1) / 3.0)
    second = ((low.0 + 2.0 * high.0) / 3.0, (low.1 + 2.0 * high.1) / 3.0)
    if @distance_to(first) < @distance_to(second) { high = second } else { low = first }
  }

  @distance_to(low)
}

fn Plan.distance_to(self, spot: Spot) -> F64 {
  beyond = spot.0 - spot.0.clamp(0.0, @reach)
  (beyond * beyond + spot.1 * spot.1).sqrt()
}

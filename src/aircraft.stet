// An outline, placed where the aircraft actually stopped.
//
// The origin is the bridge's pivot. The x axis points straight out from the terminal, and the y
// axis to the left of that. An aircraft parks nose in, so its doors face the bridge if its y is
// positive.
import ./fleet { Outline, Polygon }
import ./geometry { Point, Segment }
import ./pose { Degrees }

pub type Coordinate = Int where -200_000 <= it <= 200_000
pub type Skew = Degrees where -180 <= it <= 180

// Where the tip of the nose is, and how far the tail is turned counterclockwise from the x axis.
pub data Stop { x: Coordinate, y: Coordinate, skew: Skew }

pub type Aircraft {
  pub readonly outline: Outline,
  pub readonly stop: Stop,
  pub readonly wings: List<List<Point>>,
  pub readonly engines: List<List<Point>>,
  // The fuselage is everything within half its width of this.
  pub readonly spine: Segment,
}
  // The shapes that the bridge avoids are all of this outline's, on both sides, at this stop.
  claim identical(@wings, @stop.place_pair(@outline.wing))
  claim identical(@engines, @outline.engines.flat_map(engine => @stop.place_pair(engine)))

pub fn Aircraft.new(outline: Outline, stop: Stop) -> Aircraft {
  claim result.outline == outline and result.stop == stop

  radius = F64(outline.width) / 2.0
  Aircraft {
    outline,
    stop,
    wings: stop.place_pair(outline.wing),
    engines: outline.engines.flat_map(engine => stop.place_pair(engine)),
    spine: Segment {
      from: stop.place(radius, 0.0),
      to: stop.place(F64(outline.length) - radius, 0.0),
    },
  }
}

// The point that's `aft` of the nose, and `left` of the center line as the pilots sit.
pub fn Stop.place(self, aft: F64, left: F64) -> Point {
  Point { x: F64(@x), y: F64(@y) } + Point { x: aft, y: -left }.turned(pose.to_float(@skew))
}

fn Stop.place_pair(self, polygon: Polygon) -> List<List<Point>> {
  [1.0, -1.0].map(side => polygon.map(((aft, out)) => @place(F64(aft), side * F64(out))))
}

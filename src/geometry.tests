// On a small grid, generated segments often touch, overlap, run parallel or have no length.
type Coordinate = Int where -6 <= it <= 6
type Spot = (Coordinate, Coordinate)

fn at(x: Int, y: Int) -> Point { Point { x: F64(x), y: F64(y) } }

fn between(from: (Int, Int), to: (Int, Int)) -> Segment {
  Segment { from: at(from.0, from.1), to: at(to.0, to.1) }
}

fn samples(segment: Segment) -> List<Point> {
  List.filled_by(101, i => segment.from + (segment.to - segment.from) * (F64(i) / 100.0))
}

test "a quarter turn takes the x axis to the y axis" {
  turned = at(2, 0).turned(90.0)
  expect (turned - at(0, 2)).length() < 1e-9
  expect (turned.bearing() - 90.0).abs() < 1e-9
}

test "the distance between segments is that of their closest points" (
  a: Spot,
  b: Spot,
  c: Spot,
  d: Spot,
) {
  first = between((a.0, a.1), (b.0, b.1))
  second = between((c.0, c.1), (d.0, d.1))
  others = samples(second)
  var sampled = F64.infinity()
  for point in samples(first) {
    for other in others {
      sampled = min(sampled, (point.x - other.x).hypot(point.y - other.y))
    }
  }

  // Neighboring samples are at most 0.17 apart.
  expect sampled - 0.17 <= first.distance_to_segment(second) <= sampled + 1e-9
}

test "a polygon is an area, which may have a notch and run either way round" {
  notched = [at(0, 0), at(10, 0), at(10, 10), at(7, 10), at(7, 4), at(3, 4), at(3, 10), at(0, 10)]
  corners = if each(true, false) { notched.reversed() } else { notched.map(corner => corner) }

  expect between((1, 1), (2, 2)).distance_to_polygon(corners) == 0.0      // wholly inside
  expect between((1, 4), (2, 4)).distance_to_polygon(corners) == 0.0      // level with two corners
  expect between((-5, 2), (15, 2)).distance_to_polygon(corners) == 0.0    // right through
  expect between((5, 7), (5, 20)).distance_to_polygon(corners) == 2.0     // in the notch
  expect between((-3, 4), (-3, 6)).distance_to_polygon(corners) == 3.0    // by the closing edge
  expect between((13, 14), (20, 20)).distance_to_polygon(corners) == 5.0  // off a corner
}

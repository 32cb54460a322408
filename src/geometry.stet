// Distances on the ground plan.

pub data Point { x: F64, y: F64 }
pub Point is vector

pub data Segment { from: Point, to: Point }

pub const origin = Point { x: 0.0, y: 0.0 }

pub fn Point.length(self) -> F64 { @dot(self).sqrt() }

// Turns the point counterclockwise about the origin.
pub fn Point.turned(self, degrees: F64) -> Point {
  sine = degrees.to_radians().sin()
  cosine = degrees.to_radians().cos()
  Point { x: @x * cosine - @y * sine, y: @x * sine + @y * cosine }
}

// The angle from the x axis, in degrees.
pub fn Point.bearing(self) -> F64 { @y.atan2(@x).to_degrees() }

fn Point.dot(self, other: Point) -> F64 { @x * other.x + @y * other.y }

pub fn Segment.distance_to_point(self, point: Point) -> F64 {
  along = @to - @from
  squared = along.dot(along)
  share = if squared > 0.0 { ((point - @from).dot(along) / squared).clamp(0.0, 1.0) } else { 0.0 }
  (@from + along * share - point).length()
}

pub fn Segment.distance_to_segment(self, other: Segment) -> F64 {
  if @crosses(other) { return 0.0 }

  // Segments that don't cross are closest at an end of one of them.
  min(
    min(@distance_to_point(other.from), @distance_to_point(other.to)),
    min(other.distance_to_point(@from), other.distance_to_point(@to)),
  )
}

// The distance to the area inside a polygon, so it's 0 if the segment lies within it.
pub fn Segment.distance_to_polygon(self, corners: [Point]) -> F64 {
  if encloses(corners, @from) { return 0.0 }
  var nearest = F64.infinity()
  for index in 0..corners.size {
    nearest = min(nearest, @distance_to_segment(edge(corners, index)))
  }

  nearest
}

pub fn are_in_line(corners: [Point]) -> Bool {
  edges(corners).all(side => corners.all(corner => side.side_of(corner) == 0.0))
}

// Whether a polygon's boundary crosses or touches itself: two edges cross, or a corner is on more
// than its own two. A corner that's repeated at once makes no edge.
pub fn meets_itself(corners: [Point]) -> Bool {
  sides = edges(corners).filter(side => side.from != side.to)
  sides.any(first => sides.any(second => first.crosses(second)))
    or corners.any(corner => sides.count(side => side.has(corner)) > 2)
}

fn Segment.has(self, point: Point) -> Bool {
  @side_of(point) == 0.0 and (point - @from).dot(point - @to) <= 0.0
}

// Segments that only touch don't count.
fn Segment.crosses(self, other: Segment) -> Bool {
  @separates_ends_of(other) and other.separates_ends_of(self)
}

// Positive if the point is to the left of the segment's line, and negative if it's to the right.
fn Segment.side_of(self, point: Point) -> F64 {
  (@to.x - @from.x) * (point.y - @from.y) - (@to.y - @from.y) * (point.x - @from.x)
}

fn Segment.separates_ends_of(self, other: Segment) -> Bool {
  @side_of(other.from) * @side_of(other.to) < 0.0
}

fn edges(corners: [Point]) -> List<Segment> {
  List.filled_by(corners.size, index => edge(corners, index))
}

fn edge(corners: [Point], index: Size) -> Segment {
  require index < corners.size

  Segment { from: corners[index], to: corners[(index + 1) % corners.size] }
}

// A point is inside if a ray from it crosses an odd number of edges.
fn encloses(corners: [Point], point: Point) -> Bool {
  var is_inside = false
  for index in 0..corners.size {
    side = edge(corners, index)
    spans_point = (side.from.y > point.y) != (side.to.y > point.y)
    is_ahead = (side.side_of(point) > 0.0) == (side.to.y > side.from.y)
    if spans_point and is_ahead { is_inside = not is_inside }
  }

  is_inside
}

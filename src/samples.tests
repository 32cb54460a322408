// Values that several modules' tests share.
import json
import math { tau }
import random { Rng }
import ./aircraft { Aircraft, Coordinate, Skew, Stop }
import ./fleet { Door, Fleet, Length, Outline, Polygon }
import ./pose { Degrees, Pose, Reach, Swing }

pub const fleet_file: [u8] = embed "../fleet.json"

// The corners of two of its shapes, as they're written there.
pub const a320_wing = "[12000, 0], [20700, 17900], [22200, 17900], [19000, 6300], [19000, 0]"
pub const a320_engine = "[11200, 4550], [11200, 6950], [15600, 6950], [15600, 4550]"

// The aircraft in that file, for a test to choose among.
pub table Model | fleet_name: Str {
  a320          | "A320"
  b789          | "B789"
  e175          | "E175"
}

pub fn outline(name: Str) -> Outline {
  outlines = json.decode_strict<Fleet>(fleet_file) catch e { panic("fleet.json: {e}") }
  outlines.first_where(outline => outline.name == name) else panic("fleet.json has no {name}")
}

pub fn aircraft(name: Str, x: Coordinate, y: Coordinate, skew: Skew = 0) -> Aircraft {
  Aircraft(outline(name), Stop { x, y, skew })
}

pub fn pose_at(swing: Swing, reach: Reach) -> Pose { Pose { swing, reach, height: 4000 } }

pub fn random_pose(edit rng: Rng) -> Pose {
  Pose {
    swing: Degrees.units(rng.between(-9000, 9000)),
    reach: rng.between(12_000, 45_000),
    height: rng.between(2000, 6000),
  }
}

// An aircraft of any shape, facing any way, with its first door in or near the bridge's range.
pub fn random_aircraft(edit rng: Rng, most_corners: Int = 32) -> Aircraft {
  outline = random_outline(edit rng, most_corners)
  distance = F64(rng.between(10_000, 50_000))
  bearing = F64(rng.between(-100, 100)).to_radians()
  skew = Degrees.units(rng.between(-18_000, 18_000))
  heading = (F64(skew.units) / 100.0).to_radians()
  aft = F64(outline.doors[0].aft)
  x = whole(distance * bearing.cos() - aft * heading.cos())
  y = whole(distance * bearing.sin() - aft * heading.sin())
  Aircraft(outline, Stop { x, y, skew })
}

fn random_outline(edit rng: Rng, most_corners: Int) -> Outline {
  length = rng.between(10_000, 80_000)
  width = rng.between(1000, 8000)
  doors = List.filled_by(rng.between(1, 4), i => Door {
    name: "L{i}",
    aft: rng.between(width.ceil_div(2), length - width.ceil_div(2)),
    sill_full: rng.between(2000, 6000),
    sill_empty: rng.between(2000, 6000),
  })

  wing = random_polygon(edit rng, length, 10_000, most_corners)
  engines =
    List.filled_by(rng.between(0, 8), _ => random_polygon(edit rng, length, 2500, most_corners))
  Outline { name: "ANY", length, width, doors, wing, engines }
}

// The corners go round a middle, either way, at uneven distances, so it's often notched.
fn random_polygon(edit rng: Rng, length: Int, radius: Int, most_corners: Int) -> Polygon {
  aft = radius + rng.below(length)
  out = radius + rng.below(12_000)
  count = rng.between(3, most_corners)
  turn = if rng.chance(0.5) { tau } else { -tau }
  var corners = List<(Length, Length)>()
  for i in 0..count {
    angle = turn * (F64(i) + rng.float()) / F64(count)
    distance = F64(rng.between(radius / 4, radius))
    corners.push((aft + whole(distance * angle.cos()), out + whole(distance * angle.sin())))
  }

  // Once in a while, rounding puts two corners out of order.
  Polygon.of(corners) else random_polygon(edit rng, length, radius, most_corners)
}

fn whole(length: F64) -> Int {
  length.round().to_int() else panic("every length here is finite")
}

import math { tau }
import random
import ./samples

// Returns why the sample fleet is rejected after an edit.
fn complaint(old_text: Str, new_text: Str) -> Text {
  _ = json.decode_strict<Fleet>(samples.fleet_file.replace(old_text, new_text)) catch e {
    return "{e}"
  }

  "accepted"
}

test "the sill rises evenly as the cabin empties" {
  door = samples.outline("B789").doors[0]
  expect [door.sill(100), door.sill(75), door.sill(0)] == [4240, 4380, 4800]
}

test "a mistake in the fleet file is rejected" {
  expect complaint("A320", "A-320") == "accepted"
  expect complaint("A320", "A 320").contains("letters, digits or dashes")
  expect complaint("A320", "B789").contains("a name of its own")
  expect complaint("L2", "L1").contains("two doors with the same name")
  expect complaint(`"aft": 5000`, `"aft": 1900`).contains("straight part")
  expect complaint(`"aft": 29500`, `"aft": 36000`).contains("straight part")
  expect complaint("3380", "1700").contains("sill_full")
  expect complaint("[11200, 4550], [11200, 6950], ", "").contains("3 to 32 corners")
  expect complaint("engines", "engine").contains("engine")
}

test "an engine whose corners are out of order is rejected" {
  expect complaint("[28000, 11700], [28000, 8100]", "[28000, 8100], [28000, 11700]")
    .contains("edges that cross")
}

test "a shape may have a notch, a corner along an edge, or its first corner again at the end" {
  added = each("[13000, 6500]", "[13000, 4550]", "[11200, 4550]")
  expect complaint("[15600, 4550]", "[15600, 4550], {added}") == "accepted"
}

type CornerCount = Int where 3 <= it <= 32

// Any other order would leave part of the shape outside its outline, and so unprotected.
test "a round shape is accepted exactly when its corners go round it in order" (
  count: CornerCount,
  seed: u32,
) {
  var rng = random.new(seed), order = List.filled_by(count, i => i)
  if rng.chance(0.5) { order.reverse() }
  for _ in 0..rng.below(3) { order.swap(rng.below(count), rng.below(count)) }
  steps = List.filled_by(count, i => (order[(i + 1) % count] - order[i]).floor_mod(count))
  goes_round = steps.all(step => step == 1 or step == count - 1)

  radius = F64(rng.between(500, 50_000))
  start = rng.float()
  corners = order.map(i => {
    angle = tau * (start + F64(i) / F64(count))
    "[{(radius + radius * angle.cos()).round()}, {(radius + radius * angle.sin()).round()}]"
  })

  for shape in [samples.a320_wing, samples.a320_engine] {
    expect (complaint(shape, corners.join(", ")) == "accepted") == goes_round
  }
}

// Any wider, and the A320's first door would be on its nose.
type AnyWidth = Int where -10_000 <= it <= 10_000

test "a fuselage is accepted exactly when it's at least 1000 wide" (width: AnyWidth) {
  expect (complaint("3950", "{width}") == "accepted") == (width >= 1000)
}

// On a grid of three by three, corners often repeat, line up or lie on other edges.
fn small_shape(edit rng: random.Rng) -> List<(Int, Int)> {
  List.filled_by(rng.between(3, 7), _ => (rng.between(0, 2), rng.between(0, 2)))
}

// Whether the shape is accepted once it's stretched to any size and slant, which shouldn't matter.
fn is_accepted_stretched(shape: [(Int, Int)], edit rng: random.Rng) -> Bool {
  (long, wide, slant) = (rng.between(1, 25_000), rng.between(1, 50_000), rng.between(0, 25_000))
  var corners = List<(Length, Length)>()
  for (aft, out) in shape { corners.push((aft * long + out * slant, out * wide)) }
  Polygon.of(corners) is not none
}

// Walks the boundary of a small shape, in steps so short that any two edges that meet do so on a
// step. On this grid they meet at a half, third, quarter, fifth, sixth or eighth of their length.
fn goes_round_without_meeting_itself(shape: [(Int, Int)]) -> Bool {
  var visited = Set<(Int, Int)>()
  for index, from in shape {
    to = shape[(index + 1) % shape.size]
    if to == from { continue }
    for step in 0..120 {
      spot = (120 * from.0 + step * (to.0 - from.0), 120 * from.1 + step * (to.1 - from.1))
      if not visited.add(spot) { return false }
    }
  }

  not visited.is_empty()
}

// A shape with no area fails this too, since its walk goes nowhere or comes back the way it went.
test "a shape is accepted exactly when a walk round it passes no point twice" (seed: u32) {
  var rng = random.new(seed)
  for _ in 0..100 {
    shape = small_shape(edit rng)
    expect is_accepted_stretched(shape, edit rng) == goes_round_without_meeting_itself(shape)
  }
}

test "an outline may be as large as its limits, and no larger" {
  (extra, is_accepted) = each((0, true), (1, false))

  // These bring the A320 to 16 doors, 8 engines, 32 corners and 100 m.
  doors = List.filled_by(
    14 + extra,
    i => `{ "name": "D` + "{i}" + `", "aft": 5000, "sill_full": 3000, "sill_empty": 3000 }, `,
  )
  engines = "[[0, 0], [0, 1], [1, 0]], ".repeat(7 + extra)
  corners = "[20000, 17000], ".repeat(27 + extra)
  for (before, added) in [
    (`{ "name": "L4"`, doors.join("")),
    ("[[11200, 4550]", engines),
    ("[20700, 17900]", corners),
  ] {
    expect (complaint(before, added + before) == "accepted") == is_accepted
  }

  expect (complaint("37600", "{100_000 + extra}") == "accepted") == is_accepted
}

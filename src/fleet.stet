// The outlines of the aircraft that use this gate, as the fleet file gives them.
import json { Json }
import ./geometry { Point }
import ./pose { Height }

// A name has to pass as one word of the protocol.
pub type Name = Text
  where 1 <= it.size <= 32
      and it.bytes.all(byte => byte.is_letter() or byte.is_digit() or byte == '-'),
    "must be 1 to 32 letters, digits or dashes"

pub type Length = Int where 0 <= it <= 100_000
pub type Width = Length where it >= 1000, "must be at least 1000"

// Each corner is a distance aft of the nose, and a distance out from the center line.
pub type Polygon = List<(Length, Length)>
  where 3 <= it.size <= 32, "must have 3 to 32 corners",
    not geometry.are_in_line(to_points(it)), "has no area",
    not geometry.meets_itself(to_points(it)), "has edges that cross or touch"

// These are whole numbers, and small enough that rounding can't change the checks on a shape.
fn to_points(corners: [(Length, Length)]) -> List<Point> {
  corners.map(((aft, out)) => Point { x: F64(aft), y: F64(out) })
}

// A door on the left side. Its sill's height depends on how full the cabin is.
pub data Door { name: Name, aft: Length, sill_full: Height, sill_empty: Height }

// The fuselage is a tube with round ends. The wing and the engines are those of one side, and the
// other side mirrors them.
pub data Outline {
  name: Name,
  length: Length,
  width: Width,
  doors: List<Door>,
  wing: Polygon,
  engines: List<Polygon>,
}
  where 1 <= doors.size <= 16 and engines.size <= 8,
    "must have 1 to 16 doors and at most 8 engines",
    are_distinct(doors.map(door => door.name)), "has two doors with the same name",
    doors.all(door => width <= 2 * door.aft <= 2 * length - width),
    "has a door that isn't on the straight part of its fuselage"

pub type Fleet = List<Outline>
  where not it.is_empty() and are_distinct(it.map(outline => outline.name)),
    "must list some aircraft, each with a name of its own"

pub Outline is Json

fn are_distinct(names: [Name]) -> Bool { Set.of(names).size == names.size }

// The percentage of the passengers and cargo that's on board.
pub type Load = Int where 0 <= it <= 100

pub fn Door.sill(self, load: Load) -> Height {
  claim if load == 0 { result == @sill_empty }
  claim if load == 100 { result == @sill_full }
  claim min(@sill_full, @sill_empty) <= result <= max(@sill_full, @sill_empty)

  @sill_empty + (@sill_full - @sill_empty) * load / 100
}

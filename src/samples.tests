// Values that several modules' tests share.
import json
import ./aircraft { Aircraft, Coordinate, Skew, Stop }
import ./fleet { Fleet, Outline }

pub const fleet_file: [u8] = embed "../fleet.json"

pub fn outline(name: Str) -> Outline {
  outlines = json.decode_strict<Fleet>(fleet_file) catch e { panic("fleet.json: {e}") }
  outlines.first_where(outline => outline.name == name) else panic("fleet.json has no {name}")
}

pub fn aircraft(name: Str, x: Coordinate, y: Coordinate, skew: Skew = 0) -> Aircraft {
  Aircraft(outline(name), Stop { x, y, skew })
}

// A flight is one group of passengers, who either leave the aircraft at the gate or board it.
import ./fleet { Name }

pub type Direction = deplaning | boarding

pub data Flight { name: Name, direction: Direction }

// How far the gate has got with a flight. Once one has begun, there may be people in the tunnel.
// `closed` is what's left by the finish of a boarding that had begun.
pub type Stage = idle | waiting(Flight) | begun(Flight) | closed(Name)

pub fn Stage.is_open(self) -> Bool { self is :waiting(_) | :begun(_) }

// The same for claims, which mustn't share a slip in `is_open` with the code that they check.
pub spec fn Stage.has_open_flight(self) -> Bool { self is :waiting(_) | :begun(_) }

// A flight begins at the first moment that the way is open.
pub spec fn Stage.advanced(self, is_way_open: Bool) -> Stage {
  if self is :waiting(flight) and is_way_open { :begun(flight) } else { self }
}

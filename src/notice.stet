// What the screens at the gate show. It's worked out from the bridge, so it can't fall out of date.
import ./bridge { Bridge, Hazard }
import ./fleet { Name }
import ./flight { Flight }

// What a flight's passengers are waiting for. `eta` is in seconds of the bridge's time.
pub type Delay = blocked | approaching(eta: Int) | bridge | floor(Hazard) | door

pub type Notice = blank | wait(Flight, Delay) | cross(Flight) | paused(Flight, Delay) | closed(Name)

pub fn shown(bridge: Bridge) -> Notice {
  match (bridge.stage, delay(bridge)) {
    (:idle, _) => :blank
    (:waiting(flight) | :begun(flight), none) => :cross(flight)
    (:waiting(flight), some(why)) => :wait(flight, why)
    (:begun(flight), some(why)) => :paused(flight, why)
    (:closed(name), _) => :closed(name)
  }
}

// Returns none if the way is open.
fn delay(bridge: Bridge) -> Delay? {
  if bridge.is_blocked { return :blocked }
  if bridge.motion is :moving(move) and move.purpose is :dock(_) {
    return :approaching(move.seconds_left())
  }

  match bridge.crossing() {
    :not_docked => :bridge
    :hold(hazard) => :floor(hazard)
    :yes => if bridge.has_open_way() { none } else { :door }
  }
}

// The eta counting down isn't a change.
pub fn is_change(before: Notice, after: Notice) -> Bool {
  match (before, after) {
    (:wait(first, :approaching(_)), :wait(second, :approaching(_))) => first != second
    else => before != after
  }
}

// What the screens at the gate show. It's worked out from the bridge, so it can't fall out of date.
import ./bridge { Bridge, Hazard, is_safe_to_cross }
import ./fleet { Name }
import ./flight { Flight }

// What a flight's passengers are waiting for. `eta` is in seconds of the bridge's time.
pub type Delay = blocked | approaching(eta: Int) | bridge | floor(Hazard) | door

pub type Notice = blank | wait(Flight, Delay) | cross(Flight) | paused(Flight, Delay) | closed(Name)

pub fn shown(bridge: Bridge) -> Notice {
  // **Inviting.** A flight's passengers are invited exactly while it's open, and so is the way.
  claim every flight: Flight {
    spec is_open = bridge.stage == :waiting(flight) or bridge.stage == :begun(flight)
    (result == :cross(flight)) == (is_open and bridge.is_walkable())
  }

  // Nobody is invited onto a bridge that's free to drive off, and every other notice is true too.
  claim match result {
    :cross(flight) => bridge.stage == :begun(flight)
    :blank => bridge.stage is :idle
    :wait(flight, why) => bridge.stage == :waiting(flight) and is_reason(why, bridge)
    :paused(flight, why) => bridge.stage == :begun(flight) and is_reason(why, bridge)
    :closed(name) => bridge.stage == :closed(name)
  }

  match (bridge.stage, delay(bridge)) {
    (:idle, _) => :blank
    (:waiting(flight) | :begun(flight), none) => :cross(flight)
    (:waiting(flight), some(why)) => :wait(flight, why)
    (:begun(flight), some(why)) => :paused(flight, why)
    (:closed(name), _) => :closed(name)
  }
}

spec fn is_reason(why: Delay, bridge: Bridge) -> Bool {
  match why {
    :blocked => bridge.is_blocked
    :approaching(eta) => bridge.motion is :moving(move)
      and move.purpose is :dock(_)
      and 10 * (eta - 1) < move.ticks_left() <= 10 * eta
    :bridge => not bridge.is_blocked
      and bridge.motion is not :docked(_)
      and if bridge.motion is :moving(move) { move.purpose is not :dock(_) }
    :floor(hazard) => bridge.is_held_by(hazard)
    :door => is_safe_to_cross(bridge.motion, bridge.pose, bridge.load) and not bridge.is_walkable()
  }
}

// Returns none if the way is open.
fn delay(bridge: Bridge) -> Delay? {
  if bridge.is_blocked { return :blocked }
  if bridge.motion is :moving(move) and move.purpose is :dock(_) {
    return :approaching(move.seconds_left())
  }

  match bridge.crossing() {
    :not_docked => :bridge
    :hold(hazard) => :floor(hazard)
    :yes => if bridge.has_open_way() { none } else { :door }
  }
}

// The eta counting down isn't a change.
pub fn is_change(before: Notice, after: Notice) -> Bool {
  claim result == (before.without_eta() != after.without_eta())

  match (before, after) {
    (:wait(first, :approaching(_)), :wait(second, :approaching(_))) => first != second
    else => before != after
  }
}

// Only a `wait` can have an eta, since a flight that has begun keeps the bridge docked.
pub spec fn Notice.without_eta(self) -> Notice {
  if self is :wait(flight, :approaching(_)) { :wait(flight, :approaching(0)) } else { self }
}

// The state that all connections share. A change runs on a draft, so one that's refused or panics
// leaves it as it was.
import shared_state { SharedState }
import tasks
import ./bridge { Bridge, Command }
import ./fleet { Outline }
import ./route

pub shared port Gate = SharedState<State>

pub type State { pub readonly bridge: Bridge = Bridge.new() }

pub fn new() -> SharedState<State> { shared_state.new(State {}) }

pub fn obey(command: Command, outlines: [Outline]) {
  shared_state.change(Gate, (state, _) => state.bridge.obey(command, outlines))
}

// How many times faster than a real bridge this one runs.
pub type Speed = Int where 1 <= it <= 100

// Keeps the bridge moving until the server stops.
pub fn run_clock(speed: Speed) {
  while tasks.sleep(route.tick) is :woke {
    shared_state.change(Gate, (state, _) => for _ in 0..speed { state.bridge.tick() })
  }
}

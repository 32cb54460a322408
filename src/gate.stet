// The state that all connections share. A change runs on a draft, so one that's refused or panics
// leaves it as it was.
import shared_state { SharedState }
import ./bridge { Bridge, Command }
import ./fleet { Outline }

pub shared port Gate = SharedState<State>

pub type State { pub readonly bridge: Bridge = Bridge.new() }

pub fn new() -> SharedState<State> { shared_state.new(State {}) }

pub fn obey(command: Command, outlines: [Outline]) {
  shared_state.change(Gate, (state, _) => state.bridge.obey(command, outlines))
}

// What the bridge does as time passes: it follows its route, or the sill of its door.
part of bridge

pub fn Bridge.tick(edit self) {
  // The other rules go by what callers have said of the aircraft, so time leaves that alone.
  claim identical(@aircraft, old @aircraft)
  claim identical(@open_doors, old @open_doors) and @load == old @load

  // Time may begin a flight, and never ends one.
  claim @stage == (old @stage).advanced(@is_walkable())

  // Time never gives or drops an order to park, and never frees a docked bridge to carry one out.
  claim @has_park_order == old @has_park_order
  claim if old @motion is :docked(_) and @can_park() { (old self).can_park() }

  // A resting bridge stays still.
  claim if old @motion is :resting { identical(self, old self) }

  // **Progress.** Each tick takes a move one pose further, and its last tick ends it at its goal.
  claim if old @motion is :moving(move) {
    if move.ticks_left() == 1 {
      @has_finished(move)
    } else {
      @motion == :moving(Move { ..move, at: move.at + 1 })
    }
  }

  // **Leveling.** A docked bridge stays docked, and closes on the sill by 10 mm a tick.
  claim if old @motion is :docked(berth) {
    spec sill = berth.door.sill(@load)
    @motion == old @motion
      and (@pose.height - sill).abs() == max((old @pose.height - sill).abs() - 10, 0)
  }

  // **No false start.** Once passengers may cross, the bridge's own movement never makes it unsafe.
  claim if is_safe_to_cross(old @motion, old @pose, @load) {
    is_safe_to_cross(@motion, @pose, @load)
  }

  match edit @motion {
    :resting => {}
    :docked(berth) => @pose = route.lift_toward(@pose, berth.door.sill(@load))
    :moving(move) => {
      if move.at + 1 < move.poses.size { move.at += 1 }
      @pose = move.poses[move.at]
      if move.at + 1 < move.poses.size { return }
      match move.purpose {
        :nudge | :park => @motion = :resting
        :dock(berth) => {
          @motion = :docked(berth)
          @dockings += 1
        }
      }
    }
  }

  note_crossing(edit @last_ready, edit @stage, @dockings, @motion, @pose, @load, @open_doors)
}

spec fn Bridge.has_finished(self, move: Move) -> Bool {
  move.goal() == @pose and match move.purpose {
    :dock(berth) => @motion == :docked(berth)
    :nudge | :park => @motion is :resting
  }
}

// ## Whole moves

// The bridge once it has carried out a command, if no other command comes meanwhile. The server
// doesn't call this, which is here to state what many ticks in a row do.
pub fn Bridge.carried_out(self, command: Command, outlines: [Outline]) -> Bridge fails Refusal {
  claim terminates

  // **Arrival.** An accepted `dock` ends in a new docking at that door, with passengers let across.
  claim if succeeds and command is :dock(name) {
    result.activity() is :docked(door, docking)
      and door == name
      and docking == @dockings + 1
      and result.crossing() is :yes
  }

  claim if succeeds and command is :park { result.activity() is :parked }
  claim if succeeds and command is :nudge(nudge) { @pose.nudged(nudge) == result.pose }

  var bridge = copy self
  bridge.obey(command, outlines)
  spec start = bridge
  while bridge.motion is :moving(_) {
    invariant if start.motion is :moving(first) {
      if bridge.motion is :moving(move) {
        move.purpose == first.purpose
          and move.goal() == first.goal()
          and bridge.dockings == @dockings
      } else {
        bridge.has_finished(first)
          and if first.purpose is :dock(_) { bridge.dockings == @dockings + 1 }
      }
    } else {
      identical(bridge, start)
    }

    decreases if bridge.motion is :moving(move) { move.ticks_left() } else { 0 }

    bridge.tick()
  }

  bridge
}

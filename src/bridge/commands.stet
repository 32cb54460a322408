// What callers may ask of the bridge, and all that each command does and leaves alone. The methods
// that carry them out are in moves.stet and turn.stet.
part of bridge

pub type Command =
  | select(Name, Stop)
  | depart
  | dock(Name)
  | park
  | nudge(Nudge)
  | stop
  | open_door(DoorId)
  | close_door(DoorId)
  | set_load(Load)
  | open_flight(Flight)
  | finish_flight
  | autopark_on
  | autopark_off

pub spec fn Command.is_move(self) -> Bool { self is :dock(_) | :park | :nudge(_) }

pub fn Bridge.obey(edit self, command: Command, outlines: [Outline]) fails Refusal {
  // ### Any command

  // A command that's refused changes nothing.
  claim if fails { identical(self, old self) }

  // **Acceptance.** A command isn't refused without a reason.
  claim if (old self).must_accept(command, outlines) { succeeds }

  // There's one flight at a time, and an aircraft goes only while the bridge is parked or blocked.
  claim if succeeds and command is :select(_, _) | :depart | :open_flight(_) | :finish_flight {
    (old self).must_accept(command, outlines)
  }

  // Only time moves the bridge.
  claim @pose == old @pose

  // ### The aircraft, its stop and its load

  // **Selecting.** The outline that the caller named is placed at the stop that they gave.
  claim if succeeds and command is :select(name, stop) {
    @aircraft is some(arrival)
      and outlines.has(arrival.outline)
      and arrival.outline.name == name
      and arrival.stop == stop
      and @load == if old @aircraft is none { 100 } else { old @load }
  }

  // **No aircraft is ignored.** One that has arrived is there wherever the bridge is, so the
  // clearance has to count it.
  claim if command is :select(name, _) and outlines.any(each => each.name == name) {
    @aircraft is not none
  }

  // **No stale stop.** Whatever the reply, a bridge that isn't docked goes by the latest stop that
  // it was given for the aircraft at the gate.
  claim if command is :select(name, stop)
      and old @motion is not :docked(_)
      and @aircraft is some(present)
      and outlines.first_where(each => each.name == name) == present.outline {
    present.stop == stop
  }

  // Only a `select` brings an aircraft to the gate, and a `depart` empties it.
  claim if old @aircraft is none and command is not :select(_, _) { @aircraft is none }
  claim if succeeds and command is :depart { @aircraft is none }

  // The aircraft stays until it departs, and only a `select` changes where it stopped.
  claim if old @aircraft is some(present) and command is not :depart {
    @aircraft?.outline == present.outline
      and if command is not :select(_, _) { identical(@aircraft, old @aircraft) }
  }

  // Its load is the latest one reported.
  claim if succeeds and command is :set_load(load) { @load == load }
  claim if command is not :set_load(_) | :select(_, _) { @load == old @load }

  // ### Doors

  // A report on a door that the aircraft doesn't have is refused, and not silently dropped.
  claim if succeeds and command is :open_door(door) | :close_door(door) {
    has_door(@aircraft, door)
  }

  // Each door counts as open from when it's reported open until it's itself reported closed.
  claim every door: DoorId {
    @open_doors.has(door) == match command {
      :open_door(reported) if reported == door => has_door(@aircraft, door)
      :close_door(reported) if reported == door => false
      else => (old @open_doors).has(door)
    }
  }

  // ### Flights

  // A flight is open until its `finish`. A boarding that had begun is then closed, until the next
  // flight opens or the aircraft departs.
  claim if succeeds {
    match command {
      :open_flight(opened) => @stage == Stage.waiting(opened).advanced(@is_walkable())
      :finish_flight => if old @stage is :begun(finished) and finished.direction is :boarding {
        @stage == :closed(finished.name)
      } else {
        @stage is :idle
      }
      :depart => @stage is :idle
      else => @stage == (old @stage).advanced(@is_walkable())
    }
  }

  // Nothing but a `finish` lets the bridge go once there may be people in it.
  claim if old @stage is :begun(_) and command is not :finish_flight { @stage == old @stage }

  // Any open flight refuses a departure, ahead of any other reason.
  claim if (old @stage).has_open_flight() and command is :depart { fails :flight_open }

  // ### Moves

  // There's one move at a time, and none while anything else holds the bridge where it is.
  claim if succeeds and command.is_move() { (old self).is_free_to_move() }

  // A blocked gate, or a flight that has begun, refuses every move ahead of any other reason.
  claim if old @is_blocked and command.is_move() { fails :blocked }
  claim if old @stage is :begun(_) and command.is_move() { fails :in_use }

  // **Setting off.** The bridge heads for where the caller sent it, and stops when it's told to.
  claim if succeeds {
    match command {
      :dock(name) => @activity() == :approaching(name)
        and @motion is :moving(move)
        and move.purpose is :dock(berth)
        and move.goal() == berth.at_height(berth.door.sill(@load))
      :park => if (old self).is_parked() { @is_parked() } else { @is_heading(:park, pose.parked) }
      :nudge(nudge) => @pose.nudged(nudge) is some(goal)
        and if goal == @pose { @motion == old @motion } else { @is_heading(:nudge, goal) }
      :select(_, _) | :stop | :open_door(_) => @motion
        == if old @motion is :moving(_) { :resting } else { old @motion }
      :depart | :close_door(_) | :set_load(_) | :open_flight(_) | :finish_flight =>
        @motion == old @motion
      :autopark_on | :autopark_off => @motion == old @motion
    }
  }

  // A nudge never goes around something, and so never moves another axis on its way.
  claim if succeeds and command is :nudge(nudge) and @motion is :moving(move) {
    @pose.nudged(nudge) is some(goal) and route.is_direct(move.poses, @pose, goal)
  }

  // **Straight in.** A bridge that's lined up with the door docks without retracting.
  claim if succeeds and command is :dock(_) { @goes_straight_in_if_lined_up() }

  // A repeated `dock` can't interrupt the passengers, or earn a second ready report.
  claim if old @motion is :docked(berth) and command == :dock(berth.door.name) { fails }

  // ### The order to park

  // An order to park stands from when it's given until it's withdrawn or the bridge leaves the
  // door.
  claim if succeeds {
    @has_park_order == match command {
      :autopark_on => true
      :autopark_off | :stop => false
      else => old @has_park_order and @motion is :docked(_)
    }
  }

  match command {
    :select(name, stop) => @select(find_outline(outlines, name), stop)
    :depart => @depart()
    :dock(name) => @dock(name)
    :park => @park()
    :nudge(nudge) => @nudge(nudge)
    :stop => @stop()
    :open_door(door) => @open_door(door)
    :close_door(door) => @close_door(door)
    :set_load(load) => @set_load(load)
    :open_flight(opened) => @open_flight(opened)
    :finish_flight => @finish_flight()
    :autopark_on => @give_park_order()
    :autopark_off => @withdraw_park_order()
  }
}

spec fn Bridge.must_accept(self, command: Command, outlines: [Outline]) -> Bool {
  match command {
    :select(name, stop) => outlines.first_where(each => each.name == name) is some(outline)
      and @can_select(outline, stop)
    :depart => @aircraft is not none
      and (@is_parked() or @is_blocked)
      and @open_doors.is_empty()
      and not @stage.has_open_flight()
    :dock(name) => @can_dock(name)
    :park => @can_park()
    :nudge(nudge) => @can_nudge(nudge)
    :stop | :autopark_off => true
    :open_door(door) | :close_door(door) => has_door(@aircraft, door)
    :set_load(_) => @aircraft is not none
    :open_flight(_) => @aircraft is not none and not @stage.has_open_flight()
    :finish_flight => @stage.has_open_flight()
    :autopark_on => @motion is :docked(_)
  }
}

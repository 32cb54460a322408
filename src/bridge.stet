// The bridge and the aircraft at its gate, with the rules for changing them. Nothing here waits.
import ./aircraft { Aircraft, Stop }
import ./clearance { is_clear }
import ./fleet { Load, Name, Outline }
import ./flight { Flight, Stage }
import ./planner { Berth }
import ./pose { Nudge, Pose }
import ./refusal { Refusal }
import ./route

part bridge/crossing, bridge/moves, bridge/time

// A report that names no door counts as one more, apart from all of the named ones.
pub type DoorId = unnamed | named(Name)

pub type Command =
  | select(Name, Stop)
  | depart
  | dock(Name)
  | park
  | nudge(Nudge)
  | stop
  | open_door(DoorId)
  | close_door(DoorId)
  | set_load(Load)
  | open_flight(Flight)
  | finish_flight
  | autopark_on
  | autopark_off

pub spec fn Command.is_move(self) -> Bool { self is :dock(_) | :park | :nudge(_) }

pub type Purpose = nudge | park | dock(Berth)

// A route, and how far along it the bridge is. It's frozen because each change copies the bridge.
pub data Move { purpose: Purpose, poses: Frozen<List<Pose>>, at: Size = 0 }

spec fn Move.goal(self) -> Pose? { @poses.last() }

// Even a move that begins at its goal takes a tick to end.
pub spec fn Move.ticks_left(self) -> Int { max(@poses.size - 1 - @at, 1) }

pub fn Move.seconds_left(self) -> Int {
  ticks = max(@poses.size - 1 - @at, 1)
  (ticks * route.tick.ms()).ceil_div(1000)
}

pub type Motion = resting | moving(Move) | docked(Berth)

// What the bridge is doing, as a caller sees it.
pub type Activity =
  | parked
  | stopped
  | nudging
  | parking
  | approaching(door: Name)
  | docked(door: Name, docking: Int)

pub type Bridge {
  pub readonly pose: Pose = pose.parked,
  pub readonly motion: Motion = :resting,
  pub readonly aircraft: Aircraft? = none,
  // The aircraft stopped too close, so the bridge can't move until it departs or has a new stop.
  pub readonly is_blocked: Bool = false,
  pub readonly open_doors: Set<DoorId> = Set(),
  pub readonly load: Load = 100,
  pub readonly stage: Stage = :idle,
  // An `autopark on` from this docking still stands. Any move from the door uses it up.
  pub readonly has_park_order: Bool = false,
  // How many times the bridge has reached a door, which is the latest docking's number.
  pub readonly dockings: Int = 0,
  // The latest docking at which crossing has been safe, or 0.
  pub readonly last_ready: Int = 0,
}
  // **Clearance.** The bridge never moves to or from a pose that's too close to a wing, an engine
  // or the fuselage.
  claim every method {
    if @pose != old @pose {
      is_clear(@aircraft, old @pose) and is_clear(@aircraft, @pose)
    }
  }

  claim if @motion is :moving(move) {
    move.poses.get(move.at) == @pose and route.is_safe(@aircraft, move.poses)
  }

  // **Blocked gate.** It's blocked exactly when its aircraft is too close, and then nothing moves.
  claim @is_blocked
    == (@aircraft is some(present)
      and not (clearance.leaves_room_to_swing(present) and is_clear(present, @pose)))
  claim if @is_blocked { @motion is :resting }
  claim every method {
    if old @is_blocked or @is_blocked { @pose == old @pose }
  }

  // **Docking.** A docked bridge stands at the berth for a door of the aircraft at the gate.
  claim if @motion is :docked(berth) { serves(berth, @aircraft) and is_at(@pose, berth) }
  claim if @motion is :moving(move) and move.purpose is :dock(berth) {
    serves(berth, @aircraft) and move.poses.last() is some(end) and is_at(end, berth)
  }

  // A docking becomes ready as soon as it's safe to cross, and only then.
  claim 0 <= @last_ready <= @dockings
  claim if is_safe_to_cross(@motion, @pose, @load) { @last_ready == @dockings }
  claim every method {
    @last_ready == if is_safe_to_cross(@motion, @pose, @load) { @dockings } else { old @last_ready }
  }

  // Each arrival at a door, and nothing else, is a new docking.
  claim if @motion is :docked(_) { @dockings > 0 }
  claim every method {
    @dockings
      == old @dockings + if @motion is :docked(_) and old @motion is not :docked(_) { 1 } else { 0 }
  }

  // **Open door.** While any door is open, the bridge can't retract, swing or undock.
  claim every door in @open_doors { has_door(@aircraft, door) }
  claim if not @open_doors.is_empty() { @aircraft is not none and @motion is not :moving(_) }
  claim every method {
    if not (old @open_doors).is_empty() or not @open_doors.is_empty() {
      @pose.reach == old @pose.reach
        and @pose.swing == old @pose.swing
        and (@motion is :docked(_)) == (old @motion is :docked(_))
    }
  }

  // **Flights.** One has begun if the way is open, and none outlasts its aircraft.
  claim if @is_walkable() { @stage is not :waiting(_) }
  claim if @aircraft is none { @stage is :idle }

  // **People in the tunnel.** Once a flight has begun, the bridge stays where it is at its door.
  claim if @stage is :begun(_) { @motion is :docked(_) }
  claim every method {
    if old @stage is :begun(_) {
      @pose.reach == old @pose.reach and @pose.swing == old @pose.swing and @motion == old @motion
    }
  }

  // **Order to park.** None outlasts its docking.
  claim if @has_park_order { @motion is :docked(_) }

  // **Speed.** The bridge never jumps, and it creeps near the fuselage.
  claim every method { route.is_paced(@aircraft, old @pose, @pose) }

spec fn has_door(aircraft: Aircraft?, door: DoorId) -> Bool {
  aircraft is some(present)
    and if door is :named(name) { present.outline.doors.any(each => each.name == name) }
}

spec fn is_at(at: Pose, berth: Berth) -> Bool {
  at.swing == berth.swing and at.reach == berth.reach
}

// The berth's door is one of this aircraft's, so its sill is too, and it's where that door stopped.
spec fn serves(berth: Berth, aircraft: Aircraft?) -> Bool {
  aircraft is some(present)
    and present.outline.doors.has(berth.door)
    and planner.berth(present, berth.door) == berth
}

pub fn Bridge.new() -> Bridge { Bridge {} }

fn Bridge.is_parked(self) -> Bool { @motion is :resting and @pose == pose.parked }

pub fn Bridge.activity(self) -> Activity {
  claim (result is :parked) == (@motion is :resting and @pose == pose.parked)
  claim if @motion is :docked(berth) {
    result == :docked(berth.door.name, @dockings)
  } else {
    result is not :docked(_, _)
  }

  match @motion {
    :resting => if @is_parked() { :parked } else { :stopped }
    :moving(move) => match move.purpose {
      :nudge => :nudging
      :park => :parking
      :dock(berth) => :approaching(berth.door.name)
    }
    :docked(berth) => :docked(berth.door.name, @dockings)
  }
}

// ## Commands

pub fn Bridge.obey(edit self, command: Command, outlines: [Outline]) fails Refusal {
  // ### Any command

  // A command that's refused changes nothing.
  claim if fails { identical(self, old self) }

  // **Acceptance.** A command isn't refused without a reason.
  claim if (old self).must_accept(command, outlines) { succeeds }

  // There's one flight at a time, and an aircraft goes only while the bridge is parked or blocked.
  claim if succeeds and command is :select(_, _) | :depart | :open_flight(_) | :finish_flight {
    (old self).must_accept(command, outlines)
  }

  // Only time moves the bridge.
  claim @pose == old @pose

  // ### The aircraft, its stop and its load

  // **Selecting.** The outline that the caller named is placed at the stop that they gave.
  claim if succeeds and command is :select(name, stop) {
    @aircraft is some(arrival)
      and outlines.has(arrival.outline)
      and arrival.outline.name == name
      and arrival.stop == stop
      and @load == if old @aircraft is none { 100 } else { old @load }
  }

  // **No aircraft is ignored.** One that has arrived is there wherever the bridge is, so the
  // clearance has to count it.
  claim if command is :select(name, _) and outlines.any(each => each.name == name) {
    @aircraft is not none
  }

  // **No stale stop.** Whatever the reply, a bridge that isn't docked goes by the latest stop that
  // it was given for the aircraft at the gate.
  claim if command is :select(name, stop)
      and old @motion is not :docked(_)
      and @aircraft is some(present)
      and outlines.first_where(each => each.name == name) == present.outline {
    present.stop == stop
  }

  // Only a `select` brings an aircraft to the gate, and a `depart` empties it.
  claim if old @aircraft is none and command is not :select(_, _) { @aircraft is none }
  claim if succeeds and command is :depart { @aircraft is none }

  // The aircraft stays until it departs, and only a `select` changes where it stopped.
  claim if old @aircraft is some(present) and command is not :depart {
    @aircraft?.outline == present.outline
      and if command is not :select(_, _) { identical(@aircraft, old @aircraft) }
  }

  // Its load is the latest one reported.
  claim if succeeds and command is :set_load(load) { @load == load }
  claim if command is not :set_load(_) | :select(_, _) { @load == old @load }

  // ### Doors

  // A report on a door that the aircraft doesn't have is refused, and not silently dropped.
  claim if succeeds and command is :open_door(door) | :close_door(door) {
    has_door(@aircraft, door)
  }

  // Each door counts as open from when it's reported open until it's itself reported closed.
  claim every door: DoorId {
    @open_doors.has(door) == match command {
      :open_door(reported) if reported == door => has_door(@aircraft, door)
      :close_door(reported) if reported == door => false
      else => (old @open_doors).has(door)
    }
  }

  // ### Flights

  // A flight is open until its `finish`. A boarding that had begun is then closed, until the next
  // flight opens or the aircraft departs.
  claim if succeeds {
    match command {
      :open_flight(opened) => @stage == Stage.waiting(opened).advanced(@is_walkable())
      :finish_flight => if old @stage is :begun(finished) and finished.direction is :boarding {
        @stage == :closed(finished.name)
      } else {
        @stage is :idle
      }
      :depart => @stage is :idle
      else => @stage == (old @stage).advanced(@is_walkable())
    }
  }

  // Nothing but a `finish` lets the bridge go once there may be people in it.
  claim if old @stage is :begun(_) and command is not :finish_flight { @stage == old @stage }

  // Any open flight refuses a departure, ahead of any other reason.
  claim if (old @stage).has_open_flight() and command is :depart { fails :flight_open }

  // ### Moves

  // There's one move at a time, and none while anything else holds the bridge where it is.
  claim if succeeds and command.is_move() { (old self).is_free_to_move() }

  // A blocked gate, or a flight that has begun, refuses every move ahead of any other reason.
  claim if old @is_blocked and command.is_move() { fails :blocked }
  claim if old @stage is :begun(_) and command.is_move() { fails :in_use }

  // **Setting off.** The bridge heads for where the caller sent it, and stops when it's told to.
  claim if succeeds {
    match command {
      :dock(name) => @activity() == :approaching(name)
        and @motion is :moving(move)
        and move.purpose is :dock(berth)
        and move.goal() == berth.at_height(berth.door.sill(@load))
      :park => if (old self).is_parked() { @is_parked() } else { @is_heading(:park, pose.parked) }
      :nudge(nudge) => @pose.nudged(nudge) is some(goal)
        and if goal == @pose { @motion == old @motion } else { @is_heading(:nudge, goal) }
      :select(_, _) | :stop | :open_door(_) => @motion
        == if old @motion is :moving(_) { :resting } else { old @motion }
      :depart | :close_door(_) | :set_load(_) | :open_flight(_) | :finish_flight =>
        @motion == old @motion
      :autopark_on | :autopark_off => @motion == old @motion
    }
  }

  // A nudge never goes around something, and so never moves another axis on its way.
  claim if succeeds and command is :nudge(nudge) and @motion is :moving(move) {
    @pose.nudged(nudge) is some(goal) and route.is_direct(move.poses, @pose, goal)
  }

  // **Straight in.** A bridge that's lined up with the door docks without retracting.
  claim if succeeds and command is :dock(_) { @goes_straight_in_if_lined_up() }

  // A repeated `dock` can't interrupt the passengers, or earn a second ready report.
  claim if old @motion is :docked(berth) and command == :dock(berth.door.name) { fails }

  // ### The order to park

  // An order to park stands from when it's given until it's withdrawn or the bridge leaves the
  // door.
  claim if succeeds {
    @has_park_order == match command {
      :autopark_on => true
      :autopark_off | :stop => false
      else => old @has_park_order and @motion is :docked(_)
    }
  }

  match command {
    :select(name, stop) => @select(find_outline(outlines, name), stop)
    :depart => @depart()
    :dock(name) => @dock(name)
    :park => @park()
    :nudge(nudge) => @nudge(nudge)
    :stop => @stop()
    :open_door(door) => @open_door(door)
    :close_door(door) => @close_door(door)
    :set_load(load) => @set_load(load)
    :open_flight(opened) => @open_flight(opened)
    :finish_flight => @finish_flight()
    :autopark_on => @give_park_order()
    :autopark_off => @withdraw_park_order()
  }
}

spec fn Bridge.must_accept(self, command: Command, outlines: [Outline]) -> Bool {
  match command {
    :select(name, stop) => outlines.first_where(each => each.name == name) is some(outline)
      and @can_select(outline, stop)
    :depart => @aircraft is not none
      and (@is_parked() or @is_blocked)
      and @open_doors.is_empty()
      and not @stage.has_open_flight()
    :dock(name) => @can_dock(name)
    :park => @can_park()
    :nudge(nudge) => @can_nudge(nudge)
    :stop | :autopark_off => true
    :open_door(door) | :close_door(door) => has_door(@aircraft, door)
    :set_load(_) => @aircraft is not none
    :open_flight(_) => @aircraft is not none and not @stage.has_open_flight()
    :finish_flight => @stage.has_open_flight()
    :autopark_on => @motion is :docked(_)
  }
}

spec fn Bridge.can_select(self, outline: Outline, stop: Stop) -> Bool {
  present = @aircraft else return true
  present.outline == outline and present.stop != stop and @motion is not :docked(_)
}

fn find_outline(outlines: [Outline], name: Name) -> read Outline {
  outlines.first_where(each => each.name == name) else fail Refusal.unknown_aircraft
}

// Places an aircraft at an empty gate, or corrects the stop of the one that's there. It's there
// whatever we answer, so it's never refused for being too close.
fn Bridge.select(edit self, outline: Outline, stop: Stop) {
  claim succeeds == (old self).can_select(outline, stop)

  if @aircraft is some(present) {
    is_correction = outline == present.outline and stop != present.stop
    if not is_correction or @motion is :docked(_) { fail Refusal.occupied }
  } else {
    @load = 100
  }

  @end_move()  // No route has been checked against this stop.
  arrival = Aircraft(outline, stop)
  @is_blocked = not clearance.leaves_room_to_swing(arrival) or not is_clear(arrival, @pose)
  @aircraft = arrival
}

fn Bridge.depart(edit self) {
  @check_no_flight()
  @check_has_aircraft()
  @check_doors_closed()
  if not @is_parked() and not @is_blocked { fail Refusal.not_parked }
  @aircraft = none
  @is_blocked = false
  @stage = :idle
}

// The door is the crew's to open, so this is never refused for where the bridge is.
fn Bridge.open_door(edit self, door: DoorId) {
  @check_has_door(door)
  @end_move()
  @open_doors.add(door)
  note_crossing(edit @last_ready, edit @stage, @dockings, @motion, @pose, @load, @open_doors)
}

fn Bridge.close_door(edit self, door: DoorId) {
  @check_has_door(door)
  @open_doors.swap_remove(door)
}

fn Bridge.set_load(edit self, load: Load) {
  @check_has_aircraft()
  @load = load
  note_crossing(edit @last_ready, edit @stage, @dockings, @motion, @pose, @load, @open_doors)
}

fn Bridge.open_flight(edit self, opened: Flight) {
  @check_has_aircraft()
  @check_no_flight()
  @stage = :waiting(opened)
  note_crossing(edit @last_ready, edit @stage, @dockings, @motion, @pose, @load, @open_doors)
}

fn Bridge.finish_flight(edit self) {
  @stage = match @stage {
    :idle | :closed(_) => fail Refusal.no_flight
    :begun(finished) if finished.direction is :boarding => :closed(finished.name)
    :begun(_) | :waiting(_) => :idle
  }
}

fn Bridge.check_has_aircraft(self) {
  if @aircraft is none { fail Refusal.no_aircraft }
}

fn Bridge.check_has_door(self, door: DoorId) {
  aircraft = @aircraft else fail Refusal.no_aircraft
  if door is :named(name) and not aircraft.outline.doors.any(each => each.name == name) {
    fail Refusal.unknown_door
  }
}

fn Bridge.check_doors_closed(self) {
  if not @open_doors.is_empty() { fail Refusal.door_open }
}

fn Bridge.check_no_flight(self) {
  if @stage.is_open() { fail Refusal.flight_open }
}

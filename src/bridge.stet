// The bridge and the aircraft at its gate, with the rules that always hold of them. The parts in
// bridge/ change it, by `obey` for a command and `tick` for time. Nothing here waits.
import ./aircraft { Aircraft, Stop }
import ./clearance { is_clear }
import ./fleet { Load, Name, Outline }
import ./flight { Flight, Stage }
import ./planner { Berth }
import ./pose { Nudge, Pose }
import ./refusal { Refusal }
import ./route

part bridge/commands, bridge/crossing, bridge/moves, bridge/time, bridge/turn

// A report that names no door counts as one more, apart from all of the named ones.
pub type DoorId = unnamed | named(Name)

pub type Purpose = nudge | park | dock(Berth)

// A route, and how far along it the bridge is. It's frozen because each change copies the bridge.
pub data Move { purpose: Purpose, poses: Frozen<List<Pose>>, at: Size = 0 }

spec fn Move.goal(self) -> Pose? { @poses.last() }

// Even a move that begins at its goal takes a tick to end.
pub spec fn Move.ticks_left(self) -> Int { max(@poses.size - 1 - @at, 1) }

pub fn Move.seconds_left(self) -> Int {
  ticks = max(@poses.size - 1 - @at, 1)
  (ticks * route.tick.ms()).ceil_div(1000)
}

pub type Motion = resting | moving(Move) | docked(Berth)

// What the bridge is doing, as a caller sees it.
pub type Activity =
  | parked
  | stopped
  | nudging
  | parking
  | approaching(door: Name)
  | docked(door: Name, docking: Int)

pub type Bridge {
  pub readonly pose: Pose = pose.parked,
  pub readonly motion: Motion = :resting,
  pub readonly aircraft: Aircraft? = none,
  // The aircraft stopped too close, so the bridge can't move until it departs or has a new stop.
  pub readonly is_blocked: Bool = false,
  pub readonly open_doors: Set<DoorId> = Set(),
  pub readonly load: Load = 100,
  pub readonly stage: Stage = :idle,
  // An `autopark on` from this docking still stands. Any move from the door uses it up.
  // autopark.stet decides when it sets the bridge off.
  pub readonly has_park_order: Bool = false,
  // How many times the bridge has reached a door, which is the latest docking's number.
  pub readonly dockings: Int = 0,
  // The latest docking at which crossing has been safe, or 0.
  pub readonly last_ready: Int = 0,
}
  // **Clearance.** The bridge never moves to or from a pose that's too close to a wing, an engine
  // or the fuselage.
  claim every method {
    if @pose != old @pose {
      is_clear(@aircraft, old @pose) and is_clear(@aircraft, @pose)
    }
  }

  claim if @motion is :moving(move) {
    move.poses.get(move.at) == @pose and route.is_safe(@aircraft, move.poses)
  }

  // **Blocked gate.** It's blocked exactly when its aircraft is too close, and then nothing moves.
  claim @is_blocked
    == (@aircraft is some(present)
      and not (clearance.leaves_room_to_swing(present) and is_clear(present, @pose)))
  claim if @is_blocked { @motion is :resting }
  claim every method {
    if old @is_blocked or @is_blocked { @pose == old @pose }
  }

  // **Docking.** A docked bridge stands at the berth for a door of the aircraft at the gate.
  claim if @motion is :docked(berth) { serves(berth, @aircraft) and is_at(@pose, berth) }
  claim if @motion is :moving(move) and move.purpose is :dock(berth) {
    serves(berth, @aircraft) and move.poses.last() is some(end) and is_at(end, berth)
  }

  // A docking becomes ready as soon as it's safe to cross, and only then.
  claim 0 <= @last_ready <= @dockings
  claim if is_safe_to_cross(@motion, @pose, @load) { @last_ready == @dockings }
  claim every method {
    @last_ready == if is_safe_to_cross(@motion, @pose, @load) { @dockings } else { old @last_ready }
  }

  // Each arrival at a door, and nothing else, is a new docking.
  claim if @motion is :docked(_) { @dockings > 0 }
  claim every method {
    @dockings
      == old @dockings + if @motion is :docked(_) and old @motion is not :docked(_) { 1 } else { 0 }
  }

  // **Open door.** While any door is open, the bridge can't retract, swing or undock.
  claim every door in @open_doors { has_door(@aircraft, door) }
  claim if not @open_doors.is_empty() { @aircraft is not none and @motion is not :moving(_) }
  claim every method {
    if not (old @open_doors).is_empty() or not @open_doors.is_empty() {
      @pose.reach == old @pose.reach
        and @pose.swing == old @pose.swing
        and (@motion is :docked(_)) == (old @motion is :docked(_))
    }
  }

  // **Flights.** One has begun if the way is open, and none outlasts its aircraft.
  claim if @is_walkable() { @stage is not :waiting(_) }
  claim if @aircraft is none { @stage is :idle }

  // **People in the tunnel.** Once a flight has begun, the bridge stays where it is at its door.
  claim if @stage is :begun(_) { @motion is :docked(_) }
  claim every method {
    if old @stage is :begun(_) {
      @pose.reach == old @pose.reach and @pose.swing == old @pose.swing and @motion == old @motion
    }
  }

  // **Order to park.** None outlasts its docking.
  claim if @has_park_order { @motion is :docked(_) }

  // **Speed.** The bridge never jumps, and it creeps near the fuselage.
  claim every method { route.is_paced(@aircraft, old @pose, @pose) }

spec fn has_door(aircraft: Aircraft?, door: DoorId) -> Bool {
  aircraft is some(present)
    and if door is :named(name) { present.outline.doors.any(each => each.name == name) }
}

spec fn is_at(at: Pose, berth: Berth) -> Bool {
  at.swing == berth.swing and at.reach == berth.reach
}

// The berth's door is one of this aircraft's, so its sill is too, and it's where that door stopped.
spec fn serves(berth: Berth, aircraft: Aircraft?) -> Bool {
  aircraft is some(present)
    and present.outline.doors.has(berth.door)
    and planner.berth(present, berth.door) == berth
}

pub fn Bridge.new() -> Bridge { Bridge {} }

fn Bridge.is_parked(self) -> Bool { @motion is :resting and @pose == pose.parked }

pub fn Bridge.activity(self) -> Activity {
  claim (result is :parked) == (@motion is :resting and @pose == pose.parked)
  claim if @motion is :docked(berth) {
    result == :docked(berth.door.name, @dockings)
  } else {
    result is not :docked(_, _)
  }

  match @motion {
    :resting => if @is_parked() { :parked } else { :stopped }
    :moving(move) => match move.purpose {
      :nudge => :nudging
      :park => :parking
      :dock(berth) => :approaching(berth.door.name)
    }
    :docked(berth) => :docked(berth.door.name, @dockings)
  }
}

// The bridge and the aircraft at its gate, with the rules for changing them. Nothing here waits.
import ./aircraft { Aircraft, Stop }
import ./clearance { is_clear }
import ./fleet { Name, Outline }
import ./planner { Berth }
import ./pose { Nudge, Pose }
import ./refusal { Refusal }
import ./route

pub type Command = select(Name, Stop) | depart | dock(Name) | park | nudge(Nudge) | stop

pub type Purpose = nudge | park | dock(Berth)

// A route, and how far along it the bridge is.
pub data Move { purpose: Purpose, poses: List<Pose>, at: Size = 0 }

pub type Motion = resting | moving(Move) | docked(Berth)

pub type Bridge {
  pub readonly pose: Pose = pose.parked,
  pub readonly motion: Motion = :resting,
  pub readonly aircraft: Aircraft? = none,
  // How many times the bridge has reached a door, which is the latest docking's number.
  pub readonly dockings: Int = 0,
}
  // **Clearance.** The bridge is never too close to a wing, an engine or the fuselage.
  claim is_clear(@aircraft, @pose)
  claim if @motion is :moving(move) {
    move.poses.get(move.at) == @pose and route.is_safe(@aircraft, move.poses)
  }

  // **Docking.** A docked bridge stands at its door's berth.
  claim if @motion is :docked(berth) { @aircraft is not none and is_at(@pose, berth) }
  claim if @motion is :moving(move) and move.purpose is :dock(berth) {
    @aircraft is not none and move.poses.last() is some(end) and is_at(end, berth)
  }

  // **Speed.** The bridge never jumps, and it creeps near the fuselage.
  claim every method { route.is_paced(@aircraft, old @pose, @pose) }

spec fn is_at(at: Pose, berth: Berth) -> Bool {
  at.swing == berth.swing and at.reach == berth.reach
}

pub fn Bridge.new() -> Bridge { Bridge {} }

pub fn Bridge.is_parked(self) -> Bool { @motion is :resting and @pose == pose.parked }

// ## Commands

pub fn Bridge.obey(edit self, command: Command, outlines: [Outline]) fails Refusal {
  // A command that's refused changes nothing.
  claim if fails { identical(self, old self) }

  // Only time moves the bridge.
  claim @pose == old @pose

  match command {
    :select(name, stop) => {
      outline = outlines.first_where(each => each.name == name) else fail Refusal.unknown_aircraft
      @select(Aircraft(outline, stop))
    }
    :depart => @depart()
    :dock(name) => @dock(name)
    :park => @park()
    :nudge(nudge) => @nudge(nudge)
    :stop => if @motion is :moving(_) { @motion = :resting }
  }
}

fn Bridge.select(edit self, take arrival: Aircraft) {
  if @aircraft is not none { fail Refusal.occupied }
  if not @is_parked() { fail Refusal.not_parked }
  if not clearance.leaves_room_to_swing(arrival) or not is_clear(arrival, @pose) {
    fail Refusal.too_close
  }

  @aircraft = arrival
}

fn Bridge.depart(edit self) {
  if @aircraft is none { fail Refusal.no_aircraft }
  if not @is_parked() { fail Refusal.not_parked }
  @aircraft = none
}

fn Bridge.dock(edit self, name: Name) {
  aircraft = @aircraft else fail Refusal.no_aircraft
  door =
    aircraft.outline.doors.first_where(each => each.name == name) else fail Refusal.unknown_door
  if @motion is :docked(current) and current.door.name == name { fail Refusal.already_docked }
  @check_may_move()

  berth = planner.berth(aircraft, door) else fail Refusal.beyond_travel
  goal = berth.at_height(door.sill_full)
  poses = route.through(@aircraft, @pose, planner.waypoints(@aircraft, @pose, goal))
  if not goal.has_acceptable_slope() { fail Refusal.too_steep }
  @motion = :moving(Move { purpose: :dock(berth), poses })
}

fn Bridge.park(edit self) {
  @check_may_move()
  if @is_parked() { return }
  poses = route.through(@aircraft, @pose, planner.waypoints(@aircraft, @pose, pose.parked))
  @motion = :moving(Move { purpose: :park, poses })
}

fn Bridge.nudge(edit self, nudge: Nudge) {
  @check_may_move()
  goal = @pose.nudged(nudge) else fail Refusal.beyond_travel
  if goal == @pose { return }
  @motion = :moving(Move { purpose: :nudge, poses: route.through(@aircraft, @pose, [goal]) })
}

fn Bridge.check_may_move(self) {
  if @motion is :moving(_) { fail Refusal.busy }
}

// ## Time

pub fn Bridge.tick(edit self) {
  if edit @motion is :moving(move) {
    if move.at + 1 < move.poses.size { move.at += 1 }
    @pose = move.poses[move.at]
    if move.at + 1 < move.poses.size { return }
    match move.purpose {
      :nudge | :park => @motion = :resting
      :dock(berth) => {
        @motion = :docked(berth)
        @dockings += 1
      }
    }
  }
}

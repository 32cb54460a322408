// The bridge and the aircraft at its gate, with the rules for changing them. Nothing here waits.
import ./aircraft { Aircraft, Stop }
import ./clearance { is_clear }
import ./fleet { Name, Outline }
import ./pose { Nudge, Pose }
import ./refusal { Refusal }
import ./route

pub type Command = select(Name, Stop) | depart | nudge(Nudge) | stop

// A route, and how far along it the bridge is.
pub data Move { poses: List<Pose>, at: Size = 0 }

pub type Motion = resting | moving(Move)

pub type Bridge {
  pub readonly pose: Pose = pose.parked,
  pub readonly motion: Motion = :resting,
  pub readonly aircraft: Aircraft? = none,
}
  // **Clearance.** The bridge is never too close to a wing, an engine or the fuselage.
  claim is_clear(@aircraft, @pose)
  claim if @motion is :moving(move) {
    move.poses.get(move.at) == @pose and route.is_safe(@aircraft, move.poses)
  }

  // **Speed.** The bridge never jumps, and it creeps near the fuselage.
  claim every method { route.is_paced(@aircraft, old @pose, @pose) }

pub fn Bridge.new() -> Bridge { Bridge {} }

pub fn Bridge.is_parked(self) -> Bool { @motion is :resting and @pose == pose.parked }

// ## Commands

pub fn Bridge.obey(edit self, command: Command, outlines: [Outline]) fails Refusal {
  // A command that's refused changes nothing.
  claim if fails { identical(self, old self) }

  // Only time moves the bridge.
  claim @pose == old @pose

  match command {
    :select(name, stop) => {
      outline = outlines.first_where(each => each.name == name) else fail Refusal.unknown_aircraft
      @select(Aircraft(outline, stop))
    }
    :depart => @depart()
    :nudge(nudge) => @start_move([@pose.nudged(nudge) else fail Refusal.beyond_travel])
    :stop => @motion = :resting
  }
}

fn Bridge.select(edit self, take arrival: Aircraft) {
  if @aircraft is not none { fail Refusal.occupied }
  if not @is_parked() { fail Refusal.not_parked }
  if not clearance.leaves_room_to_swing(arrival) or not is_clear(arrival, @pose) {
    fail Refusal.too_close
  }

  @aircraft = arrival
}

fn Bridge.depart(edit self) {
  if @aircraft is none { fail Refusal.no_aircraft }
  if not @is_parked() { fail Refusal.not_parked }
  @aircraft = none
}

fn Bridge.start_move(edit self, waypoints: [Pose]) {
  if @motion is :moving(_) { fail Refusal.busy }
  @motion = :moving(Move { poses: route.through(@aircraft, @pose, waypoints) })
}

// ## Time

pub fn Bridge.tick(edit self) {
  if edit @motion is :moving(move) {
    if move.at + 1 < move.poses.size { move.at += 1 }
    @pose = move.poses[move.at]
    if move.at + 1 == move.poses.size { @motion = :resting }
  }
}

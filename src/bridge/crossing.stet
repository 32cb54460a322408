// Whether passengers may cross to the aircraft, and whether the whole way is open.
part of bridge

// How far the floor may be above or below the sill while people cross.
const max_step_to_sill = 25

pub type Hazard = slope | step

// Whether passengers may cross.
pub type Crossing = yes | hold(Hazard) | not_docked

// ## As the claims state it

// The bridge is at a door, and its floor is within 25 mm of the sill. It slopes by at most 1 in 12,
// both now and once it has reached the sill.
pub spec fn is_safe_to_cross(motion: Motion, at: Pose, load: Load) -> Bool {
  motion is :docked(berth)
    and is_at(at, berth)
    and (at.height - berth.door.sill(load)).abs() <= 25
    and 12 * (at.height - 4000).abs() <= at.reach
    and 12 * (berth.door.sill(load) - 4000).abs() <= at.reach
}

// People could walk all the way between the terminal and the cabin.
pub spec fn Bridge.is_walkable(self) -> Bool {
  is_safe_to_cross(@motion, @pose, @load)
    and @motion is :docked(berth)
    and @open_doors.has(:named(berth.door.name))
}

// Why a docked bridge can't be crossed. A floor that's already too steep comes before a step.
pub spec fn Bridge.is_held_by(self, hazard: Hazard) -> Bool {
  :docked(berth) = @motion else return false
  sill = berth.door.sill(@load)
  is_steep = 12 * (@pose.height - 4000).abs() > @pose.reach
  will_be_steep = 12 * (sill - 4000).abs() > @pose.reach
  has_step = (@pose.height - sill).abs() > 25
  match hazard {
    :slope => is_steep or (will_be_steep and not has_step)
    :step => has_step and not is_steep
  }
}

// ## As the bridge works it out

pub fn Bridge.crossing(self) -> Crossing {
  // **Crossing.** Passengers may cross exactly when it's safe.
  claim (result is :yes) == is_safe_to_cross(@motion, @pose, @load)
  claim every hazard: Hazard { (result == :hold(hazard)) == @is_held_by(hazard) }

  crossing_at(@motion, @pose, @load)
}

pub fn Bridge.has_open_way(self) -> Bool { is_way_open(@motion, @pose, @load, @open_doors) }

// The next three take a bridge's fields loose, because they're used partway through a change. Until
// `note_crossing` has run, the bridge may break its type's claims, and such a value can't be passed
// to any function, even as `self`. For a whole bridge, use `crossing` and `has_open_way`.

// Ends each change that could let passengers across. The docking becomes ready if it's now safe to
// cross, and a waiting flight begins if the way is open.
fn note_crossing(
  edit last_ready: Int,
  edit stage: Stage,
  docking: Int,
  motion: Motion,
  at: Pose,
  load: Load,
  open_doors: Set<DoorId>,
) {
  if crossing_at(motion, at, load) is :yes { last_ready = docking }
  if stage is :waiting(waiting) and is_way_open(motion, at, load, open_doors) {
    stage = :begun(waiting)
  }
}

fn crossing_at(motion: Motion, at: Pose, load: Load) -> Crossing {
  :docked(berth) = motion else return :not_docked
  sill = berth.door.sill(load)
  if not at.has_acceptable_slope() { return :hold(:slope) }
  if (at.height - sill).abs() > max_step_to_sill { return :hold(:step) }

  // The floor is about to reach the sill, so its slope has to be acceptable there too.
  leveled = Pose { ..at, height: sill }
  if leveled.has_acceptable_slope() { :yes } else { :hold(:slope) }
}

// The way is open if it's safe to cross, and the door that the bridge is at is open by name.
fn is_way_open(motion: Motion, at: Pose, load: Load, open_doors: Set<DoorId>) -> Bool {
  motion is :docked(berth)
    and crossing_at(motion, at, load) is :yes
    and open_doors.has(:named(berth.door.name))
}

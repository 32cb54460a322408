// The commands that start and stop a move, and the order to park.
part of bridge

// ## Starting a move

fn Bridge.dock(edit self, name: Name) {
  claim if (old self).can_dock(name) { succeeds }
  claim if succeeds { @goes_straight_in_if_lined_up() }

  // Any reason about the door that's named comes between the two halves of `check_may_move`.
  @check_not_locked()
  aircraft = @aircraft else fail Refusal.no_aircraft
  door =
    aircraft.outline.doors.first_where(each => each.name == name) else fail Refusal.unknown_door
  if @motion is :docked(current) and current.door.name == name { fail Refusal.already_docked }
  @check_ready_to_start()

  berth = planner.berth(aircraft, door) else fail Refusal.beyond_travel
  goal = berth.at_height(door.sill(@load))
  poses = route.through(@aircraft, @pose, planner.waypoints_to_door(@aircraft, @pose, goal))
  if not goal.has_acceptable_slope() { fail Refusal.too_steep }
  @set_off(:dock(berth), poses)
}

fn Bridge.park(edit self) {
  claim if (old self).can_park() { succeeds }

  @check_may_move()
  if @is_parked() { return }
  poses = route.through(@aircraft, @pose, planner.waypoints(@aircraft, @pose, pose.parked))
  @set_off(:park, poses)
}

fn Bridge.nudge(edit self, nudge: Nudge) {
  claim if (old self).can_nudge(nudge) { succeeds }

  @check_may_move()
  goal = @pose.nudged(nudge) else fail Refusal.beyond_travel
  if goal == @pose { return }
  prove if route.is_open(@aircraft, @pose, goal) { route.can_drive(@aircraft, @pose, goal) } by {
    route.open_way_can_be_driven(@aircraft, @pose, goal)
  }

  poses = route.through(@aircraft, @pose, [goal])
  @set_off(:nudge, poses)
}

// Starts along a route that has been checked. Leaving the door uses up any order to park.
fn Bridge.set_off(edit self, take purpose: Purpose, take poses: List<Pose>) {
  proved require @is_free_to_move()
  proved require poses.first() == @pose and route.is_safe(@aircraft, poses)
  proved require if purpose is :dock(berth) {
    serves(berth, @aircraft) and poses.last() is some(end) and is_at(end, berth)
  }

  @motion = :moving(Move { purpose, poses: Frozen.of(poses) })
  @has_park_order = false
}

fn Bridge.check_may_move(self) {
  @check_not_locked()
  @check_ready_to_start()
}

// These refuse a move ahead of any other reason.
fn Bridge.check_not_locked(self) {
  if @stage is :begun(_) { fail Refusal.in_use }
  if @is_blocked { fail Refusal.blocked }
}

fn Bridge.check_ready_to_start(self) {
  @check_doors_closed()
  if @motion is :moving(_) { fail Refusal.busy }
}

// ## Stopping

fn Bridge.stop(edit self) {
  @end_move()
  @withdraw_park_order()
}

// A docked bridge stays docked, and goes on following the sill.
fn Bridge.end_move(edit self) {
  if @motion is :moving(_) { @motion = :resting }
}

// ## The order to park, which autopark.stet carries out

fn Bridge.give_park_order(edit self) {
  if @motion is not :docked(_) { fail Refusal.not_docked }
  @has_park_order = true
}

fn Bridge.withdraw_park_order(edit self) { @has_park_order = false }

// ## For the claims

spec fn Bridge.can_dock(self, name: Name) -> Bool {
  @is_free_to_move()
    and not (@motion is :docked(current) and current.door.name == name)
    and @aircraft is some(aircraft)
    and aircraft.outline.doors.first_where(each => each.name == name) is some(door)
    and planner.berth(aircraft, door) is some(berth)
    and 12 * (door.sill(@load) - 4000).abs() <= berth.reach
    and planner.has_way(@aircraft, @pose, berth.at_height(door.sill(@load)))
}

pub spec fn Bridge.can_park(self) -> Bool {
  @is_free_to_move() and planner.has_way(@aircraft, @pose, pose.parked)
}

spec fn Bridge.can_nudge(self, nudge: Nudge) -> Bool {
  @is_free_to_move() and @pose.nudged(nudge) is some(goal) and route.is_open(@aircraft, @pose, goal)
}

spec fn Bridge.is_free_to_move(self) -> Bool {
  not @is_blocked
    and @open_doors.is_empty()
    and @motion is not :moving(_)
    and @stage is not :begun(_)
}

spec fn Bridge.is_heading(self, purpose: Purpose, goal: Pose) -> Bool {
  @motion is :moving(move) and move.purpose == purpose and move.goal() == goal
}

spec fn Bridge.goes_straight_in_if_lined_up(self) -> Bool {
  :moving(move) = @motion else return false
  goal = move.goal() else return false
  is_lined_up = @pose.swing == goal.swing
    and @pose.reach <= goal.reach
    and (@pose.height - goal.height).abs() <= 100
  not is_lined_up or route.goes_straight_in(move.poses, goal)
}

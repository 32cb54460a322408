// The commands that tell the bridge about an aircraft's turn at the gate, from its arrival until it
// departs.
part of bridge

// ## The aircraft

fn find_outline(outlines: [Outline], name: Name) -> read Outline {
  outlines.first_where(each => each.name == name) else fail Refusal.unknown_aircraft
}

// Places an aircraft at an empty gate, or corrects the stop of the one that's there. It's there
// whatever we answer, so it's never refused for being too close.
fn Bridge.select(edit self, outline: Outline, stop: Stop) {
  claim succeeds == (old self).can_select(outline, stop)
  claim if succeeds {
    @aircraft is some(arrival)
      and arrival.outline == outline
      and arrival.stop == stop
      and @motion == if old @motion is :moving(_) { :resting } else { old @motion }
  }

  if @aircraft is some(present) {
    is_correction = outline == present.outline and stop != present.stop
    if not is_correction or @motion is :docked(_) { fail Refusal.occupied }
  } else {
    @load = 100
  }

  @end_move()  // No route has been checked against this stop.
  arrival = Aircraft(outline, stop)
  @is_blocked = not clearance.leaves_room_to_swing(arrival) or not is_clear(arrival, @pose)
  @aircraft = arrival
}

spec fn Bridge.can_select(self, outline: Outline, stop: Stop) -> Bool {
  present = @aircraft else return true
  present.outline == outline and present.stop != stop and @motion is not :docked(_)
}

fn Bridge.depart(edit self) {
  @check_no_flight()
  @check_has_aircraft()
  @check_doors_closed()
  if not @is_parked() and not @is_blocked { fail Refusal.not_parked }
  @aircraft = none
  @is_blocked = false
  @stage = :idle
}

fn Bridge.set_load(edit self, load: Load) {
  @check_has_aircraft()
  @load = load
  note_crossing(edit @last_ready, edit @stage, @dockings, @motion, @pose, @load, @open_doors)
}

fn Bridge.check_has_aircraft(self) {
  if @aircraft is none { fail Refusal.no_aircraft }
}

// ## Doors

// The door is the crew's to open, so this is never refused for where the bridge is.
fn Bridge.open_door(edit self, door: DoorId) {
  @check_has_door(door)
  @end_move()
  @open_doors.add(door)
  note_crossing(edit @last_ready, edit @stage, @dockings, @motion, @pose, @load, @open_doors)
}

fn Bridge.close_door(edit self, door: DoorId) {
  @check_has_door(door)
  @open_doors.swap_remove(door)
}

fn Bridge.check_has_door(self, door: DoorId) {
  aircraft = @aircraft else fail Refusal.no_aircraft
  if door is :named(name) and not aircraft.outline.doors.any(each => each.name == name) {
    fail Refusal.unknown_door
  }
}

fn Bridge.check_doors_closed(self) {
  if not @open_doors.is_empty() { fail Refusal.door_open }
}

// ## Flights

fn Bridge.open_flight(edit self, opened: Flight) {
  @check_has_aircraft()
  @check_no_flight()
  @stage = :waiting(opened)
  note_crossing(edit @last_ready, edit @stage, @dockings, @motion, @pose, @load, @open_doors)
}

fn Bridge.finish_flight(edit self) {
  @stage = match @stage {
    :idle | :closed(_) => fail Refusal.no_flight
    :begun(finished) if finished.direction is :boarding => :closed(finished.name)
    :begun(_) | :waiting(_) => :idle
  }
}

fn Bridge.check_no_flight(self) {
  if @stage.is_open() { fail Refusal.flight_open }
}

// The bridge and the aircraft at its gate, with the rules for changing them. Nothing here waits.
import ./aircraft { Aircraft, Stop }
import ./clearance { is_clear }
import ./fleet { Name, Outline }
import ./pose { Pose }
import ./refusal { Refusal }

pub type Command = select(Name, Stop) | depart

pub type Bridge { pub readonly pose: Pose = pose.parked, pub readonly aircraft: Aircraft? = none }
  // **Clearance.** The bridge is never too close to a wing, an engine or the fuselage.
  claim is_clear(@aircraft, @pose)

pub fn Bridge.new() -> Bridge { Bridge {} }

pub fn Bridge.obey(edit self, command: Command, outlines: [Outline]) fails Refusal {
  // A command that's refused changes nothing.
  claim if fails { identical(self, old self) }

  match command {
    :select(name, stop) => {
      outline = outlines.first_where(each => each.name == name) else fail Refusal.unknown_aircraft
      @select(Aircraft(outline, stop))
    }
    :depart => @depart()
  }
}

fn Bridge.select(edit self, take arrival: Aircraft) {
  if @aircraft is not none { fail Refusal.occupied }
  if not clearance.leaves_room_to_swing(arrival) or not is_clear(arrival, @pose) {
    fail Refusal.too_close
  }

  @aircraft = arrival
}

fn Bridge.depart(edit self) {
  if @aircraft is none { fail Refusal.no_aircraft }
  @aircraft = none
}

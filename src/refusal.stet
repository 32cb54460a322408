// Why a command wasn't carried out. A caller gets the case's name and the message.
import ./clearance { Part }

pub table Refusal  | message: Str {
  unknown_aircraft | "the fleet has no such aircraft"
  unknown_door     | "the aircraft has no such door"
  no_aircraft      | "no aircraft is at the gate"
  occupied         | "an aircraft is already at the gate"
  no_flight        | "no flight is open"
  flight_open      | "a flight is open"
  in_use           | "there may be people in the tunnel"
  blocked          | "the aircraft stopped too close for the bridge to move"
  not_parked       | "the bridge isn't parked"
  not_docked       | "the bridge isn't docked"
  busy             | "the bridge is moving"
  door_open        | "the aircraft's door is open"
  already_docked   | "the bridge is already at that door"
  too_steep        | "the floor would be too steep"
  beyond_travel    | "the bridge can't go that far"
  engine_clearance | "the move would enter the clearance around an engine"
  wing_clearance   | "the move would enter the clearance around a wing"
  hits_fuselage    | "the move would hit the fuselage"
}

pub table too_close_to(part: Part) -> Refusal {
  :engine   => :engine_clearance
  :wing     => :wing_clearance
  :fuselage => :hits_fuselage
}

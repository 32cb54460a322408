// Why a command wasn't carried out. A caller gets the case's name and the message.

pub table Refusal  | message: Str {
  unknown_aircraft | "the fleet has no such aircraft"
  no_aircraft      | "no aircraft is at the gate"
  occupied         | "an aircraft is already at the gate"
  too_close        | "the retracted bridge would have no room to swing"
}

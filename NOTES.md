# Notes

## Open questions
- Should opening a flight stop a bridge that's already parking itself? Rule 16 is taken to be about
  setting off. Once the bridge has left the door it's an ordinary park, which a flight doesn't stop.

## What must always hold
1. The bridge never moves into, or within, the clearance of an aircraft that it's been told is at the
   gate, and never hits its fuselage. A move that would is refused before any of it is made. At a
   blocked gate it doesn't move at all.
2. The bridge never retracts, extends or swings while any door that was reported open hasn't itself
   been reported closed.
3. Each docking is reported ready once, as soon as it's safe to cross, and never again.
4. Passengers are never told that they may cross unless the bridge is at the door, its floor is level
   with the sill, and its slope is acceptable and will stay so until a caller changes something.
5. The bridge never jumps, and it creeps when it's near the fuselage.
6. A docked bridge follows the sill.
7. A watcher is told every report that it asked for, once and in order, or else is disconnected. That
   includes every change of the notice, even as it switches between `watch` and `watch notices`.
8. A docking is at the door that was named, on the aircraft at the gate, and its reports are true of it.
9. A command is refused only for a reason, and a move that's accepted arrives unless it's stopped.
10. A bridge that's lined up with a door docks without retracting. It's lined up if it's at exactly that
    door's swing, at or short of its reach, and at most 100 mm from its sill.
11. The notice shows boarding or deplaning exactly while that flight is open, it's safe to cross, and
    the door that the bridge is docked at is open by name.
12. Once the notice has invited passengers across, the bridge never retracts, extends, swings or
    undocks until that flight is finished, even with every door closed.
13. An `autopark` order is never forgotten. It stands until the bridge leaves the door, or an
    `autopark off` or a `stop` withdraws it. The bridge parks as soon as rules 1, 2 and 16 let it.
14. The bridge never leaves a door by itself unless an order from that same docking still stands.
15. Once a stop has been corrected, every move and docking goes by the new stop, and no open door or
    flight is forgotten.
16. The bridge never parks itself while a flight is open, whether or not that flight has begun.
17. A mistyped command never costs a caller who has had an `ok` the connection, unless the line is
    overlong.

## Other rules
- If crossing becomes unsafe after a docking's one `ready`, the bridge reports `hold` and then `resume`.
- `ready` doesn't wait for the aircraft's door. It tells the crew that they may open it.
- A `dock` is refused if the floor would be too steep. If the sill moves out of range during the
  approach, the bridge docks and holds. A docking that's never safe has no `ready`.
- The clock doesn't make up lost time, so the bridge stands still while the server is busy.
- There's no sign-in, so anyone who can connect may command the bridge.
- There's no heartbeat. A watcher learns that the server has gone only by its connection closing.
- Nothing is saved, so after a restart dockings count from 1.
- The bridge's size, speeds, clearance and slope are the figures in README.md.
- An aircraft arrives with its doors closed. A name that isn't in the fleet gets `error unknown_aircraft`,
  even at an occupied gate.
- A stop's figures are compared as numbers, so `0.00` doesn't correct `0`, and a skew of -180 does
  correct one of 180.
- Room to swing means a full circle, so a stop within it blocks the gate even behind the pivot. At a
  gate that isn't blocked, the way back to the parking place is always clear.
- The clearance applies at every height, and a move is refused 25 mm short of it. A nudge may bring
  the bridge within 20 mm of the fuselage. A pose that's exactly on a limit is allowed.
- There's one move at a time, and any caller may stop it. It goes on if its caller disconnects.
- `door open` is accepted wherever the bridge is, and stops any move. An open door forbids every move,
  since someone may be standing in it. A docked bridge still follows the sill, even after a `stop`.
- A docking begins when a `dock` move reaches the door. An approach that's stopped isn't one, and nor
  is nudging the bridge up to a door. Any move from a door ends the docking.
- `park` when parked, and a nudge of 0, do nothing. They're accepted whenever the bridge may move.
- A flight belongs to the gate. Any caller may finish it, and it stays open if its caller disconnects.
- An `autopark` order doesn't wait for the floor to level. Any caller may withdraw it. It's used up at
  `undocked`, even if a `door open` stops the park before it has moved.
- An event's `eta` is the one from when the notice changed, however late a watcher reads it. A bridge
  that's approaching never has an `eta` below 1.
- Events aren't replayed, so a watcher that reconnects goes by the status that `watch` gives it. One
  that falls over 10,000 events behind gets `error behind`, and is disconnected. That counts all of the
  gate's events, even for a watcher that's sent only the notices.
- 15 silent minutes end a connection, unless it's watching. Bad arguments get `error usage`, and a
  blank line gets nothing.
- A name is 1 to 32 letters, digits or dashes. Anything else in a name's place is a bad argument.
- A line that isn't finished is never obeyed, and a silent minute partway through one ends any
  connection.
- The server won't start if the fleet file has a mistake, such as a sill that the bridge can't reach.
  An outline has at most 16 doors, 8 engines a side and 32 corners a polygon, and no length over 100 m.

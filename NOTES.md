# Notes

## What must always hold
1. **Clearance.** The bridge never moves into, or within, the clearance of an aircraft that it's been
   told is at the gate, and never hits its fuselage. A move that would is refused before any of it is
   made. At a blocked gate it doesn't move at all.
2. **A corrected stop.** Once a stop has been corrected, every move and docking goes by the new stop,
   and no open door or flight is forgotten.
3. **People on the bridge.** The bridge never retracts, extends, swings or undocks while a door that was
   reported open hasn't itself been reported closed. Nor does it once the notice has invited passengers
   across, until that flight is finished, even with every door closed.
4. **Speed.** The bridge never jumps, and it creeps when it's near the fuselage.
5. **Commands.** A command is refused only for a reason, and a move that's accepted arrives unless it's
   stopped.
6. **Docking.** A docking is at the door that was named, on the aircraft at the gate, and its reports
   are true of it. A bridge that's lined up with the door, as README.md defines that, docks without
   retracting. A docked bridge follows the sill.
7. **Crossing.** Passengers are never told that they may cross unless the bridge is at the door, its
   floor is level with the sill, and its slope is acceptable and will stay so until a caller changes
   something. Each docking is reported ready once, as soon as that's so, and never again.
8. **The notice.** It shows boarding or deplaning exactly while that flight is open, it's safe to cross,
   and the door that the bridge is docked at is open by name.
9. **The order to park.** An `autopark` order stands until the bridge leaves the door, or an
   `autopark off` or a `stop` withdraws it. The bridge leaves a door by itself only for an order from
   that same docking, and does so as soon as no flight is open and rules 1 and 3 let it. It never *sets
   off* by itself while a flight is open, begun or not, and a flight that opens afterward doesn't stop it.
10. **Watchers.** A watcher is told every report that it asked for, once and in order, or else is
    disconnected. That includes every change of the notice, even as it switches between `watch` and
    `watch notices`.
11. **Typos.** A mistyped command never costs a caller who has had an `ok` the connection, unless the
    line is overlong.

## Other rules
**The aircraft**
- An aircraft arrives with its doors closed. A name that isn't in the fleet gets `error unknown_aircraft`,
  even at an occupied gate.
- A stop's figures are compared as numbers, so `0.00` doesn't correct `0`, and a skew of -180 does
  correct one of 180.
- Room to swing means a full circle, so a stop within it blocks the gate even behind the pivot.
- An outline has at most 16 doors, 8 engines a side and 32 corners a polygon, and no length over 100 m.
  A sill that the bridge can't reach is a mistake in the fleet file.

**Moves**
- There's one move at a time. A move, a flight and an order to park belong to the gate, so any caller
  may end them, and they outlast the connection that began them.
- A move that has several reasons to be refused gets the first of `in_use`, `blocked`, a `dock`'s
  `no_aircraft`, `unknown_door` or `already_docked`, and then `door_open`, `busy`, `beyond_travel`, what's
  in its way, and `too_steep`.
- The clearance applies at every height, and a move is refused 25 mm short of it. A nudge may bring
  the bridge within 20 mm of the fuselage. A pose that's exactly on a limit is allowed.
- `park` when parked, and a nudge of 0, do nothing. They're accepted whenever the bridge may move.
- An order to park doesn't wait for the floor to level.
- The clock doesn't make up lost time, so the bridge stands still while the server is busy.

**Dockings**
- A docking begins when a `dock` move reaches the door. An approach that's stopped isn't one, and nor
  is nudging the bridge up to a door. Any move from a door ends it. They count from 1 at each start.
- `ready` doesn't wait for the aircraft's door. It tells the crew that they may open it.
- If the sill moves during the approach so that the floor would be too steep, the bridge docks and
  holds. A docking that's never safe has no `ready`.

**Connections**
- Events aren't replayed, so a watcher that reconnects goes by the status that `watch` gives it. It
  learns that the server has gone only by its connection closing.
- A watcher that falls over 10,000 events behind gets `error behind`, and is disconnected. That counts
  all of the gate's events, even for a watcher that's sent only the notices.
- An event's `eta` is the one from when the notice changed, however late a watcher reads it. A bridge
  that's approaching never has an `eta` below 1.
- 15 silent minutes end a connection, unless it's watching. A silent minute partway through a line ends
  any connection, and a line that isn't finished is never obeyed.
- Bad arguments get `error usage`, and a blank line gets nothing. A name is 1 to 32 letters, digits or
  dashes, and anything else in a name's place is a bad argument.

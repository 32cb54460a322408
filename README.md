# Passenger boarding bridge

This program plays the passenger boarding bridge at one airport gate, so that an airline's boarding
notices can follow what the bridge is really doing. It's a TCP server that takes one command on each line.

Callers tell it which aircraft has arrived and where it stopped, and then ask it to dock at a door. It
plans a way around the wings and engines, and slows down near the fuselage. Once it has docked, it
reports when passengers may cross, and keeps its floor level with the door's sill as the cabin empties.
It also keeps the notice that the gate's screens show.

## Running it
Build the server, and start it with the sample fleet of three aircraft:

    stet build
    tmp/main --listen 127.0.0.1:9000 --fleet fleet.json --speed 10

A real docking takes about a minute. `--speed 10` runs the bridge ten times faster, and the most is 100.
There's no sign-in, so listen only where every caller is trusted.

## A whole turn
A *turn* is an aircraft's stay at the gate, from its arrival until it departs. To follow this one,
connect from another terminal with something like `nc 127.0.0.1 9000`. Type each line that's marked `>`,
without the mark. Where a line begins with `#`, wait for the events below it before you go on.

First ask to be sent every event. Then say that an A320 has stopped with its nose 15 m out from the
bridge's pivot and 18 m to its left, and that the passengers of flight BA431 are waiting to get off.

    > watch
    ok bridge=parked cross=no swing=0.00 reach=12000 height=4000 slope=0.00
    > select A320 15000 18000 0
    ok
    event selected aircraft=A320
    > deplane BA431
    ok
    event notice show=wait flight=BA431 for=deplaning why=bridge

Driving straight out would come too close to the wing, so that's refused. `dock` finds its own way to
the front door, L1.

    > nudge reach 30000
    error wing_clearance: the move would enter the clearance around a wing
    > dock L1
    ok
    event approaching at=L1
    event notice show=wait flight=BA431 for=deplaning why=approaching eta=68
    # Wait about 7 seconds, for `ready`.
    event slowing
    event docked at=L1 docking=1
    event ready docking=1 swing=35.90 reach=24689 height=3380 slope=-2.51
    event notice show=wait flight=BA431 for=deplaning why=door

Report the door open by its name, and the notice lets the passengers off. As the cabin empties, the sill
rises, and the notice holds them back until the floor has caught up. The bridge can't be moved until
`finish` says that the last of them is through.

    > door open L1
    ok
    event door open at=L1
    event notice show=deplaning flight=BA431
    > load 0
    ok
    event hold docking=1 reason=step
    event notice show=paused flight=BA431 for=deplaning why=step
    # Wait a moment, for `resume`.
    event resume docking=1
    event notice show=deplaning flight=BA431
    > park
    error in_use: there may be people in the tunnel
    > finish
    ok
    event notice show=none

Board the next flight, shut the door and park the bridge. The aircraft can then leave.

    > board BA432
    ok
    event notice show=boarding flight=BA432
    > finish
    ok
    event notice show=closed flight=BA432
    > door closed L1
    ok
    event door closed at=L1
    > park
    ok
    event undocked docking=1
    event parking
    # Wait about 7 seconds, for `parked`.
    event parked
    > depart
    ok
    event departed
    event notice show=none

## The gate
Lengths are whole millimeters, and angles are degrees with up to two places. The origin is the
bridge's pivot. The x axis points straight out from the terminal, y is to its left, and angles grow
from x toward y. An aircraft parks nose in, and its doors face the bridge if its y is positive.

| | |
|-|-|
| Travel | swing -90 to 90, reach 12,000 to 45,000, height 2000 to 6000 |
| Parked | swing 0, reach 12,000, height 4000, which is the floor's height at the pivot |
| Size | the tunnel is 3000 wide, and ends in a round cab that's as wide |
| Speed | 500 a second, or 100 within 2000 of the fuselage. It lifts at 100 a second |
| Clearance | 1500 around each wing and engine. It docks 50 from the door |
| Crossing | the floor is within 25 of the sill, and slopes by at most 1 in 12, both now and at the sill's height |

[fleet.json](fleet.json) has three rough outlines. Each gives the fuselage's length and width, the
doors on the left side with their sills' heights when the cabin is full and empty, and one side's
wing and engines as polygons. A corner is `[aft of the nose, out from the center line]`.
If the file has a mistake, the server says what's wrong and exits with 2. In particular:
- A fuselage has to be at least 1000 wide, and each wing and engine has to have some area.
- A shape's boundary may not cross or touch itself, so list its corners in order round it. A corner
  along a straight edge is fine. So is one that's repeated at once, or the first one again at the end.

## The protocol
Each request is a line, and gets one line back: `ok …`, or `error WORD: …`, which means that nothing
changed. A move is answered when it starts. src/refusal.stet lists why a command can be refused.

Once a connection has had any `ok`, an unknown command gets `error unknown_command`, and leaves the
connection and its watching as they were. Before that, it gets `error unknown_command: goodbye` and ends
the connection, so nothing in an HTTP request is obeyed. A line over 256 bytes ends it at any time.

| Request | |
|-|-|
| `fleet` | Lists the aircraft and their doors |
| `status` | Gives the bridge's state as `name=value` fields. `cross=yes` means that passengers may cross. It ends with the notice, unless that's `show=none` |
| `notice` | Gives the notice |
| `watch` | Gives the status, and from then on sends every event to this connection |
| `watch notices` | Gives the notice, and from then on sends only `notice` events. A connection's latest `watch` of either kind is the one that counts |
| `select AIRCRAFT X Y SKEW` | An aircraft has stopped with its nose at X, Y, and its tail turned by SKEW. This ends any move. Send it again to correct the stop |
| `dock DOOR` | Drives to a door, and then follows its sill |
| `nudge swing\|reach\|height AMOUNT` | Moves one axis by that much, which may be negative |
| `park` | Drives back to the parking place |
| `autopark on\|off` | Leaves an order for a docked bridge to park itself once the doors are shut and any flight is finished, or withdraws it |
| `stop` | Ends the current move, and withdraws any order to park |
| `door open\|closed [DOOR]` | Says what one of the aircraft's doors has done |
| `load PERCENT` | Says how full the cabin is, which moves the sill |
| `deplane FLIGHT`, `board FLIGHT` | Opens a flight on the aircraft at the gate, wherever the bridge is. One may be open at a time |
| `finish` | The tunnel is empty. This ends the flight, whatever the doors are doing |
| `depart` | The aircraft has left. No flight may be open, its doors must be closed, and the bridge parked or the gate blocked |

**Docking.** A bridge is lined up if it's at exactly the door's swing, at or short of its reach, and at
most 100 from the sill. It then levels its floor where it stands, and goes straight in. Any other
approach first retracts as far as it needs to swing and lift away from the fuselage. Either is a new
docking, with its own `ready`.

**Doors.** Each stays open until it's itself reported closed, and the reports that name none count as
one more door. `door open` is accepted wherever the bridge is, and stops any move. While any door is
open, every move is refused and `status` has `door=open`. It also lists the named ones in the fleet
file's order, as `open=L1,L2`. Saying what's already so gives no event.

**A blocked gate.** An empty gate accepts any aircraft in the fleet, wherever the bridge is. If its
stop leaves the retracted bridge no room to swing, or the bridge stands closer to it than a move may
go, the reply is `ok blocked`. Until it departs or a corrected stop frees the gate, `status` has
`blocked=yes`, and every `dock`, `nudge` and `park` gets `error blocked`, ahead of any other reason.

**A corrected stop.** Unless the bridge is docked, a `select` of the aircraft that's at the gate, with
different figures, corrects its stop. It ends any move, and has the replies and events of a first
`select`, followed by any notice. The new stop decides afresh whether the gate is blocked, so one that
leaves it blocked gives `ok blocked` and `blocked` again. The doors, load and flight stay as they were.
A docked bridge, another aircraft of the fleet, or the same figures again get `error occupied`.

**Flights.** The way is open when `status` has `cross=yes`, and the door that the bridge is docked at
is open by name. A flight has begun once the way has been open at any moment since it was opened. From
then until its `finish`, every `dock`, `nudge` and `park` gets `error in_use`, and the floor still
follows the sill. While a flight is open, `depart` gets `error flight_open`. Both come ahead of any
other reason.

| Notice | |
|-|-|
| `show=deplaning flight=F`, `show=boarding flight=F` | A flight is open, and so is the way |
| `show=wait flight=F for=deplaning\|boarding why=W` | A flight is open, and hasn't begun |
| `show=paused`, with the same fields | It has begun, but the way isn't open |
| `show=closed flight=F` | A boarding that had begun is finished. This lasts until the next flight opens or the aircraft departs |
| `show=none` | Any other time |

W is the first that applies of `blocked`, `approaching`, `bridge` (it isn't docked), `slope` or `step`,
and `door`. `approaching` is followed by `eta=S`, the seconds until it docks, rounded up. Those are the
bridge's own seconds, whatever the `--speed`.

**The order to park.** `autopark on` gets `error not_docked` unless the bridge is docked. The bridge then
parks as soon as every door is shut and no flight is open, which may be at once. Unlike a `park` by hand,
it waits even for a flight that hasn't begun. It's an ordinary park and a change of its own, so its events
follow all those of the request that set it off, even a `notice`. The order stands until it's withdrawn
or the bridge leaves the door, even if its caller disconnects. Meanwhile `status` has `autopark=yes`,
ahead of any notice. Giving or withdrawing it has no event.

| Event | |
|-|-|
| `notice` | The notice has changed to this one. It comes after that change's other events, and the `eta` counting down isn't a change |
| `ready` | Passengers may cross, for the first time in this docking |
| `hold`, `resume` | They may not, because of the `slope` or a `step` to the sill, and then they may again |
| `undocked` | They may not, because the bridge is leaving the door |
| `approaching`, `nudging`, `parking` | A move has begun |
| `slowing` | The bridge has come near the fuselage |
| `docked`, `stopped`, `parked` | The move has ended |
| `blocked` | The aircraft has blocked the gate. It's the last event of that `select` before any `notice`, and `selected` is the first |
| `selected`, `departed`, `door open`, `door closed` | A caller has said so. A named door is given as `at=L2` |

## Limits
Each of these is as intended, and callers have to allow for it.
- **A door that's reported without its name doesn't begin a flight.** The screens go on saying `wait`,
  and once that door is shut a `park`, `dock` or `nudge` is accepted, though people may have walked on.
- **A door that's shut and at once reopened still sets off an order.** The bridge stops short of the
  open door, undocked, and its floor no longer follows the sill. It can't dock until the door is shut
  again, and the order is used up.
- **An order can wait forever, and no event says so.** It waits for a `finish` that nobody sends, or for
  a door that was reported open both with and without its name, and closed only one way.
- **A restart forgets an aircraft that's still there,** with its doors, load, flight and order, and the
  bridge counts as parked. Report the aircraft and any open door again before moving it.
- **An aircraft that isn't in the fleet has no clearance.** Its `select` is refused, and doesn't stop
  the bridge or block the gate.
- **A docked bridge's stop can't be corrected.** It has to leave the door first, going by the old stop.
- **`finish` names no flight,** so a late repeat ends the next one, and the tunnel's protection with it.
  With an order standing, the bridge then leaves as soon as the doors are shut.
- **An aircraft arrives full.** `load` is refused before `select`, so send it afterward. Until then the
  bridge goes by the full cabin's sill, and may invite passengers onto a floor that's below the real one.
- **Nothing halts the floor while it follows the sill,** not even `stop`. Only another `load` puts a
  mistyped one right.

## What's proved
The compiler proves the statements below for any aircraft's outline, and for any commands in any order.
They go by what callers have reported, so they don't protect an aircraft whose `select` was refused,
such as one that isn't in the fleet. They hold until the server stops, since a restart forgets the
aircraft, its open doors, the flight and any order to park.

They use these words:
- A *move* is a `dock`, a `nudge` or a `park`.
- A *tick* is a tenth of a second of the bridge's time.
- A *pose* is where the bridge is, given by its swing, reach and height.
- It's *safe to cross* when the bridge is docked, its floor is within 25 mm of the sill, and the floor
  slopes by at most 1 in 12, both now and once it has reached the sill.

**Keeping safe**
- Once a door is reported open, the bridge doesn't retract, extend, swing or undock until that same door
  is reported closed.
- Once the notice has shown a flight as boarding or deplaning, the bridge doesn't retract, extend, swing
  or undock until that flight's `finish`. Meanwhile every move is refused as `in_use`. A `door open` that
  names no door never starts this protection.
- The bridge only moves from and to poses that pass the clearance check, which measures how far it is
  from the fuselage and from each wing and engine. The server makes that check as it runs. It checks the
  bridge's pose when an aircraft arrives or its stop is corrected, and it checks every tick of a move
  before the move starts.
- The gate is blocked exactly when the bridge's pose fails that check, or the aircraft is measured to
  leave the bridge no room to swing. At a blocked gate the bridge doesn't move at all, and every move is
  refused as `blocked`.
- The bridge never goes further in one tick than its speed allows. It keeps to the slow speed wherever
  it's measured to be within 2000 mm of the fuselage.

**The aircraft and its flights**
- An empty gate accepts a `select` of any aircraft in the fleet, and places that aircraft at the stop
  that was given. It stays there until it departs or its stop is corrected.
- While an aircraft is at the gate, a `select` is accepted only as a correction. That's exactly when it
  names the same aircraft, its figures are different, and the bridge isn't docked.
- After a correction, every move and docking goes by the new stop. The doors, the load and the flight
  stay as they were.
- While an aircraft is at the gate, `load` is always accepted. So are `door open` and `door closed`, if
  they name one of its doors or name no door.
- A flight may be opened exactly when an aircraft is at the gate and no other flight is open.
- `finish` is accepted exactly when a flight is open, and nothing else ends a flight.
- Opening or finishing a flight doesn't move or stop the bridge, except that a `finish` may let an order
  to park go ahead.
- The aircraft may `depart` exactly when no flight is open, no door is open, and either the bridge is
  parked or the gate is blocked.

**Moves**
- A move isn't refused without a reason. It's accepted whenever all of these are true:
  - No door is open, the gate isn't blocked, no flight has begun, and no other move is under way.
  - Its goal is within the bridge's travel.
  - Its way passes the clearance check. For a `dock` or a `park`, it's enough that the long way round
    would pass, which is to retract fully, swing and extend.
  - For a `dock`, the aircraft has that door, the bridge isn't docked at it, and the floor wouldn't be
    too steep there.
- A `dock` at the door where the bridge is already docked is always refused.
- A command of any kind that's refused changes nothing.
- A move goes one step further at every tick until it ends. An accepted `stop`, `door open` or `select`
  ends it at once, and `stop` is always accepted. A bridge that's stopped or parked stays still.
- An accepted move arrives, if no other command comes meanwhile. After a `dock`, the bridge is docked and
  it's safe to cross. After a `park`, it's parked. After a `nudge`, that one axis has moved by just the
  amount that was asked for.
- A `nudge` never overshoots, and never moves another axis on its way, so it can't go around anything.
- The bridge docks at the place that's worked out for the door that was named, on the aircraft that's at
  the gate. It then moves its floor toward that door's sill, at full lifting speed, until they're level.
- A bridge that's lined up with a door docks there without retracting or swinging. It doesn't extend
  until its floor is at the height that the sill had when the `dock` was given.

**The order to park**
- `autopark on` is accepted exactly when the bridge is docked, and nothing else gives an order.
  `autopark off` is always accepted.
- An order ends when the bridge leaves the door, or when an `autopark off` or a `stop` withdraws it. It
  ends at no other time.
- The bridge leaves a door only because a caller sent a move, or because an order was given during that
  same docking.
- An order never sets the bridge off while a flight is open, whether or not the flight has begun. A
  flight that opens after the bridge has set off doesn't stop it.
- While an order stands, the bridge starts to park as soon as every door is shut and no flight is open.
  The proof assumes that the bridge has room to retract fully and swing. That it always has is only tested.
- A bridge that parks itself makes the same move, and gives the same events, as if a caller had sent
  `park` straight after the command that set it off. Those events come after that command's own.

**Events**
- No docking is reported `ready` twice. If it's safe to cross, the docking has been reported `ready`.
- `ready` or `resume` is reported exactly when it becomes safe to cross. Whenever it stops being safe,
  `hold` or `undocked` is reported.
- Once it's safe to cross, only a command can make it unsafe. The bridge's own leveling never does.
- `ready`, `resume`, `hold` and `undocked` each carry the right docking's number, and `ready` gives the
  bridge's real pose.
- `hold` gives the true reason, and is reported again if the reason changes. The reason is `step` if the
  floor is more than 25 mm from the sill and isn't yet too steep. Otherwise it's `slope`.
- Each command or tick gives exactly the events that the table of events calls for, and gives each once.

**The notice**
- The notice shows a flight as boarding or deplaning exactly while three things are true: that flight is
  open, it's safe to cross, and the door that the bridge is docked at has been reported open by name.
- At any other time it shows what the table of notices says, with the right flight and the first reason
  that applies.
- An `eta` is the number of ticks that are left until the bridge docks, divided by ten and rounded up.
- Each change of the notice is reported once, with the new notice. It's reported at no other time.

`stet prove --list-claims` lists the claims behind these statements. Most of them are in src/bridge.stet,
src/bridge/, src/autopark.stet, src/notice.stet and src/reports.stet.

## What's only tested
The proofs don't cover the following, so tests do. `stet test --scripts` runs them.
- **The geometry,** which is worked out in floating point. That includes where an aircraft's shapes lie,
  where the bridge has to stand at a door and whether it can reach that far, and each distance that's
  measured. It also includes whether a stop leaves room to swing, and the way between one tick's pose and
  the next. So it's only tested that retracting is always clear, and that the bridge can always park from
  a gate that isn't blocked. The tests compare the geometry with a plain model, in src/plain.tests. They
  use random outlines with up to 8 engines a side, which stand on either side of the bridge and face any way.
- **Smaller things about a move.** It's only tested that a move goes as fast as it may, that the sill
  moves evenly with the load, and how far the bridge backs out when it isn't lined up. So is when the
  bridge is called `nudging`, `parking` or `stopped`.
- **Which reason a refusal gives.** Only `blocked`, `in_use` and a `depart`'s `flight_open` are proved.
- **The clock.** It's only tested that ticks come ten a second, which sets the bridge's speed in real time.
- **Everything on a connection.** That includes the text of requests, replies and events, the order of
  one change's events, callers that act at once, and the limits on lines and on silence. So it's only
  tested that a watcher gets each event once and in order, even as it switches what it watches, and that
  a typo doesn't cut off a caller who has had an `ok`.
- **Starting up,** which reads the options and checks the fleet file.
- **That nothing panics.** The proofs say nothing about a command or a tick that does.

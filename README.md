# Passenger boarding bridge

This program plays the passenger boarding bridge at one airport gate, so that an airline's boarding
notices can follow what the bridge is really doing. It's a TCP server that takes one command on each line.

Callers tell it which aircraft has arrived and where it stopped, and then ask it to dock at a door. It
plans a way around the wings and engines, and slows down near the fuselage. Once it has docked, it
reports when passengers may cross, and keeps its floor level with the door's sill as the cabin empties.
It also keeps the notice that the gate's screens show.

## Running it
Build the server, and start it with the sample fleet of three aircraft:

    stet build
    tmp/main --listen 127.0.0.1:9000 --fleet fleet.json --speed 10

A real docking takes about a minute. `--speed 10` runs the bridge ten times faster, and the most is 100.
There's no sign-in, so listen only where every caller is trusted.

## A whole turn
A *turn* is an aircraft's stay at the gate, from its arrival until it departs. To follow this one,
connect from another terminal with something like `nc 127.0.0.1 9000`. Type each line that's marked `>`,
without the mark. Where a line begins with `#`, wait for the events below it before you go on.

First ask to be sent every event. Then say that an A320 has stopped with its nose 15 m out from the
bridge's pivot and 18 m to its left, and that the passengers of flight BA431 are waiting to get off.

    > watch
    ok bridge=parked cross=no swing=0.00 reach=12000 height=4000 slope=0.00
    > select A320 15000 18000 0
    ok
    event selected aircraft=A320
    > deplane BA431
    ok
    event notice show=wait flight=BA431 for=deplaning why=bridge

Driving straight out would come too close to the wing, so that's refused. `dock` finds its own way to
the front door, L1.

    > nudge reach 30000
    error wing_clearance: the move would enter the clearance around a wing
    > dock L1
    ok
    event approaching at=L1
    event notice show=wait flight=BA431 for=deplaning why=approaching eta=68
    # Wait about 7 seconds, for `ready`.
    event slowing
    event docked at=L1 docking=1
    event ready docking=1 swing=35.90 reach=24689 height=3380 slope=-2.51
    event notice show=wait flight=BA431 for=deplaning why=door

Report the door open by its name, and the notice lets the passengers off. As the cabin empties, the sill
rises, and the notice holds them back until the floor has caught up. The bridge can't be moved until
`finish` says that the last of them is through.

    > door open L1
    ok
    event door open at=L1
    event notice show=deplaning flight=BA431
    > load 0
    ok
    event hold docking=1 reason=step
    event notice show=paused flight=BA431 for=deplaning why=step
    # Wait a moment, for `resume`.
    event resume docking=1
    event notice show=deplaning flight=BA431
    > park
    error in_use: there may be people in the tunnel
    > finish
    ok
    event notice show=none

Board the next flight, shut the door and park the bridge. The aircraft can then leave.

    > board BA432
    ok
    event notice show=boarding flight=BA432
    > finish
    ok
    event notice show=closed flight=BA432
    > door closed L1
    ok
    event door closed at=L1
    > park
    ok
    event undocked docking=1
    event parking
    # Wait about 7 seconds, for `parked`.
    event parked
    > depart
    ok
    event departed
    event notice show=none

## The gate
Lengths are whole millimeters, and angles are degrees with up to two places. The origin is the
bridge's pivot. The x axis points straight out from the terminal, y is to its left, and angles grow
from x toward y. An aircraft parks nose in, and its doors face the bridge if its y is positive.

| | |
|-|-|
| Travel | swing -90 to 90, reach 12,000 to 45,000, height 2000 to 6000 |
| Parked | swing 0, reach 12,000, height 4000, which is the floor's height at the pivot |
| Size | the tunnel is 3000 wide, and ends in a round cab that's as wide |
| Speed | 500 a second, or 100 within 2000 of the fuselage. It lifts at 100 a second |
| Clearance | 1500 around each wing and engine. It docks 50 from the door |
| Crossing | the floor is within 25 of the sill, and slopes by at most 1 in 12, both now and at the sill's height |

[fleet.json](fleet.json) has three rough outlines. Each gives the fuselage's length and width, the
doors on the left side with their sills' heights when the cabin is full and empty, and one side's
wing and engines as polygons. A corner is `[aft of the nose, out from the center line]`.
If the file has a mistake, the server says what's wrong and exits with 2. In particular:
- A fuselage has to be at least 1000 wide, and each wing and engine has to have some area.
- A shape's boundary may not cross or touch itself, so list its corners in order round it. A corner
  along a straight edge is fine. So is one that's repeated at once, or the first one again at the end.

## The protocol
Each request is a line, and gets one line back: `ok …`, or `error WORD: …`, which means that nothing
changed. A move is answered when it starts. src/refusal.stet lists why a command can be refused.

Once a connection has had any `ok`, an unknown command gets `error unknown_command`, and leaves the
connection and its watching as they were. Before that, it gets `error unknown_command: goodbye` and ends
the connection, so nothing in an HTTP request is obeyed. A line over 256 bytes ends it at any time.

| Request | |
|-|-|
| `fleet` | Lists the aircraft and their doors |
| `status` | Gives the bridge's state as `name=value` fields. `cross=yes` means that passengers may cross. It ends with the notice, unless that's `show=none` |
| `notice` | Gives the notice |
| `watch` | Gives the status, and from then on sends every event to this connection |
| `watch notices` | Gives the notice, and from then on sends only `notice` events. A connection's latest `watch` of either kind is the one that counts |
| `select AIRCRAFT X Y SKEW` | An aircraft has stopped with its nose at X, Y, and its tail turned by SKEW. This ends any move. Send it again to correct the stop |
| `dock DOOR` | Drives to a door, and then follows its sill |
| `nudge swing\|reach\|height AMOUNT` | Moves one axis by that much, which may be negative |
| `park` | Drives back to the parking place |
| `autopark on\|off` | Leaves an order for a docked bridge to park itself once the doors are shut and any flight is finished, or withdraws it |
| `stop` | Ends the current move, and withdraws any order to park |
| `door open\|closed [DOOR]` | Says what one of the aircraft's doors has done |
| `load PERCENT` | Says how full the cabin is, which moves the sill |
| `deplane FLIGHT`, `board FLIGHT` | Opens a flight on the aircraft at the gate, wherever the bridge is. One may be open at a time |
| `finish` | The tunnel is empty. This ends the flight, whatever the doors are doing |
| `depart` | The aircraft has left. No flight may be open, its doors must be closed, and the bridge parked or the gate blocked |

**Docking.** A bridge is lined up if it's at exactly the door's swing, at or short of its reach, and at
most 100 from the sill. It then levels its floor where it stands, and goes straight in. Any other
approach first retracts as far as it needs to swing and lift away from the fuselage. Either is a new
docking, with its own `ready`.

**Doors.** Each stays open until it's itself reported closed, and the reports that name none count as
one more door. While any is open, every move is refused and `status` has `door=open`. It also lists
the named ones in the fleet file's order, as `open=L1,L2`. Saying what's already so gives no event.

**A blocked gate.** An empty gate accepts any aircraft in the fleet, wherever the bridge is. If its
stop leaves the retracted bridge no room to swing, or the bridge stands closer to it than a move may
go, the reply is `ok blocked`. Until it departs or a corrected stop frees the gate, `status` has
`blocked=yes`, and every `dock`, `nudge` and `park` gets `error blocked`, ahead of any other reason.

**A corrected stop.** Unless the bridge is docked, a `select` of the aircraft that's at the gate, with
different figures, corrects its stop. It ends any move, and has the replies and events of a first
`select`, followed by any notice. The new stop decides afresh whether the gate is blocked, so one that
leaves it blocked gives `ok blocked` and `blocked` again. The doors, load and flight stay as they were.
A docked bridge, another aircraft of the fleet, or the same figures again get `error occupied`.

**Flights.** The way is open when `status` has `cross=yes`, and the door that the bridge is docked at
is open by name. A flight has begun once the way has been open at any moment since it was opened. From
then until its `finish`, every `dock`, `nudge` and `park` gets `error in_use`, and the floor still
follows the sill. While a flight is open, `depart` gets `error flight_open`. Both come ahead of any
other reason.

| Notice | |
|-|-|
| `show=deplaning flight=F`, `show=boarding flight=F` | A flight is open, and so is the way |
| `show=wait flight=F for=deplaning\|boarding why=W` | A flight is open, and hasn't begun |
| `show=paused`, with the same fields | It has begun, but the way isn't open |
| `show=closed flight=F` | A boarding that had begun is finished. This lasts until the next flight opens or the aircraft departs |
| `show=none` | Any other time |

W is the first that applies of `blocked`, `approaching`, `bridge` (it isn't docked), `slope` or `step`,
and `door`. `approaching` is followed by `eta=S`, the seconds until it docks, rounded up. Those are the
bridge's own seconds, whatever the `--speed`.

**The order to park.** `autopark on` gets `error not_docked` unless the bridge is docked. The bridge then
parks as soon as every door is shut and no flight is open, which may be at once. Unlike a `park` by hand,
it waits even for a flight that hasn't begun. It's an ordinary park and a change of its own, so its events
follow all those of the request that set it off, even a `notice`. The order stands until it's withdrawn
or the bridge leaves the door, even if its caller disconnects. Meanwhile `status` has `autopark=yes`,
ahead of any notice. Giving or withdrawing it has no event.

| Event | |
|-|-|
| `notice` | The notice has changed to this one. It comes after that change's other events, and the `eta` counting down isn't a change |
| `ready` | Passengers may cross, for the first time in this docking |
| `hold`, `resume` | They may not, because of the `slope` or a `step` to the sill, and then they may again |
| `undocked` | They may not, because the bridge is leaving the door |
| `approaching`, `nudging`, `parking` | A move has begun |
| `slowing` | The bridge has come near the fuselage |
| `docked`, `stopped`, `parked` | The move has ended |
| `blocked` | The aircraft has blocked the gate. It's the last event of that `select` before any `notice`, and `selected` is the first |
| `selected`, `departed`, `door open`, `door closed` | A caller has said so. A named door is given as `at=L2` |

## Limits
Each of these is as intended, and callers have to allow for it.
- **A door that's reported without its name doesn't begin a flight.** The screens go on saying `wait`,
  and once that door is shut a `park`, `dock` or `nudge` is accepted, though people may have walked on.
- **A door that's shut and at once reopened still sets off an order.** The bridge stops short of the
  open door, undocked, and its floor no longer follows the sill. It can't dock until the door is shut
  again, and the order is used up.
- **An order can wait forever, and no event says so.** It waits for a `finish` that nobody sends, or for
  a door that was reported open both with and without its name, and closed only one way.
- **A restart forgets an aircraft that's still there,** with its doors, load, flight and order, and the
  bridge counts as parked. Report the aircraft and any open door again before moving it.
- **An aircraft that isn't in the fleet has no clearance.** Its `select` is refused, and doesn't stop
  the bridge or block the gate.
- **A docked bridge's stop can't be corrected.** It has to leave the door first, going by the old stop.
- **`finish` names no flight,** so a late repeat ends the next one, and the tunnel's protection with it.
  With an order standing, the bridge then leaves as soon as the doors are shut.
- **An aircraft arrives full.** `load` is refused before `select`, so send it afterward. Until then the
  bridge goes by the full cabin's sill, and may invite passengers onto a floor that's below the real one.
- **Nothing halts the floor while it follows the sill,** not even `stop`. Only another `load` puts a
  mistyped one right.

## What's proved
These hold for any outlines and any commands, in any order, until the server stops. A restart forgets
the aircraft, its open doors, the flight and any order to park. They go by what callers have reported,
so they don't protect an aircraft whose `select` was refused, such as one that isn't in the fleet.

A *tick* is a tenth of a second of the bridge's time, a *pose* is its swing, reach and height, and a
*berth* is where it stands to serve a door. Most of the claims are in src/bridge.stet, src/notice.stet
and src/reports.stet, and `stet prove --list-claims` lists them.

**Keeping safe**
- From when any door is reported open until that same door is reported closed, the bridge doesn't
  retract, extend, swing or undock.
- Nor does it from when a notice first shows a flight as boarding or deplaning, until its `finish`.
  Each move is then refused as `in_use`. A `door open` that names no door never starts this protection.
- The bridge only moves between poses that have passed the clearance check, which measures its distance
  from the fuselage and from each wing and engine. That check is made at run time: when an aircraft
  arrives or its stop is corrected, and for every tick of a move before the move starts.
- The gate is blocked exactly when the bridge's pose fails that check, or the stop is measured to leave
  no room to swing. The bridge then doesn't move at all, and each move is refused as `blocked`.
- No tick moves the bridge further than its speed allows in a tenth of a second. That speed is the
  slow one wherever it's measured to be within 2000 of the fuselage.

**Doing as it's told**
- `select` puts the named outline at the given stop, where it stays until it departs or its stop is
  corrected.
- With an aircraft at the gate, `select` is accepted exactly when it names that aircraft, its figures
  differ and the bridge isn't docked. Every move and docking then goes by the new stop, and the doors,
  load and flight are as they were.
- A docking is at the berth that's worked out for the named door of that aircraft, and goes by that
  door's sill. A docked bridge closes on the sill at full lifting speed until it's level.
- Every tick takes a move one step further, until it ends or a `stop`, `door open` or `select` is
  accepted. Each of those stops it at once, and a stopped or parked bridge stays still.
- If no other command comes meanwhile, an accepted `dock` ends docked and safe to cross, a `park` ends
  parked, and a `nudge` ends with its one axis moved by just that amount.
- A `nudge` never overshoots or moves another axis on its way, so it can't go around anything.
- If the bridge is lined up, a `dock` never retracts or swings it, and extends it only once its floor
  is at the height that the sill had when the `dock` was given.
- A `dock` is refused if the bridge is already docked at that door.
- With no door open, no block, no flight that has begun and no move under way, a move within the
  bridge's travel is accepted if its way passes the clearance check. For `dock` and `park`, it's enough
  that retracting fully, swinging and extending would. A `dock` also needs an acceptable slope, and a
  door that it isn't docked at.
- `stop` is always accepted. Whenever there's an aircraft, so are `load` and a `door` that names one of
  its doors, or none. An empty gate accepts a `select` of any aircraft in the fleet. An aircraft may
  `depart` exactly when no flight or door is open, and the bridge is parked or the gate is blocked.
- A flight may open exactly when there's an aircraft and no open flight, and `finish` is accepted
  exactly when a flight is open. Nothing else ends a flight. Neither moves or stops the bridge,
  except by setting off an order to park.
- A refused command changes nothing.

**The order to park**
- `autopark on` is accepted exactly when the bridge is docked, and `autopark off` always is.
- An order stands until the bridge leaves the door, or an `autopark off` or a `stop` withdraws it, and
  no longer. Nothing but `autopark on` gives one.
- The bridge leaves a door only for a `dock`, a `nudge`, a `park` or an order from that same docking.
- An order never sets the bridge off while a flight is open, begun or not. A flight that opens after
  the bridge has set off doesn't stop it.
- With an order standing, the bridge starts to park as soon as every door is shut and no flight is
  open, provided that it's clear to retract fully and swing. That it always is clear is only tested.
- That park makes the same move, and gives the same reports, as a `park` sent straight after the
  command that set it off. Its reports come after that command's.

**Reporting**
- No docking has two ready reports, and one that's safe to cross has had its one.
- `ready` or `resume` is reported exactly when crossing becomes safe: the bridge is docked, within 25
  of the sill, and not too steep. `hold` or `undocked` is reported whenever it stops being safe.
- Once passengers may cross, only a command can end that. The bridge's own leveling never does.
- `ready`, `resume`, `hold` and `undocked` carry their docking's number, and `ready` gives the bridge's
  real pose.
- `hold` gives the true reason, and comes again if the reason changes. It's `step` if the floor is over
  25 from the sill and isn't yet too steep, and otherwise `slope`.
- Each change gives the reports that the table of events calls for, once each, and no others.

**The notice**
- It shows a flight as boarding or deplaning exactly while that flight is open, it's safe to cross, and
  the bridge's own door is open by name.
- Otherwise it's the one in the table of notices, with the right flight and the first reason that
  applies. An `eta` is the ticks that are left until the bridge docks, at ten a second, rounded up.
- Each change of the notice is reported once, with the new notice, and it's reported at no other time.

## What's only tested
The proofs stop at these.
- **The geometry,** which is in floating point: where an outline's shapes and berths lie, the
  distances that are measured from them, whether a door is within the bridge's travel, whether a stop
  leaves room to swing, and the way between two ticks. So it's also only tested that retracting is
  always clear, and hence that the bridge can always park. The tests compare it with a plain model,
  src/plain.tests, on random outlines with up to 8 engines a side, which stand on either side of the
  bridge and face any way.
- **Smaller things about a move:** that it goes as fast as it may, that the sill moves evenly with the
  load, which reason a refusal gives when it needn't be `blocked`, `in_use` or a `depart`'s
  `flight_open`, how far an approach that isn't lined up backs out, and when the bridge is called
  `nudging`, `parking` or `stopped`.
- **The clock:** that ticks come ten a second, and so the bridge's speed in real time.
- **Everything on a connection:** the text of requests, replies and events, the events' order and
  their delivery to watchers, callers that act at once, and the limits on lines and on silence. So it's
  only tested that a watcher gets each notice once and in order, even as it switches what it watches,
  and that a typo doesn't cut off a caller who has had an `ok`.
- **Starting up:** the options and the fleet file.
- **That nothing panics.** The claims are about calls that return.

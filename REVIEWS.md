# Reviews

## 2027-01-08, at be1c47a
One small bug, in checking the fleet file. None in the bridge's moves, reports, notices or `autopark`.

### Bug
**A polygon that crosses itself is accepted if a corner lies on the crossing.** Minor.
- **Input:** start the server with the A320's engine in fleet.json changed to
  `[[11200, 4550], [13400, 5750], [15600, 6950], [15600, 4550], [11200, 6950]]`.
- **Right answer:** it refuses to start. README.md says that a polygon whose edges cross is rejected,
  and NOTES.md that a mistake in the file stops the server. Without the second corner this is the very
  same bow tie, and the server exits with 2 and `has edges that cross`.
- **What it did:** it printed `listening on …`, with no warning.

### For the owner to decide
README.md or NOTES.md allows each of these, but each could hurt someone. All were seen on the built
server. 1 to 5 begin with `select A320 15000 18000 0` and `dock L1`.
1. **A door that's reported without its name doesn't protect the tunnel.** After `board BA432`,
   `door open`, `autopark on` and `door closed`, the bridge drives off with no `finish`. The screens say
   `wait` throughout, but `status` had `cross=yes` and `door=open`, so people may have walked on. That's
   the form of `door open` in README.md's example. Should an order wait for any open flight?
2. **A door that's shut and at once reopened leaves a floor that doesn't follow the sill.** After
   `door open L1` and `autopark on`, send `door closed L1` and `door open L1` together. The bridge is
   `stopped`, 48 mm from the open door, with `cross=no`. After `load 0` it's 100 mm under the sill, and
   `dock L1` gets `error door_open`. The order is used up too, so it doesn't park when the door shuts
   again. Should an order wait a few seconds, or outlast a park that never moved?
3. **A restart forgets an aircraft that's still there.** After `door open L1`, `board X`, `autopark on`
   and a restart, the bridge is `parked`, with no flight or order. Once the aircraft is selected again,
   a `nudge` is accepted, though the door was never reported closed. Saving nothing was settled before
   there were flights and orders. Does it still stand?
4. **An order can wait forever, and no event says so.** After `door open L1`, `board BA432`,
   `autopark on` and `door closed L1`, the bridge stays until a `finish` (NOTES.md's open question). It
   also stays if the one door was reported as both `door open` and `door open L1`, and closed only by name.
5. **An order doesn't wait for passengers who have yet to board.** With the door shut, `board Y` and
   `autopark on` park the bridge at once, and the flight needs a whole new docking. A yes to 1 settles this too.
6. **An aircraft that isn't in the fleet has no clearance.** `select A321 15000 18000 0` gets
   `error unknown_aircraft`, and `nudge reach 30000` is then carried out. With an A320 at that stop, it
   would enter the wing's clearance. Should an unknown aircraft block the gate?

### What was tried
- About 60,000 random commands, each left to end, against a separate model of the rules and geometry.
  They used the sample fleet and the largest outline, and about 1,100 stops, 1,800 dockings and 800
  ordered parks. It agreed on what's accepted, and on every pose, gap, notice and count of `ready`.
- Stops that put the tunnel exactly in line with the fuselage's center line.
- The largest numbers, odd decimals, bad UTF-8, CR LF, names and lines at and over their limits, an
  HTTP request, a line that's cut off, a silent minute within a line, and 15 silent minutes.
- Three callers sending `autopark on`, `finish` and `door closed L1` at once, 30 times. 800 screens.
  600,000 commands without a pause, with one watcher reading and one stalled.
- Fleet files that are empty, cut short or doubled, or have missing, repeated or misspelled keys.

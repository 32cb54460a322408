# Reviews

Nothing below is still open. Both bugs are fixed. For questions 1 and 5, an order now waits for any open
flight. For 7 a stop can be corrected, and for 11 a typo keeps its connection. The owner settled the
others as built, and README.md lists them under Limits.

## 2027-01-08, at be1c47a
One small bug, in checking the fleet file. None in the bridge's moves, reports, notices or `autopark`.

### Bug
**A polygon that crosses itself is accepted if a corner lies on the crossing.** Minor.
- **Input:** start the server with the A320's engine in fleet.json changed to
  `[[11200, 4550], [13400, 5750], [15600, 6950], [15600, 4550], [11200, 6950]]`.
- **Right answer:** it refuses to start. README.md says that a polygon whose edges cross is rejected,
  and NOTES.md that a mistake in the file stops the server. Without the second corner this is the very
  same bow tie, and the server exits with 2 and `has edges that cross`.
- **What it did:** it printed `listening on …`, with no warning.

### For the owner to decide
README.md or NOTES.md allows each of these, but each could hurt someone. All were seen on the built
server. 1 to 5 begin with `select A320 15000 18000 0` and `dock L1`.
1. **A door that's reported without its name doesn't protect the tunnel.** After `board BA432`,
   `door open`, `autopark on` and `door closed`, the bridge drives off with no `finish`. The screens say
   `wait` throughout, but `status` had `cross=yes` and `door=open`, so people may have walked on. That's
   the form of `door open` in README.md's example. Should an order wait for any open flight?
2. **A door that's shut and at once reopened leaves a floor that doesn't follow the sill.** After
   `door open L1` and `autopark on`, send `door closed L1` and `door open L1` together. The bridge is
   `stopped`, 48 mm from the open door, with `cross=no`. After `load 0` it's 100 mm under the sill, and
   `dock L1` gets `error door_open`. The order is used up too, so it doesn't park when the door shuts
   again. Should an order wait a few seconds, or outlast a park that never moved?
3. **A restart forgets an aircraft that's still there.** After `door open L1`, `board X`, `autopark on`
   and a restart, the bridge is `parked`, with no flight or order. Once the aircraft is selected again,
   a `nudge` is accepted, though the door was never reported closed. Saving nothing was settled before
   there were flights and orders. Does it still stand?
4. **An order can wait forever, and no event says so.** After `door open L1`, `board BA432`,
   `autopark on` and `door closed L1`, the bridge stays until a `finish` (NOTES.md's open question). It
   also stays if the one door was reported as both `door open` and `door open L1`, and closed only by name.
5. **An order doesn't wait for passengers who have yet to board.** With the door shut, `board Y` and
   `autopark on` park the bridge at once, and the flight needs a whole new docking. A yes to 1 settles this too.
6. **An aircraft that isn't in the fleet has no clearance.** `select A321 15000 18000 0` gets
   `error unknown_aircraft`, and `nudge reach 30000` is then carried out. With an A320 at that stop, it
   would enter the wing's clearance. Should an unknown aircraft block the gate?

### What was tried
- About 60,000 random commands, each left to end, against a separate model of the rules and geometry.
  They used the sample fleet and the largest outline, and about 1,100 stops, 1,800 dockings and 800
  ordered parks. It agreed on what's accepted, and on every pose, gap, notice and count of `ready`.
- Stops that put the tunnel exactly in line with the fuselage's center line.
- The largest numbers, odd decimals, bad UTF-8, CR LF, names and lines at and over their limits, an
  HTTP request, a line that's cut off, a silent minute within a line, and 15 silent minutes.
- Three callers sending `autopark on`, `finish` and `door closed L1` at once, 30 times. 800 screens.
  600,000 commands without a pause, with one watcher reading and one stalled.
- Fleet files that are empty, cut short or doubled, or have missing, repeated or misspelled keys.

## 2027-01-08, at bdb067a
A second look at the same code, where the first review didn't go. One more small bug, again in checking
the fleet file. The bug and the six questions above are still open.

### Bug
**A fuselage with no width, or a wing with no area, is accepted.** Minor.
- **Input:** start the server with the A320's `width` in fleet.json changed to `0`, or its `wing` to
  `[[0, 0], [0, 0], [0, 0]]`, as if a placeholder had been left in. Send `select A320 15000 18000 0`.
- **Right answer:** it refuses to start. No aircraft has such an outline, and NOTES.md says that a mistake
  in the file stops the server, though it doesn't name these two.
- **What it did:** it started. With no width, `dock L1` ended with
  `ready docking=1 swing=39.44 reach=25896 …`, which is 1.9 m inside a real A320. With no wing,
  `nudge reach 30000` was carried out, where README.md's example gets `error wing_clearance`.

### For the owner to decide
README.md or NOTES.md allows each of these too. All were seen on the built server.

7. **A corrected stop is refused, and the bridge drives on to the wrong one.** After
   `select A320 15000 18000 0` and `dock L1`, a `select A320 15000 16000 0` during the approach gets
   `error occupied`. The bridge docks and reports `ready`, 1.95 m inside the fuselage at the second stop.
   Even after a `stop`, `depart` gets `error not_parked`, so the bridge has to move by the wrong stop before
   it can be told the right one. Should a second `select` stop the bridge, or correct the stop?
8. **A repeated `finish` ends the next flight.** Docked with L1 open, send `deplane BA431`, `finish`,
   `board BA432` and `autopark on`. A late repeat of the first `finish` gives `show=closed flight=BA432`
   and ends the tunnel's protection, so `door closed L1` drives the bridge off with nobody having said
   that those passengers are through. Should `finish` be able to name its flight?
9. **An aircraft that arrives empty is served as a full one.** `load 0` before `select` gets
   `error no_aircraft`. Unless it's sent again afterward, `select B789 15000 18000 0`, `board X`, `dock L1`
   and `door open L1` show `boarding` with the floor 560 mm under the empty sill. Should `select` take a load?
10. **Nothing halts the floor while it follows the sill.** Going on from 9, `load 0` and `stop` each get
    `ok`, and the floor rises all 560 mm with the flight begun. A mistyped `load` would do the same, and
    only another `load` ends it. Should `stop` hold the floor?
11. **A mistyped `stop` cuts its caller off while the bridge moves.** During `nudge reach 5000`, `STOP` gets
    `error unknown_command: goodbye`. A `stop` on the next line isn't obeyed, and the move runs to its end.
    Should a caller that has already sent a good request keep its connection?

### What was tried
- About 229,000 random commands that weren't left to end. Half came with a move under way, and 11,000 cut
  one short. They used the sample fleet and 120 random outlines, with notched wings and doors at the very
  ends of the fuselage, and made about 460 stops and 2,800 dockings. After each, `status`, a watcher's events
  and a screen's notices agreed with each other, and with a separate model of the clearance, crossing,
  the notice, and which `dock` or `park` is accepted.
- The real clock: `eta=68` took 68.0, 9.7 and 0.7 seconds at speeds 1, 7 and 100. A server that was
  suspended for 12 seconds didn't jump. A `dock` from the far end of the travel took 0.2 seconds to plan
  on the largest outline.
- 60,000 docks that were stopped at once, and 9,000 watchers that reset their connections. Memory stayed
  at 4 to 5 MB.
- Events during half a line, a line that's split around an event, callers that close or half-close
  without reading, a reply sent back as a request, a full server, and SIGTERM during a move. As is usual
  for such a server, a watcher that half-closes is disconnected, a caller that closes with 2,000 replies
  unread loses its last request, and a full server turns away even a new caller's `stop`.
- Fleet files that come through a link or a pipe, have a byte order mark or 2,000 aircraft, or are
  overwritten while the server runs. Polygons that are reversed, closed or listed twice, and doors named
  `open` and `closed`. Bad speeds, and a port that's in use.

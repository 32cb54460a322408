# Notes

## Open questions
- **What is a notice told if crossing becomes unsafe after the ready report?** The spec allows one
  ready report for each docking, but the sill can go on moving. The bridge reports `hold`, and then
  `resume`, and never a second `ready`.
- **What if the slope is never acceptable?** "Exactly one ready report" and "only when the slope is
  acceptable" then disagree. A request to dock is refused if the floor would be too steep. If the
  sill moves out of range during the approach, the bridge docks and holds, and its ready report
  waits for the slope. If it leaves first, that docking has none.
- **Does ready wait for the aircraft's door?** No. It tells the crew that they may open it. A notice
  that needs both also gets `door open`.
- **Who may command the bridge?** The spec names no accounts, so anyone who can connect may.
- **The spec gives no figures.** The bridge's size, speeds, clearance and slope are typical ones.

## What must always hold
1. The bridge never enters the clearance around a wing or an engine, and never hits the fuselage. A
   move that would is refused before any of it is made.
2. The bridge never retracts, or swings away, while the aircraft's door is open.
3. Each docking is reported ready once, as soon as it's safe to cross, and never again.
4. Passengers are never told that they may cross unless the bridge is at the door, its floor is level
   with the sill, and its slope is acceptable.
5. The bridge never jumps, and it creeps when it's near the fuselage.
6. A docked bridge follows the sill.
7. A watcher is told every report, once and in order, or else is disconnected.

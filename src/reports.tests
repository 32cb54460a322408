import ./aircraft { Stop }
import ./samples

fn Reporter.accept(edit self, command: Command) -> List<Report> {
  @obey_and_autopark(command, [samples.outline("E175")]) catch refusal { panic("{refusal.name}") }
}

// Long enough for any move here, and for the floor to settle.
fn Reporter.settle(edit self) -> List<Report> {
  var reports = List<Report>()
  for _ in 0..1000 { reports.append(@tick()) }
  reports
}

// The door's berth is at a reach of 17,000, where the floor is too steep below a height of 2584.
// The sill is at 2540 when the cabin is full, and at 2640 when it's empty.
fn with_low_sill(load: fleet.Load) -> Reporter {
  var reporter = Reporter.new()
  _ = reporter.accept(:select("E175", Stop { x: 10_700, y: 11_055, skew: 0 }))
  _ = reporter.accept(:set_load(load))
  reporter
}

fn floor_at(height: pose.Height) -> Pose { Pose { swing: 28.07, reach: 17_000, height } }

test "a slope that goes bad and recovers is a hold and a resume, not a second ready" {
  var reporter = with_low_sill(0)
  expect reporter.accept(:dock("L1")) == [:activity(:approaching("L1"))]
  expect reporter.settle() == [:slowing, :activity(:docked("L1", 1)), :ready(1, floor_at(2640))]

  expect reporter.accept(:set_load(100)) == [:hold(1, :step)]
  expect reporter.settle() == [:hold(1, :slope)]
  expect reporter.accept(:set_load(0)).is_empty()
  expect reporter.settle() == [:hold(1, :step), :resume(1)]
}

test "if the sill sinks during the approach, ready waits for the slope" {
  var reporter = with_low_sill(0)
  _ = reporter.accept(:dock("L1"))
  _ = reporter.accept(:set_load(100))
  expect reporter.settle()
    == [:slowing, :activity(:docked("L1", 1)), :hold(1, :step), :hold(1, :slope)]

  _ = reporter.accept(:set_load(57))
  expect reporter.settle().is_empty()
  _ = reporter.accept(:set_load(56))
  expect reporter.settle() == [:ready(1, floor_at(2584))]
}

test "nobody is invited onto a floor that's on its way to being too steep" {
  // At this load the sill is at 2570. Going down to it, the floor passes 2590, which is within a
  // step of the sill and not yet too steep.
  var reporter = with_low_sill(0)
  _ = reporter.accept(:dock("L1"))
  _ = reporter.accept(:set_load(70))
  expect reporter.settle()
    == [:slowing, :activity(:docked("L1", 1)), :hold(1, :step), :hold(1, :slope)]

  _ = reporter.accept(:set_load(50))
  expect reporter.settle() == [:ready(1, floor_at(2590))]
  expect reporter.accept(:set_load(70)) == [:hold(1, :slope)]
  expect reporter.settle().is_empty()
}

test "backing off by hand ends a docking, and only a new request starts the next" {
  var reporter = with_low_sill(0)
  _ = reporter.accept(:dock("L1"))
  _ = reporter.settle()
  expect reporter.accept(:nudge(:reach(0))).is_empty()
  expect reporter.accept(:nudge(:reach(-100))) == [:undocked(1), :activity(:nudging)]
  _ = reporter.settle()
  _ = reporter.accept(:nudge(:reach(100)))
  expect reporter.settle() == [:activity(:stopped)]

  _ = reporter.accept(:dock("L1"))
  expect reporter.settle() == [:activity(:docked("L1", 2)), :ready(2, floor_at(2640))]
}

test "an approach that's cut short is not a docking" {
  var reporter = with_low_sill(0)
  _ = reporter.accept(:dock("L1"))
  _ = reporter.tick()
  door = each(DoorId.unnamed, DoorId.named("L1"))
  expect reporter.accept(:open_door(door)) == [:door(door, true), :activity(:stopped)]
  expect reporter.settle().is_empty() and reporter.bridge.dockings == 0
}

test "an order to park doesn't wait for the floor to level" {
  var reporter = with_low_sill(0)
  _ = reporter.accept(:dock("L1"))
  _ = reporter.settle()
  expect reporter.accept(:set_load(100)) == [:hold(1, :step)]
  expect reporter.accept(:autopark_on) == [:undocked(1), :activity(:parking)]
  expect reporter.settle() == [:activity(:parked)]
}

// When an order to park sets the bridge off. This is the only time that it leaves a door by itself.
// It's a part of `reports` because the park is reported as a change of its own.
part of reports

// Doors and the rest are left to `park`, which refuses an order as it would a caller.
fn is_park_order_due(bridge: Bridge) -> Bool {
  // Even a flight that hasn't begun may have people in the tunnel, if its door wasn't named.
  bridge.has_park_order and not bridge.stage.is_open()
}

// Obeys a command, and then any order to park. The park is a change of its own, so its reports come
// after all of the command's.
pub fn Reporter.obey_and_autopark(edit self, command: Command, outlines: [Outline]) -> List<Report>
    fails Refusal {
  claim if succeeds { @history == old @history + result }

  // **An ordinary park.** An order does and reports just what a `park` after the command would.
  claim if obeyed(old @bridge, command, outlines) is some(commanded) {
    if commanded.has_park_order
        and not commanded.stage.has_open_flight()
        and obeyed(commanded, :park, outlines) is some(parking) {
      succeeds
        and identical(@bridge, parking)
        and is_exact_in_turn(result, old @bridge, commanded, parking)
    } else {
      succeeds and identical(@bridge, commanded) and is_exact(result, old @bridge, commanded)
    }
  } else {
    fails and identical(self, old self)
  }

  spec was_docked = old @bridge.motion is :docked(_)
  spec is_ordered = was_docked
    and (command is :autopark_on
      or (old @bridge.has_park_order and command is not :autopark_off | :stop))

  // **No order is forgotten,** or kept waiting once no flight is open and the bridge can park.
  claim if is_ordered { @bridge.has_park_order or @bridge.motion is :moving(_) }
  claim if succeeds and @bridge.has_park_order {
    @bridge.stage.has_open_flight() or not @bridge.can_park()
  }

  // **No surprise.** The bridge leaves a door only if it's told to, and never while someone may be
  // in a doorway or the tunnel.
  claim if was_docked and @bridge.motion is not :docked(_) {
    (is_ordered or command.is_move())
      and @bridge.open_doors.is_empty()
      and (old @bridge.stage is not :begun(_) or command is :finish_flight)
  }

  // **No flight is left behind.** While one is open, begun or not, only a caller's own move takes
  // the bridge from the door.
  claim if was_docked and @bridge.stage.has_open_flight() and not command.is_move() {
    @bridge.motion == old @bridge.motion
  }

  reports = @obey(command, outlines)
  if not is_park_order_due(@bridge) { return reports }

  // Whatever would refuse a caller's `park` leaves the order standing, for the next command to try.
  park_reports = @obey(:park, outlines) catch _ { return reports }
  spec both = reports + park_reports
  prove both[..reports.size] == reports and both[reports.size..] == park_reports
  reports + park_reports
}

// All the reports of one change, followed by all of the next one's.
spec fn is_exact_in_turn(reports: [Report], before: Bridge, middle: Bridge, after: Bridge) -> Bool {
  any split in 0..=reports.size {
    is_exact(reports[..split], before, middle) and is_exact(reports[split..], middle, after)
  }
}

// Scenes of the bridge being nudged, docked and parked.
import tasks
import server/scenarios { checkpoint, wait }
import ./helpers {
  ask, at_a320_door, carry_out, expect_ok, heard, select_a320, status, verdict, with_server,
}

// ## Nudging

test "a nudge takes time, and nothing else moves the bridge meanwhile" with scenarios {
  with_server(() => {
    expect ask("a", "nudge reach +5000") == "ok"
    wait(9s)
    expect status("bridge") == "nudging"
    expect verdict("b", "nudge swing 1") == "error busy"
    wait(1s)
    expect ask("b", "nudge swing -1.25") == "ok"
    wait(1s)
    expect ask("b", "nudge height -170") == "ok"
    wait(2s)
    expect ask("a", "status")
      == "ok bridge=stopped cross=no swing=-1.25 reach=17000 height=3830 slope=-1.00"
  })
}

test "any caller can stop the bridge, and no aircraft leaves until it's parked" with scenarios {
  with_server(() => {
    expect ask("a", "nudge reach 5000") == "ok"
    wait(2s)
    expect ask("b", "stop") == "ok"
    reach = status("reach")
    wait(10s)
    expect status("reach") == reach and reach != "12000" and reach != "17000"
    expect_ok([select_a320])
    expect verdict("a", "depart") == "error not_parked"
  })
}

test "a nudge toward a wing, or beyond the bridge's travel, is refused whole" with scenarios {
  with_server(() => {
    expect ask("a", select_a320) == "ok"
    expect verdict("a", "nudge reach 30000") == "error wing_clearance"
    for nudge in [
      "reach -1",
      "reach 33001",
      "reach 9223372036854775807",
      "height 2001",
      "height -9223372036854775808",
      "swing -90.01",
      "swing 92233720368547758.07",
    ] {
      expect verdict("a", "nudge {nudge}") == "error beyond_travel"
    }

    expect status("bridge") == "parked"
  })
}

// ## Docking

test "the bridge docks, moves on to another door, and parks" with scenarios {
  with_server(() => {
    expect verdict("a", "dock L1") == "error no_aircraft"
    expect ask("a", "select B789 10000 22000 0.8\ndock L1") == "ok\nok"
    expect status("bridge") == "approaching"
    wait(80s)
    expect [status("bridge"), status("at"), status("height")] == ["docked", "L1", "4240"]
    expect verdict("a", "dock L1") == "error already_docked"
    expect verdict("a", "depart") == "error not_parked"

    expect ask("a", "stop\ndock L2") == "ok\nok"
    wait(150s)
    expect [status("at"), status("docking"), status("height")] == ["L2", "2", "4420"]

    carry_out(["park"], move_time: 120s)
    expect ask("a", "depart") == "ok"
  })
}

test "a dock from just short of the door, or just below it, goes straight in" with scenarios {
  with_server(() => {
    (nudge, least_reach) = each(("reach -100", 24_589), ("height -100", 24_689))
    carry_out([select_a320, "dock L1", "nudge {nudge}"])
    _ = ask("watcher", "watch")
    since = checkpoint()
    expect_ok(["dock L1"])
    while status("cross") == "no" {
      wait(50ms)
      expect checkpoint().at - since.at < 2000
      expect status("reach").to_int() is some(reach) and least_reach <= reach <= 24_689
    }

    expect heard("watcher") == [
      "event approaching at=L1",
      "event docked at=L1 docking=2",
      "event ready docking=2 {at_a320_door}",
    ]

    // A millimeter further from the sill, it first backs out of the slow zone.
    carry_out(["nudge height -101", "dock L1"])
    expect heard("watcher") == [
      "event undocked docking=2",
      "event nudging",
      "event stopped",
      "event approaching at=L1",
      "event slowing",
      "event docked at=L1 docking=3",
      "event ready docking=3 {at_a320_door}",
    ]
  })
}

test "a door that can't be served is refused" with scenarios {
  with_server(() => {
    for (aircraft, door, reason) in [
      ("A320 15000 18000 0", "R1", "unknown_door"),
      ("A320 40000 18000 0", "L1", "beyond_travel"),
      ("A320 8000 22000 0", "L4", "wing_clearance"),   // It's behind the wing.
      ("A320 15000 -18000 0", "L1", "hits_fuselage"),  // It's on the far side.
      ("E175 8000 15000 0", "L1", "too_steep"),
    ] {
      expect ask("a", "select {aircraft}") == "ok"
      expect verdict("a", "dock {door}") == "error {reason}"
      expect ask("a", "depart") == "ok"
    }
  })
}

test "of callers that ask to dock at once, just one starts the bridge" with scenarios {
  with_server(() => {
    expect ask("a", select_a320) == "ok"
    replies = simulate(only: [], () => tasks.map_index(3, i => verdict("{i}", "dock L1")))
    expect replies.sorted() == ["error busy", "error busy", "ok"]
  })
}

test "nobody may cross until the floor has caught up with a sill that jumps" with scenarios {
  with_server(() => {
    expect_ok(["select B789 10000 22000 0", "dock L1"])
    expect status("cross") == "no"
    wait(80s)
    expect status("cross") == "yes"
    expect ask("a", "load 96\nstatus").contains("cross=yes")  // The sill rose by 23.
    expect ask("a", "load 0\nstatus").contains("cross=no reason=step")
    wait(6s)
    expect status("cross") == "yes"
  })
}

// ## Reasons to refuse a move during another

test "during a move, an empty gate comes before being busy" with scenarios {
  with_server(() => {
    expect_ok(["nudge reach 5000"])
    expect verdict("a", "dock L1") == "error no_aircraft"
  })
}

test "being busy comes after an unknown door, and before the bridge's travel" with scenarios {
  with_server(() => {
    carry_out([select_a320, "dock L1"])
    expect_ok(["park"])
    expect verdict("a", "dock R9") == "error unknown_door"
    for line in ["dock L1", "nudge reach 99999", "park"] {
      expect verdict("a", line) == "error busy"
    }
  })
}

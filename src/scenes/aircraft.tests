// Scenes of an aircraft that arrives, blocks the gate, or has its stop corrected.
import tasks
import server/scenarios { wait }
import ./helpers {
  ask, at_a320_door, carry_out, expect_events, expect_ok, heard, select_a320, status, verdict,
  with_server,
}

// ## Arriving and departing

test "the fleet lists each aircraft with its doors" with scenarios {
  with_server(() => {
    expect ask("a", "fleet") == "ok A320=L1,L4 B789=L1,L2 E175=L1"
  })
}

test "one aircraft is at the gate at a time, and every caller sees it" with scenarios {
  with_server(() => {
    expect ask("a", "depart") == "error no_aircraft: no aircraft is at the gate"
    expect verdict("a", "select A380 15000 18000 0") == "error unknown_aircraft"
    expect ask("a", "select A320 5000 8000 0\ndepart") == "ok blocked\nok"
    expect ask("a", select_a320) == "ok"
    expect ask("b", "status").contains("aircraft=A320 gap=15200")
    expect verdict("b", "select E175 15000 18000 -1.5") == "error occupied"
    expect ask("b", "depart") == "ok"
    expect ask("b", "select E175 15000 18000 -1.5") == "ok"
  })
}

test "of callers that select an aircraft at once, just one succeeds" with scenarios {
  with_server(() => {
    replies = simulate(only: [], () => tasks.map_index(3, i => verdict("{i}", select_a320)))
    expect replies.sorted() == ["error occupied", "error occupied", "ok"]
  })
}

test "a stop that's out of range or malformed is rejected" with scenarios {
  with_server(() => {
    for stop in ["200001 0 0", "0 -200001 0", "0 18000 180.01", "0 18000 0.001", "1.5 0 0", "0 0"] {
      expect ask("a", "select A320 {stop}") == "error usage: select AIRCRAFT X Y SKEW"
    }
  })
}

test "an aircraft that's clear of a bridge that isn't parked is served as usual" with scenarios {
  with_server(() => {
    _ = ask("watcher", "watch")
    carry_out(["nudge reach 100"], move_time: 1s)
    expect_ok([select_a320])
    expect verdict("a", "nudge reach 30000") == "error wing_clearance"
    expect verdict("a", "depart") == "error not_parked"
    carry_out(["dock L1"])
    expect heard("watcher").last() == "event ready docking=1 {at_a320_door}"
  })
}

test "an aircraft's arrival stops a move" with scenarios {
  with_server(() => {
    expect_ok(["nudge swing -90"])
    wait(10s)
    _ = ask("watcher", "watch")
    expect_ok([select_a320])
    swing = status("swing")
    wait(60s)
    expect heard("watcher") == ["event selected aircraft=A320", "event stopped"]
    expect status("swing") == swing
    carry_out(["dock L1"], move_time: 100s)
    expect heard("watcher").last() == "event ready docking=1 {at_a320_door}"
  })
}

test "the door and the load belong to an aircraft, and each arrives full" with scenarios {
  with_server(() => {
    for line in ["door open", "door closed", "door open L1", "door closed L1", "load 50"] {
      expect verdict("a", line) == "error no_aircraft"
    }

    expect_ok([select_a320, "load 0", "depart", select_a320])
    expect status("load") == "100"
    expect ask("a", "load 101") == "error usage: load PERCENT"
  })
}

// ## A blocked gate

test "the bridge won't drive into an aircraft that stopped too close, or before it had parked"
    with scenarios {
  with_server(() => {
    (reach, stop, reason) =
      each((0, "10000 9000 0", "blocked"), (100, "15000 18000 0", "wing_clearance"))
    carry_out(["nudge reach {reach}"], move_time: 1s)
    _ = ask("a", "select A320 {stop}")
    expect verdict("a", "nudge reach 30000") == "error {reason}"
  })
}

test "an aircraft that leaves no room to swing blocks the gate until it departs" with scenarios {
  with_server(() => {
    _ = ask("watcher", "watch")
    expect ask("a", "select A320 10000 9000 0") == "ok blocked"
    expect heard("watcher") == ["event selected aircraft=A320", "event blocked"]
    expect ["bridge", "cross", "aircraft", "blocked"].map(field => status(field))
      == ["parked", "no", "A320", "yes"]
    for line in ["nudge reach 20000", "nudge height 10", "dock L1", "park"] {
      expect verdict("a", line) == "error blocked"
    }

    // At any other gate, these would do nothing or have reasons of their own.
    for line in ["nudge reach 0", "nudge reach -1", "dock R9"] {
      expect verdict("a", line) == "error blocked"
    }

    for line in ["select A320 10000 9000 0", "select B789 15000 18000 0"] {
      expect verdict("a", line) == "error occupied"
    }

    expect_ok(["load 50", "stop", "depart", select_a320])
    expect not ask("a", "status").contains("blocked")
    expect heard("watcher") == ["event departed", "event selected aircraft=A320"]
  })
}

test "an arrival that stops a move and blocks the gate reports the block last" with scenarios {
  with_server(() => {
    expect_ok(["nudge reach 20000"])
    wait(1s)
    _ = ask("watcher", "watch")
    expect ask("a", "select A320 10000 9000 0") == "ok blocked"
    expect heard("watcher") == ["event selected aircraft=A320", "event stopped", "event blocked"]
  })
}

test "an aircraft that stops against the extended bridge may depart once its doors are closed"
    with scenarios {
  with_server(() => {
    carry_out(["nudge reach 30000"], move_time: 61s)
    expect ask("a", select_a320) == "ok blocked"
    door = each("", " L1")
    expect_ok(["door open{door}"])
    expect verdict("a", "park") == "error blocked"
    expect verdict("a", "depart") == "error door_open"
    expect_ok(["door closed{door}", "depart"])
    expect status("reach") == "42000"
    carry_out(["park"], move_time: 61s)
    expect status("bridge") == "parked"
  })
}

test "when one caller extends as another blocks the gate, the bridge stays put" with scenarios {
  with_server(() => {
    (nudging, selecting) = simulate(
      only: [],
      () => tasks.all(
        () => verdict("a", "nudge reach 20000"),
        () => ask("b", "select A320 10000 9000 0"),
      ),
    )
    expect selecting == "ok blocked" and nudging is "ok" | "error blocked"
    reach = status("reach")
    wait(10s)
    expect status("reach") == reach
  })
}

// ## A corrected stop

const correct_a320 = "select A320 15000 16000 0"
const at_corrected_door = "swing=31.95 reach=23572 height=3380 slope=-2.63"

test "a stop that's corrected on the way ends the approach, and the next one goes by it"
    with scenarios {
  with_server(() => {
    expect_ok([select_a320, "dock L1"])
    wait(5s)
    _ = ask("watcher", "watch")
    expect_ok([correct_a320])
    stopped = ask("a", "status")
    wait(120s)
    expect ask("a", "status") == stopped
    expect heard("watcher") == ["event selected aircraft=A320", "event stopped"]
    expect_events("dock L1", [
      "approaching at=L1",
      "slowing",
      "docked at=L1 docking=1",
      "ready docking=1 {at_corrected_door}",
    ])
  })
}

test "a correction decides afresh whether the gate is blocked, and keeps the doors, load and flight"
    with scenarios {
  with_server(() => {
    expect_ok([select_a320, "load 0", "board BA432", "door open L1"])
    _ = ask("watcher", "watch")
    waiting = "notice show=wait flight=BA432 for=boarding"
    expect ask("a", "select A320 10000 9000 0") == "ok blocked"
    expect heard("watcher")
      == ["event selected aircraft=A320", "event blocked", "event {waiting} why=blocked"]

    // A plain `ok`, or a `selected` alone, would say that this one had freed the gate.
    expect ask("a", "select A320 10000 9001 0") == "ok blocked"
    expect heard("watcher") == ["event selected aircraft=A320", "event blocked"]

    expect_events(correct_a320, ["selected aircraft=A320", "{waiting} why=bridge"])
    expect [status("load"), status("door"), status("open")] == ["0", "open", "L1"]
    expect not ask("a", "status").contains("blocked")
    expect verdict("a", "dock L1") == "error door_open"
  })
}

test "the same figures, another aircraft or a docked bridge make no correction" with scenarios {
  with_server(() => {
    expect_ok([select_a320, "dock L1"])
    _ = ask("watcher", "watch")
    for line in [select_a320, "select A320 +15000 18000 0.00", "select B789 15000 16000 0"] {
      expect verdict("a", line) == "error occupied"
    }

    wait(120s)
    expect verdict("a", correct_a320) == "error occupied"
    expect heard("watcher")
      == ["event slowing", "event docked at=L1 docking=1", "event ready docking=1 {at_a320_door}"]

    carry_out(["nudge reach -500"])
    expect ask("a", correct_a320) == "ok blocked"
    expect verdict("a", "park") == "error blocked"
  })
}

test "a stop's figures are compared as numbers, and not as the place that they mean"
    with scenarios {
  with_server(() => {
    expect_ok(["select A320 -15000 18000 180"])
    _ = ask("watcher", "watch")
    expect verdict("a", "select A321 15000 18000 0") == "error unknown_aircraft"
    expect verdict("a", "select A320 -15000 18000 180.00") == "error occupied"
    expect_events("select A320 -15000 18000 -180", ["selected aircraft=A320"])
  })
}

test "when callers dock and correct the stop at once, the bridge never docks at the old one"
    with scenarios {
  with_server(() => {
    expect_ok([select_a320])
    _ = ask("watcher", "watch")
    lines = ["dock L1", correct_a320, correct_a320]
    replies = simulate(only: [], () => tasks.map_index(3, i => verdict("{i}", lines[i])))
    expect replies[0] == "ok" and replies[1..].sorted() == ["error occupied", "ok"]
    wait(120s)
    if status("bridge") != "docked" { carry_out(["dock L1"]) }
    expect heard("watcher").filter(line => line.starts_with("event ready"))
      == ["event ready docking=1 {at_corrected_door}"]
  })
}

// Scenes of the order to park.
import tasks
import server/scenarios { checkpoint, close, wait }
import ./helpers {
  ask, carry_out, expect_events, expect_ok, expect_shown, heard, select_a320, status, verdict,
  with_server,
}

const park_events: List<Str> = ["undocked docking=1", "parking", "parked"]

fn shows_order() -> Bool { ask("status", "status").contains("autopark") }

// ## Giving and withdrawing it

test "an order is refused unless the bridge is docked, with no event" with scenarios {
  with_server(() => {
    _ = ask("a", "watch")
    expect ask("a", "autopark on") == "error not_docked: the bridge isn't docked"
    expect ask("a", "autopark off") == "ok"
    for line in ["autopark", "autopark yes", "autopark on L1"] {
      expect ask("a", line) == "error usage: autopark on|off"
    }

    for (line, event) in [
      (select_a320, "selected aircraft=A320"),
      ("dock L1", "approaching at=L1"),
    ] {
      expect ask("a", line) == "ok\nevent {event}"
      expect ask("a", "autopark on") == "error not_docked: the bridge isn't docked"
    }

    wait(120s)
    expect status("bridge") == "docked" and not shows_order()
  })
}

test "a blocked gate gives the same answers about an order" with scenarios {
  with_server(() => {
    expect ask("a", "select A320 10000 9000 0") == "ok blocked"
    expect verdict("a", "autopark on") == "error not_docked"
    expect_ok(["autopark off"])
  })
}

test "an order that's withdrawn leaves the bridge docked, however often it was given"
    with scenarios {
  with_server(() => {
    carry_out([select_a320, "dock L1", "door open L1"])
    _ = ask("watcher", "watch")
    for _ in 0..each(1, 2) { expect_ok(["autopark on"]) }
    expect ask("a", "status").ends_with(" sill=3380 autopark=yes")

    withdrawal = each("autopark off", "stop")
    for _ in 0..2 {
      expect ask("a", withdrawal) == "ok"
      expect not shows_order()
    }

    expect_events("door closed L1", ["door closed at=L1"])
    expect status("bridge") == "docked"
  })
}

test "an order outlasts other commands, whether they're accepted or refused" with scenarios {
  with_server(() => {
    carry_out([select_a320, "dock L1", "door open L1", "autopark on"])
    expect_ok(["door open L1", "door open", "door closed", "load 50", "deplane BA431", "finish"])
    for line in ["park", "nudge reach 0", "dock L1", "dock L4", "depart", select_a320] {
      expect ask("a", line).starts_with("error")
    }

    expect status("autopark") == "yes"
  })
}

test "an order that's left early outlasts its caller, and the boarding goes on" with scenarios {
  with_server(() => {
    carry_out([select_a320, "dock L1", "door open L1", "board BA432"])
    _ = ask("watcher", "watch")
    expect ask("agent", "autopark on\nautopark on") == "ok\nok"
    close("agent")
    expect heard("watcher").is_empty()
    expect_shown("boarding flight=BA432")
    carry_out(["load 0"])
    expect [status("height"), status("autopark")] == ["3480", "yes"]

    _ = heard("watcher")
    expect_events("finish", ["notice show=closed flight=BA432"])
    expect_events("door closed L1", ["door closed at=L1"] + park_events)
  })
}

test "an order doesn't follow the bridge to another door" with scenarios {
  with_server(() => {
    carry_out(["select B789 15000 18000 0", "dock L1", "deplane BA431", "autopark on"])
    _ = ask("watcher", "watch")
    expect verdict("a", "dock R9") == "error unknown_door"
    expect status("autopark") == "yes"

    carry_out(["dock L2"], move_time: 120s)
    expect heard("watcher").last_where(line => not line.starts_with("event notice"))
      == "event ready docking=2 swing=22.10 reach=36050 height=4420 slope=1.17"
    expect not shows_order()
    expect_events("finish", ["notice show=none"])
    expect status("bridge") == "docked"
  })
}

// ## What it waits for

test "an order waits until every door is shut" with scenarios {
  with_server(() => {
    (door, event) = each(("L4", "door closed at=L4"), ("", "door closed"))
    carry_out([select_a320, "dock L1", "door open L1", "door open {door}", "autopark on"])
    _ = ask("watcher", "watch")
    expect_events("door closed L1", ["door closed at=L1"])
    expect [status("bridge"), status("autopark")] == ["docked", "yes"]
    expect_events("door closed {door}", [event] + park_events)
  })
}

test "an order waits for the finish of a flight that has begun, and parks after its notice"
    with scenarios {
  with_server(() => {
    (opening, shown) = each(("board BA432", "closed flight=BA432"), ("deplane BA431", "none"))
    carry_out([select_a320, "dock L1", "door open L1", opening])
    carry_out(each(["autopark on", "door closed L1"], ["door closed L1", "autopark on"]))
    expect [status("bridge"), status("autopark"), status("show")] == ["docked", "yes", "paused"]

    _ = ask("watcher", "watch")
    notice = "notice show={shown}"
    expect_events("finish", [notice[..]] + park_events)
  })
}

test "an order waits for the finish of a flight whose door was reported without its name"
    with scenarios {
  with_server(() => {
    carry_out([select_a320, "dock L1", "board BA432", "door open", "autopark on"])
    _ = ask("watcher", "watch")
    expect_events("door closed", ["door closed"])
    expect [status("bridge"), status("autopark")] == ["docked", "yes"]
    expect_events("finish", ["notice show=none"] + park_events)
  })
}

test "an order waits for a flight whose door hasn't opened yet, and a park by hand doesn't"
    with scenarios {
  with_server(() => {
    carry_out([select_a320, "dock L1", "deplane BA431"])
    _ = ask("watcher", "watch")
    expect_events("autopark on", [])
    expect_events("nudge reach 0", [])
    expect [status("bridge"), status("autopark")] == ["docked", "yes"]
    expect_events("park", [
      "undocked docking=1",
      "parking",
      "notice show=wait flight=BA431 for=deplaning why=bridge",
      "parked",
    ])
    expect not shows_order()
  })
}

// ## Setting off

test "at the end of boarding, shutting the door sets the bridge off at once" with scenarios {
  with_server(() => {
    carry_out([select_a320, "dock L1", "door open L1", "board BA432", "finish"])
    _ = ask("watcher", "watch")
    expect_events("autopark on", [])
    expect status("bridge") == "docked"
    expect ask("a", "status").ends_with(" autopark=yes show=closed flight=BA432")

    replies = ask("a", "door closed L1\nstatus")
    expect replies.starts_with("ok\nok bridge=parking") and not replies.contains("autopark")
    wait(120s)
    expect heard("watcher") == (["door closed at=L1"] + park_events).map(event => "event {event}")
    expect_ok(["depart"])
  })
}

test "an order at a door that's already shut parks the bridge, and is used up" with scenarios {
  with_server(() => {
    carry_out([select_a320, "dock L1"])
    _ = ask("watcher", "watch")
    expect_events("autopark on", park_events)
    carry_out(["dock L1", "door open L1"])
    _ = heard("watcher")
    expect_events("door closed L1", ["door closed at=L1"])
    expect status("bridge") == "docked"
  })
}

test "an order does just what a park does, even if a flight opens once it has set off"
    with scenarios {
  with_server(() => {
    carry_out([select_a320, "dock L1"])
    _ = ask("a", "watch")
    since = checkpoint()
    expect ask("a", "{each("park", "autopark on")}\nboard BA432").lines() == [
      "ok",
      "event undocked docking=1",
      "event parking",
      "ok",
      "event notice show=wait flight=BA432 for=boarding why=bridge",
    ]

    // It creeps away from the fuselage at 100 a second.
    wait(30s - Duration.from_ms(checkpoint().at - since.at))
    expect status("reach") == "{24_689 - 3000}"
  })
}

test "a bridge that's stopped as it parks itself doesn't start again" with scenarios {
  with_server(() => {
    carry_out([select_a320, "dock L1"])
    expect_ok(["autopark on", "autopark off"])
    expect ask("watcher", "watch").starts_with("ok bridge=parking")
    expect verdict("a", "autopark on") == "error not_docked"
    if each(true, false) {
      expect_events("stop", ["stopped"])
    } else {
      expect_events("door open L1", ["door open at=L1", "stopped"])
      expect_events("door closed L1", ["door closed at=L1"])
    }

    stopped = ask("a", "status")
    wait(60s)
    expect ask("a", "status") == stopped and heard("watcher").is_empty()
    expect verdict("a", "autopark on") == "error not_docked"
    expect_events("park", ["parking", "parked"])
  })
}

test "a corrected stop ends the move of a bridge that's parking itself" with scenarios {
  with_server(() => {
    carry_out([select_a320, "dock L1"])
    _ = ask("watcher", "watch")
    expect_ok(["autopark on"])
    expect heard("watcher") == ["event undocked docking=1", "event parking"]
    expect_events("select A320 15000 19000 0", ["selected aircraft=A320", "stopped"])

    stopped = ask("a", "status")
    wait(60s)
    expect ask("a", "status") == stopped and not shows_order()
    expect_events("park", ["parking", "parked"])
  })
}

test "a door that's shut and at once reopened uses up the order, and leaves the bridge undocked"
    with scenarios {
  with_server(() => {
    carry_out([select_a320, "dock L1", "door open L1", "autopark on"])
    _ = ask("watcher", "watch")
    expect ask("a", "door closed L1\ndoor open L1") == "ok\nok"
    expect heard("watcher") == [
      "event door closed at=L1",
      "event undocked docking=1",
      "event parking",
      "event door open at=L1",
      "event stopped",
    ]

    expect_events("load 0", [])
    expect status("height") == "3380"
    expect verdict("a", "dock L1") == "error door_open"
    expect_events("door closed L1", ["door closed at=L1"])
    expect_events("dock L1", [
      "approaching at=L1",
      "docked at=L1 docking=2",
      "ready docking=2 swing=35.90 reach=24689 height=3480 slope=-2.11",
    ])
  })
}

test "when callers leave an order, finish and shut the door at once, the bridge parks once"
    with scenarios {
  with_server(() => {
    carry_out([select_a320, "dock L1", "door open L1", "board BA432"])
    _ = ask("watcher", "watch")
    lines = ["autopark on", "finish", "door closed L1"]
    replies = simulate(only: [], () => tasks.map_index(3, i => ask("{i}", lines[i])))
    expect replies == ["ok", "ok", "ok"]
    expect heard("watcher").filter(line => not line.starts_with("event notice"))
      == ["event door closed at=L1", "event undocked docking=1", "event parking"]
  })
}

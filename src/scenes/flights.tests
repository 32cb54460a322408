// Scenes of flights, which keep the bridge at its door from when they begin until they're finished.
import tasks
import server/scenarios { close, wait }
import ./helpers { ask, carry_out, expect_ok, heard, select_a320, status, verdict, with_server }

// ## Opening and finishing

test "an aircraft has one flight at a time, and can't depart while it's open" with scenarios {
  with_server(() => {
    expect_ok([select_a320])
    for opening in ["deplane BA431", "board BA432", "board BA432"] {
      expect_ok([opening])
      close("operator")  // The flight outlasts whoever opened it.
      for line in [opening, "deplane QF9", "board QF9", "depart"] {
        expect verdict("a", line) == "error flight_open"
      }

      expect ask("a", "finish") == "ok"
      expect verdict("a", "finish") == "error no_flight"
    }

    expect_ok(["depart"])
  })
}

test "an open flight is the first reason that an aircraft can't depart" with scenarios {
  with_server(() => {
    carry_out([select_a320, "nudge reach 100"], move_time: 1s)
    expect_ok(["door open", "board BA432"])
    for (reason, remedy) in [
      ("flight_open", "finish"),
      ("door_open", "door closed"),
      ("not_parked", "park"),
    ] {
      expect verdict("a", "depart") == "error {reason}"
      expect_ok([remedy])
    }
  })
}

test "opening or finishing a flight doesn't stop the bridge" with scenarios {
  with_server(() => {
    expect_ok([select_a320, "dock L1", "deplane BA431", "finish", "board BA432"])
    wait(80s)
    expect status("bridge") == "docked"
  })
}

test "of callers that open a flight at once, just one succeeds" with scenarios {
  with_server(() => {
    expect_ok([select_a320])
    replies = simulate(only: [], () => tasks.map_index(3, i => verdict("{i}", "board BA{i}")))
    expect replies.sorted() == ["error flight_open", "error flight_open", "ok"]
  })
}

test "a refused request about a flight gives no event, and keeps the connection" with scenarios {
  with_server(() => {
    _ = ask("a", "watch")
    expect ask("a", "board BA432") == "error no_aircraft: no aircraft is at the gate"
    expect ask("a", "finish") == "error no_flight: no flight is open"
    for (line, form) in [
      ("board", "board FLIGHT"),
      ("deplane BA 431", "deplane FLIGHT"),
      ("board BA/432", "board FLIGHT"),
      ("finish BA432", "finish"),
      ("notice now", "notice"),
      ("watch doors", "watch [notices]"),
    ] {
      expect ask("a", line) == "error usage: {form}"
    }

    expect verdict("a", "deplane {"A".repeat(32)}") == "error no_aircraft"
    expect verdict("a", "deplane {"A".repeat(33)}") == "error usage"
    expect_ok([select_a320])
    expect heard("a") == ["event selected aircraft=A320"]
  })
}

// ## Beginning

test "once a flight has begun, the bridge only follows the sill until it's finished"
    with scenarios {
  with_server(() => {
    carry_out([select_a320, "dock L1"])
    expect_ok(each(["door open L1", "deplane BA431"], ["board BA432", "door open L1"]))
    for door in ["door open L1", "door closed L1"] {
      expect_ok([door])
      for line in ["park", "nudge height 0", "nudge reach 99999", "dock L1", "dock L4", "dock R9"] {
        expect ask("a", line) == "error in_use: there may be people in the tunnel"
      }
    }

    expect verdict("a", "dock L/1") == "error usage"
    expect verdict("a", "depart") == "error flight_open"
    carry_out(["stop", "load 0"])
    expect [status("bridge"), status("height")] == ["docked", "3480"]
    expect_ok(["finish", "park"])
  })
}

test "a flight hasn't begun if its door was open only before it, or while crossing was unsafe"
    with scenarios {
  with_server(() => {
    carry_out([select_a320, "dock L1"])
    expect_ok(["door open L1", "deplane BA431", "door closed L1", "finish", "board BA432"])
    expect_ok(["nudge height 0", "load 0", "door open L1", "door closed L1"])
    expect status("reason") == "step"
    wait(2s)
    expect_ok(["park"])
  })
}

test "a flight begins when the floor and the sill meet at an open door" with scenarios {
  with_server(() => {
    carry_out([select_a320, "dock L1"])
    expect_ok(["board BA432", "load 0", "door open L1"])
    expect verdict("a", "park") == "error door_open"

    // Either the sill drops to the rising floor for less than a tick, or the floor reaches it.
    if each(true, false) {
      expect ask("a", "load 70\nstatus\nload 0").contains("cross=yes")
      expect ask("a", "door closed L1\nstatus").contains("reason=step")
    } else {
      wait(2s)
    }

    expect verdict("a", "park") == "error in_use"
  })
}

test "when one caller parks as another lets passengers in, just one of those happens"
    with scenarios {
  with_server(() => {
    carry_out([select_a320, "dock L1", "board BA432"])
    (parking, _) = simulate(
      only: [],
      () => tasks.all(() => verdict("a", "park"), () => ask("b", "door open L1\ndoor closed L1")),
    )
    expect parking is "ok" | "error in_use"
    expect (status("bridge") == "docked") == (parking != "ok")
    expect (verdict("a", "park") == "error in_use") == (parking != "ok")
  })
}

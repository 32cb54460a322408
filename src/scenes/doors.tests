// Scenes of the aircraft's doors, which keep the bridge where it is while any of them is open.
import tasks
import server/scenarios { wait }
import ./helpers { ask, carry_out, expect_ok, heard, select_a320, status, verdict, with_server }

// ## An open door

test "with the door open, the bridge follows the sill and does nothing else" with scenarios {
  with_server(() => {
    carry_out([select_a320, "dock L1"])
    expect_ok(["door open"])
    reach = status("reach")
    for line in [
      "park", "dock L4", "nudge reach -1", "nudge swing -1", "nudge height 1", "depart",
    ] {
      expect verdict("a", line) == "error door_open"
    }

    expect_ok(["stop", "load 40"])
    wait(1s)
    expect [status("height"), status("sill"), status("reach")] == ["3440", "3440", reach]
    expect_ok(["load 90"])
    wait(1s)
    expect status("height") == "3390"
    expect_ok(["door closed", "park"])
  })
}

test "an open door comes after a reason about the door that's named, and before the bridge's travel"
    with scenarios {
  with_server(() => {
    carry_out([select_a320, "dock L1", "door open L1"])
    expect verdict("a", "dock R9") == "error unknown_door"
    expect verdict("a", "dock L1") == "error already_docked"
    for line in ["dock L4", "nudge reach 99999"] { expect verdict("a", line) == "error door_open" }
  })
}

test "a door that opens while the bridge is retracting stops it" with scenarios {
  with_server(() => {
    carry_out([select_a320, "dock L1"])
    expect_ok(["park"])
    wait(2s)
    expect_ok(["door open"])
    reach = status("reach")
    wait(10s)
    expect_ok(["door closed"])
    wait(10s)
    expect [status("bridge"), status("reach")] == ["stopped", reach]
  })
}

test "when one caller parks as another opens the door, the bridge doesn't leave" with scenarios {
  with_server(() => {
    carry_out([select_a320, "dock L1"])
    (parking, opening) =
      simulate(only: [], () => tasks.all(() => verdict("a", "park"), () => ask("b", "door open")))
    expect opening == "ok"
    expect (parking == "ok" and status("bridge") == "stopped")
      or (parking == "error door_open" and status("bridge") == "docked")
  })
}

// ## Several doors

test "a door report names one door at most, by a well-formed name" with scenarios {
  with_server(() => {
    expect_ok([select_a320])
    for line in ["door", "door L1", "door open L1 L4", "door closed L1,L4"] {
      expect ask("a", line) == "error usage: door open|closed [DOOR]"
    }
  })
}

test "with two doors open, the bridge waits for both to close" with scenarios {
  with_server(() => {
    carry_out(["select B789 15000 18000 0", "dock L2"], move_time: 120s)
    _ = ask("watcher", "watch")
    expect_ok(["door open L2", "door open L1"])
    expect heard("watcher") == ["event door open at=L2", "event door open at=L1"]
    expect [status("door"), status("open")] == ["open", "L1,L2"]

    expect_ok(["door closed L1", "door closed"])
    expect heard("watcher") == ["event door closed at=L1"]
    expect verdict("a", "park") == "error door_open"
    expect verdict("a", "door closed L4") == "error unknown_door"
    expect verdict("a", "door open L4") == "error unknown_door"

    expect_ok(["door closed L2"])
    expect status("door") == "closed" and not ask("a", "status").contains("open")
    expect_ok(["park"])
  })
}

test "closing a named door leaves the unnamed one open" with scenarios {
  with_server(() => {
    carry_out([select_a320, "dock L1"])
    expect_ok(["door open"])
    _ = ask("watcher", "watch")
    expect_ok(["door closed L1"])
    expect heard("watcher").is_empty()
    expect status("door") == "open" and not ask("a", "status").contains("open=")
    expect verdict("a", "park") == "error door_open"
  })
}

test "when one crew closes its door as another opens theirs, the bridge stays" with scenarios {
  with_server(() => {
    expect_ok([select_a320, "door open L1"])
    replies = simulate(
      only: [],
      () => tasks.all(() => ask("a", "door closed L1"), () => ask("b", "door open L4")),
    )
    expect replies == ("ok", "ok") and status("open") == "L4"
    expect verdict("a", "dock L1") == "error door_open"
  })
}

table AnyDoor | in_request: Str | in_event: Str {
  unnamed     | ""              | ""
  first       | " L1"           | " at=L1"
  second      | " L2"           | " at=L2"
}

test "the bridge is free exactly when every door's own latest report is that it's closed" (
  reports: [(AnyDoor, Bool); 8],
) with scenarios {
  with_server(() => {
    expect_ok(["select B789 15000 18000 0"])
    _ = ask("watcher", "watch")
    var open = Set<AnyDoor>()
    for (door, is_open) in reports {
      words = if is_open { "door open" } else { "door closed" }
      has_changed = if is_open { open.add(door) } else { open.swap_remove(door) }
      expect_ok([words + door.in_request])
      expect heard("watcher").join("\n")
        == if has_changed { "event {words}{door.in_event}" } else { "" }

      fields = match (open.has(:first), open.has(:second)) {
        (true, true) => "door=open open=L1,L2"
        (true, false) => "door=open open=L1"
        (false, true) => "door=open open=L2"
        (false, false) => if open.is_empty() { "door=closed" } else { "door=open" }
      }

      expect ask("a", "status").ends_with(" {fields} load=100")
      expect verdict("a", "park") == if open.is_empty() { "ok" } else { "error door_open" }
    }
  })
}

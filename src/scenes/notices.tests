// Scenes of the notice that the gate's screens show.
import server/scenarios { wait }
import ./helpers {
  ask, at_a320_door, carry_out, expect_events, expect_ok, expect_shown, heard, select_a320, status,
  verdict, with_server,
}

test "only a boarding that had begun shows as closed, until the next flight or the departure"
    with scenarios {
  with_server(() => {
    expect_shown("none")
    for (line, shown) in [
      (select_a320, "none"),
      ("board BA1", "wait flight=BA1 for=boarding why=bridge"),
      ("dock L1", "wait flight=BA1 for=boarding why=door"),
      ("door open L1", "boarding flight=BA1"),
      ("finish", "closed flight=BA1"),
      ("deplane BA2", "deplaning flight=BA2"),
      ("finish", "none"),
      ("board BA3", "boarding flight=BA3"),
      ("door closed L1", "paused flight=BA3 for=boarding why=door"),
      ("finish", "closed flight=BA3"),
      ("board BA3", "wait flight=BA3 for=boarding why=door"),
      ("finish", "none"),
      ("door open L1", "none"),
      ("board BA4", "boarding flight=BA4"),
      ("finish", "closed flight=BA4"),
      ("door closed L1", "closed flight=BA4"),
      ("park", "closed flight=BA4"),
      ("depart", "none"),
      (select_a320, "none"),
    ] {
      carry_out([line])
      expect_shown(shown)
    }
  })
}

test "a refused depart or finish leaves a flight showing as closed" with scenarios {
  with_server(() => {
    carry_out([select_a320, "dock L1", "door open L1", "board BA432", "finish", "door closed L1"])
    expect verdict("a", "depart") == "error not_parked"
    expect verdict("a", "finish") == "error no_flight"
    expect_shown("closed flight=BA432")
  })
}

test "a watcher is told each notice of a whole turn, after that change's other events"
    with scenarios {
  with_server(() => {
    expect_shown("none")
    expect_ok([select_a320])
    _ = ask("watcher", "watch")
    waiting = "notice show=wait flight=BA431 for=deplaning"
    expect_events("deplane BA431", ["{waiting} why=bridge"])
    expect_events("dock L1", [
      "approaching at=L1",
      "{waiting} why=approaching eta=68",
      "slowing",
      "docked at=L1 docking=1",
      "ready docking=1 {at_a320_door}",
      "{waiting} why=door",
    ])
    expect_events("door open L1", ["door open at=L1", "notice show=deplaning flight=BA431"])
    expect verdict("a", "board BA432") == "error flight_open"
    expect_events("finish", ["notice show=none"])
    expect_events("board BA432", ["notice show=boarding flight=BA432"])
    expect_events("finish", ["notice show=closed flight=BA432"])
    expect_events("door closed L1", ["door closed at=L1"])
    expect_events("park", ["undocked docking=1", "parking", "parked"])
    expect_events("depart", ["departed", "notice show=none"])
  })
}

test "only the door that the bridge is docked at lets passengers in" with scenarios {
  with_server(() => {
    carry_out(["select B789 15000 18000 0", "dock L2", "board QF9"], move_time: 120s)
    _ = ask("watcher", "watch")
    expect_events("door open L1", ["door open at=L1"])
    expect_events("door open", ["door open"])
    expect status("cross") == "yes"
    expect_shown("wait flight=QF9 for=boarding why=door")
    expect verdict("a", "park") == "error door_open"
    expect_events("door open L2", ["door open at=L2", "notice show=boarding flight=QF9"])
    expect verdict("a", "park") == "error in_use"
  })
}

test "a flight is paused when its door closes, and a step comes before the door" with scenarios {
  with_server(() => {
    carry_out([select_a320, "dock L1", "door open L1", "deplane BA431"])
    _ = ask("watcher", "watch")
    paused = "notice show=paused flight=BA431 for=deplaning"
    expect_events("door closed L1", ["door closed at=L1", "{paused} why=door"])
    expect_events("load 0", [
      "hold docking=1 reason=step",
      "{paused} why=step",
      "resume docking=1",
      "{paused} why=door",
    ])
    expect_events("finish", ["notice show=none"])
    expect_shown("none")
  })
}

test "a floor that gets too steep pauses a boarding, with no second ready" with scenarios {
  with_server(() => {
    carry_out(["select E175 20055 4300 -90", "load 0", "dock L1", "door open L1", "board AA7"])
    _ = ask("watcher", "watch")
    paused = "notice show=paused flight=AA7 for=boarding"
    expect_events("load 70", [
      "hold docking=1 reason=step",
      "{paused} why=step",
      "hold docking=1 reason=slope",
      "{paused} why=slope",
    ])
    expect_events("load 0", [
      "hold docking=1 reason=step",
      "{paused} why=step",
      "resume docking=1",
      "notice show=boarding flight=AA7",
    ])
  })
}

test "the eta counts down in the bridge's own seconds, with no event" with scenarios {
  speed = each(1, 10)
  with_server(speed: speed, () => {
    carry_out([select_a320, "dock L1", "board BA432"])
    _ = ask("watcher", "watch")
    waiting = "show=wait flight=BA432 for=boarding"
    expect_events("nudge reach -1050", [
      "undocked docking=1",
      "nudging",
      "notice {waiting} why=bridge",
      "stopped",
    ])

    expect_ok(["dock L1"])
    wait(5s / speed - 100ms)  // Reading a reply takes 100 ms.
    expect ask("a", "notice\nstop\nfinish") == "ok {waiting} why=approaching eta=6\nok\nok"
    expect heard("watcher") == [
      "event approaching at=L1",
      "event notice {waiting} why=approaching eta=11",
      "event stopped",
      "event notice {waiting} why=bridge",
      "event notice show=none",
    ]
  })
}

test "a flight may open at a blocked gate, and waits there" with scenarios {
  with_server(() => {
    expect ask("a", "select A320 10000 9000 0") == "ok blocked"
    _ = ask("watcher", "watch")
    expect_events("deplane BA431", ["notice show=wait flight=BA431 for=deplaning why=blocked"])
    expect_events("door open L1", ["door open at=L1"])
    expect_shown("wait flight=BA431 for=deplaning why=blocked")
    expect verdict("a", "depart") == "error flight_open"
    expect_ok(["finish"])
    expect verdict("a", "depart") == "error door_open"
  })
}

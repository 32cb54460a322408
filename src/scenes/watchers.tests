// Scenes of the events that watchers are sent.
import tasks
import server/scenarios { close, wait }
import ./helpers { ask, carry_out, expect_ok, heard, select_a320, with_server }

// ## Watching everything

test "a watcher follows a whole turnaround, and other callers aren't sent it" with scenarios {
  with_server(() => {
    expect ask("watcher", "watch").starts_with("ok bridge=parked cross=no")
    carry_out([select_a320, "dock L1"])
    expect_ok(["door open"])

    // The floor keeps up with the first two, which each lift the sill by 20, but not with the last.
    for load in [80, 60, 0] {
      expect_ok(["load {load}"])
      wait(1s)
    }

    carry_out(["door closed", "park"])
    expect_ok(["depart"])
    expect heard("watcher") == [
      "event selected aircraft=A320",
      "event approaching at=L1",
      "event slowing",
      "event docked at=L1 docking=1",
      "event ready docking=1 swing=35.90 reach=24689 height=3380 slope=-2.51",
      "event door open",
      "event hold docking=1 reason=step",
      "event resume docking=1",
      "event door closed",
      "event undocked docking=1",
      "event parking",
      "event parked",
      "event departed",
    ]
    expect heard("operator").is_empty()
  })
}

test "a later docking's events carry its number, the true reasons and the real pose"
    with scenarios {
  with_server(() => {
    // Turned side on, the aircraft has its door's berth straight ahead, at a reach of 17,000. There
    // the floor is too steep for the full cabin's sill, at 2540, but not for the empty one's.
    carry_out(["select E175 20055 4300 -90", "load 0", "dock L1"], move_time: 60s)
    _ = ask("watcher", "watch")
    carry_out(["nudge reach -100", "dock L1", "door open", "load 100"], move_time: 60s)
    expect ask("a", "status")
      == "ok bridge=docked at=L1 docking=2 cross=no reason=slope swing=0.00 "
        + "reach=17000 height=2540 slope=-8.59 aircraft=E175 gap=50 door=open load=100 sill=2540"
    for line in ["load 0", "door closed", "park"] {
      expect_ok([line])
      wait(5s)
    }

    expect heard("watcher") == [
      "event undocked docking=1",
      "event nudging",
      "event stopped",
      "event approaching at=L1",
      "event docked at=L1 docking=2",
      "event ready docking=2 swing=0.00 reach=17000 height=2640 slope=-8.00",
      "event door open",
      "event hold docking=2 reason=step",
      "event hold docking=2 reason=slope",
      "event hold docking=2 reason=step",
      "event resume docking=2",
      "event door closed",
      "event undocked docking=2",
      "event parking",
    ]
  })
}

test "a watcher that joins amid changes is sent just those that came after its status"
    with scenarios {
  with_server(() => {
    // Each of these leaves a different status, so the status shows how many came before it.
    changes = "{select_a320}\ndoor open\nload 50\ndoor closed"
    events = ["event selected aircraft=A320", "event door open", "event door closed"]
    (_, first, second) = simulate(
      only: [],
      () => tasks.all(
        () => ask("a", changes),
        () => ask("first", "watch"),
        () => ask("second", "watch"),
      ),
    )
    for (watcher, reply) in [("first", first), ("second", second)] {
      lines = reply.lines().map(line => copy line) + heard(watcher)
      missed = match lines[0].cut_text(" door=").1 else "" {
        "" => 0
        "closed load=100" => 1
        "open load=100" | "open load=50" => 2
        "closed load=50" => 3
        else => panic("{lines[0]}")
      }

      expect lines[1..].join("\n") == events[missed..].join("\n")
    }
  })
}

test "a watcher that comes late gets the status, and no second ready report" with scenarios {
  with_server(() => {
    expect_ok([select_a320, "dock L1"])
    close("operator")  // The move goes on without whoever asked for it.
    wait(80s)
    expect ask("watcher", "watch").starts_with("ok bridge=docked at=L1 docking=1 cross=yes")
    wait(1h, jumps: 10)
    expect_ok(["door open"])
    expect heard("watcher") == ["event door open"]
  })
}

test "a watcher's own commands are answered in order with their reports" with scenarios {
  with_server(() => {
    lines =
      ask("a", "watch\n{select_a320}\nwatch\ndepart\nfly").lines().map(line => copy line.cut('=').0)
    expect lines == [
      "ok bridge",
      "ok",
      "event selected aircraft",
      "ok bridge",
      "ok",
      "event departed",
      "error unknown_command: there's no such command",
    ]
  })
}

test "all watchers hear the same reports when callers act at once" with scenarios {
  with_server(() => {
    for watcher in ["first", "second"] { _ = ask(watcher, "watch") }
    expect_ok([select_a320])
    simulate(only: [], () => {
      _ = tasks.all(() => ask("a", "dock L1"), () => ask("b", "dock L1"), () => ask("c", "load 50"))
      wait(80s)
    })

    events = heard("first")
    expect heard("second") == events
    expect events.count(event => event.starts_with("event ready")) == 1
  })
}

test "a watcher that stops reading delays nobody, and is told when it has missed reports"
    with scenarios {
  with_server(() => {
    expect_ok([select_a320])
    _ = ask("slow", "watch")
    for _ in 0..20 {
      expect ask("a", "door open\ndoor closed\n".repeat(500)) == "ok\n".repeat(1000).trim_end()
    }

    reply = scenarios.write_bytes_until("slow", "", 10s, so_far => so_far.is_closed())
    text = reply.bytes().utf8_lossy()
    events = text.strip_suffix("error behind: goodbye\n") else panic("it wasn't told")
    expect "event door open\nevent door closed\n".repeat(10_000).starts_with(events)
  })
}

// ## Screens, which watch only the notices

test "a screen is sent just the notices, from when it joins until it switches" with scenarios {
  with_server(() => {
    notices = [
      "wait flight=BA431 for=deplaning why=bridge",
      "wait flight=BA431 for=deplaning why=approaching eta=68",
      "wait flight=BA431 for=deplaning why=door",
      "deplaning flight=BA431",
      "none",
      "boarding flight=BA432",
      "closed flight=BA432",
      "none",
    ].map(shown => "event notice show={shown}")
    expect ask("early", "watch notices") == "ok show=none"
    carry_out([select_a320, "deplane BA431", "dock L1", "door open L1"])
    for screen in ["late", "switching"] {
      expect ask(screen, "watch notices") == "ok show=deplaning flight=BA431"
    }

    carry_out(["finish", "board BA432", "finish", "door closed L1", "park"])
    expect heard("switching") == notices[4..7]
    reply = ask("switching", "watch")
    expect reply.starts_with("ok bridge=parked") and reply.ends_with(" show=closed flight=BA432")

    expect_ok(["depart"])
    expect heard("early") == notices
    expect heard("late") == notices[4..]
    expect heard("switching") == ["event departed", "event notice show=none"]
  })
}

test "a watcher that switches to notices may still send any request" with scenarios {
  with_server(() => {
    _ = ask("a", "watch")
    expect ask("a", "{select_a320}\nwatch notices\ndoor open\nboard BA1\nfinish").lines() == [
      "ok",
      "event selected aircraft=A320",
      "ok show=none",
      "ok",
      "ok",
      "event notice show=wait flight=BA1 for=boarding why=bridge",
      "ok",
      "event notice show=none",
    ]
  })
}

test "a watcher that keeps switching amid changes gets each notice once" with scenarios {
  with_server(() => {
    carry_out([select_a320, "dock L1"])
    _ = ask("screen", "watch notices")
    (_, replies) = simulate(
      only: [],
      () => tasks.all(
        () => ask("a", "board BA1\ndoor open L1\ndoor closed L1\nfinish"),
        () => ask("screen", "watch\nwatch notices\n".repeat(3)),
      ),
    )

    var told: List<Text> = ["none"], is_screen = true
    for line in replies.lines().map(each => copy each) + heard("screen") {
      shown = line.cut_text("show=").1 else "none"
      if line.starts_with("ok") {
        expect told.last() == shown
        is_screen = line.starts_with("ok show=")
      } else if line.starts_with("event notice") {
        told.push(shown)
      } else {
        expect not is_screen
      }
    }

    expect told == [
      "none",
      "wait flight=BA1 for=boarding why=door",
      "boarding flight=BA1",
      "paused flight=BA1 for=boarding why=door",
      "closed flight=BA1",
    ]
  })
}

test "a screen outlasts a silent hour, and more of the other events than are kept" with scenarios {
  set_time_limit(120s)
  with_server(() => {
    expect_ok([select_a320])
    _ = ask("screen", "watch notices")
    for _ in 0..11 { _ = ask("a", "door open\ndoor closed\n".repeat(500)) }
    wait(1h, jumps: 10)
    expect ask("b", "board BA1") == "ok"
    expect heard("screen") == ["event notice show=wait flight=BA1 for=boarding why=bridge"]
  })
}

test "a screen that stops reading is told when it has missed notices" with scenarios {
  set_time_limit(120s)
  with_server(() => {
    expect_ok([select_a320])
    _ = ask("slow", "watch notices")
    for _ in 0..14 { _ = ask("a", "board BA1\nfinish\n".repeat(500)) }
    reply = scenarios.write_bytes_until("slow", "", 10s, so_far => so_far.is_closed())
    text = reply.bytes().utf8_lossy()
    events = text.strip_suffix("error behind: goodbye\n") else panic("it wasn't told")
    pair = "event notice show=wait flight=BA1 for=boarding why=bridge\nevent notice show=none\n"
    expect pair.repeat(7000).starts_with(events)
  })
}

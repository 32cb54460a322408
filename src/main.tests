// These tests run the real main on a simulated network and clock.
import tasks
import server/scenarios {
  checkpoint, close, kill, run_command, send_sigterm, start, wait, write_bytes,
}
import ./samples
import ./scenes/helpers {
  arguments, ask, at_a320_door, carry_out, expect_events, expect_ok, expect_shown, heard, is_closed,
  select_a320, status, verdict, with_server,
}

test "the bridge starts parked" with scenarios {
  with_server(() => {
    expect ask("a", "status")
      == "ok bridge=parked cross=no swing=0.00 reach=12000 height=4000 slope=0.00"
  })
}

test "a watcher follows a whole turnaround, and other callers aren't sent it" with scenarios {
  with_server(() => {
    expect ask("watcher", "watch").starts_with("ok bridge=parked cross=no")
    carry_out([select_a320, "dock L1"])
    expect_ok(["door open"])

    // The floor keeps up with the first two, which each lift the sill by 20, but not with the last.
    for load in [80, 60, 0] {
      expect_ok(["load {load}"])
      wait(1s)
    }

    carry_out(["door closed", "park"])
    expect_ok(["depart"])
    expect heard("watcher") == [
      "event selected aircraft=A320",
      "event approaching at=L1",
      "event slowing",
      "event docked at=L1 docking=1",
      "event ready docking=1 swing=35.90 reach=24689 height=3380 slope=-2.51",
      "event door open",
      "event hold docking=1 reason=step",
      "event resume docking=1",
      "event door closed",
      "event undocked docking=1",
      "event parking",
      "event parked",
      "event departed",
    ]
    expect heard("operator").is_empty()
  })
}

test "a later docking's events carry its number, the true reasons and the real pose"
    with scenarios {
  with_server(() => {
    // Turned side on, the aircraft has its door's berth straight ahead, at a reach of 17,000. There
    // the floor is too steep for the full cabin's sill, at 2540, but not for the empty one's.
    carry_out(["select E175 20055 4300 -90", "load 0", "dock L1"], move_time: 60s)
    _ = ask("watcher", "watch")
    carry_out(["nudge reach -100", "dock L1", "door open", "load 100"], move_time: 60s)
    expect ask("a", "status")
      == "ok bridge=docked at=L1 docking=2 cross=no reason=slope swing=0.00 "
        + "reach=17000 height=2540 slope=-8.59 aircraft=E175 gap=50 door=open load=100 sill=2540"
    for line in ["load 0", "door closed", "park"] {
      expect_ok([line])
      wait(5s)
    }

    expect heard("watcher") == [
      "event undocked docking=1",
      "event nudging",
      "event stopped",
      "event approaching at=L1",
      "event docked at=L1 docking=2",
      "event ready docking=2 swing=0.00 reach=17000 height=2640 slope=-8.00",
      "event door open",
      "event hold docking=2 reason=step",
      "event hold docking=2 reason=slope",
      "event hold docking=2 reason=step",
      "event resume docking=2",
      "event door closed",
      "event undocked docking=2",
      "event parking",
    ]
  })
}

test "a watcher that joins amid changes is sent just those that came after its status"
    with scenarios {
  with_server(() => {
    // Each of these leaves a different status, so the status shows how many came before it.
    changes = "{select_a320}\ndoor open\nload 50\ndoor closed"
    events = ["event selected aircraft=A320", "event door open", "event door closed"]
    (_, first, second) = simulate(
      only: [],
      () => tasks.all(
        () => ask("a", changes),
        () => ask("first", "watch"),
        () => ask("second", "watch"),
      ),
    )
    for (watcher, reply) in [("first", first), ("second", second)] {
      lines = reply.lines().map(line => copy line) + heard(watcher)
      missed = match lines[0].cut_text(" door=").1 else "" {
        "" => 0
        "closed load=100" => 1
        "open load=100" | "open load=50" => 2
        "closed load=50" => 3
        else => panic("{lines[0]}")
      }

      expect lines[1..].join("\n") == events[missed..].join("\n")
    }
  })
}

test "a watcher that comes late gets the status, and no second ready report" with scenarios {
  with_server(() => {
    expect_ok([select_a320, "dock L1"])
    close("operator")  // The move goes on without whoever asked for it.
    wait(80s)
    expect ask("watcher", "watch").starts_with("ok bridge=docked at=L1 docking=1 cross=yes")
    wait(1h, jumps: 10)
    expect_ok(["door open"])
    expect heard("watcher") == ["event door open"]
  })
}

test "a watcher's own commands are answered in order with their reports" with scenarios {
  with_server(() => {
    lines =
      ask("a", "watch\n{select_a320}\nwatch\ndepart\nfly").lines().map(line => copy line.cut('=').0)
    expect lines == [
      "ok bridge",
      "ok",
      "event selected aircraft",
      "ok bridge",
      "ok",
      "event departed",
      "error unknown_command: there's no such command",
    ]
  })
}

test "all watchers hear the same reports when callers act at once" with scenarios {
  with_server(() => {
    for watcher in ["first", "second"] { _ = ask(watcher, "watch") }
    expect_ok([select_a320])
    simulate(only: [], () => {
      _ = tasks.all(() => ask("a", "dock L1"), () => ask("b", "dock L1"), () => ask("c", "load 50"))
      wait(80s)
    })

    events = heard("first")
    expect heard("second") == events
    expect events.count(event => event.starts_with("event ready")) == 1
  })
}

test "a watcher that stops reading delays nobody, and is told when it has missed reports"
    with scenarios {
  with_server(() => {
    expect_ok([select_a320])
    _ = ask("slow", "watch")
    for _ in 0..20 {
      expect ask("a", "door open\ndoor closed\n".repeat(500)) == "ok\n".repeat(1000).trim_end()
    }

    reply = scenarios.write_bytes_until("slow", "", 10s, so_far => so_far.is_closed())
    text = reply.bytes().utf8_lossy()
    events = text.strip_suffix("error behind: goodbye\n") else panic("it wasn't told")
    expect "event door open\nevent door closed\n".repeat(10_000).starts_with(events)
  })
}

test "a blank line is skipped, and bad arguments keep the connection open" with scenarios {
  with_server(() => {
    expect ask("a", "\r\nstatus now\r\nstatus now") == "error usage: status\nerror usage: status"
  })
}

test "an unknown command or a very long line closes the connection" with scenarios {
  with_server(() => {
    unknown = write_bytes("a", "fly\nstatus\n", 1s)
    expect unknown.bytes() == "error unknown_command: goodbye\n" and unknown.is_closed()

    long = write_bytes("b", "status {"x".repeat(300)}\n", 1s)
    expect long.bytes() == "error too_long: goodbye\n" and long.is_closed()
  })
}

test "a typo cuts off neither the operator of a moving bridge nor a watcher" with scenarios {
  with_server(() => {
    expect_ok(["nudge reach 5000"])
    _ = ask("watcher", "watch")
    expect ask("operator", "STOP") == "error unknown_command: there's no such command"
    expect ask("watcher", "hello") == "error unknown_command: there's no such command"
    expect ask("operator", "status").starts_with("ok bridge=nudging")
    expect_events("stop", ["stopped"])
    expect status("reach").to_int() is some(reach) and 12_000 < reach < 17_000
  })
}

// A line of each kind, and its verdict on a connection that has had an `ok`.
table AnyLine   | verdict: Str {
  fleet         | "ok"
  status        | "ok"
  notice        | "ok"
  watch         | "ok"
  stop          | "ok"
  blocking      | "ok blocked"
  refused       | "error no_flight"
  bad_arguments | "error usage"
  blank         | ""
  typo          | "error unknown_command"
  overlong      | "error too_long"
}

type StrayByte = u8 where not it.is_space()

test "a line ends a connection exactly when it's overlong, or is unknown before that one's first ok" (
  turns: [(Bool, AnyLine); 24],
  stray: StrayByte,
) with scenarios {
  with_server(() => {
    var have_had_ok = Set<Text>()
    for turn, (is_first, line) in turns {
      caller = if is_first { "first" } else { "second" }
      bytes = match line {
        :fleet | :status | :notice | :watch | :stop => concat([line.name])
        :blocking => concat(["select A320 {turn} 0 0"])
        :refused => concat(["finish"])
        :bad_arguments => concat(["stop now"])
        :blank => concat([" "])
        :typo => concat(["stop"[..turn % 5], [stray], "stop"[turn % 5..]])
        :overlong => concat(["x".repeat(257)])
      }

      reply = write_bytes(caller, concat([bytes, "\n"]), 1s)
      answers =
        reply.bytes().utf8_lossy().lines().filter(each => not each.starts_with("event")).join("\n")
      should_end = line is :overlong or (line is :typo and not have_had_ok.has(caller))
      expect answers.starts_with(line.verdict)
      expect answers.ends_with("goodbye") == should_end and reply.is_closed() == should_end

      if line.verdict.starts_with("ok") { have_had_ok.add(caller) }
      if should_end {
        close(caller)
        have_had_ok.swap_remove(caller)
      }
    }
  })
}

test "whatever a web page can send is told goodbye, and no command in it is obeyed" with scenarios {
  with_server(() => {
    carry_out(["nudge reach 1000"])
    tls: List<u8> = [0x16, 3, 1, 2, 0, 1, 0, 1, 0xfc, 3, 3]
    stun: List<u8> = [0, 1, 0, 8, 0x21, 0x12, 0xa4, 0x42]
    opening = each(
      concat(["POST / HTTP/1.1"]),
      concat(["POST / HTTP/1.1\r\nHost: gate\r\nContent-Length: 5\r\n\r"]),
      tls,
      stun,
    )
    reply = write_bytes("page", concat([opening, "\npark\n"]), 1s)
    expect reply.bytes().utf8_lossy() == "error unknown_command: goodbye\n" and reply.is_closed()
    wait(5s)
    expect status("reach") == "13000"
  })
}

test "15 silent minutes end a connection, unless it's watching" with scenarios {
  with_server(() => {
    expect not is_closed("mute")
    for caller in ["quiet", "talker"] { _ = ask(caller, "status") }
    _ = ask("watcher", "watch")
    callers = ["mute", "quiet", "talker", "watcher"]

    wait(14m + 50s)
    expect callers.filter(caller => is_closed(caller)).is_empty()
    _ = ask("talker", "status")
    wait(10s)
    expect callers.filter(caller => is_closed(caller)) == ["mute", "quiet"]

    // The time counts from a caller's latest line.
    wait(14m + 40s)
    expect not is_closed("talker")
    wait(10s)
    expect is_closed("talker")

    expect_ok([select_a320])
    expect heard("watcher") == ["event selected aircraft=A320"]
  })
}

test "a silent minute partway through a line ends even a watcher, and the line isn't obeyed"
    with scenarios {
  with_server(() => {
    _ = ask("a", each("status", "watch"))
    _ = write_bytes("a", "nudge reach 100", 1s)
    wait(55s)
    expect not is_closed("a")
    wait(5s)
    expect is_closed("a") and status("bridge") == "parked"
  })
}

test "a line that's cut off by a disconnection isn't obeyed" with scenarios {
  with_server(() => {
    expect_ok([select_a320])
    _ = write_bytes("a", "load 10", 1s)  // It was going to be 100.
    close("a")
    wait(1s)
    expect status("load") == "100"
  })
}

test "a line may have 256 bytes, and no more" with scenarios {
  with_server(() => {
    expect ask("a", "stop".pad_end(256)) == "ok"
    expect ask("a", "stop".pad_end(257)) == "error too_long: goodbye"
  })
}

test "a shutdown doesn't wait for an idle caller or a watcher" with scenarios {
  with_server(() => {
    expect ask("watcher", "watch").starts_with("ok")
    expect ask("a", "status").starts_with("ok")
    since = checkpoint()
    send_sigterm()
    expect since.exit_codes() == [0]
    expect checkpoint().at - since.at < 1000
  })
}

test "a faster bridge reports every tick's changes, and a restart forgets everything"
    with scenarios {
  with_server(() => {
    _ = ask("slow", "watch")
    expect_ok([select_a320, "dock L1", "load 0"])
    wait(80s)
    events = heard("slow")
    expect events.size == 6 and events[5].starts_with("event ready docking=1")

    kill()
    start(arguments(speed: 100))
    _ = ask("fast", "watch")
    expect ask("a", "{select_a320}\ndock L1\nload 0") == "ok\nok\nok"
    wait(800ms)
    expect heard("fast") == events
  })
}

// Checks that an edit to the sample fleet stops the server, with a complaint that has these
// phrases.
fn expect_no_start(old_text: Str, new_text: Str, phrases: [Str]) {
  broken = samples.fleet_file.replace(old_text, new_text)
  with_server(fleet_file: broken, autostart: false, () => {
    ended = run_command(arguments().join(" "))
    expect ended.exit_code == 2 and not ended.stdout.contains("listening")
    for phrase in phrases { expect ended.stderr.contains(phrase) }
  })
}

test "the server won't start with a sill that the bridge can't reach" with scenarios {
  expect_no_start("3380", "1999", ["sill_full"])
}

test "the server won't start with a fuselage under 1000 wide" with scenarios {
  expect_no_start("3950", each("0", "999"), ["width", "at least 1000"])
}

test "the server starts with a fuselage that's just 1000 wide" with scenarios {
  narrow = samples.fleet_file.replace("3950", "1000")
  with_server(fleet_file: narrow, () => expect_ok([select_a320]))
}

test "the server won't start with a wing or an engine that has no area" with scenarios {
  (part, shape) = each(("wing", samples.a320_wing), ("engines", samples.a320_engine))
  flat = each("[0, 0], [0, 0], [0, 0]", "[12000, 0], [16000, 8000], [20000, 16000]")
  expect_no_start(shape, flat, [part, "has no area"])
}

test "the server won't start with a shape that crosses or touches itself at a corner"
    with scenarios {
  tangled = each(
    "[11200, 4550], [13400, 5750], [15600, 6950], [15600, 4550], [11200, 6950]",
    "[11200, 4550], [15600, 4550], [15600, 6950], [13400, 4550], [11200, 6950]",
  )
  expect_no_start(samples.a320_engine, tangled, ["engines", "edges that cross or touch"])
}

test "a corner along an edge, or one that's repeated, leaves a shape as it was" with scenarios {
  engine = each(
    "[11200, 4550], [11200, 5750], [11200, 6950], [15600, 6950], [15600, 4550]",
    "[11200, 4550], [11200, 6950], [11200, 6950], [15600, 6950], [15600, 4550], [11200, 4550]",
  )
  edited = samples.fleet_file.replace(samples.a320_engine, engine)
  with_server(fleet_file: edited, () => {
    carry_out([select_a320, "dock L1"])
    expect ask("a", "status").contains("cross=yes {at_a320_door}")
  })
}

// ## The notice

test "only a boarding that had begun shows as closed, until the next flight or the departure"
    with scenarios {
  with_server(() => {
    expect_shown("none")
    for (line, shown) in [
      (select_a320, "none"),
      ("board BA1", "wait flight=BA1 for=boarding why=bridge"),
      ("dock L1", "wait flight=BA1 for=boarding why=door"),
      ("door open L1", "boarding flight=BA1"),
      ("finish", "closed flight=BA1"),
      ("deplane BA2", "deplaning flight=BA2"),
      ("finish", "none"),
      ("board BA3", "boarding flight=BA3"),
      ("door closed L1", "paused flight=BA3 for=boarding why=door"),
      ("finish", "closed flight=BA3"),
      ("board BA3", "wait flight=BA3 for=boarding why=door"),
      ("finish", "none"),
      ("door open L1", "none"),
      ("board BA4", "boarding flight=BA4"),
      ("finish", "closed flight=BA4"),
      ("door closed L1", "closed flight=BA4"),
      ("park", "closed flight=BA4"),
      ("depart", "none"),
      (select_a320, "none"),
    ] {
      carry_out([line])
      expect_shown(shown)
    }
  })
}

test "a refused depart or finish leaves a flight showing as closed" with scenarios {
  with_server(() => {
    carry_out([select_a320, "dock L1", "door open L1", "board BA432", "finish", "door closed L1"])
    expect verdict("a", "depart") == "error not_parked"
    expect verdict("a", "finish") == "error no_flight"
    expect_shown("closed flight=BA432")
  })
}

test "a watcher is told each notice of a whole turn, after that change's other events"
    with scenarios {
  with_server(() => {
    expect_shown("none")
    expect_ok([select_a320])
    _ = ask("watcher", "watch")
    waiting = "notice show=wait flight=BA431 for=deplaning"
    expect_events("deplane BA431", ["{waiting} why=bridge"])
    expect_events("dock L1", [
      "approaching at=L1",
      "{waiting} why=approaching eta=68",
      "slowing",
      "docked at=L1 docking=1",
      "ready docking=1 {at_a320_door}",
      "{waiting} why=door",
    ])
    expect_events("door open L1", ["door open at=L1", "notice show=deplaning flight=BA431"])
    expect verdict("a", "board BA432") == "error flight_open"
    expect_events("finish", ["notice show=none"])
    expect_events("board BA432", ["notice show=boarding flight=BA432"])
    expect_events("finish", ["notice show=closed flight=BA432"])
    expect_events("door closed L1", ["door closed at=L1"])
    expect_events("park", ["undocked docking=1", "parking", "parked"])
    expect_events("depart", ["departed", "notice show=none"])
  })
}

test "only the door that the bridge is docked at lets passengers in" with scenarios {
  with_server(() => {
    carry_out(["select B789 15000 18000 0", "dock L2", "board QF9"], move_time: 120s)
    _ = ask("watcher", "watch")
    expect_events("door open L1", ["door open at=L1"])
    expect_events("door open", ["door open"])
    expect status("cross") == "yes"
    expect_shown("wait flight=QF9 for=boarding why=door")
    expect verdict("a", "park") == "error door_open"
    expect_events("door open L2", ["door open at=L2", "notice show=boarding flight=QF9"])
    expect verdict("a", "park") == "error in_use"
  })
}

test "a flight is paused when its door closes, and a step comes before the door" with scenarios {
  with_server(() => {
    carry_out([select_a320, "dock L1", "door open L1", "deplane BA431"])
    _ = ask("watcher", "watch")
    paused = "notice show=paused flight=BA431 for=deplaning"
    expect_events("door closed L1", ["door closed at=L1", "{paused} why=door"])
    expect_events("load 0", [
      "hold docking=1 reason=step",
      "{paused} why=step",
      "resume docking=1",
      "{paused} why=door",
    ])
    expect_events("finish", ["notice show=none"])
    expect_shown("none")
  })
}

test "a floor that gets too steep pauses a boarding, with no second ready" with scenarios {
  with_server(() => {
    carry_out(["select E175 20055 4300 -90", "load 0", "dock L1", "door open L1", "board AA7"])
    _ = ask("watcher", "watch")
    paused = "notice show=paused flight=AA7 for=boarding"
    expect_events("load 70", [
      "hold docking=1 reason=step",
      "{paused} why=step",
      "hold docking=1 reason=slope",
      "{paused} why=slope",
    ])
    expect_events("load 0", [
      "hold docking=1 reason=step",
      "{paused} why=step",
      "resume docking=1",
      "notice show=boarding flight=AA7",
    ])
  })
}

test "the eta counts down in the bridge's own seconds, with no event" with scenarios {
  speed = each(1, 10)
  with_server(speed: speed, () => {
    carry_out([select_a320, "dock L1", "board BA432"])
    _ = ask("watcher", "watch")
    waiting = "show=wait flight=BA432 for=boarding"
    expect_events("nudge reach -1050", [
      "undocked docking=1",
      "nudging",
      "notice {waiting} why=bridge",
      "stopped",
    ])

    expect_ok(["dock L1"])
    wait(5s / speed - 100ms)  // Reading a reply takes 100 ms.
    expect ask("a", "notice\nstop\nfinish") == "ok {waiting} why=approaching eta=6\nok\nok"
    expect heard("watcher") == [
      "event approaching at=L1",
      "event notice {waiting} why=approaching eta=11",
      "event stopped",
      "event notice {waiting} why=bridge",
      "event notice show=none",
    ]
  })
}

test "a flight may open at a blocked gate, and waits there" with scenarios {
  with_server(() => {
    expect ask("a", "select A320 10000 9000 0") == "ok blocked"
    _ = ask("watcher", "watch")
    expect_events("deplane BA431", ["notice show=wait flight=BA431 for=deplaning why=blocked"])
    expect_events("door open L1", ["door open at=L1"])
    expect_shown("wait flight=BA431 for=deplaning why=blocked")
    expect verdict("a", "depart") == "error flight_open"
    expect_ok(["finish"])
    expect verdict("a", "depart") == "error door_open"
  })
}

// ## Screens

test "a screen is sent just the notices, from when it joins until it switches" with scenarios {
  with_server(() => {
    notices = [
      "wait flight=BA431 for=deplaning why=bridge",
      "wait flight=BA431 for=deplaning why=approaching eta=68",
      "wait flight=BA431 for=deplaning why=door",
      "deplaning flight=BA431",
      "none",
      "boarding flight=BA432",
      "closed flight=BA432",
      "none",
    ].map(shown => "event notice show={shown}")
    expect ask("early", "watch notices") == "ok show=none"
    carry_out([select_a320, "deplane BA431", "dock L1", "door open L1"])
    for screen in ["late", "switching"] {
      expect ask(screen, "watch notices") == "ok show=deplaning flight=BA431"
    }

    carry_out(["finish", "board BA432", "finish", "door closed L1", "park"])
    expect heard("switching") == notices[4..7]
    reply = ask("switching", "watch")
    expect reply.starts_with("ok bridge=parked") and reply.ends_with(" show=closed flight=BA432")

    expect_ok(["depart"])
    expect heard("early") == notices
    expect heard("late") == notices[4..]
    expect heard("switching") == ["event departed", "event notice show=none"]
  })
}

test "a watcher that switches to notices may still send any request" with scenarios {
  with_server(() => {
    _ = ask("a", "watch")
    expect ask("a", "{select_a320}\nwatch notices\ndoor open\nboard BA1\nfinish").lines() == [
      "ok",
      "event selected aircraft=A320",
      "ok show=none",
      "ok",
      "ok",
      "event notice show=wait flight=BA1 for=boarding why=bridge",
      "ok",
      "event notice show=none",
    ]
  })
}

test "a watcher that keeps switching amid changes gets each notice once" with scenarios {
  with_server(() => {
    carry_out([select_a320, "dock L1"])
    _ = ask("screen", "watch notices")
    (_, replies) = simulate(
      only: [],
      () => tasks.all(
        () => ask("a", "board BA1\ndoor open L1\ndoor closed L1\nfinish"),
        () => ask("screen", "watch\nwatch notices\n".repeat(3)),
      ),
    )

    var told: List<Text> = ["none"], is_screen = true
    for line in replies.lines().map(each => copy each) + heard("screen") {
      shown = line.cut_text("show=").1 else "none"
      if line.starts_with("ok") {
        expect told.last() == shown
        is_screen = line.starts_with("ok show=")
      } else if line.starts_with("event notice") {
        told.push(shown)
      } else {
        expect not is_screen
      }
    }

    expect told == [
      "none",
      "wait flight=BA1 for=boarding why=door",
      "boarding flight=BA1",
      "paused flight=BA1 for=boarding why=door",
      "closed flight=BA1",
    ]
  })
}

test "a screen outlasts a silent hour, and more of the other events than are kept" with scenarios {
  set_time_limit(120s)
  with_server(() => {
    expect_ok([select_a320])
    _ = ask("screen", "watch notices")
    for _ in 0..11 { _ = ask("a", "door open\ndoor closed\n".repeat(500)) }
    wait(1h, jumps: 10)
    expect ask("b", "board BA1") == "ok"
    expect heard("screen") == ["event notice show=wait flight=BA1 for=boarding why=bridge"]
  })
}

test "a screen that stops reading is told when it has missed notices" with scenarios {
  set_time_limit(120s)
  with_server(() => {
    expect_ok([select_a320])
    _ = ask("slow", "watch notices")
    for _ in 0..14 { _ = ask("a", "board BA1\nfinish\n".repeat(500)) }
    reply = scenarios.write_bytes_until("slow", "", 10s, so_far => so_far.is_closed())
    text = reply.bytes().utf8_lossy()
    events = text.strip_suffix("error behind: goodbye\n") else panic("it wasn't told")
    pair = "event notice show=wait flight=BA1 for=boarding why=bridge\nevent notice show=none\n"
    expect pair.repeat(7000).starts_with(events)
  })
}

// ## The order to park

fn shows_order() -> Bool { ask("status", "status").contains("autopark") }

test "an order is refused unless the bridge is docked, with no event" with scenarios {
  with_server(() => {
    _ = ask("a", "watch")
    expect ask("a", "autopark on") == "error not_docked: the bridge isn't docked"
    expect ask("a", "autopark off") == "ok"
    for line in ["autopark", "autopark yes", "autopark on L1"] {
      expect ask("a", line) == "error usage: autopark on|off"
    }

    for (line, event) in [
      (select_a320, "selected aircraft=A320"),
      ("dock L1", "approaching at=L1"),
    ] {
      expect ask("a", line) == "ok\nevent {event}"
      expect ask("a", "autopark on") == "error not_docked: the bridge isn't docked"
    }

    wait(120s)
    expect status("bridge") == "docked" and not shows_order()
  })
}

test "a blocked gate gives the same answers about an order" with scenarios {
  with_server(() => {
    expect ask("a", "select A320 10000 9000 0") == "ok blocked"
    expect verdict("a", "autopark on") == "error not_docked"
    expect_ok(["autopark off"])
  })
}

test "an order that's withdrawn leaves the bridge docked, however often it was given"
    with scenarios {
  with_server(() => {
    carry_out([select_a320, "dock L1", "door open L1"])
    _ = ask("watcher", "watch")
    for _ in 0..each(1, 2) { expect_ok(["autopark on"]) }
    expect ask("a", "status").ends_with(" sill=3380 autopark=yes")

    withdrawal = each("autopark off", "stop")
    for _ in 0..2 {
      expect ask("a", withdrawal) == "ok"
      expect not shows_order()
    }

    expect_events("door closed L1", ["door closed at=L1"])
    expect status("bridge") == "docked"
  })
}

test "an order outlasts other commands, whether they're accepted or refused" with scenarios {
  with_server(() => {
    carry_out([select_a320, "dock L1", "door open L1", "autopark on"])
    expect_ok(["door open L1", "door open", "door closed", "load 50", "deplane BA431", "finish"])
    for line in ["park", "nudge reach 0", "dock L1", "dock L4", "depart", select_a320] {
      expect ask("a", line).starts_with("error")
    }

    expect status("autopark") == "yes"
  })
}

const park_events: List<Str> = ["undocked docking=1", "parking", "parked"]

test "at the end of boarding, shutting the door sets the bridge off at once" with scenarios {
  with_server(() => {
    carry_out([select_a320, "dock L1", "door open L1", "board BA432", "finish"])
    _ = ask("watcher", "watch")
    expect_events("autopark on", [])
    expect status("bridge") == "docked"
    expect ask("a", "status").ends_with(" autopark=yes show=closed flight=BA432")

    replies = ask("a", "door closed L1\nstatus")
    expect replies.starts_with("ok\nok bridge=parking") and not replies.contains("autopark")
    wait(120s)
    expect heard("watcher") == (["door closed at=L1"] + park_events).map(event => "event {event}")
    expect_ok(["depart"])
  })
}

test "an order that's left early outlasts its caller, and the boarding goes on" with scenarios {
  with_server(() => {
    carry_out([select_a320, "dock L1", "door open L1", "board BA432"])
    _ = ask("watcher", "watch")
    expect ask("agent", "autopark on\nautopark on") == "ok\nok"
    close("agent")
    expect heard("watcher").is_empty()
    expect_shown("boarding flight=BA432")
    carry_out(["load 0"])
    expect [status("height"), status("autopark")] == ["3480", "yes"]

    _ = heard("watcher")
    expect_events("finish", ["notice show=closed flight=BA432"])
    expect_events("door closed L1", ["door closed at=L1"] + park_events)
  })
}

test "an order at a door that's already shut parks the bridge, and is used up" with scenarios {
  with_server(() => {
    carry_out([select_a320, "dock L1"])
    _ = ask("watcher", "watch")
    expect_events("autopark on", park_events)
    carry_out(["dock L1", "door open L1"])
    _ = heard("watcher")
    expect_events("door closed L1", ["door closed at=L1"])
    expect status("bridge") == "docked"
  })
}

test "a bridge that's stopped as it parks itself doesn't start again" with scenarios {
  with_server(() => {
    carry_out([select_a320, "dock L1"])
    expect_ok(["autopark on", "autopark off"])
    expect ask("watcher", "watch").starts_with("ok bridge=parking")
    expect verdict("a", "autopark on") == "error not_docked"
    if each(true, false) {
      expect_events("stop", ["stopped"])
    } else {
      expect_events("door open L1", ["door open at=L1", "stopped"])
      expect_events("door closed L1", ["door closed at=L1"])
    }

    stopped = ask("a", "status")
    wait(60s)
    expect ask("a", "status") == stopped and heard("watcher").is_empty()
    expect verdict("a", "autopark on") == "error not_docked"
    expect_events("park", ["parking", "parked"])
  })
}

test "an order waits until every door is shut" with scenarios {
  with_server(() => {
    (door, event) = each(("L4", "door closed at=L4"), ("", "door closed"))
    carry_out([select_a320, "dock L1", "door open L1", "door open {door}", "autopark on"])
    _ = ask("watcher", "watch")
    expect_events("door closed L1", ["door closed at=L1"])
    expect [status("bridge"), status("autopark")] == ["docked", "yes"]
    expect_events("door closed {door}", [event] + park_events)
  })
}

test "an order waits for the finish of a flight that has begun, and parks after its notice"
    with scenarios {
  with_server(() => {
    (opening, shown) = each(("board BA432", "closed flight=BA432"), ("deplane BA431", "none"))
    carry_out([select_a320, "dock L1", "door open L1", opening])
    carry_out(each(["autopark on", "door closed L1"], ["door closed L1", "autopark on"]))
    expect [status("bridge"), status("autopark"), status("show")] == ["docked", "yes", "paused"]

    _ = ask("watcher", "watch")
    notice = "notice show={shown}"
    expect_events("finish", [notice[..]] + park_events)
  })
}

test "an order waits for the finish of a flight whose door was reported without its name"
    with scenarios {
  with_server(() => {
    carry_out([select_a320, "dock L1", "board BA432", "door open", "autopark on"])
    _ = ask("watcher", "watch")
    expect_events("door closed", ["door closed"])
    expect [status("bridge"), status("autopark")] == ["docked", "yes"]
    expect_events("finish", ["notice show=none"] + park_events)
  })
}

test "an order waits for a flight whose door hasn't opened yet, and a park by hand doesn't"
    with scenarios {
  with_server(() => {
    carry_out([select_a320, "dock L1", "deplane BA431"])
    _ = ask("watcher", "watch")
    expect_events("autopark on", [])
    expect_events("nudge reach 0", [])
    expect [status("bridge"), status("autopark")] == ["docked", "yes"]
    expect_events("park", [
      "undocked docking=1",
      "parking",
      "notice show=wait flight=BA431 for=deplaning why=bridge",
      "parked",
    ])
    expect not shows_order()
  })
}

test "an order does just what a park does, even if a flight opens once it has set off"
    with scenarios {
  with_server(() => {
    carry_out([select_a320, "dock L1"])
    _ = ask("a", "watch")
    since = checkpoint()
    expect ask("a", "{each("park", "autopark on")}\nboard BA432").lines() == [
      "ok",
      "event undocked docking=1",
      "event parking",
      "ok",
      "event notice show=wait flight=BA432 for=boarding why=bridge",
    ]

    // It creeps away from the fuselage at 100 a second.
    wait(30s - Duration.from_ms(checkpoint().at - since.at))
    expect status("reach") == "{24_689 - 3000}"
  })
}

test "when callers leave an order, finish and shut the door at once, the bridge parks once"
    with scenarios {
  with_server(() => {
    carry_out([select_a320, "dock L1", "door open L1", "board BA432"])
    _ = ask("watcher", "watch")
    lines = ["autopark on", "finish", "door closed L1"]
    replies = simulate(only: [], () => tasks.map_index(3, i => ask("{i}", lines[i])))
    expect replies == ["ok", "ok", "ok"]
    expect heard("watcher").filter(line => not line.starts_with("event notice"))
      == ["event door closed at=L1", "event undocked docking=1", "event parking"]
  })
}

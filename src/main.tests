// These tests run the real main on a simulated network and clock.
import tasks
import server/scenarios {
  checkpoint, close, kill, run_command, send_sigterm, start, wait, write_bytes,
}
import ./samples
import ./scenes/helpers {
  arguments, ask, at_a320_door, carry_out, expect_events, expect_ok, heard, is_closed, select_a320,
  status, with_server,
}

test "the bridge starts parked" with scenarios {
  with_server(() => {
    expect ask("a", "status")
      == "ok bridge=parked cross=no swing=0.00 reach=12000 height=4000 slope=0.00"
  })
}

test "a watcher follows a whole turnaround, and other callers aren't sent it" with scenarios {
  with_server(() => {
    expect ask("watcher", "watch").starts_with("ok bridge=parked cross=no")
    carry_out([select_a320, "dock L1"])
    expect_ok(["door open"])

    // The floor keeps up with the first two, which each lift the sill by 20, but not with the last.
    for load in [80, 60, 0] {
      expect_ok(["load {load}"])
      wait(1s)
    }

    carry_out(["door closed", "park"])
    expect_ok(["depart"])
    expect heard("watcher") == [
      "event selected aircraft=A320",
      "event approaching at=L1",
      "event slowing",
      "event docked at=L1 docking=1",
      "event ready docking=1 swing=35.90 reach=24689 height=3380 slope=-2.51",
      "event door open",
      "event hold docking=1 reason=step",
      "event resume docking=1",
      "event door closed",
      "event undocked docking=1",
      "event parking",
      "event parked",
      "event departed",
    ]
    expect heard("operator").is_empty()
  })
}

test "a later docking's events carry its number, the true reasons and the real pose"
    with scenarios {
  with_server(() => {
    // Turned side on, the aircraft has its door's berth straight ahead, at a reach of 17,000. There
    // the floor is too steep for the full cabin's sill, at 2540, but not for the empty one's.
    carry_out(["select E175 20055 4300 -90", "load 0", "dock L1"], move_time: 60s)
    _ = ask("watcher", "watch")
    carry_out(["nudge reach -100", "dock L1", "door open", "load 100"], move_time: 60s)
    expect ask("a", "status")
      == "ok bridge=docked at=L1 docking=2 cross=no reason=slope swing=0.00 "
        + "reach=17000 height=2540 slope=-8.59 aircraft=E175 gap=50 door=open load=100 sill=2540"
    for line in ["load 0", "door closed", "park"] {
      expect_ok([line])
      wait(5s)
    }

    expect heard("watcher") == [
      "event undocked docking=1",
      "event nudging",
      "event stopped",
      "event approaching at=L1",
      "event docked at=L1 docking=2",
      "event ready docking=2 swing=0.00 reach=17000 height=2640 slope=-8.00",
      "event door open",
      "event hold docking=2 reason=step",
      "event hold docking=2 reason=slope",
      "event hold docking=2 reason=step",
      "event resume docking=2",
      "event door closed",
      "event undocked docking=2",
      "event parking",
    ]
  })
}

test "a watcher that joins amid changes is sent just those that came after its status"
    with scenarios {
  with_server(() => {
    // Each of these leaves a different status, so the status shows how many came before it.
    changes = "{select_a320}\ndoor open\nload 50\ndoor closed"
    events = ["event selected aircraft=A320", "event door open", "event door closed"]
    (_, first, second) = simulate(
      only: [],
      () => tasks.all(
        () => ask("a", changes),
        () => ask("first", "watch"),
        () => ask("second", "watch"),
      ),
    )
    for (watcher, reply) in [("first", first), ("second", second)] {
      lines = reply.lines().map(line => copy line) + heard(watcher)
      missed = match lines[0].cut_text(" door=").1 else "" {
        "" => 0
        "closed load=100" => 1
        "open load=100" | "open load=50" => 2
        "closed load=50" => 3
        else => panic("{lines[0]}")
      }

      expect lines[1..].join("\n") == events[missed..].join("\n")
    }
  })
}

test "a watcher that comes late gets the status, and no second ready report" with scenarios {
  with_server(() => {
    expect_ok([select_a320, "dock L1"])
    close("operator")  // The move goes on without whoever asked for it.
    wait(80s)
    expect ask("watcher", "watch").starts_with("ok bridge=docked at=L1 docking=1 cross=yes")
    wait(1h, jumps: 10)
    expect_ok(["door open"])
    expect heard("watcher") == ["event door open"]
  })
}

test "a watcher's own commands are answered in order with their reports" with scenarios {
  with_server(() => {
    lines =
      ask("a", "watch\n{select_a320}\nwatch\ndepart\nfly").lines().map(line => copy line.cut('=').0)
    expect lines == [
      "ok bridge",
      "ok",
      "event selected aircraft",
      "ok bridge",
      "ok",
      "event departed",
      "error unknown_command: there's no such command",
    ]
  })
}

test "all watchers hear the same reports when callers act at once" with scenarios {
  with_server(() => {
    for watcher in ["first", "second"] { _ = ask(watcher, "watch") }
    expect_ok([select_a320])
    simulate(only: [], () => {
      _ = tasks.all(() => ask("a", "dock L1"), () => ask("b", "dock L1"), () => ask("c", "load 50"))
      wait(80s)
    })

    events = heard("first")
    expect heard("second") == events
    expect events.count(event => event.starts_with("event ready")) == 1
  })
}

test "a watcher that stops reading delays nobody, and is told when it has missed reports"
    with scenarios {
  with_server(() => {
    expect_ok([select_a320])
    _ = ask("slow", "watch")
    for _ in 0..20 {
      expect ask("a", "door open\ndoor closed\n".repeat(500)) == "ok\n".repeat(1000).trim_end()
    }

    reply = scenarios.write_bytes_until("slow", "", 10s, so_far => so_far.is_closed())
    text = reply.bytes().utf8_lossy()
    events = text.strip_suffix("error behind: goodbye\n") else panic("it wasn't told")
    expect "event door open\nevent door closed\n".repeat(10_000).starts_with(events)
  })
}

test "a blank line is skipped, and bad arguments keep the connection open" with scenarios {
  with_server(() => {
    expect ask("a", "\r\nstatus now\r\nstatus now") == "error usage: status\nerror usage: status"
  })
}

test "an unknown command or a very long line closes the connection" with scenarios {
  with_server(() => {
    unknown = write_bytes("a", "fly\nstatus\n", 1s)
    expect unknown.bytes() == "error unknown_command: goodbye\n" and unknown.is_closed()

    long = write_bytes("b", "status {"x".repeat(300)}\n", 1s)
    expect long.bytes() == "error too_long: goodbye\n" and long.is_closed()
  })
}

test "a typo cuts off neither the operator of a moving bridge nor a watcher" with scenarios {
  with_server(() => {
    expect_ok(["nudge reach 5000"])
    _ = ask("watcher", "watch")
    expect ask("operator", "STOP") == "error unknown_command: there's no such command"
    expect ask("watcher", "hello") == "error unknown_command: there's no such command"
    expect ask("operator", "status").starts_with("ok bridge=nudging")
    expect_events("stop", ["stopped"])
    expect status("reach").to_int() is some(reach) and 12_000 < reach < 17_000
  })
}

// A line of each kind, and its verdict on a connection that has had an `ok`.
table AnyLine   | verdict: Str {
  fleet         | "ok"
  status        | "ok"
  notice        | "ok"
  watch         | "ok"
  stop          | "ok"
  blocking      | "ok blocked"
  refused       | "error no_flight"
  bad_arguments | "error usage"
  blank         | ""
  typo          | "error unknown_command"
  overlong      | "error too_long"
}

type StrayByte = u8 where not it.is_space()

test "a line ends a connection exactly when it's overlong, or is unknown before that one's first ok" (
  turns: [(Bool, AnyLine); 24],
  stray: StrayByte,
) with scenarios {
  with_server(() => {
    var have_had_ok = Set<Text>()
    for turn, (is_first, line) in turns {
      caller = if is_first { "first" } else { "second" }
      bytes = match line {
        :fleet | :status | :notice | :watch | :stop => concat([line.name])
        :blocking => concat(["select A320 {turn} 0 0"])
        :refused => concat(["finish"])
        :bad_arguments => concat(["stop now"])
        :blank => concat([" "])
        :typo => concat(["stop"[..turn % 5], [stray], "stop"[turn % 5..]])
        :overlong => concat(["x".repeat(257)])
      }

      reply = write_bytes(caller, concat([bytes, "\n"]), 1s)
      answers =
        reply.bytes().utf8_lossy().lines().filter(each => not each.starts_with("event")).join("\n")
      should_end = line is :overlong or (line is :typo and not have_had_ok.has(caller))
      expect answers.starts_with(line.verdict)
      expect answers.ends_with("goodbye") == should_end and reply.is_closed() == should_end

      if line.verdict.starts_with("ok") { have_had_ok.add(caller) }
      if should_end {
        close(caller)
        have_had_ok.swap_remove(caller)
      }
    }
  })
}

test "whatever a web page can send is told goodbye, and no command in it is obeyed" with scenarios {
  with_server(() => {
    carry_out(["nudge reach 1000"])
    tls: List<u8> = [0x16, 3, 1, 2, 0, 1, 0, 1, 0xfc, 3, 3]
    stun: List<u8> = [0, 1, 0, 8, 0x21, 0x12, 0xa4, 0x42]
    opening = each(
      concat(["POST / HTTP/1.1"]),
      concat(["POST / HTTP/1.1\r\nHost: gate\r\nContent-Length: 5\r\n\r"]),
      tls,
      stun,
    )
    reply = write_bytes("page", concat([opening, "\npark\n"]), 1s)
    expect reply.bytes().utf8_lossy() == "error unknown_command: goodbye\n" and reply.is_closed()
    wait(5s)
    expect status("reach") == "13000"
  })
}

test "15 silent minutes end a connection, unless it's watching" with scenarios {
  with_server(() => {
    expect not is_closed("mute")
    for caller in ["quiet", "talker"] { _ = ask(caller, "status") }
    _ = ask("watcher", "watch")
    callers = ["mute", "quiet", "talker", "watcher"]

    wait(14m + 50s)
    expect callers.filter(caller => is_closed(caller)).is_empty()
    _ = ask("talker", "status")
    wait(10s)
    expect callers.filter(caller => is_closed(caller)) == ["mute", "quiet"]

    // The time counts from a caller's latest line.
    wait(14m + 40s)
    expect not is_closed("talker")
    wait(10s)
    expect is_closed("talker")

    expect_ok([select_a320])
    expect heard("watcher") == ["event selected aircraft=A320"]
  })
}

test "a silent minute partway through a line ends even a watcher, and the line isn't obeyed"
    with scenarios {
  with_server(() => {
    _ = ask("a", each("status", "watch"))
    _ = write_bytes("a", "nudge reach 100", 1s)
    wait(55s)
    expect not is_closed("a")
    wait(5s)
    expect is_closed("a") and status("bridge") == "parked"
  })
}

test "a line that's cut off by a disconnection isn't obeyed" with scenarios {
  with_server(() => {
    expect_ok([select_a320])
    _ = write_bytes("a", "load 10", 1s)  // It was going to be 100.
    close("a")
    wait(1s)
    expect status("load") == "100"
  })
}

test "a line may have 256 bytes, and no more" with scenarios {
  with_server(() => {
    expect ask("a", "stop".pad_end(256)) == "ok"
    expect ask("a", "stop".pad_end(257)) == "error too_long: goodbye"
  })
}

test "a shutdown doesn't wait for an idle caller or a watcher" with scenarios {
  with_server(() => {
    expect ask("watcher", "watch").starts_with("ok")
    expect ask("a", "status").starts_with("ok")
    since = checkpoint()
    send_sigterm()
    expect since.exit_codes() == [0]
    expect checkpoint().at - since.at < 1000
  })
}

test "a faster bridge reports every tick's changes, and a restart forgets everything"
    with scenarios {
  with_server(() => {
    _ = ask("slow", "watch")
    expect_ok([select_a320, "dock L1", "load 0"])
    wait(80s)
    events = heard("slow")
    expect events.size == 6 and events[5].starts_with("event ready docking=1")

    kill()
    start(arguments(speed: 100))
    _ = ask("fast", "watch")
    expect ask("a", "{select_a320}\ndock L1\nload 0") == "ok\nok\nok"
    wait(800ms)
    expect heard("fast") == events
  })
}

// Checks that an edit to the sample fleet stops the server, with a complaint that has these
// phrases.
fn expect_no_start(old_text: Str, new_text: Str, phrases: [Str]) {
  broken = samples.fleet_file.replace(old_text, new_text)
  with_server(fleet_file: broken, autostart: false, () => {
    ended = run_command(arguments().join(" "))
    expect ended.exit_code == 2 and not ended.stdout.contains("listening")
    for phrase in phrases { expect ended.stderr.contains(phrase) }
  })
}

test "the server won't start with a sill that the bridge can't reach" with scenarios {
  expect_no_start("3380", "1999", ["sill_full"])
}

test "the server won't start with a fuselage under 1000 wide" with scenarios {
  expect_no_start("3950", each("0", "999"), ["width", "at least 1000"])
}

test "the server starts with a fuselage that's just 1000 wide" with scenarios {
  narrow = samples.fleet_file.replace("3950", "1000")
  with_server(fleet_file: narrow, () => expect_ok([select_a320]))
}

test "the server won't start with a wing or an engine that has no area" with scenarios {
  (part, shape) = each(("wing", samples.a320_wing), ("engines", samples.a320_engine))
  flat = each("[0, 0], [0, 0], [0, 0]", "[12000, 0], [16000, 8000], [20000, 16000]")
  expect_no_start(shape, flat, [part, "has no area"])
}

test "the server won't start with a shape that crosses or touches itself at a corner"
    with scenarios {
  tangled = each(
    "[11200, 4550], [13400, 5750], [15600, 6950], [15600, 4550], [11200, 6950]",
    "[11200, 4550], [15600, 4550], [15600, 6950], [13400, 4550], [11200, 6950]",
  )
  expect_no_start(samples.a320_engine, tangled, ["engines", "edges that cross or touch"])
}

test "a corner along an edge, or one that's repeated, leaves a shape as it was" with scenarios {
  engine = each(
    "[11200, 4550], [11200, 5750], [11200, 6950], [15600, 6950], [15600, 4550]",
    "[11200, 4550], [11200, 6950], [11200, 6950], [15600, 6950], [15600, 4550], [11200, 4550]",
  )
  edited = samples.fleet_file.replace(samples.a320_engine, engine)
  with_server(fleet_file: edited, () => {
    carry_out([select_a320, "dock L1"])
    expect ask("a", "status").contains("cross=yes {at_a320_door}")
  })
}

// ## Screens

test "a screen is sent just the notices, from when it joins until it switches" with scenarios {
  with_server(() => {
    notices = [
      "wait flight=BA431 for=deplaning why=bridge",
      "wait flight=BA431 for=deplaning why=approaching eta=68",
      "wait flight=BA431 for=deplaning why=door",
      "deplaning flight=BA431",
      "none",
      "boarding flight=BA432",
      "closed flight=BA432",
      "none",
    ].map(shown => "event notice show={shown}")
    expect ask("early", "watch notices") == "ok show=none"
    carry_out([select_a320, "deplane BA431", "dock L1", "door open L1"])
    for screen in ["late", "switching"] {
      expect ask(screen, "watch notices") == "ok show=deplaning flight=BA431"
    }

    carry_out(["finish", "board BA432", "finish", "door closed L1", "park"])
    expect heard("switching") == notices[4..7]
    reply = ask("switching", "watch")
    expect reply.starts_with("ok bridge=parked") and reply.ends_with(" show=closed flight=BA432")

    expect_ok(["depart"])
    expect heard("early") == notices
    expect heard("late") == notices[4..]
    expect heard("switching") == ["event departed", "event notice show=none"]
  })
}

test "a watcher that switches to notices may still send any request" with scenarios {
  with_server(() => {
    _ = ask("a", "watch")
    expect ask("a", "{select_a320}\nwatch notices\ndoor open\nboard BA1\nfinish").lines() == [
      "ok",
      "event selected aircraft=A320",
      "ok show=none",
      "ok",
      "ok",
      "event notice show=wait flight=BA1 for=boarding why=bridge",
      "ok",
      "event notice show=none",
    ]
  })
}

test "a watcher that keeps switching amid changes gets each notice once" with scenarios {
  with_server(() => {
    carry_out([select_a320, "dock L1"])
    _ = ask("screen", "watch notices")
    (_, replies) = simulate(
      only: [],
      () => tasks.all(
        () => ask("a", "board BA1\ndoor open L1\ndoor closed L1\nfinish"),
        () => ask("screen", "watch\nwatch notices\n".repeat(3)),
      ),
    )

    var told: List<Text> = ["none"], is_screen = true
    for line in replies.lines().map(each => copy each) + heard("screen") {
      shown = line.cut_text("show=").1 else "none"
      if line.starts_with("ok") {
        expect told.last() == shown
        is_screen = line.starts_with("ok show=")
      } else if line.starts_with("event notice") {
        told.push(shown)
      } else {
        expect not is_screen
      }
    }

    expect told == [
      "none",
      "wait flight=BA1 for=boarding why=door",
      "boarding flight=BA1",
      "paused flight=BA1 for=boarding why=door",
      "closed flight=BA1",
    ]
  })
}

test "a screen outlasts a silent hour, and more of the other events than are kept" with scenarios {
  set_time_limit(120s)
  with_server(() => {
    expect_ok([select_a320])
    _ = ask("screen", "watch notices")
    for _ in 0..11 { _ = ask("a", "door open\ndoor closed\n".repeat(500)) }
    wait(1h, jumps: 10)
    expect ask("b", "board BA1") == "ok"
    expect heard("screen") == ["event notice show=wait flight=BA1 for=boarding why=bridge"]
  })
}

test "a screen that stops reading is told when it has missed notices" with scenarios {
  set_time_limit(120s)
  with_server(() => {
    expect_ok([select_a320])
    _ = ask("slow", "watch notices")
    for _ in 0..14 { _ = ask("a", "board BA1\nfinish\n".repeat(500)) }
    reply = scenarios.write_bytes_until("slow", "", 10s, so_far => so_far.is_closed())
    text = reply.bytes().utf8_lossy()
    events = text.strip_suffix("error behind: goodbye\n") else panic("it wasn't told")
    pair = "event notice show=wait flight=BA1 for=boarding why=bridge\nevent notice show=none\n"
    expect pair.repeat(7000).starts_with(events)
  })
}

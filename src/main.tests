// These tests run the real main on a simulated network and clock.
import server/scenarios {
  checkpoint, close, kill, run_command, send_sigterm, start, wait, write_bytes,
}
import ./samples
import ./scenes/helpers {
  arguments, ask, at_a320_door, carry_out, expect_events, expect_ok, heard, is_closed, select_a320,
  status, with_server,
}

test "the bridge starts parked" with scenarios {
  with_server(() => {
    expect ask("a", "status")
      == "ok bridge=parked cross=no swing=0.00 reach=12000 height=4000 slope=0.00"
  })
}

test "a blank line is skipped, and bad arguments keep the connection open" with scenarios {
  with_server(() => {
    expect ask("a", "\r\nstatus now\r\nstatus now") == "error usage: status\nerror usage: status"
  })
}

test "an unknown command or a very long line closes the connection" with scenarios {
  with_server(() => {
    unknown = write_bytes("a", "fly\nstatus\n", 1s)
    expect unknown.bytes() == "error unknown_command: goodbye\n" and unknown.is_closed()

    long = write_bytes("b", "status {"x".repeat(300)}\n", 1s)
    expect long.bytes() == "error too_long: goodbye\n" and long.is_closed()
  })
}

test "a typo cuts off neither the operator of a moving bridge nor a watcher" with scenarios {
  with_server(() => {
    expect_ok(["nudge reach 5000"])
    _ = ask("watcher", "watch")
    expect ask("operator", "STOP") == "error unknown_command: there's no such command"
    expect ask("watcher", "hello") == "error unknown_command: there's no such command"
    expect ask("operator", "status").starts_with("ok bridge=nudging")
    expect_events("stop", ["stopped"])
    expect status("reach").to_int() is some(reach) and 12_000 < reach < 17_000
  })
}

// A line of each kind, and its verdict on a connection that has had an `ok`.
table AnyLine   | verdict: Str {
  fleet         | "ok"
  status        | "ok"
  notice        | "ok"
  watch         | "ok"
  stop          | "ok"
  blocking      | "ok blocked"
  refused       | "error no_flight"
  bad_arguments | "error usage"
  blank         | ""
  typo          | "error unknown_command"
  overlong      | "error too_long"
}

type StrayByte = u8 where not it.is_space()

test "a line ends a connection exactly when it's overlong, or is unknown before that one's first ok" (
  turns: [(Bool, AnyLine); 24],
  stray: StrayByte,
) with scenarios {
  with_server(() => {
    var have_had_ok = Set<Text>()
    for turn, (is_first, line) in turns {
      caller = if is_first { "first" } else { "second" }
      bytes = match line {
        :fleet | :status | :notice | :watch | :stop => concat([line.name])
        :blocking => concat(["select A320 {turn} 0 0"])
        :refused => concat(["finish"])
        :bad_arguments => concat(["stop now"])
        :blank => concat([" "])
        :typo => concat(["stop"[..turn % 5], [stray], "stop"[turn % 5..]])
        :overlong => concat(["x".repeat(257)])
      }

      reply = write_bytes(caller, concat([bytes, "\n"]), 1s)
      answers =
        reply.bytes().utf8_lossy().lines().filter(each => not each.starts_with("event")).join("\n")
      should_end = line is :overlong or (line is :typo and not have_had_ok.has(caller))
      expect answers.starts_with(line.verdict)
      expect answers.ends_with("goodbye") == should_end and reply.is_closed() == should_end

      if line.verdict.starts_with("ok") { have_had_ok.add(caller) }
      if should_end {
        close(caller)
        have_had_ok.swap_remove(caller)
      }
    }
  })
}

test "whatever a web page can send is told goodbye, and no command in it is obeyed" with scenarios {
  with_server(() => {
    carry_out(["nudge reach 1000"])
    tls: List<u8> = [0x16, 3, 1, 2, 0, 1, 0, 1, 0xfc, 3, 3]
    stun: List<u8> = [0, 1, 0, 8, 0x21, 0x12, 0xa4, 0x42]
    opening = each(
      concat(["POST / HTTP/1.1"]),
      concat(["POST / HTTP/1.1\r\nHost: gate\r\nContent-Length: 5\r\n\r"]),
      tls,
      stun,
    )
    reply = write_bytes("page", concat([opening, "\npark\n"]), 1s)
    expect reply.bytes().utf8_lossy() == "error unknown_command: goodbye\n" and reply.is_closed()
    wait(5s)
    expect status("reach") == "13000"
  })
}

test "15 silent minutes end a connection, unless it's watching" with scenarios {
  with_server(() => {
    expect not is_closed("mute")
    for caller in ["quiet", "talker"] { _ = ask(caller, "status") }
    _ = ask("watcher", "watch")
    callers = ["mute", "quiet", "talker", "watcher"]

    wait(14m + 50s)
    expect callers.filter(caller => is_closed(caller)).is_empty()
    _ = ask("talker", "status")
    wait(10s)
    expect callers.filter(caller => is_closed(caller)) == ["mute", "quiet"]

    // The time counts from a caller's latest line.
    wait(14m + 40s)
    expect not is_closed("talker")
    wait(10s)
    expect is_closed("talker")

    expect_ok([select_a320])
    expect heard("watcher") == ["event selected aircraft=A320"]
  })
}

test "a silent minute partway through a line ends even a watcher, and the line isn't obeyed"
    with scenarios {
  with_server(() => {
    _ = ask("a", each("status", "watch"))
    _ = write_bytes("a", "nudge reach 100", 1s)
    wait(55s)
    expect not is_closed("a")
    wait(5s)
    expect is_closed("a") and status("bridge") == "parked"
  })
}

test "a line that's cut off by a disconnection isn't obeyed" with scenarios {
  with_server(() => {
    expect_ok([select_a320])
    _ = write_bytes("a", "load 10", 1s)  // It was going to be 100.
    close("a")
    wait(1s)
    expect status("load") == "100"
  })
}

test "a line may have 256 bytes, and no more" with scenarios {
  with_server(() => {
    expect ask("a", "stop".pad_end(256)) == "ok"
    expect ask("a", "stop".pad_end(257)) == "error too_long: goodbye"
  })
}

test "a shutdown doesn't wait for an idle caller or a watcher" with scenarios {
  with_server(() => {
    expect ask("watcher", "watch").starts_with("ok")
    expect ask("a", "status").starts_with("ok")
    since = checkpoint()
    send_sigterm()
    expect since.exit_codes() == [0]
    expect checkpoint().at - since.at < 1000
  })
}

test "a faster bridge reports every tick's changes, and a restart forgets everything"
    with scenarios {
  with_server(() => {
    _ = ask("slow", "watch")
    expect_ok([select_a320, "dock L1", "load 0"])
    wait(80s)
    events = heard("slow")
    expect events.size == 6 and events[5].starts_with("event ready docking=1")

    kill()
    start(arguments(speed: 100))
    _ = ask("fast", "watch")
    expect ask("a", "{select_a320}\ndock L1\nload 0") == "ok\nok\nok"
    wait(800ms)
    expect heard("fast") == events
  })
}

// Checks that an edit to the sample fleet stops the server, with a complaint that has these
// phrases.
fn expect_no_start(old_text: Str, new_text: Str, phrases: [Str]) {
  broken = samples.fleet_file.replace(old_text, new_text)
  with_server(fleet_file: broken, autostart: false, () => {
    ended = run_command(arguments().join(" "))
    expect ended.exit_code == 2 and not ended.stdout.contains("listening")
    for phrase in phrases { expect ended.stderr.contains(phrase) }
  })
}

test "the server won't start with a sill that the bridge can't reach" with scenarios {
  expect_no_start("3380", "1999", ["sill_full"])
}

test "the server won't start with a fuselage under 1000 wide" with scenarios {
  expect_no_start("3950", each("0", "999"), ["width", "at least 1000"])
}

test "the server starts with a fuselage that's just 1000 wide" with scenarios {
  narrow = samples.fleet_file.replace("3950", "1000")
  with_server(fleet_file: narrow, () => expect_ok([select_a320]))
}

test "the server won't start with a wing or an engine that has no area" with scenarios {
  (part, shape) = each(("wing", samples.a320_wing), ("engines", samples.a320_engine))
  flat = each("[0, 0], [0, 0], [0, 0]", "[12000, 0], [16000, 8000], [20000, 16000]")
  expect_no_start(shape, flat, [part, "has no area"])
}

test "the server won't start with a shape that crosses or touches itself at a corner"
    with scenarios {
  tangled = each(
    "[11200, 4550], [13400, 5750], [15600, 6950], [15600, 4550], [11200, 6950]",
    "[11200, 4550], [15600, 4550], [15600, 6950], [13400, 4550], [11200, 6950]",
  )
  expect_no_start(samples.a320_engine, tangled, ["engines", "edges that cross or touch"])
}

test "a corner along an edge, or one that's repeated, leaves a shape as it was" with scenarios {
  engine = each(
    "[11200, 4550], [11200, 5750], [11200, 6950], [15600, 6950], [15600, 4550]",
    "[11200, 4550], [11200, 6950], [11200, 6950], [15600, 6950], [15600, 4550], [11200, 4550]",
  )
  edited = samples.fleet_file.replace(samples.a320_engine, engine)
  with_server(fleet_file: edited, () => {
    carry_out([select_a320, "dock L1"])
    expect ask("a", "status").contains("cross=yes {at_a320_door}")
  })
}

// Scenes of what ends a connection, and what doesn't.
import server/scenarios { close, wait, write_bytes }
import ./helpers {
  ask, carry_out, expect_events, expect_ok, heard, is_closed, select_a320, status, verdict,
  with_server,
}

// ## Bad lines

test "a blank line is skipped, and bad arguments keep the connection open" with scenarios {
  with_server(() => {
    expect ask("a", "\r\nstatus now\r\nstatus now") == "error usage: status\nerror usage: status"
  })
}

test "a line may have 256 bytes, and no more" with scenarios {
  with_server(() => {
    expect ask("a", "stop".pad_end(256)) == "ok"
    expect ask("a", "stop".pad_end(257)) == "error too_long: goodbye"
  })
}

test "an unknown command before any ok, or a very long line, closes the connection" with scenarios {
  with_server(() => {
    unknown = write_bytes("a", "fly\nstatus\n", 1s)
    expect unknown.bytes() == "error unknown_command: goodbye\n" and unknown.is_closed()

    long = write_bytes("b", "status {"x".repeat(300)}\n", 1s)
    expect long.bytes() == "error too_long: goodbye\n" and long.is_closed()
  })
}

test "a typo cuts off neither the operator of a moving bridge nor a watcher" with scenarios {
  with_server(() => {
    expect_ok(["nudge reach 5000"])
    _ = ask("watcher", "watch")
    expect ask("operator", "STOP") == "error unknown_command: there's no such command"
    expect ask("watcher", "hello") == "error unknown_command: there's no such command"
    expect ask("operator", "status").starts_with("ok bridge=nudging")
    expect_events("stop", ["stopped"])
    expect status("reach").to_int() is some(reach) and 12_000 < reach < 17_000
  })
}

test "a typo after nothing but errors closes the connection" with scenarios {
  with_server(() => {
    expect verdict("a", "finish") == "error no_flight"
    expect ask("a", "stop now") == "error usage: stop"
    typo = write_bytes("a", "STOP\n", 1s)
    expect typo.bytes() == "error unknown_command: goodbye\n" and typo.is_closed()

    page = write_bytes("page", "status / HTTP/1.1\nHost: gate\nnudge reach 1000\n", 1s)
    expect page.bytes() == "error usage: status\nerror unknown_command: goodbye\n"
    expect page.is_closed() and status("bridge") == "parked"
  })
}

// A line of each kind, and its verdict on a connection that has had an `ok`.
table AnyLine   | verdict: Str {
  fleet         | "ok"
  status        | "ok"
  notice        | "ok"
  watch         | "ok"
  stop          | "ok"
  blocking      | "ok blocked"
  refused       | "error no_flight"
  bad_arguments | "error usage"
  blank         | ""
  typo          | "error unknown_command"
  overlong      | "error too_long"
}

type StrayByte = u8 where not it.is_space()

test "a line ends a connection exactly when it's overlong, or is unknown before that one's first ok" (
  turns: [(Bool, AnyLine); 24],
  stray: StrayByte,
) with scenarios {
  with_server(() => {
    var have_had_ok = Set<Text>()
    for turn, (is_first, line) in turns {
      caller = if is_first { "first" } else { "second" }
      bytes = match line {
        :fleet | :status | :notice | :watch | :stop => concat([line.name])
        :blocking => concat(["select A320 {turn} 0 0"])
        :refused => concat(["finish"])
        :bad_arguments => concat(["stop now"])
        :blank => concat([" "])
        :typo => concat(["stop"[..turn % 5], [stray], "stop"[turn % 5..]])
        :overlong => concat(["x".repeat(257)])
      }

      reply = write_bytes(caller, concat([bytes, "\n"]), 1s)
      answers =
        reply.bytes().utf8_lossy().lines().filter(each => not each.starts_with("event")).join("\n")
      should_end = line is :overlong or (line is :typo and not have_had_ok.has(caller))
      expect answers.starts_with(line.verdict)
      expect answers.ends_with("goodbye") == should_end and reply.is_closed() == should_end

      if line.verdict.starts_with("ok") { have_had_ok.add(caller) }
      if should_end {
        close(caller)
        have_had_ok.swap_remove(caller)
      }
    }
  })
}

test "whatever a web page can send is told goodbye, and no command in it is obeyed" with scenarios {
  with_server(() => {
    carry_out(["nudge reach 1000"])
    tls: List<u8> = [0x16, 3, 1, 2, 0, 1, 0, 1, 0xfc, 3, 3]
    stun: List<u8> = [0, 1, 0, 8, 0x21, 0x12, 0xa4, 0x42]
    opening = each(
      concat(["POST / HTTP/1.1"]),
      concat(["POST / HTTP/1.1\r\nHost: gate\r\nContent-Length: 5\r\n\r"]),
      tls,
      stun,
    )
    reply = write_bytes("page", concat([opening, "\npark\n"]), 1s)
    expect reply.bytes().utf8_lossy() == "error unknown_command: goodbye\n" and reply.is_closed()
    wait(5s)
    expect status("reach") == "13000"
  })
}

// ## Silence and disconnection

test "15 silent minutes end a connection, unless it's watching" with scenarios {
  with_server(() => {
    expect not is_closed("mute")
    for caller in ["quiet", "talker"] { _ = ask(caller, "status") }
    _ = ask("watcher", "watch")
    callers = ["mute", "quiet", "talker", "watcher"]

    wait(14m + 50s)
    expect callers.filter(caller => is_closed(caller)).is_empty()
    _ = ask("talker", "status")
    wait(10s)
    expect callers.filter(caller => is_closed(caller)) == ["mute", "quiet"]

    // The time counts from a caller's latest line.
    wait(14m + 40s)
    expect not is_closed("talker")
    wait(10s)
    expect is_closed("talker")

    expect_ok([select_a320])
    expect heard("watcher") == ["event selected aircraft=A320"]
  })
}

test "a silent minute partway through a line ends even a watcher, and the line isn't obeyed"
    with scenarios {
  with_server(() => {
    _ = ask("a", each("status", "watch"))
    _ = write_bytes("a", "nudge reach 100", 1s)
    wait(55s)
    expect not is_closed("a")
    wait(5s)
    expect is_closed("a") and status("bridge") == "parked"
  })
}

test "a line that's cut off by a disconnection isn't obeyed" with scenarios {
  with_server(() => {
    expect_ok([select_a320])
    _ = write_bytes("a", "load 10", 1s)  // It was going to be 100.
    close("a")
    wait(1s)
    expect status("load") == "100"
  })
}

// Scenes of starting and stopping the server. Those of everything else are in scenes/, by topic.
import server/scenarios { checkpoint, kill, run_command, send_sigterm, start, wait }
import ./samples
import ./scenes/helpers {
  arguments, ask, at_a320_door, carry_out, expect_ok, heard, select_a320, with_server,
}

// Runs the server, and checks that it exits without listening, with a complaint that has these
// phrases.
fn expect_exit(words: [Text], exit_code: Int, phrases: [Str]) {
  ended = run_command(words.join(" "))
  expect ended.exit_code == exit_code and not ended.stdout.contains("listening")
  for phrase in phrases { expect ended.stderr.contains(phrase) }
}

// Checks that an edit to the sample fleet stops the server.
fn expect_no_start(old_text: Str, new_text: Str, phrases: [Str]) {
  broken = samples.fleet_file.replace(old_text, new_text)
  with_server(fleet_file: broken, autostart: false, () => expect_exit(arguments(), 2, phrases))
}

// ## Starting and stopping

test "the bridge starts parked" with scenarios {
  with_server(() => {
    expect ask("a", "status")
      == "ok bridge=parked cross=no swing=0.00 reach=12000 height=4000 slope=0.00"
  })
}

test "the server exits with 2 for a speed that's out of range, or a missing fleet file"
    with scenarios {
  with_server(autostart: false, () => {
    for speed in [0, 101] { expect_exit(arguments(speed), 2, ["speed"]) }
    expect_exit(["--listen", "127.0.0.1:8090", "--fleet", "missing.json"], 2, ["missing.json"])
  })
}

test "the server exits with 1 if its port is in use" with scenarios {
  with_server(() => expect_exit(arguments(), 1, ["8090"]))
}

test "a faster bridge reports every tick's changes, and a restart forgets everything"
    with scenarios {
  with_server(() => {
    _ = ask("slow", "watch")
    expect_ok([select_a320, "dock L1", "load 0"])
    wait(80s)
    events = heard("slow")
    expect events.size == 6 and events[5].starts_with("event ready docking=1")

    kill()
    start(arguments(speed: 100))
    _ = ask("fast", "watch")
    expect ask("a", "{select_a320}\ndock L1\nload 0") == "ok\nok\nok"
    wait(800ms)
    expect heard("fast") == events
  })
}

test "a shutdown doesn't wait for an idle caller or a watcher" with scenarios {
  with_server(() => {
    expect ask("watcher", "watch").starts_with("ok")
    expect ask("a", "status").starts_with("ok")
    since = checkpoint()
    send_sigterm()
    expect since.exit_codes() == [0]
    expect checkpoint().at - since.at < 1000
  })
}

// ## The fleet file

test "the server won't start with a sill that the bridge can't reach" with scenarios {
  expect_no_start("3380", "1999", ["sill_full"])
}

test "the server won't start with a fuselage under 1000 wide" with scenarios {
  expect_no_start("3950", each("0", "999"), ["width", "at least 1000"])
}

test "the server starts with a fuselage that's just 1000 wide" with scenarios {
  narrow = samples.fleet_file.replace("3950", "1000")
  with_server(fleet_file: narrow, () => expect_ok([select_a320]))
}

test "the server won't start with a wing or an engine that has no area" with scenarios {
  (part, shape) = each(("wing", samples.a320_wing), ("engines", samples.a320_engine))
  flat = each("[0, 0], [0, 0], [0, 0]", "[12000, 0], [16000, 8000], [20000, 16000]")
  expect_no_start(shape, flat, [part, "has no area"])
}

test "the server won't start with a shape that crosses or touches itself at a corner"
    with scenarios {
  tangled = each(
    "[11200, 4550], [13400, 5750], [15600, 6950], [15600, 4550], [11200, 6950]",
    "[11200, 4550], [15600, 4550], [15600, 6950], [13400, 4550], [11200, 6950]",
  )
  expect_no_start(samples.a320_engine, tangled, ["engines", "edges that cross or touch"])
}

test "a corner along an edge, or one that's repeated, leaves a shape as it was" with scenarios {
  engine = each(
    "[11200, 4550], [11200, 5750], [11200, 6950], [15600, 6950], [15600, 4550]",
    "[11200, 4550], [11200, 6950], [11200, 6950], [15600, 6950], [15600, 4550], [11200, 4550]",
  )
  edited = samples.fleet_file.replace(samples.a320_engine, engine)
  with_server(fleet_file: edited, () => {
    carry_out([select_a320, "dock L1"])
    expect ask("a", "status").contains("cross=yes {at_a320_door}")
  })
}

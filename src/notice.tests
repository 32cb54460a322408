import ./aircraft { Stop }
import ./bridge { Command }
import ./samples

test "at each tick of an approach, the eta is the time that it really takes, rounded up" {
  // A bridge that has been nudged back up to the door has no way to go, but still takes a tick.
  short_by = each(0, 10, 100, 101, 1050, 5000)
  var bridge = Bridge.new()
  for command in [
    Command.select("A320", Stop { x: 15_000, y: 18_000, skew: 0 }),
    :open_flight(Flight { name: "BA432", direction: :boarding }),
    :dock("L1"),
    :nudge(:reach(-6000)),
    :nudge(:reach(6000 - short_by)),
  ] {
    bridge = bridge.carried_out(command, [samples.outline("A320")])
  }

  bridge.obey(:dock("L1"), [])
  var etas = List<Int>()
  while shown(bridge) is :wait(_, :approaching(eta)) {
    etas.push(eta)
    bridge.tick()
  }

  expect bridge.activity() == :docked("L1", 2)
  for ticks_gone, eta in etas { expect 10 * (eta - 1) < etas.size - ticks_gone <= 10 * eta }
}

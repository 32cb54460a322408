// Plays random shifts at the gate, and checks each tick against a plain model of the ground plan,
// which measures from samples along the tunnel and uses none of the program's geometry.
import ./pose { Degrees }
import ./samples

type Spot = (F64, F64)

// A point along the tunnel, as its distances aft of the nose and out from the center line.
fn on_outline(stop: Stop, degrees: F64, distance: F64) -> Spot {
  x = distance * degrees.to_radians().cos() - F64(stop.x)
  y = distance * degrees.to_radians().sin() - F64(stop.y)
  bearing = y.atan2(x) - (F64(stop.skew.units) / 100.0).to_radians()
  (x.hypot(y) * bearing.cos(), (x.hypot(y) * bearing.sin()).abs())
}

// Points on a polygon's edges, at most 250 apart.
fn rim(polygon: fleet.Polygon) -> List<Spot> {
  var spots = List<Spot>()
  for index, (aft, out) in polygon {
    (next_aft, next_out) = polygon[(index + 1) % polygon.size]
    count = ((next_aft - aft).abs() + (next_out - out).abs()) / 250 + 1
    for i in 0..count {
      share = F64(i) / F64(count)
      spots.push((F64(aft) + share * F64(next_aft - aft), F64(out) + share * F64(next_out - out)))
    }
  }

  spots
}

// The tunnel is 1500 in radius, and the clearance is 1500 more.
fn check_ground_plan(aircraft: Aircraft, degrees: F64, reach: F64) {
  outline = aircraft.outline
  keep_out = rim(outline.wing) + outline.engines.flat_map(engine => rim(engine))
  radius = F64(outline.width) / 2.0
  for i in 1..=40 {
    (aft, out) = on_outline(aircraft.stop, degrees, reach * F64(i) / 40.0)
    expect keep_out.all(spot => (spot.0 - aft).powi(2) + (spot.1 - out).powi(2) >= 9e6)
    expect (aft - aft.clamp(radius, F64(outline.length) - radius)).hypot(out) > radius + 1500.0
  }
}

fn check_at_door(aircraft: Aircraft, at: Pose, door: fleet.Door) {
  (aft, out) = on_outline(aircraft.stop, F64(at.swing.units) / 100.0, F64(at.reach))
  expect (aft - F64(door.aft)).abs() <= 5.0
  expect (out - F64(aircraft.outline.width) / 2.0 - 1550.0).abs() <= 5.0
}

fn Bridge.run_checked(edit self, ticks: Int) {
  for _ in 0..ticks {
    from = copy @pose
    @tick()
    aircraft = @aircraft else continue
    if @motion is :docked(berth) { check_at_door(aircraft, @pose, berth.door) }
    if @pose == from { return }

    // Halfway between two ticks, where the program itself doesn't look.
    check_ground_plan(
      aircraft,
      F64(from.swing.units + @pose.swing.units) / 200.0,
      F64(from.reach + @pose.reach) / 2.0,
    )
  }
}

// Goes as far as it's allowed to, in smaller and smaller nudges, so it ends up against something.
fn Bridge.push(edit self, nudge: fn(Int) -> Nudge) {
  for halvings in 0..15 {
    @obey(:nudge(nudge(16_384 >> halvings)), []) catch _ { continue }
    @run_checked(10_000)
  }
}

type X = Int where 10_000 <= it <= 20_000
type Y = Int where 14_000 <= it <= 24_000
type Turn = Degrees where -20 <= it <= 20
type Model = a320 | b789 | e175
type Action = extend | swing_left | swing_right | dock_first | dock_last | park | door | load(Load)

test "the bridge keeps its distance through any shift, and can always park" (
  model: Model,
  x: X,
  y: Y,
  skew: Turn,
  actions: [(Action, u8); 6],
) {
  set_time_limit(120s)
  outline = samples.outline(model.name.upper_ascii())
  var bridge = Bridge.new()
  bridge.obey(:select(outline.name, Stop { x, y, skew }), [outline]) catch :too_close { return }

  for (action, seconds) in actions {
    match action {
      :extend => bridge.push(amount => :reach(amount))
      :swing_left => bridge.push(amount => :swing(Degrees.units(amount)))
      :swing_right => bridge.push(amount => :swing(Degrees.units(-amount)))

      // These are sometimes refused, and the checks hold either way.
      :dock_first => bridge.obey(:dock(outline.doors[0].name), []) catch _ {}
      :dock_last => bridge.obey(:dock(outline.doors[outline.doors.size - 1].name), []) catch _ {}
      :park => bridge.obey(:park, []) catch _ {}
      :door => bridge.obey(if bridge.is_door_open { :close_door } else { :open_door }, [])
      :load(load) => bridge.obey(:set_load(load), [])
    }

    bridge.run_checked(10 * Int(seconds))
  }

  for command in [Command.close_door, Command.stop, Command.park] { bridge.obey(command, []) }
  bridge.run_checked(10_000)
  expect bridge.activity() == :parked
}

test "each aircraft is served at its first door, wherever it stops near the mark" {
  outline = samples.outline(each(Model.all).name.upper_ascii())
  stop = Stop { x: each(13_000, 17_000), y: each(17_000, 19_000), skew: each(-3, 3) }
  var bridge = Bridge.new()
  bridge.obey(:select(outline.name, stop), [outline])
  bridge.obey(:dock("L1"), [])
  bridge.run_checked(900)
  expect bridge.crossing() == :yes
}

test "pushed by hand as far as it will go, the bridge stops outside each clearance" {
  (x, y, part) = each(
    (20_000, 6000, Refusal.engine_clearance),
    (15_000, 12_000, Refusal.wing_clearance),
    (20_000, 0, Refusal.hits_fuselage),
  )
  var bridge = Bridge.new()
  bridge.obey(:select("A320", Stop { x, y, skew: 0 }), [samples.outline("A320")])
  bridge.push(amount => :reach(amount))
  bridge.obey(:nudge(:reach(1)), []) catch refusal {
    expect refusal == part
    return
  }

  panic("the bridge could still go further")
}

test "a bridge that's exactly at the limit beside a wing tip can still park" {
  // At 30 degrees, the tunnel runs 8025 from the center line, and so 3025 from the tip.
  wing: fleet.Polygon = [(10_000, 0), (12_000, 5000), (14_000, 0)]
  outline = Outline { ..samples.outline("A320"), wing, engines: [] }
  var bridge = Bridge.new()
  for command in [
    Command.select("A320", Stop { x: 16_050, y: 0, skew: -30 }),
    :nudge(:swing(-40)),
    :nudge(:reach(28_000)),
    :nudge(:swing(10)),
    :park,
  ] {
    bridge.obey(command, [outline])
    bridge.run_checked(10_000)
  }

  expect bridge.activity() == :parked
}

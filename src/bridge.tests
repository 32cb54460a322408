// Plays random shifts at the gate, and checks each tick against the plain model of the ground plan.
import random
import ./plain { Plan, precision }
import ./pose { Degrees }
import ./samples { Model }

fn Aircraft.plan(self, at: Pose) -> Plan { plain.plan(@outline, @stop, at) }

// The middle of the cab is straight out from the door, by its own radius and 50 more.
fn check_at_door(aircraft: Aircraft, at: Pose, door: fleet.Door) {
  (along, left) = aircraft.plan(at).spot(F64(door.aft), F64(aircraft.outline.width) / 2.0 + 1550.0)
  expect (along - F64(at.reach)).hypot(left) <= 5.0
}

fn check_step(aircraft: Aircraft, from: Pose, to: Pose) {
  start = aircraft.plan(from)
  end = aircraft.plan(to)

  // The program itself doesn't look between two ticks.
  halfway = Plan {
    ..start,
    swing: (start.swing + end.swing) / 2.0,
    reach: (start.reach + end.reach) / 2.0,
  }

  gaps = halfway.gaps()
  expect gaps.engine >= 1500.0 and gaps.wing >= 1500.0 and gaps.fuselage > 0.0

  turn = (end.swing - start.swing).to_radians()
  traveled = (end.reach * turn.cos() - start.reach).hypot(end.reach * turn.sin())
  is_near = min(start.fuselage_gap(), end.fuselage_gap()) < 2000.0
  expect traveled <= precision + if is_near { 10.0 } else { 50.0 }
}

fn Bridge.run_checked(edit self, ticks: Int) {
  for _ in 0..ticks {
    from = copy @pose
    @tick()
    aircraft = @aircraft else continue
    if @motion is :docked(berth) { check_at_door(aircraft, @pose, berth.door) }
    if @pose == from { return }
    check_step(aircraft, from, @pose)
  }
}

// Goes as far as it's allowed to, in smaller and smaller nudges, so it ends up against something.
fn Bridge.push(edit self, nudge: fn(Int) -> Nudge) {
  for halvings in 0..15 {
    @obey(:nudge(nudge(16_384 >> halvings)), []) catch _ { continue }
    @run_checked(10_000)
  }
}

type X = Int where 10_000 <= it <= 20_000
type Y = Int where 14_000 <= it <= 24_000
type Turn = Degrees where -20 <= it <= 20
type Action = extend | swing_left | swing_right | dock_first | dock_last | park | door | load(Load)

fn Bridge.play_shift(edit self, outline: Outline, actions: [(Action, u8)]) {
  for (action, seconds) in actions {
    match action {
      :extend => @push(amount => :reach(amount))
      :swing_left => @push(amount => :swing(Degrees.units(amount)))
      :swing_right => @push(amount => :swing(Degrees.units(-amount)))

      // These are sometimes refused, and the checks hold either way.
      :dock_first => @obey(:dock(outline.doors[0].name), []) catch _ {}
      :dock_last => @obey(:dock(outline.doors[outline.doors.size - 1].name), []) catch _ {}
      :park => @obey(:park, []) catch _ {}
      :door =>
        @obey(if @open_doors.is_empty() { :open_door(:unnamed) } else { :close_door(:unnamed) }, [])
      :load(load) => @obey(:set_load(load), [])
    }

    @run_checked(10 * Int(seconds))
  }

  for command in [Command.close_door(:unnamed), Command.stop, Command.park] { @obey(command, []) }
  @run_checked(10_000)
  expect @activity() == :parked
}

// The model measures every edge at every tick, so these have few. clearance.tests tries the most.
fn Bridge.select_any(edit self, edit rng: random.Rng) -> Aircraft {
  loop {
    aircraft = samples.random_aircraft(edit rng, most_corners: 6)
    @obey(:select(aircraft.outline.name, aircraft.stop), [aircraft.outline])
    if not @is_blocked { return aircraft }
    @obey(:depart, [])
  }
}

test "the bridge keeps its distance through any shift, and can always park" (
  model: Model,
  x: X,
  y: Y,
  skew: Turn,
  actions: [(Action, u8); 6],
) {
  set_time_limit(120s)
  outline = samples.outline(model.fleet_name)
  var bridge = Bridge.new()
  bridge.obey(:select(outline.name, Stop { x, y, skew }), [outline])
  if bridge.is_blocked { return }
  bridge.play_shift(outline, actions)
}

test "the same holds beside an aircraft of any shape, facing any way" (
  seed: u32,
  actions: [(Action, u8); 3],
) {
  set_time_limit(120s)
  var rng = random.new(seed), bridge = Bridge.new()
  aircraft = bridge.select_any(edit rng)
  bridge.play_shift(aircraft.outline, actions)
}

// How much nearer the aircraft could be before the bridge was on one of its limits.
fn room_left(plan: Plan) -> F64 {
  gaps = plan.gaps()
  min(min(gaps.engine, gaps.wing) - 1525.0, gaps.fuselage - 20.0)
}

// A bridge that's at any pose, and is on its way back to its parking place.
fn parking_from_anywhere(edit rng: random.Rng) -> Bridge {
  at = samples.random_pose(edit rng)
  var bridge = Bridge.new()
  for nudge in [Nudge.swing(at.swing), :reach(at.reach - 12_000), :height(at.height - 4000)] {
    bridge = bridge.carried_out(:nudge(nudge), [])
  }

  bridge.obey(:park, [])
  bridge
}

test "an arrival blocks the gate when the model says, and otherwise the bridge keeps its distance" (
  seed: u32,
  actions: [(Action, u8); 2],
) {
  set_time_limit(120s)
  var rng = random.new(seed), has_been_blocked = false
  loop {
    var bridge = parking_from_anywhere(edit rng)
    aircraft = samples.random_aircraft(edit rng, most_corners: 6)
    bridge.obey(:select(aircraft.outline.name, aircraft.stop), [aircraft.outline])

    plan = aircraft.plan(bridge.pose)
    room = min(room_left(plan), room_left(Plan { ..plan, reach: 0.0 }) - 12_000.0)
    if room.abs() > precision { expect bridge.is_blocked == (room < 0.0) }

    // Each run sees both outcomes.
    if bridge.is_blocked {
      has_been_blocked = true
    } else if has_been_blocked {
      return bridge.play_shift(aircraft.outline, actions)
    }
  }
}

test "any aircraft's door is served, unless the model finds the reason that it's refused" (
  seed: u32,
) {
  set_time_limit(120s)
  var rng = random.new(seed), bridge = Bridge.new()
  loop {
    aircraft = bridge.select_any(edit rng)
    door = rng.choice(aircraft.outline.doors) else panic("an outline has a door")
    bridge.obey(:dock(door.name), []) catch refusal {
      expect is_fair(refusal, aircraft, door)
      bridge.obey(:depart, [])
      continue
    }

    bridge.run_checked(100_000)
    expect bridge.activity() == :docked(door.name, 1) and bridge.crossing() == :yes
    expect bridge.pose.height == door.sill_full
    return
  }
}

// Whether the refusal is true of a parked bridge that's sent to this door. A berth is rounded to
// 0.01 degrees, which can move it by 4.
fn is_fair(refusal: Refusal, aircraft: Aircraft, door: fleet.Door) -> Bool {
  parked = aircraft.plan(pose.parked)
  (x, y) = parked.spot(F64(door.aft), F64(aircraft.outline.width) / 2.0 + 1550.0)
  berth = Plan { ..parked, swing: y.atan2(x).to_degrees(), reach: x.hypot(y) }
  match refusal {
    :beyond_travel => berth.swing.abs() > 90.0 or not (12_000.0 <= berth.reach <= 45_000.0)
    :too_steep => 12.0 * F64(door.sill_full - 4000).abs() > berth.reach
    :engine_clearance => berth.gaps().engine < 1525.0 + 4.0
    :wing_clearance => berth.gaps().wing < 1525.0 + 4.0
    :hits_fuselage => berth.gaps().fuselage < 20.0 + 4.0
    else => false
  }
}

test "each aircraft is served at its first door, wherever it stops near the mark" {
  outline = samples.outline(each(Model.all).fleet_name)
  stop = Stop { x: each(13_000, 17_000), y: each(17_000, 19_000), skew: each(-3, 3) }
  var bridge = Bridge.new()
  bridge.obey(:select(outline.name, stop), [outline])
  bridge.obey(:dock("L1"), [])
  bridge.run_checked(900)
  expect bridge.crossing() == :yes
}

test "pushed by hand as far as it will go, the bridge stops outside each clearance" {
  (x, y, part) = each(
    (20_000, 6000, Refusal.engine_clearance),
    (15_000, 12_000, Refusal.wing_clearance),
    (20_000, 0, Refusal.hits_fuselage),
  )
  var bridge = Bridge.new()
  bridge.obey(:select("A320", Stop { x, y, skew: 0 }), [samples.outline("A320")])
  bridge.push(amount => :reach(amount))
  bridge.obey(:nudge(:reach(1)), []) catch refusal {
    expect refusal == part
    return
  }

  panic("the bridge could still go further")
}

test "a nudge through an engine is refused, though there's a way around it" {
  // Nose on to the pivot, the aircraft leaves the tunnel clear at 40 degrees to either side.
  var bridge = Bridge.new()
  bridge.obey(:select("A320", Stop { x: 16_000, y: 0, skew: 0 }), [samples.outline("A320")])
  for nudge in [Nudge.swing(40), :reach(14_000)] { bridge = bridge.carried_out(:nudge(nudge), []) }
  expect bridge.obey(:nudge(:swing(-80)), []) fails :engine_clearance
}

test "a bridge that's exactly at the limit beside a wing tip can still park" {
  // At 30 degrees, the tunnel runs 8025 from the center line, and so 3025 from the tip.
  wing: fleet.Polygon = [(10_000, 0), (12_000, 5000), (14_000, 0)]
  outline = Outline { ..samples.outline("A320"), wing, engines: [] }
  var bridge = Bridge.new()
  for command in [
    Command.select("A320", Stop { x: 16_050, y: 0, skew: -30 }),
    :nudge(:swing(-40)),
    :nudge(:reach(28_000)),
    :nudge(:swing(10)),
    :park,
  ] {
    bridge.obey(command, [outline])
    bridge.run_checked(10_000)
  }

  expect bridge.activity() == :parked
}

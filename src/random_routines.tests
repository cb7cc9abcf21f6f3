// Rehearses random robots and trees against random readings.
import random
import ./fixtures
import ./model { Model }
import ./reasons { Narrator }
import ./rehearsals { Tick }
import ./routines { Routine }

data Trial { plain: Model, routine: Routine, switches: List<Text>, ticks: List<Tick> }

// Each switch flips now and then, so that actions have time to finish.
fn trial_of(seed: u64) -> Trial {
  var rng = random.new(seed), lines = List<Text>(), switches = List<Text>(), on = "-"
  robot = model.build_robot(edit rng)
  plain = model.grow(robot, edit rng, edit lines)
  for _ in 0..40 {
    for switch in model.switches {
      if rng.below(5) == 0 {
        on = if on.contains(switch) { on.replace(switch, "") } else { on + switch }
      }
    }

    switches.push(on)
  }

  routine = routines.parse("tree\n {lines.join("\n ")}\n{robot.declarations()}")
  ticks = fixtures.ticks_of(routine, switches.join(" "))
  Trial { plain, routine, switches, ticks }
}

test "every tick matches the plain model" (seed: u64) {
  Trial { plain, routine, switches, ticks } = trial_of(seed)
  var expected = plain
  for at, tick in ticks {
    (steps, status) = expected.tick(switches[at])
    found = tick.steps.map(step => "{step.phase.name} {routine.nodes[step.job.node].line}")
    expect found.sorted() == steps.sorted()
    expect tick.outcome().name == status
  }
}

test "each start has one stop, no mechanism is shared, and the end leaves nothing running" (
  seed: u64,
) {
  trial = trial_of(seed)
  var active = Set<Size>()
  for tick in trial.ticks {
    var used = List<Size>()
    for step in tick.steps {
      id = step.job.node
      expect active.has(id) == (step.phase != :start)
      if step.phase == :stop { _ = active.swap_remove(id) } else { _ = active.add(id) }
      for motor in trial.routine.action_at(id).motors {
        expect not used.has(motor.mechanism)
        used.push(motor.mechanism)
      }
    }

    expect active.size == tick.steps.count(step => step.phase != :stop)
    if tick.outcome() != :running { expect active.is_empty() }
  }
}

test "each start and each stop is given one reason, and no reason is blank" (seed: u64) {
  trial = trial_of(seed)
  var narrator = Narrator.new(trial.routine)
  for tick in trial.ticks {
    lines = narrator.explain(tick)
    expect lines.all(line => not line.ends_with(": ") and not line.contains(": ,"))
    for id, node in trial.routine.nodes {
      if node.kind is not :action(_) { continue }
      events = lines.filter_map(line => line.cut(':').0.strip_prefix("{node.name} "))
      phase = tick.steps.first_where(step => step.job.node == id)?.phase
      expect events.count(event => event == "starts") == (if phase == :start { 1 } else { 0 })
      expect events.count(event => ["is done", "fails", "is interrupted"].has(event))
        == (if phase == :stop { 1 } else { 0 })
      is_held_up = tick.statuses.get(id) == :running and phase is none | some(:stop)
      expect (tick.wait_of(id) is not none) == is_held_up
    }
  }
}

// Rehearses random robots and trees against random readings.
import random
import ./fixtures
import ./model { Frame, Robot, Shape }
import ./reasons { Narrator }
import ./rehearsals { Rehearsal, Tick }
import ./routines { Routine }

// Each tick has the switches that are on, and the frame that the plain model gives.
pub data Trial {
  robot: Robot,
  routine: Routine,
  ticks: List<Tick>,
  switches: List<Text>,
  frames: List<Frame>,
}

// Each switch flips now and then, so that actions have time to finish.
pub fn trial_of(seed: u64, shape: Shape = :any_shape) -> Trial {
  var rng = random.new(seed), lines = List<Text>(), switches = List<Text>(), on = "-"
  robot = model.build_robot(edit rng)
  var plain = model.grow(robot, shape, edit rng, edit lines)
  for _ in 0..40 {
    for switch in model.switches {
      if rng.below(5) == 0 {
        on = if on.contains(switch) { on.replace(switch, "") } else { on + switch }
      }
    }

    switches.push(on)
  }

  routine = routines.parse(robot.routine_text(lines))
  ticks = fixtures.ticks_of(routine, switches.join(" "))
  switches.truncate(ticks.size)
  frames = switches.map(word => plain.tick(word))
  Trial { robot, routine, ticks, switches, frames }
}

test "every tick matches the plain model" (seed: u64) {
  Trial { routine, ticks, frames, .. } = trial_of(seed, each(Shape.all))
  for at, tick in ticks {
    steps = frames[at].acts.filter_map(act => "{try act.step} {act.line}")
    found = tick.steps.map(step => "{step.phase.name} {routine.nodes[step.job.node].line}")
    expect found.sorted() == steps.sorted()
    expect tick.outcome().name == frames[at].status
  }
}

test "each start has one stop, no mechanism is shared, and the end leaves nothing running" (
  seed: u64,
) {
  trial = trial_of(seed, each(Shape.all))
  var active = Set<Size>()
  for tick in trial.ticks {
    var used = List<Size>()
    for step in tick.steps {
      id = step.job.node
      expect active.has(id) == (step.phase != :start)
      if step.phase == :stop { _ = active.swap_remove(id) } else { _ = active.add(id) }
      for motor in trial.routine.action_at(id).motors {
        expect not used.has(motor.mechanism)
        used.push(motor.mechanism)
      }
    }

    expect active.size == tick.steps.count(step => step.phase != :stop)
    if tick.outcome() != :running { expect active.is_empty() }
  }
}

test "each start and each stop is given one reason, and no reason is blank" (seed: u64) {
  trial = trial_of(seed, each(Shape.all))
  var narrator = Narrator.new(trial.routine)
  for tick in trial.ticks {
    lines = narrator.explain(tick)
    expect lines.all(line => not line.ends_with(": ") and not line.contains(": ,"))
    for id, node in trial.routine.nodes {
      if node.kind is not :action(_) { continue }
      events = lines.filter_map(line => line.cut(':').0.strip_prefix("{node.name} "))
      phase = tick.steps.first_where(step => step.job.node == id)?.phase
      expect events.count(event => event == "starts") == (if phase == :start { 1 } else { 0 })
      expect events.count(event => ["is done", "fails", "is interrupted"].has(event))
        == (if phase == :stop { 1 } else { 0 })
      is_held_up = tick.statuses.get(id) == :running and phase is none | some(:stop)
      expect (tick.wait_of(id) is not none) == is_held_up
    }
  }
}

// Returns a branch that has to do each of its actions, and has no plain sequence to start over.
fn chores(edit rng: random.Rng, depth: Size, actions: [Str] = ["dodge", "lift", "pause"]) -> Text {
  indent = " ".repeat(depth)
  if rng.below(7) < depth { return "{indent}do {actions[rng.below(actions.size)]}\n" }

  kind = ["parallel", "parallel", "sequence remember"][rng.below(3)]
  var text = "{indent}{kind}\n"
  for _ in 0..=rng.below(3) { text.add(chores(edit rng, depth + 1, actions)) }
  text
}

test "however a remembering sequence is left, each round does each of its actions just once" (
  seed: u64,
) {
  var rng = random.new(seed)
  (top, guard) =
    each(("fallback", "x"), ("parallel any", "x"), ("sequence", "not x"), ("parallel", "not x"))
  steps = chores(edit rng, 3) + chores(edit rng, 3)
  routine = fixtures.routine_of("repeat\n {top}\n  if {guard}\n  sequence remember\n{steps}")
  mission = 3
  actions = routine.nodes.count(node => node.kind is :action(_))
  script = List.filled_by(150, _ => if rng.below(5) == 0 { "x" } else { "-" }).join(" ")

  var done = List<Size>()
  for tick in fixtures.ticks_of(routine, script) {
    for id, _ in tick.endings {
      expect not done.has(id)
      done.push(id)
    }

    if tick.statuses.get(mission) == :succeeded {
      expect done.size == actions
      done.clear()
    }
  }
}

// `x` ends the parallel, and `reach` is the one action that reads `y` and `z`.
test "while a parallel stays ended, no reading changes what becomes of a branch that it cut short" (
  seed: u64,
) {
  var rng = random.new(seed), quiet = List<Text>(), noisy = List<Text>(), is_ended = false
  top = each("sequence\n  parallel any\n   if x", "fallback\n  parallel\n   if not x")
  branch = chores(edit rng, 3, ["reach", "reach", "dodge", "lift"])
  routine = fixtures.routine_of("repeat\n {top}\n{branch}  do cruise")
  for _ in 0..80 {
    was_ended = is_ended
    if rng.below(4) == 0 { is_ended = not is_ended }
    word: Text = if is_ended { "x" } else { ["-", "-", "y"][rng.below(3)] }
    quiet.push(word)
    noisy.push(if was_ended and is_ended { ["x", "xy", "xz"][rng.below(3)] } else { word })
  }

  expected = fixtures.ticks_of(routine, quiet.join(" "))
  for at, tick in fixtures.ticks_of(routine, noisy.join(" ")) {
    expect tick.statuses == expected[at].statuses and tick.steps == expected[at].steps
    expect tick.endings == expected[at].endings and tick.memory.places == expected[at].memory.places
  }
}

// Returns a branch of any kind but `repeat`, with conditions on `y` and `z` among its actions.
fn guarded_work(edit rng: random.Rng, depth: Size) -> Text {
  indent = " ".repeat(depth)
  leaves = ["if y", "if not z", "do dodge", "do lift", "do reach"]
  if rng.below(4) + 3 < depth { return "{indent}{leaves[rng.below(leaves.size)]}\n" }
  kinds = ["sequence", "sequence", "sequence remember", "fallback", "parallel", "parallel any"]
  var text = "{indent}{kinds[rng.below(kinds.size)]}\n"
  for _ in 0..2 { text.add(guarded_work(edit rng, depth + 1)) }
  text
}

// On each tick, a copy of the rehearsal gets the same readings, and a bump besides.
test "a bump never takes a remembering sequence past a step that it wouldn't have passed anyway" (
  seed: u64,
) {
  var rng = random.new(seed)
  steps = guarded_work(edit rng, 3) + guarded_work(edit rng, 3)
  routine = fixtures.routine_of("repeat\n fallback\n  if x\n  sequence remember\n{steps}")
  mission = 3
  var rehearsal = Rehearsal.new(routine)
  for number in 0..60 {
    (y, z) = (F64(min(rng.below(3), 1)), F64(rng.below(3) / 2))
    var bumped = copy rehearsal
    calm = rehearsal.tick(number, [0.0, y, z])
    _ = bumped.tick(number, [1.0, y, z])
    before = calm.memory.places.get(mission)
    if before is some(:at(place))
        and bumped.tick(number + 1, [1.0, y, z]).memory.places.get(mission) != before {
      expect calm.statuses.get(routine.nodes[mission].children[place]) == :succeeded
    }
  }
}

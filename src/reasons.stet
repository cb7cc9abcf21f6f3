// Says why each signal changed on a tick, why each action started, stopped or waited, and which
// sensors were zeroed.
import ./actions { Ending }
import ./arbiter { Job, Wait }
import ./rehearsals { Tick }
import ./routines { NodeId, Routine }
import ./walks { Endings }

// It keeps what it said of the last tick, so that it doesn't say the same on each tick of a wait.
pub type Narrator {
  routine: read Routine,
  signals_on: List<Bool>,
  waits: List<Wait> = [],
  unstarted: Endings = Map(),  // the actions that ended without starting
}

pub fn Narrator.new(routine: Routine) -> Narrator {
  Narrator { routine, signals_on: routine.signals.declared.map(signal => signal.starts_on) }
}

// Returns a sentence for each event of the next tick: signals first, then stops, starts and waits.
pub fn Narrator.explain(edit self, tick: Tick) -> List<Text> {
  // No sensor is zeroed without a sentence.
  claim every step in tick.steps {
    if step.phase == :start {
      every sensor in @routine.zeroes_at(step.job.node) {
        result.has(Scene { routine: @routine, tick }.zeroing(step.job.node, sensor))
      }
    }
  }

  var lines = @signal_changes(tick.recorded)
  scene = Scene { routine: @routine, tick }
  for step in tick.steps {
    if step.phase == :stop { lines.push(scene.stop(step.job.node)) }
  }

  for wait in @waits {
    id = wait.job.node
    if not tick.statuses.has(id) {
      lines.push("{scene.name(id)} is called off: {scene.why_left(id)}")
    }
  }

  var unstarted = tick.endings
  unstarted.retain((id, _) => not tick.memory.ticks_run.has(id))
  for id, ending in unstarted {
    if @unstarted.get(id) != ending { lines.push(scene.end_without_starting(id, ending)) }
  }

  for step in tick.steps {
    if step.phase != :start { continue }
    id = step.job.node
    lines.push(scene.start(step.job, @unstarted.get(id)))
    lines.append(@routine.action_at(id).zeroes.map(sensor => scene.zeroing(id, sensor)))
  }

  for wait in tick.waits {
    id = wait.job.node
    if not scene.was_running(id) {
      lines.push("{scene.name(id)} is chosen: {scene.why_chosen(id, @unstarted.get(id))}")
    }

    if not @waits.has(wait) { lines.push("{scene.name(id)} waits: {scene.obstacle(wait)}") }
  }

  @waits = tick.waits
  @unstarted = unstarted
  lines
}

fn Narrator.signal_changes(edit self, recorded: [F64]) -> List<Text> {
  // Each signal whose value isn't the last tick's has its sentence.
  claim identical(@routine, old @routine) and every at, signal in @routine.signals.declared {
    is_on = @routine.signals.is_on(at, recorded)
    @signals_on[at] == is_on
      and (is_on == (old @signals_on)[at]
        or result.has(signal.explain(is_on, @routine.sensors, recorded)))
  }

  var lines = List<Text>()
  for at, signal in @routine.signals.declared {
    is_on = @routine.signals.is_on(at, recorded)
    if is_on != @signals_on[at] {
      lines.push(signal.explain(is_on, @routine.sensors, recorded))
    }

    @signals_on[at] = is_on
  }

  lines
}

type Scene { routine: read Routine, tick: read Tick }

fn Scene.name(self, id: NodeId) -> Str { @routine.nodes[id].name }

// For an action, this includes waiting.
fn Scene.was_running(self, id: NodeId) -> Bool { @tick.memory.statuses.get(id) == :running }

fn Scene.reached_children(self, id: NodeId) -> List<NodeId> {
  @routine.nodes[id].children.filter(child => @tick.statuses.has(child))
}

fn Scene.stop(self, id: NodeId) -> Text {
  if @tick.endings.get(id) is some(ending) {
    return "{@name(id)} {if ending.is_success { "is done" } else { "fails" }}: {@explain_ending(id, ending)}"
  }

  reason = if @tick.wait_of(id) is some(wait) { @obstacle(wait) } else { @why_left(id) }
  "{@name(id)} is interrupted: {reason}"
}

fn Scene.end_without_starting(self, id: NodeId, ending: Ending) -> Text {
  event = if ending.is_success { "is done" } else { "fails" }
  "{@name(id)} {event} without starting: {@explain_ending(id, ending)}"
}

fn Scene.start(self, job: Job, held_back_by: Ending?) -> Text {
  reason = if @was_running(job.node) {
    "it now has {@mechanisms(job.needs)}"
  } else {
    @why_chosen(job.node, held_back_by)
  }

  "{@name(job.node)} starts: {reason}"
}

fn Scene.zeroing(self, id: NodeId, sensor: Size) -> Text {
  name = @routine.sensors[sensor].name
  "{@name(id)} zeroes {name}: the recording has {@tick.recorded[sensor]}"
}

// Says how the line behind an ending stands on this tick.
fn Scene.explain_ending(self, id: NodeId, ending: Ending) -> Text {
  action = @routine.action_at(id)
  ticks_run = @tick.memory.ticks_run.get(id) else 0
  ticks = ticks_run.with_noun("tick", "ticks")
  condition = match ending {
    :took_its_ticks => return "it ran its {ticks}"
    :timed_out => return "it timed out after {ticks}"
    :gave_up => action.fail_if
    :reached_goal => action.until
  }

  (condition else panic("an action ends only by a line that it has")).explain(
    @routine.sensors,
    action.own_readings(ticks_run, @tick.readings),
  )
}

fn Scene.obstacle(self, wait: Wait) -> Text {
  blocker = @name(wait.blocker.node)
  contested = @mechanisms(wait.job.needs.filter(mechanism => wait.blocker.needs.has(mechanism)))
  if wait.is_outranked { return "{blocker} has priority for {contested}" }
  "{blocker} is using {contested} for its stop step"
}

fn Scene.mechanisms(self, positions: [Size]) -> Text {
  positions.map(mechanism => @routine.mechanisms[mechanism]).join(", ")
}

// Says why the walk no longer reaches a line. The nearest branch that it does reach has the answer.
fn Scene.why_left(self, id: NodeId) -> Text {
  branch = @routine.nodes[id].parent else panic("every walk reaches the root")
  status = @tick.statuses.get(branch) else return @why_left(branch)
  if status != :running {
    return "{@causes(branch).join("; ")}, so {@name(branch)} {if status == :failed { "fails" } else { "succeeds" }}"
  }

  reached = @reached_children(branch)
  instead = reached[reached.size - 1]
  effect = if @routine.nodes[branch].kind is :fallback {
    "{@name(instead)} takes priority"
  } else {
    "{@name(branch)} goes back to {@name(instead)}"
  }

  "{@causes(instead).join("; ")}, so {effect}"
}

// Says what has changed on the way from the root to an action that wasn't wanted on the last tick.
// If an ending held it back on that tick, the last cause is the condition that no longer ends it.
fn Scene.why_chosen(self, id: NodeId, held_back_by: Ending?) -> Text {
  var causes = @causes_above(id)
  if held_back_by is some(ending) { causes.push(@explain_ending(id, ending)) }
  causes.join("; ")
}

fn Scene.causes_above(self, id: NodeId) -> List<Text> {
  memory = @tick.memory
  branch = @routine.nodes[id].parent else {
    return if memory.statuses.is_empty() { ["the routine begins"] } else { [] }
  }

  var causes = @causes_above(branch)
  was_reached = memory.statuses.has(branch)
  if not was_reached and memory.places.get(branch) is some(:at(place)) and place > 0 {
    causes.push("{@name(branch)} resumes at step {place + 1}")
  }

  if @routine.nodes[branch].kind is :repeat and was_reached and not memory.statuses.has(id) {
    causes.push("{@name(branch)} starts over")
  }

  // Of a parallel's other branches, only its conditions matter, unless it had ended.
  is_parallel = @routine.nodes[branch].kind is :parallel_all | :parallel_any
  if is_parallel and @was_running(branch) { return causes }
  for sibling in @reached_children(branch) {
    is_bystander = is_parallel and not was_reached and @routine.has_action(sibling)
    if sibling != id and not is_bystander { causes.append(@causes(sibling)) }
  }

  causes
}

// Describes the conditions and results that give a line its status, if they're new on this tick.
fn Scene.causes(self, id: NodeId) -> List<Text> {
  status = @tick.statuses.get(id) else panic("only a line that was reached has causes")
  children = @reached_children(id)
  if not children.is_empty() {
    deciding = children.filter(child => status == :running or @tick.statuses.get(child) == status)
    return deciding.flat_map(child => @causes(child))
  }

  if status == :running or @tick.memory.statuses.get(id) == status { return [] }
  if @routine.nodes[id].kind is :condition(condition) {
    return [condition.explain(@routine.sensors, @tick.readings)]
  }

  if @tick.memory.kept.has(id) { return [] }
  ["{@name(id)} {if status == :succeeded { "is done" } else { "has failed" }}"]
}

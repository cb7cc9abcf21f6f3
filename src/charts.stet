// The chart: a row for each tick, with each mechanism's command and the branches that are running.
import ./actions { Motor }
import ./arbiter { Phase, Step }
import ./reasons { Narrator }
import ./rehearsals { Tick }
import ./routines { NodeId, Routine }

// The widths are worked out from the routine, so that each row can be printed as its tick is run.
pub type Chart {
  routine: read Routine,
  narrator: Narrator,
  tick_width: Int,
  mechanism_widths: List<Int>,
  only_changes: Bool,
  last_columns: Text = "",
}

pub fn Chart.new(routine: Routine, last_tick: Int, only_changes: Bool) -> Chart {
  var widths: List<Int> = routine.mechanisms.map(name => Int(name.size))
  for id, node in routine.nodes {
    if node.kind is not :action(_) { continue }
    for motor in routine.action_at(id).motors {
      for phase in Phase.all {
        widths[motor.mechanism] =
          max(widths[motor.mechanism], command(node.name, motor, phase).size)
      }
    }
  }

  Chart {
    routine,
    narrator: Narrator.new(routine),
    only_changes,
    tick_width: max("tick".size, "{last_tick}".size),
    mechanism_widths: widths,
  }
}

fn command(action: Str, motor: Motor, phase: Phase) -> Text {
  match phase {
    :start | :proceed => "{motor.run} {action}"
    :stop => "{motor.stop} {action} (stop)"
  }
}

pub fn Chart.header(self) -> Text { @line("tick", @columns(@routine.mechanisms, "running")) }

// Returns the next tick's row with its reasons under it, or nothing if the tick is left out.
pub fn Chart.add(edit self, tick: Tick) -> Text {
  proved require rehearsals.share_no_mechanism(@routine, tick.steps)

  running = if tick.outcome() == :running { @branches(tick, routines.root) } else { "-" }
  columns = @columns(@commands(tick), running)
  sentences = @narrator.explain(tick)
  if @only_changes and sentences.is_empty() and columns == @last_columns { return "" }
  @last_columns = columns
  @line("{tick.number}", columns) + sentences.map(reason => @line("", "  * {reason}")).join("")
}

// Whether the cells have a step's commands for these motors.
spec fn Chart.shows(self, cells: [Text], step: Step, motors: [Motor]) -> Bool {
  every motor in motors {
    @routine.nodes.get(step.job.node) is some(node)
      and cells.get(motor.mechanism) == command(node.name, motor, step.phase)
  }
}

fn Chart.commands(self, tick: Tick) -> List<Text> {
  proved require rehearsals.share_no_mechanism(@routine, tick.steps)
  claim result.size == @routine.mechanisms.size

  // Each step has the cell of each of its mechanisms, so none hides another. What `command` writes
  // there is only tested.
  claim every step in tick.steps { @shows(result, step, @routine.motors_at(step.job.node)) }

  // Nothing else is shown.
  claim every mechanism, cell in result {
    cell == "-" or any step in tick.steps {
      any motor in @routine.motors_at(step.job.node) { motor.mechanism == mechanism }
    }
  }

  var commands = List<Text>.filled(@routine.mechanisms.size, "-")
  for at, step in tick.steps {
    for count, motor in @routine.action_at(step.job.node).motors {
      invariant every done in tick.steps[..at] {
        @shows(commands, done, @routine.motors_at(done.job.node))
      }

      invariant @shows(commands, step, @routine.motors_at(step.job.node)[..count])

      commands[motor.mechanism] = command(@routine.nodes[step.job.node].name, motor, step.phase)
    }
  }

  commands
}

fn Chart.columns(self, cells: [Text], last: Str) -> Text {
  var columns = ""
  for at, cell in cells { columns.add("{cell.pad_end(@mechanism_widths[at])}  ") }
  columns + last
}

fn Chart.line(self, first: Str, rest: Str) -> Text { "{first.pad_start(@tick_width)}  {rest}\n" }

// Writes a running branch as `outer > inner > [one | another]`.
fn Chart.branches(self, tick: Tick, id: NodeId) -> Text {
  node = @routine.nodes[id]
  if tick.wait_of(id) is not none { return "{node.name} (waiting)" }
  inner = node.children
    .filter(child => tick.statuses.get(child) == :running)
    .map(child => @branches(tick, child))
  match inner.size {
    0 => node.name
    1 => "{node.name} > {inner[0]}"
    else => "{node.name} > [{inner.join(" | ")}]"
  }
}

// Says how the rehearsal ended, given its last tick.
pub fn closing(routine: Routine, tick: Tick, last_tick: Int) -> Text {
  if tick.outcome() == :running {
    names =
      tick.steps.filter(step => step.phase != :stop).map(step => routine.nodes[step.job.node].name)
    active = if names.is_empty() { "" } else { ": {names.join(", ")}" }
    return "The readings end at tick {tick.number}, with the routine still running{active}.\n"
  }

  verdict = "The routine {tick.outcome().name} at tick {tick.number}.\n"
  if tick.number == last_tick { return verdict }
  "{verdict}The readings go on to tick {last_tick}. To start the tree over, put it under `repeat`.\n"
}

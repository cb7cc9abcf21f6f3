// Runs a routine tick by tick: the walk says which actions are wanted, and the arbiter which run.
part proofs/rehearsals

import ./arbiter { Arbiter, Job, Phase, Step, Wait }
import ./interruptions { Interruption }
import ./routines { NodeId, Routine }
import ./scripts { Script }
import ./signals { Tracker }
import ./walks { Endings, Memory, Status, Statuses, Walk }
import ./zeros { Zeros }

// All that happened on one tick.
pub data Tick {
  number: Int,

  // Each sensor's recorded value, and then each signal's value. No zero affects these.
  recorded: List<F64>,

  // The same as the tree reads them, with each sensor that has been zeroed counted from its zero.
  readings: List<F64>,

  // What the tick began with.
  memory: Memory,

  // The lines that the walk reached, highest priority first.
  statuses: Statuses,

  // The actions that ended by themselves, including any that had no need to start.
  endings: Endings,
  steps: List<Step>,

  // The actions that the tree asked for, and that didn't get their mechanisms.
  waits: List<Wait>,
}

// The routine is over once this is anything but running.
pub fn Tick.outcome(self) -> Status {
  @statuses.get(routines.root) else panic("every walk starts at the root")
}

pub fn Tick.wait_of(self, node: NodeId) -> read Wait? {
  @waits.first_where(wait => wait.job.node == node)
}

pub type Rehearsal {
  routine: read Routine,
  memory: Memory = Memory {},
  arbiter: Arbiter = Arbiter.new(),
  zeros: Zeros = Zeros.new(),
}
  claim every job in @arbiter.running { is_job_of(@routine, job) }

// Whether a job claims just the mechanisms that its action has commands for.
spec fn is_job_of(routine: Routine, job: Job) -> Bool {
  job.needs == routine.motors_at(job.node).map(motor => motor.mechanism)
}

// Whether no mechanism gets commands from two of these steps, going by the routine's own actions.
pub spec fn share_no_mechanism(routine: Routine, steps: [Step]) -> Bool {
  every i in 0..steps.size {
    every j in 0..i {
      every motor in routine.motors_at(steps[i].job.node) {
        every other in routine.motors_at(steps[j].job.node) { motor.mechanism != other.mechanism }
      }
    }
  }
}

spec fn Rehearsal.is_running(self, id: NodeId) -> Bool {
  any job in @arbiter.running { job.node == id }
}

spec fn Tick.has_step(self, id: NodeId, phase: Phase) -> Bool {
  any step in @steps { step.job.node == id and step.phase == phase }
}

spec fn Tick.walk(self, routine: Routine) -> Walk {
  Walk { routine, memory: @memory, readings: @readings }
}

spec fn compete(routine: Routine, one: NodeId, other: NodeId) -> Bool {
  opaque
  any motor in routine.motors_at(one) {
    any theirs in routine.motors_at(other) { theirs.mechanism == motor.mechanism }
  }
}

// Whether another action needs a mechanism of this one's, and is either called for or stopping.
spec fn Tick.has_rival(self, routine: Routine, id: NodeId) -> Bool {
  any other: NodeId {
    other != id
      and (@statuses.get(other) == :running or @has_step(other, :stop))
      and compete(routine, id, other)
  }
}

// Whether an action that's called for on an earlier line needs a mechanism of this one's.
spec fn Tick.has_earlier_rival(self, routine: Routine, id: NodeId) -> Bool {
  any other, status in @statuses {
    other < id and status == :running and compete(routine, id, other)
  }
}

// Whether another action is using a mechanism of this one's for its stop step.
spec fn Tick.has_stopping_rival(self, routine: Routine, id: NodeId) -> Bool {
  any step in @steps {
    step.phase == :stop and step.job.node != id and compete(routine, id, step.job.node)
  }
}

pub fn Rehearsal.new(routine: Routine) -> Rehearsal {
  claim result.memory.places.is_empty() and result.arbiter.running.is_empty()
  claim result.zeros.by_sensor.is_empty()

  Rehearsal { routine }
}

pub fn Rehearsal.tick(edit self, number: Int, recorded: [F64]) -> Tick {
  claim identical(@routine, old @routine) and identical(result.memory, old @memory)

  // Two actions never control the same mechanism in one tick.
  claim every step in result.steps { is_job_of(@routine, step.job) }
  claim share_no_mechanism(@routine, result.steps)

  // An action that ceases to run has a stop step, and no other has one.
  claim every id: NodeId {
    was_running = (old self).is_running(id)
    result.has_step(id, :stop) == (was_running and not @is_running(id))
      and result.has_step(id, :proceed) == (was_running and @is_running(id))
      and result.has_step(id, :start) == (not was_running and @is_running(id))
  }

  // It has just the one, which comes before anything starts.
  claim every i, step in result.steps {
    every earlier in result.steps[..i] {
      earlier.job.node != step.job.node and (step.phase != :stop or earlier.phase == :stop)
    }
  }

  // An action runs only while the tree calls for it, and none outlasts the tree.
  claim every job in @arbiter.running {
    result.statuses.get(job.node) == :running and result.statuses.get(routines.root) == :running
  }

  // An action that's called for runs, unless another is in its way.
  claim every id, status in result.statuses {
    if status == :running and @routine.nodes[id].kind is :action(_) {
      @is_running(id) or result.has_rival(@routine, id)
    }
  }

  // Priority is the order of the lines. With no rival on an earlier one, an action that's called
  // for is never interrupted, and waits only for a stop step.
  claim every id, status in result.statuses {
    if status == :running
        and @routine.nodes[id].kind is :action(_)
        and not result.has_earlier_rival(@routine, id) {
      @is_running(id) or (not (old self).is_running(id) and result.has_stopping_rival(@routine, id))
    }
  }

  // An action that the tree has left ends only with its stop step, so it can't end twice.
  claim every id, _ in result.endings { result.statuses.has(id) or result.has_step(id, :stop) }

  // A plain sequence rechecks its conditions, and a remembering one resumes at its place. A
  // parallel that stays ended reaches no branch that it cut short.
  claim every id, _ in result.statuses {
    walks.has_way_in(@routine, result.statuses, id)
      and result.walk(@routine).follows_rule(result.statuses, id)
  }

  // That place is the step that was running when a tick last reached the sequence.
  claim every id, _ in result.statuses {
    walks.stores_place(@routine, result.statuses, id, @memory.place_of(id))
  }

  // An interruption keeps the place, unless the step there is finished on that very tick.
  claim every id: NodeId {
    if not result.statuses.has(id) {
      Interruption.new(result.walk(@routine), result.statuses, result.endings)
        .keeps_place(id, @memory.places.get(id), @memory.kept.has(id))
    }
  }

  // So the place never moves past a step that would have failed, or had more to do.
  claim every id: NodeId {
    if not result.statuses.has(id) {
      result.walk(@routine).skips_nothing(result.endings, id, @memory.place_of(id))
    }
  }

  // A sensor is zeroed exactly when an action that lists it starts, and the tree reads it from that
  // zero only on later ticks.
  claim @zeros.follows(old @zeros, @routine, result.steps, recorded)
  claim (old @zeros).explains(result.readings, recorded)
    and identical(result.recorded[..], recorded)

  readings = @zeros.readings(recorded)
  walk = Walk { routine: @routine, memory: @memory, readings }
  statuses = walk.statuses()
  endings = endings_of(walk, statuses, @arbiter.running)

  wanted = wanted_jobs(@routine, statuses)
  proof exclusion_is_competition(@routine, wanted, wanted)
  proof exclusion_is_competition(@routine, wanted, @arbiter.running)
  steps = @arbiter.tick(wanted)

  next = walk.memory_after(statuses, endings, @arbiter.running)
  @zeros.update(@routine, steps, recorded)
  waits = arbiter.waits(wanted, steps)
  memory = replace(edit @memory, next)
  Tick { number, recorded, readings, memory, statuses, endings, steps, waits }
}

// Returns how each action that ends by itself on this tick does so.
fn endings_of(walk: Walk, statuses: Statuses, running: [Job]) -> Endings {
  claim every id, _ in result {
    statuses.has(id) or any job in running { job.node == id }
  }

  // A running action may end by itself on the tick that the tree leaves it. It isn't interrupted.
  var endings = Endings()
  for job in running {
    if walk.ending(job.node) is some(ending) { endings[job.node] = ending }
  }

  // One that's reached may end without starting.
  for id, status in statuses {
    if status == :running or walk.routine.nodes[id].kind is not :action(_) { continue }
    if walk.ending(id) is some(ending) { endings[id] = ending }
  }

  endings
}

// Returns a job for each action that the tree calls for, highest priority first.
fn wanted_jobs(routine: Routine, statuses: Statuses) -> List<Job> {
  proved require routines.rise(statuses.keys())
    and every id, _ in statuses { id < routine.nodes.size }
  claim are_wanted(routine, statuses, result)
  claim every id, status in statuses {
    if status == :running and routine.nodes[id].kind is :action(_) {
      any job in result { job.node == id }
    }
  }

  var wanted = List<Job>()
  for id, status in statuses {
    invariant every job in wanted {
      every other, _ in statuses {
        if _rest.has(other) { job.node < other }
      }
    }

    if status == :running and routine.nodes[id].kind is :action(_) {
      wanted.push(job_at(routine, id))
    }
  }

  wanted
}

fn job_at(routine: Routine, node: NodeId) -> Job {
  claim result.node == node and is_job_of(routine, result)

  Job { node, needs: routine.action_at(node).motors.map(motor => motor.mechanism) }
}

// Calls `see` on each tick until the readings or the routine end, and returns the last tick.
pub fn run<E>(routine: Routine, script: Script, see: fn(Tick) fails E) -> Tick {
  var rehearsal = Rehearsal.new(routine), number = script.first_tick()
  var tracker = Tracker.new(routine.signals)
  loop {
    tick = rehearsal.tick(number, tracker.tick(script.readings_at(number)))
    see(tick)
    if tick.outcome() != :running or number == script.last_tick() { return tick }
    number += 1
  }
}

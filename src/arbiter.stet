// Decides which actions get the mechanisms on each tick. It knows nothing of the tree but the order
// of priority, so its claims hold whatever the tree asks for.

// One `do` line of the tree, and the mechanisms that its action needs.
pub data Job { node: Size, needs: List<Size> }

pub type Phase = stop | proceed | start

// A job's control of its mechanisms for one tick.
pub data Step { job: Job, phase: Phase }

// A job that was asked for and doesn't run. Its blocker outranks it, or else is stopping.
pub data Wait { job: Job, blocker: Job, is_outranked: Bool }

pub type Arbiter { pub readonly running: List<Job> = [] }
  claim are_apart(@running)

pub fn Arbiter.new() -> Arbiter { Arbiter {} }

spec fn clash(a: Job, b: Job) -> Bool {
  a.node == b.node or any mechanism in a.needs { b.needs.has(mechanism) }
}

spec fn are_apart(jobs: [Job]) -> Bool {
  every i in 0..jobs.size {
    every j in 0..i { not clash(jobs[j], jobs[i]) }
  }
}

// Whether nothing of higher priority asks for what `wanted[at]` needs.
spec fn is_unrivaled(wanted: [Job], at: Int) -> Bool {
  0 <= at < wanted.size and every higher in 0..at { not clash(wanted[higher], wanted[at]) }
}

pub fn Job.excludes(self, other: Job) -> Bool {
  claim result == clash(self, other)

  @node == other.node or @needs.any(mechanism => other.needs.has(mechanism))
}

// Takes the jobs that the tree asks for, highest priority first, and returns the tick's steps in
// the order that they happen. A stop step uses its mechanisms for the whole tick.
pub fn Arbiter.tick(edit self, wanted: [Job]) -> List<Step> {
  // No two steps of a tick control the same mechanism, and no job takes two steps.
  claim every i in 0..result.size {
    every j in 0..i {
      result[j].job.node != result[i].job.node
        and every mechanism in result[j].job.needs { not result[i].job.needs.has(mechanism) }
    }
  }

  // A job stops exactly when it was running and no longer is, and starts in the opposite case.
  claim every job: Job {
    result.has(Step { job, phase: :stop }) == ((old @running).has(job) and not @running.has(job))
  }

  claim every job: Job {
    result.has(Step { job, phase: :proceed }) == ((old @running).has(job) and @running.has(job))
  }

  claim every job: Job {
    result.has(Step { job, phase: :start }) == (not (old @running).has(job) and @running.has(job))
  }

  // Every stop comes before every other step.
  claim every i in 0..result.size {
    every j in 0..i {
      if result[i].phase == :stop { result[j].phase == :stop }
    }
  }

  // Only what the tree asks for runs.
  claim every job in @running { wanted.has(job) }

  // A job that has no rival of higher priority is never interrupted, and waits only for a stop
  // step.
  claim every at in 0..wanted.size {
    if is_unrivaled(wanted, at) and not @running.has(wanted[at]) {
      not (old @running).has(wanted[at])
        and any other in old @running { clash(other, wanted[at]) and not @running.has(other) }
    }
  }

  granted = grant(wanted)
  stopping = @running.filter(job => not granted.has(job))
  proceeding = @running.filter(job => granted.has(job))
  starting = granted.filter(job => not @running.any(other => other.excludes(job)))
  prove are_apart(stopping) and are_apart(proceeding) and are_apart(starting)
  prove every a in @running {
    every b in @running { a == b or not clash(a, b) }
  }

  prove every a in granted {
    every b in granted { a == b or not clash(a, b) }
  }

  prove are_apart(stopping + proceeding + starting)
  prove every job in granted {
    if not @running.has(job) and not starting.has(job) {
      any other in @running { clash(other, job) and not granted.has(other) }
    }
  }

  @running = proceeding + starting
  prove every job in @running { granted.has(job) }
  steps = steps_of(stopping, :stop) + steps_of(proceeding, :proceed) + steps_of(starting, :start)
  spec jobs = stopping + proceeding + starting
  prove steps.size == jobs.size and every i in 0..steps.size { steps[i].job == jobs[i] }
  steps
}

fn steps_of(jobs: [Job], phase: Phase) -> List<Step> { jobs.map(job => Step { job, phase }) }

// Says what's in the way of each wanted job that a tick's steps don't run.
pub fn waits(wanted: [Job], steps: [Step]) -> List<Wait> {
  // On most ticks they all run, and there's no need to grant the mechanisms again.
  if steps.count(step => step.phase != :stop) == wanted.size { return [] }

  granted = grant(wanted)
  var found = List<Wait>()
  for job in wanted {
    if granted.first_where(other => other.excludes(job)) is some(rival) and rival != job {
      found.push(Wait { job, blocker: rival, is_outranked: true })
    } else if steps.first_where(step => step.phase == :stop and step.job.excludes(job))
        is some(stop) {
      found.push(Wait { job, blocker: stop.job, is_outranked: false })
    }
  }

  found
}

// A job gets all of its mechanisms or none, so two jobs can't wait for each other.
fn grant(wanted: [Job]) -> List<Job> {
  claim are_apart(result)
  claim every job in result { wanted.has(job) }
  claim every at in 0..wanted.size {
    if is_unrivaled(wanted, at) { result.has(wanted[at]) }
  }

  var granted = List<Job>()
  for job in wanted {
    if not granted.any(other => other.excludes(job)) { granted.push(job) }
  }

  granted
}

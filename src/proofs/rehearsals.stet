// Why the arbiter's claims, which are about jobs, hold of the tree's actions too.
part of rehearsals

// Whether these are the jobs of actions that are called for, in the order of their lines.
spec fn are_wanted(routine: Routine, statuses: Statuses, jobs: [Job]) -> Bool {
  every at, job in jobs {
    is_job_of(routine, job)
      and statuses.get(job.node) == :running
      and every higher in 0..at { jobs[higher].node < job.node }
  }
}

// If the arbiter keeps two jobs apart, their actions need the same mechanism.
proof fn exclusion_is_competition(routine: Routine, jobs: [Job], others: [Job]) {
  require every job in jobs { is_job_of(routine, job) }
  require every other in others { is_job_of(routine, other) }
  claim every job in jobs {
    every other in others {
      if other.node != job.node and other.excludes(job) { compete(routine, job.node, other.node) }
    }
  }
}

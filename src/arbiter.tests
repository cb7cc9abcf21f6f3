// Job 0 needs the drive, 1 the drive and the arm, 2 the arm, and 3 nothing.
const needs_of: List<List<Size>> = [[0], [0, 1], [1], []]

// Returns the steps of each tick, given the jobs that are wanted on each.
fn history(ticks: List<List<Size>>) -> Text {
  var arbiter = Arbiter.new()
  ticks
    .map(nodes => {
      steps = arbiter.tick(nodes.map(node => Job { node, needs: needs_of[node] }))
      steps.map(step => "{step.phase.name} {step.job.node}").join(", ")
    })
    .join(" | ")
}

test "a replacement waits for the stop step only if it needs the same mechanism" {
  expect history([[0], [1], [1], [], []]) == "start 0 | stop 0 | start 1 | stop 1 | "
  expect history([[0], [2], [2]]) == "start 0 | stop 0, start 2 | proceed 2"
}

test "a higher priority takes a mechanism, and the lower one gets it back later" {
  expect history([[1, 3], [0, 1, 3], [0, 1, 3], [1, 3], [1]])
    == "start 1, start 3 | stop 1, proceed 3 | proceed 3, start 0 | stop 0, proceed 3 | "
      + "stop 3, start 1"
}

test "a job that's outranked holds nothing while it waits" {
  expect history([[0, 1, 2], [1, 2], [1, 2]]) == "start 0, start 2 | stop 0, stop 2 | start 1"
}

test "a lower priority can't slip in while a higher one waits for a stop step" {
  expect history([[0], [1, 2], [1, 2]]) == "start 0 | stop 0 | start 1"
}

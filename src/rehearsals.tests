import ./fixtures

// Returns each tick's steps, with + for a start and - for a stop, and then the tree's outcome.
fn history(script: Str, tree: Str) -> Text {
  routine = fixtures.routine_of(tree)
  ticks = fixtures.ticks_of(routine, script)
  rows = ticks.map(
    tick => tick.steps
      .map(step => {
        sign = match step.phase {
          :start => "+"
          :stop => "-"
          :proceed => ""
        }

        "{sign}{routine.action_at(step.job.node).name}"
      })
      .join(" ")
  )
  "{rows.join(", ")} = {ticks[ticks.size - 1].outcome().name}"
}

test "a sequence does each action once, and each runs its stop step" {
  expect history("- - - - - - - - - -", "sequence\n do dodge\n do lift\n do climb")
    == "+dodge, dodge, -dodge +lift, lift, -lift, +climb, climb, -climb = failed"
}

test "a sequence rechecks its earlier conditions, however they're nested" {
  tree = each(
    "sequence\n if x\n do lift\n do cruise",
    "sequence\n sequence\n  if x\n  do lift\n do cruise",
    "sequence\n parallel\n  do lift\n  if x\n do cruise",
  )
  expect history("x x x x -", tree) == "+lift, lift, -lift +cruise, cruise, -cruise = failed"
}

test "a higher priority interrupts, and a plain sequence then starts over" {
  expect history(
    "- - - x x - -",
    """
      fallback
        sequence
          if x
          do cruise
        sequence
          do lift
          do dodge
      """,
  ) == "+lift, lift, -lift +dodge, -dodge, +cruise, -cruise +lift, lift = running"
}

test "a fallback doesn't retry an action that failed while the next one runs" {
  expect history("- z - - -", "fallback\n do reach\n do dodge")
    == "+reach, -reach +dodge, dodge, -dodge = succeeded"
}

test "a finished action runs again once the tree has left it and come back" {
  expect history("- - - x - -", "sequence\n fallback\n  if x\n  do lift\n do cruise")
    == "+lift, lift, -lift +cruise, cruise, -cruise +lift, lift = running"
}

test "an action whose ending already holds never starts" {
  expect history("y -", "sequence\n do reach\n do cruise") == "+cruise, cruise = running"
  expect history("yz", "do reach") == " = failed"
}

test "a parallel waits for all its branches, or with any for the first" {
  expect history("- - - - -", "parallel\n do lift\n do pause")
    == "+lift +pause, lift pause, -lift pause, -pause = succeeded"
  expect history("- - - -", "parallel any\n do cruise\n do lift")
    == "+cruise +lift, cruise lift, -cruise -lift = succeeded"
  expect history("- - - -", "parallel any\n if x\n do climb") == "+climb, climb, -climb = failed"
}

test "a branch that a later one cuts short in the same tick never starts" {
  expect history("- -", "fallback\n parallel\n  do cruise\n  if x\n do dodge")
    == "+dodge, dodge = running"
}

test "a branch that was cut short before it could start doesn't end later" {
  expect history("- z - x", "fallback\n parallel\n  if x\n  do reach\n do cruise")
    == "+cruise, cruise, cruise, -cruise +reach = running"
}

test "a branch that ends on the same tick as its parallel isn't cut short, and keeps its result" {
  expect history("- xz - x", "sequence\n parallel any\n  if x\n  do reach\n do cruise")
    == "+reach, -reach +cruise, -cruise = failed"
}

test "parallel branches take a mechanism in the order that they're written" {
  expect history("- - - - - - -", "parallel\n sequence\n  do lift\n  do dodge\n do cruise")
    == "+lift +cruise, lift cruise, -lift -cruise, +dodge, dodge, -dodge, +cruise = running"
}

test "a plain sequence doesn't start over when a parallel branch takes its mechanism" {
  expect history(
    "- - - - - - - -",
    "parallel\n sequence\n  do pause\n  do dodge\n sequence\n  do lift\n  do cruise",
  )
    == "+pause +lift, pause lift, -lift pause +cruise, -pause -cruise, +dodge, dodge, -dodge, "
      + "+cruise = running"
}

test "waiting doesn't count toward a timeout" {
  expect history("- - - - - -", "parallel\n do dodge\n do climb")
    == "+dodge, dodge, -dodge, +climb, climb, -climb = failed"
}

test "repeat starts its branch over on the next tick, whether it succeeded or failed" {
  expect history("- - - -", "repeat\n do lift") == "+lift, lift, -lift, +lift = running"
  expect history("- x - x", "repeat\n sequence\n  if x\n  do lift")
    == ", +lift, -lift, +lift = running"
}

test "a remembering sequence doesn't recheck its earlier conditions" {
  expect history("x - - - -", "sequence remember\n if x\n do lift\n do dodge")
    == "+lift, lift, -lift +dodge, dodge, -dodge = succeeded"
}

const mission_with_dodging: Str = """
  repeat
    fallback
      sequence remember
        if x
        do dodge
      sequence remember
        do lift
        do cruise
  """

test "a remembering sequence resumes after an interruption, even across a repeat" {
  expect history("- - - x - - - - -", mission_with_dodging)
    == "+lift, lift, -lift +cruise, -cruise, +dodge, dodge, -dodge, +cruise, cruise = running"
}

test "the step that was interrupted starts over" {
  expect history("- x - - - - -", mission_with_dodging)
    == "+lift, -lift +dodge, dodge, -dodge, +lift, lift, -lift +cruise = running"
}

test "a step that succeeds on the tick of the interruption isn't done again" {
  expect history("- - x - - -", mission_with_dodging)
    == "+lift, lift, -lift +dodge, dodge, -dodge, +cruise = running"
}

test "a remembering sequence resumes after a parallel cut it short" {
  expect history(
    "x x x - x",
    "repeat\n parallel\n  sequence remember\n   do lift\n   do cruise\n  if x",
  ) == "+lift, lift, -lift +cruise, -cruise, +cruise = running"
}

test "a remembering sequence that's complete is passed by, until it's started over" {
  expect history(
    "x - - - - - x",
    "repeat\n sequence\n  sequence remember\n   if x\n   do lift\n  do dodge",
  ) == "+lift, lift, -lift +dodge, dodge, -dodge, , +lift = running"
}

test "a remembering sequence whose last step finishes as it's left succeeds when it's next reached" {
  expect history(
    "x x - - x",
    "repeat\n sequence\n  if x\n  sequence remember\n   do lift\n  do dodge",
  ) == "+lift, lift, -lift, , +dodge = running"
}

test "a remembering sequence that failed lets a fallback go on, until it's called for anew" {
  expect history(
    "x x xz x x - x",
    """
      fallback
        sequence remember
          if x
          do lift
          do reach
        do cruise
      """,
  ) == "+lift, lift, -lift +cruise, cruise, cruise, cruise, -cruise +lift = running"
}

// Returns the history of a remembering sequence with these steps, which is left while x is on.
fn mission(script: Str, steps: Str) -> Text {
  lines = steps.lines().map(line => "\n   {line}").join("")
  history(script, "repeat\n fallback\n  if x\n  sequence remember{lines}")
}

test "a finished branch outlasts many interruptions, and is done afresh in the next round" {
  expect mission("- - x - x x - - - - -", "parallel\n do lift\n do pause")
    == "+lift +pause, lift pause, -lift -pause, +pause, -pause, , +pause, pause, pause, -pause, "
      + "+lift +pause = running"
}

test "a running parallel that's a branch of the step keeps its finished branches too" {
  expect mission("- - - x -", "parallel any\n parallel\n  parallel\n   do lift\n   do cruise")
    == "+lift +cruise, lift cruise, -lift cruise, -cruise, +cruise = running"
}

test "a sequence or fallback that was partway starts over, with any parallel inside it" {
  step = "{each("sequence", "fallback")}\n parallel\n  do lift\n  do cruise"
  expect mission("- - - x -", step)
    == "+lift +cruise, lift cruise, -lift cruise, -cruise, +lift +cruise = running"
}

test "a branch that failed starts over" {
  expect mission("- z x -", "parallel any\n do reach\n do cruise")
    == "+reach +cruise, -reach cruise, -cruise, +reach +cruise = running"
}

test "an action that fails on the tick of the interruption doesn't undo the branches beside it" {
  expect mission("- - xz -", "parallel\n parallel\n  do dodge\n  do reach")
    == "+dodge +reach, dodge reach, -dodge -reach, +reach = running"
}

test "a parallel that's kept stays ended, so a branch that it cut short doesn't end on resuming" {
  expect mission("- x z y", "parallel\n parallel any\n  if not y\n  do reach\n do cruise")
    == "+cruise, -cruise, +cruise, cruise = running"
}

test "a step that's finished on the tick of the interruption is passed, whatever its kind" {
  kind = each("sequence", "sequence remember", "fallback", "parallel", "parallel any")
  expect mission("- - x - - - -", "{kind}\n do lift\ndo dodge")
    == "+lift, lift, -lift, +dodge, dodge, -dodge, +lift = running"
}

test "a step that still has a condition to check isn't finished" {
  expect mission("- - x -", "sequence\n do lift\n if not y\ndo dodge")
    == "+lift, lift, -lift, +lift = running"
}

test "nor is one that goes back to an earlier action on the tick of the interruption" {
  expect mission("y y x y", "sequence\n fallback\n  if y\n  do pause\n do lift\ndo dodge")
    == "+lift, lift, -lift, +lift = running"
}

test "a parallel step whose condition fails as it's left isn't passed, but keeps what's done" {
  steps = "parallel\n if y\n do lift\ndo dodge"
  expect mission("y y x -", steps) == "+lift, lift, -lift,  = running"
  expect mission("y y x y", steps) == "+lift, lift, -lift, +dodge = running"
}

test "a step that would have succeeded is passed, even if a branch inside it would have failed" {
  expect mission("y y xz y", "fallback\n sequence\n  if y\n  do lift\n if z\ndo dodge")
    == "+lift, lift, -lift, +dodge = running"
}

test "a remembering sequence that a parallel cut short keeps its finished work" {
  expect history(
    "x x x - x",
    "repeat\n parallel\n  sequence remember\n   parallel\n    do lift\n    do cruise\n  if x",
  ) == "+lift +cruise, lift cruise, -lift cruise, -cruise, +cruise = running"
}

test "the tree sees a signal on the tick that it changes, counting the ticks between rows" {
  routine = routines.parse("""
    signal clear
      on not near
    signal near
      on range < 30 for 3
    sensor range
    tree
      repeat
        if clear
    """)
  script =
    scripts.parse("tick,near,range,near\n1,?,80,\n3,,20,\n7,,80,", routine.recorded_sensors())
  var seen = ""
  _ = run(
    routine,
    script,
    tick => seen.add(if tick.statuses.get(1) == :succeeded { "+" } else { "x" }),
  )
  expect seen == "++++xx+"
}

import ./fixtures

// Returns the reasons that are given on the script's last tick.
fn last_reasons(script: Str, tree: Str) -> List<Text> {
  routine = fixtures.routine_of(tree)
  var narrator = Narrator.new(routine), lines = List<Text>()
  for tick in fixtures.ticks_of(routine, script) { lines = narrator.explain(tick) }
  lines
}

test "each way that an action ends by itself" {
  expect last_reasons("- y", "do reach") == ["reach is done: `y` is true"]
  expect last_reasons("- z", "do reach") == ["reach fails: `z` is true"]
  expect last_reasons("- - -", "do climb") == ["climb fails: it timed out after 2 ticks"]
  expect last_reasons("y", "do reach") == ["reach is done without starting: `y` is true"]
  expect last_reasons("z", "do reach") == ["reach fails without starting: `z` is true"]
}

test "a step starts because of the one before it, and not the conditions that still hold" {
  expect last_reasons("x x x", "sequence\n if x\n do lift\n do cruise")
    == ["lift is done: it ran its 2 ticks", "cruise starts: lift is done"]
  expect last_reasons("- z", "fallback\n do reach\n do cruise")
    == ["reach fails: `z` is true", "cruise starts: reach has failed"]
}

test "a recheck that interrupts" {
  expect last_reasons("xy x", "sequence: go\n if x\n if y\n do cruise")
    == ["cruise is interrupted: `y` is false, so go fails"]
  expect last_reasons("x -", "sequence: go\n fallback: ready\n  if x\n  do lift\n do cruise") == [
    "cruise is interrupted: `x` is false, so go goes back to ready",
    "lift starts: `x` is false",
  ]
}

test "a parallel that ends, and one that's let go on" {
  expect last_reasons("- y", "parallel any: race\n do cruise\n do reach")
    == ["cruise is interrupted: reach is done, so race succeeds", "reach is done: `y` is true"]
  expect last_reasons("- x", "fallback\n parallel: both\n  do cruise\n  if x\n do lift")
    == ["lift is interrupted: `x` is true, so both takes priority", "cruise starts: `x` is true"]
}

test "a mechanism that's taken by a parallel branch" {
  expect last_reasons("- - -", "parallel\n sequence\n  do lift\n  do dodge\n do cruise") == [
    "lift is done: it ran its 2 ticks",
    "cruise is interrupted: dodge has priority for drive",
    "dodge is chosen: lift is done",
    "dodge waits: cruise is using drive for its stop step",
    "cruise waits: dodge has priority for drive",
  ]
}

test "only the mechanisms that both actions need are named" {
  expect last_reasons("- - -", "parallel\n sequence\n  do lift\n  do dodge\n do climb")
    .has("climb waits: dodge has priority for drive")
  expect last_reasons("-", "parallel\n do climb\n do lift")
    .has("lift waits: climb has priority for arm")
  expect last_reasons("- - -", "sequence\n do lift\n do climb")
    .has("climb waits: lift is using arm for its stop step")
}

test "what goes on unchanged is said once" {
  expect last_reasons("- -", "parallel\n do cruise\n do climb").is_empty()
  expect last_reasons("y y", "repeat\n do reach").is_empty()
}

test "a start names the ending that held it back, and only on the very next tick" {
  tree = "repeat: keep\n do reach"
  expect last_reasons("y y y -", tree) == ["reach starts: keep starts over; `y` is false"]
  expect last_reasons("y yz -", tree) == ["reach starts: keep starts over; `z` is false"]
  expect last_reasons("- y -", tree) == ["reach starts: keep starts over"]
  expect last_reasons("y - - -", "repeat: keep\n sequence\n  do reach\n  do lift")
    == ["reach starts: keep starts over"]
}

test "a choice that's withdrawn before it could start" {
  expect last_reasons("- x -", "fallback\n sequence: escape\n  if x\n  do dodge\n do cruise")
    == ["dodge is called off: `x` is false, so escape fails", "cruise starts: `x` is false"]
}

test "a sequence that resumes, in a tree that starts over" {
  tree =
    "repeat: match\n fallback: top\n  if x\n  sequence remember: mission\n   do lift\n   do cruise"
  expect last_reasons("- - - x", tree) == ["cruise is interrupted: `x` is true, so top succeeds"]
  expect last_reasons("- - - x -", tree)
    == ["cruise starts: match starts over; `x` is false; mission resumes at step 2"]
}

test "an action beside it in a parallel isn't why another starts" {
  expect last_reasons("xy", "parallel\n do cruise\n do reach\n if x") == [
    "reach is done without starting: `y` is true",
    "cruise starts: the routine begins; `x` is true",
  ]
}

test "nor is one that ends on the same tick, in a parallel that's under way" {
  expect last_reasons("- - -", "parallel\n do lift\n sequence\n  do dodge\n  do pause") == [
    "lift is done: it ran its 2 ticks",
    "dodge is done: it ran its 2 ticks",
    "pause starts: dodge is done",
  ]
}

test "a sequence that was interrupted at its first step isn't said to resume" {
  tree = "fallback\n sequence\n  if x\n  do pause\n sequence remember\n  do lift\n  do cruise"
  expect last_reasons("- x -", tree)[1] == "lift starts: `x` is false"
}

const shooting_on_the_move: Str = """
  repeat: match
    sequence: top
      if not x
      sequence remember
        parallel
          do reach
          do dodge
        do cruise
  """

test "a kept result adds no line, even if the action's ending still holds" {
  expect last_reasons("- xy y", shooting_on_the_move)
    == ["dodge starts: match starts over; `not x` is true (x = false)"]
}

test "nor is it given as a cause, since it isn't new" {
  expect last_reasons("- - x y", shooting_on_the_move) == [
    "reach is done without starting: `y` is true",
    "cruise starts: match starts over; `not x` is true (x = false); reach is done",
  ]
}

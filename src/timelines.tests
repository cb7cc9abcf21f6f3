import ./fixtures
import ./model { Shape }
import ./random_routines

// Returns the marks of each line of the tree, for ticks that fit on one page.
fn rows_of(routine: Routine, ticks: [Tick]) -> List<Text> {
  var timeline = Timeline.new(routine)
  for tick in ticks { expect timeline.add(tick) == "" }
  page = timeline.take_page()
  page.trim_end().lines()[1..].map(row => "{row.last_bytes(ticks.size)}")
}

fn marks(script: Str, tree: Str) -> List<Text> {
  routine = fixtures.routine_of(tree)
  rows_of(routine, fixtures.ticks_of(routine, script))
}

test "an action that fails is marked x, however it fails" {
  expect marks("- z", "do reach") == ["#x"]
  expect marks("z", "do reach") == ["x"]
  expect marks("- - -", "do climb") == ["##x"]
}

test "an action that ends on the tick that the tree leaves it isn't marked as interrupted" {
  (last, mark) = each(("x", "!"), ("xy", "+"), ("xz", "x"))
  expect marks("- {last}", "fallback\n if x\n do reach") == ["#+", "x+", "#{mark}"]
}

test "an action that a parallel branch interrupts is marked ! once, and then ~" {
  expect marks("- - - - - - -", "parallel\n sequence\n  do lift\n  do dodge\n do cruise")
    == ["#######", "#####++", "##+++++", "..~##++", "##!~~~#"]
}

test "every mark is the plain model's" (seed: u64) {
  trial = random_routines.trial_of(seed, each(Shape.all))
  expected = List.filled_by(
    trial.routine.nodes.size,
    id => trial.frames.map(frame => "{frame.marks[id..id + 1]}").join(""),
  )
  expect rows_of(trial.routine, trial.ticks) == expected
}

test "a page begins with none of the last page's marks, and its numbers don't touch" {
  routine = fixtures.routine_of("repeat: ü\n do lift")
  var timeline = Timeline.new(routine), pages = List<Text>()
  for tick in fixtures.ticks_of(routine, "- ".repeat(62)) {
    pages.push(timeline.add(Tick { ..tick, number: tick.number + 7 }))
  }

  expect pages[49].starts_with("tick       8 10        20") and pages.count(page => page != "") == 1
  expect timeline.take_page() == """
    tick       58
    repeat: ü  ############
      do lift  +##+##+##+##


    """
}

test "a signal's row is on every page, and its label may be the widest" {
  routine = routines.parse("switch x\nsignal held_down\n on x for 52\naction a\ntree\n do a")
  var timeline = Timeline.new(routine)
  for tick in fixtures.ticks_of(routine, "x ".repeat(53)) { _ = timeline.add(tick) }
  expect timeline.take_page() == """
    tick              51
    signal held_down  x++
    do a              ###


    """
}

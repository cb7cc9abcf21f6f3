import ./fixtures
import ./random_routines

// Returns what's printed for each tick.
fn entries(routine: Routine, ticks: [Tick], only_changes: Bool) -> List<Text> {
  var chart = Chart.new(routine, ticks.size, only_changes)
  ticks.map(tick => chart.add(tick))
}

// Cuts a row where the header's titles begin, so a cell that's under the wrong title is noticed.
fn cells(header: Str, row: Str) -> List<Text> {
  var found = List<Text>(), start = 0
  for at in 1..header.size {
    if header[at - 1] == ' ' and header[at] != ' ' {
      found.push(row[start..at].trim())
      start = at
    }
  }

  found + [row[start..]]
}

test "each row has the plain model's commands and branches, under their titles" (seed: u64) {
  trial = random_routines.trial_of(seed)
  chart = Chart.new(trial.routine, trial.ticks.size, only_changes: false)
  header = chart.header().lines()[0]
  expect cells(header, header) == ["tick"] + trial.robot.mechanisms + ["running"]
  for at, entry in entries(trial.routine, trial.ticks, only_changes: false) {
    frame = trial.frames[at]
    var expected: List<Text> = ["{at + 1}"]
    for mechanism in trial.robot.mechanisms {
      commands = frame.commands(mechanism)
      expect commands.size <= 1
      expected.push(commands.first() else "-")
    }

    expect cells(header, entry.lines()[0]) == expected + [frame.branches]
  }
}

test "actions that share only the last of many mechanisms take turns with it" {
  names = List.filled_by(70, n => "m{n}").join(", ")
  routine = routines.parse("""
    mechanism {names}
    action all
      needs {names}
      run m69 = 1
      takes 1
    action last
      needs m69
      run m69 = 2
    tree
      parallel: both
        do all
        do last
    """)
  chart = Chart.new(routine, 3, only_changes: false)
  commands = fixtures.ticks_of(routine, "- - -").map(tick => chart.commands(tick))
  expect commands[0] == List<Text>.filled(69, "0 all") + ["1 all"]
  expect commands[1] == List<Text>.filled(70, "0 all (stop)")
  expect commands[2] == List<Text>.filled(69, "-") + ["2 last"]
}

// Returns an entry's row without its tick number.
fn columns_of(entry: Str) -> Text { entry.lines()[0]["tick".size..] }

test "--changes leaves out just the ticks with no reasons and the last tick's columns" (seed: u64) {
  trial = random_routines.trial_of(seed)
  full = entries(trial.routine, trial.ticks, only_changes: false)
  for at, entry in entries(trial.routine, trial.ticks, only_changes: true) {
    is_repeat =
      at > 0 and full[at].lines().size == 1 and columns_of(full[at]) == columns_of(full[at - 1])
    expect entry == if is_repeat { "" } else { full[at] }
  }
}

test "--changes keeps a tick whose only news is a reason" {
  routine = fixtures.routine_of("repeat: again\n do reach")
  expect entries(routine, fixtures.ticks_of(routine, "y y z"), only_changes: true) == [
    "   1  -      -               again\n        * reach is done without starting: `y` is true\n",
    "",
    "   3  -      -               again\n        * reach fails without starting: `z` is true\n",
  ]
}

fn closing_after(script: Str, tree: Str) -> Text {
  routine = fixtures.routine_of(tree)
  ticks = fixtures.ticks_of(routine, script)
  closing(routine, ticks[ticks.size - 1], script.words().count())
}

test "the closing line leaves out an action that has just stopped, and one that waits" {
  expect closing_after("- - -", "parallel\n do lift\n do cruise\n do pause\n do dodge")
    == "The readings end at tick 3, with the routine still running: cruise, pause.\n"
  expect closing_after("- - -", "sequence\n do dodge\n do cruise")
    == "The readings end at tick 3, with the routine still running.\n"
}

test "the closing line says when the routine failed" {
  expect closing_after("- z", "do reach") == "The routine failed at tick 2.\n"
  expect closing_after("- z -", "do reach")
    .starts_with("The routine failed at tick 2.\nThe readings go on to tick 3.")
}

test "wherever the readings end, the closing line agrees with the plain model" (seed: u64) {
  trial = random_routines.trial_of(seed)
  for at, frame in trial.frames {
    line = closing(trial.routine, trial.ticks[at], at + 1)
    if frame.status != "running" {
      expect line == "The routine {frame.status} at tick {at + 1}.\n"
      continue
    }

    (start, listed) = line.trim_suffix(".\n").cut_text(": ")
    expect start == "The readings end at tick {at + 1}, with the routine still running"
    names: List<Text> = if listed is some(text) {
      text.split_text(", ").map(name => "{name}")
    } else {
      []
    }

    expect names.sorted()
      == frame.acts.filter(act => act.is_running()).map(act => act.name).sorted()
  }
}

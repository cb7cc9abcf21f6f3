// Compares random signals with a plain version, which looks back over the whole run and keeps no
// counts. It's written from README.md's words and shares nothing with the program.
import random
import ./fixtures { Printout, printout_of }
import ./model { Shape }
import ./routines

const last_tick = 45

// Whether each switch or signal is on, on each tick from 0.
type History = Map<Text, List<Bool>>

// The line `A and not B for N` or `A or not B for N`, where A and B differ.
data Line { plain: Text, negated: Text, needs_both: Bool, count: Int }

fn any_line(names: [Text], edit rng: random.Rng) -> Line {
  var shuffled = copy names
  rng.shuffle(edit shuffled)
  Line {
    plain: shuffled[0],
    negated: shuffled[1],
    needs_both: rng.below(2) == 0,
    count: 1 + rng.below(4),
  }
}

fn Line.condition(self) -> Text {
  "{@plain} {if @needs_both { "and" } else { "or" }} not {@negated}"
}

fn Line.holds(self, history: History, tick: Int) -> Bool {
  (plain, negated) = (values_of(history, @plain)[tick], values_of(history, @negated)[tick])
  if @needs_both { plain and not negated } else { plain or not negated }
}

fn Line.verdict(self, history: History, tick: Int) -> Text {
  values = [@plain, @negated].map(name => "{name} = {values_of(history, name)[tick]}")
  "`{@condition()}` is {@holds(history, tick)} ({values.join(", ")})"
}

fn values_of(history: History, name: Str) -> [Bool] { history.get(name) else panic("no {name}") }

// Whether `count` ticks in a row end at `tick`, and no more.
fn completes(count: Int, tick: Int, counts: fn(Int) -> Bool) -> Bool {
  var first = tick + 1
  while first > 0 and counts(first - 1) { first -= 1 }
  tick + 1 - first == count
}

data Rule { name: Text, on: Line, off: Line?, starts_on: Bool }

fn Rule.values(self, history: History) -> List<Bool> {
  var values = List<Bool>(), is_on = @starts_on
  for tick in 0..=last_tick {
    if completes(@on.count, tick, at => @on.holds(history, at)) { is_on = true }
    if @off is some(off) {
      if completes(off.count, tick, at => off.holds(history, at) and not @on.holds(history, at)) {
        is_on = false
      }
    } else if not @on.holds(history, tick) {
      is_on = false
    }

    values.push(is_on)
  }

  values
}

// What the chart should say of the signal on a tick.
fn Rule.sentence(self, history: History, tick: Int) -> Text? {
  values = values_of(history, @name)
  if values[tick] == (if tick == 0 { @starts_on } else { values[tick - 1] }) { return none }
  start = "* {@name} turns {if values[tick] { "on" } else { "off" }}"
  line = (if values[tick] { @on } else { @off }) else return "{start}: {@on.verdict(history, tick)}"
  in_a_row = if line.count == 1 { "" } else { ", for {line.count} ticks in a row" }
  "{start}: {line.verdict(history, tick)}{in_a_row}"
}

fn Rule.text(self, edit rng: random.Rng) -> Text {
  var lines: List<Text> = [" on {@on.condition()} for {@on.count}\n"]
  if @off is some(off) { lines.push(" off {off.condition()} for {off.count} ticks\n") }
  if @starts_on { lines.push(" starts on\n") }
  rng.shuffle(edit lines)
  "signal {@name}\n{lines.join("")}"
}

// A random robot and tree, whose x, y and z are signals in one routine and switches in the other.
// The readings have rows for only some ticks, and the recording has every tick of every name.
data Trial {
  rules: List<Rule>,
  history: History,
  with_signals: Text,
  readings: Text,
  with_switches: Text,
  recording: Text,
}

fn trial_with_signals(seed: u64, shape: Shape) -> Trial {
  var rng = random.new(seed), history = History(), readings = "tick,p,q,r\n"
  var cells: List<Bool> = [false, false, false]
  for tick in 0..=last_tick {
    if tick == 0 or tick == last_tick or rng.below(2) == 0 {
      for edit cell in cells { cell = rng.below(2) == 0 }
      readings.add("{tick},{cells[0]},{cells[1]},{cells[2]}\n")
    }

    for at, name in ["p", "q", "r"] { history.get_or_insert(name, []).push(cells[at]) }
  }

  // Each signal may use those that were made before it, wherever they come to be declared.
  var rules = List<Rule>()
  for name in ["v", "w", "x", "y", "z"] {
    on = any_line(history.keys(), edit rng)
    off: Line? = if rng.below(3) == 0 { none } else { any_line(history.keys(), edit rng) }
    rule = Rule { name, on, off, starts_on: rng.below(3) == 0 }
    history[name] = rule.values(history)
    rules.push(rule)
  }

  rng.shuffle(edit rules)
  var declarations = "", recording = "tick,{history.keys().join(",")}\n", lines = List<Text>()
  for rule in rules { declarations.add(rule.text(edit rng)) }
  for tick in 0..=last_tick {
    recording.add("{tick},{history.map((_, values) => "{values[tick]}").join(",")}\n")
  }

  robot = model.build_robot(edit rng)
  _ = model.grow(robot, shape, edit rng, edit lines)
  with_switches = robot.routine_text(lines)
  with_signals = robot.routine_text(lines, inputs: "{declarations}switch p, q, r\n")
  Trial { rules, history, with_signals, readings, with_switches, recording }
}

test "the chart is that of switches with the signals' values, and a line for each change" (
  seed: u64,
) {
  trial = trial_with_signals(seed, each(Shape.all))
  var expected = List<Text>()
  for tick, entry in printout_of(trial.with_switches, trial.recording).entries {
    (row, some(reasons)) = entry.cut('\n') else panic("a row ends its line")
    changes = trial.rules.filter_map(rule => "        {try rule.sentence(trial.history, tick)}\n")
    expected.push("{row}\n{changes.join("")}{reasons}")
  }

  expect printout_of(trial.with_signals, trial.readings).entries == expected
}

test "each mark of a signal's row is the plain version's" (seed: u64) {
  trial = trial_with_signals(seed, each(Shape.all))
  Printout { entries, page } = printout_of(trial.with_signals, trial.readings)
  for at, rule in trial.rules {
    marks = values_of(trial.history, rule.name)[..entries.size]
      .map(is_on => if is_on { "+" } else { "x" })
    expect page.lines()[at + 1].words().map(word => "{word}")
      == ["signal", rule.name, marks.join("")]
  }
}

test "signals are refused just when one depends on itself, at the first that does" (seed: u64) {
  var rng = random.new(seed), text = "", uses = List<Set<Int>>()
  count = 1 + rng.below(7)
  for at in 0..count {
    picks = List.filled_by(2, _ => rng.below(2 * count))
    names = picks.map(pick => if pick < count { "s{pick}" } else { "p" })
    text.add("signal s{at}\n on {names[0]}\n off {names[1]}\n")
    uses.push(Set.of(picks.filter(pick => pick < count)))
  }

  // Whatever uses a signal also uses all that it does.
  for middle in 0..count {
    further = copy uses[middle]
    for edit used in uses {
      if used.has(middle) { used.add_all(further) }
    }
  }

  first = List.filled_by(count, at => uses[at].has(at)).find(true)
  _ = routines.parse("{text}switch p\ntree\n if p") catch e {
    expect first is some(at) and e.line == 1 + 3 * at and e.message.contains("depends on itself")
    return
  }

  expect first is none
}

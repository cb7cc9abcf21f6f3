// Compares random actions that zero sensors with the plain model. Its numbers are whole
// ten-millionths, so it shares no arithmetic with the program.
import random
import ./fixtures { printout_of }
import ./model { Frame, Gauge, Shape }

const last_tick = 45

// A number for each gauge, by its name.
type Values = Map<Text, Int>

fn value_of(values: Values, name: Str) -> Int { values.get(name) else panic("no {name}") }

fn show(value: Int) -> Text { "{F64.from_decimal(value, -7)}" }

// No two of these differ by just half a millionth, which may be rounded either way.
fn any_value(edit rng: random.Rng) -> Int { rng.below(7) * 1_000_000 + [0, 0, 3, 7][rng.below(4)] }

fn from_zero(recorded: Int, zero: Int?) -> Int {
  difference = recorded - (zero else return recorded)
  (difference + 5).floor_div(10) * 10
}

// One tick of the plain model.
data Moment { recorded: Values, readings: Values, frame: Frame }

data Trial { routine: Text, recording: Text, moments: List<Moment> }

// x and y are sensors that actions may zero, and z is a signal that reads x.
fn trial_with_zeros(seed: u64, shape: Shape) -> Trial {
  var rng = random.new(seed), lines = List<Text>(), robot = model.build_robot(edit rng)
  robot.has_gauges = true
  for edit deed in robot.deeds {
    for gauge in Gauge.all {
      if rng.below(2) == 0 { deed.zeroes.push(gauge.name) }
      if rng.below(4) == 0 { deed.until = gauge.name }
    }

    rng.shuffle(edit deed.zeroes)
  }

  var plain = model.grow(robot, shape, edit rng, edit lines)
  routine = robot.routine_text(lines, inputs: "sensor x, y\nsignal z\n on x > 0.3\n")
  var recorded = Values(), zeros = Values(), recording = "tick,x,y\n", moments = List<Moment>()
  for tick in 0..=last_tick {
    var readings = Values(), on = "-"
    for gauge in Gauge.all {
      if tick == 0 or rng.below(3) == 0 { recorded[gauge.name] = any_value(edit rng) }
      reading = from_zero(value_of(recorded, gauge.name), zeros.get(gauge.name))
      readings[gauge.name] = reading
      if gauge.is_on(reading) { on.add(gauge.name) }
    }

    if value_of(recorded, "x") > 3_000_000 { on.add("z") }
    recording.add("{tick},{show(value_of(recorded, "x"))},{show(value_of(recorded, "y"))}\n")
    frame = plain.tick(on)
    for act in frame.acts {
      if act.step != "start" { continue }
      for name in act.deed.zeroes { zeros[name] = value_of(recorded, name) }
    }

    moments.push(Moment { recorded, readings, frame })
    if frame.status != "running" { break }
  }

  Trial { routine, recording, moments }
}

// Returns the chart's sentences on each tick. `--changes` mustn't lose any.
fn Trial.sentences(self) -> List<List<Text>> {
  printout_of(@routine, @recording, only_changes: true).entries
    .map(entry => entry.lines().filter_map(line => "{try line.trim().strip_prefix("* ")}"))
}

test "with zeros, each mark of the timeline is the plain model's" (seed: u64) {
  trial = trial_with_zeros(seed, each(Shape.all))
  page = printout_of(trial.routine, trial.recording).page
  rows = page.trim_end().lines()
  expect rows[1].cut_last(' ').1
    == trial.moments
      .map(at => if value_of(at.recorded, "x") > 3_000_000 { "+" } else { "x" })
      .join("")
  for id, row in rows[2..] {
    expect row.cut_last(' ').1 == trial.moments.map(at => at.frame.marks[id..id + 1]).join("")
  }
}

test "each zero is told right under its action's start, and no other is" (seed: u64) {
  trial = trial_with_zeros(seed, each(Shape.all))
  for tick, sentences in trial.sentences() {
    moment = trial.moments[tick]
    var count = 0
    for act in moment.frame.acts {
      if act.step != "start" { continue }
      start = sentences.find_where(line => line.starts_with("{act.name} starts: "))
        else panic("{act.name} starts without a word")
      for at, name in act.deed.zeroes {
        expect sentences[start + 1 + at]
          == "{act.name} zeroes {name}: the recording has {show(value_of(moment.recorded, name))}"
        count += 1
      }
    }

    expect sentences.count(line => line.contains(" zeroes ")) == count
  }
}

// Returns what a sensor read in the condition that one of a sentence's causes tells of.
fn Trial.reading_in(self, tick: Size, sentence: Str, is_last_cause: Bool, name: Str) -> Int {
  moment = @moments[tick]
  if sentence.starts_with("z turns ") { return value_of(moment.recorded, name) }
  at = moment.frame.acts.find_where(act => sentence.starts_with("{act.name} "))
    else panic("no action in {sentence}")
  was_held_back = tick > 0 and @moments[tick - 1].frame.acts[at].has_ended_without_starting()
  is_own = sentence.contains(" without starting: ") or (was_held_back and is_last_cause)
  if is_own and moment.frame.acts[at].deed.zeroes.has(name) {
    0
  } else {
    value_of(moment.readings, name)
  }
}

test "each reason shows the value that its condition read" (seed: u64) {
  trial = trial_with_zeros(seed, each(Shape.all))
  for tick, sentences in trial.sentences() {
    for sentence in sentences {
      causes = sentence.split_text("; ").list()
      for at, cause in causes {
        for gauge in Gauge.all {
          reading = trial.reading_in(tick, sentence, at == causes.size - 1, gauge.name)
          expect cause.count("({gauge.name} = {show(reading)})") == cause.count("({gauge.name} = ")
        }
      }
    }
  }
}

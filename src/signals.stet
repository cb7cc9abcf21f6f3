// Signals: switches that are worked out from the readings, so that jitter doesn't shake the robot.
part proofs/signals

import graph
import ./clauses { Ticks }
import ./conditions { Condition, Sensor }
import ./source { Block, Mistake, Words }

// An `on` or an `off` line.
pub data Trigger { condition: Condition, ticks: Ticks }

pub data Signal { name: Text, line: Int, on: Trigger, off: Trigger?, starts_on: Bool }

// `counted` is how many ticks in a row, up to the last one, have counted toward the other value.
data State { is_on: Bool, counted: Int = 0 }

// Returns the state after a tick with these readings.
fn Signal.after(self, state: State, readings: [F64]) -> State {
  claim @may_become(state, result, readings)

  is_held_on = @on.condition.holds(readings)
  (counts, needed) = if not state.is_on {
    (is_held_on, Int(@on.ticks))
  } else if @off is some(off) {
    (not is_held_on and off.condition.holds(readings), Int(off.ticks))
  } else {
    (not is_held_on, 1)
  }

  if not counts { return State { is_on: state.is_on } }
  if state.counted + 1 >= needed { return State { is_on: not state.is_on } }
  State { is_on: state.is_on, counted: state.counted + 1 }
}

// Says why the signal has turned on, or off, on a tick with these recorded values.
pub fn Signal.explain(self, is_on: Bool, sensors: [Sensor], recorded: [F64]) -> Text {
  if is_on { return "{@name} turns on: {@on.explain(sensors, recorded)}" }
  if @off is some(off) { return "{@name} turns off: {off.explain(sensors, recorded)}" }
  "{@name} turns off: {@on.condition.explain(sensors, recorded)}"
}

fn Trigger.explain(self, sensors: [Sensor], recorded: [F64]) -> Text {
  verdict = @condition.explain(sensors, recorded)
  if @ticks == 1 {
    verdict
  } else {
    "{verdict}, for {@ticks.with_noun("tick", "ticks")} in a row"
  }
}

// A routine's signals. Among a tick's readings, their values follow those that were recorded.
pub type Signals {
  pub readonly declared: List<Signal> = [],

  // The position of the first signal among the readings.
  pub readonly first: Size = 0,

  // Positions in `declared`, with each signal after those that it uses.
  order: List<u32> = [],
}
  claim lists_each_once(@order, @declared.size)
  claim puts_inputs_first(@order, @declared, @first)

pub fn Signals.empty() -> Signals { Signals {} }

pub fn Signals.new(take declared: List<Signal>, first: Size) -> Signals {
  edges = dependencies(declared, first)
  needs = graph.Graph.from_edges(declared.size, edges) else panic("only declared signals are used")
  order = needs.reverse_toposort() catch _ { fail circular(declared, needs.cycles()) }
  proof has_no_repeats(order)
  Signals { declared, first, order }
}

// Returns a pair of positions for each use of one signal by another, with the user's first.
fn dependencies(declared: [Signal], first: Size) -> List<(Int, Int)> {
  claim every at, signal in declared {
    every sensor: Size {
      if sensor >= first and signal.reads(sensor) { result.has((at, sensor - first)) }
    }
  }

  var edges = List<(Int, Int)>()
  for at, signal in declared {
    inputs = signal.inputs()
    for count, sensor in inputs {
      invariant every done in inputs[..count] {
        if done >= first { edges.has((at, done - first)) }
      }

      if sensor >= first { edges.push((at, sensor - first)) }
    }
  }

  edges
}

// Whether the signal at this position in `declared` is on, by what `Tracker.tick` returned.
pub fn Signals.is_on(self, at: Size, recorded: [F64]) -> Bool { recorded[@first + at] != 0.0 }

fn Signal.inputs(self) -> List<Size> {
  if @off is some(off) {
    @on.condition.mentioned + off.condition.mentioned
  } else {
    @on.condition.mentioned
  }
}

// The signals of one cycle have the same number in `cycles`.
fn circular(declared: [Signal], cycles: [Int?]) -> Mistake {
  blamed =
    cycles.find_where(cycle => cycle is not none) else panic("only a cycle prevents an order")
  var others = List<Text>()
  for at, signal in declared {
    if at != blamed and cycles[at] == cycles[blamed] { others.push("`{signal.name}`") }
  }

  through = if others.is_empty() { "" } else { ", through {others.join(", ")}" }
  signal = declared[blamed]
  Mistake { line: signal.line, message: "`{signal.name}` depends on itself{through}" }
}

// Follows the signals from tick to tick. It's given the readings, and nothing that the tree did.
pub type Tracker {
  signals: read Signals,
  states: List<State>,
  past: ProofOnly<List<List<F64>>> = proof_only([]),  // what `tick` has returned so far
}
  claim @states.size == @signals.declared.size and every at, state in @states {
    signal = @signals.declared[at]
    state.counted == signal.run_toward(not state.is_on, @past)
      and state.counted < signal.ticks_to_turn(not state.is_on)
  }

pub fn Tracker.new(signals: Signals) -> Tracker {
  claim identical(result.signals, signals) and result.past.is_empty()
  claim every at, signal in signals.declared { result.states[at].is_on == signal.starts_on }

  Tracker { signals, states: signals.declared.map(signal => State { is_on: signal.starts_on }) }
}

// Returns the next `Tick.recorded`: the sensors' recorded values, and then each signal's new value.
pub fn Tracker.tick(edit self, recorded: [F64]) -> List<F64> {
  require recorded.size == @signals.first
  claim identical(@signals, old @signals)
  claim result.size == recorded.size + @states.size
  claim every at, reading in recorded { identical(result[at], reading) }
  claim every at, state in @states { @signals.is_on(at, result) == state.is_on }
  claim identical(@past, old @past + [result])

  // A signal changes on just the tick that completes a count in a row. That goes by the readings
  // that are returned, so each signal has seen the others' new values.
  claim every at, signal in @signals.declared {
    other = not (old @states)[at].is_on
    (@states[at].is_on == other) == (signal.run_toward(other, @past) == signal.ticks_to_turn(other))
  }

  // An alarm is never dropped while its cause lasts, nor raised without one.
  claim every at, signal in @signals.declared {
    if @states[at].is_on != (old @states)[at].is_on {
      @states[at].is_on == signal.on.condition.is_true(result)
    }
  }

  var readings = copy recorded
  readings.grow_by(@states.size, 0.0)
  for step, at in @signals.order {
    invariant readings.size == recorded.size + @states.size
      and @states.size == @signals.declared.size
    invariant every i, reading in recorded { identical(readings[i], reading) }
    invariant every i in step..@signals.order.size {
      @states[@signals.order[i]] == (old @states)[@signals.order[i]]
    }

    invariant every i in 0..step {
      done = @signals.order[i]
      @signals.declared[done].may_become((old @states)[done], @states[done], readings)
        and (readings[recorded.size + done] != 0.0) == @states[done].is_on
    }

    spec before = readings
    @states[at] = @signals.declared[at].after(@states[at], readings)
    readings[recorded.size + at] = if @states[at].is_on { 1.0 } else { 0.0 }

    // Neither this signal nor an earlier one uses the value that was just stored.
    prove every i in 0..=step {
      done = @signals.order[i]
      @signals.declared[done].may_become((old @states)[done], @states[done], readings)
    } by {
      ignores(@signals.declared[@signals.order[i]], before, readings, recorded.size + at)
    }
  }

  @past = proof_only(@past + [readings])
  readings
}

type Clause = on | off | starts

// Reads the lines under `signal NAME`, which may come in any order.
pub fn parse(name: Str, block: Block, sensors: [Sensor]) -> Signal {
  var on: Trigger? = none, off: Trigger? = none
  found = clauses.find_all(name, block.children, eat_clause, (clause, words) => {
    match clause {
      :on => on = parse_trigger(words, sensors)
      :off => off = parse_trigger(words, sensors)
      :starts => expect_on(words)
    }
  })

  Signal {
    name,
    line: block.line,
    on: on else fail block.mistake("`{name}` needs an `on` line indented under it"),
    off,
    starts_on: found.has(:starts),
  }
}

fn eat_clause(edit words: Words) -> Clause {
  clauses.eat_one_of(edit words, Clause.all, known => known.name, "`on`, `off` or `starts on`")
}

fn expect_on(take words: Words) {
  if not words.eat_keyword("on") { fail words.expected("`on`") }
  words.expect_end()
}

fn parse_trigger(take words: Words, sensors: [Sensor]) -> Trigger {
  condition = conditions.eat(edit words, sensors)
  if words.eat_keyword("for") {
    return Trigger { condition, ticks: clauses.parse_ticks(words) }
  }

  if not words.rest().is_empty() {
    fail words.expected("the end of the line, or `for` and a number of ticks")
  }

  Trigger { condition, ticks: 1 }
}

// Signals: switches that are worked out from the readings, so that jitter doesn't shake the robot.
import ./actions { Ticks }
import ./conditions { Condition, Sensor }
import ./source { Block, Words }

// An `on` or an `off` line.
pub data Trigger { condition: Condition, ticks: Ticks }

pub data Signal { name: Text, line: Int, on: Trigger, off: Trigger?, starts_on: Bool }

// `counted` is how many ticks in a row, up to the last one, have counted toward the other value.
data State { is_on: Bool, counted: Int = 0 }

// Returns the state after a tick with these readings.
fn Signal.after(self, state: State, readings: [F64]) -> State {
  is_held_on = @on.condition.holds(readings)
  (counts, needed) = if not state.is_on {
    (is_held_on, Int(@on.ticks))
  } else if @off is some(off) {
    (not is_held_on and off.condition.holds(readings), Int(off.ticks))
  } else {
    (not is_held_on, 1)
  }

  if not counts { return State { is_on: state.is_on } }
  if state.counted + 1 >= needed { return State { is_on: not state.is_on } }
  State { is_on: state.is_on, counted: state.counted + 1 }
}

type Clause = on | off | starts

// Reads the lines under `signal NAME`, which may come in any order.
pub fn parse(name: Str, block: Block, sensors: [Sensor]) -> Signal {
  var seen = Map<Clause, Int>(), on: Trigger? = none, off: Trigger? = none
  for line in block.children {
    line.expect_no_children()
    var words = line.words()
    clause = eat_clause(edit words)
    if seen.get(clause) is some(earlier) {
      fail line.mistake("`{name}` already has such a line, at line {earlier}")
    }

    seen[clause] = line.line
    match clause {
      :on => on = parse_trigger(words, sensors)
      :off => off = parse_trigger(words, sensors)
      :starts => {
        if not words.eat_keyword("on") { fail words.expected("`on`") }
        words.expect_end()
      }
    }
  }

  Signal {
    name,
    line: block.line,
    on: on else fail block.mistake("`{name}` needs an `on` line indented under it"),
    off,
    starts_on: seen.has(:starts),
  }
}

fn eat_clause(edit words: Words) -> Clause {
  for clause in Clause.all {
    if words.eat_keyword(clause.name) { return clause }
  }

  fail words.expected("`on`, `off` or `starts on`")
}

fn parse_trigger(take words: Words, sensors: [Sensor]) -> Trigger {
  condition = conditions.eat(edit words, sensors)
  if words.eat_keyword("for") {
    return Trigger { condition, ticks: actions.parse_ticks(words) }
  }

  if not words.rest().is_empty() {
    fail words.expected("the end of the line, or `for` and a number of ticks")
  }

  Trigger { condition, ticks: 1 }
}

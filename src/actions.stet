// Actions: the mechanisms that each needs, what it commands, and when it ends by itself.
import ./clauses { Ticks }
import ./conditions { Condition, Sensor }
import ./source { Block, Words }

// What an action commands one of its mechanisms on each tick that it runs, and in its stop step.
// A mechanism is its position among the routine's mechanisms.
pub data Motor { mechanism: Size, run: F64 = 0.0, stop: F64 = 0.0 }

pub data Action {
  name: Text,
  motors: List<Motor> = [],
  zeroes: List<Size> = [],  // positions among the routine's sensors, as they're listed
  fail_if: Condition? = none,
  until: Condition? = none,
  takes: Ticks? = none,
  timeout: Ticks? = none,
}

pub spec fn are_distinct(motors: [Motor]) -> Bool {
  every i in 0..motors.size {
    every j in 0..i { motors[j].mechanism != motors[i].mechanism }
  }
}

pub table Ending | is_success: Bool {
  gave_up        | false
  reached_goal   | true
  took_its_ticks | true
  timed_out      | false
}

// Returns what the action's own conditions read on a tick with these readings. Until it's running,
// the sensors that it zeroes read 0, so that an earlier distance can't end it before it starts.
pub fn Action.own_readings(self, ticks_run: Int, readings: [F64]) -> List<F64> {
  claim result.size == readings.size and every sensor, reading in readings {
    identical(result[sensor], if ticks_run == 0 and @zeroes.has(sensor) { 0.0 } else { reading })
  }

  var own = copy readings
  if ticks_run == 0 {
    for sensor in @zeroes { own[sensor] = 0.0 }
  }

  own
}

// Returns how the action ends on a tick with these readings, or none if it has more to do.
pub fn Action.ending(self, ticks_run: Int, readings: [F64]) -> Ending? {
  // No earlier distance can end it before it starts, since it goes only by its own readings.
  claim if @own_readings(ticks_run, readings) returns own { result == @ending_by(ticks_run, own) }

  // Most actions zero nothing, and so need no copy of the readings.
  if @zeroes.is_empty() { return @ending_by(ticks_run, readings) }
  @ending_by(ticks_run, @own_readings(ticks_run, readings))
}

fn Action.ending_by(self, ticks_run: Int, readings: [F64]) -> Ending? {
  if @fail_if is some(danger) and danger.holds(readings) { return :gave_up }
  if @until is some(goal) and goal.holds(readings) { return :reached_goal }
  if @takes is some(ticks) and ticks_run >= ticks { return :took_its_ticks }
  if @timeout is some(ticks) and ticks_run >= ticks { return :timed_out }
  none
}

table Clause | keyword: Str {
  needs      | "needs"
  run        | "run"
  stop       | "stop"
  zero       | "zero"
  until      | "until"
  takes      | "takes"
  fail_if    | "fail"
  timeout    | "timeout"
}

// Reads the lines under `action NAME`, which may come in any order.
pub fn parse(name: Str, lines: [Block], mechanisms: [Text], sensors: [Sensor]) -> Action {
  claim if succeeds { are_distinct(result.motors) }

  // Every clause is found before any is read, since `run` and `stop` depend on `needs`.
  found = clauses.find_all(name, lines, eat_clause, see: (_, _) => {})
  var action = Action { name }
  if found.get(:needs) is some(words) { action.motors = parse_needs(words, mechanisms) }
  for clause, words in found {
    match clause {
      :needs => {}
      :run =>
        parse_commands(words, mechanisms, edit action, (edit motor, value) => motor.run = value)
      :stop =>
        parse_commands(words, mechanisms, edit action, (edit motor, value) => motor.stop = value)
      :zero => action.zeroes = parse_zeroes(words, sensors)
      :until => action.until = conditions.parse(words, sensors)
      :fail_if => action.fail_if = conditions.parse(words, sensors)
      :takes => action.takes = clauses.parse_ticks(words)
      :timeout => action.timeout = clauses.parse_ticks(words)
    }
  }

  action
}

fn eat_clause(edit words: Words) -> Clause {
  choices = "`needs`, `run`, `stop`, `zero`, `until`, `takes`, `fail if` or `timeout`"
  clause = clauses.eat_one_of(edit words, Clause.all, known => known.keyword, choices)
  if clause == :fail_if and not words.eat_keyword("if") { fail words.expected("`if`") }
  clause
}

fn parse_needs(take words: Words, mechanisms: [Text]) -> List<Motor> {
  var motors = List<Motor>()
  for name in words.names("a mechanism") {
    mechanism = words.look_up(name, "mechanism", mechanisms)
    if motors.any(motor => motor.mechanism == mechanism) { fail named_twice(words, name) }
    motors.push(Motor { mechanism })
  }

  words.expect_end()
  motors
}

fn parse_zeroes(take words: Words, sensors: [Sensor]) -> List<Size> {
  names = sensors.map(sensor => sensor.name)
  var zeroes = List<Size>()
  for name in words.names("a sensor") {
    sensor = words.look_up(name, "sensor", names)
    if sensors[sensor].is_switch {
      fail words.mistake("`{name}` doesn't read a number, so it can't be zeroed")
    }

    if zeroes.has(sensor) { fail named_twice(words, name) }
    zeroes.push(sensor)
  }

  words.expect_end()
  zeroes
}

// Reads a list such as `left = 0.5, right = -0.5`.
fn parse_commands(
  take words: Words,
  mechanisms: [Text],
  edit action: Action,
  set: fn(edit Motor, F64),
) {
  var named = Set<Size>()
  loop {
    name = words.name("a mechanism")
    mechanism = words.look_up(name, "mechanism", mechanisms)
    at = action.motors.find_where(motor => motor.mechanism == mechanism) else fail words.mistake(
      "`{action.name}` commands `{name}`, so its `needs` line has to name it"
    )

    if named.has(mechanism) { fail named_twice(words, name) }
    named.add(mechanism)
    if not words.eat_symbol("=") { fail words.expected("`=`") }
    set(edit action.motors[at], words.number("a number"))
    if not words.eat_symbol(",") { break }
  }

  words.expect_end()
}

fn named_twice(words: Words, name: Str) -> source.Mistake {
  words.mistake("`{name}` is named twice")
}

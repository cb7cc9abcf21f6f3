const declared: List<Sensor> = [
  Sensor { name: "x", is_switch: true },
  Sensor { name: "y", is_switch: true },
  Sensor { name: "for", is_switch: false },
]

// The `signal` line is line 1.
fn signal_of(lines: Str) -> Signal {
  blocks = source.outline("signal s\n{lines.lines().map(line => " {line}\n").join("")}")
  parse("s", blocks[0], declared)
}

fn mistake_in(lines: Str) -> Text {
  _ = signal_of(lines) catch e { return "{e.line}: {e.message}" }
  "no mistake"
}

// `script` has a word for each tick, with the switches that are on. Returns 1 or 0 for each.
fn values(lines: Str, script: Str) -> Text {
  signal = signal_of(lines)
  var state = State { is_on: signal.starts_on }, found = ""
  for word in script.words() {
    readings = declared.map(sensor => if word.contains(sensor.name) { 1.0 } else { 0.0 })
    state = signal.after(state, readings)
    found.add(if state.is_on { "1" } else { "0" })
  }

  found
}

test "a signal changes on the tick that completes a count in a row" {
  expect values("on x for 2\noff y for 3", "x - x x - y y - y y y x -") == "0001111111000"
  expect values("on x\noff y", "- x - y - x") == "011001"
}

test "a tick on which both conditions are true counts only toward on" {
  expect values("on x for 2\noff y for 2", "xy xy xy y xy y y") == "0111110"
  expect values("starts on\non x for 9\noff y", "xy xy y") == "110"
}

test "with no off line, a signal turns off as soon as its on condition is false" {
  expect values("on x for 2", "x x x - x x") == "011001"
  expect values("on x for 3\nstarts on", "x - x x x") == "10001"
}

test "a signal that starts on has counted nothing" {
  expect values("off y for 2\nstarts on\non x", "y y") == "10"
  expect values("on x\nstarts on", "-") == "0"
}

test "a count is written as an action's is, and isn't part of the condition" {
  (count, ticks) = each(("", 1), (" for 1 tick", 1), ("  for 3", 3), (" for 30 ticks", 30))
  condition = each("x", "not (x or y)", "for < 3", "3 < for")
  on = signal_of("on {condition}{count}").on
  expect on.condition.text == condition and on.ticks == ticks
  expect values("on x for {Int.max_value()}", "x x") == "00"
}

test "mistakes in a signal" {
  expect mistake_in(each("", "off x\nstarts on")) == "1: `s` needs an `on` line indented under it"
  twice = each("on x", "off x", "starts on")
  expect mistake_in("{twice}\n{twice}") == "3: `s` already has such a line, at line 2"
  expect mistake_in("on x\nuntil y")
    == "3: expected `on`, `off` or `starts on`, but found `until y`"
  expect mistake_in("on x\nstarts off") == "3: expected `on`, but found `off`"
  expect mistake_in("starts on\nstarts off") == "3: `s` already has such a line, at line 2"
  expect mistake_in("on x\nstarts on x") == "3: expected the end of the line, but found `x`"
  expect mistake_in("on x\n off y") == "3: nothing can be indented under `on x`"
  expect mistake_in("on") == "2: expected a sensor or a number, but found the end of the line"
  expect mistake_in("on x 2 ticks")
    == "2: expected the end of the line, or `for` and a number of ticks, but found `2 ticks`"
}

test "a bad count is a mistake" {
  count = each("0", "-1", "1.5", "2 seconds", "2 and y", "2 for 2", "99999999999999999999")
  expect mistake_in("on x\noff y for {count}")
    == "3: expected a whole number of ticks, from 1 up, but found `{count}`"
  expect mistake_in("on x for")
    == "2: expected a whole number of ticks, from 1 up, but found the end of the line"
}

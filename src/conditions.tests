import ./source { Block, Mistake }

const known: List<Sensor> = [
  Sensor { name: "left", is_switch: false },
  Sensor { name: "right", is_switch: false },
  Sensor { name: "a", is_switch: true },
  Sensor { name: "note", is_switch: true },
  Sensor { name: "order", is_switch: true },
]

fn condition(text: Str) -> Condition {
  block = Block { line: 7, text }
  parse(block.words(), known)
}

fn mistake_in(text: Str) -> Text {
  _ = condition(text) catch e { return e.message }
  "no mistake"
}

test "each comparison, below, at and above its limit" {
  (symbol, expected) =
    each(("<", "TFF"), ("<=", "TTF"), (">", "FFT"), (">=", "FTT"), ("==", "FTF"), ("!=", "TFT"))
  comparison = condition(each("left {symbol} -0.1", "left{symbol}right", "(left {symbol} -1e-1)"))
  answers = [-0.2, -0.1, 0.0].map(left => if comparison.holds([left, -0.1]) { "T" } else { "F" })
  expect answers.join("") == expected
}

test "not binds tightest, then and, then or" (a: Bool, note: Bool, order: Bool) {
  readings = [false, false, a, note, order].map(is_on => if is_on { 1.0 } else { 0.0 })
  expect condition("a or note and order").holds(readings) == (a or (note and order))
  expect condition("not a and note or order").holds(readings) == (((not a) and note) or order)
  expect condition("not (a or note) and order").holds(readings) == ((not (a or note)) and order)
}

test "an explanation gives each reading once" {
  readings = [18.5, 3.0, 1.0, 0.0, 0.0]
  expect condition("a").explain(known, readings) == "`a` is true"
  expect condition("1 < left and left < 9 and a").explain(known, readings)
    == "`1 < left and left < 9 and a` is false (left = 18.5, a = true)"
}

test "mistakes say what to write" {
  expect mistake_in("") == "expected a sensor or a number, but found the end of the line"
  expect mistake_in("left") == "expected one of < <= > >= == !=, but found the end of the line"
  expect mistake_in("left = 3") == "expected one of < <= > >= == !=, but found `= 3`"
  expect mistake_in(each("a == 1", "1 == a")) == "a switch can't be compared: write `a` or `not a`"
  expect mistake_in("(a") == "expected `)`, but found the end of the line"
  expect mistake_in("1 < left < 3") == "expected the end of the line, but found `< 3`"
  expect mistake_in("lft < 3")
    == "there's no sensor named `lft` (the routine declares left, right, a, note, order)"
}

test "nesting has a limit" {
  expect condition("(".repeat(500) + "a" + ")".repeat(500)).holds([0.0, 0.0, 1.0])
  expect condition(each("(", "not ").repeat(501) + "a") fails Mistake { line: 7, .. }
  expect mistake_in("(".repeat(100_000)) == "this is nested more than 500 levels deep"
}

test "a count after a condition says to use a signal" {
  text =
    each("a for 2 ticks", "left < 3 for 2", "a for", "a for 2 and note", "not (a for 2) or note")
  expect mistake_in(text) == "`for` can only end a signal's `on` or `off` line: use a `signal` here"
  expect mistake_in("a forever") == "expected the end of the line, but found `forever`"
}

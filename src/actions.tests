const declared_mechanisms: List<Text> = ["drive", "arm", "claw"]

const declared_sensors: List<Sensor> = [
  Sensor { name: "there", is_switch: true },
  Sensor { name: "stuck", is_switch: true },
  Sensor { name: "left", is_switch: false },
  Sensor { name: "zero", is_switch: false },
]

fn action_of(text: Str) -> Action {
  parse("go", source.outline(text), declared_mechanisms, declared_sensors)
}

fn mistake_in(text: Str) -> Text {
  _ = action_of(text) catch e { return "{e.line}: {e.message}" }
  "no mistake"
}

test "a needed mechanism gets 0 unless a line says otherwise" {
  expect action_of("stop arm = 0.1\nneeds claw, arm, drive\nrun arm = 1, claw=-0.5").motors == [
    Motor { mechanism: 2, run: -0.5, stop: 0.0 },
    Motor { mechanism: 1, run: 1.0, stop: 0.1 },
    Motor { mechanism: 0, run: 0.0, stop: 0.0 },
  ]
}

test "an action ends by its ticks, or never" {
  timed = action_of(each("takes 3", "takes 3 ticks"))
  expect timed.ending(2, []) is none and timed.ending(3, []) == :took_its_ticks
  limited = action_of("timeout 1 tick")
  expect limited.ending(0, []) is none and limited.ending(1, []) == :timed_out
  expect action_of("").ending(Int.max_value(), []) is none
}

test "when endings tie, fail if comes first and timeout last" {
  action = action_of("timeout 2\ntakes 2\nuntil there\nfail if stuck")
  expect action.ending(2, [1.0, 1.0]) == :gave_up
  expect action.ending(2, [1.0, 0.0]) == :reached_goal
  expect action.ending(2, [0.0, 0.0]) == :took_its_ticks
  expect action.ending(1, [0.0, 0.0]) is none
}

test "until it's running, an action reads the sensors that it zeroes as 0, and no others" {
  action = action_of("zero left\nuntil left >= 100\nfail if left < 0 or zero > 5")
  expect action.ending(0, [0.0, 0.0, each(500.0, -500.0), 0.0]) is none
  expect action.ending(1, [0.0, 0.0, 500.0, 0.0]) == :reached_goal
  expect action.ending(1, [0.0, 0.0, -500.0, 0.0]) == :gave_up
  expect action.ending(0, [0.0, 0.0, 500.0, 6.0]) == :gave_up
  expect action_of("zero left\nuntil left <= 0").ending(0, [0.0, 0.0, 500.0, 0.0]) == :reached_goal
}

test "an action can only command what it needs" {
  expect mistake_in("needs arm\n{each("run", "stop")} drive = 1")
    == "2: `go` commands `drive`, so its `needs` line has to name it"
}

test "mistakes in an action" {
  expect mistake_in("needs leg")
    == "1: there's no mechanism named `leg` (the routine declares drive, arm, claw)"
  expect mistake_in("needs arm, arm") == "1: `arm` is named twice"
  expect mistake_in("needs arm claw") == "1: expected the end of the line, but found `claw`"
  expect mistake_in("needs arm\nrun arm = 1, arm = 2") == "2: `arm` is named twice"
  expect mistake_in("needs arm, claw\n{each("run", "stop")} arm = 1 claw = 1")
    == "2: expected the end of the line, but found `claw = 1`"
  expect mistake_in("needs arm\nrun arm 1") == "2: expected `=`, but found `1`"
  expect mistake_in("needs arm\nrun arm = nan") == "2: expected a number, but found `nan`"
  expect mistake_in("takes 1\ntakes 2") == "2: `go` already has such a line, at line 1"
  expect mistake_in("takes 1\n  until there") == "2: nothing can be indented under `takes 1`"
  expect mistake_in("fail stuck") == "1: expected `if`, but found `stuck`"
  expect mistake_in("fail if there\nfail stuck") == "2: expected `if`, but found `stuck`"
  expect mistake_in("wait 3").starts_with("1: expected `needs`, `run`")
  count = each("0", "-1", "1.5", "2 seconds", "99999999999999999999")
  expect mistake_in("takes {count}")
    == "1: expected a whole number of ticks, from 1 up, but found `{count}`"
}

test "the sensors to zero are kept in the order that they're listed" {
  expect action_of("zero zero,left").zeroes == [3, 2]
  expect action_of("until zero > 1").zeroes.is_empty()
}

test "mistakes in a zero line" {
  expect mistake_in("zero") == "1: expected a sensor, but found the end of the line"
  expect mistake_in("zero left,") == "1: expected a sensor, but found the end of the line"
  expect mistake_in("zero left zero") == "1: expected the end of the line, but found `zero`"
  expect mistake_in("zero left = 3") == "1: expected the end of the line, but found `= 3`"
  expect mistake_in("zero left, zero, left") == "1: `left` is named twice"
  expect mistake_in("zero stuck") == "1: `stuck` doesn't read a number, so it can't be zeroed"
  expect mistake_in("zero drive")
    == "1: there's no sensor named `drive` (the routine declares there, stuck, left, zero)"
  expect mistake_in("zero left\nzero zero") == "2: `go` already has such a line, at line 1"
}

import random

fn mistake_in(text: Str) -> Text {
  _ = parse(text) catch e { return "{e.line}: {e.message}" }
  "no mistake"
}

test "every kind of line, with the declarations last" {
  routine = parse("""
    tree
      repeat
        fallback: what matters most
          sequence remember:
            if bumper
            do go
          parallel any
            parallel
              do rest
            sequence
              do go
    action go
      needs arm
    action rest
    mechanism drive, arm
    sensor distance
    switch bumper
    """)
  expect routine.nodes.map(node => node.name).join("; ")
    == "repeat@2; what matters most; sequence@4; bumper; go@6; parallel@7; parallel@8; rest; "
      + "sequence@10; go@11"
  kinds: List<Kind> = [
    :repeat,
    :fallback,
    :remembering_sequence,
    :parallel_any,
    :parallel_all,
    :sequence,
  ]
  expect [0, 1, 2, 5, 6, 8].map(id => routine.nodes[id].kind) == kinds
  expect routine.nodes[1].children == [2, 5] and routine.nodes[5].parent == 1
  expect routine.action_at(9).motors[0].mechanism == 1 and routine.action_at(7).name == "rest"
  expect routine.sensors.map(sensor => sensor.is_switch) == [false, true]
}

test "a label can't garble the terminal" {
  expect parse("action a\ntree\n repeat: a\tb\u{1b}[2J\n  do a").nodes[0].name == "a b\u{fffd}[2J"
}

test "mistakes in the declarations" {
  expect mistake_in("") == "1: the routine has no `tree`"
  expect mistake_in("tree\ntree") == "2: there's already a tree, at line 1"
  expect mistake_in(each("mechanism a\nmechanism a", "sensor a\nswitch a", "action a\naction a"))
    == "2: `a` is declared twice"
  reserved = each("tick", "and", "or", "not")
  expect mistake_in("sensor {reserved}") == "1: a sensor can't be named `{reserved}`"
  expect mistake_in("sensor a b") == "1: expected the end of the line, but found `b`"
  expect mistake_in("sensor a\n b") == "2: nothing can be indented under `sensor a`"
  expect mistake_in("motor a").starts_with("1: expected `mechanism`, `sensor`")
}

test "mistakes in the tree" {
  expect mistake_in("tree") == "1: `tree` needs a line indented under it"
  expect mistake_in("tree\n fallback") == "2: `fallback` needs a line indented under it"
  expect mistake_in("tree\n do a") == "2: there's no action named `a` (the routine declares none)"
  expect mistake_in("tree\n if 1 < 2\n  do a") == "3: nothing can be indented under `if 1 < 2`"
  expect mistake_in("tree\n do a\n do b").starts_with("3: `tree` takes one branch")
  expect mistake_in("tree\n repeat\n  do a\n  do b").starts_with("4: `repeat` takes one branch")
  expect mistake_in("tree\n selector").starts_with("2: expected `sequence`, `fallback`")
  expect mistake_in("tree\n sequence remembr")
    == "2: expected the end of the line, or `:` and a label, but found `remembr`"
}

test "a word that's left over on a line isn't ignored" {
  (text, line) = each(("tree b", 1), ("action a b", 1), ("action a\ntree\n do a b", 3))
  expect mistake_in(text) == "{line}: expected the end of the line, but found `b`"
}

// Returns a routine whose third line is this branch.
fn with_branch(line: Str) -> Text { "action a\ntree\n {line}\n  do a" }

test "a label is refused just when moving its colon past one word makes another kind of branch" {
  branch = each("sequence", "sequence remember", "fallback", "parallel", "parallel any", "repeat")
  word = each("remember", "any", "Any", "remembered", "any order", "remember this", "top")
  (colon, rest) = (each(":", ": ", " :\t"), each("", ":", ": auto", ":any", "  # note"))
  label = "{word}{rest.cut('#').0.trim()}"
  written = with_branch("{branch}{colon}{word}{rest}")
  if mistake_in(with_branch("{branch} {label}")) == "no mistake" {
    expect mistake_in(written) == "3: `{word}` goes before the colon: write `{branch} {label}`"
  } else {
    top = parse(written).nodes[0]
    expect top.name == label and top.kind == parse(with_branch(branch)).nodes[0].kind
  }
}

test "whatever the labels, no two branches or actions share a name" (seed: u64) {
  var rng = random.new(seed), text = "action go\ntree\n sequence\n  do go\n"
  for _ in 0..3 {
    var label: Text = ["", "go", "sequence"][rng.below(3)]
    for _ in 0..rng.below(3) {
      label.add(["@{3 + rng.below(8)}", "@", "4", "x"][rng.below(4)])
    }

    text.add("  sequence: {label}\n   do go\n")
  }

  routine = parse(text) catch e {
    expect e.message.starts_with("a label can't end in `@")
    return
  }

  expect Set.of(routine.nodes.map(node => node.name)).size == routine.nodes.size
}

test "a label with an @ is refused just when digits alone follow it" {
  branch = each("sequence", "sequence remember", "fallback", "parallel", "parallel any", "repeat")
  (start, end) = (each("", "go", "a@b ", "a@1"), each("@8", "@007", "@99999999999999999999"))
  expect mistake_in(with_branch("{branch}: {start}{end}{each("", " # note")}"))
    == "3: a label can't end in `{end}`, since the chart names lines that way"
  for label in ["@", "go@", "go8", "go@8a", "go@ 8", "go@-8", "go@+8", "go@8.5", "@8 go", "go@8@"] {
    expect parse(with_branch("{branch}: {label}")).nodes[0].name == label
  }
}

test "a signal can't have a name that a sensor can't, or that's taken" {
  reserved = each("tick", "and", "or", "not")
  expect mistake_in("signal {reserved}\n on 1 < 2") == "1: a signal can't be named `{reserved}`"
  expect mistake_in("signal 2fast") == "1: expected the signal's name, but found `2fast`"
  expect mistake_in("signal a, b") == "1: expected the end of the line, but found `, b`"
  other = each("sensor b, a\n", "switch a\n", "signal a\n on 1 < 2")
  expect mistake_in("{other}\nsignal a\n on 1 < 2") == "3: `a` is declared twice"
  expect mistake_in("signal a\n on 1 < 2\n{other}") == "3: `a` is declared twice"
}

test "a signal is a switch that needs no column" {
  routine = parse("signal a\n on b > 1\nsensor b\nmechanism a\naction a\ntree\n if a")
  expect routine.recorded_sensors().map(sensor => sensor.name) == ["b"]
  expect mistake_in("signal a\n on 1 < 2\ntree\n if a == 1")
    == "4: a switch can't be compared: write `a` or `not a`"
}

test "a signal that depends on itself is a mistake, and one that only uses it isn't blamed" {
  expect mistake_in("signal a\n {each("on not a", "on 1 < 2\n off a")}")
    == "1: `a` depends on itself"
  expect mistake_in(
    "signal a\n on d\nsignal b\n on c\nsignal c\n on e\nsignal d\n on d\nsignal e\n on b"
  ) == "3: `b` depends on itself, through `c`, `e`"
}

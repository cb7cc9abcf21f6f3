const declared: List<Sensor> = [
  Sensor { name: "distance", is_switch: false },
  Sensor { name: "bumper", is_switch: true },
]

fn mistake_in(text: Str) -> Text {
  _ = parse(text, declared) catch e { return "{e.line}: {e.message}" }
  "no mistake"
}

test "empty cells and missing ticks keep the last reading" {
  script = parse("tick,distance,bumper\n3,80,false\n5,,1\n9,-0.5,\n", declared)
  expect script.first_tick() == 3 and script.last_tick() == 9
  expect script.readings_at(each(3, 4)) == [80.0, 0.0]
  expect script.readings_at(each(5, 8)) == [80.0, 1.0]
  expect script.readings_at(9) == [-0.5, 1.0]
}

test "a spreadsheet's file, with other columns and another order" {
  script =
    parse("\u{feff}bumper, note, tick, distance\r\nTRUE,\"a, b\", 0, 1e2\r\n,,,\r\n\r\n", declared)
  expect script.last_tick() == 0 and script.readings_at(0) == [100.0, 1.0]
}

test "other columns are ignored even if they share a name" {
  script = parse("tick,note,distance,note,bumper\n1,far,80,clear,0\n", declared)
  expect script.readings_at(1) == [80.0, 0.0]
}

test "mistakes in the header" {
  expect mistake_in(each("", "distance,bumper\n1,1")) == "1: the header has no column named `tick`"
  expect mistake_in("tick,distance\n1,1") == "1: the header has no column named `bumper`"
  expect mistake_in("tick,distance,bumper\n") == "1: there are no readings under the header"
  expect mistake_in("tick,distance,bumper, bumper\n1,1,1,1").starts_with("1: ")
}

fn mistake_in_rows(rows: Str) -> Text { mistake_in("tick,distance,bumper\n{rows}") }

test "mistakes in a row" {
  expect mistake_in_rows("1,,0") == "2: `distance` needs a first reading"
  expect mistake_in_rows("1,NaN,0") == "2: `distance` reads a number, but found `NaN`"
  expect mistake_in_rows("1,5,2") == "2: `bumper` reads true, false, 1 or 0, but found `2`"
  expect mistake_in_rows("2,5,0\n\n2,5,0") == "4: ticks have to rise, but 2 comes after 2"
  expect mistake_in_rows("2,5,0\n1,5,0") == "3: ticks have to rise, but 1 comes after 2"
  tick = each("-1", "0.5", "", "99999999999999999999")
  expect mistake_in_rows("{tick},5,0")
    == "2: a tick is a whole number from 0 up, but found `{tick}`"
  expect mistake_in_rows("1,5,0\n2,5").starts_with("3: ")
}

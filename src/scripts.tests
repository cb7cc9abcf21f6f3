import random
import ./rehearsals
import ./routines

const declared: List<Sensor> = [
  Sensor { name: "distance", is_switch: false },
  Sensor { name: "bumper", is_switch: true },
]

fn mistake_in(text: Str) -> Text {
  _ = parse(text, declared) catch e { return "{e.line}: {e.message}" }
  "no mistake"
}

test "empty cells and missing ticks keep the last reading" {
  script = parse("tick,distance,bumper\n3,80,false\n5,,1\n9,-0.5,\n", declared)
  expect script.first_tick() == 3 and script.last_tick() == 9
  expect script.readings_at(each(3, 4)) == [80.0, 0.0]
  expect script.readings_at(each(5, 8)) == [80.0, 1.0]
  expect script.readings_at(9) == [-0.5, 1.0]
}

test "a spreadsheet's file, with other columns and another order" {
  script =
    parse("\u{feff}bumper, note, tick, distance\r\nTRUE,\"a, b\", 0, 1e2\r\n,,,\r\n\r\n", declared)
  expect script.last_tick() == 0 and script.readings_at(0) == [100.0, 1.0]
}

test "other columns are ignored even if they share a name" {
  script = parse("tick,note,distance,note,bumper\n1,far,80,clear,0\n", declared)
  expect script.readings_at(1) == [80.0, 0.0]
}

const other_titles: List<Text> = ["", "note", " note", "Tick", "distance2"]
const other_cells: List<Text> = ["", "7", "true", "90°", "\"a, b\"", "\"two\nlines\""]

test "each tick gets the latest readings, whatever other columns there are" (seed: u64) {
  var rng = random.new(seed), titles: List<Text> = ["tick", "distance", "bumper"]
  for _ in 0..rng.below(5) { titles.push(other_titles[rng.below(other_titles.size)]) }
  rng.shuffle(edit titles)

  var text = titles.join(","), expected = List<(Int, F64, F64)>(), distance = 0, bumper = 0
  first = rng.below(5)
  last = first + rng.below(20)
  for tick in first..=last {
    if tick == first or tick == last or rng.below(2) == 0 {
      var cells = List<Text>()
      for title in titles {
        is_given = tick == first or rng.below(2) == 0
        if title == "distance" and is_given { distance = rng.below(200) - 100 }
        if title == "bumper" and is_given { bumper = rng.below(2) }
        cells.push(match title {
          "tick" => "{tick}"
          "distance" => if is_given { "{distance}" } else { "" }
          "bumper" => if is_given { "{bumper}" } else { "" }
          else => other_cells[rng.below(other_cells.size)]
        })
      }

      text.add("\n{cells.join(",")}")
    }

    expected.push((tick, F64(distance), F64(bumper)))
  }

  routine = routines.parse("sensor distance\nswitch bumper\naction idle\ntree\n do idle")
  var seen = List<(Int, F64, F64)>()
  _ = rehearsals.run(routine, parse(text, routine.sensors), tick => {
    seen.push((tick.number, tick.readings[0], tick.readings[1]))
  })

  expect seen == expected
}

test "mistakes in the header" {
  expect mistake_in(each("", "distance,bumper\n1,1")) == "1: the header has no column named `tick`"
  expect mistake_in("tick,distance\n1,1") == "1: the header has no column named `bumper`"
  expect mistake_in("tick,distance,bumper\n") == "1: there are no readings under the header"
  twice = each("tick", "distance", "bumper")
  expect mistake_in("tick,distance,bumper, {twice}\n1,1,1,1")
    == "1: the header has more than one column named `{twice}`"
}

test "a header with no readings is reported at its own line" {
  expect mistake_in("\n\ntick,distance,bumper\n") == "3: there are no readings under the header"
}

fn mistake_in_rows(rows: Str) -> Text { mistake_in("tick,distance,bumper\n{rows}") }

test "mistakes in a row" {
  expect mistake_in_rows("1,,0") == "2: `distance` needs a first reading"
  expect mistake_in_rows("1,NaN,0") == "2: `distance` reads a number, but found `NaN`"
  expect mistake_in_rows("1,5,2") == "2: `bumper` reads true, false, 1 or 0, but found `2`"
  expect mistake_in_rows("2,5,0\n\n2,5,0") == "4: ticks have to rise, but 2 comes after 2"
  expect mistake_in_rows("2,5,0\n1,5,0") == "3: ticks have to rise, but 1 comes after 2"
  tick = each("-1", "0.5", "", "99999999999999999999")
  expect mistake_in_rows("{tick},5,0")
    == "2: a tick is a whole number from 0 up, but found `{tick}`"
}

test "a row needs a cell for each column, unless it's blank" {
  expect mistake_in_rows("1,5,0\n{each("2,5", "2,5,0,", "2,5,5,0")}")
    == "3: a row has a different number of cells than the header"
  expect parse("tick,distance,bumper\n1,5,0\n{each("  ", ",")}\n2,,", declared).last_tick() == 2
}

test "blank lines above the header move every mistake down with it" {
  header = each("tick,distance,bumper", "tick,distance", "tick,tick", "tick,\"distance")
  rows = each("", ",,", "1,,0", "1,x,0", "1,5,2", "x,5,0", "1,5", "1,5\",0", "1,5,0\n1,5,0")
  (line, some(message)) = mistake_in("{header}\n{rows}").cut(':') else panic("there's a mistake")
  expect mistake_in("\n\r\n{header}\n{rows}")
    == "{(line.to_int() else panic("a line")) + 2}:{message}"
}

// Returns the rows that are read, or else the mistake.
fn outcome_of(lines: [Text]) -> Text {
  script = parse(lines.join("\n"), declared) catch e { return "{e.line}: {e.message}" }
  "{script.rows}"
}

test "anywhere in a file, a row of only commas and spaces is the same as a blank line" (seed: u64) {
  var rng = random.new(seed), with_rows = List<Text>(), with_blanks = List<Text>()
  header = each("tick,distance,bumper", ",bumper,tick,distance", "tick,distance", "")
  rows = each("1,5,0\n3,,1", "x,1,2,5\n,0,3,", "1,5,2", "")
  for line in "{header}\n{rows}\n".split('\n') {
    for _ in 0..rng.below(3) {
      with_rows.push(List.filled_by(1 + rng.below(6), _ => [",", " "][rng.below(2)]).join(""))
      with_blanks.push("")
    }

    with_rows.push(line)
    with_blanks.push(line)
  }

  expect outcome_of(with_rows) == outcome_of(with_blanks)
}

type Gap = Int where 1 <= it <= 2_000_000_000_000

test "readings are refused at the first row that's over a million ticks after the last" (
  first: u32,
  gaps: List<Gap>,
) {
  var tick = each(Int(first), 1_700_000_000_000), rows = "{tick},5,0", refused_at: Int? = none
  for at, gap in gaps + [each(1_000_000, 1_000_001)] {
    tick += gap
    rows.add("\n,,\n{tick},,")
    if gap > 1_000_000 and refused_at is none { refused_at = 4 + 2 * at }
  }

  if refused_at is some(line) {
    expect mistake_in_rows(rows).starts_with("{line}: a tick can be at most 1,000,000 above")
  } else {
    expect mistake_in_rows(rows) == "no mistake"
  }
}

test "the largest gap there could be doesn't overflow" {
  expect mistake_in_rows("0,5,0\n{Int.max_value()},,").starts_with("3: a tick can be at most")
}

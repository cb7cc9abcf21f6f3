// Reading the two files: what's skipped, what's refused, and what damage does.
import server/scenarios
import ../charts { Chart }
import ../fixtures { routine_text }
import ../rehearsals
import ../routines
import ../scripts
import ./command { printed, refused, rehearse }
import ./resuming { shoot_and_leave }

with scenarios

test "a mistake in either file is reported with its line, and nothing is rehearsed" {
  (routine, readings) = (routine_text("do cruise"), "tick,x,y,z\n1,0,0,0\n2,maybe,0,0")
  expect rehearse(routine, readings)
    == refused("a.csv:3: `x` reads true, false, 1 or 0, but found `maybe`")

  swapped = rehearse(routine, readings, operands: "a.csv a.tree")
  expect swapped.exit_code == 1 and swapped.stdout == ""
  expect swapped.stderr.starts_with("rehearse: a.csv:1: expected `mechanism`")
}

test "in an action, a repeated line is reported before a mistake within an earlier line" {
  routine = """
    sensor range
    action cruise
      until rnage < 30
      takes 5
      takes 6
    tree
      do cruise
    """
  expect rehearse(routine, "tick,range\n1,80\n")
    == refused("a.tree:5: `cruise` already has such a line, at line 4")
}

test "in a signal, a mistake within a line is reported before a later line that's repeated" {
  routine = """
    sensor range
    signal blocked
      on rnage < 30
      off range > 35
      off range > 40
    tree
      if blocked
    """
  expect rehearse(routine, "tick,range\n1,80\n")
    == refused("a.tree:3: there's no sensor named `rnage` (the routine declares range, blocked)")
}

test "a misplaced colon is a mistake, and the message has the right form" {
  (right, wrong, message) = each(
    (
      "sequence remember: auto",
      "sequence: remember",
      "17: `remember` goes before the colon: write `sequence remember`",
    ),
    (
      "parallel: both",
      "parallel: any: both",
      "18: `any` goes before the colon: write `parallel any: both`",
    ),
  )
  expect rehearse(shoot_and_leave.replace(right, wrong), "tick,bumper\n1,0\n3,1\n5,0\n12,\n")
    == refused("a.tree:{message}")
}

test "a label that ends as a line's name does is a mistake" {
  routine = """
    mechanism drive
    action go
      needs drive
      takes 1
    tree
      sequence: go@8
        do go
        do go
    """
  expect rehearse(routine, "tick\n1\n6\n")
    == refused("a.tree:6: a label can't end in `@8`, since the chart names lines that way")
}

test "empty rows above the header are skipped" {
  routine = """
    mechanism arm
    sensor angle
    action hold
      needs arm
      run arm = 0.4
      until angle >= 80
    tree
      repeat
        do hold
    """
  readings = ",\n \n\n , ,\ntick,angle\n1,70\n,\n3,85\n"
  expect rehearse(routine, readings) == printed("""
    tick  arm            running
       1  0.4 hold       repeat@8 > hold
            * hold starts: the routine begins
       2  0.4 hold       repeat@8 > hold
       3  0 hold (stop)  repeat@8
            * hold is done: `angle >= 80` is true (angle = 85)

    The readings end at tick 3, with the routine still running.

    """)
}

test "a tick that's over a million above the one before is a mistake at its row" {
  expect rehearse(shoot_and_leave, "tick,bumper\n1,0\n3,1\n5,0\n1000006,\n", "--changes")
    == refused(
      "a.csv:5: a tick can be at most 1,000,000 above the one before, but 1000006 comes after 5"
    )
}

test "text that isn't UTF-8 is a mistake at its line" {
  expect rehearse(routine_text("do cruise"), concat(["tick,x,y,z,note\n1,0,0,0,90", [0xb0]]))
    == refused("a.csv:2: this line isn't UTF-8 text: save the file as UTF-8")
}

const example_routine: [u8] = embed "../../examples/score.tree"
const example_readings: [u8] = embed "../../examples/score.csv"

// Changes one byte, or cuts the text there.
fn damage(whole: [u8], position: u16, new_byte: u8?) -> Text {
  var bytes = copy whole
  at = Int(position) % bytes.size
  if new_byte is some(byte) { bytes[at] = byte } else { bytes.truncate(at) }
  bytes.utf8_lossy()
}

test "a damaged file is rehearsed, or refused at one of its lines" (
  is_routine: Bool,
  position: u16,
  new_byte: u8?,
) {
  damaged = damage(if is_routine { example_routine } else { example_readings }, position, new_byte)
  {
    routine = routines.parse(if is_routine { damaged } else { example_routine.utf8_lossy() })
    script = scripts.parse(
      if is_routine { example_readings.utf8_lossy() } else { damaged },
      routine.recorded_sensors(),
    )
    var chart = Chart.new(routine, script.last_tick(), only_changes: false)
    _ = rehearsals.run(routine, script, tick => { expect chart.add(tick).ends_with("\n") })
  } catch e {
    expect 1 <= e.line <= max(damaged.lines().size, 1)
  }
}

// Unlike the test above, this gives the damaged bytes to the program just as they are.
test "whatever byte a file has, it's rehearsed or else refused with a line and no chart" (
  is_routine: Bool,
  position: u16,
  new_byte: u8,
) {
  name = if is_routine { "a.tree" } else { "a.csv" }
  var bytes = copy if is_routine { example_routine } else { example_readings }
  at = Int(position) % bytes.size
  bytes[at] = new_byte
  ran = if is_routine {
    rehearse(bytes, example_readings)
  } else {
    rehearse(example_routine, bytes)
  }

  if bytes.utf8() is none {
    line = bytes[..at].count(byte => byte == '\n') + 1
    expect ran.stderr.starts_with("rehearse: {name}:{line}: ")
  }

  if ran.stderr == "" {
    expect ran.exit_code == 0 and ran.stdout.starts_with("tick ")
  } else {
    expect ran.exit_code == 1 and ran.stdout == ""
    expect (ran.stderr.split(':').get(2) else "").to_int() is not none
  }
}

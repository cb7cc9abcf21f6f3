// A small robot for tests, so that each only has to give a tree and the switches that are on, and
// the ways that tests rehearse a routine without running the command.
import ./charts { Chart }
import ./rehearsals { Rehearsal, Tick }
import ./routines { Routine }
import ./scripts
import ./signals { Tracker }
import ./timelines { Timeline }

const robot: Str = """
  mechanism drive, arm
  switch x, y, z
  action cruise
    needs drive
    run drive = 1
  action dodge
    needs drive
    run drive = -1
    stop drive = 0.1
    takes 2
  action lift
    needs arm
    run arm = 0.5
    takes 2
  action reach
    needs arm
    until y
    fail if z
  action climb
    needs drive, arm
    timeout 2
  action pause
    takes 3
  """

// The tree comes first, so its top is on line 2.
pub fn routine_text(tree: Str) -> Text {
  "tree\n{tree.lines().map(line => "  {line}\n").join("")}{robot}"
}

pub fn routine_of(tree: Str) -> Routine { routines.parse(routine_text(tree)) }

// `script` has a word for each tick, such as "xz" if those two switches are on, or "-" for none.
pub fn ticks_of(routine: Routine, script: Str) -> List<Tick> {
  var rehearsal = Rehearsal.new(routine), ticks = List<Tick>()
  var tracker = Tracker.new(routine.signals)
  for word in script.words() {
    recorded =
      routine.recorded_sensors().map(sensor => if word.contains(sensor.name) { 1.0 } else { 0.0 })
    ticks.push(rehearsal.tick(ticks.size + 1, tracker.tick(recorded)))
    if ticks[ticks.size - 1].outcome() != :running { break }
  }

  ticks
}

// What the chart has for each tick, and the timeline's last page.
pub data Printout { entries: List<Text>, page: Text }

pub fn printout_of(text: Str, readings: Str, only_changes: Bool = false) -> Printout {
  routine = routines.parse(text)
  script = scripts.parse(readings, routine.recorded_sensors())
  var chart = Chart.new(routine, script.last_tick(), only_changes), timeline = Timeline.new(routine)
  var entries = List<Text>()
  _ = rehearsals.run(routine, script, tick => {
    entries.push(chart.add(tick))
    _ = timeline.add(tick)
  })

  Printout { entries, page: timeline.take_page() }
}

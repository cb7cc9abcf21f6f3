// rehearse ROUTINE READINGS
//
// Reads both files in full, and only then prints the chart, a tick at a time.
import cli
import io
import system
import ./charts { Chart }
import ./rehearsals
import ./routines { Routine }
import ./scripts { Script }
import ./source { Mistake }
import ./timelines { Timeline }

// Runs a robot's behavior tree against recorded sensor readings, and charts each tick.
data Options {
  routine: cli.File,   // the mechanisms, sensors, signals, actions and tree
  readings: cli.File,  // a CSV file, with a tick column and a column for each sensor
  changes: Bool,       // leave out each tick that's the same as the one before
  timeline: Bool,      // draw the tree beside its ticks, in place of the chart
} where not (changes and timeline), "--changes doesn't apply to --timeline"

Options is cli.Cli { routine as "ROUTINE", readings as "READINGS" }

data Failure { exit_code: u8, message: Text }

fn load<T: Owned>(file: cli.File, parse: fn(Str) -> T fails Mistake) -> T {
  bytes = io.read(file.path()) catch e { fail Failure { exit_code: 2, message: "{e.unquoted()}" } }

  parse(source.decode(bytes)) catch e {
    fail Failure { exit_code: 1, message: "{file.text()}:{e.line}: {e.message}" }
  }
}

fn print_chart(routine: Routine, script: Script, options: Options, print: fn([u8]) fails io.Error) {
  var chart = Chart.new(routine, script.last_tick(), only_changes: options.changes)
  print(chart.header())
  last = rehearsals.run(routine, script, tick => print(chart.add(tick)))
  print("\n{charts.closing(routine, last, script.last_tick())}")
}

fn print_timeline(routine: Routine, script: Script, print: fn([u8]) fails io.Error) {
  var timeline = Timeline.new(routine)
  last = rehearsals.run(routine, script, tick => print(timeline.add(tick)))
  print("{timeline.take_page()}{timelines.legend}")
  print("\n{charts.closing(routine, last, script.last_tick())}")
}

fn run(options: Options) {
  routine = load(options.routine, text => routines.parse(text))
  script = load(options.readings, text => scripts.parse(text, routine.recorded_sensors()))
  io.with_stdout(print => {
    if options.timeline {
      print_timeline(routine, script, print)
    } else {
      print_chart(routine, script, options, print)
    }
  }) catch e {
    fail Failure { exit_code: 3, message: "the chart is incomplete: {e}" }
  }
}

fn main() -> u8 {
  options = cli.read<Options>("rehearse") catch e { return cli.report(e) }
  run(options) catch e {
    return io.report(e.exit_code, "rehearse: {system.unquoted_line(e.message)}")
  }

  0
}

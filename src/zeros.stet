// The zeros that actions give their sensors, and what the sensors read from then on.
import ./arbiter { Step }
import ./routines { Routine }

const decimal_places = 6

// The recorded value that each sensor was last zeroed at. One that never was isn't here.
pub type Zeros { pub readonly by_sensor: Map<Size, F64> = Map() }

pub fn Zeros.new() -> Zeros { Zeros {} }

// Returns what the tree and the actions read on a tick with these recorded values.
pub fn Zeros.readings(self, recorded: [F64]) -> List<F64> {
  var readings = copy recorded
  for sensor, zero in @by_sensor {
    readings[sensor] = (recorded[sensor] - zero).round_to(decimal_places)
  }

  readings
}

// Zeroes the sensors of each action that starts in a tick's steps.
pub fn Zeros.update(edit self, routine: Routine, steps: [Step], recorded: [F64]) {
  for step in steps {
    if step.phase != :start { continue }
    for sensor in routine.action_at(step.job.node).zeroes { @by_sensor[sensor] = recorded[sensor] }
  }
}

// The zeros that actions give their sensors, and what the sensors read from then on.
import ./arbiter { Step }
import ./routines { Routine }

const decimal_places = 6

// The recorded value that each sensor was last zeroed at. One that never was isn't here.
pub type Zeros { pub readonly by_sensor: Map<Size, F64> = Map() }

pub fn Zeros.new() -> Zeros { Zeros {} }

// A sensor reads its recorded value minus its zero, to six places, or as recorded if it has none.
spec fn Zeros.reading_of(self, sensor: Size, recorded: F64) -> F64 {
  if @by_sensor.get(sensor) is some(zero) { (recorded - zero).round_to(6) } else { recorded }
}

pub spec fn Zeros.explains(self, readings: [F64], recorded: [F64]) -> Bool {
  readings.size == recorded.size
    and every sensor, value in recorded { identical(readings[sensor], @reading_of(sensor, value)) }
}

// Whether an action that lists the sensor starts in these steps.
pub spec fn is_zeroed_in(routine: Routine, steps: [Step], sensor: Size) -> Bool {
  any step in steps {
    step.phase == :start and routine.zeroes_at(step.job.node).has(sensor)
  }
}

// Whether the sensors that are zeroed in these steps have their recorded values as their zeros, and
// all others have what they had before.
pub spec fn Zeros.follows(
  self,
  before: Zeros,
  routine: Routine,
  steps: [Step],
  recorded: [F64],
) -> Bool {
  every sensor: Size {
    if is_zeroed_in(routine, steps, sensor) {
      sensor < recorded.size and identical(@by_sensor.get(sensor), some(recorded[sensor]))
    } else {
      identical(@by_sensor.get(sensor), before.by_sensor.get(sensor))
    }
  }
}

// Returns what the tree and the actions read on a tick with these recorded values.
pub fn Zeros.readings(self, recorded: [F64]) -> List<F64> {
  claim @explains(result, recorded)

  var readings = copy recorded
  for sensor, zero in @by_sensor {
    invariant readings.size == recorded.size and every at, value in recorded {
      identical(readings[at], if _rest.has(at) { value } else { @reading_of(at, value) })
    }

    readings[sensor] = (recorded[sensor] - zero).round_to(decimal_places)
  }

  readings
}

// Zeroes the sensors of each action that starts in a tick's steps.
pub fn Zeros.update(edit self, routine: Routine, steps: [Step], recorded: [F64]) {
  claim @follows(old self, routine, steps, recorded)

  for at, step in steps {
    if step.phase != :start { continue }
    sensors = routine.action_at(step.job.node).zeroes
    for count, sensor in sensors {
      invariant every other: Size {
        if is_zeroed_in(routine, steps[..at], other) or sensors[..count].has(other) {
          other < recorded.size and identical(@by_sensor.get(other), some(recorded[other]))
        } else {
          identical(@by_sensor.get(other), (old @by_sensor).get(other))
        }
      }

      @by_sensor[sensor] = recorded[sensor]
    }
  }
}

// The rule for a signal's value, and why working signals out in order follows it.
part of signals

// Whether a tick counts toward turning the signal on, or toward turning it off.
spec fn Signal.counts_toward(self, on: Bool, readings: [F64]) -> Bool {
  if on { return @on.condition.is_true(readings) }
  off = @off else return not @on.condition.is_true(readings)
  off.condition.is_true(readings) and not @on.condition.is_true(readings)
}

spec fn Signal.ticks_to_turn(self, on: Bool) -> Int {
  if on { return @on.ticks }
  off = @off else return 1
  off.ticks
}

// How many ticks in a row, up to the last of these, count toward on or toward off.
spec fn Signal.run_toward(self, on: Bool, past: [List<F64>]) -> Int {
  claim result >= 0

  last = past.last() else return 0
  if @counts_toward(on, last) { @run_toward(on, past[..past.size - 1]) + 1 } else { 0 }
}

spec fn Signal.may_become(self, before: State, after: State, readings: [F64]) -> Bool {
  counts = @counts_toward(not before.is_on, readings)
  turns = counts and before.counted + 1 >= @ticks_to_turn(not before.is_on)
  after.is_on == (before.is_on != turns)
    and after.counted == if counts and not turns { before.counted + 1 } else { 0 }
}

spec fn Signal.reads(self, sensor: Size) -> Bool {
  @on.condition.mentioned.has(sensor) or (@off is some(off) and off.condition.mentioned.has(sensor))
}

spec fn lists_each_once(order: [u32], count: Int) -> Bool {
  (every i, at in order {
    at < count and every j in 0..i { order[j] != at }
  })
    and every at in 0..count {
      any listed in order { listed == at }
    }
}

spec fn puts_inputs_first(order: [u32], declared: [Signal], first: Int) -> Bool {
  every i, at in order {
    at < declared.size and every sensor: Size {
      if sensor >= first and declared[at].reads(sensor) {
        any j in 0..i { first + order[j] == sensor }
      }
    }
  }
}

proof fn has_no_repeats(order: [u32]) {
  require every at in 0..order.size {
    any listed in order { listed == at }
  }

  claim every i in 0..order.size {
    every j in 0..i { order[j] != order[i] }
  }

  pigeonhole(range_list(0, order.size), at => at, order.map(at => Int(at)))
}

proof fn ignores(signal: Signal, one: [F64], other: [F64], sensor: Size) {
  require conditions.differ_only_at(one, other, sensor) and not signal.reads(sensor)
  claim signal.counts_toward(true, one) == signal.counts_toward(true, other)
  claim signal.counts_toward(false, one) == signal.counts_toward(false, other)

  conditions.ignores(signal.on.condition, one, other, sensor)
  if signal.off is some(off) { conditions.ignores(off.condition, one, other, sensor) }
}

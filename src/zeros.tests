import ./arbiter { Job }

// Returns what a sensor reads after it's zeroed at `zero`, and what one that isn't zeroed does.
fn readings_after(zero: F64, recorded: F64) -> List<F64> {
  routine = routines.parse("sensor a, b\naction reset\n zero a\ntree\n do reset")
  var zeros = Zeros.new()
  zeros.update(routine, [Step { job: Job { node: 0, needs: [] }, phase: :start }], [zero, zero])
  zeros.readings([recorded, recorded])
}

test "a difference is rounded to six places, and a sensor that was never zeroed isn't" {
  (zero, recorded, shown) = each(
    (0.1, 0.3, "0.2"),
    (0.3, 0.1, "-0.2"),
    (0.0, 0.1234564, "0.123456"),
    (0.0, -0.1234566, "-0.123457"),
    (1.0, 0.9999999, "0"),
    (1_700_000_000.1, 1_700_000_000.3, "0.2"),
    (1.0, 9_007_199_254_740_991.0, "9007199254740990"),
    (0.0, 1e308, "1e+308"),
    (1e308, -1e308, "-Infinity"),
  )
  readings = readings_after(zero, recorded)
  expect "{readings[0]}" == shown and readings[1] == recorded
}

test "readings with six places have an exact difference" (zero: i32, recorded: i32) {
  expect readings_after(F64.from_decimal(zero, -6), F64.from_decimal(recorded, -6))[0]
    == F64.from_decimal(Int(recorded) - zero, -6)
}

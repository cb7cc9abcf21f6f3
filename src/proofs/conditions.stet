// Why a condition's answer depends only on the readings that it mentions.
part of conditions

spec fn reading_at(readings: [F64], sensor: Int) -> F64 { readings.get(sensor) else 0.0 }

spec fn Operand.amount(self, readings: [F64]) -> F64 {
  match self {
    :number(number) => number
    :sensor(sensor) => reading_at(readings, sensor)
  }
}

// This is `holds` with an answer for any readings, even too few.
spec fn Logic.is_true(self, readings: [F64]) -> Bool {
  match self {
    :switch(sensor) => reading_at(readings, sensor) != 0.0
    :compare(left, relation, right) => relation.holds(left.amount(readings), right.amount(readings))
    :opposite(inner) => not inner.is_true(readings)
    :all_of(parts) => every part in parts { part.is_true(readings) }
    :any_of(parts) => any part in parts { part.is_true(readings) }
  }
}

pub spec fn Condition.is_true(self, readings: [F64]) -> Bool { @logic.is_true(readings) }

spec fn Operand.reads(self, sensor: Size) -> Bool { self is :sensor(own) and own == sensor }

spec fn Logic.reads(self, sensor: Size) -> Bool {
  match self {
    :switch(own) => own == sensor
    :compare(left, _, right) => left.reads(sensor) or right.reads(sensor)
    :opposite(inner) => inner.reads(sensor)
    :all_of(parts) | :any_of(parts) => any part in parts { part.reads(sensor) }
  }
}

// Whether two lists of readings differ in nothing but this sensor's.
pub spec fn differ_only_at(one: [F64], other: [F64], sensor: Int) -> Bool {
  one.size == other.size
    and every at in 0..one.size { at == sensor or identical(one[at], other[at]) }
}

proof fn logic_ignores(logic: Logic, one: [F64], other: [F64], sensor: Size) {
  require differ_only_at(one, other, sensor) and not logic.reads(sensor)
  claim logic.is_true(one) == logic.is_true(other)

  match logic {
    :switch(_) | :compare(_, _, _) => {}
    :opposite(inner) => logic_ignores(inner, one, other, sensor)
    :all_of(parts) | :any_of(parts) => {
      prove every part in parts { part.is_true(one) == part.is_true(other) } by {
        logic_ignores(part, one, other, sensor)
      }
    }
  }
}

pub proof fn ignores(condition: Condition, one: [F64], other: [F64], sensor: Size) {
  require differ_only_at(one, other, sensor) and not condition.mentioned.has(sensor)
  claim condition.is_true(one) == condition.is_true(other)

  logic_ignores(condition.logic, one, other, sensor)
}

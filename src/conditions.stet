// Conditions on sensor readings, such as `distance < 20 and not bumper`.
part proofs/conditions

import ./source { Words }

// A switch is a sensor that reads true or false, which a list of readings holds as 1 or 0.
pub data Sensor { name: Text, is_switch: Bool }

pub fn Sensor.show(self, reading: F64) -> Text {
  if @is_switch { "{reading != 0.0}" } else { "{reading}" }
}

// A symbol comes before any that it starts with, since they're tried in this order.
table Relation | symbol: Str {
  at_most      | "<="
  at_least     | ">="
  equal        | "=="
  unequal      | "!="
  below        | "<"
  above        | ">"
}

fn Relation.holds(self, left: F64, right: F64) -> Bool {
  match self {
    :at_most => left <= right
    :at_least => left >= right
    :equal => left == right
    :unequal => left != right
    :below => left < right
    :above => left > right
  }
}

// A sensor is its position among the routine's sensors, and so among a tick's readings.
type Operand = number(F64) | sensor(Size)

fn Operand.value(self, readings: [F64]) -> F64 {
  match self {
    :number(number) => number
    :sensor(sensor) => readings[sensor]
  }
}

type Logic =
  | switch(Size)
  | compare(Operand, Relation, Operand)
  | opposite(Logic)
  | all_of(List<Logic>)
  | any_of(List<Logic>)

fn Logic.holds(self, readings: [F64]) -> Bool {
  claim result == @is_true(readings)

  match self {
    :switch(sensor) => readings[sensor] != 0.0
    :compare(left, relation, right) => relation.holds(left.value(readings), right.value(readings))
    :opposite(inner) => not inner.holds(readings)
    :all_of(parts) => parts.all(part => part.holds(readings))
    :any_of(parts) => parts.any(part => part.holds(readings))
  }
}

// Adds the sensors that it reads, in the order that they're written.
fn Logic.mention(self, edit sensors: List<Size>) {
  claim every sensor: Size {
    if (old sensors).has(sensor) or @reads(sensor) { sensors.has(sensor) }
  }

  match self {
    :switch(sensor) => sensors.push_unique(sensor)
    :compare(left, _, right) => {
      if left is :sensor(sensor) { sensors.push_unique(sensor) }
      if right is :sensor(sensor) { sensors.push_unique(sensor) }
    }
    :opposite(inner) => inner.mention(edit sensors)
    :all_of(parts) | :any_of(parts) => for part in parts { part.mention(edit sensors) }
  }
}

pub type Condition { pub readonly text: Text, logic: Logic, pub readonly mentioned: List<Size> }
  claim every sensor: Size {
    if @logic.reads(sensor) { @mentioned.has(sensor) }
  }

pub fn Condition.holds(self, readings: [F64]) -> Bool { @logic.holds(readings) }

// Says whether the condition holds, with the readings that decide it.
pub fn Condition.explain(self, sensors: [Sensor], readings: [F64]) -> Text {
  verdict = "`{@text}` is {@holds(readings)}"
  if @logic is :switch(_) or @mentioned.is_empty() { return verdict }
  values = @mentioned.map(at => "{sensors[at].name} = {sensors[at].show(readings[at])}")
  "{verdict} ({values.join(", ")})"
}

pub fn is_keyword(name: Str) -> Bool { name == "and" or name == "or" or name == "not" }

// Reads the rest of a line as a condition.
pub fn parse(take words: Words, sensors: [Sensor]) -> Condition {
  condition = eat(edit words, sensors)
  refuse_count(words)
  words.expect_end()
  condition
}

fn refuse_count(take words: Words) {
  if words.eat_keyword("for") {
    fail words.mistake("`for` can only end a signal's `on` or `off` line: use a `signal` here")
  }
}

// Reads a condition, and leaves what follows it. `not` binds tightest, then `and`, then `or`.
pub fn eat(edit words: Words, sensors: [Sensor]) -> Condition {
  from sensors

  whole: Text = words.rest()
  var parser = Parser { words, sensors }
  logic = parser.alternatives(0)
  words = parser.words
  var mentioned = List<Size>()
  logic.mention(edit mentioned)
  Condition { text: whole.trim_suffix(words.rest()).trim_end(), logic, mentioned }
}

type Parser { words: Words, sensors: [Sensor] }

fn Parser.alternatives(edit self, depth: Int) -> Logic {
  var parts: List<Logic> = [@requirements(depth)]
  while @words.eat_keyword("or") { parts.push(@requirements(depth)) }
  if parts.size == 1 { parts.remove(0) } else { :any_of(parts) }
}

fn Parser.requirements(edit self, depth: Int) -> Logic {
  var parts: List<Logic> = [@term(depth)]
  while @words.eat_keyword("and") { parts.push(@term(depth)) }
  if parts.size == 1 { parts.remove(0) } else { :all_of(parts) }
}

fn Parser.term(edit self, depth: Int) -> Logic {
  if depth > source.max_nesting { fail source.too_deep(@words.line) }
  if @words.eat_keyword("not") { return :opposite(@term(depth + 1)) }
  if not @words.eat_symbol("(") { return @comparison() }
  inner = @alternatives(depth + 1)
  refuse_count(@words)
  if not @words.eat_symbol(")") { fail @words.expected("`)`") }
  inner
}

// Reads a comparison, or a switch by itself.
fn Parser.comparison(edit self) -> Logic {
  left = @operand()
  for relation in Relation.all {
    if not @words.eat_symbol(relation.symbol) { continue }
    right = @operand()
    if (@switch_in(left) else @switch_in(right)) is some(switch) {
      name = @sensors[switch].name
      fail @words.mistake("a switch can't be compared: write `{name}` or `not {name}`")
    }

    return :compare(left, relation, right)
  }

  :switch(@switch_in(left) else fail @words.expected("one of < <= > >= == !="))
}

fn Parser.switch_in(self, operand: Operand) -> Size? {
  if operand is :sensor(sensor) and @sensors[sensor].is_switch { sensor } else { none }
}

fn Parser.operand(edit self) -> Operand {
  if not @words.is_at_name() { return :number(@words.number("a sensor or a number")) }
  name = @words.name("a sensor")
  :sensor(@words.look_up(name, "sensor", @sensors.map(known => known.name)))
}

// A script of sensor readings: a CSV file with a `tick` column and a column for each sensor.
import csv
import ./conditions { Sensor }
import ./source { Mistake }

// The readings are in the order of the routine's sensors.
data Row { tick: Int, readings: List<F64> }

// The rows' ticks rise.
pub type Script { rows: List<Row> } where rows.size > 0

pub fn Script.first_tick(self) -> Int { @rows[0].tick }

pub fn Script.last_tick(self) -> Int { @rows[@rows.size - 1].tick }

// A tick with no row keeps the readings of the row before it.
pub fn Script.readings_at(self, tick: Int) -> [F64] {
  require tick >= @first_tick()

  @rows[@rows.partition_point(row => row.tick <= tick) - 1].readings
}

pub fn parse(text: Str, sensors: [Sensor]) -> Script {
  parse_rows(text, sensors) catch csv.ParseError(e) {
    fail Mistake { line: e.line, message: "{e.kind.message()}" }
  }
}

fn parse_rows(text: Str, sensors: [Sensor]) -> Script {
  // `csv.named_reader` would refuse a repeated name even among the columns that are ignored.
  var reader = csv.reader(text, ',')
  header = if next_filled_row(edit reader) {
    Header { line: reader.line, names: reader.row.map(name => "{name.trim()}") }
  } else {
    Header { line: 1, names: [] }
  }

  tick_column = header.column_named("tick")
  columns = sensors.map(sensor => header.column_named(sensor.name))

  var rows = List<Row>()
  while next_filled_row(edit reader) {
    if reader.row.size != header.names.size {
      fail Mistake {
        line: reader.line,
        message: "a row has a different number of cells than the header",
      }
    }

    tick = parse_tick(reader.row[tick_column].trim(), rows.last()?.tick, reader.line)
    var readings = List<F64>()
    for at, sensor in sensors {
      earlier = rows.last().map(row => row.readings[at])
      readings.push(parse_reading(reader.row[columns[at]].trim(), sensor, earlier, reader.line))
    }

    rows.push(Row { tick, readings })
  }

  if rows.is_empty() {
    fail Mistake { line: header.line, message: "there are no readings under the header" }
  }

  Script { rows }
}

// Like `reader.next`, but skips empty rows, which a spreadsheet saves as lines of commas.
fn next_filled_row(edit reader: csv.Reader) -> Bool {
  while reader.next() {
    if reader.row.any(cell => not cell.is_blank()) { return true }
  }

  false
}

type Header { line: Int, names: List<Text> }

fn Header.column_named(self, name: Str) -> Size {
  if @names.count(column => column == name) > 1 {
    fail Mistake { line: @line, message: "the header has more than one column named `{name}`" }
  }

  @names.find_where(column => column == name)
    else fail Mistake { line: @line, message: "the header has no column named `{name}`" }
}

// Every tick between two rows is run, so a mistyped tick would otherwise seem to hang the command.
const max_gap = 1_000_000

fn parse_tick(cell: Str, earlier: Int?, line: Int) -> Int {
  if cell.to_int() is some(tick) and tick >= 0 {
    if earlier is some(last) and tick <= last {
      fail Mistake { line, message: "ticks have to rise, but {tick} comes after {last}" }
    }

    if earlier is some(last) and tick - last > max_gap {
      rule = "a tick can be at most {max_gap.with_commas()} above the one before"
      fail Mistake { line, message: "{rule}, but {tick} comes after {last}" }
    }

    return tick
  }

  fail Mistake { line, message: "a tick is a whole number from 0 up, but found `{cell}`" }
}

// An empty cell keeps the earlier reading.
fn parse_reading(cell: Str, sensor: Sensor, earlier: F64?, line: Int) -> F64 {
  if cell.is_empty() {
    return earlier else fail Mistake { line, message: "`{sensor.name}` needs a first reading" }
  }

  reading = if sensor.is_switch { parse_switch(cell) } else { cell.to_float() }
  reading else {
    wanted = if sensor.is_switch { "true, false, 1 or 0" } else { "a number" }
    fail Mistake { line, message: "`{sensor.name}` reads {wanted}, but found `{cell}`" }
  }
}

fn parse_switch(cell: Str) -> F64? {
  match cell.lower_ascii() {
    "true" | "1" => 1.0
    "false" | "0" => 0.0
    else => none
  }
}

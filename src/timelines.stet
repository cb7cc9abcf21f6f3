// The timeline: the signals and the tree down the side, and a mark for each of them on each tick.
import unicode
import ./rehearsals { Tick }
import ./routines { NodeId, Routine }
import ./signals { Signals }

const ticks_per_page = 50
const ticks_per_label = 10

pub const legend: Str =
  "# running   ~ waiting   ! interrupted   + true or done   x false or failed   . not reached\n"

pub type Timeline {
  signals: read Signals,
  labels: List<Text>,
  width: Int,

  // The page that's being filled: its ticks, and a row of marks for each signal and then each node.
  ticks: List<Int> = [],
  rows: List<Text>,
}

pub fn Timeline.new(routine: Routine) -> Timeline {
  var labels = routine.signals.declared.map(signal => "signal {signal.name}")
  var depths = List<Size>(), width = 0
  for node in routine.nodes {
    depth = if node.parent is some(parent) { depths[parent] + 1 } else { 0 }
    depths.push(depth)
    labels.push("  ".repeat(depth) + node.text)
  }

  for label in labels { width = max(width, unicode.display_width(label)) }
  Timeline { signals: routine.signals, labels, width, rows: List<Text>.filled(labels.size, "") }
}

// Returns a page if this tick fills it, and otherwise nothing.
pub fn Timeline.add(edit self, tick: Tick) -> Text {
  @ticks.push(tick.number)
  count = @signals.declared.size
  for at in 0..count {
    @rows[at].add(if @signals.is_on(at, tick.recorded) { "+" } else { "x" })
  }

  for id, edit row in @rows[count..] { row.add(mark(tick, id)) }
  if @ticks.size == ticks_per_page { @take_page() } else { "" }
}

// Returns the ticks that haven't been on a page yet, with a blank line after them.
pub fn Timeline.take_page(edit self) -> Text {
  if @ticks.is_empty() { return "" }
  var page = @line("tick", ruler(@ticks))
  for at, row in @rows { page.add(@line(@labels[at], row)) }
  @ticks.clear()
  for edit row in @rows { row.clear() }
  page + "\n"
}

fn Timeline.line(self, label: Str, marks: Str) -> Text {
  "{unicode.pad_end(label, @width)}  {marks}\n"
}

// Each number begins above its own tick. One that would touch the number before it is left out.
fn ruler(ticks: [Int]) -> Text {
  var numbers = "{ticks[0]}"
  for column, tick in ticks {
    if tick % ticks_per_label == 0 and column > numbers.size {
      numbers = "{numbers.pad_end(column)}{tick}"
    }
  }

  numbers
}

fn mark(tick: Tick, id: NodeId) -> Str {
  if tick.endings.get(id) is some(ending) {
    return if ending.is_success { "+" } else { "x" }
  }

  if tick.steps.any(step => step.job.node == id and step.phase == :stop) { return "!" }
  if tick.wait_of(id) is not none { return "~" }
  match tick.statuses.get(id) {
    some(:running) => "#"
    some(:succeeded) => "+"
    some(:failed) => "x"
    none => "."
  }
}

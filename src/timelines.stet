// The timeline: the tree down the side and the ticks across, with one mark for each line and tick.
import unicode
import ./rehearsals { Tick }
import ./routines { NodeId, Routine }

const ticks_per_page = 50
const ticks_per_label = 10

pub const legend: Str =
  "# running   ~ waiting   ! interrupted   + true or done   x false or failed   . not reached\n"

pub type Timeline {
  labels: List<Text>,
  width: Int,

  // The page that's being filled: its ticks, and a row of marks for each node.
  ticks: List<Int> = [],
  rows: List<Text>,
}

pub fn Timeline.new(routine: Routine) -> Timeline {
  var depths = List<Size>(), labels = List<Text>(), width = 0
  for node in routine.nodes {
    depth = if node.parent is some(parent) { depths[parent] + 1 } else { 0 }
    label = "  ".repeat(depth) + node.text
    width = max(width, unicode.display_width(label))
    depths.push(depth)
    labels.push(label)
  }

  Timeline { labels, width, rows: List<Text>.filled(labels.size, "") }
}

// Returns a page if this tick fills it, and otherwise nothing.
pub fn Timeline.add(edit self, tick: Tick) -> Text {
  @ticks.push(tick.number)
  for id, edit row in @rows { row.add(mark(tick, id)) }
  if @ticks.size == ticks_per_page { @take_page() } else { "" }
}

// Returns the ticks that haven't been on a page yet, with a blank line after them.
pub fn Timeline.take_page(edit self) -> Text {
  if @ticks.is_empty() { return "" }
  var page = @line("tick", ruler(@ticks))
  for id, row in @rows { page.add(@line(@labels[id], row)) }
  @ticks.clear()
  for edit row in @rows { row.clear() }
  page + "\n"
}

fn Timeline.line(self, label: Str, marks: Str) -> Text {
  "{unicode.pad_end(label, @width)}  {marks}\n"
}

// Each number begins above its own tick. One that would touch the number before it is left out.
fn ruler(ticks: [Int]) -> Text {
  var numbers = "{ticks[0]}"
  for column, tick in ticks {
    if tick % ticks_per_label == 0 and column > numbers.size {
      numbers = "{numbers.pad_end(column)}{tick}"
    }
  }

  numbers
}

fn mark(tick: Tick, id: NodeId) -> Str {
  if tick.endings.get(id) is some(ending) {
    return if ending.is_success { "+" } else { "x" }
  }

  if tick.steps.any(step => step.job.node == id and step.phase == :stop) { return "!" }
  if tick.wait_of(id) is not none { return "~" }
  match tick.statuses.get(id) {
    some(:running) => "#"
    some(:succeeded) => "+"
    some(:failed) => "x"
    none => "."
  }
}

// A whole routine: its declarations, its actions and its tree.
import ./actions { Action, Motor }
import ./conditions { Condition, Sensor }
import ./signals { Signals }
import ./source { Block, Mistake, Words }

// A position in `Routine.nodes`. Nodes are in the order of their lines, which is their priority.
pub type NodeId = Size

pub const root: NodeId = 0

pub type Kind =
  | sequence
  | remembering_sequence
  | fallback
  | parallel_all
  | parallel_any
  | repeat
  | condition(Condition)
  | action(Size)  // its position in `Routine.actions`

pub data Node {
  kind: Kind,
  line: Int,
  text: Text,  // as it's written
  name: Text,  // what the chart calls it
  parent: NodeId?,
  children: List<NodeId> = [],
}

pub type Routine {
  pub readonly mechanisms: List<Text> = [],
  pub readonly sensors: List<Sensor> = [],  // those that are recorded, and then a switch per signal
  pub readonly signals: Signals = Signals.empty(),
  pub readonly actions: List<Action> = [],
  pub readonly nodes: List<Node> = [],
}
  // An action has one command for each mechanism that it needs.
  claim every action in @actions { actions.are_distinct(action.motors) }

  // The nodes form a tree, so a walk reaches each at most once.
  claim are_linked(@nodes)

  // They're numbered as they're written, with only a branch's own lines between it and its child.
  claim every id, node in @nodes {
    if node.parent is some(parent) { parent < id and are_under(@nodes, parent, id) }
  }

// Whether each node's children come after it, in order, and name it as their parent.
pub spec fn are_linked(nodes: [Node]) -> Bool {
  every id, node in nodes {
    rise(node.children)
      and every child in node.children { id < child < nodes.size and nodes[child].parent == id }
  }
}

// Whether all the nodes after `branch` and before `end` are under it, at some depth.
pub spec fn are_under(nodes: [Node], branch: Int, end: Int) -> Bool {
  every id, node in nodes {
    if branch < id < end { node.parent is some(parent) and parent >= branch }
  }
}

pub spec fn rise(ids: [NodeId]) -> Bool {
  every i in 0..ids.size {
    every j in 0..i { ids[j] < ids[i] }
  }
}

// The motors of a `do` line's action. Any other line has none.
pub spec fn Routine.motors_at(self, id: NodeId) -> [Motor] {
  node = @nodes.get(id) else return []
  :action(position) = node.kind else return []
  action = @actions.get(position) else return []
  action.motors
}

// The sensors that a `do` line's action zeroes. Any other line zeroes none.
pub spec fn Routine.zeroes_at(self, id: NodeId) -> [Size] {
  node = @nodes.get(id) else return []
  :action(position) = node.kind else return []
  action = @actions.get(position) else return []
  action.zeroes
}

// The sensors that need a column.
pub fn Routine.recorded_sensors(self) -> [Sensor] { @sensors[..@signals.first] }

pub fn Routine.action_at(self, id: NodeId) -> read Action {
  :action(action) = @nodes[id].kind else panic("only a `do` line runs an action")
  @actions[action]
}

pub fn Routine.has_action(self, id: NodeId) -> Bool {
  @nodes[id].kind is :action(_) or @nodes[id].children.any(child => @has_action(child))
}

// A name may be used above the line that declares it.
pub fn parse(text: Str) -> Routine {
  blocks = source.outline(text)
  var routine = Routine {}, action_blocks = List<Block>(), tree: Block? = none
  var sensor_names = Set<Text>(), signal_blocks = Map<Text, Block>()
  for block in blocks {
    var words = block.words()
    if words.eat_keyword("action") {
      action_blocks.push(block)
    } else if words.eat_keyword("signal") {
      name = words.name("the signal's name")
      add_sensor_name(edit sensor_names, name, "signal", words)
      words.expect_end()
      signal_blocks[name] = block
    } else if words.eat_keyword("tree") {
      words.expect_end()
      if tree is some(first) {
        fail block.mistake("there's already a tree, at line {first.line}")
      }

      tree = block
    } else {
      routine.declare(words, edit sensor_names)
      block.expect_no_children()
    }
  }

  routine.add_signals(signal_blocks)
  for block in action_blocks { routine.add_action(block) }
  top = tree else fail Mistake { line: 1, message: "the routine has no `tree`" }
  _ = routine.add_node(only_child(top), none)
  routine.tell_namesakes_apart()
  routine
}

fn Routine.declare(edit self, take words: Words, edit sensor_names: Set<Text>) {
  if words.eat_keyword("mechanism") {
    for name in words.names("a name") {
      if @mechanisms.has(name) { fail declared_twice(words, name) }
      @mechanisms.push(name)
    }
  } else {
    is_switch = words.eat_keyword("switch")
    if not is_switch and not words.eat_keyword("sensor") {
      fail words.expected("`mechanism`, `sensor`, `switch`, `signal`, `action` or `tree`")
    }

    for name in words.names("a name") {
      add_sensor_name(edit sensor_names, name, "sensor", words)
      @sensors.push(Sensor { name, is_switch })
    }
  }

  words.expect_end()
}

// Sensors, switches and signals are all named in conditions, so they share one set of names.
fn add_sensor_name(edit names: Set<Text>, name: Str, kind: Str, words: Words) {
  if names.has(name) { fail declared_twice(words, name) }
  if conditions.is_keyword(name) or name == "tick" {
    fail words.mistake("a {kind} can't be named `{name}`")
  }

  names.add(name)
}

fn declared_twice(words: Words, name: Str) -> Mistake {
  words.mistake("`{name}` is declared twice")
}

fn Routine.add_signals(edit self, blocks: Map<Text, Block>) {
  first = @sensors.size
  for name, _ in blocks { @sensors.push(Sensor { name, is_switch: true }) }
  @signals = Signals.new(blocks.map((name, block) => signals.parse(name, block, @sensors)), first)
}

fn Routine.add_action(edit self, block: Block) {
  var words = block.words()
  _ = words.eat_keyword("action")
  name = words.name("the action's name")
  words.expect_end()
  if @actions.any(action => action.name == name) { fail declared_twice(words, name) }
  @actions.push(actions.parse(name, block.children, @mechanisms, @sensors))
}

fn only_child(block: Block) -> read Block {
  if block.children.get(1) is some(second) {
    fail second.mistake(
      "`{block.text}` takes one branch: put these under a `sequence`, `fallback` or `parallel`"
    )
  }

  expect_children(block)
  block.children[0]
}

fn expect_children(block: Block) {
  if block.children.is_empty() {
    fail block.mistake("`{block.text}` needs a line indented under it")
  }
}

fn Routine.add_node(edit self, block: Block, parent: NodeId?) -> NodeId {
  proved require if parent is some(above) {
    above < @nodes.size and are_under(@nodes, above, @nodes.size)
  }

  claim if succeeds {
    result == old @nodes.size and result < @nodes.size and @nodes[result].parent == parent
  }

  claim if succeeds { are_under(@nodes, result, @nodes.size) }

  claim @nodes.size >= old @nodes.size and every id in 0..old @nodes.size {
    @nodes[id].parent == (old @nodes)[id].parent
      and @nodes[id].children == (old @nodes)[id].children
  }

  (kind, name) = @parse_node(block.words())
  match kind {
    :condition(_) | :action(_) => block.expect_no_children()
    :repeat => _ = only_child(block)
    :sequence | :remembering_sequence | :fallback | :parallel_all | :parallel_any =>
      expect_children(block)
  }

  id = @nodes.size
  @nodes.push(Node { kind, line: block.line, text: block.text, name, parent })

  for child in block.children {
    child_id = @add_node(child, id)
    @nodes[id].children.push(child_id)
  }

  id
}

// Returns a line's kind and its name. A branch with no label is named by its line.
fn Routine.parse_node(self, take words: Words) -> (Kind, Text) {
  if words.eat_keyword("if") {
    return (:condition(conditions.parse(words, @sensors)), words.rest())
  }

  if words.eat_keyword("do") {
    name = words.name("an action")
    words.expect_end()
    return (:action(words.look_up(name, "action", @actions.map(action => action.name))), name)
  }

  (kind, keyword) = eat_branch(edit words)
  label = parse_label(words, kind, keyword)
  (kind, if label.is_empty() { "{keyword}@{words.line}" } else { label })
}

// Reads what follows a branch's keywords. It's empty if the branch has no label.
fn parse_label(take words: Words, kind: Kind, keyword: Str) -> Text {
  if not words.eat_symbol(":") and not words.rest().is_empty() {
    fail words.expected("the end of the line, or `:` and a label")
  }

  label = words.rest()
  if misplaced_word(kind, label) is some(word) {
    fail words.mistake("`{word}` goes before the colon: write `{keyword} {label}`")
  }

  if line_suffix(label) is some(digits) {
    fail words.mistake("a label can't end in `@{digits}`, since the chart names lines that way")
  }

  label
}

// Returns the start of a label, if it would make another kind of branch were it before the colon.
fn misplaced_word(kind: Kind, label: Str) -> Str? {
  word = label.cut(':').0
  is_misplaced =
    (kind is :sequence and word == "remember") or (kind is :parallel_all and word == "any")
  if is_misplaced { word } else { none }
}

// Returns the digits of a label that ends as `go@12` does.
fn line_suffix(label: Str) -> Str? {
  end = try label.cut_last('@').1
  if not end.is_empty() and end.bytes.all(c => c.is_digit()) { end } else { none }
}

fn eat_branch(edit words: Words) -> (Kind, Text) {
  if words.eat_keyword("sequence") {
    (if words.eat_keyword("remember") { :remembering_sequence } else { :sequence }, "sequence")
  } else if words.eat_keyword("parallel") {
    (if words.eat_keyword("any") { :parallel_any } else { :parallel_all }, "parallel")
  } else if words.eat_keyword("fallback") {
    (:fallback, "fallback")
  } else if words.eat_keyword("repeat") {
    (:repeat, "repeat")
  } else {
    fail words.expected("`sequence`, `fallback`, `parallel`, `repeat`, `if` or `do`")
  }
}

// Adds its line to the name of each branch or action that shares its name with another.
fn Routine.tell_namesakes_apart(edit self) {
  var counts = Map<Text, Int>()
  for node in @nodes {
    if node.kind is not :condition(_) { counts.increment(node.name) }
  }

  for edit node in @nodes {
    if node.kind is not :condition(_) and counts.get(node.name) != 1 { node.name += "@{node.line}" }
  }
}

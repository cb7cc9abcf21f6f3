// A second, plain version of the language, in which each node keeps its own state. It's written
// from README.md's words and shares nothing with the program, so keep the two apart.
import random

// What an action commands one mechanism while it runs, and in its stop step.
pub data Need { mechanism: Text, run: Int, stop: Int }

// An action. Its `fail_if` and `until` are switches.
pub data Deed {
  name: Text,
  needs: List<Need>,
  fail_if: Text?,
  until: Text?,
  takes: Int?,
  timeout: Int?,
  zeroes: List<Text> = [],
}

pub data Robot { mechanisms: List<Text>, deeds: List<Deed>, has_gauges: Bool = false }

pub const switches: List<Text> = ["x", "y", "z"]

// To try `zero`, x and y are made sensors. Each then counts as on while its comparison is true.
pub table Gauge | comparison: Str {
  x             | "x >= 0.2"
  y             | "y < 0.2"
}

// The reading is in ten-millionths.
pub fn Gauge.is_on(self, reading: Int) -> Bool { (reading >= 2_000_000) == (self == :x) }

// Makes up to five mechanisms, and six actions that need any of them, in any order.
pub fn build_robot(edit rng: random.Rng) -> Robot {
  all: List<Text> = ["drive", "arm", "claw", "turret", "intake"]
  var robot = Robot { mechanisms: copy all[..1 + rng.below(5)], deeds: [] }
  for name in ["amble", "bow", "charge", "duck", "edge", "flip"] {
    var needs = List<Need>()
    for mechanism in robot.mechanisms {
      if rng.below(2) == 0 { continue }
      needs.push(Need { mechanism, run: rng.below(199) - 99, stop: rng.below(199) - 99 })
    }

    rng.shuffle(edit needs)
    robot.deeds.push(Deed {
      name,
      needs,
      fail_if: if rng.below(5) == 0 { switches[rng.below(3)] } else { none },
      until: if rng.below(4) == 0 { switches[rng.below(3)] } else { none },
      takes: if rng.below(2) == 0 { 1 + rng.below(3) } else { none },
      timeout: if rng.below(4) == 0 { 1 + rng.below(3) } else { none },
    })
  }

  robot
}

// Returns the condition that's true while x, y or z is on.
fn Robot.condition(self, switch: Str) -> Text {
  if @has_gauges and Gauge.from_name(switch) is some(gauge) { gauge.comparison } else { switch }
}

// Returns a whole routine, with the tree's top on line 2. `inputs` has the lines that declare x, y
// and z.
pub fn Robot.routine_text(self, tree: [Text], inputs: Str = "switch x, y, z\n") -> Text {
  var text = "tree\n {tree.join("\n ")}\nmechanism {@mechanisms.join(", ")}\n{inputs}"
  for deed in @deeds {
    text.add("action {deed.name}\n")
    if not deed.needs.is_empty() {
      text.add(" needs {deed.mechanisms().join(", ")}\n")
      text.add(" run {deed.needs.map(need => "{need.mechanism} = {need.run}").join(", ")}\n")
      text.add(" stop {deed.needs.map(need => "{need.mechanism} = {need.stop}").join(", ")}\n")
    }

    if not deed.zeroes.is_empty() { text.add(" zero {deed.zeroes.join(", ")}\n") }
    if deed.fail_if is some(switch) { text.add(" fail if {@condition(switch)}\n") }
    if deed.until is some(switch) { text.add(" until {@condition(switch)}\n") }
    if deed.takes is some(ticks) { text.add(" takes {ticks}\n") }
    if deed.timeout is some(ticks) { text.add(" timeout {ticks}\n") }
  }

  text
}

pub fn Deed.mechanisms(self) -> List<Text> { @needs.map(need => need.mechanism) }

table Answer | status: Str | mark: Str {
  busy       | "running"   | "#"
  yes        | "succeeded" | "+"
  no         | "failed"    | "x"
}

fn Deed.sees(self, switch: Str, ran: Int, on: Str) -> Bool {
  if ran == 0 and @zeroes.has(switch) and Gauge.from_name(switch) is some(gauge) {
    return gauge.is_on(0)
  }

  on.contains(switch)
}

fn Deed.answer(self, ran: Int, on: Str) -> Answer {
  if @fail_if is some(switch) and @sees(switch, ran, on) { return :no }
  if @until is some(switch) and @sees(switch, ran, on) { return :yes }
  if @takes == ran { :yes } else if @timeout == ran { :no } else { :busy }
}

table Branch | text: Str {
  plain      | "sequence"
  marked     | "sequence remember"
  fallback   | "fallback"
  both       | "parallel"
  race       | "parallel any"
  again      | "repeat"
}

type Role = check(Text, Bool) | deed(Deed) | branch(Branch)

pub type Model {
  role: Role,
  line: Int,
  name: Text,
  children: List<Model> = [],
  shown: Answer? = none,  // none if the last tick didn't reach it
  last: Answer? = none,   // the same, unless `repeat` starts it over, or it's work that's kept
  is_new_result: Bool = false,
  ran: Int = 0,
  place: Int = 0,
  is_paused: Bool = false,  // a remembering sequence that the tree left while it was running
}

// A mission is a remembering sequence that's often left, and whose steps are often parallels. Few
// trees of any shape have one. A guarded mission's steps are short actions behind conditions.
pub type Shape = any_shape | mission | guarded_mission

// Makes a random tree, and adds its lines to `lines`.
pub fn grow(robot: Robot, shape: Shape, edit rng: random.Rng, edit lines: List<Text>) -> Model {
  var top = grow_branch(robot, shape, edit rng, edit lines, 0)
  top.for_each_deed((edit node, deed) => {
    if lines.count(line => line.trim() == "do {deed.name}") > 1 { node.name += "@{node.line}" }
  })

  top
}

fn any_role(robot: Robot, edit rng: random.Rng, depth: Size) -> Role {
  if depth == 0 and rng.below(2) == 0 {
    :branch(:again)
  } else if rng.below(5) >= depth and depth < 4 {
    :branch(Branch.all[rng.below(6)])
  } else if rng.below(3) == 0 {
    :check(switches[rng.below(3)], rng.below(2) == 0)
  } else {
    :deed(robot.deeds[rng.below(6)])
  }
}

fn mission_role(robot: Robot, edit rng: random.Rng, depth: Size) -> Role {
  check: Role = :check(switches[rng.below(3)], rng.below(2) == 0)
  tops: List<Branch> = [:plain, :fallback, :both, :race]
  steps: List<Branch> = [:both, :both, :both, :race, :plain, :marked, :fallback]
  match depth {
    0 => :branch(:again)
    1 => :branch(tops[rng.below(tops.size)])
    2 => if rng.below(2) == 0 { check } else { :branch(:marked) }
    3..=5 if rng.below(6) >= depth - 1 => :branch(steps[rng.below(steps.size)])
    else => if rng.below(6) == 0 { check } else { :deed(robot.deeds[rng.below(6)]) }
  }
}

fn guarded_role(robot: Robot, edit rng: random.Rng, depth: Size, is_first: Bool) -> Role {
  steps: List<Branch> = [:plain, :plain, :marked, :fallback, :both, :race]
  if depth < 2 { return mission_role(robot, edit rng, depth) }
  if is_first and (depth == 2 or (depth > 3 and rng.below(2) == 0)) {
    return :check(switches[rng.below(3)], rng.below(2) == 0)
  }

  if depth == 2 { return :branch(:marked) }
  if rng.below(3) + 3 >= depth { return :branch(steps[rng.below(steps.size)]) }
  short = robot.deeds.filter(deed => deed.takes is not none)
  :deed(rng.choice(short) else robot.deeds[0])
}

fn grow_branch(
  robot: Robot,
  shape: Shape,
  edit rng: random.Rng,
  edit lines: List<Text>,
  depth: Size,
  is_first: Bool = true,
) -> Model {
  role = match shape {
    :any_shape => any_role(robot, edit rng, depth)
    :mission => mission_role(robot, edit rng, depth)
    :guarded_mission => guarded_role(robot, edit rng, depth, is_first)
  }

  lines.push(
    " ".repeat(depth) + match role {
      :check(switch, wanted) => "{if wanted { "if" } else { "if not" }} {robot.condition(switch)}"
      :deed(deed) => "do {deed.name}"
      :branch(branch) => "{branch.text}"
    }
  )
  line = lines.size + 1
  name: Text = match role {
    :check(switch, wanted) => if wanted { switch } else { "not {switch}" }
    :deed(deed) => deed.name
    :branch(branch) => "{branch.text.cut(' ').0}@{line}"
  }

  var model = Model { role, line, name }
  if role is :branch(branch) {
    count = if branch == :again {
      1
    } else if shape == :guarded_mission {
      2
    } else {
      2 + rng.below(2)
    }

    for at in 0..count {
      model.children.push(grow_branch(robot, shape, edit rng, edit lines, depth + 1, at == 0))
    }
  }

  model
}

fn Model.acts(self) -> Bool { @role is :deed(_) or @children.any(child => child.acts()) }

fn Model.leave(edit self, on: Str) {
  if @is_paused { return }
  if @last is some(:yes | :no) { @place = 0 }
  @is_paused = @role is :branch(:marked) and @last == :busy
  @last = none
  @hide()
  if not @is_paused {
    for edit child in @children { child.leave(on) }
    return
  }

  @children[@place].count_endings(on)
  is_finished = @children[@place].last == :yes
  for at, edit child in @children {
    if at == @place and not is_finished { child.hold(on) } else { child.leave(on) }
  }

  if is_finished { @place += 1 }
}

fn Model.hide(edit self) {
  @shown = none
  @is_new_result = false
}

// Whether a running line has succeeded by the actions that are done on this tick, and no checks.
fn Model.is_done(self, on: Str) -> Bool {
  if @last != :busy { return @last == :yes }
  match @role {
    :deed(deed) => @ran > 0 and deed.answer(@ran, on) == :yes
    :branch(:plain | :marked) => @place == @children.size - 1 and @children[@place].is_done(on)
    :branch(:fallback) => @children[@place].is_done(on)
    :branch(:both) => @children.all(child => child.is_done(on))
    :branch(:race) => @children.any(child => child.is_done(on))
    :branch(:again) | :check(_, _) => false
  }
}

// Gives this tick's results to a line that's done and would have succeeded, and to what ends under
// it.
fn Model.count_endings(edit self, on: Str) {
  if @last != :busy { return }
  if @is_done(on) and @would_answer(on) == :yes {
    for edit child in @children { child.count_endings(on) }
    @last = :yes
    @place = @children.size
  } else if @role is :deed(deed) and @ran > 0 {
    @last = deed.answer(@ran, on)
  }
}

// Leaves a line of a paused sequence's step, but for the work that it has finished.
fn Model.hold(edit self, on: Str) {
  @count_endings(on)
  if @last == :yes {
    @freeze(on)
  } else if @last == :busy and @role is :branch(:both | :race) {
    @last = none
    @hide()
    for edit child in @children { child.hold(on) }
  } else {
    @leave(on)
  }
}

// Keeps a line that has ended just as it is, as if the tree were still reaching it.
fn Model.freeze(edit self, on: Str) {
  @hide()
  for edit child in @children {
    if child.last is some(:yes | :no) { child.freeze(on) } else { child.leave(on) }
  }
}

// Forgets what has finished, so that the branch starts over.
fn Model.forget(edit self) {
  if @is_paused { return }
  if @last is some(:yes | :no) { @place = 0 }
  @last = none
  for edit child in @children { child.forget() }
}

fn Model.ask(edit self, on: Str) -> Answer {
  answer: Answer = match copy @role {
    :check(switch, wanted) => if on.contains(switch) == wanted { :yes } else { :no }
    :deed(deed) => if @last is some(kept) and kept != :busy { kept } else { deed.answer(@ran, on) }
    :branch(:plain) => @ask_in_turn(on, :yes, is_marked: false)
    :branch(:marked) => @ask_in_turn(on, :yes, is_marked: true)
    :branch(:fallback) => @ask_in_turn(on, :no, is_marked: false)
    :branch(:both) => @ask_together(on, :no, :yes)
    :branch(:race) => @ask_together(on, :yes, :no)
    :branch(:again) => {
      if @children[0].ask(on) != :busy { @children[0].forget() }
      :busy
    }
  }

  @is_paused = false
  @is_new_result = answer != :busy and @last != answer
  @last = answer
  @shown = answer
  answer
}

fn Model.has_ended(self) -> Bool { @last is some(:yes | :no) }

fn Model.would_answer(self, on: Str) -> Answer {
  var twin = copy self
  twin.ask(on)
}

fn Model.ask_in_turn(edit self, on: Str, go_on: Answer, is_marked: Bool) -> Answer {
  var answer = go_on, stopped_at = @children.size
  for at in 0..@children.size {
    is_behind = is_marked and at < @place and (@last != :no or @children[at].acts())
    if is_behind or answer != go_on {
      @children[at].leave(on)
    } else {
      answer = @children[at].ask(on)
      if answer != go_on { stopped_at = at }
    }
  }

  @place = stopped_at
  answer
}

fn Model.ask_together(edit self, on: Str, decisive: Answer, usual: Answer) -> Answer {
  before = copy @children
  stays_ended =
    @has_ended() and before.any(child => child.has_ended() and child.would_answer(on) == decisive)
  var answers = List<Answer>()
  for edit child in @children {
    answers.push(if stays_ended and not child.has_ended() { :busy } else { child.ask(on) })
  }

  if not answers.has(decisive) {
    return if answers.has(:busy) { :busy } else { usual }
  }

  for at, answer in answers {
    if answer != :busy { continue }
    @children[at] = before[at]
    @children[at].leave(on)
  }

  decisive
}

fn Model.for_each_deed(edit self, see: fn(edit Model, Deed)) {
  if copy @role is :deed(deed) { see(edit self, deed) }
  for edit child in @children { child.for_each_deed(see) }
}

// What one `do` line does on a tick.
pub data Act {
  line: Int,
  name: Text,
  deed: Deed,
  is_wanted: Bool,
  ran: Int,         // before this tick
  has_ended: Bool,  // by itself and on this tick, whether or not it had started
  is_outranked: Bool = false,
  step: Text? = none,  // "start", "proceed" or "stop"
}

pub fn Act.is_running(self) -> Bool { @step == "start" or @step == "proceed" }

pub fn Act.has_ended_without_starting(self) -> Bool { @has_ended and @ran == 0 }

pub fn Act.is_waiting(self) -> Bool { @is_wanted and not @is_running() }

// All that should be printed about a tick. It has a mark for each line of the tree, from line 2 on.
pub data Frame { acts: List<Act>, status: Text, branches: Text, marks: Text }

pub fn Model.tick(edit self, on: Str) -> Frame {
  answer = @ask(on)
  var claimed = List<Text>(), stopping = List<Text>(), acts = List<Act>()
  @for_each_deed((edit node, deed) => {
    var act = Act {
      line: node.line,
      name: node.name,
      deed,
      is_wanted: node.last == :busy,
      ran: node.ran,
      has_ended: node.is_new_result or (node.ran > 0 and deed.answer(node.ran, on) != :busy),
    }

    act.is_outranked = act.is_wanted and deed.needs.any(need => claimed.has(need.mechanism))
    if act.is_wanted and not act.is_outranked {
      claimed.append(deed.mechanisms())
    } else if node.ran > 0 {
      act.step = "stop"
      stopping.append(deed.mechanisms())
      node.ran = 0
    }

    acts.push(act)
  })

  var at = 0
  @for_each_deed((edit node, deed) => {
    edit act = acts[at]
    is_free = not deed.needs.any(need => stopping.has(need.mechanism))
    if act.is_wanted and not act.is_outranked and is_free {
      act.step = if node.ran == 0 { "start" } else { "proceed" }
      node.ran += 1
    }

    at += 1
  })

  branches = if answer == :busy { @branches(acts) } else { "-" }
  Frame { acts, status: answer.status, branches, marks: @marks(acts, on) }
}

fn Model.marks(self, acts: [Act], on: Str) -> Text {
  var own: Text = if @shown is some(answer) { answer.mark } else { "." }
  if acts.first_where(act => act.line == @line) is some(act) {
    if act.is_waiting() { own = "~" }
    if act.step == "stop" {
      ending = act.deed.answer(act.ran, on)
      own = if ending == :busy { "!" } else { ending.mark }
    }
  }

  own + @children.map(child => child.marks(acts, on)).join("")
}

fn Model.branches(self, acts: [Act]) -> Text {
  if acts.any(act => act.line == @line and act.is_waiting()) { return "{@name} (waiting)" }
  var inner = List<Text>()
  for child in @children {
    if child.shown == :busy { inner.push(child.branches(acts)) }
  }

  if inner.is_empty() { return @name }
  if inner.size == 1 { "{@name} > {inner[0]}" } else { "{@name} > [{inner.join(" | ")}]" }
}

// Lists every command that's sent to a mechanism. The rules allow at most one.
pub fn Frame.commands(self, mechanism: Str) -> List<Text> {
  var commands = List<Text>()
  for act in @acts {
    need = act.deed.needs.first_where(need => need.mechanism == mechanism) else continue
    if act.is_running() { commands.push("{need.run} {act.name}") }
    if act.step == "stop" { commands.push("{need.stop} {act.name} (stop)") }
  }

  commands
}

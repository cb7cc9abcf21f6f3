// A second, plain version of the language, in which each node keeps its own state. It's written
// from README.md's words and shares nothing with the program, so keep the two apart.
import random

// The actions of fixtures.tests. Mechanisms are letters: d for the drive and a for the arm.
table Deed | needs: Str {
  cruise   | "d"
  dodge    | "d"
  lift     | "a"
  reach    | "a"
  climb    | "da"
  pause    | ""
}

type Answer = busy | yes | no

fn Deed.answer(self, ran: Int, on: Str) -> Answer {
  match self {
    :cruise => :busy
    :dodge | :lift => if ran == 2 { :yes } else { :busy }
    :pause => if ran == 3 { :yes } else { :busy }
    :climb => if ran == 2 { :no } else { :busy }
    :reach => if on.contains("z") { :no } else if on.contains("y") { :yes } else { :busy }
  }
}

table Branch | text: Str {
  plain      | "sequence"
  marked     | "sequence remember"
  fallback   | "fallback"
  both       | "parallel"
  race       | "parallel any"
  again      | "repeat"
}

type Role = check(Text, Bool) | deed(Deed) | branch(Branch)

pub type Model {
  role: Role,
  line: Int,
  children: List<Model> = [],
  last: Answer? = none,  // none if the last tick didn't reach it
  ran: Int = 0,
  place: Int = 0,
}

// Makes a random tree, and adds its lines to `lines`.
pub fn grow(edit rng: random.Rng, edit lines: List<Text>, depth: Size = 0) -> Model {
  role: Role = if depth == 0 and rng.below(2) == 0 {
    :branch(:again)
  } else if rng.below(5) >= depth and depth < 4 {
    :branch(Branch.all[rng.below(6)])
  } else if rng.below(3) == 0 {
    :check(["x", "y", "z"][rng.below(3)], rng.below(2) == 0)
  } else {
    :deed(Deed.all[rng.below(6)])
  }

  lines.push(
    " ".repeat(depth) + match role {
      :check(switch, wanted) => if wanted { "if {switch}" } else { "if not {switch}" }
      :deed(deed) => "do {deed.name}"
      :branch(branch) => "{branch.text}"
    }
  )
  var model = Model { role, line: lines.size + 1 }
  if role is :branch(branch) {
    for _ in 0..(if branch == :again { 1 } else { 2 + rng.below(2) }) {
      model.children.push(grow(edit rng, edit lines, depth + 1))
    }
  }

  model
}

fn Model.acts(self) -> Bool { @role is :deed(_) or @children.any(child => child.acts()) }

fn Model.leave(edit self, on: Str) {
  if @last is some(:yes | :no) {
    @place = 0
  } else if @children.get(@place) is some(step) and step.role is :deed(deed) and step.ran > 0 {
    if deed.answer(step.ran, on) == :yes { @place += 1 }
  }

  @last = none
  for edit child in @children { child.leave(on) }
}

// Forgets what has finished, so that the branch starts over.
fn Model.forget(edit self) {
  if @last is some(:yes | :no) { @place = 0 }
  @last = none
  for edit child in @children { child.forget() }
}

fn Model.ask(edit self, on: Str) -> Answer {
  answer: Answer = match copy @role {
    :check(switch, wanted) => if on.contains(switch) == wanted { :yes } else { :no }
    :deed(deed) => if @last is some(kept) and kept != :busy { kept } else { deed.answer(@ran, on) }
    :branch(:plain) => @ask_in_turn(on, :yes, is_marked: false)
    :branch(:marked) => @ask_in_turn(on, :yes, is_marked: true)
    :branch(:fallback) => @ask_in_turn(on, :no, is_marked: false)
    :branch(:both) => @ask_together(on, :no, :yes)
    :branch(:race) => @ask_together(on, :yes, :no)
    :branch(:again) => {
      if @children[0].ask(on) != :busy { @children[0].forget() }
      :busy
    }
  }

  @last = answer
  answer
}

fn Model.ask_in_turn(edit self, on: Str, go_on: Answer, is_marked: Bool) -> Answer {
  var answer = go_on, stopped_at = @children.size
  for at in 0..@children.size {
    is_behind = is_marked and at < @place and (@last != :no or @children[at].acts())
    if is_behind or answer != go_on {
      @children[at].leave(on)
    } else {
      answer = @children[at].ask(on)
      if answer != go_on { stopped_at = at }
    }
  }

  @place = stopped_at
  answer
}

fn Model.ask_together(edit self, on: Str, decisive: Answer, usual: Answer) -> Answer {
  before = copy @children
  var answers = List<Answer>()
  for edit child in @children { answers.push(child.ask(on)) }
  if not answers.has(decisive) {
    return if answers.has(:busy) { :busy } else { usual }
  }

  for at, answer in answers {
    if answer != :busy { continue }
    @children[at] = before[at]
    @children[at].leave(on)
  }

  decisive
}

fn Model.for_each_deed(edit self, see: fn(edit Model, Deed)) {
  if copy @role is :deed(deed) { see(edit self, deed) }
  for edit child in @children { child.for_each_deed(see) }
}

// Returns the tick's steps, such as "start 4" for the action on line 4, and the tree's status.
pub fn Model.tick(edit self, on: Str) -> (List<Text>, Text) {
  answer = @ask(on)
  var claimed = "", stopping = "", winners = List<Int>(), steps = List<Text>()
  @for_each_deed((edit node, deed) => {
    if node.last == :busy and not deed.needs.bytes.any(letter => claimed.has(letter)) {
      claimed.add(deed.needs)
      winners.push(node.line)
    } else if node.ran > 0 {
      steps.push("stop {node.line}")
      stopping.add(deed.needs)
      node.ran = 0
    }
  })

  @for_each_deed((edit node, deed) => {
    if winners.has(node.line) and not deed.needs.bytes.any(letter => stopping.has(letter)) {
      steps.push(if node.ran == 0 { "start {node.line}" } else { "proceed {node.line}" })
      node.ran += 1
    }
  })

  (
    steps,
    match answer {
      :busy => "running"
      :yes => "succeeded"
      :no => "failed"
    },
  )
}

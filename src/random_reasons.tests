// Reads back each sentence that's said of a random rehearsal, and asks the plain model if it's
// true.
import ./model { Act, Frame }
import ./random_routines { Trial }
import ./reasons { Narrator }
import ./routines { NodeId }

// One tick of a trial.
data View { trial: read Trial, at: Size }

fn View.frame(self) -> read Frame { @trial.frames[@at] }

fn View.is_on(self, switch: Str) -> Bool { @trial.switches[@at].contains(switch) }

fn View.act(self, name: Str) -> Act {
  @frame().acts.first_where(act => act.name == name) else panic("no action is named {name}")
}

fn View.id(self, name: Str) -> NodeId {
  @trial.routine.nodes.find_where(node => node.name == name) else panic("no line is named {name}")
}

fn View.mark(self, name: Str) -> u8 { @frame().marks[@id(name)] }

fn View.before(self) -> View? {
  if @at == 0 { none } else { View { trial: @trial, at: @at - 1 } }
}

fn View.is_under(self, id: NodeId, branch: NodeId) -> Bool {
  parent = @trial.routine.nodes[id].parent else return false
  parent == branch or @is_under(parent, branch)
}

// Returns what has to be said of an action, apart from whom it waits for.
fn View.events(self, act: Act) -> List<Text> {
  was_waiting = @before() is some(before) and before.act(act.name).is_waiting()
  result: Text = if @mark(act.name) == '+' { "is done" } else { "fails" }
  if act.step == "start" { return ["starts"] }
  if act.step == "stop" {
    return [if act.has_ended { result } else { "is interrupted" }]
  }

  if act.has_ended {
    is_old_news = @before() is some(before)
      and before.act(act.name).has_ended_without_starting()
      and before.mark(act.name) == @mark(act.name)
    return if is_old_news { [] } else { ["{result} without starting"] }
  }

  if was_waiting and not act.is_wanted { return ["is called off"] }
  if act.is_waiting() and not was_waiting { ["is chosen"] } else { [] }
}

// Returns each thing that could truly be said to be in a waiting action's way.
fn View.obstacles(self, act: Act) -> List<Text> {
  var found = List<Text>()
  for other in @frame().acts {
    both = act.deed.mechanisms().filter(mechanism => other.deed.mechanisms().has(mechanism))
    if both.is_empty() { continue }
    if other.line < act.line and other.is_wanted and not other.is_outranked {
      found.push("{other.name} has priority for {both.join(", ")}")
    } else if other.step == "stop" and not act.is_outranked {
      found.push("{other.name} is using {both.join(", ")} for its stop step")
    }
  }

  found
}

fn View.why_ended(self, act: Act) -> Text {
  if act.deed.fail_if is some(switch) and @is_on(switch) { return "`{switch}` is true" }
  if act.deed.until is some(switch) and @is_on(switch) { return "`{switch}` is true" }
  ticks = if act.ran == 1 { "1 tick" } else { "{act.ran} ticks" }
  if act.deed.takes == act.ran { "it ran its {ticks}" } else { "it timed out after {ticks}" }
}

fn View.is_true_cause(self, cause: Str, id: NodeId) -> Bool {
  if cause == "the routine begins" { return @at == 0 }
  if cause.strip_suffix(" is done") is some(name) { return @mark(name) == '+' }
  if cause.strip_suffix(" has failed") is some(name) { return @mark(name) == 'x' }
  if cause.strip_suffix(" starts over") is some(name) {
    before = @before() else return false
    return name.starts_with("repeat")
      and @is_under(id, @id(name))
      and before.frame().marks[@id(name) + 1] is '+' | 'x'
  }

  if cause.cut_text(" resumes at step ") is (name, some(number)) {
    before = @before() else return false
    first = @trial.routine.nodes[@id(name)].children.find_where(step => @frame().marks[step] != '.')
    return before.mark(name) == '.'
      and @is_under(id, @id(name))
      and number == "{(first else -1) + 1}"
  }

  model.switches.any(switch => {
    is_on = @is_on(switch)
    cause == "`{switch}` is {is_on}"
      or cause == "`not {switch}` is {not is_on} ({switch} = {is_on})"
  })
}

// Whether this says truly how the tree came to leave a line.
fn View.is_true_effect(self, effect: Str, id: NodeId) -> Bool {
  if effect.strip_suffix(" fails") is some(name) {
    return @mark(name) == 'x' and @is_under(id, @id(name))
  }

  if effect.strip_suffix(" succeeds") is some(name) {
    return @mark(name) == '+' and @is_under(id, @id(name))
  }

  (subject, back_to) = effect.cut_text(" goes back to ")
  instead = back_to else subject.trim_suffix(" takes priority")
  branch = @trial.routine.nodes[@id(instead)].parent else return false
  name = @trial.routine.nodes[branch].name
  @mark(instead) is '#' | '~'
    and @id(instead) < id
    and @is_under(id, branch)
    and not @is_under(id, @id(instead))
    and if back_to is none {
      name.starts_with("fallback")
    } else {
      name == subject and name.starts_with("sequence")
    }
}

fn View.is_true(self, act: Act, event: Str, reason: Str) -> Bool {
  id = @id(act.name)
  if act.has_ended { return reason == @why_ended(act) }
  if event == "waits" or (event == "is interrupted" and act.is_wanted) {
    return act.is_waiting() and @obstacles(act).has(reason)
  }

  if event == "starts" and @before() is some(before) and before.act(act.name).is_waiting() {
    return reason == "it now has {act.deed.mechanisms().join(", ")}"
  }

  (causes, effect) = reason.cut_text(", so ")
  causes.split_text("; ").all(cause => @is_true_cause(cause, id))
    and if effect is some(text) { @is_true_effect(text, id) } else { act.is_wanted }
}

data Sentence { name: Text, event: Text, reason: Text }

fn read_back(line: Str) -> Sentence {
  (subject, some(reason)) = line.cut_text(": ") else panic("no reason in {line}")
  (name, some(event)) = subject.cut(' ') else panic("no event in {line}")
  Sentence { name, event, reason }
}

test "each event is told once, with a reason that's true" (seed: u64) {
  trial = random_routines.trial_of(seed, each(model.Shape.all))
  var narrator = Narrator.new(trial.routine), last_obstacles = Map<Text, Text>()
  for at, tick in trial.ticks {
    view = View { trial, at }
    sentences = narrator.explain(tick).map(line => read_back(line))
    for told in sentences {
      expect view.is_true(view.act(told.name), told.event, told.reason)
      if told.event == "waits" { last_obstacles[told.name] = told.reason }
    }

    for act in view.frame().acts {
      events = sentences.filter(told => told.name == act.name and told.event != "waits")
      expect events.map(told => told.event) == view.events(act)

      // What was last said of a wait is still so.
      if act.is_waiting() {
        expect view.obstacles(act).has(last_obstacles.get(act.name) else "")
      } else {
        _ = last_obstacles.swap_remove(act.name)
      }
    }
  }
}

test "when an ending no longer keeps an action from starting, the reason ends with it" (seed: u64) {
  trial = random_routines.trial_of(seed, each(model.Shape.all))
  var narrator = Narrator.new(trial.routine)
  for at, tick in trial.ticks {
    for told in narrator.explain(tick).map(line => read_back(line)) {
      before = View { trial, at }.before() else continue
      act = before.act(told.name)
      if act.has_ended_without_starting() and told.event is "starts" | "is chosen" {
        expect told.reason.ends_with("; {before.why_ended(act).replace("true", "false")}")
      }
    }
  }
}

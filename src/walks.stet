// One tick's walk down the tree, which finds the status of each line that it reaches. A walk starts
// and stops nothing, so a branch that's cut short in the same tick never touches a motor.
part proofs/walks

import ./actions { Ending }
import ./arbiter { Job }
import ./interruptions { Interruption, Kept }
import ./routines { NodeId, Routine }

pub type Status = running | succeeded | failed

pub type Statuses = Map<NodeId, Status>
pub type Endings = Map<NodeId, Ending>

// A line that the walk reached, and those of its children that it reached, in order.
data Visit { node: NodeId, status: Status, children: List<Visit> = [] }

// Where a remembering sequence stands, by the positions of its steps.
pub type Place = at(Size) | failed_at(Size) | complete

// What one tick leaves for the next.
pub data Memory {
  // The statuses of the last tick, apart from those of a branch that `repeat` starts over.
  statuses: Statuses = Map(),

  // How many ticks each running action has run.
  ticks_run: Map<NodeId, Int> = Map(),

  // A remembering sequence that isn't here starts at its first step.
  places: Map<NodeId, Place> = Map(),

  // The finished work of the remembering sequences that the tree has left.
  kept: Map<NodeId, Kept> = Map(),
}

pub data Walk { routine: read Routine, memory: read Memory, readings: [F64] }

// Whether a branch begins at the step `first`, reaches none before it, and gets past a step exactly
// when that has the status `go_on`.
pub spec fn goes_in_order(statuses: Statuses, steps: [NodeId], first: Int, go_on: Status) -> Bool {
  every at, step in steps {
    statuses.has(step)
      == (at == first or (at > 0 and at > first and statuses.get(steps[at - 1]) == go_on))
  }
}

// Whether a branch has the status `go_on` if all the steps that it reaches do, and otherwise the
// status of the only one that doesn't.
pub spec fn ends_by_one_step(
  statuses: Statuses,
  steps: [NodeId],
  status: Status,
  go_on: Status,
) -> Bool {
  (status == go_on or any step in steps { statuses.get(step) == status }) and every step in steps {
    if statuses.get(step) is some(own) and own != go_on {
      own == status
        and every other in steps { other == step or (statuses.get(other) else go_on) == go_on }
    }
  }
}

// Whether a line had succeeded or failed on the last tick, or is kept work.
pub spec fn Memory.had_ended(self, id: NodeId) -> Bool {
  if @statuses.get(id) is some(status) { status != :running } else { @kept.has(id) }
}

// Whether a parallel has the status `deciding` exactly when a branch does, and otherwise reaches
// every branch. While branches that had ended keep it ended, it reaches none that it cut short.
pub spec fn Walk.goes_together(self, statuses: Statuses, id: NodeId, deciding: Status) -> Bool {
  node = @routine.nodes.get(id) else return false
  branches = node.children
  is_decided = any branch in branches { statuses.get(branch) == deciding }
  stays_ended = @memory.had_ended(id) and any branch in branches {
    @memory.had_ended(branch) and statuses.get(branch) == deciding
  }

  (statuses.get(id) == deciding) == is_decided and every branch in branches {
    if statuses.has(branch) { not stays_ended or @memory.had_ended(branch) } else { is_decided }
  }
}

// Whether a line that's reached follows the rule for its kind. Other kinds are only tested.
pub spec fn Walk.follows_rule(self, statuses: Statuses, id: NodeId) -> Bool {
  opaque
  node = @routine.nodes.get(id) else return false
  status = statuses.get(id) else return false
  steps = node.children
  match node.kind {
    :condition(condition) => status == if condition.holds(@readings) { :succeeded } else { :failed }
    :sequence => goes_in_order(statuses, steps, 0, :succeeded)
      and ends_by_one_step(statuses, steps, status, :succeeded)
    :fallback => goes_in_order(statuses, steps, 0, :failed)
      and ends_by_one_step(statuses, steps, status, :failed)
    :remembering_sequence => ends_by_one_step(statuses, steps, status, :succeeded)
      and if (@memory.places.get(id) else :at(0)) is :at(place) {
        goes_in_order(statuses, steps, place, :succeeded)
      }
    :parallel_all => @goes_together(statuses, id, :failed)
    :parallel_any => @goes_together(statuses, id, :succeeded)
    :action(_) | :repeat => true
  }
}

// Whether a line is the root, or its parent is reached.
pub spec fn has_way_in(routine: Routine, statuses: Statuses, id: NodeId) -> Bool {
  id == routines.root
    or (routine.nodes.get(id) is some(node)
      and node.parent is some(parent)
      and statuses.has(parent))
}

fn Walk.visit(self, id: NodeId) -> Visit {
  // The visit, and each one under it, follows the rule for its kind of line.
  claim result.node == id and @is_sound(result)

  node = @routine.nodes[id]
  match node.kind {
    :condition(condition) => Visit { node: id, status: status_of(condition.holds(@readings)) }
    :action(_) => Visit { node: id, status: @action_status(id) }
    :sequence => @visit_in_order(id, node.children, go_on: :succeeded)
    :remembering_sequence => @visit_in_order(id, @remaining_steps(id), go_on: :succeeded)
    :fallback => @visit_in_order(id, node.children, go_on: :failed)
    :parallel_all => @visit_together(id, deciding: :failed, otherwise: :succeeded)
    :parallel_any => @visit_together(id, deciding: :succeeded, otherwise: :failed)
    :repeat => Visit { node: id, status: :running, children: [@visit(node.children[0])] }
  }
}

// Whether a line succeeds on this tick if it's reached.
pub fn Walk.would_succeed(self, id: NodeId) -> Bool { @visit(id).status == :succeeded }

fn status_of(is_success: Bool) -> Status {
  if is_success { :succeeded } else { :failed }
}

// A finished action keeps its result for as long as each walk reaches it. That's what lets a
// sequence recheck its earlier conditions without doing its earlier actions again.
fn Walk.action_status(self, id: NodeId) -> Status {
  if @earlier_result(id) is some(status) { return status }
  ending = @ending(id) else return :running
  status_of(ending.is_success)
}

// Returns the result that a line had on the last tick, or else has as kept work.
fn Walk.earlier_result(self, id: NodeId) -> Status? {
  status = @memory.statuses.get(id) else return @memory.kept.get(id)?.status
  if status == :running { none } else { status }
}

// Claims check this against `Memory.had_ended`, so keep the two apart.
fn Walk.ended_earlier(self, id: NodeId) -> Bool { @earlier_result(id) is not none }

// Returns how an action ends on this very tick, if it does.
pub fn Walk.ending(self, id: NodeId) -> Ending? {
  if @ended_earlier(id) { return none }
  @routine.action_at(id).ending(@memory.ticks_run.get(id) else 0, @readings)
}

// Returns the steps that a remembering sequence hasn't put behind it.
fn Walk.remaining_steps(self, id: NodeId) -> List<NodeId> {
  claim routines.rise(result) and every step in result { @routine.nodes[id].children.has(step) }

  steps = @routine.nodes[id].children
  match @memory.places.get(id) else :at(0) {
    :at(place) => copy steps[place..]
    :complete => []

    // If it did its actions again, it would keep interrupting whatever a fallback tries instead.
    // It rechecks its conditions, so that it can notice when it's no longer called for.
    :failed_at(place) =>
      steps[..place].filter(step => not @routine.has_action(step)) + steps[place..]
  }
}

// Visits each step until one has a status other than `go_on`.
fn Walk.visit_in_order(self, id: NodeId, steps: [NodeId], go_on: Status) -> Visit {
  claim result.node == id and went_in_order(result, steps, go_on)
  claim every child in result.children { @is_sound(child) }

  var children = List<Visit>()
  for step in steps {
    child = @visit(step)
    status = child.status
    children.push(child)
    if status != go_on { return Visit { node: id, status, children } }
  }

  Visit { node: id, status: go_on, children }
}

// Visits a parallel's branches. If one has the deciding status, those that are still running are
// cut short, and left out as if the walk hadn't reached them. They aren't visited again for as long
// as a branch that had ended has that status.
fn Walk.visit_together(self, id: NodeId, deciding: Status, otherwise: Status) -> Visit {
  proved require id < @routine.nodes.size and deciding != :running and otherwise != deciding
  claim result.node == id and @has_own_children(result)
  claim @went_together(result, deciding)
  claim every child in result.children { @is_sound(child) }

  var children = @recheck_ended_branches(id)
  if not children.any(child => child.status == deciding) {
    @visit_other_branches(id, edit children)
  }

  if children.any(child => child.status == deciding) {
    children.retain(child => child.status != :running)
    return Visit { node: id, status: deciding, children }
  }

  status = if children.any(child => child.status == :running) { Status.running } else { otherwise }
  Visit { node: id, status, children }
}

// Visits those of a parallel's branches that had ended, if it had ended itself.
fn Walk.recheck_ended_branches(self, id: NodeId) -> List<Visit> {
  proved require id < @routine.nodes.size
  claim are_among(result, @routine.nodes[id].children)
  claim every child in result { @is_sound(child) and @memory.had_ended(child.node) }
  claim every branch in @routine.nodes[id].children {
    if @memory.had_ended(id) and @memory.had_ended(branch) {
      any child in result { child.node == branch }
    }
  }

  var children = List<Visit>()
  if not @ended_earlier(id) { return children }
  for branch in @routine.nodes[id].children {
    if @ended_earlier(branch) { children.push(@visit(branch)) }
  }

  children
}

// Adds a visit to each of a parallel's branches that doesn't have one yet.
fn Walk.visit_other_branches(self, id: NodeId, edit children: List<Visit>) {
  proved require id < @routine.nodes.size and are_among(children, @routine.nodes[id].children)
  proved require every child in children { @is_sound(child) }
  claim children.size == @routine.nodes[id].children.size
    and begin_with(children, @routine.nodes[id].children)
  claim every child in children { @is_sound(child) }
  claim every given in old children { children.has(given) }

  branches = @routine.nodes[id].children
  for at, branch in branches {
    invariant at <= children.size and every done in 0..at { children[done].node == branches[done] }
    invariant are_among(children, branches)

    if children.get(at)?.node != branch { children.insert(at, @visit(branch)) }
  }
}

// Returns the status of each line that the walk reaches. They're highest priority first, and each
// branch comes before the lines under it.
pub fn Walk.statuses(self) -> Statuses {
  claim result.has(routines.root) and routines.rise(result.keys())
  claim every id, _ in result {
    has_way_in(@routine, result, id) and @follows_rule(result, id)
  }

  // Nothing is left running once the tree has ended.
  claim every _, status in result {
    if status == :running { result.get(routines.root) == :running }
  }

  var statuses = Statuses()
  statuses.reserve(@memory.statuses.size)
  @record(@visit(routines.root), edit statuses)
  statuses
}

fn Walk.record(self, visit: Visit, edit statuses: Statuses) {
  proved require @is_sound(visit)
  proved require not statuses.has(visit.node) and has_way_in(@routine, statuses, visit.node)
  proved require every id, _ in statuses { has_way_in(@routine, statuses, id) }
  proved require routines.rise(statuses.keys()) and every id, _ in statuses { id < visit.node }
  claim routines.rise(statuses.keys()) and @ends_with_branch(statuses, visit.node)
  claim @has_recorded(visit, old statuses, statuses)
  claim every id, _ in statuses { (old statuses).has(id) or @follows_rule(statuses, id) }

  spec before = statuses
  statuses[visit.node] = visit.status
  for at, child in visit.children {
    invariant routines.rise(statuses.keys()) and @ends_with_branch(statuses, visit.node)
    invariant every later in visit.children[at..] {
      every id, _ in statuses { id < later.node }
    }

    invariant @has_recorded(visit, before, statuses)
    invariant @lists_children(statuses, visit.node, visit.children[..at])
    invariant every id, _ in statuses {
      before.has(id) or id == visit.node or @follows_rule(statuses, id)
    }

    spec earlier = statuses
    @record(child, edit statuses)
    prove every id, _ in earlier {
      if not before.has(id) and id != visit.node { @follows_rule(statuses, id) }
    } by {
      @rule_is_local(earlier, statuses, id)
    }
  }

  proof @rule_carries_over(visit, statuses)
}

// The place that a remembering sequence is part of the way through, if it is.
pub spec fn Memory.place_of(self, id: NodeId) -> Size? {
  if @places.get(id) is some(:at(place)) { place } else { none }
}

// Whether a remembering sequence that's reached has the place of the step that's running, or none
// if it has ended.
pub spec fn stores_place(routine: Routine, statuses: Statuses, id: NodeId, place: Size?) -> Bool {
  node = routine.nodes.get(id) else return false
  if node.kind is :remembering_sequence and statuses.get(id) == :running {
    place is some(at) and node.children.get(at) is some(step) and statuses.get(step) == :running
  } else {
    place is none
  }
}

// Whether a remembering sequence still has its place, unless it or the step there is a success.
pub spec fn Walk.skips_nothing(self, endings: Endings, id: NodeId, after: Size?) -> Bool {
  place = @memory.place_of(id) else return true
  after == place
    or @is_success(endings, id)
    or (@routine.nodes.get(id) is some(node)
      and node.children.get(place) is some(step)
      and @is_success(endings, step))
}

// Whether a line is an action that's done on this tick, or would have succeeded if it were reached.
pub spec fn Walk.is_success(self, endings: Endings, id: NodeId) -> Bool {
  endings.get(id) is some(:reached_goal | :took_its_ticks) or @would_succeed(id)
}

// Returns all that this tick leaves for the next. `running` has the jobs that ran on it.
pub fn Walk.memory_after(self, statuses: Statuses, endings: Endings, running: [Job]) -> Memory {
  proved require every id, _ in statuses {
    has_way_in(@routine, statuses, id) and @follows_rule(statuses, id)
  }

  claim every id: NodeId {
    result.ticks_run.has(id) == any job in running { job.node == id }
  }

  claim every id: NodeId {
    if not statuses.has(id) {
      Interruption.new(self, statuses, endings)
        .keeps_place(id, result.places.get(id), result.kept.has(id))
    }
  }

  claim every id: NodeId {
    if not statuses.has(id) { @skips_nothing(endings, id, result.place_of(id)) }
  }

  claim every id, _ in statuses { stores_place(@routine, statuses, id, result.place_of(id)) }

  interruption = Interruption.new(self, statuses, endings)
  var next = Memory { kept: interruption.kept() }
  interruption.keep_places(next.kept, edit next.places)
  @carry_statuses(statuses, edit next.statuses)
  proof @sequences_follow_their_steps(statuses, next.statuses)
  next.store_reached_places(@routine)
  @count_ticks_run(running, edit next.ticks_run)
  next
}

// Carries each status over, but for those of a branch that has ended and that `repeat` starts over.
fn Walk.carry_statuses(self, statuses: Statuses, edit carried: Statuses) {
  proved require carried.is_empty()
  claim @carries_on(statuses, carried)

  carried.reserve(statuses.size)
  for id, status in statuses {
    starts_over = status != :running
      and @routine.nodes[id].parent is some(parent)
      and (@routine.nodes[parent].kind is :repeat or not carried.has(parent))
    if not starts_over { carried[id] = status }
  }
}

// Counts one more tick for each of these jobs. Any other action counts from 0 when it next starts.
fn Walk.count_ticks_run(self, running: [Job], edit ticks_run: Map<NodeId, Int>) {
  for job in running {
    ticks_run[job.node] = (@memory.ticks_run.get(job.node) else 0) + 1
  }
}

// Stores the place of each remembering sequence that has a status.
fn Memory.store_reached_places(edit self, routine: Routine) {
  proved require follow_their_steps(routine, @statuses)
  proved require every id, _ in @statuses { id < routine.nodes.size and not @places.has(id) }
  claim identical(self, Memory { ..old self, places: @places })
  claim every id, _ in @statuses { stores_place(routine, @statuses, id, @place_of(id)) }
  claim every id: NodeId {
    @statuses.has(id) or @places.get(id) == (old @places).get(id)
  }

  for id, status in @statuses {
    invariant @has_places_so_far(routine, old @places, pending: _rest)

    node = routine.nodes[id]
    if status == :succeeded {
      if node.kind is :remembering_sequence { @places[id] = :complete }
    } else if node.parent is some(parent) and routine.nodes[parent].kind is :remembering_sequence {
      // A sequence is running, or has failed, at the one step that hasn't succeeded.
      place = routine.nodes[parent].children.find(id) else panic("a parent lists its children")
      @places[parent] = if status == :running { :at(place) } else { :failed_at(place) }
    }
  }
}

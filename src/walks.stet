// One tick's walk down the tree, which finds the status of each line that it reaches. A walk starts
// and stops nothing, so a branch that's cut short in the same tick never touches a motor.
import ./actions { Ending }
import ./routines { NodeId, Routine }

pub type Status = running | succeeded | failed

// A line that the walk reached, and those of its children that it reached, in order.
data Visit { node: NodeId, status: Status, children: List<Visit> = [] }

// Where a remembering sequence stands, by the positions of its steps.
pub type Place = at(Size) | failed_at(Size) | complete

// What one tick leaves for the next.
pub data Memory {
  // The statuses of the last tick, apart from those of a branch that `repeat` starts over.
  statuses: Map<NodeId, Status> = Map(),

  // How many ticks each running action has run.
  ticks_run: Map<NodeId, Int> = Map(),

  // A remembering sequence that isn't here starts at its first step.
  places: Map<NodeId, Place> = Map(),
}

pub data Walk { routine: read Routine, memory: read Memory, readings: [F64] }

// Whether the visits are of the first of these steps, in order and with none left out.
spec fn begin_with(visits: [Visit], steps: [NodeId]) -> Bool {
  visits.size <= steps.size
    and (visits.size > 0 or steps.size == 0)
    and every at in 0..visits.size { visits[at].node == steps[at] }
}

// Whether a visit to a condition gives its answer for this tick's readings.
spec fn Walk.is_fresh(self, visit: Visit) -> Bool {
  if @routine.nodes.get(visit.node) is some(node) and node.kind is :condition(condition) {
    visit.status == if condition.holds(@readings) { :succeeded } else { :failed }
  } else {
    true
  }
}

fn Walk.visit(self, id: NodeId) -> Visit {
  claim result.node == id and @is_fresh(result)

  // A plain sequence begins at its first step on every tick. It gets past a step only if that
  // succeeds on this tick, so every condition before the step that it's on is true now.
  claim if @routine.nodes[id].kind is :sequence {
    begin_with(result.children, @routine.nodes[id].children)
      and every at, child in result.children {
        @is_fresh(child)
          and child.status == if at < result.children.size - 1 { :succeeded } else { result.status }
      }
  }

  // A remembering sequence that has a place begins there, and visits nothing before it.
  claim if @routine.nodes[id].kind is :remembering_sequence
      and @memory.places.get(id) is some(:at(place)) {
    begin_with(result.children, @routine.nodes[id].children[place..])
  }

  node = @routine.nodes[id]
  match node.kind {
    :condition(condition) => Visit { node: id, status: status_of(condition.holds(@readings)) }
    :action(_) => Visit { node: id, status: @action_status(id) }
    :sequence => @visit_in_order(id, node.children, go_on: :succeeded)
    :remembering_sequence => @visit_in_order(id, @remaining_steps(id), go_on: :succeeded)
    :fallback => @visit_in_order(id, node.children, go_on: :failed)
    :parallel_all => @visit_together(id, deciding: :failed, otherwise: :succeeded)
    :parallel_any => @visit_together(id, deciding: :succeeded, otherwise: :failed)
    :repeat => Visit { node: id, status: :running, children: [@visit(node.children[0])] }
  }
}

fn status_of(is_success: Bool) -> Status {
  if is_success { :succeeded } else { :failed }
}

// A finished action keeps its result for as long as each walk reaches it. That's what lets a
// sequence recheck its earlier conditions without doing its earlier actions again.
fn Walk.action_status(self, id: NodeId) -> Status {
  if @kept_result(id) is some(status) { return status }
  ending = @ending(id) else return :running
  status_of(ending.is_success)
}

fn Walk.kept_result(self, id: NodeId) -> Status? {
  status = try @memory.statuses.get(id)
  if status == :running { none } else { status }
}

// Returns how an action ends on this very tick, if it does.
pub fn Walk.ending(self, id: NodeId) -> Ending? {
  if @kept_result(id) is not none { return none }
  @routine.action_at(id).ending(@memory.ticks_run.get(id) else 0, @readings)
}

// Returns the steps that a remembering sequence hasn't put behind it.
fn Walk.remaining_steps(self, id: NodeId) -> List<NodeId> {
  steps = @routine.nodes[id].children
  match @memory.places.get(id) else :at(0) {
    :at(place) => copy steps[place..]
    :complete => []

    // If it did its actions again, it would keep interrupting whatever a fallback tries instead.
    // It rechecks its conditions, so that it can notice when it's no longer called for.
    :failed_at(place) =>
      steps[..place].filter(step => not @routine.has_action(step)) + steps[place..]
  }
}

// Visits each step until one has a status other than `go_on`.
fn Walk.visit_in_order(self, id: NodeId, steps: [NodeId], go_on: Status) -> Visit {
  claim result.node == id and begin_with(result.children, steps)
  claim every at, child in result.children {
    @is_fresh(child)
      and child.status == if at < result.children.size - 1 { go_on } else { result.status }
  }

  var children = List<Visit>()
  for step in steps {
    child = @visit(step)
    status = child.status
    children.push(child)
    if status != go_on { return Visit { node: id, status, children } }
  }

  Visit { node: id, status: go_on, children }
}

// Visits every branch. If one has the deciding status, those that are still running are left out,
// as if the walk hadn't reached them.
fn Walk.visit_together(self, id: NodeId, deciding: Status, otherwise: Status) -> Visit {
  claim result.node == id

  var children = List<Visit>()
  for branch in @routine.nodes[id].children { children.push(@visit(branch)) }
  if children.any(child => child.status == deciding) {
    children.retain(child => child.status != :running)
    return Visit { node: id, status: deciding, children }
  }

  status = if children.any(child => child.status == :running) { Status.running } else { otherwise }
  Visit { node: id, status, children }
}

// Returns the status of each line that the walk reaches. They're highest priority first, and each
// branch comes before the lines under it.
pub fn Walk.statuses(self) -> Map<NodeId, Status> {
  var statuses = Map<NodeId, Status>()
  @visit(routines.root).record(edit statuses)
  statuses
}

fn Visit.record(self, edit statuses: Map<NodeId, Status>) {
  statuses[@node] = @status
  for child in @children { child.record(edit statuses) }
}

// Returns the statuses and places that this walk leaves for the next tick.
pub fn Walk.memory_after(self, statuses: Map<NodeId, Status>) -> Memory {
  var next = Memory {}
  for id, place in @memory.places {
    if place is :at(step) and not statuses.has(id) {
      next.places[id] = :at(@place_if_interrupted(id, step))
    }
  }

  for id, status in statuses {
    node = @routine.nodes[id]
    starts_over = status != :running
      and node.parent is some(parent)
      and (@routine.nodes[parent].kind is :repeat or not next.statuses.has(parent))
    if starts_over { continue }
    next.statuses[id] = status
    if status == :succeeded {
      if node.kind is :remembering_sequence { next.places[id] = :complete }
    } else if node.parent is some(parent) and @routine.nodes[parent].kind is :remembering_sequence {
      // A sequence is running, or has failed, at the one step that hasn't succeeded.
      place = @routine.nodes[parent].children.find(id) else panic("a parent lists its children")
      next.places[parent] = if status == :running { :at(place) } else { :failed_at(place) }
    }
  }

  next
}

// An action that succeeds on the very tick that its sequence is interrupted isn't done again.
fn Walk.place_if_interrupted(self, id: NodeId, place: Size) -> Size {
  step = @routine.nodes[id].children.get(place) else return place
  has_succeeded =
    @memory.ticks_run.has(step) and @ending(step) is some(ending) and ending.is_success
  if has_succeeded { place + 1 } else { place }
}

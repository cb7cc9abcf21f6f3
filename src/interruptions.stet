// What a remembering sequence keeps of its current step when the tree leaves it.
import ./routines { NodeId, Routine }
import ./walks { Endings, Memory, Place, Status, Statuses, Walk }

// The result of a line, which the sequence above it keeps until the tree comes back.
pub data Kept { status: Status, sequence: NodeId }

// One tick, as it's seen by the lines that it doesn't reach.
pub type Interruption {
  routine: read Routine,
  memory: read Memory,
  statuses: read Statuses,
  endings: read Endings,

  // The lines that are left with nothing more to do, on the very tick that the tree leaves them.
  worked_through: Set<NodeId> = Set(),

  // Those of them that succeed, since they would have if the tick had reached them.
  pub readonly finished: Set<NodeId> = Set(),
}

spec fn Interruption.is_done(self, id: NodeId) -> Bool {
  @endings.get(id) is some(:reached_goal | :took_its_ticks)
}

// Whether a line is an action that's done, or a branch whose work the lines under it complete.
spec fn Interruption.has_no_work_left(self, id: NodeId) -> Bool {
  @is_done(id)
    or (@routine.nodes.get(id) is some(node) and match node.kind {
      :sequence | :remembering_sequence =>
        node.children.last() is some(step) and @worked_through.has(step)
      :parallel_all => every branch in node.children {
        @worked_through.has(branch) or @memory.statuses.get(branch) == :succeeded
      }
      :fallback | :parallel_any => any child in @worked_through {
        @routine.nodes.get(child) is some(own) and own.parent == id
      }
      :repeat | :condition(_) | :action(_) => false
    })
}

pub fn Interruption.new(walk: Walk, statuses: Statuses, endings: Endings) -> Interruption {
  claim identical(result, Interruption {
    routine: walk.routine,
    memory: walk.memory,
    statuses,
    endings,
    worked_through: result.worked_through,
    finished: result.finished,
  })

  claim every id, _ in endings {
    if result.is_done(id) and not statuses.has(id) { result.finished.has(id) }
  }

  claim every id in result.worked_through { result.has_no_work_left(id) }
  claim every id in result.finished {
    result.worked_through.has(id) and walk.is_success(endings, id)
  }

  var interruption = Interruption { routine: walk.routine, memory: walk.memory, statuses, endings }
  if endings.is_empty() { return interruption }
  for id, ending in endings {
    if ending.is_success { interruption.work_through(id) }
  }

  var finished = Set<NodeId>()
  for id in interruption.worked_through {
    invariant every other in interruption.worked_through {
      _rest.has(other) or not interruption.is_done(other) or finished.has(other)
    }

    is_done = endings.get(id) is some(ending) and ending.is_success
    if is_done or walk.would_succeed(id) { finished.add(id) }
  }

  interruption.finished = finished
  interruption
}

// Counts a line as worked through, and each branch above it that then has no later line to go to.
fn Interruption.work_through(edit self, id: NodeId) {
  proved require @has_no_work_left(id)
  proved require every other in @worked_through { @has_no_work_left(other) }
  claim identical(self, Interruption { ..old self, worked_through: @worked_through })
  claim (@statuses.has(id) or @worked_through.has(id))
    and every other in old @worked_through { @worked_through.has(other) }
  claim every other in @worked_through { @has_no_work_left(other) }

  if @statuses.has(id) or @worked_through.has(id) { return }
  @worked_through.add(id)
  parent = @routine.nodes[id].parent else return
  branch = @routine.nodes[parent]
  has_no_more = match branch.kind {
    :sequence | :remembering_sequence => branch.children.last() == id
    :parallel_all => branch.children.all(
      child => @worked_through.has(child) or @memory.statuses.get(child) == :succeeded
    )
    :fallback | :parallel_any => true
    :repeat | :condition(_) | :action(_) => false
  }

  if has_no_more { @work_through(parent) }
}

// Returns the result that a line has as the tree leaves it, unless it's partway or wasn't reached.
fn Interruption.result(self, id: NodeId) -> Status? {
  if @finished.has(id) { return :succeeded }
  if @endings.get(id) is some(ending) and not ending.is_success { return :failed }
  status = try @memory.statuses.get(id)
  if status == :running { none } else { status }
}

// Returns all that's kept after this tick, including what earlier interruptions kept.
pub fn Interruption.kept(self) -> Map<NodeId, Kept> {
  // This runs on every tick, and usually has nothing to look at.
  if @memory.kept.is_empty() and @memory.places.is_empty() { return Map() }

  var kept = @memory.kept.filter((_, work) => not @statuses.has(work.sequence))
  for id, place in @memory.places {
    if place is :at(at)
        and not @statuses.has(id)
        and @routine.nodes[id].children.get(at) is some(step)
        and not @finished.has(step) {
      @keep_finished_branches(step, id, edit kept)
    }
  }

  kept
}

// Only a parallel that was running keeps anything. Any other line that was partway starts over.
fn Interruption.keep_finished_branches(
  self,
  id: NodeId,
  sequence: NodeId,
  edit kept: Map<NodeId, Kept>,
) {
  node = @routine.nodes[id]
  if node.kind is not :parallel_all | :parallel_any { return }
  if @memory.statuses.get(id) != :running { return }
  for branch in node.children {
    if @result(branch) == :succeeded {
      @keep_results(branch, sequence, edit kept)
    } else {
      @keep_finished_branches(branch, sequence, edit kept)
    }
  }
}

fn Interruption.keep_results(self, id: NodeId, sequence: NodeId, edit kept: Map<NodeId, Kept>) {
  status = @result(id) else return
  kept[id] = Kept { status, sequence }
  for child in @routine.nodes[id].children { @keep_results(child, sequence, edit kept) }
}

// Whether a sequence that isn't reached keeps its place. It moves on by one step only if the step
// there is finished on this very tick. One that's finished itself may become the kept work of a
// sequence around it, or be forgotten as that one moves on.
pub spec fn Interruption.keeps_place(self, id: NodeId, after: Place?, is_kept: Bool) -> Bool {
  place = @memory.place_of(id)
    else return after == if is_kept { @memory.places.get(id) } else { none }
  if @finished.has(id) and is_kept { return after == :complete }
  if @finished.has(id) and after is none { return is_in_remembering_sequence(@routine, id) }
  is_finished = @routine.nodes.get(id) is some(node)
    and node.children.get(place) is some(step)
    and @finished.has(step)
  after is some(:at(kept)) and kept == if is_finished { place + 1 } else { place }
}

spec fn is_in_remembering_sequence(routine: Routine, id: NodeId) -> Bool {
  decreases id

  node = routine.nodes.get(id) else return false
  parent = node.parent else return false
  parent < id
    and (routine.nodes[parent].kind is :remembering_sequence
      or is_in_remembering_sequence(routine, parent))
}

// Stores the places of the remembering sequences that the tick doesn't reach.
pub fn Interruption.keep_places(self, kept: Map<NodeId, Kept>, edit places: Map<NodeId, Place>) {
  proved require places.is_empty()
  claim every id: NodeId {
    if @statuses.has(id) {
      not places.has(id)
    } else {
      @keeps_place(id, places.get(id), kept.has(id))
    }
  }

  for id, _ in @memory.places {
    invariant every other: NodeId {
      if @statuses.has(other) or _rest.has(other) {
        not places.has(other)
      } else {
        @keeps_place(other, places.get(other), kept.has(other))
      }
    }

    if not @statuses.has(id) and @place_after(id, kept.has(id)) is some(place) {
      places[id] = place
    }
  }
}

// Returns the place that a remembering sequence has after a tick that doesn't reach it.
fn Interruption.place_after(self, id: NodeId, is_kept: Bool) -> Place? {
  claim @keeps_place(id, result, is_kept)

  place = try @memory.places.get(id)
  :at(at) = place else return if is_kept { place } else { none }
  if is_kept and @finished.has(id) { return :complete }
  if @is_passed(id) { return none }
  step = @routine.nodes[id].children.get(at) else return place
  :at(if @finished.has(step) { at + 1 } else { at })
}

// Whether a line has finished a step of a sequence above it, which then goes on to its next.
fn Interruption.is_passed(self, id: NodeId) -> Bool {
  claim if result {
    @finished.has(id) and is_in_remembering_sequence(@routine, id)
  }

  parent = @routine.nodes[id].parent else return false
  @finished.has(id)
    and not @statuses.has(parent)
    and (@routine.nodes[parent].kind is :remembering_sequence or @is_passed(parent))
}

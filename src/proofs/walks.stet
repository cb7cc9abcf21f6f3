// Why a walk's statuses follow the rules. Each rule is first proved of a visit and its children. As
// the routine is a tree, no line's status is recorded twice, so the rule holds of the statuses too.
part of walks

// Whether the visits are of the first of these steps, in order and with none left out.
spec fn begin_with(visits: [Visit], steps: [NodeId]) -> Bool {
  visits.size <= steps.size
    and (visits.size > 0 or steps.size == 0)
    and every at in 0..visits.size { visits[at].node == steps[at] }
}

// Whether the visits are of some of these branches, in order.
spec fn are_among(visits: [Visit], branches: [NodeId]) -> Bool {
  every at, visit in visits {
    branches.has(visit.node) and every earlier in 0..at { visits[earlier].node < visit.node }
  }
}

// Whether a visit to a condition gives its answer for this tick's readings.
spec fn Walk.is_fresh(self, visit: Visit) -> Bool {
  if @routine.nodes.get(visit.node) is some(node) and node.kind is :condition(condition) {
    visit.status == if condition.holds(@readings) { :succeeded } else { :failed }
  } else {
    true
  }
}

// Whether a visit goes through these steps until one has a status other than `go_on`.
spec fn went_in_order(visit: Visit, steps: [NodeId], go_on: Status) -> Bool {
  begin_with(visit.children, steps)
    and stops_at_last_child(visit, go_on)
    and (visit.status != go_on or visit.children.size == steps.size)
}

spec fn stops_at_last_child(visit: Visit, go_on: Status) -> Bool {
  (visit.status == go_on or visit.children.size > 0) and every at, child in visit.children {
    child.status == if at < visit.children.size - 1 { go_on } else { visit.status }
  }
}

// What `goes_together` says of the statuses, this says of a visit to a parallel.
spec fn Walk.went_together(self, visit: Visit, deciding: Status) -> Bool {
  node = @routine.nodes.get(visit.node) else return false
  is_decided = any child in visit.children { child.status == deciding }
  stays_ended = @memory.had_ended(visit.node)
    and any child in visit.children { @memory.had_ended(child.node) and child.status == deciding }
  (visit.status == deciding) == is_decided
    and (is_decided
      or (visit.children.size == node.children.size and begin_with(visit.children, node.children)))
    and (not stays_ended or every child in visit.children { @memory.had_ended(child.node) })
}

// Whether a visit's children are its line's, each at most once, and run only if it does.
spec fn Walk.has_own_children(self, visit: Visit) -> Bool {
  node = @routine.nodes.get(visit.node) else return false
  every at, child in visit.children {
    node.children.has(child.node)
      and (child.status != :running or visit.status == :running)
      and every earlier in 0..at { visit.children[earlier].node < child.node }
  }
}

spec fn Walk.suits_kind(self, visit: Visit) -> Bool {
  node = @routine.nodes.get(visit.node) else return false
  match node.kind {
    :condition(_) => @is_fresh(visit)
    :sequence => went_in_order(visit, node.children, :succeeded)
    :fallback => went_in_order(visit, node.children, :failed)
    :remembering_sequence => stops_at_last_child(visit, :succeeded)
      and if (@memory.places.get(visit.node) else :at(0)) is :at(place) {
        place <= node.children.size and went_in_order(visit, node.children[place..], :succeeded)
      }
    :parallel_all => @went_together(visit, :failed)
    :parallel_any => @went_together(visit, :succeeded)
    :action(_) | :repeat => true
  }
}

spec fn Walk.is_sound(self, visit: Visit) -> Bool {
  @has_own_children(visit)
    and @suits_kind(visit)
    and every child in visit.children { @is_sound(child) }
}

// Whether `after` has all of `before`, and besides only this visit's line and some lines under it.
spec fn Walk.has_recorded(self, visit: Visit, before: Statuses, after: Statuses) -> Bool {
  after.get(visit.node) == visit.status
    and (every id, status in before { after.get(id) == status })
    and every id, status in after {
      if not before.has(id) and id != visit.node {
        (status != :running or visit.status == :running)
          and @routine.nodes.get(id) is some(node)
          and node.parent is some(parent)
          and after.has(parent)
          and not before.has(parent)
      }
    }
}

// Whether nothing is recorded past the lines that are under this branch.
spec fn Walk.ends_with_branch(self, statuses: Statuses, branch: NodeId) -> Bool {
  every id, _ in statuses { routines.are_under(@routine.nodes, branch, id + 1) }
}

// Whether the statuses of a line's children are those of these visits.
spec fn Walk.lists_children(self, statuses: Statuses, id: NodeId, visits: [Visit]) -> Bool {
  node = @routine.nodes.get(id) else return false
  (every visit in visits { statuses.get(visit.node) == visit.status })
    and every step in node.children {
      if statuses.has(step) {
        any visit in visits { visit.node == step }
      }
    }
}

// A line's rule is about its own status and its children's, and no others.
proof fn Walk.rule_is_local(self, before: Statuses, after: Statuses, id: NodeId) {
  require @follows_rule(before, id) and id < @routine.nodes.size and after.get(id) == before.get(id)
  require every step in @routine.nodes[id].children { after.get(step) == before.get(step) }
  claim @follows_rule(after, id)
}

proof fn Walk.rule_carries_over(self, visit: Visit, statuses: Statuses) {
  require @has_own_children(visit)
    and @suits_kind(visit)
    and statuses.get(visit.node) == visit.status
  require @lists_children(statuses, visit.node, visit.children)
  claim @follows_rule(statuses, visit.node)
}

// Whether `carried` has some of the statuses: all that are running, and others with their parents.
spec fn Walk.carries_on(self, statuses: Statuses, carried: Statuses) -> Bool {
  (every id, status in statuses {
    if status == :running { carried.has(id) }
  })
    and every id, status in carried {
      statuses.get(id) == status
        and if status != :running and @routine.nodes.get(id) is some(node) {
          if node.parent is some(parent) { carried.has(parent) }
        }
    }
}

// Whether each remembering sequence has the status of any step that hasn't succeeded, and is
// running only if a step is.
spec fn follow_their_steps(routine: Routine, statuses: Statuses) -> Bool {
  every id, node in routine.nodes {
    if node.kind is :remembering_sequence {
      (statuses.get(id) != :running or any step in node.children { statuses.get(step) == :running })
        and every step in node.children {
          if statuses.get(step) is some(own) and own != :succeeded { statuses.get(id) == own }
        }
    }
  }
}

proof fn Walk.sequences_follow_their_steps(self, statuses: Statuses, carried: Statuses) {
  require @carries_on(statuses, carried)
  require every id, _ in statuses {
    has_way_in(@routine, statuses, id) and @follows_rule(statuses, id)
  }

  claim follow_their_steps(@routine, carried)
}

// Whether each line with a status has its right place, unless its running step is still pending,
// and each other line has the place that it had before.
spec fn Memory.has_places_so_far(
  self,
  routine: Routine,
  before: Map<NodeId, Place>,
  pending: SpecMap<NodeId, Status>,
) -> Bool {
  every id: NodeId {
    if not @statuses.has(id) {
      @places.get(id) == before.get(id)
    } else {
      stores_place(routine, @statuses, id, @place_of(id))
        or (@place_of(id) is none
          and routine.nodes.get(id) is some(node)
          and every step in node.children {
            if @statuses.get(step) == :running { pending.has(step) }
          })
    }
  }
}

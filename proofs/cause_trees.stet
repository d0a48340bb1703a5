// Defines a well-formed tree, and shows that a lookup only skips nodes that can't fit.
part of cause_trees

// Whether a run needs this cause to fit the node, or any below it.
spec fn Node.needs(self, cause: Size) -> Bool {
  @shared.has(cause) or @depth <= @causes.size and @causes[..@depth].has(cause)
}

spec fn Node.could_branch(self, position: Int, causes: [Size]) -> Bool {
  @depth <= position < causes.size
    and causes.size == @causes.size
    and causes[..position] == @causes[..position]
}

spec fn has_its_place(nodes: [Node], at: Int) -> Bool {
  node = nodes.get(at) else return false
  above = node.parent else return node.depth == 0
  above < at
    and nodes[above].symptom == node.symptom
    and nodes[above].could_branch(node.depth - 1, node.causes)
    and nodes[above].child(node.depth - 1, node.causes[node.depth - 1]) == at
}

spec fn shares_rightly(nodes: [Node], at: Int) -> Bool {
  node = nodes.get(at) else return false
  (every cause in node.shared { node.causes.has(cause) })
    and if node.parent is some(above) and above < at {
      every cause in nodes[above].shared { node.needs(cause) }
    }
}

spec fn has_own_children(nodes: [Node], at: Int) -> Bool {
  node = nodes.get(at) else return false
  every position: Size, cause: Size {
    if node.child(position, cause) is some(below) {
      below < nodes.size
        and nodes[below].parent == at
        and nodes[below].depth == position + 1
        and nodes[below].causes.get(position) == cause
    }
  }
}

spec fn are_trees(nodes: [Node]) -> Bool {
  (every at in 0..nodes.size { has_its_place(nodes, at) })
    and (every at in 0..nodes.size { shares_rightly(nodes, at) })
    and every at in 0..nodes.size { has_own_children(nodes, at) }
}

spec fn are_roots(roots: Map<Text, List<Size>>, nodes: [Node]) -> Bool {
  (every at, node in nodes {
    if node.parent is none { roots.get(node.symptom) is some(listed) and listed.has(at) }
  })
    and every symptom, listed in roots {
      every at in listed {
        at < nodes.size and nodes[at].parent is none and nodes[at].symptom == symptom
      }
    }
}

// The causes lead to this node, and have all that its parent lists as shared.
spec fn belongs_below(nodes: [Node], at: Int, causes: [Size]) -> Bool {
  node = nodes.get(at) else return false
  node.depth <= causes.size
    and causes.size == node.causes.size
    and causes[..node.depth] == node.causes[..node.depth]
    and if node.parent is some(above) and above < at {
      every cause in nodes[above].shared { causes.has(cause) }
    }
}

// Whether the few appear among the first `used` of the many, and among no fewer.
spec fn first_appear_by(few: [Size], many: [Size], used: Int) -> Bool {
  0 <= used <= many.size
    and every end in 0..=many.size { appear_in_order(few, many[..end]) == (end >= used) }
}

// Whether the few appear early enough to begin a list of this size.
spec fn leave_room(few: [Size], many: [Size], size: Int) -> Bool {
  end = many.size - (size - few.size)
  0 <= end <= many.size and appear_in_order(few, many[..end])
}

proof fn matches_one_more(few: [Size], cause: Size, many: [Size], used: Int, end: Int) {
  require first_appear_by(few, many, used), 0 <= end <= many.size
  claim appear_in_order(few + [cause], many[..end]) == (end > used and many[used..end].has(cause))
  decreases end

  if end > 0 { matches_one_more(few, cause, many, used, end - 1) }
}

proof fn matches_among_choices(
  few: [Size],
  many: [Size],
  position: Int,
  used: Int,
  choices: [Size],
) {
  spec end = position + many.size - few.size + 1

  require 0 <= position < few.size, first_appear_by(few[..position], many, used)
  require used < end, choices == many[used..end]

  claim every cause: Size {
    leave_room(few[..position] + [cause], many, few.size) == choices.has(cause)
  } by {
    matches_one_more(few[..position], cause, many, used, end)
  }

  claim every cause: Size {
    if choices.find(cause) is some(skipped) {
      first_appear_by(few[..position] + [cause], many, used + skipped + 1)
    }
  }

  claim few[..position] + [few[position]] == few[..position + 1]
}

proof fn appear_without_last(few: [Size], many: [Size]) {
  require appear_in_order(few, many), few.size > 0
  claim many.size > 0 and appear_in_order(few[..few.size - 1], many[..many.size - 1])
  decreases many.size

  if appear_in_order(few, many[..many.size - 1]) { appear_without_last(few, many[..many.size - 1]) }
}

proof fn fewer_leave_room(few: [Size], many: [Size], size: Int, count: Int) {
  require 0 <= count <= few.size
  claim if leave_room(few, many, size) { leave_room(few[..count], many, size) }
  decreases few.size

  if count < few.size and leave_room(few, many, size) {
    end = many.size - (size - few.size)
    appear_without_last(few, many[..end])
    fewer_leave_room(few[..few.size - 1], many, size, count)
  }
}

// Once some of a node's first causes leave no room, neither it nor a later branch can fit.
proof fn stays_out_of_reach(few: [Size], many: [Size], count: Int) {
  require 0 <= count <= few.size
  claim if appear_in_order(few, many) { leave_room(few[..count], many, few.size) }

  claim every position in count..few.size {
    every cause: Size {
      if leave_room(few[..position] + [cause], many, few.size) {
        leave_room(few[..count], many, few.size)
      }
    }
  }
}

// The visit is to a child, and has matched the causes that lead there as early as it could.
spec fn Node.leads_to(self, visit: Visit, causes: [Size]) -> Bool {
  cause = causes.get(visit.used - 1) else return false
  any position in 0..@causes.size {
    @child(position, cause) == visit.node
      and first_appear_by(@causes[..position] + [cause], causes, visit.used)
  }
}

// Each branch before the end is queued, if the run could take it.
spec fn Node.has_queued(self, queue: VisitQueue, causes: [Size], end: Int) -> Bool {
  every position in @depth..min(end, @causes.size) {
    every cause: Size {
      if @child(position, cause) is some(child)
          and leave_room(@causes[..position] + [cause], causes, @causes.size) {
        queue.has(child)
      }
    }
  }
}

spec fn is_sound(nodes: [Node], visit: Visit, symptom: Str, causes: [Size]) -> Bool {
  node = nodes.get(visit.node) else return false
  node.symptom == symptom
    and node.depth <= node.causes.size
    and first_appear_by(node.causes[..node.depth], causes, visit.used)
}

// This is true of a node that fits, and of all those above it.
spec fn Node.is_promising(self, symptom: Str, causes: [Size]) -> Bool {
  @symptom == symptom
    and @depth <= @causes.size
    and leave_room(@causes[..@depth], causes, @causes.size)
    and every cause in @shared { causes.has(cause) }
}

// The node is promising and hasn't been tried, and nothing above it is left to try.
spec fn is_next(nodes: [Node], at: Int, tried: Int, symptom: Str, causes: [Size]) -> Bool {
  node = nodes.get(at) else return false
  at >= tried
    and node.is_promising(symptom, causes)
    and if node.parent is some(above) { above < tried }
}

// What holds throughout a lookup: none of the first `tried` nodes fits, and the queue has each node
// that's next, and only sound visits.
spec fn has_missed_nothing(
  trees: CauseTrees,
  tried: Int,
  queue: VisitQueue,
  symptom: Str,
  causes: [Size],
) -> Bool {
  tried >= 0
    and (every at in 0..tried { not trees.fits(at, symptom, causes) })
    and (every at in 0..trees.nodes.size {
      if is_next(trees.nodes, at, tried, symptom, causes) { queue.has(at) }
    })
    and every visit in queue.all() { is_sound(trees.nodes, visit, symptom, causes) }
}

proof fn skips_no_promising_node(nodes: [Node], tried: Int, at: Int, symptom: Str, causes: [Size]) {
  require are_trees(nodes), 0 <= tried <= at < nodes.size
  require every older in 0..=at { not is_next(nodes, older, tried, symptom, causes) }
  claim not nodes[at].is_promising(symptom, causes)
  decreases at

  node = nodes[at]
  if node.parent is some(above) and above >= tried {
    skips_no_promising_node(nodes, tried, above, symptom, causes)
    depth = nodes[above].depth
    fewer_leave_room(node.causes[..node.depth], causes, node.causes.size, depth)
  }
}

proof fn skips_no_fit(trees: CauseTrees, tried: Int, end: Int, symptom: Str, causes: [Size]) {
  require tried >= 0, end <= trees.nodes.size
  require every at in 0..end { not is_next(trees.nodes, at, tried, symptom, causes) }
  claim every at in tried..end { not trees.nodes[at].is_promising(symptom, causes) } by {
    skips_no_promising_node(trees.nodes, tried, at, symptom, causes)
  }

  claim every at in tried..end { not trees.fits(at, symptom, causes) }
}

// A promising child has a promising parent, which queues it.
proof fn queues_promising_children(nodes: [Node], queue: VisitQueue, symptom: Str, causes: [Size]) {
  require are_trees(nodes)
  claim every at, node in nodes {
    if node.is_promising(symptom, causes) and node.parent is some(above) {
      above < at
        and nodes[above].is_promising(symptom, causes)
        and if nodes[above].has_queued(queue, causes, nodes[above].causes.size) { queue.has(at) }
    }
  } by {
    if node.parent is some(parent) {
      fewer_leave_room(node.causes[..node.depth], causes, node.causes.size, nodes[parent].depth)
    }
  }
}

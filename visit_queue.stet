// The nodes that a lookup in the cause trees has yet to try, which it takes oldest first.

// A node to try, and how many of the run's causes it took to match those that lead to it.
pub data Visit { node: Size, used: Size }

fn is_older(a: Visit, b: Visit) -> Bool { a.node < b.node }

pub type VisitQueue { visits: Heap<Visit> = Heap() }
  claim is_heap(@visits.items(), is_older)

// What other modules' claims may read of a queue.
pub spec fn VisitQueue.all(self) -> [Visit] { @visits.items() }

pub spec fn VisitQueue.has(self, node: Int) -> Bool {
  any visit in @all() { visit.node == node }
}

pub spec fn VisitQueue.keeps(self, older: VisitQueue) -> Bool {
  every node: Int {
    if older.has(node) { @has(node) }
  }
}

// A lookup starts at the root of each tree, with none of the run's causes used.
pub fn VisitQueue.of_roots(roots: [Size]) -> VisitQueue {
  claim every root in roots { result.has(root) }
  claim every visit in result.all() { visit.used == 0 and roots.has(visit.node) }

  var queue = VisitQueue {}
  for root in roots { queue.add(Visit { node: root, used: 0 }) }

  queue
}

fn VisitQueue.add(edit self, visit: Visit) {
  claim @keeps(old self) and @has(visit.node)
  claim every each in @all() { each == visit or (old self).all().has(each) }

  @visits.push(visit, is_older)
}

pub fn VisitQueue.take_oldest(edit self) -> Visit? {
  claim every each in @all() { (old self).all().has(each) }
  claim if result is some(visit) { (old self).all().has(visit) }
  claim every node: Int {
    if (old self).has(node) {
      result is some(visit) and (node == visit.node or node > visit.node and @has(node))
    }
  }

  @visits.pop(is_older)
}

// With more than this many, it's quicker to look up each choice than to scan them for each child.
const few_children = 8

// Adds each child whose cause is among the choices, which come after `used` of the run's causes.
pub fn VisitQueue.add_matches(edit self, children: Map<Size, Size>, choices: [Size], used: Size) {
  claim @keeps(old self)
  claim every visit in @all() {
    (old self).all().has(visit) or is_match(visit, children, choices, used)
  }

  claim every cause in choices {
    if children.get(cause) is some(child) { @has(child) }
  }

  if children.size <= few_children {
    for cause, child in children {
      invariant every each in choices {
        if children.get(each) is some(node) { _rest.has(each) or @has(node) }
      }

      if choices.find(cause) is some(at) { @add(Visit { node: child, used: used + at + 1 }) }
    }
  } else {
    for at, cause in choices {
      if children.get(cause) is some(child) and choices.find(cause) == at {
        @add(Visit { node: child, used: used + at + 1 })
      }
    }
  }
}

// Whether the visit is to a child whose cause is among the choices, and matches it as early as it
// can.
pub spec fn is_match(visit: Visit, children: Map<Size, Size>, choices: [Size], used: Int) -> Bool {
  skipped = visit.used - used - 1
  choices.get(skipped) is some(cause)
    and choices.find(cause) == skipped
    and children.get(cause) == visit.node
}

// Finds the oldest of many findings that fits a run, without trying them all. Causes are numbers
// here.
//
// The findings that have one symptom and as many causes form a tree, with a node for each. A node
// branches off an older one at the first cause where they differ. So the causes that findings begin
// with are matched once for them all, and a run that can't match them skips the whole branch. So
// does one that lacks a later cause that the whole branch shares.

type Node {
  causes: List<Size>,
  depth: Size,  // How many of its causes lead to it from the root.

  // Those of its other causes that every node below it has too. The last come first, since the runs
  // of one test tend to begin alike.
  shared: List<Size>,

  // Its children, by the position where they differ from it, and then by their cause there.
  branches: Map<Size, Map<Size, Size>> = Map(),
}

fn Node.new(causes: [Size], depth: Size) -> Node {
  Node { causes, depth, shared: causes[depth..].reversed() }
}

fn Node.child(self, position: Size, cause: Size) -> Size? {
  (try @branches.get(position)).get(cause)
}

// Node n is finding n.
pub type CauseTrees { nodes: List<Node> = [], roots: Map<Text, List<Size>> = Map() }

pub fn CauseTrees.new() -> CauseTrees { CauseTrees {} }

// Adds the next finding, which has to differ from all the others.
pub fn CauseTrees.add(edit self, symptom: Str, causes: [Size]) {
  // Runs come with the fewest faults first, so a symptom's older trees never grow again.
  root = @roots.get(symptom)?.last() else return @plant(symptom, causes)
  if @nodes[root].causes.size != causes.size { return @plant(symptom, causes) }

  present = Set.of(causes)
  var at = root
  loop {
    @keep_shared(at, present)
    position = @nodes[at].first_difference(causes)
    at = @nodes[at].child(position, causes[position]) else return @attach(at, position, causes)
  }
}

fn CauseTrees.plant(edit self, symptom: Str, causes: [Size]) {
  @roots.get_or_insert(symptom, []).push(@nodes.size)
  @nodes.push(Node.new(causes, 0))
}

fn CauseTrees.attach(edit self, parent: Size, position: Size, causes: [Size]) {
  added = @nodes.size
  @nodes[parent].branches.get_or_insert(position, Map())[causes[position]] = added
  @nodes.push(Node.new(causes, position + 1))
}

fn CauseTrees.keep_shared(edit self, at: Size, present: Set<Size>) {
  @nodes[at].shared.retain(cause => present.has(cause))
}

fn Node.first_difference(self, causes: [Size]) -> Size {
  for position in @depth..@causes.size {
    if @causes[position] != causes[position] { return position }
  }

  panic("a finding was added twice")
}

// Tries the nodes oldest first, so the first that fits is the answer.
pub fn CauseTrees.oldest_fit(self, symptom: Str, causes: [Size]) -> Size? {
  var pending = Pending {}
  for root in try @roots.get(symptom) { pending.add(Visit { node: root, used: 0 }) }

  present = Set.of(causes)
  while pending.take_oldest() is some(visit) {
    node = @nodes[visit.node]
    if node.shared.all(cause => present.has(cause))
        and node.follow(causes, visit.used, edit pending) {
      return visit.node
    }
  }

  none
}

// Matches the rest of the node's causes, each as early as it can, and returns whether they were all
// there. On the way, it queues the branches that the run could take.
fn Node.follow(self, causes: [Size], start: Size, edit pending: Pending) -> Bool {
  spare = causes.size - @causes.size
  if start > @depth + spare { return false }
  var used = start
  for position in @depth..@causes.size {
    // A later match would leave too few of the run's causes for the rest.
    choices = causes[used..position + spare + 1]
    if @branches.get(position) is some(children) { pending.add_matches(children, choices, used) }
    skipped = choices.find(@causes[position]) else return false
    used += skipped + 1
  }

  true
}

// A node to try, and how many of the run's causes it took to match those that lead to it.
data Visit { node: Size, used: Size }

fn is_older(a: Visit, b: Visit) -> Bool { a.node < b.node }

type Pending { visits: Heap<Visit> = Heap() }

fn Pending.add(edit self, visit: Visit) { @visits.push(visit, is_older) }

fn Pending.take_oldest(edit self) -> Visit? { @visits.pop(is_older) }

// With more than this many, it's quicker to look up each choice than to scan them for each child.
const few_children = 8

// Adds each child whose cause is among the choices, which come after `used` of the run's causes.
fn Pending.add_matches(edit self, children: Map<Size, Size>, choices: [Size], used: Size) {
  if children.size <= few_children {
    for cause, child in children {
      if choices.find(cause) is some(at) { @add(Visit { node: child, used: used + at + 1 }) }
    }
  } else {
    for at, cause in choices {
      if children.get(cause) is some(child) and choices.find(cause) == at {
        @add(Visit { node: child, used: used + at + 1 })
      }
    }
  }
}

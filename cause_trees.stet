// Finds the oldest of many findings that fits a run, without trying them all. Causes are numbers
// here.
//
// The findings that have one symptom and as many causes form a tree, with a node for each. A node
// branches off an older one at the first cause where they differ. So the causes that findings begin
// with are matched once for them all, and a run that can't match them skips the whole branch. So
// does one that lacks a later cause that the whole branch shares.
import ./finding_rules { appear_in_order }
import ./visit_queue { Visit, VisitQueue }

part proofs/cause_trees

type Node {
  causes: List<Size>,
  depth: Size,  // How many of its causes lead to it from the root.

  // Those of its other causes that every node below it has too. The last come first, since the runs
  // of one test tend to begin alike.
  shared: List<Size>,

  // Its children, by the position where they differ from it, and then by their cause there.
  branches: Map<Size, Map<Size, Size>> = Map(),

  symptom: ProofOnly<Text>,
  parent: ProofOnly<Size?>,
}

fn Node.new(
  causes: [Size],
  depth: Size,
  symptom: ProofOnly<Text>,
  parent: ProofOnly<Size?>,
) -> Node {
  claim result.causes == causes and result.depth == depth and result.branches.is_empty()
  claim result.symptom == symptom and result.parent == parent
  claim depth <= causes.size and every cause in result.shared { causes.has(cause) }
  claim every cause in causes { result.needs(cause) }

  Node { causes, depth, shared: causes[depth..].reversed(), symptom, parent }
}

fn Node.child(self, position: Size, cause: Size) -> Size? {
  (try @branches.get(position)).get(cause)
}

// Node n is finding n.
pub type CauseTrees { nodes: List<Node> = [], roots: Map<Text, List<Size>> = Map() }
  claim are_trees(@nodes)
  claim are_roots(@roots, @nodes)

// What other modules' claims may read of the findings.
pub spec fn CauseTrees.count(self) -> Int { @nodes.size }
pub spec fn CauseTrees.symptom(self, at: Int) -> Text? { (try @nodes.get(at)).symptom }

pub spec fn CauseTrees.causes(self, at: Int) -> [Size] {
  if @nodes.get(at) is some(node) { node.causes } else { [] }
}

// Whether these are the older findings, and then one more.
pub spec fn CauseTrees.extends(self, older: CauseTrees, symptom: Str, causes: [Size]) -> Bool {
  @count() == older.count() + 1
    and @symptom(older.count()) == symptom
    and @causes(older.count()) == causes
    and @keeps(older)
}

pub spec fn CauseTrees.keeps(self, older: CauseTrees) -> Bool {
  every at in 0..older.count() {
    @symptom(at) == older.symptom(at) and @causes(at) == older.causes(at)
  }
}

pub spec fn CauseTrees.fits(self, at: Int, symptom: Str, causes: [Size]) -> Bool {
  @symptom(at) == symptom and appear_in_order(@causes(at), causes)
}

pub fn CauseTrees.new() -> CauseTrees { CauseTrees {} }

// Adds the next finding, which has to differ from all the others.
pub fn CauseTrees.add(edit self, symptom: Str, causes: [Size]) {
  claim @extends(old self, symptom, causes)

  // Runs come with the fewest faults first, so a symptom's older trees never grow again.
  root = @roots.get(symptom)?.last() else return @plant(symptom, causes)
  if @nodes[root].causes.size != causes.size { return @plant(symptom, causes) }

  present = Set.of(causes)
  var at = root
  loop {
    invariant @count() == (old self).count() and @keeps(old self)
    invariant belongs_below(@nodes, at, causes) and @symptom(at) == symptom

    @keep_shared(at, present)
    position = @nodes[at].first_difference(causes)
    at = @nodes[at].child(position, causes[position]) else return @attach(at, position, causes)
  }
}

fn CauseTrees.plant(edit self, symptom: Str, causes: [Size]) {
  claim @extends(old self, symptom, causes)

  @roots.get_or_insert(symptom, []).push(@nodes.size)
  @nodes.push(Node.new(causes, 0, proof_only(symptom), proof_only(none)))
}

fn CauseTrees.attach(edit self, parent: Size, position: Size, causes: [Size]) {
  proved require parent < @nodes.size and @nodes[parent].could_branch(position, causes)
  proved require @nodes[parent].child(position, causes[position]) is none
  proved require every cause in @nodes[parent].shared { causes.has(cause) }
  claim @extends(old self, (old @nodes)[parent].symptom, causes)

  added = @nodes.size
  @nodes[parent].branches.get_or_insert(position, Map())[causes[position]] = added
  @nodes.push(Node.new(causes, position + 1, @nodes[parent].symptom, proof_only(parent)))
}

fn CauseTrees.keep_shared(edit self, at: Size, present: Set<Size>) {
  proved require at < @nodes.size
  proved require if @nodes[at].parent is some(parent) {
    every cause in @nodes[parent].shared { present.has(cause) }
  }

  claim identical(@nodes, (old @nodes).with_item_at(at, Node {
    ..(old @nodes)[at],
    shared: @nodes[at].shared,
  }))

  claim every cause in @nodes[at].shared { present.has(cause) }

  @nodes[at].shared.retain(cause => present.has(cause))
}

fn Node.first_difference(self, causes: [Size]) -> Size {
  claim @depth <= result < @causes.size
    and every at in @depth..result { causes.get(at) == @causes[at] }

  for position in @depth..@causes.size {
    if @causes[position] != causes[position] { return position }
  }

  panic("a finding was added twice")
}

// Tries the nodes oldest first, so the first that fits is the answer.
pub fn CauseTrees.look_up(self, symptom: Str, causes: [Size]) -> Size? {
  claim if result is some(oldest) { @fits(oldest, symptom, causes) }
  claim every at in 0..(result else @count()) { not @fits(at, symptom, causes) }

  proof if not @roots.has(symptom) { skips_no_fit(self, 0, @nodes.size, symptom, causes) }
  var queue = VisitQueue.of_roots(try @roots.get(symptom))
  present = Set.of(causes)
  spec var tried = 0
  while queue.take_oldest() is some(visit) {
    invariant has_missed_nothing(self, tried, queue, symptom, causes)

    proof skips_no_fit(self, tried, visit.node, symptom, causes)

    node = @nodes[visit.node]
    if node.shared.all(cause => present.has(cause))
        and node.match_and_queue_branches(causes, visit.used, edit queue) {
      return visit.node
    }

    proof queues_promising_children(@nodes, queue, symptom, causes)
    spec tried = max(tried, visit.node + 1)
  }

  proof skips_no_fit(self, tried, @nodes.size, symptom, causes)
  none
}

// Matches the rest of the node's causes, each as early as it can, and returns whether they were all
// there. On the way, it queues the branches that the run could take. The two jobs share one pass,
// since each branch starts from the match so far.
fn Node.match_and_queue_branches(
  self,
  causes: [Size],
  start: Size,
  edit queue: VisitQueue,
) -> Bool {
  proved require @depth <= @causes.size and first_appear_by(@causes[..@depth], causes, start)
  claim result == appear_in_order(@causes, causes)
  claim queue.keeps(old queue)
  claim every visit in queue.all() { (old queue).all().has(visit) or @leads_to(visit, causes) }
  claim @has_queued(queue, causes, @causes.size)

  spare = causes.size - @causes.size
  proof stays_out_of_reach(@causes, causes, @depth)
  if start > @depth + spare { return false }
  var used = start
  for position in @depth..@causes.size {
    invariant used <= position + spare and first_appear_by(@causes[..position], causes, used)
    invariant queue.keeps(old queue)
    invariant every visit in queue.all() {
      (old queue).all().has(visit) or @leads_to(visit, causes)
    }

    invariant @has_queued(queue, causes, position)

    // A later match would leave too few of the run's causes for the rest.
    choices = causes[used..position + spare + 1]
    proof matches_among_choices(@causes, causes, position, used, choices)
    proof stays_out_of_reach(@causes, causes, position + 1)
    if @branches.get(position) is some(children) { queue.add_matches(children, choices, used) }
    skipped = choices.find(@causes[position]) else return false
    used += skipped + 1
  }

  true
}

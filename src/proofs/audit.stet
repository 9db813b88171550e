// Proves that a finished audit has been along every line.
part of audit

spec fn Audit.has_tallies_of(self, wins: [List<Action>]) -> Bool {
  @tallies.size == wins.size and every i in 0..wins.size {
    every deed: Deed {
      (@tallies[i].get(deed) else 0) == times(@puzzle, wins[i], deed)
    }
  }
}

spec fn Audit.arrives_in(self, from: Node, move: Move, seen: Set<Node>) -> Bool {
  match @arrival(from, move) {
    some(:node(next)) => seen.has(next)
    some(:end) => true
    none => false
  }
}

spec fn Audit.leads_into(self, from: Node, seen: Set<Node>) -> Bool {
  every move in legal_moves(@rules, from.now) { @arrives_in(from, move, seen) }
}

// The node that a line leads to.
spec fn Audit.follow(self, root: Node, line: [Move]) -> Node? {
  last = line.last() else return root
  if @arrival(try @follow(root, line[..line.size - 1]), last) is some(:node(next)) {
    next
  } else {
    none
  }
}

spec fn Audit.is_count_of(self, done: [Int], line: [Move]) -> Bool {
  done.size == @deeds.size
    and every i in 0..done.size { done[i] <= times_made(@puzzle, @rules, line, @deeds[i]) }
}

proof fn stays_inside(plan: Audit, seen: Set<Node>, root: Node, line: [Move]) {
  require seen.has(root), root.now == plan.rules.start, plan.is_count_of(root.done, [])
  require every each in seen { plan.leads_into(each, seen) }
  claim if played(plan.rules, line) is some(end) and end.outcome == :done {
    plan.follow(root, line) is some(node)
      and seen.has(node)
      and node.now == end.now
      and plan.is_count_of(node.done, line)
  }

  if not line.is_empty() { stays_inside(plan, seen, root, line[..line.size - 1]) }
}

proof fn accounts_for(
  plan: Audit,
  wins: [List<Action>],
  seen: Set<Node>,
  root: Node,
  line: [Move],
) {
  require seen.has(root), root.now == plan.rules.start, plan.is_count_of(root.done, [])
  require every each in seen { plan.leads_into(each, seen) }
  require plan.has_tallies_of(wins)
  claim is_accounted_for(plan.puzzle, plan.rules, wins, line)

  if line.last() is some(last) and played(plan.rules, line) is some(end) and end.outcome == :won {
    earlier = line[..line.size - 1]
    stays_inside(plan, seen, root, earlier)
    if plan.follow(root, earlier) is some(node)
        and deed_made(plan.puzzle, plan.rules, last) is some(deed)
        and plan.counted(node.done, deed) is some(done) {
      prove plan.arrives_in(node, last, seen)
      prove plan.is_count_of(done, line)
      prove every i in 0..wins.size {
        if plan.covers(done, plan.tallies[i]) { includes(plan.puzzle, plan.rules, line, wins[i]) }
      }
    }
  } else if not line.is_empty() {
    stays_inside(plan, seen, root, line[..line.size - 1])
  }
}

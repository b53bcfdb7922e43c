// A second search, for a pair that the first gave up on. The first takes the lemma's assumptions as
// they're written, so it guesses at each link of a shuffled chain. This one looks only for a way to
// meet them all, and so can take next whichever has the fewest candidates.
part of search

// Returns the work that it took, too.
fn find_answer(problem: Problem, start: Branch, work_limit: Int) -> (Branch?, Size) {
  proved require problem.is_valid()

  var search = BestSearch { pending: [], work: 0 }
  answer = search.meet_all(problem, start, problem.patterns.assumptions, work_limit)
  (answer, Size(search.work))
}

// Finishes the branch so that it meets each of these assumptions.
// allow(may-not-terminate): each call takes some work, and that's limited
fn BestSearch.meet_all(
  edit self,
  problem: Problem,
  take branch: Branch,
  assumptions: [NodeId],
  work_limit: Int,
) -> Branch? {
  proved require problem.is_valid()

  if @work >= work_limit { return none }
  @work += branch.bindings.size + branch.choices.size  // for the copy that made this branch
  if not @propagate(problem, edit branch) or not @is_promising(problem, branch) { return none }

  var ways = List<List<Constraint>>(), rest = copy assumptions
  if branch.choices.pop() is some(pair) {
    ways = [[pair.0, pair.1], [swapped(pair).0, swapped(pair).1]]
  } else {
    options = assumptions.map(pattern => @ways_to_meet(problem, branch, pattern))
    next = options.find_min_by(it => it.size) else return branch
    ways = options[next]
    _ = rest.remove(next)
  }

  for constraints in ways {
    answer = @meet_all(problem, Branch { ..copy branch, constraints }, rest, work_limit)
    if answer is not none { return answer }
  }

  none
}

fn BestSearch.ways_to_meet(
  edit self,
  problem: Problem,
  branch: Branch,
  pattern: NodeId,
) -> List<List<Constraint>> {
  proved require problem.is_valid()

  var ways = List<List<Constraint>>()
  for target in problem.targets.assumptions {
    constraint = Constraint { pattern, target }
    if @may_fit(problem, branch, constraint) { ways.push([constraint]) }
  }

  ways
}

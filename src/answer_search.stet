// A second search, for a pair that the first gave up on. The first takes the lemma's assumptions as
// they're written, so it guesses at each link of a shuffled chain. This one looks only for a way to
// meet them all, and so can take next whichever has the fewest candidates.
part of search

// Returns a substitution that leaves no assumption, if it finds one, and the work that it took.
// This search isn't proved, so what it finds is checked.
fn find_answer(
  problem: Problem,
  lemma: Sequent,
  request: Sequent,
  work_limit: Int,
) -> (Substitution?, Size) {
  proved require problem.is_valid()
  claim if result.0 is some(answer) {
    fits(problem.swaps, lemma, request, answer)
      and count_unmet(problem.swaps, lemma, request, answer) == 0
  }

  var search = AnswerSearch { work_limit }
  start = problem.start(lemma.variable_count)
  finished =
    search.meet_all(problem, start, problem.patterns.assumptions) else return (none, search.work)
  answer = problem.substitution(finished, request.variable_count)
  if matches.verify(problem.swaps, lemma, request, answer)?.answers_request() != true {
    panic("the second search only proposes answers")
  }

  (answer, search.work)
}

type AnswerSearch { work_limit: Int, work: Size = 0 }

// Finishes the branch so that it meets each of these assumptions.
// allow(may-not-terminate): each call takes some work, and that's limited
fn AnswerSearch.meet_all(
  edit self,
  problem: Problem,
  take branch: Branch,
  assumptions: [NodeId],
) -> Branch? {
  proved require problem.is_valid()

  if @work >= @work_limit or not problem.advance(edit branch, edit @work) { return none }

  var ways = List<List<Constraint>>(), rest = copy assumptions
  if branch.choices.pop() is some(pair) {
    ways = [[pair.0, pair.1], [swapped(pair).0, swapped(pair).1]]
  } else {
    options = assumptions.map(pattern => @ways_to_meet(problem, branch, pattern))
    next = options.find_min_by(it => it.size) else return branch
    ways = options[next]
    _ = rest.remove(next)
  }

  for constraints in ways {
    answer = @meet_all(problem, Branch { ..copy branch, constraints }, rest)
    if answer is not none { return answer }
  }

  none
}

fn AnswerSearch.ways_to_meet(
  edit self,
  problem: Problem,
  branch: Branch,
  pattern: NodeId,
) -> List<List<Constraint>> {
  proved require problem.is_valid()

  var ways = List<List<Constraint>>()
  for target in problem.targets.assumptions {
    constraint = Constraint { pattern, target }
    if problem.may_fit(branch, constraint, edit @work) { ways.push([constraint]) }
  }

  ways
}

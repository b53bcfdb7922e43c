// The first search. It matches the conclusion and then each of the lemma's assumptions as they're
// written, and also tries leaving each one unmet.
part of search

fn find_best(problem: Problem, lemma: Sequent, request: Sequent, work_limit: Int) -> Outcome {
  proved require problem.is_of(lemma, request)
  claim if result.substitution is some(found) { fits(problem.swaps, lemma, request, found) }
  claim if result.gave_up { result.work >= work_limit }
  claim every other: Substitution {
    if fits(problem.swaps, lemma, request, other) and not result.gave_up {
      result.substitution is some(found)
        and count_unmet(problem.swaps, lemma, request, found)
          <= count_unmet(problem.swaps, lemma, request, other)
    }
  }

  var search = BestSearch {
    pending: [Attempt { branch: problem.start(lemma.variable_count) }],
    work: problem.patterns.nodes.size + problem.targets.nodes.size,
  }

  while search.work < work_limit and search.pending.pop() is some(attempt) {
    invariant search.is_sound(problem)
    invariant every values: Substitution {
      if problem.is_match(values) { search.covers(problem, values) }
    }

    search.explore(problem, attempt)
  }

  substitution = search.best.map(best => problem.substitution(best.branch, request.variable_count))

  // The loop's invariants are about the graphs, and the claims are about the sequents.
  prove every values: Substitution {
    problem.is_match(values) == fits(problem.swaps, lemma, request, values)
      and problem.unmet_from(0, values) == count_unmet(problem.swaps, lemma, request, values)
  } by {
    graphs_match_as_sequents_do(problem, lemma, request, values)
  }

  prove if search.best is some(best) and substitution is some(found) {
    problem.allows(best.branch, found)
  }

  Outcome { substitution, gave_up: not search.pending.is_empty(), work: search.work }
}

// A branch that has come as far as `next_assumption`, and left `unmet_count` of the earlier unmet.
data Attempt { branch: Branch, next_assumption: Size = 0, unmet_count: Int = 0 }

fn Attempt.given(self, take constraints: List<Constraint>) -> Attempt {
  Attempt { ..self, branch: Branch { ..@branch, constraints } }
}

type BestSearch { pending: List<Attempt>, best: Attempt? = none, work: Size }

fn BestSearch.explore(edit self, problem: Problem, take attempt: Attempt) {
  proved require problem.is_valid() and @is_sound(problem) and problem.is_sound(attempt)
  claim @is_sound(problem)
  claim every values: Substitution {
    if (old self).covers(problem, values) or problem.leads_to(old attempt, values) {
      @covers(problem, values)
    }
  }

  if not problem.advance(edit attempt.branch, edit @work) or not @may_beat_best(problem, attempt) {
    return
  }

  // The attempt that's pushed last is tried first.
  if attempt.branch.choices.pop() is some(pair) {
    @pending.push(attempt.given([swapped(pair).0, swapped(pair).1]))

    // This is `given` without its copy, which would slow a hard pair by a quarter.
    attempt.branch.constraints.push(pair.0)
    attempt.branch.constraints.push(pair.1)
    @pending.push(attempt)
  } else if problem.patterns.assumptions.get(attempt.next_assumption) is some(pattern) {
    attempt.next_assumption += 1
    @pending.push(Attempt { ..attempt, unmet_count: attempt.unmet_count + 1 })
    @try_to_meet(problem, attempt, pattern)
  } else {
    if attempt.unmet_count == 0 { @pending.clear() }
    @best = attempt
  }
}

// Adds an attempt for each of the request's assumptions that the pattern might be.
fn BestSearch.try_to_meet(edit self, problem: Problem, attempt: Attempt, pattern: NodeId) {
  spec targets = problem.targets.assumptions
  proved require every target in targets {
    problem.is_sound(attempt.given([Constraint { pattern, target }]))
  }

  proved require @is_sound(problem)
  claim @is_sound(problem)
  claim every values: Substitution {
    if (old self).covers(problem, values) or any target in targets {
      problem.leads_to(attempt.given([Constraint { pattern, target }]), values)
    } {
      @covers(problem, values)
    }
  }

  for target in reverse problem.targets.assumptions {
    @pending.push(attempt.given([Constraint { pattern, target }]))
  }
}

// Returns false only if the attempt can't leave fewer assumptions unmet than the best so far.
fn BestSearch.may_beat_best(edit self, problem: Problem, attempt: Attempt) -> Bool {
  proved require problem.is_valid()
  claim if result and @best is some(best) { attempt.unmet_count < best.unmet_count }
  claim every values: Substitution {
    if not result and problem.allows(attempt.branch, values) {
      @best is some(best) and best.unmet_count <= problem.cost(attempt, values)
    }
  }

  to_beat = @best?.unmet_count else return true
  var unmet_count = attempt.unmet_count
  for index in attempt.next_assumption..problem.patterns.assumptions.size {
    invariant attempt.unmet_count <= unmet_count
    invariant every values: Substitution {
      if problem.agrees(attempt.branch.bindings, values) {
        unmet_count + problem.unmet_from(index, values) <= problem.cost(attempt, values)
      }
    }

    pattern = problem.patterns.assumptions[index]
    if not problem.may_be_met(attempt.branch, pattern, edit @work) { unmet_count += 1 }
  }

  unmet_count < to_beat
}

fn Problem.may_be_met(self, branch: Branch, pattern: NodeId, edit work: Size) -> Bool {
  proved require @is_valid()
  claim every values: Substitution {
    if @agrees(branch.bindings, values) and @is_met(pattern, values) { result }
  }

  for target in @targets.assumptions {
    if @may_fit(branch, Constraint { pattern, target }, edit work) { return true }
  }

  false
}

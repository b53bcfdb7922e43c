// Why the first search is right. A branch stands for the substitutions that it `allows`. Every
// attempt is sound, so what it allows is a match, and every match stays covered, so none is lost.
part of search

spec fn Problem.is_valid(self) -> Bool {
  spell_out(@patterns.nodes, @patterns.terms)
    and spell_out(@targets.nodes, @targets.terms)
    and are_distinct(@swaps, @targets.terms)
}

spec fn Problem.is_of(self, lemma: Sequent, request: Sequent) -> Bool {
  @patterns.is_of(@swaps, lemma) and @targets.is_of(@swaps, request)
}

spec fn Problem.is_target(self, term: Term, target: NodeId) -> Bool {
  stands_for(@swaps, @targets.terms, target, term)
}

spec fn Problem.holds(self, constraint: Constraint, values: [Term]) -> Bool {
  opaque
  constraint.pattern < @patterns.terms.size
    and @is_target(filled(@patterns.terms[constraint.pattern], values), constraint.target)
}

spec fn Problem.either_holds(self, pair: (Constraint, Constraint), values: [Term]) -> Bool {
  (@holds(pair.0, values) and @holds(pair.1, values))
    or (@holds(swapped(pair).0, values) and @holds(swapped(pair).1, values))
}

spec fn Problem.has_value(self, number: Size, target: NodeId, values: [Term]) -> Bool {
  opaque
  @is_target(filled(:variable(number), values), target)
}

spec fn Problem.split_holds(self, constraint: Constraint, split: Split, values: [Term]) -> Bool {
  match split {
    :mismatch => false
    :variable(number) => @has_value(number, constraint.target, values)
    :in_order(patterns, targets) => patterns.size == targets.size and every i in 0..patterns.size {
      @holds(Constraint { pattern: patterns[i], target: targets[i] }, values)
    }
    :either_order(pair) => @either_holds(pair, values)
  }
}

spec fn Problem.agrees(self, bindings: List<NodeId?>, values: [Term]) -> Bool {
  every number in 0..bindings.size {
    if bindings[number] is some(target) { @has_value(number, target, values) }
  }
}

spec fn Problem.allows(self, branch: Branch, values: [Term]) -> Bool {
  @agrees(branch.bindings, values)
    and (every constraint in branch.constraints { @holds(constraint, values) })
    and every pair in branch.choices { @either_holds(pair, values) }
}

spec fn Problem.is_match(self, values: [Term]) -> Bool {
  @holds(Constraint { pattern: @patterns.conclusion, target: @targets.conclusion }, values)
}

spec fn Problem.is_met(self, pattern: NodeId, values: [Term]) -> Bool {
  any target in @targets.assumptions { @holds(Constraint { pattern, target }, values) }
}

// Counts the lemma's unmet assumptions, from this position on.
spec fn Problem.unmet_from(self, index: Int, values: [Term]) -> Int {
  claim result >= 0
  decreases @patterns.assumptions.size - index

  pattern = @patterns.assumptions.get(index) else return 0
  @unmet_from(index + 1, values) + if @is_met(pattern, values) { 0 } else { 1 }
}

// The assumptions that the attempt has given up on, and the later ones that these values leave
// unmet.
spec fn Problem.cost(self, attempt: Attempt, values: [Term]) -> Int {
  attempt.unmet_count + @unmet_from(attempt.next_assumption, values)
}

spec fn Problem.is_sound(self, attempt: Attempt) -> Bool {
  every values: Substitution {
    if @allows(attempt.branch, values) {
      @is_match(values) and @unmet_from(0, values) <= @cost(attempt, values)
    }
  }
}

// The attempt allows these values, and has given up on no assumption that they meet.
spec fn Problem.leads_to(self, attempt: Attempt, values: [Term]) -> Bool {
  @allows(attempt.branch, values) and @cost(attempt, values) <= @unmet_from(0, values)
}

spec fn Problem.is_finished(self, attempt: Attempt) -> Bool {
  attempt.branch.constraints.is_empty()
    and attempt.branch.choices.is_empty()
    and attempt.next_assumption >= @patterns.assumptions.size
}

spec fn BestSearch.is_sound(self, problem: Problem) -> Bool {
  (every attempt in @pending { problem.is_sound(attempt) })
    and if @best is some(best) {
      problem.is_sound(best) and problem.is_finished(best)
    } else {
      true
    }
}

// The search has found something as good as these values, or can still reach them.
spec fn BestSearch.covers(self, problem: Problem, values: [Term]) -> Bool {
  (@best is some(best) and best.unmet_count <= problem.unmet_from(0, values))
    or any attempt in @pending { problem.leads_to(attempt, values) }
}

proof fn a_variable_has_one_value(
  problem: Problem,
  number: Size,
  a: NodeId,
  b: NodeId,
  values: [Term],
) {
  about problem.has_value(number, a, values), problem.has_value(number, b, values)
  claim if problem.is_valid()
      and problem.has_value(number, a, values)
      and problem.has_value(number, b, values) {
    a == b
  }

  spec terms = problem.targets.terms
  spec value = filled(:variable(number), values)
  if a < terms.size and b < terms.size {
    matches.same_is_symmetric(problem.swaps, value, terms[a])
    matches.same_is_transitive(problem.swaps, terms[a], value, terms[b])
  }
}

proof fn a_constraint_holds_as_its_terms_do(
  problem: Problem,
  constraint: Constraint,
  general: Term,
  special: Term,
  values: [Term],
) {
  require stands_for(problem.swaps, problem.patterns.terms, constraint.pattern, general)
  require stands_for(problem.swaps, problem.targets.terms, constraint.target, special)
  claim problem.holds(constraint, values) == same(problem.swaps, filled(general, values), special)

  spec swaps = problem.swaps
  spec pattern = problem.patterns.terms[constraint.pattern]
  spec target = problem.targets.terms[constraint.target]
  matches.filling_keeps_same(swaps, general, pattern, values)
  matches.same_terms_compare_alike(
    swaps,
    filled(general, values),
    filled(pattern, values),
    special,
    target,
  )
}

proof fn graphs_match_as_sequents_do(
  problem: Problem,
  lemma: Sequent,
  request: Sequent,
  values: [Term],
) {
  require problem.is_of(lemma, request)
  claim problem.is_match(values) == fits(problem.swaps, lemma, request, values)
  claim problem.unmet_from(0, values) == count_unmet(problem.swaps, lemma, request, values)

  spec conclusions = Constraint {
    pattern: problem.patterns.conclusion,
    target: problem.targets.conclusion,
  }

  a_constraint_holds_as_its_terms_do(
    problem, conclusions, lemma.conclusion, request.conclusion, values,
  )
  assumptions_are_counted_alike(problem, lemma, request, values, 0)
}

proof fn assumptions_are_counted_alike(
  problem: Problem,
  lemma: Sequent,
  request: Sequent,
  values: [Term],
  index: Int,
) {
  require problem.is_of(lemma, request)
  require 0 <= index <= lemma.assumptions.size
  claim problem.unmet_from(index, values) == lemma.assumptions[index..].count(
    assumption => not supplies(problem.swaps, request, filled(assumption, values))
  )
  decreases lemma.assumptions.size - index

  if index < lemma.assumptions.size {
    spec pattern = problem.patterns.assumptions[index]
    spec needed = lemma.assumptions[index]
    prove every i in 0..request.assumptions.size {
      problem.holds(Constraint { pattern, target: problem.targets.assumptions[i] }, values)
        == same(problem.swaps, filled(needed, values), request.assumptions[i])
    } by {
      a_constraint_holds_as_its_terms_do(
        problem,
        Constraint { pattern, target: problem.targets.assumptions[i] },
        needed,
        request.assumptions[i],
        values,
      )
    }

    assumptions_are_counted_alike(problem, lemma, request, values, index + 1)
  }
}

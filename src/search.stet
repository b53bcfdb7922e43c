// Looks for the substitution that turns a lemma into a request and leaves the fewest assumptions
// unmet. What it finds is only a proposal, until `matches.verify` has passed it.
//
// Matching with swaps is NP-complete, so the search gives up after an amount of work. It counts
// that and not time, so that the same two sequents always get the same answer.
part answer_search, proofs/search

import ./matches { Substitution, count_unmet, filled, fits, same, supplies }
import ./term { Sequent, Swaps, Term }
import ./term_graph { Graph, NodeId, are_distinct, spell_out, stands_for }

pub const max_work_per_search = 1_000_000

// If the search `gave_up`, there may be a substitution that it didn't find, or a better one.
pub data Outcome { substitution: Substitution?, gave_up: Bool, work: Int }

// The request's variables stand for themselves, and only the lemma's are filled in. If nothing
// fixes the lemma's variable n, it gets the new variable `request.variable_count + n`.
pub fn best_substitution(
  swaps: Swaps,
  lemma: Sequent,
  request: Sequent,
  work_limit: Int = max_work_per_search,
) -> Outcome {
  claim if result.substitution is some(found) { fits(swaps, lemma, request, found) }
  claim if result.gave_up { result.work >= work_limit }

  // Unless it gives up, it misses no match, and no substitution leaves fewer assumptions unmet.
  claim every other: Substitution {
    if fits(swaps, lemma, request, other) and not result.gave_up {
      result.substitution is some(found)
        and count_unmet(swaps, lemma, request, found) <= count_unmet(swaps, lemma, request, other)
    }
  }

  (patterns, targets) = (Graph(swaps, lemma), Graph(swaps, request))
  problem = Problem { swaps, patterns, targets }
  start = problem.start(lemma.variable_count)
  var search = BestSearch { pending: [start], work: patterns.nodes.size + targets.nodes.size }
  while search.work < work_limit and search.pending.pop() is some(branch) {
    invariant search.is_sound(problem)
    invariant every values: Substitution {
      if problem.is_match(values) { search.covers(problem, values) }
    }

    search.explore(problem, branch)
  }

  substitution = search.best.map(best => problem.substitution(best, request.variable_count))

  // The loop's invariants are about the graphs, and the claims are about the sequents.
  prove every values: Substitution {
    problem.is_match(values) == fits(swaps, lemma, request, values)
      and problem.unmet_from(0, values) == count_unmet(swaps, lemma, request, values)
  } by {
    graphs_match_as_sequents_do(problem, lemma, request, values)
  }

  prove if search.best is some(best) and substitution is some(found) { problem.allows(best, found) }

  outcome = Outcome { substitution, gave_up: not search.pending.is_empty(), work: search.work }
  if not outcome.gave_up or lemma.assumptions.is_empty() or request.assumptions.is_empty() {
    return outcome
  }

  // Nothing is better than an answer, so one that passes the check decides the pair.
  (answer, more_work) = find_answer(problem, start, work_limit)
  work = search.work + more_work
  finished = answer else return Outcome { ..outcome, work }
  proposed = problem.substitution(finished, request.variable_count)
  if matches.verify(swaps, lemma, request, proposed)?.answers_request() != true {
    panic("the second search only proposes answers")
  }

  Outcome { substitution: proposed, gave_up: false, work }
}

// The patterns are the lemma's terms, and the targets are the request's.
type Problem { swaps: read Swaps, patterns: read Graph, targets: read Graph }

// A pattern that has to be turned into a target.
data Constraint { pattern: NodeId, target: NodeId }

// A partial answer. The conclusion is matched first, and then each assumption in turn.
data Branch {
  bindings: List<NodeId?>,
  constraints: List<Constraint>,
  // Pairs of arguments, to match either as they are or swapped.
  choices: List<(Constraint, Constraint)> = [],
  next_assumption: Size = 0,
  unmet_count: Int = 0,
}

fn Problem.start(self, variable_count: Size) -> Branch {
  Branch {
    bindings: List.filled(variable_count, none),
    constraints: [Constraint { pattern: @patterns.conclusion, target: @targets.conclusion }],
  }
}

// The variables that the branch leaves open get the numbers from `first_unused` on.
fn Problem.substitution(self, branch: Branch, first_unused: Size) -> Substitution {
  proved require @is_valid()
  claim @agrees(branch.bindings, result)

  values: Substitution = List.filled_by(branch.bindings.size, number => {
    if branch.bindings[number] is some(id) {
      @targets.term(id)
    } else {
      :variable(first_unused + number)
    }
  })

  prove every number in 0..branch.bindings.size {
    if branch.bindings[number] is some(id) { @has_value(number, id, values) }
  } by {
    matches.same_is_reflexive(@swaps, values[number])
  }

  values
}

type BestSearch { pending: List<Branch>, best: Branch? = none, work: Int }

fn BestSearch.explore(edit self, problem: Problem, take branch: Branch) {
  proved require problem.is_valid() and @is_sound(problem) and problem.is_sound(branch)
  claim @is_sound(problem)
  claim every values: Substitution {
    if (old self).covers(problem, values) or problem.leads_to(old branch, values) {
      @covers(problem, values)
    }
  }

  @work += branch.bindings.size + branch.choices.size  // for the copy that made this branch
  if not @propagate(problem, edit branch) or not @is_promising(problem, branch) { return }

  // The branch that's pushed last is tried first.
  if branch.choices.pop() is some(pair) {
    @pending.push(Branch { ..branch, constraints: [swapped(pair).0, swapped(pair).1] })
    @pending.push(Branch { ..branch, constraints: [pair.0, pair.1] })
  } else if problem.patterns.assumptions.get(branch.next_assumption) is some(pattern) {
    branch.next_assumption += 1
    @pending.push(Branch { ..branch, unmet_count: branch.unmet_count + 1 })
    @try_to_meet(problem, branch, pattern)
  } else {
    if branch.unmet_count == 0 { @pending.clear() }
    @best = branch
  }
}

// Adds a branch for each of the request's assumptions that the pattern might be.
fn BestSearch.try_to_meet(edit self, problem: Problem, branch: Branch, pattern: NodeId) {
  spec targets = problem.targets.assumptions
  proved require every target in targets {
    problem.is_sound(Branch { ..branch, constraints: [Constraint { pattern, target }] })
  }

  proved require @is_sound(problem)
  claim @is_sound(problem)
  claim every values: Substitution {
    if (old self).covers(problem, values) or any target in targets {
      problem.leads_to(Branch { ..branch, constraints: [Constraint { pattern, target }] }, values)
    } {
      @covers(problem, values)
    }
  }

  for target in reverse problem.targets.assumptions {
    @pending.push(Branch { ..branch, constraints: [Constraint { pattern, target }] })
  }
}

fn swapped(pair: (Constraint, Constraint)) -> (Constraint, Constraint) {
  (Constraint { ..pair.0, target: pair.1.target }, Constraint { ..pair.1, target: pair.0.target })
}

// Does all the matching that needs no choice, and returns false at a mismatch.
fn BestSearch.propagate(edit self, problem: Problem, edit branch: Branch) -> Bool {
  proved require problem.is_valid()
  claim if result { branch.constraints.is_empty() }
  claim branch.bindings.size == old branch.bindings.size
  claim every values: Substitution {
    problem.allows(old branch, values) == (result and problem.allows(branch, values))
  }

  while branch.constraints.pop() is some(constraint) {
    invariant branch.bindings.size == old branch.bindings.size
    invariant every values: Substitution {
      problem.allows(old branch, values) == problem.allows(branch, values)
    }

    @work += 1
    match problem.split(constraint) {
      :mismatch => return false
      :variable(number) => {
        if not may_bind(branch.bindings[number], constraint.target) { return false }
        branch.bindings[number] = constraint.target
      }
      :in_order(patterns, targets) => add_constraints(edit branch.constraints, patterns, targets)
      :either_order(pair) => branch.choices.push(pair)
    }
  }

  true
}

fn add_constraints(edit constraints: List<Constraint>, patterns: [NodeId], targets: [NodeId]) {
  proved require patterns.size == targets.size
  claim constraints.size == old constraints.size + patterns.size
    and (old constraints).is_prefix_of(constraints)
  claim every i in 0..patterns.size {
    constraints[old constraints.size + i] == Constraint { pattern: patterns[i], target: targets[i] }
  }

  for index, pattern in patterns {
    constraints.push(Constraint { pattern, target: targets[index] })
  }
}

fn may_bind(binding: NodeId?, target: NodeId) -> Bool { binding is none or binding == target }

// What a constraint comes down to.
type Split =
  | mismatch
  | variable(Size)
  | in_order([NodeId], [NodeId])
  | either_order((Constraint, Constraint))

fn Problem.split(self, constraint: Constraint) -> Split {
  proved require @is_valid()
  claim if result is :in_order(patterns, targets) { patterns.size == targets.size }
  claim every values: Substitution {
    @holds(constraint, values) == @split_holds(constraint, result, values)
  }

  match @patterns.nodes[constraint.pattern] {
    :variable(number) => :variable(number)
    :apply(symbol, patterns) => {
      :apply(other, targets) = @targets.nodes[constraint.target] else return :mismatch
      if symbol != other or patterns.size != targets.size { return :mismatch }

      // Swapping two equal arguments would only repeat the search.
      if patterns is [p, q] and targets is [s, t] and p != q and s != t and @swaps.has(symbol) {
        return :either_order(
          (Constraint { pattern: p, target: s }, Constraint { pattern: q, target: t })
        )
      }

      :in_order(patterns, targets)
    }
  }
}

// Returns false only if the branch can't lead to a better answer than the best so far. Without this
// look ahead, a late mismatch would be met again under every combination of the earlier swaps.
fn BestSearch.is_promising(edit self, problem: Problem, branch: Branch) -> Bool {
  proved require problem.is_valid()
  claim if result and @best is some(best) { branch.unmet_count < best.unmet_count }
  claim every values: Substitution {
    if not result and problem.allows(branch, values) {
      @best is some(best) and best.unmet_count <= problem.cost(branch, values)
    }
  }

  for pair in branch.choices {
    if not @pair_may_fit(problem, branch, pair) { return false }
  }

  to_beat = @best?.unmet_count else return true
  var unmet_count = branch.unmet_count
  for index in branch.next_assumption..problem.patterns.assumptions.size {
    invariant branch.unmet_count <= unmet_count
    invariant every values: Substitution {
      if problem.agrees(branch.bindings, values) {
        unmet_count + problem.unmet_from(index, values) <= problem.cost(branch, values)
      }
    }

    if not @may_be_met(problem, branch, problem.patterns.assumptions[index]) { unmet_count += 1 }
  }

  unmet_count < to_beat
}

fn BestSearch.may_be_met(edit self, problem: Problem, branch: Branch, pattern: NodeId) -> Bool {
  proved require problem.is_valid()
  claim every values: Substitution {
    if problem.agrees(branch.bindings, values) and problem.is_met(pattern, values) { result }
  }

  for target in problem.targets.assumptions {
    if @may_fit(problem, branch, Constraint { pattern, target }) { return true }
  }

  false
}

// Tests a constraint as if each use of an unbound variable could be filled differently.
// allow(may-not-terminate): each call goes down a level of the pattern, whose depth the parser limits
fn BestSearch.may_fit(edit self, problem: Problem, branch: Branch, constraint: Constraint) -> Bool {
  proved require problem.is_valid()
  claim every values: Substitution {
    if problem.agrees(branch.bindings, values) and problem.holds(constraint, values) { result }
  }

  @work += 1
  match problem.split(constraint) {
    :mismatch => false
    :variable(number) => may_bind(branch.bindings[number], constraint.target)
    :in_order(patterns, targets) => {
      for index, pattern in patterns {
        if not @may_fit(problem, branch, Constraint { pattern, target: targets[index] }) {
          return false
        }
      }

      true
    }
    :either_order(pair) => @pair_may_fit(problem, branch, pair)
  }
}

fn BestSearch.pair_may_fit(
  edit self,
  problem: Problem,
  branch: Branch,
  pair: (Constraint, Constraint),
) -> Bool {
  proved require problem.is_valid()
  claim every values: Substitution {
    if problem.agrees(branch.bindings, values) and problem.either_holds(pair, values) { result }
  }

  for (first, second) in [pair, swapped(pair)] {
    if @may_fit(problem, branch, first) and @may_fit(problem, branch, second) { return true }
  }

  false
}

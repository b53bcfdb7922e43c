// Looks for the substitution that turns a lemma into a request and leaves the fewest assumptions
// unmet. What it finds is only a proposal, until `matches.verify` has passed it.
//
// Matching with swaps is NP-complete, so a search gives up after an amount of work. It counts that
// and not time, so that the same two sequents always get the same answer.
//
// best_search.stet has the first search, and answer_search.stet has a second, for when that gives
// up. This file runs them, and has the matching that they share.
part answer_search, best_search, proofs/search

import ./matches { Substitution, count_unmet, filled, fits, same, supplies }
import ./term { Sequent, Swaps, Term }
import ./term_graph { Graph, NodeId, are_distinct, spell_out, stands_for }

// Comparing two symbols is one unit of work. A pair that needs both searches may take this twice.
pub const max_work_per_search = 1_000_000

// If the search `gave_up`, there may be a substitution that it didn't find, or a better one.
pub data Outcome { substitution: Substitution?, gave_up: Bool, work: Int }

// The request's variables stand for themselves, and only the lemma's are filled in. If nothing
// fixes the lemma's variable n, it gets the new variable `request.variable_count + n`. Each of
// the two searches has the whole `work_limit`.
pub fn best_substitution(
  swaps: Swaps,
  lemma: Sequent,
  request: Sequent,
  work_limit: Int = max_work_per_search,
) -> Outcome {
  claim if result.substitution is some(found) { fits(swaps, lemma, request, found) }
  claim if result.gave_up { result.work >= work_limit }

  // Unless it gives up, it misses no match, and no substitution leaves fewer assumptions unmet.
  claim every other: Substitution {
    if fits(swaps, lemma, request, other) and not result.gave_up {
      result.substitution is some(found)
        and count_unmet(swaps, lemma, request, found) <= count_unmet(swaps, lemma, request, other)
    }
  }

  (patterns, targets) = (Graph(swaps, lemma), Graph(swaps, request))
  problem = Problem { swaps, patterns, targets }
  first = find_best(problem, lemma, request, work_limit)
  if not first.gave_up or not is_worth_a_second_search(lemma, request) { return first }

  // Nothing is better than an answer, so one decides the pair.
  (answer, more_work) = find_answer(problem, lemma, request, work_limit)
  work = first.work + more_work
  if answer is none { return Outcome { ..first, work } }
  Outcome { substitution: answer, gave_up: false, work }
}

// All that the second search does better is to order the lemma's assumptions. If there are none, it
// would repeat the first. If there are some and the request supplies none, there's no answer.
fn is_worth_a_second_search(lemma: Sequent, request: Sequent) -> Bool {
  not lemma.assumptions.is_empty() and not request.assumptions.is_empty()
}

// The patterns are the lemma's terms, and the targets are the request's.
type Problem { swaps: read Swaps, patterns: read Graph, targets: read Graph }

// A pattern that has to be turned into a target.
data Constraint { pattern: NodeId, target: NodeId }

// A partial substitution, and what it still has to match. Each of the `choices` is a pair of
// arguments, to match either as they are or swapped.
data Branch {
  bindings: List<NodeId?>,
  constraints: List<Constraint>,
  choices: List<(Constraint, Constraint)> = [],
}

fn Problem.start(self, variable_count: Size) -> Branch {
  Branch {
    bindings: List.filled(variable_count, none),
    constraints: [Constraint { pattern: @patterns.conclusion, target: @targets.conclusion }],
  }
}

// The variables that the branch leaves open get the numbers from `first_unused` on.
fn Problem.substitution(self, branch: Branch, first_unused: Size) -> Substitution {
  proved require @is_valid()
  claim @agrees(branch.bindings, result)

  values: Substitution = List.filled_by(branch.bindings.size, number => {
    if branch.bindings[number] is some(id) {
      @targets.term(id)
    } else {
      :variable(first_unused + number)
    }
  })

  prove every number in 0..branch.bindings.size {
    if branch.bindings[number] is some(id) { @has_value(number, id, values) }
  } by {
    matches.same_is_reflexive(@swaps, values[number])
  }

  values
}

fn swapped(pair: (Constraint, Constraint)) -> (Constraint, Constraint) {
  (Constraint { ..pair.0, target: pair.1.target }, Constraint { ..pair.1, target: pair.0.target })
}

// Takes a new branch as far as it goes with no choice, and returns false if it's a dead end.
// Without the look ahead, a late mismatch would be met again under every combination of the earlier
// swaps.
fn Problem.advance(self, edit branch: Branch, edit work: Size) -> Bool {
  proved require @is_valid()
  claim if result { branch.constraints.is_empty() }
  claim every values: Substitution {
    @allows(old branch, values) == (result and @allows(branch, values))
  }

  work += branch.bindings.size + branch.choices.size  // for the copy that made this branch
  if not @propagate(edit branch, edit work) { return false }
  for pair in branch.choices {
    if not @pair_may_fit(branch, pair, edit work) { return false }
  }

  true
}

// Does all the matching that needs no choice, and returns false at a mismatch.
fn Problem.propagate(self, edit branch: Branch, edit work: Size) -> Bool {
  proved require @is_valid()
  claim if result { branch.constraints.is_empty() }
  claim branch.bindings.size == old branch.bindings.size
  claim every values: Substitution {
    @allows(old branch, values) == (result and @allows(branch, values))
  }

  while branch.constraints.pop() is some(constraint) {
    invariant branch.bindings.size == old branch.bindings.size
    invariant every values: Substitution { @allows(old branch, values) == @allows(branch, values) }

    work += 1
    match @split(constraint) {
      :mismatch => return false
      :variable(number) => {
        if not may_bind(branch.bindings[number], constraint.target) { return false }
        branch.bindings[number] = constraint.target
      }
      :in_order(patterns, targets) => add_constraints(edit branch.constraints, patterns, targets)
      :either_order(pair) => branch.choices.push(pair)
    }
  }

  true
}

fn add_constraints(edit constraints: List<Constraint>, patterns: [NodeId], targets: [NodeId]) {
  proved require patterns.size == targets.size
  claim constraints.size == old constraints.size + patterns.size
    and (old constraints).is_prefix_of(constraints)
  claim every i in 0..patterns.size {
    constraints[old constraints.size + i] == Constraint { pattern: patterns[i], target: targets[i] }
  }

  for index, pattern in patterns {
    constraints.push(Constraint { pattern, target: targets[index] })
  }
}

fn may_bind(binding: NodeId?, target: NodeId) -> Bool { binding is none or binding == target }

// What a constraint comes down to.
type Split =
  | mismatch
  | variable(Size)
  | in_order([NodeId], [NodeId])
  | either_order((Constraint, Constraint))

fn Problem.split(self, constraint: Constraint) -> Split {
  proved require @is_valid()
  claim if result is :in_order(patterns, targets) { patterns.size == targets.size }
  claim every values: Substitution {
    @holds(constraint, values) == @split_holds(constraint, result, values)
  }

  match @patterns.nodes[constraint.pattern] {
    :variable(number) => :variable(number)
    :apply(symbol, patterns) => {
      :apply(other, targets) = @targets.nodes[constraint.target] else return :mismatch
      if symbol != other or patterns.size != targets.size { return :mismatch }

      // Swapping two equal arguments would only repeat the search.
      if patterns is [p, q] and targets is [s, t] and p != q and s != t and @swaps.has(symbol) {
        return :either_order(
          (Constraint { pattern: p, target: s }, Constraint { pattern: q, target: t })
        )
      }

      :in_order(patterns, targets)
    }
  }
}

// Tests a constraint as if each use of an unbound variable could be filled differently.
// allow(may-not-terminate): each call goes down a level of the pattern, whose depth the parser limits
fn Problem.may_fit(self, branch: Branch, constraint: Constraint, edit work: Size) -> Bool {
  proved require @is_valid()
  claim every values: Substitution {
    if @agrees(branch.bindings, values) and @holds(constraint, values) { result }
  }

  work += 1
  match @split(constraint) {
    :mismatch => false
    :variable(number) => may_bind(branch.bindings[number], constraint.target)
    :in_order(patterns, targets) => {
      for index, pattern in patterns {
        if not @may_fit(branch, Constraint { pattern, target: targets[index] }, edit work) {
          return false
        }
      }

      true
    }
    :either_order(pair) => @pair_may_fit(branch, pair, edit work)
  }
}

fn Problem.pair_may_fit(
  self,
  branch: Branch,
  pair: (Constraint, Constraint),
  edit work: Size,
) -> Bool {
  proved require @is_valid()
  claim every values: Substitution {
    if @agrees(branch.bindings, values) and @either_holds(pair, values) { result }
  }

  for (first, second) in [pair, swapped(pair)] {
    if @may_fit(branch, first, edit work) and @may_fit(branch, second, edit work) { return true }
  }

  false
}

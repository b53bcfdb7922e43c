// Looks for the substitution that turns a lemma into a request and leaves the fewest assumptions
// unmet. What it finds is only a proposal, until `matches.verify` has passed it.
//
// Matching with swaps is NP-complete, so the search gives up after a number of steps. It counts
// steps and not time, so that the same two sequents always get the same answer.
import ./matches { Substitution }
import ./term { Sequent, Swaps }
import ./term_graph { Graph, NodeId }

pub const max_steps = 1_000_000

// If the search `gave_up`, there may be a substitution that it didn't find, or a better one.
pub data Outcome { substitution: Substitution?, gave_up: Bool, steps: Int }

// The request's variables stand for themselves, and only the lemma's are filled in. If nothing
// fixes the lemma's variable n, it gets the new variable `request.variable_count + n`.
pub fn best_substitution(
  swaps: Swaps,
  lemma: Sequent,
  request: Sequent,
  step_limit: Int = max_steps,
) -> Outcome {
  (patterns, targets) = (Graph(swaps, lemma), Graph(swaps, request))
  problem = Problem { swaps, patterns, targets }
  start = Branch {
    bindings: List.filled(lemma.variable_count, none),
    goals: [Goal { pattern: patterns.conclusion, target: targets.conclusion }],
  }

  var search = Search { pending: [start], steps: patterns.nodes.size + targets.nodes.size }
  while search.steps < step_limit and search.pending.pop() is some(branch) {
    search.explore(problem, branch)
  }

  substitution = search.best.map(best => List.filled_by(lemma.variable_count, number => {
    if best.bindings[number] is some(id) {
      targets.term(id)
    } else {
      :variable(request.variable_count + number)
    }
  }))

  Outcome { substitution, gave_up: not search.pending.is_empty(), steps: search.steps }
}

// The patterns are the lemma's terms, and the targets are the request's.
type Problem { swaps: read Swaps, patterns: read Graph, targets: read Graph }

// A pattern that has to be turned into a target.
data Goal { pattern: NodeId, target: NodeId }

// A partial answer. The conclusion is matched first, and then each assumption in turn.
data Branch {
  bindings: List<NodeId?>,
  goals: List<Goal>,
  choices: List<(Goal, Goal)> = [],  // Pairs of arguments, to match either as they are or swapped.
  next_assumption: Size = 0,
  unmet_count: Int = 0,
}

type Search { pending: List<Branch>, best: Branch? = none, steps: Int }

fn Search.explore(edit self, problem: Problem, take branch: Branch) {
  @steps += branch.bindings.size + branch.choices.size  // for the copy that made this branch
  if not @settle_goals(problem, edit branch) or not @is_promising(problem, branch) { return }

  // The branch that's pushed last is tried first.
  if branch.choices.pop() is some(pair) {
    @pending.push(Branch { ..branch, goals: [swapped(pair).0, swapped(pair).1] })
    @pending.push(Branch { ..branch, goals: [pair.0, pair.1] })
  } else if problem.patterns.assumptions.get(branch.next_assumption) is some(pattern) {
    branch.next_assumption += 1
    @pending.push(Branch { ..branch, unmet_count: branch.unmet_count + 1 })
    for target in reverse problem.targets.assumptions {
      @pending.push(Branch { ..branch, goals: [Goal { pattern, target }] })
    }
  } else {
    if branch.unmet_count == 0 { @pending.clear() }
    @best = branch
  }
}

fn swapped(pair: (Goal, Goal)) -> (Goal, Goal) {
  (Goal { ..pair.0, target: pair.1.target }, Goal { ..pair.1, target: pair.0.target })
}

// Does all the matching that needs no choice, and returns false at a mismatch.
fn Search.settle_goals(edit self, problem: Problem, edit branch: Branch) -> Bool {
  while branch.goals.pop() is some(goal) {
    @steps += 1
    match problem.split(goal) {
      :mismatch => return false
      :variable(number) => {
        if not may_bind(branch.bindings[number], goal.target) { return false }
        branch.bindings[number] = goal.target
      }
      :in_order(patterns, targets) => for index, pattern in patterns {
        branch.goals.push(Goal { pattern, target: targets[index] })
      }
      :either_order(pair) => branch.choices.push(pair)
    }
  }

  true
}

fn may_bind(binding: NodeId?, target: NodeId) -> Bool { binding is none or binding == target }

// What a goal comes down to.
type Split = mismatch | variable(Size) | in_order([NodeId], [NodeId]) | either_order((Goal, Goal))

fn Problem.split(self, goal: Goal) -> Split {
  match @patterns.nodes[goal.pattern] {
    :variable(number) => :variable(number)
    :apply(symbol, patterns) => {
      :apply(other, targets) = @targets.nodes[goal.target] else return :mismatch
      if symbol != other or patterns.size != targets.size { return :mismatch }

      // Swapping two equal arguments would only repeat the search.
      if patterns is [p, q] and targets is [s, t] and p != q and s != t and @swaps.has(symbol) {
        return :either_order((Goal { pattern: p, target: s }, Goal { pattern: q, target: t }))
      }

      :in_order(patterns, targets)
    }
  }
}

// Returns false only if the branch can't lead to a better answer than the best so far. Without this
// look ahead, a late mismatch would be met again under every combination of the earlier swaps.
fn Search.is_promising(edit self, problem: Problem, branch: Branch) -> Bool {
  for pair in branch.choices {
    if not @pair_may_fit(problem, branch, pair) { return false }
  }

  to_beat = @best?.unmet_count else return true
  var unmet_count = branch.unmet_count
  for pattern in problem.patterns.assumptions[branch.next_assumption..] {
    if not problem.targets.assumptions.any(target => @may_fit(problem, branch, Goal {
      pattern,
      target,
    })) {
      unmet_count += 1
    }
  }

  unmet_count < to_beat
}

// Tests a goal as if each use of an unbound variable could be filled differently.
// allow(may-not-terminate): each call goes down a level of the pattern, whose depth the parser limits
fn Search.may_fit(edit self, problem: Problem, branch: Branch, goal: Goal) -> Bool {
  @steps += 1
  match problem.split(goal) {
    :mismatch => false
    :variable(number) => may_bind(branch.bindings[number], goal.target)
    :in_order(patterns, targets) => {
      for index, pattern in patterns {
        if not @may_fit(problem, branch, Goal { pattern, target: targets[index] }) { return false }
      }

      true
    }
    :either_order(pair) => @pair_may_fit(problem, branch, pair)
  }
}

fn Search.pair_may_fit(edit self, problem: Problem, branch: Branch, pair: (Goal, Goal)) -> Bool {
  for (first, second) in [pair, swapped(pair)] {
    if @may_fit(problem, branch, first) and @may_fit(problem, branch, second) { return true }
  }

  false
}

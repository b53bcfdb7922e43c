// Decides whether a tree of steps derives a request from the lemmas on the board. However a
// derivation was found, it's shown only after `is_derivation` has passed it.
import ./matches { Substitution, becomes, filled, same, supplies }
import ./parser { max_symbols, max_term_depth }
import ./state { State }
import ./term { Sequent, Swaps, Term }

pub const max_levels = 4
pub const max_steps = 20

// `premises` has an entry for each of the lemma's assumptions, which is none if the request
// supplies it. A step's goal is the request's formula, or else that assumption of the step above.
pub data Step { lemma_id: Text, substitution: Substitution, premises: List<Step?> }

spec fn Step.size(self) -> Int {
  1 + @premises.sum(premise => if premise is some(below) { below.size() } else { 0 })
}

pub spec fn derives(state: State, swaps: Swaps, request: Sequent, top: Step) -> Bool {
  top.size() <= 20 and proves(state, swaps, request, request.conclusion, top, 4)
}

// The step gives the goal, with at most this many levels.
pub spec fn proves(
  state: State,
  swaps: Swaps,
  request: Sequent,
  goal: Term,
  step: Step,
  levels: Int,
) -> Bool {
  decreases levels

  levels > 0
    and goal.size() <= 256
    and goal.fits_in(64)
    and state.row_on_board(step.lemma_id) is some(lemma)
    and lemma.kind is :proved
    and same(swaps, filled(lemma.sequent.conclusion, step.substitution), goal)
    and step.premises.size == lemma.sequent.assumptions.size
    and (every number in 0..lemma.sequent.variable_count { is_fixed(lemma.sequent, step, number) })
    and every i in 0..step.premises.size {
      needed = filled(lemma.sequent.assumptions[i], step.substitution)
      if step.premises[i] is some(below) {
        proves(state, swaps, request, needed, below, levels - 1)
      } else {
        supplies(swaps, request, needed)
      }
    }
}

// The variable occurs in the lemma's formula, or in an assumption that the request supplies.
spec fn is_fixed(lemma: Sequent, step: Step, number: Int) -> Bool {
  lemma.conclusion.mentions(number) or any i in 0..min(step.premises.size, lemma.assumptions.size) {
    step.premises[i] is none and lemma.assumptions[i].mentions(number)
  }
}

pub fn Step.count(self) -> Int {
  claim result == @size()

  1 + @premises.sum(premise => if premise is some(below) { below.count() } else { 0 })
}

// Counts the symbols in its substitution, and in those of all the steps below it.
pub fn Step.symbol_count(self) -> Int {
  @substitution.sum(value => value.symbol_count())
    + @premises.sum(premise => premise?.symbol_count() else 0)
}

pub fn is_derivation(state: State, swaps: Swaps, request: Sequent, top: Step) -> Bool {
  claim result == derives(state, swaps, request, top)

  top.count() <= max_steps and reaches(state, swaps, request, request.conclusion, top, max_levels)
}

fn reaches(
  state: State,
  swaps: Swaps,
  request: Sequent,
  goal: Term,
  step: Step,
  levels: Int,
) -> Bool {
  claim result == proves(state, swaps, request, goal, step, levels)

  if levels <= 0 or goal.symbol_count() > max_symbols or goal.depth() > max_term_depth {
    return false
  }

  statement = state.on_board(step.lemma_id) else return false
  lemma = statement.sequent
  if statement.kind is not :proved
      or step.premises.size != lemma.assumptions.size
      or guesses_a_value(lemma, step)
      or not becomes(swaps, lemma.conclusion, step.substitution, goal) {
    return false
  }

  for index, assumption in lemma.assumptions {
    is_met = if step.premises[index] is some(below) {
      reaches(state, swaps, request, matches.fill(assumption, step.substitution), below, levels - 1)
    } else {
      request.assumptions.any(given => becomes(swaps, assumption, step.substitution, given))
    }

    if not is_met { return false }
  }

  true
}

fn guesses_a_value(lemma: Sequent, step: Step) -> Bool {
  for number in 0..lemma.variable_count {
    if not lemma.conclusion.has_variable(number) and not is_supplied(lemma, step, number) {
      return true
    }
  }

  false
}

fn is_supplied(lemma: Sequent, step: Step, number: Int) -> Bool {
  for index, assumption in lemma.assumptions {
    if step.premises[index] is none and assumption.has_variable(number) { return true }
  }

  false
}

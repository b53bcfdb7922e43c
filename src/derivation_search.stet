// Looks for a derivation with the fewest steps, from the request down. What it finds is only a
// proposal, until `derivation.is_derivation` has passed it.
//
// It gives up after an amount of work. It counts that and not time, so that the same request and
// the same board always get the same answer.
import ./derivation { Step, max_levels, max_steps }
import ./shapes
import ./state { State }
import ./statement { Kind }
import ./term { Sequent, Swaps, Term }
import ./term_graph { NodeId }
import ./term_pool { Pool }

// Comparing two symbols is one unit of work. Anything that takes memory, such as writing a symbol
// into a goal, costs `work_per_item`, so the limit bounds the memory too.
pub const max_work = 10_000_000
const work_per_item = 20

const no_swaps = Set<Text>()

// If the search `gave_up`, there may be a derivation that it didn't find, or a shorter one. It saw
// only the lemmas that are filed under `shapes`, so no other could have changed its outcome.
pub data Outcome { top: Step?, gave_up: Bool, shapes: Set<Text>, work: Int }

pub fn shortest(
  state: State,
  swaps: Swaps,
  request: Sequent,
  work_limit: Int = max_work,
) -> Outcome {
  var planner = Planner { state, swaps, pool: Pool(swaps), patterns: Pool(no_swaps), work_limit }
  goal = planner.pool.add(request.conclusion)
  planner.given = request.assumptions.map(assumption => planner.pool.add(assumption))
  plan = planner.best_plan(goal, max_levels)
  gave_up = planner.has_given_up()
  top = plan.map(id => planner.step(id))
  Outcome { top, gave_up, shapes: take planner.shapes, work: planner.work }
}

// A lemma that some goal may fit.
data Lemma { id: Text, sequent: Sequent, conclusion: NodeId, assumptions: List<Assumption> }

// `suppliers` are the request's assumptions that the lemma's `pattern` may fit.
data Assumption { pattern: NodeId, suppliers: List<NodeId> }

// A step, with the number of steps in its tree.
data Plan { lemma: LemmaId, values: List<NodeId>, premises: List<PlanId?>, step_count: Int }

type LemmaId = Size
type PlanId = Size

// `pool` has the goals and the request's assumptions, whose variables are never filled in.
// `patterns` has the lemmas' terms just as they were written, so they're tried unswapped first.
type Planner {
  state: read State,
  swaps: read Swaps,
  pool: Pool,
  patterns: Pool,
  work_limit: Int,
  work: Int = 0,
  given: List<NodeId> = [],
  shapes: Set<Text> = Set(),
  lemmas: List<Lemma> = [],
  lemma_ids: Map<Text, LemmaId> = Map(),
  candidates: Map<NodeId, List<LemmaId>> = Map(),
  plans: List<Plan> = [],
  best_plans: Map<(NodeId, Int), PlanId?> = Map(),  // by goal and number of levels
}

fn Planner.has_given_up(self) -> Bool { @work > @work_limit }

fn Planner.add_pattern(edit self, term: Term) -> NodeId {
  @work += work_per_item * term.symbol_count()
  @patterns.add(term)
}

// allow(may-not-terminate): a plan's premises are added before it, so their ids are lower
fn Planner.step(edit self, id: PlanId) -> Step {
  plan = @plans[id]
  @work += work_per_item * plan.values.sum(value => @pool.symbol_count(value))
  premises = plan.premises.map(premise => premise.map(below => @step(below)))
  Step {
    lemma_id: @lemmas[plan.lemma].id,
    substitution: plan.values.map(value => @pool.term(value)),
    premises,
  }
}

// Returns the plan with the fewest steps, of those with at most this many levels. It tries fewer
// levels first, so that a short derivation is found before the work runs out.
// allow(may-not-terminate): each call has one level fewer
fn Planner.best_plan(edit self, goal: NodeId, levels: Int) -> PlanId? {
  if levels == 0 { return none }
  if @best_plans.get((goal, levels)) is some(known) { return known }

  var best = @best_plan(goal, levels - 1)
  for lemma in @candidates_for(goal) {
    if not @may_beat(best, lemma, levels) { continue }
    var fillings = @fillings_of(lemma, goal)
    while @may_beat(best, lemma, levels) and @next_filling(edit fillings) is some(values) {
      best = @plan_with(lemma, values, levels, @steps_to_beat(best)) else best
    }
  }

  @best_plans[(goal, levels)] = best
  best
}

// Fewer levels have been tried, so a better plan would use them all, with a step on each.
fn Planner.may_beat(self, best: PlanId?, lemma: LemmaId, levels: Int) -> Bool {
  premise_count = @lemmas[lemma].assumptions.count(it => it.suppliers.is_empty())
  (levels > 1 or premise_count == 0) and max(levels, 1 + premise_count) < @steps_to_beat(best)
}

fn Planner.steps_to_beat(self, best: PlanId?) -> Int {
  if best is some(id) { @plans[id].step_count } else { max_steps + 1 }
}

// Returns the best plan that starts with this step, if it has fewer steps than `to_beat`.
// allow(may-not-terminate): each call has one level fewer
fn Planner.plan_with(
  edit self,
  lemma: LemmaId,
  take values: List<NodeId>,
  levels: Int,
  to_beat: Int,
) -> PlanId? {
  var premises = List<PlanId?>(), step_count = 1
  for index in 0..@lemmas[lemma].assumptions.size {
    @work += work_per_item * @patterns.symbol_count(@lemmas[lemma].assumptions[index].pattern)
    goal = @pool.add_filled(@lemmas[lemma].sequent.assumptions[index], values)
    if @given.has(goal) {
      premises.push(none)
      continue
    }

    if step_count + 1 >= to_beat or not @pool.could_be_posted(goal) { return none }
    below = try @best_plan(goal, levels - 1)
    step_count += @plans[below].step_count
    if step_count >= to_beat { return none }
    premises.push(below)
  }

  @plans.push(Plan { lemma, values, premises, step_count })
  @plans.size - 1
}

// Returns the lemmas on the board whose formulas may become the goal.
fn Planner.candidates_for(edit self, goal: NodeId) -> List<LemmaId> {
  if @has_given_up() { return [] }
  if @candidates.get(goal) is some(known) { return known }

  @work += work_per_item * @pool.symbol_count(goal)
  var found = List<LemmaId>(), state: read State = @state
  for shape in shapes.all(@pool.term(goal)) {
    for row in state.statements.all_with_key(it => it.shape, (Kind.proved.name, shape)) {
      if @has_given_up() { break }
      if may_fit(@pool, @swaps, row.value().sequent.conclusion, goal, edit @work)
          and state.is_on_board(row.value()) {
        found.push(@add_lemma(row.key(), row.value().sequent))
      }
    }

    @shapes.add(shape)
  }

  @candidates[goal] = found
  found
}

fn Planner.add_lemma(edit self, id: Str, sequent: Sequent) -> LemmaId {
  @work += work_per_item
  if @lemma_ids.get(id) is some(known) { return known }
  conclusion = @add_pattern(sequent.conclusion)
  assumptions = sequent.assumptions.map(term => {
    suppliers = @given.filter(given => may_fit(@pool, @swaps, term, given, edit @work))
    Assumption { pattern: @add_pattern(term), suppliers }
  })

  @lemma_ids[id] = @lemmas.size
  @lemmas.push(Lemma { id, sequent, conclusion, assumptions })
  @lemmas.size - 1
}

// Tests a pattern as if each use of a variable could be filled differently.
fn may_fit(pool: Pool, swaps: Swaps, pattern: Term, target: NodeId, edit work: Int) -> Bool {
  work += 1
  :apply(f, xs) = pattern else return true
  :apply(g, ys) = pool.nodes[target] else return false
  if f != g or xs.size != ys.size { return false }
  for index, x in xs {
    if not may_fit(pool, swaps, x, ys[index], edit work) {
      return xs.size == 2
        and swaps.has(f)
        and may_fit(pool, swaps, xs[0], ys[1], edit work)
        and may_fit(pool, swaps, xs[1], ys[0], edit work)
    }
  }

  true
}

// The ways to fill in a lemma for a goal that are still to be tried. `seen` has the bindings that
// have been reached, since several swaps or assumptions may lead to the same ones.
type Fillings { lemma: LemmaId, pending: List<Branch>, seen: Set<List<NodeId?>> = Set() }

// A partial substitution, and the patterns that it still has to turn into their targets.
data Branch { bindings: List<NodeId?>, pairs: List<(NodeId, NodeId)> }

fn Planner.fillings_of(edit self, lemma: LemmaId, goal: NodeId) -> Fillings {
  bindings = List<NodeId?>.filled(@lemmas[lemma].sequent.variable_count, none)
  @work += work_per_item + bindings.size
  Fillings { lemma, pending: [Branch { bindings, pairs: [(@lemmas[lemma].conclusion, goal)] }] }
}

// Returns the next substitution that turns the lemma's formula into the goal and guesses no value.
fn Planner.next_filling(edit self, edit fillings: Fillings) -> List<NodeId>? {
  while not @has_given_up() and fillings.pending.pop() is some(branch) {
    bindings = @match_in_order(branch, edit fillings.pending) else continue
    if not fillings.seen.add(bindings) { continue }
    open = bindings.find(none) else return bindings.filter_map(binding => binding)

    // Only an assumption that the request supplies can give this variable its value.
    lemma = @lemmas[fillings.lemma]
    for index, assumption in lemma.assumptions {
      @work += @patterns.symbol_count(assumption.pattern)
      if not lemma.sequent.assumptions[index].has_variable(open) { continue }
      for given in reverse assumption.suppliers {
        @work += work_per_item + bindings.size
        fillings.pending.push(Branch { bindings, pairs: [(assumption.pattern, given)] })
      }
    }
  }

  none
}

// Matches the branch's pairs with their arguments in order, and returns none at a mismatch. Adds a
// branch to `pending` for each swap that could be made instead.
fn Planner.match_in_order(
  edit self,
  take branch: Branch,
  edit pending: List<Branch>,
) -> List<NodeId?>? {
  while branch.pairs.pop() is some((pattern, target)) {
    @work += 1
    match @patterns.nodes[pattern] {
      :variable(number) => {
        if branch.bindings[number] is some(bound) and bound != target { return none }
        branch.bindings[number] = target
      }
      :apply(symbol, patterns) => {
        :apply(other, targets) = @pool.nodes[target] else return none
        if symbol != other or patterns.size != targets.size { return none }
        if patterns is [p, q] and targets is [s, t] and p != q and s != t and @swaps.has(symbol) {
          @work += work_per_item + branch.bindings.size + branch.pairs.size
          pending.push(Branch { ..branch, pairs: branch.pairs + [(q, s), (p, t)] })
        }

        for index in reverse 0..patterns.size {
          branch.pairs.push((patterns[index], targets[index]))
        }
      }
    }
  }

  branch.bindings
}

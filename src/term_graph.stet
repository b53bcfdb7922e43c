// Numbers a sequent's subterms so that two get the same id just when declared swaps can turn one
// into the other. The search then compares terms by their ids.
part proofs/term_graph

import ./matches { same }
import ./term { Sequent, Swaps, Term }

pub type NodeId = Size
pub type Node = variable(Size) | apply(Text, List<NodeId>)

// `terms` has the term that each node spells out.
pub data Graph {
  nodes: List<Node>,
  terms: ProofOnly<List<Term>>,
  conclusion: NodeId,
  assumptions: List<NodeId>,
}

pub spec fn Graph.is_of(self, swaps: Swaps, sequent: Sequent) -> Bool {
  spell_out(@nodes, @terms)
    and are_distinct(swaps, @terms)
    and stands_for(swaps, @terms, @conclusion, sequent.conclusion)
    and all_stand_for(swaps, @terms, @assumptions, sequent.assumptions)
}

pub spec fn spell_out(nodes: [Node], terms: [Term]) -> Bool {
  nodes.size == terms.size and every id in 0..nodes.size { spells(nodes[id], terms, id) }
}

// A node's arguments come before it.
pub spec fn spells(node: Node, terms: [Term], id: NodeId) -> Bool {
  id < terms.size and match node {
    :variable(m) => terms[id] is :variable(n) and m == n
    :apply(f, ids) => terms[id] is :apply(g, arguments)
      and f == g
      and ids.size == arguments.size
      and every i in 0..ids.size { ids[i] < id and arguments[i] == terms[ids[i]] }
  }
}

pub spec fn are_distinct(swaps: Swaps, terms: [Term]) -> Bool {
  every i in 0..terms.size, j in 0..terms.size {
    if same(swaps, terms[i], terms[j]) { i == j }
  }
}

pub spec fn stands_for(swaps: Swaps, terms: [Term], id: NodeId, term: Term) -> Bool {
  id < terms.size and same(swaps, term, terms[id])
}

pub spec fn all_stand_for(swaps: Swaps, terms: [Term], ids: [NodeId], written: [Term]) -> Bool {
  ids.size == written.size
    and every i in 0..ids.size { stands_for(swaps, terms, ids[i], written[i]) }
}

pub fn Graph.new(swaps: Swaps, sequent: Sequent) -> Graph {
  claim result.is_of(swaps, sequent)

  var builder = Builder {}
  conclusion = builder.add(swaps, sequent.conclusion)
  assumptions = builder.add_all(swaps, sequent.assumptions)
  proof a_valid_builder_has_distinct_terms(swaps, builder)
  Graph { nodes: builder.nodes, terms: builder.terms, conclusion, assumptions }
}

// Returns the term as it was first written.
// allow(may-not-terminate): a node's arguments are added before it, so their ids are lower
pub fn Graph.term(self, id: NodeId) -> Term {
  claim if spell_out(@nodes, @terms) { id < @terms.size and result == @terms[id] }

  match @nodes[id] {
    :variable(number) => :variable(number)
    :apply(symbol, arguments) => :apply(symbol, arguments.map(argument => @term(argument)))
  }
}

// Each node's id is under its `key_of`.
type Builder {
  nodes: List<Node> = [],
  terms: ProofOnly<List<Term>> = proof_only([]),
  ids: Map<Node, NodeId> = Map(),
}

// Puts the arguments in order of their ids, if they may be swapped.
pub fn key_of(swaps: Swaps, node: Node) -> Node {
  if node is :apply(symbol, [left, right]) and right < left and swaps.has(symbol) {
    return :apply(symbol, [right, left])
  }

  node
}

fn Builder.add(edit self, swaps: Swaps, term: Term) -> NodeId {
  proved require @is_valid(swaps)
  claim @is_valid(swaps) and (old @terms).is_prefix_of(@terms)
  claim stands_for(swaps, @terms, result, term)

  match term {
    :variable(number) => @id_for(swaps, :variable(number))
    :apply(symbol, arguments) => {
      ids = @add_all(swaps, arguments)
      @id_for(swaps, :apply(symbol, ids))
    }
  }
}

fn Builder.add_all(edit self, swaps: Swaps, written: [Term]) -> List<NodeId> {
  proved require @is_valid(swaps)
  claim @is_valid(swaps) and (old @terms).is_prefix_of(@terms)
  claim all_stand_for(swaps, @terms, result, written)

  var ids = List<NodeId>()
  for term in written { ids.push(@add(swaps, term)) }

  ids
}

fn Builder.id_for(edit self, swaps: Swaps, take node: Node) -> NodeId {
  proved require @is_valid(swaps)
  proved require if node is :apply(_, ids) {
    every id in ids { id < @nodes.size }
  }

  claim @is_valid(swaps) and (old @terms).is_prefix_of(@terms)
  claim result < @nodes.size and are_alike(swaps, node, @nodes[result])

  key = key_of(swaps, node)
  if @ids.get(key) is some(id) { return id }
  id = @nodes.size
  @terms = proof_only(@terms + [term_of(node, @terms)])
  @nodes.push(node)
  @ids[key] = id
  id
}

// Why a graph has each term once, up to swaps.
part of term_graph

spec fn Builder.is_valid(self, swaps: Swaps) -> Bool {
  spell_out(@nodes, @terms)
    and (every id in 0..@nodes.size { @ids.get(key_of(swaps, @nodes[id])) == id })
    and every key, id in @ids { id < @nodes.size and key_of(swaps, @nodes[id]) == key }
}

spec fn term_of(node: Node, terms: [Term]) -> Term {
  match node {
    :variable(number) => :variable(number)
    :apply(symbol, ids) => :apply(symbol, ids.map(id => terms.get(id) else :variable(0)))
  }
}

// Two nodes that have the same arguments, perhaps swapped.
spec fn are_alike(swaps: Swaps, a: Node, b: Node) -> Bool {
  a == b
    or (a is :apply(f, [p, q])
      and b is :apply(g, [s, t])
      and f == g
      and swaps.has(f)
      and p == t
      and q == s)
}

proof fn a_valid_builder_has_distinct_terms(swaps: Swaps, builder: Builder) {
  require builder.is_valid(swaps)
  claim are_distinct(swaps, builder.terms)

  prove every i in 0..builder.terms.size, j in 0..builder.terms.size {
    if same(swaps, builder.terms[i], builder.terms[j]) { i == j }
  } by {
    same_terms_have_one_id(swaps, builder, i, j)
  }
}

proof fn same_terms_have_one_id(swaps: Swaps, builder: Builder, i: NodeId, j: NodeId) {
  require builder.is_valid(swaps) and i < builder.nodes.size and j < builder.nodes.size
  claim if same(swaps, builder.terms[i], builder.terms[j]) { i == j }
  decreases i

  spec nodes = builder.nodes
  spec terms = builder.terms
  if nodes[i] is :apply(_, xs) and nodes[j] is :apply(_, ys) {
    prove every m in 0..xs.size, n in 0..ys.size {
      if same(swaps, terms[xs[m]], terms[ys[n]]) { xs[m] == ys[n] }
    } by {
      same_terms_have_one_id(swaps, builder, xs[m], ys[n])
    }
  }
}

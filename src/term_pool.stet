// Numbers terms as a Graph does, so that two get the same id just when declared swaps can turn one
// into the other. A Graph is of one sequent, and a pool grows as a search makes new goals.
import ./parser { max_symbols, max_term_depth }
import ./term { Swaps, Term }
import ./term_graph { Node, NodeId, key_of }

data Extent { symbol_count: Int, depth: Int }

pub type Pool {
  swaps: read Swaps,
  pub readonly nodes: List<Node> = [],
  extents: List<Extent> = [],
  ids: Map<Node, NodeId> = Map(),
}

pub fn Pool.new(swaps: Swaps) -> Pool { Pool { swaps } }

pub fn Pool.add(edit self, term: Term) -> NodeId {
  match term {
    :variable(number) => @id_for(:variable(number))
    :apply(symbol, arguments) => @id_for(:apply(symbol, arguments.map(it => @add(it))))
  }
}

// Adds the term with its variable n replaced by `values[n]`.
pub fn Pool.add_filled(edit self, term: Term, values: [NodeId]) -> NodeId {
  match term {
    :variable(number) => values[number]
    :apply(symbol, arguments) =>
      @id_for(:apply(symbol, arguments.map(it => @add_filled(it, values))))
  }
}

fn Pool.id_for(edit self, take node: Node) -> NodeId {
  key = key_of(@swaps, node)
  if @ids.get(key) is some(id) { return id }
  var extent = Extent { symbol_count: 1, depth: 1 }
  if node is :apply(_, arguments) {
    for argument in arguments {
      extent.symbol_count += @extents[argument].symbol_count
      extent.depth = max(extent.depth, 1 + @extents[argument].depth)
    }
  }

  id = @nodes.size
  @nodes.push(node)
  @extents.push(extent)
  @ids[key] = id
  id
}

pub fn Pool.symbol_count(self, id: NodeId) -> Int { @extents[id].symbol_count }

pub fn Pool.could_be_posted(self, id: NodeId) -> Bool {
  @extents[id].symbol_count <= max_symbols and @extents[id].depth <= max_term_depth
}

// Returns the term as it was first written.
// allow(may-not-terminate): a node's arguments are added before it, so their ids are lower
pub fn Pool.term(self, id: NodeId) -> Term {
  match @nodes[id] {
    :variable(number) => :variable(number)
    :apply(symbol, arguments) => :apply(symbol, arguments.map(argument => @term(argument)))
  }
}

// Numbers a sequent's subterms so that two get the same id just when declared swaps can turn one
// into the other. The search then compares terms by their ids.
import ./term { Sequent, Swaps, Term }

pub type NodeId = Size
pub type Node = variable(Size) | apply(Text, List<NodeId>)

pub data Graph { nodes: List<Node>, conclusion: NodeId, assumptions: List<NodeId> }

pub fn Graph.new(swaps: Swaps, sequent: Sequent) -> Graph {
  var builder = Builder {}, assumptions = List<NodeId>()
  conclusion = builder.add(swaps, sequent.conclusion)
  for assumption in sequent.assumptions { assumptions.push(builder.add(swaps, assumption)) }
  Graph { nodes: builder.nodes, conclusion, assumptions }
}

// Returns the term as it was first written.
// allow(may-not-terminate): a node's arguments are added before it, so their ids are lower
pub fn Graph.term(self, id: NodeId) -> Term {
  match @nodes[id] {
    :variable(number) => :variable(number)
    :apply(symbol, arguments) => :apply(symbol, arguments.map(argument => @term(argument)))
  }
}

// A key of `ids` has its arguments in order of their ids, if they may be swapped.
type Builder { nodes: List<Node> = [], ids: Map<Node, NodeId> = Map() }

fn Builder.add(edit self, swaps: Swaps, term: Term) -> NodeId {
  match term {
    :variable(number) => @id_for(:variable(number), :variable(number))
    :apply(symbol, arguments) => {
      var ids = List<NodeId>()
      for argument in arguments { ids.push(@add(swaps, argument)) }
      ordered = if ids.size == 2 and swaps.has(symbol) { ids.sorted() } else { ids }
      @id_for(:apply(symbol, ordered), :apply(symbol, ids))
    }
  }
}

fn Builder.id_for(edit self, take key: Node, take node: Node) -> NodeId {
  if @ids.get(key) is some(id) { return id }
  id = @nodes.size
  @nodes.push(node)
  @ids[key] = id
  id
}

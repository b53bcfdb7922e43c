// Formulas as trees.

// A variable is a number, and its name is kept elsewhere, so nothing that works on terms can depend
// on it. A constant is a symbol that's applied to no arguments.
pub type Term = variable(Size) | apply(Text, List<Term>)

// A conclusion, and the assumptions under which it holds. Its variables are numbered from 0, in the
// order in which they first appear.
pub data Sequent { conclusion: Term, assumptions: List<Term>, variable_count: Size }

// The symbols whose arguments may be swapped, wherever they have exactly two.
pub type Swaps = Set<Text>

pub fn Term.depth(self) -> Int {
  match self {
    :variable(_) => 1
    :apply(_, arguments) => 1 + (arguments.map(argument => argument.depth()).max() else 0)
  }
}

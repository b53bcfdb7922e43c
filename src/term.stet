// Formulas as trees.

// A variable is a number, and its name is kept elsewhere, so nothing that works on terms can depend
// on it. A constant is a symbol that's applied to no arguments.
pub type Term = variable(Size) | apply(Text, List<Term>)

// A conclusion, and the assumptions under which it holds. Its variables are numbered from 0, in the
// order in which they first appear.
pub data Sequent { conclusion: Term, assumptions: List<Term>, variable_count: Size }

// The symbols whose arguments may be swapped, wherever they have exactly two.
pub type Swaps = Set<Text>

pub fn Term.depth(self) -> Int {
  claim every levels: Int { (result <= levels) == @fits_in(levels) }

  :apply(_, arguments) = self else return 1
  var deepest = 0
  for argument in arguments { deepest = max(deepest, argument.depth()) }

  1 + deepest
}

pub spec fn Term.fits_in(self, levels: Int) -> Bool {
  levels >= 1
    and if self is :apply(_, arguments) {
      every argument in arguments { argument.fits_in(levels - 1) }
    }
}

pub spec fn Term.size(self) -> Int {
  :apply(_, arguments) = self else return 1
  1 + arguments.sum(argument => argument.size())
}

pub spec fn Term.mentions(self, number: Int) -> Bool {
  match self {
    :variable(other) => other == number
    :apply(_, arguments) => any argument in arguments { argument.mentions(number) }
  }
}

pub fn Term.symbol_count(self) -> Int {
  claim result == @size()

  match self {
    :variable(_) => 1
    :apply(_, arguments) => 1 + arguments.sum(argument => argument.symbol_count())
  }
}

pub fn Term.has_variable(self, number: Int) -> Bool {
  claim result == @mentions(number)

  match self {
    :variable(other) => other == number
    :apply(_, arguments) => arguments.any(argument => argument.has_variable(number))
  }
}

// Returns the symbols that are applied to two arguments, which are those that a swap could affect.
pub fn Sequent.operators(self) -> Set<Text> {
  claim every symbol: Text { result.has(symbol) == @has_operator(symbol) }

  var operators = Set<Text>()
  @conclusion.add_operators(edit operators)
  for assumption in @assumptions { assumption.add_operators(edit operators) }
  operators
}

fn Term.add_operators(self, edit operators: Set<Text>) {
  claim every symbol: Text {
    operators.has(symbol) == ((old operators).has(symbol) or @has_operator(symbol))
  }

  :apply(symbol, arguments) = self else return
  if arguments.size == 2 { operators.add(symbol) }
  for argument in arguments { argument.add_operators(edit operators) }
}

pub spec fn Sequent.has_operator(self, symbol: Text) -> Bool {
  @conclusion.has_operator(symbol)
    or any assumption in @assumptions { assumption.has_operator(symbol) }
}

pub spec fn Term.has_operator(self, symbol: Text) -> Bool {
  self is :apply(applied, arguments)
    and ((applied == symbol and arguments.size == 2)
      or any argument in arguments { argument.has_operator(symbol) })
}

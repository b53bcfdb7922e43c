// The operators that formulas are written with. A term holds an operator's `symbol`, whichever way
// it was typed, and a higher `precedence` binds more tightly.

pub type Grouping = left | right | neither

// A symbol comes before any other that it starts with, since the parser takes the first that fits.
pub table Infix | symbol: Str | alias: Str | precedence: Int | grouping: Grouping {
  iff           | "<->"       | "↔"        | 1               | :neither
  implies       | "->"        | "→"        | 2               | :right
  either        | "||"        | "∨"        | 3               | :right
  both          | "&&"        | "∧"        | 4               | :right
  equal         | "="         | "="        | 6               | :neither
  unequal       | "!="        | "≠"        | 6               | :neither
  at_most       | "<="        | "≤"        | 6               | :neither
  at_least      | ">="        | "≥"        | 6               | :neither
  less          | "<"         | "<"        | 6               | :neither
  greater       | ">"         | ">"        | 6               | :neither
  divides       | "|"         | "∣"        | 6               | :neither
  element       | "∈"         | "∈"        | 6               | :neither
  subset        | "⊆"         | "⊆"        | 6               | :neither
  plus          | "+"         | "+"        | 7               | :left
  minus         | "-"         | "−"        | 7               | :left
  union         | "∪"         | "∪"        | 7               | :left
  times         | "*"         | "·"        | 8               | :left
  over          | "/"         | "/"        | 8               | :left
  modulo        | "%"         | "%"        | 8               | :left
  intersection  | "∩"         | "∩"        | 8               | :left
  compose       | "∘"         | "∘"        | 8               | :left
  power         | "^"         | "^"        | 10              | :right
}

pub table Prefix | symbol: Str | alias: Str | precedence: Int {
  negation       | "!"         | "¬"        | 5
  opposite       | "-"         | "−"        | 9
}

// The lowest precedence that the left operand can have without parentheses.
pub fn Infix.left_precedence(self) -> Int {
  if @grouping is :left { @precedence } else { @precedence + 1 }
}

// The same for the right operand.
pub fn Infix.right_precedence(self) -> Int {
  if @grouping is :right { @precedence } else { @precedence + 1 }
}

pub fn Infix.with_symbol(symbol: Str) -> Infix? {
  Infix.all.first_where(infix => infix.symbol == symbol)
}

pub fn Prefix.with_symbol(symbol: Str) -> Prefix? {
  Prefix.all.first_where(prefix => prefix.symbol == symbol)
}

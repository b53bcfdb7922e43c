// Reads the formulas of a statement. README.md describes their syntax.
import scan
import unicode
import ./operators { Infix, Prefix }
import ./term { Sequent, Term }

pub const max_symbols = 256
const max_name_bytes = 64

// The store can't read back a tree that's much deeper.
pub const max_term_depth = 64

pub table Problem  | message: Literal {
  missing_operand  | "expected a variable, a name, a number or an opening parenthesis"
  missing_operator | "expected an operator or the end of the formula"
  unclosed         | "expected a closing parenthesis"
  unnamed_variable | "a variable is a question mark and then a name that starts with a letter"
  applied_variable | "a variable can't take arguments"
  dotted_variable  | "a variable's name can't have a dot, so write a function instead"
  raised_variable  | "a variable's name can't have a superscript, so write a function instead"
  chained          | "these operators can't be chained without parentheses"
  long_name        | "a name or a number may have at most 64 bytes"
  final_dot        | "a name or a number can't end with a dot"
  too_many_symbols | "a statement may have at most 256 symbols"
  too_deep         | "a formula may be at most 64 levels deep"
}

// `assumption` is none if the problem is in the conclusion. `column` counts characters from 1.
pub data SyntaxError { problem: Problem, assumption: Size?, column: Int }

// Variable n of the sequent is called `variable_names[n]`, after its question mark.
pub data Parsed { sequent: Sequent, variable_names: List<Text> }

pub fn parse(conclusion: Str, assumptions: [Text]) -> Parsed {
  var parser = Parser { input: scan.new(conclusion) }, assumed = List<Term>()
  concluded = parser.formula()
  for index, assumption in assumptions {
    parser.input = scan.new(assumption)
    parser.assumption = index
    assumed.push(parser.formula())
  }

  variable_count = parser.variable_names.size
  Parsed {
    sequent: Sequent { conclusion: concluded, assumptions: assumed, variable_count },
    variable_names: parser.variable_names,
  }
}

// Returns the symbol that terms use for an infix operator or a function's name.
pub fn parse_operator(text: Str) -> Text? {
  for infix in Infix.all {
    if text == infix.symbol or text == infix.alias { return infix.symbol }
  }

  var parser = Parser { input: scan.new(text) }
  name = parser.name() catch _ { return none }
  if parser.input.is_at_end() { name } else { none }
}

type Parser {
  input: scan.Scanner,
  assumption: Size? = none,
  variable_names: List<Text> = [],
  symbol_count: Int = 0,
}

fn Parser.error(self, problem: Problem) -> SyntaxError {
  column = @input.text_since(0).char_count() + 1
  SyntaxError { problem, assumption: @assumption, column }
}

fn Parser.formula(edit self) -> Term {
  term = @expression(0) catch TooDeep(_) { fail @error(:too_deep) }
  if @input.skip_to_token() is not none { fail @error(:missing_operator) }
  if term.depth() > max_term_depth { fail @error(:too_deep) }
  term
}

// Reads operands for as long as the operators between them have at least this precedence.
fn Parser.expression(edit self, min_precedence: Int) -> Term {
  max_depth 200  // Each level of a term may take two calls, one of them for its parentheses.

  var left = @operand()
  while @next_infix() is some(infix) and infix.precedence >= min_precedence {
    _ = @input.eat(infix.symbol) or @input.eat(infix.alias)
    @count_symbol()
    right = @expression(infix.right_precedence())
    left = :apply(infix.symbol, [left, right])
    if infix.grouping is :neither and @next_infix()?.precedence == infix.precedence {
      fail @error(:chained)
    }
  }

  left
}

// Returns the operator that comes next, without consuming it.
fn Parser.next_infix(edit self) -> Infix? {
  _ = @input.skip_to_token()
  for infix in Infix.all {
    if @input.rest.starts_with(infix.symbol) or @input.rest.starts_with(infix.alias) {
      return infix
    }
  }

  none
}

fn Parser.operand(edit self) -> Term {
  if @input.eat_token("(") {
    inner = @expression(0)
    @close()
    return inner
  }

  @count_symbol()
  for prefix in Prefix.all {
    if @input.eat(prefix.symbol) or @input.eat(prefix.alias) {
      return :apply(prefix.symbol, [@expression(prefix.precedence)])
    }
  }

  if @input.eat("?") { return @variable() }
  if @input.peek() is some(first) and first.is_digit() { return :apply(@number(), []) }
  name = @name() else fail @error(:missing_operand)
  :apply(name, @arguments())
}

fn Parser.variable(edit self) -> Term {
  typed = @typed_name() else fail @error(:unnamed_variable)
  name = @checked_word(with_signs_as_letters(typed))
  @check_variable_name(name)
  if @input.skip_to_token() == some('(') { fail @error(:applied_variable) }
  if @variable_names.find(name) is some(number) { return :variable(number) }
  number = @variable_names.size
  @variable_names.push(name)
  :variable(number)
}

// Each of these signs is another way to type a letter, and would otherwise make a second variable
// that looks just like the first.
fn with_signs_as_letters(name: Str) -> Text {
  name
    .replace("\u{b5}", "\u{3bc}")    // micro
    .replace("\u{2126}", "\u{3a9}")  // ohm
    .replace("\u{212a}", "K")        // kelvin
    .replace("\u{212b}", "\u{c5}")   // angstrom
}

// A dot or a superscript does something to a variable. If it were part of the name that has just
// been read, `?s` and `?sᶜ` would stand for unrelated values.
fn Parser.check_variable_name(self, name: Str) {
  (_, rest) = unicode.split_prefix_where(name, c => c != '.' and not is_superscript_letter(c))
  if rest.is_empty() { return }
  var mistake = @error(if rest.starts_with(".") { :dotted_variable } else { :raised_variable })
  mistake.column -= rest.char_count()
  fail mistake
}

// The letters whose decomposition has the tag <super> in Unicode 17. The library leaves out tags.
fn is_superscript_letter(c: Char) -> Bool {
  Int(c) is 0xaa | 0xba | 0x2b0..=0x2b8 | 0x2e0..=0x2e4 | 0x10fc
    or Int(c) is 0x1d2c..=0x1d2e | 0x1d30..=0x1d3a | 0x1d3c..=0x1d4d | 0x1d4f..=0x1d61 | 0x1d78
    or Int(c) is 0x1d9b..=0x1dbf | 0x2071 | 0x207f | 0x2c7d | 0x2d6f | 0xa69c | 0xa69d | 0xa770
    or Int(c) is 0xa7f1..=0xa7f4 | 0xa7f8 | 0xa7f9 | 0xab5c..=0xab5f | 0xab69
    or Int(c) is 0x10781..=0x10785 | 0x10787..=0x107b0 | 0x107b2..=0x107ba
    or Int(c) is 0x1e030..=0x1e050 | 0x1e06b..=0x1e06d
}

fn Parser.arguments(edit self) -> List<Term> {
  if not @input.eat_token("(") { return [] }
  var arguments: List<Term> = [@expression(0)]
  while @input.eat_token(",") { arguments.push(@expression(0)) }
  @close()
  arguments
}

fn Parser.name(edit self) -> Text? { @checked_word(try @typed_name()) }

fn Parser.typed_name(edit self) -> Text? {
  if not unicode.is_letter(try @input.peek()) { return none }
  @input.eat_chars_while(continues_name)
}

fn continues_name(c: Char) -> Bool {
  unicode.is_letter(c) or c is '0'..='9' | '₀'..='₉' | '_' | '.' | '\''
}

fn Parser.number(edit self) -> Text {
  digits: Text = @input.eat_chars_while(c => c is '0'..='9' | '.')
  @checked_word(digits)
}

// Checks the name or the number that has just been read. If it could end with a full stop, `?a.`
// would be a second variable.
fn Parser.checked_word(self, take word: Text) -> Text {
  if word.size > max_name_bytes { fail @error(:long_name) }
  if word.ends_with(".") { fail @error(:final_dot) }
  word
}

fn Parser.close(edit self) {
  if not @input.eat_token(")") { fail @error(:unclosed) }
}

fn Parser.count_symbol(edit self) {
  if @symbol_count == max_symbols { fail @error(:too_many_symbols) }
  @symbol_count += 1
}

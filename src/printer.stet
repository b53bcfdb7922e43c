// Writes a term as the parser would read it, with just the parentheses that it needs.
import ./operators { Infix, Prefix }
import ./term { Term }

// `variable_names` has a name for each of the term's variables.
pub fn print(term: Term, variable_names: [Text]) -> Text {
  var printer = Printer { variable_names }
  printer.write(term, 0)
  printer.output
}

type Printer { variable_names: [Text], output: Text = "" }

// An operator with less than `min_precedence` is put in parentheses.
// allow(may-not-terminate): each call goes down a level of the term, whose depth the parser limits
fn Printer.write(edit self, term: Term, min_precedence: Int) {
  match term {
    :variable(number) => @output.add("?{@variable_names[number]}")
    :apply(symbol, arguments) => if arguments is [left, right]
        and Infix.with_symbol(symbol) is some(infix) {
      @write_infix(infix, left, right, min_precedence)
    } else if arguments is [operand] and Prefix.with_symbol(symbol) is some(prefix) {
      @write_prefix(prefix, operand, min_precedence)
    } else {
      @write_call(symbol, arguments)
    }
  }
}

fn Printer.write_infix(edit self, infix: Infix, left: Term, right: Term, min_precedence: Int) {
  if infix.precedence < min_precedence { @output.add("(") }
  @write(left, infix.left_precedence())
  @output.add(" {infix.symbol} ")
  @write(right, infix.right_precedence())
  if infix.precedence < min_precedence { @output.add(")") }
}

fn Printer.write_prefix(edit self, prefix: Prefix, operand: Term, min_precedence: Int) {
  if prefix.precedence < min_precedence { @output.add("(") }
  @output.add(prefix.symbol)
  @write(operand, prefix.precedence)
  if prefix.precedence < min_precedence { @output.add(")") }
}

fn Printer.write_call(edit self, name: Str, arguments: [Term]) {
  @output.add(name)
  if arguments.is_empty() { return }
  for index, argument in arguments {
    @output.add(if index == 0 { "(" } else { ", " })
    @write(argument, 0)
  }

  @output.add(")")
}

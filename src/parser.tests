fn tree(formula: Str) -> Term { parse(formula, []).sequent.conclusion }

fn problem_in(formula: Str) -> Problem? {
  _ = parse(formula, []) catch e { return e.problem }
  none
}

test "a formula becomes a tree" {
  gcd = Term.apply("gcd", [:variable(0), :apply("0", [])])
  expect tree(" gcd( ?n,0 )=?n ") == :apply("=", [gcd, :variable(0)])
  expect tree("Nat.succ(π₁')") == :apply("Nat.succ", [:apply("π₁'", [])])
}

test "operators bind and group as they usually do" {
  expect tree("a + b * c ^ d") == tree("a + (b * (c ^ d))")
  expect tree("a - b + c") == tree("(a - b) + c")
  expect tree("a + b + c") != tree("a + (b + c)")
  expect tree("a ^ b ^ c") == tree("a ^ (b ^ c)")
  expect tree("-a ^ 2 * b") == tree("(-(a ^ 2)) * b")
  expect tree("!a = b && c || d -> e -> f <-> g")
    == tree("((((!(a = b)) && c) || d) -> (e -> f)) <-> g")
  expect tree("a<-b") == tree("a < (-b)")
}

test "every operator is read under both of its spellings" {
  infix = each(Infix.all)
  expected = Term.apply(infix.symbol, [tree("a"), tree("b")])
  expect tree("a{infix.symbol}b") == expected and tree("a{infix.alias}b") == expected
  expect tree("¬ −a") == tree("!-a")
}

test "variables are numbered as they appear, across the whole statement" {
  parsed = parse("?y < ?x", ["?y < ?middle", "?middle < ?x"])
  expect parsed.variable_names == ["y", "x", "middle"]
  expect parsed.sequent.assumptions[1] == :apply("<", [:variable(2), :variable(1)])
  expect parsed.sequent == parse("?x < ?y", ["?x < ?z", "?z < ?y"]).sequent
  expect tree("?x") != tree("x")
}

test "a mistake is named and located" {
  expect parse("π ≤ ", []) fails SyntaxError {
    problem: :missing_operand,
    assumption: none,
    column: 5,
  }

  expect parse("a", ["b", "2x"]) fails SyntaxError {
    problem: :missing_operator,
    assumption: some(1),
    column: 2,
  }

  expect problem_in("") == :missing_operand and problem_in("f()") == :missing_operand
  expect problem_in("(a") == :unclosed and problem_in("f(a b)") == :unclosed
  expect problem_in("? a") == :unnamed_variable and problem_in("?_a") == :unnamed_variable
  expect problem_in("?f(a)") == :applied_variable
  expect problem_in("a < b <= c") == :chained
}

test "a full stop doesn't make another variable or another number" {
  expect problem_in("?a + 0 = ?a.") == :final_dot
  expect problem_in("?a * 0 = 0.") == :final_dot
}

test "punctuation is never taken into the name or the number before it" {
  word = each("?a", "?x₁", "?α'", "m.1", "pi", "Nat.zero", "0", "1.5")
  mark = each(".", "..", "...", "…", ",", ";", ":", "?", "!", "\"", "$", "\\")
  after = each("", " ", " + 1", "+1", " = ?b")
  expect problem_in("1 * {word}{after}") is none
  expect problem_in("f({word}{mark})") is not none
  expect problem_in("1 * {word}{mark}{after}") is not none
  expect problem_in("{word}{mark}(1)") is not none
}

test "each limit is exact" {
  expect problem_in("a".repeat(64)) is none and problem_in("a".repeat(65)) == :long_name
  expect problem_in("1".repeat(64)) is none and problem_in("1".repeat(65)) == :long_name
  expect problem_in("a" + "+a".repeat(63)) is none
    and problem_in("a" + "+a".repeat(64)) == :too_deep
  expect problem_in("(".repeat(60_000)) == :too_deep

  largest = "f(a" + ",a".repeat(254) + ")"
  expect problem_in(largest) is none
  expect parse(largest, ["a"]) fails SyntaxError { problem: :too_many_symbols, .. }
}

test "no text makes the parser panic" (text: Text) { _ = problem_in(text) }

// Unicode decomposes these modifier letters too, but as subscripts or as half-width forms.
fn is_lowered_or_narrow(c: Char) -> Bool {
  c is 'ᵢ'..='ᵪ' | 'ₐ'..='ₜ' | 'ⱼ' | '\u{1e051}'..='\u{1e06a}' | 'ͺ' | 'ｰ' | 'ﾞ' | 'ﾟ'
}

// This goes by the library's tables, so it notices a letter that a later Unicode adds.
fn is_raised(c: Char) -> Bool {
  if c is 'ª' | 'º' { return true }
  unicode.category(c) is :modifier_letter
    and unicode.nfkd("{c}") != unicode.nfd("{c}")
    and not is_lowered_or_narrow(c)
}

test "a variable may have any letter but a superscript, and other names may have any at all" {
  for code in 0..=0x10ffff {
    c = Char.of(u32(code)) else continue
    if not unicode.is_letter(c) { continue }
    expect (problem_in("?{c}") is not none) == is_raised(c)
    expect (problem_in("?a{c}") is not none) == is_raised(c)
    expect problem_in("{c}(a{c})") is none
  }
}

test "a variable never takes in something that's done to it" {
  variable = each("?a", "?x₁", "?α'", "?xᵢ", "?long_name")
  operation = each(".length", ".1", ".fst.snd", ".map(f)", "ⁿ", "ᶜ", "ᵀᵀ", "ᵒᵖ", "ⁿ₁", "²", "⁻¹")
  for (before, after) in [("", ""), ("f(", ", 1)"), ("{variable} = -", " + 1")] {
    formula = "{before}{variable}{operation}{after}"
    column = "{before}{variable}".char_count() + 1
    expect parse(formula, []) fails SyntaxError { assumption: none, column: (column), .. }
    expect parse("p", [formula]) fails SyntaxError { assumption: some(0), column: (column), .. }
  }
}

// Unicode's own tables say which letter each of the four signs is.
fn letter_for(c: Char) -> Text {
  if Int(c) is 0xb5 | 0x2126 | 0x212a | 0x212b { unicode.nfkc("{c}") } else { "{c}" }
}

test "four signs are read as letters in a variable, and every other character as itself" {
  for code in 0..=0x10ffff {
    c = Char.of(u32(code)) else continue
    if not unicode.is_letter(c) or is_raised(c) { continue }
    expect parse("?{c}a{c}", []).variable_names == ["{letter_for(c)}a{letter_for(c)}"]
    expect tree("{c}({c})") == :apply("{c}", [:apply("{c}", [])])
  }
}

test "however a variable's letters are typed, the statement is the same" {
  (sign, length) = (each('\u{b5}', '\u{2126}', '\u{212a}', '\u{212b}'), each(1, 2, 22, 32))
  plain = "?{letter_for(sign).repeat(length)}"
  for typed_count in 1..=length {
    typed = "?{letter_for(sign).repeat(length - typed_count)}{"{sign}".repeat(typed_count)}"
    expect parse("{typed} < {plain}", ["p({typed})"]) == parse("{plain} < {plain}", ["p({plain})"])
  }
}

import tasks
import ./fixtures { assuming, sequent }

fn terms(formulas: List<Text>) -> List<Term> {
  formulas.map(formula => sequent(formula).conclusion)
}

fn unmet(lemma: Sequent, request: Sequent, values: List<Text>) -> List<Size>? {
  (try verify(Set.of(["+", "f"]), lemma, request, terms(values))).unmet
}

test "a substitution has to reproduce the request" {
  lemma = sequent("?a + ?b < ?a")
  expect unmet(lemma, sequent("1 + g(2) < 1"), ["1", "g(2)"]) == some([])
  expect unmet(lemma, sequent("g(2) + 1 < 1"), ["1", "g(2)"]) == some([])
  expect unmet(lemma, sequent("1 + g(2) < 1"), ["g(2)", "1"]) is none
  expect unmet(lemma, sequent("1 < 1 + g(2)"), ["1", "g(2)"]) is none
}

test "a swap moves just two arguments, and doesn't regroup them" {
  expect unmet(sequent("f(a, b)"), sequent("f(b, a)"), []) == some([])
  expect unmet(sequent("f(a, b, c)"), sequent("f(b, a, c)"), []) is none
  expect unmet(sequent("a + b + c"), sequent("a + (b + c)"), []) is none
}

test "an assumption is met only by the request's own" {
  lemma = sequent("p(?a) if 0 < ?a; q(?a + 1)")
  expect unmet(lemma, sequent("p(2) if q(1 + 2); 0 < 3"), ["2"]) == some([0])
  expect unmet(lemma, sequent("p(2) if q(1 + 2); 0 < 2"), ["2"]) == some([])
}

fn call_of(name: Str, argument: Str, count: Size) -> Text {
  "{name}({List.filled(count, argument).join(", ")})"
}

// Every writer waits while a match is checked. Its memory stands in for its time, which would vary.
fn unmet_in_little_memory(lemma: Sequent, request: Sequent, values: List<Text>) -> List<Size>? {
  tasks.isolated(limits: tasks.Limits { memory: 512 << 10 }, () => unmet(lemma, request, values))
}

test "an assumption that repeats a large value is cheap to check" {
  large = call_of("g", "n".repeat(64), 255)
  lemma = sequent("?p if {call_of("h", "?p", 254)}")
  expect unmet_in_little_memory(lemma, sequent(large), [large]) == some([0])
}

test "no check costs more than its statements, wherever a variable is repeated" {
  large = each(call_of("g", "n".repeat(64), 250), "1" + " + 1".repeat(60))
  (count, copies) = each((1, 240), (20, 11))
  repeated = each(call_of("h", "?p", copies), "?p" + " + ?p".repeat(min(copies / 2, 60)))
  assumptions = List.filled(count, repeated)

  expect unmet_in_little_memory(sequent(repeated), sequent(large), [large]) is none
  for (conclusion, request) in [("?p", "{large} if q"), ("q", "q if {large}")] {
    lemma = sequent(assuming(conclusion, assumptions))
    expect unmet_in_little_memory(lemma, sequent(request), [large])?.size == count
  }
}

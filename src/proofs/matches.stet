// `same` is an equivalence, and filling in variables keeps it.
part of matches

pub proof fn same_is_reflexive(swaps: Swaps, a: Term) {
  claim same(swaps, a, a)

  if a is :apply(_, xs) {
    prove every i in 0..xs.size { same(swaps, xs[i], xs[i]) } by { same_is_reflexive(swaps, xs[i]) }
  }
}

pub proof fn same_is_symmetric(swaps: Swaps, a: Term, b: Term) {
  claim same(swaps, a, b) == same(swaps, b, a)

  if a is :apply(_, xs) and b is :apply(_, ys) {
    prove every i in 0..xs.size, j in 0..ys.size {
      same(swaps, xs[i], ys[j]) == same(swaps, ys[j], xs[i])
    } by {
      same_is_symmetric(swaps, xs[i], ys[j])
    }
  }
}

pub proof fn same_is_transitive(swaps: Swaps, a: Term, b: Term, c: Term) {
  claim if same(swaps, a, b) and same(swaps, b, c) { same(swaps, a, c) }

  if a is :apply(_, xs) and b is :apply(_, ys) and c is :apply(_, zs) {
    prove every i in 0..xs.size, j in 0..ys.size, k in 0..zs.size {
      if same(swaps, xs[i], ys[j]) and same(swaps, ys[j], zs[k]) { same(swaps, xs[i], zs[k]) }
    } by {
      same_is_transitive(swaps, xs[i], ys[j], zs[k])
    }
  }
}

pub proof fn filling_keeps_same(swaps: Swaps, a: Term, b: Term, substitution: [Term]) {
  claim if same(swaps, a, b) {
    same(swaps, filled(a, substitution), filled(b, substitution))
  }

  if a is :apply(_, xs) and b is :apply(_, ys) {
    prove every i in 0..xs.size, j in 0..ys.size {
      if same(swaps, xs[i], ys[j]) {
        same(swaps, filled(xs[i], substitution), filled(ys[j], substitution))
      }
    } by {
      filling_keeps_same(swaps, xs[i], ys[j], substitution)
    }
  } else {
    same_is_reflexive(swaps, filled(a, substitution))
  }
}

pub proof fn same_terms_compare_alike(swaps: Swaps, a: Term, like_a: Term, b: Term, like_b: Term) {
  require same(swaps, a, like_a) and same(swaps, b, like_b)
  claim same(swaps, a, b) == same(swaps, like_a, like_b)

  // From `like_a` through `a` and `b` to `like_b`.
  same_is_symmetric(swaps, a, like_a)
  same_is_transitive(swaps, like_a, a, b)
  same_is_transitive(swaps, like_a, b, like_b)

  // And from `a` through the other two to `b`.
  same_is_symmetric(swaps, b, like_b)
  same_is_transitive(swaps, a, like_a, like_b)
  same_is_transitive(swaps, a, like_b, b)
}

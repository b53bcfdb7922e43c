# Reviews

## 2027-01-09, at cb6cb76

One more bug, which takes statements near the size limits. The code is the same as in the review
below, so its bug and its questions still stand.

### Bug: a maintainer can't remove a member whose first ten statements have large matches
Let N be a name of 64 letters, and T be `N(N(…N…))` with 63 Ns.
1. On a new board, bob posts the lemma `p(?n)` ten times, each with the 20 assumptions `?x0` to `?x19`.
2. ann wants each of `p(0)` to `p(99)`, with the one assumption `g(T, T, T, T)`. The searches finish.
3. emmy sends `DELETE /members/bob`.

**Right answer:** 204, with bob's sessions ended and his statements off the board. README.md says so
of that route, and all 110 statements are within its limits.

**What it did:** 422 `over_cpu` after a second, saying to "ask for less at once". bob stayed a member,
and could still post. It's the same if he posts the requests himself, so a member can arrange it alone.
All 48 tries on 8 idle boards failed, including one on each after a restart. It depends on the machine's
speed: with a name of 8 letters, 7 of 15 tries failed. The removal worked once emmy had withdrawn the
ten lemmas one by one.

### For the owner to decide
1. **A leaked password can't be changed, and a maintainer's can't be shut out.** After a restart with a
   new `MAINTAINER_PASSWORD`, only the old one logged in. A second maintainer got 403 for removing the
   first, who could still remove members. Another member can only be removed and invited again, which
   withdraws all of their statements. Should there be a way to set a new password?
2. **One letter typed in two ways is two variables.** `?µ <= ?μ`, with the micro sign (U+00B5) and the
   Greek mu (U+03BC), looks true, and makes `1 <= 0` `answered`. So does `?Ω = ?Ω`, with the ohm sign
   (U+2126) and omega (U+03A9), for `1 = 0`. It's the harm of the first question below. Should a
   statement with both be refused, or should they be one variable?

### What was tried, with nothing wrong
- 3,750 random requests over 150 libraries, against a model written for this review. Each derivation
  had the fewest steps, none was missed, and the text of every step was read back and checked.
- Eight large identities, such as Euler's four squares and a 4 by 4 determinant, each wanted with 20
  random choices of swaps. All were answered.
- 3,000 lemmas and 3,000 requests from eight callers at once. None was undecided, and a member who
  polled throughout missed none of her 6,034 notices. Then a stop while busy, and a linked data folder.
- Data from 538e41f and 17eda1b, each killed just after a withdrawal and a change of swaps over 3,000
  requests, and killed again after the upgrade. Every ending and derivation arrived.
- Removing a member while they post and mute, and reusing their idempotency key after they rejoin.
- Removing a member from a full server, at 200 MB and 1 GB, with small and large matches.
- Paging through 210 large derivations, and polling past 380,000 muted notices during hard searches.
- About 90 odd formulas, bodies, queries and swaps, and giving a member's name as `MAINTAINER_NAME`.

## 2027-01-09, at 3396f41

One bug, which needs data from the earliest builds. None was found on a board that starts empty.

### Bug: on the oldest data, a mute hides that a request is open again
1. Run the build of d6b36d3, which is from before 4c61538, on a new board. emmy declares `+`, and bob
   posts lemma A, `?a = ?b` assuming `?a <= ?b` and `?b <= ?a`.
2. ann wants `?x + 1 = ?y` assuming `?x + 1 <= ?y` and `?y <= 1 + ?x`. She polls, and sees it
   `answered`. emmy empties the swaps, and the searches finish. ann doesn't poll yet.
3. Start today's build on that data. ann mutes A, and polls with the last id that she saw as `after`.

**Right answer:** one `match` with A that leaves `?y <= ?x + 1`, whose request is `open`. Rule 12 in
NOTES.md says so, as does its rule for matches from before there were mutes.

**What it did:** the poll was empty, so ann still takes her request to be answered. The same poll
gave that notice just before she muted A. It's also empty if the data goes by way of the last build
before mutes, d2c4c34. If steps 1 and 2 are done on d2c4c34, the answer is right.

### For the owner to decide
README.md or NOTES.md allows each of these, and each could hurt a member.

1. **A true lemma can still answer a false request, if a mark after a variable counts as a letter.**
   `?K ∩ ?Kᗮ = bot` makes `A ∩ A = bot` `answered`. `ᗮ` (U+15EE) is how Lean's Mathlib writes an
   orthogonal complement. Likewise `0 <= ?xˆ2`, with the `ˆ` (U+02C6) that text copied from a PDF may
   have, answers `0 <= -1`. Unicode calls neither a superscript, so they aren't refused as `?sᶜ` is,
   and each is read as part of a new variable. Should they be refused too?
2. **A request can stay open beside the very same statement, with its assumptions in another order.**
   Post `?x0 < ?x11` as a lemma, assuming `?xi < ?x(i+1)` for i = 2 5 7 9 0 8 10 6 1 4 3. Want it with
   i = 5 6 3 8 7 10 4 9 2 0 1. The search gives up, the request is `open` with an `undecided_count`
   of 1, and its notice asks for `?x1 < ?x5` and `?x6 < ?x4`, though nothing is needed. Of 20 random
   orders, that happened to none with 10 assumptions, 3 with 11, and 15 with 14.
3. **A muted lemma still appears in `derivation` notices** (the open question in NOTES.md). ann mutes
   A, `1 <= one` and `one <= 1`, and wants `one = 1`. She gets a derivation made of just those three.
   The ticket says "every notice that shows it". Keeping it seems right, as it's news that she needs.
4. **On a full server, a member can't mute, and isn't told that a derivation has ended.** With
   `STET_MEMORY=200M`, 1,000 requests and 165 lemmas that fit them all, a mute got 507. Withdrawing a
   lemma worked and brought its `match_ended`, but the `derivation_ended` for another came only after
   a maintainer had made room. Nothing was lost.

### What was tried, with nothing wrong
- 60 random histories through the built server, against a model written for this review. They mixed
  posts, withdrawals, swaps, mutes, removals, kills, and polls during searches. Matches, statuses,
  whether there's a derivation, small pages and what each poller had heard all agreed.
- Two million muted notices. The one behind them arrived, though each poll from the start took 4 s.
- Another member's cursor and idempotency key on `/mutes`, and a cursor whose lemma was withdrawn.
- Inviting, joining and removing under 25 odd names, and six joins at once with one code.
- A derivation with 64-level goals through a kill, a journal that was cut short, and a second server
  on the same data. The last two refuse to start, and say why.
- A change of swaps under 3,000 lemmas and 3,000 requests.
- Derivations over 30 everyday lemmas, with up to 20 assumptions, were all decided. With four more
  rules of logic, such as proof by cases, 3 of 8 requests with 10 assumptions were `undecided`.

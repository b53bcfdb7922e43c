# Reviews

## 2027-01-09, at 3396f41

One bug, which needs data from the earliest builds. None was found on a board that starts empty.

### Bug: on the oldest data, a mute hides that a request is open again
1. Run the build of d6b36d3, which is from before 4c61538, on a new board. emmy declares `+`, and bob
   posts lemma A, `?a = ?b` assuming `?a <= ?b` and `?b <= ?a`.
2. ann wants `?x + 1 = ?y` assuming `?x + 1 <= ?y` and `?y <= 1 + ?x`. She polls, and sees it
   `answered`. emmy empties the swaps, and the searches finish. ann doesn't poll yet.
3. Start today's build on that data. ann mutes A, and polls with the last id that she saw as `after`.

**Right answer:** one `match` with A that leaves `?y <= ?x + 1`, whose request is `open`. Rule 12 in
NOTES.md says so, as does its rule for matches from before there were mutes.

**What it did:** the poll was empty, so ann still takes her request to be answered. The same poll
gave that notice just before she muted A. It's also empty if the data goes by way of the last build
before mutes, d2c4c34. If steps 1 and 2 are done on d2c4c34, the answer is right.

### For the owner to decide
README.md or NOTES.md allows each of these, and each could hurt a member.

1. **A true lemma can still answer a false request, if a mark after a variable counts as a letter.**
   `?K ∩ ?Kᗮ = bot` makes `A ∩ A = bot` `answered`. `ᗮ` (U+15EE) is how Lean's Mathlib writes an
   orthogonal complement. Likewise `0 <= ?xˆ2`, with the `ˆ` (U+02C6) that text copied from a PDF may
   have, answers `0 <= -1`. Unicode calls neither a superscript, so they aren't refused as `?sᶜ` is,
   and each is read as part of a new variable. Should they be refused too?
2. **A request can stay open beside the very same statement, with its assumptions in another order.**
   Post `?x0 < ?x11` as a lemma, assuming `?xi < ?x(i+1)` for i = 2 5 7 9 0 8 10 6 1 4 3. Want it with
   i = 5 6 3 8 7 10 4 9 2 0 1. The search gives up, the request is `open` with an `undecided_count`
   of 1, and its notice asks for `?x1 < ?x5` and `?x6 < ?x4`, though nothing is needed. Of 20 random
   orders, that happened to none with 10 assumptions, 3 with 11, and 15 with 14.
3. **A muted lemma still appears in `derivation` notices** (the open question in NOTES.md). ann mutes
   A, `1 <= one` and `one <= 1`, and wants `one = 1`. She gets a derivation made of just those three.
   The ticket says "every notice that shows it". Keeping it seems right, as it's news that she needs.
4. **On a full server, a member can't mute, and isn't told that a derivation has ended.** With
   `STET_MEMORY=200M`, 1,000 requests and 165 lemmas that fit them all, a mute got 507. Withdrawing a
   lemma worked and brought its `match_ended`, but the `derivation_ended` for another came only after
   a maintainer had made room. Nothing was lost.

### What was tried, with nothing wrong
- 60 random histories through the built server, against a model written for this review. They mixed
  posts, withdrawals, swaps, mutes, removals, kills, and polls during searches. Matches, statuses,
  whether there's a derivation, small pages and what each poller had heard all agreed.
- Two million muted notices. The one behind them arrived, though each poll from the start took 4 s.
- Another member's cursor and idempotency key on `/mutes`, and a cursor whose lemma was withdrawn.
- Inviting, joining and removing under 25 odd names, and six joins at once with one code.
- A derivation with 64-level goals through a kill, a journal that was cut short, and a second server
  on the same data. The last two refuse to start, and say why.
- A change of swaps under 3,000 lemmas and 3,000 requests.
- Derivations over 30 everyday lemmas, with up to 20 assumptions, were all decided. With four more
  rules of logic, such as proof by cases, 3 of 8 requests with 10 assumptions were `undecided`.

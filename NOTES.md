# Notes

## Rules that must always hold
1. The substitution in a match really turns the lemma into the statement that I wanted, with no
   swaps but the declared ones.
2. My request stays open while every matching lemma has an assumption that I don't supply.
3. Renaming variables never changes who is notified.
4. If a lemma fits my request, its author and I each get one notice, whichever of us posted first,
   and even if the server crashes. The only exceptions are a pair that the search gives up on, and
   whoever has muted the lemma, as far as rule 12 allows.
5. Only a maintainer decides which operators may be swapped.
6. Nobody can post in my name or change my statements, and only I or a maintainer can withdraw one.
7. If I only poll, I hear whenever a match of my request has ended, even if the server crashes.
8. Nobody joins without a maintainer's invitation for that name, and a removed member can't get back
   in without a new one.
9. Every derivation that I'm shown is real: it rests only on lemmas that are on the board, the
   declared swaps and my own assumptions.
10. If I only poll, I hear whenever my open request gains or loses a derivation, even if the server
    crashes.
11. Only I can see or change my mutes, and they never change what anyone else is told.
12. Muting never keeps me from hearing that my request is answered, or is open again. So a match
    that has ever left no assumption, even under a swap that was taken straight back, gets past both
    authors' mutes until it ends, however often it changes.
13. A maintainer can always remove a member who isn't a maintainer, whatever that member has posted.
14. Only I can change my password, and only the server's settings can change a maintainer's. After a
    change, neither the old one nor any earlier token lets anyone in, even if the server crashes.

## Other rules

### Members
- Every member can read every statement, match and derivation. Nobody can delete their own account.
- Names that differ only in case, or in how an accent is typed, are one name. So inviting `Ann`
  cancels the code for `ann`, and a member is removed under either, though a code only works with
  the spelling that it was issued for. Look-alikes in other scripts are different names, which a
  maintainer has to notice.
- A code makes one account. It doesn't expire, and a refused join doesn't use it up. It's shown once
  and isn't stored, so an invitation that's repeated under its `idempotency-key` gets 409
  `already_done`. To replace a code or take it back, invite the name again. Removing someone who's
  only invited gets 404.
- A join without the right code gets 403, even if its name is taken or its password is bad. So
  does a repeat of one that worked, and a member who missed the reply just logs in.
- `MAINTAINER_PASSWORD` is valid if joining would accept it, and it isn't blank, a hash or a text
  with a control character. An invalid one is logged, and the maintainer keeps their password.

### Statements and matches
- The same statement may be posted more than once.
- A name's 64 bytes are counted as it's shown, after a variable's signs have become letters.
- A swap exchanges the two arguments of one symbol. It never regroups, so `a + b + c` isn't
  `a + (b + c)`, and it doesn't apply where the symbol has one argument or three.
- Symbols have no built-in meaning. `=` is swapped only if it's declared, `a > b` isn't `b < a`, `1.0`
  isn't `1`, and `p -> q` as a formula isn't `q` with the assumption `p`.
- A request's own variables are never filled in, so a lemma about `0` doesn't match one about `?x`.
  It may have more assumptions than the lemma needs, in any order.
- Of several substitutions, the one that leaves the fewest assumptions is announced. A lemma's
  variable `?b` that nothing fixes is shown as `?_b`, and may be chosen freely.
- If a search gives up after it has found a match or a derivation, that one is announced, though
  there may be a better one.
- Someone who wrote both statements gets one notice.
- A mute covers old matches too, and hides them from `/notices` alone. What it leaves out takes no
  room on a page, and comes back under its own ids when the lemma is unmuted.

### Changes and endings
- When the swaps change, requests are searched again. A match that the change hid or altered gets a
  new `match` notice in place of its old one, even if the swaps are changed straight back. If that
  happens before the search reaches the request, there's no `match_ended` in between.
- When a statement or a swap is withdrawn, the matches that relied on it vanish at once, with their
  notices, and their requests reopen. A withdrawal announces its first 100 endings at once, and a
  removal does so for the member's first 10 statements, or fewer if the matches are large. The rest
  follow in the background, as do those of a swap.
- A `match_ended` goes to the request's author alone, even if other matches remain. Like a
  `derivation_ended`, it has just an `id` and the `request` as that now stands.
- A request has at most one `match_ended`, and one notice about a derivation. A later one takes the
  earlier's place, and both go when the request is withdrawn.
- A match that stops fitting has ended, even if the search then gives up on its pair. A pair that
  was only ever undecided brings no `match_ended`.

### Derivations
- A request has `is_searching` whenever it's waiting to be searched for a derivation, and not only
  when it's new. Until then its `derivation` is what the last search left, or `none` if that has
  vanished or there was no search. A lemma's `is_searching` covers only its own matches.
- A derivation holds only with the very lemmas and substitutions that it was announced with. It's
  shown unchanged if a new swap makes the request supply one of its goals. It vanishes as soon as
  one of its lemmas or swaps goes, and comes back only under a new id, even if the swap is restored
  at once.
- The 256 symbols and 64 levels that a goal may have are for that goal alone. A goal that's needed
  twice counts twice toward the 20 steps.
- New requests, and those whose derivation has ended, are searched before any others.
- A request that's `undecided` is searched again when the swaps change, or when a lemma that its
  search might use is posted or withdrawn.
- A derivation has just one step only if the search for matches gave up on that lemma, since
  otherwise the request is answered.
- A request that's answered forgets its derivation, with its notice, and is searched again if it
  reopens. If it then has none, its author gets `match_ended` or a new `match`, and no
  `derivation_ended`.

### Data from earlier versions
- A statement keeps the variables that it was accepted with, and is shown as it was. So `?l.length`
  or `?sᶜ` is still one variable in it, and a sign such as the micro sign still isn't its letter.
- A match from before there were mutes gets past one if it may ever have answered its request: some
  list of swaps would leave it no assumption, or the search for one gives up. That's unless the data
  records that the swaps last changed before both statements were on the board.
- A pair that an earlier version left undecided stays so until its request is searched again.

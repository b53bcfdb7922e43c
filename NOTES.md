# Notes

## Open questions
There are none.

## Rules that must always hold
1. The substitution in a match really turns the lemma into the statement that I wanted, with no
   swaps but the declared ones.
2. My request stays open while every matching lemma has an assumption that I don't supply.
3. Renaming variables never changes who is notified.
4. If a lemma fits my request, its author and I each get one notice, whichever of us posted first,
   and even if the server crashes. Whoever has muted the lemma goes without theirs while it's muted,
   unless the match answers the request, or did until a change of swaps left it an assumption.
5. Only a maintainer decides which operators may be swapped.
6. Nobody can post in my name or change my statements, and only I or a maintainer can withdraw one.
7. If I only poll, I hear whenever a match of my request has ended, even if the server crashes.
8. Nobody joins without a maintainer's invitation for that name, and a removed member can't get back
   in without a new one.
9. Every derivation that I'm shown is real: it rests only on lemmas that are on the board, the
   declared swaps and my own assumptions.
10. If I only poll, I hear whenever my open request gains or loses a derivation, even if the server
    crashes.
11. Only I can see or change my mutes, and they never change what anyone else is told.
12. Muting never keeps me from hearing that my request is answered, or is open again.
13. A maintainer can always remove a member who isn't a maintainer, whatever that member has posted.
14. Only I can change my password, and only the server's settings can change a maintainer's. After a
    change, neither the old one nor any earlier token lets anyone in, even if the server crashes.

## Other rules
- Every member can read every statement, match and derivation. Nobody can delete their own account.
- Names that differ only in case, or in how an accent is typed, are one name. So inviting `Ann`
  cancels the code for `ann`, though a code only works with the spelling that it was issued for.
  Look-alikes in other scripts are different names, which a maintainer has to notice.
- A code doesn't expire. It's shown once and isn't stored, so an invitation that's repeated under
  its `idempotency-key` gets 409 `already_done`. If the code was lost, invite the name again.
- A join without the right code gets 403, even if its name is taken or its password is bad. So
  does a repeat of one that worked, and a member who missed the reply just logs in.
- A member is removed under any spelling of their name. Someone who's only invited isn't a member,
  and gets 404. To take an invitation back, invite the name again and throw the new code away.
- `MAINTAINER_PASSWORD` is valid if joining would accept it, and it isn't blank, a hash or a text
  with a control character. An invalid one is logged, and the maintainer keeps their password.
- On data from before passwords could change, the first start compares the setting with a signed-in
  maintainer's password by calling itself on a spare port of 127.0.0.1. If that call fails, the
  setting is taken to be new, and the maintainer has to log in again.
- A swap exchanges the two arguments of one symbol. It never regroups, so `a + b + c` isn't
  `a + (b + c)`, and it doesn't apply where the symbol has one argument or three.
- Symbols have no built-in meaning. `=` is swapped only if it's declared, `a > b` isn't `b < a`, `1.0`
  isn't `1`, and `p -> q` as a formula isn't `q` with the assumption `p`.
- A statement that was accepted with a variable such as `?l.length` or `?sᶜ` stays on the board, and
  each of those is still one variable in it, until someone withdraws it.
- So does one that was accepted with a sign such as the micro sign in a variable, which is still
  shown as the sign and isn't the letter. In a new one, a name's 64 bytes are counted as it's shown.
- A request's own variables are never filled in, so a lemma about `0` doesn't match one about `?x`.
- A request may have more assumptions than the lemma needs, in any order.
- Of several substitutions, the one that leaves the fewest assumptions is announced. A lemma's
  variable `?b` that nothing fixes is shown as `?_b`, and may be chosen freely.
- A pair that the search gives up on is the one exception to rule 4. If a match had been found by
  then, it's announced, though a better one may exist.
- Someone who wrote both statements gets one notice.
- When the swaps change, requests are searched again. A match whose substitution or remaining
  assumptions change gets a new notice, in place of its old one. That's so even if the swaps are
  changed straight back, so that someone who polled in between hears how things ended.
- When a statement or a swap is withdrawn, the matches that relied on it vanish at once, with their
  notices, and their requests reopen. A withdrawal announces its first 100 endings at once, and a
  removal does so for the member's first 10 statements, or fewer if the matches are large. The rest
  follow in the background, as do those of a swap.
- If a swap is restored before the search reaches a request, its match gets a new `match` notice,
  and no `match_ended`.
- A match that stops fitting has ended, even if the search then gives up on its pair. A pair that
  was only ever undecided brings no `match_ended`.
- A request has `is_searching` whenever it's waiting to be searched for a derivation, and not only
  when it's new. Until then its `derivation` is what the last search left, or `none` if that has
  vanished or there was no search. A lemma's `is_searching` covers only its own matches.
- A derivation that has vanished never comes back under its old id, even if the swap is restored at
  once. Its author gets a new notice.
- A derivation holds only with the very lemmas and substitutions that it was announced with. It's
  shown unchanged if a new swap makes the request supply one of its goals.
- The 256 symbols and 64 levels that a goal may have are for that goal alone.
- If the search gives up after it has found a derivation, that one is announced, though there may
  be a shorter one. A request that's `undecided` is searched again when the swaps change, or when a
  lemma that its search might use is posted or withdrawn.
- A derivation has just one step only if the search for matches gave up on that lemma, since
  otherwise the request is answered.
- A request that's answered forgets its derivation. If it reopens without one, its author gets
  `match_ended` or a new `match`, and no `derivation_ended`.
- A muted lemma's own author also gets the notice of a match that answers someone's request, or did.
- A match that has answered its request gets past a mute until it ends, however often it changes,
  since its latest notice may be the only word that the request is open again. That includes one
  that was shown with no assumption left under a swap that was taken straight back.
- A match from before there were mutes has no record of whether it once answered its request. It
  gets past a mute if it may have: some list of swaps would leave it no assumption, or the search
  for one gives up. That's unless the data shows that the swaps last changed before both statements
  were on the board. Data with no record of a change shows nothing, since early builds kept none.
- A statement can't be edited. Withdraw it and post it again. Duplicates are allowed.
- A member may have 10,000 statements. A title has 1 to 200 characters, a note up to 2,000, and the
  list of swaps up to 1,000 operators.

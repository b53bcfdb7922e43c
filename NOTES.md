# Notes

## Open questions
- **Should two members who *want* the same statement hear of each other?** The spec's first line
  could be read that way, but its details speak only of proved statements. Today they don't.
- **Can one lemma supply another's assumption?** Today only the request's own assumptions count, as
  the spec says "that the request doesn't supply".
- **Is "proved" checked?** Today the board takes the author's word for it.

## Rules that must always hold
1. The substitution in a match really turns the lemma into the statement that I wanted, with no
   swaps but the declared ones.
2. My request stays open while every matching lemma has an assumption that I don't supply.
3. Renaming variables never changes who is notified.
4. If a lemma fits my request, its author and I each get one notice, whichever of us posted first,
   and even if the server crashes.
5. Only a maintainer decides which operators may be swapped.
6. Nobody can post in my name or change my statements, and only I or a maintainer can withdraw one.

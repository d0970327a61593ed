# Notes

## Open questions
SPEC.md leaves these open. Each has the answer that the program gives today.

- **What happens when a scene pushes a counter out of its range?** It's reported like a broken
  claim, with a shortest sequence, and that playthrough isn't followed any further. Stopping the
  counter at its limit would hide a purchase that the player can't afford. A writer who wants that
  says so, as in `trust += 1 if trust < 3`.
- **Has a character left before the scene in which they say goodbye, or after it?** After it. A
  claim about who speaks looks at the state in which the scene begins.
- **What's the verdict when the node pool is too small?** There's none. The claim is reported as
  undecided, which is never a pass.
- **May a claim pass when all of the states don't fit in the pool?** Yes, once no new states can be
  reached in the part of the story that can matter to it. The count is then "unknown", and the exit
  code is still 0 if every claim holds. A story with no claims and no count ends with 3.
- **Should a count be tried when it looks hopeless?** It always is, until the pool is full, since the
  estimate can be wrong. For 5 acts of 12 quests that's about a minute after the verdicts are out.
- **Should a sequence be shown if there's no room to check that it's a shortest one?** It isn't, so
  every sequence that's shown is a shortest one. It could be shown with a warning.
- **How small is a small counter?** Any range of 32 bits is accepted, and there's no limit on time,
  so one that really rises to a billion holds up every verdict while it's counted through. The
  alternatives are to refuse wide ranges, or to give up after some time and say "undecided".
- **Is "undecided" a verdict that reordering may not change?** With the default order, reordering the
  flags changes nothing at all. With `--order declared` it changes how many nodes are needed, so a
  claim or the count may fit in one order and not in another.

## Rules that must always hold
1. Every sequence that I'm shown can be played from a new game, and really breaks its claim.
2. No shorter sequence breaks that claim.
3. A claim passes only after no new states can be reached, and no playthrough breaks it.
4. The count of reachable states is exact, however large it is.
5. Reordering the flags never changes a verdict or the count.
6. The node pool never grows past its bound, and a small pool never gives a wrong answer.

## Other rules
- Of several shortest sequences, the one that's shown has the scene that comes first in the file at
  the first place where they differ.
- A scene that overflows a counter has still begun, so it can be the last of a sequence that breaks a
  claim about who speaks or what plays. The state that it would lead to isn't counted.
- A claim is known to be broken once a sequence for it is found, or all of the states are. It stays
  broken if the pool then has no room to find its sequence, or to check that it's a shortest one.
  It's reported without one, and the exit code is 1.
- The pool counts as full when a collection frees no more than a sixteenth of it.
- The bound covers the nodes and their tables. The story itself, its scenes' tables of moves, and the
  working memory for marking, checking and counting nodes, are extra.
- A story is UTF-8, with or without a byte-order mark or CR LF. Any other kind of line break, such as
  CR alone or U+2028, is a mistake if there's text on both sides of it, even in a comment.
- Indentation means nothing: a scene ends at the next scene, claim or declaration.
- Names have letters of any alphabet with their accents and vowel signs, digits and underscores. Case
  matters, but how an accent is encoded doesn't. Flags, counters, characters and scenes can't share a
  name, and can be used above where they're declared.
- `when` has to come above a scene's effects, and `set` or `clear` with `if` takes just one flag.
- Numbers fit in 32 bits, with the sign that a `-` or `-=` gives them. A condition nests at most 200
  deep, counting itself and each parenthesis or `implies` that's open.
- Only the first mistake that's found in a story is reported, as `FILE:LINE: message`.

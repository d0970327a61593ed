# Notes

## Rules that must always hold
1. Every sequence that's shown, folded or not, can be played from a new game and really breaks its
   claim, and no shorter sequence does. One for `stays possible` ends in a real dead end.
2. A claim passes only after no new states can be reached, and no playthrough breaks it. For
   `stays possible`, that means that none of those states is a dead end.
3. In any pool and order, a scene is called dead only if no playthrough can begin it, and is counted
   as able to play only if one can.
4. A counter overflows just where its declared range ends.
5. The count of reachable states is exact, however large it is.
6. Reordering the flags never changes a verdict or the count.
7. The node pool never grows past its bound, and a small pool never gives a wrong answer.
8. `--no-count`, `--dead-scenes` and `--fold` never change a verdict. The first two never change a
   sequence, and the last two never change the count. Nor does `--fold` change the list of scenes or
   the exit code.
9. The plays on a folded sequence's lines add up to as many as it has without `--fold`. Rule 1
   outranks fewer lines, so plays that can't be gathered stay where they are, and a small pool may
   fold less.

## Other rules
These are the ones that neither SPEC.md nor README.md gives.

### Reading a story
- A story is UTF-8, with or without a byte-order mark or CR LF. Any other kind of line break, such
  as CR alone or U+2028, is a mistake if there's text on both sides of it, even in a comment.
- Indentation means nothing: a scene ends at the next scene, claim or declaration.
- Names have letters of any alphabet with their accents and vowel signs, digits and underscores.
  Case matters, but how an accent is encoded doesn't. Flags, counters, characters and scenes can't
  share a name, and can be used above where they're declared. `unless` is a name wherever a name can
  come.
- `when` has to come above a scene's effects, and `set` or `clear` with `if` takes just one flag.
- Numbers fit in 32 bits, with the sign that a `-` or `-=` gives them. A condition nests at most 200
  deep, counting itself and each parenthesis or `implies` that's open.
- A counter that's too wide is a mistake on the line that declares it, even if it never changes.
- Only the first mistake that's found in a story is reported, as `FILE:LINE: message`.

### Sequences
- Of several shortest sequences, the one that's shown has the scene that comes first in the file at
  the first place where they differ. `--fold` starts from that one.
- A scene that overflows a counter has still begun, so it can be the last of a sequence that breaks
  a claim about who speaks or what plays. The state that it would lead to isn't counted, and the
  counter isn't stopped at its limit, which would hide a purchase that the player can't afford.
- If gathering every scene would break rule 1, `--fold` tries the scenes one at a time, in the order
  in which they first come, and gathers each if the rule still holds.

### A pool that's too small
- The pool counts as full when a collection frees no more than a sixteenth of it.
- The bound covers the nodes and their tables. The story itself, its scenes' tables of moves, the
  charts of dead ends, and the working memory for marking, checking and counting nodes, are extra.
- A claim may pass when all of the states don't fit, once no new states can be reached in the part
  of the story that can matter to it. The count is then "unknown". A `stays possible` claim may also
  pass with no search forward, if the target can be met from every mix of the values that the
  story's groups of variables can come to, or that mix is excused.
- A claim is known to be broken once a sequence for it is found, or all of the states are. It stays
  broken if the pool then has no room to find its sequence, or to check that it's a shortest one or
  that it ends in a dead end. It's reported without one, and the exit code is 1.
- The line about the pool appears just when a claim or a scene is undecided, a claim is broken with
  no sequence, or the count is unknown. It doesn't appear because `--fold` had no room to gather.
- With the default order, reordering the flags changes nothing at all. With `--order declared` it
  may change what fits in the pool, and so how far a sequence is folded.

### Waiting for the count
- The verdicts don't wait for the list of scenes, and neither waits for the count, even if a claim
  is undecided. If it took all of the states to decide a claim, the verdicts only wait for those to
  be added up.
- The count is never skipped on an estimate. It's tried until the pool is full.
- With `--no-count`, no work is done for the count's sake once the verdicts are known. The count is
  "not counted" even if it happens to be known, and a story with no claims ends with 0 unless a
  scene is listed.

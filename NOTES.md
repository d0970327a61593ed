# Notes

## Open questions
- Must a story that only just fitted a small `--max-nodes` still fit it? The ticket says that every
  report stays, but its speedups change how acts and wide counters are laid out, and so the nodes
  that they need. Of 2,000 random stories in pools of 50 to 3,000 nodes, 345 changed with no more left
  open than before, and 7 had more left open. None lost an answer in the default pool. Keeping those 7
  would take a second run in the old layout, with the old waits, so that isn't done.

## Rules that must always hold
1. Every sequence that I'm shown can be played from a new game, and really breaks its claim.
2. No shorter sequence breaks that claim.
3. A claim passes only after no new states can be reached, and no playthrough breaks it.
4. The count of reachable states is exact, however large it is.
5. Reordering the flags never changes a verdict or the count.
6. The node pool never grows past its bound, and a small pool never gives a wrong answer.
7. `--no-count` never changes a verdict or a sequence.
8. A `stays possible` claim passes only after no new states can be reached, and none is a dead end.
   A sequence that's shown for it can be played, ends in a real dead end, and is a shortest one.
9. In any pool and order, a scene is called dead only if no playthrough can begin it, and is counted
   as able to play only if one can.
10. `--dead-scenes` never changes a verdict, a sequence or the count.
11. The plays on a folded sequence's lines add up to as many as it has without `--fold`.
12. `--fold` never changes a verdict, the count, the list of scenes or the exit code.
13. A sequence that I can play outranks a short one. Plays that can't be gathered stay where they
    are, and a small pool may fold less.
14. A counter overflows just where its declared range ends.

## Other rules
- A counter's highest value is at most 10,000 above its lowest. A wider one is a mistake on the line
  that declares it, even if it never changes.
- A scene that pushes a counter out of its range is reported like a broken claim, with a shortest
  sequence, and that playthrough isn't followed any further. The counter isn't stopped at its limit,
  which would hide a purchase that the player can't afford.
- A claim about who speaks looks at the state in which the scene begins, so a character leaves after
  the scene in which they say goodbye.
- A dead end is a reachable state that `unless` doesn't excuse, and from which no sequence of zero or
  more scenes meets the target. That sequence may pass through excused states. Having met the target
  earlier excuses nothing.
- A scene that overflows a counter is no way out of a dead end. But it has begun, so it can meet a
  `speaks` or `plays` target, and it isn't a dead scene.
- `stays`, `possible` and `unless` aren't reserved. `unless` is a name wherever a name can come.
- A claim that the pool is too small for is undecided, which is never a pass.
- The verdicts don't wait for the count, even if a claim is undecided. If it took all of the states to
  decide one, they only wait for those to be added up.
- With `--dead-scenes`, the verdicts don't wait for the list of scenes, and the list doesn't wait for
  the count. A dead scene makes the exit code 1. Otherwise an undecided one turns 0 into 3, and it
  always brings the line about the pool.
- A claim may pass when all of the states don't fit in the pool, once no new states can be reached in
  the part of the story that can matter to it. The count is then "unknown", and the exit code is
  still 0 if every claim holds. A story with no claims and an unknown count ends with 3.
- A `stays possible` claim may also pass with no search forward, if the target can be met from every
  mix of the values that the story's groups of variables can come to, or that mix is excused.
- The count is never skipped on an estimate. It's tried until the pool is full.
- With `--no-count`, no work is done for the count's sake once the verdicts are known. The count is
  "not counted" even if it happens to be known, and a story with no claims ends with 0 unless a scene
  is listed. The line about the pool filling up appears only if a claim or a scene is undecided, or a
  claim is broken with no sequence.
- There's no time limit.
- With the default order, reordering the flags changes nothing at all. With `--order declared` it may
  change what fits in the pool, but never an answer that's given.
- A sequence that can't be checked to be a shortest one isn't shown.
- The count's exactness may stay tested, and not proved.
- Of several shortest sequences, the one that's shown has the scene that comes first in the file at
  the first place where they differ. `--fold` starts from that one.
- `--fold` gathers the plays of each scene onto the line where it first comes, but for the last play
  of the sequence. Rules 1, 2 and 8 hold for the lines as they're read, from top to bottom. They may
  end in another state than the unfolded sequence does.
- If gathering every scene would break those rules, the scenes are tried one at a time, in the order
  in which they first come, and each is gathered if the rules still hold. The plays of the others
  stay where they are, and share a line only where they follow one another.
- If gathering changes the state that a `stays possible` sequence ends in, and the pool has no room to
  check that it's a dead end too, that gathering isn't done. Nothing is said about the pool. So a
  small pool, and with it the order of the flags, can change how far a sequence is folded.
- A scene that overflows a counter has still begun, so it can be the last of a sequence that breaks a
  claim about who speaks or what plays. The state that it would lead to isn't counted.
- A claim is known to be broken once a sequence for it is found, or all of the states are. It stays
  broken if the pool then has no room to find its sequence, or to check that it's a shortest one or
  that it ends in a dead end. It's reported without one, and the exit code is 1.
- The pool counts as full when a collection frees no more than a sixteenth of it.
- The bound covers the nodes and their tables. The story itself, its scenes' tables of moves, the
  charts of dead ends, and the working memory for marking, checking and counting nodes, are extra.
- A story is UTF-8, with or without a byte-order mark or CR LF. Any other kind of line break, such as
  CR alone or U+2028, is a mistake if there's text on both sides of it, even in a comment.
- Indentation means nothing: a scene ends at the next scene, claim or declaration.
- Names have letters of any alphabet with their accents and vowel signs, digits and underscores. Case
  matters, but how an accent is encoded doesn't. Flags, counters, characters and scenes can't share a
  name, and can be used above where they're declared.
- `when` has to come above a scene's effects, and `set` or `clear` with `if` takes just one flag.
- Numbers fit in 32 bits, with the sign that a `-` or `-=` gives them. A condition nests at most 200
  deep, counting itself and each parenthesis or `implies` that's open.
- Only the first mistake that's found in a story is reported, as `FILE:LINE: message`.

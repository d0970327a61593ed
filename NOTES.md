# Notes

## Open questions
SPEC.md leaves these open. Each has the answer that the program gives today.

- **What happens when a scene pushes a counter out of its range?** It's reported like a broken
  claim, with a shortest sequence, and that playthrough isn't followed any further. Stopping the
  counter at its limit would hide a purchase that the player can't afford. A writer who wants that
  says so, as in `trust += 1 if trust < 3`.
- **Has a character left before the scene in which they say goodbye, or after it?** After it. A
  claim about who speaks looks at the state in which the scene begins.
- **What's the verdict when the node pool is too small?** There's none. The claim is reported as
  undecided, which is never a pass.

## Rules that must always hold
1. Every sequence that I'm shown can be played from a new game, and really breaks its claim.
2. No shorter sequence breaks that claim.
3. A claim passes only after no new states can be reached, and no playthrough breaks it.
4. The count of reachable states is exact, however large it is.
5. Reordering the flags never changes a verdict or the count.
6. The node pool never grows past its bound, and a small pool never gives a wrong answer.

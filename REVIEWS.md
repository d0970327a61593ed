# Reviews

## 2027-01-08, at 2524918

I found three bugs, each a wait of minutes where seconds would do. I found no wrong answer or panic.

### What I tried
- 23,000 random stories against a plain search of my own, with acts, sums, wide counters, dead ends
  and dead scenes. The reports matched byte for byte, with `--fold` and with `--order declared`. In
  pools of 20 to 4,000 nodes, no verdict, count or dead scene was wrong.
- 10,000 more in small pools. Shuffling the flags changed nothing, `--no-count` changed no verdict or
  sequence, and `--fold` changed only sequences.
- 500 small studio stories with random scenes and claims added, in both orders.
- Shops, banks, debts, finales that tally quests, and a chain of 3,000 scenes.
- Empty and cut-off files, odd names, titles and line breaks, the ends of 32 bits, a link, a folder,
  a full disk, the report piped back in, and the 23 given cases.

The times are from `stet build`, with the default pool, and up to four runs at once on four cores.
Each bug's own story was run twice, in about the same time.

### Bug 1: two scenes and counters of 0..1000 take minutes

    counter gold 0..1000, bank 0..1000
    scene work
      when gold < 1000
      gold += 1
    scene deposit
      when gold + bank <= 1000
      bank += gold
      gold = 0
    claim "rich": never bank == 1000

- **Right:** BROKEN, by 1,000 plays of work and a deposit, in a few seconds. The counters are a tenth
  of the allowed width, and a plain search in Python visits all 1,002,001 states in 1.1 s.
- **Seen:** with `--no-count`, nothing for 111 s, and then BROKEN. Without the claim it takes 0.9 s.
  With 2000 for each 1000, I stopped it after 270 s with no output, where the plain search takes 5 s.

A claim that holds can be as slow. This story has 100,701 states, which the plain search visits in
0.2 s. With `--no-count` it takes 82 s, or 0.1 s without the claim. With 2000 for each 1000, I stopped
it after 270 s.

    counter gold 0..1000, earned 0..1000, spent 0..1000
    scene work
      when earned < 1000
      gold += 1
      earned += 1
    scene buy
      when gold >= 5
      gold -= 5
      spent += 5
    claim "books": always gold + spent == earned

### Bug 2: one undecided claim makes every verdict wait for the count
Run this in test/, and give its output to `every-state - --dead-scenes`:

    from studio_stories import story
    print(story(4, 10, 1))
    for i in range(24): print(f"flag seen{i}\nscene see{i}\n set seen{i}")
    for i in range(24): print(f"flag dead{i}\nscene kill{i}\n set dead{i}")
    print('claim "a": never', " or ".join(f"dead{i} and not seen{i}" for i in range(24)))

- **Right:** the verdicts and the scenes after about 8 s, as with `--no-count`, and the count later.
  README.md says that "the verdicts are written as soon as they're all known, and the count follows",
  and NOTES.md that the list of scenes "doesn't wait for the count".
- **Seen:** nothing for 212 s, and then the whole report at once. Its totals are those that
  `--no-count` gives in 8 s: 58 passed, 4 broken, 1 undecided, and 253 scenes that can play. The
  count is unknown.

README.md also called it proved that the scenes are judged before any search that's just for the
count. The claims don't say that, so I've corrected it.

### Bug 3: `--fold` turns 4 s into nearly four minutes, for a sequence of four plays

    flag rested, sober, out
    counter gold 0..1000, bank 0..1000, mugs 0..2
    scene rest
      when mugs > 0 and not rested
      set rested, sober
    scene drink
      when mugs < 2 and not out
      mugs += 1
      clear sober
    scene leave
      when mugs == 2 and rested
      set out
    scene work
      when out and sober and gold < 1000
      gold += 1
    scene deposit
      when gold + bank <= 1000
      bank += gold
      gold = 0
    claim "can save": stays possible bank == 1000 unless not out

- **Right:** drink, rest, drink, leave, in about the 4 s that `--no-count` alone takes. The option
  only shortens what's shown, and README.md gives its cost as "about 0.1 s at most".
- **Seen:** `--no-count --fold` takes 222 s, and prints the very same report. The story has bug 1's
  bank in it, and I didn't try one without.

### For the owner to decide
README.md or NOTES.md allows each of these, but they could hurt a writer.
- **`--fold` can leave a sequence as long as it was.** If a player has to rest after each `work`,
  overflowing a purse of 0..1000 still takes 2,001 lines. The ticket's way would give a sequence that
  can't be played (the open question in NOTES.md). Should a repeated group of scenes fold too?
- **A small story can be undecided in the default order.** Bug 2's last three lines alone make a
  story that one scene, `kill0`, breaks, but its claim is UNDECIDED. So is `never s0 and not q0` when
  30 quests each set their own `qN`, and one scene has `set sN if qN` for all 30.
- **With `--order declared`, reordering the flags can change a verdict to UNDECIDED,** though SPEC.md
  says that it never changes one. That last story holds at once if each `qN` is declared beside its
  `sN`, and is undecided if all of the `qN` come first.
- **One hard claim holds back all of the verdicts, with no sign of progress.** A 3 x 8 story with
  rewards of 2 and a purse of 0..100 printed nothing for 90 s, and then had no room for its sequence.
  A `stays possible` claim about a paid quest in a 5 x 12 story with no work took 81 s.

## 2027-01-08, a second look, at f586d4b

I found three more bugs, each a wait of minutes where seconds would do, and numbered them on from
those above. I found no wrong answer or panic. I didn't rerun bugs 1 to 3, as the code hasn't changed.

### What I tried
- 5,470 random stories of up to 50 scenes, 22 flags and 21 acts, with skipped acts, resets, dead ends
  and dead scenes. A third had 1,000 to 150,000 states. In both orders, the reports matched a plain
  search of my own byte for byte. With `--fold`, and in small pools, no verdict, count or dead scene
  was wrong.
- Counts too large for a plain search: 150 stories joined from parts with known counts, and five
  with a formula, up to 2^30,000. All were exact.
- Other kinds of game: dialogue trees, maps with keys, items that can be dropped, parties, calendars,
  collectibles, saved games, prices and New Game+. Also small edits to the studio stories.
- The ends of the options, repeated options, a slow pipe, closed input and output, other encodings,
  two stories in one file, and keywords as names.

The times are from `stet build`, with the default pool, and up to four runs at once on four cores.

### Bug 4: a story with two states takes five minutes

    counter gold 0..10000 = 10, price 0..10000 = 5
    flag bought
    scene buy
      when gold >= price and not bought
      gold -= price
      set bought

- **Right:** both ranges hold, and there are 2 states, at once. The ranges are allowed, and README.md
  says that time grows with the number of values that a counter "can really come to". Here gold comes
  to two, and price to one. With `price 0..10` it takes under 0.01 s.
- **Seen:** that report after 301 s, or 302 s with `--no-count`. With `--order declared` I stopped it
  after 280 s. With 5000 for each 10000 it takes 65 s, and with 2000 it takes 4 s.

A story of three states, which finds 50 loot and sells it by `gold += loot` and `loot = 0`, takes
152 s with those ranges. Unlike bug 1, these need no claim of the writer's, and no large values.

### Bug 5: declaring acts that are never used turns 0.3 s into 150 s
Run this in test/, and give its output to `every-state - --no-count`:

    from studio_stories import story
    print(story(4, 10, 1).replace("act 1..5", "act 1..17"))

- **Right:** 58 passed and 4 broken, in the 0.3 s that README.md gives for this size, and that it
  takes with `act 1..5` or `act 1..16`. The act still never passes 5, so the states are the same. A
  writer could well declare `act 1..20` to leave room, and nothing warns against it.
- **Seen:** those totals after 154 s, and 143 s in a second run, with 590 MB in place of 29 MB.

The same edit takes `story(5, 12, 1)` from 0.5 s to 160 s. It takes the count of `story(3, 8, 1)`
from 7 s to more than 200 s, when I stopped it.

### Bug 6: `--dead-scenes` takes minutes on a story with no choices

    print("flag f0 = true")
    for i in range(1, 1501): print(f"flag f{i}\nscene s{i}\n when f{i-1} and not f{i}\n set f{i}")

- **Right:** 1,500 scenes can play, in about a second. One playthrough plays them all. Without the
  option the program counts all 1,501 states in 0.02 s, and my plain search judges the scenes in 0.1 s.
- **Seen:** `--dead-scenes --no-count` takes 141 s. With 900 scenes, which is within SPEC.md's
  "hundreds", it takes 56 s.

It isn't just chains. A dialogue tree of 900 scenes, on a counter `node 0..450`, takes 140 s, against
13 s for its verdicts and count. A map of 200 rooms and 30 keys takes 51 s, against 2 s. README.md
warns that each scene pays again for an act that's hard to end, but the chain has nothing hard in it.

### For the owner to decide
- **One scene that goes back to act 1 makes a studio story too slow to check.** Add `scene again`,
  `when act == 5`, `act = 1` to `story(4, 10, 1)`. With `--no-count` it had printed nothing when I
  stopped it after 560 s, against 0.4 s without that scene. It may really be a harder story, but
  README.md doesn't say that its times need an act that only goes up. Should New Game+ be supported?
- **A slip of `gold =- 1` for `gold -= 1` is read as `gold = -1`,** while `=+` is a mistake. If the
  range allows -1, nothing is said, and `never gold == -2` passes. Should `=-` need a space?

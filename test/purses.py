#!/usr/bin/env python3
"""Runs the built program, $PROGRAM, on studio stories whose quests can overflow the purse."""
import os
import re
import subprocess
from concurrent.futures import ThreadPoolExecutor

from studio_bounds import ACT_SCENES, QUEST_SCENES
from studio_replay import replay
from studio_stories import plan, story


def with_slips(text, top, first_act=1):
    """Widens the purse, and takes the `if` off each betrayal's reward from this act on."""
    text = text.replace("gold 0..10 ", f"gold 0..{top} ").replace("gold < 10\n", f"gold < {top}\n")
    early, mark, late = text.partition(f"scene main{first_act}_0\n")
    return early + mark + late.replace(f" if gold < {top}\n", "\n")


def as_debt(text):
    """Turns the purse upside down, so that it's the bottom that it can leave by."""
    text = re.sub(r"gold 0\.\.(\d+) = 3", r"gold -\1..0 = -3", text)
    opposite = {"< ": "> -", ">= ": "<= -", "+= ": "-= ", "-= ": "+= "}
    return re.sub(r"gold (< |>= |\+= |-= )", lambda found: f"gold {opposite[found[1]]}", text)


def fewest_scenes(drawn, top, first_act):
    """Work fills the purse sooner than quests do, so just one is played, with those it needs."""
    def scenes_for(last):
        chain, rewards = [last], 0
        while needs := chain[-1].needs:
            chain.append(drawn.quests[needs[0]])
            rewards += needs[1] == "betrayed"
        work = top - 3 + sum(2 * quest.is_paid for quest in chain) - rewards
        meetings = len({quest.companion for quest in chain})
        return ACT_SCENES * (last.act - 1) + meetings + QUEST_SCENES * len(chain) + work

    return min(scenes_for(quest) for quest in drawn.quests if quest.act >= first_act)


def overflow_in(text, *options):
    """Returns the sequence that's shown for the purse's range."""
    command = [os.environ["PROGRAM"], "-", *options]
    done = subprocess.run(command, input=text, capture_output=True, text=True, timeout=15)
    assert (done.returncode, done.stderr) == (1, ""), done
    assert "node pool" not in done.stdout, done.stdout
    steps = re.search(r"BROKEN +gold stays within .*\n((?: .*\n)+)", done.stdout)[1]
    return re.findall(r"\d+\. (\w+)", steps)


def confirm(shape, top, first_act):
    text = with_slips(story(*shape), top, first_act)
    just_ranges = re.sub(r"claim .*\n", "", text)
    sequence = overflow_in(just_ranges, "--no-count")
    assert len(sequence) == fewest_scenes(plan(*shape), top, first_act), (shape, top, sequence)
    replay(text, sequence[:-1])
    assert replay(text.replace(f"0..{top} ", f"0..{top + 1} "), sequence)[2]["gold"] == top + 1
    assert overflow_in(as_debt(just_ranges), "--no-count") == sequence


for top in (100, 1000, 10_000):
    expected = ["meet3"] + ["work"] * (top - 3) + ["q0_start", "q0_search", "q0_betray"]
    assert overflow_in(with_slips(story(3, 5, 1), top)) == expected

# Every seed that has work, with the slips in all of the acts or just the last.
cases = [
    ((acts, quests, seed), top, first_act)
    for acts, quests in [(3, 5), (3, 8), (5, 12)]
    for seed in (1, 2, 3, 5, 6, 7)
    for top, first_act in [(10, 1), (100, acts), (1000, 1)]
]
with ThreadPoolExecutor(3) as workers:
    list(workers.map(lambda case: confirm(*case), cases))

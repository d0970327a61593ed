#!/usr/bin/env python3
"""Runs the built program, $PROGRAM, on studio stories whose quests can overflow the purse."""
import re
from concurrent.futures import ThreadPoolExecutor

from program import report_on, run_tests, sequences_in
from studio_bounds import ACT_SCENES, QUEST_SCENES
from studio_replay import replay
from studio_stories import plan, story, with_overflowing_purse, without_claims


def as_debt(text):
    """Turns the purse upside down, so that it's the bottom that it can leave by."""
    text = re.sub(r"gold 0\.\.(\d+) = 3", r"gold -\1..0 = -3", text)
    opposite = {"< ": "> -", ">= ": "<= -", "+= ": "-= ", "-= ": "+= "}
    return re.sub(r"gold (< |>= |\+= |-= )", lambda found: f"gold {opposite[found[1]]}", text)


def fewest_scenes(drawn, top, first_act):
    """Work fills the purse sooner than quests do, so just one is played, with those it needs."""
    def scenes_for(last):
        chain, rewards = [last], 0
        while needs := chain[-1].needs:
            chain.append(drawn.quests[needs[0]])
            rewards += needs[1] == "betrayed"
        work = top - 3 + sum(2 * quest.is_paid for quest in chain) - rewards
        meetings = len({quest.companion for quest in chain})
        return ACT_SCENES * (last.act - 1) + meetings + QUEST_SCENES * len(chain) + work

    return min(scenes_for(quest) for quest in drawn.quests if quest.act >= first_act)


def overflow_in(text, *options):
    """Returns the sequence that's shown for the purse's range."""
    report = report_on(text, *options, seconds=15)
    assert "node pool" not in report, report
    sequences = sequences_in(report)
    [title] = [title for title in sequences if title.startswith("gold stays within ")]
    return sequences[title]


def confirm(shape, top, first_act):
    text = with_overflowing_purse(story(*shape), top, first_act)
    just_ranges = without_claims(text)
    sequence = overflow_in(just_ranges, "--no-count")
    assert len(sequence) == fewest_scenes(plan(*shape), top, first_act), (shape, top, sequence)
    replay(text, sequence[:-1])
    assert replay(text.replace(f"0..{top} ", f"0..{top + 1} "), sequence)[2]["gold"] == top + 1
    assert overflow_in(as_debt(just_ranges), "--no-count") == sequence


def test_a_purse_of_any_width_gets_its_known_sequence():
    for top in (100, 1000, 10_000):
        expected = ["meet3"] + ["work"] * (top - 3) + ["q0_start", "q0_search", "q0_betray"]
        assert overflow_in(with_overflowing_purse(story(3, 5, 1), top)) == expected


def test_each_overflow_plays_and_is_a_shortest_one():
    # Every seed that has work, with the slips in all of the acts or just the last.
    cases = [
        ((acts, quests, seed), top, first_act)
        for acts, quests in [(3, 5), (3, 8), (5, 12)]
        for seed in (1, 2, 3, 5, 6, 7)
        for top, first_act in [(10, 1), (100, acts), (1000, 1)]
    ]
    with ThreadPoolExecutor(3) as workers:
        list(workers.map(lambda case: confirm(*case), cases))


run_tests(globals())

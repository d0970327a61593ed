#!/usr/bin/env python3
"""Runs the built program, $PROGRAM, on a story of a studio's size whose answers are known.

Sixteen characters have four quests each, and all of the quests share one purse. That's 354 scenes.
"""
import random
from functools import cache

from program import report_on, run_tests, sequences_in

CHARACTERS, QUESTS = 16, 4


def story(seed):
    """Returns the story, with its flags declared in an order that depends on the seed."""
    flags, lines = [], []
    for c in range(CHARACTERS):
        flags += [f"met{c}", f"left{c}"]
        lines += [
            f"character p{c}",
            f"counter trust{c} 0..3",
            f"scene meet{c}\n when not met{c}\n speaks p{c}\n set met{c}",
            f"scene leave{c}\n when met{c} and not left{c} and trust{c} == 0",
            f" speaks p{c}\n set left{c}",
            f'claim "silent {c}": never p{c} speaks when left{c}',
        ]
        for k in range(QUESTS):
            q = f"q{c}_{k}"
            flags += [f"{q}_{part}" for part in ("on", "clue", "item", "good", "bad")]
            is_open = f"{q}_clue and not {q}_good and not {q}_bad"
            # The writers' one slip is in the last quest of all.
            is_here = "" if (c, k) == (CHARACTERS - 1, QUESTS - 1) else f" and not left{c}"
            lines += [
                f"scene {q}_start\n when met{c} and not left{c} and not {q}_on",
                f" speaks p{c}\n set {q}_on",
                f"scene {q}_search\n when {q}_on and not {q}_clue\n set {q}_clue",
                f"scene {q}_buy\n when {q}_on and not {q}_item and gold >= 2",
                f" gold -= 2\n set {q}_item",
                f"scene {q}_help\n when {is_open} and {q}_item{is_here}\n speaks p{c}",
                f" set {q}_good\n trust{c} += 1 if trust{c} < 3\n gold += 1 if gold < 15",
                f"scene {q}_betray\n when {is_open}",
                f" set {q}_bad\n trust{c} -= 1 if trust{c} > 0",
                f'claim "{q} ends once": never {q}_good and {q}_bad',
            ]
    lines += [
        "counter gold 0..15 = 3",
        "scene work\n when gold < 15\n gold += 1",
        "scene dice\n when gold > 0\n gold -= 1",
        'claim "no three friends": never trust0 == 3 and trust7 == 3 and trust12 == 3',
    ]
    random.Random(seed).shuffle(flags)
    return "\n".join(lines + [f"flag {flag}" for flag in flags])


def states_of_one_character(has_slip):
    """Counts them one at a time. Gold is no obstacle, since work and dice reach any amount."""
    start = (False, False, 0, ("",) * QUESTS)
    seen, queue = {start}, [start]
    for met, left, trust, quests in queue:
        found = [(True, left or (met and trust == 0), trust, quests)]
        for k, done in enumerate(quests):
            moves = [("o", trust)] if met and not left else []
            if "o" in done:
                moves += [("c", trust), ("i", trust)]
            if "c" in done and "g" not in done and "b" not in done:
                moves.append(("b", max(trust - 1, 0)))
                if "i" in done and (not left or (has_slip and k == QUESTS - 1)):
                    moves.append(("g", min(trust + 1, 3)))
            for letter, new_trust in moves:
                now_done = "".join(sorted(set(done + letter)))
                found.append((met, left, new_trust, quests[:k] + (now_done,) + quests[k + 1:]))
        queue += set(found) - seen
        seen.update(found)
    return len(seen)


@cache
def full_report():
    return report_on(story(seed=1))


def test_the_count_and_the_verdicts_are_exact():
    states = 16 * states_of_one_character(False) ** (CHARACTERS - 1) * states_of_one_character(True)
    summary = f"Reachable states: {states:,}\nClaims: 96 passed, 2 broken, 0 undecided\n"
    assert summary in full_report(), full_report()


def test_both_sequences_are_shortest_ones():
    sequences = sequences_in(full_report())
    assert sequences["silent 15"] == [
        "meet15", "q15_3_start", "leave15", "q15_3_search", "q15_3_buy", "q15_3_help",
    ], sequences
    # Three meetings and nine quests of four scenes. The items cost 18 gold, of which the player
    # starts with 3, gets 8 from the first eight quests, and works for 7.
    assert len(sequences["no three friends"]) == 3 + 9 * 4 + 7, sequences


def test_reordered_flags_and_a_pool_that_is_often_collected_change_nothing():
    assert report_on(story(seed=2), "--max-nodes", "1000000") == full_report()


def test_in_a_bad_order_the_pool_fills_up_and_no_broken_claim_passes():
    # The flags are declared at random. The claims that need only a few of them still pass.
    report = report_on(story(seed=1), "--order", "declared", "--max-nodes", "100000")
    assert "BROKEN" in report and "UNDECIDED  no three friends" in report, report
    assert "Reachable states: unknown\nClaims: 96 passed, 1 broken, 1 undecided\n" in report, report


run_tests(globals())

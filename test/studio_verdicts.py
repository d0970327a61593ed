#!/usr/bin/env python3
"""Confirms every verdict that the built program, $PROGRAM, gives on the largest studio stories."""
import re
from math import inf

from program import report_on, run_tests, sequences_in
from studio_bounds import Allies, Silence, lower_bounds
from studio_replay import replay
from studio_stories import COMPANIONS, FACTIONS, plan, story


def confirm(*shape):
    drawn, text = plan(*shape), story(*shape)
    report = report_on(text, "--no-count")
    verdicts = re.findall(r"(holds|BROKEN) +.* \(line \d+\)\n", report)
    assert len(verdicts) == text.count("claim ") + 2 + FACTIONS + COMPANIONS, report
    broken = sequences_in(report)

    def confirm_length(title, claim):
        sequence = broken.pop(title, None)
        length = inf if sequence is None else len(sequence)
        assert length in lower_bounds(drawn, claim), f"{shape} {title}\n{report}"
        return sequence

    for c in range(COMPANIONS):
        if sequence := confirm_length(f"p{c} is silent", Silence(drawn, c)):
            lines, before, _ = replay(text, sequence)
            assert f"speaks p{c}" in lines and before[f"left{c}"], report
    if sequence := confirm_length("no two allies", Allies(drawn)):
        end = replay(text, sequence)[2]
        assert (end["act"], end["standing0"], end["standing1"]) == (drawn.acts + 1, 2, 2), report

    # The rest always hold, as each ending tests for the other, and each change for its limit.
    assert not broken, report


def test_every_pass_is_right_and_every_sequence_is_a_shortest_one():
    for acts, quests in [(3, 8), (4, 10), (5, 12), (16, 3), (30, 3)]:
        for seed in range(1, 9):
            confirm(acts, quests, seed)


run_tests(globals())

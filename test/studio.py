#!/usr/bin/env python3
"""Runs the built program, $PROGRAM, on stories that are shaped like a studio's game."""
import hashlib

from program import report_on, run_tests
from studio_stories import story

# Digests of the reports that the program gave before it was tuned, by acts, quests and seed.
REPORTS = {
    (2, 4, 1): "5f7d693ccf84c85a",
    (2, 4, 2): "0f0732b3f6175170",
    (2, 4, 4): "5ad18063e99ee073",
    (3, 4, 2): "70cf6c1e8e005c68",
    (3, 4, 4): "1b242057d4b251ac",
    (3, 4, 7): "096d5d3da73039e6",
    (3, 5, 1): "587f849c8e6d170d",
    (3, 5, 2): "c7a7874411645f17",
    (3, 5, 3): "cb81967d9e3a5d6b",
    (3, 5, 4): "46a82d2ed46de960",
    (3, 5, 5): "f244914687a18efe",
    (3, 5, 6): "a4bc5cd8d5be9a26",
    (3, 5, 7): "ad0d4798eed39eae",
    (3, 5, 8): "89e198e243f9a4dd",
    (3, 6, 3): "71b0325b94284aab",
    (3, 6, 5): "5ef1d7da1ec2d26c",
}

# The states of the quickest 3 x 8 stories, by seed, as slow/counts.py counts them.
COUNTS = {3: 9_921_049_421_459_080, 6: 815_888_565_944_697_824, 7: 1_615_113_211_763_824}


def test_small_stories_get_the_reports_that_they_always_have():
    for shape, digest in REPORTS.items():
        report = report_on(story(*shape))
        assert hashlib.sha256(report.encode()).hexdigest().startswith(digest), f"{shape}\n{report}"


def test_the_counts_match_those_that_were_made_without_the_program():
    for seed, states in COUNTS.items():
        report = report_on(story(3, 8, seed))
        assert f"Reachable states: {states:,}\n" in report, report


def test_every_claim_is_decided_though_the_states_are_too_many_to_count():
    for seed in (1, 4):
        report = report_on(story(5, 12, seed), "--max-nodes", "300000")
        assert "Reachable states: unknown\n" in report and " 0 undecided\n" in report, report
        assert "BROKEN     no two allies" in report and "no room" not in report, report
        assert report_on(story(5, 12, seed), "--max-nodes", "400000") == report


def test_a_claim_stays_broken_with_no_room_to_check_its_sequence():
    # This pool has room to find the last claim's sequence, but not to check that it's shortest.
    report = report_on(story(5, 12, 6), "--max-nodes", "300000")
    assert "BROKEN     no two allies" in report and " 0 undecided\n" in report, report


def test_no_count_gives_the_same_verdicts_without_the_wait():
    # Counting in the default pool would take a minute.
    for seed in (1, 4):
        cramped = report_on(story(5, 12, seed), "--max-nodes", "300000")
        verdicts = cramped.split("Reachable states")[0]
        report = report_on(story(5, 12, seed), "--no-count", seconds=15)
        assert report.startswith(f"{verdicts}Reachable states: not counted\n"), report
        assert report.endswith(" 0 undecided\n"), report


run_tests(globals())

#!/usr/bin/env python3
"""Runs the built program, $PROGRAM, with --dead-scenes on studio stories."""
import re

from program import report_on, run_tests, start_on
from studio_stories import COMPANIONS, plan, story, without_claims

SECONDS = 20


def dead_in(text):
    report = report_on(without_claims(text), "--dead-scenes", "--no-count", seconds=SECONDS)
    assert report.endswith(" dead, 0 undecided\n"), report
    return set(re.findall(r"DEAD +(\w+)", report))


def dead_in_plan(drawn, text, stranger=None, last_act=None):
    """Nobody can meet the stranger, and the last act can't be ended."""
    live, dead = {}, {f"meet{stranger}"} if stranger is not None else set()
    for quest in drawn.quests:
        is_in_time = last_act is None or quest.act <= last_act
        is_unlocked = not quest.needs or quest.needs[0] in live
        if is_in_time and is_unlocked and quest.companion != stranger:
            live[quest.number] = quest.companion
        else:
            dead |= {f"q{quest.number}_{step}" for step in ("start", "search", "help", "betray")}
    if last_act is not None:
        later = text.partition(f"scene end{last_act}\n")[2]
        dead |= {f"end{last_act}", *re.findall(r"scene (\w+)", later)}

    # A companion only leaves after a betrayal.
    return dead | {f"leave{c}" for c in range(COMPANIONS) if c not in live.values()}


def studio_stories():
    shapes = [(acts, quests, seed) for acts, quests in [(3, 5), (5, 12)] for seed in range(1, 9)]
    return [(shape, plan(*shape), story(*shape)) for shape in shapes]


def test_the_dead_scenes_are_those_that_the_plan_gives():
    for shape, drawn, text in studio_stories():
        assert dead_in(text) == dead_in_plan(drawn, text), shape


def test_a_companion_who_is_never_met_has_dead_quests():
    for shape, drawn, text in studio_stories():
        unmet = text.replace("when not met1\n", "when not met1 and trust1 == 3\n")
        assert dead_in(unmet) == dead_in_plan(drawn, text, stranger=1), shape


def test_all_that_follows_an_endless_act_is_dead():
    for shape, drawn, text in studio_stories():
        endless = text.replace("act == 2 and m2_5\n", "act == 2 and m2_5 and left0 and not met0\n")
        assert dead_in(endless) == dead_in_plan(drawn, text, last_act=2), shape


def test_the_option_only_adds_to_the_report():
    verdicts, summary = report_on(story(3, 5, 4), seconds=SECONDS).split("\n\n")
    listed = "DEAD       leave2 (line 35)\nDEAD       leave5 (line 68)\nDEAD       leave7 (line 90)"
    tally = "Scenes: 94 can play, 3 dead, 0 undecided"
    assert summary.startswith("Reachable states: 13,336,774,896\n"), summary
    report = report_on(story(3, 5, 4), "--dead-scenes", seconds=SECONDS)
    assert report == f"{verdicts}\n\n{listed}\n\n{summary}{tally}\n"


def test_the_list_is_written_while_the_count_is_still_going():
    # The count takes far longer, to fill the pool.
    text = story(5, 12, 1) + "scene unseen\n when left0 and not met0\n"
    with start_on(text, "--dead-scenes") as child:
        is_listed = any(line.startswith("DEAD       unseen") for line in child.stdout)
        child.kill()
        assert is_listed and "Reachable states" not in child.stdout.read()


run_tests(globals())

#!/usr/bin/env python3
"""Times dead ends and dead scenes with the built program, $PROGRAM, as `slow/dead_times.py 3x6`."""
import os
import sys
import time

sys.path.insert(0, os.path.join(os.path.dirname(__file__), "..", "test"))
from program import report_on
from studio_stories import plan, quest_can_end, story, with_only_target, without_claims

# Past this many quests, a paid one's dead end can take minutes, and is often undecided.
MOST_QUESTS = 24


def seconds_for(text, *options):
    began = time.monotonic()
    report = report_on(text, "--no-count", *options)
    assert "node pool" not in report, report
    return time.monotonic() - began


for size in sys.argv[1:] or ["3x5", "3x6", "3x8", "5x12"]:
    acts, quests = map(int, size.split("x"))
    times = {}
    for seed in range(1, 9):
        drawn, text = plan(acts, quests, seed), without_claims(story(acts, quests, seed))
        times.setdefault("dead scenes", []).append(seconds_for(text, "--dead-scenes"))
        last_act = with_only_target(text, f"act == {acts + 1}")
        times.setdefault("last act", []).append(seconds_for(last_act))
        for quest in drawn.quests:
            if quest.is_paid and (drawn.has_work or acts * quests <= MOST_QUESTS):
                kind = "paid, work" if drawn.has_work else "paid, no work"
                paid_quest = with_only_target(text, quest_can_end(quest))
                times.setdefault(kind, []).append(seconds_for(paid_quest))
    for kind, seconds in times.items():
        middle = sorted(seconds)[len(seconds) // 2]
        print(f"{size} {kind:14} {middle:7.3f} s, at most {max(seconds):7.3f} s", flush=True)

#!/usr/bin/env python3
"""Times dead ends and dead scenes with the built program, $PROGRAM, as `slow/dead_times.py 3x6`."""
import os
import re
import subprocess
import sys
import time

sys.path.insert(0, os.path.join(os.path.dirname(__file__), "..", "test"))
from studio_stories import plan, story

# Past this many quests, a paid one's dead end can take minutes, and is often undecided.
MOST_QUESTS = 24


def seconds_for(text, *options):
    command = [os.environ["PROGRAM"], "-", "--no-count", *options]
    began = time.monotonic()
    done = subprocess.run(command, input=text, capture_output=True, text=True)
    assert done.returncode <= 1 and "node pool" not in done.stdout, done
    return time.monotonic() - began


for size in sys.argv[1:] or ["3x5", "3x6", "3x8", "5x12"]:
    acts, quests = map(int, size.split("x"))
    times = {}
    for seed in range(1, 9):
        drawn, text = plan(acts, quests, seed), re.sub(r"claim .*\n", "", story(acts, quests, seed))
        times.setdefault("dead scenes", []).append(seconds_for(text, "--dead-scenes"))
        text += 'claim "it": stays possible '
        times.setdefault("last act", []).append(seconds_for(f"{text}act == {acts + 1}"))
        for quest in drawn.quests:
            if quest.is_paid and (drawn.has_work or acts * quests <= MOST_QUESTS):
                q, kind = f"q{quest.number}", "paid, work" if drawn.has_work else "paid, no work"
                claim = f"{q}_helped or {q}_betrayed unless not {q}_on or act > {quest.act}"
                times.setdefault(kind, []).append(seconds_for(text + claim))
    for kind, seconds in times.items():
        middle = sorted(seconds)[len(seconds) // 2]
        print(f"{size} {kind:14} {middle:7.3f} s, at most {max(seconds):7.3f} s", flush=True)

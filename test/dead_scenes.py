#!/usr/bin/env python3
"""Runs the built program, $PROGRAM, with --dead-scenes on studio stories."""
import os
import re
import subprocess

from studio_stories import COMPANIONS, plan, story


def report_on(text, *options):
    command = [os.environ["PROGRAM"], "-", *options]
    done = subprocess.run(command, input=text, capture_output=True, text=True, timeout=20)
    assert done.stderr == "", done
    assert done.returncode == ("BROKEN" in done.stdout or "DEAD" in done.stdout), done
    return done.stdout


def dead_in(text):
    report = report_on(re.sub(r"claim .*\n", "", text), "--dead-scenes", "--no-count")
    assert report.endswith(" dead, 0 undecided\n"), report
    return set(re.findall(r"DEAD +(\w+)", report))


def dead_in_plan(drawn, text, stranger=None, last_act=None):
    """Nobody can meet the stranger, and the last act can't be ended."""
    live, dead = {}, {f"meet{stranger}"} if stranger is not None else set()
    for quest in drawn.quests:
        is_in_time = last_act is None or quest.act <= last_act
        is_unlocked = not quest.needs or quest.needs[0] in live
        if is_in_time and is_unlocked and quest.companion != stranger:
            live[quest.number] = quest.companion
        else:
            dead |= {f"q{quest.number}_{step}" for step in ("start", "search", "help", "betray")}
    if last_act is not None:
        later = text.partition(f"scene end{last_act}\n")[2]
        dead |= {f"end{last_act}", *re.findall(r"scene (\w+)", later)}

    # A companion only leaves after a betrayal.
    return dead | {f"leave{c}" for c in range(COMPANIONS) if c not in live.values()}


for acts, quests in [(3, 5), (5, 12)]:
    for seed in range(1, 9):
        drawn, text = plan(acts, quests, seed), story(acts, quests, seed)
        assert dead_in(text) == dead_in_plan(drawn, text), (acts, seed)

        unmet = text.replace("when not met1\n", "when not met1 and trust1 == 3\n")
        assert dead_in(unmet) == dead_in_plan(drawn, text, stranger=1), (acts, seed)

        endless = text.replace("act == 2 and m2_5\n", "act == 2 and m2_5 and left0 and not met0\n")
        assert dead_in(endless) == dead_in_plan(drawn, text, last_act=2), (acts, seed)

# The option only adds to the report.
verdicts, summary = report_on(story(3, 5, 4)).split("\n\n")
listed = "DEAD       leave2 (line 35)\nDEAD       leave5 (line 68)\nDEAD       leave7 (line 90)"
tally = "Scenes: 94 can play, 3 dead, 0 undecided"
assert summary.startswith("Reachable states: 13,336,774,896\n"), summary
assert report_on(story(3, 5, 4), "--dead-scenes") == f"{verdicts}\n\n{listed}\n\n{summary}{tally}\n"

# The list is written while the count, which takes far longer to fill the pool, is still going.
command = [os.environ["PROGRAM"], "-", "--dead-scenes"]
with subprocess.Popen(command, stdin=subprocess.PIPE, stdout=subprocess.PIPE, text=True) as child:
    child.stdin.write(story(5, 12, 1) + "scene unseen\n when left0 and not met0\n")
    child.stdin.close()
    is_listed = any(line.startswith("DEAD       unseen") for line in child.stdout)
    child.kill()
    assert is_listed and "Reachable states" not in child.stdout.read()

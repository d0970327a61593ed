#!/usr/bin/env python3
"""Counts the states of 3 x 8 studio stories without the program, and compares $PROGRAM's counts.

Name the seeds, as in `slow/counts.py 3 7`. It works from each story's plan and not its text, and
needs g++ for count_states.cpp.
"""
import os
import subprocess
import sys
import tempfile

HERE = os.path.dirname(__file__)
sys.path.insert(0, os.path.join(HERE, "..", "test"))
from program import report_on
from studio_stories import COMPANIONS, FACTIONS, MAIN_SCENES, plan, story

# The values of each kind of level, from the one that a new game has.
VALUES = {
    "quest": ["new", "on", "found", "helped", "betrayed"],
    "companion": [(place, trust) for place in ("away", "here", "left") for trust in (1, 0, 2, 3)],
    "standing": [0, -2, -1, 1, 2],
    "gold": [3, 0, 1, 2, *range(4, 11)],
}
GOLD = ("gold", 0)

# The levels by seed, each as its kind's first letter and its number. These were copied from the
# program, since a plainer order takes too much memory, and no order can change a count. The eighth
# story doesn't fit in the program's pool.
ORDERS = {
    1: "c0 q9 c6 q7 q19 c7 q15 q4 q22 q18 c5 q6 q1 s1 q12 q14 q21 q16 "
       "c2 q11 q3 q13 q17 q20 c3 q8 q23 s0 q0 g0 q10 q5 c4 q2 s2 c1",
    2: "q12 c2 q11 c0 q18 q3 c3 q7 q5 q4 q16 q1 q0 q2 q23 c7 q14 s1 "
       "q8 q9 q6 q19 c4 q22 q15 s2 q13 q10 q20 c6 q17 g0 q21 s0 c1 c5",
    3: "q22 q17 c4 q4 q18 q23 c5 q21 q19 q9 c6 q6 q7 c2 q15 s0 q3 q2 "
       "q5 c1 q14 q1 q0 q10 c7 q12 q16 q20 c0 g0 q8 q11 q13 c3 s2 s1",
    4: "q16 c2 q17 q3 c1 q0 q4 q23 q20 q1 q7 q2 c5 q10 q21 q12 c0 q15 "
       "s2 q6 q11 q22 q19 c7 q9 q13 s1 q18 g0 q8 q14 q5 c4 s0 c6 c3",
    5: "q14 q4 q15 c2 q11 q12 q2 q5 c4 q13 q10 c6 q8 q1 q9 q16 c3 s1 "
       "q21 q23 q17 c0 q7 s2 q3 q6 q0 q18 q19 c7 g0 q20 q22 s0 c5 c1",
    6: "q22 q8 c0 q4 q5 q3 c4 q16 q17 s0 c5 q10 q14 q20 q15 c6 q11 q12 "
       "q1 c7 q7 q6 q13 c3 q0 q2 q9 q23 c1 q19 s2 g0 q18 q21 c2 s1",
    7: "c3 q19 c4 q16 q11 q6 c2 q4 q7 q10 q5 q0 c1 q8 s1 q17 q9 c5 "
       "q3 q12 q20 q23 q1 q2 c6 q13 q21 q18 s2 g0 q22 q14 q15 c7 s0 c0",
}


def change(before, after):
    return lambda value: after if value == before else None


def events(drawn, act):
    """Yields what each scene does to each level. It can't be played if that gives no value."""
    for c in range(COMPANIONS):
        yield {("companion", c): change(("away", 1), ("here", 1))}
        yield {("companion", c): change(("here", 0), ("left", 0))}
    if drawn.has_work:
        yield {GOLD: lambda gold: gold + 1}
    for quest in drawn.quests:
        if quest.act == act:
            yield from quest_events(quest)


def quest_events(quest):
    own, friend = ("quest", quest.number), ("companion", quest.companion)
    faction = ("standing", quest.faction)
    start = {own: change("new", "on"), friend: lambda c: c if c[0] == "here" else None}
    if quest.needs:
        number, ending = quest.needs
        start["quest", number] = change(ending, ending)
    yield start
    yield {own: change("on", "found")} | ({GOLD: lambda gold: gold - 2} if quest.is_paid else {})
    yield {
        own: change("found", "helped"),
        friend: lambda c: (c[0], min(c[1] + 1, 3)) if quest.has_slip or c[0] != "left" else None,
        faction: lambda standing: min(standing + 1, 2),
    }
    yield {
        own: change("found", "betrayed"),
        friend: lambda c: (c[0], max(c[1] - 1, 0)),
        faction: lambda standing: max(standing - 1, -2),
        GOLD: lambda gold: min(gold + 1, 10),
    }


def count_states(counter, drawn, order):
    kinds = {kind[0]: kind for kind in VALUES}
    levels = [(kinds[name[0]], int(name[1:])) for name in order.split()]
    numbers = [len(levels)] + [n for kind, _ in levels for n in (len(VALUES[kind]), 0)]
    for act in range(1, drawn.acts + 2):
        scenes = list(events(drawn, act))
        numbers.append(len(scenes))
        for scene in scenes:
            numbers.append(len(scene))
            for level, effect in scene.items():
                places = {value: at for at, value in enumerate(VALUES[level[0]])}
                numbers += [levels.index(level)] + [places.get(effect(each), -1) for each in places]
    text = subprocess.check_output([counter], input=" ".join(map(str, numbers)), text=True)
    *in_acts, at_end = map(int, text.split())

    # Nothing but the end of an act depends on how far its main scenes have got.
    return (MAIN_SCENES + 1) * sum(in_acts) + at_end


with tempfile.TemporaryDirectory() as folder:
    counter = os.path.join(folder, "count_states")
    source = os.path.join(HERE, "count_states.cpp")
    subprocess.run(["g++", "-std=c++17", "-O2", "-o", counter, source], check=True)
    for seed in map(int, sys.argv[1:] or ORDERS):
        states = count_states(counter, plan(3, 8, seed), ORDERS[seed])
        report = report_on(story(3, 8, seed))
        assert f"Reachable states: {states:,}\n" in report, f"{states:,}\n{report}"
        print(f"3x8 #{seed} {states:,}", flush=True)

#!/usr/bin/env python3
"""Runs the built program, $PROGRAM, with --fold on studio stories and on very long sequences."""
import os
import re
import subprocess

from studio_replay import replay
from studio_stories import story

LINE = re.compile(r"^ +\d+\. (\w+)(?: x(\d+))?.*\n", re.M)


def report(text, *options):
    command = [os.environ["PROGRAM"], "-", "--no-count", *options]
    done = subprocess.run(command, input=text, capture_output=True, text=True, timeout=30)
    assert (done.returncode, done.stderr) == (1, ""), done
    return done.stdout


def plays(lines):
    return [scene for scene, count in lines for _ in range(int(count or 1))]


def folded(text):
    """Returns the lines of the first broken claim, once the rest is seen to be unchanged."""
    plain, short = report(text), report(text, "--fold")
    assert LINE.sub("", plain) == LINE.sub("", short)
    before, after = (LINE.findall(each.split("BROKEN")[1]) for each in (plain, short))
    assert sorted(plays(before)) == sorted(plays(after)) and after[-1] == before[-1]
    return after


# Each betrayal can overflow the widest purse.
for shape in [(3, 5, 1), (5, 12, 2)]:
    text = re.sub(r"claim .*\n", "", story(*shape)).replace(" if gold < 10\n", "\n")
    text = text.replace("gold 0..10 ", "gold 0..10000 ").replace("gold < 10\n", "gold < 10000\n")
    lines = folded(text)
    assert len(lines) < 10, lines
    assert replay(text.replace("0..10000 ", "0..10001 "), plays(lines))[2]["gold"] == 10_001

# Saving up 10,000 in all. A wide purse can be filled at once, and a small one can't.
for top, things, line_count in [(10_000, 10, 11), (50, 200, 400)]:
    text, price = f"counter gold 0..{top}\ncounter owned 0..{things}\n", 10_000 // things
    for n in range(things):
        text += f"scene buy{n}\n when owned == {n} and gold >= {price}\n"
        text += f" gold -= {price}\n owned += 1\n"
    text += f'scene work\n when gold < {top}\n gold += 1\nclaim "it": never owned == {things}\n'
    lines = folded(text)
    assert len(lines) == line_count and replay(text, plays(lines))[2]["owned"] == things

# Resting last would end in no dead end, though the target would be 10,000 scenes away.
text = """counter gold 0..10000 = 10000
counter rested 0..1
counter sober 0..1
counter out 0..1
scene rest
 when gold < 10000 and rested == 0
 rested = 1
 sober = 1
scene drink
 when gold > 0 and out == 0
 gold -= 1
 sober = 0
scene leave
 when gold == 0 and rested == 1
 out = 1
scene work
 when out == 1 and sober == 1 and gold < 10000
 gold += 1
claim "it": stays possible gold == 10000 unless out == 0
"""
assert folded(text) == [("drink", ""), ("rest", ""), ("drink", "9999"), ("leave", "")]

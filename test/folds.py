#!/usr/bin/env python3
"""Runs the built program, $PROGRAM, with --fold on studio stories and on very long sequences."""
import re

from program import report_on, run_tests
from studio_replay import replay
from studio_stories import story, with_overflowing_purse, without_claims

LINE = re.compile(r"^ +\d+\. (\w+)(?: x(\d+))?.*\n", re.M)

TAVERN = """counter gold 0..10000 = 10000
counter rested 0..1
counter sober 0..1
counter out 0..1
scene rest
 when gold < 10000 and rested == 0
 rested = 1
 sober = 1
scene drink
 when gold > 0 and out == 0
 gold -= 1
 sober = 0
scene leave
 when gold == 0 and rested == 1
 out = 1
scene work
 when out == 1 and sober == 1 and gold < 10000
 gold += 1
claim "it": stays possible gold == 10000 unless out == 0
"""


def plays(lines):
    return [scene for scene, count in lines for _ in range(int(count or 1))]


def folded(text):
    """Returns the lines of the first broken claim, once the rest is seen to be unchanged."""
    plain = report_on(text, "--no-count", seconds=30)
    short = report_on(text, "--no-count", "--fold", seconds=30)
    assert LINE.sub("", plain) == LINE.sub("", short)
    before, after = (LINE.findall(each.split("BROKEN")[1]) for each in (plain, short))
    assert sorted(plays(before)) == sorted(plays(after)) and after[-1] == before[-1]
    return after


def test_the_overflow_of_the_widest_purse_takes_a_few_lines():
    for shape in [(3, 5, 1), (5, 12, 2)]:
        text = with_overflowing_purse(without_claims(story(*shape)), top=10_000)
        lines = folded(text)
        assert len(lines) < 10, lines
        assert replay(text.replace("0..10000 ", "0..10001 "), plays(lines))[2]["gold"] == 10_001


def test_a_long_sequence_is_gathered_as_far_as_its_purse_allows():
    # Each story saves up 10,000 in all. A wide purse can be filled at once, and a small one can't.
    for top, things, line_count in [(10_000, 10, 11), (50, 200, 400)]:
        text, price = f"counter gold 0..{top}\ncounter owned 0..{things}\n", 10_000 // things
        for n in range(things):
            text += f"scene buy{n}\n when owned == {n} and gold >= {price}\n"
            text += f" gold -= {price}\n owned += 1\n"
        text += f'scene work\n when gold < {top}\n gold += 1\nclaim "it": never owned == {things}\n'
        lines = folded(text)
        assert len(lines) == line_count and replay(text, plays(lines))[2]["owned"] == things


def test_plays_are_not_gathered_if_that_leaves_a_distant_hope():
    # Resting last would end in no dead end, though the target would be 10,000 scenes away.
    assert folded(TAVERN) == [("drink", ""), ("rest", ""), ("drink", "9999"), ("leave", "")]


run_tests(globals())

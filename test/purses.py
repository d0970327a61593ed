#!/usr/bin/env python3
"""Runs the built program, $PROGRAM, on studio stories whose quests can overflow the purse."""
import os
import re
import subprocess

from studio_stories import story


def with_slips(text, top):
    """Widens the purse, and takes the `if` off each betrayal's reward."""
    text = text.replace("gold 0..10 ", f"gold 0..{top} ").replace(" if gold < 10\n", "\n")
    return text.replace("when gold < 10\n", f"when gold < {top}\n")


def overflow_in(text, *options):
    """Returns the sequence that's shown for the purse's range."""
    command = [os.environ["PROGRAM"], "-", *options]
    done = subprocess.run(command, input=text, capture_output=True, text=True, timeout=15)
    assert (done.returncode, done.stderr) == (1, ""), done
    assert "node pool" not in done.stdout, done.stdout
    steps = re.search(r"BROKEN +gold stays within .*\n((?: .*\n)+)", done.stdout)[1]
    return re.findall(r"\d+\. (\w+)", steps)


for top in (100, 1000, 10_000):
    expected = ["meet3"] + ["work"] * (top - 3) + ["q0_start", "q0_search", "q0_betray"]
    assert overflow_in(with_slips(story(3, 5, 1), top)) == expected

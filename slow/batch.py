#!/usr/bin/env python3
"""Times the built program, $PROGRAM, on eight stories of each size, such as `slow/batch.py 3x5`."""
import os
import sys
import time

sys.path.insert(0, os.path.join(os.path.dirname(__file__), "..", "test"))
from program import start_on
from studio_stories import story

for size in sys.argv[1:] or ["3x5", "3x6", "3x8", "4x10", "5x12"]:
    for seed in range(1, 9):
        text = story(*map(int, size.split("x")), seed)
        began = time.monotonic()
        child = start_on(text)
        report = child.stdout.read()
        megabytes = os.wait4(child.pid, 0)[2].ru_maxrss // 1024
        seconds = time.monotonic() - began
        count, claims = report.split("\n\n")[-1].splitlines()[:2]
        print(f"{size} #{seed} {seconds:7.3f} s {megabytes:4} MB  {claims}. {count}", flush=True)
        assert claims.endswith(" 0 undecided") and "no room" not in report, report

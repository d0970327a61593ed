#!/usr/bin/env python3
"""Runs the built program, $PROGRAM, on stories that are shaped like a studio's game."""
import hashlib
import os
import subprocess

from studio_stories import story

# Digests of the reports that the program gave before it was tuned, by acts, quests and seed.
REPORTS = {
    (2, 4, 1): "5f7d693ccf84c85a",
    (2, 4, 2): "0f0732b3f6175170",
    (2, 4, 4): "5ad18063e99ee073",
    (3, 4, 2): "70cf6c1e8e005c68",
    (3, 4, 4): "1b242057d4b251ac",
    (3, 4, 7): "096d5d3da73039e6",
}


def run(text, *options):
    command = [os.environ["PROGRAM"], "-", *options]
    done = subprocess.run(command, input=text, capture_output=True, text=True)
    assert done.stderr == "", done.stderr
    assert done.returncode == int("BROKEN" in done.stdout), done.stdout
    return done.stdout


for shape, digest in REPORTS.items():
    report = run(story(*shape))
    assert hashlib.sha256(report.encode()).hexdigest().startswith(digest), f"{shape}\n{report}"

#!/usr/bin/env python3
"""Checks the files, output and exit codes of the built program, $PROGRAM, in an empty folder."""
from pathlib import Path

from program import run, run_tests

STORY = Path("story")
STORY.write_text('flag gone\nscene leave\n  set gone\nclaim "Ola stays": never gone\n')


def test_a_story_is_read_from_its_file():
    done = run(STORY)
    assert done.returncode == 1 and "1. leave  set gone" in done.stdout, done


def test_a_story_is_read_from_a_file_on_standard_input():
    with STORY.open() as file:
        done = run("-", stdin=file)
    assert done.returncode == 1, done


def test_a_full_pool_ends_with_3():
    done = run(STORY, "--max-nodes", "2")
    assert done.returncode == 3, done


def test_a_missing_file_ends_with_2():
    done = run("missing")
    assert done.returncode == 2 and "no such file or folder" in done.stderr, done


def test_help_lists_the_options():
    done = run("--help")
    assert done.returncode == 0 and "usage" in done.stdout and "--fold" in done.stdout, done


run_tests(globals())

#!/usr/bin/env python3
"""Checks that the built program, $PROGRAM, doesn't keep a writer waiting for what's easy to tell.

The time limits leave room for a busy machine.
"""
import random
import re
import threading

from program import report_on, run_tests, start_on
from studio_stories import story


def test_unused_acts_change_only_the_title_of_their_range():
    for shape, options in [((4, 10, 1), ["--no-count"]), ((3, 6, 3), ["--dead-scenes"])]:
        text, tight = story(*shape), f"1..{shape[0] + 1}"
        expected = report_on(text, *options, seconds=15)
        for roomy in ["1..17", "1..20", "1..10001", "-5000..5000"]:
            report = report_on(text.replace(tight, f"{roomy} = 1"), *options, seconds=15)
            assert report == expected.replace(tight, roomy), report


def test_acts_that_only_flags_keep_a_player_from_change_only_the_title_of_their_range():
    ending = r"flag over\1\nscene end\1\n when \2 and not over\1\n set over\1\n"
    text = re.sub(r"scene end(\d+)\n when act == \d+ and (\w+)\n", ending, story(3, 6, 3))
    expected = report_on(text, seconds=5)
    for roomy in ["1..20", "1..256", "1..257", "1..10001"]:
        report = report_on(text.replace("1..4", roomy), seconds=5)
        assert report == expected.replace("1..4", roomy), report


def test_many_acts_get_all_of_their_verdicts():
    for acts in (16, 30):
        report = report_on(story(acts, 3, 1), "--no-count", seconds=30)
        assert report.endswith(" 0 undecided\n"), report


def test_a_long_chain_has_its_scenes_judged():
    for length in (900, 1500):
        text = "flag f0 = true\n" + "".join(
            f"flag f{n}\nscene s{n}\n when f{n - 1} and not f{n}\n set f{n}\n"
            for n in range(1, length + 1)
        )
        text += f"scene too_early\n when f{length} and not f450\n"
        assert report_on(text, "--dead-scenes", "--no-count", seconds=8) == (
            f"DEAD       too_early (line {4 * length + 2})\n\n"
            "Reachable states: not counted\nClaims: 0 passed, 0 broken, 0 undecided\n"
            f"Scenes: {length} can play, 1 dead, 0 undecided\n"
        )


def dialogue(rng, has_counter):
    """Draws a story whose only state is the line that the player is at, with its dead scenes."""
    size, reach = rng.randint(900, 1200), rng.choice([1, 2, 4])
    links = [(rng.randrange(max(0, to - reach), to), to) for to in range(1, size)]
    del links[rng.randrange(size * 3 // 4, size - 1)]
    links += [sorted(rng.sample(range(size), 2), reverse=True) for _ in range(rng.choice([0, 20]))]
    rng.shuffle(links)

    if has_counter:
        text, scene = f"counter at 0..{size}\n", "scene s{0}\n when at == {1}\n at = {2}\n"
    else:
        text = "flag at0 = true\n" + "".join(f"flag at{n}\n" for n in range(1, size))
        scene = "scene s{0}\n when at{1}\n clear at{1}\n set at{2}\n"
    text += "".join(scene.format(n, *link) for n, link in enumerate(links))

    reached, pending = {0}, [0]
    for line in pending:
        found = {to for start, to in links if start == line} - reached
        reached |= found
        pending += found
    return text, [f"s{n}" for n, (start, _) in enumerate(links) if start not in reached]


def test_any_story_with_few_states_has_its_scenes_judged():
    for seed in range(12):
        text, dead = dialogue(random.Random(seed), has_counter=seed % 2 == 0)
        report = report_on(text, "--dead-scenes", seconds=8)
        assert re.findall(r"DEAD +(\w+)", report) == dead, (seed, report)
        assert report.endswith(f" {len(dead)} dead, 0 undecided\n"), (seed, report)


def test_the_verdicts_and_scenes_come_before_the_count_though_a_claim_is_undecided():
    text = story(4, 10, 1) + "scene unseen\n when left0 and not met0\n"
    for flag, scene in [("seen", "see"), ("dead", "kill")]:
        text += "".join(f"flag {flag}{n}\nscene {scene}{n}\n set {flag}{n}\n" for n in range(24))
    text += 'claim "a": never ' + " or ".join(f"dead{n} and not seen{n}" for n in range(24))
    expected = report_on(text, "--dead-scenes", "--no-count", seconds=60).split("Reachable")[0]
    assert "UNDECIDED  a" in expected and "DEAD       unseen" in expected, expected

    # It takes the count two minutes to fill the pool.
    with start_on(text, "--dead-scenes") as child:
        timer = threading.Timer(60, child.kill)
        timer.start()
        written = child.stdout.read(len(expected))
        timer.cancel()
        child.kill()
    assert written == expected, f"only this was written in time: {written!r}"


run_tests(globals())

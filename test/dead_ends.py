#!/usr/bin/env python3
"""Runs the built program, $PROGRAM, on large stories that have `stays possible` claims."""
import os
import random
import re
import subprocess


def sequence_for(text, claim):
    """Returns the sequence that's shown for the claim, or None if it holds."""
    text = re.sub(r"claim .*\n", "", text) + f'claim "it": stays possible {claim}\n'
    command = [os.environ["PROGRAM"], "-", "--no-count"]
    done = subprocess.run(command, input=text, capture_output=True, text=True, timeout=20)
    assert done.stderr == "" and "node pool" not in done.stdout, done
    assert done.returncode == done.stdout.startswith("BROKEN"), done
    return re.findall(r"\d+\. (\w+)", done.stdout) if done.returncode else None


def maze(rooms, seed):
    """Each room is a flag. Some doors are locked, and some only open one way."""
    rng, keys = random.Random(seed), rooms // 4
    lines = [f"flag at{room} = {str(room == 0).lower()}" for room in range(rooms)]
    lines += [f"flag key{key}" for key in range(keys)]
    doors = [(room, rng.randrange(max(0, room - 6), room)) for room in range(1, rooms)]
    doors += [(rng.randrange(rooms), rng.randrange(rooms)) for _ in range(rooms // 3)]
    for door, (far, near) in enumerate(doors):
        if far == near:
            continue
        lock = f" and key{rng.randrange(keys)}" if rng.random() < 0.25 else ""
        lines.append(f"scene go{door}\n when at{near}{lock}\n clear at{near}\n set at{far}")
        if rng.random() < 0.9:
            lines.append(f"scene back{door}\n when at{far}\n clear at{far}\n set at{near}")
    for key in range(keys):
        room = rng.randrange(rooms)
        lines.append(f"scene take{key}\n when at{room} and not key{key}\n set key{key}")
    return "\n".join(lines) + "\n"


# A sketch that sees only some of the rooms has the player in many at once, and takes half a minute.
assert sequence_for(maze(120, seed=2), "at60") == ["go0", "go4", "back137"]

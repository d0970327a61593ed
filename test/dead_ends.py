#!/usr/bin/env python3
"""Runs the built program, $PROGRAM, on large stories that have `stays possible` claims."""
import os
import random
import re
import subprocess

from studio_bounds import ACT_SCENES
from studio_replay import replay
from studio_stories import plan, story


def sequence_for(text, claim):
    """Returns the sequence that's shown for the claim, or None if it holds."""
    text = re.sub(r"claim .*\n", "", text) + f'claim "it": stays possible {claim}\n'
    command = [os.environ["PROGRAM"], "-", "--no-count"]
    done = subprocess.run(command, input=text, capture_output=True, text=True, timeout=20)
    assert done.stderr == "" and "node pool" not in done.stdout, done
    assert done.returncode == done.stdout.startswith("BROKEN"), done
    return re.findall(r"\d+\. (\w+)", done.stdout) if done.returncode else None


def maze(rooms, seed):
    """Each room is a flag. Some doors are locked, and some only open one way."""
    rng, keys = random.Random(seed), rooms // 4
    lines = [f"flag at{room} = {str(room == 0).lower()}" for room in range(rooms)]
    lines += [f"flag key{key}" for key in range(keys)]
    doors = [(room, rng.randrange(max(0, room - 6), room)) for room in range(1, rooms)]
    doors += [(rng.randrange(rooms), rng.randrange(rooms)) for _ in range(rooms // 3)]
    for door, (far, near) in enumerate(doors):
        if far == near:
            continue
        lock = f" and key{rng.randrange(keys)}" if rng.random() < 0.25 else ""
        lines.append(f"scene go{door}\n when at{near}{lock}\n clear at{near}\n set at{far}")
        if rng.random() < 0.9:
            lines.append(f"scene back{door}\n when at{far}\n clear at{far}\n set at{near}")
    for key in range(keys):
        room = rng.randrange(rooms)
        lines.append(f"scene take{key}\n when at{room} and not key{key}\n set key{key}")
    return "\n".join(lines) + "\n"


# A sketch that sees only some of the rooms has the player in many at once, and takes half a minute.
assert sequence_for(maze(120, seed=2), "at60") == ["go0", "go4", "back137"]


def most_gold(quests, state):
    """Tries every ending of the act's quests that cost nothing more, with no work to do."""
    if not quests:
        return state["gold"]
    quest, q = quests[0], f"q{quests[0].number}"
    is_here = not state[f"left{quest.companion}"]
    is_unlocked = not quest.needs or state["q{}_{}".format(*quest.needs)]
    is_found = state[f"{q}_found"] or (
        not quest.is_paid and (state[f"{q}_on"] or (is_unlocked and is_here))
    )
    outcomes = [state]
    if is_found and not state[f"{q}_helped"] and not state[f"{q}_betrayed"]:
        outcomes.append({**state, f"{q}_betrayed": True, "gold": state["gold"] + 1})
        if is_here or quest.has_slip:
            outcomes.append({**state, f"{q}_helped": True})
    return max(most_gold(quests[1:], outcome) for outcome in outcomes)


def ended(quest):
    q = f"q{quest.number}"
    return f"{q}_helped or {q}_betrayed unless not {q}_on or act > {quest.act}"


assert sequence_for(story(3, 5, 4), ended(plan(3, 5, 4).quests[1])) == [
    "meet1", "meet3", "meet6", "q1_start", "q2_start", "q2_search", "q2_betray", "leave6",
    "q3_start", "q3_search", "q3_help",
]

# A paid quest can only get stuck if there's no work.
dead_ends = 0
for seed in [*range(1, 9), 12, 16]:
    drawn, text = plan(3, 6, seed), story(3, 6, seed)
    for quest in (each for each in drawn.quests if each.is_paid):
        sequence = sequence_for(text, ended(quest))
        if sequence is not None:
            end, q = replay(text, sequence)[2], f"q{quest.number}"
            assert end[f"{q}_on"] and not end[f"{q}_found"] and end["act"] == quest.act, sequence
            in_act = [each for each in drawn.quests if each.act == quest.act]
            assert not drawn.has_work and most_gold(in_act, end) < 2, sequence
            dead_ends += 1
assert dead_ends >= 10, dead_ends

for seed in range(1, 9):
    text = story(5, 12, seed)
    assert sequence_for(text, "act == 6") is None
    assert sequence_for(text, "end5 plays unless act == 6") is None
    sequence = sequence_for(text, "end5 plays")
    assert len(sequence) == 5 * ACT_SCENES and replay(text, sequence)[2]["act"] == 6, sequence

    # The excuse depends on most of the story, though the target doesn't.
    assert sequence_for(text, "act == 6 unless gold == 0 or left3") is None
    end = replay(text, sequence_for(text, "act == 2 unless not left3"))[2]
    assert end["act"] == 3 and end["left3"], end

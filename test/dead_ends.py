#!/usr/bin/env python3
"""Runs the built program, $PROGRAM, on large stories that have `stays possible` claims."""
import random

from program import report_on, run_tests, sequences_in
from studio_bounds import ACT_SCENES
from studio_replay import replay
from studio_stories import plan, quest_can_end, story, with_only_target


def dead_end_in(text, target):
    """Returns the sequence that's shown if the target doesn't stay possible, or else None."""
    report = report_on(with_only_target(text, target), "--no-count", seconds=20)
    sequences = sequences_in(report)
    assert "node pool" not in report and sequences.keys() <= {"it"}, report
    return sequences.get("it")


def maze(rooms, seed):
    """Each room is a flag. Some doors are locked, and some only open one way."""
    rng, keys = random.Random(seed), rooms // 4
    lines = [f"flag at{room} = {str(room == 0).lower()}" for room in range(rooms)]
    lines += [f"flag key{key}" for key in range(keys)]
    doors = [(room, rng.randrange(max(0, room - 6), room)) for room in range(1, rooms)]
    doors += [(rng.randrange(rooms), rng.randrange(rooms)) for _ in range(rooms // 3)]
    for door, (far, near) in enumerate(doors):
        if far == near:
            continue
        lock = f" and key{rng.randrange(keys)}" if rng.random() < 0.25 else ""
        lines.append(f"scene go{door}\n when at{near}{lock}\n clear at{near}\n set at{far}")
        if rng.random() < 0.9:
            lines.append(f"scene back{door}\n when at{far}\n clear at{far}\n set at{near}")
    for key in range(keys):
        room = rng.randrange(rooms)
        lines.append(f"scene take{key}\n when at{room} and not key{key}\n set key{key}")
    return "\n".join(lines) + "\n"


def test_a_dead_end_in_a_maze_is_found_quickly():
    # A sketch of only some of the rooms has the player in many at once, and takes half a minute.
    assert dead_end_in(maze(120, seed=2), "at60") == ["go0", "go4", "back137"]


def most_gold(quests, state):
    """Tries every ending of the act's quests that cost nothing more, with no work to do."""
    if not quests:
        return state["gold"]
    quest, q = quests[0], f"q{quests[0].number}"
    is_here = not state[f"left{quest.companion}"]
    is_unlocked = not quest.needs or state["q{}_{}".format(*quest.needs)]
    is_found = state[f"{q}_found"] or (
        not quest.is_paid and (state[f"{q}_on"] or (is_unlocked and is_here))
    )
    outcomes = [state]
    if is_found and not state[f"{q}_helped"] and not state[f"{q}_betrayed"]:
        outcomes.append({**state, f"{q}_betrayed": True, "gold": state["gold"] + 1})
        if is_here or quest.has_slip:
            outcomes.append({**state, f"{q}_helped": True})
    return max(most_gold(quests[1:], outcome) for outcome in outcomes)


def test_a_paid_quest_gets_its_known_sequence():
    assert dead_end_in(story(3, 5, 4), quest_can_end(plan(3, 5, 4).quests[1])) == [
        "meet1", "meet3", "meet6", "q1_start", "q2_start", "q2_search", "q2_betray", "leave6",
        "q3_start", "q3_search", "q3_help",
    ]


def test_a_paid_quest_only_gets_stuck_with_no_work_and_no_gold_left_to_earn():
    dead_ends = 0
    for seed in [*range(1, 9), 12, 16]:
        drawn, text = plan(3, 6, seed), story(3, 6, seed)
        for quest in (each for each in drawn.quests if each.is_paid):
            sequence = dead_end_in(text, quest_can_end(quest))
            if sequence is None:
                continue
            end, q = replay(text, sequence)[2], f"q{quest.number}"
            assert end[f"{q}_on"] and not end[f"{q}_found"] and end["act"] == quest.act, sequence
            in_act = [each for each in drawn.quests if each.act == quest.act]
            assert not drawn.has_work and most_gold(in_act, end) < 2, sequence
            dead_ends += 1
    assert dead_ends >= 10, dead_ends


def test_the_last_act_stays_possible_until_it_is_over():
    for seed in range(1, 9):
        text = story(5, 12, seed)
        assert dead_end_in(text, "act == 6") is None
        assert dead_end_in(text, "end5 plays unless act == 6") is None
        sequence = dead_end_in(text, "end5 plays")
        assert len(sequence) == 5 * ACT_SCENES and replay(text, sequence)[2]["act"] == 6, sequence


def test_an_excuse_may_depend_on_most_of_the_story_though_the_target_does_not():
    for seed in range(1, 9):
        text = story(5, 12, seed)
        assert dead_end_in(text, "act == 6 unless gold == 0 or left3") is None
        end = replay(text, dead_end_in(text, "act == 2 unless not left3"))[2]
        assert end["act"] == 3 and end["left3"], end


run_tests(globals())

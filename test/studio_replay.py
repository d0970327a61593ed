"""Replays a sequence through a studio story, with none of the program's code."""
import re


def replay(text, sequence):
    """Plays scenes from the story's text, whose conditions and sums happen to be Python too.

    Returns the last scene's lines, the state in which it began, and the state after it.
    """
    state = {flag: False for line in re.findall(r"flag (.*)", text) for flag in line.split(", ")}
    counters = re.findall(r"counter (\w+) (\S+)\.\.(\S+)(?: = (\S+))?", text)
    state.update({name: int(start or low) for name, low, _, start in counters})
    scenes = dict(re.findall(r"scene (\w+)\n((?: .*\n)+)", text))
    for scene in sequence:
        lines, before = [line.strip() for line in scenes[scene].splitlines()], dict(state)
        for line in lines:
            word, _, rest = line.partition(" ")
            effect, _, condition = line.partition(" if ")
            if word == "when":
                assert eval(rest, {}, state), f"{scene} can't be played"
            elif word == "set":
                state[rest] = True
            elif word != "speaks" and eval(condition or "True", {}, state):
                exec(effect, {}, state)
        assert all(int(low) <= state[name] <= int(high) for name, low, high, _ in counters)
    return lines, before, state

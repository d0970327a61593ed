"""Draws stories that are shaped like a studio's game: acts, companions, factions and a purse."""
import random
import re
from collections import namedtuple

COMPANIONS, FACTIONS, MAIN_SCENES = 8, 3, 6

# A sequel `needs` an earlier quest's number and ending. A quest that `is_paid` costs 2 gold.
Quest = namedtuple("Quest", "number act companion faction needs is_paid has_slip")
Plan = namedtuple("Plan", "acts has_work quests")


def plan(acts, quests, seed):
    """Draws this many side quests for each act. Every fourth seed has no work."""
    rng = random.Random(seed * 1000 + acts * 50 + quests)
    drawn = []
    for number in range(acts * quests):
        c, f, needs = rng.randrange(COMPANIONS), rng.randrange(FACTIONS), None
        if number > 0 and rng.random() < 1 / 3:
            needs = (rng.randrange(number), ["helped", "betrayed"][rng.randrange(2)])
        is_paid, has_slip = rng.random() < 0.3, rng.random() < 0.1
        drawn.append(Quest(number, 1 + number // quests, c, f, needs, is_paid, has_slip))
    return Plan(acts, seed % 4 != 0, drawn)


def companion(c):
    return [
        f"character p{c}",
        f"flag met{c}, left{c}",
        f"counter trust{c} 0..3 = 1",
        f"scene meet{c}\n when not met{c}\n speaks p{c}\n set met{c}",
        f"scene leave{c}\n when met{c} and not left{c} and trust{c} == 0",
        f" speaks p{c}\n set left{c}",
    ]


def quest(drawn):
    q, act, c, f = f"q{drawn.number}", drawn.act, drawn.companion, drawn.faction
    sequel = " and q{}_{}".format(*drawn.needs) if drawn.needs else ""
    price = " and gold >= 2\n gold -= 2" if drawn.is_paid else ""
    is_here = "" if drawn.has_slip else f" and not left{c}"
    is_open = f"act == {act} and {q}_found and not {q}_helped and not {q}_betrayed"
    return [
        f"flag {q}_on, {q}_found, {q}_helped, {q}_betrayed",
        f"scene {q}_start\n when act == {act} and met{c} and not left{c} and not {q}_on{sequel}",
        f" speaks p{c}\n set {q}_on",
        f"scene {q}_search\n when act == {act} and {q}_on and not {q}_found{price}\n set {q}_found",
        f"scene {q}_help\n when {is_open}{is_here}\n speaks p{c}\n set {q}_helped",
        f" trust{c} += 1 if trust{c} < 3\n standing{f} += 1 if standing{f} < 2",
        f"scene {q}_betray\n when {is_open}\n set {q}_betrayed\n trust{c} -= 1 if trust{c} > 0",
        f" standing{f} -= 1 if standing{f} > -2\n gold += 1 if gold < 10",
    ]


def story(acts, quests, seed):
    """Returns the text of a plan's story."""
    drawn = plan(acts, quests, seed)
    lines = [f"counter act 1..{acts + 1}", "counter gold 0..10 = 3"]
    lines += [f"counter standing{f} -2..2 = 0" for f in range(FACTIONS)]
    for c in range(COMPANIONS):
        lines += companion(c)
    if drawn.has_work:
        lines.append("scene work\n when gold < 10\n gold += 1")
    for act in range(1, acts + 1):
        for m in range(MAIN_SCENES):
            after = f" and m{act}_{m - 1}" if m > 0 else ""
            lines.append(f"flag m{act}_{m}\nscene main{act}_{m}")
            lines.append(f" when act == {act} and not m{act}_{m}{after}\n set m{act}_{m}")
        for each in drawn.quests[(act - 1) * quests:act * quests]:
            lines += quest(each)
        lines.append(f"scene end{act}\n when act == {act} and m{act}_{MAIN_SCENES - 1}\n act += 1")
    for c in range(COMPANIONS):
        lines.append(f'claim "p{c} is silent": never p{c} speaks when left{c}')
    for n in range(acts * quests):
        lines.append(f'claim "q{n} ends once": never q{n}_helped and q{n}_betrayed')
    allies = "standing0 == 2 and standing1 == 2"
    lines.append(f'claim "no two allies": never act == {acts + 1} and {allies}')
    return "\n".join(lines) + "\n"


def without_claims(text):
    """Leaves a story just the claims about its counters' ranges."""
    return re.sub(r"claim .*\n", "", text)


def with_only_target(text, target):
    """Gives a story one claim of its own, titled "it", that the target stays possible."""
    return without_claims(text) + f'claim "it": stays possible {target}\n'


def quest_can_end(drawn):
    """Returns the target that a quest is ended, which has to stay possible once it's started."""
    q = f"q{drawn.number}"
    return f"{q}_helped or {q}_betrayed unless not {q}_on or act > {drawn.act}"


def with_overflowing_purse(text, top, first_act=1):
    """Widens the purse, and takes the `if` off each betrayal's reward from this act on."""
    text = text.replace("gold 0..10 ", f"gold 0..{top} ").replace("gold < 10\n", f"gold < {top}\n")
    early, mark, late = text.partition(f"scene main{first_act}_0\n")
    return early + mark + late.replace(f" if gold < {top}\n", "\n")

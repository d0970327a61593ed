"""Works out from a studio story's plan how many scenes it must take to break a claim.

It searches an easier game, one state at a time, and shares nothing with the program. There a quest
is played whole, at the time of its ending, nobody has left, and the purse has no top. Every real
playthrough can be copied in that game with no more scenes. So if a real sequence is as short as the
easier game's shortest it's a shortest one, and if the easier game has none the claim is true.
"""
import heapq
from collections import namedtuple
from itertools import count
from math import inf

from studio_stories import MAIN_SCENES

ACT_SCENES, QUEST_SCENES = MAIN_SCENES + 1, 3

# `scores` are the counters that the claim is about.
State = namedtuple("State", "act gold met endings scores")


class Silence:
    """A companion speaks after leaving by being helped in a quest that has the slip."""
    start, low, high = (1,), 0, 3

    def __init__(self, plan, companion):
        self.companion = companion
        self.slips = [q for q in plan.quests if q.companion == companion and q.has_slip]

    def score_of(self, quest):
        return 0 if quest.companion == self.companion else None

    def scenes_to_finish(self, state, scenes_for):
        if state.scores != (0,):
            return inf
        return 1 + min((scenes_for(quest, state) for quest in self.slips), default=inf)

    def fewest_left(self, state):
        acts = min((q.act - state.act for q in self.slips if q.act >= state.act), default=inf)
        return ACT_SCENES * acts + QUEST_SCENES * (state.scores[0] + 1) + 1


class Allies:
    """The last act ends with the first two factions both at 2."""
    start, low, high = (0, 0), -2, 2

    def __init__(self, plan):
        self.end = plan.acts + 1

    def score_of(self, quest):
        return quest.faction if quest.faction < 2 else None

    def scenes_to_finish(self, state, _scenes_for):
        return 0 if self.fewest_left(state) == 0 else inf

    def fewest_left(self, state):
        return ACT_SCENES * (self.end - state.act) + QUEST_SCENES * (4 - sum(state.scores))


def lower_bounds(plan, claim):
    """Yields a quick bound, and then a slower one that may be higher."""
    # Some quests change the scores, and some lead to those. All that any other can give is 1 gold.
    numbers = set()
    for quest in reversed(plan.quests):
        if claim.score_of(quest) is not None or quest.number in numbers:
            numbers |= {quest.number, quest.needs[0]} if quest.needs else {quest.number}
    quests = [plan.quests[number] for number in numbers]
    yield search(plan, claim, quests, scenes_per_gold=1 if plan.has_work else QUEST_SCENES)
    if not plan.has_work:
        yield search(plan, claim, plan.quests, scenes_per_gold=inf)


def search(plan, claim, quests, scenes_per_gold):
    """This is A*, since `fewest_left` is never too high."""
    def scenes_for(quest, state):
        is_over = any((quest.number, ending) in state.endings for ending in ("helped", "betrayed"))
        if quest.act != state.act or is_over or (quest.needs and quest.needs not in state.endings):
            return inf
        lacking = 2 * quest.is_paid - state.gold
        earning = lacking * scenes_per_gold if lacking > 0 else 0
        return QUEST_SCENES + (quest.companion not in state.met) + earning

    def after(quest, ending, change, state):
        scores, at = list(state.scores), claim.score_of(quest)
        if at is not None:
            scores[at] = min(max(scores[at] + change, claim.low), claim.high)
        gold = max(state.gold - 2 * quest.is_paid, 0) + (ending == "betrayed")
        endings = state.endings | {(quest.number, ending)}
        return State(state.act, gold, state.met | {quest.companion}, endings, tuple(scores))

    def moves(state):
        if state.act <= plan.acts:
            needed = state.endings & {quest.needs for quest in quests if quest.act > state.act}
            yield ACT_SCENES, state._replace(act=state.act + 1, endings=needed)
        for quest in quests:
            if quest.act == state.act and (scenes := scenes_for(quest, state)) < inf:
                yield scenes, after(quest, "helped", 1, state)
                yield scenes, after(quest, "betrayed", -1, state)

    start = State(1, 3, frozenset(), frozenset(), claim.start)
    best, played, ties = inf, {start: 0}, count()
    pending = [(claim.fewest_left(start), next(ties), start)]
    while pending and pending[0][0] < best:
        state = heapq.heappop(pending)[2]
        best = min(best, played[state] + claim.scenes_to_finish(state, scenes_for))
        for scenes, found in moves(state):
            if (total := played[state] + scenes) < played.get(found, inf):
                played[found] = total
                heapq.heappush(pending, (total + claim.fewest_left(found), next(ties), found))
    return best

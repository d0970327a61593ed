// Decides each of a story's claims.
import ./bdd { MaxNodes, Pool, PoolFull }
import ./climbs
import ./compile { Compiled }
import ./dead_ends
import ./evidence { Game }
import ./findings { Count, Findings, Verdict, is_charted_right, is_real, is_replayed, is_right }
import ./folds
import ./goals { Goal }
import ./groups { Group }
import ./outlines { Outlines }
import ./play
import ./puzzle { Puzzle }
import ./questions { Question, ask_enough, asks_enough, distance_is_right, may_overflow, prepare }
import ./rules
import ./search
import ./shadows { Slice, Timeline }
import ./slices { Slicer }
import ./space { Space }
import ./story { Condition, Forbidden, SceneId, Story, VariableId }

// How much work one claim's search gets before all of the states are explored. If they fit, they
// decide every claim that's left at once, where each one's slice might cost as much as they do.
const first_budget = 8_000_000

// With hundreds of claims, the searches and then the states each get this much before either gets
// more. It's about half a second, and enough for the searches of a studio's largest story.
const brief_budget = 2_500_000

// A trial is kept short, since a climb is usually the quicker search.
const trial_divisor = 8

// Apart from charts, this is all that the proof of the verdicts takes for granted, and it's only
// tested: the tables that the scenes and goals were compiled to allow all that those do.
pub spec fn are_tables_right() -> Bool {
  compile.are_empty_diagrams_right()
    and search.are_tables_right()
    and (every is_reached(explored, story, question) returned _ {
      explored.game(question.tests).translates(story.variables, story.scenes, question.goals)
    })
}

// These are the three ways of passing: no goal is left by the groups' confirmed patterns, or the
// search of a slice has ended, or that of all of the states has.
spec fn is_searched_out(question: Question?) -> Bool {
  question is some(asked)
    and (asked.goals.size == 0
      or Inquiry.search(goals: asked.goals) returned some(:holds)
      or is_reached(question: asked) returned false)
}

spec fn are_searched_out(questions: [Question?], verdicts: [Verdict]) -> Bool {
  every at, verdict in verdicts {
    verdict is not :holds or (at < questions.size and is_searched_out(questions[at]))
  }
}

// The verdicts are usually known long before the count, which is left for `with_count`. But if they
// take an exploration of all of the states, and a count is wanted, it's tried then.
//
// Only one pool is in use at a time, so the bound covers the whole run.
pub fn judge(
  story: Story,
  order: [Group],
  max_nodes: MaxNodes,
  budget: Int = first_budget,
  wants_count: Bool = true,
  is_folded: Bool = false,
) -> Findings {
  claim result.verdicts.size == story.claims.size

  // Every sequence can be played from a new game, and breaks the claim that it's given for.
  claim every at, verdict in result.verdicts {
    if verdict is :broken(sequence) { is_real(story, story.claims[at].forbids, sequence) }
  }

  // A claim passes only after no new states can be reached.
  claim if result.verdicts.has(:holds) {
    Outlines.moves_of_all(_, story.variables, story.scenes) returned some(_)
      and any Inquiry.new returned made { are_searched_out(made.questions, result.verdicts) }
  }

  // Every claim that passes is true, and every sequence is a shortest one.
  claim if are_tables_right() {
    every at, verdict in result.verdicts {
      if is_charted_right(story.claims[at].forbids) {
        is_right(story, story.claims[at].forbids, verdict)
      }
    }
  }

  // Once a way to break a claim has been found, no lack of room can hide that one is broken.
  claim if search.walk returned some(_) { result.verdicts.any(verdict => verdict.is_broken()) }

  // No count is given unless the search for states came to its end.
  claim if result.state_count is :exactly(_) { space.explore returned _ }

  claim if not wants_count {
    result.state_count is :not_counted and Space.state_count never called
  }

  // No sequence is reordered unless it's to be folded.
  claim if not is_folded { Inquiry.gather_each never called }

  var verdicts: List<Verdict> = List.filled(story.claims.size, :undecided)
  inquiry = Inquiry(story, order, max_nodes) catch PoolFull {} {
    return Findings { verdicts, state_count: if wants_count { :unknown } else { :not_counted } }
  }

  trial_budget = budget / trial_divisor
  inquiry.search_each(edit verdicts, Round { aim: :sequences, budget: trial_budget, kind: :trial })
  inquiry.search_each(edit verdicts, Round { aim: :sequences, budget, kind: :climb })
  inquiry.search_each(edit verdicts, Round { aim: :sequences, budget })
  state_count = inquiry.explore(edit verdicts, wants_count)
  inquiry.search_each(edit verdicts, Round { aim: :sequences })
  prove inquiry.are_grounded(verdicts)
  if is_folded { inquiry.gather_each(edit verdicts) }
  Findings { verdicts, state_count }
}

// Judges the first of a story's claims, and spends nothing on a sequence for one that's known to be
// broken. The budget is for all of them together.
pub fn judge_untraced(
  story: Story,
  count: Size,
  order: [Group],
  max_nodes: MaxNodes,
  budget: Int,
) -> List<Verdict> {
  require count <= story.claims.size
  claim result.size == count

  // A claim passes only after no new states can be reached, and is true.
  claim if result.has(:holds) {
    Outlines.moves_of_all(_, story.variables, story.scenes) returned some(_)
      and any Inquiry.new returned made { are_searched_out(made.questions, result) }
  }

  claim if are_tables_right() {
    every at, verdict in result {
      if is_charted_right(story.claims[at].forbids) {
        is_right(story, story.claims[at].forbids, verdict)
      }
    }
  }

  // Unless it took all of the states to see that one is broken, a sequence for it was replayed.
  claim if Space.can_reach never called {
    every at, verdict in result { is_replayed(story, story.claims[at].forbids, verdict) }
  }

  var verdicts: List<Verdict> = List.filled(count, :undecided)
  inquiry = Inquiry(story, order, max_nodes) catch PoolFull {} { return verdicts }
  inquiry.search_each(edit verdicts, Round { aim: :verdicts, budget: min(budget, brief_budget) })
  prove inquiry.are_grounded(verdicts)
  _ = inquiry.explore(edit verdicts, wants_count: false, budget: brief_budget)
  inquiry.search_each(edit verdicts, Round { aim: :verdicts, budget })
  prove inquiry.are_grounded(verdicts)
  _ = inquiry.explore(edit verdicts, wants_count: false)
  inquiry.search_each(edit verdicts, Round { aim: :verdicts })
  prove inquiry.are_grounded(verdicts)
  verdicts
}

// Returns whether one short search shows that the story's first claim holds.
pub fn first_plainly_holds(story: Story, order: [Group], max_nodes: MaxNodes) -> Bool {
  require story.claims.size > 0
  claim if result and are_tables_right() and is_charted_right(story.claims[0].forbids) {
    is_right(story, story.claims[0].forbids, :holds)
  }

  var verdicts: List<Verdict> = [:undecided]
  inquiry = Inquiry(story, order, max_nodes) catch PoolFull {} { return false }
  inquiry.search_each(edit verdicts, Round { aim: :verdicts, budget: first_budget })
  verdicts[0] is :holds
}

type Inquiry {
  story: read Story,
  order: [Group],
  max_nodes: MaxNodes,
  whole: Compiled,
  questions: List<Question?>,
  slicer: Slicer,
  timeline: Timeline,
}
  claim identical(@timeline.story, @story)

fn Inquiry.new(story: Story, order: [Group], max_nodes: MaxNodes) -> Inquiry {
  claim if succeeds {
    identical(result.story, story) and result.max_nodes == max_nodes
  }

  claim if succeeds {
    Outlines.moves_of_all(_, story.variables, story.scenes) returned some(_)
  }

  claim if succeeds and compile.are_empty_diagrams_right() { ask_enough(story, result.questions) }

  (whole, questions) = prepare(story, order, max_nodes)
  slicer = Slicer(story, whole.spans, may_overflow(story, questions))
  timeline = Timeline(story, whole.outlines.groups[0])
  Inquiry { story, order, max_nodes, whole, questions, slicer, timeline }
}

// This is what `judge` needs of each verdict that's handed out.
spec fn Inquiry.has_grounds(self, at: Int, verdict: Verdict) -> Bool {
  @questions.get(at) is some(some(question))
    and @story.claims.get(at) is some(asked)
    and (verdict is not :holds or is_searched_out(question))
    and if are_tables_right() and asks_enough(@story, asked.forbids, question.goals) {
      is_right(@story, asked.forbids, verdict)
    }
}

spec fn Inquiry.are_grounded(self, verdicts: [Verdict]) -> Bool {
  every at, verdict in verdicts { verdict is :undecided or @has_grounds(at, verdict) }
}

// Judges any undecided claims on all of the states, and counts those if that's wanted.
fn Inquiry.explore(
  self,
  edit verdicts: [Verdict],
  wants_count: Bool,
  budget: Int = Int.max_value(),
) -> Count {
  require verdicts.size <= @story.claims.size
  claim if result is :exactly(_) { space.explore returned _ }
  claim every id, verdict in verdicts { verdict == (old verdicts)[id] or @has_grounds(id, verdict) }

  claim every at, verdict in verdicts {
    if verdict is :broken(_) { verdict == (old verdicts)[at] }
  }

  claim every at, verdict in old verdicts { verdict is :undecided or verdicts[at] == verdict }

  claim if Space.can_reach never called { verdicts == old verdicts }

  // The verdicts only wait for the states if those can decide a claim, which takes a question.
  claim before space.explore(_, _, _, _) {
    any at, verdict in old verdicts {
      verdict is :undecided and @questions.get(at) is some(some(_))
    }
  }

  var is_needed = false
  for at, verdict in verdicts {
    if verdict is :undecided and @questions[at] is not none { is_needed = true }
  }

  if not is_needed { return :not_counted }
  explored = space.explore(Pool(@max_nodes), @story, @whole, budget) catch PoolFull {} {
    return if wants_count { :unknown } else { :not_counted }
  }

  for at in 0..verdicts.size {
    if verdicts[at] is :undecided and @questions[at] is some(question) {
      is_broken = is_reached(explored, @story, question)
      verdicts[at] = if is_broken { :broken_untraced } else { :holds }
    }
  }

  if wants_count { :exactly(explored.state_count()) } else { :not_counted }
}

// The story is only there for `are_tables_right` to name.
fn is_reached(explored: Space, _story: Story, question: Question) -> Bool {
  claim result or explored.game(question.tests).has_distance(:unreachable)
  claim Space.can_reach called

  explored.can_reach(question.tests)
}

// One search for each claim that's still open. Each may do as much work as the budget.
data Round { aim: Aim, budget: Int = Int.max_value(), kind: SearchKind = :ordinary }

// A claim whose counter climbs gets two more searches, before the ordinary ones that any claim
// gets. Each has a new pool, so they can only add to what's answered.
type SearchKind =
  | trial  // a short ordinary one, which is quicker if the climb turns out not to matter
  | climb  // one that follows the counter
  | ordinary

// What's wanted of the claims. A search is a gamble if exploring all of the states would have told
// as much, so a round's gambles share a part of one budget. That's a small part if sequences are
// wanted, since the searches that find those aren't counted.
table Aim   | gamble_divisor: Int {
  sequences | 8
  verdicts  | 1
}

table is_open(aim: Aim, verdict: Verdict) -> Bool {
  _          | :undecided       => true
  :sequences | :broken_untraced => true
  _          | _                => false
}

table was_gamble(aim: Aim, verdict: Verdict) -> Bool {
  :sequences | :broken(_) => false
  _          | _          => true
}

// A pool doesn't count the work of compiling a slice, which is about this much for each scene.
const setup_work_per_scene = 32

fn Inquiry.search_each(self, edit verdicts: [Verdict], round: Round) {
  require verdicts.size <= @story.claims.size
  claim every id, verdict in verdicts { verdict == (old verdicts)[id] or @has_grounds(id, verdict) }

  claim every at, verdict in verdicts {
    if verdict is :broken(sequence) and verdict != (old verdicts)[at] {
      is_real(@story, @story.claims[at].forbids, sequence)
    }
  }

  claim every at, verdict in verdicts {
    verdict == (old verdicts)[at] or is_replayed(@story, @story.claims[at].forbids, verdict)
  }

  // A claim that's known to be broken stays broken.
  claim every at, verdict in old verdicts {
    if verdict.is_broken() { verdicts[at].is_broken() }
  }

  claim if search.walk returned some(_) { verdicts.any(verdict => verdict.is_broken()) }

  var spare = round.budget / round.aim.gamble_divisor
  for at in 0..verdicts.size {
    invariant every id, verdict in verdicts {
      verdict == (old verdicts)[id] or @has_grounds(id, verdict)
    }

    if not is_open(round.aim, verdicts[at]) { continue }
    question = @questions[at] else continue
    if question.goals.is_empty() and verdicts[at] is :undecided {
      proof distance_is_right(@story, @story.claims[at].forbids, question.goals, :unreachable)
      verdicts[at] = :holds
    } else if spare > 0 {
      forbids = @story.claims[at].forbids
      var climb: VariableId? = none
      if round.kind is :trial | :climb {
        counter = climbs.find(@story, forbids, question.goals) else continue
        if round.kind is :climb { climb = counter }
      }

      var pool = Pool(@max_nodes)
      slice = @slicer.slice(question.goals, question.last_stage)
      found = @search(
        edit pool,
        forbids,
        slice,
        question.goals,
        climb,
        round.budget,
      ) catch PoolFull {} {
        none
      }

      if found is some(:holds) and verdicts[at] is :broken_untraced {
        panic("a slice has no way to a state that was reached")
      }

      if found is some(verdict) { verdicts[at] = verdict }
      if was_gamble(round.aim, verdicts[at]) {
        spare -= setup_work_per_scene * slice.scenes.size + pool.work
      }
    }
  }
}

// Judges a claim on its own slice of the story. Returns none if the budget runs out.
fn Inquiry.search(
  self,
  edit pool: Pool,
  forbids: Forbidden,
  slice: Slice,
  goals: [Goal],
  climb: VariableId?,
  budget: Int,
) -> Verdict? {
  claim if succeeds and result is some(:broken(sequence)) { is_real(@story, forbids, sequence) }
  claim if succeeds and result is some(verdict) { verdict is not :undecided }
  claim if succeeds and result is some(verdict) { is_replayed(@story, forbids, verdict) }
  claim if search.walk returned some(_) { succeeds and result is some(found) and found.is_broken() }
  claim if succeeds and result is some(:holds) { search.shortest_way returned none }
  claim if succeeds and result is some(:holds) { Game.is_complete returned true }
  claim if succeeds
      and are_tables_right()
      and asks_enough(@story, forbids, goals)
      and result is some(verdict) {
    is_right(@story, forbids, verdict)
  }

  if not @timeline.accepts(slice, goals) { panic("a slice lacks something that matters") }

  mark = pool.mark()
  way = try pool.within_budget(budget, (edit lent) => {
    var puzzle = Puzzle(edit lent, @story, @order, slice, goals, climb)
    search.shortest_way(edit lent, @story, edit puzzle)
  })

  proof distance_is_right(@story, forbids, goals, search.distance_of(way))
  found = way else return :holds
  if forbids is :dead_end(target, excuse) {
    if not found.is_confirmed { return :broken_untraced }
    pool.release(mark)
    is_stuck = pool.within_budget(budget, (edit lent) => {
      @ends_in_dead_end(edit lent, target, excuse, found.scenes)
    }) catch PoolFull {} {
      none
    }

    if is_stuck == false { panic("a sequence doesn't end in a dead end") }
    return if is_stuck == true { :broken(found.scenes) } else { :broken_untraced }
  }

  var sequence = found.scenes
  if forbids is not :state(_) { sequence.push(forbidden_scene(@story, forbids, sequence)) }
  if not play.breaks(@story, forbids, sequence) { panic("a sequence doesn't break its claim") }

  if found.is_confirmed { :broken(sequence) } else { :broken_untraced }
}

fn Inquiry.ends_in_dead_end(
  self,
  edit pool: Pool,
  target: Forbidden,
  excuse: Condition,
  way: [SceneId],
) -> Bool {
  dead_ends.is_reached_by(edit pool, @story, @order, @slicer, @timeline.stages, target, excuse, way)
}

// Returns the first scene that a claim forbids, of those that can follow the way.
fn forbidden_scene(story: Story, forbids: Forbidden, way: [SceneId]) -> SceneId {
  states = play.replay(story, way) else panic("a way through a slice can be played")
  for id in 0..story.scenes.size {
    if play.is_forbidden_scene(story, forbids, id, states[way.size]) { return id }
  }

  panic("the way ends where a forbidden scene can begin")
}

// Brings the plays of each scene together, wherever the sequence still breaks its claim that way.
fn Inquiry.gather_each(self, edit verdicts: [Verdict]) {
  require verdicts.size <= @story.claims.size
  claim are_as_good(@story, old verdicts, verdicts)
  claim if search.walk returned some(_) { verdicts.any(verdict => verdict.is_broken()) }

  for at in 0..verdicts.size {
    invariant are_as_good(@story, old verdicts, verdicts) and verdicts[at..] == (old verdicts)[at..]

    if verdicts[at] is :broken(sequence) {
      verdicts[at] = :broken(@gather(@story.claims[at].forbids, sequence))
    }
  }
}

// No verdict has changed, and each sequence has as many plays, and is as good as it was.
spec fn are_as_good(story: Story, before: [Verdict], after: [Verdict]) -> Bool {
  before.size == after.size and after.size <= story.claims.size and every at, verdict in after {
    verdict == before[at]
      or (before[at] is :broken(sequence)
        and verdict is :broken(other)
        and other.size == sequence.size
        and is_as_good(story, story.claims[at].forbids, sequence, other))
  }
}

// The other sequence breaks the claim if this one does.
spec fn is_as_good(
  story: Story,
  forbids: Forbidden,
  sequence: [SceneId],
  other: [SceneId],
) -> Bool {
  other == sequence
    or is_real(story, forbids, other)
    or (forbids is :dead_end(_, _)
      and rules.after_way(story.variables, story.scenes, other)
        == rules.after_way(story.variables, story.scenes, sequence))
}

fn Inquiry.gather(self, forbids: Forbidden, sequence: [SceneId]) -> List<SceneId> {
  claim result.size == sequence.size and is_as_good(@story, forbids, sequence, result)

  var best = copy sequence
  for scenes in folds.attempts(sequence) {
    invariant is_as_good(@story, forbids, sequence, best)

    other = folds.gather(best, scenes)
    if other != best and @can_replace(forbids, best, other) { best = other }
  }

  best
}

// Returns whether another sequence is known to break the claim that this one does.
fn Inquiry.can_replace(self, forbids: Forbidden, sequence: [SceneId], other: [SceneId]) -> Bool {
  claim if result { is_as_good(@story, forbids, sequence, other) }

  :dead_end(target, excuse) = forbids else return play.breaks(@story, forbids, other)
  ending = play.replay(@story, other)?.last() else return false
  if play.replay(@story, sequence)?.last() == ending { return true }

  // Only a search can tell whether another state is a dead end too.
  var pool = Pool(@max_nodes)
  @ends_in_dead_end(edit pool, target, excuse, other) catch PoolFull {} { false }
}

// Decides each of a story's claims.
import big { Nat }
import ./bdd { MaxNodes, Pool, PoolFull }
import ./compile { Compiled }
import ./goals { Goal }
import ./groups { Group }
import ./play
import ./puzzle { Puzzle }
import ./relations { Relation }
import ./rules
import ./search
import ./shadows { Slice, Timeline }
import ./slices { Slicer }
import ./space
import ./story { Forbidden, SceneId, Story }

pub type Verdict =
  | holds
  | broken(List<SceneId>)
  | broken_untraced  // The pool filled up in the search for a shortest sequence.
  | undecided        // The pool filled up before the claim could be judged.

// There's a verdict for each claim, in order, and a count unless the pool filled up first.
pub data Findings { state_count: Nat?, verdicts: List<Verdict> }

// The verdicts, which are usually known long before the count. If they took an exploration of all
// of the states, the count has been tried too.
pub data Judgment { verdicts: List<Verdict>, is_explored: Bool, state_count: Nat? = none }

// How much work one claim's search gets before all of the states are explored. If they fit, they
// decide every claim that's left at once, where each one's slice might cost as much as they do.
const first_budget = 8_000_000

// The goals of a claim that some combination of the groups' patterns can pass, and their tests.
data Question { goals: List<Goal> = [], tests: List<Relation> = [], last_stage: Int = 0 }

// Only one pool is in use at a time, so the bound covers the whole run.
pub fn judge(
  story: Story,
  order: [Group],
  max_nodes: MaxNodes,
  budget: Int = first_budget,
) -> Judgment {
  claim result.verdicts.size == story.claims.size

  // Every sequence can be played from a new game, and breaks the claim that it's given for.
  claim every at, verdict in result.verdicts {
    if verdict is :broken(sequence) { rules.breaks(story, story.claims[at].forbids, sequence) }
  }

  // No count is given unless the search for states came to its end.
  claim if result.state_count is not none { space.explore returned _ }

  var verdicts: List<Verdict> = List.filled(story.claims.size, :undecided)
  (whole, questions) = prepare(story, order, max_nodes) catch PoolFull {} {
    return Judgment { verdicts, is_explored: true }
  }

  slicer = Slicer(story, whole.spans, may_overflow(story, questions))
  timeline = Timeline(story, whole.outlines.groups[0])
  inquiry = Inquiry { order, max_nodes, questions, slicer, timeline }
  inquiry.search_each(story, edit verdicts, budget)
  if not verdicts.has(:undecided) { return Judgment { verdicts, is_explored: false } }

  state_count = inquiry.explore(story, whole, edit verdicts)
  inquiry.search_each(story, edit verdicts, Int.max_value())
  Judgment { verdicts, is_explored: true, state_count }
}

pub fn Judgment.with_count(
  take self,
  story: Story,
  order: [Group],
  max_nodes: MaxNodes,
) -> Findings {
  claim result.verdicts == old @verdicts
  claim if result.state_count is not none and (old @state_count) is none {
    space.explore returned _
  }

  if not @is_explored {
    @state_count = some(count(story, order, max_nodes)) catch PoolFull {} { none }
  }

  Findings { state_count: @state_count, verdicts: @verdicts }
}

fn count(story: Story, order: [Group], max_nodes: MaxNodes) -> Nat {
  claim if succeeds { space.explore returned _ }

  var pool = Pool(max_nodes)
  whole = Compiled(edit pool, story.variables, story.scenes, order)
  space.explore(pool, story, whole).state_count()
}

fn prepare(story: Story, order: [Group], max_nodes: MaxNodes) -> (Compiled, List<Question?>) {
  var pool = Pool(max_nodes)
  var whole = Compiled(edit pool, story.variables, story.scenes, order)
  mark = pool.mark()
  questions = story.claims.map(each => {
    pool.release(mark)
    some(ask(edit pool, edit whole, story, goals.of(story, each.forbids))) catch PoolFull {} {
      none
    }
  })

  (whole, questions)
}

fn ask(
  edit pool: Pool,
  edit whole: Compiled,
  story: Story,
  take all_goals: List<Goal>,
) -> Question {
  var question = Question {}
  for goal in take all_goals {
    found = whole.test_for(edit pool, story.variables, goal) else continue
    question.tests.push(found)
    question.last_stage = max(question.last_stage, whole.span_of(goal).last)
    question.goals.push(goal)
  }

  question
}

fn may_overflow(story: Story, questions: [Question?]) -> List<Bool> {
  var may = story.variables.map(variable => variable.kind is :counter)
  for at, each_claim in story.claims {
    if each_claim.forbids is :overflow(counter) and questions[at]?.goals.size == 0 {
      may[counter] = false
    }
  }

  may
}

// A claim has no question if that didn't fit in the pool.
type Inquiry {
  order: [Group],
  max_nodes: MaxNodes,
  questions: [Question?],
  slicer: Slicer,
  timeline: Timeline,
}

// Counts all of the states, and judges the undecided claims on them.
fn Inquiry.explore(self, story: Story, whole: Compiled, edit verdicts: [Verdict]) -> Nat? {
  claim if result is not none { space.explore returned _ }
  claim every at, verdict in verdicts {
    if verdict is :broken(_) { verdict == (old verdicts)[at] }
  }

  explored = space.explore(Pool(@max_nodes), story, whole) catch PoolFull {} { return none }
  for at in 0..verdicts.size {
    if verdicts[at] is :undecided and @questions[at] is some(question) {
      is_broken = explored.can_reach(question.tests)
      verdicts[at] = if is_broken { :broken_untraced } else { :holds }
    }
  }

  explored.state_count()
}

// A broken claim needs its search anyway. The others' may be wasted, so they share a small part of
// the budget.
fn Inquiry.search_each(self, story: Story, edit verdicts: [Verdict], budget: Int) {
  require verdicts.size == story.claims.size
  claim every at, verdict in verdicts {
    if verdict is :broken(sequence) and verdict != (old verdicts)[at] {
      rules.breaks(story, story.claims[at].forbids, sequence)
    }
  }

  var spare = budget / 8
  for at in 0..verdicts.size {
    if verdicts[at] is :holds | :broken(_) { continue }
    question = @questions[at] else continue
    if question.goals.is_empty() {
      verdicts[at] = :holds
    } else if spare > 0 {
      var pool = Pool(@max_nodes)
      slice = @slicer.slice(question.goals, question.last_stage)
      setup_work = 32 * slice.scenes.size
      forbids = story.claims[at].forbids
      found = @search(edit pool, story, forbids, slice, question.goals, budget) catch PoolFull {} {
        none
      }

      if found is some(verdict) { verdicts[at] = verdict }
      if verdicts[at] is not :broken(_) { spare -= setup_work + pool.work }
    }
  }
}

// Judges a claim on its own slice of the story. Returns none if the budget runs out.
fn Inquiry.search(
  self,
  edit pool: Pool,
  story: Story,
  forbids: Forbidden,
  slice: Slice,
  goals: [Goal],
  budget: Int,
) -> Verdict? {
  claim if succeeds and result is some(:broken(sequence)) { rules.breaks(story, forbids, sequence) }
  claim if succeeds and result is some(:holds) { search.shortest_way returned none }

  if not @timeline.accepts(slice, goals) { panic("a slice lacks something that matters") }

  way = try pool.within_budget(budget, (edit lent) => {
    var puzzle = Puzzle(edit lent, story, @order, slice, goals)
    search.shortest_way(edit lent, story, edit puzzle)
  })

  var sequence = way else return :holds
  if forbids is not :state(_) { sequence.push(forbidden_scene(story, forbids, sequence)) }
  if not play.breaks(story, forbids, sequence) { panic("a sequence doesn't break its claim") }

  :broken(sequence)
}

// Returns the first scene that a claim forbids, of those that can follow the way.
fn forbidden_scene(story: Story, forbids: Forbidden, way: [SceneId]) -> SceneId {
  states = play.replay(story, way) else panic("a way through a slice can be played")
  for id in 0..story.scenes.size {
    if play.is_forbidden_scene(story, forbids, id, states[way.size]) { return id }
  }

  panic("the way ends where a forbidden scene can begin")
}

// Decides each of a story's claims.
import big { Nat }
import ./bdd { MaxNodes, Pool, PoolFull }
import ./compile { Compiled }
import ./goals { Goal }
import ./groups { Group }
import ./play
import ./puzzle { Puzzle }
import ./relations { Relation }
import ./search
import ./slices { Slicer }
import ./space
import ./story { Forbidden, SceneId, Story }

pub type Verdict =
  | holds
  | broken(List<SceneId>)
  | broken_untraced  // The pool filled up in the search for a shortest sequence.
  | undecided        // The pool filled up before the claim could be judged.

// There's a verdict for each claim, in order, and a count unless the pool filled up first.
pub data Findings { state_count: Nat?, verdicts: List<Verdict> }

// How much work a claim gets before all of the states are explored. A claim that needs more is
// judged on those if they fit, since that serves every such claim at once.
const first_budget = 20_000

// The goals of a claim that some combination of the groups' patterns can pass, and their tests.
data Question { goals: List<Goal> = [], tests: List<Relation> = [], last_stage: Int = 0 }

// Only one pool is in use at a time, so the bound covers the whole check.
pub fn check(
  story: Story,
  order: [Group],
  max_nodes: MaxNodes,
  budget: Int = first_budget,
) -> Findings {
  (whole, questions) = prepare(story, order, max_nodes) catch PoolFull {} {
    return Findings { state_count: none, verdicts: List.filled(story.claims.size, :undecided) }
  }

  judge = Judge {
    story,
    order,
    max_nodes,
    questions,
    slicer: Slicer(story, whole.spans, may_overflow(story, questions)),
  }

  var verdicts: List<Verdict> = List.filled(story.claims.size, :undecided)
  judge.search_each(edit verdicts, budget)
  state_count = judge.explore(whole, edit verdicts)
  judge.search_each(edit verdicts, Int.max_value())
  Findings { state_count, verdicts }
}

fn prepare(story: Story, order: [Group], max_nodes: MaxNodes) -> (Compiled, List<Question?>) {
  var pool = Pool(max_nodes)
  var whole = Compiled(edit pool, story.variables, story.scenes, order)
  mark = pool.mark()
  questions = story.claims.map(each => {
    pool.release(mark)
    some(ask(edit pool, edit whole, goals.of(story, each.forbids))) catch PoolFull {} { none }
  })

  (whole, questions)
}

fn ask(edit pool: Pool, edit whole: Compiled, take all_goals: List<Goal>) -> Question {
  var question = Question {}
  for goal in take all_goals {
    found = whole.test_for(edit pool, goal) else continue
    question.tests.push(found)
    question.last_stage = max(question.last_stage, whole.span_of(goal).last)
    question.goals.push(goal)
  }

  question
}

fn may_overflow(story: Story, questions: [Question?]) -> List<Bool> {
  var may = story.variables.map(variable => variable.kind is :counter)
  for at, each_claim in story.claims {
    if each_claim.forbids is :overflow(counter) and questions[at]?.goals.size == 0 {
      may[counter] = false
    }
  }

  may
}

// A claim has no question if that didn't fit in the pool.
type Judge {
  story: read Story,
  order: [Group],
  max_nodes: MaxNodes,
  questions: [Question?],
  slicer: Slicer,
}

// Counts all of the states, and judges the undecided claims on them.
fn Judge.explore(self, whole: Compiled, edit verdicts: [Verdict]) -> Nat? {
  var explored = space.explore(@story, whole, @max_nodes) catch PoolFull {} { return none }
  for at in 0..verdicts.size {
    if verdicts[at] is :undecided and @questions[at] is some(question) {
      is_broken = explored.can_reach(question.tests) catch PoolFull {} { continue }
      verdicts[at] = if is_broken { :broken_untraced } else { :holds }
    }
  }

  explored.state_count()
}

fn Judge.search_each(self, edit verdicts: [Verdict], budget: Int) {
  for at in 0..verdicts.size {
    if verdicts[at] is :undecided | :broken_untraced and @questions[at] is some(question) {
      verdicts[at] = @search(question, @story.claims[at].forbids, budget) catch PoolFull {} {
        continue
      }
    }
  }
}

// Judges a claim on its own slice of the story.
fn Judge.search(self, question: Question, forbids: Forbidden, budget: Int) -> Verdict {
  if question.goals.is_empty() { return :holds }

  var pool = Pool(@max_nodes)
  found = pool.within_budget(budget, (edit lent) => {
    slice = @slicer.slice(question.goals, question.last_stage)
    search.shortest_way(edit lent, @story, Puzzle(edit lent, @story, @order, slice, question.goals))
  }) else fail PoolFull {}

  var sequence = found else return :holds
  if forbids is not :state(_) { sequence.push(forbidden_scene(@story, forbids, sequence)) }
  if not play.breaks(@story, forbids, sequence) { panic("a sequence doesn't break its claim") }

  :broken(sequence)
}

// Returns the first scene that a claim forbids, of those that can follow the way.
fn forbidden_scene(story: Story, forbids: Forbidden, way: [SceneId]) -> SceneId {
  states = play.replay(story, way) else panic("a way through a slice can be played")
  for id in 0..story.scenes.size {
    if play.is_forbidden_scene(story, forbids, id, states[way.size]) { return id }
  }

  panic("the way ends where a forbidden scene can begin")
}

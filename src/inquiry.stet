// The two ways to decide a claim: by a search of its own slice of the story, or on all of the
// states at once. verdicts.stet chooses between them.
import ./bdd { MaxNodes, Pool, PoolFull }
import ./compile { Compiled }
import ./dead_ends
import ./evidence { Game }
import ./findings { Count, Verdict, is_real, is_replayed, is_right }
import ./goals { Goal }
import ./groups { Order }
import ./play
import ./puzzle { Puzzle }
import ./questions { Question, ask_enough, asks_enough, distance_is_right, may_overflow, prepare }
import ./search
import ./shadows { Slice, Timeline }
import ./slices { Slicer }
import ./space { Space }
import ./story { Condition, Forbidden, SceneId, Story, VariableId }

// Apart from charts, this is all that the proof of the verdicts takes for granted, and it's only
// tested: the tables that the scenes and goals were compiled to allow all that those do.
pub spec fn are_tables_right() -> Bool {
  compile.are_empty_diagrams_right()
    and search.are_tables_right()
    and (every is_reached(explored, story, question) returned _ {
      explored.game(question.tests).translates(story.variables, story.scenes, question.goals)
    })
}

// These are the three ways of passing: no goal is left by the groups' confirmed patterns, or the
// search of a slice has ended, or that of all of the states has.
spec fn is_searched_out(question: Question?) -> Bool {
  question is some(asked)
    and (asked.goals.size == 0
      or Inquiry.search(goals: asked.goals) returned some(:holds)
      or is_reached(question: asked) returned false)
}

pub spec fn are_searched_out(questions: [Question?], verdicts: [Verdict]) -> Bool {
  every at, verdict in verdicts {
    verdict is not :holds or (at < questions.size and is_searched_out(questions[at]))
  }
}

// A story that's ready to have its claims decided. It has a question for each, if that fitted.
pub type Inquiry {
  pub readonly story: read Story,
  order: read Order,
  pub readonly max_nodes: MaxNodes,
  whole: Compiled,
  pub readonly questions: List<Question?>,
  pub readonly slicer: Slicer,
  timeline: Timeline,
}
  claim identical(@timeline.story, @story)

pub fn Inquiry.new(story: Story, order: Order, max_nodes: MaxNodes) -> Inquiry {
  claim if succeeds {
    identical(result.story, story) and result.max_nodes == max_nodes
  }

  claim if succeeds and compile.are_empty_diagrams_right() { ask_enough(story, result.questions) }

  (whole, questions) = prepare(story, order, max_nodes)
  slicer = Slicer(story, whole.spans, may_overflow(story, questions))
  timeline = Timeline(story, whole.outlines.stages)
  Inquiry { story, order, max_nodes, whole, questions, slicer, timeline }
}

// This is what `judge` needs of each verdict that's handed out.
pub spec fn Inquiry.has_grounds(self, at: Int, verdict: Verdict) -> Bool {
  @questions.get(at) is some(some(question))
    and @story.claims.get(at) is some(asked)
    and (verdict is not :holds or is_searched_out(question))
    and if are_tables_right() and asks_enough(@story, asked.forbids, question.goals) {
      is_right(@story, asked.forbids, verdict)
    }
}

pub spec fn Inquiry.are_grounded(self, verdicts: [Verdict]) -> Bool {
  every at, verdict in verdicts { verdict is :undecided or @has_grounds(at, verdict) }
}

// Judges a claim on its own slice of the story. Returns none if the budget runs out.
pub fn Inquiry.search(
  self,
  edit pool: Pool,
  forbids: Forbidden,
  slice: Slice,
  goals: [Goal],
  climb: VariableId?,
  budget: Int,
) -> Verdict? {
  claim if succeeds and result is some(:broken(sequence)) { is_real(@story, forbids, sequence) }
  claim if succeeds and result is some(verdict) { verdict is not :undecided }
  claim if succeeds and result is some(verdict) { is_replayed(@story, forbids, verdict) }
  claim if search.walk returned some(_) { succeeds and result is some(found) and found.is_broken() }
  claim if succeeds and result is some(:holds) { search.shortest_way returned none }
  claim if succeeds and result is some(:holds) { Game.is_complete returned true }
  claim if succeeds
      and are_tables_right()
      and asks_enough(@story, forbids, goals)
      and result is some(verdict) {
    is_right(@story, forbids, verdict)
  }

  if not @timeline.accepts(slice, goals) { panic("a slice lacks something that matters") }

  mark = pool.mark()
  way = try pool.within_budget(budget, (edit lent) => {
    var puzzle = Puzzle(edit lent, @story, @order, slice, goals, climb)
    search.shortest_way(edit lent, @story, edit puzzle)
  })

  proof distance_is_right(@story, forbids, goals, search.distance_of(way))
  found = way else return :holds
  if forbids is :dead_end(target, excuse) {
    if not found.is_confirmed { return :broken_untraced }
    pool.release(mark)
    is_stuck = pool.within_budget(budget, (edit lent) => {
      @ends_in_dead_end(edit lent, target, excuse, found.scenes)
    }) catch PoolFull {} {
      none
    }

    if is_stuck == false { panic("a sequence doesn't end in a dead end") }
    return if is_stuck == true { :broken(found.scenes) } else { :broken_untraced }
  }

  var sequence = found.scenes
  if forbids is not :state(_) { sequence.push(forbidden_scene(@story, forbids, sequence)) }
  if not play.breaks(@story, forbids, sequence) { panic("a sequence doesn't break its claim") }

  if found.is_confirmed { :broken(sequence) } else { :broken_untraced }
}

pub fn Inquiry.ends_in_dead_end(
  self,
  edit pool: Pool,
  target: Forbidden,
  excuse: Condition,
  way: [SceneId],
) -> Bool {
  dead_ends.is_reached_by(edit pool, @story, @order, @slicer, @timeline.stages, target, excuse, way)
}

// Returns the first scene that a claim forbids, of those that can follow the way.
fn forbidden_scene(story: Story, forbids: Forbidden, way: [SceneId]) -> SceneId {
  states = play.replay(story, way) else panic("a way through a slice can be played")
  for id in 0..story.scenes.size {
    if play.is_forbidden_scene(story, forbids, id, states[way.size]) { return id }
  }

  panic("the way ends where a forbidden scene can begin")
}

// Judges any undecided claims on all of the states, and counts those if that's wanted.
pub fn Inquiry.explore(
  self,
  edit verdicts: [Verdict],
  wants_count: Bool,
  budget: Int = Int.max_value(),
) -> Count {
  require verdicts.size <= @story.claims.size
  claim if result is :exactly(_) { space.explore returned _ }
  claim every id, verdict in verdicts { verdict == (old verdicts)[id] or @has_grounds(id, verdict) }

  claim every at, verdict in verdicts {
    if verdict is :broken(_) { verdict == (old verdicts)[at] }
  }

  claim every at, verdict in old verdicts { verdict is :undecided or verdicts[at] == verdict }

  claim if Space.can_reach never called { verdicts == old verdicts }

  // The verdicts only wait for the states if those can decide a claim, which takes a question.
  claim before space.explore(_, _, _, _) {
    any at, verdict in old verdicts {
      verdict is :undecided and @questions.get(at) is some(some(_))
    }
  }

  var is_needed = false
  for at, verdict in verdicts {
    if verdict is :undecided and @questions[at] is not none { is_needed = true }
  }

  if not is_needed { return :not_counted }
  explored = space.explore(Pool(@max_nodes), @story, @whole, budget) catch PoolFull {} {
    return if wants_count { :unknown } else { :not_counted }
  }

  for at in 0..verdicts.size {
    if verdicts[at] is :undecided and @questions[at] is some(question) {
      is_broken = is_reached(explored, @story, question)
      verdicts[at] = if is_broken { :broken_untraced } else { :holds }
    }
  }

  if wants_count { :exactly(explored.state_count()) } else { :not_counted }
}

// The story is only there for `are_tables_right` to name.
fn is_reached(explored: Space, _story: Story, question: Question) -> Bool {
  claim result or explored.game(question.tests).has_distance(:unreachable)
  claim Space.can_reach called

  explored.can_reach(question.tests)
}

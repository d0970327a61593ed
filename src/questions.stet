// Turns each of a story's claims into a question: can a playthrough pass any of these goals?
import ./bdd { MaxNodes, Pool, PoolFull }
import ./compile { Compiled }
import ./dead_ends
import ./findings { is_charted_right }
import ./goals { Goal, have_distance, is_any_passed }
import ./groups { Order }
import ./outlines { Outlines }
import ./relations { Relation }
import ./rules { Distance, is_breaking }
import ./slices { Slicer }
import ./story { Forbidden, Number, SceneId, Story }

// The goals of a claim that some combination of the groups' patterns can pass, and their tests.
pub data Question { goals: List<Goal> = [], tests: List<Relation> = [], last_stage: Int = 0 }

spec fn is_at_fault(story: Story, forbids: Forbidden, state: [Number]) -> Bool {
  if forbids is :dead_end(target, excuse) {
    rules.is_dead_end(story, target, excuse, state)
  } else {
    is_breaking(story, forbids, state)
  }
}

// Wherever a playthrough can break the claim, it passes one of the goals.
pub spec fn asks_enough(story: Story, forbids: Forbidden, goals: [Goal]) -> Bool {
  every way: List<SceneId> {
    if rules.after_way(story.variables, story.scenes, way) is some(state)
        and is_at_fault(story, forbids, state) {
      is_any_passed(story.variables, goals, state)
    }
  }
}

pub spec fn ask_enough(story: Story, questions: [Question?]) -> Bool {
  questions.size <= story.claims.size and every at, question in questions {
    if question is some(asked) and is_charted_right(story.claims[at].forbids) {
      asks_enough(story, story.claims[at].forbids, asked.goals)
    }
  }
}

// A claim has no question if that didn't fit in the pool.
pub fn prepare(story: Story, order: Order, max_nodes: MaxNodes) -> (Compiled, List<Question?>) {
  claim if succeeds {
    Outlines.moves_of_all(_, story.variables, story.scenes) returned some(_)
  }

  claim if succeeds and compile.are_empty_diagrams_right() { ask_enough(story, result.1) }

  var pool = Pool(max_nodes)
  var whole = Compiled(edit pool, story.variables, story.scenes, order)
  mark = pool.mark()
  var questions = List<Question?>()
  for at, each in story.claims {
    invariant questions.size == at and whole.outlines.cover(story.variables, story.scenes)

    pool.release(mark)
    if each.forbids is :dead_end(_, _) {
      questions.push(none)
    } else {
      all_goals = goals.of(story, each.forbids)
      questions.push(some(ask(edit pool, edit whole, story, all_goals)) catch PoolFull {} { none })
    }
  }

  // These come last, since their slices depend on which counters may overflow.
  for at, each in story.claims {
    if each.forbids is not :dead_end(_, _) { continue }
    pool.release(mark)
    overflows = may_overflow(story, questions)
    questions[at] = some(
      ask_of_dead_ends(edit pool, edit whole, story, order, overflows, each.forbids)
    ) catch PoolFull {} {
      none
    }
  }

  (whole, questions)
}

fn ask(edit pool: Pool, edit whole: Compiled, story: Story, all_goals: [Goal]) -> Question {
  proved require whole.outlines.cover(story.variables, story.scenes)
  claim identical(whole.outlines, old whole.outlines)
  claim if succeeds and compile.are_empty_diagrams_right() {
    every goal in all_goals {
      result.goals.has(goal) or whole.outlines.rule_out(story.variables, goal)
    }
  }

  var question = Question {}
  for goal in all_goals {
    found = whole.test_for(edit pool, story.variables, goal) else continue
    question.tests.push(found)
    question.last_stage = max(question.last_stage, whole.span_of(story.variables, goal).last)
    question.goals.push(goal)
  }

  question
}

fn ask_of_dead_ends(
  edit pool: Pool,
  edit whole: Compiled,
  story: Story,
  order: Order,
  take overflows: List<Bool>,
  forbids: Forbidden,
) -> Question {
  proved require whole.outlines.cover(story.variables, story.scenes)
  claim identical(whole.outlines, old whole.outlines)
  claim if succeeds and compile.are_empty_diagrams_right() and is_charted_right(forbids) {
    asks_enough(story, forbids, result.goals)
  }

  :dead_end(target, excuse) = forbids else panic("it's a claim about dead ends")
  (mark, slicer) = (pool.mark(), Slicer(story, whole.spans, overflows))
  charted = dead_ends.goals_for(edit pool, story, order, slicer, target, excuse)
  pool.release(mark)
  ask(edit pool, edit whole, story, charted)
}

// Returns, for each variable, whether the questions leave it open that it overflows.
pub fn may_overflow(story: Story, questions: [Question?]) -> List<Bool> {
  var may = story.variables.map(variable => variable.kind is :counter)
  for at, each_claim in story.claims {
    if each_claim.forbids is :overflow(counter) and questions[at]?.goals.size == 0 {
      may[counter] = false
    }
  }

  may
}

// What's found about a claim's goals is true of the claim.
pub proof fn distance_is_right(
  story: Story,
  forbids: Forbidden,
  goals: [Goal],
  distance: Distance,
) {
  claim every sequence: List<SceneId> {
    if asks_enough(story, forbids, goals)
        and have_distance(story.variables, story.scenes, goals, distance)
        and rules.breaks(story, forbids, sequence) {
      distance.allows(
        if forbids is :state(_) | :dead_end(_, _) { sequence.size } else { sequence.size - 1 }
      )
    }
  }
}

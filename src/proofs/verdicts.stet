// Why what's found about a claim's goals is true of the claim.
part of verdicts

spec fn is_at_fault(story: Story, forbids: Forbidden, state: [Number]) -> Bool {
  if forbids is :dead_end(target, excuse) {
    rules.is_dead_end(story, target, excuse, state)
  } else {
    is_breaking(story, forbids, state)
  }
}

// Wherever a playthrough can break the claim, it passes one of the goals.
spec fn asks_enough(story: Story, forbids: Forbidden, goals: [Goal]) -> Bool {
  every way: List<SceneId> {
    if rules.after_way(story.variables, story.scenes, way) is some(state)
        and is_at_fault(story, forbids, state) {
      is_any_passed(story.variables, goals, state)
    }
  }
}

spec fn ask_enough(story: Story, questions: [Question?]) -> Bool {
  questions.size <= story.claims.size and every at, question in questions {
    if question is some(asked) and is_charted_right(story.claims[at].forbids) {
      asks_enough(story, story.claims[at].forbids, asked.goals)
    }
  }
}

// This is what `judge` needs of each verdict that's handed out.
spec fn Inquiry.has_grounds(self, at: Int, verdict: Verdict) -> Bool {
  @questions.get(at) is some(some(question))
    and @story.claims.get(at) is some(asked)
    and (verdict is not :holds or is_searched_out(question))
    and if are_tables_right() and asks_enough(@story, asked.forbids, question.goals) {
      is_right(@story, asked.forbids, verdict)
    }
}

spec fn Inquiry.are_grounded(self, verdicts: [Verdict]) -> Bool {
  every at, verdict in verdicts { verdict is :undecided or @has_grounds(at, verdict) }
}

proof fn distance_is_right(story: Story, forbids: Forbidden, goals: [Goal], distance: Distance) {
  claim every sequence: List<SceneId> {
    if asks_enough(story, forbids, goals)
        and have_distance(story.variables, story.scenes, goals, distance)
        and rules.breaks(story, forbids, sequence) {
      distance.allows(
        if forbids is :state(_) | :dead_end(_, _) { sequence.size } else { sequence.size - 1 }
      )
    }
  }
}

// Why a game that's resumed in some state goes on just as one that came there does.
part of dead_ends

spec fn have_same_ranges(variables: [Variable], others: [Variable]) -> Bool {
  variables.size == others.size and every id, variable in variables {
    variable.low == others[id].low and variable.high == others[id].high
  }
}

proof fn effects_go_alike(
  variables: [Variable],
  resumed: [Variable],
  effects: [Effect],
  state: [Number],
) {
  require have_same_ranges(variables, resumed)
  claim rules.after_effects(variables, effects, state)
    == rules.after_effects(resumed, effects, state)

  if effects.size > 0 {
    effects_go_alike(variables, resumed, effects[..effects.size - 1], state)
  }
}

proof fn ways_go_alike(
  variables: [Variable],
  resumed: [Variable],
  scenes: [Scene],
  way: [SceneId],
) {
  require have_same_ranges(variables, resumed)
  claim rules.after_more(variables, scenes, rules.new_game(resumed), way)
    == rules.after_way(resumed, scenes, way)

  last = way.last() else return
  ways_go_alike(variables, resumed, scenes, way[..way.size - 1])
  if last < scenes.size and rules.after_way(resumed, scenes, way[..way.size - 1]) is some(state) {
    effects_go_alike(variables, resumed, scenes[last].effects, state)
  }
}

proof fn target_is_lost(
  story: Story,
  resumed: Story,
  target: Forbidden,
  targets: [Goal],
  state: [Number],
) {
  require have_same_ranges(story.variables, resumed.variables), resumed.scenes == story.scenes
  require rules.new_game(resumed.variables) == state
  require every later: List<Number> {
    if rules.is_breaking(resumed, target, later) {
      is_any_passed(resumed.variables, targets, later)
    }
  }

  claim every way: List<SceneId> {
    if have_distance(resumed.variables, resumed.scenes, targets, :unreachable)
        and rules.after_more(story.variables, story.scenes, state, way) is some(later) {
      not rules.is_breaking(story, target, later)
    }
  } by {
    ways_go_alike(story.variables, resumed.variables, story.scenes, way)
  }
}

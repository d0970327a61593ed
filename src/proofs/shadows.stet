// Why a playthrough's shadow keeps up with it.
part of shadows

// Where both values of a variable are wanted, the shadow has the very same one.
spec fn Slice.is_shadow(self, state: [Number], shadow: [Number]) -> Bool {
  state.size == shadow.size and every id, wanted in @is_wanted {
    id >= state.size
      or ((not wanted[1] or state[id] != 1 or shadow[id] == 1)
        and (not wanted[0] or state[id] == 1 or shadow[id] != 1)
        and (not (wanted[0] and wanted[1]) or state[id] == shadow[id]))
  }
}

spec data States { real: List<Number>, shadow: List<Number> }

spec fn Slice.keeps_truth(self, condition: Condition, truth: Bool) -> Bool {
  every pair: States {
    if @is_shadow(pair.real, pair.shadow) and rules.is_true(condition, pair.real) == truth {
      rules.is_true(condition, pair.shadow) == truth
    }
  }
}

spec fn Slice.keeps_total(self, sum: [Term]) -> Bool {
  every pair: States {
    if @is_shadow(pair.real, pair.shadow) {
      rules.total(sum, pair.real) == rules.total(sum, pair.shadow)
    }
  }
}

spec fn Slice.keeps_effect(self, effect: Effect) -> Bool {
  @keeps_truth(effect.condition, true)
    and @keeps_truth(effect.condition, false)
    and @keeps_total(effect.value)
}

spec fn Slice.keeps(self, condition: Condition, effects: [Effect]) -> Bool {
  @keeps_truth(condition, true) and every effect in effects { @keeps_effect(effect) }
}

spec fn Slice.keeps_goal(self, goal: Goal) -> Bool {
  @keeps(goal.condition, goal.effects)
    and if goal.chart is some(chart) {
      every id in chart.ids { @wants(id, false) and @wants(id, true) }
    }
}

spec fn Slice.wanted_effects(self, effects: [Effect]) -> [Effect] {
  effects.filter(effect => @wants_either(effect.variable))
}

spec fn Slice.is_cut_from(self, scene: Scene, kept: Scene) -> Bool {
  kept.condition == scene.condition
    and kept.effects == @wanted_effects(scene.effects)
    and @keeps(kept.condition, kept.effects)
}

spec fn Timeline.is_early(self, state: [Number], last: Int) -> Bool {
  @stages.row_for(state) is some(stage) and stage <= last
}

spec fn Timeline.are_over_after(self, goals: [Goal], last: Int) -> Bool {
  every state: List<Number> {
    if @stages.has(state)
        and state.size == @story.variables.size
        and is_any_passed(@story.variables, goals, state) {
      @is_early(state, last)
    }
  }
}

spec fn Timeline.accounts_for(self, slice: Slice, last: Int, id: SceneId) -> Bool {
  (some(scene), some(pairs)) = (@story.scenes.get(id), @moves.get(id)) else return false
  (every pair in pairs { pair.0 <= last or pair.1 > last })
    and if slice.ids.find(id) is some(at) {
      at < slice.scenes.size and slice.is_cut_from(scene, slice.scenes[at])
    } else {
      (every pair in pairs { pair.0 > last })
        or every effect in scene.effects { not slice.is_helped_by(effect) }
    }
}

spec fn Slice.shadow_of(self, way: [SceneId]) -> [SceneId] {
  claim result.size <= way.size

  id = way.last() else return []
  earlier = @shadow_of(way[..way.size - 1])
  if @ids.find(id) is some(at) { earlier + [at] } else { earlier }
}

spec fn Slice.end_alike(self, real: [Number]?, shadow: [Number]?) -> Bool {
  if real is some(state) {
    shadow is some(behind) and @is_shadow(state, behind)
  } else {
    shadow is none
  }
}

proof fn effects_end_alike(slice: Slice, variables: [Variable], effects: [Effect], pair: States) {
  require slice.is_shadow(pair.real, pair.shadow),
    every effect in effects { slice.keeps_effect(effect) }
  claim slice.end_alike(
    rules.after_effects(variables, effects, pair.real),
    rules.after_effects(variables, effects, pair.shadow),
  )

  if effects.size == 0 { return }
  earlier = effects[..effects.size - 1]
  effects_end_alike(slice, variables, earlier, pair)
}

proof fn wanted_effects_suffice(
  slice: Slice,
  variables: [Variable],
  effects: [Effect],
  pair: States,
) {
  require slice.is_shadow(pair.real, pair.shadow),
    rules.after_effects(variables, effects, pair.real) is not none
  require every effect in effects {
    not slice.wants_either(effect.variable) or slice.keeps_effect(effect)
  }

  claim slice.end_alike(
    rules.after_effects(variables, effects, pair.real),
    rules.after_effects(variables, slice.wanted_effects(effects), pair.shadow),
  )

  if effects.size == 0 { return }
  wanted_effects_suffice(slice, variables, effects[..effects.size - 1], pair)
}

proof fn unhelpful_effects_can_go(
  slice: Slice,
  variables: [Variable],
  effects: [Effect],
  pair: States,
) {
  require slice.is_shadow(pair.real, pair.shadow),
    every effect in effects { not slice.is_helped_by(effect) }
  claim if rules.after_effects(variables, effects, pair.real) is some(next) {
    slice.is_shadow(next, pair.shadow)
  }

  if effects.size > 0 {
    unhelpful_effects_can_go(slice, variables, effects[..effects.size - 1], pair)
  }
}

proof fn scene_keeps_up(timeline: Timeline, slice: Slice, last: Int, id: SceneId, pair: States) {
  spec (variables, scenes) = (timeline.story.variables, timeline.story.scenes)

  require id < scenes.size, timeline.accounts_for(slice, last, id), pair.real.size == variables.size
  require timeline.is_early(pair.real, last), slice.is_shadow(pair.real, pair.shadow)

  claim if rules.after_scene(variables, scenes[id], pair.real) is some(next) {
    if slice.ids.find(id) is some(at) {
      at < slice.scenes.size
        and slice.end_alike(next, rules.after_scene(variables, slice.scenes[at], pair.shadow))
    } else {
      slice.is_shadow(next, pair.shadow)
    }
  }

  if rules.after_scene(variables, scenes[id], pair.real) is none { return }
  if slice.ids.has(id) {
    wanted_effects_suffice(slice, variables, scenes[id].effects, pair)
  } else {
    unhelpful_effects_can_go(slice, variables, scenes[id].effects, pair)
  }
}

proof fn way_keeps_up(timeline: Timeline, slice: Slice, last: Int, way: [SceneId]) {
  spec (variables, scenes) = (timeline.story.variables, timeline.story.scenes)

  require every id in 0..scenes.size { timeline.accounts_for(slice, last, id) }

  claim if rules.after_way(variables, scenes, way) is some(state) {
    timeline.stages.has(state)
      and if timeline.is_early(state, last) {
        slice.end_alike(state, rules.after_way(variables, slice.scenes, slice.shadow_of(way)))
      }
  }

  if way.size == 0 { return }
  (earlier, id) = (way[..way.size - 1], way[way.size - 1])
  way_keeps_up(timeline, slice, last, earlier)
  if id < scenes.size
      and rules.after_way(variables, scenes, earlier) is some(real)
      and timeline.is_early(real, last)
      and rules.after_way(variables, slice.scenes, slice.shadow_of(earlier)) is some(shadow) {
    scene_keeps_up(timeline, slice, last, id, States { real, shadow })
  }
}

proof fn goal_is_shared(slice: Slice, variables: [Variable], goal: Goal, pair: States) {
  require slice.keeps_goal(goal), slice.is_shadow(pair.real, pair.shadow)
  claim if goal.is_passed(variables, pair.real) { goal.is_passed(variables, pair.shadow) }

  if goal.effects.size == 0 { return }
  effects_end_alike(slice, variables, goal.effects, pair)
}

proof fn shadows_keep_up(timeline: Timeline, slice: Slice, goals: [Goal], last: Int) {
  spec (variables, scenes) = (timeline.story.variables, timeline.story.scenes)

  require every id in 0..scenes.size { timeline.accounts_for(slice, last, id) }
  require timeline.are_over_after(goals, last), every goal in goals { slice.keeps_goal(goal) }

  claim stands_in(timeline.story, slice, goals)

  prove every way: List<SceneId> {
    if rules.after_way(variables, scenes, way) is some(state)
        and is_any_passed(variables, goals, state) {
      rules.after_way(variables, slice.scenes, slice.shadow_of(way)) is some(behind)
        and is_any_passed(variables, goals, behind)
    }
  } by {
    way_keeps_up(timeline, slice, last, way)
    if rules.after_way(variables, scenes, way) is some(real)
        and rules.after_way(variables, slice.scenes, slice.shadow_of(way)) is some(shadow) {
      prove every goal in goals {
        if goal.is_passed(variables, real) { goal.is_passed(variables, shadow) }
      } by {
        goal_is_shared(slice, variables, goal, States { real, shadow })
      }
    }
  }
}

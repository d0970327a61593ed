// Why a range that's never overflowed can stand in for a wider one.
part of trims

spec fn stays_in_range(story: Story, counter: VariableId) -> Bool {
  every sequence: List<SceneId> { not rules.breaks(story, :overflow(counter), sequence) }
}

spec fn is_cut(wide: [Variable], cut: [Variable], counter: VariableId) -> Bool {
  wide.size == cut.size and every id, variable in wide {
    variable.start == cut[id].start
      and variable.low == cut[id].low
      and if id == counter { cut[id].high <= variable.high } else { cut[id].high == variable.high }
  }
}

spec fn is_safe_cut(story: Story, trimmed: Story, counter: VariableId) -> Bool {
  story.scenes == trimmed.scenes
    and is_cut(story.variables, trimmed.variables, counter)
    and stays_in_range(trimmed, counter)
}

proof fn no_effect_differs(
  wide: [Variable],
  cut: [Variable],
  counter: VariableId,
  effects: [Effect],
  state: [Number],
  count: Int,
) {
  require is_cut(wide, cut, counter), not rules.overflows(cut, effects, state, counter)
  require 0 <= count <= effects.size
  claim every done in 0..=count {
    rules.after_effects(wide, effects[..done], state)
      == rules.after_effects(cut, effects[..done], state)
  }

  if count > 0 {
    no_effect_differs(wide, cut, counter, effects, state, count - 1)
  }
}

proof fn no_scene_differs(
  story: Story,
  trimmed: Story,
  counter: VariableId,
  state: [Number],
  id: SceneId,
) {
  require story.scenes == trimmed.scenes, is_cut(story.variables, trimmed.variables, counter)
  require not rules.is_forbidden_scene(trimmed, :overflow(counter), id, state)
  claim if story.scenes.get(id) is some(scene) {
    rules.after_scene(story.variables, scene, state)
      == rules.after_scene(trimmed.variables, scene, state)
  }

  claim every forbids: Forbidden {
    rules.is_forbidden_scene(story, forbids, id, state)
      == rules.is_forbidden_scene(trimmed, forbids, id, state)
  }

  scene = story.scenes.get(id) else return
  if rules.is_true(scene.condition, state) {
    no_effect_differs(
      story.variables, trimmed.variables, counter, scene.effects, state, scene.effects.size,
    )
  }
}

proof fn no_way_differs(story: Story, trimmed: Story, counter: VariableId, way: [SceneId]) {
  require is_safe_cut(story, trimmed, counter)
  claim rules.after_way(story.variables, story.scenes, way)
    == rules.after_way(trimmed.variables, trimmed.scenes, way)

  last = way.last() else return
  no_way_differs(story, trimmed, counter, way[..way.size - 1])
  if rules.after_way(trimmed.variables, trimmed.scenes, way[..way.size - 1]) is some(state) {
    no_scene_differs(story, trimmed, counter, state, last)
  }
}

proof fn no_break_differs(
  story: Story,
  trimmed: Story,
  counter: VariableId,
  forbids: Forbidden,
  sequence: [SceneId],
) {
  require is_safe_cut(story, trimmed, counter)
  claim breaks_alike(story, trimmed, forbids, sequence)

  no_way_differs(story, trimmed, counter, sequence)
  last = sequence.last() else return
  if rules.after_way(trimmed.variables, trimmed.scenes, sequence[..sequence.size - 1])
      is some(state) {
    no_scene_differs(story, trimmed, counter, state, last)
  }
}

proof fn no_playthrough_differs(story: Story, trimmed: Story, counter: VariableId) {
  require story.claims == trimmed.claims
  claim if is_safe_cut(story, trimmed, counter) { plays_alike(story, trimmed) }

  if not is_safe_cut(story, trimmed, counter) { return }
  prove every way: List<SceneId> {
    rules.after_way(story.variables, story.scenes, way)
      == rules.after_way(trimmed.variables, trimmed.scenes, way)
  } by {
    no_way_differs(story, trimmed, counter, way)
  }

  prove every forbids: Forbidden, sequence: List<SceneId> {
    breaks_alike(story, trimmed, forbids, sequence)
  } by {
    no_break_differs(story, trimmed, counter, forbids, sequence)
  }
}

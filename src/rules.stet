// The rules of play, as README.md gives them, for claims to be stated in. play.stet is proved to
// follow them.
import ./story { Condition, Effect, Forbidden, Number, Scene, SceneId, Story, Term, Variable }

// How many scenes it takes to come to something.
pub spec type Distance = at_least(Int) | unreachable

pub spec fn Distance.allows(self, scenes: Int) -> Bool {
  self is :at_least(fewest) and fewest <= scenes
}

pub spec fn value_of(term: Term, state: [Number]) -> Int {
  match term {
    :number(number) => number
    :plus(variable) => state.get(variable) else 0
    :minus(variable) => -(state.get(variable) else 0)
  }
}

pub spec fn total(sum: [Term], state: [Number]) -> Int { sum.sum(term => value_of(term, state)) }

pub spec fn is_true(condition: Condition, state: [Number]) -> Bool {
  match condition {
    :is_set(flag) => state.get(flag) == 1
    :compare(left, comparison, right) => {
      (a, b) = (total(left, state), total(right, state))
      match comparison {
        :equal => a == b
        :different => a != b
        :less => a < b
        :at_most => a <= b
        :greater => a > b
        :at_least => a >= b
      }
    }
    :opposite(inner) => not is_true(inner, state)
    :all_of(parts) => every part in parts { is_true(part, state) }
    :any_of(parts) => any part in parts { is_true(part, state) }
  }
}

pub spec fn is_in_range(variables: [Variable], state: [Number]) -> Bool {
  state.size == variables.size
    and every id, variable in variables { variable.low <= state[id] <= variable.high }
}

// It's none if the effect takes its variable out of its range.
pub spec fn after_effect(variables: [Variable], effect: Effect, state: [Number]) -> [Number]? {
  claim if result is some(next) { next.size == state.size }
  claim if result is some(next) and is_in_range(variables, state) { is_in_range(variables, next) }

  if not is_true(effect.condition, state) { return state }
  (variable, value) = (try variables.get(effect.variable), total(effect.value, state))
  if effect.variable >= state.size or not variable.low <= value <= variable.high { return none }
  state.with_item_at(effect.variable, Number(value))
}

pub spec fn after_effects(variables: [Variable], effects: [Effect], state: [Number]) -> [Number]? {
  claim if result is some(next) { next.size == state.size }
  claim if result is some(next) and is_in_range(variables, state) { is_in_range(variables, next) }

  last = effects.last() else return state
  after_effect(variables, last, try after_effects(variables, effects[..effects.size - 1], state))
}

pub spec fn overflows_at_last(variables: [Variable], effects: [Effect], state: [Number]) -> Bool {
  effects.size > 0
    and after_effects(variables, effects[..effects.size - 1], state) is not none
    and after_effects(variables, effects, state) is none
}

pub spec fn after_scene(variables: [Variable], scene: Scene, state: [Number]) -> [Number]? {
  if is_true(scene.condition, state) {
    after_effects(variables, scene.effects, state)
  } else {
    none
  }
}

pub spec fn new_game(variables: [Variable]) -> [Number] {
  variables.map(variable => variable.start)
}

// Where a new game is after some scenes, if each can be played in its turn.
pub spec fn after_way(variables: [Variable], scenes: [Scene], way: [SceneId]) -> [Number]? {
  claim if result is some(state) { is_in_range(variables, state) }

  last = way.last() else return new_game(variables)
  after_scene(
    variables,
    try scenes.get(last),
    try after_way(variables, scenes, way[..way.size - 1]),
  )
}

// Likewise for a game that goes on from some state.
pub spec fn after_more(
  variables: [Variable],
  scenes: [Scene],
  state: [Number],
  way: [SceneId],
) -> [Number]? {
  last = way.last() else return state
  after_scene(
    variables,
    try scenes.get(last),
    try after_more(variables, scenes, state, way[..way.size - 1]),
  )
}

pub spec fn is_forbidden_scene(
  story: Story,
  forbids: Forbidden,
  id: SceneId,
  state: [Number],
) -> Bool {
  scene = story.scenes.get(id) else return false
  is_true(scene.condition, state) and match forbids {
    :state(_) | :dead_end(_, _) => false
    :scenes(ids, condition) => ids.has(id) and is_true(condition, state)
    :overflow(counter) => overflows(story.variables, scene.effects, state, counter)
  }
}

pub spec fn overflows(
  variables: [Variable],
  effects: [Effect],
  state: [Number],
  counter: Int,
) -> Bool {
  any at in 0..effects.size {
    effects[at].variable == counter and overflows_at_last(variables, effects[..at + 1], state)
  }
}

// A `never` claim forbids this state, or a scene that begins in it. That's also when a target is
// met.
pub spec fn is_breaking(story: Story, forbids: Forbidden, state: [Number]) -> Bool {
  if forbids is :state(condition) { return is_true(condition, state) }
  any id in 0..story.scenes.size { is_forbidden_scene(story, forbids, id, state) }
}

// The state isn't excused, and no sequence of zero or more scenes leads from it to the target.
pub spec fn is_dead_end(
  story: Story,
  target: Forbidden,
  excuse: Condition,
  state: [Number],
) -> Bool {
  not is_true(excuse, state) and every way: List<SceneId> {
    if after_more(story.variables, story.scenes, state, way) is some(later) {
      not is_breaking(story, target, later)
    }
  }
}

// The sequence can be played from a new game, and ends in what a claim forbids.
pub spec fn breaks(story: Story, forbids: Forbidden, sequence: [SceneId]) -> Bool {
  if forbids is :state(condition) {
    return after_way(story.variables, story.scenes, sequence) is some(state)
      and is_true(condition, state)
  }

  if forbids is :dead_end(target, excuse) {
    return after_way(story.variables, story.scenes, sequence) is some(state)
      and is_dead_end(story, target, excuse, state)
  }

  last = sequence.last() else return false
  after_way(story.variables, story.scenes, sequence[..sequence.size - 1]) is some(before)
    and is_forbidden_scene(story, forbids, last, before)
}

// No effect follows an overflow.
pub proof fn overflow_is_final(
  variables: [Variable],
  effects: [Effect],
  state: [Number],
  count: Int,
) {
  require 0 <= count <= effects.size
  claim if after_effects(variables, effects[..count], state) is none {
    after_effects(variables, effects, state) is none
  }

  if count < effects.size {
    overflow_is_final(variables, effects[..effects.size - 1], state, count)
  }
}

// Plays a story one state at a time, as the game does. This is what a reported sequence is checked
// against, so it knows nothing of decision diagrams.
import ./rules
import ./story { Condition, Forbidden, Number, Scene, SceneId, Story, Sum, VariableId }

// The value of each variable, by its id.
pub type State = List<Number>

pub type Outcome = played(State) | closed | overflowed(VariableId)

pub fn new_game(story: Story) -> State { story.variables.map(variable => variable.start) }

pub fn total(sum: Sum, state: [Number]) -> Int {
  claim result == rules.total(sum, state)

  sum.sum(term => match term {
    :number(number) => Int(number)
    :plus(variable) => Int(state[variable])
    :minus(variable) => -Int(state[variable])
  })
}

pub fn is_true(condition: Condition, state: [Number]) -> Bool {
  claim result == rules.is_true(condition, state)

  match condition {
    :is_set(flag) => state[flag] == 1
    :compare(left, comparison, right) => {
      difference = total(left, state) - total(right, state)
      if difference < 0 { return comparison.if_less }
      if difference == 0 { comparison.if_equal } else { comparison.if_greater }
    }
    :opposite(inner) => not is_true(inner, state)
    :all_of(parts) => parts.all(part => is_true(part, state))
    :any_of(parts) => parts.any(part => is_true(part, state))
  }
}

pub fn play(story: Story, scene: Scene, state: State) -> Outcome {
  // A scene begins exactly when its condition is true.
  claim (result is :closed) == not rules.is_true(scene.condition, state)
  claim rules.after_scene(story.variables, scene, state)
    == if result is :played(next) { some(next) } else { none }
  claim if result is :overflowed(counter) {
    rules.overflows(story.variables, scene.effects, state, counter)
  }

  if not is_true(scene.condition, state) { return :closed }

  var next = state
  for at, effect in scene.effects {
    invariant rules.after_effects(story.variables, scene.effects[..at], state) == next

    proof rules.overflow_is_final(story.variables, scene.effects, state, at + 1)
    if not is_true(effect.condition, next) { continue }
    value = total(effect.value, next)
    if not story.variables[effect.variable].allows(value) { return :overflowed(effect.variable) }
    next[effect.variable] = Number(value)
  }

  :played(next)
}

// Returns the states that a new game goes through, or none if a scene can't be played in its turn.
pub fn replay(story: Story, scenes: [SceneId]) -> List<State>? {
  claim if result is some(states) {
    states.size == scenes.size + 1 and states[0] == new_game(story) and every i in 0..scenes.size {
      play(story, story.scenes[scenes[i]], states[i]) is :played(next) and next == states[i + 1]
    }
  }

  claim if result is some(states) {
    rules.after_way(story.variables, story.scenes, scenes) == states[scenes.size]
  }

  var states: List<State> = [new_game(story)]
  for i, scene in scenes {
    invariant states.size == i + 1
      and rules.after_way(story.variables, story.scenes, scenes[..i]) == states[i]

    :played(next) = play(story, story.scenes[scene], states[i]) else return none
    states.push(next)
  }

  states
}

// Returns whether beginning the scene in this state is what a claim forbids.
pub fn is_forbidden_scene(story: Story, forbids: Forbidden, scene: SceneId, state: State) -> Bool {
  claim if result { rules.is_forbidden_scene(story, forbids, scene, state) }

  outcome = play(story, story.scenes[scene], state)
  match forbids {
    :state(_) | :dead_end(_, _) => false
    :scenes(scenes, condition) =>
      outcome is not :closed and scenes.has(scene) and is_true(condition, state)
    :overflow(counter) => outcome is :overflowed(variable) and variable == counter
  }
}

// Returns whether the scenes can be played from a new game, and end in what a claim forbids. Play
// alone can't show that of a dead end.
pub fn breaks(story: Story, forbids: Forbidden, scenes: [SceneId]) -> Bool {
  claim if result { rules.breaks(story, forbids, scenes) }

  if forbids is :state(condition) {
    states = replay(story, scenes) else return false
    return is_true(condition, states[scenes.size])
  }

  last = scenes.last() else return false
  states = replay(story, scenes[..scenes.size - 1]) else return false
  is_forbidden_scene(story, forbids, last, states[scenes.size - 1])
}

// Restates what a claim forbids as tests of a state, so that every claim is searched for alike.
import ./charts { Chart }
import ./rules { Distance, is_breaking }
import ./story { Condition, Effect, Forbidden, Number, Scene, SceneId, Story, Variable, VariableId }

// A state passes if the condition is true. If there are effects, it must also be that they play
// from there until the last one overflows. If there's a chart, it must have the state.
pub data Goal { condition: Condition, effects: List<Effect> = [], chart: Chart? = none }

pub fn Goal.charted(self) -> [VariableId] {
  if @chart is some(chart) { chart.ids } else { [] }
}

pub fn Goal.variables(self) -> List<VariableId> {
  @condition.variables()
    + @effects.flat_map(effect => effect.inputs() + [effect.variable])
    + @charted()
}

pub spec fn Goal.is_passed(self, variables: [Variable], state: [Number]) -> Bool {
  rules.is_true(@condition, state)
    and (@effects.size == 0 or rules.overflows_at_last(variables, @effects, state))
    and if @chart is some(chart) { chart.has(variables, state) }
}

pub spec fn is_any_passed(variables: [Variable], goals: [Goal], state: [Number]) -> Bool {
  any goal in goals { goal.is_passed(variables, state) }
}

// No way through these scenes comes to one of the goals in less than the distance.
pub spec fn have_distance(
  variables: [Variable],
  scenes: [Scene],
  goals: [Goal],
  distance: Distance,
) -> Bool {
  every way: List<SceneId> {
    if rules.after_way(variables, scenes, way) is some(state)
        and is_any_passed(variables, goals, state) {
      distance.allows(way.size)
    }
  }
}

// A claim is broken exactly when a reachable state passes one of its goals. Those of a dead end
// take a search, so they're left to dead_ends.stet.
pub fn of(story: Story, forbids: Forbidden) -> List<Goal> {
  claim every state: List<Number> {
    if is_breaking(story, forbids, state) { is_any_passed(story.variables, result, state) }
  }

  match forbids {
    :state(condition) => [Goal { condition }]
    :scenes(ids, condition) =>
      ids.map(id => Goal { condition: :all_of([condition, story.scenes[id].condition]) })
    :overflow(counter) => {
      var goals = List<Goal>()
      for scene in story.scenes {
        for at, effect in scene.effects {
          if effect.variable != counter { continue }
          goals.push(Goal { condition: scene.condition, effects: scene.effects[..=at] })
        }
      }

      goals
    }
    :dead_end(_, _) => panic("dead ends are charted")
  }
}

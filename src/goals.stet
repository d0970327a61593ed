// Restates what a claim forbids as tests of a state, so that every claim is searched for alike.
import ./story { Condition, Effect, Forbidden, Story }

// A state passes if the condition is true. If there are effects, it must also be that they play
// from there until the last one overflows.
pub data Goal { condition: Condition, effects: List<Effect> = [] }

// A claim is broken exactly when a reachable state passes one of its goals.
pub fn of(story: Story, forbids: Forbidden) -> List<Goal> {
  match forbids {
    :state(condition) => [Goal { condition }]
    :scenes(ids, condition) =>
      ids.map(id => Goal { condition: :all_of([condition, story.scenes[id].condition]) })
    :overflow(counter) => {
      var goals = List<Goal>()
      for scene in story.scenes {
        for at, effect in scene.effects {
          if effect.variable != counter { continue }
          goals.push(Goal { condition: scene.condition, effects: scene.effects[..=at] })
        }
      }

      goals
    }
  }
}

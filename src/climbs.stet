// Spots a counter that a player can take to the end of its range by repeating a scene, as work
// fills a purse.
//
// Any of a story's rewards may then overflow it, so the claim about its range has a goal in every
// quest. But nearly all of the way there is the climb, which the counter alone can show. This only
// chooses how to search, so it can't change an answer.
import ./glimpses { Glimpse }
import ./goals { Goal }
import ./groups { Order }
import ./story { Condition, Effect, Forbidden, Number, Scene, Story, Variable, VariableId }

// A scene has to be playable within this many of its steps from the end.
const last_steps = 4

// Returns the counter of a claim about a range, if it can climb to an end that a goal is at.
pub fn find(story: Story, forbids: Forbidden, goals: [Goal]) -> VariableId? {
  :overflow(counter) = forbids else return none
  var ends = Set<Number>()
  for scene in story.scenes {
    for effect in scene.effects {
      if effect.variable == counter and end_of(story.variables, scene, effect) is some(end) {
        ends.add(end)
      }
    }
  }

  last_effects = goals.map(goal => Goal { ..goal, effects: goal.effects.last_items(1) })
  if ends.any(end => may_pass(story.variables, counter, end, last_effects)) {
    counter
  } else {
    none
  }
}

// Returns the end that an effect climbs to, if it adds a number and its scene changes nothing else
// that it tests.
fn end_of(variables: [Variable], scene: Scene, effect: Effect) -> Number? {
  [:plus(counter), :number(step)] = effect.value else return none
  condition: Condition = :all_of([scene.condition, effect.condition])
  tested = condition.variables()
  repeats = scene.effects.all(each => each.variable == counter or not tested.has(each.variable))
  if counter != effect.variable or step == 0 or not repeats { return none }

  end = if step > 0 { variables[counter].high } else { variables[counter].low }
  plays: List<Goal> = [Goal { condition }]
  for steps in 1..=last_steps {
    if may_pass(variables, counter, end - steps * step, plays) { return end }
  }

  none
}

fn may_pass(variables: [Variable], counter: VariableId, value: Int, goals: [Goal]) -> Bool {
  variables[counter].allows(value)
    and goals.any(
      goal => Glimpse { variables, ids: [counter], row: [Number(value)] }.may_pass(goal)
    )
}

// Moves the counter's group up to just below the stage. Each step of the climb then makes a few
// nodes at the top, and shares all of those below with the step before it.
pub fn on_top(order: Order, counter: VariableId) -> Order {
  var moved = copy order
  moved.groups.sort_by(group => not group.has(counter))
  moved
}

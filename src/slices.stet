// Cuts a story down to what can matter to one claim. The slice breaks the claim exactly if the
// story does, and has the same shortest sequences.
//
// A scene is left out if it can't help: all it does to the variables that matter is to give flags
// values that nothing waits for. Dropping it from a sequence leaves one that still works, so no
// shortest sequence has it.
import ./goals { Goal }
import ./relations { max_stages }
import ./shadows { Slice }
import ./stages { Span }
import ./story { Condition, Effect, Scene, SceneId, Story, VariableId }

pub type Slicer {
  story: read Story,
  spans: List<Span>,                     // for each scene
  may_overflow: List<Bool>,              // for each variable
  writers: List<List<(SceneId, Size)>>,  // the effects on each variable
}

pub fn Slicer.new(story: Story, take spans: List<Span>, take may_overflow: List<Bool>) -> Slicer {
  var writers = story.variables.map(_ => List<(SceneId, Size)>())
  for id, scene in story.scenes {
    for at, effect in scene.effects { writers[effect.variable].push((id, at)) }
  }

  Slicer { story, spans, may_overflow, writers }
}

// Something waits for a flag to be set, or to be clear. If the exact value of a variable matters,
// as a counter's always does, both are wanted.
data Want { variable: VariableId, is_set: Bool }

// No goal can be passed after `last_stage`.
pub fn Slicer.slice(self, goals: [Goal], last_stage: Int) -> Slice {
  @cut(goals, last_stage, is_exact: false)
}

// Also keeps the scenes that can only get in the way, or that come too late. So whatever the story
// can do to the variables that matter, the slice can.
pub fn Slicer.exact_slice(self, goals: [Goal]) -> Slice { @cut(goals, max_stages, is_exact: true) }

fn Slicer.cut(self, goals: [Goal], last_stage: Int, is_exact: Bool) -> Slice {
  var pending = List<Want>()
  for goal in goals {
    want_truth(edit pending, goal.condition, true)
    want_values(edit pending, goal.charted())
    for effect in goal.effects {
      want_values(edit pending, effect.inputs() + [effect.variable])
    }
  }

  var is_kept = @story.scenes.map(_ => false), is_wanted = @writers.map(_ => [false, false])
  while pending.pop() is some(want) {
    if replace(edit is_wanted[want.variable][Int(want.is_set)], true) { continue }
    if is_exact { want_values(edit pending, [want.variable]) }
    for (id, at) in @writers[want.variable] {
      if @spans[id].first > last_stage { continue }
      scene = @story.scenes[id]
      want_values(edit pending, scene.effects[at].inputs())
      if not @may_grant(scene.effects[at], want) or replace(edit is_kept[id], true) { continue }

      // An overflow stops a scene, even in a counter that nothing else reads.
      want_truth(edit pending, scene.condition, true)
      for effect in scene.effects {
        if @may_overflow[effect.variable] { want_values(edit pending, [effect.variable]) }
      }
    }
  }

  var slice = Slice { ids: [], scenes: [], is_wanted }
  for id, scene in @story.scenes {
    if not is_kept[id] { continue }
    effects = scene.effects.filter(effect => slice.is_wanted[effect.variable].has(true))
    slice.ids.push(id)
    slice.scenes.push(Scene {
      name: scene.name,
      line: scene.line,
      condition: scene.condition,
      effects,
    })
  }

  slice
}

fn Slicer.may_grant(self, effect: Effect, want: Want) -> Bool {
  @story.variables[effect.variable].kind is :counter
    or effect.value != [:number(i32(Int(not want.is_set)))]
}

fn want_truth(edit pending: List<Want>, condition: Condition, wanted: Bool) {
  match condition {
    :is_set(variable) => pending.push(Want { variable, is_set: wanted })
    :compare(_, _, _) => want_values(edit pending, condition.variables())
    :opposite(inner) => want_truth(edit pending, inner, not wanted)
    :all_of(parts) | :any_of(parts) => for part in parts { want_truth(edit pending, part, wanted) }
  }
}

fn want_values(edit pending: List<Want>, variables: [VariableId]) {
  for variable in variables {
    for is_set in [false, true] { pending.push(Want { variable, is_set }) }
  }
}

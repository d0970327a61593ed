// Confirms that a slice leaves out nothing that could help a playthrough to its goals.
//
// A playthrough's shadow plays just those of its scenes that the slice has. If the slice passes
// these checks, the shadow is proved to keep up: it has every value that's wanted whenever the
// playthrough does, and so comes to the goal too, in no more scenes.
part proofs/shadows

import ./goals { Goal, have_distance, is_any_passed }
import ./outlines { Outline, Pairs }
import ./rules { Distance }
import ./story { Condition, Effect, Number, Scene, SceneId, Story, Term, Variable, VariableId }

// The scenes that are kept, in order, with just the effects that matter. `is_wanted` says for
// each variable whether something waits for it to be clear, and to be set.
pub data Slice { ids: List<SceneId>, scenes: List<Scene>, is_wanted: List<[Bool; 2]> }

// The story's stages, and how each scene moves among them.
pub type Timeline {
  pub readonly story: read Story,
  pub readonly stages: Outline,
  moves: List<Pairs>,
}
  claim @stages.has(rules.new_game(@story.variables))
  claim @moves.size == @story.scenes.size
    and every id, scene in @story.scenes { @stages.are_moves(@story.variables, scene, @moves[id]) }

pub fn Timeline.new(story: Story, take stages: Outline) -> Timeline {
  claim identical(result.story, story)

  if not stages.has_new_game(story.variables) { panic("a new game has a stage") }
  moves = story.scenes.map(
    scene => stages.moves(story.variables, scene) else panic("a scene leads to a stage")
  )
  Timeline { story, stages, moves }
}

pub fn Timeline.accepts(self, slice: Slice, goals: [Goal]) -> Bool {
  // The goals are no nearer in the story than they are in the slice.
  claim if result { stands_in(@story, slice, goals) }

  last = @last_stage(goals)
  is_sound = goals.all(goal => slice.follows_goal(goal)) and @has_every_scene(slice, last)
  proof if is_sound { shadows_keep_up(self, slice, goals, last) }
  is_sound
}

pub spec fn stands_in(story: Story, slice: Slice, goals: [Goal]) -> Bool {
  every distance: Distance {
    if have_distance(story.variables, slice.scenes, goals, distance) {
      have_distance(story.variables, story.scenes, goals, distance)
    }
  }
}

// Returns the last row in which a goal may be passed.
pub fn Timeline.last_stage(self, goals: [Goal]) -> Int {
  claim @are_over_after(goals, result)

  var last = 0
  for goal in goals {
    for pair in @stages.passing(@story.variables, goal) { last = max(last, pair.0) }
  }

  last
}

// A scene may be left out if it can't help, or can only be played after the last stage that has a
// goal, from which nothing leads back.
fn Timeline.has_every_scene(self, slice: Slice, last: Int) -> Bool {
  claim if result {
    every id in 0..@story.scenes.size { @accounts_for(slice, last, id) }
  }

  for id, scene in @story.scenes {
    if @moves[id].any(pair => pair.0 > last and pair.1 <= last) { return false }
    if slice.ids.find(id) is some(at) {
      if not slice.follows_scene(scene, slice.scenes[at]) { return false }
    } else if @moves[id].any(pair => pair.0 <= last) {
      if scene.effects.any(effect => slice.is_helped_by(effect)) { return false }
    }
  }

  true
}

fn Slice.wants(self, id: VariableId, is_set: Bool) -> Bool {
  @is_wanted.get(id) is some(wanted) and wanted[Int(is_set)]
}

fn Slice.wants_either(self, id: VariableId) -> Bool { @wants(id, false) or @wants(id, true) }

fn Slice.is_helped_by(self, effect: Effect) -> Bool {
  if effect.value is [:number(value)] {
    @wants(effect.variable, value == 1)
  } else {
    @wants_either(effect.variable)
  }
}

// Returns whether the shadow gets the same total.
fn Slice.follows_sum(self, sum: [Term]) -> Bool {
  claim if result { @keeps_total(sum) }

  sum.all(term => if term is :plus(id) | :minus(id) {
    @wants(id, false) and @wants(id, true)
  } else {
    true
  })
}

// Returns whether the condition has this truth in the shadow whenever it does in the playthrough.
fn Slice.follows(self, condition: Condition, truth: Bool) -> Bool {
  claim if result { @keeps_truth(condition, truth) }

  match condition {
    :is_set(flag) => @wants(flag, truth)
    :compare(left, _, right) => @follows_sum(left) and @follows_sum(right)
    :opposite(inner) => @follows(inner, not truth)
    :all_of(parts) | :any_of(parts) => {
      for part in parts {
        if not @follows(part, truth) { return false }
      }

      true
    }
  }
}

fn Slice.follows_effects(self, effects: [Effect]) -> Bool {
  claim if result {
    every effect in effects { @keeps_effect(effect) }
  }

  for effect in effects {
    is_followed = @follows(effect.condition, true) and @follows(effect.condition, false)
    if not (is_followed and @follows_sum(effect.value)) { return false }
  }

  true
}

fn Slice.follows_goal(self, goal: Goal) -> Bool {
  claim if result { @keeps_goal(goal) }

  @follows(goal.condition, true)
    and @follows_effects(goal.effects)
    and goal.charted().all(id => @wants(id, false) and @wants(id, true))
}

fn Slice.follows_scene(self, scene: Scene, kept: Scene) -> Bool {
  claim if result { @is_cut_from(scene, kept) }

  kept.condition == scene.condition
    and kept.effects == scene.effects.filter(effect => @wants_either(effect.variable))
    and @follows(kept.condition, true)
    and @follows_effects(kept.effects)
}

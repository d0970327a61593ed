// The values that each group of variables can come to, and how scenes move among them.
//
// parts.stet proposes the values, and here they're confirmed to include all that a playthrough can
// give. That's a search that has finished, for each group on its own.
import ./glimpses { Glimpse, Row, row_of }
import ./goals { Goal }
import ./groups { Group }
import ./rules
import ./story { Effect, Number, Scene, SceneId, Variable, VariableId }

// A group's has a row for each value of its block, and the stage's has a row for each stage. A wide
// counter's has no variables, and one empty row.
pub data Outline { ids: Group, rows: List<Row> }

// The rows that something may go from and to.
pub type Pairs = List<(Size, Size)>

pub spec fn Outline.row_for(self, state: [Number]) -> Int? { @rows.find(row_of(@ids, state)) }

pub spec fn Outline.has(self, state: [Number]) -> Bool { @row_for(state) is not none }

// The pairs have all that the scene can do from any of the rows.
pub spec fn Outline.are_moves(self, variables: [Variable], scene: Scene, pairs: Pairs) -> Bool {
  every state: List<Number> {
    if @row_for(state) is some(from) and rules.after_scene(variables, scene, state) is some(next) {
      any pair in pairs { pair.0 == from and pair.1 == @row_for(next) }
    }
  }
}

pub fn Outline.has_new_game(self, variables: [Variable]) -> Bool {
  claim if result { @has(rules.new_game(variables)) }

  row = @ids.map(id => variables[id].start)
  @rows.has(row)
}

// Returns none if the scene may lead to a row that's missing.
pub fn Outline.moves(self, variables: [Variable], scene: Scene) -> Pairs? {
  claim if result is some(pairs) { @are_moves(variables, scene, pairs) }

  var pairs = Pairs()
  for from, row in @rows {
    invariant every state: List<Number> {
      if @row_for(state) is some(at)
          and at < from
          and rules.after_scene(variables, scene, state) is some(next) {
        any pair in pairs { pair.0 == at and pair.1 == @row_for(next) }
      }
    }

    if not @add_pairs(edit pairs, from, Glimpse { variables, ids: @ids, row }.after_scene(scene)) {
      return none
    }
  }

  pairs
}

fn Outline.add_pairs(self, edit pairs: Pairs, from: Size, found: [Row]) -> Bool {
  claim (old pairs).is_prefix_of(pairs)
  claim if result {
    every row in found {
      any pair in pairs { pair.0 == from and pair.1 == @rows.find(row) }
    }
  }

  for row in found {
    to = @rows.find(row) else return false
    pairs.push((from, to))
  }

  true
}

// Pairs each row in which the goal may be passed with itself.
pub fn Outline.passing(self, variables: [Variable], goal: Goal) -> Pairs {
  claim @are_passing(variables, goal, result, @rows.size)

  var pairs = Pairs()
  for at, row in @rows {
    if Glimpse { variables, ids: @ids, row }.may_pass(goal) { pairs.push((at, at)) }
  }

  pairs
}

pub spec fn Outline.are_passing(
  self,
  variables: [Variable],
  goal: Goal,
  pairs: Pairs,
  rows: Int,
) -> Bool {
  every state: List<Number> {
    if @row_for(state) is some(at)
        and at < rows
        and state.size == variables.size
        and goal.is_passed(variables, state) {
      any pair in pairs { pair.0 == at }
    }
  }
}

// What a scene or a goal does to one group.
pub data GroupMoves { group: Size, pairs: Pairs }

// What it does to the stage, and to each group that it mentions. The stage is there even if it
// isn't mentioned, since it takes the tests that read no variable.
pub data Moves { stages: Pairs, groups: List<GroupMoves> }

pub spec fn Moves.are_blocked(self) -> Bool {
  @stages.size == 0 or any moves in @groups { moves.pairs.size == 0 }
}

// `homes` has the group of each variable that's in one.
pub type Outlines {
  pub readonly stages: Outline,
  pub readonly groups: List<Outline>,
  homes: List<Size?>,
}
  where every group, outline in groups {
    every id in outline.ids { id < homes.size and homes[id] == group }
  }

pub fn Outlines.new(
  variable_count: Size,
  take stages: Outline,
  take groups: List<Outline>,
) -> Outlines {
  var homes: List<Size?> = List.filled(variable_count, none)
  for group, outline in groups {
    for id in outline.ids { homes[id] = group }
  }

  Outlines { stages, groups, homes }
}

pub spec fn Outlines.have(self, state: [Number]) -> Bool {
  @stages.has(state) and every outline in @groups { outline.has(state) }
}

// No playthrough gives a group values that aren't among its rows.
pub spec fn Outlines.cover(self, variables: [Variable], scenes: [Scene]) -> Bool {
  every way: List<SceneId> {
    if rules.after_way(variables, scenes, way) is some(state) { @have(state) }
  }
}

spec fn Outlines.keep(self, variables: [Variable], scene: Scene) -> Bool {
  every state: List<Number> {
    if @have(state) and rules.after_scene(variables, scene, state) is some(next) { @have(next) }
  }
}

fn Outlines.groups_of(self, ids: [VariableId]) -> List<Size> {
  claim every id in ids {
    if @homes.get(id) is some(some(group)) { result.has(group) }
  }

  var found = List<Size>()
  for id in ids {
    if @homes[id] is some(group) { found.push_unique(group) }
  }

  found
}

// Returns none if the scene may lead to a row that's missing.
fn Outlines.moves(self, variables: [Variable], scene: Scene) -> Moves? {
  claim if result is not none { @keep(variables, scene) }

  stages = try @stages.moves(variables, scene)
  touched = @groups_of(scene.variables())
  var found = List<GroupMoves>()
  for at, group in touched {
    invariant found.size == at and every done, moves in found {
      touched[done] < @groups.size
        and @groups[touched[done]].are_moves(variables, scene, moves.pairs)
    }

    found.push(GroupMoves { group, pairs: try @groups[group].moves(variables, scene) })
  }

  prove every group, outline in @groups {
    every state: List<Number> {
      if outline.has(state) and rules.after_scene(variables, scene, state) is some(next) {
        outline.has(next)
      }
    }
  } by {
    if not touched.has(group) {
      row_is_left_alone(variables, outline.ids, scene.effects, state)
    }
  }

  Moves { stages, groups: found }
}

// Returns each scene's moves, or none if a playthrough may come to a row that's missing.
pub fn Outlines.moves_of_all(self, variables: [Variable], scenes: [Scene]) -> List<Moves>? {
  claim if result is not none { @cover(variables, scenes) }

  if not @stages.has_new_game(variables) { return none }
  if not @groups.all(outline => outline.has_new_game(variables)) { return none }
  var found = List<Moves>()
  for scene in scenes { found.push(try @moves(variables, scene)) }

  proof kept_ones_cover(self, variables, scenes)
  found
}

pub fn Outlines.passing(self, variables: [Variable], goal: Goal) -> Moves {
  claim if result.are_blocked() { @rule_out(variables, goal) }

  groups = @groups_of(goal.variables())
    .map(group => GroupMoves { group, pairs: @groups[group].passing(variables, goal) })
  Moves { stages: @stages.passing(variables, goal), groups }
}

// No mix of the groups' rows passes the goal.
pub spec fn Outlines.rule_out(self, variables: [Variable], goal: Goal) -> Bool {
  every state: List<Number> {
    if @have(state) and rules.is_in_range(variables, state) { not goal.is_passed(variables, state) }
  }
}

proof fn row_is_left_alone(
  variables: [Variable],
  ids: [VariableId],
  effects: [Effect],
  state: [Number],
) {
  require every effect in effects { not ids.has(effect.variable) }
  claim if rules.after_effects(variables, effects, state) is some(next) {
    row_of(ids, next) == row_of(ids, state)
  }

  if effects.size > 0 {
    row_is_left_alone(variables, ids, effects[..effects.size - 1], state)
  }
}

proof fn kept_ones_cover(outlines: Outlines, variables: [Variable], scenes: [Scene]) {
  require outlines.have(rules.new_game(variables)),
    every scene in scenes { outlines.keep(variables, scene) }
  claim outlines.cover(variables, scenes)

  prove every way: List<SceneId> {
    if rules.after_way(variables, scenes, way) is some(state) { outlines.have(state) }
  } by {
    way_is_covered(outlines, variables, scenes, way)
  }
}

proof fn way_is_covered(
  outlines: Outlines,
  variables: [Variable],
  scenes: [Scene],
  way: [SceneId],
) {
  require outlines.have(rules.new_game(variables)),
    every scene in scenes { outlines.keep(variables, scene) }
  claim if rules.after_way(variables, scenes, way) is some(state) { outlines.have(state) }

  if way.size > 0 {
    way_is_covered(outlines, variables, scenes, way[..way.size - 1])
  }
}

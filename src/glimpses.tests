import ./parse

// The proofs say that nothing is left out. These say that no more than needed is put in.
fn with_glimpse(text: Str, visit: fn(Glimpse, Scene)) {
  story = parse.parse("flag key, door\ncounter gold 0..2, debt 0..9\nscene s\n{text}")
  (ids, row): (List<VariableId>, Row) = ([0, 2], [1, 1])
  visit(Glimpse { variables: story.variables, ids, row }, story.scenes[0])
}

test "with the key and one gold, a scene may do only what some door and debt would allow" {
  (text, gold): (Str, List<Number>) = each(
    ("when key and door\ngold += 1", [2]),
    ("when door and not key", []),
    ("when door or not key", [1]),
    ("gold += 2", []),
    ("gold -= 1 if door", [0, 1]),
    ("gold = debt\ngold = 2 if gold == 0", [1, 2]),
  )
  with_glimpse(text, (glimpse, scene) => {
    expect glimpse.after_scene(scene).map(row => row[1]).sorted() == gold
  })
}

test "a goal's last effect may overflow only if it's reached, and may go out of range" {
  (text, may) = each(
    ("gold += 1", false),
    ("gold += 1\ngold += 1", true),
    ("gold += 2\ngold += 2", false),
    ("gold += 2 if not key", false),
    ("gold = debt", true),
  )
  with_glimpse(text, (glimpse, scene) => {
    expect glimpse.may_pass(Goal { condition: scene.condition, effects: scene.effects }) == may
  })
}

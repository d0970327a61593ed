import ./parse

// The rows are checked alike whether they're the stage's or a group's.
fn moves_with(values: [Number], is_stage: Bool) -> List<Pairs>? {
  story = parse.parse("counter gold 0..3 = 1\nflag lucky\nscene s\ngold += 2 if lucky")
  gold = Outline { ids: [0], rows: values.map(value => [value]) }
  no_stage = Outline { ids: [], rows: [[]] }
  outlines = if is_stage { Outlines(2, gold, []) } else { Outlines(2, no_stage, [gold]) }
  moves = (try outlines.moves_of_all(story.variables, story.scenes))[0]
  ([moves.stages] + moves.groups.map(each => each.pairs)).map(pairs => pairs.sorted())
}

test "rows are refused if they lack the new game, or a value that a scene may give" {
  moves: Pairs = [(0, 0), (0, 1), (1, 1)]
  expect moves_with([1, 3], is_stage: true) is some([stages]) and stages == moves
  expect moves_with([1, 3], is_stage: false) is some([_, group]) and group == moves
  expect moves_with(each([1], [3], [0, 1, 3]), each(false, true)) is none
}

import ./parse

fn moves_with(values: [Number]) -> List<Pairs>? {
  story = parse.parse("counter gold 0..3 = 1\nflag lucky\nscene s\ngold += 2 if lucky")
  outlines = Outlines(2, [Outline { ids: [0], rows: values.map(value => [value]) }])
  (try outlines.moves_of_all(story.variables, story.scenes))[0].map(moves => moves.pairs.sorted())
}

test "rows are refused if they lack the new game, or a value that a scene may give" {
  expect moves_with([1, 3]) is some([pairs]) and pairs == [(0, 0), (0, 1), (1, 1)]
  expect moves_with(each([1], [3], [0, 1, 3])) is none
}

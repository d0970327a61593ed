import ./parse

// One group has `key` in bit 0 and `gold` above it, and the next has `door`.
fn split_of(scene: Str, ending: Ending = :played) -> Split {
  story = parse.parse("flag key, door\ncounter gold -1..1, wide 0..99\nscene s\n{scene}")
  order = Order { stage: [], groups: [[0, 2], [1], [3]] }
  var splitter = Splitter(story.variables, order)
  splitter.split(story.scenes[0].condition, story.scenes[0].effects, ending)
}

fn Part.pairs(self) -> List<(Int, Int)> {
  var pairs = List<(Int, Int)>()
  for from, next in @next { each_pattern(next, to => pairs.push((from, to))) }
  pairs
}

test "tests and effects that stay within a group are split exactly" {
  split = split_of("when not (door or key and gold == 0)\ngold += 1 if key\nset door")
  expect split.is_exact and split.parts.map(part => part.group) == [1, 0]
  expect split.parts[0].pairs() == [(0, 1)]
  expect split.parts[1].pairs() == [(0, 0), (1, 3), (2, 2), (4, 4)]
}

test "an overflow counts only at the last effect" {
  expect split_of("when key\ngold += 1\ngold += 1", :overflowed).parts[0].pairs() == [(3, 5)]
}

test "an effect that depends on another group may or may not happen" {
  split = split_of("when key and gold == 0\ngold += 1 if door")
  expect not split.is_exact and split.parts[0].pairs() == [(3, 3), (3, 5)]
  expect split_of("when key and gold == 0\ngold = wide").parts[0].pairs()
    == [(3, 1), (3, 3), (3, 5)]
}

expect not split_of(each("when key or door", "when wide > 3", "wide = 3")).is_exact

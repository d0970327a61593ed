import ./parse

const sample = """
  flag met, left, done, lucky
  counter trust 0..3, debt 0..3
  scene meet
    set met
    trust += 1 if trust < 3
  scene leave
    when trust == 0
    set left
  scene finish
    when met and not left
    set done
    debt += 1 if not lucky
  scene pray
    set lucky
  claim "unfinished": never done
  """

// Returns each scene that's kept, with how many of its effects are.
fn kept(debt_may_overflow: Bool, first_stage_of_pray: Int) -> List<(Text, Int)> {
  story = parse.parse(sample)
  spans = [0, 0, 0, first_stage_of_pray].map(first => Span { first, last: 9 })
  slicer = Slicer(story, spans, [false, false, false, false, false, debt_may_overflow])
  slice = slicer.slice(goals.of(story, story.claims[0].forbids), last_stage: 1)
  slice.scenes.map(scene => (scene.name, scene.effects.size))
}

test "a scene that can only get in the way is left out" {
  expect kept(false, 0) == [("meet", 1), ("finish", 1)]
}

test "whatever can prevent an overflow is kept, unless it comes too late" {
  expect kept(true, 1) == [("meet", 1), ("finish", 2), ("pray", 1)]
  expect kept(true, 2) == [("meet", 1), ("finish", 2)]
}

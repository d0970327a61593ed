import ./draw
import ./parse

fn stages_of(ending: Str) -> Group {
  find(parse.parse("counter act 1..4\nflag lost\nscene talk\nwhen act == 1\nscene end\n{ending}"))
}

expect stages_of(each("act += 1", "act += 1 if lost", "when act <= 2\nact = 2", "act = 2")) == [0]
expect stages_of(each("", "act -= 1", "act = 3 - act", "act += 1\nact = 1 if lost")).is_empty()

test "a score that only goes up isn't the stage" {
  expect find(parse.parse("counter score 0..99\nscene win\nwhen score < 99\nscore += 1")).is_empty()
}

test "a span runs from the first stage that a condition allows to the last" {
  text = """
    counter act 1..4
    flag lost
    scene s
      when act > 1 and lost and act != 4
    scene end
      act += 1
    scene unseen
      when act == 5
    """
  story = parse.parse(text)
  stages = outline(story.variables, story.scenes, [0]) else panic("it only goes up")
  spans = story.scenes.filter_map(scene => stages.moves(story.variables, scene)).map(span_of)
  expect spans == [Span { first: 1, last: 2 }, Span { first: 0, last: 2 }, no_span]
}

test "an act is taken as the stage however many are played" {
  for seed in 0..100 {
    story = parse.parse(draw.model(u32(seed), :long).text())
    expect find(story) == [story.variables.size - 1]
  }
}

// Otherwise the tests against the plain version would leave one of the two kinds untried.
test "the plain version's odd acts are often taken as stages, and often not" {
  staged = List
    .filled_by(100, seed => parse.parse(draw.model(u32(seed), :odd_acts).text()))
    .count(story => find(story) == [story.variables.size - 1])
  expect 25 <= staged <= 75
}

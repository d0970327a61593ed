import ./model { Model }
import ./parse

fn stages_of(ending: Str) -> Group {
  find(parse.parse("counter act 1..4\nflag lost\nscene talk\nwhen act == 1\nscene end\n{ending}"))
}

expect stages_of(each("act += 1", "act += 1 if lost", "when act <= 2\nact = 2")) == [0]
expect stages_of(each("", "act -= 1", "act = 2", "act += 1\nact = 1 if lost")).is_empty()

test "a span runs from the first stage that a condition allows to the last" {
  story = parse.parse("counter act 1..4\nflag lost\nscene s\nwhen act > 1 and lost and act != 4")
  members: List<Group> = [[0]]
  var splitter = Splitter(story.variables, members)
  expect span_of(splitter.split(story.scenes[0].condition, [])) == Span { first: 1, last: 2 }
  expect span_of(splitter.split(:is_set(1), [])) == Span { first: 0, last: 15 }
}

test "an act is taken as the stage however many are played" {
  for seed in 0..100 {
    story = parse.parse(Model(u32(seed), :long).text())
    expect find(story) == [story.variables.size - 1]
  }
}

// Otherwise the tests against the plain version would leave one of the two kinds untried.
test "the plain version's odd acts are often taken as stages, and often not" {
  staged = List
    .filled_by(100, seed => parse.parse(Model(u32(seed), :odd_acts).text()))
    .count(story => find(story) == [story.variables.size - 1])
  expect 25 <= staged <= 75
}

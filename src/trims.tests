import ./draw
import ./expected { findings_of }
import ./parse

fn high_after_trim(ending: Str, max_nodes: MaxNodes = 10_000) -> Number {
  text = """
    counter act 1..10000
    flag ready
    scene prepare
      when act <= 3
      set ready
    scene talk
      when act == 2
    scene end
    {ending}
    """
  trim(parse.parse(text), max_nodes).variables[0].high
}

test "the range is cut only if it has too many stages, and a search shows that they're unused" {
  expect high_after_trim("when ready\nclear ready\nact += 1") == 256
  expect high_after_trim("when ready\nclear ready\nact += 10") == 2551
  expect high_after_trim("when ready\nclear ready\nact += 1", max_nodes: 2) == 10_000
  expect high_after_trim("when ready and act <= 3\nact += 1") == 10_000
  expect high_after_trim("when ready\nact += 1") == 10_000
  expect high_after_trim("when ready and act < 257\nact += 1") == 10_000
}

// The proof leaves out dead ends.
test "a trimmed story has the plain version's verdicts and sequences" {
  var trims = 0
  for seed in 0..40 {
    model = draw.with_targets(draw.with_flagged_endings(draw.model(u32(seed), :acts)), u32(seed))
    story = trim(parse.parse(model.text()), 100_000)
    if story.variables[story.variables.size - 1].high < 10_000 { trims += 1 }
    expect verdicts.judge(story, Ordering.auto.of(story), 100_000).verdicts
      == findings_of(model.answer()).verdicts
  }

  expect trims > 30
}

import ./parse

fn has_climb(scenes: Str) -> Bool {
  story = parse.parse(
    "counter gold 0..100 = 3\nflag won\nscene win\nwhen not won\nset won\ngold += 5\n{scenes}"
  )
  forbids = story.claims[0].forbids
  find(story, forbids, goals.of(story, forbids)) is not none
}

test "a climb needs a scene that can be repeated, toward an end that can be overstepped" {
  expect has_climb("scene work\nwhen gold < 100\ngold += 1")
  expect has_climb("scene work\nwhen won\ngold += 1 if gold < 100")
  expect has_climb("scene dice\ngold -= 1")
  expect has_climb("scene work\nwhen gold < 98\ngold += 1")
  expect not has_climb("")
  expect not has_climb("scene work\nwhen gold < 50\ngold += 1")
  expect not has_climb("scene dice\nwhen gold > 0\ngold -= 1")
  expect not has_climb("scene robbed\ngold = 0")
}

test "the stage stays first, and the other groups stay in order" {
  order = Order { stage: [4], groups: [[0], [1], [2, 3]] }
  expect on_top(order, 3) == Order { stage: [4], groups: [[2, 3], [0], [1]] }
  expect on_top(order, 4) == order
}

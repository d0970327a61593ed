import ./compile { Compiled }
import ./order { Ordering }
import ./parse

const toll = """
  flag home, lost
  counter gold 0..2 = 2
  scene drink
    when gold >= 1
    gold -= 1
  scene pay_toll
    when gold == 2
    set home
  scene stray
    set lost
  claim "Home can be reached": stays possible home unless lost
  """

fn is_dead_end(way: [SceneId], text: Str = toll) -> Bool {
  story = parse.parse(text)
  :dead_end(target, excuse) = story.claims[0].forbids else panic("it's the first claim")
  order = Ordering.auto.of(story)
  var pool = Pool(1000)
  whole = Compiled(edit pool, story.variables, story.scenes, order)
  slicer = Slicer(story, whole.spans, story.variables.map(each => each.kind is :counter))
  is_reached_by(edit pool, story, order, slicer, whole.outlines.groups[0], target, excuse, way)
}

test "a sequence is refused if it can't be played, is excused, or can still come to the target" {
  expect is_dead_end(each([0], [0, 0]))
  expect not is_dead_end([0, 0, 0])
  expect not is_dead_end([0, 2])
  expect not is_dead_end(each([], [1, 0]))
}

test "a target may lie in an act before the one that a new game begins in" {
  text = """
    counter act 0..3 = 2
    scene go_on
      when act == 2
      act += 1
    claim "There's a prologue": stays possible act == 0
    """
  expect is_dead_end(each([], [0]), text)
}

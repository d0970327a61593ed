// Groups 0 and 1 are counters. The even quests change one of them, and the odd ones the other.
fn two_counters(quests: Int) -> Ties {
  var ties = Ties(List.filled(2 + quests, 5))
  for quest in 2..2 + quests { ties.add_change(quest, quest % 2, stage: quest % 3) }
  ties
}

test "groups that aren't tied are in different components" {
  components = two_counters(4).components()
  expect components.map(component => component.groups) == [[0, 2, 4], [1, 3, 5]]
  expect components[1].ties.groups[2].changes == [Change { target: 0, stage: 2 }]
}

test "the groups that change a counter stay together" {
  var ties = two_counters(12)
  ties.add_test(2, 3)
  order = Estimator(ties).search(each(16, 200)).order
  expect order.sorted() == List.filled_by(14, group => group)

  // Quest 2 may go beside the quest that it tests.
  expect order.filter(group => group != 2).chunks_by(group => group % 2).size == 2
}

test "nothing crosses the cut below the last group" {
  var ties = two_counters(12)
  ties.add_test(2, 3)
  estimator = Estimator(ties)
  last = estimator.search(4).score
  expect last.information.abs() < 1e-9 and last.reaching == 0
}

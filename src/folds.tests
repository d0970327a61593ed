import ./draw
import ./expected { findings_of }
import ./inquiry { with_max_nodes }
import ./model { Answer }
import ./order { Ordering }
import ./parse
import ./shuffled
import ./verdicts { judge }

expect gather([], Set()) == []
expect gather([7, 7], Set.of([7])) == [7, 7]
expect gather([5, 2, 5, 9, 2, 5, 2], Set.of([2, 5, 9])) == [5, 5, 5, 2, 2, 9, 2]
expect gather([5, 2, 5, 9, 2, 5, 2], Set.of([2])) == [5, 2, 2, 5, 9, 5, 2]

fn ids_of(sequence: [SceneId]) -> List<Int> { sequence.map(id => Int(id)) }

test "with --fold, it gathers the plays as the plain version does" {
  var reordered = 0, elsewhere = 0, other_dead_ends = 0, scattered = 0
  for seed in 0..400 {
    model = draw.chores(u32(seed))
    (answer, story) = (model.answer(), parse.parse(model.text()))
    folded = List.filled_by(story.claims.size, at => model.folded(answer, at))
    expect judge(story, shuffled.order(story, u32(seed)), 100_000, is_folded: true).verdicts
      == findings_of(Answer { ..answer, sequences: folded }).verdicts

    for at, each_claim in story.claims {
      (some(before), some(after)) = (answer.sequences[at], folded[at]) else continue
      if after != before { reordered += 1 }
      if after.chunks_by(id => id).size > Set.of(after).size + 1 { scattered += 1 }
      if model.state_after(after) != model.state_after(before) {
        if each_claim.forbids is :dead_end(_, _) { other_dead_ends += 1 } else { elsewhere += 1 }
      }
    }
  }

  expect reordered > 200 and scattered > 200 and elsewhere > 20 and other_dead_ends > 10
}

test "in any pool, --fold changes just the order of a sequence, which still breaks its claim" {
  for seed in 0..40 {
    model = draw.chores(u32(seed))
    (answer, story) = (model.answer(), parse.parse(model.text()))
    order = shuffled.order(story, u32(seed))
    for max_nodes in [30, 45, 70, 100, 150, 220, 330] {
      (plain, folded) =
        (judge(story, order, max_nodes), judge(story, order, max_nodes, is_folded: true))
      expect folded.state_count == plain.state_count
      for at, verdict in folded.verdicts {
        if verdict == plain.verdicts[at] { continue }
        expect (plain.verdicts[at], verdict) is (:broken(before), :broken(after))
          and after.sorted() == before.sorted()
          and model.is_broken_by(answer, at, ids_of(after))
      }
    }
  }
}

test "with no room to check a dead end, plays are only gathered if they end in the same state" {
  text = """
    flag met, tipsy, out, rich
    counter gold 0..3 = 3
    scene meet
      when gold <= 2 and not met
      set met
      clear tipsy
    scene drink
      when gold >= 1
      set tipsy
      gold -= 1
    scene leave
      when gold == 0 and met
      set out
    claim "Stuck": stays possible gold == 3 or rich and out
    """
  story = parse.parse(text)
  (order, forbids) = (Ordering.auto.of(story), story.claims[0].forbids)
  roomy = Inquiry(story, order, 1000)
  cramped = with_max_nodes(roomy, 2)
  expect gather_most(cramped, forbids, [1, 0, 1, 1]) == [1, 1, 0, 1]
  expect gather_most(cramped, forbids, [1, 0, 1, 1, 2]) == [1, 0, 1, 1, 2]
  expect gather_most(roomy, forbids, [1, 0, 1, 1, 2]) == [1, 1, 1, 0, 2]
}

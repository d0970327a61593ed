import ./draw { Shape }
import ./expected { findings_of }
import ./inquiry { with_max_nodes }
import ./parse
import ./shuffled
import ./verdicts { first_budget }

// Stories this small are decided by the trial, so this goes straight to the climb.
test "a search that follows a climb finds the plain version's sequences, in any pool" {
  shape = each(Shape.all)
  var traced = 0
  for seed in 0..100 {
    model = draw.model(u32(seed), shape)
    story = parse.parse(model.text())
    (order, expected) = (shuffled.order(story, u32(seed)), findings_of(model.answer()).verdicts)
    roomy = Inquiry(story, order, 100_000)
    for max_nodes in [30, 100, 300, 1000, 100_000] {
      var verdicts: List<Verdict> = List.filled(story.claims.size, :undecided)
      round = Round { aim: :sequences, budget: first_budget, kind: :climb }
      round.search(with_max_nodes(roomy, max_nodes), edit verdicts)
      for at, verdict in verdicts {
        if verdict is :holds | :broken(_) { expect verdict == expected[at] }
        if verdict is :broken_untraced { expect expected[at] is :broken(_) }
        if verdict is :broken(_) { traced += 1 }
      }
    }
  }

  if shape.has_work { expect traced > 100 }
}

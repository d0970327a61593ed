// The plain version's answers, in the form in which the program gives its own.
import big { Nat }
import ./findings { Findings, Verdict }
import ./model { Answer }
import ./story { SceneId }

pub fn findings_of(answer: Answer) -> Findings {
  Findings {
    state_count: :exactly(Nat.from_u64(u64(answer.states))),
    verdicts: answer.sequences.map(found => match found {
      some(sequence) => Verdict.broken(sequence.map(id => SceneId(id)))
      none => Verdict.holds
    }),
  }
}

// A set of states that's too intricate to write as a condition.
//
// It's a decision diagram over the variables' own bits, so it means the same in any pool, and
// however the states are packed.
import ./bdd { Bdd, Pool, empty, full }
import ./glimpses { row_of }
import ./layout { Layout }
import ./relations { Block, ValueCount }
import ./story { Number, Variable, VariableId }

// 0 is no state, 1 is every state, and the decisions follow. A decision only links to earlier ones.
pub type Link = Size
const first_decision = 2

// Tests one bit of a variable's distance above its `low`. The variable is at this place in `ids`.
pub data Decision { place: Size, bit: Bit, if_clear: Link, if_set: Link }
type Bit = Int where 0 <= it < 32

pub data Chart { ids: List<VariableId> = [], decisions: List<Decision> = [], top: Link = 0 }

pub spec fn Chart.has(self, variables: [Variable], state: [Number]) -> Bool {
  @leads_in(@top, variables, row_of(@ids, state))
}

spec fn Chart.leads_in(self, link: Link, variables: [Variable], row: [Number]) -> Bool {
  decreases link

  decision = @decisions.get(link - first_decision) else return link == 1
  (some(value), some(id)) = (row.get(decision.place), @ids.get(decision.place)) else return false
  variable = variables.get(id) else return false
  next = if (value - variable.low) / (1 << decision.bit) % 2 == 0 {
    decision.if_clear
  } else {
    decision.if_set
  }

  next < link and @leads_in(next, variables, row)
}

// Returns a chart that agrees with the set on every state that the layout can pack. It doesn't test
// a bit that has the same value in all of those. The set mustn't test the stage.
pub fn of(pool: Pool, layout: Layout, set: Bdd) -> Chart {
  var tracer = Tracer { pool, layout, counts: layout.value_counts() }
  (tracer.traced[empty], tracer.traced[full]) = (0, 1)
  top = tracer.trace(set)
  Chart { ids: tracer.places.keys(), decisions: tracer.links.keys(), top }
}

type Tracer {
  pool: read Pool,
  layout: read Layout,
  counts: List<ValueCount>,
  traced: Map<Bdd, Link> = Map(),
  places: Map<VariableId, Size> = Map(),
  links: Map<Decision, Link> = Map(),
}

fn Tracer.trace(edit self, set: Bdd) -> Link {
  if @traced.get(set) is some(link) { return link }

  block = @pool.top_block(set)
  branches = @pool.split(set, block, @counts[block])
  var choices = List<(Int, Link)>()
  for value, pattern in @layout.blocks[block].all_patterns() {
    choices.push((pattern, @trace(branches[value])))
  }

  link = @choose(block, 0, choices)
  @traced[set] = link
  link
}

// Tells some patterns apart, which agree on the block's bits before this one.
fn Tracer.choose(edit self, block: Block, at: Size, choices: [(Int, Link)]) -> Link {
  if choices is [(_, only)] { return only }

  bits = @layout.blocks[block]
  clear = choices.count(((pattern, _)) => (pattern >> (bits.width - 1 - at)) & 1 == 0)
  if clear == 0 or clear == choices.size { return @choose(block, at + 1, choices) }

  if_clear = @choose(block, at + 1, choices[..clear])
  if_set = @choose(block, at + 1, choices[clear..])
  if if_clear == if_set { return if_clear }

  source = @layout.sources_of(block)[at]
  place = @places.get_or_insert(source.owner, @places.size)
  decision = Decision { place, bit: source.significance, if_clear, if_set }
  @links.get_or_insert(decision, first_decision + @links.size)
}

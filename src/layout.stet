// Packs a state into bits, and the bits into blocks. A block's values number just the patterns of
// its bits that can come up.
import ./groups { Group, Order }
import ./outlines { Outline }
import ./parts { Patterns }
import ./relations { Block, Numbering, Value, ValueCount, high_block, low_block, stage_blocks }
import ./story { Number, Variable, VariableId }

// A group is one block, but a counter that's too wide for that has one for every three bits. In a
// braid, the counters take turns, with a block for each bit.
const digit_width = 3

// A variable is stored as its distance above `low`. These are the positions of its bits, from the
// least significant, which comes last. The counter of the stages has no bits: its blocks just
// number the stages.
pub data Field { low: Number, bits: List<Size>, blocks: List<Block> = [] }

// Which variable a bit belongs to, and its significance there.
pub data Source { owner: VariableId, significance: Size }

// The bits of a block, with the most significant first.
pub data Bits { first: Size, width: Size, patterns: Patterns }

pub type Layout {
  pub readonly stages: Outline,
  pub readonly numbering: Numbering,
  pub readonly fields: List<Field>,
  pub readonly blocks: List<Bits> = [],
  pub readonly group_blocks: List<Block> = [],  // each group's first block
  pub readonly bit_blocks: List<Block> = [],    // each bit's block
  sources: List<Source> = [],                   // for each bit
}

// `order` has each variable once, and `patterns` has those that each of its groups can come to.
pub fn Layout.new(
  variables: [Variable],
  order: Order,
  patterns: [Patterns],
  take stages: Outline,
) -> Layout {
  require (order.stage + order.groups.flatten()).sorted()
    == List.filled_by(variables.size, id => id)

  fields = variables.map(each => Field { low: each.low, bits: List.filled(each.width(), 0) })
  var layout = Layout { numbering: relations.numbering_for(stages.rows.size), stages, fields }
  layout.add_stage()
  for at, group in order.groups {
    layout.group_blocks.push(Block(layout.blocks.size))
    if groups.width_of(variables, group) <= groups.max_width {
      layout.add_block(
        group.reversed().flat_map(id => sources_between(id, 0, variables[id].width())),
        patterns[at],
      )
    } else {
      layout.add_digits(variables, group)
    }
  }

  layout
}

fn Layout.add_stage(edit self) {
  for count in [@numbering.highs, @numbering.lows] { @add_block([], Patterns((1 << count) - 1)) }
  for id in @stages.ids {
    @fields[id] = Field { ..@fields[id], bits: [], blocks: [high_block, low_block] }
  }
}

fn sources_between(owner: VariableId, low: Int, high: Int) -> List<Source> {
  List.filled_by(high - low, at => Source { owner, significance: high - 1 - at })
}

fn Layout.add_digits(edit self, variables: [Variable], counters: Group) {
  width = counters.map(id => variables[id].width()).max() else panic("a wide group has a counter")
  digit = if counters.size == 1 { digit_width } else { 1 }
  for done in 0..width by digit {
    for id in counters {
      (low, high) = (max(width - done - digit, 0), min(width - done, variables[id].width()))
      if low >= high { continue }
      @add_block(sources_between(id, low, high), Patterns((1 << (1 << (high - low))) - 1))
    }
  }
}

fn Layout.add_block(edit self, sources: [Source], patterns: Patterns) {
  block = Block(@blocks.size)
  @blocks.push(Bits { first: @sources.size, width: sources.size, patterns })
  for source in sources {
    @fields[source.owner].bits[source.significance] = @sources.size
    @fields[source.owner].blocks.push_unique(block)
    @bit_blocks.push(block)
    @sources.push(source)
  }
}

pub fn Layout.value_counts(self) -> List<ValueCount> {
  @blocks.map(bits => bits.patterns.count_ones())
}

pub fn Layout.blocks_of(self, id: VariableId) -> [Block] { @fields[id].blocks }

pub fn Layout.sources_of(self, block: Block) -> [Source] {
  @sources[@blocks[block].first..][..@blocks[block].width]
}

// Returns the pattern of each value.
pub fn Bits.all_patterns(self) -> List<Int> {
  var found = List<Int>()
  parts.each_pattern(@patterns, pattern => found.push(pattern))
  found
}

// Returns none for a pattern that can't come up.
pub fn Bits.value_of(self, pattern: Int) -> Value? {
  if (@patterns >> pattern) & 1 == 0 { return none }
  Value((@patterns & ((1 << pattern) - 1)).count_ones())
}

// Returns each block's value, or none for a state that can't come up.
pub fn Layout.pack(self, state: [Number]) -> List<Value>? {
  digits = @numbering.digits_of(try @stages.rows.find(@stages.ids.map(id => state[id])))
  var values: List<Value> = [digits.high, digits.low]
  for bits in @blocks[stage_blocks..] {
    var pattern = 0
    for source in @sources[bits.first..][..bits.width] {
      stored = Int(state[source.owner]) - @fields[source.owner].low
      pattern = 2 * pattern + ((stored >> source.significance) & 1)
    }

    values.push(try bits.value_of(pattern))
  }

  values
}

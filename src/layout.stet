// Packs a state into bits, and the bits into blocks. A block's values number just the patterns of
// its bits that can come up.
import ./groups { Group }
import ./parts { Patterns }
import ./relations { Block, Value, ValueCount }
import ./story { Number, Variable, VariableId }

// A group is one block, but a counter that's too wide for that has one for every three bits.
const digit_width = 3

// A variable is stored as its distance above `low`, with the most significant bit first.
pub data Field { first_bit: Size, width: Size, low: Number }

// The bits of a block, likewise.
pub data Bits { first: Size, width: Size, patterns: Patterns }

pub type Layout {
  pub readonly fields: List<Field>,
  pub readonly blocks: List<Bits> = [],
  pub readonly group_blocks: List<Block> = [],  // each group's first block
  pub readonly bit_blocks: List<Block> = [],    // each bit's block
  owners: List<VariableId> = [],                // each bit's variable
}

// `order` has each variable once, and `patterns` has those that each of its groups can come to.
pub fn Layout.new(variables: [Variable], order: [Group], patterns: [Patterns]) -> Layout {
  require order.flat_map(group => group).sorted() == List.filled_by(variables.size, id => id)

  fields = variables.map(each => Field { first_bit: 0, width: each.width(), low: each.low })
  var layout = Layout { fields }
  for at, group in order {
    layout.group_blocks.push(Block(layout.blocks.size))
    for id in reverse group {
      layout.fields[id].first_bit = layout.owners.size
      layout.owners.grow_by(variables[id].width(), id)
    }

    width = groups.width_of(variables, group)
    if width <= groups.max_width {
      layout.add_block(width, patterns[at])
      continue
    }

    for done in 0..width by digit_width {
      digit = min(digit_width, width - done)
      layout.add_block(digit, Patterns((1 << (1 << digit)) - 1))
    }
  }

  layout
}

fn Layout.add_block(edit self, width: Size, patterns: Patterns) {
  first = @bit_blocks.size
  @bit_blocks.grow_by(width, Block(@blocks.size))
  @blocks.push(Bits { first, width, patterns })
}

pub fn Layout.value_counts(self) -> List<ValueCount> {
  @blocks.map(bits => bits.patterns.count_ones())
}

// Returns the block of each of a variable's bits.
pub fn Layout.blocks_of(self, id: VariableId) -> [Block] {
  @bit_blocks[@fields[id].first_bit..][..@fields[id].width]
}

// Returns the variable of each of a block's bits.
pub fn Layout.owners_of(self, block: Block) -> [VariableId] {
  @owners[@blocks[block].first..][..@blocks[block].width]
}

// Returns the pattern of each value.
pub fn Bits.all_patterns(self) -> List<Int> {
  var found = List<Int>()
  parts.each_pattern(@patterns, pattern => found.push(pattern))
  found
}

// Returns none for a pattern that can't come up.
pub fn Bits.value_of(self, pattern: Int) -> Value? {
  if (@patterns >> pattern) & 1 == 0 { return none }
  Value((@patterns & ((1 << pattern) - 1)).count_ones())
}

// Returns the positions of a field's bits, from the least significant.
pub fn Field.bits(self) -> List<Size> { List.filled_by(@width, at => @first_bit + @width - 1 - at) }

// Returns each block's value, or none for a state that can't come up.
pub fn Layout.pack(self, state: [Number]) -> List<Value>? {
  var values = List<Value>()
  for bits in @blocks {
    var pattern = 0
    for bit in bits.first..bits.first + bits.width {
      field = @fields[@owners[bit]]
      stored = Int(state[@owners[bit]]) - field.low
      pattern = 2 * pattern + ((stored >> (field.first_bit + field.width - 1 - bit)) & 1)
    }

    values.push(try bits.value_of(pattern))
  }

  values
}

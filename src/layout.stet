// Packs a state into bits.
import ./bdd { Level }
import ./story { Number, Variable, VariableId }

// A variable is stored as its distance above `low`, with the most significant bit first.
pub data Field { first_bit: Size, width: Size, low: Number }

pub type Layout { pub readonly fields: List<Field>, owners: List<VariableId> }

// `order` has each variable once. The first is at the top of the diagrams.
pub fn Layout.new(variables: [Variable], order: [VariableId]) -> Layout {
  require order.sorted() == List.filled_by(variables.size, id => id)

  var fields = variables.map(each => Field { first_bit: 0, width: each.width(), low: each.low })
  var owners = List<VariableId>()
  for id in order {
    fields[id].first_bit = owners.size
    owners.grow_by(fields[id].width, id)
  }

  Layout { fields, owners }
}

pub fn Layout.bit_count(self) -> Size { @owners.size }

// Returns the positions of a field's bits, from the least significant.
pub fn Field.bits(self) -> List<Size> { List.filled_by(@width, at => @first_bit + @width - 1 - at) }

// Returns the bit of a packed state that a diagram tests at this level.
pub fn Layout.bit_at(self, state: [Number], level: Level) -> Bool {
  bit = bdd.bit_of(level)
  owner = @owners[bit]
  field = @fields[owner]
  ((Int(state[owner]) - field.low) >> (field.first_bit + field.width - 1 - bit)) & 1 == 1
}

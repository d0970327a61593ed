// How a stage is written in a packed state. A block has too few values for a long story's stages,
// so the first two blocks are the digits of its number. In most stories the low one has just one
// value.
part of relations

pub const high_block: Block = 0
pub const low_block: Block = 1
pub const stage_blocks = 2
pub const max_stages = max_values * max_values

pub data Digits { high: Value, low: Value }

// How many values each digit has.
pub data Numbering { highs: ValueCount, lows: ValueCount }

pub fn numbering_for(stage_count: Int) -> Numbering {
  lows = stage_count.ceil_div(max_values)
  Numbering { highs: stage_count.ceil_div(lows), lows }
}

pub fn numbering_in(value_counts: [ValueCount]) -> Numbering {
  Numbering { highs: value_counts[high_block], lows: value_counts[low_block] }
}

// There may be a few more than the story has. Nothing leads to those.
pub fn Numbering.stage_count(self) -> Int { @highs * @lows }

pub fn Numbering.digits_of(self, stage: Int) -> Digits {
  Digits { high: Value(stage / @lows), low: Value(stage % @lows) }
}

pub fn Numbering.stage_of(self, high: Int, low: Int) -> Int { @lows * high + low }

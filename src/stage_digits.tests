test "each stage has digits of its own, which lead back to it" {
  for count in 1..=max_stages {
    numbering = numbering_for(count)
    expect count <= numbering.stage_count() < count + numbering.lows
    for stage in 0..count {
      Digits { high, low } = numbering.digits_of(stage)
      expect high < numbering.highs and low < numbering.lows
      expect numbering.stage_of(high, low) == stage
    }
  }
}

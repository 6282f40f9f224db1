// The scale of a chart of waiting pencils, whether it's the strip's or a trial's.

const step = 250

// The least round number that has room for this many. An empty chart still has a scale.
pub fn top_for(most: Int) -> Int {
  claim result > 0 and result >= most

  max(most.ceil_div(step), 1) * step
}

expect [0, 250, 251].map(top_for) == [250, 250, 500]

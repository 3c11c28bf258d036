import random

test "each window takes just the spans that a plain list would give up" (seed: u32) {
  var rng = random.new(seed)
  var left = List.filled_by(rng.below(70), id => Span {
    id,
    low: rng.between(-20, 20),
    high: rng.between(-20, 20),
  })

  var spans = Spans.new(left)
  for _ in 0..30 {
    (low, high) = (rng.between(-21, 21), rng.between(-21, 21))
    expect spans.take_within(low, high)
      == left.filter(span => span.low >= low and span.high <= high).sorted_by(span => span.low)
    left.retain(span => span.low < low or span.high > high)
  }
}

// A set of spans that finds those within a window, without trying the rest one by one.

// `low` may be above `high`.
pub data Span { id: Size, low: Int, high: Int }

pub fn Span.is_within(self, low: Int, high: Int) -> Bool { low <= @low and @high <= high }

// The spans are sorted by their low ends, so a binary search passes over those that start too low.
// To pass over those that end too high, each position heads a *run* of them, as in a Fenwick tree,
// and has a *floor*. Floors start as low as can be, and rise as searches look into their runs.
pub type Spans { spans: List<Span>, is_taken: List<Bool>, floors: List<Int> }
  claim @spans.sorted((one, other) => one.low < other.low)
  claim @spans.size == @is_taken.size == @floors.size
  claim are_floors(@floors, @spans, @is_taken)

// Whether no span that's left ends below the floor of a run that it's in.
spec fn are_floors(floors: [Int], spans: [Span], is_taken: [Bool]) -> Bool {
  floors.size == spans.size == is_taken.size and every head in 0..spans.size {
    every at in head..spans.size {
      at >= run_end(head) or is_taken[at] or floors[head] <= spans[at].high
    }
  }
}

// A run's length is the lowest bit of its position, so runs nest, and each is longer than the last.
fn run_end(head: Size) -> Int {
  claim result > head

  head + max(head & -head, 1)
}

pub spec fn Spans.has(self, span: Span) -> Bool {
  any at in 0..@spans.size { @spans[at] == span and not @is_taken[at] }
}

pub fn Spans.new(take spans: List<Span>) -> Spans {
  claim never panics
  claim terminates
  claim every span: Span { result.has(span) == (old spans).has(span) }

  spans.sort_by_int(span => span.low)
  size = spans.size
  Spans { spans, is_taken: List.filled(size, false), floors: List.filled(size, Int.min_value()) }
}

// Removes and returns the spans that are within the window, in the order of their low ends.
pub fn Spans.take_within(edit self, low: Int, high: Int) -> List<Span> {
  claim never panics
  claim terminates
  claim every span: Span {
    result.has(span) == ((old self).has(span) and span.is_within(low, high))
  }

  claim every span: Span {
    @has(span) == ((old self).has(span) and not span.is_within(low, high))
  }

  spec was_taken = @is_taken
  var found = List<Span>(), opened = List<Size>()
  var at = @spans.partition_point(span => span.low < low)
  while at < @spans.size {
    invariant 0 <= at and are_floors(@floors, @spans, @is_taken)
    invariant every i in 0..@spans.size {
      @is_taken[i] == (was_taken[i] or (i < at and @spans[i].is_within(low, high)))
    }

    invariant every span in found { (old self).has(span) and span.is_within(low, high) }
    invariant every i in 0..@spans.size { @is_taken[i] == was_taken[i] or found.has(@spans[i]) }
    decreases max(@spans.size - at, 0)

    if @floors[at] > high {
      at = run_end(at)
      continue
    }

    if not @is_taken[at] and @spans[at].high <= high {
      @is_taken[at] = true
      found.push(@spans[at])
    }

    opened.push(at)
    at += 1
  }

  // Inner runs come first, since the outer ones' floors are made from theirs.
  for head in reverse opened { @floors[head] = new_floor(head, @floors, @spans, @is_taken) }

  found
}

// The lowest of the head's own end and the floors of the runs inside its run.
fn new_floor(head: Size, floors: [Int], spans: [Span], is_taken: [Bool]) -> Int {
  proved require head < spans.size and are_floors(floors, spans, is_taken)
  claim never panics
  claim terminates
  claim every at in head..spans.size {
    at >= run_end(head) or is_taken[at] or result <= spans[at].high
  }

  var floor = if is_taken[head] { Int.max_value() } else { spans[head].high }
  var inner = head + 1
  while inner < min(run_end(head), spans.size) {
    decreases max(spans.size - inner, 0)

    floor = min(floor, floors[inner])
    inner = run_end(inner)
  }

  floor
}

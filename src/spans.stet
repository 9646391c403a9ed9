// Spans of journal positions, and how many of them cover each position.

// Both ends are included.
pub data Span { first: Size, last: Size } where first <= last

pub fn Span.has(self, position: Int) -> Bool { @first <= position <= @last }

pub spec fn covering(spans: [Span], position: Int) -> Int {
  spans.count(span => span.has(position))
}

// The spans are in order, and none overlaps or touches the next.
pub spec fn are_apart(spans: [Span]) -> Bool {
  every index in 1..spans.size { spans[index - 1].last + 1 < spans[index].first }
}

// For each position up to `head`, the number of spans that cover it. Only the ends of a span are
// visited, so its length costs nothing.
pub fn coverage(spans: [Span], head: Size) -> List<Int> {
  require every span in spans { span.last <= head }
  claim result.size == head + 1
  claim every position in 0..=head { result[position] == covering(spans, position) }

  var steps = List.filled(head + 2, 0)
  for index, span in spans {
    invariant every position in 0..=head {
      steps[position] == covering(spans[..index], position) - covering(spans[..index], position - 1)
    }

    steps[span.first] += 1
    steps[span.last + 1] -= 1
  }

  var counts = List<Int>(), count = 0
  for position in 0..head + 1 {
    invariant counts.size == position and count == covering(spans, position - 1)

    count += steps[position]
    counts.push(count)
  }

  counts
}

expect coverage([], 0) == [0]
expect coverage([Span { first: 1, last: 4 }, Span { first: 2, last: 2 }], 4) == [0, 1, 2, 1, 1]

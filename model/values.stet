// The values that a rule accepts in one field, such as some ports or a block of addresses.

// Both ends are included.
pub data Span { low: Int, high: Int } where low <= high

// A set of whole numbers. Its spans are in order and don't touch, so equal sets compare equal.
pub type Values { pub readonly spans: List<Span> }
  claim are_apart(@spans)

Values is Equal

pub Values is Shown {
  fn text(self) -> Text {
    if @spans.is_empty() { return "nothing" }
    @spans
      .map(span => if span.low == span.high { "{span.low}" } else { "{span.low}-{span.high}" })
      .join(",")
  }
}

// The values in any of these spans, which may overlap and come in any order.
pub fn Values.of_spans(spans: [Span]) -> Values {
  claim every value: Int { result.holds(value) == spans_hold(spans, value) }

  var merged = List<Span>()
  sorted = spans.sorted_by(span => span.low)
  for at, span in sorted {
    invariant every done in merged {
      every later in sorted[at..] { done.low <= later.low }
    }

    invariant every value: Int { spans_hold(merged, value) == spans_hold(sorted[..at], value) }

    if merged.last() is some(last) and (span.low <= last.high or span.low - 1 == last.high) {
      merged[merged.size - 1] = Span { low: last.low, high: max(last.high, span.high) }
    } else {
      merged.push(span)
    }
  }

  Values { spans: merged }
}

pub fn Values.exactly(value: Int) -> Values {
  claim every other: Int { result.holds(other) == (other == value) }

  Values.between(value, value)
}

// Both ends are included.
pub fn Values.between(low: Int, high: Int) -> Values {
  require low <= high
  claim every value: Int { result.holds(value) == (low <= value <= high) }

  Values { spans: [Span { low, high }] }
}

pub fn Values.one_of(values: [Int]) -> Values {
  claim every value: Int { result.holds(value) == values.has(value) }

  Values.of_spans(values.map(value => Span { low: value, high: value }))
}

// The numbers of `width` bits whose first `length` bits are the same as those of `value`.
pub fn Values.prefix(value: Int, length: Int, width: Int) -> Values {
  require 0 <= length <= width <= 62, 0 <= value < 1 << width
  claim every other: Int {
    result.holds(other)
      == (0 <= other < 1 << width and other >> (width - length) == value >> (width - length))
  }

  count = 1 << (width - length)
  low = value - value % count
  Values.between(low, low + (count - 1))
}

pub fn Values.has(self, value: Int) -> Bool {
  claim result == @holds(value)

  @spans.get(@first_reaching(value)) is some(span) and span.low <= value
}

pub fn Values.overlaps(self, other: Values) -> Bool {
  claim result == any value: Int { @holds(value) and other.holds(value) }

  // Spans that meet both hold the higher of their low ends.
  prove every a in @spans {
    every b in other.spans {
      if a.low <= b.high and b.low <= a.high {
        @holds(max(a.low, b.low)) and other.holds(max(a.low, b.low))
      }
    }
  }

  // Most sets are one span, and planning spends most of its time here.
  if @spans is [a] and other.spans is [b] { return (a.low <= b.high) & (b.low <= a.high) }

  @spans.any(
    span => other.spans.get(other.first_reaching(span.low)) is some(near) and near.low <= span.high
  )
}

// Whether every value of `other` is in this set too.
pub fn Values.covers(self, other: Values) -> Bool {
  claim result == every value: Int {
    if other.holds(value) { @holds(value) }
  }

  // A span that's not inside one of these has a value that's missing: its last, or the one just
  // before the span that holds its last.
  prove every near in @spans { near.low == Int.min_value() or not @holds(near.low - 1) }
  prove every span in other.spans {
    other.holds(span.high) and every near in @spans {
      if span.low < near.low <= span.high { other.holds(near.low - 1) }
    }
  }

  other.spans.all(
    span => @spans.get(@first_reaching(span.high)) is some(near) and near.low <= span.low
  )
}

pub fn Values.union(self, other: Values) -> Values {
  claim every value: Int { result.holds(value) == (@holds(value) or other.holds(value)) }

  Values.of_spans(@spans + other.spans)
}

pub fn Values.intersection(self, other: Values) -> Values {
  claim every value: Int {
    result.holds(value) == (@holds(value) and other.holds(value))
  }

  var spans = List<Span>(), i = 0, j = 0
  while i < @spans.size and j < other.spans.size {
    decreases @spans.size + other.spans.size - i - j
    invariant i == @spans.size
      or j == other.spans.size
      or every span in spans { span.high + 1 < max(@spans[i].low, other.spans[j].low) }

    invariant every value: Int {
      (@holds(value) and other.holds(value))
        == (spans_hold(spans, value)
          or (spans_hold(@spans[i..], value) and spans_hold(other.spans[j..], value)))
    }

    (a, b) = (@spans[i], other.spans[j])
    (low, high) = (max(a.low, b.low), min(a.high, b.high))
    if low <= high { spans.push(Span { low, high }) }
    if a.high < b.high { i = @next_reaching(i, b.low) } else { j = other.next_reaching(j, a.low) }
  }

  Values { spans }
}

// Every value that isn't in this set.
pub fn Values.complement(self) -> Values {
  claim every value: Int { result.holds(value) == not @holds(value) }

  var gaps = List<Span>(), low = Int.min_value()
  for span in @spans {
    if low < span.low { gaps.push(Span { low, high: span.low - 1 }) }
    if span.high == Int.max_value() { return Values { spans: gaps } }
    low = span.high + 1
  }

  gaps.push(Span { low, high: Int.max_value() })
  Values { spans: gaps }
}

// The position of the first span that ends at `value` or later.
fn Values.first_reaching(self, value: Int) -> Int {
  claim 0 <= result <= @spans.size
  claim every at, span in @spans { (at < result) == (span.high < value) }

  @spans.partition_point(span => span.high < value)
}

// The same, for the spans after `at`. A long list is searched, and not walked, to meet a short one.
fn Values.next_reaching(self, at: Size, value: Int) -> Int {
  require at < @spans.size
  claim at < result <= @spans.size
  claim every skipped in at + 1..result { @spans[skipped].high < value }

  if @spans.get(at + 4) is some(span) and span.high < value {
    @first_reaching(value)
  } else {
    at + 1
  }
}

pub spec fn Values.holds(self, value: Int) -> Bool { spans_hold(@spans, value) }

pub spec fn spans_hold(spans: [Span], value: Int) -> Bool {
  any span in spans { span.low <= value <= span.high }
}

spec fn are_apart(spans: [Span]) -> Bool {
  every i in 0..spans.size {
    every j in 0..i { spans[j].high + 1 < spans[i].low }
  }
}

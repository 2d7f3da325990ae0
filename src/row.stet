// A set of pixels in one row, kept as runs.

// The pixels from `start` up to, but not including, `end`.
pub data Span { start: Int, end: Int } where start < end

pub spec fn covers(spans: [Span], x: Int) -> Bool {
  any i in 0..spans.size { spans[i].start <= x < spans[i].end }
}

pub type Row { pub readonly spans: List<Span> = [] }
  // The spans are in order, and never touch.
  claim every j in 0..@spans.size {
    every i in 0..j { @spans[i].end < @spans[j].start }
  }

pub fn Row.empty() -> Row {
  claim result.spans.is_empty()

  Row {}
}

pub spec fn Row.has(self, x: Int) -> Bool { covers(@spans, x) }

pub fn Row.add(edit self, span: Span) {
  claim every x: Int { @has(x) == ((old self).has(x) or span.start <= x < span.end) }

  first = @spans.partition_point(other => other.end < span.start)
  past = @spans.partition_point(other => other.start <= span.end)
  if first == past { return @spans.insert(first, span) }

  start = min(span.start, @spans[first].start)
  end = max(span.end, @spans[past - 1].end)
  @spans[first] = Span { start, end }
  @spans.remove_range(first + 1, past)
}

fn Row.remove(edit self, span: Span) {
  claim every x: Int {
    @has(x) == ((old self).has(x) and not span.start <= x < span.end)
  }

  first = @spans.partition_point(other => other.end <= span.start)
  past = @spans.partition_point(other => other.start < span.end)
  if first == past { return }

  start = @spans[first].start
  end = @spans[past - 1].end
  @spans.remove_range(first, past)
  if start < span.start { @add(Span { start, end: span.start }) }
  if span.end < end { @add(Span { start: span.end, end }) }
}

pub fn Row.union(self, other: Row) -> Row {
  claim every x: Int { result.has(x) == (@has(x) or other.has(x)) }

  var both = self
  for span in other.spans { both.add(span) }
  both
}

pub fn Row.without(self, other: Row) -> Row {
  claim every x: Int { result.has(x) == (@has(x) and not other.has(x)) }

  var rest = self
  for span in other.spans { rest.remove(span) }
  rest
}

pub spec fn Row.has_beside(self, x: Int, before: Int, after: Int) -> Bool {
  any span in @spans { span.start - before <= x < span.end + after }
}

// Adds `before` pixels to the start of each run, and `after` to its end.
pub fn Row.widened(self, before: Size, after: Size) -> Row {
  claim every x: Int { result.has(x) == @has_beside(x, before, after) }

  var wide = Row {}
  for span in @spans {
    wide.add(Span { start: span.start - before, end: span.end + after })
  }

  wide
}

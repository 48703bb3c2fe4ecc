// Ranges of byte offsets in a report.

// The offsets from `start` up to, but not including, `end`.
pub data Span { start: Size, end: Size } where start < end

pub spec fn covers(spans: [Span], at: Int) -> Bool {
  any span in spans { span.start <= at < span.end }
}

// The parts of one report that a handset has.
pub type Coverage { pub readonly spans: List<Span> = [] }
  // The spans are in order, with a gap between each two.
  claim every i in 0..@spans.size {
    every j in 0..i { @spans[j].end < @spans[i].start }
  }

pub fn Coverage.new() -> Coverage { Coverage {} }

// Returns the offset just past the last byte that's covered.
pub fn Coverage.end(self) -> Size { @spans.last()?.end else 0 }

// Adds a span after all the others, and joins it to the last one if they touch.
pub fn Coverage.push(edit self, span: Span) {
  require @end() <= span.start
  claim @end() == span.end
  claim every at: Int {
    covers(@spans, at) == (covers(old @spans, at) or span.start <= at < span.end)
  }

  if @spans.last() is some(last) and last.end == span.start {
    @spans[@spans.size - 1] = Span { start: last.start, end: span.end }
  } else {
    @spans.push(span)
  }
}

// Returns the parts of `whole` that aren't covered, in order.
pub fn Coverage.gaps(self, whole: Span) -> List<Span> {
  claim every i in 0..result.size {
    every j in 0..i { result[j].end <= result[i].start }
  }

  claim every gap in result { whole.start <= gap.start and gap.end <= whole.end }
  claim every at in whole.start..whole.end { covers(result, at) == not covers(@spans, at) }

  var gaps = List<Span>(), start = whole.start
  var next = @spans.partition_point(span => span.end <= whole.start)
  while next < @spans.size and @spans[next].start < whole.end {
    invariant whole.start <= start
    invariant every i in 0..next { @spans[i].end <= start }
    invariant every i in next..@spans.size { start < @spans[i].end }
    invariant every gap in gaps {
      whole.start <= gap.start and gap.end <= min(start, whole.end)
    }

    invariant every at in whole.start..start { covers(gaps, at) == not covers(@spans, at) }

    span = @spans[next]
    if start < span.start { gaps.push(Span { start, end: span.start }) }
    start = span.end
    next += 1
  }

  if start < whole.end { gaps.push(Span { start, end: whole.end }) }
  gaps
}

// Stretches of time, such as a history of outages.

// It includes `start`, and not `end`.
pub data Span { start: Moment, end: Moment } where start < end

// In order of time, with a gap between each span and the next.
pub type Spans { spans: List<Span> }

// The spans may be in any order. Those that overlap or touch become one.
pub fn Spans.new(given: [Span]) -> Spans {
  var spans = List<Span>()
  for span in given.sorted_by(span => span.start) {
    if edit spans.last() is some(last) and span.start <= last.end {
      last = Span { start: last.start, end: max(last.end, span.end) }
    } else {
      spans.push(span)
    }
  }

  Spans { spans }
}

// Returns the span that this time is in, or else the next one to start.
pub fn Spans.current_or_next(self, time: Moment) -> Span? {
  @spans.get(@spans.partition_point(span => span.end <= time))
}

pub fn Spans.has(self, time: Moment) -> Bool {
  @current_or_next(time) is some(span) and span.start <= time
}

pub fn Spans.overlaps(self, start: Moment, end: Moment) -> Bool {
  @current_or_next(start) is some(span) and span.start < end
}

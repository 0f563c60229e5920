// Sets of frames. One is written as render farms write it, as in "1001-1048,1060".

pub const max_frame = 10_000_000  // A day of timecode at 96 frames a second fits.

// A frame number that a client may send.
pub type Frame = Int where -max_frame <= it <= max_frame

pub spec fn is_frame(number: Int) -> Bool { -max_frame <= number <= max_frame }

// One that's worked out from others. The fastest retime reaches less than 2^55.
type Reached = Int where -(1 << 60) <= it <= 1 << 60

// Both ends are included.
pub data Span { first: Reached, last: Reached } where first <= last

pub fn Span.has(self, frame: Int) -> Bool { @first <= frame <= @last }

pub fn span_if_any(first: Int, last: Int) -> Span? {
  if first <= last { Span { first, last } } else { none }
}

pub spec fn covers(spans: [Span], frame: Int) -> Bool {
  any span in spans { span.first <= frame <= span.last }
}

// In order, with a gap between any two. So a set has just one form.
spec fn are_apart(spans: [Span]) -> Bool {
  every j in 0..spans.size {
    every i in 0..j { spans[i].last + 1 < spans[j].first }
  }
}

pub type Frames { pub readonly spans: List<Span> = [] }
  claim are_apart(@spans)

pub spec fn Frames.holds(self, frame: Int) -> Bool { covers(@spans, frame) }

pub spec fn Frames.is_in_range(self) -> Bool {
  every frame: Int {
    if @holds(frame) { -max_frame <= frame <= max_frame }
  }
}

pub fn Frames.empty() -> Frames { Frames {} }

pub fn Frames.between(first: Int, last: Int) -> Frames {
  require first <= last
  claim every frame: Int { result.holds(frame) == (first <= frame <= last) }

  Frames { spans: [Span { first, last }] }
}

// The spans may overlap, and come in any order.
pub fn Frames.of(take spans: List<Span>) -> Frames {
  claim every frame: Int { result.holds(frame) == covers(old spans, frame) }

  spans.sort_by_int(span => span.first)
  var joined = List<Span>()
  for at, span in spans {
    invariant every done in joined {
      every left in spans[at..] { done.first <= left.first }
    }

    invariant every frame: Int { covers(joined, frame) == covers(spans[..at], frame) }

    add_span(edit joined, span)
  }

  Frames { spans: joined }
}

// Joins the span to the list's last one if they touch, which keeps a list of neighbors short.
pub fn add_span(edit spans: List<Span>, span: Span) {
  claim every frame: Int {
    covers(spans, frame) == (covers(old spans, frame) or span.first <= frame <= span.last)
  }

  claim if are_apart(old spans) and every before in old spans { before.first <= span.first } {
    are_apart(spans) and every after in spans { after.first <= span.first }
  }

  if spans.last() is some(end) and span.first <= end.last + 1 and end.first <= span.last + 1 {
    spans[spans.size - 1] = Span {
      first: min(end.first, span.first),
      last: max(end.last, span.last),
    }
  } else {
    spans.push(span)
  }
}

pub fn Frames.is_empty(self) -> Bool {
  claim result == every frame: Int { not @holds(frame) }

  prove if @spans.size > 0 { @holds(@spans[0].first) }
  @spans.is_empty()
}

pub spec fn Frames.frame_count(self) -> Int { @spans.sum(span => span.last - span.first + 1) }

// How many of the set's frames are from `first` to `last`.
pub spec fn Frames.count_between(self, first: Int, last: Int) -> Int {
  @spans.sum(span => max(min(span.last, last) - max(span.first, first) + 1, 0))
}

// How many of the set's separate runs have a frame from `first` to `last`.
pub spec fn Frames.runs_between(self, first: Int, last: Int) -> Int {
  @spans.count(span => first <= span.last and span.first <= last)
}

pub fn Frames.count(self) -> Int {
  claim result == @frame_count()

  @spans.sum(span => span.last - span.first + 1)
}

// The set's greatest frame that isn't after `limit`.
pub fn Frames.last_up_to(self, limit: Int) -> Int? {
  claim if result is some(found) { @holds(found) and found <= limit }
  claim every frame: Int {
    if @holds(frame) and frame <= limit { result is some(found) and frame <= found }
  }

  begun = @spans.partition_point(span => span.first <= limit)
  if begun == 0 { none } else { min(@spans[begun - 1].last, limit) }
}

// The set's frames from `first` to `last`. It doesn't visit the other spans.
pub fn Frames.part_between(self, first: Int, last: Int) -> Frames {
  proved require first <= last
  claim every frame: Int {
    result.holds(frame) == (@holds(frame) and first <= frame <= last)
  }

  claim result.frame_count() == @count_between(first, last)
  claim result.spans.size == @runs_between(first, last)
  claim never panics

  from = @spans.partition_point(span => span.last < first)
  to = @spans.partition_point(span => span.first <= last)
  Frames {
    spans: @spans[from..to].map(span => Span {
      first: max(span.first, first),
      last: min(span.last, last),
    }),
  }
}

pub fn Frames.union(self, other: Frames) -> Frames {
  claim every frame: Int { result.holds(frame) == (@holds(frame) or other.holds(frame)) }

  Frames.of(@spans + other.spans)
}

pub fn Frames.minus(self, other: Frames) -> Frames {
  claim every frame: Int {
    result.holds(frame) == (@holds(frame) and not other.holds(frame))
  }

  var kept = List<Span>()
  for at, span in @spans {
    invariant every frame: Int {
      covers(kept, frame) == (covers(@spans[..at], frame) and not other.holds(frame))
    }

    other.add_gaps(span, edit kept)
  }

  Frames.of(kept)
}

pub fn Frames.intersection(self, other: Frames) -> Frames {
  claim every frame: Int {
    result.holds(frame) == (@holds(frame) and other.holds(frame))
  }

  @minus(@minus(other))
}

// Adds the parts of `within` that aren't in this set.
fn Frames.add_gaps(self, within: Span, edit gaps: List<Span>) {
  claim every frame: Int {
    covers(gaps, frame) == (covers(old gaps, frame) or (within.has(frame) and not @holds(frame)))
  }

  var from = within.first
  for at in @spans.partition_point(span => span.last < within.first)..@spans.size {
    invariant within.first <= from
    invariant every i in 0..at { @spans[i].last < from }
    invariant every i in at..@spans.size { from <= @spans[i].last }
    invariant every frame: Int {
      covers(gaps, frame)
        == (covers(old gaps, frame) or (within.has(frame) and frame < from and not @holds(frame)))
    }

    span = @spans[at]
    if span.first > within.last { break }
    if from < span.first {
      add_span(edit gaps, Span { first: from, last: span.first - 1 })
    }

    from = span.last + 1
  }

  if from <= within.last { add_span(edit gaps, Span { first: from, last: within.last }) }
}

// ## Text

pub Frames is Shown, FromText {
  misfit = "must be frames such as \"1001-1048,1060\", from -10000000 to 10000000"

  fn text(self) -> Text { @spans.map(span => write_span(span)).join(",") }

  fn read(text: Str) -> Frames? {
    if text.is_empty() { return Frames {} }
    var spans = List<Span>()
    for part in text.split(',') { spans.push(try read_span(part.trim())) }
    Frames.of(spans)
  }
}

fn write_span(span: Span) -> Text {
  if span.first == span.last { "{span.first}" } else { "{span.first}-{span.last}" }
}

// Either end may be negative, as in "-20--5".
fn read_span(text: Str) -> Span? {
  unsigned = text.strip_prefix("-")
  (digits, rest) = (unsigned else text).cut('-')
  size = try digits.to_int()
  first = try Frame.of(if unsigned is none { size } else { -size })
  last = if rest is some(end) { try Frame.of(try end.to_int()) } else { first }
  if first > last { return none }
  Span { first, last }
}

// Which frames of an input its user reads, through a speed change, a hold, a dissolve or blur.
import json { Json }
import ./frames { Frame, Frames, Span, covers }
import ./names { Name }
import ./speed { Speed }

// The user's frame `at` shows the input's frame `shows`, and the input plays at `speed` on both
// sides of it. So a speed of 0 holds that frame. Between two of the input's frames, the earlier one
// is read, or with `blend` both are.
pub data Retime is Json {
  at: Frame,
  shows: Frame,
  speed: Speed = speed.normal,
  blend: Bool = false,
}

pub type Neighbors = Int where 0 <= it <= frames.max_frame

// The user's frames for which a link is read. Both ends are included.
pub data During is Json { first: Frame = -frames.max_frame, last: Frame = frames.max_frame }
  where first <= last, "can't end before it begins"

// One input of an element. `before` and `after` count the input's frames, as blur reads them.
pub data Link is Json {
  from: Name,
  during: During? = none,
  retime: Retime? = none,
  before: Neighbors = 0,
  after: Neighbors = 0,
}

// Whether the user's `frame` reads the input's frame `source`. It's worded with no rounding, so
// that it can't share a slip in the code's.
pub spec fn Link.reads(self, frame: Int, source: Int) -> Bool {
  if @during is some(during) and not during.first <= frame <= during.last { return false }
  retime = @retime else return frame - @before <= source <= frame + @after

  per = retime.speed.per
  position = retime.shows * per + (frame - retime.at) * retime.speed.frames
  position < (source + @before + 1) * per
    and if retime.blend {
      (source - @after - 1) * per < position
    } else {
      (source - @after) * per <= position
    }
}

// Whether the user's frames from `first` to `last` all read this input.
pub spec fn Link.is_read_by(self, first: Int, last: Int) -> Bool {
  during = @during else return true
  during.first <= first and last <= during.last
}

// The input's frames that one frame of the user reads.
fn Link.window(self, frame: Frame) -> Span {
  proved require @is_read_by(frame, frame)
  claim every source: Int { @reads(frame, source) == result.has(source) }

  retime = @retime else return Span { first: frame - @before, last: frame + @after }

  moved = (frame - retime.at) * retime.speed.frames
  earlier = retime.shows + moved.floor_div(retime.speed.per)
  later = if retime.blend { retime.shows + moved.ceil_div(retime.speed.per) } else { earlier }
  Span { first: earlier - @before, last: later + @after }
}

fn Link.is_reversed(self) -> Bool { @retime is some(retime) and retime.speed.frames < 0 }

// Whether it plays faster than normal, in either direction, and so may skip frames.
pub fn Link.is_fast(self) -> Bool {
  claim result
    == (@retime is some(retime)
      and not -retime.speed.per <= retime.speed.frames <= retime.speed.per)

  @retime is some(retime) and retime.speed.frames.abs() > retime.speed.per
}

// As the user plays on, neither end of the window turns back.
proof fn plays_one_way(link: Link, earlier: Frame, later: Frame) {
  require earlier <= later and link.is_read_by(earlier, later)
  claim if link.is_reversed() {
    link.window(later).first <= link.window(earlier).first
      and link.window(later).last <= link.window(earlier).last
  } else {
    link.window(earlier).first <= link.window(later).first
      and link.window(earlier).last <= link.window(later).last
  }
}

pub spec fn Link.needs(self, wanted: Frames, source: Int) -> Bool {
  any frame: Int { wanted.holds(frame) and @reads(frame, source) }
}

// What the quota counts for this link. A run of the user's frames is one read however long it is,
// unless the link is fast, or its user is behind one that is. Then each frame is one.
pub spec fn Link.read_count(self, wanted: Frames, is_behind_fast: Bool) -> Int {
  if is_behind_fast or @is_fast() { @reading_frames(wanted) } else { @reading_runs(wanted) }
}

// How many runs of the user's `wanted` frames read anything through this link.
pub spec fn Link.reading_runs(self, wanted: Frames) -> Int {
  during = @during else return wanted.spans.size
  wanted.runs_between(during.first, during.last)
}

// How many of those frames do.
pub spec fn Link.reading_frames(self, wanted: Frames) -> Int {
  during = @during else return wanted.frame_count()
  wanted.count_between(during.first, during.last)
}

pub fn Link.count_reads(self, wanted: Frames, is_behind_fast: Bool) -> Int {
  claim result == @read_count(wanted, is_behind_fast)

  // However they're played, frames never count for more than one each.
  claim result <= @reading_frames(wanted)

  readers = @readers(wanted)
  if is_behind_fast or @is_fast() { readers.count() } else { readers.spans.size }
}

// Those of the user's `wanted` frames that read anything through this link. The quota only counts
// these, so a loop has to keep to them, and to whole runs of them unless the link is fast.
fn Link.readers(self, wanted: Frames) -> Frames {
  claim every frame: Int {
    result.holds(frame)
      == (wanted.holds(frame)
        and (@during is none or (@during is some(during) and during.first <= frame <= during.last)))
  }

  claim result.frame_count() == @reading_frames(wanted)
  claim result.spans.size == @reading_runs(wanted)
  claim never panics

  during = @during else return wanted
  wanted.part_between(during.first, during.last)
}

// Adds the input's frames that the user's `wanted` frames read. Fast motion is followed a frame at
// a time, since it skips frames, and those aren't owed.
pub fn Link.add_needs(self, wanted: Frames, edit needs: List<Span>) {
  proved require wanted.is_in_range()
  claim every source: Int {
    covers(needs, source) == (covers(old needs, source) or @needs(wanted, source))
  }

  claim never panics

  readers = @readers(wanted)
  for at, span in readers.spans {
    invariant every source: Int {
      covers(needs, source)
        == (covers(old needs, source)
          or any done: Int { covers(readers.spans[..at], done) and @reads(done, source) })
    }

    prove readers.holds(span.first) and readers.holds(span.last)
    @add_needs_of_span(span, edit needs)
  }
}

fn Link.add_needs_of_span(self, wanted: Span, edit needs: List<Span>) {
  proved require @is_read_by(wanted.first, wanted.last)
  claim every source: Int {
    covers(needs, source)
      == (covers(old needs, source)
        or any frame: Int { wanted.has(frame) and @reads(frame, source) })
  }

  if not @is_fast() {
    return frames.add_span(edit needs, @sweep(wanted.first, wanted.last))
  }

  for frame in wanted.first..wanted.last + 1 {
    invariant every source: Int {
      covers(needs, source)
        == (covers(old needs, source)
          or any done: Int { wanted.first <= done < frame and @reads(done, source) })
    }

    frames.add_span(edit needs, @window(frame))
  }
}

// The input's frames that the user's from `first` to `last` read. At normal speed or less, that's
// everything between the two ends' windows.
fn Link.sweep(self, first: Frame, last: Frame) -> Span {
  proved require first <= last and @is_read_by(first, last) and not @is_fast()
  claim every source: Int {
    result.has(source) == any frame: Int { first <= frame <= last and @reads(frame, source) }
  }

  proof skips_nothing(self, first, last)
  from = @window(first)
  to = @window(last)
  Span { first: min(from.first, to.first), last: max(from.last, to.last) }
}

proof fn skips_nothing(link: Link, first: Frame, last: Frame) {
  require first <= last and link.is_read_by(first, last) and not link.is_fast()
  claim every source: Int {
    (min(link.window(first).first, link.window(last).first)
        <= source
        <= max(link.window(first).last, link.window(last).last))
      == any frame: Int { first <= frame <= last and link.reads(frame, source) }
  }

  decreases last - first

  if first < last {
    skips_nothing(link, first, last - 1)
    plays_one_way(link, last - 1, last)

    // One frame's window touches the next one's.
    prove link.window(last).first <= link.window(last - 1).last + 1
    prove link.window(last - 1).first <= link.window(last).last + 1
  }
}

// The first of the user's `wanted` frames that reads the input's frame `source`.
pub fn Link.first_to_read(self, wanted: Frames, source: Int) -> Int? {
  proved require wanted.is_in_range()
  claim never panics
  claim if result is some(frame) { wanted.holds(frame) and @reads(frame, source) }
  claim if result is none { not @needs(wanted, source) }

  readers = @readers(wanted)
  for at, span in readers.spans {
    invariant every frame: Int {
      not (covers(readers.spans[..at], frame) and @reads(frame, source))
    }

    prove readers.holds(span.first) and readers.holds(span.last)
    frame = @first_to_reach(span, source)
    if @window(frame).has(source) { return frame }
  }

  none
}

// An input plays one way, so this bisects for the frame at which it gets as far as `source`. If
// that frame doesn't read it, none of the span's does.
fn Link.first_to_reach(self, wanted: Span, source: Int) -> Frame {
  proved require -frames.max_frame <= wanted.first and wanted.last <= frames.max_frame
  proved require @is_read_by(wanted.first, wanted.last)
  claim wanted.has(result)
  claim every frame: Int {
    if wanted.has(frame) and @reads(frame, source) { @reads(result, source) }
  }

  var low = wanted.first, high = wanted.last
  while low < high {
    invariant wanted.first <= low <= high <= wanted.last
    invariant every frame: Int {
      if wanted.has(frame) and @reads(frame, source) {
        low <= frame and @reads(min(frame, high), source)
      }
    }

    middle = low + (high - low) / 2
    window = @window(middle)
    is_short = if @is_reversed() { source < window.first } else { window.last < source }
    prove every frame: Frame {
      if wanted.has(frame) and @reads(frame, source) {
        if is_short { middle < frame } else { frame < middle or @reads(middle, source) }
      }
    } by {
      plays_one_way(self, min(frame, middle), max(frame, middle))
    }

    if is_short { low = middle + 1 } else { high = middle }
  }

  low
}

// ## From an input to its user

// Whether the user's `frame` reads any of the input's `sources`.
pub spec fn Link.reads_any(self, frame: Int, sources: Frames) -> Bool {
  any source: Int { sources.holds(source) and @reads(frame, source) }
}

// The user's frames that read this input.
pub fn Link.active(self) -> During {
  claim every frame: Frame {
    (result.first <= frame <= result.last) == @is_read_by(frame, frame)
  }

  @during else During {}
}

// With no retime, each frame shows the input's frame of the same number.
pub fn Link.timing(self) -> Retime { @retime else Retime { at: 0, shows: 0 } }

// Adds the user's frames that read any of the input's `sources`. Returns how many runs of those it
// followed, which leaves out any that are beyond the link's reach.
pub fn Link.add_readers(self, sources: Frames, edit readers: List<Span>) -> Size {
  claim every frame: Int {
    covers(readers, frame)
      == (covers(old readers, frame) or (frames.is_frame(frame) and @reads_any(frame, sources)))
  }

  claim result <= sources.spans.size

  reach = @reach()
  near = sources.part_between(reach.first, reach.last)
  for at, span in near.spans {
    invariant every frame: Int {
      covers(readers, frame)
        == (covers(old readers, frame)
          or (frames.is_frame(frame)
            and any source: Int { covers(near.spans[..at], source) and @reads(frame, source) }))
    }

    prove every frame: Frame {
      if @reaches(frame, span.first, span.last) {
        @reads(frame, max(span.first, @window(frame).first))
      }
    }

    if @readers_of(span.first, span.last) is some(run) { frames.add_span(edit readers, run) }
  }

  near.spans.size
}

// The input's frames from the least that's ever read to the greatest.
fn Link.reach(self) -> Span {
  claim every frame: Frame {
    every source: Int {
      if @reads(frame, source) { result.has(source) }
    }
  }

  active = @active()
  prove every frame: Frame {
    if @is_read_by(frame, frame) {
      min(@window(active.first).first, @window(active.last).first) <= @window(frame).first
        and @window(frame).last <= max(@window(active.first).last, @window(active.last).last)
    }
  } by {
    plays_one_way(self, active.first, frame)
    plays_one_way(self, frame, active.last)
  }

  from = @window(active.first)
  to = @window(active.last)
  Span { first: min(from.first, to.first), last: max(from.last, to.last) }
}

// Whether the user's `frame` reads any of the input's from `first` to `last`.
spec fn Link.reaches(self, frame: Frame, first: Int, last: Int) -> Bool {
  @is_read_by(frame, frame) and @window(frame).first <= last and first <= @window(frame).last
}

// The user's frames that read any of the input's from `first` to `last`. An input plays one way, so
// they're one run, even if it's fast.
fn Link.readers_of(self, first: Frame, last: Frame) -> Span? {
  proved require first <= last
  claim if result is some(run) { frames.is_frame(run.first) and frames.is_frame(run.last) }
  claim every frame: Frame {
    (result is some(run) and run.has(frame)) == @reaches(frame, first, last)
  }

  retime = @timing()
  per = retime.speed.per
  least = (first - @after - retime.shows) * per - if retime.blend { per - 1 } else { 0 }
  most = (last + @before + 1 - retime.shows) * per - 1
  prove every frame: Frame {
    if @is_read_by(frame, frame) {
      @reaches(frame, first, last) == (least <= retime.moved(frame) <= most)
    }
  } by {
    reaches_by_position(self, frame, first, last)
  }

  retime.frames_moved_by(least, most, @active())
}

// How far the input has played from `shows` by this frame, multiplied by the speed's `per`.
spec fn Retime.moved(self, frame: Int) -> Int { (frame - @at) * @speed.frames }

// The frames `within` a range at which `moved` is from `least` to `most`.
fn Retime.frames_moved_by(self, least: Int, most: Int, within: During) -> Span? {
  claim if result is some(run) { within.first <= run.first and run.last <= within.last }
  claim every frame: Frame {
    (result is some(run) and run.has(frame))
      == (within.first <= frame <= within.last and least <= @moved(frame) <= most)
  }

  step = @speed.frames.abs()
  if step == 0 {
    return if least <= 0 <= most { frames.span_if_any(within.first, within.last) } else { none }
  }

  (low, high) = if @speed.frames > 0 { (least, most) } else { (-most, -least) }
  prove every frame: Frame {
    (least <= @moved(frame) <= most) == (low.ceil_div(step) <= frame - @at <= high.floor_div(step))
  } by {
    divides_bounds(low, high, frame - @at, step)
  }

  frames.span_if_any(
    max(@at + low.ceil_div(step), within.first),
    min(@at + high.floor_div(step), within.last),
  )
}

proof fn divides_bounds(low: Int, high: Int, count: Int, step: Int) {
  require step > 0
  claim (low <= count * step) == (low.ceil_div(step) <= count)
  claim (count * step <= high) == (count <= high.floor_div(step))
}

proof fn reaches_by_position(link: Link, frame: Frame, first: Frame, last: Frame) {
  require link.is_read_by(frame, frame)

  spec retime = link.timing()
  spec per = retime.speed.per
  spec moved = retime.moved(frame)
  claim (link.window(frame).first <= last)
    == (moved < (last + link.before + 1 - retime.shows) * per)
  claim (first <= link.window(frame).last)
    == ((first - link.after - retime.shows) * per - (if retime.blend { per - 1 } else { 0 })
      <= moved)
}

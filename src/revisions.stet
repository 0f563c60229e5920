// Finds the frames that a revision changes. It compares what each frame reads, and not how that's
// written, so splitting an input or respelling its speed changes nothing.
import ./elements { Element }
import ./flow
import ./frames { Frames, Span, covers }
import ./links { During, Link, Retime }
import ./names { Name }
import ./spoiling { ByElement }

// The quota on a revision's work. A comparison is of an input that's only on one side of the
// revision, with one on the other that has the same `Look` and some of the same frames.
pub const max_comparisons = 2_000_000

// With no retime, the position is the frame's own number, unblended.
spec fn timing_of(link: Link) -> Retime { link.retime else Retime { at: 0, shows: 0 } }

// The exact position at `frame`, multiplied by the speed's `per`.
spec fn scaled_position(retime: Retime, frame: Int) -> Int {
  retime.shows * retime.speed.per + (frame - retime.at) * retime.speed.frames
}

spec fn are_at_one_position(one: Retime, other: Retime, frame: Int) -> Bool {
  scaled_position(one, frame) * other.speed.per == scaled_position(other, frame) * one.speed.per
}

// Whether this frame reads both links, and they're the same input for it.
spec fn are_same_at(one: Link, other: Link, frame: Int) -> Bool {
  one.is_read_by(frame, frame)
    and other.is_read_by(frame, frame)
    and one.from == other.from
    and one.before == other.before
    and one.after == other.after
    and timing_of(one).blend == timing_of(other).blend
    and are_at_one_position(timing_of(one), timing_of(other), frame)
}

// Whether this frame reads the link, and none of the `others` is the same input for it.
spec fn is_unmatched(link: Link, others: [Link], frame: Int) -> Bool {
  frames.is_frame(frame)
    and link.is_read_by(frame, frame)
    and not any other in others { are_same_at(link, other, frame) }
}

spec fn has_unmatched(links: [Link], others: [Link], frame: Int) -> Bool {
  any link in links { is_unmatched(link, others, frame) }
}

spec fn kind_and_start(element: Element) -> (Int, Int) {
  match element {
    :plate(_) => (0, 0)
    :render(_) => (1, 0)
    :simulation(simulation) => (2, simulation.start)
  }
}

// Whether revising the element from `before` to `after` changes this frame.
pub spec fn is_changed(before: Element, after: Element, frame: Int) -> Bool {
  if kind_and_start(before) != kind_and_start(after) { return frames.is_frame(frame) }
  after.reads_inputs_at(frame)
    and (has_unmatched(before.inputs(), after.inputs(), frame)
      or has_unmatched(after.inputs(), before.inputs(), frame))
}

// Whether `changed` has exactly the frames that the revision changes. A new element has none, since
// it has no work, and any frame that reads it has a new input.
pub spec fn is_exact(before: [Element], after: [Element], changed: ByElement) -> Bool {
  every element in after {
    every frame: Int {
      spoiling.lists(changed, element.name(), frame) == any earlier in before {
        earlier.name() == element.name() and is_changed(earlier, element, frame)
      }
    }
  }
}

// The frames that the revision changes, or none if finding them would be over the quota.
pub fn changed_frames(before: [Element], after: [Element]) -> ByElement? {
  claim if result is some(changed)
      and flow.are_named_apart(before)
      and flow.are_named_apart(after) {
    is_exact(before, after, changed)
  }

  var changed = Map<Name, Frames>(), comparisons = 0
  for at, element in after {
    invariant every name, _ in changed { flow.is_named(after[..at], name) }
    invariant if flow.are_named_apart(before) and flow.are_named_apart(after) {
      is_exact(before, after[..at], changed)
    }

    earlier = before.first_where(other => other.name() == element.name()) else continue
    own = try differences(earlier, element, edit comparisons)
    if not own.is_empty() { changed[element.name()] = own }
  }

  changed
}

table have_same_kind_and_start(before: Element, after: Element) -> Bool {
  :plate(_)            | :plate(_)          => true
  :render(_)           | :render(_)         => true
  :simulation(earlier) | :simulation(later) => earlier.start == later.start
  _                    | _                  => false
}

fn differences(before: Element, after: Element, edit comparisons: Int) -> Frames? {
  claim if result is some(changed) {
    every frame: Int { changed.holds(frame) == is_changed(before, after, frame) }
  }

  if not have_same_kind_and_start(before, after) {
    return Frames.between(-frames.max_frame, frames.max_frame)
  }

  lost = try unmatched(before.inputs(), after.inputs(), edit comparisons)
  gained = try unmatched(after.inputs(), before.inputs(), edit comparisons)
  after.reading_inputs(lost.union(gained))
}

// All that makes two inputs the same for a frame, except their positions.
data Look { from: Name, blend: Bool, before: Int, after: Int }

fn look_of(link: Link) -> Look {
  Look { from: link.from, blend: link.timing().blend, before: link.before, after: link.after }
}

// The frames that read one of the `links`, and not the same input through any of the `others`. It
// adds its work to `comparisons`, and stops with none once that's over the quota.
fn unmatched(links: [Link], others: [Link], edit comparisons: Int) -> Frames? {
  claim if result is some(found) {
    every frame: Int { found.holds(frame) == has_unmatched(links, others, frame) }
  }

  kept = Set.of(others)
  rivals = kept.keys().group_by(link => look_of(link))
  moved = Set.of(links).difference(kept).keys()
  groups = moved.group_by(link => look_of(link))
  prove every link in links { moved.has(link) or others.has(link) }
  prove every link in moved {
    links.has(link) and groups.get(look_of(link)) is some(alike) and alike.has(link)
  }

  prove every look, alike in groups {
    every link in alike { moved.has(link) and look_of(link) == look }
  }

  prove every link in others { rivals.get(look_of(link)) is some(alike) and alike.has(link) }
  prove every look, alike in rivals {
    every link in alike { others.has(link) and look_of(link) == look }
  }

  var found = List<Span>()
  for look, alike in groups {
    invariant every frame: Int {
      covers(found, frame) == any link in moved {
        not _rest.has(look_of(link)) and is_unmatched(link, others, frame)
      }
    }

    theirs = rivals.get(look) else []
    own = try unmatched_among(alike, theirs, edit comparisons)
    proof only_alike_matter(alike, others, theirs, look)
    found.extend(own.spans)
  }

  Frames.of(found)
}

proof fn only_alike_matter(links: [Link], others: [Link], alike: [Link], look: Look) {
  require every link in links { look_of(link) == look }
  require every link in alike { others.has(link) and look_of(link) == look }
  require every link in others { look_of(link) != look or alike.has(link) }
  claim have_one_look(links, alike)
  claim every frame: Int {
    has_unmatched(links, alike, frame) == has_unmatched(links, others, frame)
  }
}

spec fn have_one_look(links: [Link], others: [Link]) -> Bool {
  every link in links {
    every other in others { look_of(link) == look_of(other) }
  }
}

// The same, for links that all have one look. It goes through them in order of their first frames,
// so that each piece of a long speed ramp only meets the few that it overlaps.
fn unmatched_among(links: [Link], others: [Link], edit comparisons: Int) -> Frames? {
  claim if result is some(found) and have_one_look(links, others) {
    every frame: Int { found.holds(frame) == has_unmatched(links, others, frame) }
  }

  ordered = links.sorted_by(link => link.active().first)
  rivals = others.sorted_by(link => link.active().first)
  var found = List<Span>(), begun = 0, running = List<Link>()
  for at, link in ordered {
    invariant begun <= rivals.size
    invariant every later in ordered[at..] {
      every rival in rivals[..begun] {
        rival.active().first < later.active().first
          and (running.has(rival) or rival.active().last < later.active().first)
      }
    }

    invariant every rival in running { rivals.has(rival) }
    invariant if have_one_look(links, others) {
      every frame: Int {
        covers(found, frame) == has_unmatched(ordered[..at], others, frame)
      }
    }

    During { first, last } = link.active()
    earlier = rivals.partition_point(rival => rival.active().first < first)
    running.extend(rivals[begun..earlier])
    running.retain(rival => rival.active().last >= first)
    begun = earlier

    starting = rivals[begun..rivals.partition_point(rival => rival.active().first <= last)]
    comparisons += running.size + starting.size
    if comparisons > max_comparisons { return none }

    matched = in_step(link.timing(), running).union(in_step(link.timing(), starting))
    found.extend(Frames.between(first, last).minus(matched).spans)
  }

  Frames.of(found)
}

// The frames at which one of the `rivals` is read, and has the retime's position.
fn in_step(retime: Retime, rivals: [Link]) -> Frames {
  claim every frame: Int {
    result.holds(frame)
      == (frames.is_frame(frame) and any rival in rivals {
        rival.is_read_by(frame, frame) and are_at_one_position(retime, timing_of(rival), frame)
      })
  }

  Frames.of(rivals.filter_map(rival => meeting(retime, rival.timing(), rival.active())))
}

// The frames `within` a range at which two retimes have the same position. Positions lie on
// straight lines, so that's all of them, none, or the one where the lines cross.
fn meeting(one: Retime, other: Retime, within: During) -> Span? {
  claim every frame: Int {
    (result is some(span) and span.has(frame))
      == (within.first <= frame <= within.last and are_at_one_position(one, other, frame))
  }

  // Over a common denominator, `one` is ahead by `lead + gain * frame`.
  lead = i128(at_zero(one)) * other.speed.per - i128(at_zero(other)) * one.speed.per
  gain = i128(one.speed.frames) * other.speed.per - i128(other.speed.frames) * one.speed.per
  if gain == 0 {
    return if lead == 0 { Span { first: within.first, last: within.last } } else { none }
  }

  crossing = -lead / gain
  if lead + gain * crossing != 0 or not within.first <= crossing <= within.last { return none }
  Span { first: Int(crossing), last: Int(crossing) }
}

fn at_zero(retime: Retime) -> Int {
  retime.shows * retime.speed.per - retime.at * retime.speed.frames
}

// ## The harm that mustn't happen

spec fn reads(element: Element, frame: Int, from: Name, source: Int) -> Bool {
  element.reads_inputs_at(frame)
    and any link in element.inputs() { link.from == from and link.reads(frame, source) }
}

// No work stands on other source frames than those that it was made from.
pub proof fn unchanged_reads_the_same(before: Element, after: Element, frame: frames.Frame) {
  require not is_changed(before, after, frame)
  claim every from: Name {
    every source: Int {
      reads(before, frame, from, source) == reads(after, frame, from, source)
    }
  }

  prove every one: Link {
    every other: Link {
      if are_same_at(one, other, frame) {
        every source: Int { one.reads(frame, source) == other.reads(frame, source) }
      }
    }
  } by {
    same_reads(one, other, frame)
  }
}

proof fn same_reads(one: Link, other: Link, frame: frames.Frame) {
  require are_same_at(one, other, frame)
  claim every source: Int { one.reads(frame, source) == other.reads(frame, source) }

  prove every source: Int { one.reads(frame, source) == other.reads(frame, source) } by {
    same_side(timing_of(one), timing_of(other), frame, source + one.before + 1)
    same_side(timing_of(one), timing_of(other), frame, source - one.after - 1)
    same_side(timing_of(one), timing_of(other), frame, source - one.after)
  }
}

// Equal positions are on the same side of any whole frame.
proof fn same_side(one: Retime, other: Retime, frame: Int, whole: Int) {
  require are_at_one_position(one, other, frame)

  spec mine = scaled_position(one, frame) - whole * one.speed.per
  spec theirs = scaled_position(other, frame) - whole * other.speed.per
  claim (mine < 0) == (theirs < 0) and (mine > 0) == (theirs > 0)

  prove mine * other.speed.per == theirs * one.speed.per
}

// Nobody redoes a frame because inputs were reordered or repeated, or moved to another department.
pub proof fn same_inputs_change_nothing(before: Element, after: Element) {
  require kind_and_start(before) == kind_and_start(after)
  require every link: Link { before.inputs().has(link) == after.inputs().has(link) }
  claim every frame: Int { not is_changed(before, after, frame) }
}

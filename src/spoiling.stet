// Carries a change forward through a shot, to find the frames that it spoils.
import ./elements { Element }
import ./flow { Flow }
import ./frames { Frames, Span, covers }
import ./links { Link }
import ./names { Name }

// The quota on spoiling's work. A read is a run of frames that's followed through one input.
pub const max_reads = 2_000_000

// Some frames of each element. One that has none may be left out.
pub type ByElement = Map<Name, Frames>

// What a request does to the pictures. A `changed` frame is spoiled. A `renewed` one was stale and
// has been delivered plainly, so it only spoils the frames of other elements that read it.
pub data Cause { changed: ByElement = Map(), renewed: ByElement = Map() }

pub spec fn lists(sets: ByElement, name: Name, frame: Int) -> Bool {
  sets.get(name) is some(set) and set.holds(frame)
}

// Whether the element's frame is changed, or reads one that's spoiled or renewed.
pub spec fn is_touched(element: Element, cause: Cause, spoiled: ByElement, frame: Int) -> Bool {
  lists(cause.changed, element.name(), frame)
    or (element.reads_inputs_at(frame) and any link in element.inputs() {
      reads_listed(link, frame, spoiled) or reads_listed(link, frame, cause.renewed)
    })
}

pub spec fn reads_listed(link: Link, frame: Int, sets: ByElement) -> Bool {
  sets.get(link.from) is some(sources) and link.reads_any(frame, sources)
}

// A simulation is also spoiled from a touched frame on, whatever states it has saved.
pub spec fn is_spoiled(element: Element, cause: Cause, spoiled: ByElement, frame: Int) -> Bool {
  if element is not :simulation(_) { return is_touched(element, cause, spoiled, frame) }
  frame <= frames.max_frame and any earlier: Int {
    earlier <= frame and is_touched(element, cause, spoiled, earlier)
  }
}

pub spec fn is_exact_for(element: Element, cause: Cause, spoiled: ByElement) -> Bool {
  every frame: Int {
    lists(spoiled, element.name(), frame) == is_spoiled(element, cause, spoiled, frame)
  }
}

// Whether `spoiled` has exactly the frames of each element that the cause spoils. No element feeds
// itself, so only one answer does.
pub spec fn is_exact(all: [Element], cause: Cause, spoiled: ByElement) -> Bool {
  every element in all { is_exact_for(element, cause, spoiled) }
}

// The frames that the cause spoils, or none if finding them would be over the quota.
pub fn spread(linked: Flow, cause: Cause) -> ByElement? {
  proved require linked.has_every_link()
  claim if result is some(spoiled) {
    every node in linked.nodes { is_exact_for(node.element, cause, spoiled) }
  }

  var spoiled = Map<Name, Frames>(), reads = 0
  for at, node in reverse linked.nodes {
    // An element's inputs all come after it, so its set is final once it's found.
    invariant every done in linked.nodes[at..] { is_exact_for(done.element, cause, spoiled) }

    touched = try touched_frames(node.element, cause, spoiled, edit reads)
    spec earlier = spoiled
    spoiled[node.element.name()] = with_later_frames(node.element, touched)

    proof inputs_come_later(linked, at)
    prove every done in linked.nodes[at..] { is_exact_for(done.element, cause, spoiled) } by {
      only_inputs_matter(done.element, cause, earlier, spoiled)
    }
  }

  spoiled
}

proof fn inputs_come_later(linked: Flow, at: Size) {
  require linked.has_every_link() and at < linked.nodes.size
  claim every later in linked.nodes[at..] {
    every link in later.element.inputs() { link.from != linked.nodes[at].element.name() }
  }

  claim every later in linked.nodes[at + 1..] {
    later.element.name() != linked.nodes[at].element.name()
  }
}

proof fn only_inputs_matter(element: Element, cause: Cause, one: ByElement, other: ByElement) {
  require every link in element.inputs() { one.get(link.from) == other.get(link.from) }
  claim every frame: Int {
    is_spoiled(element, cause, one, frame) == is_spoiled(element, cause, other, frame)
  }
}

// Adds its work to `reads`, and stops with none once that's over the quota.
fn touched_frames(element: Element, cause: Cause, spoiled: ByElement, edit reads: Int) -> Frames? {
  claim if result is some(touched) {
    every frame: Int {
      touched.holds(frame) == is_touched(element, cause, spoiled, frame)
    }
  }

  var readers = List<Span>()
  for at, link in element.inputs() {
    invariant every frame: Int {
      covers(readers, frame)
        == (frames.is_frame(frame) and any done in element.inputs()[..at] {
          reads_listed(done, frame, spoiled) or reads_listed(done, frame, cause.renewed)
        })
    }

    if spoiled.get(link.from) is some(sources) { reads += link.add_readers(sources, edit readers) }
    if cause.renewed.get(link.from) is some(sources) {
      reads += link.add_readers(sources, edit readers)
    }

    if reads > max_reads { return none }
  }

  reading = element.reading_inputs(Frames.of(readers))
  if cause.changed.get(element.name()) is some(changed) { reading.union(changed) } else { reading }
}

fn with_later_frames(element: Element, take touched: Frames) -> Frames {
  claim every frame: Int {
    result.holds(frame)
      == if element is :simulation(_) {
        frame <= frames.max_frame
          and any earlier: Int { earlier <= frame and (old touched).holds(earlier) }
      } else {
        (old touched).holds(frame)
      }
  }

  if element is not :simulation(_) or touched.is_empty() { return touched }
  Frames.between(touched.spans[0].first, frames.max_frame)
}

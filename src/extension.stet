// Finds how far a cut can be lengthened before anyone has new work to do.
import ./flow { Flow }
import ./frames { Frames }
import ./tracing { Cut }

// Whether every frame that `after` requires is on hand, delivered, or was required `before`.
pub spec fn adds_no_work(linked: Flow, before: [Frames], after: [Frames]) -> Bool {
  before.size == linked.nodes.size
    and after.size == linked.nodes.size
    and every at, node in linked.nodes {
      every frame: Int {
        if after[at].holds(frame) and node.is_undone(frame) { before[at].holds(frame) }
      }
    }
}

pub spec fn is_free(linked: Flow, before: [Frames], cut: Cut) -> Bool {
  any after: List<Frames> {
    tracing.is_solution(linked, cut, after) and adds_no_work(linked, before, after)
  }
}

// Whether no cut that includes this one is free.
pub spec fn is_too_long(linked: Flow, before: [Frames], cut: Cut) -> Bool {
  every longer: Cut {
    if longer.includes(cut) { not is_free(linked, before, longer) }
  }
}

// Whether `found` is a free extension of `cut`, and nothing longer is free, unless one more frame
// would have been over the quota.
pub spec fn is_longest_free(linked: Flow, cut: Cut, before: [Frames], found: Cut) -> Bool {
  found.includes(cut) and is_free(linked, before, found) and every longer: Cut {
    if longer.includes(found) and is_free(linked, before, longer) {
      (longer.last == found.last
          or tracing.is_over_quota(linked, Cut { first: found.first, last: found.last + 1 }))
        and (longer.first == found.first
          or tracing.is_over_quota(linked, Cut { first: found.first - 1, last: found.last }))
    }
  }
}

pub type End = head | tail

fn End.other(self) -> End {
  if self is :head { :tail } else { :head }
}

// How many frames can be added at this end before frame numbers run out.
fn room(cut: Cut, end: End) -> Int {
  match end {
    :head => cut.first + frames.max_frame
    :tail => frames.max_frame - cut.last
  }
}

fn extended(cut: Cut, end: End, count: Int) -> Cut {
  require 0 <= count <= room(cut, end)

  match end {
    :head => Cut { first: cut.first - count, last: cut.last }
    :tail => Cut { first: cut.first, last: cut.last + count }
  }
}

// The longest cut that includes `cut` and adds nothing to the frames that it has `required`.
pub fn longest_free(linked: Flow, cut: Cut, required: [Frames]) -> Cut {
  proved require tracing.is_solution(linked, cut, required)
  claim is_longest_free(linked, cut, required, result)

  // The ends only affect each other through the quota. Frames at one end can join up runs, and so
  // make room for more at the other, which is why they take turns until neither moves.
  var found = stretch(linked, required, cut, :tail), end = End.head
  loop {
    invariant found.includes(cut) and is_free(linked, required, found)
    invariant is_stuck(linked, required, found, end.other())
    decreases room(found, :head) + room(found, :tail)

    longer = stretch(linked, required, found, end)
    if longer == found { return found }
    found = longer
    end = end.other()
  }
}

spec fn is_ruled_out(linked: Flow, before: [Frames], cut: Cut) -> Bool {
  is_too_long(linked, before, cut) or tracing.is_over_quota(linked, cut)
}

// Whether this end can't have one more frame.
spec fn is_stuck(linked: Flow, before: [Frames], cut: Cut, end: End) -> Bool {
  room(cut, end) == 0 or is_ruled_out(linked, before, extended(cut, end, 1))
}

// A longer cut never requires less, so this grows the extension until it costs, and then bisects.
// Each try is a whole trace, and growing eightfold keeps an end to about 32 of them.
fn stretch(linked: Flow, before: [Frames], cut: Cut, end: End) -> Cut {
  proved require is_free(linked, before, cut)
  claim is_free(linked, before, result) and result.includes(cut)
  claim if end is :head { result.last == cut.last } else { result.first == cut.first }
  claim is_stuck(linked, before, result, end)

  var free = 0, costly = room(cut, end) + 1
  while costly - free > 1 {
    // The answer is at least `free`.
    invariant is_free(linked, before, extended(cut, end, free))

    // Adding `costly` frames is ruled out.
    invariant costly > room(cut, end) or is_ruled_out(linked, before, extended(cut, end, costly))

    tried = min(8 * free + 1, (free + costly) / 2)
    if fits(linked, before, extended(cut, end, tried)) { free = tried } else { costly = tried }
  }

  extended(cut, end, free)
}

// Whether the cut would be accepted, and is free.
fn fits(linked: Flow, before: [Frames], cut: Cut) -> Bool {
  require before.size == linked.nodes.size
  claim if result { is_free(linked, before, cut) }
  claim result or is_ruled_out(linked, before, cut)

  traced = tracing.follow(linked, cut)
  match traced.outcome {
    :complete => {}
    :too_large => return false
    :lacking(lacked) => {
      proof tracing.still_lacking(linked, cut, traced.required, lacked.spans[0].first)
      return false
    }
  }

  for at, node in linked.nodes {
    new_work = node.missing(traced.required[at]).minus(before[at])
    if not new_work.is_empty() {
      proof still_new_work(linked, before, cut, traced.required, at, new_work.spans[0].first)
      return false
    }
  }

  true
}

// A frame that's new work for a cut is new work for every longer one.
proof fn still_new_work(
  linked: Flow,
  before: [Frames],
  cut: Cut,
  required: [Frames],
  at: Size,
  frame: Int,
) {
  require tracing.is_solution(linked, cut, required) and at < required.size == before.size
  require required[at].holds(frame)
    and linked.nodes[at].is_undone(frame)
    and not before[at].holds(frame)
  claim is_too_long(linked, before, cut)

  prove every longer: Cut {
    every after: List<Frames> {
      if longer.includes(cut) and tracing.is_solution(linked, longer, after) {
        not adds_no_work(linked, before, after)
      }
    }
  } by {
    tracing.longer_never_needs_less(linked, cut, required, longer, after)
  }
}

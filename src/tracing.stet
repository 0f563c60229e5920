// Carries a cut back through a shot, to find the frames that each element requires.
import json { Json }
import ./flow { Flow, Node }
import ./frames { Frame, Frames, Span, covers }
import ./links { Link }
import ./run_up

// The output's frames that the edit uses. Both ends are included.
pub data Cut is Json { first: Frame, last: Frame } where first <= last, "can't end before it begins"

pub spec fn Cut.includes(self, other: Cut) -> Bool { @first <= other.first and other.last <= @last }

// The quota on a trace's work. `Link.read_count` says what counts as a read.
pub const max_reads = 500_000

pub type Outcome =
  | complete
  | lacking(Frames)  // The next node is asked for these frames, and can never have them.
  | too_large

// `required` has a set for each node, or for those before the one at which the trace stopped.
pub data Trace { required: List<Frames>, outcome: Outcome }

// Whether the cut, or a required frame of one of the node's users, needs this frame of the node.
pub spec fn is_asked(node: Node, cut: Cut, required: [Frames], frame: Int) -> Bool {
  (node.is_output and cut.first <= frame <= cut.last) or any use in node.used_by {
    use.user < required.size and use.link.needs(required[use.user], frame)
  }
}

// A simulation also requires the frames that lead up to those that are asked of it.
pub spec fn is_required(node: Node, cut: Cut, required: [Frames], frame: Int) -> Bool {
  :simulation(simulation) = node.element else return is_asked(node, cut, required, frame)
  any goal: Int {
    is_asked(node, cut, required, goal)
      and run_up.passes(simulation.start, node.progress.good.saved_states, goal, frame)
  }
}

// Whether `own` is exactly what's required of the node, and the node can have all that it's asked
// for.
pub spec fn is_exact(node: Node, cut: Cut, users: [Frames], own: Frames) -> Bool {
  every frame: Int {
    own.holds(frame) == is_required(node, cut, users, frame)
      and (node.element.can_supply(frame) or not is_asked(node, cut, users, frame))
  }
}

// Whether `required` has exactly the required frames of the first few nodes.
pub spec fn is_exact_so_far(linked: Flow, cut: Cut, required: [Frames]) -> Bool {
  required.size <= linked.nodes.size
    and every at, own in required { is_exact(linked.nodes[at], cut, required[..at], own) }
}

// Whether `required` has exactly the required frames of every node, and the cut can be made.
pub spec fn is_solution(linked: Flow, cut: Cut, required: [Frames]) -> Bool {
  required.size == linked.nodes.size and is_exact_so_far(linked, cut, required)
}

pub spec fn can_be_made(linked: Flow, cut: Cut) -> Bool {
  any required: List<Frames> { is_solution(linked, cut, required) }
}

// Whether the node is read through a fast link, however indirectly. The quota counts its frames and
// not its runs, since skipped frames can be filled in from the cut's other end. If that made room,
// the free extension would creep outward an end at a time, for thousands of traces.
pub spec fn is_behind_fast(nodes: [Node], at: Size) -> Bool {
  decreases at

  node = nodes.get(at) else return false
  any use in node.used_by {
    use.link.is_fast() or (use.user < at and is_behind_fast(nodes, use.user))
  }
}

pub spec fn reads_of(nodes: [Node], required: [Frames]) -> Int {
  last = required.last() else return 0
  node = nodes.get(required.size - 1) else return 0
  reads_of(nodes, required[..required.size - 1]) + node.element.inputs()
    .sum(link => link.read_count(last, is_behind_fast(nodes, required.size - 1)))
}

// Whether the cut's exact frames, for some or all of the nodes, come to more than the quota.
pub spec fn is_over_quota(linked: Flow, cut: Cut) -> Bool {
  any required: List<Frames> {
    is_exact_so_far(linked, cut, required) and reads_of(linked.nodes, required) > max_reads
  }
}

// Whether `lacked` is exactly what the next node is asked for and can never have, and isn't empty.
pub spec fn is_lacked(linked: Flow, cut: Cut, required: [Frames], lacked: Frames) -> Bool {
  node = linked.nodes.get(required.size) else return false
  lacked.spans.size > 0 and every frame: Int {
    lacked.holds(frame)
      == (is_asked(node, cut, required, frame) and not node.element.can_supply(frame))
  }
}

pub fn follow(linked: Flow, cut: Cut) -> Trace {
  claim is_exact_so_far(linked, cut, result.required)

  // It only stops early for a reason that's true.
  claim if result.outcome is :complete { result.required.size == linked.nodes.size }
  claim (result.outcome is :too_large) == (reads_of(linked.nodes, result.required) > max_reads)
  claim if result.outcome is :too_large { is_over_quota(linked, cut) }
  claim if result.outcome is :lacking(lacked) { is_lacked(linked, cut, result.required, lacked) }

  var required = List<Frames>(), behind_fast = List<Bool>(), reads = 0
  for at, node in linked.nodes {
    invariant every done, is_behind in behind_fast {
      is_behind == is_behind_fast(linked.nodes, done)
    }

    invariant reads == reads_of(linked.nodes, required) and reads <= max_reads

    // A node's users all come before it, so its set is final once it's pushed.
    invariant every done, own in required {
      is_exact(linked.nodes[done], cut, required[..done], own)
    }

    proof users_are_in_range(linked, cut, required, at)
    asked = asked_of(node, cut, required)
    lacked = node.element.lacks(asked)
    if not lacked.is_empty() { return Trace { required, outcome: :lacking(lacked) } }

    own = with_run_up(node, asked)
    prove is_exact(node, cut, required, own)
    behind_fast.push(node.used_by.any(use => use.link.is_fast() or behind_fast[use.user]))
    counted = count_reads(node.element.inputs(), own, behind_fast[at], max_reads - reads)
    required.push(own)
    reads += counted else return Trace { required, outcome: :too_large }
  }

  Trace { required, outcome: :complete }
}

// How many reads the `own` frames make, or none if that's over `limit`. It stops at the limit,
// since counting is work too.
fn count_reads(inputs: [Link], own: Frames, is_behind: Bool, limit: Size) -> Int? {
  claim if result is some(count) { count == inputs.sum(link => link.read_count(own, is_behind)) }
  claim (result is none) == (inputs.sum(link => link.read_count(own, is_behind)) > limit)

  var count = 0
  for link in inputs {
    count += link.count_reads(own, is_behind)
    if count > limit { return none }
  }

  count
}

// Lengthening a cut never lets anyone off a frame. `required` may be from a trace that stopped
// early.
pub proof fn longer_never_needs_less(
  linked: Flow,
  cut: Cut,
  required: [Frames],
  longer: Cut,
  after: [Frames],
) {
  require longer.includes(cut) and is_solution(linked, longer, after)
  require is_exact_so_far(linked, cut, required)
  claim every at, own in required {
    every frame: Int {
      if own.holds(frame) { after[at].holds(frame) }
    }
  }

  decreases required.size

  if required.size > 0 {
    last = required.size - 1
    longer_never_needs_less(linked, cut, required[..last], longer, after)
    asks_no_less(linked.nodes[last], cut, required[..last], longer, after[..last])
  }
}

// A frame that a cut lacks is lacked by every longer one, so none of them can be made.
pub proof fn still_lacking(linked: Flow, cut: Cut, required: [Frames], frame: Int) {
  require is_exact_so_far(linked, cut, required) and required.size < linked.nodes.size
  require is_asked(linked.nodes[required.size], cut, required, frame)
  require not linked.nodes[required.size].element.can_supply(frame)
  claim every longer: Cut {
    if longer.includes(cut) { not can_be_made(linked, longer) }
  }

  prove every longer: Cut {
    every after: List<Frames> {
      if longer.includes(cut) and is_solution(linked, longer, after) {
        is_asked(linked.nodes[required.size], longer, after[..required.size], frame)
      }
    }
  } by {
    longer_never_needs_less(linked, cut, required, longer, after)

    // The longer cut asks for the frame too, so it has no solution.
    asks_no_less(linked.nodes[required.size], cut, required, longer, after[..required.size])
  }
}

proof fn asks_no_less(node: Node, cut: Cut, users: [Frames], longer: Cut, after: [Frames]) {
  require longer.includes(cut) and users.size == after.size
  require every at, own in users {
    every frame: Int {
      if own.holds(frame) { after[at].holds(frame) }
    }
  }

  claim every frame: Int {
    if is_asked(node, cut, users, frame) { is_asked(node, longer, after, frame) }
  }
}

// Whether each of the node's users has been traced, and only requires frames that a link accepts.
pub spec fn can_ask(node: Node, required: [Frames]) -> Bool {
  every use in node.used_by {
    use.user < required.size and required[use.user].is_in_range()
  }
}

pub proof fn users_are_in_range(linked: Flow, cut: Cut, required: [Frames], at: Size) {
  require is_exact_so_far(linked, cut, required) and at <= required.size and at < linked.nodes.size
  claim can_ask(linked.nodes[at], required)
}

pub fn asked_of(node: Node, cut: Cut, required: [Frames]) -> Frames {
  proved require can_ask(node, required)
  claim every frame: Int { result.holds(frame) == is_asked(node, cut, required, frame) }
  claim never panics

  var needs = List<Span>()
  if node.is_output {
    frames.add_span(edit needs, Span { first: cut.first, last: cut.last })
  }

  for at, use in node.used_by {
    invariant every frame: Int {
      covers(needs, frame)
        == ((node.is_output and cut.first <= frame <= cut.last) or any done in node.used_by[..at] {
          done.user < required.size and done.link.needs(required[done.user], frame)
        })
    }

    use.link.add_needs(required[use.user], edit needs)
  }

  Frames.of(needs)
}

fn with_run_up(node: Node, take asked: Frames) -> Frames {
  :simulation(simulation) = node.element else return asked
  run_up.frames_to_run(simulation.start, node.progress.good.saved_states, asked)
}

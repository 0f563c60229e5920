// Carries a cut back through a shot, to find the frames that each element requires.
import json { Json }
import ./flow { Flow, Node }
import ./frames { Frame, Frames, Span, covers }
import ./run_up

// The output's frames that the edit uses. Both ends are included.
pub data Cut is Json { first: Frame, last: Frame } where first <= last, "can't end before it begins"

pub spec fn Cut.includes(self, other: Cut) -> Bool { @first <= other.first and other.last <= @last }

// The quota on a trace's work. A required frame counts once for each input of its element.
pub const max_reads = 500_000

pub type Outcome =
  | complete
  | lacking(Frames)  // The next node is asked for these frames, and can never have them.
  | too_large

// `required` has a set for each node, or for those before the one at which the trace stopped.
pub data Trace { required: List<Frames>, outcome: Outcome }

// Whether the cut, or a required frame of one of the node's users, needs this frame of the node.
pub spec fn is_asked(node: Node, cut: Cut, required: [Frames], frame: Int) -> Bool {
  (node.is_output and cut.first <= frame <= cut.last) or any use in node.used_by {
    use.user < required.size and use.link.needs(required[use.user], frame)
  }
}

// A simulation also requires the frames that lead up to those that are asked of it.
pub spec fn is_required(node: Node, cut: Cut, required: [Frames], frame: Int) -> Bool {
  :simulation(simulation) = node.element else return is_asked(node, cut, required, frame)
  any goal: Int {
    is_asked(node, cut, required, goal)
      and run_up.passes(simulation.start, node.progress.saved_states, goal, frame)
  }
}

// Whether `own` is exactly what's required of the node, and the node can have all that it's asked
// for.
pub spec fn is_exact(node: Node, cut: Cut, users: [Frames], own: Frames) -> Bool {
  every frame: Int {
    own.holds(frame) == is_required(node, cut, users, frame)
      and (node.element.can_supply(frame) or not is_asked(node, cut, users, frame))
  }
}

// Whether `required` has exactly the required frames of every node, and the cut can be made.
pub spec fn is_solution(shot: Flow, cut: Cut, required: [Frames]) -> Bool {
  required.size == shot.nodes.size
    and every at, own in required { is_exact(shot.nodes[at], cut, required[..at], own) }
}

pub spec fn reads_of(nodes: [Node], required: [Frames]) -> Int {
  last = required.last() else return 0
  node = nodes.get(required.size - 1) else return 0
  reads_of(nodes, required[..required.size - 1]) + last.frame_count() * node.element.inputs().size
}

// Whether the cut's exact frames, for some or all of the nodes, come to more than the quota.
pub spec fn is_over_quota(shot: Flow, cut: Cut) -> Bool {
  any required: List<Frames> {
    required.size <= shot.nodes.size
      and reads_of(shot.nodes, required) > max_reads
      and every at, own in required { is_exact(shot.nodes[at], cut, required[..at], own) }
  }
}

pub fn follow(shot: Flow, cut: Cut) -> Trace {
  claim result.required.size <= shot.nodes.size
  claim every at, own in result.required {
    is_exact(shot.nodes[at], cut, result.required[..at], own)
  }

  // It only stops early for a reason that's true.
  claim if result.outcome is :complete { result.required.size == shot.nodes.size }
  claim (result.outcome is :too_large) == (reads_of(shot.nodes, result.required) > max_reads)
  claim if result.outcome is :too_large { is_over_quota(shot, cut) }
  claim if result.outcome is :lacking(lacked) {
    result.required.size < shot.nodes.size and lacked.spans.size > 0 and every frame: Int {
      lacked.holds(frame)
        == (is_asked(shot.nodes[result.required.size], cut, result.required, frame)
          and not shot.nodes[result.required.size].element.can_supply(frame))
    }
  }

  var required = List<Frames>(), reads = 0
  for at, node in shot.nodes {
    invariant required.size == at
    invariant reads == reads_of(shot.nodes, required) and reads <= max_reads

    // A node's users all come before it, so its set is final once it's pushed.
    invariant every done, own in required { is_exact(shot.nodes[done], cut, required[..done], own) }

    asked = asked_of(node, cut, required)
    lacked = node.element.lacks(asked)
    if not lacked.is_empty() { return Trace { required, outcome: :lacking(lacked) } }

    own = with_run_up(node, asked)
    prove is_exact(node, cut, required, own)
    reads += own.count() * node.element.inputs().size
    required.push(own)
    if reads > max_reads { return Trace { required, outcome: :too_large } }
  }

  Trace { required, outcome: :complete }
}

// Lengthening a cut never lets anyone off a frame. `required` may be from a trace that stopped
// early.
pub proof fn longer_never_needs_less(
  shot: Flow,
  cut: Cut,
  required: [Frames],
  longer: Cut,
  after: [Frames],
) {
  require longer.includes(cut) and is_solution(shot, longer, after)
  require required.size <= shot.nodes.size
  require every at, own in required { is_exact(shot.nodes[at], cut, required[..at], own) }
  claim every at, own in required {
    every frame: Int {
      if own.holds(frame) { after[at].holds(frame) }
    }
  }

  decreases required.size

  if required.size > 0 {
    last = required.size - 1
    longer_never_needs_less(shot, cut, required[..last], longer, after)
    asks_no_less(shot.nodes[last], cut, required[..last], longer, after[..last])
  }
}

pub proof fn asks_no_less(node: Node, cut: Cut, users: [Frames], longer: Cut, after: [Frames]) {
  require longer.includes(cut) and users.size == after.size
  require every at, own in users {
    every frame: Int {
      if own.holds(frame) { after[at].holds(frame) }
    }
  }

  claim every frame: Int {
    if is_asked(node, cut, users, frame) { is_asked(node, longer, after, frame) }
  }
}

pub fn asked_of(node: Node, cut: Cut, required: [Frames]) -> Frames {
  claim every frame: Int { result.holds(frame) == is_asked(node, cut, required, frame) }

  var needs = List<Span>()
  if node.is_output {
    frames.add_span(edit needs, Span { first: cut.first, last: cut.last })
  }

  for at, use in node.used_by {
    invariant every frame: Int {
      covers(needs, frame)
        == ((node.is_output and cut.first <= frame <= cut.last) or any done in node.used_by[..at] {
          done.user < required.size and done.link.needs(required[done.user], frame)
        })
    }

    use.link.add_needs(required[use.user], edit needs)
  }

  Frames.of(needs)
}

fn with_run_up(node: Node, take asked: Frames) -> Frames {
  :simulation(simulation) = node.element else return asked
  run_up.frames_to_run(simulation.start, node.progress.saved_states, asked)
}

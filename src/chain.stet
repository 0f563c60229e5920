// Explains why a frame is needed, by a chain of frames that leads to it from the cut.
import ./flow { Flow, Node }
import ./frames { Frames }
import ./run_up
import ./tracing { Cut }

// A frame of the node at `at`.
pub data Step { at: Size, frame: Int }

// Whether `from` can't be made without `to`: it reads it, or it's a simulation that passes through
// it.
pub spec fn leads_to(nodes: [Node], from: Step, to: Step) -> Bool {
  node = nodes.get(to.at) else return false
  if from.at == to.at {
    node.element is :simulation(simulation)
      and run_up.passes(simulation.start, node.progress.good.saved_states, from.frame, to.frame)
  } else {
    any use in node.used_by { use.user == from.at and use.link.reads(from.frame, to.frame) }
  }
}

pub spec fn is_in_cut(nodes: [Node], cut: Cut, step: Step) -> Bool {
  nodes.get(step.at) is some(node) and node.is_output and cut.first <= step.frame <= cut.last
}

// Whether the steps start in the cut, end at `goal`, and are all true.
pub spec fn explains(nodes: [Node], cut: Cut, steps: [Step], goal: Step) -> Bool {
  steps.size > 0
    and is_in_cut(nodes, cut, steps[0])
    and steps[steps.size - 1] == goal
    and every i in 1..steps.size { leads_to(nodes, steps[i - 1], steps[i]) }
}

// Whether the step's frame is needed directly, and not just as part of a run-up.
spec fn is_asked(linked: Flow, cut: Cut, required: [Frames], step: Step) -> Bool {
  step.at <= required.size
    and step.at < linked.nodes.size
    and tracing.is_asked(linked.nodes[step.at], cut, required, step.frame)
}

spec fn is_traced(required: [Frames], step: Step) -> Bool {
  step.at < required.size and required[step.at].holds(step.frame)
}

// `required` is from a trace of `cut` that stopped at `goal`.
pub fn to(linked: Flow, cut: Cut, required: [Frames], goal: Step) -> List<Step> {
  proved require tracing.is_exact_so_far(linked, cut, required)
  proved require goal.at == required.size < linked.nodes.size
  proved require tracing.is_asked(linked.nodes[goal.at], cut, required, goal.frame)
  claim explains(linked.nodes, cut, result, goal)
  claim never panics
  claim terminates

  var steps: List<Step> = [goal]
  loop {
    invariant steps.size > 0
      and (is_asked(linked, cut, required, steps[0]) or is_traced(required, steps[0]))
    decreases stages_left(linked, cut, required, steps[0])

    step = steps[0]
    if linked.nodes[step.at].is_output and cut.first <= step.frame <= cut.last { return steps }

    proof tracing.users_are_in_range(linked, cut, required, step.at)

    // Only the nodes before this one ask anything of it.
    prove every frame: Int {
      tracing.is_asked(linked.nodes[step.at], cut, required, frame)
        == tracing.is_asked(linked.nodes[step.at], cut, required[..step.at], frame)
    }

    cause = reader_of(linked, required, step) else end_of_run(linked, cut, required, step)

    // A required frame that no user reads is part of a run-up.
    prove cause is not none
    steps.insert(0, cause else panic("a required frame is read by a user, or is part of a run-up"))
  }
}

// Each step goes to an earlier node, or from a run-up to the frame that it leads up to.
spec fn stages_left(linked: Flow, cut: Cut, required: [Frames], step: Step) -> Int {
  2 * step.at + if is_asked(linked, cut, required, step) { 0 } else { 1 }
}

// A required frame of a user that reads this one.
fn reader_of(linked: Flow, required: [Frames], step: Step) -> Step? {
  proved require step.at < linked.nodes.size and tracing.can_ask(linked.nodes[step.at], required)
  claim if result is some(reader) { leads_to(linked.nodes, reader, step) }
  claim if result is some(reader) { reader.at < step.at and is_traced(required, reader) }
  claim if result is none {
    every use in linked.nodes[step.at].used_by {
      not use.link.needs(required[use.user], step.frame)
    }
  }

  for use in linked.nodes[step.at].used_by {
    if use.link.first_to_read(required[use.user], step.frame) is some(frame) {
      return Step { at: use.user, frame }
    }
  }

  none
}

// A later frame that's asked of a simulation, which it runs through this one to reach.
fn end_of_run(linked: Flow, cut: Cut, required: [Frames], step: Step) -> Step? {
  proved require step.at < linked.nodes.size and tracing.can_ask(linked.nodes[step.at], required)
  claim if result is some(later) { leads_to(linked.nodes, later, step) }
  claim if result is some(later) {
    later.at == step.at and tracing.is_asked(linked.nodes[step.at], cut, required, later.frame)
  }

  claim if result is none
      and tracing.is_required(linked.nodes[step.at], cut, required, step.frame) {
    tracing.is_asked(linked.nodes[step.at], cut, required, step.frame)
  }

  node = linked.nodes[step.at]
  :simulation(simulation) = node.element else return none
  asked = tracing.asked_of(node, cut, required)
  next = try asked.spans.first_where(span => span.first > step.frame)
  from = run_up.resume_point(simulation.start, node.progress.good.saved_states, next.first)
  if from <= step.frame { Step { at: step.at, frame: next.first } } else { none }
}

// Explains why a frame is needed, by a chain of frames that leads to it from the cut.
import ./flow { Flow, Node }
import ./frames { Frames }
import ./links { Link }
import ./run_up
import ./tracing { Cut }

// A frame of the node at `at`.
pub data Step { at: Size, frame: Int }

// Whether `from` can't be made without `to`: it reads it, or it's a simulation that passes through
// it.
pub spec fn leads_to(nodes: [Node], from: Step, to: Step) -> Bool {
  node = nodes.get(to.at) else return false
  if from.at == to.at {
    node.element is :simulation(simulation)
      and run_up.passes(simulation.start, node.progress.saved_states, from.frame, to.frame)
  } else {
    any use in node.used_by { use.user == from.at and use.link.reads(from.frame, to.frame) }
  }
}

pub spec fn is_in_cut(nodes: [Node], cut: Cut, step: Step) -> Bool {
  nodes.get(step.at) is some(node) and node.is_output and cut.first <= step.frame <= cut.last
}

// `required` is from a trace of `cut` that asked for `goal`.
pub fn to(shot: Flow, cut: Cut, required: [Frames], goal: Step) -> List<Step> {
  claim result.size > 0 and is_in_cut(shot.nodes, cut, result[0])
  claim every i in 1..result.size { leads_to(shot.nodes, result[i - 1], result[i]) }
  claim result[result.size - 1] == goal

  var steps: List<Step> = [goal]
  loop {
    step = steps[0]
    if shot.nodes[step.at].is_output and cut.first <= step.frame <= cut.last { return steps }

    cause = reader_of(shot, required, step) else end_of_run(shot, cut, required, step)
    steps.insert(0, cause else panic("a required frame is read by a user, or is part of a run-up"))
  }
}

// A required frame of a user that reads this one.
fn reader_of(shot: Flow, required: [Frames], step: Step) -> Step? {
  claim if result is some(reader) { leads_to(shot.nodes, reader, step) }

  for use in shot.nodes[step.at].used_by {
    if first_to_read(use.link, required[use.user], step.frame) is some(frame) {
      return Step { at: use.user, frame }
    }
  }

  none
}

fn first_to_read(link: Link, wanted: Frames, source: Int) -> Int? {
  claim if result is some(frame) { link.reads(frame, source) }

  for span in wanted.spans {
    for frame in span.first..=span.last {
      if link.window(frame) is some(window) and window.has(source) { return frame }
    }
  }

  none
}

// A later frame that's asked of a simulation, which it runs through this one to reach.
fn end_of_run(shot: Flow, cut: Cut, required: [Frames], step: Step) -> Step? {
  claim if result is some(later) { leads_to(shot.nodes, later, step) }

  node = shot.nodes[step.at]
  :simulation(simulation) = node.element else return none
  asked = tracing.asked_of(node, cut, required)
  next = try asked.spans.first_where(span => span.first > step.frame)
  from = run_up.resume_point(simulation.start, node.progress.saved_states, next.first)
  if from <= step.frame { Step { at: step.at, frame: next.first } } else { none }
}

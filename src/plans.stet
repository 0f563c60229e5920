// What a cut requires of each element, and what each department still owes for it.
import json { Json }
import ./chain
import ./elements { Element }
import ./extension
import ./flow { Flow, Node }
import ./frames { Frames }
import ./names { Name }
import ./tracing { Cut }

pub data ElementPlan is Json { required: Frames, delivered: Frames, saved_states: Frames }

// `missing` has the department's elements that lack any frames, and `count` is their total.
pub data Owed is Json { count: Int = 0, missing: Map<Name, Frames> = Map() }

// How many frames can be added before and after a cut with no new work, and the cut that makes.
pub data Extension is Json { head: Int, tail: Int, cut: Cut }

// `departments` leaves out those that owe nothing.
pub data Plan is Json {
  cut: Cut,
  departments: Map<Name, Owed>,
  free_extension: Extension,
  elements: Map<Name, ElementPlan>,
}

// The plan for a cut that isn't saved. `new_work` is the part of `departments` that the saved cut
// doesn't owe, and `free_extension` is the saved cut's, to offer in its place.
pub data Preview is Json {
  cut: Cut,
  new_work: Map<Name, Owed>,
  departments: Map<Name, Owed>,
  free_extension: Extension,
  elements: Map<Name, ElementPlan>,
}

pub type Reason = never_filmed | before_simulation_start | frame_out_of_range

pub data ChainStep is Json { element: Name, frame: Int }

// The cut needs `frames` of `element`, which can't have them. `chain` leads to the first of those.
pub data Shortage { reason: Reason, element: Name, frames: Frames, chain: List<ChainStep> }

// Why a cut has no plan.
pub type Refusal = shortage(Shortage) | too_large

pub fn Plan.of(shot: Flow, cut: Cut) -> Plan {
  required = required_for(shot, cut)
  Plan {
    cut,
    departments: owed_by_department(shot, required),
    free_extension: free_extension(shot, cut, required),
    elements: element_plans(shot, required),
  }
}

pub fn Preview.of(shot: Flow, saved: Cut, proposed: Cut) -> Preview {
  before = required_for(shot, saved)
  after = required_for(shot, proposed)
  Preview {
    cut: proposed,
    new_work: owed_by_department(
      shot,
      List.filled_by(after.size, at => after[at].minus(before[at])),
    ),
    departments: owed_by_department(shot, after),
    free_extension: free_extension(shot, saved, before),
    elements: element_plans(shot, after),
  }
}

pub fn owed_by(department: Name, shot: Flow, cut: Cut) -> Owed {
  owed_by_department(shot, required_for(shot, cut)).get(department) else Owed {}
}

// The required frames of each node. It refuses a cut that asks for a frame that can't be had.
fn required_for(shot: Flow, cut: Cut) -> List<Frames> {
  claim if succeeds { tracing.is_solution(shot, cut, result) }

  traced = tracing.follow(shot, cut)
  match traced.outcome {
    :complete => traced.required
    :too_large => fail Refusal.too_large
    :lacking(lacked) => fail Refusal.shortage(shortage(shot, cut, traced.required, lacked))
  }
}

fn shortage(shot: Flow, cut: Cut, required: [Frames], lacked: Frames) -> Shortage {
  goal = chain.Step { at: required.size, frame: lacked.spans[0].first }
  element = shot.nodes[goal.at].element
  Shortage {
    reason: reason_for(element, goal.frame),
    element: element.name(),
    frames: lacked,
    chain: chain.to(shot, cut, required, goal).map(step => {
      ChainStep { element: shot.nodes[step.at].element.name(), frame: step.frame }
    }),
  }
}

fn reason_for(element: Element, lacked: Int) -> Reason {
  match element {
    :plate(_) => :never_filmed
    :simulation(simulation) if lacked < simulation.start => :before_simulation_start
    :simulation(_) | :render(_) => :frame_out_of_range
  }
}

fn owed_by_department(shot: Flow, required: [Frames]) -> Map<Name, Owed> {
  var departments = Map<Name, Owed>()
  for at, node in shot.nodes {
    department = node.element.department() else continue
    missing = node.missing(required[at])
    if missing.is_empty() { continue }

    edit owed = departments.get_or_insert(department, Owed {})
    owed.count += missing.count()
    owed.missing[node.element.name()] = missing
  }

  departments
}

fn free_extension(shot: Flow, cut: Cut, required: [Frames]) -> Extension {
  proved require tracing.is_solution(shot, cut, required)

  longest = extension.longest_free(shot, cut, required)
  Extension { head: cut.first - longest.first, tail: longest.last - cut.last, cut: longest }
}

fn element_plans(shot: Flow, required: [Frames]) -> Map<Name, ElementPlan> {
  var by_name = Map<Name, ElementPlan>()
  for at, node in shot.nodes {
    by_name[node.element.name()] = ElementPlan {
      required: required[at],
      delivered: node.progress.delivered,
      saved_states: node.progress.saved_states,
    }
  }

  by_name
}

// What a cut requires of each element, and what each department still owes for it.
import json { Json }
import ./chain
import ./elements { Element }
import ./extension
import ./flow { Flow, Node }
import ./frames { Frames }
import ./names { Name }
import ./tracing { Cut }
import ./versions { Version }
import ./work { Progress }

pub data ElementPlan is Json {
  required: Frames,
  delivered: Frames,
  saved_states: Frames,
  stale: Frames,
  stale_states: Frames,
}

// `missing` has the department's elements that lack any frames, and `count` is their total.
pub data Owed is Json { count: Int = 0, missing: Map<Name, Frames> = Map() }

// How many frames can be added before and after a cut with no new work, and the cut that makes.
pub data Extension is Json { head: Int, tail: Int, cut: Cut }

// `departments` leaves out those that owe nothing.
pub data Plan is Json {
  version: Version,
  cut: Cut,
  departments: Map<Name, Owed>,
  free_extension: Extension,
  elements: Map<Name, ElementPlan>,
}

// The plan for a cut that isn't saved. `new_work` is the part of `departments` that the saved cut
// doesn't owe, and `free_extension` is the saved cut's, to offer in its place.
pub data Preview is Json {
  version: Version,
  cut: Cut,
  new_work: Map<Name, Owed>,
  departments: Map<Name, Owed>,
  free_extension: Extension,
  elements: Map<Name, ElementPlan>,
}

pub type Reason = never_filmed | before_simulation_start | frame_out_of_range

pub data ChainStep is Json { element: Name, frame: Int }

// The cut needs `frames` of `element`, which can't have them. `chain` leads to the first of those.
pub data Shortage { reason: Reason, element: Name, frames: Frames, chain: List<ChainStep> }

// Why a cut has no plan.
pub type Refusal = shortage(Shortage) | too_large

// ## What a reply says
// In each of these, `required` has a set for each node.

// Whether the element is the department's, and requires this frame, which is undone.
pub spec fn is_owed(
  linked: Flow,
  required: [Frames],
  department: Name,
  element: Name,
  frame: Int,
) -> Bool {
  any at, node in linked.nodes {
    node.element.name() == element
      and node.element.department() == department
      and at < required.size
      and required[at].holds(frame)
      and node.is_undone(frame)
  }
}

pub spec fn Owed.lists(self, element: Name, frame: Int) -> Bool {
  @missing.get(element) is some(missing) and missing.holds(frame)
}

pub spec fn Owed.adds_up(self) -> Bool {
  @count == @missing.values().sum(missing => missing.frame_count())
}

// Whether it names only elements of the department.
pub spec fn Owed.is_within(self, department: Name, linked: Flow) -> Bool {
  every name, _ in @missing {
    any node in linked.nodes {
      node.element.name() == name and node.element.department() == department
    }
  }
}

pub spec fn lists(
  departments: Map<Name, Owed>,
  department: Name,
  element: Name,
  frame: Int,
) -> Bool {
  departments.get(department) is some(owed) and owed.lists(element, frame)
}

// Whether `departments` lists exactly what's owed, under the right names and with the right counts.
pub spec fn shows_owed(departments: Map<Name, Owed>, linked: Flow, required: [Frames]) -> Bool {
  (every _, owed in departments { owed.adds_up() }) and every department: Name {
    every element: Name {
      every frame: Int {
        lists(departments, department, element, frame)
          == is_owed(linked, required, department, element, frame)
      }
    }
  }
}

pub spec fn ElementPlan.shows(self, done: Progress) -> Bool {
  @delivered == done.good.frames
    and @saved_states == done.good.saved_states
    and @stale == done.stale.frames
    and @stale_states == done.stale.saved_states
}

pub spec fn shows_elements(
  elements: Map<Name, ElementPlan>,
  linked: Flow,
  required: [Frames],
) -> Bool {
  elements.size == linked.nodes.size == required.size and every at, node in linked.nodes {
    elements.get(node.element.name()) is some(shown)
      and shown.required == required[at]
      and shown.shows(node.progress)
  }
}

pub spec fn Extension.is_right(self, linked: Flow, cut: Cut, required: [Frames]) -> Bool {
  extension.is_longest_free(linked, cut, required, @cut)
    and @cut.first == cut.first - @head
    and @cut.last == cut.last + @tail
}

pub spec fn Plan.is_right(self, linked: Flow, cut: Cut) -> Bool {
  @cut == cut and any required: List<Frames> {
    tracing.is_solution(linked, cut, required)
      and shows_owed(@departments, linked, required)
      and shows_elements(@elements, linked, required)
      and @free_extension.is_right(linked, cut, required)
  }
}

// Whether `new_work` has exactly the frames that are owed `after` and weren't `before`.
pub spec fn shows_new_work(
  new_work: Map<Name, Owed>,
  linked: Flow,
  before: [Frames],
  after: [Frames],
) -> Bool {
  (every _, owed in new_work { owed.adds_up() }) and every department: Name {
    every element: Name {
      every frame: Int {
        lists(new_work, department, element, frame)
          == (is_owed(linked, after, department, element, frame)
            and not is_owed(linked, before, department, element, frame))
      }
    }
  }
}

pub spec fn Preview.is_right(self, linked: Flow, saved: Cut, proposed: Cut) -> Bool {
  @cut == proposed and any before: List<Frames> {
    any after: List<Frames> {
      tracing.is_solution(linked, saved, before)
        and tracing.is_solution(linked, proposed, after)
        and shows_new_work(@new_work, linked, before, after)
        and shows_owed(@departments, linked, after)
        and shows_elements(@elements, linked, after)
        and @free_extension.is_right(linked, saved, before)
    }
  }
}

pub spec fn Owed.is_right(self, department: Name, linked: Flow, cut: Cut) -> Bool {
  @adds_up() and any required: List<Frames> {
    tracing.is_solution(linked, cut, required) and every element: Name {
      every frame: Int {
        @lists(element, frame) == is_owed(linked, required, department, element, frame)
      }
    }
  }
}

pub spec fn Shortage.is_right(self, linked: Flow, cut: Cut) -> Bool {
  not tracing.can_be_made(linked, cut) and any required: List<Frames> {
    tracing.is_exact_so_far(linked, cut, required)
      and tracing.is_lacked(linked, cut, required, @frames)
      and linked.nodes[required.size].element.name() == @element
      and (@reason is :never_filmed) == (linked.nodes[required.size].element is :plate(_))
      and shows_chain(@chain, linked, cut, chain.Step {
        at: required.size,
        frame: @frames.spans[0].first,
      })
  }
}

// Whether `shown` names the steps of a true chain from the cut to `goal`.
pub spec fn shows_chain(shown: [ChainStep], linked: Flow, cut: Cut, goal: chain.Step) -> Bool {
  any steps: List<chain.Step> {
    chain.explains(linked.nodes, cut, steps, goal)
      and shown.size == steps.size
      and every i, step in steps {
        linked.nodes.get(step.at) is some(node)
          and shown[i].element == node.element.name()
          and shown[i].frame == step.frame
      }
  }
}

pub spec fn Refusal.is_right(self, linked: Flow, cut: Cut) -> Bool {
  match self {
    :shortage(shortage) => shortage.is_right(linked, cut)
    :too_large => tracing.is_over_quota(linked, cut)
  }
}

// ## Planning

pub fn Plan.of(linked: Flow, cut: Cut, version: Version) -> Plan {
  claim if succeeds { result.is_right(linked, cut) and result.version == version }
  claim if fails Refusal(refusal) { refusal.is_right(linked, cut) }
  claim terminates

  required = required_for(linked, cut)
  Plan {
    version,
    cut,
    departments: owed_by_department(linked, required),
    free_extension: free_extension(linked, cut, required),
    elements: element_plans(linked, required),
  }
}

pub fn Preview.of(linked: Flow, saved: Cut, proposed: Cut, version: Version) -> Preview {
  claim if succeeds {
    result.is_right(linked, saved, proposed) and result.version == version
  }

  claim if fails Refusal(refusal) {
    refusal.is_right(linked, proposed) or refusal.is_right(linked, saved)
  }

  claim terminates

  before = required_for(linked, saved)
  after = required_for(linked, proposed)
  Preview {
    version,
    cut: proposed,
    new_work: new_work(linked, before, after),
    departments: owed_by_department(linked, after),
    free_extension: free_extension(linked, saved, before),
    elements: element_plans(linked, after),
  }
}

pub fn owed_by(department: Name, linked: Flow, cut: Cut) -> Owed {
  claim if succeeds { result.is_right(department, linked, cut) }
  claim if succeeds { result.is_within(department, linked) }
  claim if fails Refusal(refusal) { refusal.is_right(linked, cut) }

  owed_by_department(linked, required_for(linked, cut)).get(department) else Owed {}
}

// The required frames of each node. It refuses a cut that asks for a frame that can't be had.
fn required_for(linked: Flow, cut: Cut) -> List<Frames> {
  claim if succeeds { tracing.is_solution(linked, cut, result) }
  claim if fails Refusal(refusal) { refusal.is_right(linked, cut) }

  traced = tracing.follow(linked, cut)
  match traced.outcome {
    :complete => traced.required
    :too_large => fail Refusal.too_large
    :lacking(lacked) => fail Refusal.shortage(shortage(linked, cut, traced.required, lacked))
  }
}

fn shortage(linked: Flow, cut: Cut, required: [Frames], lacked: Frames) -> Shortage {
  proved require tracing.is_exact_so_far(linked, cut, required)
  proved require tracing.is_lacked(linked, cut, required, lacked)
  claim result.is_right(linked, cut)
  claim never panics

  proof tracing.still_lacking(linked, cut, required, lacked.spans[0].first)
  goal = chain.Step { at: required.size, frame: lacked.spans[0].first }
  element = linked.nodes[goal.at].element
  Shortage {
    reason: reason_for(element, goal.frame),
    element: element.name(),
    frames: lacked,
    chain: chain.to(linked, cut, required, goal).map(step => {
      ChainStep { element: linked.nodes[step.at].element.name(), frame: step.frame }
    }),
  }
}

fn reason_for(element: Element, lacked: Int) -> Reason {
  match element {
    :plate(_) => :never_filmed
    :simulation(simulation) if lacked < simulation.start => :before_simulation_start
    :simulation(_) | :render(_) => :frame_out_of_range
  }
}

fn owed_by_department(linked: Flow, required: [Frames]) -> Map<Name, Owed> {
  claim shows_owed(result, linked, required)
  claim every department, owed in result { owed.is_within(department, linked) }

  var departments = Map<Name, Owed>()
  for at, node in linked.nodes {
    invariant every _, owed in departments { owed.adds_up() }
    invariant every department, owed in departments { owed.is_within(department, linked) }
    invariant every _, owed in departments {
      every later in linked.nodes[at..] { not owed.missing.has(later.element.name()) }
    }

    invariant every department: Name {
      every element: Name {
        every frame: Int {
          lists(departments, department, element, frame)
            == is_owed(linked, required[..min(at, required.size)], department, element, frame)
        }
      }
    }

    department = node.element.department() else continue
    missing = node.missing(required[at])
    if missing.is_empty() { continue }

    edit owed = departments.get_or_insert(department, Owed {})
    owed.count += missing.count()
    owed.missing[node.element.name()] = missing
  }

  departments
}

fn new_work(linked: Flow, before: [Frames], after: [Frames]) -> Map<Name, Owed> {
  proved require before.size == after.size == linked.nodes.size
  claim shows_new_work(result, linked, before, after)

  owed_by_department(linked, List.filled_by(after.size, at => after[at].minus(before[at])))
}

fn free_extension(linked: Flow, cut: Cut, required: [Frames]) -> Extension {
  proved require tracing.is_solution(linked, cut, required)
  claim result.is_right(linked, cut, required)

  longest = extension.longest_free(linked, cut, required)
  Extension { head: cut.first - longest.first, tail: longest.last - cut.last, cut: longest }
}

fn element_plans(linked: Flow, required: [Frames]) -> Map<Name, ElementPlan> {
  proved require required.size == linked.nodes.size
  claim shows_elements(result, linked, required)

  var by_name = Map<Name, ElementPlan>()
  for at, node in linked.nodes {
    invariant every later in linked.nodes[at..] { not by_name.has(later.element.name()) }

    // No later node has the same name, so an entry is final once it's made.
    invariant every i in 0..at {
      by_name.get(linked.nodes[i].element.name()) is some(shown)
        and shown.required == required[i]
        and shown.shows(linked.nodes[i].progress)
    }

    by_name[node.element.name()] = ElementPlan {
      required: required[at],
      delivered: node.progress.good.frames,
      saved_states: node.progress.good.saved_states,
      stale: node.progress.stale.frames,
      stale_states: node.progress.stale.saved_states,
    }
  }

  by_name
}

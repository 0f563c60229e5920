// Rules 1 to 4 and 13 of NOTES.md, worded with the names that a coordinator records and a reply
// shows. The wording doesn't mention a Flow, so they hold however the elements were linked and put
// in order. Only the proofs go through one.
import ./elements { Element }
import ./flow { Flow }
import ./frames { Frames }
import ./names { Name }
import ./plans { ElementPlan, Owed, Plan }
import ./run_up
import ./shots { Piece, Shot }
import ./tracing { Cut }

// ## Rules 1 to 4: what's required, and what's owed

// Whether the cut needs this frame of the named element, or a required frame of any element reads
// it.
spec fn is_needed(
  shot: Shot,
  cut: Cut,
  shown: Map<Name, ElementPlan>,
  name: Name,
  frame: Int,
) -> Bool {
  (name == shot.definition.output and cut.first <= frame <= cut.last)
    or any user in shot.definition.elements {
      any link in user.inputs() {
        link.from == name
          and shown.get(user.name()) is some(plan)
          and link.needs(plan.required, frame)
      }
    }
}

spec fn is_required(
  shot: Shot,
  cut: Cut,
  shown: Map<Name, ElementPlan>,
  element: Element,
  frame: Int,
) -> Bool {
  :simulation(simulation) = element else return is_needed(shot, cut, shown, element.name(), frame)
  any goal: Int {
    is_needed(shot, cut, shown, element.name(), goal)
      and run_up.passes(
        simulation.start,
        shot.progress_of(element.name()).good.saved_states,
        goal,
        frame,
      )
  }
}

// Whether each element is shown with exactly its required frames, and can have all that's needed of
// it.
pub spec fn are_required(shot: Shot, cut: Cut, shown: Map<Name, ElementPlan>) -> Bool {
  every element in shot.definition.elements {
    shown.get(element.name()) is some(plan) and every frame: Int {
      plan.required.holds(frame) == is_required(shot, cut, shown, element, frame)
        and (element.can_supply(frame) or not is_needed(shot, cut, shown, element.name(), frame))
    }
  }
}

// Whether each department is asked for just those required frames of its elements that aren't
// delivered.
pub spec fn are_owed(
  shot: Shot,
  shown: Map<Name, ElementPlan>,
  departments: Map<Name, Owed>,
) -> Bool {
  every department: Name {
    every name: Name {
      every frame: Int {
        plans.lists(departments, department, name, frame)
          == (shown.get(name) is some(plan)
            and plan.required.holds(frame)
            and not shot.progress_of(name).good.frames.holds(frame)
            and any element in shot.definition.elements {
              element.name() == name and element.department() == department
            })
      }
    }
  }
}

pub spec fn is_plan_of(shot: Shot, plan: Plan) -> Bool {
  plan.version == shot.version
    and plan.cut == shot.definition.cut
    and are_required(shot, plan.cut, plan.elements)
    and are_owed(shot, plan.elements, plan.departments)
}

// Whether the shot's cut needs no frame that can't exist.
pub spec fn can_be_made(shot: Shot) -> Bool {
  any shown: Map<Name, ElementPlan> { are_required(shot, shot.definition.cut, shown) }
}

// ## Rule 13: nobody comes to owe a frame while the version stays the same

// Whether the shot is described as it was `before`, and all of its good work is still good.
pub spec fn only_adds_work(before: Shot, after: Shot) -> Bool {
  after.definition == before.definition and after.keeps_good_work(before)
}

// Adding good work never makes anyone owe a frame. `linked` is the order that `after` was planned
// in.
pub proof fn owes_no_more(before: Shot, earlier: Plan, after: Shot, later: Plan, linked: Flow) {
  require only_adds_work(before, after) and after.is_linked_as(linked)
  require is_plan_of(before, earlier) and is_plan_of(after, later)
  claim every department: Name {
    every name: Name {
      every frame: Int {
        plans.lists(earlier.departments, department, name, frame)
          or not plans.lists(later.departments, department, name, frame)
      }
    }
  }

  requires_no_more(before, earlier.elements, after, later.elements, linked, linked.nodes.size)
  prove every element in after.definition.elements {
    is_no_more(earlier.elements, later.elements, element.name())
  }

  prove every name: Name {
    every frame: Int {
      if before.progress_of(name).good.frames.holds(frame) {
        before.has_good(Piece { element: name, kind: :delivered, frame })
          and after.progress_of(name).good.frames.holds(frame)
      }
    }
  }
}

// Whether each frame that's required of the named element `later` was required `earlier`.
spec fn is_no_more(
  earlier: Map<Name, ElementPlan>,
  later: Map<Name, ElementPlan>,
  name: Name,
) -> Bool {
  earlier.get(name) is some(was)
    and later.get(name) is some(now)
    and every frame: Int { was.required.holds(frame) or not now.required.holds(frame) }
}

proof fn requires_no_more(
  before: Shot,
  earlier: Map<Name, ElementPlan>,
  after: Shot,
  later: Map<Name, ElementPlan>,
  linked: Flow,
  count: Size,
) {
  require only_adds_work(before, after)
    and after.is_linked_as(linked)
    and count <= linked.nodes.size
  require are_required(before, before.definition.cut, earlier)
    and are_required(after, after.definition.cut, later)
  claim every at in 0..count { is_no_more(earlier, later, linked.nodes[at].element.name()) }
  decreases count

  if count > 0 {
    requires_no_more(before, earlier, after, later, linked, count - 1)
    element = linked.nodes[count - 1].element

    // Its users all come before it.
    prove every user in after.definition.elements {
      every link in user.inputs() {
        if link.from == element.name() { is_no_more(earlier, later, user.name()) }
      }
    }

    one_requires_no_more(before, earlier, after, later, element)
  }
}

proof fn one_requires_no_more(
  before: Shot,
  earlier: Map<Name, ElementPlan>,
  after: Shot,
  later: Map<Name, ElementPlan>,
  element: Element,
) {
  require only_adds_work(before, after) and after.definition.elements.has(element)
  require are_required(before, before.definition.cut, earlier)
    and are_required(after, after.definition.cut, later)
  require every user in after.definition.elements {
    every link in user.inputs() {
      if link.from == element.name() { is_no_more(earlier, later, user.name()) }
    }
  }

  claim is_no_more(earlier, later, element.name())

  name = element.name()
  cut = after.definition.cut
  prove every frame: Int {
    if is_needed(after, cut, later, name, frame) { is_needed(before, cut, earlier, name, frame) }
  }

  // A simulation resumes from the same state as before, or from a later one.
  prove every frame: Int {
    if before.progress_of(name).good.saved_states.holds(frame) {
      before.has_good(Piece { element: name, kind: :saved_state, frame })
        and after.progress_of(name).good.saved_states.holds(frame)
    }
  }

  prove every frame: Int {
    if is_required(after, cut, later, element, frame) {
      is_required(before, cut, earlier, element, frame)
    }
  }
}

// ## From a Flow to rules 1 to 4

// What's proved of a Flow is true of the shot that it was linked from.
pub proof fn hold_by_name(
  shot: Shot,
  linked: Flow,
  cut: Cut,
  shown: Map<Name, ElementPlan>,
  departments: Map<Name, Owed>,
) {
  require shot.is_linked_as(linked)
  require any required: List<Frames> {
    tracing.is_solution(linked, cut, required)
      and plans.shows_elements(shown, linked, required)
      and plans.shows_owed(departments, linked, required)
  }

  claim are_required(shot, cut, shown) and are_owed(shot, shown, departments)

  prove every required: List<Frames> {
    if tracing.is_solution(linked, cut, required)
        and plans.shows_elements(shown, linked, required)
        and plans.shows_owed(departments, linked, required) {
      are_required(shot, cut, shown) and are_owed(shot, shown, departments)
    }
  } by {
    required_by_name(shot, linked, cut, required, shown)
    owed_by_name(shot, linked, required, shown, departments)
  }
}

proof fn owed_by_name(
  shot: Shot,
  linked: Flow,
  required: [Frames],
  shown: Map<Name, ElementPlan>,
  departments: Map<Name, Owed>,
) {
  require shot.is_linked_as(linked)
  require plans.shows_elements(shown, linked, required)
    and plans.shows_owed(departments, linked, required)
  claim are_owed(shot, shown, departments)
}

proof fn required_by_name(
  shot: Shot,
  linked: Flow,
  cut: Cut,
  required: [Frames],
  shown: Map<Name, ElementPlan>,
) {
  require shot.is_linked_as(linked)
  require tracing.is_solution(linked, cut, required)
    and plans.shows_elements(shown, linked, required)
  claim are_required(shot, cut, shown)

  prove every at, node in linked.nodes {
    every frame: Int {
      tracing.is_asked(node, cut, required[..at], frame)
        == is_needed(shot, cut, shown, node.element.name(), frame)
    }
  } by {
    asked_by_name(shot, linked, cut, required, shown, at)
  }
}

proof fn asked_by_name(
  shot: Shot,
  linked: Flow,
  cut: Cut,
  required: [Frames],
  shown: Map<Name, ElementPlan>,
  at: Size,
) {
  require shot.is_linked_as(linked)
    and plans.shows_elements(shown, linked, required)
    and at < linked.nodes.size
  claim every frame: Int {
    tracing.is_asked(linked.nodes[at], cut, required[..at], frame)
      == is_needed(shot, cut, shown, linked.nodes[at].element.name(), frame)
  }
}

// A shot's plan, a preview of another cut, and what one department owes (rules 1 to 5).
part of shots

// Whether `linked` has exactly the shot's elements, links and progress.
pub spec fn Shot.is_linked_as(self, linked: Flow) -> Bool {
  linked.has_elements(@definition.output, @definition.elements, @progress)
    and linked.has_every_link()
}

fn Shot.as_flow(self) -> Flow { Flow.of(@definition.output, @definition.elements, @progress) }

pub fn Shot.plan(self) -> Plan {
  claim if succeeds { rules.is_plan_of(self, result) }
  claim if succeeds {
    any linked: Flow {
      @is_linked_as(linked) and result.is_right(linked, @definition.cut)
    }
  }

  claim if fails Refusal(refusal) {
    any linked: Flow {
      @is_linked_as(linked) and refusal.is_right(linked, @definition.cut)
    }
  }

  claim if fails Flaw(flaw) { flaw.is_in(@definition.output, @definition.elements) }

  linked = @as_flow()
  plan = Plan.of(linked, @definition.cut, @version)
  proof rules.hold_by_name(self, linked, @definition.cut, plan.elements, plan.departments)
  plan
}

pub fn Shot.preview(self, proposed: Cut) -> Preview {
  claim if succeeds { result.version == @version }
  claim if succeeds { rules.are_required(self, proposed, result.elements) }
  claim if succeeds { rules.are_owed(self, result.elements, result.departments) }
  claim if succeeds {
    any linked: Flow {
      @is_linked_as(linked) and result.is_right(linked, @definition.cut, proposed)
    }
  }

  claim if fails Refusal(refusal) {
    any linked: Flow {
      @is_linked_as(linked)
        and (refusal.is_right(linked, proposed) or refusal.is_right(linked, @definition.cut))
    }
  }

  claim if fails Flaw(flaw) { flaw.is_in(@definition.output, @definition.elements) }

  linked = @as_flow()
  preview = Preview.of(linked, @definition.cut, proposed, @version)
  proof rules.hold_by_name(self, linked, proposed, preview.elements, preview.departments)
  preview
}

// Whether `owed` has exactly the frames that the department owes for the saved cut, and their
// total.
pub spec fn Shot.owes(self, department: Name, owed: Owed) -> Bool {
  any linked: Flow {
    @is_linked_as(linked) and owed.is_right(department, linked, @definition.cut)
  }
}

spec fn Shot.assigns(self, name: Name, department: Name) -> Bool {
  any element in @definition.elements {
    element.name() == name and element.department() == department
  }
}

pub fn Shot.owed_by(self, department: Name) -> Owed {
  claim if succeeds { @owes(department, result) }
  claim if succeeds {
    every name, _ in result.missing { @assigns(name, department) }
  }

  claim if fails Refusal(refusal) {
    any linked: Flow {
      @is_linked_as(linked) and refusal.is_right(linked, @definition.cut)
    }
  }

  claim if fails Flaw(flaw) { flaw.is_in(@definition.output, @definition.elements) }

  plans.owed_by(department, @as_flow(), @definition.cut)
}

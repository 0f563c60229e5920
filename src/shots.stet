// All that's recorded about one shot.
import json { Json }
import ./elements { Element, Progress }
import ./flow { Flow }
import ./frames { Frames }
import ./names { Name }
import ./plans { Owed, Plan, Preview }
import ./tracing { Cut }

pub type Elements = List<Element> where it.size <= 1000

// The quota on a shot's separate runs of delivered frames and saved states.
pub const max_spans = 200_000

// What a coordinator records. The cut is of the element that's named as the `output`.
pub data Definition is Json { name: Name, cut: Cut, output: Name, elements: Elements }

pub data Shot { definition: Definition, progress: Map<Name, Progress> = Map() }

// Why a change can't be recorded.
pub type Rejection =
  | impossible_frames(Name, Frames)
  | not_a_simulation(Name)
  | too_fragmented
  | has_work(Name)

pub fn Shot.element(self, name: Name) -> read Element? {
  @definition.elements.first_where(element => element.name() == name)
}

pub fn Shot.progress_of(self, name: Name) -> Progress { @progress.get(name) else Progress {} }

pub fn Shot.deliver(edit self, element: Element, work: Progress) {
  if element is not :simulation(_) and not work.saved_states.is_empty() {
    fail Rejection.not_a_simulation(element.name())
  }

  impossible = element.lacks(work.delivered.union(work.saved_states))
  if not impossible.is_empty() { fail Rejection.impossible_frames(element.name(), impossible) }
  @set_progress(element.name(), @progress_of(element.name()).plus(work))
}

pub fn Shot.withdraw(edit self, element: Element, work: Progress) {
  @set_progress(element.name(), @progress_of(element.name()).minus(work))
}

// An element keeps its work for as long as it keeps its name.
pub fn Shot.revise(edit self, output: Name, take elements: Elements) {
  for name, done in @progress {
    if done != Progress {} and not elements.any(element => element.name() == name) {
      fail Rejection.has_work(name)
    }
  }

  @definition.output = output
  @definition.elements = elements
}

fn Shot.set_progress(edit self, name: Name, take progress: Progress) {
  others = @progress.filter((other, _) => other != name).values()
  if others.sum(done => span_count(done)) + span_count(progress) > max_spans {
    fail Rejection.too_fragmented
  }

  @progress[name] = progress
}

fn span_count(progress: Progress) -> Int {
  progress.delivered.spans.size + progress.saved_states.spans.size
}

pub fn Shot.plan(self) -> Plan { Plan.of(@as_flow(), @definition.cut) }

pub fn Shot.preview(self, proposed: Cut) -> Preview {
  Preview.of(@as_flow(), @definition.cut, proposed)
}

pub fn Shot.owed_by(self, department: Name) -> Owed {
  plans.owed_by(department, @as_flow(), @definition.cut)
}

fn Shot.as_flow(self) -> Flow { Flow.of(@definition.output, @definition.elements, @progress) }

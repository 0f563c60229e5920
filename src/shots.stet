// All that's recorded about one shot.
import json { Json }
import ./elements { Element, Progress }
import ./flow { Flow }
import ./names { Name }
import ./plans { Plan, Preview }
import ./tracing { Cut }

pub type Elements = List<Element> where it.size <= 1000

// What a coordinator records. The cut is of the element that's named as the `output`.
pub data Definition is Json { name: Name, cut: Cut, output: Name, elements: Elements }

// `progress` leaves out the elements on which nothing has been done.
pub data Shot { definition: Definition, progress: Map<Name, Progress> = Map() }

pub fn Shot.plan(self) -> Plan { Plan.of(@as_flow(), @definition.cut) }

pub fn Shot.preview(self, proposed: Cut) -> Preview {
  Preview.of(@as_flow(), @definition.cut, proposed)
}

fn Shot.as_flow(self) -> Flow { Flow.of(@definition.output, @definition.elements, @progress) }

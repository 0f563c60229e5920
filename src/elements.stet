// A shot's elements, as a coordinator describes them.
import json { Json }
import ./frames { Frame, Frames }
import ./links { Link }
import ./names { Name }

// Filmed material. It's on hand, unless it names a department that has to scan or pull it.
pub data Plate { name: Name, filmed: Frames, department: Name? = none }

// Work whose frames can be made in any order, such as roto, lighting or a comp.
pub data Render { name: Name, department: Name, inputs: List<Link> = [] }

// Work in which each frame follows from the one before.
pub data Simulation { name: Name, department: Name, start: Frame, inputs: List<Link> = [] }

pub type Element = plate(Plate) | render(Render) | simulation(Simulation)
pub Element is Json { tag = :member("kind") }

pub fn Element.name(self) -> Name {
  match self {
    :plate(plate) => plate.name
    :render(render) => render.name
    :simulation(simulation) => simulation.name
  }
}

pub fn Element.department(self) -> Name? {
  match self {
    :plate(plate) => plate.department
    :render(render) => render.department
    :simulation(simulation) => simulation.department
  }
}

pub fn Element.inputs(self) -> [Link] {
  match self {
    :plate(_) => []
    :render(render) => render.inputs
    :simulation(simulation) => simulation.inputs
  }
}

// Whether this frame reads the element's inputs. A simulation reads nothing before its start.
pub spec fn Element.reads_inputs_at(self, frame: Int) -> Bool {
  frames.is_frame(frame) and not (self is :simulation(simulation) and frame < simulation.start)
}

// Those of the `own` frames that read the element's inputs.
pub fn Element.reading_inputs(self, own: Frames) -> Frames {
  claim every frame: Int {
    result.holds(frame) == (own.holds(frame) and @reads_inputs_at(frame))
  }

  first = if self is :simulation(simulation) { simulation.start } else { -frames.max_frame }
  own.part_between(first, frames.max_frame)
}

// Whether the element can ever have this frame.
pub spec fn Element.can_supply(self, frame: Int) -> Bool {
  match self {
    :plate(plate) => plate.filmed.holds(frame)
    :render(_) => -frames.max_frame <= frame <= frames.max_frame
    :simulation(simulation) => simulation.start <= frame <= frames.max_frame
  }
}

// Those of the `wanted` frames that the element can never have.
pub fn Element.lacks(self, wanted: Frames) -> Frames {
  claim every frame: Int {
    result.holds(frame) == (wanted.holds(frame) and not @can_supply(frame))
  }

  match self {
    :plate(plate) => wanted.minus(plate.filmed)
    :render(_) => wanted.minus(Frames.between(-frames.max_frame, frames.max_frame))
    :simulation(simulation) => wanted.minus(Frames.between(simulation.start, frames.max_frame))
  }
}

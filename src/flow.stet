// A shot's elements, put in the order in which a cut is carried back through them.
import graph
import ./elements { Element, Progress }
import ./frames { Frames }
import ./links { Link }
import ./names { Name }

// The node at `user` reads another through `link`.
pub data Use { user: Size, link: Link }

pub data Node { element: Element, progress: Progress, is_output: Bool, used_by: List<Use> }

// Whether someone would have to make this frame, if it were required.
pub spec fn Node.is_undone(self, frame: Int) -> Bool {
  @element.department() is not none and not @progress.delivered.holds(frame)
}

pub fn Node.missing(self, required: Frames) -> Frames {
  claim every frame: Int {
    result.holds(frame) == (required.holds(frame) and @is_undone(frame))
  }

  if @element.department() is none { Frames.empty() } else { required.minus(@progress.delivered) }
}

// Each node comes after all of its users.
pub type Flow { pub readonly nodes: List<Node> }
  where every at, node in nodes {
    every use in node.used_by { use.user < at }
  }

// Why some elements don't make a shot.
pub type Flaw =
  | duplicate_element(Name)
  | unknown_element(Name)  // It's named as the output or as an input.
  | cycle(List<Name>)

// An element that has no entry in `progress` has had no work done.
pub fn Flow.of(output: Name, all: [Element], progress: Map<Name, Progress>) -> Flow {
  var nodes = List<Node>(), positions = Map<Name, Size>()
  for element in users_first(all) {
    name = element.name()
    positions[name] = nodes.size
    nodes.push(Node {
      element,
      progress: progress.get(name) else Progress {},
      is_output: name == output,
      used_by: [],
    })
  }

  if not positions.has(output) { fail Flaw.unknown_element(output) }
  for element in all {
    user = positions[element.name()]
    for link in element.inputs() { nodes[positions[link.from]].used_by.push(Use { user, link }) }
  }

  Flow { nodes }
}

fn users_first(all: [Element]) -> List<Element> {
  var positions = Map<Name, Size>()
  for at, element in all {
    if positions.has(element.name()) { fail Flaw.duplicate_element(element.name()) }
    positions[element.name()] = at
  }

  var inputs = graph.Graph.new()
  for element in all {
    for link in element.inputs() {
      inputs.add(positions.get(link.from) else fail Flaw.unknown_element(link.from))
    }

    inputs.end_node()
  }

  inputs_first = inputs.reverse_toposort() catch cycle {
    fail Flaw.cycle(cycle.nodes.map(at => all[at].name()))
  }

  inputs_first.reversed().map(at => all[at])
}

// A shot's elements, put in the order in which a cut is carried back through them.
import graph
import ./elements { Element }
import ./frames { Frames }
import ./links { Link }
import ./names { Name }
import ./work { Progress }

// The node at `user` reads another through `link`.
pub data Use { user: Size, link: Link }

pub data Node { element: Element, progress: Progress, is_output: Bool, used_by: List<Use> }

// Whether someone would have to make this frame, if it were required.
pub spec fn Node.is_undone(self, frame: Int) -> Bool {
  @element.department() is not none and not @progress.good.frames.holds(frame)
}

pub fn Node.missing(self, required: Frames) -> Frames {
  claim every frame: Int {
    result.holds(frame) == (required.holds(frame) and @is_undone(frame))
  }

  if @element.department() is none { Frames.empty() } else { required.minus(@progress.good.frames) }
}

// A shot's elements with their links followed, which other modules call `linked`. Each node comes
// after all of its users.
pub type Flow { pub readonly nodes: List<Node> }
  where every at, node in nodes {
    every use in node.used_by { use.user < at }
  }
  claim have_own_names(@nodes) and has_only_links(@nodes)

pub spec fn have_own_names(nodes: [Node]) -> Bool {
  opaque
  every j in 0..nodes.size {
    every i in 0..j { nodes[i].element.name() != nodes[j].element.name() }
  }
}

// Whether the nodes are the elements, each with its own progress, and just the output is marked.
pub spec fn Flow.has_elements(
  self,
  output: Name,
  all: [Element],
  progress: Map<Name, Progress>,
) -> Bool {
  @nodes.size == all.size
    and (every element in all {
      any node in @nodes { node.element == element }
    })
    and (any node in @nodes { node.is_output })
    and every node in @nodes {
      all.has(node.element)
        and node.progress == (progress.get(node.element.name()) else Progress {})
        and node.is_output == (node.element.name() == output)
    }
}

// Whether each input of each element is a use of the node that it names.
pub spec fn Flow.has_every_link(self) -> Bool {
  every user, reader in @nodes {
    every link in reader.element.inputs() {
      any node in @nodes {
        node.element.name() == link.from and is_used(node, user, link)
      }
    }
  }
}

pub spec fn is_used(node: Node, user: Int, link: Link) -> Bool {
  any use in node.used_by { use.user == user and use.link == link }
}

// Whether each use of a node is an input of its user, and names that node.
pub spec fn has_only_links(nodes: [Node]) -> Bool {
  opaque
  every node in nodes {
    every use in node.used_by {
      use.user < nodes.size
        and nodes[use.user].element.inputs().has(use.link)
        and use.link.from == node.element.name()
    }
  }
}

// Why some elements don't make a shot.
pub type Flaw =
  | duplicate_element(Name)
  | unknown_element(Name)  // It's named as the output or as an input.
  | cycle(List<Name>)

pub spec fn is_named(all: [Element], name: Name) -> Bool {
  any element in all { element.name() == name }
}

pub spec fn are_named_apart(all: [Element]) -> Bool {
  every j in 0..all.size {
    every i in 0..j { all[i].name() != all[j].name() }
  }
}

// Whether the elements really have this flaw. A cycle is the graph library's word, and is only
// tested.
pub spec fn Flaw.is_in(self, output: Name, all: [Element]) -> Bool {
  match self {
    :duplicate_element(name) => any j in 0..all.size {
      any i in 0..j { all[i].name() == name and all[j].name() == name }
    }
    :unknown_element(name) => not is_named(all, name)
      and (name == output or any element in all {
        any link in element.inputs() { link.from == name }
      })
    :cycle(_) => true
  }
}

// An element that has no entry in `progress` has had no work done.
pub fn Flow.of(output: Name, all: [Element], progress: Map<Name, Progress>) -> Flow {
  claim if succeeds { result.has_elements(output, all, progress) }
  claim if succeeds { result.has_every_link() }
  claim if fails Flaw(flaw) { flaw.is_in(output, all) }

  var nodes = List<Node>(), positions = Map<Name, Size>()
  ordered = users_first(all)
  for at, element in ordered {
    invariant nodes.size == at
    invariant every i, node in nodes {
      node.element == ordered[i]
        and node.used_by.size == 0
        and node.progress == (progress.get(node.element.name()) else Progress {})
        and node.is_output == (node.element.name() == output)
    }

    invariant every i in 0..at { positions.get(ordered[i].name()) == i }
    invariant every name, i in positions { i < at and ordered[i].name() == name }

    name = element.name()
    positions[name] = nodes.size
    nodes.push(Node {
      element,
      progress: progress.get(name) else Progress {},
      is_output: name == output,
      used_by: [],
    })
  }

  if not positions.has(output) { fail Flaw.unknown_element(output) }
  spec unlinked = nodes
  for done, element in all {
    invariant differ_only_in_uses(unlinked, nodes) and has_only_links(nodes)
    invariant every linked in all[..done] {
      has_links_of(nodes, positions, positions[linked.name()], linked.inputs())
    }

    add_uses(edit nodes, positions, positions[element.name()], element.inputs())
  }

  Flow { nodes }
}

spec fn differ_only_in_uses(before: [Node], after: [Node]) -> Bool {
  before.size == after.size and every at, node in after {
    node.element == before[at].element
      and node.progress == before[at].progress
      and node.is_output == before[at].is_output
  }
}

spec fn has_links_of(nodes: [Node], positions: Map<Name, Size>, user: Int, links: [Link]) -> Bool {
  every link in links {
    positions.get(link.from) is some(at) and at < nodes.size and is_used(nodes[at], user, link)
  }
}

// Adds the `links` of the node at `user` to the nodes that they read.
fn add_uses(edit nodes: List<Node>, positions: Map<Name, Size>, user: Size, links: [Link]) {
  proved require user < nodes.size and links == nodes[user].element.inputs()
  proved require every name, at in positions {
    at < nodes.size and nodes[at].element.name() == name
  }

  proved require has_only_links(nodes)
  claim differ_only_in_uses(old nodes, nodes) and has_only_links(nodes)
  claim every at, node in old nodes { node.used_by.is_prefix_of(nodes[at].used_by) }
  claim has_links_of(nodes, positions, user, links)

  for link in links { nodes[positions[link.from]].used_by.push(Use { user, link }) }
}

fn users_first(all: [Element]) -> List<Element> {
  claim if succeeds { result.size == all.size }
  claim if succeeds {
    every element in all { result.has(element) }
  }

  claim if succeeds {
    every element in result { all.has(element) }
  }

  claim if succeeds {
    every j in 0..result.size {
      every i in 0..j { result[i].name() != result[j].name() }
    }
  }

  claim every output: Name {
    if fails Flaw(flaw) { flaw.is_in(output, all) }
  }

  var positions = Map<Name, Size>()
  for at, element in all {
    invariant every name, i in positions { i < at and all[i].name() == name }
    invariant every i in 0..at { positions.get(all[i].name()) == i }

    if positions.has(element.name()) { fail Flaw.duplicate_element(element.name()) }
    positions[element.name()] = at
  }

  var inputs = graph.Graph.new()
  for element in all {
    for link in element.inputs() {
      inputs.add(positions.get(link.from) else fail Flaw.unknown_element(link.from))
    }

    inputs.end_node()
  }

  inputs_first = inputs.reverse_toposort() catch cycle {
    fail Flaw.cycle(cycle.nodes.map(at => all[at].name()))
  }

  // The order has every element and no room to spare, so it has none twice.
  proof pigeonhole(range_list(0, all.size), n => u32.wrap(n), inputs_first)
  inputs_first.reversed().map(at => all[at])
}

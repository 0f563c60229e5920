import ./samples { explosion, flow_of }

test "each element comes after its users" {
  nodes = flow_of(explosion).nodes
  expect nodes.map(node => node.element.name()) == ["comp", "smoke", "track", "plate"]
  expect nodes.map(node => node.is_output) == [true, false, false, false]
  expect nodes[3].used_by.map(use => use.user) == [2, 0]
}

test "every name stands for exactly one element" {
  expect flow_of("[]") fails Flaw.unknown_element("comp")
  expect flow_of(explosion.replace(`"from":"track"`, `"from":"trak"`)) fails Flaw.unknown_element(
    "trak"
  )
  expect flow_of(
    explosion.replace(`"name":"track"`, `"name":"plate"`)
  ) fails Flaw.duplicate_element("plate")
}

test "an element can't feed itself, however indirectly" {
  expect flow_of(explosion.replace(`"from":"track"`, `"from":"smoke"`)) fails Flaw.cycle(["smoke"])
  expect flow_of(explosion.replace(`"from":"track"`, `"from":"comp"`)) fails Flaw.cycle([
    "smoke", "comp",
  ])
}

// Each of the nine bits says whether one of three elements reads another, or itself.
test "of all the ways to link three elements, just those with a loop are refused" {
  names: List<Name> = ["a", "b", "c"]
  for bits in 0..512 {
    var all = List<Element>(), reads = Set<(Name, Name)>()
    for user, name in names {
      var inputs = List<Link>()
      for source, from in names {
        if ((bits >> (3 * user + source)) & 1) == 0 { continue }
        inputs.push(Link { from })
        reads.add((name, from))
      }

      all.push(:render(elements.Render { name, department: "fx", inputs }))
    }

    has_loop = reads.any(
      ((a, b)) => reads.has((b, a)) or names.any(c => reads.has((b, c)) and reads.has((c, a)))
    )
    _ = Flow.of("a", all, Map()) catch flaw {
      :cycle(cycle) = flaw else panic("the names are all right")
      expect has_loop and cycle.size > 0
      for at, name in cycle { expect reads.has((name, cycle[(at + 1) % cycle.size])) }
      continue
    }

    expect not has_loop
  }
}

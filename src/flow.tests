import ./samples { explosion, flow_of }

test "each element comes after its users" {
  nodes = flow_of(explosion).nodes
  expect nodes.map(node => node.element.name()) == ["comp", "smoke", "track", "plate"]
  expect nodes.map(node => node.is_output) == [true, false, false, false]
  expect nodes[3].used_by.map(use => use.user) == [2, 0]
}

test "every name stands for exactly one element" {
  expect flow_of("[]") fails Flaw.unknown_element("comp")
  expect flow_of(explosion.replace(`"from":"track"`, `"from":"trak"`)) fails Flaw.unknown_element(
    "trak"
  )
  expect flow_of(
    explosion.replace(`"name":"track"`, `"name":"plate"`)
  ) fails Flaw.duplicate_element("plate")
}

test "an element can't feed itself, however indirectly" {
  expect flow_of(explosion.replace(`"from":"track"`, `"from":"smoke"`)) fails Flaw.cycle(["smoke"])
  expect flow_of(explosion.replace(`"from":"track"`, `"from":"comp"`)) fails Flaw.cycle([
    "smoke", "comp",
  ])
}

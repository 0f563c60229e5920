import ./samples { explosion, flow_of }

// The chain to the first frame that the cut lacks.
fn chain(linked: Flow, cut: Cut) -> List<Text> {
  traced = tracing.follow(linked, cut)
  :lacking(lacked) = traced.outcome else panic("nothing is lacking")
  goal = Step { at: traced.required.size, frame: lacked.spans[0].first }
  to(linked, cut, traced.required, goal)
    .map(step => "{linked.nodes[step.at].element.name()} {step.frame}")
}

test "blur reaches past the end of the film" {
  expect chain(flow_of(explosion), Cut { first: 1001, last: 1100 }) == ["comp 1100", "plate 1101"]
}

test "a simulation's run-up reaches back before the film" {
  expect chain(flow_of(explosion.replace("921", "880")), Cut { first: 1011, last: 1020 })
    == ["comp 1011", "smoke 1006", "smoke 880", "track 880", "plate 880"]
}

test "a cut of the plate itself is a chain of one" {
  linked = flow_of(`[{"name":"comp","kind":"plate","filmed":"1-10"}]`)
  expect chain(linked, Cut { first: 5, last: 12 }) == ["comp 11"]
}

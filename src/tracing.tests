import ./names { Name }
import ./samples { comp_over, during, explosion, flow_of, frames_of, render, retimed }

fn required(linked: Flow, first: Frame, last: Frame) -> List<Text> {
  traced = follow(linked, Cut { first, last })
  expect traced.outcome is :complete
  List.filled_by(linked.nodes.size, at => "{linked.nodes[at].element.name()} {traced.required[at]}")
}

test "eight frames of the cut take over eighty upstream" {
  expect required(flow_of(explosion), 1001, 1008)
    == ["comp 1001-1008", "smoke 921-1005", "track 921-1005", "plate 921-1009"]
}

test "a saved state shortens all that's behind the simulation" {
  expect required(flow_of(explosion, [("smoke", "", "950,990")]), 1001, 1008)
    == ["comp 1001-1008", "smoke 990-1005", "track 990-1005", "plate 990-1009"]
}

test "two users' needs are joined, and the gap between them is left out" {
  expect required(flow_of(explosion, [("smoke", "", "1020")]), 1041, 1048)[3]
    == "plate 1020-1025,1040-1049"
}

test "an element that the output doesn't use requires nothing" {
  unused = flow_of(explosion.replace(`"from":"smoke"`, `"from":"plate"`))
  expect required(unused, 1001, 1008).has("smoke ")
}

test "the trace stops at frames that were never filmed" {
  expect follow(flow_of(explosion), Cut { first: 1001, last: 1099 }).outcome is :complete
  expect follow(flow_of(explosion), Cut { first: 1001, last: 1102 }).outcome
    == :lacking(frames_of("1101-1103"))
}

test "a gap in the film only matters if it's read" {
  linked = flow_of(explosion.replace("900-1100", "900-1029,1031-1100"))
  expect follow(linked, Cut { first: 1001, last: 1028 }).outcome is :complete
  expect follow(linked, Cut { first: 1001, last: 1029 }).outcome == :lacking(frames_of("1030"))
}

test "a simulation has no frames before its start" {
  linked = flow_of(explosion.replace("921", "1001"))
  expect follow(linked, Cut { first: 1000, last: 1008 }).outcome == :lacking(frames_of("1000"))
}

fn sky_at(speed: Str) -> Link { retimed("sky", at: 0, shows: 0, speed: speed) }

fn over_sky(inputs: [Link]) -> Flow { flow_of(comp_over([render("sky")], inputs)) }

test "the quota counts each required frame once for each fast input" {
  linked = over_sky(List.filled(2, sky_at(each("2", "-2", "1000000000/999999999"))))
  expect follow(linked, Cut { first: 1, last: 250_000 }).outcome is :complete
  expect follow(linked, Cut { first: 0, last: 250_000 }).outcome is :too_large
}

// A comp of a layer over a sky, whose frame 1 also reads the named one of those at double speed.
fn with_fast_input(from: Name) -> Flow {
  sources = [
    render("sky"),
    render("grade", [Link { from: "sky" }]),
    render("layer", [Link { from: "grade" }]),
  ]
  fast = during(1, 1, retimed(from, at: 1, shows: 1, speed: "2"))
  flow_of(comp_over(sources, [Link { from: "layer" }, fast]))
}

test "the quota counts frames all the way behind a fast input, but not beside one" {
  behind = with_fast_input("layer")
  expect follow(behind, Cut { first: 1, last: 249_999 }).outcome is :complete
  expect follow(behind, Cut { first: 1, last: 250_000 }).outcome is :too_large

  beside = with_fast_input("sky")
  expect follow(beside, Cut { first: 1, last: 10_000_000 }).outcome is :complete
}

test "an input that isn't fast can be read for every frame there is" {
  linked = over_sky([sky_at(each("1", "-1", "2/2", "0", "-999999999/1000000000"))])
  expect follow(linked, Cut { first: -10_000_000, last: 10_000_000 }).outcome is :complete
}

test "the quota doesn't count the frames outside an input's `during`" {
  linked = over_sky([sky_at("2"), during(-9, 10, sky_at("2"))])
  expect follow(linked, Cut { first: 1, last: 499_990 }).outcome is :complete
  expect follow(linked, Cut { first: 1, last: 499_991 }).outcome is :too_large
}

test "the quota counts each separate run once for each input that it reads" {
  // Each piece is a read, and needs a run of ten frames of the layer, which has 999 inputs.
  pieces = List.filled_by(501, i => during(20 * i, 20 * i + 9, Link { from: "layer" }))
  layer = render("layer", List.filled(999, Link { from: "sky" }))
  linked = flow_of(comp_over([render("sky"), layer], pieces))
  expect follow(linked, Cut { first: 0, last: 9999 }).outcome is :complete
  expect follow(linked, Cut { first: 0, last: 10_000 }).outcome is :too_large
}

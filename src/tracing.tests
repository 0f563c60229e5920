import ./samples { explosion, flow_of, frames_of }

fn required(shot: Flow, first: Frame, last: Frame) -> List<Text> {
  traced = follow(shot, Cut { first, last })
  expect traced.outcome is :complete
  List.filled_by(shot.nodes.size, at => "{shot.nodes[at].element.name()} {traced.required[at]}")
}

test "eight frames of the cut take over eighty upstream" {
  expect required(flow_of(explosion), 1001, 1008)
    == ["comp 1001-1008", "smoke 921-1005", "track 921-1005", "plate 921-1009"]
}

test "a saved state shortens all that's behind the simulation" {
  expect required(flow_of(explosion, [("smoke", "", "950,990")]), 1001, 1008)
    == ["comp 1001-1008", "smoke 990-1005", "track 990-1005", "plate 990-1009"]
}

test "two users' needs are joined, and the gap between them is left out" {
  expect required(flow_of(explosion, [("smoke", "", "1020")]), 1041, 1048)[3]
    == "plate 1020-1025,1040-1049"
}

test "an element that the output doesn't use requires nothing" {
  unused = flow_of(explosion.replace(`"from":"smoke"`, `"from":"plate"`))
  expect required(unused, 1001, 1008).has("smoke ")
}

test "the trace stops at frames that were never filmed" {
  expect follow(flow_of(explosion), Cut { first: 1001, last: 1099 }).outcome is :complete
  expect follow(flow_of(explosion), Cut { first: 1001, last: 1102 }).outcome
    == :lacking(frames_of("1101-1103"))
}

test "a gap in the film only matters if it's read" {
  shot = flow_of(explosion.replace("900-1100", "900-1029,1031-1100"))
  expect follow(shot, Cut { first: 1001, last: 1028 }).outcome is :complete
  expect follow(shot, Cut { first: 1001, last: 1029 }).outcome == :lacking(frames_of("1030"))
}

test "a simulation has no frames before its start" {
  shot = flow_of(explosion.replace("921", "1001"))
  expect follow(shot, Cut { first: 1000, last: 1008 }).outcome == :lacking(frames_of("1000"))
}

test "the quota counts each required frame once for each input" {
  shot = flow_of(`
    [
      {"name":"sky","kind":"render","department":"matte"},
      {"name":"comp","kind":"render","department":"comp","inputs":[{"from":"sky"},{"from":"sky"}]}
    ]
    `)
  expect follow(shot, Cut { first: 1, last: 250_000 }).outcome is :complete
  expect follow(shot, Cut { first: 0, last: 250_000 }).outcome is :too_large
}

test "the quota doesn't count the frames outside an input's `during`" {
  shot = flow_of(`
    [
      {"name":"sky","kind":"render","department":"matte"},
      {"name":"comp","kind":"render","department":"comp","inputs":[
        {"from":"sky"},{"from":"sky","during":{"first":-9,"last":10}}]}
    ]
    `)
  expect follow(shot, Cut { first: 1, last: 499_990 }).outcome is :complete
  expect follow(shot, Cut { first: 1, last: 499_991 }).outcome is :too_large
}

import ./names { Name }
import ./plans { Plan }
import ./samples { explosion, flow_of }

fn longest(
  elements: Str,
  done: [(Name, Str, Str)],
  cut: Cut = Cut { first: 1001, last: 1008 },
) -> Text {
  found = Plan.of(flow_of(elements, done), cut).free_extension.cut
  "{found.first} to {found.last}"
}

test "with nothing delivered, any extension is new work" {
  expect longest(explosion, []) == "1001 to 1008"
}

test "frames that are already owed aren't new work" {
  // Frame 1009 blends no smoke that 1008 doesn't, and the run-up covers the head.
  expect longest(explosion, [("comp", "990-1020", "")]) == "990 to 1009"
}

test "the element with the least to spare sets the limit" {
  expect longest(explosion, [
    ("comp", "1001-1040", ""),
    ("smoke", "921-1020", ""),
    ("track", "921-1010", ""),
  ]) == "1001 to 1019"
}

test "an extension can't jump a gap in a delivery" {
  expect longest(explosion, [("comp", "980-994,996-1008", "")]) == "996 to 1008"
}

test "going back past a saved state needs the whole run-up" {
  done: List<(Name, Str, Str)> = [
    ("comp", "900-1008", ""),
    ("smoke", "990-1005", "995"),
    ("track", "990-1005", ""),
  ]
  expect longest(explosion, done) == "989 to 1008"
}

test "it ends where the film does" {
  all = "0-2000"
  expect longest(explosion, [("comp", all, ""), ("smoke", all, ""), ("track", all, "")])
    == "901 to 1099"
}

test "it ends where frame numbers do" {
  shot = `[{"name":"comp","kind":"render","department":"comp"}]`
  expect longest(shot, [("comp", "-10000000-10000000", "")]) == "-10000000 to 10000000"
}

test "it ends at the quota, so the longer cut can be saved" {
  held = `{"from":"still","retime":{"at":0,"shows":1,"speed":"0"}}`
  shot = `[{"name":"still","kind":"plate","filmed":"1"},{"name":"comp","kind":"render","department":"comp","inputs":[@]}]`
  inputs = List.filled(200, Text(held)).join(",")
  expect longest(shot.replace("@", inputs), [("comp", "1-20000", "")]) == "1001 to 3500"
}

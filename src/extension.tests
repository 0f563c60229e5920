import ./links { During, Link }
import ./names { Name }
import ./samples { comp_over, during, explosion, flow_of, plan_of, plate, render, retimed }

fn longest(
  elements: Str,
  done: [(Name, Str, Str)],
  cut: Cut = Cut { first: 1001, last: 1008 },
) -> Text {
  found = plan_of(flow_of(elements, done), cut).free_extension.cut
  "{found.first} to {found.last}"
}

test "with nothing delivered, any extension is new work" {
  expect longest(explosion, []) == "1001 to 1008"
}

test "frames that are already owed aren't new work" {
  // Frame 1009 blends no smoke that 1008 doesn't, and the run-up covers the head.
  expect longest(explosion, [("comp", "990-1020", "")]) == "990 to 1009"
}

test "the element with the least to spare sets the limit" {
  expect longest(explosion, [
    ("comp", "1001-1040", ""),
    ("smoke", "921-1020", ""),
    ("track", "921-1010", ""),
  ]) == "1001 to 1019"
}

test "an extension can't jump a gap in a delivery" {
  expect longest(explosion, [("comp", "980-994,996-1008", "")]) == "996 to 1008"
}

test "going back past a saved state needs the whole run-up" {
  done: List<(Name, Str, Str)> = [
    ("comp", "900-1008", ""),
    ("smoke", "990-1005", "995"),
    ("track", "990-1005", ""),
  ]
  expect longest(explosion, done) == "989 to 1008"
}

test "an extension ends where the film does" {
  all = "0-2000"
  expect longest(explosion, [("comp", all, ""), ("smoke", all, ""), ("track", all, "")])
    == "901 to 1099"
}

test "an extension ends where frame numbers do" {
  comp = `[{"name":"comp","kind":"render","department":"comp"}]`
  expect longest(comp, [("comp", "-10000000-10000000", "")]) == "-10000000 to 10000000"
}

// A comp of 200 inputs that each play a plate at this speed.
fn layered(speed: Str) -> Text {
  comp_over(
    [plate("plate", "1-50000")],
    List.filled(200, retimed("plate", at: 0, shows: 1, speed: speed)),
  )
}

test "an extension ends at the quota, so the longer cut can be saved" {
  expect longest(layered("2"), [("comp", "1-20000", "")]) == "1001 to 3500"
}

test "held frames never take an extension to the quota" {
  expect longest(layered("0"), [("comp", "1-20000", "")]) == "1 to 20000"
}

// A comp with these inputs, of a layer that has 999.
fn over_layer(inputs: [Link]) -> Text {
  layer = render("layer", List.filled(999, Link { from: "plate" }))
  comp_over([plate("plate", "-99999-99999"), layer], inputs)
}

test "a tail that the quota stopped goes on, if the head joins up its runs" {
  // Every other frame from 1001 reads the layer, and frame 1000's blur covers them all.
  var inputs = List.filled_by(600, i => during(1001 + 2 * i, 1001 + 2 * i, Link { from: "layer" }))
  inputs.push(Link { from: "layer", during: During { last: 1000 }, after: 5000 })
  comp = over_layer(inputs)
  expect longest(comp, [("comp", "1001-3000", ""), ("layer", "0-9999", "")]) == "1001 to 2000"
  expect longest(comp, [("comp", "1000-3000", ""), ("layer", "0-9999", "")]) == "1000 to 3000"
}

test "filling in the frames that fast motion skips makes no room in the quota" {
  // The head reads the frames that the tail skips. Each frame makes 2 reads, and the layer's 1,998.
  comp = over_layer([
    retimed("layer", at: 1001, shows: 0, speed: "2"),
    retimed("layer", at: 1001, shows: -1, speed: "-2"),
  ])
  expect longest(comp, [("comp", "-40000-40000", ""), ("layer", "-99999-99999", "")])
    == "1001 to 1250"
}

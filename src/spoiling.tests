import ./samples { comp_over, during, even_frames, explosion, flow_of, frames_of, plate }

fn only(name: Name, set: Str) -> ByElement { Map.of_pairs([(name, frames_of(set))]) }

// Each element that has spoiled frames, with those frames.
fn spoiled_by(cause: Cause, linked: Flow = flow_of(explosion)) -> List<Text> {
  spoiled = spread(linked, cause) else panic("it's far below the quota")
  spoiled.filter((_, set) => not set.is_empty()).map((name, set) => "{name} {set}")
}

test "a change spoils its readers, and the rest of a simulation, even past a saved state" {
  linked = flow_of(explosion, [("smoke", "", "1010")])
  expect spoiled_by(Cause { changed: only("plate", "1005") }, linked)
    == ["plate 1005", "track 1005", "smoke 1005-10000000", "comp 1004-1006,1008-10000000"]
}

test "a simulation reads nothing before its start" {
  expect spoiled_by(Cause { changed: only("track", "910-920") }) == ["track 910-920"]
}

test "a renewed frame spoils its readers, and nothing of its own element" {
  expect spoiled_by(Cause { renewed: only("smoke", "1003") }) == ["comp 1004-1006"]
}

// A change to that many separate runs of the plate.
fn changed_runs(count: Int) -> Cause {
  Cause { changed: Map.of_pairs([("plate", even_frames(count))]) }
}

test "the quota counts each run for each input" {
  linked = flow_of(comp_over([plate("plate", "0")], List.filled(1000, Link { from: "plate" })))
  expect spread(linked, changed_runs(2000)) is not none
  expect spread(linked, changed_runs(2001)) is none
}

test "the quota doesn't count the runs that are beyond an input's reach" {
  pieces = List.filled_by(1000, i => during(i, i, Link { from: "plate" }))
  linked = flow_of(comp_over([plate("plate", "0")], pieces))
  expect spread(linked, changed_runs(100_000)) is some(spoiled) and spoiled["comp"].count() == 500
}

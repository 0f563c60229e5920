import ./samples { frames_of }

fn run(start: Int, saved: Str, needed: Str) -> Text {
  "{frames_to_run(start, frames_of(saved), frames_of(needed))}"
}

test "with no saved state, a simulation runs from its start" {
  expect run(920, "", "1001-1008") == "920-1008"
  expect run(920, "", "920") == "920"
  expect run(920, "", "") == ""
}

test "a simulation resumes from the last state at or before each frame" {
  expect run(920, "950,990", "1001-1008") == "990-1008"
  expect run(920, "1001", "1001-1008") == "1001-1008"
  expect run(920, "950,990", "960,1001") == "950-960,990-1001"
  expect run(920, "900-1100", "1001,1003") == "1001,1003"
}

test "a state after the frame, or before the start, is no help" {
  expect run(920, "1002,2000", "1001-1008") == "920-1008"
  expect run(920, "900", "1001") == "920-1001"
}

import ./samples { comp_over, during, explosion, flow_of, frames_of, plan_of, plate, retimed }

const cut = Cut { first: 1001, last: 1008 }

fn owed(linked: Flow) -> List<Text> {
  plan_of(linked, cut).departments.map((name, owed) => "{name} {json.encode(owed)}")
}

test "each department owes what's required and isn't delivered" {
  done: List<(Name, Str, Str)> = [("comp", "1-2000", ""), ("smoke", "921-999,1003", "")]
  expect owed(flow_of(explosion, done)) == [
    `fx {"count":5,"missing":{"smoke":"1000-1002,1004-1005"}}`,
    `matchmove {"count":85,"missing":{"track":"921-1005"}}`,
  ]
}

test "a department's elements are counted together, and a plate can be owed" {
  revised =
    explosion.replace(`"900-1100"`, `"900-1100","department":"scan"`).replace("matchmove", "fx")
  expect owed(flow_of(revised))[1..] == [
    `fx {"count":170,"missing":{"smoke":"921-1005","track":"921-1005"}}`,
    `scan {"count":89,"missing":{"plate":"921-1009"}}`,
  ]
}

test "frames that were never filmed are refused, whatever has been delivered" {
  linked = flow_of(explosion.replace("900-1100", "900-1007"), [("comp", "1-2000", "")])
  expect plan_of(linked, cut) fails Refusal.shortage(Shortage {
    reason: :never_filmed,
    element: "plate",
    frames: frames_of("1008-1009"),
    chain: [
      ChainStep { element: "comp", frame: 1007 },
      ChainStep { element: "plate", frame: 1008 },
    ],
  })
}

test "other frames that can't exist have reasons of their own" {
  late_start = flow_of(explosion.replace("921", "1002"))
  expect plan_of(late_start, cut) fails Refusal.shortage(Shortage {
    reason: :before_simulation_start,
    ..,
  })

  too_fast = flow_of(explosion.replace("1/2", "1000000000"))
  expect plan_of(too_fast, cut) fails Refusal.shortage(Shortage { reason: :frame_out_of_range, .. })
}

// A comp that eases the plate in, with one input for each of `count` frames from 1001.
fn ramp(count: Int) -> Text {
  pieces = List.filled_by(count, i => {
    frame = 1001 + i
    during(frame, frame, retimed("plate", at: frame, shows: i * i / count))
  })

  comp_over([plate("plate", "0-999")], pieces)
}

test "a speed ramp of thirty seconds has a plan" {
  plan = plan_of(flow_of(ramp(720)), Cut { first: 1001, last: 1720 })
  expect plan.departments["comp"].count == 720
}

test "a speed ramp's cut can grow to all that's delivered" {
  linked = flow_of(ramp(760), [("comp", "1001-1760", "")])
  expect plan_of(linked, Cut { first: 1001, last: 1600 }).free_extension.tail == 160
}

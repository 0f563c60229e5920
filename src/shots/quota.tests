import ../samples { even_frames, frames_of, work_of }

test "the quota on separate runs is for the whole shot, and filling gaps makes room" {
  var shot = boom()
  shot.deliver_one(track, Work { frames: even_frames(max_runs - 1) })
  shot.deliver_one(comp, work_of("1-3"))
  expect shot.deliver_one(comp, work_of("5")) fails :too_fragmented
  expect shot.withdraw(comp, work_of("2")) fails :too_fragmented

  shot.deliver_one(track, work_of("1"))
  shot.deliver_one(comp, work_of("5"))
  expect shot.progress_of("comp").good.frames == frames_of("1-3,5")
}

test "stale runs count for the quota" {
  var shot = boom()
  shot.progress["track"] = Progress { stale: Work { frames: even_frames(max_runs - 1) } }
  shot.progress["smoke"] = Progress { stale: work_of("", "990") }
  expect shot.deliver_one(comp, work_of("5")) fails :too_fragmented

  shot.withdraw(smoke, work_of("", "990"))
  shot.deliver_one(comp, work_of("5"))
}

test "a redo is refused if it splits other work into too many runs, but not for its own" {
  var shot = boom()
  shot.deliver_one(track, work_of("0-1000000"))
  shot.deliver_one(track, Work { frames: even_frames(max_runs) }, is_redo: true)
  expect shot.progress_of("track") == Progress { good: work_of("0-1000000") }

  plate = samples.plate("plate", "0-1000000")
  shot.definition.elements[0] = plate
  expect shot.deliver_one(
    plate,
    Work { frames: even_frames(max_runs / 2) },
    is_redo: true,
  ) fails :too_fragmented
}

test "a batch is refused whole, and is only held to the quota as a whole" {
  var shot = boom()
  shot.deliver_one(track, Work { frames: even_frames(max_runs) })
  before = copy shot
  expect shot.deliver(batch_of([("track", "1"), ("smoke", "920")])) fails :impossible_frames(
    "smoke",
    _,
  )
  expect shot.deliver(batch_of([("track", "1"), ("comp", "5,7")])) fails :too_fragmented
  expect shot == before

  // The track's frame joins two runs, which makes room for the comp's.
  shot.deliver(batch_of([("comp", "5"), ("track", "1")]))
  expect shot.progress_of("comp").good.frames == frames_of("5")
}

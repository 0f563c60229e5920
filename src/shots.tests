import ./samples { even_frames, explosion, frames_of, work_of }

const parts = json.decode<List<Element>>(explosion)
const track = parts[1]
const smoke = parts[2]
const comp = parts[3]

fn boom() -> Shot {
  cut = Cut { first: 1001, last: 1008 }
  Shot { definition: Definition { name: "boom", cut, output: "comp", elements: parts } }
}

fn Shot.deliver_one(edit self, element: Element, work: Work, is_redo: Bool = false) {
  @deliver(Map.of_pairs([(element.name(), work)]), is_redo)
}

test "the quota on separate runs is for the whole shot, and filling gaps makes room" {
  var shot = boom()
  shot.deliver_one(track, Work { frames: even_frames(max_spans - 1) })
  shot.deliver_one(comp, work_of("1-3"))
  expect shot.deliver_one(comp, work_of("5")) fails :too_fragmented
  expect shot.withdraw(comp, work_of("2")) fails :too_fragmented

  shot.deliver_one(track, work_of("1"))
  shot.deliver_one(comp, work_of("5"))
  expect shot.progress_of("comp").good.frames == frames_of("1-3,5")
}

test "stale runs count for the quota" {
  var shot = boom()
  shot.progress["track"] = Progress { stale: Work { frames: even_frames(max_spans - 1) } }
  shot.progress["smoke"] = Progress { stale: work_of("", "990") }
  expect shot.deliver_one(comp, work_of("5")) fails :too_fragmented

  shot.withdraw(smoke, work_of("", "990"))
  shot.deliver_one(comp, work_of("5"))
}

test "an element can't be renamed while it has stale work" {
  var shot = boom()
  shot.progress["smoke"] =
    each(Progress { stale: work_of("990") }, Progress { stale: work_of("", "990") })
  renamed = json.decode<Elements>(explosion.replace("smoke", "fire"))
  expect shot.revise("comp", renamed) fails :has_work("smoke")
}

test "a redo is refused if it splits other work into too many runs, but not for its own" {
  var shot = boom()
  shot.deliver_one(track, work_of("0-1000000"))
  shot.deliver_one(track, Work { frames: even_frames(max_spans) }, is_redo: true)
  expect shot.progress_of("track") == Progress { good: work_of("0-1000000") }

  plate = samples.plate("plate", "0-1000000")
  shot.definition.elements[0] = plate
  expect shot.deliver_one(
    plate,
    Work { frames: even_frames(max_spans / 2) },
    is_redo: true,
  ) fails :too_fragmented
}

fn batch_of(sent: [(Name, Str)]) -> Batch { Map.of(sent, part => (part.0, work_of(part.1))) }

test "new pictures of several elements spoil their readers, but not each other" {
  var shot = boom()
  shot.progress["track"] = Progress { stale: work_of("1003") }
  shot.progress["smoke"] = Progress { good: work_of("1004"), stale: work_of("1001,1003") }
  shot.progress["comp"] = Progress { good: work_of("1001-1008") }

  var sent: List<(Name, Str)> = [("track", "1003"), ("smoke", "1001,1003")]
  if each(false, true) { sent.reverse() }
  shot.deliver(batch_of(sent))
  expect shot.progress_of("track") == Progress { good: work_of("1003") }
  expect shot.progress_of("smoke")
    == Progress { good: work_of("1001,1003"), stale: work_of("1004") }
  expect shot.progress_of("comp")
    == Progress { good: work_of("1003"), stale: work_of("1001-1002,1004-1008") }
}

test "a batch is refused whole, and is only held to the quota as a whole" {
  var shot = boom()
  shot.deliver_one(track, Work { frames: even_frames(max_spans) })
  before = copy shot
  expect shot.deliver(batch_of([("track", "1"), ("smoke", "920")])) fails :impossible_frames(
    "smoke",
    _,
  )
  expect shot.deliver(batch_of([("track", "1"), ("comp", "5,7")])) fails :too_fragmented
  expect shot == before

  // The track's frame joins two runs, which makes room for the comp's.
  shot.deliver(batch_of([("comp", "5"), ("track", "1")]))
  expect shot.progress_of("comp").good.frames == frames_of("5")
}

import ./frames { Span }
import ./samples { explosion, frames_of }

const parts = json.decode<List<Element>>(explosion)
const track = parts[1]
const smoke = parts[2]
const comp = parts[3]

fn boom() -> Shot {
  cut = Cut { first: 1001, last: 1008 }
  Shot { definition: Definition { name: "boom", cut, output: "comp", elements: parts } }
}

fn even_frames(count: Int) -> Frames {
  Frames.of(List.filled_by(count, i => Span { first: 2 * i, last: 2 * i }))
}

test "the quota on separate runs is for the whole shot, and filling gaps makes room" {
  var shot = boom()
  shot.deliver(track, Work { frames: even_frames(max_spans - 1) })
  shot.deliver(comp, Work { frames: frames_of("1-3") })
  expect shot.deliver(comp, Work { frames: frames_of("5") }) fails :too_fragmented
  expect shot.withdraw(comp, Work { frames: frames_of("2") }) fails :too_fragmented

  shot.deliver(track, Work { frames: frames_of("1") })
  shot.deliver(comp, Work { frames: frames_of("5") })
  expect shot.progress_of("comp").delivered == frames_of("1-3,5")
}

test "stale runs count for the quota" {
  var shot = boom()
  shot.progress["track"] = Progress { stale: even_frames(max_spans - 1) }
  shot.progress["smoke"] = Progress { stale_states: frames_of("990") }
  expect shot.deliver(comp, Work { frames: frames_of("5") }) fails :too_fragmented

  shot.withdraw(smoke, Work { saved_states: frames_of("990") })
  shot.deliver(comp, Work { frames: frames_of("5") })
}

test "an element can't be renamed while it has stale work" {
  var shot = boom()
  shot.progress["smoke"] =
    each(Progress { stale: frames_of("990") }, Progress { stale_states: frames_of("990") })
  renamed = json.decode<Elements>(explosion.replace("smoke", "fire"))
  expect shot.revise("comp", renamed) fails :has_work("smoke")
}

test "a redo is refused if it splits other work into too many runs, but not for its own" {
  var shot = boom()
  shot.deliver(track, Work { frames: frames_of("0-1000000") })
  shot.deliver(track, Work { frames: even_frames(max_spans) }, is_redo: true)
  expect shot.progress_of("track") == Progress { delivered: frames_of("0-1000000") }

  plate = Element.plate(elements.Plate { name: "plate", filmed: frames_of("0-1000000") })
  expect shot.deliver(
    plate,
    Work { frames: even_frames(max_spans / 2) },
    is_redo: true,
  ) fails :too_fragmented
}

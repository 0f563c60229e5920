import ./frames { Span }
import ./samples { explosion, frames_of }

test "the quota on separate runs is for the whole shot, and filling gaps makes room" {
  elements = json.decode<List<Element>>(explosion)
  (track, comp) = (elements[1], elements[3])
  var shot = Shot {
    definition: Definition {
      name: "boom",
      cut: Cut { first: 1, last: 9 },
      output: "comp",
      elements,
    },
  }

  evens = Frames.of(List.filled_by(max_spans - 1, i => Span { first: 2 * i, last: 2 * i }))
  shot.deliver(track, Progress { delivered: evens })
  shot.deliver(comp, Progress { delivered: frames_of("1-3") })
  expect shot.deliver(comp, Progress { delivered: frames_of("5") }) fails :too_fragmented
  expect shot.withdraw(comp, Progress { delivered: frames_of("2") }) fails :too_fragmented

  shot.deliver(track, Progress { delivered: frames_of("1") })
  shot.deliver(comp, Progress { delivered: frames_of("5") })
  expect shot.progress_of("comp").delivered == frames_of("1-3,5")
}

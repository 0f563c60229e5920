// Shots, and parts of shots, that several modules' tests use.
import json
import ./elements { Element, Plate, Render }
import ./flow { Flow }
import ./frames { Frame, Frames, Span }
import ./links { During, Link, Retime }
import ./names { Name }
import ./plans { Plan, Preview }
import ./speed { Speed }
import ./tracing { Cut }
import ./work { Progress, Work }

// The comp reads the plate with a frame of blur, and smoke in slow motion. The smoke starts at 921,
// and collides with a matchmove of the plate.
pub const explosion: Str = `
  [
    {"name":"plate","kind":"plate","filmed":"900-1100"},
    {"name":"track","kind":"render","department":"matchmove","inputs":[{"from":"plate"}]},
    {"name":"smoke","kind":"simulation","department":"fx","start":921,"inputs":[{"from":"track"}]},
    {"name":"comp","kind":"render","department":"comp","inputs":[
      {"from":"plate","before":1,"after":1},
      {"from":"smoke","retime":{"at":1001,"shows":1001,"speed":"1/2","blend":true}}]}
  ]
  `

pub fn frames_of(text: Str) -> Frames { Frames.read(text) else panic("not frames") }

pub fn work_of(frames: Str, saved_states: Str = "") -> Work {
  Work { frames: frames_of(frames), saved_states: frames_of(saved_states) }
}

// That many separate runs: 0, 2, 4 and so on.
pub fn even_frames(count: Int) -> Frames {
  Frames.of(List.filled_by(count, i => Span { first: 2 * i, last: 2 * i }))
}

pub fn retimed(from: Name, at: Frame, shows: Frame, speed: Str = "1", blend: Bool = false) -> Link {
  parsed = Speed.read(speed) else panic("not a speed")
  Link { from, retime: Retime { at, shows, speed: parsed, blend } }
}

// The input is only read by its user's frames from `first` to `last`.
pub fn during(first: Frame, last: Frame, input: Link) -> Link {
  Link { ..input, during: During { first, last } }
}

pub fn plate(name: Name, filmed: Str) -> Element {
  :plate(Plate { name, filmed: frames_of(filmed) })
}

pub fn render(name: Name, inputs: [Link] = []) -> Element {
  :render(Render { name, department: "fx", inputs })
}

// The JSON of the `sources`, and of an element named "comp" that has these inputs.
pub fn comp_over(sources: [Element], inputs: [Link]) -> Text {
  json.encode(sources + [Element.render(Render { name: "comp", department: "comp", inputs })])
}

pub fn elements_of(text: Str) -> List<Element> { json.decode_strict<List<Element>>(text) }

// The output is "comp". Each of `done` has an element, its delivered frames and its saved states.
pub fn flow_of(elements: Str, done: [(Name, Str, Str)] = []) -> Flow {
  var progress = Map<Name, Progress>()
  for (name, delivered, saved) in done {
    progress[name] = Progress { good: work_of(delivered, saved) }
  }

  Flow.of("comp", elements_of(elements), progress)
}

// These two are for a shot that has just been added, and so is at version 1.
pub fn plan_of(linked: Flow, cut: Cut) -> Plan { Plan.of(linked, cut, version: 1) }

pub fn preview_of(linked: Flow, saved: Cut, proposed: Cut) -> Preview {
  Preview.of(linked, saved, proposed, version: 1)
}

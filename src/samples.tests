// Shots that several modules' tests use.
import json
import ./elements { Element, Progress }
import ./flow { Flow }
import ./frames { Frames }
import ./names { Name }

// The comp reads the plate with a frame of blur, and smoke in slow motion. The smoke starts at 921,
// and collides with a matchmove of the plate.
pub const explosion: Str = `
  [
    {"name":"plate","kind":"plate","filmed":"900-1100"},
    {"name":"track","kind":"render","department":"matchmove","inputs":[{"from":"plate"}]},
    {"name":"smoke","kind":"simulation","department":"fx","start":921,"inputs":[{"from":"track"}]},
    {"name":"comp","kind":"render","department":"comp","inputs":[
      {"from":"plate","before":1,"after":1},
      {"from":"smoke","retime":{"at":1001,"shows":1001,"speed":"1/2","blend":true}}]}
  ]
  `

pub fn frames_of(text: Str) -> Frames { Frames.read(text) else panic("not frames") }

// The output is "comp". Each of `done` has an element, its delivered frames and its saved states.
pub fn flow_of(elements: Str, done: [(Name, Str, Str)] = []) -> Flow {
  var progress = Map<Name, Progress>()
  for (name, delivered, saved) in done {
    progress[name] = Progress { delivered: frames_of(delivered), saved_states: frames_of(saved) }
  }

  Flow.of("comp", json.decode_strict<List<Element>>(elements), progress)
}

// The JSON of `count` things, in each of which "#" is replaced by its number.
pub fn numbered(count: Int, template: Str) -> Text {
  List.filled_by(count, i => template.replace("#", "{i}")).join(",")
}

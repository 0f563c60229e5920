import json
import ./samples { explosion, numbered }

fn elements_of(text: Str) -> List<Element> { json.decode_strict<List<Element>>(text) }

fn comp_with(inputs: Str) -> List<Element> {
  elements_of(
    `[{"name":"comp","kind":"render","department":"comp","inputs":[@]}]`.replace("@", inputs)
  )
}

fn shown(changed: ByElement?) -> Text {
  (changed else return "over the quota").map((name, set) => "{name} {set}").join(";")
}

fn changed_by(before: Str, after: Str) -> Text {
  shown(changed_frames(comp_with(before), comp_with(after)))
}

fn retimed(retime: Str) -> Text { `{"from":"a","retime":{@}}`.replace("@", retime) }

const plain: Str = `{"from":"a"}`
const everywhere: Str = "comp -10000000-10000000"

test "a plain input is one at normal speed with no blend, wherever that's anchored" {
  expect changed_by(plain, retimed(`"at":7,"shows":7,"speed":"3/3"`)) == ""
  expect changed_by(plain, retimed(`"at":7,"shows":7,"blend":true`)) == everywhere
}

test "a position that rounds to the same frame is still another position" {
  expect changed_by(
    retimed(`"at":0,"shows":0,"speed":0`),
    retimed(`"at":0,"shows":0,"speed":"1/1000000000"`),
  ) == "comp -10000000--1,1-10000000"
}

test "speeds that a float can't tell apart differ, and the largest numbers don't overflow" {
  one = retimed(`"at":-10000000,"shows":10000000,"speed":"999999999/1000000000"`)
  other = retimed(`"at":-10000000,"shows":10000000,"speed":"999999998/999999999"`)
  expect changed_by(one, other) == "comp -9999999-10000000"
}

test "an input that's added where another has the same position doesn't change that frame" {
  held = `{"from":"a","during":{"first":1,"last":9},"retime":{"at":0,"shows":5,"speed":0}}`
  expect changed_by(plain, "{plain},{held}") == "comp 1-4,6-9"
  expect changed_by("{plain},{held}", plain) == "comp 1-4,6-9"
}

test "what's filmed and who does the work change no frame, and a start changes them all" {
  before = elements_of(explosion)
  moved = elements_of(explosion.replace("900-1100", "1-5").replace("fx", "cloth"))
  expect shown(changed_frames(before, moved)) == ""
  expect shown(changed_frames(before, elements_of(explosion.replace("921", "922"))))
    == "smoke -10000000-10000000"
}

test "a simulation's inputs change no frame before its start" {
  blurred = explosion.replace(`"from":"track"`, `"from":"track","after":1`)
  expect shown(changed_frames(elements_of(explosion), elements_of(blurred))) == "smoke 921-10000000"
}

test "the quota counts pairs of inputs that overlap, from both sides" {
  before = numbered(1000, retimed(`"at":0,"shows":#`))
  expect changed_by(before, numbered(1000, retimed(`"at":-5000,"shows":#`))) == everywhere
  expect changed_by(before, numbered(1001, retimed(`"at":-5000,"shows":#`))) == "over the quota"
}

test "it doesn't count repeats, inputs that are kept, or pieces that are apart" {
  expect changed_by(numbered(2000, plain), numbered(2000, retimed(`"at":0,"shows":1`)))
    == everywhere

  kept = numbered(2000, retimed(`"at":0,"shows":#`))
  expect changed_by(kept, "{plain},{kept}") == ""

  piece = `{"from":"a","during":{"first":#,"last":#},"retime":{"at":#,"shows":@}}`
  expect changed_by(
    numbered(2000, piece.replace("@", "7")),
    numbered(2000, piece.replace("@", "#")),
  ) == "comp 0-6,8-1999"
}

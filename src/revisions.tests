import ./samples { comp_over, during, elements_of, explosion, retimed }

fn shown(changed: ByElement?) -> Text {
  (changed else return "over the quota").map((name, set) => "{name} {set}").join(";")
}

fn changed_by(before: [Link], after: [Link]) -> Text {
  shown(changed_frames(elements_of(comp_over([], before)), elements_of(comp_over([], after))))
}

const plain = Link { from: "a" }
const everywhere: Str = "comp -10000000-10000000"

test "a plain input is one at normal speed with no blend, wherever that's anchored" {
  expect changed_by([plain], [retimed("a", at: 7, shows: 7, speed: "3/3")]) == ""
  expect changed_by([plain], [retimed("a", at: 7, shows: 7, blend: true)]) == everywhere
}

test "a position that rounds to the same frame is still another position" {
  expect changed_by(
    [retimed("a", at: 0, shows: 0, speed: "0")],
    [retimed("a", at: 0, shows: 0, speed: "1/1000000000")],
  ) == "comp -10000000--1,1-10000000"
}

test "speeds that a float can't tell apart differ, and the largest numbers don't overflow" {
  one = retimed("a", at: -10000000, shows: 10000000, speed: "999999999/1000000000")
  other = retimed("a", at: -10000000, shows: 10000000, speed: "999999998/999999999")
  expect changed_by([one], [other]) == "comp -9999999-10000000"
}

test "an input that's added where another has the same position doesn't change that frame" {
  held = during(1, 9, retimed("a", at: 0, shows: 5, speed: "0"))
  expect changed_by([plain], [plain, held]) == "comp 1-4,6-9"
  expect changed_by([plain, held], [plain]) == "comp 1-4,6-9"
}

test "what's filmed and who does the work change no frame, and a start changes them all" {
  before = elements_of(explosion)
  moved = elements_of(explosion.replace("900-1100", "1-5").replace("fx", "cloth"))
  expect shown(changed_frames(before, moved)) == ""
  expect shown(changed_frames(before, elements_of(explosion.replace("921", "922"))))
    == "smoke -10000000-10000000"
}

test "a simulation's inputs change no frame before its start" {
  blurred = explosion.replace(`"from":"track"`, `"from":"track","after":1`)
  expect shown(changed_frames(elements_of(explosion), elements_of(blurred))) == "smoke 921-10000000"
}

// That many inputs, each a frame ahead of the last.
fn staggered(count: Int, at: Int) -> List<Link> {
  List.filled_by(count, i => retimed("a", at: at, shows: i))
}

test "the quota counts pairs of inputs that overlap, from both sides" {
  before = staggered(1000, at: 0)
  expect changed_by(before, staggered(1000, at: -5000)) == everywhere
  expect changed_by(before, staggered(1001, at: -5000)) == "over the quota"
}

test "the quota doesn't count repeats, inputs that are kept, or pieces that are apart" {
  expect changed_by(List.filled(2000, plain), List.filled(2000, retimed("a", at: 0, shows: 1)))
    == everywhere

  kept = staggered(2000, at: 0)
  expect changed_by(kept, [plain] + kept) == ""

  expect changed_by(
    List.filled_by(2000, i => during(i, i, retimed("a", at: i, shows: 7))),
    List.filled_by(2000, i => during(i, i, retimed("a", at: i, shows: i))),
  ) == "comp 0-6,8-1999"
}

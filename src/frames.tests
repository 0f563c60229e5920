import ./samples { frames_of }

expect "{frames_of("1060, 1001-1020,1010-1047,1048")}" == "1001-1048,1060"
expect "{frames_of("-20--5,-1-3")}" == "-20--5,-1-3"
expect frames_of("").is_empty()
expect frames_of("-10000000-10000000").count() == 20_000_001
expect "{frames_of("1-10,20-30").minus(frames_of("0-1,5,9-21,30-40"))}" == "2-4,6-8,22-29"

test "text that isn't a set of frames is refused" {
  text = each(
    "5-1",
    "1,",
    ",",
    "-",
    "--1",
    "1-",
    "1-2-3",
    "1.5",
    "x",
    "10000001",
    "-10000001",
    "0-10000001",
    "-9223372036854775808",
    "99999999999999999999",
  )
  expect Frames.read(text) is none
}

type Small = Int where -12 <= it <= 12

fn from_ends(ends: [(Small, Small)]) -> Frames {
  Frames.of(ends.map(((a, b)) => Span { first: min(a, b), last: max(a, b) }))
}

test "a set reads back from its text" (ends: List<(Small, Small)>) {
  set = from_ends(ends)
  expect frames_of("{set}") == set
}

test "sets agree with a frame-by-frame count" (a: List<(Small, Small)>, b: List<(Small, Small)>) {
  var either = 0, only_a = 0
  for frame in -12..=12 {
    in_a = a.any(((x, y)) => min(x, y) <= frame <= max(x, y))
    in_b = b.any(((x, y)) => min(x, y) <= frame <= max(x, y))
    if in_a or in_b { either += 1 }
    if in_a and not in_b { only_a += 1 }
  }

  expect from_ends(a).union(from_ends(b)).count() == either
  expect from_ends(a).minus(from_ends(b)).count() == only_a
}

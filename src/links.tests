import ./samples { frames_of }

fn link_with(fields: Str) -> Link { json.decode_strict<Link>("\{\"from\":\"plate\",{fields}}") }

// The frames of the input that `wanted` reads, through a link with these JSON fields.
fn needed(wanted: Str, fields: Str) -> Text {
  var needs = List<Span>()
  link_with(fields).add_needs(frames_of(wanted), edit needs)
  "{Frames.of(needs)}"
}

test "blur reads the neighbors" {
  expect needed("10-12,20", `"before":2,"after":1`) == "8-13,18-21"
}

test "slow motion reads fewer frames, and one more if it blends" {
  expect needed("10-13", `"retime":{"at":10,"shows":50,"speed":"1/2"}`) == "50-51"
  expect needed("10-13", `"retime":{"at":10,"shows":50,"speed":0.5,"blend":true}`) == "50-52"
  expect needed("10-14", `"retime":{"at":10,"shows":50,"speed":"1/2","blend":true}`) == "50-52"
}

test "a position before the anchor, or before zero, rounds to the earlier frame" {
  expect needed("9", `"retime":{"at":10,"shows":0,"speed":"1/3"}`) == "-1"
  expect needed("9", `"retime":{"at":10,"shows":0,"speed":"1/3","blend":true}`) == "-1-0"
}

test "a speed that a float can't hold lands exactly" {
  expect needed("100", `"retime":{"at":0,"shows":0,"speed":0.29,"blend":true}`) == "29"
}

test "fast motion skips frames, unless blur fills them in" {
  expect needed("0-3", `"retime":{"at":0,"shows":0,"speed":"2"}`) == "0,2,4,6"
  expect needed("0-3", `"retime":{"at":0,"shows":0,"speed":"2"},"after":1`) == "0-7"
}

test "a held frame is the only one read" {
  expect needed("1-100", `"retime":{"at":1,"shows":42,"speed":"0","blend":true}`) == "42"
}

test "reverse motion reads backward" {
  expect needed("10-12", `"retime":{"at":10,"shows":50,"speed":"-3/2"}`) == "47-48,50"
}

test "one side of a dissolve is only read while it's seen" {
  expect needed("1-20", `"during":{"last":12}`) == "1-12"
  expect needed("1-20", `"during":{"first":8},"before":1`) == "7-20"
  expect needed("1-20", `"during":{"first":30,"last":40}`) == ""
}

test "the largest numbers don't overflow" {
  retime = `"retime":{"at":-10000000,"shows":10000000,"speed":"1000000000"}`
  expect needed("10000000", retime) == "20000000010000000"
}

// The first of `wanted` that reads `source`, through a link with these JSON fields.
fn reader(wanted: Str, fields: Str, source: Int) -> Int? {
  link_with(fields).first_to_read(frames_of(wanted), source)
}

test "a frame's first reader is found among millions, whichever way the input plays" {
  all = "-10000000-10000000"
  expect reader(all, `"after":2`, 9_000_000) == 8_999_998
  expect reader(all, `"retime":{"at":0,"shows":0,"speed":"1/3"}`, 3_000_000) == 9_000_000
  expect reader(all, `"retime":{"at":0,"shows":0,"speed":"-1/3"}`, -3_000_000) == 8_999_998
  expect reader(all, `"retime":{"at":0,"shows":7,"speed":"0"},"during":{"first":5}`, 7) == 5
  expect reader(all, `"retime":{"at":0,"shows":0,"speed":"2"}`, 9_000_001) is none
  expect reader("1-5,8-20", `"before":1`, 7) == 8
}

// The user's frames that read any of `sources`, through a link with these JSON fields.
fn readers_of(sources: Str, fields: Str) -> Text {
  var readers = List<Span>()
  _ = link_with(fields).add_readers(frames_of(sources), edit readers)
  "{Frames.of(readers)}"
}

test "a frame's readers are found through blur, slow motion, reverse and a hold" {
  expect readers_of("10,20", `"before":2,"after":1`) == "9-12,19-22"
  expect readers_of("51", `"retime":{"at":10,"shows":50,"speed":"1/2"}`) == "12-13"
  expect readers_of("51", `"retime":{"at":10,"shows":50,"speed":"1/2","blend":true}`) == "11-13"
  expect readers_of("47-49", `"retime":{"at":10,"shows":50,"speed":"-3/2"}`) == "11-12"

  held = `"retime":{"at":1,"shows":42,"speed":"0","blend":true},"during":{"first":5}`
  expect readers_of("42", held) == "5-10000000"
  expect readers_of("1-41,43", held) == ""
}

test "fast motion doesn't read the frames that it skips, and a run's readers are one run" {
  double = `"retime":{"at":0,"shows":0,"speed":"2"}`
  expect readers_of("3", double) == ""
  expect readers_of("-10000000-10000000", double) == "-5000000-5000000"
}

test "readers stop at the end of the frame numbers, and the largest numbers don't overflow" {
  all = "-10000000-10000000"
  slowest = `"retime":{"at":-10000000,"shows":10000000,"speed":"-1/1000000000"}`
  expect readers_of(all, slowest + `,"before":10000000,"after":10000000`) == all
  expect readers_of(all, `"retime":{"at":7,"shows":0,"speed":"1000000000"}`) == "7"
}

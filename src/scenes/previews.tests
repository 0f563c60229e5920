// Previews of a cut that isn't saved.
import random
import ../main { admin, with_server }
import ./requests { add_artist, add_shot }

with main

// A query's parameter as it's sent, and what a reader would take it to say.
data Parameter { sent: Text, name: Text, frame: Int? }

// The two names, other ways to encode them, and near misses, each with a frame and with none.
fn random_parameter(edit rng: random.Rng) -> Parameter {
  right: List<(Text, Text)> = [
    ("first", "first"),
    ("last", "last"),
    ("%66irst", "first"),
    ("la%73t", "last"),
  ]
  wrong: List<(Text, Text)> = [
    ("Last", "Last"),
    ("las", "las"),
    ("firsts", "firsts"),
    ("last%5B%5D", "last[]"),
    ("last.0", "last.0"),
    ("+first", " first"),
    ("last%3D1016", "last=1016"),
    ("limit", "limit"),
  ]

  (spelled, name) = if rng.below(4) > 0 { right[rng.below(4)] } else { wrong[rng.below(8)] }
  frame = if name == "first" { 990 + rng.below(11) } else { 1009 + rng.below(11) }
  match rng.below(12) {
    0 => Parameter { sent: spelled, name, frame: none }
    1 => Parameter { sent: "{spelled}=", name, frame: none }
    2 => Parameter { sent: "{spelled}=+", name, frame: none }
    else => Parameter { sent: "{spelled}={frame}", name, frame }
  }
}

test "a preview shows what a cut would add, and saves nothing" {
  with_server(() => {
    add_shot("boom")
    ann = add_artist("ann", "fx")
    before = ann.get("/shots/boom/plan").body
    preview = ann.get("/shots/boom/preview?last=1016")
    expect preview.json_at("cut") == `{"first":1001,"last":1016}`
    expect preview.json_at("new_work.fx") == `{"count":4,"missing":{"smoke":"1006-1009"}}`
    expect preview.json_at("departments.fx") == `{"count":89,"missing":{"smoke":"921-1009"}}`
    expect preview.json_at("free_extension.cut") == `{"first":1001,"last":1008}`
    expect ann.get("/shots/boom/preview?first=1003").json_at("new_work") == "\{}"
    expect ann.get("/shots/boom/preview?last=1100").text_at("code") == "never_filmed"
    expect ann.get("/shots/boom/preview?last=1000").status() == 400
    expect ann.get("/shots/boom/plan").body == before
  })
}

test "a preview that overshoots through slow motion and a simulation is refused with its chain" {
  with_server(() => {
    add_shot("boom")
    refused = admin().get("/shots/boom/preview?last=1000000")
    expect refused.status() == 422 and refused.text_at("code") == "never_filmed"
    expect refused.text_at("element") == "plate" and refused.text_at("frames") == "1101-1000001"
    expect refused.json_at("chain")
      == `[{"element":"comp","frame":1200},{"element":"smoke","frame":1101},`
        + `{"element":"track","frame":1101},{"element":"plate","frame":1101}]`
  })
}

test "each side of a dissolve is owed while it's seen, and a preview can't outrun either" {
  dissolve = `
    [
      {"name":"a","kind":"plate","filmed":"1001-1005","department":"scan"},
      {"name":"b","kind":"plate","filmed":"1-7","department":"scan"},
      {"name":"comp","kind":"render","department":"comp","inputs":[
        {"from":"a","during":{"last":1005}},
        {"from":"b","during":{"first":1004},"retime":{"at":1004,"shows":1}}]}
    ]
    `
  with_server(() => {
    add_shot("dissolve", dissolve)
    plan = admin().get("/shots/dissolve/plan")
    expect plan.int_at("departments.scan.count") == 10
    expect plan.text_at("departments.scan.missing.a") == "1001-1005"
    expect plan.text_at("departments.scan.missing.b") == "1-5"

    refused = admin().get("/shots/dissolve/preview?last=1011")
    expect refused.status() == 422 and refused.text_at("code") == "never_filmed"
    expect refused.json_at("chain") == `[{"element":"comp","frame":1011},{"element":"b","frame":8}]`
  })
}

test "a mistyped preview is refused, and doesn't say that the frames are free" {
  with_server(() => {
    add_shot("boom")
    for (query, field) in [
      ("lsat=1016", "lsat"),
      ("first=1000&lsat=1016", "lsat"),
      ("tail=8", "tail"),
      ("last=", "last"),
    ] {
      refused = admin().get("/shots/boom/preview?{query}")
      expect refused.status() == 400 and refused.text_at("field") == field
    }

    saved = admin().get("/shots/boom/preview")
    expect saved.status() == 200 and saved.json_at("cut") == `{"first":1001,"last":1008}`
    expect saved.json_at("new_work") == "\{}"
    expect admin().get("/shots/boom/preview?last=1016").json_at("new_work")
      == `{"comp":{"count":8,"missing":{"comp":"1009-1016"}},`
        + `"fx":{"count":4,"missing":{"smoke":"1006-1009"}},`
        + `"matchmove":{"count":4,"missing":{"track":"1006-1009"}}}`
  })
}

test "a preview answers for just the cut that was asked about, or names a parameter at fault" {
  set_time_limit(120s)
  with_server(() => {
    add_shot("boom")
    var rng = random.new(1), answered = 0, refused = 0
    for _ in 0..300 {
      var asked = List<Parameter>()
      for _ in 0..=rng.below(3) { asked.push(random_parameter(edit rng)) }
      reply = admin().get("/shots/boom/preview?" + asked.map(one => one.sent).join("&"))
      faulty = asked.filter(one => {
        one.name is not ("first" | "last")
          or one.frame is none
          or asked.count(other => other.name == one.name) > 1
      })

      if faulty.is_empty() {
        for (end, saved) in [("first", 1001), ("last", 1008)] {
          expect reply.int_at("cut.{end}")
            == (asked.first_where(one => one.name == end)?.frame else saved)
        }

        answered += 1
      } else {
        expect reply.status() == 400 and faulty.any(one => one.name == reply.text_at("field"))
        refused += 1
      }
    }

    expect answered > 50 and refused > 50
  })
}

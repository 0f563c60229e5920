// These tests run the real server beside an empty database, on a simulated network and clock.
import json
import random
import sql
import tasks
import server/access_test { Customer }
import server/db { Schema }
import server/scenarios {
  Reply, TestClient, anonymous, as_user, becomes_true, day, kill, start, wait,
}
import server/test_db
import ./history
import ./model
import ./samples { explosion }
import ./scenes/requests {
  add_artist, add_delivered_shot, add_shot, add_shot_with_embers, deliver, finish, is_conflict,
  revise, revision_json, send, set_cut, shot_json, stale_in, with_field, withdraw,
}

with main

test "only coordinators hand out tokens, and a new token ends the last one" {
  with_server(() => {
    ann = add_artist("ann", "fx")
    expect ann.get("/shots").int_at("items.size") == 0
    expect anonymous().get("/shots").status() == 401
    expect ann.post("/accounts", `{"name":"bo","role":"coordinator"}`).status() == 403
    expect ann.post("/accounts/2/token", "").status() == 403
    expect admin().post("/accounts/2/token", "").status() == 201
    expect ann.get("/shots").status() == 401
  })
}

test "the admin gets no token besides ADMIN_TOKEN, which a request can't end" {
  with_server(() => {
    refused = admin().post("/accounts/1/token", "")
    expect is_conflict(refused, "token_is_a_setting")
    expect admin().get("/shots").status() == 200
  })
}

test "an artist has a department, and a coordinator has none" {
  with_server(() => {
    expect admin().post("/accounts", `{"name":"bo","role":"artist"}`).status() == 400
    expect admin()
        .post("/accounts", `{"name":"bo","role":"coordinator","department":"fx"}`)
        .status()
      == 400
    expect admin().post("/accounts", `{"name":"bo","role":"coordinator"}`).status() == 201
  })
}

test "a shot is saved with its plan, and outlasts a restart" {
  with_server(() => {
    added = admin().post("/shots", shot_json("boom"))
    expect added.status() == 201
    expect added.json_at("departments.fx") == `{"count":85,"missing":{"smoke":"921-1005"}}`
    expect added.text_at("elements.plate.required") == "921-1009"

    restart()
    ann = add_artist("ann", "fx")
    expect ann.get("/shots/boom/plan").body == added.body
    expect ann.get("/shots").json_at("items") == `[{"name":"boom"}]`

    // What's shown can be sent back.
    twin = ann.get("/shots/boom").body.replace("boom", "twin")
    expect admin().post("/shots", twin).body == added.body
  })
}

test "only a coordinator adds or deletes a shot, and its name is its own" {
  with_server(() => {
    ann = add_artist("ann", "fx")
    expect ann.post("/shots", shot_json("boom")).status() == 403
    add_shot("boom")
    expect admin().post("/shots", shot_json("boom")).text_at("code") == "name_taken"
    expect ann.delete("/shots/boom").status() == 403
    expect admin().delete("/shots/boom").status() == 204
    expect ann.get("/shots/boom/plan").status() == 404
    expect test_db.rows("select name from element").is_empty()
  })
}

test "a shot that needs unfilmed frames is refused with the chain" {
  with_server(() => {
    refused = admin().post("/shots", shot_json("boom", explosion.replace("900-1100", "930-1100")))
    expect refused.status() == 422 and refused.text_at("code") == "never_filmed"
    expect refused.text_at("element") == "plate" and refused.text_at("frames") == "921-929"
    expect refused.json_at("chain")
      == `[{"element":"comp","frame":1001},{"element":"smoke","frame":1001},`
        + `{"element":"smoke","frame":921},{"element":"track","frame":921},`
        + `{"element":"plate","frame":921}]`
    expect admin().get("/shots/boom").status() == 404
  })
}

test "a shot that makes no sense is refused" {
  with_server(() => {
    for (right, wrong, code) in [
      (`"from":"track"`, `"from":"comp"`, "cycle"),
      (`"from":"track"`, `"from":"trak"`, "unknown_element"),
      (`"name":"track"`, `"name":"plate"`, "duplicate_element"),
      ("921", "-9000000", "never_filmed"),
    ] {
      refused = admin().post("/shots", shot_json("boom").replace(right, wrong))
      expect refused.status() == 422 and refused.text_at("code") == code
    }

    for (right, wrong) in [
      ("1008", "1000"),
      ("1008", "10000001"),
      ("1/2", "1/0"),
      ("900-1100", "1100-900"),
      (`"before":1`, `"before":-1`),
      (`"before":1`, `"befor":1`),
      (`"before":1`, `"during":{"first":2,"last":1}`),
      (`"department":"fx",`, ""),
      (`"kind":"plate"`, `"kind":"plate","inputs":[]`),
    ] {
      expect admin().post("/shots", shot_json("boom").replace(right, wrong)).status() == 400
    }
  })
}

test "a cut of too many sped-up frames is refused for the quota" {
  with_server(() => {
    add_shot("boom", explosion.replace("1/2", "2"))
    refused = set_cut(admin(), 1001, 1000000)
    expect refused.status() == 422 and refused.text_at("code") == "too_large"
  })
}

test "a preview shows what a cut would add, and saves nothing" {
  with_server(() => {
    add_shot("boom")
    ann = add_artist("ann", "fx")
    before = ann.get("/shots/boom/plan").body
    preview = ann.get("/shots/boom/preview?last=1016")
    expect preview.json_at("cut") == `{"first":1001,"last":1016}`
    expect preview.json_at("new_work.fx") == `{"count":4,"missing":{"smoke":"1006-1009"}}`
    expect preview.json_at("departments.fx") == `{"count":89,"missing":{"smoke":"921-1009"}}`
    expect preview.json_at("free_extension.cut") == `{"first":1001,"last":1008}`
    expect ann.get("/shots/boom/preview?first=1003").json_at("new_work") == "\{}"
    expect ann.get("/shots/boom/preview?last=1100").text_at("code") == "never_filmed"
    expect ann.get("/shots/boom/preview?last=1000").status() == 400
    expect ann.get("/shots/boom/plan").body == before
  })
}

test "a coordinator changes the cut, but not to frames that were never filmed" {
  with_server(() => {
    add_shot("boom")
    expect set_cut(add_artist("ann", "fx"), 1001, 1016).status() == 403
    expect admin().put("/shots/bang/cut", `{"first":1001,"last":1016}`).status() == 404
    expect set_cut(admin(), 5, 1).contains("can't end before it begins")
    changed = set_cut(admin(), 1001, 1016)
    expect changed.text_at("departments.comp.missing.comp") == "1001-1016"

    refused = set_cut(admin(), 1001, 1100)
    expect refused.status() == 422
    expect refused.json_at("chain")
      == `[{"element":"comp","frame":1100},{"element":"plate","frame":1101}]`
    expect admin().get("/shots/boom/plan").body == changed.body
  })
}

test "deliveries add up, and a withdrawal is owed again" {
  with_server(() => {
    add_shot("boom")
    ann = add_artist("ann", "fx")
    expect deliver(ann, "smoke", "921-999").text_at("departments.fx.missing.smoke") == "1000-1005"
    expect not deliver(ann, "smoke", "990-1020").json_at("departments").contains("smoke")
    _ = deliver(admin(), "track", "921-1010")
    plan = deliver(admin(), "comp", "999-1040")
    expect plan.json_at("departments") == "\{}"
    expect plan.json_at("free_extension") == `{"head":2,"tail":11,"cut":{"first":999,"last":1019}}`

    _ = withdraw(ann, "smoke", "1003")
    expect ann.get("/shots/boom/plan").json_at("departments")
      == `{"fx":{"count":1,"missing":{"smoke":"1003"}}}`
  })
}

test "a saved state spares the departments behind a simulation, until it's withdrawn" {
  with_server(() => {
    add_shot("boom")
    ann = add_artist("ann", "fx")
    expect deliver(ann, "smoke", "", "990").text_at("departments.matchmove.missing.track")
      == "990-1005"
    withdrawn = withdraw(ann, "smoke", saved_states: "990")
    expect withdrawn.text_at("departments.matchmove.missing.track") == "921-1005"
  })
}

test "an artist delivers and withdraws only for their own department" {
  with_server(() => {
    add_shot("boom")
    ann = add_artist("ann", "fx")
    before = deliver(admin(), "comp", "1001").body
    expect deliver(ann, "comp", "1002").status() == 403
    expect deliver(ann, "plate", "1002").status() == 403
    expect withdraw(ann, "comp", "1001").status() == 403
    expect deliver(anonymous(), "smoke", "1002").status() == 401
    expect deliver(ann, "fire", "1002").status() == 404
    expect ann.get("/shots/boom/plan").body == before
  })
}

test "work that can't exist is refused whole" {
  with_server(() => {
    add_shot("boom")
    expect deliver(admin(), "smoke", "900-930").text_at("frames") == "900-920"
    expect deliver(admin(), "smoke", "930", "920").text_at("code") == "impossible_frames"
    expect deliver(admin(), "comp", "1001", "1001").text_at("code") == "not_a_simulation"
    expect admin().get("/shots/boom/plan").text_at("elements.smoke.delivered") == ""
  })
}

test "corrected elements are saved, and keep their deliveries" {
  with_server(() => {
    add_shot("boom")
    ann = add_artist("ann", "fx")
    _ = deliver(ann, "smoke", "921-1005")
    revised = explosion
      .replace("1/2", "1")
      .replace("track", "camera")
      .replace(`"name":"comp"`, `"name":"final"`)
    expect revise(ann, revised, "final").status() == 403
    plan = revise(admin(), revised, "final", is_correction: true)
    expect plan.text_at("departments.fx.missing.smoke") == "1006-1008"
    expect plan.json_at("departments.matchmove.missing") == `{"camera":"921-1008"}`
    expect ann.get("/shots/boom/plan").body == plan.body
  })
}

test "an element with work on it can't be removed until that's withdrawn" {
  with_server(() => {
    add_shot("boom")
    before = deliver(admin(), "track", "921-930").body
    expect revise(admin(), explosion.replace("track", "camera")).text_at("code") == "has_work"
    expect admin().get("/shots/boom/plan").body == before
    _ = withdraw(admin(), "track", "1-2000")
    expect revise(admin(), explosion.replace("track", "camera")).status() == 200
  })
}

test "no revision or withdrawal leaves the saved cut needing unfilmed frames" {
  with_server(() => {
    add_shot("boom")
    trimmed = explosion.replace("900-1100", "980-1100")
    expect revise(admin(), trimmed).text_at("code") == "never_filmed"
    _ = deliver(admin(), "smoke", "", "990")
    saved = revise(admin(), trimmed)
    expect saved.status() == 200

    withdrawn = withdraw(admin(), "smoke", saved_states: "990")
    expect withdrawn.text_at("code") == "never_filmed"
    expect admin().get("/shots/boom/plan").body == saved.body
  })
}

test "a department sees what it owes on each of its shots, a page at a time" {
  with_server(() => {
    add_shot("crash", explosion.replace("921", "1000"))
    add_shot("boom")
    add_shot("calm", explosion.replace("fx", "cloth"))
    ann = add_artist("ann", "fx")
    _ = deliver(ann, "smoke", "921-1005")

    page = ann.get("/departments/fx/owed?limit=1")
    expect page.json_at("items") == `[{"shot":"boom","version":1,"count":0,"missing":{}}]`
    expect ann.get("/departments/fx/owed?after={page.text_at("next")}").json_at("items")
      == `[{"shot":"crash","version":1,"count":6,"missing":{"smoke":"1000-1005"}}]`
    expect ann.get("/departments/roto/owed").json_at("items") == "[]"
  })
}

fn run_history(seed: u64, steps: Int) -> Set<Text> {
  artists = model.department_names.map(department => add_artist(department, department))
  history.run(history.Staff { coordinator: admin(), artists }, seed, steps)
}

test "after each of a long run of changes, what's saved agrees with the model" {
  set_time_limit(5m)
  with_server(() => {
    happened = run_history(1, 1600)
    for kind in [
      "add saved",
      "add shortage",
      "cut saved",
      "cut shortage",
      "delete",
      "restart",
      "preview",
      "preview shortage",
      "deliver saved",
      "deliver forbidden",
      "deliver impossible_frames",
      "deliver not_a_simulation",
      "deliver spoiled",
      "finish saved",
      "finish several",
      "finish nothing",
      "finish spoiled",
      "finish forbidden",
      "finish not_found",
      "finish count_differs",
      "redo saved",
      "redo spoiled",
      "redo spoiled states",
      "redo forbidden",
      "revise saved",
      "revise spoiled",
      "revise spoiled states",
      "correct saved",
      "revise has_work",
      "revise shortage",
      "revise unknown_element",
      "withdraw saved",
      "withdraw forbidden",
    ] {
      expect happened.has(kind)
    }

    for change in ["cut", "revise", "correct", "deliver", "redo", "withdraw", "finish"] {
      expect happened.has("{change} version_differs")
    }
  })
}

test "so it does after each of a short run, from any seed" (seed: u64) {
  set_time_limit(5m)
  with_server(() => { _ = run_history(seed, 20) })
}

fn set_up_artist(name: Str) -> Customer {
  artist = add_artist(name, "fx")
  _ = admin().post("/accounts", json.object().put("name", name).put("role", "coordinator").finish())
  scanned = explosion.replace(`"900-1100"`, `"900-1100","department":"scan"`)
  add_shot(name, scanned)
  add_shot("{name}.2")
  _ = admin().post("/shots", admin().get("/shots/{name}").body.replace(name, "{name}.3"))
  _ = admin().put("/shots/{name}/cut", `{"first":1001,"last":1016}`)
  for (field, value) in [("version", "2"), ("correction", "true")] {
    _ = admin().put("/shots/{name}/elements", with_field(revision_json(scanned), field, value))
  }

  _ = artist.post(
    "/shots/{name}/elements/smoke/deliveries",
    `{"frames":"921-999","saved_states":"950,990"}`,
  )
  _ = artist.post("/shots/{name}/elements/smoke/deliveries", `{"frames":"995","redo":true}`)
  _ = artist.post(
    "/shots/{name}/elements/smoke/withdrawals",
    `{"frames":"999","saved_states":"990"}`,
  )
  _ = artist.post("/shots/{name}.2/departments/fx/deliveries", `{"count":85}`)
  _ = artist.get("/shots?after={artist.get("/shots?limit=1").text_at("next")}")
  _ = artist.get("/departments/fx/owed")
  Customer {
    people: [artist],
    staff: [admin()],
    staff_only: ["/accounts/*", "POST /shots", "DELETE /shots/:shot", "PUT /shots/*"],
    never_changes: [
      ([artist], "select account::text from account"),
      ([artist], "select (to_jsonb(shot) - 'version')::text from shot"),
      ([artist], "select shot_id, name, definition from element"),
      ([artist], "select * from element where department is distinct from 'fx'"),
    ],
  }
}

// This finds each route by itself, including any that's added later.
test "no route lets an artist change more than their department's work" {
  set_time_limit(5m)
  access_test.run(with_server, set_up_artist, [:shared("/*")], read_rows: test_db.rows)
}

test "a mistyped preview is refused, and doesn't say that the frames are free" {
  with_server(() => {
    add_shot("boom")
    for (query, field) in [
      ("lsat=1016", "lsat"),
      ("first=1000&lsat=1016", "lsat"),
      ("tail=8", "tail"),
      ("last=", "last"),
    ] {
      refused = admin().get("/shots/boom/preview?{query}")
      expect refused.status() == 400 and refused.text_at("field") == field
    }

    saved = admin().get("/shots/boom/preview")
    expect saved.status() == 200 and saved.json_at("cut") == `{"first":1001,"last":1008}`
    expect saved.json_at("new_work") == "\{}"
    expect admin().get("/shots/boom/preview?last=1016").json_at("new_work")
      == `{"comp":{"count":8,"missing":{"comp":"1009-1016"}},`
        + `"fx":{"count":4,"missing":{"smoke":"1006-1009"}},`
        + `"matchmove":{"count":4,"missing":{"track":"1006-1009"}}}`
  })
}

// A query's parameter as it's sent, and what a reader would take it to say.
data Parameter { sent: Text, name: Text, frame: Int? }

// The two names, other ways to encode them, and near misses, each with a frame and with none.
fn random_parameter(edit rng: random.Rng) -> Parameter {
  right: List<(Text, Text)> = [
    ("first", "first"),
    ("last", "last"),
    ("%66irst", "first"),
    ("la%73t", "last"),
  ]
  wrong: List<(Text, Text)> = [
    ("Last", "Last"),
    ("las", "las"),
    ("firsts", "firsts"),
    ("last%5B%5D", "last[]"),
    ("last.0", "last.0"),
    ("+first", " first"),
    ("last%3D1016", "last=1016"),
    ("limit", "limit"),
  ]

  (spelled, name) = if rng.below(4) > 0 { right[rng.below(4)] } else { wrong[rng.below(8)] }
  frame = if name == "first" { 990 + rng.below(11) } else { 1009 + rng.below(11) }
  match rng.below(12) {
    0 => Parameter { sent: spelled, name, frame: none }
    1 => Parameter { sent: "{spelled}=", name, frame: none }
    2 => Parameter { sent: "{spelled}=+", name, frame: none }
    else => Parameter { sent: "{spelled}={frame}", name, frame }
  }
}

test "a preview answers for just the cut that was asked about, or names a parameter at fault" {
  set_time_limit(120s)
  with_server(() => {
    add_shot("boom")
    var rng = random.new(1), answered = 0, refused = 0
    for _ in 0..300 {
      var asked = List<Parameter>()
      for _ in 0..=rng.below(3) { asked.push(random_parameter(edit rng)) }
      reply = admin().get("/shots/boom/preview?" + asked.map(one => one.sent).join("&"))
      faulty = asked.filter(one => {
        one.name is not ("first" | "last")
          or one.frame is none
          or asked.count(other => other.name == one.name) > 1
      })

      if faulty.is_empty() {
        for (end, saved) in [("first", 1001), ("last", 1008)] {
          expect reply.int_at("cut.{end}")
            == (asked.first_where(one => one.name == end)?.frame else saved)
        }

        answered += 1
      } else {
        expect reply.status() == 400 and faulty.any(one => one.name == reply.text_at("field"))
        refused += 1
      }
    }

    expect answered > 50 and refused > 50
  })
}

// The JSON of `count` things, in each of which "#" is replaced by its number.
fn numbered(count: Int, template: Str) -> Text {
  List.filled_by(count, i => template.replace("#", "{i}")).join(",")
}

test "a cut that overshoots by a slipped digit is refused with its chain" {
  with_server(() => {
    add_shot(
      "boom",
      `[{"name":"plate","kind":"plate","filmed":"900-1200"},`
        + numbered(
          60,
          `{"name":"layer#","kind":"render","department":"fx","inputs":[{"from":"plate"}]}`,
        )
        + `,{"name":"comp","kind":"render","department":"comp","inputs":[`
        + numbered(60, `{"from":"layer#"}`)
        + "]}]",
    )
    saved = set_cut(admin(), 1001, 1048)

    refused = set_cut(admin(), 1001, 10560)
    expect refused.status() == 422 and refused.text_at("code") == "never_filmed"
    expect refused.text_at("element") == "plate" and refused.text_at("frames") == "1201-10560"
    expect refused.json_at("chain")
      == `[{"element":"comp","frame":1201},{"element":"layer0","frame":1201},`
        + `{"element":"plate","frame":1201}]`
    expect admin().get("/shots/boom/plan").body == saved.body
  })
}

test "so is a preview that overshoots through slow motion and a simulation" {
  with_server(() => {
    add_shot("boom")
    refused = admin().get("/shots/boom/preview?last=1000000")
    expect refused.status() == 422 and refused.text_at("code") == "never_filmed"
    expect refused.text_at("element") == "plate" and refused.text_at("frames") == "1101-1000001"
    expect refused.json_at("chain")
      == `[{"element":"comp","frame":1200},{"element":"smoke","frame":1101},`
        + `{"element":"track","frame":1101},{"element":"plate","frame":1101}]`
  })
}

test "a comp of many inputs is offered all of a long take, and can save it" {
  with_server(() => {
    add_shot(
      "boom",
      `[{"name":"comp","kind":"render","department":"comp","inputs":[`
        + numbered(300, `{"from":"plate#"}`)
        + "]},"
        + numbered(300, `{"name":"plate#","kind":"plate","filmed":"1001-3000"}`)
        + "]",
    )
    expect set_cut(admin(), 1001, 1048).status() == 200
    expect deliver(admin(), "comp", "1001-3000").json_at("free_extension")
      == `{"head":0,"tail":1952,"cut":{"first":1001,"last":3000}}`

    saved = set_cut(admin(), 1001, 3000)
    expect saved.status() == 200 and saved.json_at("departments") == "\{}"
  })
}

test "two million frames of a simulation in slow motion have a plan" {
  with_server(() => {
    added = admin().post(
      "/shots",
      `
        {"name":"boom","cut":{"first":1,"last":2000000},"output":"comp","elements":[
          {"name":"plate","kind":"plate","filmed":"1-1000000"},
          {"name":"smoke","kind":"simulation","department":"fx","start":1,"inputs":[{"from":"plate"}]},
          {"name":"comp","kind":"render","department":"comp","inputs":[
            {"from":"smoke","retime":{"at":1,"shows":1,"speed":"1/2"}}]}]}
        `,
    )
    expect added.status() == 201 and added.int_at("departments.comp.count") == 2_000_000
    expect added.json_at("departments.fx") == `{"count":1000000,"missing":{"smoke":"1-1000000"}}`

    refused = set_cut(admin(), 1, 2000001)
    expect refused.text_at("code") == "never_filmed" and refused.text_at("frames") == "1000001"
  })
}

// ## Stale work

test "a redo makes other departments owe the frames that it spoils, even after a restart" {
  with_server(() => {
    add_delivered_shot()
    ann = add_artist("ann", "matchmove")
    expect stale_in(deliver(ann, "track", "1003")).is_empty()
    expect stale_in(deliver(ann, "track", "910", is_redo: true)).is_empty()

    plan = deliver(ann, "track", "1003", is_redo: true)
    expect stale_in(plan) == ["comp 1004-1012", "smoke 1003-1020"]
    expect plan.text_at("elements.smoke.delivered") == "921-1002"
    expect plan.text_at("elements.smoke.saved_states") == "990"
    expect plan.json_at("departments")
      == `{"comp":{"count":5,"missing":{"comp":"1004-1008"}},`
        + `"fx":{"count":3,"missing":{"smoke":"1003-1005"}}}`
    expect plan.int_at("free_extension.tail") == 0

    restart()
    expect ann.get("/shots/boom/plan").body == plan.body
    expect ann.get("/departments/fx/owed").json_at("items.0.missing") == `{"smoke":"1003-1005"}`
    expect ann.get("/shots/boom/preview?last=1009").json_at("new_work")
      == `{"comp":{"count":1,"missing":{"comp":"1009"}}}`
  })
}

test "a simulation can't resume from a stale state, and its new frames spoil a comp that was early" {
  with_server(() => {
    add_delivered_shot()
    plan = deliver(admin(), "track", "960", is_redo: true)
    expect stale_in(plan) == ["comp 1001-1012", "smoke 960-1020", "smoke states 990"]
    expect plan.text_at("elements.smoke.required") == "921-1005"
    expect plan.text_at("departments.fx.missing.smoke") == "960-1005"

    expect not deliver(admin(), "comp", "1001-1008").json_at("departments").contains("comp")
    expect stale_in(deliver(admin(), "smoke", "960-1003"))
      == ["comp 1001-1006,1009-1012", "smoke 1004-1020", "smoke states 990"]
  })
}

test "a redo of a plate spoils work through blur and through other elements" {
  with_server(() => {
    add_delivered_shot()
    expect stale_in(deliver(admin(), "plate", "1005", is_redo: true))
      == ["comp 1004-1006,1008-1012", "smoke 1005-1020", "track 1005"]
  })
}

test "a redo of a simulation spoils the rest of it, but what it delivers is good" {
  with_server(() => {
    add_delivered_shot()
    plan = deliver(admin(), "smoke", "985-1002", "1000", is_redo: true)
    expect plan.json_at("elements.smoke")
      == `{"required":"1000-1005","delivered":"921-1002","saved_states":"1000",`
        + `"stale":"1003-1020","stale_states":"990"}`
    expect stale_in(plan) == ["comp 1001-1012", "smoke 1003-1020", "smoke states 990"]
  })
}

test "a redo whose stale states would leave the cut impossible is refused, and saves nothing" {
  with_server(() => {
    add_delivered_shot()
    before = revise(admin(), explosion.replace("900-1100", "950-1100"))
    expect stale_in(before).is_empty()

    refused = deliver(admin(), "track", "960", is_redo: true)
    expect refused.status() == 422 and refused.text_at("code") == "never_filmed"
    expect refused.text_at("element") == "plate" and refused.text_at("frames") == "921-949"
    expect refused.json_at("chain")
      == `[{"element":"comp","frame":1001},{"element":"smoke","frame":1001},`
        + `{"element":"smoke","frame":921},{"element":"track","frame":921},`
        + `{"element":"plate","frame":921}]`
    expect admin().get("/shots/boom/plan").body == before.body
    expect before.text_at("elements.smoke.saved_states") == "990"
  })
}

test "a redo of two million frames passes through undelivered work and fast motion" {
  with_server(() => {
    added = admin().post(
      "/shots",
      `
        {"name":"boom","cut":{"first":1,"last":10},"output":"comp","elements":[
          {"name":"plate","kind":"plate","filmed":"1-2000000"},
          {"name":"roto","kind":"render","department":"roto","inputs":[{"from":"plate"}]},
          {"name":"comp","kind":"render","department":"comp","inputs":[
            {"from":"roto","retime":{"at":1,"shows":1,"speed":2}}]}]}
        `,
    )
    expect added.status() == 201 and deliver(admin(), "comp", "1-1000000").status() == 200
    expect stale_in(deliver(admin(), "plate", "4", is_redo: true)).is_empty()

    plan = deliver(admin(), "plate", "5-2000000", is_redo: true)
    expect stale_in(plan) == ["comp 3-1000000"]
    expect plan.text_at("departments.comp.missing.comp") == "3-10"
  })
}

test "a withdrawal can't be a redo" {
  with_server(() => {
    add_delivered_shot()
    body = `{"frames":"960","redo":true}`
    expect send(admin(), "elements/track/withdrawals", body).status() == 400
  })
}

test "a new speed spoils the frames that it moves, and they stay stale when it's undone" {
  with_server(() => {
    add_delivered_shot()
    expect stale_in(revise(admin(), explosion.replace("1/2", "1/4"))) == ["comp 1002-1012"]
    expect stale_in(revise(admin(), explosion)) == ["comp 1002-1012"]
  })
}

test "a correction spoils nothing" {
  with_server(() => {
    add_delivered_shot()
    plan = revise(admin(), explosion.replace("1/2", "1/4"), is_correction: true)
    expect stale_in(plan).is_empty() and plan.int_at("free_extension.tail") == 4
  })
}

test "nor does respelling, reordering or splitting inputs" {
  with_server(() => {
    add_delivered_shot()
    (others, _) = explosion.cut_text(`{"from":"plate","before"`)
    retime = `"retime":{"at":1001,"shows":1001,"speed":0.5,"blend":true}`
    inputs = `{"from":"smoke","during":{"last":1004},@},{"from":"smoke","during":{"first":1005},@},`
      + `{"from":"plate","before":1,"after":1}`
    expect stale_in(revise(admin(), others + inputs.replace("@", retime) + "]}]")).is_empty()
  })
}

test "moving a simulation's start spoils all of it, and stale work still has to be withdrawn" {
  with_server(() => {
    add_delivered_shot()
    later = explosion.replace("921", "950")
    plan = revise(admin(), later)
    expect stale_in(plan) == ["comp 1001-1012", "smoke 921-1020", "smoke states 990"]
    expect plan.text_at("departments.fx.missing.smoke") == "950-1005"

    withdrawn = withdraw(admin(), "smoke", "921-949")
    expect withdrawn.text_at("elements.smoke.stale") == "950-1020"
    expect revise(admin(), later.replace("smoke", "fire")).text_at("code") == "has_work"
  })
}

test "a revision that's over a quota saves nothing, but has its chain if its cut can't be made" {
  with_server(() => {
    shot = `[{"name":"plate","kind":"plate","filmed":"0-9000"},`
      + `{"name":"comp","kind":"render","department":"comp","inputs":[`
      + numbered(1001, `{"from":"plate","retime":{"at":0,"shows":#}}`)
      + "]}]"
    add_shot("boom", shot)
    before = deliver(admin(), "comp", "1001-1008").body

    revised = shot.replace(`"at":0`, `"at":-5000`)
    expect revise(admin(), revised).text_at("code") == "too_large"
    expect revise(admin(), revised.replace("0-9000", "0-2000")).text_at("code") == "never_filmed"
    expect admin().get("/shots/boom/plan").body == before
    expect revise(admin(), revised, is_correction: true).status() == 200
  })
}

// ## Finishing a shot

test "one request clears what a department owes, even after a restart" {
  with_server(() => {
    add_shot("boom")
    ann = add_artist("ann", "fx")
    plan = finish(ann, "fx", 85)
    expect plan.status() == 200 and plan.text_at("elements.smoke.delivered") == "921-1005"
    expect plan.text_at("elements.smoke.saved_states") == ""
    expect plan.json_at("departments")
      == `{"comp":{"count":8,"missing":{"comp":"1001-1008"}},`
        + `"matchmove":{"count":85,"missing":{"track":"921-1005"}}}`

    if each(false, true) { restart() }

    expect ann.get("/shots/boom/plan").body == plan.body
    expect ann.get("/departments/fx/owed").json_at("items")
      == `[{"shot":"boom","version":1,"count":0,"missing":{}}]`
    expect is_conflict(finish(ann, "fx", 85), "count_differs")
    again = finish(ann, "fx", 0)
    expect again.status() == 200 and again.body == plan.body
  })
}

test "a department finishes all of its elements at once" {
  with_server(() => {
    add_shot_with_embers()
    plan = finish(admin(), "fx", 96)
    expect plan.text_at("elements.smoke.delivered") == "921-1008"
    expect plan.text_at("elements.embers.delivered") == "1001-1008"
    expect plan.json_at("departments")
      == `{"comp":{"count":8,"missing":{"comp":"1001-1008"}},`
        + `"matchmove":{"count":88,"missing":{"track":"921-1008"}}}`
  })
}

test "a cut that has just grown isn't signed off unseen" {
  with_server(() => {
    add_shot("boom")
    grown = set_cut(admin(), 1001, 1016)
    for count in [85, 0, 88, 90] {
      expect is_conflict(finish(admin(), "fx", count), "count_differs")
    }

    expect admin().get("/shots/boom/plan").body == grown.body
    expect finish(admin(), "fx", 89).text_at("elements.smoke.delivered") == "921-1009"
  })
}

test "finishing a simulation delivers from its saved state, and saves no other" {
  with_server(() => {
    add_shot("boom")
    _ = deliver(admin(), "smoke", "995-1000", "990")
    plan = finish(admin(), "fx", 10)
    expect plan.text_at("elements.smoke.delivered") == "990-1005"
    expect plan.text_at("elements.smoke.saved_states") == "990"
  })
}

test "finishing delivers the stale frames that are owed, and leaves the others stale" {
  with_server(() => {
    add_delivered_shot()
    _ = deliver(admin(), "track", "960", is_redo: true)
    plan = finish(admin(), "fx", 46)
    expect plan.text_at("elements.smoke.delivered") == "921-1005"
    expect stale_in(plan) == ["comp 1001-1012", "smoke 1006-1020", "smoke states 990"]
    expect plan.json_at("departments") == `{"comp":{"count":8,"missing":{"comp":"1001-1008"}}}`
  })
}

test "a department finishes the plates that it has to scan" {
  with_server(() => {
    add_shot("boom", explosion.replace(`"900-1100"`, `"900-1100","department":"scanning"`))
    expect finish(admin(), "scanning", 89).text_at("elements.plate.delivered") == "921-1009"
  })
}

test "a request to finish that's forbidden, misdirected or malformed delivers nothing" {
  with_server(() => {
    add_shot("boom")
    before = admin().get("/shots/boom/plan").body
    path = "/shots/boom/departments/fx/deliveries"
    bo = add_artist("bo", "comp")
    for count in [85, 1, 0, -1] { expect finish(bo, "fx", count).status() == 403 }
    expect finish(bo, "roto", 0).status() == 403
    expect finish(anonymous(), "fx", 85).status() == 401
    for count in [85, 0] { expect finish(admin(), "roto", count).status() == 404 }
    expect finish(add_artist("cy", "roto"), "roto", 0).status() == 404
    expect admin().post(path.replace("boom", "nope"), `{"count":85}`).status() == 404

    for body in [
      "",
      `{}`,
      `{"count":-1}`,
      `{"count":85.5}`,
      `{"count":"85"}`,
      `{"count":null}`,
      `{"count":85,"redo":true}`,
    ] {
      expect admin().post(path, body).status() == 400
      expect bo.post(path, body).status() == 403
    }

    for query in ["redo=true", "count=85", "redo", "=1"] {
      expect admin().post("{path}?{query}", `{"count":85}`).status() == 400
    }

    expect admin().get("/shots/boom/plan").body == before
  })
}

test "finishing spoils the work that was built on its stale frames, even the department's own" {
  with_server(() => {
    add_shot_with_embers()
    _ = finish(admin(), "fx", 96)
    _ = deliver(admin(), "track", "1005", is_redo: true)

    // These are made from smoke that's still stale.
    _ = deliver(admin(), "embers", "1005-1006")
    _ = deliver(admin(), "comp", "1001-1008")

    plan = finish(admin(), "fx", 6)
    expect plan.status() == 200 and plan.text_at("elements.smoke.delivered") == "921-1008"
    expect stale_in(plan) == ["comp 1005-1008", "embers 1005-1006"]
    expect plan.json_at("departments.fx") == `{"count":2,"missing":{"embers":"1005-1006"}}`
    expect stale_in(finish(admin(), "fx", 2)) == ["comp 1005-1008"]
  })
}

test "finishing is refused whole if the states that it spoils would leave the cut impossible" {
  with_server(() => {
    add_delivered_shot()
    _ = deliver(admin(), "plate", "990", is_redo: true)
    _ = deliver(admin(), "smoke", "", "990")
    before = revise(admin(), explosion.replace("900-1100", "950-1100"))
    expect before.json_at("departments.matchmove.missing") == `{"track":"990"}`

    refused = finish(admin(), "matchmove", 1)
    expect refused.status() == 422 and refused.text_at("code") == "never_filmed"
    expect refused.text_at("frames") == "921-949" and refused.int_at("chain.size") == 5
    expect admin().get("/shots/boom/plan").body == before.body
  })
}

// ## Queries

test "a query parameter that a route doesn't take is refused, and changes nothing" {
  with_server(() => {
    add_delivered_shot()
    before = (admin().get("/shots/boom").body, admin().get("/shots/boom/plan").body)
    slower = revision_json(explosion.replace("1/2", "1/4"))
    asked: List<(Str, Str, Str, Str)> = [
      ("POST", "/shots/boom/elements/track/deliveries?redo=true", `{"frames":"1003"}`, "redo"),
      ("PUT", "/shots/boom/elements?correction=true", slower, "correction"),
      ("GET", "/shots/boom/plan?last=1016", "", "last"),
      ("DELETE", "/shots/boom?dry_run=true", "", "dry_run"),
      ("PUT", "/shots/boom/cut?version=1", `{"first":1001,"last":1016}`, "version"),
      ("GET", "/shots?limt=1", "", "limt"),
      ("GET", "/departments/fx/owed?shot=boom", "", "shot"),
      ("POST", "/accounts?role=artist", `{"name":"bo","role":"coordinator"}`, "role"),
    ]

    for (method, target, body, field) in asked {
      refused = admin().call(method, target, body)
      expect refused.status() == 400 and refused.text_at("field") == field
    }

    expect (admin().get("/shots/boom").body, admin().get("/shots/boom/plan").body) == before
    expect test_db.rows("select name from account") == [["admin"]]
    expect admin().get("/shots?limit=1").status() == 200
    expect anonymous().get("/healthz?x=1").status() == 200
  })
}

// A request that works on README.md's shot, and the query parameters that its route takes.
data Sample { method: Text, path: Text, body: Text = "", takes: List<Text> = [] }

// One for each route, in an order in which they all work.
fn sample_requests() -> List<Sample> {
  paging: List<Text> = ["limit", "after"]
  [
    Sample { method: "POST", path: "/accounts", body: `{"name":"bo","role":"coordinator"}` },
    Sample { method: "POST", path: "/accounts/2/token" },
    Sample { method: "POST", path: "/shots", body: shot_json("boom") },
    Sample { method: "GET", path: "/shots", takes: paging },
    Sample { method: "GET", path: "/shots/boom" },
    Sample { method: "GET", path: "/shots/boom/plan" },
    Sample { method: "GET", path: "/shots/boom/preview", takes: ["first", "last"] },
    Sample { method: "GET", path: "/departments/fx/owed", takes: paging },
    Sample { method: "PUT", path: "/shots/boom/cut", body: `{"first":1001,"last":1016}` },
    Sample { method: "PUT", path: "/shots/boom/elements", body: revision_json(explosion) },
    Sample { method: "POST", path: "/shots/boom/elements/comp/deliveries", body: `{"frames":"1"}` },
    Sample {
      method: "POST",
      path: "/shots/boom/elements/comp/withdrawals",
      body: `{"frames":"1"}`,
    },
    Sample { method: "POST", path: "/shots/boom/departments/fx/deliveries", body: `{"count":89}` },
    Sample { method: "DELETE", path: "/shots/boom" },
  ]
}

test "every route refuses each parameter that isn't its own, and works without it" {
  with_server(() => {
    for sample in sample_requests() {
      before = all_rows()
      for (sent, name) in [
        ("first=1001", "first"),
        ("last=1008", "last"),
        ("limit=1", "limit"),
        ("after=", "after"),
        ("version=1", "version"),
        ("shot=boom", "shot"),
        ("redo", "redo"),
        ("&&Limit=1", "Limit"),
        ("limit%5B%5D=1", "limit[]"),
        ("%72edo=", "redo"),
      ] {
        if sample.takes.has(name) { continue }

        // It's refused by itself, and behind one that's taken.
        for lead in ["", if sample.takes.has("limit") { "limit=1&" } else { "&" }] {
          refused = admin().call(sample.method, "{sample.path}?{lead}{sent}", sample.body)
          expect refused.status() == 400 and refused.text_at("field") == name
        }
      }

      expect admin().call(sample.method, "{sample.path}?=1", sample.body).status() == 400
      expect anonymous().call(sample.method, "{sample.path}?x=1", sample.body).status() == 401
      expect all_rows() == before
      expect admin().call(sample.method, "{sample.path}?", sample.body).status() < 300
    }
  })
}

// ## Versions

// The version that `boom` is at, which every reply that shows it has to agree on.
fn version_shown() -> Int {
  version = admin().get("/shots/boom").int_at("version")
  expect admin().get("/shots/boom/plan").int_at("version") == version
  expect admin().get("/shots/boom/preview?first=1000").int_at("version") == version
  expect admin().get("/departments/comp/owed").int_at("items.0.version") == version
  version
}

test "a cut, revision, correction, redo or withdrawal raises the version, though it alters nothing" {
  with_server(() => {
    add_delivered_shot()
    expect version_shown() == 1
    changes = [
      set_cut(admin(), 1001, 1008),
      revise(admin(), explosion),
      revise(admin(), explosion, is_correction: true),
      deliver(admin(), "track", "", is_redo: true),
      withdraw(admin(), "comp", "5"),
    ]

    expect changes.map(reply => reply.int_at("version")) == [2, 3, 4, 5, 6]
    expect set_cut(admin(), 1001, 1100).status() == 422
    restart()
    expect version_shown() == 6
  })
}

test "a plain delivery or a finish raises it only if it makes work stale" {
  with_server(() => {
    add_delivered_shot()
    expect deliver(admin(), "plate", "990", is_redo: true).int_at("version") == 2

    // What reads these is stale already, or wasn't delivered.
    expect deliver(admin(), "comp", "1001-1008").int_at("version") == 2
    expect deliver(admin(), "smoke", "", "1015").int_at("version") == 2
    expect finish(admin(), "comp", 0).int_at("version") == 2

    // The track's new picture spoils just the saved state, once the comp has been withdrawn.
    _ = withdraw(admin(), "comp", "1001-1008")
    expect finish(admin(), "matchmove", 1).int_at("version") == 4

    expect deliver(admin(), "comp", "1001-1008").int_at("version") == 4
    expect deliver(admin(), "smoke", "1001").int_at("version") == 5
    expect version_shown() == 5
  })
}

test "a shot starts at version 1, even if it's a copy or was deleted" {
  with_server(() => {
    add_shot("boom")
    _ = revise(admin(), explosion, is_correction: true)
    shown = admin().get("/shots/boom").body
    for i, version in ["2", "0", "null", `"two"`] {
      twin = shown.replace("boom", "twin{i}").replace(`"version":2`, "\"version\":{version}")
      expect admin().post("/shots", twin).int_at("version") == 1
    }

    expect admin().post("/shots", shown.replace("version", "verison")).status() == 400
    _ = admin().delete("/shots/boom")
    expect admin().post("/shots", shown).status() == 201 and version_shown() == 1
  })
}

test "an old delivery that's sent again doesn't clear stale work" {
  with_server(() => {
    add_shot("boom")
    for reply in [
      deliver(admin(), "track", "921-1006", version: 1),
      deliver(admin(), "smoke", "921-1020", "990", version: 1),
      deliver(admin(), "comp", "1001-1012", version: 1),
    ] {
      expect reply.status() == 200 and reply.int_at("version") == 1
    }

    plan = deliver(admin(), "track", "960", is_redo: true, version: 1)
    expect plan.int_at("version") == 2 and plan.int_at("departments.fx.count") == 46
    expect is_conflict(deliver(admin(), "smoke", "921-1020", "990", version: 1), "version_differs")
    expect is_conflict(
      deliver(admin(), "smoke", saved_states: "990", version: 1),
      "version_differs",
    )
    expect is_conflict(
      deliver(admin(), "track", "960", is_redo: true, version: 1),
      "version_differs",
    )

    restart()
    expect admin().get("/shots/boom/plan").body == plan.body
    again = deliver(admin(), "smoke", "921-1020", "990", version: each(some(2), none))
    expect again.int_at("version") == 2 and not again.json_at("departments").contains("fx")
  })
}

test "finishing doesn't sign off a cut that has slipped unseen" {
  with_server(() => {
    add_shot("boom")
    _ = set_cut(admin(), 1011, 1018)
    expect version_shown() == 2

    expect is_conflict(finish(admin(), "comp", 8, version: 1), "version_differs")
    expect is_conflict(finish(admin(), "comp", 7, version: 1), "version_differs")
    expect finish(add_artist("ann", "fx"), "comp", 8, version: 1).status() == 403
    expect is_conflict(finish(admin(), "comp", 7, version: 2), "count_differs")
    plan = finish(admin(), "comp", 8, version: 2)
    expect plan.text_at("elements.comp.delivered") == "1011-1018" and plan.int_at("version") == 2
  })
}

test "a revision of an older copy doesn't undo another coordinator's" {
  with_server(() => {
    add_delivered_shot()
    slower = explosion.replace("1/2", "1/4")
    plan = revise(admin(), slower, is_correction: true, version: 1)
    expect plan.status() == 200 and plan.int_at("version") == 2

    longer = explosion.replace("900-1100", "900-1200")
    expect is_conflict(revise(admin(), longer, version: 1), "version_differs")
    shown = admin().get("/shots/boom")
    expect shown.text_at("elements.3.inputs.1.retime.speed") == "1/4"
    expect stale_in(admin().get("/shots/boom/plan")).is_empty()

    expect is_conflict(set_cut(admin(), 1001, 1100, version: 1), "version_differs")
    refused = set_cut(admin(), 1001, 1100, version: 2)
    expect refused.status() == 422 and refused.text_at("code") == "never_filmed"
    expect version_shown() == 2
    expect admin().post("/shots", shown.body.replace("boom", "twin")).int_at("version") == 1
  })
}

test "a finish that's sent twice doesn't sign off the work that it spoiled" {
  with_server(() => {
    add_shot_with_embers()
    _ = finish(admin(), "fx", 96)
    _ = deliver(admin(), "smoke", "1003", is_redo: true)
    expect deliver(admin(), "embers", "1001-1008").int_at("version") == 2

    plan = finish(admin(), "fx", 5, version: 2)
    expect plan.status() == 200 and plan.int_at("version") == 3
    expect plan.json_at("departments.fx.missing") == `{"embers":"1004-1008"}`
    expect is_conflict(finish(admin(), "fx", 5, version: 2), "version_differs")
    expect admin().get("/shots/boom/plan").body == plan.body
  })
}

test "a version that isn't a whole number from 1 up gets a 400, whatever the change" {
  with_server(() => {
    add_shot("boom")
    before = all_rows()
    for sample in sample_requests().filter(one => one.path.contains("boom") and one.body != "") {
      for version in ["0", "-1", "1.5", "null", `"1"`, "true", "[1]"] {
        body = with_field(sample.body, "version", version)
        refused = admin().call(sample.method, sample.path, body)
        expect refused.status() == 400 and refused.text_at("field") == "version"
      }

      // A misspelled one would leave the change unchecked.
      refused = admin().call(sample.method, sample.path, with_field(sample.body, "verison", "1"))
      expect refused.status() == 400 and refused.text_at("field") == "verison"
    }

    expect all_rows() == before
  })
}

test "a version is compared after any 400, 403 or 404, and before any 422" {
  with_server(() => {
    add_shot("boom")
    ann = add_artist("ann", "fx")
    before = all_rows()
    for errand in ["deliveries", "withdrawals"] {
      expect is_conflict(
        send(admin(), "elements/track/{errand}", `{"frames":"921"}`, version: 2),
        "version_differs",
      )
      expect send(admin(), "elements/nope/{errand}", `{"frames":"921"}`, version: 2).status() == 404
      expect send(ann, "elements/track/{errand}", `{"frames":"921"}`, version: 2).status() == 403
      expect send(admin(), "elements/track/{errand}", `{"frames":"x"}`, version: 2).status() == 400
      expect send(admin(), "elements/track/{errand}?x=1", `{"frames":"921"}`, version: 2).status()
        == 400
    }

    expect is_conflict(deliver(admin(), "smoke", "920", version: 2), "version_differs")
    expect is_conflict(revise(admin(), "[]", version: 2), "version_differs")
    expect set_cut(admin(), 5, 1, version: 2).status() == 400
    expect set_cut(ann, 1001, 1008, version: 2).status() == 403
    expect finish(admin(), "roto", 0, version: 2).status() == 404
    expect send(ann, "departments/comp/deliveries?x=1", `{"count":8}`, version: 0).status() == 403
    expect finish(admin(), "roto", 0, version: 0).status() == 400
    expect all_rows() == before
  })
}

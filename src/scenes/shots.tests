// Adding and deleting shots, changing their cuts, and listing what a department owes on them.
import server/test_db
import ../links { Link }
import ../main { admin, restart, with_server }
import ../samples { comp_over, explosion, plate, render }
import ./requests { add_artist, add_shot, deliver, set_cut, shot_json }

with main

test "a shot is saved with its plan, and outlasts a restart" {
  with_server(() => {
    added = admin().post("/shots", shot_json("boom"))
    expect added.status() == 201
    expect added.json_at("departments.fx") == `{"count":85,"missing":{"smoke":"921-1005"}}`
    expect added.text_at("elements.plate.required") == "921-1009"

    restart()
    ann = add_artist("ann", "fx")
    expect ann.get("/shots/boom/plan").body == added.body
    expect ann.get("/shots").json_at("items") == `[{"name":"boom"}]`

    // What's shown can be sent back.
    twin = ann.get("/shots/boom").body.replace("boom", "twin")
    expect admin().post("/shots", twin).body == added.body
  })
}

test "only a coordinator adds or deletes a shot, and its name is its own" {
  with_server(() => {
    ann = add_artist("ann", "fx")
    expect ann.post("/shots", shot_json("boom")).status() == 403
    add_shot("boom")
    expect admin().post("/shots", shot_json("boom")).text_at("code") == "name_taken"
    expect ann.delete("/shots/boom").status() == 403
    expect admin().delete("/shots/boom").status() == 204
    expect ann.get("/shots/boom/plan").status() == 404
    expect test_db.rows("select name from element").is_empty()
  })
}

test "a shot that needs unfilmed frames is refused with the chain" {
  with_server(() => {
    refused = admin().post("/shots", shot_json("boom", explosion.replace("900-1100", "930-1100")))
    expect refused.status() == 422 and refused.text_at("code") == "never_filmed"
    expect refused.text_at("element") == "plate" and refused.text_at("frames") == "921-929"
    expect refused.json_at("chain")
      == `[{"element":"comp","frame":1001},{"element":"smoke","frame":1001},`
        + `{"element":"smoke","frame":921},{"element":"track","frame":921},`
        + `{"element":"plate","frame":921}]`
    expect admin().get("/shots/boom").status() == 404
  })
}

test "a shot that makes no sense is refused" {
  with_server(() => {
    for (right, wrong, code) in [
      (`"from":"track"`, `"from":"comp"`, "cycle"),
      (`"from":"track"`, `"from":"trak"`, "unknown_element"),
      (`"name":"track"`, `"name":"plate"`, "duplicate_element"),
      ("921", "-9000000", "never_filmed"),
    ] {
      refused = admin().post("/shots", shot_json("boom").replace(right, wrong))
      expect refused.status() == 422 and refused.text_at("code") == code
    }

    for (right, wrong) in [
      ("1008", "1000"),
      ("1008", "10000001"),
      ("1/2", "1/0"),
      ("900-1100", "1100-900"),
      (`"before":1`, `"before":-1`),
      (`"before":1`, `"befor":1`),
      (`"before":1`, `"during":{"first":2,"last":1}`),
      (`"department":"fx",`, ""),
      (`"kind":"plate"`, `"kind":"plate","inputs":[]`),
    ] {
      expect admin().post("/shots", shot_json("boom").replace(right, wrong)).status() == 400
    }
  })
}

test "a coordinator changes the cut, but not to frames that were never filmed" {
  with_server(() => {
    add_shot("boom")
    expect set_cut(add_artist("ann", "fx"), 1001, 1016).status() == 403
    expect admin().put("/shots/bang/cut", `{"first":1001,"last":1016}`).status() == 404
    expect set_cut(admin(), 5, 1).contains("can't end before it begins")
    changed = set_cut(admin(), 1001, 1016)
    expect changed.text_at("departments.comp.missing.comp") == "1001-1016"

    refused = set_cut(admin(), 1001, 1100)
    expect refused.status() == 422
    expect refused.json_at("chain")
      == `[{"element":"comp","frame":1100},{"element":"plate","frame":1101}]`
    expect admin().get("/shots/boom/plan").body == changed.body
  })
}

test "a cut of too many sped-up frames is refused for the quota" {
  with_server(() => {
    add_shot("boom", explosion.replace("1/2", "2"))
    refused = set_cut(admin(), 1001, 1000000)
    expect refused.status() == 422 and refused.text_at("code") == "too_large"
  })
}

test "a cut that overshoots by a slipped digit is refused with its chain" {
  with_server(() => {
    layers = List.filled_by(60, i => render("layer{i}", [Link { from: "plate" }]))
    inputs = layers.map(layer => Link { from: layer.name() })
    add_shot("boom", comp_over([plate("plate", "900-1200")] + layers, inputs))
    saved = set_cut(admin(), 1001, 1048)

    refused = set_cut(admin(), 1001, 10560)
    expect refused.status() == 422 and refused.text_at("code") == "never_filmed"
    expect refused.text_at("element") == "plate" and refused.text_at("frames") == "1201-10560"
    expect refused.json_at("chain")
      == `[{"element":"comp","frame":1201},{"element":"layer0","frame":1201},`
        + `{"element":"plate","frame":1201}]`
    expect admin().get("/shots/boom/plan").body == saved.body
  })
}

test "a comp of many inputs is offered all of a long take, and can save it" {
  with_server(() => {
    plates = List.filled_by(300, i => plate("plate{i}", "1001-3000"))
    add_shot("boom", comp_over(plates, plates.map(one => Link { from: one.name() })))
    expect set_cut(admin(), 1001, 1048).status() == 200
    expect deliver(admin(), "comp", "1001-3000").json_at("free_extension")
      == `{"head":0,"tail":1952,"cut":{"first":1001,"last":3000}}`

    saved = set_cut(admin(), 1001, 3000)
    expect saved.status() == 200 and saved.json_at("departments") == "\{}"
  })
}

test "two million frames of a simulation in slow motion have a plan" {
  with_server(() => {
    added = admin().post(
      "/shots",
      `
        {"name":"boom","cut":{"first":1,"last":2000000},"output":"comp","elements":[
          {"name":"plate","kind":"plate","filmed":"1-1000000"},
          {"name":"smoke","kind":"simulation","department":"fx","start":1,"inputs":[{"from":"plate"}]},
          {"name":"comp","kind":"render","department":"comp","inputs":[
            {"from":"smoke","retime":{"at":1,"shows":1,"speed":"1/2"}}]}]}
        `,
    )
    expect added.status() == 201 and added.int_at("departments.comp.count") == 2_000_000
    expect added.json_at("departments.fx") == `{"count":1000000,"missing":{"smoke":"1-1000000"}}`

    refused = set_cut(admin(), 1, 2000001)
    expect refused.text_at("code") == "never_filmed" and refused.text_at("frames") == "1000001"
  })
}

test "a department sees what it owes on each of its shots, a page at a time" {
  with_server(() => {
    add_shot("crash", explosion.replace("921", "1000"))
    add_shot("boom")
    add_shot("calm", explosion.replace("fx", "cloth"))
    ann = add_artist("ann", "fx")
    _ = deliver(ann, "smoke", "921-1005")

    page = ann.get("/departments/fx/owed?limit=1")
    expect page.json_at("items") == `[{"shot":"boom","version":1,"count":0,"missing":{}}]`
    expect ann.get("/departments/fx/owed?after={page.text_at("next")}").json_at("items")
      == `[{"shot":"crash","version":1,"count":6,"missing":{"smoke":"1000-1005"}}]`
    expect ann.get("/departments/roto/owed").json_at("items") == "[]"
  })
}

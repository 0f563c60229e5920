// These tests run the real server beside an empty database, on a simulated network and clock.
import sql
import tasks
import server/db { Schema }
import server/scenarios {
  Reply, TestClient, anonymous, as_user, becomes_true, day, kill, start, wait,
}
import server/test_db
import ./history
import ./model
import ./samples { explosion, numbered }
import ./scenes/requests {
  add_artist, add_delivered_shot, add_shot, add_shot_with_embers, deliver, finish, is_conflict,
  revise, revision_json, send, set_cut, shot_json, stale_in, with_field, withdraw,
}

with main

test "deliveries add up, and a withdrawal is owed again" {
  with_server(() => {
    add_shot("boom")
    ann = add_artist("ann", "fx")
    expect deliver(ann, "smoke", "921-999").text_at("departments.fx.missing.smoke") == "1000-1005"
    expect not deliver(ann, "smoke", "990-1020").json_at("departments").contains("smoke")
    _ = deliver(admin(), "track", "921-1010")
    plan = deliver(admin(), "comp", "999-1040")
    expect plan.json_at("departments") == "\{}"
    expect plan.json_at("free_extension") == `{"head":2,"tail":11,"cut":{"first":999,"last":1019}}`

    _ = withdraw(ann, "smoke", "1003")
    expect ann.get("/shots/boom/plan").json_at("departments")
      == `{"fx":{"count":1,"missing":{"smoke":"1003"}}}`
  })
}

test "a saved state spares the departments behind a simulation, until it's withdrawn" {
  with_server(() => {
    add_shot("boom")
    ann = add_artist("ann", "fx")
    expect deliver(ann, "smoke", "", "990").text_at("departments.matchmove.missing.track")
      == "990-1005"
    withdrawn = withdraw(ann, "smoke", saved_states: "990")
    expect withdrawn.text_at("departments.matchmove.missing.track") == "921-1005"
  })
}

test "an artist delivers and withdraws only for their own department" {
  with_server(() => {
    add_shot("boom")
    ann = add_artist("ann", "fx")
    before = deliver(admin(), "comp", "1001").body
    expect deliver(ann, "comp", "1002").status() == 403
    expect deliver(ann, "plate", "1002").status() == 403
    expect withdraw(ann, "comp", "1001").status() == 403
    expect deliver(anonymous(), "smoke", "1002").status() == 401
    expect deliver(ann, "fire", "1002").status() == 404
    expect ann.get("/shots/boom/plan").body == before
  })
}

test "work that can't exist is refused whole" {
  with_server(() => {
    add_shot("boom")
    expect deliver(admin(), "smoke", "900-930").text_at("frames") == "900-920"
    expect deliver(admin(), "smoke", "930", "920").text_at("code") == "impossible_frames"
    expect deliver(admin(), "comp", "1001", "1001").text_at("code") == "not_a_simulation"
    expect admin().get("/shots/boom/plan").text_at("elements.smoke.delivered") == ""
  })
}

test "corrected elements are saved, and keep their deliveries" {
  with_server(() => {
    add_shot("boom")
    ann = add_artist("ann", "fx")
    _ = deliver(ann, "smoke", "921-1005")
    revised = explosion
      .replace("1/2", "1")
      .replace("track", "camera")
      .replace(`"name":"comp"`, `"name":"final"`)
    expect revise(ann, revised, "final").status() == 403
    plan = revise(admin(), revised, "final", is_correction: true)
    expect plan.text_at("departments.fx.missing.smoke") == "1006-1008"
    expect plan.json_at("departments.matchmove.missing") == `{"camera":"921-1008"}`
    expect ann.get("/shots/boom/plan").body == plan.body
  })
}

test "an element with work on it can't be removed until that's withdrawn" {
  with_server(() => {
    add_shot("boom")
    before = deliver(admin(), "track", "921-930").body
    expect revise(admin(), explosion.replace("track", "camera")).text_at("code") == "has_work"
    expect admin().get("/shots/boom/plan").body == before
    _ = withdraw(admin(), "track", "1-2000")
    expect revise(admin(), explosion.replace("track", "camera")).status() == 200
  })
}

test "no revision or withdrawal leaves the saved cut needing unfilmed frames" {
  with_server(() => {
    add_shot("boom")
    trimmed = explosion.replace("900-1100", "980-1100")
    expect revise(admin(), trimmed).text_at("code") == "never_filmed"
    _ = deliver(admin(), "smoke", "", "990")
    saved = revise(admin(), trimmed)
    expect saved.status() == 200

    withdrawn = withdraw(admin(), "smoke", saved_states: "990")
    expect withdrawn.text_at("code") == "never_filmed"
    expect admin().get("/shots/boom/plan").body == saved.body
  })
}

fn run_history(seed: u64, steps: Int) -> Set<Text> {
  artists = model.department_names.map(department => add_artist(department, department))
  history.run(history.Staff { coordinator: admin(), artists }, seed, steps)
}

test "after each of a long run of changes, what's saved agrees with the model" {
  set_time_limit(5m)
  with_server(() => {
    happened = run_history(1, 1600)
    for kind in [
      "add saved",
      "add shortage",
      "cut saved",
      "cut shortage",
      "delete",
      "restart",
      "preview",
      "preview shortage",
      "deliver saved",
      "deliver forbidden",
      "deliver impossible_frames",
      "deliver not_a_simulation",
      "deliver spoiled",
      "finish saved",
      "finish several",
      "finish nothing",
      "finish spoiled",
      "finish forbidden",
      "finish not_found",
      "finish count_differs",
      "redo saved",
      "redo spoiled",
      "redo spoiled states",
      "redo forbidden",
      "revise saved",
      "revise spoiled",
      "revise spoiled states",
      "correct saved",
      "revise has_work",
      "revise shortage",
      "revise unknown_element",
      "withdraw saved",
      "withdraw forbidden",
    ] {
      expect happened.has(kind)
    }

    for change in ["cut", "revise", "correct", "deliver", "redo", "withdraw", "finish"] {
      expect happened.has("{change} version_differs")
    }
  })
}

test "so it does after each of a short run, from any seed" (seed: u64) {
  set_time_limit(5m)
  with_server(() => { _ = run_history(seed, 20) })
}

// ## Stale work

test "a redo makes other departments owe the frames that it spoils, even after a restart" {
  with_server(() => {
    add_delivered_shot()
    ann = add_artist("ann", "matchmove")
    expect stale_in(deliver(ann, "track", "1003")).is_empty()
    expect stale_in(deliver(ann, "track", "910", is_redo: true)).is_empty()

    plan = deliver(ann, "track", "1003", is_redo: true)
    expect stale_in(plan) == ["comp 1004-1012", "smoke 1003-1020"]
    expect plan.text_at("elements.smoke.delivered") == "921-1002"
    expect plan.text_at("elements.smoke.saved_states") == "990"
    expect plan.json_at("departments")
      == `{"comp":{"count":5,"missing":{"comp":"1004-1008"}},`
        + `"fx":{"count":3,"missing":{"smoke":"1003-1005"}}}`
    expect plan.int_at("free_extension.tail") == 0

    restart()
    expect ann.get("/shots/boom/plan").body == plan.body
    expect ann.get("/departments/fx/owed").json_at("items.0.missing") == `{"smoke":"1003-1005"}`
    expect ann.get("/shots/boom/preview?last=1009").json_at("new_work")
      == `{"comp":{"count":1,"missing":{"comp":"1009"}}}`
  })
}

test "a simulation can't resume from a stale state, and its new frames spoil a comp that was early" {
  with_server(() => {
    add_delivered_shot()
    plan = deliver(admin(), "track", "960", is_redo: true)
    expect stale_in(plan) == ["comp 1001-1012", "smoke 960-1020", "smoke states 990"]
    expect plan.text_at("elements.smoke.required") == "921-1005"
    expect plan.text_at("departments.fx.missing.smoke") == "960-1005"

    expect not deliver(admin(), "comp", "1001-1008").json_at("departments").contains("comp")
    expect stale_in(deliver(admin(), "smoke", "960-1003"))
      == ["comp 1001-1006,1009-1012", "smoke 1004-1020", "smoke states 990"]
  })
}

test "a redo of a plate spoils work through blur and through other elements" {
  with_server(() => {
    add_delivered_shot()
    expect stale_in(deliver(admin(), "plate", "1005", is_redo: true))
      == ["comp 1004-1006,1008-1012", "smoke 1005-1020", "track 1005"]
  })
}

test "a redo of a simulation spoils the rest of it, but what it delivers is good" {
  with_server(() => {
    add_delivered_shot()
    plan = deliver(admin(), "smoke", "985-1002", "1000", is_redo: true)
    expect plan.json_at("elements.smoke")
      == `{"required":"1000-1005","delivered":"921-1002","saved_states":"1000",`
        + `"stale":"1003-1020","stale_states":"990"}`
    expect stale_in(plan) == ["comp 1001-1012", "smoke 1003-1020", "smoke states 990"]
  })
}

test "a redo whose stale states would leave the cut impossible is refused, and saves nothing" {
  with_server(() => {
    add_delivered_shot()
    before = revise(admin(), explosion.replace("900-1100", "950-1100"))
    expect stale_in(before).is_empty()

    refused = deliver(admin(), "track", "960", is_redo: true)
    expect refused.status() == 422 and refused.text_at("code") == "never_filmed"
    expect refused.text_at("element") == "plate" and refused.text_at("frames") == "921-949"
    expect refused.json_at("chain")
      == `[{"element":"comp","frame":1001},{"element":"smoke","frame":1001},`
        + `{"element":"smoke","frame":921},{"element":"track","frame":921},`
        + `{"element":"plate","frame":921}]`
    expect admin().get("/shots/boom/plan").body == before.body
    expect before.text_at("elements.smoke.saved_states") == "990"
  })
}

test "a redo of two million frames passes through undelivered work and fast motion" {
  with_server(() => {
    added = admin().post(
      "/shots",
      `
        {"name":"boom","cut":{"first":1,"last":10},"output":"comp","elements":[
          {"name":"plate","kind":"plate","filmed":"1-2000000"},
          {"name":"roto","kind":"render","department":"roto","inputs":[{"from":"plate"}]},
          {"name":"comp","kind":"render","department":"comp","inputs":[
            {"from":"roto","retime":{"at":1,"shows":1,"speed":2}}]}]}
        `,
    )
    expect added.status() == 201 and deliver(admin(), "comp", "1-1000000").status() == 200
    expect stale_in(deliver(admin(), "plate", "4", is_redo: true)).is_empty()

    plan = deliver(admin(), "plate", "5-2000000", is_redo: true)
    expect stale_in(plan) == ["comp 3-1000000"]
    expect plan.text_at("departments.comp.missing.comp") == "3-10"
  })
}

test "a withdrawal can't be a redo" {
  with_server(() => {
    add_delivered_shot()
    body = `{"frames":"960","redo":true}`
    expect send(admin(), "elements/track/withdrawals", body).status() == 400
  })
}

test "a new speed spoils the frames that it moves, and they stay stale when it's undone" {
  with_server(() => {
    add_delivered_shot()
    expect stale_in(revise(admin(), explosion.replace("1/2", "1/4"))) == ["comp 1002-1012"]
    expect stale_in(revise(admin(), explosion)) == ["comp 1002-1012"]
  })
}

test "a correction spoils nothing" {
  with_server(() => {
    add_delivered_shot()
    plan = revise(admin(), explosion.replace("1/2", "1/4"), is_correction: true)
    expect stale_in(plan).is_empty() and plan.int_at("free_extension.tail") == 4
  })
}

test "nor does respelling, reordering or splitting inputs" {
  with_server(() => {
    add_delivered_shot()
    (others, _) = explosion.cut_text(`{"from":"plate","before"`)
    retime = `"retime":{"at":1001,"shows":1001,"speed":0.5,"blend":true}`
    inputs = `{"from":"smoke","during":{"last":1004},@},{"from":"smoke","during":{"first":1005},@},`
      + `{"from":"plate","before":1,"after":1}`
    expect stale_in(revise(admin(), others + inputs.replace("@", retime) + "]}]")).is_empty()
  })
}

test "moving a simulation's start spoils all of it, and stale work still has to be withdrawn" {
  with_server(() => {
    add_delivered_shot()
    later = explosion.replace("921", "950")
    plan = revise(admin(), later)
    expect stale_in(plan) == ["comp 1001-1012", "smoke 921-1020", "smoke states 990"]
    expect plan.text_at("departments.fx.missing.smoke") == "950-1005"

    withdrawn = withdraw(admin(), "smoke", "921-949")
    expect withdrawn.text_at("elements.smoke.stale") == "950-1020"
    expect revise(admin(), later.replace("smoke", "fire")).text_at("code") == "has_work"
  })
}

test "a revision that's over a quota saves nothing, but has its chain if its cut can't be made" {
  with_server(() => {
    shot = `[{"name":"plate","kind":"plate","filmed":"0-9000"},`
      + `{"name":"comp","kind":"render","department":"comp","inputs":[`
      + numbered(1001, `{"from":"plate","retime":{"at":0,"shows":#}}`)
      + "]}]"
    add_shot("boom", shot)
    before = deliver(admin(), "comp", "1001-1008").body

    revised = shot.replace(`"at":0`, `"at":-5000`)
    expect revise(admin(), revised).text_at("code") == "too_large"
    expect revise(admin(), revised.replace("0-9000", "0-2000")).text_at("code") == "never_filmed"
    expect admin().get("/shots/boom/plan").body == before
    expect revise(admin(), revised, is_correction: true).status() == 200
  })
}

// ## Finishing a shot

test "one request clears what a department owes, even after a restart" {
  with_server(() => {
    add_shot("boom")
    ann = add_artist("ann", "fx")
    plan = finish(ann, "fx", 85)
    expect plan.status() == 200 and plan.text_at("elements.smoke.delivered") == "921-1005"
    expect plan.text_at("elements.smoke.saved_states") == ""
    expect plan.json_at("departments")
      == `{"comp":{"count":8,"missing":{"comp":"1001-1008"}},`
        + `"matchmove":{"count":85,"missing":{"track":"921-1005"}}}`

    if each(false, true) { restart() }

    expect ann.get("/shots/boom/plan").body == plan.body
    expect ann.get("/departments/fx/owed").json_at("items")
      == `[{"shot":"boom","version":1,"count":0,"missing":{}}]`
    expect is_conflict(finish(ann, "fx", 85), "count_differs")
    again = finish(ann, "fx", 0)
    expect again.status() == 200 and again.body == plan.body
  })
}

test "a department finishes all of its elements at once" {
  with_server(() => {
    add_shot_with_embers()
    plan = finish(admin(), "fx", 96)
    expect plan.text_at("elements.smoke.delivered") == "921-1008"
    expect plan.text_at("elements.embers.delivered") == "1001-1008"
    expect plan.json_at("departments")
      == `{"comp":{"count":8,"missing":{"comp":"1001-1008"}},`
        + `"matchmove":{"count":88,"missing":{"track":"921-1008"}}}`
  })
}

test "a cut that has just grown isn't signed off unseen" {
  with_server(() => {
    add_shot("boom")
    grown = set_cut(admin(), 1001, 1016)
    for count in [85, 0, 88, 90] {
      expect is_conflict(finish(admin(), "fx", count), "count_differs")
    }

    expect admin().get("/shots/boom/plan").body == grown.body
    expect finish(admin(), "fx", 89).text_at("elements.smoke.delivered") == "921-1009"
  })
}

test "finishing a simulation delivers from its saved state, and saves no other" {
  with_server(() => {
    add_shot("boom")
    _ = deliver(admin(), "smoke", "995-1000", "990")
    plan = finish(admin(), "fx", 10)
    expect plan.text_at("elements.smoke.delivered") == "990-1005"
    expect plan.text_at("elements.smoke.saved_states") == "990"
  })
}

test "finishing delivers the stale frames that are owed, and leaves the others stale" {
  with_server(() => {
    add_delivered_shot()
    _ = deliver(admin(), "track", "960", is_redo: true)
    plan = finish(admin(), "fx", 46)
    expect plan.text_at("elements.smoke.delivered") == "921-1005"
    expect stale_in(plan) == ["comp 1001-1012", "smoke 1006-1020", "smoke states 990"]
    expect plan.json_at("departments") == `{"comp":{"count":8,"missing":{"comp":"1001-1008"}}}`
  })
}

test "a department finishes the plates that it has to scan" {
  with_server(() => {
    add_shot("boom", explosion.replace(`"900-1100"`, `"900-1100","department":"scanning"`))
    expect finish(admin(), "scanning", 89).text_at("elements.plate.delivered") == "921-1009"
  })
}

test "a request to finish that's forbidden, misdirected or malformed delivers nothing" {
  with_server(() => {
    add_shot("boom")
    before = admin().get("/shots/boom/plan").body
    path = "/shots/boom/departments/fx/deliveries"
    bo = add_artist("bo", "comp")
    for count in [85, 1, 0, -1] { expect finish(bo, "fx", count).status() == 403 }
    expect finish(bo, "roto", 0).status() == 403
    expect finish(anonymous(), "fx", 85).status() == 401
    for count in [85, 0] { expect finish(admin(), "roto", count).status() == 404 }
    expect finish(add_artist("cy", "roto"), "roto", 0).status() == 404
    expect admin().post(path.replace("boom", "nope"), `{"count":85}`).status() == 404

    for body in [
      "",
      `{}`,
      `{"count":-1}`,
      `{"count":85.5}`,
      `{"count":"85"}`,
      `{"count":null}`,
      `{"count":85,"redo":true}`,
    ] {
      expect admin().post(path, body).status() == 400
      expect bo.post(path, body).status() == 403
    }

    for query in ["redo=true", "count=85", "redo", "=1"] {
      expect admin().post("{path}?{query}", `{"count":85}`).status() == 400
    }

    expect admin().get("/shots/boom/plan").body == before
  })
}

test "finishing spoils the work that was built on its stale frames, even the department's own" {
  with_server(() => {
    add_shot_with_embers()
    _ = finish(admin(), "fx", 96)
    _ = deliver(admin(), "track", "1005", is_redo: true)

    // These are made from smoke that's still stale.
    _ = deliver(admin(), "embers", "1005-1006")
    _ = deliver(admin(), "comp", "1001-1008")

    plan = finish(admin(), "fx", 6)
    expect plan.status() == 200 and plan.text_at("elements.smoke.delivered") == "921-1008"
    expect stale_in(plan) == ["comp 1005-1008", "embers 1005-1006"]
    expect plan.json_at("departments.fx") == `{"count":2,"missing":{"embers":"1005-1006"}}`
    expect stale_in(finish(admin(), "fx", 2)) == ["comp 1005-1008"]
  })
}

test "finishing is refused whole if the states that it spoils would leave the cut impossible" {
  with_server(() => {
    add_delivered_shot()
    _ = deliver(admin(), "plate", "990", is_redo: true)
    _ = deliver(admin(), "smoke", "", "990")
    before = revise(admin(), explosion.replace("900-1100", "950-1100"))
    expect before.json_at("departments.matchmove.missing") == `{"track":"990"}`

    refused = finish(admin(), "matchmove", 1)
    expect refused.status() == 422 and refused.text_at("code") == "never_filmed"
    expect refused.text_at("frames") == "921-949" and refused.int_at("chain.size") == 5
    expect admin().get("/shots/boom/plan").body == before.body
  })
}

// ## Versions

// The version that `boom` is at, which every reply that shows it has to agree on.
fn version_shown() -> Int {
  version = admin().get("/shots/boom").int_at("version")
  expect admin().get("/shots/boom/plan").int_at("version") == version
  expect admin().get("/shots/boom/preview?first=1000").int_at("version") == version
  expect admin().get("/departments/comp/owed").int_at("items.0.version") == version
  version
}

test "a cut, revision, correction, redo or withdrawal raises the version, though it alters nothing" {
  with_server(() => {
    add_delivered_shot()
    expect version_shown() == 1
    changes = [
      set_cut(admin(), 1001, 1008),
      revise(admin(), explosion),
      revise(admin(), explosion, is_correction: true),
      deliver(admin(), "track", "", is_redo: true),
      withdraw(admin(), "comp", "5"),
    ]

    expect changes.map(reply => reply.int_at("version")) == [2, 3, 4, 5, 6]
    expect set_cut(admin(), 1001, 1100).status() == 422
    restart()
    expect version_shown() == 6
  })
}

test "a plain delivery or a finish raises it only if it makes work stale" {
  with_server(() => {
    add_delivered_shot()
    expect deliver(admin(), "plate", "990", is_redo: true).int_at("version") == 2

    // What reads these is stale already, or wasn't delivered.
    expect deliver(admin(), "comp", "1001-1008").int_at("version") == 2
    expect deliver(admin(), "smoke", "", "1015").int_at("version") == 2
    expect finish(admin(), "comp", 0).int_at("version") == 2

    // The track's new picture spoils just the saved state, once the comp has been withdrawn.
    _ = withdraw(admin(), "comp", "1001-1008")
    expect finish(admin(), "matchmove", 1).int_at("version") == 4

    expect deliver(admin(), "comp", "1001-1008").int_at("version") == 4
    expect deliver(admin(), "smoke", "1001").int_at("version") == 5
    expect version_shown() == 5
  })
}

test "a shot starts at version 1, even if it's a copy or was deleted" {
  with_server(() => {
    add_shot("boom")
    _ = revise(admin(), explosion, is_correction: true)
    shown = admin().get("/shots/boom").body
    for i, version in ["2", "0", "null", `"two"`] {
      twin = shown.replace("boom", "twin{i}").replace(`"version":2`, "\"version\":{version}")
      expect admin().post("/shots", twin).int_at("version") == 1
    }

    expect admin().post("/shots", shown.replace("version", "verison")).status() == 400
    _ = admin().delete("/shots/boom")
    expect admin().post("/shots", shown).status() == 201 and version_shown() == 1
  })
}

test "an old delivery that's sent again doesn't clear stale work" {
  with_server(() => {
    add_shot("boom")
    for reply in [
      deliver(admin(), "track", "921-1006", version: 1),
      deliver(admin(), "smoke", "921-1020", "990", version: 1),
      deliver(admin(), "comp", "1001-1012", version: 1),
    ] {
      expect reply.status() == 200 and reply.int_at("version") == 1
    }

    plan = deliver(admin(), "track", "960", is_redo: true, version: 1)
    expect plan.int_at("version") == 2 and plan.int_at("departments.fx.count") == 46
    expect is_conflict(deliver(admin(), "smoke", "921-1020", "990", version: 1), "version_differs")
    expect is_conflict(
      deliver(admin(), "smoke", saved_states: "990", version: 1),
      "version_differs",
    )
    expect is_conflict(
      deliver(admin(), "track", "960", is_redo: true, version: 1),
      "version_differs",
    )

    restart()
    expect admin().get("/shots/boom/plan").body == plan.body
    again = deliver(admin(), "smoke", "921-1020", "990", version: each(some(2), none))
    expect again.int_at("version") == 2 and not again.json_at("departments").contains("fx")
  })
}

test "finishing doesn't sign off a cut that has slipped unseen" {
  with_server(() => {
    add_shot("boom")
    _ = set_cut(admin(), 1011, 1018)
    expect version_shown() == 2

    expect is_conflict(finish(admin(), "comp", 8, version: 1), "version_differs")
    expect is_conflict(finish(admin(), "comp", 7, version: 1), "version_differs")
    expect finish(add_artist("ann", "fx"), "comp", 8, version: 1).status() == 403
    expect is_conflict(finish(admin(), "comp", 7, version: 2), "count_differs")
    plan = finish(admin(), "comp", 8, version: 2)
    expect plan.text_at("elements.comp.delivered") == "1011-1018" and plan.int_at("version") == 2
  })
}

test "a revision of an older copy doesn't undo another coordinator's" {
  with_server(() => {
    add_delivered_shot()
    slower = explosion.replace("1/2", "1/4")
    plan = revise(admin(), slower, is_correction: true, version: 1)
    expect plan.status() == 200 and plan.int_at("version") == 2

    longer = explosion.replace("900-1100", "900-1200")
    expect is_conflict(revise(admin(), longer, version: 1), "version_differs")
    shown = admin().get("/shots/boom")
    expect shown.text_at("elements.3.inputs.1.retime.speed") == "1/4"
    expect stale_in(admin().get("/shots/boom/plan")).is_empty()

    expect is_conflict(set_cut(admin(), 1001, 1100, version: 1), "version_differs")
    refused = set_cut(admin(), 1001, 1100, version: 2)
    expect refused.status() == 422 and refused.text_at("code") == "never_filmed"
    expect version_shown() == 2
    expect admin().post("/shots", shown.body.replace("boom", "twin")).int_at("version") == 1
  })
}

test "a finish that's sent twice doesn't sign off the work that it spoiled" {
  with_server(() => {
    add_shot_with_embers()
    _ = finish(admin(), "fx", 96)
    _ = deliver(admin(), "smoke", "1003", is_redo: true)
    expect deliver(admin(), "embers", "1001-1008").int_at("version") == 2

    plan = finish(admin(), "fx", 5, version: 2)
    expect plan.status() == 200 and plan.int_at("version") == 3
    expect plan.json_at("departments.fx.missing") == `{"embers":"1004-1008"}`
    expect is_conflict(finish(admin(), "fx", 5, version: 2), "version_differs")
    expect admin().get("/shots/boom/plan").body == plan.body
  })
}

test "a version is compared after any 400, 403 or 404, and before any 422" {
  with_server(() => {
    add_shot("boom")
    ann = add_artist("ann", "fx")
    before = all_rows()
    for errand in ["deliveries", "withdrawals"] {
      expect is_conflict(
        send(admin(), "elements/track/{errand}", `{"frames":"921"}`, version: 2),
        "version_differs",
      )
      expect send(admin(), "elements/nope/{errand}", `{"frames":"921"}`, version: 2).status() == 404
      expect send(ann, "elements/track/{errand}", `{"frames":"921"}`, version: 2).status() == 403
      expect send(admin(), "elements/track/{errand}", `{"frames":"x"}`, version: 2).status() == 400
      expect send(admin(), "elements/track/{errand}?x=1", `{"frames":"921"}`, version: 2).status()
        == 400
    }

    expect is_conflict(deliver(admin(), "smoke", "920", version: 2), "version_differs")
    expect is_conflict(revise(admin(), "[]", version: 2), "version_differs")
    expect set_cut(admin(), 5, 1, version: 2).status() == 400
    expect set_cut(ann, 1001, 1008, version: 2).status() == 403
    expect finish(admin(), "roto", 0, version: 2).status() == 404
    expect send(ann, "departments/comp/deliveries?x=1", `{"count":8}`, version: 0).status() == 403
    expect finish(admin(), "roto", 0, version: 0).status() == 400
    expect all_rows() == before
  })
}

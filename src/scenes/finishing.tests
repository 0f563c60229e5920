// A department delivers all that it owes on a shot, in one request.
import server/scenarios { anonymous }
import ../main { admin, restart, with_server }
import ../samples { explosion }
import ./requests {
  add_artist, add_delivered_shot, add_shot, add_shot_with_embers, deliver, finish, is_conflict,
  revise, send, set_cut, stale_in,
}

with main

test "one request clears what a department owes, even after a restart" {
  with_server(() => {
    add_shot("boom")
    ann = add_artist("ann", "fx")
    plan = finish(ann, "fx", 85)
    expect plan.status() == 200 and plan.text_at("elements.smoke.delivered") == "921-1005"
    expect plan.text_at("elements.smoke.saved_states") == ""
    expect plan.json_at("departments")
      == `{"comp":{"count":8,"missing":{"comp":"1001-1008"}},`
        + `"matchmove":{"count":85,"missing":{"track":"921-1005"}}}`

    if each(false, true) { restart() }

    expect ann.get("/shots/boom/plan").body == plan.body
    expect ann.get("/departments/fx/owed").json_at("items")
      == `[{"shot":"boom","version":1,"count":0,"missing":{}}]`
    expect is_conflict(finish(ann, "fx", 85), "count_differs")
    again = finish(ann, "fx", 0)
    expect again.status() == 200 and again.body == plan.body
  })
}

test "a department finishes all of its elements at once" {
  with_server(() => {
    add_shot_with_embers()
    plan = finish(admin(), "fx", 96)
    expect plan.text_at("elements.smoke.delivered") == "921-1008"
    expect plan.text_at("elements.embers.delivered") == "1001-1008"
    expect plan.json_at("departments")
      == `{"comp":{"count":8,"missing":{"comp":"1001-1008"}},`
        + `"matchmove":{"count":88,"missing":{"track":"921-1008"}}}`
  })
}

test "a cut that has just grown isn't signed off unseen" {
  with_server(() => {
    add_shot("boom")
    grown = set_cut(admin(), 1001, 1016)
    for count in [85, 0, 88, 90] {
      expect is_conflict(finish(admin(), "fx", count), "count_differs")
    }

    expect admin().get("/shots/boom/plan").body == grown.body
    expect finish(admin(), "fx", 89).text_at("elements.smoke.delivered") == "921-1009"
  })
}

test "finishing a simulation delivers from its saved state, and saves no other" {
  with_server(() => {
    add_shot("boom")
    _ = deliver(admin(), "smoke", "995-1000", "990")
    plan = finish(admin(), "fx", 10)
    expect plan.text_at("elements.smoke.delivered") == "990-1005"
    expect plan.text_at("elements.smoke.saved_states") == "990"
  })
}

test "finishing delivers the stale frames that are owed, and leaves the others stale" {
  with_server(() => {
    add_delivered_shot()
    _ = deliver(admin(), "track", "960", is_redo: true)
    plan = finish(admin(), "fx", 46)
    expect plan.text_at("elements.smoke.delivered") == "921-1005"
    expect stale_in(plan) == ["comp 1001-1012", "smoke 1006-1020", "smoke states 990"]
    expect plan.json_at("departments") == `{"comp":{"count":8,"missing":{"comp":"1001-1008"}}}`
  })
}

test "a department finishes the plates that it has to scan" {
  with_server(() => {
    add_shot("boom", explosion.replace(`"900-1100"`, `"900-1100","department":"scanning"`))
    expect finish(admin(), "scanning", 89).text_at("elements.plate.delivered") == "921-1009"
  })
}

test "a first delivery doesn't spoil the work that was signed off before it" {
  with_server(() => {
    add_shot("boom")
    early = finish(admin(), "comp", 8)
    expect early.int_at("departments.fx.count") == early.int_at("departments.matchmove.count") == 85
    expect finish(admin(), "matchmove", 85).status() == 200

    plan = finish(admin(), "fx", 85)
    expect plan.json_at("departments") == "\{}" and stale_in(plan).is_empty()
    expect plan.int_at("version") == 1
  })
}

test "a request to finish that's forbidden, misdirected or malformed delivers nothing" {
  with_server(() => {
    add_shot("boom")
    before = admin().get("/shots/boom/plan").body
    path = "/shots/boom/departments/fx/deliveries"
    bo = add_artist("bo", "comp")
    for count in [85, 1, 0, -1] { expect finish(bo, "fx", count).status() == 403 }
    expect finish(bo, "roto", 0).status() == 403
    expect finish(anonymous(), "fx", 85).status() == 401
    for count in [85, 0] { expect finish(admin(), "roto", count).status() == 404 }
    expect finish(add_artist("cy", "roto"), "roto", 0).status() == 404
    expect admin().post(path.replace("boom", "nope"), `{"count":85}`).status() == 404

    for body in [
      "",
      `{}`,
      `{"count":-1}`,
      `{"count":85.5}`,
      `{"count":"85"}`,
      `{"count":null}`,
      `{"count":85,"redo":true}`,
    ] {
      expect admin().post(path, body).status() == 400
      expect bo.post(path, body).status() == 403
    }

    for query in ["redo=true", "count=85", "redo", "=1"] {
      expect admin().post("{path}?{query}", `{"count":85}`).status() == 400
    }

    expect admin().get("/shots/boom/plan").body == before
  })
}

test "a count or a version may have a decimal point, but not an exponent" {
  with_server(() => {
    add_shot("boom")
    path = "departments/fx/deliveries"
    for (body, field) in [(`{"count":85e0}`, "count"), (`{"count":85,"version":1e0}`, "version")] {
      refused = send(admin(), path, body)
      expect refused.status() == 400 and refused.text_at("field") == field
    }

    plan = send(admin(), path, `{"count":85.0,"version":1.0}`)
    expect plan.status() == 200 and plan.text_at("elements.smoke.delivered") == "921-1005"
  })
}

test "finishing spoils the work that was built on its stale frames, even the department's own" {
  with_server(() => {
    add_shot_with_embers()
    _ = finish(admin(), "fx", 96)
    _ = deliver(admin(), "track", "1005", is_redo: true)

    // These are made from smoke that's still stale.
    _ = deliver(admin(), "embers", "1005-1006")
    _ = deliver(admin(), "comp", "1001-1008")

    plan = finish(admin(), "fx", 6)
    expect plan.status() == 200 and plan.text_at("elements.smoke.delivered") == "921-1008"
    expect stale_in(plan) == ["comp 1005-1008", "embers 1005-1006"]
    expect plan.json_at("departments.fx") == `{"count":2,"missing":{"embers":"1005-1006"}}`
    expect stale_in(finish(admin(), "fx", 2)) == ["comp 1005-1008"]
  })
}

test "finishing is refused whole if the states that it spoils would leave the cut impossible" {
  with_server(() => {
    add_delivered_shot()
    _ = deliver(admin(), "plate", "990", is_redo: true)
    _ = deliver(admin(), "smoke", "", "990")
    before = revise(admin(), explosion.replace("900-1100", "950-1100"))
    expect before.json_at("departments.matchmove.missing") == `{"track":"990"}`

    refused = finish(admin(), "matchmove", 1)
    expect refused.status() == 422 and refused.text_at("code") == "never_filmed"
    expect refused.text_at("frames") == "921-949" and refused.int_at("chain.size") == 5
    expect admin().get("/shots/boom/plan").body == before.body
  })
}

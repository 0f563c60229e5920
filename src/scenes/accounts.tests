// Accounts and tokens, and what an artist's token lets them change.
import json
import server/access_test { Customer }
import server/scenarios { anonymous }
import server/test_db
import ../main { admin, with_server }
import ../samples { explosion }
import ./requests {
  add_artist, add_coordinator, add_shot, is_conflict, revision_json, set_cut, with_field,
}

with main

fn set_up_artist(name: Str) -> Customer {
  artist = add_artist(name, "fx")
  _ = admin().post("/accounts", json.object().put("name", name).put("role", "coordinator").finish())
  scanned = explosion.replace(`"900-1100"`, `"900-1100","department":"scan"`)
  add_shot(name, scanned)
  add_shot("{name}.2")
  _ = admin().post("/shots", admin().get("/shots/{name}").body.replace(name, "{name}.3"))
  _ = admin().put("/shots/{name}/cut", `{"first":1001,"last":1016}`)
  for (field, value) in [("version", "2"), ("correction", "true")] {
    _ = admin().put("/shots/{name}/elements", with_field(revision_json(scanned), field, value))
  }

  _ = artist.post(
    "/shots/{name}/elements/smoke/deliveries",
    `{"frames":"921-999","saved_states":"950,990"}`,
  )
  _ = artist.post("/shots/{name}/elements/smoke/deliveries", `{"frames":"995","redo":true}`)
  _ = artist.post(
    "/shots/{name}/elements/smoke/withdrawals",
    `{"frames":"999","saved_states":"990"}`,
  )
  _ = artist.post("/shots/{name}.2/departments/fx/deliveries", `{"count":85}`)
  _ = artist.get("/shots?after={artist.get("/shots?limit=1").text_at("next")}")
  _ = artist.get("/departments/fx/owed")
  Customer {
    people: [artist],
    staff: [admin()],
    staff_only: ["/accounts/*", "POST /shots", "DELETE /shots/:shot", "PUT /shots/*"],
    never_changes: [
      ([artist], "select account::text from account"),
      ([artist], "select (to_jsonb(shot) - 'version')::text from shot"),
      ([artist], "select shot_id, name, definition from element"),
      ([artist], "select * from element where department is distinct from 'fx'"),
    ],
  }
}

test "only coordinators hand out tokens, and a new token ends the last one" {
  with_server(() => {
    ann = add_artist("ann", "fx")
    expect ann.get("/shots").int_at("items.size") == 0
    expect anonymous().get("/shots").status() == 401
    expect ann.post("/accounts", `{"name":"bo","role":"coordinator"}`).status() == 403
    expect ann.post("/accounts/2/token", "").status() == 403
    expect admin().post("/accounts/2/token", "").status() == 201
    expect ann.get("/shots").status() == 401
  })
}

test "replacing a coordinator's token doesn't shut out the accounts that they added" {
  with_server(() => {
    add_shot("boom")
    ann = add_coordinator("ann", admin())
    bo = add_coordinator("bo", ann)
    expect admin().post("/accounts/2/token", "").status() == 201
    expect set_cut(ann, 1001, 1010).status() == 401
    expect set_cut(bo, 1001, 1010).status() == 200
  })
}

test "the admin gets no token besides ADMIN_TOKEN, which a request can't end" {
  with_server(() => {
    refused = admin().post("/accounts/1/token", "")
    expect is_conflict(refused, "token_is_a_setting")
    expect admin().get("/shots").status() == 200
  })
}

test "an artist has a department, and a coordinator has none" {
  with_server(() => {
    expect admin().post("/accounts", `{"name":"bo","role":"artist"}`).status() == 400
    expect admin()
        .post("/accounts", `{"name":"bo","role":"coordinator","department":"fx"}`)
        .status()
      == 400
    expect admin().post("/accounts", `{"name":"bo","role":"coordinator"}`).status() == 201
  })
}

// This finds each route by itself, including any that's added later.
test "no route lets an artist change more than their department's work" {
  set_time_limit(5m)
  access_test.run(with_server, set_up_artist, [:shared("/*")], read_rows: test_db.rows)
}

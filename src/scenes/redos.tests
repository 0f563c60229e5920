// Redoing frames, and the work that goes stale because of it.
import ../main { admin, restart, with_server }
import ../samples { explosion }
import ./requests { add_artist, add_delivered_shot, deliver, finish, revise, send, stale_in }

with main

test "a redo makes other departments owe the frames that it spoils, even after a restart" {
  with_server(() => {
    add_delivered_shot()
    ann = add_artist("ann", "matchmove")
    expect stale_in(deliver(ann, "track", "1003")).is_empty()
    expect stale_in(deliver(ann, "track", "910", is_redo: true)).is_empty()

    plan = deliver(ann, "track", "1003", is_redo: true)
    expect stale_in(plan) == ["comp 1004-1012", "smoke 1003-1020"]
    expect plan.text_at("elements.smoke.delivered") == "921-1002"
    expect plan.text_at("elements.smoke.saved_states") == "990"
    expect plan.json_at("departments")
      == `{"comp":{"count":5,"missing":{"comp":"1004-1008"}},`
        + `"fx":{"count":3,"missing":{"smoke":"1003-1005"}}}`
    expect plan.int_at("free_extension.tail") == 0

    restart()
    expect ann.get("/shots/boom/plan").body == plan.body
    expect ann.get("/departments/fx/owed").json_at("items.0.missing") == `{"smoke":"1003-1005"}`
    expect ann.get("/shots/boom/preview?last=1009").json_at("new_work")
      == `{"comp":{"count":1,"missing":{"comp":"1009"}}}`
  })
}

test "a simulation can't resume from a stale state, and its new frames spoil a comp that was early" {
  with_server(() => {
    add_delivered_shot()
    plan = deliver(admin(), "track", "960", is_redo: true)
    expect stale_in(plan) == ["comp 1001-1012", "smoke 960-1020", "smoke states 990"]
    expect plan.text_at("elements.smoke.required") == "921-1005"
    expect plan.text_at("departments.fx.missing.smoke") == "960-1005"

    expect not deliver(admin(), "comp", "1001-1008").json_at("departments").contains("comp")
    expect stale_in(deliver(admin(), "smoke", "960-1003"))
      == ["comp 1001-1006,1009-1012", "smoke 1004-1020", "smoke states 990"]
  })
}

test "a redo of a plate spoils work through blur and through other elements" {
  with_server(() => {
    add_delivered_shot()
    expect stale_in(deliver(admin(), "plate", "1005", is_redo: true))
      == ["comp 1004-1006,1008-1012", "smoke 1005-1020", "track 1005"]
  })
}

test "a redo of a simulation spoils the rest of it, but what it delivers is good" {
  with_server(() => {
    add_delivered_shot()
    plan = deliver(admin(), "smoke", "985-1002", "1000", is_redo: true)
    expect plan.json_at("elements.smoke")
      == `{"required":"1000-1005","delivered":"921-1002","saved_states":"1000",`
        + `"stale":"1003-1020","stale_states":"990"}`
    expect stale_in(plan) == ["comp 1001-1012", "smoke 1003-1020", "smoke states 990"]
  })
}

test "a redo whose stale states would leave the cut impossible is refused, and saves nothing" {
  with_server(() => {
    add_delivered_shot()
    before = revise(admin(), explosion.replace("900-1100", "950-1100"))
    expect stale_in(before).is_empty()

    refused = deliver(admin(), "track", "960", is_redo: true)
    expect refused.status() == 422 and refused.text_at("code") == "never_filmed"
    expect refused.text_at("element") == "plate" and refused.text_at("frames") == "921-949"
    expect refused.json_at("chain")
      == `[{"element":"comp","frame":1001},{"element":"smoke","frame":1001},`
        + `{"element":"smoke","frame":921},{"element":"track","frame":921},`
        + `{"element":"plate","frame":921}]`
    expect admin().get("/shots/boom/plan").body == before.body
    expect before.text_at("elements.smoke.saved_states") == "990"
  })
}

test "a redo of two million frames passes through undelivered work and fast motion" {
  with_server(() => {
    added = admin().post(
      "/shots",
      `
        {"name":"boom","cut":{"first":1,"last":10},"output":"comp","elements":[
          {"name":"plate","kind":"plate","filmed":"1-2000000"},
          {"name":"roto","kind":"render","department":"roto","inputs":[{"from":"plate"}]},
          {"name":"comp","kind":"render","department":"comp","inputs":[
            {"from":"roto","retime":{"at":1,"shows":1,"speed":2}}]}]}
        `,
    )
    expect added.status() == 201 and deliver(admin(), "comp", "1-1000000").status() == 200
    expect stale_in(deliver(admin(), "plate", "4", is_redo: true)).is_empty()

    plan = deliver(admin(), "plate", "5-2000000", is_redo: true)
    expect stale_in(plan) == ["comp 3-1000000"]
    expect plan.text_at("departments.comp.missing.comp") == "3-10"
  })
}

test "a redo that's sent again is applied again, even with the same idempotency key" {
  with_server(() => {
    add_delivered_shot()
    farm = admin().with_header("idempotency-key", "a")
    expect deliver(farm, "track", "960", is_redo: true).status() == 200
    expect finish(admin(), "fx", 46).status() == 200

    again = deliver(farm, "track", "960", is_redo: true)
    expect again.status() == 200 and again.int_at("version") == 3
    expect again.int_at("departments.fx.count") == 46
  })
}

test "a withdrawal can't be a redo" {
  with_server(() => {
    add_delivered_shot()
    body = `{"frames":"960","redo":true}`
    expect send(admin(), "elements/track/withdrawals", body).status() == 400
  })
}

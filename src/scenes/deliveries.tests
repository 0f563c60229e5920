// Delivering frames and saved states, and withdrawing them.
import server/scenarios { anonymous }
import ../main { admin, with_server }
import ./requests { add_artist, add_delivered_shot, add_shot, deliver, stale_in, withdraw }

with main

test "deliveries add up, and a withdrawal is owed again" {
  with_server(() => {
    add_shot("boom")
    ann = add_artist("ann", "fx")
    expect deliver(ann, "smoke", "921-999").text_at("departments.fx.missing.smoke") == "1000-1005"
    expect not deliver(ann, "smoke", "990-1020").json_at("departments").contains("smoke")
    _ = deliver(admin(), "track", "921-1010")
    plan = deliver(admin(), "comp", "999-1040")
    expect plan.json_at("departments") == "\{}"
    expect plan.json_at("free_extension") == `{"head":2,"tail":11,"cut":{"first":999,"last":1019}}`

    _ = withdraw(ann, "smoke", "1003")
    expect ann.get("/shots/boom/plan").json_at("departments")
      == `{"fx":{"count":1,"missing":{"smoke":"1003"}}}`
  })
}

test "a frame that's withdrawn and then delivered again spoils nothing" {
  with_server(() => {
    add_delivered_shot()
    expect withdraw(admin(), "track", "1003").json_at("departments")
      == `{"matchmove":{"count":1,"missing":{"track":"1003"}}}`

    plan = deliver(admin(), "track", "1003")
    expect plan.json_at("departments") == "\{}" and stale_in(plan).is_empty()
    expect plan.int_at("version") == 2
  })
}

test "a saved state spares the departments behind a simulation, until it's withdrawn" {
  with_server(() => {
    add_shot("boom")
    ann = add_artist("ann", "fx")
    expect deliver(ann, "smoke", "", "990").text_at("departments.matchmove.missing.track")
      == "990-1005"
    withdrawn = withdraw(ann, "smoke", saved_states: "990")
    expect withdrawn.text_at("departments.matchmove.missing.track") == "921-1005"
  })
}

test "an artist delivers and withdraws only for their own department" {
  with_server(() => {
    add_shot("boom")
    ann = add_artist("ann", "fx")
    before = deliver(admin(), "comp", "1001").body
    expect deliver(ann, "comp", "1002").status() == 403
    expect deliver(ann, "plate", "1002").status() == 403
    expect withdraw(ann, "comp", "1001").status() == 403
    expect deliver(anonymous(), "smoke", "1002").status() == 401
    expect deliver(ann, "fire", "1002").status() == 404
    expect ann.get("/shots/boom/plan").body == before
  })
}

test "work that can't exist is refused whole" {
  with_server(() => {
    add_shot("boom")
    expect deliver(admin(), "smoke", "900-930").text_at("frames") == "900-920"
    expect deliver(admin(), "smoke", "930", "920").text_at("code") == "impossible_frames"
    expect deliver(admin(), "comp", "1001", "1001").text_at("code") == "not_a_simulation"
    expect admin().get("/shots/boom/plan").text_at("elements.smoke.delivered") == ""
  })
}

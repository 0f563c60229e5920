// Each change is sent while the network, the database or the server fails, and is then read back.
import ../main { admin, restart, with_server }
import ../samples { explosion }
import ./requests {
  add_delivered_shot, add_shot, add_shot_with_embers, deliver, finish, is_conflict, revise,
  stale_in,
}

with main

test "whatever fails, a delivery is saved whole or not at all, and is saved if it was accepted" {
  set_time_limit(5m)
  with_server(() => {
    add_shot("boom")
    reply = simulate(() => deliver(admin(), "smoke", "921-999", "990"))
    restart()
    plan = admin().get("/shots/boom/plan")
    saved = (plan.text_at("elements.smoke.delivered"), plan.text_at("elements.smoke.saved_states"))
    expect saved == ("921-999", "990") or (saved == ("", "") and reply.end is not :status(200))
  })
}

test "whatever fails, a revision is saved whole or not at all, and keeps the deliveries" {
  set_time_limit(5m)
  with_server(() => {
    add_shot("boom")
    before = deliver(admin(), "smoke", "921-999", "990").body
    renamed = explosion.replace("track", "camera").replace(`"name":"comp"`, `"name":"final"`)

    // The smoke reads another element, so its work goes stale in the same change.
    after = `{"version":2,"cut":{"first":1001,"last":1008},"departments":{`
      + `"comp":{"count":8,"missing":{"final":"1001-1008"}},`
      + `"fx":{"count":85,"missing":{"smoke":"921-1005"}},`
      + `"matchmove":{"count":85,"missing":{"camera":"921-1005"}}},`
      + `"free_extension":{"head":0,"tail":0,"cut":{"first":1001,"last":1008}},"elements":{`
      + `"final":{"required":"1001-1008","delivered":"","saved_states":"","stale":"","stale_states":""},`
      + `"smoke":{"required":"921-1005","delivered":"","saved_states":"","stale":"921-999","stale_states":"990"},`
      + `"camera":{"required":"921-1005","delivered":"","saved_states":"","stale":"","stale_states":""},`
      + `"plate":{"required":"921-1009","delivered":"","saved_states":"","stale":"","stale_states":""}}}`
    reply = simulate(() => revise(admin(), renamed, "final"))
    restart()
    saved = admin().get("/shots/boom/plan").body
    expect saved == after or (saved == before and reply.end is not :status(200))
  })
}

test "whatever fails, a redo and what it spoils are saved together or not at all" {
  set_time_limit(5m)
  with_server(() => {
    add_delivered_shot()
    reply = simulate(() => deliver(admin(), "track", "1003-1010", is_redo: true))
    restart()
    plan = admin().get("/shots/boom/plan")
    if plan.text_at("elements.track.delivered") == "921-1010" {
      expect stale_in(plan) == ["comp 1004-1012", "smoke 1003-1020"]
    } else {
      expect plan.text_at("elements.track.delivered") == "921-1006"
      expect stale_in(plan).is_empty() and reply.end is not :status(200)
    }
  })
}

test "whatever fails, a redo that names a version can be sent again, and is applied once" {
  set_time_limit(5m)
  with_server(() => {
    add_delivered_shot()
    first = simulate(() => deliver(admin(), "track", "960", is_redo: true, version: 1))
    restart()
    second = deliver(admin(), "track", "960", is_redo: true, version: 1)
    expect is_conflict(second, "version_differs")
      or (second.status() == 200 and first.end is not :status(200))
    plan = admin().get("/shots/boom/plan")
    expect plan.int_at("version") == 2 and plan.int_at("departments.fx.count") == 46
  })
}

test "whatever fails, a department finishes all of its elements or none" {
  set_time_limit(5m)
  with_server(() => {
    add_shot_with_embers()
    reply = simulate(() => finish(admin(), "fx", 96))
    restart()
    plan = admin().get("/shots/boom/plan")
    saved = (plan.text_at("elements.smoke.delivered"), plan.text_at("elements.embers.delivered"))
    expect saved == ("921-1008", "1001-1008")
      or (saved == ("", "") and reply.end is not :status(200))
  })
}

// When a shot's version rises, and what happens to a change that names another.
import ../main { admin, all_rows, restart, with_server }
import ../samples { explosion }
import ./requests {
  add_artist, add_delivered_shot, add_shot, add_shot_with_embers, deliver, finish, is_conflict,
  revise, send, set_cut, stale_in, withdraw,
}

with main

// The version that `boom` is at, which every reply that shows it has to agree on.
fn version_shown() -> Int {
  version = admin().get("/shots/boom").int_at("version")
  expect admin().get("/shots/boom/plan").int_at("version") == version
  expect admin().get("/shots/boom/preview?first=1000").int_at("version") == version
  expect admin().get("/departments/comp/owed").int_at("items.0.version") == version
  version
}

test "a cut, revision, correction, redo or withdrawal raises the version, though it alters nothing" {
  with_server(() => {
    add_delivered_shot()
    expect version_shown() == 1
    changes = [
      set_cut(admin(), 1001, 1008),
      revise(admin(), explosion),
      revise(admin(), explosion, is_correction: true),
      deliver(admin(), "track", "", is_redo: true),
      withdraw(admin(), "comp", "5"),
    ]

    expect changes.map(reply => reply.int_at("version")) == [2, 3, 4, 5, 6]
    expect set_cut(admin(), 1001, 1100).status() == 422
    restart()
    expect version_shown() == 6
  })
}

test "a plain delivery or a finish raises the version only if it makes work stale" {
  with_server(() => {
    add_delivered_shot()
    expect deliver(admin(), "plate", "990", is_redo: true).int_at("version") == 2

    // What reads these is stale already, or wasn't delivered.
    expect deliver(admin(), "comp", "1001-1008").int_at("version") == 2
    expect deliver(admin(), "smoke", "", "1015").int_at("version") == 2
    expect finish(admin(), "comp", 0).int_at("version") == 2

    // The track's new picture spoils just the saved state, once the comp has been withdrawn.
    _ = withdraw(admin(), "comp", "1001-1008")
    expect finish(admin(), "matchmove", 1).int_at("version") == 4

    expect deliver(admin(), "comp", "1001-1008").int_at("version") == 4
    expect deliver(admin(), "smoke", "1001").int_at("version") == 5
    expect version_shown() == 5
  })
}

test "a shot starts at version 1, even if it's a copy or was deleted" {
  with_server(() => {
    add_shot("boom")
    _ = revise(admin(), explosion, is_correction: true)
    shown = admin().get("/shots/boom").body
    for i, version in ["2", "0", "null", `"two"`] {
      twin = shown.replace("boom", "twin{i}").replace(`"version":2`, "\"version\":{version}")
      expect admin().post("/shots", twin).int_at("version") == 1
    }

    expect admin().post("/shots", shown.replace("version", "verison")).status() == 400
    _ = admin().delete("/shots/boom")
    expect admin().post("/shots", shown).status() == 201 and version_shown() == 1
  })
}

test "an old delivery that's sent again doesn't clear stale work" {
  with_server(() => {
    add_shot("boom")
    for reply in [
      deliver(admin(), "track", "921-1006", version: 1),
      deliver(admin(), "smoke", "921-1020", "990", version: 1),
      deliver(admin(), "comp", "1001-1012", version: 1),
    ] {
      expect reply.status() == 200 and reply.int_at("version") == 1
    }

    plan = deliver(admin(), "track", "960", is_redo: true, version: 1)
    expect plan.int_at("version") == 2 and plan.int_at("departments.fx.count") == 46
    expect is_conflict(deliver(admin(), "smoke", "921-1020", "990", version: 1), "version_differs")
    expect is_conflict(
      deliver(admin(), "smoke", saved_states: "990", version: 1),
      "version_differs",
    )
    expect is_conflict(
      deliver(admin(), "track", "960", is_redo: true, version: 1),
      "version_differs",
    )

    restart()
    expect admin().get("/shots/boom/plan").body == plan.body
    again = deliver(admin(), "smoke", "921-1020", "990", version: each(some(2), none))
    expect again.int_at("version") == 2 and not again.json_at("departments").contains("fx")
  })
}

test "finishing doesn't sign off a cut that has slipped unseen" {
  with_server(() => {
    add_shot("boom")
    _ = set_cut(admin(), 1011, 1018)
    expect version_shown() == 2

    expect is_conflict(finish(admin(), "comp", 8, version: 1), "version_differs")
    expect is_conflict(finish(admin(), "comp", 7, version: 1), "version_differs")
    expect finish(add_artist("ann", "fx"), "comp", 8, version: 1).status() == 403
    expect is_conflict(finish(admin(), "comp", 7, version: 2), "count_differs")
    plan = finish(admin(), "comp", 8, version: 2)
    expect plan.text_at("elements.comp.delivered") == "1011-1018" and plan.int_at("version") == 2
  })
}

test "a revision of an older copy doesn't undo another coordinator's" {
  with_server(() => {
    add_delivered_shot()
    slower = explosion.replace("1/2", "1/4")
    plan = revise(admin(), slower, is_correction: true, version: 1)
    expect plan.status() == 200 and plan.int_at("version") == 2

    longer = explosion.replace("900-1100", "900-1200")
    expect is_conflict(revise(admin(), longer, version: 1), "version_differs")
    shown = admin().get("/shots/boom")
    expect shown.text_at("elements.3.inputs.1.retime.speed") == "1/4"
    expect stale_in(admin().get("/shots/boom/plan")).is_empty()

    expect is_conflict(set_cut(admin(), 1001, 1100, version: 1), "version_differs")
    refused = set_cut(admin(), 1001, 1100, version: 2)
    expect refused.status() == 422 and refused.text_at("code") == "never_filmed"
    expect version_shown() == 2
    expect admin().post("/shots", shown.body.replace("boom", "twin")).int_at("version") == 1
  })
}

test "a finish that's sent twice doesn't sign off the work that it spoiled" {
  with_server(() => {
    add_shot_with_embers()
    _ = finish(admin(), "fx", 96)
    _ = deliver(admin(), "smoke", "1003", is_redo: true)
    expect deliver(admin(), "embers", "1001-1008").int_at("version") == 2

    plan = finish(admin(), "fx", 5, version: 2)
    expect plan.status() == 200 and plan.int_at("version") == 3
    expect plan.json_at("departments.fx.missing") == `{"embers":"1004-1008"}`
    expect is_conflict(finish(admin(), "fx", 5, version: 2), "version_differs")
    expect admin().get("/shots/boom/plan").body == plan.body
  })
}

test "a version is compared after any 400, 403 or 404, and before any 422" {
  with_server(() => {
    add_shot("boom")
    ann = add_artist("ann", "fx")
    before = all_rows()
    for errand in ["deliveries", "withdrawals"] {
      expect is_conflict(
        send(admin(), "elements/track/{errand}", `{"frames":"921"}`, version: 2),
        "version_differs",
      )
      expect send(admin(), "elements/nope/{errand}", `{"frames":"921"}`, version: 2).status() == 404
      expect send(ann, "elements/track/{errand}", `{"frames":"921"}`, version: 2).status() == 403
      expect send(admin(), "elements/track/{errand}", `{"frames":"x"}`, version: 2).status() == 400
      expect send(admin(), "elements/track/{errand}?x=1", `{"frames":"921"}`, version: 2).status()
        == 400
    }

    expect is_conflict(deliver(admin(), "smoke", "920", version: 2), "version_differs")
    expect is_conflict(revise(admin(), "[]", version: 2), "version_differs")
    expect set_cut(admin(), 5, 1, version: 2).status() == 400
    expect set_cut(ann, 1001, 1008, version: 2).status() == 403
    expect finish(admin(), "roto", 0, version: 2).status() == 404
    expect send(ann, "departments/comp/deliveries?x=1", `{"count":8}`, version: 0).status() == 403
    expect finish(admin(), "roto", 0, version: 0).status() == 400
    expect all_rows() == before
  })
}

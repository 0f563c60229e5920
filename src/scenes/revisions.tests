// Revising and correcting a shot's elements, and the work that this spoils.
import ../main { admin, with_server }
import ../samples { comp_over, explosion, plate, retimed }
import ./requests { add_artist, add_delivered_shot, add_shot, deliver, revise, stale_in, withdraw }

with main

test "corrected elements are saved, and keep their deliveries" {
  with_server(() => {
    add_shot("boom")
    ann = add_artist("ann", "fx")
    _ = deliver(ann, "smoke", "921-1005")
    revised = explosion
      .replace("1/2", "1")
      .replace("track", "camera")
      .replace(`"name":"comp"`, `"name":"final"`)
    expect revise(ann, revised, "final").status() == 403
    plan = revise(admin(), revised, "final", is_correction: true)
    expect plan.text_at("departments.fx.missing.smoke") == "1006-1008"
    expect plan.json_at("departments.matchmove.missing") == `{"camera":"921-1008"}`
    expect ann.get("/shots/boom/plan").body == plan.body
  })
}

test "a department that's spelled in another case is another department" {
  with_server(() => {
    add_shot("boom")
    expect revise(admin(), explosion.replace("fx", "FX")).status() == 200

    listed = admin().get("/departments/fx/owed")
    expect listed.status() == 200 and listed.json_at("items") == "[]"
    expect admin().get("/departments/FX/owed").json_at("items")
      == `[{"shot":"boom","version":2,"count":85,"missing":{"smoke":"921-1005"}}]`
    expect deliver(add_artist("ann", "fx"), "smoke", "921").status() == 403
  })
}

test "an element with work on it can't be removed until that's withdrawn" {
  with_server(() => {
    add_shot("boom")
    before = deliver(admin(), "track", "921-930").body
    expect revise(admin(), explosion.replace("track", "camera")).text_at("code") == "has_work"
    expect admin().get("/shots/boom/plan").body == before
    _ = withdraw(admin(), "track", "1-2000")
    expect revise(admin(), explosion.replace("track", "camera")).status() == 200
  })
}

test "no revision or withdrawal leaves the saved cut needing unfilmed frames" {
  with_server(() => {
    add_shot("boom")
    trimmed = explosion.replace("900-1100", "980-1100")
    expect revise(admin(), trimmed).text_at("code") == "never_filmed"
    _ = deliver(admin(), "smoke", "", "990")
    saved = revise(admin(), trimmed)
    expect saved.status() == 200

    withdrawn = withdraw(admin(), "smoke", saved_states: "990")
    expect withdrawn.text_at("code") == "never_filmed"
    expect admin().get("/shots/boom/plan").body == saved.body
  })
}

test "a new speed spoils the frames that it moves, and they stay stale when it's undone" {
  with_server(() => {
    add_delivered_shot()
    expect stale_in(revise(admin(), explosion.replace("1/2", "1/4"))) == ["comp 1002-1012"]
    expect stale_in(revise(admin(), explosion)) == ["comp 1002-1012"]
  })
}

test "a correction spoils nothing" {
  with_server(() => {
    add_delivered_shot()
    plan = revise(admin(), explosion.replace("1/2", "1/4"), is_correction: true)
    expect stale_in(plan).is_empty() and plan.int_at("free_extension.tail") == 4
  })
}

test "a saved state is kept but ignored while a correction puts it before the start" {
  with_server(() => {
    add_delivered_shot()
    plan = revise(admin(), explosion.replace("921", "995"), is_correction: true)
    expect plan.json_at("elements.smoke")
      == `{"required":"995-1005","delivered":"921-1020","saved_states":"990",`
        + `"stale":"","stale_states":""}`
    expect stale_in(plan).is_empty()
    expect revise(admin(), explosion, is_correction: true).text_at("elements.smoke.required")
      == "990-1005"
  })
}

test "respelling, reordering or splitting inputs spoils nothing" {
  with_server(() => {
    add_delivered_shot()
    (others, _) = explosion.cut_text(`{"from":"plate","before"`)
    retime = `"retime":{"at":1001,"shows":1001,"speed":0.5,"blend":true}`
    inputs = [
      `{"from":"smoke","during":{"last":1004},` + retime + "}",
      `{"from":"smoke","during":{"first":1005},` + retime + "}",
      `{"from":"plate","before":1,"after":1}`,
    ]
    expect stale_in(revise(admin(), others + inputs.join(",") + "]}]")).is_empty()
  })
}

test "moving a simulation's start spoils all of it, and stale work still has to be withdrawn" {
  with_server(() => {
    add_delivered_shot()
    later = explosion.replace("921", "950")
    plan = revise(admin(), later)
    expect stale_in(plan) == ["comp 1001-1012", "smoke 921-1020", "smoke states 990"]
    expect plan.text_at("departments.fx.missing.smoke") == "950-1005"

    withdrawn = withdraw(admin(), "smoke", "921-949")
    expect withdrawn.text_at("elements.smoke.stale") == "950-1020"
    expect revise(admin(), later.replace("smoke", "fire")).text_at("code") == "has_work"
  })
}

test "a revision that's over a quota saves nothing, but has its chain if its cut can't be made" {
  with_server(() => {
    inputs = List.filled_by(1001, i => retimed("plate", at: 0, shows: i))
    comp = comp_over([plate("plate", "0-9000")], inputs)
    add_shot("boom", comp)
    before = deliver(admin(), "comp", "1001-1008").body

    revised = comp.replace(`"at":0`, `"at":-5000`)
    expect revise(admin(), revised).text_at("code") == "too_large"
    expect revise(admin(), revised.replace("0-9000", "0-2000")).text_at("code") == "never_filmed"
    expect admin().get("/shots/boom/plan").body == before
    expect revise(admin(), revised, is_correction: true).status() == 200
  })
}

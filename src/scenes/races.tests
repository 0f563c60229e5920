// Changes that arrive together, and how they take turns. test/two_copies.py races two servers.
import tasks
import server/scenarios { TestClient, wait }
import ../main { admin, with_server }
import ../samples { explosion }
import ./requests {
  add_artist, add_delivered_shot, add_shot, deliver, finish, is_conflict, revise, set_cut, stale_in,
  withdraw,
}

with main

// How long it takes to read a shot's plan.
fn time_to_read(client: TestClient, shot: Str) -> Duration {
  began = Clock.monotonic()
  expect client.get("/shots/{shot}/plan").status() == 200
  Clock.monotonic() - began
}

test "deliveries and a new cut that arrive together are all kept" {
  with_server(() => {
    add_shot("boom")
    ann = add_artist("ann", "fx")
    statuses = tasks.map_index(9, i => {
      if i == 4 { return set_cut(admin(), 1001, 1016).status() }

      deliver(ann, "smoke", "{1000 + i}").status()
    })

    expect statuses.all(status => status == 200)
    expect ann.get("/shots/boom/plan").text_at("departments.fx.missing.smoke")
      == "921-999,1004,1009"
  })
}

test "of a longer cut and a shorter plate that arrive together, just one is saved" {
  with_server(() => {
    add_shot("boom")
    statuses = tasks.map_index(2, i => {
      if i == 0 { return set_cut(admin(), 1001, 1090).status() }

      revise(admin(), explosion.replace("900-1100", "900-1050")).status()
    })

    expect statuses.sorted() == [200, 422]
    expect admin().get("/shots/boom/plan").status() == 200
  })
}

test "a delivery that races with its element's removal is kept, or is refused" {
  set_time_limit(5m)
  with_server(() => {
    add_shot("boom")
    renamed = explosion.replace("track", "camera").replace(`"name":"comp"`, `"name":"final"`)
    replies = simulate(only: [], () => tasks.map_index(3, i => match i {
      0 => deliver(admin(), "track", "921-930")
      1 => revise(admin(), renamed, "final")
      else => admin().get("/shots/boom/plan")
    }))

    plan = admin().get("/shots/boom/plan")
    if replies[0].status() == 200 {
      expect replies[1].text_at("code") == "has_work"
      expect plan.text_at("elements.track.delivered") == "921-930"
    } else {
      expect replies[0].status() == 404 and plan.body == replies[1].body
    }

    // The reader never gets the old output with the new elements.
    expect replies[2].status() == 200
  })
}

test "a redo that races with a delivery spoils all of it or none" {
  set_time_limit(5m)
  with_server(() => {
    add_delivered_shot()
    replies = simulate(only: [], () => tasks.map_index(2, i => {
      if i == 0 {
        deliver(admin(), "track", "1003", is_redo: true)
      } else {
        deliver(admin(), "smoke", "1003-1030")
      }
    }))

    // The delivery's reply shows whether the redo came before it.
    plan = admin().get("/shots/boom/plan")
    if stale_in(replies[1]).is_empty() {
      expect stale_in(plan) == ["comp 1004-1012", "smoke 1003-1030"]
    } else {
      expect stale_in(plan) == ["comp 1004-1012"]
      expect plan.text_at("elements.smoke.delivered") == "921-1030"
    }
  })
}

test "finishing that races with a longer cut never signs off the new frames" {
  set_time_limit(5m)
  with_server(() => {
    add_shot("boom")
    replies = simulate(only: [], () => tasks.map_index(3, i => {
      if i == 1 { return set_cut(admin(), 1001, 1016) }

      finish(admin(), "fx", 85)
    }))

    // The cut's reply shows whether either request came before it.
    was_first = replies[1].int_at("departments.fx.count") == 4
    expect [replies[0].status(), replies[2].status()].sorted()
      == [if was_first { 200 } else { 409 }, 409]
    plan = admin().get("/shots/boom/plan")
    expect plan.text_at("elements.smoke.delivered") == if was_first { "921-1005" } else { "" }
    expect plan.body == replies[1].body
  })
}

test "a farm delivers at once under one version, but just one of two cuts that name it is saved" {
  with_server(() => {
    add_shot("boom")
    frames = tasks.map_index(20, i => { deliver(admin(), "track", "{921 + i}", version: 1) })

    expect frames.all(reply => reply.status() == 200)
    cuts = tasks.map_index(2, i => { set_cut(admin(), 1001, 1010 + 2 * i, version: 1) })

    plan = admin().get("/shots/boom/plan")
    expect cuts.count(reply => is_conflict(reply, "version_differs")) == 1
    expect cuts.any(reply => reply.body == plan.body)
    expect plan.text_at("elements.track.delivered") == "921-940"
    expect withdraw(admin(), "comp", "1001", version: 2).int_at("version") == 3
  })
}

test "a delivery that races with a redo is spoiled by it, or is refused" {
  set_time_limit(5m)
  with_server(() => {
    add_delivered_shot()
    replies = simulate(only: [], () => tasks.map_index(3, i => match i {
      1 => deliver(admin(), "smoke", "921-1030", "990", version: 1)
      else => deliver(admin(), "track", "960", is_redo: true, version: 1)
    }))

    expect [replies[0].status(), replies[2].status()].sorted() == [200, 409]
    last = if is_conflict(replies[1], "version_differs") { 1020 } else { 1030 }
    plan = admin().get("/shots/boom/plan")
    expect stale_in(plan) == ["comp 1001-1012", "smoke 960-{last}", "smoke states 990"]
    expect plan.int_at("version") == 2
  })
}

test "a farm's deliveries to one shot don't hold up another" {
  with_server(() => {
    add_shot("boom")
    add_shot("calm")
    ann = add_artist("ann", "fx")
    scenarios.set_peer("sql", :slow(20ms))
    _ = tasks.map_index(101, i => {
      if i < 100 {
        expect deliver(ann, "smoke", "{921 + i}").status() == 200
      } else {
        wait(1s)
        expect time_to_read(ann, "calm") < 500ms
      }
    })

    expect ann.get("/shots/boom/plan").text_at("elements.smoke.delivered") == "921-1020"
  })
}

test "a change that can't get its turn in time is refused, and saves nothing" {
  with_server(() => {
    add_shot("boom")
    scenarios.set_peer("sql", :slow(200ms))
    statuses = tasks.map_index(40, i => deliver(admin(), "smoke", "{921 + 2 * i}").status())
    expect Set.of(statuses) == Set.of([200, 503])

    accepted = List.filled_by(40, i => i).filter(i => statuses[i] == 200)
    expect admin().get("/shots/boom/plan").text_at("elements.smoke.delivered")
      == accepted.map(i => "{921 + 2 * i}").join(",")
  })
}

// What each route does with a query parameter that it doesn't take, and with a malformed version.
import server/scenarios { anonymous }
import server/test_db
import ../main { admin, all_rows, with_server }
import ../samples { explosion }
import ./requests { add_delivered_shot, add_shot, revision_json, shot_json, with_field }

with main

// A request that works on README.md's shot, and the query parameters that its route takes.
data Sample { method: Text, path: Text, body: Text = "", takes: List<Text> = [] }

// One for each route, in an order in which they all work.
fn sample_requests() -> List<Sample> {
  paging: List<Text> = ["limit", "after"]
  [
    Sample { method: "POST", path: "/accounts", body: `{"name":"bo","role":"coordinator"}` },
    Sample { method: "POST", path: "/accounts/2/token" },
    Sample { method: "POST", path: "/shots", body: shot_json("boom") },
    Sample { method: "GET", path: "/shots", takes: paging },
    Sample { method: "GET", path: "/shots/boom" },
    Sample { method: "GET", path: "/shots/boom/plan" },
    Sample { method: "GET", path: "/shots/boom/preview", takes: ["first", "last"] },
    Sample { method: "GET", path: "/departments/fx/owed", takes: paging },
    Sample { method: "PUT", path: "/shots/boom/cut", body: `{"first":1001,"last":1016}` },
    Sample { method: "PUT", path: "/shots/boom/elements", body: revision_json(explosion) },
    Sample { method: "POST", path: "/shots/boom/elements/comp/deliveries", body: `{"frames":"1"}` },
    Sample {
      method: "POST",
      path: "/shots/boom/elements/comp/withdrawals",
      body: `{"frames":"1"}`,
    },
    Sample { method: "POST", path: "/shots/boom/departments/fx/deliveries", body: `{"count":89}` },
    Sample { method: "DELETE", path: "/shots/boom" },
  ]
}

test "a query parameter that a route doesn't take is refused, and changes nothing" {
  with_server(() => {
    add_delivered_shot()
    before = (admin().get("/shots/boom").body, admin().get("/shots/boom/plan").body)
    slower = revision_json(explosion.replace("1/2", "1/4"))
    asked: List<(Str, Str, Str, Str)> = [
      ("POST", "/shots/boom/elements/track/deliveries?redo=true", `{"frames":"1003"}`, "redo"),
      ("PUT", "/shots/boom/elements?correction=true", slower, "correction"),
      ("GET", "/shots/boom/plan?last=1016", "", "last"),
      ("DELETE", "/shots/boom?dry_run=true", "", "dry_run"),
      ("PUT", "/shots/boom/cut?version=1", `{"first":1001,"last":1016}`, "version"),
      ("GET", "/shots?limt=1", "", "limt"),
      ("GET", "/departments/fx/owed?shot=boom", "", "shot"),
      ("POST", "/accounts?role=artist", `{"name":"bo","role":"coordinator"}`, "role"),
    ]

    for (method, target, body, field) in asked {
      refused = admin().call(method, target, body)
      expect refused.status() == 400 and refused.text_at("field") == field
    }

    expect (admin().get("/shots/boom").body, admin().get("/shots/boom/plan").body) == before
    expect test_db.rows("select name from account") == [["admin"]]
    expect admin().get("/shots?limit=1").status() == 200
    expect anonymous().get("/healthz?x=1").status() == 200
  })
}

test "every route refuses each parameter that isn't its own, and works without it" {
  with_server(() => {
    for sample in sample_requests() {
      before = all_rows()
      for (sent, name) in [
        ("first=1001", "first"),
        ("last=1008", "last"),
        ("limit=1", "limit"),
        ("after=", "after"),
        ("version=1", "version"),
        ("shot=boom", "shot"),
        ("redo", "redo"),
        ("&&Limit=1", "Limit"),
        ("limit%5B%5D=1", "limit[]"),
        ("%72edo=", "redo"),
      ] {
        if sample.takes.has(name) { continue }

        // It's refused by itself, and behind one that's taken.
        for lead in ["", if sample.takes.has("limit") { "limit=1&" } else { "&" }] {
          refused = admin().call(sample.method, "{sample.path}?{lead}{sent}", sample.body)
          expect refused.status() == 400 and refused.text_at("field") == name
        }
      }

      expect admin().call(sample.method, "{sample.path}?=1", sample.body).status() == 400
      expect anonymous().call(sample.method, "{sample.path}?x=1", sample.body).status() == 401
      expect all_rows() == before
      expect admin().call(sample.method, "{sample.path}?", sample.body).status() < 300
    }
  })
}

test "a version that isn't a whole number from 1 up gets a 400, whatever the change" {
  with_server(() => {
    add_shot("boom")
    before = all_rows()
    for sample in sample_requests().filter(one => one.path.contains("boom") and one.body != "") {
      for version in ["0", "-1", "1.5", "null", `"1"`, "true", "[1]"] {
        body = with_field(sample.body, "version", version)
        refused = admin().call(sample.method, sample.path, body)
        expect refused.status() == 400 and refused.text_at("field") == "version"
      }

      // A misspelled one would leave the change unchecked.
      refused = admin().call(sample.method, sample.path, with_field(sample.body, "verison", "1"))
      expect refused.status() == 400 and refused.text_at("field") == "verison"
    }

    expect all_rows() == before
  })
}

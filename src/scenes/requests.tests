// The requests that the scenes send, and ways to read the replies. The changes are all to a shot
// that's named `boom`, as README.md's is.
import json
import server/scenarios { Reply, TestClient }
import ../main { admin, with_token }
import ../plans { Plan }
import ../samples { explosion }

// ## Bodies

// The JSON object with one more field. The `value` is JSON too, and is sent just as it's written.
pub fn with_field(object: Str, name: Str, value: Str) -> Text {
  "\{{json.quote(name)}:{value},{object[1..]}"
}

pub fn with_version(object: Str, version: Int?) -> Text {
  with_field(object, "version", "{version else return object}")
}

pub fn revision_json(elements: Str, output: Str = "comp") -> Text {
  "\{\"output\":{json.quote(output)},\"elements\":{elements}}"
}

pub fn shot_json(name: Str, elements: Str = explosion) -> Text {
  with_cut = with_field(revision_json(elements), "cut", `{"first":1001,"last":1008}`)
  with_field(with_cut, "name", json.quote(name))
}

fn work_json(frames: Str?, saved_states: Str?) -> Text {
  var body = json.object()
  if frames is some(sent) { body = body.put("frames", sent) }
  if saved_states is some(sent) { body = body.put("saved_states", sent) }
  body.finish()
}

// ## Changes

// Sends any body to a path under `boom`, with the `version` that its sender saw, if there is one.
pub fn send(client: TestClient, path: Str, body: Str, version: Int? = none) -> Reply {
  method = if path is "cut" | "elements" { "PUT" } else { "POST" }
  client.call(method, "/shots/boom/{path}", with_version(body, version))
}

pub fn set_cut(client: TestClient, first: Int, last: Int, version: Int? = none) -> Reply {
  send(client, "cut", json.object().put("first", first).put("last", last).finish(), version)
}

pub fn revise(
  client: TestClient,
  elements: Str,
  output: Str = "comp",
  is_correction: Bool = false,
  version: Int? = none,
) -> Reply {
  var body = revision_json(elements, output)
  if is_correction { body = with_field(body, "correction", "true") }
  send(client, "elements", body, version)
}

pub fn deliver(
  client: TestClient,
  element: Str,
  frames: Str? = none,
  saved_states: Str? = none,
  is_redo: Bool = false,
  version: Int? = none,
) -> Reply {
  var body = work_json(frames, saved_states)
  if is_redo { body = with_field(body, "redo", "true") }
  send(client, "elements/{element}/deliveries", body, version)
}

pub fn withdraw(
  client: TestClient,
  element: Str,
  frames: Str? = none,
  saved_states: Str? = none,
  version: Int? = none,
) -> Reply {
  send(client, "elements/{element}/withdrawals", work_json(frames, saved_states), version)
}

pub fn finish(client: TestClient, department: Str, count: Int, version: Int? = none) -> Reply {
  body = json.object().put("count", count).finish()
  send(client, "departments/{department}/deliveries", body, version)
}

// ## Setting a scene

// Returns a client who's signed in to the new account.
fn add_account(name: Str, fields: Str, coordinator: TestClient) -> TestClient {
  id = coordinator.post("/accounts", with_field(fields, "name", json.quote(name))).int_at("id")
  with_token(name, coordinator.post("/accounts/{id}/token", "").text_at("token"))
}

pub fn add_artist(name: Str, department: Str) -> TestClient {
  fields = json.object().put("role", "artist").put("department", department).finish()
  add_account(name, fields, admin())
}

pub fn add_coordinator(name: Str, added_by: TestClient) -> TestClient {
  add_account(name, `{"role":"coordinator"}`, added_by)
}

pub fn add_shot(name: Str, elements: Str = explosion) {
  expect admin().post("/shots", shot_json(name, elements)).status() == 201
}

// README.md's shot, after its three deliveries.
pub fn add_delivered_shot() {
  add_shot("boom")
  _ = deliver(admin(), "track", "921-1006")
  _ = deliver(admin(), "smoke", "921-1020", "990")
  plan = deliver(admin(), "comp", "1001-1012")
  expect plan.json_at("departments") == "\{}" and plan.int_at("free_extension.tail") == 3
}

// README.md's shot with embers too, which fx renders from the smoke, and which the comp reads.
pub fn add_shot_with_embers() {
  embers = `{"name":"embers","kind":"render","department":"fx","inputs":[{"from":"smoke"}]},`
  add_shot(
    "boom",
    explosion
      .replace(`{"name":"comp"`, embers + `{"name":"comp"`)
      .replace(`"after":1},`, `"after":1},{"from":"embers"},`),
  )
}

// ## Replies

pub fn is_conflict(reply: Reply, code: Str) -> Bool {
  reply.status() == 409 and reply.text_at("code") == code
}

// All that a plan shows as stale, in order of name.
pub fn stale_in(reply: Reply) -> List<Text> {
  var stale = List<Text>()
  for name, shown in json.decode<Plan>(reply.body).elements {
    if not shown.stale.is_empty() { stale.push("{name} {shown.stale}") }
    if not shown.stale_states.is_empty() { stale.push("{name} states {shown.stale_states}") }
  }

  stale.sorted()
}

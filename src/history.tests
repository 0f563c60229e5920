// Sends the server a random run of changes, and after each one compares all that it has saved with
// a model, which keeps every delivered frame in a plain set.
import json { Json }
import random
import server/scenarios { Reply, TestClient }
import ./elements { Element }
import ./frames { Frames, Span }
import ./main { admin, restart, with_server }
import ./model { Damage, Item, Model, Part, between, department_names }
import ./names { Name }
import ./plans { ChainStep, Owed, Plan, Preview, Reason, Shortage }
import ./scenes/requests { add_artist, is_conflict, with_version }
import ./shots { Definition, Shot }
import ./tracing { Cut }
import ./work { Progress, Work }

// ## The model
// Like model.tests, it mustn't call the code that it checks.

// Frames and saved states, of any of a shot's elements.
data Items { frames: Set<Item> = Set(), states: Set<Item> = Set() }

fn Items.all(self) -> Set<Item> { @frames.union(@states) }

fn Items.plus(self, other: Items) -> Items {
  Items { frames: @frames.union(other.frames), states: @states.union(other.states) }
}

fn Items.minus(self, other: Items) -> Items {
  Items { frames: @frames.difference(other.frames), states: @states.difference(other.states) }
}

fn frames_in(items: Set<Item>, name: Str) -> Frames {
  Frames.of(items.filter(item => item.0 == name).map(item => Span { first: item.1, last: item.1 }))
}

fn Items.work_on(self, name: Str) -> Work {
  Work { frames: frames_in(@frames, name), saved_states: frames_in(@states, name) }
}

// Unlike a Progress, it doesn't keep the good work apart. That's the `accepted` work that isn't
// `stale`.
data Saved {
  definition: Definition,
  accepted: Items = Items {},
  stale: Items = Items {},
  version: Int = 1,
}

fn Saved.as_model(self) -> Model {
  good = @accepted.minus(@stale)
  parts = Map.of(@definition.elements, element => {
    name = element.name()
    progress = Progress { good: good.work_on(name), stale: @stale.work_on(name) }
    (name, Part { element, progress })
  })

  Model { output: @definition.output, parts }
}

fn Saved.as_shot(self) -> Shot {
  progress = Map.of_pairs(@as_model().parts.map((name, part) => (name, part.progress)))
  Shot { definition: @definition, progress, version: @version }
}

fn Saved.spoil(edit self, take damage: Damage) {
  known = @as_model()
  for item in @accepted.frames {
    if known.is_spoiled(item, edit damage) { @stale.frames.add(item) }
  }

  for item in @accepted.states {
    if known.is_spoiled(item, edit damage) { @stale.states.add(item) }
  }
}

// A plain delivery or a finish raises the version only if it makes work stale.
fn Saved.raise_if_spoiled(edit self, before: Saved) {
  if not @stale.minus(before.stale).all().is_empty() { @version += 1 }
}

fn Saved.can_make(self, cut: Cut) -> Bool { @as_model().owed(cut.first, cut.last) is not none }

// The code with which this shot is refused, if it is. A shortage has several, so it's "shortage".
fn Saved.flaw(self) -> Text? {
  names = @definition.elements.map(element => element.name())
  if @accepted.all().any(item => not names.any(name => name == item.0)) { return "has_work" }

  if not names.has(@definition.output)
      or @definition.elements.any(
        element => element.inputs().any(link => not names.has(link.from))
      ) {
    return "unknown_element"
  }

  if not @can_make(@definition.cut) { return "shortage" }
  none
}

// ## Random changes

fn random_cut(edit rng: random.Rng) -> Cut {
  first = between(edit rng, -8, 4)
  Cut { first, last: first + rng.below(8) }
}

fn random_frames(edit rng: random.Rng, longest: Int) -> Frames {
  first = between(edit rng, -14, 8)
  Frames.between(first, first + rng.below(longest))
}

// The version that a change names, if any. A few are a little behind the shot's, or ahead of it.
fn random_version(edit rng: random.Rng, saved: Saved) -> Int? {
  match rng.below(10) {
    0..=3 => none
    4..=7 => saved.version
    else => max(saved.version + between(edit rng, -3, 1), 1)
  }
}

fn random_element(edit rng: random.Rng, number: Int) -> Element {
  model.random_part(edit rng, number).element
}

// Element "e3" only reads those with lower numbers, so no revision makes a cycle.
fn revise(edit rng: random.Rng, edit definition: Definition) {
  var elements: List<Element> = copy definition.elements
  at = rng.below(elements.size)
  department = department_names[rng.below(3)]
  match rng.below(9) {
    0 => rng.shuffle(edit elements)
    1 => match edit elements[at] {
      :plate(plate) => plate.department = if rng.below(2) == 0 { department } else { none }
      :render(render) => render.department = department
      :simulation(simulation) => simulation.department = department
    }
    2 => for edit element in elements {
      if edit element is :simulation(simulation) { simulation.start = between(edit rng, -20, 0) }
    }
    3 => if elements.size > 1 { elements.remove(at) }
    4 => definition.output = elements[at].name()
    5..=7 => model.edit_element(edit rng, edit elements[at])
    else => {
      // It's new, or takes the place of one that may be of another kind.
      fresh = random_element(edit rng, rng.below(5))
      elements.retain(element => element.name() != fresh.name())
      elements.insert(rng.below(elements.size + 1), fresh)
    }
  }

  definition.elements = elements
}

// ## The comparison

// `artists` has one for each of `department_names`.
data Staff { coordinator: TestClient, artists: List<TestClient> }

data Refused is Json { code: Reason, element: Name, frames: Frames, chain: List<ChainStep> }
data Listed is Json { shot: Name, version: Int, count: Int, missing: Map<Name, Frames> }
data Page is Json { items: List<Listed> }

fn check_shortage(saved: Saved, cut: Cut, reply: Reply) {
  expect reply.status() == 422
  Refused { code, element, frames, chain } = json.decode<Refused>(reply.body)
  model.check_shortage(saved.as_model(), cut, Shortage { reason: code, element, frames, chain })
}

// Whether the change named another version than the shot's. If so, it has to have been refused.
fn is_out_of_date(seen: Int?, saved: Saved, reply: Reply) -> Bool {
  if seen is none or seen == saved.version { return false }
  expect is_conflict(reply, "version_differs")
  true
}

// `reply` is to a change that would leave the shot as `wanted`. Returns how it ended.
fn settle(edit shots: Map<Name, Saved>, wanted: Saved, reply: Reply) -> Text {
  cut = wanted.definition.cut
  if wanted.flaw() is some(flaw) {
    if flaw == "shortage" {
      check_shortage(wanted, cut, reply)
    } else {
      expect reply.status() == 422 and reply.text_at("code") == flaw
    }

    return flaw
  }

  expect reply.status() == if shots.has(wanted.definition.name) { 200 } else { 201 }
  expect reply.int_at("version") == wanted.version
  model.check_plan(wanted.as_model(), cut, json.decode<Plan>(reply.body))
  before = shots.get(wanted.definition.name) else wanted
  if wanted.version == before.version {
    for department in department_names {
      expect before.owed_by(department).has_all(wanted.owed_by(department))
    }
  }

  spoiled = wanted.stale.minus(before.stale)
  outcome = if not spoiled.states.is_empty() {
    "spoiled states"
  } else if not spoiled.frames.is_empty() {
    "spoiled"
  } else {
    "saved"
  }

  shots[wanted.definition.name] = wanted
  outcome
}

type Errand = deliver | redo | withdraw

fn send_work(
  edit rng: random.Rng,
  staff: Staff,
  edit shots: Map<Name, Saved>,
  name: Name,
  errand: Errand,
) -> Text {
  is_delivery = errand is not :withdraw
  var saved = copy shots[name]
  element = saved.definition.elements[rng.below(saved.definition.elements.size)]
  frames = random_frames(edit rng, if is_delivery { 12 } else { 30 })
  has_states = rng.below(if element is :simulation(_) { 2 } else { 8 }) == 0
  states = if has_states {
    random_frames(edit rng, if is_delivery { 2 } else { 30 })
  } else {
    Frames.empty()
  }

  var body = json.object().put("frames", "{frames}").put("saved_states", "{states}")
  if errand is :redo { body = body.put("redo", true) }
  artist = rng.below(10)
  seen = random_version(edit rng, saved)
  reply = (staff.artists.get(artist) else staff.coordinator).post(
    "/shots/{name}/elements/{element.name()}/{if is_delivery { "deliveries" } else { "withdrawals" }}",
    with_version(body.finish(), seen),
  )

  known = saved.as_model()
  if department_names.get(artist) is some(own) and known.department(element.name()) != Text(own) {
    expect reply.status() == 403
    return "forbidden"
  }

  if is_out_of_date(seen, saved, reply) { return "version_differs" }
  sent = Items {
    frames: Set.of(model.items_of(element.name(), frames)),
    states: Set.of(model.items_of(element.name(), states)),
  }

  if not is_delivery {
    saved.accepted = saved.accepted.minus(sent)
  } else if has_states and element is not :simulation(_) {
    expect reply.text_at("code") == "not_a_simulation"
    return "not_a_simulation"
  } else if sent.all().any(item => not known.exists(item)) {
    expect reply.text_at("code") == "impossible_frames"
    return "impossible_frames"
  } else {
    saved.spoil(
      if errand is :redo {
        Damage { changed: sent.all() }
      } else {
        Damage { renewed: sent.frames.intersection(saved.stale.frames) }
      }
    )

    saved.accepted = saved.accepted.plus(sent)
  }

  saved.stale = saved.stale.minus(sent)
  if errand is :deliver { saved.raise_if_spoiled(shots[name]) } else { saved.version += 1 }
  settle(edit shots, saved, reply)
}

fn Saved.owed_by(self, department: Str) -> Set<Item> {
  owed = @as_model().owed(@definition.cut.first, @definition.cut.last) else panic("it can be made")
  Set.of(owed.filter(debt => debt.0 == department).map(debt => debt.1))
}

fn Saved.finish(edit self, department: Str) {
  before = copy self
  owed = @owed_by(department)
  renewed = owed.intersection(@stale.frames)
  @spoil(Damage { renewed })
  @accepted.frames.add_all(owed)
  @stale.frames = @stale.frames.difference(owed)
  @raise_if_spoiled(before)

  // Only a new picture can leave the department with anything to do.
  if renewed.is_empty() { expect @owed_by(department).is_empty() }
}

fn send_finish(
  edit rng: random.Rng,
  staff: Staff,
  edit shots: Map<Name, Saved>,
  name: Name,
) -> Text {
  var saved = copy shots[name]

  // One that owes stale frames goes first, since that's when finishing can spoil work.
  department = department_names.first_where(one => saved.owed_by(one).has_any(saved.stale.frames))
    else department_names[rng.below(3)]
  owed = saved.owed_by(department)
  count = if rng.below(5) == 0 { rng.below(owed.size + 3) } else { owed.size }
  artist = rng.below(10)
  seen = random_version(edit rng, saved)
  reply = (staff.artists.get(artist) else staff.coordinator).post(
    "/shots/{name}/departments/{department}/deliveries",
    with_version(json.object().put("count", count).finish(), seen),
  )

  known = saved.as_model()
  if department_names.get(artist) is some(own) and own != department {
    expect reply.status() == 403
    return "forbidden"
  }

  if not known.parts.any((part, _) => known.department(part) == Text(department)) {
    expect reply.status() == 404
    return "not_found"
  }

  if is_out_of_date(seen, saved, reply) { return "version_differs" }
  if count != owed.size {
    expect is_conflict(reply, "count_differs")
    return "count_differs"
  }

  saved.finish(department)
  outcome = settle(edit shots, saved, reply)
  if owed.is_empty() { return "nothing" }
  if outcome == "saved" and Set.of(owed.map(item => item.0)).size > 1 { "several" } else { outcome }
}

fn send_revision(
  edit rng: random.Rng,
  staff: Staff,
  edit shots: Map<Name, Saved>,
  name: Name,
  is_correction: Bool,
) -> Text {
  var saved = copy shots[name]
  revise(edit rng, edit saved.definition)
  saved.version += 1
  var body =
    json.object().put("output", saved.definition.output).put("elements", saved.definition.elements)
  if is_correction {
    body = body.put("correction", true)
  } else if saved.flaw() is none | some("shortage") {
    saved.spoil(Damage { earlier: shots[name].definition.elements })
  }

  seen = random_version(edit rng, shots[name])
  reply = staff.coordinator.put("/shots/{name}/elements", with_version(body.finish(), seen))
  if is_out_of_date(seen, shots[name], reply) { return "version_differs" }
  settle(edit shots, saved, reply)
}

fn send_cut(edit rng: random.Rng, staff: Staff, edit shots: Map<Name, Saved>, name: Name) -> Text {
  var saved = copy shots[name]
  cut = random_cut(edit rng)
  seen = random_version(edit rng, saved)
  reply = staff.coordinator.put("/shots/{name}/cut", with_version(json.encode(cut), seen))
  if is_out_of_date(seen, saved, reply) { return "version_differs" }

  saved.definition.cut = cut
  saved.version += 1
  settle(edit shots, saved, reply)
}

// Does one thing to a shot, on the server and in the model, and says what it was and how it ended.
fn act(edit rng: random.Rng, staff: Staff, edit shots: Map<Name, Saved>, name: Name) -> Text {
  saved = copy shots.get(name) else {
    elements = List.filled_by(4, number => random_element(edit rng, number))
    definition = Definition { name, cut: random_cut(edit rng), output: "e3", elements }
    reply = staff.coordinator.post("/shots", json.encode(definition))
    return "add " + settle(edit shots, Saved { definition }, reply)
  }

  match rng.below(73) {
    0..=21 => "deliver " + send_work(edit rng, staff, edit shots, name, :deliver)
    22..=29 => "redo " + send_work(edit rng, staff, edit shots, name, :redo)
    30..=37 => "withdraw " + send_work(edit rng, staff, edit shots, name, :withdraw)
    38..=50 => "revise " + send_revision(edit rng, staff, edit shots, name, false)
    51..=53 => "correct " + send_revision(edit rng, staff, edit shots, name, true)
    54..=58 => "cut " + send_cut(edit rng, staff, edit shots, name)
    59..=62 => preview(staff.artists[0], saved, random_cut(edit rng))
    63..=70 => "finish " + send_finish(edit rng, staff, edit shots, name)
    71 => {
      expect staff.coordinator.delete("/shots/{name}").status() == 204
      _ = shots.swap_remove(name)
      "delete"
    }
    else => {
      restart()
      "restart"
    }
  }
}

fn preview(reader: TestClient, saved: Saved, cut: Cut) -> Text {
  path = "/shots/{saved.definition.name}"
  reply = reader.get("{path}/preview?first={cut.first}&last={cut.last}")
  if not saved.can_make(cut) {
    check_shortage(saved, cut, reply)
    return "preview shortage"
  }

  plan = json.decode<Plan>(reader.get("{path}/plan").body)
  expect reply.int_at("version") == saved.version
  model.check_preview(saved.as_model(), plan, cut, json.decode<Preview>(reply.body))
  "preview"
}

// They have the same element names, so that a change to the wrong shot's rows would show.
const shot_names: List<Name> = ["a", "b"]

fn check_saved(reader: TestClient, shots: Map<Name, Saved>) {
  var plans = Map<Name, Plan>()
  for name in shot_names {
    shown = reader.get("/shots/{name}")
    saved = shots.get(name) else {
      expect shown.status() == 404
      continue
    }

    expect json.decode<Definition>(shown.body) == saved.definition
    plans[name] = json.decode<Plan>(reader.get("/shots/{name}/plan").body)
    expect shown.int_at("version") == plans[name].version == saved.version
    model.check_plan(saved.as_model(), saved.definition.cut, plans[name])
  }

  for department in department_names {
    var expected = List<Listed>()
    for name, plan in plans {
      known = shots[name].as_model()
      if not known.parts.any((part, _) => known.department(part) == Text(department)) { continue }
      owed = plan.departments.get(department) else Owed {}
      expected.push(Listed {
        shot: name,
        version: plan.version,
        count: owed.count,
        missing: owed.missing,
      })
    }

    expect json.decode<Page>(reader.get("/departments/{department}/owed").body).items == expected
  }
}

// Returns each kind of thing that happened, such as "revise has_work".
fn run(seed: u64, steps: Int) -> Set<Text> {
  artists = department_names.map(department => add_artist(department, department))
  staff = Staff { coordinator: admin(), artists }
  var rng = random.new(seed), shots = Map<Name, Saved>(), happened = Set<Text>()
  for _ in 0..steps {
    name = shot_names[rng.below(2)]
    happened.add(act(edit rng, staff, edit shots, name))
    check_saved(staff.artists[0], shots)
  }

  happened
}

test "after each of a long run of changes, what's saved agrees with the model" with main {
  set_time_limit(5m)
  with_server(() => {
    happened = run(1, 1600)
    for kind in [
      "add saved",
      "add shortage",
      "cut saved",
      "cut shortage",
      "delete",
      "restart",
      "preview",
      "preview shortage",
      "deliver saved",
      "deliver forbidden",
      "deliver impossible_frames",
      "deliver not_a_simulation",
      "deliver spoiled",
      "finish saved",
      "finish several",
      "finish nothing",
      "finish spoiled",
      "finish forbidden",
      "finish not_found",
      "finish count_differs",
      "redo saved",
      "redo spoiled",
      "redo spoiled states",
      "redo forbidden",
      "revise saved",
      "revise spoiled",
      "revise spoiled states",
      "correct saved",
      "revise has_work",
      "revise shortage",
      "revise unknown_element",
      "withdraw saved",
      "withdraw forbidden",
    ] {
      expect happened.has(kind)
    }

    for change in ["cut", "revise", "correct", "deliver", "redo", "withdraw", "finish"] {
      expect happened.has("{change} version_differs")
    }
  })
}

test "a short run of changes from any seed agrees with the model" (seed: u64) with main {
  set_time_limit(5m)
  with_server(() => { _ = run(seed, 20) })
}

// A run of changes seldom leaves good work on top of stale work, so these shots begin that way.
test "finishing a shot that's partly stale agrees with the model" {
  set_time_limit(120s)
  var spoiled = 0, spoiled_states = 0, still_owing = 0
  for seed in 0..1000 {
    var rng = random.new(u64(seed))
    elements = List.filled_by(4, number => random_element(edit rng, number))
    var saved = Saved {
      definition: Definition { name: "a", cut: random_cut(edit rng), output: "e3", elements },
    }

    for element in elements {
      delivered = model.items_of(element.name(), random_frames(edit rng, 20))
      saved.accepted.frames.extend(delivered)
      saved.stale.frames.extend(delivered.filter(_ => rng.below(4) == 0))
      if element is :simulation(_) {
        saved.accepted.states.extend(model.items_of(element.name(), random_frames(edit rng, 2)))
      }
    }

    if saved.flaw() is not none { continue }
    for department in department_names {
      var shot = saved.as_shot(), wanted = copy saved
      shot.finish(department, saved.owed_by(department).size)
      wanted.finish(department)
      expect shot == wanted.as_shot()

      if not saved.stale.frames.has_all(wanted.stale.frames) { spoiled += 1 }
      if not wanted.stale.states.is_empty() { spoiled_states += 1 }
      if wanted.flaw() is none and not wanted.owed_by(department).is_empty() { still_owing += 1 }
    }
  }

  expect spoiled > 200 and spoiled_states > 50 and still_owing > 50
}

// Compares plans of random shots with a slow model, which follows one frame at a time.
// The model is written from the spec, and mustn't call the code that it checks.
import random
import ./elements { Element, Plate, Render, Simulation }
import ./flow { Flow }
import ./frames { Frames, Span }
import ./links { During, Link, Retime }
import ./names { Name }
import ./plans { ElementPlan, Owed, Plan, Preview, Refusal }
import ./revisions
import ./samples { plan_of, preview_of }
import ./speed { Speed }
import ./spoiling
import ./tracing { Cut }
import ./work { Progress }

// ## The model

// A frame of an element.
pub type Item = (Text, Int)

pub data Part { element: Element, progress: Progress }
pub data Model { output: Name, parts: Map<Name, Part> }

fn has(set: Frames, frame: Int) -> Bool { set.spans.any(span => span.first <= frame <= span.last) }

fn whole(number: F64) -> Int { number.to_int() else panic("it's small") }

fn read_through(link: Link, frame: Int) -> List<Item> {
  if link.during is some(during) and (frame < during.first or frame > during.last) { return [] }
  var low = frame, high = frame
  if link.retime is some(retime) {
    moved = F64((frame - retime.at) * retime.speed.frames) / F64(retime.speed.per)
    low = retime.shows + whole(moved.floor())
    high = if retime.blend { retime.shows + whole(moved.ceil()) } else { low }
  }

  var items = List<Item>()
  for source in low - link.before..=high + link.after { items.push((link.from, source)) }
  items
}

pub fn Model.exists(self, item: Item) -> Bool {
  match @parts[item.0].element {
    :plate(plate) => has(plate.filmed, item.1)
    :render(_) => true
    :simulation(simulation) => item.1 >= simulation.start
  }
}

// What has to be there before this frame can be made.
fn Model.needs(self, item: Item) -> List<Item> {
  (name, frame) = item
  match @parts[name].element {
    :plate(_) => []
    :render(render) => render.inputs.flat_map(link => read_through(link, frame))
    :simulation(simulation) => {
      var items = simulation.inputs.flat_map(link => read_through(link, frame))
      if frame > simulation.start and not has(@parts[name].progress.good.saved_states, frame) {
        items.push((name, frame - 1))
      }

      items
    }
  }
}

fn Model.required(self, first: Int, last: Int) -> Set<Item> {
  var seen = Set<Item>(), waiting = List<Item>()
  for frame in first..=last { waiting.push((@output, frame)) }
  while waiting.pop() is some(item) {
    if seen.has(item) { continue }
    seen.add(item)
    waiting.append(@needs(item))
  }

  seen
}

pub fn Model.department(self, name: Str) -> Text? {
  match @parts[name].element {
    :plate(plate) => plate.department
    :render(render) => render.department
    :simulation(simulation) => simulation.department
  }
}

// Each missing frame with its department, or none if the cut can't be made.
pub fn Model.owed(self, first: Int, last: Int) -> Set<(Text, Item)>? {
  var owed = Set<(Text, Item)>()
  for item in @required(first, last) {
    if not @exists(item) { return none }
    if @department(item.0) is some(department)
        and not has(@parts[item.0].progress.good.frames, item.1) {
      owed.add((department, item))
    }
  }

  owed
}

// What a request has done to the pictures, and which frames are known to be spoiled by it or not.
pub data Damage {
  changed: Set<Item> = Set(),
  renewed: Set<Item> = Set(),
  earlier: List<Element> = [],  // The elements before a revision.
  known: Map<Item, Bool> = Map(),
}

// This looks back from the frame, where the code carries a change forward.
pub fn Model.is_spoiled(self, item: Item, edit damage: Damage) -> Bool {
  if damage.known.get(item) is some(answer) { return answer }
  (name, frame) = item
  element = @parts[name].element
  var is_spoiled = damage.changed.has(item)
    or damage.earlier.any(
      before => before.name() == element.name() and is_changed(before, element, frame)
    )
  if element is :simulation(simulation) and frame > simulation.start {
    is_spoiled = is_spoiled or @is_spoiled((name, frame - 1), edit damage)
  }

  for source in inputs_at(element, frame).flat_map(link => read_through(link, frame)) {
    is_spoiled = is_spoiled or damage.renewed.has(source) or @is_spoiled(source, edit damage)
  }

  damage.known[item] = is_spoiled
  is_spoiled
}

// The inputs that one frame reads.
fn inputs_at(element: Element, frame: Int) -> List<Link> {
  links: List<Link> = match element {
    :plate(_) => []
    :render(render) => render.inputs
    :simulation(simulation) => if frame < simulation.start { [] } else { simulation.inputs }
  }

  links.filter(link => not read_through(link, frame).is_empty())
}

// What an input is for one frame. The speeds are small, so equal positions are equal floats.
fn input_at(link: Link, frame: Int) -> Text {
  var position = F64(frame), blend = false
  if link.retime is some(retime) {
    Speed { frames: step, per } = retime.speed
    position = F64(retime.shows * per + (frame - retime.at) * step) / F64(per)
    blend = retime.blend
  }

  "{link.from} {position} {blend} {link.before} {link.after}"
}

fn kind_and_start(element: Element) -> Text {
  match element {
    :plate(_) => "plate"
    :render(_) => "render"
    :simulation(simulation) => "simulation {simulation.start}"
  }
}

fn is_changed(before: Element, after: Element, frame: Int) -> Bool {
  kind_and_start(before) != kind_and_start(after)
    or Set.of(inputs_at(before, frame).map(link => input_at(link, frame)))
      != Set.of(inputs_at(after, frame).map(link => input_at(link, frame)))
}

// ## Random shots

pub const department_names: List<Name> = ["d0", "d1", "d2"]

pub fn between(edit rng: random.Rng, low: Int, high: Int) -> Int { low + rng.below(high - low + 1) }

// Most of the frames from `low` to `high`.
fn most_frames(edit rng: random.Rng, low: Int, high: Int) -> Frames {
  var spans = List<Span>()
  for frame in low..=high {
    if rng.below(50) > 0 { spans.push(Span { first: frame, last: frame }) }
  }

  Frames.of(spans)
}

fn random_link(edit rng: random.Rng, from: Name) -> Link {
  var link = Link { from }
  if rng.below(2) == 0 {
    speed = Speed { frames: between(edit rng, -3, 4), per: between(edit rng, 1, 3) }
    link.retime = Retime {
      at: between(edit rng, -3, 3),
      shows: between(edit rng, -3, 3),
      speed,
      blend: rng.below(2) == 0,
    }
  }

  if rng.below(4) == 0 {
    link.during = During { first: between(edit rng, -9, 1), last: between(edit rng, 1, 9) }
  }

  if rng.below(3) == 0 { link.before = rng.below(3) }
  if rng.below(3) == 0 { link.after = rng.below(3) }
  link
}

// Its inputs are among the elements with lower numbers.
pub fn random_part(edit rng: random.Rng, number: Int) -> Part {
  name: Name = "e{number}"
  department = department_names[rng.below(3)]
  var inputs = List<Link>(), progress = Progress {}
  if number > 0 {
    for _ in 0..=rng.below(3) { inputs.push(random_link(edit rng, "e{rng.below(number)}")) }
  }

  if rng.below(6) > 0 {
    progress.good.frames = most_frames(edit rng, -rng.below(30), rng.below(30))
  }

  if number == 0 or rng.below(6) == 0 {
    filmed = most_frames(edit rng, -40, 40)
    plate = Plate { name, filmed, department: if rng.below(2) == 0 { department } else { none } }
    return Part { element: :plate(plate), progress }
  }

  if rng.below(3) > 0 {
    return Part { element: :render(Render { name, department, inputs }), progress }
  }

  start = between(edit rng, -20, -2)
  for _ in 0..rng.below(4) {
    state = between(edit rng, start, 10)
    progress.good.saved_states = progress.good.saved_states.union(Frames.between(state, state))
  }

  Part { element: :simulation(Simulation { name, department, start, inputs }), progress }
}

// Makes one small edit to the element's inputs. Many change no frame, or only some.
pub fn edit_element(edit rng: random.Rng, edit element: Element) {
  match edit element {
    :plate(_) => {}
    :render(render) => edit_inputs(edit rng, edit render.inputs)
    :simulation(simulation) => edit_inputs(edit rng, edit simulation.inputs)
  }
}

fn edit_inputs(edit rng: random.Rng, edit inputs: List<Link>) {
  if inputs.is_empty() { return }
  var link = inputs.remove(rng.below(inputs.size))
  var retime = link.retime else Retime { at: 0, shows: 0 }
  during = link.during else During {}
  frame = between(edit rng, -6, 6)
  match rng.below(10) {
    0 => inputs.push(link)
    1 => if during.first <= frame < during.last {
      inputs.push(Link { ..link, during: During { first: during.first, last: frame } })
      link.during = During { first: frame + 1, last: during.last }
    }
    2 => {
      Speed { frames: step, per } = retime.speed
      speed = if per < 9 { Speed { frames: 2 * step, per: 2 * per } } else { retime.speed }
      link.retime = Retime { ..retime, at: retime.at + per, shows: retime.shows + step, speed }
    }
    3 | 4 => {
      retime.speed = Speed { frames: between(edit rng, -2, 3), per: between(edit rng, 1, 3) }
      if rng.below(2) == 0 { inputs.push(link) }
      link.retime = retime
    }
    5 => link.retime = Retime { ..retime, blend: not retime.blend }
    6 => link.during = During { first: frame, last: frame + rng.below(6) }
    7 => if rng.below(2) == 0 { link.before = rng.below(2) } else { link.after = rng.below(2) }
    8 => link = random_link(edit rng, link.from)
    else => return
  }

  inputs.push(link)
}

// ## The comparison

pub fn items_of(name: Str, set: Frames) -> List<Item> {
  var items = List<Item>()
  for span in set.spans {
    for frame in span.first..=span.last { items.push((name, frame)) }
  }

  items
}

// Each missing frame with its department. The counts have to match, and nothing may be empty.
pub fn frames_owed(departments: Map<Name, Owed>) -> Set<(Text, Item)> {
  var owed = Set<(Text, Item)>()
  for department, debt in departments {
    items = debt.missing.map((name, missing) => items_of(name, missing)).flat_map(each => each)
    expect 0 < debt.count == items.size
    expect debt.missing.all((_, missing) => missing.spans.size > 0)
    for item in items { owed.add((department, item)) }
  }

  owed
}

fn check_elements(model: Model, cut: Cut, elements: Map<Name, ElementPlan>) {
  var required = Set<Item>()
  for name, element in elements {
    required.extend(items_of(name, element.required))
    expect element.delivered == model.parts[name].progress.good.frames
    expect element.saved_states == model.parts[name].progress.good.saved_states
    expect element.stale == model.parts[name].progress.stale.frames
    expect element.stale_states == model.parts[name].progress.stale.saved_states
  }

  expect elements.size == model.parts.size
  expect required == model.required(cut.first, cut.last)
}

pub fn check_plan(model: Model, cut: Cut, plan: Plan) {
  expect plan.cut == cut
  check_elements(model, cut, plan.elements)
  owed = frames_owed(plan.departments)
  expect model.owed(cut.first, cut.last) == owed

  var head = 0, tail = 0
  while model.owed(cut.first - head - 1, cut.last) == owed { head += 1 }
  while model.owed(cut.first, cut.last + tail + 1) == owed { tail += 1 }
  longest = Cut { first: cut.first - head, last: cut.last + tail }
  expect plan.free_extension == plans.Extension { head, tail, cut: longest }
  expect model.owed(longest.first, longest.last) == owed
}

// `saved` is the saved cut's plan, which has been checked.
pub fn check_preview(model: Model, saved: Plan, proposed: Cut, preview: Preview) {
  expect preview.cut == proposed and preview.free_extension == saved.free_extension
  check_elements(model, proposed, preview.elements)
  owed = frames_owed(preview.departments)
  expect model.owed(proposed.first, proposed.last) == owed
  expect frames_owed(preview.new_work) == owed.difference(frames_owed(saved.departments))
}

pub fn check_shortage(model: Model, cut: Cut, shortage: plans.Shortage) {
  is_plate = model.parts[shortage.element].element is :plate(_)
  expect shortage.reason == if is_plate { :never_filmed } else { :before_simulation_start }

  required = model.required(cut.first, cut.last)
  lacked = items_of(shortage.element, shortage.frames)
  expect Set.of(lacked)
    == required.filter(item => item.0 == shortage.element and not model.exists(item))

  chain: List<Item> = shortage.chain.map(step => (step.element, step.frame))
  expect chain[0].0 == model.output and cut.first <= chain[0].1 <= cut.last
  expect chain.last() == lacked[0]
  for i in 1..chain.size {
    // A run-up is shown as one step.
    var from = copy chain[i - 1]
    while from.0 == chain[i].0 and from.1 > chain[i].1 + 1 {
      expect model.needs(from).has((from.0, from.1 - 1))
      from.1 -= 1
    }

    expect model.needs(from).has(chain[i])
  }
}

test "plans, previews and refusals agree with the model" {
  set_time_limit(120s)
  var refused = 0, extended = 0, owing = 0, quoted = 0, unquoted = 0
  for seed in 0..1500 {
    var rng = random.new(u64(seed)), parts = Map<Name, Part>()
    count = between(edit rng, 1, 6)
    for number in 0..count { parts["e{number}"] = random_part(edit rng, number) }
    model = Model { output: "e{max(count - 1 - rng.below(4) / 3, 0)}", parts }
    cut = Cut { first: between(edit rng, -4, 0), last: between(edit rng, 0, 4) }

    var listed = model.parts.map((_, part) => part.element)
    rng.shuffle(edit listed)
    progress = Map.of_pairs(model.parts.map((name, part) => (name, part.progress)))
    linked = Flow.of(model.output, listed, progress)
    plan = plan_of(linked, cut) catch Refusal(refusal) {
      :shortage(shortage) = refusal else panic("these shots are far below the quota")
      check_shortage(model, cut, shortage)
      refused += 1
      continue
    }

    check_plan(model, cut, plan)
    if plan.free_extension.cut != cut { extended += 1 }
    if not plan.departments.is_empty() { owing += 1 }
    for department in department_names {
      expect plans.owed_by(department, linked, cut)
        == (plan.departments.get(department) else Owed {})
    }

    // It may be longer than the saved cut, shorter, or elsewhere.
    first = between(edit rng, -10, 6)
    proposed = Cut { first, last: between(edit rng, first, 10) }
    preview = preview_of(linked, cut, proposed) catch Refusal(refusal) {
      :shortage(shortage) = refusal else panic("these shots are far below the quota")
      check_shortage(model, proposed, shortage)
      unquoted += 1
      continue
    }

    check_preview(model, plan, proposed, preview)
    if not preview.new_work.is_empty() and preview.new_work != preview.departments { quoted += 1 }
  }

  // The random shots reach each kind of answer.
  expect refused > 200 and extended > 200 and owing > 200 and quoted > 100 and unquoted > 50
}

test "the frames that a change spoils agree with the model" {
  set_time_limit(120s)
  var reached = 0
  for seed in 0..1000 {
    var rng = random.new(u64(seed)), parts = Map<Name, Part>()
    for number in 0..between(edit rng, 2, 5) { parts["e{number}"] = random_part(edit rng, number) }
    model = Model { output: "e0", parts }

    var cause = spoiling.Cause {}, damage = Damage {}
    for name, _ in model.parts {
      first = between(edit rng, -2, 12)
      set = Frames.between(first, first + rng.below(3)).union(Frames.between(15, 15))
      match rng.below(4) {
        0 => {
          cause.changed[name] = set
          damage.changed.extend(items_of(name, set))
        }
        1 => {
          cause.renewed[name] = set
          damage.renewed.extend(items_of(name, set))
        }
        else => {}
      }
    }

    linked = Flow.of("e0", model.parts.map((_, part) => part.element), Map())
    spoiled = spoiling.spread(linked, cause) else panic("these shots are far below the quota")
    for name, set in spoiled {
      for frame in -25..=25 {
        expect has(set, frame) == model.is_spoiled((name, frame), edit damage)
      }
    }

    if spoiled.any((name, set) => not set.is_empty() and not cause.changed.has(name)) {
      reached += 1
    }
  }

  expect reached > 400
}

test "the frames that a revision changes agree with the model" {
  set_time_limit(120s)
  var unchanged = 0, partly = 0, crossed = 0
  for seed in 0..3000 {
    var rng = random.new(u64(seed))
    before = random_part(edit rng, 2).element
    var after = if rng.below(10) == 0 { random_part(edit rng, 2).element } else { copy before }
    for _ in 0..=rng.below(3) { edit_element(edit rng, edit after) }

    found = revisions.changed_frames([before], [after]) else panic("it's far below the quota")
    changed = found.get("e2") else Frames.empty()
    for frame in -30..=30 {
      expect has(changed, frame) == is_changed(before, after, frame)
    }

    if changed.is_empty() and before != after { unchanged += 1 }
    if 0 < changed.count() < 20 { partly += 1 }
    if changed.spans.size == 2 and changed.spans[0].last + 2 == changed.spans[1].first {
      crossed += 1
    }
  }

  expect unchanged > 200 and partly > 100 and crossed > 100
}

// ## Long cuts
// These are too long for the model, and no input plays faster than normal.

fn slowed(take link: Link) -> Link {
  if edit link.retime is some(retime) {
    retime.speed.per = max(retime.speed.per, retime.speed.frames.abs())
  }

  link
}

fn millions_of_frames(edit rng: random.Rng) -> Frames {
  Frames.between(-between(edit rng, 1_000_000, 9_000_000), between(edit rng, 1_000_000, 9_000_000))
}

fn long_part(edit rng: random.Rng, number: Int) -> Part {
  var part = random_part(edit rng, number)
  part.progress.good.frames = millions_of_frames(edit rng)
  match edit part.element {
    :plate(plate) => plate.filmed = millions_of_frames(edit rng)
    :render(render) => render.inputs = render.inputs.map(link => slowed(link))
    :simulation(simulation) => {
      simulation.inputs = simulation.inputs.map(link => slowed(link))
      simulation.start = -between(edit rng, 1_000_000, 3_000_000)
    }
  }

  part
}

fn expect_costly_or_impossible(linked: Flow, saved: Cut, longer: Cut) {
  preview = preview_of(linked, saved, longer) catch Refusal(refusal) {
    expect refusal is :shortage(_)
    return
  }

  expect not preview.new_work.is_empty()
}

test "length alone never gets a cut refused, nor shortens its free extension" {
  var refused = 0, extended = 0
  for seed in 0..300 {
    var rng = random.new(u64(seed)), parts = List<Part>()
    for number in 0..between(edit rng, 2, 6) { parts.push(long_part(edit rng, number)) }
    progress = Map.of(parts, part => (part.element.name(), part.progress))
    linked = Flow.of("e{parts.size - 1}", parts.map(part => part.element), progress)
    cut = Cut { first: -rng.below(3_000_000), last: rng.below(5_000_000) }
    plan = plan_of(linked, cut) catch Refusal(refusal) {
      expect refusal is :shortage(_)
      refused += 1
      continue
    }

    free = plan.free_extension.cut
    expect preview_of(linked, cut, free).new_work.is_empty()
    expect_costly_or_impossible(linked, cut, Cut { first: free.first - 1, last: free.last })
    expect_costly_or_impossible(linked, cut, Cut { first: free.first, last: free.last + 1 })
    if plan.free_extension.head + plan.free_extension.tail > 1_000_000 { extended += 1 }
  }

  expect refused > 50 and extended > 50
}

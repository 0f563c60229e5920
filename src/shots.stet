// All that's recorded about one shot.
import json { Json }
import ./elements { Element }
import ./flow { Flaw, Flow }
import ./frames { Frames }
import ./names { Name }
import ./plans { Owed, Plan, Preview, Refusal }
import ./revisions
import ./rules
import ./spoiling { ByElement, Cause }
import ./tracing { Cut }
import ./versions { Version }
import ./work { Progress, Work, WorkKind }

pub type Elements = List<Element> where it.size <= 1000

// The quota on a shot's separate runs of delivered frames and saved states, good and stale.
pub const max_spans = 200_000

// What a coordinator records. The cut is of the element that's named as the `output`.
pub data Definition is Json { name: Name, cut: Cut, output: Name, elements: Elements }

pub data Shot {
  definition: Definition,
  progress: Map<Name, Progress> = Map(),
  version: Version = 1,
}

// What one request delivers, by the name of the element that it's for.
pub type Batch = Map<Name, Work>

// Why a change can't be recorded.
pub type Rejection =
  | impossible_frames(Name, Frames)
  | not_a_simulation(Name)
  | too_fragmented
  | spoils_too_much
  | compares_too_much
  | has_work(Name)

pub fn Shot.element(self, name: Name) -> read Element? {
  @definition.elements.first_where(element => element.name() == name)
}

pub fn Shot.progress_of(self, name: Name) -> Progress { @progress.get(name) else Progress {} }

// A frame that was delivered, or a state that was saved, for the named element.
pub data Piece { element: Name, kind: WorkKind, frame: Int }

pub spec fn Shot.has_good(self, piece: Piece) -> Bool {
  @progress.get(piece.element) is some(done) and done.good.holds(piece.kind, piece.frame)
}

pub spec fn Shot.has_stale(self, piece: Piece) -> Bool {
  @progress.get(piece.element) is some(done) and done.stale.holds(piece.kind, piece.frame)
}

pub spec fn Shot.has(self, piece: Piece) -> Bool { @has_good(piece) or @has_stale(piece) }

pub spec fn Piece.is_in(self, element: Element, work: Work) -> Bool {
  @element == element.name() and work.holds(@kind, @frame)
}

pub spec fn Piece.is_among(self, batch: Batch) -> Bool {
  batch.get(@element) is some(work) and work.holds(@kind, @frame)
}

// Whether each of the shot's elements could ever have all that the batch has for it.
pub spec fn Shot.could_have(self, batch: Batch) -> Bool {
  every element in @definition.elements {
    if batch.get(element.name()) is some(work) { is_possible(element, work) }
  }
}

// Whether the element could ever have all of this work.
pub spec fn is_possible(element: Element, work: Work) -> Bool {
  every frame: Int {
    (not work.frames.holds(frame) or element.can_supply(frame))
      and (not work.saved_states.holds(frame)
        or (element is :simulation(_) and element.can_supply(frame)))
  }
}

pub spec fn Shot.is_over_quota(self) -> Bool {
  @progress.values().sum(done => runs_in(done)) > max_spans
}

spec fn runs_in(done: Progress) -> Int {
  done.good.frames.spans.size
    + done.good.saved_states.spans.size
    + done.stale.frames.spans.size
    + done.stale.saved_states.spans.size
}

// Whether the piece is as it was `before`, or has gone from good to stale.
pub spec fn Shot.keeps(self, before: Shot, piece: Piece) -> Bool {
  (@has_good(piece) == before.has_good(piece) and @has_stale(piece) == before.has_stale(piece))
    or (before.has_good(piece) and @has_stale(piece) and not @has_good(piece))
}

spec fn Shot.has_lost(self, before: Shot, piece: Piece) -> Bool {
  before.has_good(piece) and not @has_good(piece)
}

// Whether all the work that was good `before` still is.
pub spec fn Shot.keeps_good_work(self, before: Shot) -> Bool {
  every piece: Piece { not @has_lost(before, piece) }
}

// Whether the shot has the work that it had `before`, but with that at the `spoiled` frames stale.
pub spec fn Shot.is_spoiled_at(self, before: Shot, spoiled: ByElement, piece: Piece) -> Bool {
  if before.has_good(piece) and spoiling.lists(spoiled, piece.element, piece.frame) {
    @has_stale(piece) and not @has_good(piece)
  } else {
    @has_stale(piece) == before.has_stale(piece) and @has_good(piece) == before.has_good(piece)
  }
}

// Whether it has the work that it had `before`, but with exactly what the cause spoils stale.
pub spec fn Shot.is_spoiled_by(self, before: Shot, cause: Cause) -> Bool {
  any spoiled: ByElement {
    spoiling.is_exact(@definition.elements, cause, spoiled)
      and every piece: Piece { @is_spoiled_at(before, spoiled, piece) }
  }
}

// Whether `cause` has what a delivery does to the pictures of its elements, and nothing else.
pub spec fn Shot.is_cause(self, cause: Cause, batch: Batch, is_redo: Bool) -> Bool {
  every name: Name { @is_cause_for(name, cause, batch, is_redo) }
}

spec fn Shot.is_cause_for(self, name: Name, cause: Cause, batch: Batch, is_redo: Bool) -> Bool {
  every frame: Int {
    spoiling.lists(cause.changed, name, frame)
        == (is_redo
          and batch.get(name) is some(work)
          and (work.frames.holds(frame) or work.saved_states.holds(frame)))
      and spoiling.lists(cause.renewed, name, frame)
        == (not is_redo
          and batch.get(name) is some(work)
          and work.frames.holds(frame)
          and @progress_of(name).stale.frames.holds(frame))
  }
}

// Whether the delivered work is good, and the rest is as it was `before`, except that what the
// delivery spoils is stale.
pub spec fn Shot.is_after_delivery(self, before: Shot, batch: Batch, is_redo: Bool) -> Bool {
  opaque
  any cause: Cause {
    before.is_cause(cause, batch, is_redo) and any spoiled: ByElement {
      spoiling.is_exact(before.definition.elements, cause, spoiled) and every piece: Piece {
        if piece.is_among(batch) {
          @has_good(piece) and not @has_stale(piece)
        } else {
          @is_spoiled_at(before, spoiled, piece)
        }
      }
    }
  }
}

// The batch is one delivery, so none of it spoils the rest, and the quotas are for all of it.
pub fn Shot.deliver(edit self, batch: Batch, is_redo: Bool = false) {
  proved require every name, _ in batch { flow.is_named(@definition.elements, name) }
  claim if succeeds { @is_after_delivery(old self, batch, is_redo) }
  claim if succeeds {
    every piece: Piece {
      if piece.is_among(batch) {
        @has_good(piece) and not @has_stale(piece)
      } else {
        @keeps(old self, piece)
      }
    }
  }

  claim identical(@definition, old @definition)
  claim if fails { identical(self, old self) }
  claim if succeeds {
    @version == old @version + if is_redo or not @keeps_good_work(old self) { 1 } else { 0 }
  }

  // Work is refused just if it's impossible, or for a quota.
  claim if succeeds { @could_have(batch) }
  claim if fails Rejection(why) {
    (why is :too_fragmented | :spoils_too_much) == @could_have(batch)
  }

  claim if fails Rejection.spoils_too_much {
    is_redo or any name, work in batch {
      any frame: Int {
        work.frames.holds(frame) and @progress_of(name).stale.frames.holds(frame)
      }
    }
  }

  claim if fails Flaw(flaw) { flaw.is_in(@definition.output, @definition.elements) }
  claim if fails Rejection.too_fragmented {
    any after: Shot {
      after.is_after_delivery(self, batch, is_redo) and after.is_over_quota()
    }
  }

  for element in @definition.elements {
    if batch.get(element.name()) is some(work) { check_possible(element, work) }
  }

  var after = copy self
  after.spoil(@cause_of(batch, is_redo))
  after.add(batch)
  if is_redo or after.has_lost_good_work(self) { after.version += 1 }
  prove after.is_after_delivery(self, batch, is_redo)
  after.check_quota()
  self = after
}

fn Shot.add(edit self, batch: Batch) {
  claim identical(@definition, old @definition) and @version == old @version
  claim every piece: Piece {
    @has_good(piece) == ((old self).has_good(piece) or piece.is_among(batch))
      and @has_stale(piece) == ((old self).has_stale(piece) and not piece.is_among(batch))
  }

  for name, work in batch {
    invariant every piece: Piece {
      if piece.is_among(batch) and not _rest.has(piece.element) {
        @has_good(piece) and not @has_stale(piece)
      } else {
        @has_good(piece) == (old self).has_good(piece)
          and @has_stale(piece) == (old self).has_stale(piece)
      }
    }

    @progress[name] = @progress_of(name).plus(work)
  }
}

fn Shot.has_lost_good_work(self, before: Shot) -> Bool {
  claim result == not @keeps_good_work(before)

  for name, earlier in before.progress {
    lost = earlier.good.minus(@progress_of(name).good)
    prove every kind: WorkKind {
      every frame: Int {
        lost.holds(kind, frame) == @has_lost(before, Piece { element: name, kind, frame })
      }
    }

    if not lost.is_empty() { return true }
  }

  false
}

fn check_possible(element: Element, work: Work) {
  claim succeeds == is_possible(element, work)
  claim if fails Rejection(why) { why is :not_a_simulation(_) | :impossible_frames(_, _) }

  if element is not :simulation(_) and not work.saved_states.is_empty() {
    fail Rejection.not_a_simulation(element.name())
  }

  impossible = element.lacks(work.all_frames())
  if not impossible.is_empty() { fail Rejection.impossible_frames(element.name(), impossible) }
}

fn Shot.cause_of(self, batch: Batch, is_redo: Bool) -> Cause {
  claim @is_cause(result, batch, is_redo)
  claim is_redo or result.changed.is_empty()
  claim every name, _ in result.renewed {
    any frame: Int { spoiling.lists(result.renewed, name, frame) }
  }

  var cause = Cause {}
  for name, work in batch {
    invariant is_redo or cause.changed.is_empty()
    invariant every _, set in cause.renewed { set.spans.size > 0 }
    invariant every other: Name {
      if _rest.has(other) {
        not cause.changed.has(other) and not cause.renewed.has(other)
      } else {
        @is_cause_for(other, cause, batch, is_redo)
      }
    }

    if is_redo {
      cause.changed[name] = work.all_frames()
    } else {
      renewed = work.frames.intersection(@progress_of(name).stale.frames)
      if not renewed.is_empty() { cause.renewed[name] = renewed }
    }
  }

  cause
}

// Makes the work that the cause spoils stale.
fn Shot.spoil(edit self, cause: Cause) {
  claim identical(@definition, old @definition) and @version == old @version
  claim if succeeds { @is_spoiled_by(old self, cause) }
  claim every piece: Piece { @keeps(old self, piece) }

  spoiled = @spoiled_by(cause)
  for name, set in spoiled {
    invariant identical(@definition, old @definition)
    invariant every piece: Piece {
      if _rest.has(piece.element) {
        @has_good(piece) == (old self).has_good(piece)
          and @has_stale(piece) == (old self).has_stale(piece)
      } else {
        @is_spoiled_at(old self, spoiled, piece)
      }
    }

    @progress[name] = @progress_of(name).spoiled_at(set)
  }
}

fn Shot.spoiled_by(self, cause: Cause) -> ByElement {
  claim if succeeds { spoiling.is_exact(@definition.elements, cause, result) }

  if cause.changed.is_empty() and cause.renewed.is_empty() { return Map() }
  spoiling.spread(@as_flow(), cause) else fail Rejection.spoils_too_much
}

// The department owes more frames than the sender believed, or fewer.
pub data CountDiffers {}

// Whether the batch has exactly the frames that are owed, and no saved state.
spec fn pays(batch: Batch, owed: Owed) -> Bool {
  every piece: Piece {
    piece.is_among(batch) == (piece.kind is :delivered and owed.lists(piece.element, piece.frame))
  }
}

// Whether the department owed `count` frames `before`, and just those have been plainly delivered.
pub spec fn Shot.is_after_finishing(self, before: Shot, department: Name, count: Int) -> Bool {
  opaque
  any owed: Owed {
    before.owes(department, owed) and owed.count == count and any batch: Batch {
      pays(batch, owed) and @is_after_delivery(before, batch, false)
    }
  }
}

// Delivers all that the department owes for the saved cut, if that's `count` frames. Its new
// pictures spoil what any delivery's would, which may be other work of the same department.
pub fn Shot.finish(edit self, department: Name, count: Int) {
  claim if succeeds { @is_after_finishing(old self, department, count) }
  claim if fails { identical(self, old self) }
  claim if succeeds {
    @version == old @version + if @keeps_good_work(old self) { 0 } else { 1 }
  }

  claim if fails CountDiffers(_) {
    any owed: Owed { @owes(department, owed) and owed.count != count }
  }

  // Nobody else's work is signed off, and no simulation can resume from a state that it never
  // saved.
  claim every piece: Piece {
    if @has_good(piece) and not (old self).has_good(piece) {
      piece.kind is :delivered and @assigns(piece.element, department)
    }
  }

  // No work is lost.
  claim identical(@definition, old @definition)
  claim every piece: Piece { @has(piece) or not (old self).has(piece) }

  owed = @owed_by(department)
  if owed.count != count { fail CountDiffers {} }
  @deliver(batch_for(owed))
}

fn batch_for(owed: Owed) -> Batch {
  claim pays(result, owed)
  claim every name, _ in result { owed.missing.has(name) }

  var batch = Map<Name, Work>()
  for name, missing in owed.missing {
    invariant every done, work in batch {
      owed.missing.get(done) == work.frames and work.saved_states.spans.size == 0
    }

    batch[name] = Work { frames: missing }
  }

  batch
}

pub spec fn Shot.is_after_withdrawal(self, before: Shot, element: Element, work: Work) -> Bool {
  every piece: Piece {
    @has_good(piece) == (before.has_good(piece) and not piece.is_in(element, work))
      and @has_stale(piece) == (before.has_stale(piece) and not piece.is_in(element, work))
  }
}

pub fn Shot.withdraw(edit self, element: Element, work: Work) {
  claim if succeeds { @is_after_withdrawal(old self, element, work) }
  claim if succeeds { @version == old @version + 1 }
  claim identical(@definition, old @definition)
  claim if fails {
    identical(self, old self) and any after: Shot {
      after.is_after_withdrawal(self, element, work) and after.is_over_quota()
    }
  }

  var after = copy self
  after.progress[element.name()] = @progress_of(element.name()).minus(work)
  after.version += 1
  after.check_quota()
  self = after
}

pub fn Shot.set_cut(edit self, cut: Cut) {
  claim @version == old @version + 1

  @definition.cut = cut
  @version += 1
}

// Whether the work is as it was `before`, except that what the revision spoils is stale.
pub spec fn Shot.is_after_revision(self, before: Shot) -> Bool {
  opaque
  any changed: ByElement {
    revisions.is_exact(before.definition.elements, @definition.elements, changed)
      and @is_spoiled_by(before, Cause { changed })
  }
}

// Whether each piece of work would still have an element.
spec fn Shot.has_work_only_on(self, elements: [Element]) -> Bool {
  every piece: Piece { not @has(piece) or flow.is_named(elements, piece.element) }
}

// An element keeps its work for as long as it keeps its name. A correction spoils none of it.
pub fn Shot.revise(edit self, output: Name, take elements: Elements, is_correction: Bool = false) {
  claim every piece: Piece { @keeps(old self, piece) }
  claim if is_correction { identical(@progress, old @progress) }
  claim if succeeds
      and not is_correction
      and flow.are_named_apart(old @definition.elements)
      and flow.are_named_apart(old elements) {
    @is_after_revision(old self)
  }

  claim if succeeds {
    @definition == Definition { ..old @definition, output, elements: old elements }
  }

  claim if succeeds { @version == old @version + 1 }
  claim if fails { identical(self, old self) }

  // It gets `has_work` just if some work would be left with no element, and nothing else refuses a
  // correction.
  claim (fails Rejection.has_work(_)) == not (old self).has_work_only_on(old elements)
  claim if is_correction and (old self).has_work_only_on(old elements) { succeeds }

  for name, done in @progress {
    if not done.is_empty() and not elements.any(element => element.name() == name) {
      // This is the work that would be lost.
      prove any kind: WorkKind {
        any frame: Int { @has(Piece { element: name, kind, frame }) }
      }

      fail Rejection.has_work(name)
    }
  }

  var after = Shot {
    definition: Definition { ..@definition, output, elements },
    progress: @progress,
    version: @version + 1,
  }

  if not is_correction {
    after.spoil_changes(@definition.elements) catch Rejection(why) {
      _ = after.plan()  // A cut that can't be made is refused with its chain, and not for a quota.
      fail why
    }
  }

  self = after
}

// Spoils the frames that have changed since the shot had the `earlier` elements.
fn Shot.spoil_changes(edit self, earlier: [Element]) {
  changed =
    revisions.changed_frames(earlier, @definition.elements) else fail Rejection.compares_too_much
  @spoil(Cause { changed })
  @check_quota()
}

// Only a whole change is held to the quota, since a redo may join up the runs that it splits.
fn Shot.check_quota(self) {
  claim fails == @is_over_quota()

  runs = @progress.values().sum(done => done.good.run_count() + done.stale.run_count())
  if runs > max_spans { fail Rejection.too_fragmented }
}

// Whether `linked` has exactly the shot's elements, links and progress.
pub spec fn Shot.is_linked_as(self, linked: Flow) -> Bool {
  linked.has_elements(@definition.output, @definition.elements, @progress)
    and linked.has_every_link()
}

pub fn Shot.plan(self) -> Plan {
  claim if succeeds { rules.is_plan_of(self, result) }
  claim if succeeds {
    any linked: Flow {
      @is_linked_as(linked) and result.is_right(linked, @definition.cut)
    }
  }

  claim if fails Refusal(refusal) {
    any linked: Flow {
      @is_linked_as(linked) and refusal.is_right(linked, @definition.cut)
    }
  }

  claim if fails Flaw(flaw) { flaw.is_in(@definition.output, @definition.elements) }

  linked = @as_flow()
  plan = Plan.of(linked, @definition.cut, @version)
  proof rules.hold_by_name(self, linked, @definition.cut, plan.elements, plan.departments)
  plan
}

pub fn Shot.preview(self, proposed: Cut) -> Preview {
  claim if succeeds { result.version == @version }
  claim if succeeds { rules.are_required(self, proposed, result.elements) }
  claim if succeeds { rules.are_owed(self, result.elements, result.departments) }
  claim if succeeds {
    any linked: Flow {
      @is_linked_as(linked) and result.is_right(linked, @definition.cut, proposed)
    }
  }

  claim if fails Refusal(refusal) {
    any linked: Flow {
      @is_linked_as(linked)
        and (refusal.is_right(linked, proposed) or refusal.is_right(linked, @definition.cut))
    }
  }

  claim if fails Flaw(flaw) { flaw.is_in(@definition.output, @definition.elements) }

  linked = @as_flow()
  preview = Preview.of(linked, @definition.cut, proposed, @version)
  proof rules.hold_by_name(self, linked, proposed, preview.elements, preview.departments)
  preview
}

// Whether `owed` has exactly the frames that the department owes for the saved cut, and their
// total.
pub spec fn Shot.owes(self, department: Name, owed: Owed) -> Bool {
  any linked: Flow {
    @is_linked_as(linked) and owed.is_right(department, linked, @definition.cut)
  }
}

spec fn Shot.assigns(self, name: Name, department: Name) -> Bool {
  any element in @definition.elements {
    element.name() == name and element.department() == department
  }
}

pub fn Shot.owed_by(self, department: Name) -> Owed {
  claim if succeeds { @owes(department, result) }
  claim if succeeds {
    every name, _ in result.missing { @assigns(name, department) }
  }

  claim if fails Refusal(refusal) {
    any linked: Flow {
      @is_linked_as(linked) and refusal.is_right(linked, @definition.cut)
    }
  }

  claim if fails Flaw(flaw) { flaw.is_in(@definition.output, @definition.elements) }

  plans.owed_by(department, @as_flow(), @definition.cut)
}

fn Shot.as_flow(self) -> Flow { Flow.of(@definition.output, @definition.elements, @progress) }

// Delivers frames and saved states, plainly or as a redo (rules 6, 9 and 13).
part of shots

// What one request delivers, by the name of the element that it's for.
pub type Batch = Map<Name, Work>

pub spec fn Piece.is_among(self, batch: Batch) -> Bool {
  batch.get(@element) is some(work) and work.holds(@kind, @frame)
}

// Whether the delivered work is good, and the rest is as it was `before`, except that what the
// delivery spoils is stale.
pub spec fn Shot.is_after_delivery(self, before: Shot, batch: Batch, is_redo: Bool) -> Bool {
  opaque
  any cause: Cause {
    before.is_cause(cause, batch, is_redo) and any spoiled: ByElement {
      spoiling.is_exact(before.definition.elements, cause, spoiled) and every piece: Piece {
        if piece.is_among(batch) {
          @has_good(piece) and not @has_stale(piece)
        } else {
          @is_spoiled_at(before, spoiled, piece)
        }
      }
    }
  }
}

// The batch is one delivery, so none of it spoils the rest, and the quotas are for all of it.
pub fn Shot.deliver(edit self, batch: Batch, is_redo: Bool = false) {
  proved require every name, _ in batch { flow.is_named(@definition.elements, name) }
  claim if succeeds { @is_after_delivery(old self, batch, is_redo) }
  claim if succeeds {
    every piece: Piece {
      if piece.is_among(batch) {
        @has_good(piece) and not @has_stale(piece)
      } else {
        @keeps(old self, piece)
      }
    }
  }

  claim identical(@definition, old @definition)
  claim if fails { identical(self, old self) }
  claim if succeeds {
    @version == old @version + if is_redo or not @keeps_good_work(old self) { 1 } else { 0 }
  }

  // Work is refused just if it's impossible, or for a quota.
  claim if succeeds { @could_have(batch) }
  claim if fails Rejection(why) {
    (why is :too_fragmented | :spoils_too_much) == @could_have(batch)
  }

  claim if fails Rejection.spoils_too_much {
    is_redo or any name, work in batch {
      any frame: Int {
        work.frames.holds(frame) and @progress_of(name).stale.frames.holds(frame)
      }
    }
  }

  claim if fails Flaw(flaw) { flaw.is_in(@definition.output, @definition.elements) }
  claim if fails Rejection.too_fragmented {
    any after: Shot {
      after.is_after_delivery(self, batch, is_redo) and after.is_over_quota()
    }
  }

  for element in @definition.elements {
    if batch.get(element.name()) is some(work) { check_possible(element, work) }
  }

  var after = copy self
  after.spoil(@cause_of(batch, is_redo))
  after.add(batch)
  if is_redo or after.has_lost_good_work(self) { after.version += 1 }
  prove after.is_after_delivery(self, batch, is_redo)
  after.check_quota()
  self = after
}

fn Shot.add(edit self, batch: Batch) {
  claim identical(@definition, old @definition) and @version == old @version
  claim every piece: Piece {
    @has_good(piece) == ((old self).has_good(piece) or piece.is_among(batch))
      and @has_stale(piece) == ((old self).has_stale(piece) and not piece.is_among(batch))
  }

  for name, work in batch {
    invariant every piece: Piece {
      if piece.is_among(batch) and not _rest.has(piece.element) {
        @has_good(piece) and not @has_stale(piece)
      } else {
        @has_good(piece) == (old self).has_good(piece)
          and @has_stale(piece) == (old self).has_stale(piece)
      }
    }

    @progress[name] = @progress_of(name).plus(work)
  }
}

// ## Work that can't exist

// Whether each of the shot's elements could ever have all that the batch has for it.
pub spec fn Shot.could_have(self, batch: Batch) -> Bool {
  every element in @definition.elements {
    if batch.get(element.name()) is some(work) { is_possible(element, work) }
  }
}

// Whether the element could ever have all of this work.
pub spec fn is_possible(element: Element, work: Work) -> Bool {
  every frame: Int {
    (not work.frames.holds(frame) or element.can_supply(frame))
      and (not work.saved_states.holds(frame)
        or (element is :simulation(_) and element.can_supply(frame)))
  }
}

fn check_possible(element: Element, work: Work) {
  claim succeeds == is_possible(element, work)
  claim if fails Rejection(why) { why is :not_a_simulation(_) | :impossible_frames(_, _) }

  if element is not :simulation(_) and not work.saved_states.is_empty() {
    fail Rejection.not_a_simulation(element.name())
  }

  impossible = element.lacks(work.all_frames())
  if not impossible.is_empty() { fail Rejection.impossible_frames(element.name(), impossible) }
}

// ## What a delivery spoils

// Whether `cause` has what a delivery does to the pictures of its elements, and nothing else.
pub spec fn Shot.is_cause(self, cause: Cause, batch: Batch, is_redo: Bool) -> Bool {
  every name: Name { @is_cause_for(name, cause, batch, is_redo) }
}

spec fn Shot.is_cause_for(self, name: Name, cause: Cause, batch: Batch, is_redo: Bool) -> Bool {
  every frame: Int {
    spoiling.lists(cause.changed, name, frame)
        == (is_redo
          and batch.get(name) is some(work)
          and (work.frames.holds(frame) or work.saved_states.holds(frame)))
      and spoiling.lists(cause.renewed, name, frame)
        == (not is_redo
          and batch.get(name) is some(work)
          and work.frames.holds(frame)
          and @progress_of(name).stale.frames.holds(frame))
  }
}

fn Shot.cause_of(self, batch: Batch, is_redo: Bool) -> Cause {
  claim @is_cause(result, batch, is_redo)
  claim is_redo or result.changed.is_empty()
  claim every name, _ in result.renewed {
    any frame: Int { spoiling.lists(result.renewed, name, frame) }
  }

  var cause = Cause {}
  for name, work in batch {
    invariant is_redo or cause.changed.is_empty()
    invariant every _, set in cause.renewed { set.spans.size > 0 }
    invariant every other: Name {
      if _rest.has(other) {
        not cause.changed.has(other) and not cause.renewed.has(other)
      } else {
        @is_cause_for(other, cause, batch, is_redo)
      }
    }

    if is_redo {
      cause.changed[name] = work.all_frames()
    } else {
      renewed = work.frames.intersection(@progress_of(name).stale.frames)
      if not renewed.is_empty() { cause.renewed[name] = renewed }
    }
  }

  cause
}

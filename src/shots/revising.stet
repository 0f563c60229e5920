// A coordinator's changes: a new cut, and revised or corrected elements (rules 6 and 9).
part of shots

pub fn Shot.set_cut(edit self, cut: Cut) {
  claim @version == old @version + 1

  @definition.cut = cut
  @version += 1
}

// Whether the work is as it was `before`, except that what the revision spoils is stale.
pub spec fn Shot.is_after_revision(self, before: Shot) -> Bool {
  opaque
  any changed: ByElement {
    revisions.is_exact(before.definition.elements, @definition.elements, changed)
      and @is_spoiled_by(before, Cause { changed })
  }
}

// Whether each piece of work would still have an element.
spec fn Shot.has_work_only_on(self, elements: [Element]) -> Bool {
  every piece: Piece { not @has(piece) or flow.is_named(elements, piece.element) }
}

// An element keeps its work for as long as it keeps its name. A correction spoils none of it.
pub fn Shot.revise(edit self, output: Name, take elements: Elements, is_correction: Bool = false) {
  claim every piece: Piece { @keeps(old self, piece) }
  claim if is_correction { identical(@progress, old @progress) }
  claim if succeeds
      and not is_correction
      and flow.are_named_apart(old @definition.elements)
      and flow.are_named_apart(old elements) {
    @is_after_revision(old self)
  }

  claim if succeeds {
    @definition == Definition { ..old @definition, output, elements: old elements }
  }

  claim if succeeds { @version == old @version + 1 }
  claim if fails { identical(self, old self) }

  // It gets `has_work` just if some work would be left with no element, and nothing else refuses a
  // correction.
  claim (fails Rejection.has_work(_)) == not (old self).has_work_only_on(old elements)
  claim if is_correction and (old self).has_work_only_on(old elements) { succeeds }

  for name, done in @progress {
    if not done.is_empty() and not elements.any(element => element.name() == name) {
      // Some piece of work would be lost.
      prove any kind: WorkKind {
        any frame: Int { @has(Piece { element: name, kind, frame }) }
      }

      fail Rejection.has_work(name)
    }
  }

  var after = Shot {
    definition: Definition { ..@definition, output, elements },
    progress: @progress,
    version: @version + 1,
  }

  if not is_correction {
    after.spoil_changes(@definition.elements) catch Rejection(why) {
      _ = after.plan()  // A cut that can't be made is refused with its chain, and not for a quota.
      fail why
    }
  }

  self = after
}

// Spoils the frames that have changed since the shot had the `earlier` elements.
fn Shot.spoil_changes(edit self, earlier: [Element]) {
  changed =
    revisions.changed_frames(earlier, @definition.elements) else fail Rejection.compares_too_much
  @spoil(Cause { changed })
  @check_quota()
}

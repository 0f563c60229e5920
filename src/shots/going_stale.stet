// Makes stale the work that a delivery or a revision spoils (rules 6 and 9). ../spoiling.stet finds
// the frames.
part of shots

// Whether the piece is as it was `before`, or has gone from good to stale.
pub spec fn Shot.keeps(self, before: Shot, piece: Piece) -> Bool {
  (@has_good(piece) == before.has_good(piece) and @has_stale(piece) == before.has_stale(piece))
    or (before.has_good(piece) and @has_stale(piece) and not @has_good(piece))
}

// Whether the shot has the work that it had `before`, but with that at the `spoiled` frames stale.
pub spec fn Shot.is_spoiled_at(self, before: Shot, spoiled: ByElement, piece: Piece) -> Bool {
  if before.has_good(piece) and spoiling.lists(spoiled, piece.element, piece.frame) {
    @has_stale(piece) and not @has_good(piece)
  } else {
    @has_stale(piece) == before.has_stale(piece) and @has_good(piece) == before.has_good(piece)
  }
}

// Whether it has the work that it had `before`, but with exactly what the cause spoils stale.
pub spec fn Shot.is_spoiled_by(self, before: Shot, cause: Cause) -> Bool {
  any spoiled: ByElement {
    spoiling.is_exact(@definition.elements, cause, spoiled)
      and every piece: Piece { @is_spoiled_at(before, spoiled, piece) }
  }
}

// Makes the work that the cause spoils stale.
fn Shot.spoil(edit self, cause: Cause) {
  claim identical(@definition, old @definition) and @version == old @version
  claim if succeeds { @is_spoiled_by(old self, cause) }
  claim every piece: Piece { @keeps(old self, piece) }

  spoiled = @spoiled_by(cause)
  for name, set in spoiled {
    invariant identical(@definition, old @definition)
    invariant every piece: Piece {
      if _rest.has(piece.element) {
        @has_good(piece) == (old self).has_good(piece)
          and @has_stale(piece) == (old self).has_stale(piece)
      } else {
        @is_spoiled_at(old self, spoiled, piece)
      }
    }

    @progress[name] = @progress_of(name).spoiled_at(set)
  }
}

fn Shot.spoiled_by(self, cause: Cause) -> ByElement {
  claim if succeeds { spoiling.is_exact(@definition.elements, cause, result) }

  if cause.changed.is_empty() and cause.renewed.is_empty() { return Map() }
  spoiling.spread(@as_flow(), cause) else fail Rejection.spoils_too_much
}

spec fn Shot.has_lost(self, before: Shot, piece: Piece) -> Bool {
  before.has_good(piece) and not @has_good(piece)
}

// Whether all the work that was good `before` still is.
pub spec fn Shot.keeps_good_work(self, before: Shot) -> Bool {
  every piece: Piece { not @has_lost(before, piece) }
}

fn Shot.has_lost_good_work(self, before: Shot) -> Bool {
  claim result == not @keeps_good_work(before)

  for name, earlier in before.progress {
    lost = earlier.good.minus(@progress_of(name).good)
    prove every kind: WorkKind {
      every frame: Int {
        lost.holds(kind, frame) == @has_lost(before, Piece { element: name, kind, frame })
      }
    }

    if not lost.is_empty() { return true }
  }

  false
}

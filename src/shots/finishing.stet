// Delivers all that a department owes on a shot, as one delivery (rule 10).
part of shots

// The department owes more frames than the sender believed, or fewer.
pub data CountDiffers {}

// Whether the batch has exactly the frames that are owed, and no saved state.
spec fn pays(batch: Batch, owed: Owed) -> Bool {
  every piece: Piece {
    piece.is_among(batch) == (piece.kind is :delivered and owed.lists(piece.element, piece.frame))
  }
}

// Whether the department owed `count` frames `before`, and just those have been plainly delivered.
pub spec fn Shot.is_after_finishing(self, before: Shot, department: Name, count: Int) -> Bool {
  opaque
  any owed: Owed {
    before.owes(department, owed) and owed.count == count and any batch: Batch {
      pays(batch, owed) and @is_after_delivery(before, batch, false)
    }
  }
}

// Delivers all that the department owes for the saved cut, if that's `count` frames. Its new
// pictures spoil what any delivery's would, which may be other work of the same department.
pub fn Shot.finish(edit self, department: Name, count: Int) {
  claim if succeeds { @is_after_finishing(old self, department, count) }
  claim if fails { identical(self, old self) }
  claim if succeeds {
    @version == old @version + if @keeps_good_work(old self) { 0 } else { 1 }
  }

  claim if fails CountDiffers(_) {
    any owed: Owed { @owes(department, owed) and owed.count != count }
  }

  // Nobody else's work is signed off, and no simulation can resume from a state that it never
  // saved.
  claim every piece: Piece {
    if @has_good(piece) and not (old self).has_good(piece) {
      piece.kind is :delivered and @assigns(piece.element, department)
    }
  }

  // No work is lost.
  claim identical(@definition, old @definition)
  claim every piece: Piece { @has(piece) or not (old self).has(piece) }

  owed = @owed_by(department)
  if owed.count != count { fail CountDiffers {} }
  @deliver(batch_for(owed))
}

fn batch_for(owed: Owed) -> Batch {
  claim pays(result, owed)
  claim every name, _ in result { owed.missing.has(name) }

  var batch = Map<Name, Work>()
  for name, missing in owed.missing {
    invariant every done, work in batch {
      owed.missing.get(done) == work.frames and work.saved_states.spans.size == 0
    }

    batch[name] = Work { frames: missing }
  }

  batch
}

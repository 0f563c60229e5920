// Takes back some of an element's work, whether it's good or stale (rule 6).
part of shots

pub spec fn Piece.is_in(self, element: Element, work: Work) -> Bool {
  @element == element.name() and work.holds(@kind, @frame)
}

pub spec fn Shot.is_after_withdrawal(self, before: Shot, element: Element, work: Work) -> Bool {
  every piece: Piece {
    @has_good(piece) == (before.has_good(piece) and not piece.is_in(element, work))
      and @has_stale(piece) == (before.has_stale(piece) and not piece.is_in(element, work))
  }
}

pub fn Shot.withdraw(edit self, element: Element, work: Work) {
  claim if succeeds { @is_after_withdrawal(old self, element, work) }
  claim if succeeds { @version == old @version + 1 }
  claim identical(@definition, old @definition)
  claim if fails {
    identical(self, old self) and any after: Shot {
      after.is_after_withdrawal(self, element, work) and after.is_over_quota()
    }
  }

  var after = copy self
  after.progress[element.name()] = @progress_of(element.name()).minus(work)
  after.version += 1
  after.check_quota()
  self = after
}

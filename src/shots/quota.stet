// The quota on how fragmented a shot's work may be. A run is an unbroken range of frames.
part of shots

// The most separate runs of delivered frames and saved states, good and stale, in one shot.
pub const max_runs = 200_000

pub spec fn Shot.is_over_quota(self) -> Bool {
  @progress.values().sum(done => runs_in(done)) > max_runs
}

// It doesn't call `run_count`, so that it can't share a slip in that.
spec fn runs_in(done: Progress) -> Int {
  done.good.frames.spans.size
    + done.good.saved_states.spans.size
    + done.stale.frames.spans.size
    + done.stale.saved_states.spans.size
}

// Only a whole change is held to the quota, since a redo may join up the runs that it splits.
fn Shot.check_quota(self) {
  claim fails == @is_over_quota()

  runs = @progress.values().sum(done => done.good.run_count() + done.stale.run_count())
  if runs > max_runs { fail Rejection.too_fragmented }
}

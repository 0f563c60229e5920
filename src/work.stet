// What artists have done on one element.
import json { Json }
import ./frames { Frames }

// Some of an element's frames and saved states, such as those that one request withdraws.
pub data Work is Json { frames: Frames = Frames.empty(), saved_states: Frames = Frames.empty() }

pub type WorkKind = delivered | saved_state

pub spec fn Work.holds(self, kind: WorkKind, frame: Int) -> Bool {
  match kind {
    :delivered => @frames.holds(frame)
    :saved_state => @saved_states.holds(frame)
  }
}

pub fn Work.is_empty(self) -> Bool {
  claim result == every kind: WorkKind {
    every frame: Int { not @holds(kind, frame) }
  }

  @frames.is_empty() and @saved_states.is_empty()
}

pub fn Work.run_count(self) -> Int { @frames.spans.size + @saved_states.spans.size }

// The frames at which it has work of either kind.
pub fn Work.all_frames(self) -> Frames { @frames.union(@saved_states) }

fn Work.union(self, other: Work) -> Work {
  claim every kind: WorkKind {
    every frame: Int {
      result.holds(kind, frame) == (@holds(kind, frame) or other.holds(kind, frame))
    }
  }

  Work {
    frames: @frames.union(other.frames),
    saved_states: @saved_states.union(other.saved_states),
  }
}

pub fn Work.minus(self, other: Work) -> Work {
  claim every kind: WorkKind {
    every frame: Int {
      result.holds(kind, frame) == (@holds(kind, frame) and not other.holds(kind, frame))
    }
  }

  Work {
    frames: @frames.minus(other.frames),
    saved_states: @saved_states.minus(other.saved_states),
  }
}

// The work that isn't at any of these frames.
fn Work.outside(self, set: Frames) -> Work {
  claim every kind: WorkKind {
    every frame: Int {
      result.holds(kind, frame) == (@holds(kind, frame) and not set.holds(frame))
    }
  }

  Work { frames: @frames.minus(set), saved_states: @saved_states.minus(set) }
}

// An element's accepted work. What a later change has spoiled is `stale`, and the rest is `good`.
pub data Progress { good: Work = Work {}, stale: Work = Work {} }

pub fn Progress.is_empty(self) -> Bool { @good.is_empty() and @stale.is_empty() }

pub fn Progress.plus(self, work: Work) -> Progress {
  claim every kind: WorkKind {
    every frame: Int {
      result.good.holds(kind, frame) == (@good.holds(kind, frame) or work.holds(kind, frame))
        and result.stale.holds(kind, frame)
          == (@stale.holds(kind, frame) and not work.holds(kind, frame))
    }
  }

  Progress { good: @good.union(work), stale: @stale.minus(work) }
}

pub fn Progress.minus(self, work: Work) -> Progress {
  claim every kind: WorkKind {
    every frame: Int {
      result.good.holds(kind, frame) == (@good.holds(kind, frame) and not work.holds(kind, frame))
        and result.stale.holds(kind, frame)
          == (@stale.holds(kind, frame) and not work.holds(kind, frame))
    }
  }

  Progress { good: @good.minus(work), stale: @stale.minus(work) }
}

// The good work at the `spoiled` frames goes stale.
pub fn Progress.spoiled_at(self, spoiled: Frames) -> Progress {
  claim every kind: WorkKind {
    every frame: Int {
      result.good.holds(kind, frame) == (@good.holds(kind, frame) and not spoiled.holds(frame))
        and result.stale.holds(kind, frame)
          == (@stale.holds(kind, frame) or (@good.holds(kind, frame) and spoiled.holds(frame)))
    }
  }

  kept = @good.outside(spoiled)
  Progress { good: kept, stale: @stale.union(@good.minus(kept)) }
}

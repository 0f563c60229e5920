// A simulation can't jump to a frame. It has to run there from its start or from a saved state.
import ./frames { Frames, Span, covers }

// Whether a simulation passes through `frame` on its way to `needed`.
pub spec fn passes(start: Int, saved: Frames, needed: Int, frame: Int) -> Bool {
  start <= frame <= needed and not any state: Int { saved.holds(state) and frame < state <= needed }
}

// The frame that a simulation runs from, to get to `needed`.
pub fn resume_point(start: Int, saved: Frames, needed: Int) -> Int {
  claim every frame: Int {
    passes(start, saved, needed, frame) == (result <= frame <= needed)
  }

  claim result >= start

  max(start, saved.last_up_to(needed) else start)
}

// All the frames that a simulation runs, to get to those that are `needed`.
pub fn frames_to_run(start: Int, saved: Frames, needed: Frames) -> Frames {
  require every span in needed.spans { start <= span.first }
  claim every frame: Int {
    result.holds(frame)
      == any goal: Int { needed.holds(goal) and passes(start, saved, goal, frame) }
  }

  var runs = List<Span>()
  for at, span in needed.spans {
    invariant every frame: Int {
      covers(runs, frame) == any goal: Int {
        covers(needed.spans[..at], goal) and passes(start, saved, goal, frame)
      }
    }

    run = run_through(start, saved, span)
    frames.add_span(edit runs, run)
  }

  Frames.of(runs)
}

fn run_through(start: Int, saved: Frames, needed: Span) -> Span {
  require start <= needed.first
  claim every frame: Int {
    result.has(frame) == any goal: Int { needed.has(goal) and passes(start, saved, goal, frame) }
  }

  Span { first: resume_point(start, saved, needed.first), last: needed.last }
}

// Turns the reasons for refusing a shot into replies.
import error { Error }
import json { Json }
import server/http
import ./flow { Flaw }
import ./frames { Frames }
import ./names { Name }
import ./plans { ChainStep, Refusal }
import ./revisions
import ./shots { Rejection }
import ./spoiling
import ./tracing

// A refusal's reply. Its first two fields are those of every other error.
data Body is Json {
  error: Text,
  code: Text,
  element: Name? = none,
  frames: Frames? = none,
  chain: List<ChainStep>? = none,
  cycle: List<Name>? = none,
}

// Runs `work` on a shot, and if that's refused, fails with a 422 that says why.
pub fn or_refuse<T>(work: fn() -> T fails Flaw | Refusal | Rejection | Error) -> T {
  work() catch e {
    fail match e {
      Flaw(flaw) => unprocessable(describe_flaw(flaw))
      Refusal(refusal) => unprocessable(describe_refusal(refusal))
      Rejection(rejection) => unprocessable(describe_rejection(rejection))
      Error(other) => other
    }
  }
}

fn describe_rejection(rejection: Rejection) -> Body {
  match rejection {
    :impossible_frames(element, frames) => Body {
      error: "{element} can't have those frames",
      code: "impossible_frames",
      element,
      frames,
    }
    :not_a_simulation(element) => Body {
      error: "only a simulation has saved states",
      code: "not_a_simulation",
      element,
    }
    :has_work(element) => Body {
      error: "withdraw the work on {element} before removing it",
      code: "has_work",
      element,
    }
    :too_fragmented => Body {
      error: "the shot's work would be in over {shots.max_runs} separate runs",
      code: "too_fragmented",
    }
    :spoils_too_much => Body {
      error: "finding what the change spoils would take over {spoiling.max_reads} reads",
      code: "too_large",
    }
    :compares_too_much => Body {
      error: "the revision would compare over {revisions.max_comparisons} pairs of inputs",
      code: "too_large",
    }
  }
}

fn describe_flaw(flaw: Flaw) -> Body {
  match flaw {
    :duplicate_element(element) => Body {
      error: "two elements are named {element}",
      code: "duplicate_element",
      element,
    }
    :unknown_element(element) => Body {
      error: "no element is named {element}",
      code: "unknown_element",
      element,
    }
    :cycle(cycle) => Body { error: "an element feeds itself", code: "cycle", cycle }
  }
}

fn describe_refusal(refusal: Refusal) -> Body {
  :shortage(shortage) = refusal else return Body {
    error: "the cut would read over {tracing.max_reads} separate runs or sped-up frames",
    code: "too_large",
  }

  why = match shortage.reason {
    :never_filmed => "that were never filmed"
    :before_simulation_start => "from before its start"
    :frame_out_of_range => "that are outside the range of frame numbers"
  }

  Body {
    error: "the cut needs frames of {shortage.element} {why}",
    code: shortage.reason.name,
    element: shortage.element,
    frames: shortage.frames,
    chain: shortage.chain,
  }
}

// The body is attached, and isn't the message, so that a film's names stay out of the log.
fn unprocessable(body: Body) -> Error {
  error.with_attachment(
    error.new(422, "the shot was refused"),
    "refusal",
    json.encode(body).into_bytes(),
  )
}

// The server's `errors` function.
pub fn respond(request: http.Request, e: Error) -> http.Response {
  [("refusal", body)] = e.attachments() else return http.json_errors(request, e)
  http.json(e.status, Text(body.utf8() else panic("JSON is UTF-8")))
}

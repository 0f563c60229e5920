// A shot's version rises with any change after which somebody may owe a frame that they didn't.
// A request can name the one that its sender saw.
import error
import format { Flat }
import json { Json }

pub type Version = Int where it >= 1

// The body of a request to change a shot: the fields of a T, and perhaps a `version`. The T is
// private, so a handler can't get it without saying which version the shot is at.
pub type Versioned<T> { pub readonly version: Version? = none, change: Flat<T> }
pub Versioned<T: Json> is Json { null_is_none = false }

pub spec fn Versioned.allows<T>(self, current: Int) -> Bool {
  @version is none or @version == current
}

pub fn Versioned.if_at<T>(self, current: Version) -> read T {
  claim succeeds == @allows(current)

  if @version is some(seen) and seen != current {
    fail error.conflict("the shot isn't at that version", code: "version_differs")
  }

  @change.value
}

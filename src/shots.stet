// All that's recorded about one shot. Each file in shots/ is about one job, and has both its rule,
// as spec functions, and the code that's proved to keep it. The rules' numbers are NOTES.md's.
part shots/planning, shots/delivering, shots/finishing, shots/withdrawing, shots/revising
part shots/going_stale, shots/quota

import json { Json }
import ./elements { Element }
import ./flow { Flaw, Flow }
import ./frames { Frames }
import ./names { Name }
import ./plans { Owed, Plan, Preview, Refusal }
import ./revisions
import ./rules
import ./spoiling { ByElement, Cause }
import ./tracing { Cut }
import ./versions { Version }
import ./work { Progress, Work, WorkKind }

pub type Elements = List<Element> where it.size <= 1000

// What a coordinator records. The cut is of the element that's named as the `output`.
pub data Definition is Json { name: Name, cut: Cut, output: Name, elements: Elements }

pub data Shot {
  definition: Definition,
  progress: Map<Name, Progress> = Map(),
  version: Version = 1,
}

// Why a change can't be recorded.
pub type Rejection =
  | impossible_frames(Name, Frames)
  | not_a_simulation(Name)
  | too_fragmented
  | spoils_too_much
  | compares_too_much
  | has_work(Name)

pub fn Shot.element(self, name: Name) -> read Element? {
  @definition.elements.first_where(element => element.name() == name)
}

pub fn Shot.progress_of(self, name: Name) -> Progress { @progress.get(name) else Progress {} }

// A frame that was delivered, or a state that was saved, for the named element.
pub data Piece { element: Name, kind: WorkKind, frame: Int }

pub spec fn Shot.has_good(self, piece: Piece) -> Bool {
  @progress.get(piece.element) is some(done) and done.good.holds(piece.kind, piece.frame)
}

pub spec fn Shot.has_stale(self, piece: Piece) -> Bool {
  @progress.get(piece.element) is some(done) and done.stale.holds(piece.kind, piece.frame)
}

pub spec fn Shot.has(self, piece: Piece) -> Bool { @has_good(piece) or @has_stale(piece) }

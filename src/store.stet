// Loads and saves shots. Nothing is saved until the shot that it makes has been planned, so every
// saved cut can be made.
import error
import json
import sql { Row }
import server/db { Page, PageRequest, Tx }
import server/marks
import server/slots
import ./access
import ./elements { Element }
import ./flow
import ./frames { Frame, Frames }
import ./names { Name }
import ./plans { Plan }
import ./refusals
import ./rules
import ./shots { Definition, Piece, Shot }
import ./tracing { Cut }
import ./versions { Version, Versioned }
import ./work { Progress, Work }

data ShotRow is Row {
  id: Int,
  name: Name,
  output: Name,
  cut_first: Frame,
  cut_last: Frame,
  version: Version,
}

// `name` and `department` repeat the definition's, so that they can be indexed.
data ElementRow is Row {
  shot_id: Int,
  name: Name,
  position: Int,
  department: Name?,
  definition: json.AsText<Element>,
  delivered: Frames,
  saved_states: Frames,
  stale: Frames,
  stale_states: Frames,
}

fn ElementRow.progress(self) -> Progress {
  Progress {
    good: Work { frames: @delivered, saved_states: @saved_states },
    stale: Work { frames: @stale, saved_states: @stale_states },
  }
}

pub spec fn have_good(rows: [ElementRow], piece: Piece) -> Bool {
  any row in rows {
    row.name == piece.element and row.progress().good.holds(piece.kind, piece.frame)
  }
}

pub spec fn have_stale(rows: [ElementRow], piece: Piece) -> Bool {
  any row in rows {
    row.name == piece.element and row.progress().stale.holds(piece.kind, piece.frame)
  }
}

pub spec fn have(rows: [ElementRow], piece: Piece) -> Bool {
  have_good(rows, piece) or have_stale(rows, piece)
}

// `rows_of` names each row after its definition, and the table's key keeps a shot's names apart.
pub spec fn are_well_named(rows: [ElementRow]) -> Bool {
  every j, row in rows {
    row.name == row.definition.value.name() and every i in 0..j { rows[i].name != row.name }
  }
}

pub data Listed is json.Json, Row { name: Name }

pub fn list(wanted: PageRequest) -> Page<Listed> { db.page<Listed>(access.shots(), "name", wanted) }

// The shots in which the department has an element.
pub fn list_for(edit tx: Tx, department: Name, wanted: PageRequest) -> Page<Listed> {
  theirs = access.shots().where(
    "id in (select element.shot_id from {access.elements()} where element.department = {department})"
  )
  tx.page<Listed>(theirs, "name", wanted)
}

pub fn load(edit tx: Tx, name: Name) -> Shot {
  row = error.found(tx.one<ShotRow>("select * from {access.shots()} where name = {name}"))
  shot_from(row, element_rows(edit tx, row.id))
}

pub fn add(edit tx: Tx, take definition: Definition) -> Plan {
  claim if refusals.or_refuse failed _ { insert never called }
  claim if succeeds {
    last insert(_, saved) returned _
      and saved.definition == old definition
      and rules.is_plan_of(saved, result)
  }

  shot = Shot { definition }
  plan = refusals.or_refuse(() => shot.plan())
  insert(edit tx, shot)
  plan
}

// It leaves a change five of its request's thirty seconds.
const longest_wait = 25s

// Runs a transaction that changes or deletes the named shot, once this server's earlier ones for it
// have ended. The shot's lock is what keeps them apart, but waiting for that holds a connection.
pub fn in_turn<R>(name: Name, work: marks.Change<Tx, R>) -> R {
  slots.run_when_free(name, () => 1, longest_wait, () => db.transaction(work))
    else fail error.new(503, "too many changes are waiting for a shot")
}

// Every change to a saved shot goes through here, so they're all refused in the same order.
// `find_target` finds what the request's path names in the shot, or fails with a 403 or a 404. Then
// the version is compared, and only then is the change applied and planned.
pub fn change<Body, Target: Owned>(
  edit tx: Tx,
  name: Name,
  sent: Versioned<Body>,
  find_target: fn(Shot) -> Target fails error.Error,
  apply: fn(
    edit Shot,
    Target,
    Body,
  ) fails error.Error | flow.Flaw | plans.Refusal | shots.Rejection,
) -> Plan {
  // A change that's refused writes nothing, and one that's accepted replies with the plan of what
  // it wrote.
  claim if refusals.or_refuse failed _ { update never called }
  claim if fails { update never called or update failed _ }
  claim if succeeds {
    last update(_, _, saved) returned _ and rules.is_plan_of(saved, result)
  }

  locked = lock(edit tx, name)
  var shot = shot_from(locked.row, locked.elements)
  target = find_target(shot)
  body = sent.if_at(shot.version)
  plan = refusals.or_refuse(() => {
    apply(edit shot, target, body)
    shot.plan()
  })

  update(edit tx, locked, shot)
  plan
}

// A shot's rows, which nobody else can change until the transaction ends.
data Locked { row: ShotRow, elements: List<ElementRow> }

// Waits its turn for the shot's row, and only then reads the elements.
fn lock(edit tx: Tx, name: Name) -> Locked {
  row = error.found(
    tx.one<ShotRow>("select * from {access.shots()} where name = {name} for update")
  )
  Locked { row, elements: element_rows(edit tx, row.id) }
}

fn insert(edit tx: Tx, shot: Shot) {
  proved require rules.can_be_made(shot)

  Definition { name, cut, output, elements: _ } = shot.definition
  id = tx.execute_one<Int>("""
    insert into {access.shots()} (name, output, cut_first, cut_last, version)
    values ({name}, {output}, {cut.first}, {cut.last}, {shot.version})
    on conflict (name) do nothing returning id
    """)
    else fail error.conflict("a shot already has that name", code: "name_taken")

  _ = tx.insert_all(access.elements(), rows_of(id, shot))
}

fn update(edit tx: Tx, locked: Locked, shot: Shot) {
  proved require rules.can_be_made(shot)

  // The claims in main.stet are about this call, and would all hold if it were skipped.
  claim if succeeds {
    last save_elements(_, id, before, after) returned _
      and id == locked.row.id
      and before == locked.elements
      and are_rows_of(after, shot)
  }

  tx.save(access.shots(), locked.row, ShotRow {
    ..copy locked.row,
    output: shot.definition.output,
    cut_first: shot.definition.cut.first,
    cut_last: shot.definition.cut.last,
    version: shot.version,
  })

  save_elements(edit tx, locked.row.id, locked.elements, rows_of(locked.row.id, shot))
}

// Writes the rows that differ.
fn save_elements(edit tx: Tx, shot_id: Int, before: [ElementRow], after: [ElementRow]) {
  names = after.map(element => element.name)
  tx.execute("delete from {access.elements()} where shot_id = {shot_id} and name <> all({names})")

  var changed = List<ElementRow>()
  for position, element in after {
    if before.get(position) != element { changed.push(element) }
  }

  _ = tx.insert_all(access.elements(), changed, on_conflict: """
    (shot_id, name) do update set
        position = excluded.position, department = excluded.department,
        definition = excluded.definition, delivered = excluded.delivered,
        saved_states = excluded.saved_states, stale = excluded.stale,
        stale_states = excluded.stale_states
    """)
}

pub fn remove(edit tx: Tx, name: Name) {
  tx.must_change("delete from {access.shots()} where name = {name}")
}

fn element_rows(edit tx: Tx, shot_id: Int) -> List<ElementRow> {
  tx.all<ElementRow>(
    "select * from {access.elements()} where shot_id = {shot_id} order by position"
  )
}

fn shot_from(row: ShotRow, rows: [ElementRow]) -> Shot {
  claim result.version == row.version
  claim if are_well_named(rows) {
    every piece: Piece {
      result.has_good(piece) == have_good(rows, piece)
        and result.has_stale(piece) == have_stale(rows, piece)
    }
  }

  claim if are_well_named(rows) {
    every element in rows { flow.is_named(result.definition.elements, element.name) }
  }

  var progress = Map<Name, Progress>()
  for at, element in rows {
    invariant every name, _ in progress {
      any i in 0..at { rows[i].name == name }
    }

    invariant if are_well_named(rows) {
      every done in rows[..at] { progress.get(done.name) == done.progress() }
    }

    progress[element.name] = element.progress()
  }

  definition = Definition {
    name: row.name,
    cut: Cut { first: row.cut_first, last: row.cut_last },
    output: row.output,
    elements: rows.map(element => element.definition.value),
  }

  Shot { definition, progress, version: row.version }
}

// Whether the rows have exactly the good and the stale work of the shot's elements.
spec fn are_rows_of(rows: [ElementRow], shot: Shot) -> Bool {
  every piece: Piece {
    if flow.is_named(shot.definition.elements, piece.element) {
      have_good(rows, piece) == shot.has_good(piece)
        and have_stale(rows, piece) == shot.has_stale(piece)
    } else {
      not have(rows, piece)
    }
  }
}

fn rows_of(shot_id: Int, shot: Shot) -> List<ElementRow> {
  claim are_rows_of(result, shot)

  List.filled_by(shot.definition.elements.size, position => {
    element = shot.definition.elements[position]
    done = shot.progress_of(element.name())
    ElementRow {
      shot_id,
      name: element.name(),
      position,
      department: element.department(),
      definition: json.AsText(element),
      delivered: done.good.frames,
      saved_states: done.good.saved_states,
      stale: done.stale.frames,
      stale_states: done.stale.saved_states,
    }
  })
}

// Loads and saves shots. Nothing is saved until the shot that it makes has been planned, so every
// saved cut can be made.
import error
import json
import sql { Row }
import server/db { Page, PageRequest, Tx }
import ./access
import ./elements { Element, Progress }
import ./frames { Frame, Frames }
import ./names { Name }
import ./plans { Plan }
import ./refusals
import ./shots { Definition, Shot }
import ./tracing { Cut }

data ShotRow is Row { id: Int, name: Name, output: Name, cut_first: Frame, cut_last: Frame }

// `name` and `department` repeat the definition's, so that they can be indexed.
data ElementRow is Row {
  shot_id: Int,
  name: Name,
  position: Int,
  department: Name?,
  definition: json.AsText<Element>,
  delivered: Frames,
  saved_states: Frames,
}

pub data Listed is json.Json, Row { name: Name }

pub fn list(wanted: PageRequest) -> Page<Listed> { db.page<Listed>(access.shots(), "name", wanted) }

// The shots in which the department has an element.
pub fn list_for(edit tx: Tx, department: Name, wanted: PageRequest) -> Page<Listed> {
  theirs = access.shots().where(
    "id in (select element.shot_id from {access.elements()} where element.department = {department})"
  )
  tx.page<Listed>(theirs, "name", wanted)
}

pub fn load(edit tx: Tx, name: Name) -> Shot {
  row = error.found(tx.one<ShotRow>("select * from {access.shots()} where name = {name}"))
  shot_from(row, element_rows(edit tx, row.id))
}

pub fn add(edit tx: Tx, take definition: Definition) -> Plan {
  shot = Shot { definition }
  plan = refusals.or_refuse(() => shot.plan())
  id = tx.execute_one<Int>("""
    insert into {access.shots()} (name, output, cut_first, cut_last)
    values ({shot.definition.name}, {shot.definition.output}, {plan.cut.first}, {plan.cut.last})
    on conflict (name) do nothing returning id
    """)
    else fail error.conflict("a shot already has that name", code: "name_taken")

  _ = tx.insert_all(access.elements(), rows_of(id, shot))
  plan
}

// Every change to a saved shot goes through here, and waits its turn for the lock on the shot's
// row.
pub fn change(
  edit tx: Tx,
  name: Name,
  apply: fn(edit Shot) fails error.Error | shots.Rejection,
) -> Plan {
  row = error.found(
    tx.one<ShotRow>("select * from {access.shots()} where name = {name} for update")
  )
  rows = element_rows(edit tx, row.id)
  var shot = shot_from(row, rows)
  plan = refusals.or_refuse(() => {
    apply(edit shot)
    shot.plan()
  })

  tx.save(access.shots(), row, ShotRow {
    ..copy row,
    output: shot.definition.output,
    cut_first: plan.cut.first,
    cut_last: plan.cut.last,
  })

  save_elements(edit tx, row.id, rows, rows_of(row.id, shot))
  plan
}

// Writes the rows that differ.
fn save_elements(edit tx: Tx, shot_id: Int, before: [ElementRow], after: [ElementRow]) {
  names = after.map(element => element.name)
  tx.execute("delete from {access.elements()} where shot_id = {shot_id} and name <> all({names})")

  var changed = List<ElementRow>()
  for position, element in after {
    if before.get(position) != element { changed.push(element) }
  }

  _ = tx.insert_all(access.elements(), changed, on_conflict: """
    (shot_id, name) do update set
        position = excluded.position, department = excluded.department,
        definition = excluded.definition, delivered = excluded.delivered,
        saved_states = excluded.saved_states
    """)
}

pub fn remove(edit tx: Tx, name: Name) {
  tx.must_change("delete from {access.shots()} where name = {name}")
}

fn element_rows(edit tx: Tx, shot_id: Int) -> List<ElementRow> {
  tx.all<ElementRow>(
    "select * from {access.elements()} where shot_id = {shot_id} order by position"
  )
}

fn shot_from(row: ShotRow, rows: [ElementRow]) -> Shot {
  var progress = Map<Name, Progress>()
  for element in rows {
    progress[element.name] = Progress {
      delivered: element.delivered,
      saved_states: element.saved_states,
    }
  }

  definition = Definition {
    name: row.name,
    cut: Cut { first: row.cut_first, last: row.cut_last },
    output: row.output,
    elements: rows.map(element => element.definition.value),
  }

  Shot { definition, progress }
}

fn rows_of(shot_id: Int, shot: Shot) -> List<ElementRow> {
  List.filled_by(shot.definition.elements.size, position => {
    element = shot.definition.elements[position]
    done = shot.progress_of(element.name())
    ElementRow {
      shot_id,
      name: element.name(),
      position,
      department: element.department(),
      definition: json.AsText(element),
      delivered: done.delivered,
      saved_states: done.saved_states,
    }
  })
}

// The routes that read shots and their plans, and those by which a coordinator adds, changes and
// deletes them. The others are in deliveries.stet and accounts.stet.
import error
import format { Flat }
import json { Json }
import server/db { Page, Tx }
import server/http { Created, SignedIn, Staff }
import server/owned
import server/verbs { Verbs }
import ./flow
import ./frames { Frame, Frames }
import ./names { Name }
import ./plans { Plan, Preview }
import ./queries { NoQuery, Only, Parameters }
import ./refusals
import ./shots { Definition, Elements, Shot }
import ./store
import ./tracing { Cut }
import ./versions { Version, Versioned }

pub fn add_routes(edit router: http.Router<Text>) {
  router.read("GET /shots", list_shots)
  router.change("POST /shots", add_shot)
  router.query("GET /shots/:shot", show_shot)
  router.write("DELETE /shots/:shot", remove_shot)
  router.query("GET /shots/:shot/plan", show_plan)
  router.query("GET /shots/:shot/preview", preview_cut)
  router.write("PUT /shots/:shot/cut", set_cut)
  router.write("PUT /shots/:shot/elements", revise_elements)
  router.query("GET /departments/:department/owed", list_owed)
}

// What an `owned.Wanted` reads.
type Paging {}
Paging is Parameters { names = ["limit", "after"] }

fn list_shots(_: SignedIn<Text>, paging: owned.Wanted<100>, _: Only<Paging>) -> Page<store.Listed> {
  store.list(paging.page())
}

// The `version` is ignored, so that a shot can be copied as it's shown.
data NewShot is Json { version: json.RawJson? = none, definition: Flat<Definition> }

fn add_shot(_: Staff<Text>, edit tx: Tx, _: NoQuery, new: NewShot) -> Created<Plan> {
  Created(store.add(edit tx, new.definition.value))
}

data ShownShot is Json { version: Version, definition: Flat<Definition> }

fn show_shot(_: SignedIn<Text>, edit tx: Tx, shot: Name, _: NoQuery) -> ShownShot {
  saved = store.load(edit tx, shot)
  ShownShot { version: saved.version, definition: Flat(saved.definition) }
}

fn remove_shot(_: Staff<Text>, shot: Name, _: NoQuery) {
  store.in_turn(shot, tx => store.remove(edit tx, shot))
}

fn show_plan(_: SignedIn<Text>, edit tx: Tx, shot: Name, _: NoQuery) -> Plan {
  saved = store.load(edit tx, shot)
  refusals.or_refuse(() => saved.plan())
}

// An end that's left out stays where it is. One that's empty is refused.
data Proposal { first: Frame? = none, last: Frame? = none }
Proposal is http.Query { null_is_none = false }
Proposal is Parameters { names = ["first", "last"] }

fn preview_cut(
  _: SignedIn<Text>,
  edit tx: Tx,
  shot: Name,
  proposal: Proposal,
  _: Only<Proposal>,
) -> Preview {
  saved = store.load(edit tx, shot)
  first = proposal.first else saved.definition.cut.first
  last = proposal.last else saved.definition.cut.last
  if first > last { fail error.bad_request("a cut can't end before it begins") }
  refusals.or_refuse(() => saved.preview(Cut { first, last }))
}

fn set_cut(_: Staff<Text>, shot: Name, _: NoQuery, sent: Versioned<Cut>) -> Plan {
  claim before store.update(_, locked, _) { sent.allows(locked.row.version) }

  change_definition(shot, sent, (saved, cut) => saved.set_cut(cut))
}

data Revision is Json { output: Name, elements: Elements, correction: Bool = false }

// They're replaced all at once, since the steps between two valid shots needn't be valid.
fn revise_elements(_: Staff<Text>, shot: Name, _: NoQuery, sent: Versioned<Revision>) -> Plan {
  claim before store.update(_, locked, _) { sent.allows(locked.row.version) }

  change_definition(shot, sent, (saved, revision) => {
    saved.revise(revision.output, revision.elements, revision.correction)
  })
}

// A coordinator's change is to the whole shot, so it has no target to find.
fn change_definition<Body>(
  shot: Name,
  sent: Versioned<Body>,
  apply: pure fn(edit Shot, Body) fails flow.Flaw | plans.Refusal | shots.Rejection,
) -> Plan {
  store.in_turn(shot, tx => {
    store.change(edit tx, shot, sent, _ => (), (saved, _, body) => apply(edit saved, body))
  })
}

data OwedOnShot is Json { shot: Name, version: Version, count: Int, missing: Map<Name, Frames> }

// Each shot is traced afresh, so there's no saved total that could go stale.
fn list_owed(
  _: SignedIn<Text>,
  edit tx: Tx,
  department: Name,
  paging: owned.Wanted<20>,
  _: Only<Paging>,
) -> Page<OwedOnShot> {
  page = store.list_for(edit tx, department, paging.page())
  var items = List<OwedOnShot>()
  for listed in page.items {
    saved = store.load(edit tx, listed.name)
    owed = refusals.or_refuse(() => saved.owed_by(department))
    items.push(OwedOnShot {
      shot: listed.name,
      version: saved.version,
      count: owed.count,
      missing: owed.missing,
    })
  }

  Page { items, next: page.next }
}

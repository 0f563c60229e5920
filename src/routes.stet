// The routes for shots.
import server/db { Page, Tx }
import server/http { Created, SignedIn, Staff }
import server/owned
import server/verbs { Verbs }
import ./names { Name }
import ./plans { Plan }
import ./refusals
import ./shots { Definition }
import ./store

pub fn add_routes(edit router: http.Router<Text>) {
  router.read("GET /shots", list_shots)
  router.change("POST /shots", add_shot)
  router.query("GET /shots/:shot", show_shot)
  router.change("DELETE /shots/:shot", remove_shot)
  router.query("GET /shots/:shot/plan", show_plan)
}

fn list_shots(_: SignedIn<Text>, paging: owned.Wanted<100>) -> Page<store.Listed> {
  store.list(paging.page())
}

fn add_shot(_: Staff<Text>, edit tx: Tx, new: Definition) -> Created<Plan> {
  Created(store.add(edit tx, new))
}

fn show_shot(_: SignedIn<Text>, edit tx: Tx, shot: Name) -> Definition {
  store.load(edit tx, shot).definition
}

fn remove_shot(_: Staff<Text>, edit tx: Tx, shot: Name) { store.remove(edit tx, shot) }

fn show_plan(_: SignedIn<Text>, edit tx: Tx, shot: Name) -> Plan {
  refusals.plan_or_refuse(store.load(edit tx, shot))
}

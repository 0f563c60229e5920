// The routes for shots.
import json { Json }
import sql { Row }
import server/db { Page }
import server/http { SignedIn }
import server/owned
import server/verbs { Verbs }
import ./access

pub fn add_routes(edit router: http.Router<Text>) { router.read("GET /shots", list_shots) }

data Listed is Json, Row { name: Text }

fn list_shots(caller: SignedIn<Text>, paging: owned.Wanted<100>) -> Page<Listed> {
  db.page<Listed>(access.shots(caller), "name", paging.page())
}

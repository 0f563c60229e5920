// Runs the real server beside a database, on a simulated network and clock. A test that says
// `with main` can use these. Most of them are in scenes/.
import keys { FakeKeys }
import sql
import server/db
import server/scenarios { TestClient, as_user, kill, start }
import server/test_db

const admin_token: Str = "the admin's token for tests"

with scenarios

// The test database accepts any client, so its password is empty.
with Keys, KeyChecks =
  FakeKeys.with_keys([("DATABASE_URL", "".bytes), ("ADMIN_TOKEN", admin_token.bytes)])

// The database is empty.
pub fn with_server(scene: fn()) { with_server_on(database.Migrations.steps, [], scene) }

// The database has had these `migrations` and `inserts` before the server starts.
pub fn with_server_on(migrations: [db.Step], inserts: [Sql], scene: fn()) {
  test_db.run(main, migrations, inserts: inserts, scene)
}

pub fn restart() {
  kill()
  start([])
}

pub fn with_token(name: Str, token: Str) -> TestClient {
  as_user(name).with_header("authorization", "Bearer {token}")
}

pub fn admin() -> TestClient { with_token("admin", admin_token) }

// Every row in the database, to show that a request has changed none.
pub fn all_rows() -> List<List<Text?>> {
  test_db.rows("""
    select account::text from account union all select shot::text from shot
    union all select element::text from element order by 1
    """)
}

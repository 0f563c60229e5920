// Opening a database that an earlier build wrote, and going back to an earlier build.
import sql
import server/db { Schema }
import server/test_db
import ../database
import ../main { admin, all_rows, with_server_on }
import ./requests { add_delivered_shot, deliver, withdraw }

with main

// Each earlier build is named for what it lacked, and is the number of migrations that it had.
const before_admin_token_fix = 5
const before_stale_work = 6
const before_versions = 7

fn migrations_of(build: Size) -> List<db.Step> { copy database.Migrations.steps[..build] }

// A simulation with frames and a state, as the build before stale work stored it.
const old_rows: List<Sql> = [
  "insert into shot (name, output, cut_first, cut_last) values ('boom', 'smoke', 5, 8)",
  """
    insert into element (shot_id, name, position, department, definition, delivered, saved_states)
    select id, 'smoke', 0, 'fx',
      jsonb_build_object('kind', 'simulation', 'name', 'smoke', 'department', 'fx', 'start', 1),
      '1-8', '4'
    from shot
    """,
]

// The migrations of a build that had only the first few.
type Earlier<count> {}
Earlier<count> is Schema { steps = database.Migrations.steps[..count] }

fn opens<S: Schema>() -> Bool {
  with db.Pool = db.new_pool() {
    var opened = test_db.of_scene()
    opened.migrate<S>() catch _ { return false }
  }

  true
}

test "a token that an earlier build stored for the admin is ended, and others are kept" {
  inserts: List<Sql> = [
    "insert into account (name, role) values ('bo', 'coordinator')",
    "update account set token_hash = sha256(name::bytea)",
  ]

  with_server_on(migrations_of(before_admin_token_fix), inserts, () => {
    expect test_db.rows("select name from account where token_hash is not null") == [["bo"]]
  })
}

test "a database from before stale work opens with nothing stale" {
  with_server_on(migrations_of(before_stale_work), old_rows, () => {
    expect admin().get("/shots/boom/plan").json_at("elements.smoke")
      == `{"required":"4-8","delivered":"1-8","saved_states":"4","stale":"","stale_states":""}`
  })
}

test "a database from before versions opens with each shot at version 1" {
  spoil: Sql = "update element set delivered = '1-6', stale = '7-8'"
  with_server_on(migrations_of(before_versions), old_rows + [spoil], () => {
    plan = admin().get("/shots/boom/plan")
    expect plan.int_at("version") == 1
    expect plan.json_at("elements.smoke")
      == `{"required":"4-8","delivered":"1-6","saved_states":"4","stale":"7-8","stale_states":""}`
  })
}

test "a database's stale work is owed, and stays stale until it's delivered or withdrawn" {
  spoil: Sql =
    "update element set delivered = '1-2', stale = '3-8', saved_states = '', stale_states = '4,6'"
  with_server_on(database.Migrations.steps, old_rows + [spoil], () => {
    expect admin().get("/shots/boom/plan").json_at("departments.fx.missing") == `{"smoke":"3-8"}`
    _ = deliver(admin(), "smoke", "5", "4")
    _ = withdraw(admin(), "smoke", "8")
    expect admin().get("/shots/boom/preview").json_at("elements.smoke")
      == `{"required":"4-8","delivered":"1-2,5","saved_states":"4","stale":"3-4,6-7","stale_states":"6"}`
  })
}

test "no build from before versions starts on a database that this one has opened" {
  // The database was made by an earlier build, or is empty and is made by this one.
  migrations = each(migrations_of(before_stale_work), migrations_of(before_versions), [])
  with_server_on(migrations, [], () => {
    add_delivered_shot()
    _ = deliver(admin(), "track", "1003", is_redo: true)
    before = all_rows()
    expect not opens<Earlier<before_versions>>()
    expect not opens<Earlier<before_stale_work>>()
    expect not opens<Earlier<before_admin_token_fix>>()
    expect all_rows() == before
    expect opens<database.Migrations>()
  })
}

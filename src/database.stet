// The tables. `stet test` checks every statement in the program against them.
import server/db

pub type Migrations {}

// At startup the server runs any of these that it hasn't run before. To change a table, add a step
// at the end, and never edit one that has run.
pub Migrations is db.Schema {
  steps = [
    db.app_id("a3f1e7313d13c0fc"),
    db.step(
      "create_account",
      """
        create table account (
          id bigserial primary key,
          name text not null,
          role text not null,
          department text,
          token_hash bytea unique);
        insert into account (name, role) values ('admin', 'coordinator')
        """,
    ),
    db.step(
      "create_shot",
      """
        create table shot (
          id bigserial primary key,
          name text not null unique,
          output text not null,
          cut_first bigint not null,
          cut_last bigint not null,
          check (cut_first <= cut_last))
        """,
    ),
    db.step(
      "create_element",
      """
        create table element (
          shot_id bigint not null references shot on delete cascade,
          name text not null,
          position bigint not null,
          department text,
          definition jsonb not null,
          delivered text not null,
          saved_states text not null,
          primary key (shot_id, name))
        """,
    ),
    db.step(
      "index_departments",
      "create index element_by_department on element (department, shot_id)",
    ),
    // ADMIN_TOKEN is the only way to sign in as the admin, so changing it ends all others' access.
    db.step(
      "admin_has_no_stored_token",
      """
        update account set token_hash = null where id = 1;
        alter table account add constraint admin_has_no_stored_token
          check (id <> 1 or token_hash is null)
        """,
    ),
    db.step(
      "add_stale_work",
      """
        alter table element
          add column stale text not null default '',
          add column stale_states text not null default ''
        """,
    ),
    // An earlier build would change shots without raising their versions, so it mustn't start.
    db.step("add_versions", "alter table shot add column version bigint not null default 1")
      .block_rollback(),
  ]
}

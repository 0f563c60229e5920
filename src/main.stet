// Carries each shot's cut back through its elements, to find the frames that each department owes.
// Any number of copies can share the database. NOTES.md lists the rules that must always hold, and
// the claims at the end of this file hold every route to them.

import cores
import keys
import settings
import system
import server/config
import server/db { Db, Tx }
import server/http
import server/slots
import ./access { Role }
import ./accounts
import ./database
import ./deliveries
import ./flow
import ./queries
import ./refusals
import ./rules
import ./shot_routes
import ./shots { Piece, Shot }
import ./store
import ./versions { Versioned }

// A usual shot takes a few milliseconds, and one at the quotas takes up to about six seconds.
// NOTES.md names one kind that can take longer.
const planning_time = 10s

fn add_routes(edit router: http.Router<Text>) {
  // A write that's sent twice is applied twice. NOTES.md says when that differs from once.
  router.ignore_idempotency_keys()

  accounts.add_routes(edit router)
  router.with(http.Options { max_body: 1 << 20, cpu: planning_time }, group => {
    shot_routes.add_routes(edit group)
    deliveries.add_routes(edit group)
  })

  router.health("/healthz", () => true)
}

// HOSTS lists the names that the server answers to, and DATABASE_URL names the database.
fn main() {
  system.private_file_modes()  // so that this machine's other users can't read what it saves
  host = settings.host("HOST") else "127.0.0.1"
  port = settings.port("PORT") else 8080
  admin_token = Keys.get("ADMIN_TOKEN") else fail config.invalid("ADMIN_TOKEN", "it isn't set")
  if not keys.has_min_size(admin_token, 16) {
    fail config.invalid("ADMIN_TOKEN", "it's under 16 bytes, so it could be guessed")
  }

  http_config = http.Config { max_body: 65_536, staff_role: Int(Role.coordinator) }

  // Check the settings first, since a migration can't be undone.
  http_config.validate(host)

  // Changes to a shot take turns by a lock (store.change), so they never conflict.
  var opened = db.open_from_settings(db.all_read_committed())
  opened.idle_transaction_timeout = planning_time * 2  // A shot is planned inside its transaction.
  opened.migrate<database.Migrations>()

  // Up to four cores serve requests. They share the database's connections.
  cores.each(config.core_count(port), _ => {
    with Db = opened {
      http.serve(
        host,
        port,
        http_config,
        request => access.sign_in(request, admin_token),
        refusals.respond,
        add_routes,
      )
    }
  })
}

// # What holds for every route
// These claims also cover any route that's added later, and Stet needs such claims to be in main's
// file. Each names the rule of NOTES.md that it guards.

// ## Who writes, and when

// Rule 3: only these functions write to the database, and `store.insert` and `store.update` have
// to be given a shot whose cut can be made.
claim never uses Db.write except [
  store.insert,
  store.update,
  store.remove,
  accounts.add_account,
  accounts.replace_token,
]

// Rules 6 and 7: a shot and its work are only deleted by the route for deleting a shot.
claim never uses store.remove except [shot_routes.remove_shot]

// Rules 6, 10 and 14: a shot is only changed under its lock, and from the rows that were read under
// that lock.
claim before store.update(_, locked, _) inside db.transaction {
  last store.lock returned held and held == locked
}

// Changes to one shot don't hold up other shots, which is one of the unnumbered rules. A request
// takes a slot before it waits for a shot's lock, so the requests behind it hold no connection.
claim before store.lock(_, _) inside slots.run_when_free { true }
claim before store.remove(_, _) inside slots.run_when_free { true }

// ## No work is lost or made up
// `before` has a shot's rows as they were loaded, and `after` has the rows that a change saves.

// Rule 6: the saved rows have all the work that was loaded, except what the change withdraws.
claim before store.save_elements(_, _, before, after) inside store.change {
  every piece: Piece {
    if store.are_well_named(before) and store.have(before, piece) and not store.have(after, piece) {
      any Shot.withdraw(_, element, work) returned _ { piece.is_in(element, work) }
    }
  }
}

// Rule 6: all the work that the change delivers is good in the saved rows.
claim before store.save_elements(_, _, _, after) inside store.change {
  every Shot.deliver(_, batch, _) returned _ {
    every piece: Piece {
      if piece.is_among(batch) {
        store.have_good(after, piece) and not store.have_stale(after, piece)
      }
    }
  }
}

// Rule 6: the saved rows have no work that the change withdraws, unless the change also delivers
// that work.
claim before store.save_elements(_, _, _, after) inside store.change {
  every Shot.withdraw(_, element, work) returned _ {
    every piece: Piece {
      if piece.is_in(element, work) and store.have(after, piece) {
        any Shot.deliver(_, batch, _) returned _ { piece.is_among(batch) }
      }
    }
  }
}

// Rule 4: the saved rows gain no work but what the change delivers, so nothing else counts as done.
claim before store.save_elements(_, _, before, after) inside store.change {
  every piece: Piece {
    if store.are_well_named(before) and store.have(after, piece) and not store.have(before, piece) {
      any Shot.deliver(_, batch, _) returned _ { piece.is_among(batch) }
    }
  }
}

// Rule 4: work only becomes good by being delivered, even if it was stale.
claim before store.save_elements(_, _, before, after) inside store.change {
  every piece: Piece {
    if store.are_well_named(before)
        and store.have_good(after, piece)
        and not store.have_good(before, piece) {
      any Shot.deliver(_, batch, _) returned _ { piece.is_among(batch) }
    }
  }
}

// Rule 6: no change makes work both good and stale.
claim before store.save_elements(_, _, before, after) inside store.change {
  every piece: Piece {
    if store.are_well_named(before)
        and store.have_good(after, piece)
        and store.have_stale(after, piece) {
      store.have_good(before, piece) and store.have_stale(before, piece)
    }
  }
}

// ## Each change does just what was asked

// Rule 9: work only goes stale by a delivery, or by a revision that isn't a correction.
claim before store.save_elements(_, _, before, after) inside store.change {
  every piece: Piece {
    if store.are_well_named(before)
        and store.have_stale(after, piece)
        and not store.have_stale(before, piece) {
      Shot.deliver returned _ or Shot.revise(_, _, _, false) returned _
    }
  }
}

// Rule 9: a delivery saves the shot that was loaded, with exactly the work that the delivery spoils
// made stale.
claim before store.update(_, _, saved) inside store.change {
  last store.shot_from returned loaded
    and every Shot.deliver(_, batch, is_redo) returned _ {
      saved.is_after_delivery(loaded, batch, is_redo)
    }
}

// Rule 9: a revision makes exactly the work that it spoils stale, in the shot that was loaded.
claim before store.update(_, _, saved) inside store.change {
  last store.shot_from returned loaded
    and every Shot.revise(_, _, elements, is_correction) returned _ {
      if not is_correction
          and flow.are_named_apart(loaded.definition.elements)
          and flow.are_named_apart(elements) {
        saved.is_after_revision(loaded)
      }
    }
}

// Rule 10: a department that finishes delivers exactly what it owed in the shot that was loaded.
claim before store.update(_, _, saved) inside store.change {
  last store.shot_from returned loaded
    and every Shot.finish(_, department, count) returned _ {
      saved.is_after_finishing(loaded, department, count)
    }
}

// ## Versions

// Rule 14: no change is saved until the version in its body has been compared with the locked
// row's.
claim before store.update(_, locked, _) inside store.change {
  any Versioned.if_at(_, current) returned _ { current == locked.row.version }
}

// Rule 13: a change raises the version by one, or else keeps the version and only adds good work.
// `rules.owes_no_more` shows that nobody then comes to owe a frame.
claim before store.update(_, locked, saved) inside store.change {
  last store.shot_from returned loaded
    and (saved.version == locked.row.version + 1
      or (saved.version == locked.row.version and rules.only_adds_work(loaded, saved)))
}

// ## Artists

// Rule 7: work is only delivered on the shot's elements, and within the caller's remit.
claim before Shot.deliver(shot, batch, _) inside db.transaction {
  last access.remit returned remit and every name, _ in batch {
    any element in shot.definition.elements {
      element.name() == name and remit.allows(shot, element)
    }
  }
}

// Rule 7: work is only withdrawn from the shot's elements, and within the caller's remit.
claim before Shot.withdraw(shot, element, _) inside db.transaction {
  last access.remit returned remit and remit.allows(shot, element)
}

// ## Queries

// Rule 12: no request writes until its query has been checked for parameters that its route doesn't
// take.
claim before Db.write inside http.run_route { queries.refuse_others returned _ }

// Rule 12: no request succeeds until its query has been checked. The prover can't follow this
// through a `router.change`, so those routes only have the claim about writing.
claim before http.route_answers(_, _, answer) inside http.run_route {
  answer is :refused(_) or queries.refuse_others returned _ or db.change called
}

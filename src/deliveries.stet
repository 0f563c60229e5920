// The routes by which artists deliver frames and saved states, and take them back.
import error
import json { Json }
import server/http { MaybeStaff }
import server/verbs { Verbs }
import ./access { Remit }
import ./elements { Element }
import ./flow
import ./frames { Frames }
import ./names { Name }
import ./plans { Plan }
import ./queries { NoQuery }
import ./shots { CountDiffers, Shot }
import ./store
import ./versions { Versioned }
import ./work { Work }

pub fn add_routes(edit router: http.Router<Text>) {
  router.write("POST /shots/:shot/elements/:element/deliveries", deliver)
  router.write("POST /shots/:shot/elements/:element/withdrawals", withdraw)
  router.write("POST /shots/:shot/departments/:department/deliveries", finish)
}

data Delivery is Json {
  frames: Frames = Frames.empty(),
  saved_states: Frames = Frames.empty(),
  redo: Bool = false,
}

fn deliver(
  user: MaybeStaff<Text>,
  shot: Name,
  element: Name,
  _: NoQuery,
  sent: Versioned<Delivery>,
) -> Plan {
  claim before store.update(_, locked, _) { sent.allows(locked.row.version) }

  change_work(user, shot, element, sent, (saved, own, delivery) => {
    work = Work { frames: delivery.frames, saved_states: delivery.saved_states }
    saved.deliver(Map.of_pairs([(own.name(), work)]), delivery.redo)
  })
}

fn withdraw(
  user: MaybeStaff<Text>,
  shot: Name,
  element: Name,
  _: NoQuery,
  sent: Versioned<Work>,
) -> Plan {
  claim before store.update(_, locked, _) { sent.allows(locked.row.version) }

  change_work(user, shot, element, sent, (saved, own, work) => saved.withdraw(own, work))
}

// Changes the work on one element, if that's within the user's remit.
fn change_work<Body>(
  user: MaybeStaff<Text>,
  shot: Name,
  element: Name,
  sent: Versioned<Body>,
  apply: pure fn(edit Shot, Element, Body) fails flow.Flaw | shots.Rejection,
) -> Plan {
  store.in_turn(shot, tx => {
    remit = access.remit(user, edit tx)
    store.change(edit tx, shot, sent, saved => own_element(remit, saved, element), apply)
  })
}

fn own_element(remit: Remit, shot: Shot, name: Name) -> Element {
  element = shot.element(name) else fail error.not_found("the shot has no such element")
  if not remit.covers(element.department()) {
    fail error.forbidden("that element isn't your department's")
  }

  element
}

type Count = Int where it >= 0

// How many frames the sender believes that the department owes on the shot.
data SignOff is Json { count: Count }

// Another department's artist gets a 403 whatever the query and the body say. A plain `NoQuery`
// would be checked before the handler ran, so both are read later.
fn finish(
  user: MaybeStaff<Text>,
  shot: Name,
  department: Name,
  query: http.Later<NoQuery>,
  sign_off: http.Later<Versioned<SignOff>>,
) -> Plan {
  claim before store.update(_, locked, _) {
    last http.Later<Versioned<SignOff>>.read(_) returned body and body.allows(locked.row.version)
  }

  store.in_turn(shot, tx => {
    remit = access.remit(user, edit tx)
    if not remit.covers(department) { fail error.forbidden("that department isn't yours") }
    _ = query.read()
    sent = sign_off.read()
    store.change(edit tx, shot, sent, saved => department_in(saved, department), sign_off_on)
  })
}

fn department_in(shot: Shot, department: Name) -> Name {
  if not shot.definition.elements.any(element => element.department() == department) {
    fail error.not_found("the department has no element in the shot")
  }

  department
}

fn sign_off_on(edit shot: Shot, department: Name, sign_off: SignOff) {
  shot.finish(department, sign_off.count) catch CountDiffers(_) {
    fail error.conflict("that isn't how many frames the department owes", code: "count_differs")
  }
}

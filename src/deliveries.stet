// The routes by which artists deliver frames and saved states, and take them back.
import error
import json { Json }
import server/http { MaybeStaff }
import server/verbs { Verbs }
import ./access { Remit }
import ./elements { Element, Work }
import ./frames { Frames }
import ./names { Name }
import ./plans { Plan }
import ./shots { Shot }
import ./store

pub fn add_routes(edit router: http.Router<Text>) {
  router.write("POST /shots/:shot/elements/:element/deliveries", deliver)
  router.write("POST /shots/:shot/elements/:element/withdrawals", withdraw)
}

data Delivery is Json {
  frames: Frames = Frames.empty(),
  saved_states: Frames = Frames.empty(),
  redo: Bool = false,
}

fn deliver(user: MaybeStaff<Text>, shot: Name, element: Name, delivery: Delivery) -> Plan {
  work = Work { frames: delivery.frames, saved_states: delivery.saved_states }
  store.in_turn(shot, tx => {
    remit = access.remit(user, edit tx)
    store.change(edit tx, shot, saved => {
      own = own_element(remit, saved, element)
      saved.deliver(Map.of_pairs([(own.name(), work)]), delivery.redo)
    })
  })
}

fn withdraw(user: MaybeStaff<Text>, shot: Name, element: Name, work: Work) -> Plan {
  store.in_turn(shot, tx => {
    remit = access.remit(user, edit tx)
    store.change(edit tx, shot, saved => {
      saved.withdraw(own_element(remit, saved, element), work)
    })
  })
}

fn own_element(remit: Remit, shot: Shot, name: Name) -> Element {
  element = shot.element(name) else fail error.not_found("the shot has no such element")
  if not remit.covers(element.department()) {
    fail error.forbidden("that element isn't your department's")
  }

  element
}

// What the tests in shots/ share.
import ./samples { explosion, work_of }

const parts = json.decode<List<Element>>(explosion)
const track = parts[1]
const smoke = parts[2]
const comp = parts[3]

fn boom() -> Shot {
  cut = Cut { first: 1001, last: 1008 }
  Shot { definition: Definition { name: "boom", cut, output: "comp", elements: parts } }
}

fn Shot.deliver_one(edit self, element: Element, work: Work, is_redo: Bool = false) {
  @deliver(Map.of_pairs([(element.name(), work)]), is_redo)
}

fn batch_of(sent: [(Name, Str)]) -> Batch { Map.of(sent, part => (part.0, work_of(part.1))) }

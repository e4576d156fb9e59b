// Works out what each circuit ID's mentions add up to: a link, or a problem.
pub module

pub data Interface { device: Text, name: Text }

// The IDs that each interface mentions.
pub type Mentions = Map<Interface, Set<Text>>

pub type Status =
  | linked(Interface, Interface)
  | single(Interface)
  | flagged(List<Interface>)
  | never_found

pub data Circuit { id: Text, status: Status }

// Returns a circuit for each ID, in the inventory's order.
pub fn trace_circuits(inventory: Set<Text>, mentions: Mentions) -> List<Circuit> {
  // Every ID is reported exactly once, and nothing else is.
  claim result.size == inventory.size
  claim every id in inventory { result.count(circuit => circuit.id == id) == 1 }
  claim every circuit in result { is_right(circuit, mentions) }

  // A link joins two distinct interfaces that mention its ID, and no third one does.
  claim every circuit in result {
    if circuit.status is :linked(a, b) {
      a != b and every interface: Interface {
        is_on(circuit.id, interface, mentions) == (interface == a or interface == b)
      }
    }
  }

  carriers = interfaces_by_id(mentions)
  inventory.keys().map(id => Circuit { id, status: status_of(carriers.get(id) else []) })
}

spec fn is_on(id: Text, interface: Interface, mentions: Mentions) -> Bool {
  mentions.get(interface) is some(ids) and ids.has(id)
}

// Whether the list has each interface that mentions the ID, once, and no other.
spec fn lists_carriers(listed: [Interface], id: Text, mentions: Mentions) -> Bool {
  every interface: Interface {
    times_in(listed, interface) == if is_on(id, interface, mentions) { 1 } else { 0 }
  }
}

spec fn times_in(listed: [Interface], interface: Interface) -> Int {
  listed.count(each => each == interface)
}

spec fn is_right(circuit: Circuit, mentions: Mentions) -> Bool {
  match circuit.status {
    :never_found => lists_carriers([], circuit.id, mentions)
    :single(only) => lists_carriers([only], circuit.id, mentions)
    :linked(a, b) => lists_carriers([a, b], circuit.id, mentions)
    :flagged(many) => many.size > 2 and lists_carriers(many, circuit.id, mentions)
  }
}

fn status_of(carriers: [Interface]) -> Status {
  match carriers {
    [] => :never_found
    [only] => :single(only)
    [a, b] => :linked(a, b)
    else => :flagged(carriers)
  }
}

fn interfaces_by_id(mentions: Mentions) -> Map<Text, List<Interface>> {
  claim every id: Text { lists_carriers(result.get(id) else [], id, mentions) }

  var carriers = Map<Text, List<Interface>>()
  for interface, ids in mentions {
    invariant every id: Text {
      every other: Interface {
        times_in(carriers.get(id) else [], other)
          == if is_on(id, other, mentions) and not _rest.has(other) { 1 } else { 0 }
      }
    }

    add_carrier(edit carriers, interface, ids)
  }

  carriers
}

fn add_carrier(edit carriers: Map<Text, List<Interface>>, interface: Interface, ids: Set<Text>) {
  claim every id: Text {
    (carriers.get(id) else [])
      == ((old carriers).get(id) else []) + if ids.has(id) { [interface] } else { [] }
  }

  for id in ids { carriers.get_or_insert(id, []).push(interface) }
}

// Returns the interfaces that mention more than one ID, with those IDs.
pub fn with_several_ids(mentions: Mentions) -> Mentions {
  claim every interface: Interface {
    result.get(interface)
      == if mentions.get(interface) is some(ids) and ids.size >= 2 {
        mentions.get(interface)
      } else {
        none
      }
  }

  mentions.filter((_, ids) => ids.size > 1)
}

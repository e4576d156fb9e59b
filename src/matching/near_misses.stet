// Works out which IDs have near misses, once it's known which are single or never found.
pub module

import ./circuits { Circuit, Interface }
import ./spelling { Quote, spelling_of }

// Text in one of an interface's descriptions that spells some ID.
pub data Sighting { interface: Interface, quote: Quote }

// The near misses of each ID that has any.
pub type NearMisses = Map<Text, List<Sighting>>

pub fn by_id(traced: [Circuit], sightings: [Sighting]) -> NearMisses {
  // A near miss is a sighting that spells its ID, where that ID is missing.
  claim every id, own in result {
    not own.is_empty() and every miss in own {
      sightings.has(miss)
        and any circuit in traced { circuit.id == id and is_near_miss(miss, circuit) }
    }
  }

  // No such sighting is left out.
  claim every circuit in traced {
    if is_only_one(circuit, traced) { has_all(result, circuit, sightings) }
  }

  by_spelling = sightings.group_by(sighting => spelling_of(sighting.quote.stretch))
  var near_misses: NearMisses = Map()
  for at, circuit in traced {
    invariant every done in traced[..at] {
      if is_only_one(done, traced) { has_all(near_misses, done, sightings) }
    }

    if circuit.status is :linked(_, _) | :flagged(_) { continue }
    alike = by_spelling.get(spelling_of(circuit.id)) else continue
    own = alike.filter(sighting => circuit.status != :single(sighting.interface))
    if not own.is_empty() { near_misses[circuit.id] = own }
  }

  near_misses
}

spec fn is_only_one(circuit: Circuit, traced: [Circuit]) -> Bool {
  every other in traced { other.id != circuit.id or other == circuit }
}

spec fn has_all(near_misses: NearMisses, circuit: Circuit, sightings: [Sighting]) -> Bool {
  every sighting in sightings {
    if is_near_miss(sighting, circuit) {
      near_misses.get(circuit.id) is some(own) and own.has(sighting)
    }
  }
}

spec fn is_near_miss(sighting: Sighting, circuit: Circuit) -> Bool {
  spelling_of(sighting.quote.stretch) == spelling_of(circuit.id)
    and (circuit.status is :never_found
      or (circuit.status is :single(only) and only != sighting.interface))
}

// Whether the circuit has near misses, and correcting them all would make it a link.
pub fn has_two_ends_if_corrected(circuit: Circuit, near_misses: NearMisses) -> Bool {
  own = near_misses.get(circuit.id) else return false
  match circuit.status {
    :never_found => own.size == 2
    :single(_) => own.size == 1
    :linked(_, _) | :flagged(_) => false
  }
}

// Works out which IDs have near misses, once it's known which are single or never found.
pub module

import ./circuits { Circuit, Interface }
import ./spelling { Quote, spelling_of }

// Text in one of an interface's descriptions that spells some ID.
pub data Sighting { interface: Interface, quote: Quote }

// The near misses of each ID that has any.
pub type NearMisses = Map<Text, List<Sighting>>

pub fn by_id(traced: [Circuit], sightings: [Sighting]) -> NearMisses {
  by_spelling = sightings.group_by(sighting => spelling_of(sighting.quote.stretch))
  var near_misses: NearMisses = Map()
  for circuit in traced {
    if circuit.status is :linked(_, _) | :flagged(_) { continue }
    alike = by_spelling.get(spelling_of(circuit.id)) else continue
    own = alike.filter(sighting => circuit.status != :single(sighting.interface))
    if not own.is_empty() { near_misses[circuit.id] = own }
  }

  near_misses
}

// Whether the circuit has near misses, and correcting them all would make it a link.
pub fn has_two_ends_if_corrected(circuit: Circuit, near_misses: NearMisses) -> Bool {
  own = near_misses.get(circuit.id) else return false
  match circuit.status {
    :never_found => own.size == 2
    :single(_) => own.size == 1
    :linked(_, _) | :flagged(_) => false
  }
}

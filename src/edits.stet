// Works out what an edit does. Who's free depends on the signatures that it cancels, and the other
// way round, so it's tried on a copy of the chain until nobody else is freed.
import ./chain { Cancellation, Chain }
import ./company { PersonId }
import ./owners { are_valid_owners, assign_owners, owns_a_step }
import ./steps { Purchase, Step }

// A step that was left unattended at its own person's desk, only because their delegate had been
// given another.
pub data Clash { step: Step, delegate: PersonId }

pub data Revision {
  chain: Chain,
  cancellations: List<Cancellation>,
  owners: Map<Step, PersonId>,
  freed: List<Step>,  // The steps whose delegates are now free. The unsigned ones start afresh.
}

// `clashes` are those whose delegates have an unsigned step before the edit.
pub fn revise(chain: Chain, purchase: Purchase, at: Moment, take clashes: List<Clash>) -> Revision {
  require chain.company.has_category(purchase.category)
  claim are_valid_owners(result.chain, result.owners)

  var freed = List<Step>()
  loop {
    decreases clashes.size

    var revised = chain
    cancellations = revised.revise(purchase, at, freed)
    owners = assign_owners(revised)
    ended = clashes.filter(clash => not owns_a_step(owners, clash.delegate))
    if ended.is_empty() {
      return Revision { chain: revised, cancellations, owners, freed }
    }

    freed.append(ended.map(clash => clash.step))
    clashes.retain(clash => owns_a_step(owners, clash.delegate))
  }
}

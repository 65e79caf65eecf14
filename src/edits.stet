// Works out what an edit does. Who's free or needed depends on the signatures that it cancels, and
// the other way round, so it's tried on copies of the chain.
import ./chain { Cancellation, Chain, Grounds }
import ./company { PersonId }
import ./owners { are_valid_owners, assign_owners, is_blocked, owns_a_step }
import ./steps { Purchase, Step }

// A step that was left unattended at its own person's desk, only because their delegate had been
// given another.
pub data Clash { step: Step, delegate: PersonId }

pub data Revision {
  chain: Chain,
  cancellations: List<Cancellation>,
  owners: Map<Step, PersonId>,
  grounds: Grounds,
}

// `clashes` are those whose delegates have an unsigned step before the edit.
pub fn revise(chain: Chain, purchase: Purchase, at: Moment, clashes: List<Clash>) -> Revision {
  require chain.company.has_category(purchase.category)
  claim are_valid_owners(result.chain, result.owners)

  revision = free_delegates(chain, purchase, at, clashes, Grounds {})
  if not is_blocked(revision.chain, revision.owners) { return revision }

  fresh = Chain(chain.company, chain.requester, purchase)
  needed = assign_owners(fresh)
  if is_blocked(fresh, needed) { return revision }

  free_delegates(chain, purchase, at, clashes, Grounds { needed })
}

// Cancelling a review for one freed delegate can free another.
fn free_delegates(
  chain: Chain,
  purchase: Purchase,
  at: Moment,
  take clashes: List<Clash>,
  take grounds: Grounds,
) -> Revision {
  require chain.company.has_category(purchase.category)
  claim are_valid_owners(result.chain, result.owners)

  loop {
    decreases clashes.size

    var revised = chain
    cancellations = revised.revise(purchase, at, grounds)
    owners = assign_owners(revised)
    ended = clashes.filter(clash => not owns_a_step(owners, clash.delegate))
    if ended.is_empty() {
      return Revision { chain: revised, cancellations, owners, grounds }
    }

    grounds.freed.append(ended.map(clash => clash.step))
    clashes.retain(clash => owns_a_step(owners, clash.delegate))
  }
}

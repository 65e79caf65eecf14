// Sets aside a different person for each unsigned step. An owner signs no other step, so a stand-in
// can never use up the only person who could have filled one.
import ./chain { Chain, Signer }
import ./company { PersonId }
import ./steps { Step, is_in_line }

// A step belongs to the person that it names. If that's the requester, or someone who's needed for
// another step, it belongs to the nearest free manager above them. With none, it has no owner.
pub fn assign_owners(chain: Chain) -> Map<Step, PersonId> {
  claim are_valid_owners(chain, result)
  claim are_nearest_owners(chain, result)

  var owners = Map<Step, PersonId>()
  unsigned = chain.unsigned_steps()

  // Named people go first, so that nobody loses their own step to one that's been moved.
  for index, step in unsigned {
    invariant are_valid_owners(chain, owners)
    invariant every given, owner in owners { owner == given.person() }
    invariant every done in unsigned[..index] { is_kept_if_free(chain, owners, done) }

    named = step.person() else continue
    if can_own(chain, owners, named, step) { owners[step] = named }
  }

  for index, step in unsigned {
    invariant are_valid_owners(chain, owners)
    invariant every each in unsigned { is_kept_if_free(chain, owners, each) }
    invariant every each in unsigned {
      not owners.has(each) or skips_nobody_free(chain, owners, each)
    }

    invariant every done in unsigned[..index] { skips_nobody_free(chain, owners, done) }

    if owners.has(step) { continue }
    managers = chain.company.managers_above(step.person() else continue)
    owner = managers.first_where(manager => can_own(chain, owners, manager, step)) else continue
    owners[step] = owner
  }

  owners
}

fn can_own(chain: Chain, owners: Map<Step, PersonId>, person: PersonId, step: Step) -> Bool {
  not owns_another_step(owners, person, step) and chain.allows(Signer { person }, step)
}

pub fn is_blocked(chain: Chain, owners: Map<Step, PersonId>) -> Bool {
  chain.steps.any(step => not owners.has(step) and not chain.is_signed(step))
}

pub fn owns_a_step(owners: Map<Step, PersonId>, person: PersonId) -> Bool {
  owners.any((_, owner) => owner == person)
}

pub fn owns_another_step(owners: Map<Step, PersonId>, person: PersonId, step: Step) -> Bool {
  owners.any((other, owner) => owner == person and other != step)
}

pub spec fn are_valid_owners(chain: Chain, owners: Map<Step, PersonId>) -> Bool {
  every step, person in owners { is_valid_owner(chain, owners, person, step) }
}

// An owner is in their step's line, may sign it, and has only that one.
pub spec fn is_valid_owner(
  chain: Chain,
  owners: Map<Step, PersonId>,
  person: PersonId,
  step: Step,
) -> Bool {
  is_in_line(chain.company.value, person, step)
    and chain.allows(Signer { person }, step)
    and every other, owner in owners { other == step or owner != person }
}

// Each unsigned step is with the first person in its line who's free for it, if there is one.
pub spec fn are_nearest_owners(chain: Chain, owners: Map<Step, PersonId>) -> Bool {
  opaque
  every step in chain.steps {
    chain.is_signed(step)
      or (is_kept_if_free(chain, owners, step) and skips_nobody_free(chain, owners, step))
  }
}

// A step only goes past a manager who has another, or who may not sign it.
spec fn skips_nobody_free(chain: Chain, owners: Map<Step, PersonId>, step: Step) -> Bool {
  named = step.person() else return true
  managers = chain.company.line_above(named)
  owners.get(step) == named or every index, manager in managers {
    managers[..index].any(lower => owners.get(step) == lower)
      or (any _, owner in owners { owner == manager })
      or not chain.allows(Signer { person: manager }, step)
  }
}

// A step is only taken from the person that it names if they're the requester, or have another.
spec fn is_kept_if_free(chain: Chain, owners: Map<Step, PersonId>, step: Step) -> Bool {
  named = step.person() else return true
  owners.get(step) == named
    or not chain.is_uninvolved(named)
    or any other, owner in owners { owner == named and other != step }
}

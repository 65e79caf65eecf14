// Remembers which steps had to do without a busy delegate, in case an edit frees them.
part of desks

// A busy delegate, and the step that starts afresh if an edit frees them. That's the step that had
// to do without them, unless `hand_clashes_to_review` has put a review in its place.
pub data Clash { step: Step, delegate: PersonId }

// Returns a clash that isn't known yet, if the step is unattended at its own person's desk only
// because their delegate has been given another.
fn Desks.new_clash(self, step: Step, trail: Trail) -> Clash? {
  claim if result is some(clash) { clash.step == step }

  [desk] = trail else return none
  delegate = try @absences.delegate_of(desk.person, @now)
  is_clash = desk.person == step.person()
    and @absences.is_away(desk.person, @now)
    and not @absences.is_away(delegate, @now)
    and owns_another_step(@owners, delegate, step)
  clash = Clash { step, delegate }
  if is_clash and not @clashes.has(clash) { clash } else { none }
}

// Returns the clashes that an edit could end, as their delegates have an unsigned step.
pub fn Desks.live_clashes(self) -> List<Clash> {
  claim every clash in result { @clashes.has(clash) and @has_step(clash.delegate) }
  claim every clash in @clashes { result.has(clash) or not @has_step(clash.delegate) }

  @clashes.filter(clash => owns_a_step(@owners, clash.delegate))
}

// Call this when the step has been signed. A manager's step stays signed, and a lower amount could
// drop it. So if it was signed without them, their review is the only step left that would ask
// their delegate, and it takes over the clashes.
fn Desks.hand_clashes_to_review(edit self, chain: Chain, signed: Step) {
  :manager(manager) = signed else return
  for edit clash in @clashes {
    if clash.step == signed
        and chain.is_uninvolved(manager)
        and not is_always_needed(chain.company.value, chain.requester, manager) {
      clash.step = :review(manager)
    }
  }
}

// A clash lasts until its step is dropped or opened anew. `trails` are the steps' new trails.
fn Desks.drop_stale_clashes(edit self, chain: Chain, trails: Map<Step, Trail>) {
  @clashes.retain(clash => {
    chain.is_signed(clash.step)
      or (trails.get(clash.step) is some(trail) and @trails.get(clash.step) == trail)
  })
}

// Remembers which steps had to do without a busy delegate, in case an edit frees them.
part of desks

// Returns the clash that leaves the step unattended, if there's one that isn't known yet.
fn Desks.new_clash(self, step: Step, trail: Trail) -> Clash? {
  claim if result is some(clash) { clash.step == step }

  [desk] = trail else return none
  delegate = try @absences.delegate_of(desk.person, @now)
  is_clash = desk.person == step.person()
    and @absences.is_away(desk.person, @now)
    and not @absences.is_away(delegate, @now)
    and owns_another_step(@owners, delegate, step)
  clash = Clash { step, delegate }
  if is_clash and not @clashes.has(clash) { clash } else { none }
}

// Returns the clashes that an edit could end, as their delegates have an unsigned step.
pub fn Desks.live_clashes(self) -> List<Clash> {
  claim every clash in result { @clashes.has(clash) and @has_step(clash.delegate) }
  claim every clash in @clashes { result.has(clash) or not @has_step(clash.delegate) }

  @clashes.filter(clash => owns_a_step(@owners, clash.delegate))
}

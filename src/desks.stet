// Tracks whose desk each open step is on. This only proposes signers: the chain decides whether a
// signature is allowed.
import json { Json }
import ./chain { Chain, Signer }
import ./company { PersonId }
import ./owners { assign_owners }
import ./steps { Step }

pub data Desk { person: PersonId, since: Moment }

// The desks that an open step has been on, starting with its owner's.
type Trail = List<Desk> where it.size > 0

// An open step, and who has to act on it now.
pub data Waiting { step: Step, approver: Signer, since: Moment }
pub Waiting is Json

pub type Desks {
  pub readonly now: Moment,
  owners: Map<Step, PersonId> = Map(),
  trails: Map<Step, Trail> = Map(),
}

pub fn Desks.new(now: Moment) -> Desks { Desks { now } }

pub fn Desks.advance_to(edit self, time: Moment) {
  require time >= @now

  @now = time
}

// Call this when the chain's purchase is new or has changed.
pub fn Desks.reassign(edit self, chain: Chain) {
  @owners = assign_owners(chain)
  @refresh(chain)
}

// Call this when the step has been signed.
pub fn Desks.close_step(edit self, chain: Chain, step: Step) {
  _ = @owners.swap_remove(step)
  @refresh(chain)
}

pub fn Desks.clear(edit self) {
  @owners.clear()
  @trails.clear()
}

// A step that's still open with the same owner keeps its trail, so an edit doesn't restart it.
fn Desks.refresh(edit self, chain: Chain) {
  var trails = Map<Step, Trail>()
  for step in chain.open_steps() {
    owner = @owners.get(step) else continue
    trails[step] = match @trails.get(step) {
      some(trail) if trail[0].person == owner => trail
      else => [Desk { person: owner, since: @now }]
    }
  }

  @trails = trails
}

// Returns the required steps that there's nobody to fill.
pub fn Desks.unfillable_steps(self, chain: Chain) -> List<Step> {
  chain.unsigned_steps().filter(step => not @owners.has(step))
}

pub fn Desks.waiting(self) -> List<Waiting> {
  @trails.map((step, trail) => {
    Waiting { step, approver: Signer { person: trail[0].person }, since: trail[0].since }
  })
}

// A step that someone may approve or reject now, and in what capacity.
pub data Turn { step: Step, signer: Signer }

pub fn Desks.turns(self, chain: Chain) -> List<Turn> {
  claim every turn in result { chain.allows(turn.signer, turn.step) }

  turns = @trails.map((step, trail) => Turn { step, signer: Signer { person: trail[0].person } })
  turns.filter(turn => chain.allows(turn.signer, turn.step))
}

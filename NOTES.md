# Notes

These go on from [README.md](README.md), and use its words.

## Rules that must always hold
1. Nobody approves their own request, even as a delegate or through one.
2. One person never fills two required steps, in person or through a delegate.
3. Raising the amount above what someone signed for cancels that signature, for good. They signed
   for their ceiling, or if they gave none, for the amount at the time.
4. A request is approved only when every required step has a valid approval, and one of them is by
   or for someone whose limit covers the amount.
5. Lowering the amount of an approved request leaves it approved.
6. A requester can't get around a listed reviewer, or that reviewer's delegate, by asking for more
   and then lowering it. Other stand-ins aren't protected.
7. A request is blocked only if a fresh submission of that purchase would be.
8. A pending request is always on someone's desk, and they can sign it.
9. The actions that a person is offered are exactly the ones that they may take.
10. No step waits on someone who's away while anyone in its line is there and free to take it, or on
    someone who's late while a manager above them is. The one exception is a manager who is that
    late person, standing in for someone below them.
11. No step is overdue at a desk until that desk's person has had the full timeout of their working
    time since it arrived.
12. An absence that's set to end by someone's next working moment never costs them a step.

## Other rules

### Input
- Amounts have at most two decimal places, in one currency. A limit covers an amount that equals it.
- Ids, categories, and a calendar's name, zone and days are compared exactly. Every category has to
  be listed, even with no reviewers.
- An unknown JSON field, an unknown requester or an event out of time order fails the whole replay.
- An `up_to` that isn't a valid amount is bad input even on a rejection. A null one is no ceiling.

### Events and refusals
- Times are kept to the microsecond, and anything finer is dropped.
- Events at the same time happen in the order listed, after any deadline or absence that runs out
  then. Someone whose absence runs out at a deadline counts as there for it.
- Events after the report's time are counted, and not replayed.
- An event that the rules don't allow is listed as refused, and the replay goes on. It gives the
  first reason that applies. That's an unknown sender, and then:
  - for a submission, an edit or a withdrawal: not the requester, its status, the category;
  - for an approval or a rejection: the request's status, their own request, a step that they've
    already filled, a changed purchase, whose turn it is, an approval's ceiling;
  - for an absence: the delegate, its end.
- An approval without `saw` signs for whatever the request is at that instant. With it, `saw` has to
  be exactly the current purchase, whatever the ceiling.

### Steps and their owners
- The requester's own limit doesn't count, so at least their manager signs.
- A step that nobody can fill is never waived, as when the amount is over every limit or the head of
  the company asks. A company can add a board above its head.
- Owners are settled at each submission and edit. An owner signs no other step, in person, as a
  delegate or through one, so a step that goes up goes past managers who have one of their own.
- A manager whose signature stays, while a lower one is asked again, has still filled a step, so the
  lower step goes past them.

### Deadlines and calendars
- A step gets the full timeout each time that it comes to a desk. That counts the working time of
  the person whose desk it is, even while they're away or their delegate has it. A delegation
  doesn't restart it. Nor does an edit, unless it reopens the step, gives it to someone else or
  starts it afresh. A deadline may be closing time.
- Being off isn't being away. People keep their steps, can be passed others and may sign, and no
  delegate comes in.
- Every calendar is checked, even one that nobody uses. A mistake is reported by the calendar's
  name, or by its line if the JSON has the wrong shape, as with a missing field or a repeated day.
- A holiday is a whole local date, so it takes only that date's half of a night shift. It may be
  listed twice, or fall on a day that isn't worked.
- Working time is real time during which the local clock shows one of the day's spans. So times that
  the clocks skip aren't worked, and ones that they repeat are worked twice.

### Absences and delegates
- Someone who's away isn't waited for, but may still sign.
- Someone counts as back once none of their working time is left before their absence's `until`.
  Their delegate may still sign for them until then, and they can still replace it or end it.
- A delegate's own limit doesn't matter, and their signature stays valid after the absence ends.
- A delegate can't pass the delegation on. Someone who has had a step on their own desk isn't a
  delegate for it. A delegate for several of a step's desks signs for the latest.

### Passing a step up
- If a raise leaves someone's limit no longer enough for a step, nobody at their desk can act on it,
  and it goes up or falls back like any unattended step.
- A step that has gone up stays there when an absent person returns. If nobody at or above its
  latest desk can act, it falls back to the most recent earlier desk where someone can, or else to
  its owner, who's marked as away. If it's overdue or unattended there, it goes up from there, so it
  can reach a manager that it went past. It goes to someone below its owner only if nobody at or
  above the owner's desk can act.
- A step that would wait on someone who's away is passed on as soon as anyone in its line can take
  it: the person it's named after, or else the nearest manager above them, in person or through a
  delegate. It moves as unattended, and keeps its owner and trail.
- An overdue step passes over any desk where it would wait on the person that it's waiting on now,
  as that manager or as their delegate, even if it has fallen back to them. Once it has been with
  someone else, it can come to them again at a higher desk.
- If an overdue step goes up at the moment that an absence ends or stops counting, it also passes
  over the person that it waited on until then, unless nobody else can take it.

### Ceilings
- A ceiling below the amount is refused as `ceiling_too_low`. One on a rejection has no effect.
- Each signature is judged by its own ceiling, so a higher manager's can stay while a lower manager
  is asked again. Lowering the amount lowers no ceiling.
- The required steps go by the request's amount, so a raise within a ceiling can still add some.
- A ceiling may be above the signer's limit. But if a stand-in's limit is lower than the step's
  manager's, a raise above it cancels their signature as `amount_raised`, whatever its ceiling.
  That's so even if another signer's limit covers the amount, since a later lowering could drop that
  signer.

### Freed reviewers
- If an edit drops a manager's unsigned step, and leaves no valid signature by or for them, a
  signature on their review is cancelled as `reviewer_free`, and the review is given out again. If
  anyone had signed the dropped step, the review's signature stays.
- A signature that an edit cancels doesn't keep a reviewer from being free. So if a stand-in's
  review is cancelled, or they're needed elsewhere, the same edit can give them back a review of
  their own.

### Freed delegates
- A step that has never left the person it's named after may be unattended only because their
  delegate was given another. The code calls that a *clash*. If an edit takes that delegate from
  having an unsigned step to having none, the first step starts afresh, with a new trail.
- It starts afresh even if it never moved, or if the absence is over. It doesn't if it has been
  reopened or given out again since the clash.
- If it's a signed review, that signature is cancelled as `reviewer_free`, unless a valid signature
  is by or for the reviewer.
- A signed manager's step stays signed. If a stand-in signed it, the clash passes to that manager's
  review, unless every amount needs that manager.
- Cancelling a review for one freed delegate can free another, in the same edit. A delegate who's
  freed counts as such even if that cancellation then leaves them with another step.

### Needed signers
- If an edit would leave the request blocked after its other cancellations, though a fresh
  submission of that purchase wouldn't be, it cancels each signature by or for someone whom that
  submission would give a different step, whatever its ceiling. The reason is `signer_needed`. The
  others stay, even a higher manager's while a lower one is asked again.

### The report
- Rejecting or withdrawing a request cancels every signature.
- An edit gives the first reason that applies for cancelling a signature: the category, a raise, a
  dropped step, a free reviewer, a needed signer. Its cancellations are listed in the order that
  they were signed.
- In JSON, a signature's `amount` is what the request stood at when it was signed. Valid or
  cancelled, it has `up_to` only if a ceiling was given.
- A step that's both overdue and unattended is shown as having left that desk unattended.
- If the person who's waited on is off, and isn't marked away, `off_until` is the next moment that
  they work. It goes by their own calendar, even if they're a delegate.
- Going away and coming back are open to everyone at any time, so they aren't listed as actions.
- Times are in UTC. A deadline or an `off_until` after the year 9999 is printed as the end of that
  year.

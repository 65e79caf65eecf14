# Notes

## Open questions about the spec
- Should a freed delegate also get back a review that was never on the reviewer's desk? Say dan
  reviews events, and is away with cleo as delegate. At 50,000.00 both are needed as managers, so
  two people above them sign his review and his step as a manager. The ticket's rule cancels neither
  when it's lowered to 900.00, and it would be approved with nothing from dan or cleo, against
  rule 9. So if a stand-in signs a manager's step that had to do without a busy delegate, that
  manager's review counts as having done without them too, and is cancelled as `reviewer_free` when
  an edit frees them. That's so even at 5,000.00, where dan is still a manager, as a second lowering
  would then break rule 9 or 10. It isn't so for a manager whom every amount needs.

## Rules that must always hold
1. Nobody approves their own request, even as a delegate or through one.
2. One person never fills two required steps, in person or through a delegate.
3. Raising the amount above what someone signed for cancels that signature, for good. They signed
   for their ceiling, or if they gave none, for the amount at the time.
4. A request is approved only when every required step has a valid approval.
5. Nothing is approved without a signature by or for someone whose limit covers it.
6. A pending request is always on someone's desk, and they can sign it.
7. The actions that a person is offered are exactly the ones that they may take.
8. No step waits on someone who's late or away, if a manager above them is there and free to take
   it. The one exception is a manager who is that late person, standing in for someone below them.
   Someone whose absence has none of their working time left in it is there.
9. A requester can't get around a listed reviewer, or that reviewer's delegate, by asking for more
   and then lowering it. Other stand-ins aren't protected.
10. Lowering the amount of an approved request leaves it approved.
11. No step is overdue at a desk until that desk's person has had the full timeout of their
    working time since it arrived.
12. An absence that's set to end by someone's next working moment never costs them a step.
13. In a company with no calendars, everyone works round the clock, so the timeout is real time and
    an absence lasts until its end.
14. A history with no `up_to` gets exactly the answers that it would if there were no ceilings.
15. A request is blocked only if a fresh submission of that purchase would be.
16. No step waits on someone who's marked away, if anyone in its line is there and free to take it.

## Other rules
- Amounts have at most two decimal places, in one currency. A limit covers an amount that equals it.
- The requester's own limit doesn't count, so at least their manager signs.
- A step that nobody can fill blocks the request, and is never waived, as when the amount is over
  every limit or the head of the company asks. A company can add a board above its head.
- Reviews start when the request is submitted, and don't wait for the managers.
- A history is judged throughout by the company that's supplied.
- Ids and categories are compared exactly. Every category has to be listed, even with no reviewers.
- An unknown JSON field, an unknown requester or an event out of time order fails the whole replay.
  An event that the rules don't allow is listed as refused, and the replay goes on.
- A refused event gives the first reason that applies. That's an unknown sender, and then:
  - for a submission, an edit or a withdrawal: not the requester, its status, the category;
  - for an approval or a rejection: the request's status, their own request, a step that they've
    already filled, a changed purchase, whose turn it is, an approval's ceiling;
  - for an absence: the delegate, its end.
- A refused action still moves a `Request`'s clock, since time passes first.
- Times are kept to the microsecond, and anything finer is dropped.
- Events at the same time happen in the order listed, after any deadline or return at that time.
  Whoever returns at a deadline counts as there for it.
- Events after the report's time are counted, and not replayed.
- The timeout counts the working time of the person whose desk it is, from when a step reaches it,
  even while they're away. A delegation doesn't restart it. Nor does an edit, unless it reopens the
  step, gives it to someone else or starts it afresh.
- Every calendar is checked, even one that nobody uses. Its name, zone and days are compared
  exactly. A holiday may be listed twice, or fall on a day that isn't worked.
- A mistake in a calendar is reported by its name, unless its JSON has the wrong shape, as with a
  missing field or a repeated day. Then it's reported by its line.
- A holiday is a whole local date, so it takes only that date's half of a night shift.
- Local times that the clocks skip aren't worked, and ones that they repeat are worked twice.
- Someone who counts as back before their absence's `until` can still replace it or end it.
- `off_until` goes by the calendar of the person who's waited on, even if they're a delegate.
- Who a step is given to is settled at each submission and edit. That person signs no other step,
  in person, as a delegate or through one.
- A step goes past managers who have one of their own. If they all do, it stays where it is.
- If a raise leaves someone's limit no longer enough for a step, nobody at their desk can act on it,
  and it goes up or falls back like any unattended step.
- A step that has gone up stays there when an absent person returns. If nobody at or above its
  latest desk can act, it waits on the most recent earlier desk where someone can, or else on the
  person it was given to, who's marked as away. If it's overdue or unattended there, it goes up
  from there, so it can reach a manager that it went past. It goes to someone below the person it
  was given to only if nobody at or above that person's desk can act.
- An overdue step passes over the person that it's waiting on now, even if it has fallen back to
  them. Once it has been with someone else, it can come to them again at a higher desk.
- A step that comes to a desk for a second time gets the full timeout again.
- A step that's both overdue and unattended is shown as having left that desk unattended.
- Someone who's away isn't waited for, but may still sign.
- A delegate signs under the absent person's limit, however low their own is.
- A delegate can't pass the delegation on. Someone who has had a step on their own desk isn't a
  delegate for it. A delegate for several of a step's desks signs for the latest.
- A delegate's signature stays valid after the absence ends.
- A raise above a stand-in's lower limit cancels their signature on a manager's step even if another
  signer's limit covers the amount, since a later lowering could drop that signer.
- `saw` is optional. An approval without it signs for whatever the request is at that instant.
- A ceiling doesn't loosen `saw`, which still has to be exactly the current purchase.
- An `up_to` that isn't a valid amount is bad input even on a rejection. A null one is no ceiling.
- A manager whose signature stays, while a lower one is asked again, has still filled a step. So the
  lower step goes past them, and they can't reject the request.
- Rejecting, withdrawing or changing the category cancels every signature.
- An edit gives the first reason that applies for cancelling a signature: the category, a raise, a
  dropped step, a free reviewer, a needed signer. Its cancellations are listed in the order that
  they were signed.
- A signature that an edit cancels doesn't keep a reviewer from being free. So if a stand-in's
  review is cancelled, or they're needed elsewhere, the same edit can give them back a review of
  their own.
- A freed delegate starts a step afresh even if it never moved, or if the absence is over. It
  doesn't if the step has been reopened or given out again since it had to do without them.
- Cancelling a review for one freed delegate can free another, in the same edit. A delegate who's
  freed counts as such even if that cancellation then leaves them with another step.
- Whether an edit would block a request is judged after its other cancellations.
- Going away and coming back are open to everyone at any time, so they aren't listed as actions.
- A deadline or an `off_until` after the year 9999 is printed as the end of that year.

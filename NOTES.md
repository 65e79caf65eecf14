# Notes

## Open questions about the spec
SPEC.md is a short brief. Each of these has an answer for now, which the owner may want to change.

- **Whose limit does a delegate sign under?** The absent person's. So a junior delegate can approve
  a large amount, if someone with that limit chose them.
- **Does an overdue step go to a manager who has a step of their own?** No, it goes past them, as
  they couldn't fill both. So if everyone above is already in the chain, it stays, marked overdue.
- **What if there's nobody to fill a step,** as when the amount is over every limit, or the head of
  the company asks? The request is blocked, and the step is never waived. A company can add a board
  above its head.
- **Does a change of category cancel signatures?** Yes, all of them, as it's another purchase.
- **Do reviews wait for the managers?** No, they all start when the request is submitted.

## Rules that must always hold
1. Nobody approves their own request, even as a delegate or through one.
2. One person never fills two required steps, in person or through a delegate.
3. Raising the amount above what someone signed for cancels that signature, for good.
4. A request is approved only when every required step has a valid approval.
5. Nothing is approved without the signature of someone whose limit covers it, or their delegate's.
6. A pending request is always on someone's desk, and they can sign it.
7. The actions that a person is offered are exactly the ones that they may take.

# Reviews

## 2027-01-06, of 601056d

One bug, and six cases for the owner to decide. Unless a case says otherwise, the company is
examples/company.json, ravi is the requester, the category is office and times are UTC on 2026-03-02.

### Bug: asking for more and then less gets around a reviewer who has a delegate

```json
{"requester": "ravi", "events": [
  {"at": "2026-03-02T09:00:00Z", "by": "sam", "type": "away", "delegate": "dan", "until": "2026-03-02T12:00:00Z"},
  {"at": "2026-03-02T10:00:00Z", "by": "ravi", "type": "submit", "amount": 5000, "category": "software"},
  {"at": "2026-03-02T11:00:00Z", "by": "ravi", "type": "edit", "amount": 900},
  {"at": "2026-03-02T13:00:00Z", "by": "mia", "type": "approve"},
  {"at": "2026-03-02T14:00:00Z", "by": "gil", "type": "approve"}
]}
```

Give that to `tmp/main examples/company.json - --at 2026-03-02T18:00:00Z`.

**The right answer** is pending, and waiting on sam. Rule 9 in NOTES.md says that a requester can't
get around a reviewer by asking for more and then lowering it. sam left a delegate, was back before
anyone signed, and has 40 hours left. If ravi submits 900.00 in the first place, it does wait on sam,
and gil is refused as `not_their_turn`.

**The program** says that it's approved, and exits with 0. gil has signed `review:sam`, though neither
sam nor dan signed anything or let a step run out. ravi gets the same result if he submits 900.00,
and then raises it to 5,000.00 and lowers it again in one instant.

Each move follows a finer rule in NOTES.md, such as "A step that has gone up stays there", and sam
could still have signed before gil did. It's listed as a bug because rule 9 must always hold.

### For the owner to decide

The written rules allow each of these, but they could hurt a user. All were run.

1. **A ceiling can block a request.** dan is away, and ravi submits 9,900.00. mia and then cleo
   approve up to 11,000.00. dan comes back, and ravi raises it to 10,100.00. It's `blocked`, and waits
   on nobody: cleo has filled dan's step, so she can't fill her own. Had she given no ceiling, dan and
   she could sign it. To get that amount, ravi has to cancel her signature, as by withdrawing and
   submitting again. Should such a raise cancel it for him?
2. **An overdue step can go straight back to whoever sat on it.** At 09:00 mia goes away until the 5th
   at 09:00, with cleo as delegate, and ravi submits 5,000.00. A microsecond before mia's return it
   waits on cleo for mia, and is overdue. At her return it waits on cleo, isn't overdue, and is due on
   the 7th. It never waits on mia. Rules 8 and 11 call for that, but README.md's "Passing upward"
   reads as if it couldn't happen. Should mia get time of her own?
3. **A requester can outwait a rejection.** mia rejects 900.00, and goes away for an hour with no
   delegate. ravi submits the same again, and it goes to dan at once. He approves, and the report
   doesn't show that mia ever rejected it. Should it?
4. **An approval with no `saw` signs for an amount that the signer may not have seen.** ravi submits
   90.00, and raises it to 1,000.00 in the instant before mia approves. It's approved for 1,000.00.
   Should `saw` be required?
5. **One misdated action ends a `Request`'s use, even a stranger's.** In the library, a `back` from an
   unknown person, dated far ahead, is refused. It still runs out the deadlines, and the reviewer's
   approval at the real time then fails as out of order. README.md warns of this.
6. **A raise within a ceiling can cancel a stand-in's signature,** against the ticket. That's the open
   question in NOTES.md, and its example behaves as described there.

### What was tried, with no other bug found

- **Random histories.** 28,500 of 23 events each, with ceilings, edits, absences and timeouts, were
  checked after every event. None had a self-approval, one person in two steps, a signature above its
  ceiling, an offered approval that was refused, or a request that a lowering blocked.
- **Calendars.** 5,980 random ones in 598 zones, around a change of the clocks where there is one,
  were compared with Python's zoneinfo for `due` and `off_until`. 33 differed, all from late 2026 on,
  in Canada, Cuba, Moldova, Morocco and Western Sahara. That looks like newer rules (2026f against
  2025b), but there was no second copy of those to confirm it.
- **Input.** Odd amounts, times, timeouts, zones, spans and holidays. Repeated and misspelled fields,
  and ids with colons or control characters. Files that were empty, cut short, doubled, swapped, linked
  or piped, a report fed back in, and a full disk.
- **Size.** 100,000 refusals or 50,000 cancellations take under a second, as text or JSON. A million
  events, or 100,000 calendars, take under 4 s. 100,000 events with calendars and 50 open reviews,
  below ten levels of managers, take 28 s.
- **The library,** from another project: a copied `Request`, and the first and last `Moment`.

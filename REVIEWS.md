# Reviews

## 2027-01-06, of 601056d

One bug, and six cases for the owner to decide. Unless a case says otherwise, the company is
examples/company.json, ravi is the requester, the category is office and times are UTC on 2026-03-02.

### Bug: asking for more and then less gets around a reviewer who has a delegate

```json
{"requester": "ravi", "events": [
  {"at": "2026-03-02T09:00:00Z", "by": "sam", "type": "away", "delegate": "dan", "until": "2026-03-02T12:00:00Z"},
  {"at": "2026-03-02T10:00:00Z", "by": "ravi", "type": "submit", "amount": 5000, "category": "software"},
  {"at": "2026-03-02T11:00:00Z", "by": "ravi", "type": "edit", "amount": 900},
  {"at": "2026-03-02T13:00:00Z", "by": "mia", "type": "approve"},
  {"at": "2026-03-02T14:00:00Z", "by": "gil", "type": "approve"}
]}
```

Give that to `tmp/main examples/company.json - --at 2026-03-02T18:00:00Z`.

**The right answer** is pending, and waiting on sam. Rule 9 in NOTES.md says that a requester can't
get around a reviewer by asking for more and then lowering it. sam left a delegate, was back before
anyone signed, and has 40 hours left. If ravi submits 900.00 in the first place, it does wait on sam,
and gil is refused as `not_their_turn`.

**The program** says that it's approved, and exits with 0. gil has signed `review:sam`, though neither
sam nor dan signed anything or let a step run out. ravi gets the same result if he submits 900.00,
and then raises it to 5,000.00 and lowers it again in one instant.

Each move follows a finer rule in NOTES.md, such as "A step that has gone up stays there", and sam
could still have signed before gil did. It's listed as a bug because rule 9 must always hold.

### For the owner to decide

The written rules allow each of these, but they could hurt a user. All were run.

1. **A ceiling can block a request.** dan is away, and ravi submits 9,900.00. mia and then cleo
   approve up to 11,000.00. dan comes back, and ravi raises it to 10,100.00. It's `blocked`, and waits
   on nobody: cleo has filled dan's step, so she can't fill her own. Had she given no ceiling, dan and
   she could sign it. To get that amount, ravi has to cancel her signature, as by withdrawing and
   submitting again. Should such a raise cancel it for him?
2. **An overdue step can go straight back to whoever sat on it.** At 09:00 mia goes away until the 5th
   at 09:00, with cleo as delegate, and ravi submits 5,000.00. A microsecond before mia's return it
   waits on cleo for mia, and is overdue. At her return it waits on cleo, isn't overdue, and is due on
   the 7th. It never waits on mia. Rules 8 and 11 call for that, but README.md's "Passing upward"
   reads as if it couldn't happen. Should mia get time of her own?
3. **A requester can outwait a rejection.** mia rejects 900.00, and goes away for an hour with no
   delegate. ravi submits the same again, and it goes to dan at once. He approves, and the report
   doesn't show that mia ever rejected it. Should it?
4. **An approval with no `saw` signs for an amount that the signer may not have seen.** ravi submits
   90.00, and raises it to 1,000.00 in the instant before mia approves. It's approved for 1,000.00.
   Should `saw` be required?
5. **One misdated action ends a `Request`'s use, even a stranger's.** In the library, a `back` from an
   unknown person, dated far ahead, is refused. It still runs out the deadlines, and the reviewer's
   approval at the real time then fails as out of order. README.md warns of this.
6. **A raise within a ceiling can cancel a stand-in's signature,** against the ticket. That's the open
   question in NOTES.md, and its example behaves as described there.

### What was tried, with no other bug found

- **Random histories.** 28,500 of 23 events each, with ceilings, edits, absences and timeouts, were
  checked after every event. None had a self-approval, one person in two steps, a signature above its
  ceiling, an offered approval that was refused, or a request that a lowering blocked.
- **Calendars.** 5,980 random ones in 598 zones, around a change of the clocks where there is one,
  were compared with Python's zoneinfo for `due` and `off_until`. 33 differed, all from late 2026 on,
  in Canada, Cuba, Moldova, Morocco and Western Sahara. That looks like newer rules (2026f against
  2025b), but there was no second copy of those to confirm it.
- **Input.** Odd amounts, times, timeouts, zones, spans and holidays. Repeated and misspelled fields,
  and ids with colons or control characters. Files that were empty, cut short, doubled, swapped, linked
  or piped, a report fed back in, and a full disk.
- **Size.** 100,000 refusals or 50,000 cancellations take under a second, as text or JSON. A million
  events, or 100,000 calendars, take under 4 s. 100,000 events with calendars and 50 open reviews,
  below ten levels of managers, take 28 s.
- **The library,** from another project: a copied `Request`, and the first and last `Moment`.

## 2027-01-06, a second review, of 64eb67e

One new bug, which delays a request but approves nothing wrongly, and six more cases for the owner.
The defaults are as above. The first review's bug is still open.

### Bug: a step that runs out at closing time goes back to the delegate who sat on it

```json
{"requester": "ravi", "events": [
  {"at": "2026-03-02T08:00:00Z", "by": "mia", "type": "away", "delegate": "dan", "until": "2026-03-09T09:00:00Z"},
  {"at": "2026-03-04T18:30:00Z", "by": "ravi", "type": "submit", "amount": 900, "category": "office"}
]}
```

Give that to `tmp/main examples/offices.json - --at 2026-03-06T17:00:00Z`. mia has the week off, and
the step waits on dan for all 16 of its working hours, which end on Friday at 17:00.

**The right answer** is that it waits on cleo, who's there and free. README.md's "Passing upward" has
an overdue step pass over the person that it's waiting on, and NOTES.md lets it come to them again
only "once it has been with someone else". No report ever shows this one with anyone but dan. The
owner called that a fault in an earlier ticket (0b7ed84, fault 3).

**The program** has it wait on dan again, not overdue, and due on the 10th at 17:00. cleo is offered
nothing. That's so for a submission from Wednesday at 17:00 to Thursday at 09:00, while one on
Wednesday at 16:59 does go to cleo. If tess is the delegate of both mia and dan, she gets it back in
the same way. With no calendars, it takes an `until` that's exactly the deadline, and a `back` event
at that same moment sends it to cleo.

README.md's part on proofs admits that a late delegate can get a step back, and NOTES.md doesn't say
whether a deadline or a return comes first. It's listed as a bug because, unlike in case 2 above, no
rule calls for it: going to cleo would keep rules 8 and 11.

### Another input for the first review's bug

The delegate needn't be one of the request's managers. Add a category `events`, reviewed by dan and
sam. sam is away from 08:00 to 12:00, with cleo as delegate. ravi submits 5,000.00 of events at 09:00,
and lowers it to 900.00 at 10:00. At 13:00 mia, dan and gil approve, and it's approved with nothing
from sam or cleo. Submitted at 900.00, it waits on sam, and gil is refused.

### For the owner to decide

The written rules allow each of these, and all were run. The numbers go on from those above.

7. **A raise and a lowering get around a stand-in reviewer, with nobody away.** Add `travel`, reviewed
   by mia. At 900.00 her review is given to dan, and cleo is refused. So ravi submits 5,000.00, cleo
   and mia approve, and he lowers it to 900.00. It's approved, and dan was never asked. Should rule 9
   also protect the person that a review is given to?
8. **A change of category gets around a manager's delegate.** mia is away, with sam as delegate. ravi
   submits 900.00 of software, and makes it office in the same instant. dan approves, and it's
   approved. Submitted as office, it waits on sam for mia, and dan is refused. Should it go back?
9. **A review can stall on an absent stand-in while the reviewer is free.** Add a board above cleo,
   with a limit of 10,000,000, and `events`, reviewed by dan alone. ravi submits 5,000.00 of events,
   mia approves, and cleo goes away with no end. dan's step runs out, and the board signs it. Weeks
   later `review:dan` still waits on cleo, "away with no stand-in", and dan's approval has been refused.
   An `edit` with no fields gives it to him, but nothing tells ravi so. Should that happen by itself?
10. **A request can be blocked though there are enough people.** Add a board with no limit, and
    `legal`, reviewed by cleo. mia is away, ravi submits 900.00 of legal, and dan approves up to
    1,500.00. A raise to 1,200.00 blocks it, with "nobody can fill it" at `manager:dan`. cleo could,
    if the board took her review. Should she count as "needed for another step"?
11. **A different purchase gets only what's left of the old deadline.** ravi submits 20.00, and a
    minute before it's due makes it 900.00 of software. A minute later it has "left mia as overdue".
    Should a change of category restart her time?
12. **A ceiling can't be taken back.** ravi submits 20,000.00, mia approves, and dan approves up to
    25,000.00. A raise to 21,000.00 sends it back to mia. It's pending, but dan can neither reject it
    nor lower his ceiling: both are refused as `already_signed`. Should he be able to?

### What was tried, with no other bug found

- **Random histories with many absences.** 6,000 of 46 events, in companies of 7 to 13 people, half of
  them with calendars across a change of the clocks. After every event, a separate script checked each
  deadline, who's marked away, rule 8 with managers' delegates counted too, and that whoever a step
  waits on is offered it for the same person. It also searched each blocked request for a way to fill
  its steps, which found case 10.
- **Changes that shouldn't matter.** Shuffling the people and adding a bystander's event every half
  hour changed no answer. Reversing a category's reviewers changed no status at submission.
- **Earlier builds.** 3,000 of those histories have no ceilings, and gave the same text, JSON and exit
  code as 1234312. The 1,500 with no calendars either also matched 97c5439.
- **Input.** Escaped and reordered names, fields of one event on another, huge exponents and long
  fractions in a ceiling, and 19 ways to write a time, both in an event and in `--at`.
- **The first review's zones.** Havana, Vancouver, Edmonton, Winnipeg and Casablanca were compared with
  2025b for each day of 2026 to 2028. They differ by one hour for whole seasons, as new rules would.
  There's still no second copy of 2026f to confirm it.
- **Size.** 100,000 comings and goings in one line of 12 managers take under 2 s, even with 5,040 spans
  a week and 100,000 holidays.
- **The library,** from another project. A `Policy`, a `History` and a `Report` come back unchanged
  from JSON, and 100,000 live requests that share a company take 4 s.

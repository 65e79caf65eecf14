# Purchase approval chain

When a purchase request stalls, nobody can tell whose desk it's on. This program replays the
request's signatures, edits, absences and timeouts, to say whose approval still counts and who has
to act now. It's a library, with a small command that drives it.

## An example

In [this company](examples/company.json), ravi reports to mia, who may sign for 1,000.00, and she
reports to dan. Software is also reviewed by sam, who reports to gil. In
[this history](examples/licenses.json), ravi asks for 900.00 of software, and mia approves and goes
away, leaving tess to act for her. ravi then raises it to 4,200.00, and tess approves.

    stet build
    tmp/main examples/company.json examples/licenses.json --at 2026-03-05T09:00:00Z

```text
As of 2026-03-05T09:00:00Z, ravi's request for 4,200.00 (software) is pending.

Waiting on
  dan  manager:dan  due 2026-03-05T14:00:00Z
  gil  review:sam   due 2026-03-06T09:00:00Z, left sam as overdue

Steps
  manager:mia  signed
  manager:dan  open
  review:sam   open

Valid signatures
  tess for mia  manager:mia  4,200.00  2026-03-03T14:00:00Z

Cancelled signatures
  mia  manager:mia  900.00  2026-03-02T10:00:00Z  the amount was raised at 2026-03-03T11:00:00Z

Open actions
  ravi  edit, withdraw
  dan   approve manager:dan, reject manager:dan
  gil   approve review:sam, reject review:sam
  sam   approve review:sam, reject review:sam
```

The raise cancelled mia's signature, and took the request past her limit, so dan has to sign too.
sam did nothing for 48 hours, so the review has gone up to gil.

Without `--at`, the report is as of now. `--json` prints it for programs, and `-` reads the history
from standard input. The command exits with 0, or with 1 if the report lists refused events, 2 for
bad input and 3 for lost output.

## How a request moves

**The chain.** Each approval that a request needs is a *step*. The requester's managers have one
each, up to the first whose limit covers the amount, and they sign in turn. Each of the category's
reviewers has one too, and the reviews run side by side, with each other and with the managers. A
step is named after the person that it calls for, as in `manager:mia` or `review:sam`. That person
and the managers above them are its *line*. The request is approved when every step is signed.

**Owners.** Each unsigned step is given to a different person, its *owner*. That's the person it's
named after, unless they're the requester or are needed for another step. Then it's the nearest free
manager above them. If a step has nobody, the request is `blocked`. Anyone who takes a step in
place of the person it's named after is a *stand-in*. A manager's step needs a limit that's at least
that manager's, or that covers the amount. A review needs no limit.

**Desks.** When a step's turn comes, it arrives on its owner's *desk*. It's *overdue* once it has
been on one desk for the company's timeout, and *unattended* if nobody is there to act on it. Either
way it goes up to the nearest manager who can take it, and if there's nobody, it stays. The desks
that it has been on are its *trail*, and those who had it before can still sign.

**Absences.** Someone who goes away may name a *delegate*, who signs on their behalf and under their
limit. The step stays on the absent person's desk while the delegate has it.

**Edits.** A signature is cancelled if the amount goes above what it was given for, if the category
changes, or if its step is no longer required. A change of category starts every step afresh, as a
submission does. An edit can also cancel a signature to take a review back from a stand-in
(`reviewer_free`), or to keep the request from being blocked (`signer_needed`).

[NOTES.md](NOTES.md) has those two rules in full, and the other fine points.

## The two files

The company lists `people`, who each have an `id` and optionally a `manager` and a `limit`. It also
has `categories` with their reviewers, and `timeout_hours`.

The history has a `requester`, and `events` in time order. Each event has `at`, `by` and one of
these types. Fields in brackets may be left out.

| `type` | Fields | What it does |
|-|-|-|
| `submit` | `amount`, `category` | Starts the chain, or starts afresh after a rejection or a withdrawal. |
| `edit` | [`amount`], [`category`] | Changes the request, even after it's approved. |
| `approve` | [`step`], [`saw`], [`up_to`] | Signs a step. Someone who has several names one, as in `"review:sam"`. `saw` is the `amount` and `category` that they were shown, and the event is refused if those have changed. |
| `reject` | [`step`], [`saw`] | Ends the request. Anyone who could approve a step can reject it. |
| `withdraw` | | Ends the request, for the requester. |
| `away` | [`delegate`], [`until`] | Begins an absence, in place of any earlier one. |
| `back` | | Ends an absence, and its delegation. |

### Ceilings

A quote often moves a little once shipping or tax is added. A signer can allow for that by giving a
*ceiling*, as `up_to`. Their signature then lasts until the amount goes above it. In
[this history](examples/shipping.json), mia approves 900.00 up to 1,000.00, and
[isn't asked again](examples/shipping.txt) at 950.00:

    tmp/main examples/company.json examples/shipping.json --at 2026-03-02T18:00:00Z

### Working time

A company can give its people calendars, so that the timeout stops for nights, weekends and
holidays. A person's `calendar` names theirs, and the company's names the one for everyone else.
Someone with neither works round the clock.

```json
"calendar": "nyc",
"calendars": {
  "nyc": {
    "zone": "America/New_York",
    "hours": {"mon": ["09:00-12:00", "13:00-17:00"], "tue": ["09:00-17:00"]},
    "holidays": ["2026-07-03"]
  }
}
```

`zone` is an IANA name, `hours` has days from `mon` to `sun`, and `holidays` may be left out. A span
includes its start but not its end, which may be `24:00`. Spans may touch but not overlap, and a
night shift is two. In [this company](examples/offices.json), with a timeout of 16 hours, a request
that's sent on Friday afternoon [is due on Tuesday](examples/friday.txt):

    tmp/main examples/offices.json examples/friday.json --at 2026-03-07T12:00:00Z

## The library

Add this folder to your project with `stet add FOLDER acme/approvals`, where `acme` is a scope of
your choice. [approvals.stet](approvals.stet) lists what you can import.

`replay(company, history, as_of)` returns the report as a value. To take events as they happen, keep
a `Request`. Neither reads files or the clock. This prints `mia`:

```stet
import acme/approvals { Company, Person, Policy, Purchase, Request }

fn main() {
  company = Company(Policy {
    people: [Person { id: "mia", limit: 1000 }, Person { id: "ravi", manager: "mia" }],
    categories: Map.of_pairs([("office", [])]),
    timeout_hours: 48,
  })

  var request = Request(Frozen.of(company), "ravi", Clock.now())
  request.apply("ravi", :submit(Purchase { amount: 250, category: "office" }), Clock.now())
  for waiting in request.waiting() { Console.print(waiting.approver.person) }
}
```

`apply` fails with a `Refusal` if the rules don't allow the action. `advance_to` lets time pass, and
`status`, `signatures` and `open_actions` give the rest. A `Policy` and a `Decision` have the same
fields as the JSON, including `calendars` and `up_to`. `Company` fails with a `PolicyError` if the
policy has a mistake.

## Warnings

- **Keep a copy of the company with each request.** A history is judged by the company that you
  supply, so if a signer has left or a limit has changed, an approved request can replay as pending.
- **Sign people in yourself.** The library takes each event's `by` and `at` on trust.
- **Date each action by your own clock,** and not by a time that its sender gives. A request's clock
  moves to an action's time even if the action is refused, and never goes back. So one that's
  misdated far ahead lets the deadlines run out, and makes every action before that date fail as out
  of order.
- **The time zones' rules are built in,** and the machine's own aren't used. If a country changes
  its clocks' rules, build again with a Stet that has the new ones.
- **A late delegate can get a step back.** If they're also the only manager above who can take it,
  an overdue step goes to their own desk when the absence ends, with a new deadline. The person who
  has just returned gets no time of their own for it.
- **A requester can outwait a rejection.** They can submit the same purchase again while whoever
  rejected it is away. It may then go to someone else, and the report doesn't show who rejected it.
- **A requester can get around a stand-in reviewer.** Only a listed reviewer and their delegate are
  protected. If a review is given to another manager, asking for more can move it past them, and
  the signature that it gets there stays when the amount is lowered again.
- **A ceiling can't be taken back.** While a signature is valid, its signer can neither lower their
  ceiling nor reject the request, even if a raise has made it pending again.
- **A request with hundreds of steps is slow.** A history of 100,000 events in a company of 100,000
  people replays in a few seconds, even with calendars. But the time grows with the cube of one
  request's steps: 800 reviews can take 11 seconds if they're signed at once, and 20 if they're
  signed an hour apart.

## What's proved, and what's only tested

`stet prove` proves that these four rules hold in every report that `replay` returns:

1. **Nobody approves their own request,** in person, as a delegate or through one.
2. **One person never fills two steps,** counting both a delegate and whoever they signed for.
3. **Raising the amount above what someone signed for cancels that signature,** for good.
4. **A request is approved only when every required step has a valid signature,** and one of them is
   by or for someone whose limit covers the amount.

It also proves these:

- A request has exactly the steps that its company calls for.
- Each valid signature comes from an approval in the history, by or for someone in the step's line
  whose limit is enough for it. A delegate's is for someone who was away and had named them.
- Managers sign in turn. A higher one's signature outlasts a lower one's only through a ceiling, or
  if the lower step's signer was needed elsewhere, no earlier than the higher one signed.
- A signature is cancelled only for one of the reasons that the rules give, and lowering the amount
  of an approved request leaves it approved.
- A pending request always waits on someone, who is offered their step. An offer is accepted if it's
  taken up at once and names its step, unless its category, `saw` or ceiling is wrong.
- A step is marked overdue exactly when the person whose desk it's on has worked the full timeout.
- No step waits on someone who's away while anyone in its line is there and free, or on someone
  who's late while another manager above them is.

These are only tested, by written cases or on random histories, where whole reports are compared
with a [separate, slow model](src/model.tests):

- Which manager a step is given or passed to, and when. The proofs take the code's word for who's
  free to sign a step, and for when it reached a desk.
- That a requester can't get around a reviewer or their delegate by asking for more and then less.
  That's proved only for one edit and a review that's signed. Noticing and remembering that a step had
  to do without a busy delegate is only tested.
- That a pending request can always be finished, that it's blocked only if a fresh submission would
  be, and that a change of category starts every step afresh.
- Whether an approval or a rejection is accepted if it names no step, or comes after a wait.
- That a report leaves out no step, signature or wait, and the reasons that it lists for refusals
  and cancellations.
- Reading the JSON and the calendars, printing the report, and the exit codes.

The proofs don't rule out a panic, and they take the time zones' rules on trust.
`stet prove --list-claims` gives the exact claims, with many finer ones, and `stet test --scripts`
runs the tests.

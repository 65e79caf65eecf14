# Purchase approval chain

Replays a purchase request's signatures, edits, absences and timeouts, to say whose approval still
counts and who has to act now. It's a library, with a small command that drives it.

## The command

    stet build
    tmp/main examples/company.json examples/licenses.json --at 2026-03-05T09:00:00Z

```text
As of 2026-03-05T09:00:00Z, ravi's request for 4,200.00 (software) is pending.

Waiting on
  dan  manager:dan  due 2026-03-05T14:00:00Z
  gil  review:sam   due 2026-03-06T09:00:00Z, left sam as overdue
```

It goes on to list the steps, the valid and cancelled signatures, and the actions open to each
person ([the whole report](examples/licenses.txt)). `--json` prints the same for programs. Without
`--at` the report is as of now, and `-` reads the history from standard input.

It exits with 0, or 1 if the report lists refused events, 2 for bad input and 3 for lost output.

[The company](examples/company.json) lists `people` (an `id`, and optionally a `manager` and a
`limit`), `categories` with their extra reviewers, `timeout_hours`, and optionally
[calendars](#working-time).
[The history](examples/licenses.json) has a `requester`, and `events` in time order. Each event has
`at`, `by` and one of these types. Fields in brackets may be left out.

| `type` | Fields | What it does |
|-|-|-|
| `submit` | `amount`, `category` | Starts the chain, or starts afresh after a rejection or a withdrawal. |
| `edit` | [`amount`], [`category`] | Changes the request, even after it's approved. |
| `approve` | [`step`], [`saw`], [`up_to`] | Signs for the current amount, or up to [a ceiling](#ceilings). Someone who has several steps names one, as in `"review:sam"`. `saw` is the `amount` and `category` that they were shown, and the event is refused if those have changed. |
| `reject` | [`step`], [`saw`] | Ends the request. Anyone who could approve a step can reject it. An `up_to` has no effect. |
| `withdraw` | | Ends the request, for the requester. |
| `away` | [`delegate`], [`until`] | Begins an absence, in place of any earlier one. |
| `back` | | Ends an absence, and its delegation. |

**Keep a copy of the company with each request.** A history is judged by the company that you
supply, so if a signer has left or a limit has changed, an approved request can replay as pending.

## Ceilings

A quote often moves a little once shipping or tax is added. A manager, a reviewer or a delegate can
allow for that with `up_to`. In [this request](examples/shipping.json), mia approves 900.00, and
isn't asked again when it's raised to 950.00:

```json
{"at": "2026-03-02T10:00:00Z", "by": "mia", "type": "approve", "up_to": 1000}
```

    tmp/main examples/company.json examples/shipping.json --at 2026-03-02T18:00:00Z

```text
Valid signatures
  mia  manager:mia  900.00 up to 1,000.00  2026-03-02T10:00:00Z
```

- **A raise above the ceiling** cancels that signature. Each is judged by itself, so a higher
  manager's can stay while a lower manager is asked again. Lowering the amount lowers no ceiling.
- **The required steps** go by the request's amount, so a raise within a ceiling can still add some.
- **A ceiling below the amount** is refused as `ceiling_too_low`.
- **A ceiling may be above the signer's limit.** But someone who signs the step of a manager with a
  higher limit than theirs may do so only because their own covers the amount. So a raise above
  their limit cancels that signature as `amount_raised`, whatever its ceiling. A delegate goes by
  the absent person's limit.
- **In JSON,** a signature's `amount` is what the request stood at when it was signed. Valid or
  cancelled, it has `up_to` only if a ceiling was given.

## Working time

A company can say when its people work, so that the timeout stops for nights, weekends and holidays.
A person's `calendar` names theirs, and the company's names the one for everyone else. Someone with
neither works round the clock.

```json
"calendar": "nyc",
"calendars": {
  "nyc": {
    "zone": "America/New_York",
    "hours": {"mon": ["09:00-12:00", "13:00-17:00"], "tue": ["09:00-17:00"]},
    "holidays": ["2026-07-03"]
  }
}
```

`zone` is an IANA name, and `hours` has days from `mon` to `sun`. A span includes its start but not
its end, which may be `24:00`. Spans may touch but not overlap, and a night shift is two. `holidays`
are local dates, and may be left out. Working time is real time during which the local clock shows
one of the day's spans, so a whole day has 23 or 25 hours when the clocks change.

[This company](examples/offices.json) works in London and New York, with a timeout of 16 hours.
[The request](examples/friday.json) is sent on a Friday at 16:00 in London:

    tmp/main examples/offices.json examples/friday.json --at 2026-03-07T12:00:00Z

```text
Waiting on
  mia  manager:mia  due 2026-03-10T16:00:00Z, off until 2026-03-09T09:00:00Z
  sam  review:sam   due 2026-03-10T18:00:00Z, off until 2026-03-09T13:00:00Z
```

- **Deadlines** count the working time of the person whose desk it is, even while their delegate has
  the step. A deadline may be closing time. Times are reported in UTC.
- **Being off isn't being away.** People keep their steps, can be passed others and may sign, and no
  delegate comes in. If the person who's waited on is off, and isn't marked away, `off_until` is the
  next moment that they work.
- **An absence with an `until`** stops counting once none of the person's working time is left in
  it. They're then back, except that their delegate may still sign for them until it ends.

The zones' rules are built into the program, and the machine's own aren't used. If a country changes
its clocks' rules, build again with a Stet that has the new ones.

## How a request moves

- **The chain.** The requester's managers sign in turn, up to the first whose limit covers the
  amount. The category's reviews run side by side, with each other and with the managers.
- **One person for each step.** If a reviewer is the requester, or is needed for another step, the
  review is given to the nearest free manager above them. If a step has nobody, the request is
  `blocked`.
- **Limits.** To be given a manager's step, be passed it or sign it, someone needs a limit that's at
  least that manager's, or that covers the current amount. A review needs no limit.
- **Edits.** A signature is cancelled if the amount goes above what it was given for, if the
  category changes, or if its step is no longer required. A change of category starts every step
  afresh, as a submission does.
- **A freed reviewer.** If an edit drops a manager's unsigned step, and leaves no valid signature by
  or for them, a signature on their review is cancelled as `reviewer_free`. The review is given out
  again, with a full timeout. If anyone had signed the dropped step, the review's signature stays.
- **A freed delegate.** A step that has never left the person it's named after may be unattended
  only because their delegate was given another. If an edit takes that delegate from having an
  unsigned step to having none, the first step starts afresh, with a new trail and a full timeout.
  If it's a signed review, that signature is cancelled as `reviewer_free`, unless a valid signature
  is by or for the reviewer. A signed manager's step stays signed, but that manager's own review can
  then be cancelled in its place ([NOTES.md](NOTES.md)).
- **A needed signer.** If an edit would leave the request blocked, though a fresh submission of that
  purchase wouldn't be, it cancels each signature by or for someone whom that submission would give
  a different step, whatever its ceiling. The reason is `signer_needed`. The others stay, even a
  higher manager's while a lower one is asked again.
- **Absences.** A delegate signs on behalf of the person who's away, and under that person's limit.
- **Passing upward.** A step that's overdue, or that nobody is there to act on, goes to the nearest
  manager above who can take it. Those who had it before can still sign. An overdue step passes over
  any desk where it would wait on the person that it's waiting on now, as that manager or as their
  delegate. If nobody else above can take it, it stays, marked overdue. If it goes up at the moment
  that an absence ends or stops counting, it also passes over the person that it waited on until
  then, unless nobody else can take it.
- **Nobody there.** A step that would wait on someone marked away is passed on as soon as anyone in
  its line can take it: the person it's named after, or else the nearest manager above them, in
  person or through a delegate. It moves as unattended, with a full timeout, and keeps its owner and
  trail.

[NOTES.md](NOTES.md) has the finer rules.

### What the rules don't prevent

- **A late delegate can get a step back.** If they're also the only manager above who can take it,
  an overdue step goes to their own desk when the absence ends, with a new deadline. The person who
  has just returned gets no time of their own for it.
- **A requester can outwait a rejection.** They can submit the same purchase again while whoever
  rejected it is away. It may then go to someone else, and the report doesn't show who rejected it.
- **A requester can get around a stand-in reviewer.** Only a listed reviewer and their delegate are
  protected. If a review is given to another manager, asking for more can move it past them, and
  the signature that it gets there stays when the amount is lowered again.
- **A ceiling can't be taken back.** While a signature is valid, its signer can neither lower their
  ceiling nor reject the request, even if a raise has made it pending again.

## The library

Add this folder to your project with `stet add FOLDER acme/approvals`, where `acme` is a scope of your
choice. [approvals.stet](approvals.stet) lists what you can import.

`replay(company, history, as_of)` returns the report as a value. To take events as they happen, keep
a `Request`. Neither reads files or the clock. This prints `mia`:

```stet
import acme/approvals { Company, Person, Policy, Purchase, Request }

fn main() {
  company = Company(Policy {
    people: [Person { id: "mia", limit: 1000 }, Person { id: "ravi", manager: "mia" }],
    categories: Map.of_pairs([("office", [])]),
    timeout_hours: 48,
  })

  var request = Request(Frozen.of(company), "ravi", Clock.now())
  request.apply("ravi", :submit(Purchase { amount: 250, category: "office" }), Clock.now())
  for waiting in request.waiting() { Console.print(waiting.approver.person) }
}
```

`apply` fails with a `Refusal` if the rules don't allow the action. `advance_to` lets time pass, and
`status`, `signatures` and `open_actions` give the rest. A `Policy` takes `calendars` as the JSON
does, as in `Calendar { zone: "Asia/Tokyo", hours: Map.of_pairs([("fri", ["09:00-17:00"])]) }`, and
`Company` fails with `:bad_calendar` or `:unknown_calendar` if there's a mistake in them.

Give a ceiling with `:approve(Decision { up_to: 1000 })`, and read it from a `Signature`'s `up_to`.

**Date each action by your own clock,** and not by a time that its sender gives. A request's clock
moves to an action's time even if the action is refused, and never goes back. So one that's misdated
far ahead lets the deadlines run out, and makes every action before that date fail as out of order.

## What's proved, and what's tested

Proved, of every `Company`:

- It has exactly its policy's people, limits, managers, categories, reviewers and timeout.
- Every manager and reviewer is listed, and every reporting line ends.
- Someone who has no calendar, in a company with none for everyone, works round the clock. Their
  deadlines are then in real time, and their absences last until they end.

Proved, of every report that `replay` returns:

- No valid signature is the requester's, in person, as a delegate or through one.
- No two valid signatures share a person, counting both a delegate and whoever they stood for.
- Each valid signature matches an approval in the history: its person, its time, its ceiling and the
  amount asked then. Its ceiling isn't below that amount. No raise above what they signed for,
  change of category, rejection or withdrawal has taken effect since.
- No signature counts for more than its ceiling, or if it has none, for more than the amount when it
  was signed.
- A valid signature on a manager's step is under a limit that's at least that manager's, or that
  covers the current amount.
- A delegate's signature is for someone who was away then, and whose latest absence named them.
- A step is signed only by or for the person that it's named after, or a manager above them. A
  manager's step is signed only while the steps of the managers below them are, unless its signature
  has a ceiling above its `amount`, or the report lists a signature on that lower step as cancelled
  for `signer_needed`.
- A request is called approved only when every required step is signed, and pending or blocked only
  when one isn't. There's a step for each of the category's reviewers, and for each manager up to
  the first whose limit covers the amount. If no manager's limit does, there's also one that nobody
  can fill. There are no others.
- An approved request is signed by or for someone whose limit covers it.
- The purchase is what the accepted submissions and edits make it. Every event up to the report's
  time is accepted or listed as refused, and a submission, edit, withdrawal, absence or return is
  refused exactly when the rules don't allow it.
- A pending request waits on someone, and everyone that a request waits on is offered their step.
- A step is marked overdue exactly when the person whose desk it's on has worked the full timeout
  since it arrived, and it's due at the first such moment. Working time is counted microsecond by
  microsecond, by what their local clock shows.
- `off_until` is there exactly when the person who's waited on isn't working or marked away, and is
  the next moment that they work. These two also hold of a `Request`.

`replay` is also proved to end, and to fail only for an unknown requester or events out of order.

Proved, of each action on a `Request`:

- A signature appears only when that person approves, so a cancelled one never comes back. An
  accepted approval adds one, which stays until the request is ended, the category changes, the
  amount goes above what was signed for, its signer's limit is no longer enough for its step, its
  step isn't required or an edit frees the reviewer that it stood in for. Beyond those, an edit can
  cancel it only as `signer_needed`, or if it's a review that had to do without a busy delegate.
- With a ceiling or without, a manager's step gets its signature only while the steps of the
  managers below them are signed.
- When an edit drops a reviewer's step as a manager, their review stays signed only if that step was
  signed, or a valid signature is by or for them.
- When an edit frees a delegate whom a review is known to have done without, the review stays signed
  only if a valid signature is by or for the reviewer.
- Lowering the amount of an approved request leaves it approved.
- An accepted edit of the amount takes effect, and cancels the signature of anyone who signed for
  less. Someone who gave a ceiling signed for that.
- Neither a refused action nor waiting changes the purchase or the signatures.
- The actions that are offered are exactly those that would be accepted with no time passing, apart
  from going away and coming back. That's for an action that names its step, and has no unknown
  category, outdated `saw` or ceiling that's too low.
- No step waits on someone who's past their deadline or away, if a manager above them is there and
  free to sign it, unless that manager is the late person, acting as a delegate. A limit that covers
  the amount is always enough for this. That also holds after any wait. Someone is there if their
  absence has none of their working time left in it.
- No step waits on someone who's away, if anyone in its line is there and free to sign it, or has a
  delegate who's there and may sign it for them. That also holds after any wait.

Where the proofs stop:

- **When a higher manager's turn comes.** The rules above would still hold if a step went up its own
  line too early or too far, or passed over a manager's delegate. They take the code's word for
  who's free to sign a step, and for when it reached a desk. These four parts are proved by
  themselves. The rest is only tested, as is keeping track of who a step has fallen back to.
  - At a submission or an edit, a step is given to the person it names, unless they're the requester
    or have another step.
  - If the person at a step's latest desk is there, free to sign it and within their timeout, they
    don't lose it to passing steps up, to waiting, or to an absence that ends by their next working
    moment. This doesn't cover a delegate.
  - A step leaves a desk as overdue only after that desk's deadline.
  - Passing an overdue step up gives no new deadline to the person that it's waiting on at that
    instant. That it also passes over whoever had it until a return at that instant is only tested.
- **Getting around a reviewer.** That's proved impossible only as above, for one edit and a review
  that's signed. Noticing and remembering that a step had to do without a delegate is only tested.
  So are starting an unsigned step afresh, and leaving it alone while the delegate is still busy.
- **Needed signers.** One part is proved by itself: they lose their signatures only if the request
  would be blocked and a fresh submission wouldn't, and only if that gives them a different step.
  It's only tested that this unblocks it.
- **Calendars.** The claims start from a person's zone, spans and holidays. Reading those from a
  calendar, and finding which calendar is theirs, are only tested, and the zones' rules are taken on
  trust. Time stops at Stet's last `Moment`, about 18,000 years on, when every step is overdue.
- **Freed reviewers.** If two freed reviewers had each signed the other's review, the claims would
  allow both signatures to be cancelled. It's only tested that they stay.
- **Which approvals and rejections are accepted.** That's proved only for one on a `Request` that
  names its step, with no time passing. It's only tested that one which names no step is accepted
  when it should be, and that one after a wait is accepted only if the step has reached that person.
  It's also only tested that no signature is missing from a report.
- **Panics.** The claims are about calls that return or fail. Indexes, sizes and `require` lines
  that the compiler can't prove are checked at run time, as are the ranges of amounts and limits.

The claims' words for what an event means are in [src/effects.stet](src/effects.stet) and
[src/record.stet](src/record.stet).

Only tested, by comparing whole reports with a separate model on random histories of 40 events in
companies of eight people, with calendars and without:

- When a step reaches a desk, which manager it's given or passed to and why, which of several people
  it waits on, who else is offered it, and whom an offer says that a delegate stands for.
- That the report lists every required step and every one that's waiting, each step's state and
  owner, and whether an unfinished request is pending or blocked.
- The reason that's given for a refusal, the list of cancelled signatures, whether an ended request
  was rejected or withdrawn, and who rejected it.

Also only tested:

- That a pending request can always be finished, and that lowering the amount never blocks it.
- That a request is blocked only if a fresh submission of that purchase would be.
- That a change of category leaves a request as a fresh submission would.
- That over a whole history with nobody away, nothing is approved until each reviewer but the
  requester has signed something or let a step run out.
- That with the reviewers away and no time passing, nothing is approved until each reviewer whom a
  fresh submission would ask, or their delegate, has signed something.
- That ceilings changed no answer for a history with no `up_to`. That was done by hand when they
  were added, against the build before.
- That a policy is refused only for a mistake that it has.
- Reading the JSON, printing the report, and the command's exit codes.

The library takes each event's `by` and `at` on trust, so the caller has to sign people in. A
history of 100,000 events in a company of 100,000 people replays in a few seconds, or in under twice
that with 1,000 calendars. But the time grows with the cube of one request's steps: 400 reviews take
about a second, and 800 about ten.

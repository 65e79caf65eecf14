# Purchase approval chain

Replays a purchase request's signatures, edits, absences and timeouts, to say whose approval still
counts and who has to act now. It's a library, with a small command that drives it.

## The command

    stet build
    tmp/main examples/company.json examples/licenses.json --at 2026-03-05T09:00:00Z

```text
As of 2026-03-05T09:00:00Z, ravi's request for 4,200.00 (software) is pending.

Waiting on
  dan  manager:dan  due 2026-03-05T14:00:00Z
  gil  review:sam   due 2026-03-06T09:00:00Z, left sam as overdue
```

It goes on to list the steps, the valid and cancelled signatures, and the actions open to each
person ([the whole report](examples/licenses.txt)). `--json` prints the same for programs. Without
`--at` the report is as of now, and `-` reads the history from standard input.

It exits with 0, or 1 if the report lists refused events, 2 for bad input and 3 for lost output.

[The company](examples/company.json) lists `people` (an `id`, and optionally a `manager` and a
`limit`), `categories` with their extra reviewers, and `timeout_hours`.
[The history](examples/licenses.json) has a `requester`, and `events` in time order. Each event has
`at`, `by` and one of these types. Fields in brackets may be left out.

| `type` | Fields | What it does |
|-|-|-|
| `submit` | `amount`, `category` | Starts the chain, or starts afresh after a rejection or a withdrawal. |
| `edit` | [`amount`], [`category`] | Changes the request, even after it's approved. |
| `approve` | [`step`], [`saw`] | Signs for the current amount. Someone who has several steps names one, as in `"review:sam"`. `saw` is the `amount` and `category` that they were shown, and the event is refused if those have changed. |
| `reject` | [`step`], [`saw`] | Ends the request. Anyone who could approve a step can reject it. |
| `withdraw` | | Ends the request, for the requester. |
| `away` | [`delegate`], [`until`] | Begins an absence, in place of any earlier one. |
| `back` | | Ends an absence, and its delegation. |

## How a request moves

- **The chain.** The requester's managers sign in turn, up to the first whose limit covers the
  amount. The category's reviews run side by side, with each other and with the managers.
- **One person for each step.** If a reviewer is the requester, or is needed for another step, the
  review is given to the nearest free manager above them. If a step has nobody, the request is
  `blocked`.
- **Edits.** A signature is cancelled if the amount goes above what it was given for, if the
  category changes, or if its step is no longer required.
- **Absences.** A delegate signs on behalf of the person who's away, and under that person's limit.
- **Passing upward.** A step that's overdue, or that nobody is there to act on, goes to the nearest
  manager above who can take it. Those who had it before can still sign.

[NOTES.md](NOTES.md) has the finer rules, and the questions that the spec left open.

## The library

`history.replay(company, history, as_of)` returns the report as a value. To take events as they
happen, keep a `Request`. Neither reads files or the clock. Saved in src/, this prints `mia`:

```stet
import ./company { Company, Person, Policy }
import ./request { Request }
import ./steps { Purchase }

fn main() {
  company = Company(Policy {
    people: [Person { id: "mia", limit: 1000 }, Person { id: "ravi", manager: "mia" }],
    categories: Map.of_pairs([("office", [])]),
    timeout_hours: 48,
  })

  var request = Request(Frozen.of(company), "ravi", Clock.now())
  request.apply("ravi", :submit(Purchase { amount: 250, category: "office" }), Clock.now())
  for waiting in request.waiting() { Console.print(waiting.approver.person) }
}
```

`apply` fails with a `Refusal` if the rules don't allow the action. `advance_to` lets time pass, and
`status`, `signatures` and `open_actions` give the rest.

## What's proved, and what's tested

Proved, of every report that `replay` returns:

- No valid signature is the requester's, in person, as a delegate or through one.
- No two valid signatures share a person, counting both a delegate and whoever they stood for.
- No valid signature was given for less than the current amount.
- A request is called approved only when every required step is signed, and pending or blocked only
  when one isn't. Those steps include each of the category's reviewers, and each manager up to the
  first whose limit covers the amount.
- An approved request is signed by or for someone whose limit covers it.

Proved, of each action on a `Request`:

- A signature appears only when that person approves, so a cancelled one never comes back.
- An accepted edit of the amount takes effect, and no signature for less survives it.
- A refused action changes neither the purchase nor the signatures.

Only tested:

- Whose turn it is: delegation, deadlines, passing upward and the open actions. These are compared
  with a separate model on random histories, which also check that a pending request can always be
  finished, and that an action is offered exactly when it would be accepted.
- That a fair approval is accepted, and that the chain has no more steps than it needs.
- Reading and checking the company and the history, feeding the events to the request, and printing
  the report.

The library takes each event's `by` and `at` on trust, so the caller has to sign people in. A history
of 100,000 events in a company of 100,000 people replays in about two seconds.

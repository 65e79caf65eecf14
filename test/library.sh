#!/bin/sh
# Uses the library from another project, as a company's own program would. It runs in an empty
# folder.
set -eu

project=$(cd "$(dirname "$0")/.." && pwd)
stet new user tool empty > /dev/null
cd user
stet add "$project" acme/approvals

# The example in README.md prints who has to act.
sed -n '/^```stet$/,/^```$/p' "$project/README.md" | grep -v '^```' > src/main.stet
stet run > out
echo mia | diff - out

# Everything else that README.md offers can be reached too, and a replay gives the command's report.
cp "$project/examples/company.json" "$project/examples/licenses.json" src
cat > src/main.stet <<'STET'
import json
import time
import acme/approvals { Company, Decision, History, Policy, Refusal, Request, replay }

const company_json: Str = embed "company.json"
const history_json: Str = embed "licenses.json"

fn main() {
  company = Frozen.of(Company(json.decode_strict<Policy>(company_json)))
  history = json.decode_strict<History>(history_json)
  as_of = time.Timestamp.parse("2026-03-05T09:00:00Z").moment()
  report = replay(company, history, as_of)

  var request = Request(company, history.requester, history.events[0].at)
  for event in history.events { request.apply(event.by, event.action.value, event.at) }
  request.advance_to(as_of)
  request.apply("ravi", :approve(Decision {}), as_of) catch Refusal.own_request {
    is_same = request.status() == report.status
      and request.waiting() == report.waiting
      and request.signatures() == report.signatures
      and request.open_actions() == report.actions
    if is_same { Console.print(json.pretty(json.encode(report))) }
  }
}
STET
stet run > out
"$PROGRAM" src/company.json src/licenses.json --json --at 2026-03-05T09:00:00Z | diff - out

# A program can give a ceiling, and read it back.
cat > src/main.stet <<'STET'
import json
import acme/approvals { Amendment, Company, Decision, Policy, Purchase, Refusal, Request }

const company_json: Str = embed "company.json"

fn main() {
  now = Moment.epoch()
  var request = Request(Frozen.of(Company(json.decode_strict<Policy>(company_json))), "ravi", now)
  request.apply("ravi", :submit(Purchase { amount: 900, category: "office" }), now)
  request.apply("mia", :approve(Decision { up_to: 800 }), now) catch Refusal.ceiling_too_low {
    request.apply("mia", :approve(Decision { up_to: 1000 }), now)
  }

  request.apply("ravi", :amend(Amendment { amount: 950 }), now)
  for signature in request.signatures() {
    if signature.up_to is some(ceiling) { Console.print("{signature.amount} {ceiling}") }
  }
}
STET
stet run > out
echo 900.00 1000.00 | diff - out

# A program can give people calendars too. 1970 began on a Thursday, at 09:00 in Tokyo.
cat > src/main.stet <<'STET'
import acme/approvals { Calendar, Company, Person, Policy, Purchase, Request }

fn main() {
  tokyo = Calendar { zone: "Asia/Tokyo", hours: Map.of_pairs([("fri", ["09:00-17:00"])]) }
  company = Company(Policy {
    people: [
      Person { id: "mia", limit: 1000, calendar: "tokyo" },
      Person { id: "ravi", manager: "mia" },
    ],
    categories: Map.of_pairs([("office", [])]),
    timeout_hours: 9,
    calendars: Map.of_pairs([("tokyo", tokyo)]),
  })

  var request = Request(Frozen.of(company), "ravi", Moment.epoch())
  request.apply("ravi", :submit(Purchase { amount: 250, category: "office" }), Moment.epoch())
  for waiting in request.waiting() {
    if waiting.off_until is some(start) { Console.print("{start} {waiting.due}") }
  }
}
STET
stet run > out
echo 1970-01-02T00:00:00.000Z 1970-01-09T01:00:00.000Z | diff - out

#!/usr/bin/env python3
"""Runs the built program on inputs far larger than a real request's."""
import json
import os
import subprocess
import time
from datetime import datetime, timedelta, timezone

START = datetime(2026, 1, 1, tzinfo=timezone.utc)


def event(minute, by, kind, **fields):
    return {"at": (START + timedelta(minutes=minute)).isoformat(), "by": by, "type": kind, **fields}


def replay(name, people, reviewers, events, **more):
    policy = {"people": people, "categories": {"it": reviewers}, "timeout_hours": 48, **more}
    with open("company.json", "w") as file:
        json.dump(policy, file)
    history = json.dumps({"requester": people[-1]["id"], "events": events})
    command = [os.environ["PROGRAM"], "company.json", "-", "--json", "--at", "2099-01-01T00:00:00Z"]

    began = time.monotonic()
    run = subprocess.run(command, input=history, text=True, stdout=subprocess.PIPE, check=True)
    print(f"{name}: {time.monotonic() - began:.1f} s")
    return json.loads(run.stdout)


def company(size, span):
    """Each manager has `span` reports, and only p0, at the top, has a limit."""
    staff = [{"id": f"p{n}", "manager": f"p{(n - 1) // span}"} for n in range(1, size)]
    return [{"id": "p0", "limit": 1_000_000}] + staff


def long_history():
    events = [event(0, "p99999", "submit", amount=1, category="it")]
    for n in range(1, 33_334):
        events.append(event(n, "p24999", "approve"))
        events.append(event(n, "p99999", "edit", amount=n + 1))
        events.append(event(n, f"p{n + 50_000}", "away", delegate=f"p{n + 50_001}"))

    reviewers = [f"p{n}" for n in range(30_000, 30_010)]
    report = replay("100,000 people and events", company(100_000, 4), reviewers, events)
    assert report["status"] == "pending" and report["signatures"] == []
    assert len(report["cancellations"]) == 33_333 and len(report["waiting"]) == 11


def with_ceilings():
    """Ten reviews outlast every raise, and the manager's signature outlasts every other one."""
    reviewers = [f"p{n}" for n in range(30_000, 30_010)]
    events = [event(0, "p99999", "submit", amount=1, category="it")]
    events += [event(0, reviewer, "approve", up_to=100_000) for reviewer in reviewers]
    for n in range(1, 33_334):
        events.append(event(n, "p24999", "approve", up_to=2 * n))
        events.append(event(n, "p99999", "edit", amount=2 * n))
        events.append(event(n, "p99999", "edit", amount=2 * n + 1))

    report = replay("as many, with ceilings", company(100_000, 4), reviewers, events)
    assert len(report["signatures"]) == 10 and len(report["cancellations"]) == 33_333


def freed_delegates():
    """Each raise needs the delegate of ten absent reviewers, and each lowering frees them."""
    people = company(100_000, 4)
    people[24_999]["limit"] = 1
    people[6249]["limit"] = 2
    reviewers = [f"p{n}" for n in range(30_000, 30_010)]
    events = [event(0, reviewer, "away", delegate="p6249") for reviewer in reviewers]
    events.append(event(0, "p99999", "submit", amount=1, category="it"))
    for n in range(1, 33_334):
        events.append(event(n, "p99999", "edit", amount=2))
        events.append(event(n, "p7499", "approve", step="review:p30000"))
        events.append(event(n, "p99999", "edit", amount=1))

    report = replay("as many, freeing a delegate", people, reviewers, events)
    assert [each["reason"] for each in report["cancellations"]] == ["reviewer_free"] * 33_333


def needed_signers():
    """The head signs for an absent manager, and each raise then needs them for their own step."""
    people = company(100_000, 4)
    people[-1]["manager"] = "p1"
    people[1]["limit"] = 1
    reviewers = [f"p{n}" for n in range(30_000, 30_010)]
    events = [event(0, "p1", "away"), event(0, "p99999", "submit", amount=1, category="it")]
    events += [event(0, reviewer, "approve", up_to=2) for reviewer in reviewers]
    for n in range(1, 33_334):
        events.append(event(n, "p0", "approve", up_to=2))
        events.append(event(n, "p99999", "edit", amount=2))
        events.append(event(n, "p99999", "edit", amount=1))

    report = replay("as many, needing a signer", people, reviewers, events)
    assert [each["reason"] for each in report["cancellations"]] == ["signer_needed"] * 33_333
    assert len(report["signatures"]) == 10


def with_calendars(name, hours, timeout_hours):
    """An event every hour for 11 years, in 1,000 calendars that each have 300 holidays."""
    zones = ["Europe/London", "America/New_York", "Australia/Lord_Howe", "Asia/Kolkata"]
    calendars = {
        f"c{n}": {
            "zone": zones[n % 4],
            "hours": hours,
            "holidays": [f"{START + timedelta(days=n % 13 + 13 * k):%F}" for k in range(300)],
        }
        for n in range(1000)
    }
    people = [{**each, "calendar": f"c{n % 1000}"} for n, each in enumerate(company(100_000, 4))]
    events = [event(0, "p99999", "submit", amount=1, category="it")]
    for n in range(1, 33_334):
        events.append(event(n * 180, "p24999", "approve"))
        events.append(event(n * 180 + 60, "p99999", "edit", amount=n + 1))
        events.append(event(n * 180 + 120, f"p{n + 50_000}", "away", until="9999-12-31T00:00:00Z"))

    reviewers = [f"p{n}" for n in range(30_000, 30_010)]
    more = {"calendars": calendars, "timeout_hours": timeout_hours}
    report = replay(name, people, reviewers, events, **more)
    assert len(report["cancellations"]) == 33_333 and len(report["waiting"]) == 11
    return [waiting["is_overdue"] for waiting in report["waiting"]]


def deep_line():
    events = [event(0, "p500", "submit", amount=1, category="it")]
    events += [event(n * 3000, f"p{500 - n}", "approve") for n in range(1, 501)]
    report = replay("500 managers, each signing late", company(501, 1), [], events)
    assert report["status"] == "approved" and len(report["signatures"]) == 500


def many_reviews():
    reviewers = [f"p{n}" for n in range(5000, 5200)]
    events = [event(0, "p9999", "submit", amount=1, category="it")]
    events += [event(n * 60, reviewer, "approve") for n, reviewer in enumerate(reviewers)]
    report = replay("200 reviews side by side", company(10_000, 4), reviewers, events)
    assert len(report["signatures"]) == 200 and len(report["waiting"]) == 1


OFFICE = {day: ["09:00-12:00", "13:00-17:00"] for day in ["mon", "tue", "wed", "thu", "fri"]}

long_history()
with_ceilings()
freed_delegates()
needed_signers()
assert all(with_calendars("the same, with calendars", OFFICE, 48))
assert not any(with_calendars("and a timeout that never runs out", OFFICE, 10**9))

# Each desk takes about 60 years. The manager's step has nowhere to go, and the reviews go up.
RARE = {"mon": ["09:00-09:01"]}
assert with_calendars("and one minute of work a week", RARE, 48) == [True] + [False] * 10
deep_line()
many_reviews()

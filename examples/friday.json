{
  "requester": "ravi",
  "events": [
    {"at": "2026-03-06T16:00:00Z", "by": "ravi", "type": "submit", "amount": 80, "category": "software"}
  ]
}

{
  "requester": "ravi",
  "events": [
    {"at": "2026-03-02T09:00:00Z", "by": "ravi", "type": "submit", "amount": 900, "category": "office"},
    {"at": "2026-03-02T10:00:00Z", "by": "mia", "type": "approve", "up_to": 1000},
    {"at": "2026-03-02T11:00:00Z", "by": "ravi", "type": "edit", "amount": 950}
  ]
}

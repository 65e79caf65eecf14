{
  "requester": "ravi",
  "events": [
    {"at": "2026-03-02T09:00:00Z", "by": "ravi", "type": "submit", "amount": 900, "category": "software"},
    {"at": "2026-03-02T10:00:00Z", "by": "mia", "type": "approve"},
    {"at": "2026-03-02T17:00:00Z", "by": "mia", "type": "away", "delegate": "tess"},
    {"at": "2026-03-03T11:00:00Z", "by": "ravi", "type": "edit", "amount": 4200},
    {"at": "2026-03-03T14:00:00Z", "by": "tess", "type": "approve"}
  ]
}

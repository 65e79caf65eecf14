As of 2026-03-05T09:00:00Z, ravi's request for 4,200.00 (software) is pending.

Waiting on
  dan  manager:dan  due 2026-03-05T14:00:00Z
  gil  review:sam   due 2026-03-06T09:00:00Z, left sam as overdue

Steps
  manager:mia  signed
  manager:dan  open
  review:sam   open

Valid signatures
  tess for mia  manager:mia  4,200.00  2026-03-03T14:00:00Z

Cancelled signatures
  mia  manager:mia  900.00  2026-03-02T10:00:00Z  the amount was raised at 2026-03-03T11:00:00Z

Open actions
  ravi  edit, withdraw
  dan   approve manager:dan, reject manager:dan
  gil   approve review:sam, reject review:sam
  sam   approve review:sam, reject review:sam

As of 2026-03-07T12:00:00Z, ravi's request for 80.00 (software) is pending.

Waiting on
  mia  manager:mia  due 2026-03-10T16:00:00Z, off until 2026-03-09T09:00:00Z
  sam  review:sam   due 2026-03-10T18:00:00Z, off until 2026-03-09T13:00:00Z

Steps
  manager:mia  open
  review:sam   open

Open actions
  ravi  edit, withdraw
  mia   approve manager:mia, reject manager:mia
  sam   approve review:sam, reject review:sam

As of 2026-03-02T18:00:00Z, ravi's request for 950.00 (office) is approved.

Steps
  manager:mia  signed

Valid signatures
  mia  manager:mia  900.00 up to 1,000.00  2026-03-02T10:00:00Z

Open actions
  ravi  edit, withdraw

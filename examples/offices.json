{
  "people": [
    {"id": "cleo", "limit": 1000000},
    {"id": "dan", "manager": "cleo", "limit": 10000},
    {"id": "gil", "manager": "cleo", "limit": 5000},
    {"id": "sam", "manager": "gil", "calendar": "nyc"},
    {"id": "mia", "manager": "dan", "limit": 1000},
    {"id": "ravi", "manager": "mia"},
    {"id": "tess", "manager": "mia", "calendar": "nyc"}
  ],
  "categories": {"office": [], "software": ["sam"]},
  "timeout_hours": 16,
  "calendar": "london",
  "calendars": {
    "london": {
      "zone": "Europe/London",
      "hours": {
        "mon": ["09:00-17:00"],
        "tue": ["09:00-17:00"],
        "wed": ["09:00-17:00"],
        "thu": ["09:00-17:00"],
        "fri": ["09:00-17:00"]
      },
      "holidays": ["2026-04-03", "2026-04-06"]
    },
    "nyc": {
      "zone": "America/New_York",
      "hours": {
        "mon": ["09:00-12:00", "13:00-17:00"],
        "tue": ["09:00-12:00", "13:00-17:00"],
        "wed": ["09:00-12:00", "13:00-17:00"],
        "thu": ["09:00-12:00", "13:00-17:00"],
        "fri": ["09:00-12:00", "13:00-17:00"]
      }
    }
  }
}

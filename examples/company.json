{
  "people": [
    {"id": "cleo", "limit": 1000000},
    {"id": "dan", "manager": "cleo", "limit": 10000},
    {"id": "mia", "manager": "dan", "limit": 1000},
    {"id": "ravi", "manager": "mia"},
    {"id": "tess", "manager": "mia"},
    {"id": "gil", "manager": "cleo", "limit": 5000},
    {"id": "sam", "manager": "gil"}
  ],
  "categories": {"office": [], "software": ["sam"]},
  "timeout_hours": 48
}
